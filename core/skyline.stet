// Where the open sky is over each tile, which is the footprint of a node. It's small enough to stay
// in the processor's cache, and most segments need nothing else.

import ./brick { has }
import ./patch { Stack }
import ./xyz { Cell }

// Every cube from `floor` up to but not including `ceiling` is clear.
pub data Sky { floor: u16, ceiling: u16 }

// Heights take 16 bits, so nothing is known about the nodes above these.
pub const most_nodes = 4095

pub inline fn Sky.holds(self, lowest: Int, highest: Int) -> Bool {
  (lowest >= @floor) & (highest < @ceiling)
}

// Returns the longest run of layers that hold nothing. If there is none, it's the empty one at the
// top.
pub inline fn Sky.over(stack: Stack) -> Sky {
  claim terminates
  claim is_clear(stack, result.floor, result.ceiling),
    result.floor <= result.ceiling <= 16 * max(stack.height, 0)

  top = 16 * min(stack.height, most_nodes)
  var floor = top, ceiling = top, start = 0
  for z in 0..top / 16 {
    invariant is_clear(stack, start, 16 * z), 0 <= start <= 16 * z

    var layers = stack.held_layers(z)
    while layers != 0 {
      invariant is_clear(stack, floor, ceiling), floor <= ceiling <= top
      invariant layers < 1 << 16, 0 <= start <= 16 * z + 16
      invariant every bit in 0..64 {
        if has(layers, bit) { start <= 16 * z + bit }
      }

      invariant every cube: Cell {
        if start <= cube.z < 16 * z + 16 and stack.blocks(cube) { has(layers, cube.z - 16 * z) }
      }

      decreases layers

      proof carry_clears_a_run(layers)
      end = 16 * z + layers.trailing_zeros()
      if end - start > ceiling - floor { (floor, ceiling) = (start, end) }

      // Adding the lowest bit carries it through the run of layers that it starts.
      carried = layers + (u64(1) << layers.trailing_zeros())
      start = 16 * z + carried.trailing_zeros()
      layers &= carried
    }
  }

  if top - start > ceiling - floor { (floor, ceiling) = (start, top) }
  Sky { floor: u16(floor), ceiling: u16(ceiling) }
}

pub spec fn is_clear(stack: Stack, floor: Int, ceiling: Int) -> Bool {
  every cube: Cell {
    if floor <= cube.z < ceiling { not stack.blocks(cube) }
  }
}

// Says the same of a packed sky.
pub spec fn is_over(stack: Stack, square: u32) -> Bool {
  opaque

  is_clear(stack, square & 0xffff, square >> 16) and square & 0xffff <= 16 * max(stack.height, 0)
}

proof fn carry_clears_a_run(layers: u64) {
  require 0 < layers < 1 << 16

  spec lowest = layers.trailing_zeros()
  spec carried = layers +% (u64(1) <<% lowest)
  spec next = carried.trailing_zeros()
  claim has(layers, lowest), lowest < next <= 16, layers & carried < layers by bits
  claim every bit in 0..64 {
    if has(layers, bit) { lowest <= bit }
  } by bits

  claim every bit in 0..64 {
    has(layers & carried, bit) == (has(layers, bit) and bit >= next)
  } by bits
}

// The sky over each square of a grid, a row along x at a time. A square has its floor in its low
// half, so that one load gets both heights.
pub data Skyline { width: Size, squares: List<u32> }

pub inline fn Sky.packed(self) -> u32 {
  claim result & 0xffff == @floor, result >> 16 == @ceiling

  u32(@floor) | (u32(@ceiling) << 16)
}

inline fn unpacked(square: u32) -> Sky {
  Sky { floor: u16.wrap(square), ceiling: u16(square >> 16) }
}

pub inline fn Skyline.at(self, x: Int, y: Int) -> Sky { unpacked(@squares[x + @width * y]) }

// Returns the sky that two squares have in common.
fn common(a: u32, b: u32) -> u32 {
  claim is_part(result, a), is_part(result, b)

  (one, other) = (unpacked(a), unpacked(b))
  Sky { floor: max(one.floor, other.floor), ceiling: min(one.ceiling, other.ceiling) }.packed()
}

// The skyline of `count` blocks of four by four tiles. After those, `squares` has what each block
// has in common with the next along x, and then with the next along y. So one load answers for a
// segment that crosses from one to the other.
pub data Blocks { width: Size, count: Size, squares: List<u32> }

pub fn Blocks.new(tiles: Skyline) -> Blocks {
  spec size = Cell { x: tiles.width, y: tiles.squares.size / max(tiles.width, 1), z: 1 }
  claim result.has_shape(size)
  claim every cube: Cell {
    if Cell { ..cube.ancestor(2), z: 0 }.is_in(size) and result.hides(cube) { tiles.hides(cube) }
  }

  depth = tiles.squares.size / tiles.width
  width = tiles.width.ceil_div(4)
  count = width * depth.ceil_div(4)
  var squares = List.filled(count, Sky { floor: 0, ceiling: u16.max_value() }.packed())
  for y in 0..depth {
    invariant squares.size == count, are_merged(squares, tiles, size, Cell { x: 0, y, z: 0 })

    for x, square in tiles.squares.chunk(y, tiles.width) {
      invariant squares.size == count, are_merged(squares, tiles, size, Cell { x, y, z: 0 })

      edit block = squares[x / 4 + width * (y / 4)]
      block = common(block, square)
    }
  }

  // The last along an axis has no next, so its pair has no sky.
  spec singles = squares
  squares.grow_by(2 * count, Sky { floor: 0, ceiling: 0 }.packed())
  for i in 0..count - 1 { squares[count + i] = common(squares[i], squares[i + 1]) }

  for i in 0..count - width {
    invariant are_pairs(squares, singles, width)

    squares[2 * count + i] = common(squares[i], squares[i + width])
  }

  blocks = Blocks { width, count, squares }
  prove every cube: Cell {
    if Cell { ..cube.ancestor(2), z: 0 }.is_in(size) and blocks.hides(cube) { tiles.hides(cube) }
  } by {
    spec tile = Cell { ..cube.ancestor(2), z: 0 }
    prove is_merged(singles, tiles, tile),
      (cube.x >> 6) + width * (cube.y >> 6) == block_of(tile, tiles)
  }

  blocks
}

spec fn is_part(square: u32, other: u32) -> Bool {
  square >> 16 == 0 or square & 0xffff >= other & 0xffff and square >> 16 <= other >> 16
}

spec fn block_of(tile: Cell, tiles: Skyline) -> Int {
  (tile.x >> 2) + tiles.width.ceil_div(4) * (tile.y >> 2)
}

spec fn is_merged(squares: [u32], tiles: Skyline, tile: Cell) -> Bool {
  (block, own) = (block_of(tile, tiles), tile.x + tiles.width * tile.y)
  0 <= block < squares.size
    and 0 <= own < tiles.squares.size
    and is_part(squares[block], tiles.squares[own])
}

spec fn are_merged(squares: [u32], tiles: Skyline, size: Cell, next: Cell) -> Bool {
  every tile: Cell {
    if tile.is_in(size) and tile.is_before(next) { is_merged(squares, tiles, tile) }
  }
}

spec fn are_pairs(squares: [u32], singles: [u32], width: Int) -> Bool {
  count = singles.size
  squares.size == 3 * count and every i in 0..squares.size {
    if i < count {
      squares[i] == singles[i]
    } else {
      (own, step) = if i < 2 * count { (i - count, 1) } else { (i - 2 * count, width) }
      is_part(squares[i], singles[own]) and is_part(squares[i], singles.get(own + step) else 0)
    }
  }
}

pub spec fn is_open(square: u32, layer: Int) -> Bool { square & 0xffff <= layer < square >> 16 }

pub spec fn is_open_at(squares: [u32], index: Int, layer: Int) -> Bool {
  squares.get(index) is some(square) and is_open(square, layer)
}

// Says whether a cube is in its tile's sky, so that a search would pass over it.
pub spec fn Skyline.hides(self, cube: Cell) -> Bool {
  is_open_at(@squares, (cube.x >> 4) + @width * (cube.y >> 4), cube.z)
}

// Says the same of its block's sky, and of each pair that the block is in.
pub spec fn Blocks.hides(self, cube: Cell) -> Bool {
  i = (cube.x >> 6) + @width * (cube.y >> 6)
  is_open_at(@squares, i, cube.z)
    or is_open_at(@squares, @count + i, cube.z)
    or is_open_at(@squares, 2 * @count + i, cube.z)
    or cube.x >= 64 and is_open_at(@squares, @count + i - 1, cube.z)
    or cube.y >= 64 and is_open_at(@squares, 2 * @count + i - @width, cube.z)
}

// These say whether there's a square for each tile or block of a number of nodes.
pub spec fn Skyline.has_shape(self, size: Cell) -> Bool {
  @width == size.x and @squares.size == size.x * size.y and every tile: Cell {
    if tile.is_in(size) {
      (@squares.get(tile.x + @width * tile.y) else 0) & 0xffff <= 16 * size.z
    }
  }
}

pub spec fn Blocks.has_shape(self, size: Cell) -> Bool {
  @width == size.x.ceil_div(4)
    and @count == @width * size.y.ceil_div(4)
    and @squares.size == 3 * @count
}
