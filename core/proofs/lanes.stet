// Why the lanes in doubt have every cube that a course covers and the sky doesn't hide.

part of course

spec fn Course.slab_position(self, slab: Int, shift: Int) -> Int {
  (slab - if shift == 4 { @origin >> 4 } else { @origin >> 6 }).abs()
}

spec fn Course.index(self, width: Int, position: Int, side: Int) -> Int {
  if @is_along_x { position + width * side } else { side + width * position }
}

// Says whether these are the numbers for a slab of blocks.
spec fn Course.is_block(
  self,
  sky: Blocks,
  slab: Int,
  lowest: Int,
  highest: Int,
  turn: Int,
  at: Int,
) -> Bool {
  opaque

  span = @span_at(slab, 6)
  paired = if turn == 0 { 0 } else if @is_along_x { 2 * sky.count } else { sky.count }
  lowest == span.lowest
    and highest == span.highest
    and turn == (span.enters - span.leaves).abs()
    and at == @index(sky.width, @slab_position(slab, 6), min(span.enters, span.leaves)) + paired
}

proof fn Course.open_block_hides(
  self,
  sky: Blocks,
  cube: Cell,
  lowest: Int,
  highest: Int,
  turn: Int,
  at: Int,
) {
  require @covers(cube), @is_block(sky, @along(cube) >> 6, lowest, highest, turn, at)
  claim if sky.squares.get(at) is some(square)
      and turn <= 1
      and square & 0xffff <= lowest
      and highest < square >> 16 {
    sky.hides(cube)
  }

  prove @slab_position(@along(cube) >> 6, 6) == (if @is_along_x { cube.x } else { cube.y }) >> 6
}

// Says whether these are the numbers for one of the two lanes of a slab of tiles.
spec fn Course.is_tile(
  self,
  slab: Int,
  half: Int,
  position: Int,
  side: Int,
  lowest: Int,
  highest: Int,
  turn: Int,
) -> Bool {
  span = @span_at(slab, 4)
  position == @slab_position(slab, 4)
    and side == (if half == 0 { span.enters } else { span.leaves })
    and lowest == span.lowest
    and highest == span.highest
    and turn == (span.enters - span.leaves).abs()
}

// Says whether some nodes have every layer in a range that isn't in a square's sky.
spec fn Course.are_nodes(
  self,
  square: u32,
  lowest: Int,
  highest: Int,
  bottom: Int,
  top: Int,
) -> Bool {
  (floor, ceiling) = (Int(square & 0xffff), Int(square >> 16))
  bottom == (if lowest < floor { lowest } else { max(lowest, ceiling) }) >> 4
    and top == min(highest, if highest < ceiling { floor - 1 } else { @top_layer }) >> 4
}

// Counts the lanes before a cube's, from the start of the grid.
pub spec fn Course.rank(self, cube: Cell) -> Int {
  slab = @along(cube) >> 4
  2 * slab + Int(@aside(cube) >> 4 != @span_at(slab, 4).enters)
}

pub spec fn Course.node_at(self, tiles: Tiles, lane: Int, z: Int) -> Cell {
  (slab, side) = (Int(tiles.slabs[lane.clamp(0, 15)]), Int(tiles.sides[lane.clamp(0, 15)]))
  if @is_along_x { Cell { x: slab, y: side, z } } else { Cell { x: side, y: slab, z } }
}

pub spec fn Course.is_listed(self, tiles: Tiles, lane: Int, cube: Cell) -> Bool {
  0 <= lane < 16
    and has_bit(tiles.in_doubt, lane)
    and @node_at(tiles, lane, cube.z >> 4) == cube.ancestor(2)
    and tiles.bottoms[lane] <= cube.z >> 4 <= tiles.tops[lane]
}

spec fn Course.is_lane(self, tiles: Tiles, first: Int, lane: Int) -> Bool {
  slab = first + (lane >> 1)
  span = @span_at(slab, 4)
  0 <= lane < 16
    and tiles.slabs[lane] == @slab_position(slab, 4)
    and tiles.sides[lane] == if lane & 1 == 0 { span.enters } else { span.leaves }
}

// Says whether the lanes in doubt have each cube of their slabs that's covered and not hidden.
pub spec fn Course.lists(self, tiles: Tiles, sky: Skyline, first: Int) -> Bool {
  tiles.in_doubt < 1 << 16
    and (every lane in 0..16 {
      if has_bit(tiles.in_doubt, lane) { @is_lane(tiles, first, lane) }
    })
    and every cube: Cell {
      lane = @rank(cube) - 2 * first
      if @covers(cube) and not sky.hides(cube) and 0 <= lane < 16 { @is_listed(tiles, lane, cube) }
    }
}

proof fn Course.lanes_list_tiles(
  self,
  sky: Skyline,
  first: Int,
  tiles: Tiles,
  lowest: [i32; 16],
  highest: [i32; 16],
  turns: [i32; 16],
  squares: [u32; 16],
) {
  spec last = @last >> 4

  require tiles.in_doubt < 1 << 16
  require every k in 0..16 {
    @is_tile(
      min(first + (k >> 1), last),
      k & 1,
      tiles.slabs[k],
      tiles.sides[k],
      lowest[k],
      highest[k],
      turns[k],
    )
      and turns[k] <= 1
      and sky.squares.get(@index(sky.width, tiles.slabs[k], tiles.sides[k])) == squares[k]
      and @are_nodes(squares[k], lowest[k], highest[k], tiles.bottoms[k], tiles.tops[k])
  }

  require every k in 0..16 {
    is_new = first + (k >> 1) <= last and (k & 1 == 0 or turns[k] != 0)
    is_in_sky = squares[k] & 0xffff <= lowest[k] and highest[k] < squares[k] >> 16
    has_bit(tiles.in_doubt, k) == (is_new and not is_in_sky)
  }

  claim @lists(tiles, sky, first)

  prove every cube: Cell {
    lane = @rank(cube) - 2 * first
    if @covers(cube) and not sky.hides(cube) and 0 <= lane < 16 { @is_listed(tiles, lane, cube) }
  } by {
    spec k = @rank(cube) - 2 * first
    prove first + (k >> 1) == @along(cube) >> 4, @along(cube) >> 4 <= last
    prove @is_tile(
      @along(cube) >> 4,
      k & 1,
      tiles.slabs[k],
      tiles.sides[k],
      lowest[k],
      highest[k],
      turns[k],
    )
    prove tiles.sides[k] == @aside(cube) >> 4
    prove tiles.slabs[k] == (if @is_along_x { cube.x } else { cube.y }) >> 4
    prove not is_open(squares[k], cube.z)
  }
}

// A cube of a later lane is past that lane's tile, and isn't in an earlier slab.
pub proof fn Course.later_lanes_are_past(
  self,
  tiles: Tiles,
  sky: Skyline,
  first: Int,
  lane: Int,
  cube: Cell,
  heading: Cell,
) {
  require @lists(tiles, sky, first), 0 <= lane < 16, has_bit(tiles.in_doubt, lane), first >= 0
  require @follows(heading), @covers(cube), @rank(cube) > 2 * first + lane

  spec tile = @node_at(tiles, lane, 0)
  claim is_past(cube.x >> 4, tile.x, heading.x) or is_past(cube.y >> 4, tile.y, heading.y)
  claim if @is_along_x {
    not is_past(tile.x, cube.x >> 4, heading.x)
  } else {
    not is_past(tile.y, cube.y >> 4, heading.y)
  }

  prove @is_lane(tiles, first, lane)
}

spec fn Course.has_square(self, width: Int, depth: Int, position: Int, side: Int) -> Bool {
  0 <= position < (if @is_along_x { width } else { depth })
    and 0 <= side < (if @is_along_x { depth } else { width })
}

// Says whether the estimates for a slab are on a skyline with this many squares.
spec fn Course.is_slab_over(self, width: Int, depth: Int, shift: Int, slab: Int) -> Bool {
  (span, position) = (@span_at(slab, shift), @slab_position(slab, shift))
  @has_square(width, depth, position, span.enters)
    and @has_square(width, depth, position, span.leaves)
}

pub spec fn Course.stays_over(self, width: Int, depth: Int, shift: Int) -> Bool {
  (first, last) = if shift == 4 { (@first >> 4, @last >> 4) } else { (@first >> 6, @last >> 6) }
  0 < width <= 2048
    and 0 < depth <= 2048
    and @first <= @last
    and every slab in first..=last { @is_slab_over(width, depth, shift, slab) }
}

proof fn Course.slab_is_over(self, width: Int, depth: Int, shift: Int, slab: i32) {
  require shift == 4 or shift == 6,
    @stays_over(width, depth, shift),
    @first >> shift <= slab <= @last >> shift

  spec (span, position) = (@span(slab, shift), @slab_position(slab, shift))
  claim @has_square(width, depth, position, span.enters),
    @has_square(width, depth, position, span.leaves)
  claim 0 <= @index(width, position, span.enters) < width * depth,
    0 <= @index(width, position, span.leaves) < width * depth
}

// Says whether a lane's tile is on the skyline, and its nodes end under its sky or with the grid.
pub spec fn Course.is_over(self, tiles: Tiles, lane: Int, sky: Skyline, depth: Int) -> Bool {
  tile = @node_at(tiles, lane, 0)
  floor = (sky.squares.get(tile.x + sky.width * tile.y) else 0) & 0xffff
  0 <= lane < 16
    and 0 <= tile.x < sky.width
    and 0 <= tile.y < depth
    and if has_bit(tiles.in_doubt, lane) {
      0 <= tiles.bottoms[lane] and 0 <= tiles.tops[lane] <= max(floor - 1, @top_layer) >> 4
    }
}
