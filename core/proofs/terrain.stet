// Why a tile's outline and relief say just what its bricks would.
//
// Here a column goes by its brick in a slice, and then by its square in a layer of that brick.

part of terrain

spec fn is_blocked(stack: Stack, k: Int, square: Int, layer: Int) -> Bool {
  opaque

  stack.blocks(Cell { x: 4 * (k % 4) + square % 4, y: 4 * (k / 4) + square / 4, z: layer })
}

spec fn top_of(stack: Stack, floor: Int, k: Int, square: Int) -> Int {
  opaque

  decreases max(floor, 0)

  if floor <= 0 { return 0 }
  if is_blocked(stack, k, square, floor - 1) { floor } else { top_of(stack, floor - 1, k, square) }
}

proof fn top_is_highest(stack: Stack, floor: Int, k: Int, square: Int) {
  require floor >= 0
  decreases floor

  spec top = top_of(stack, floor, k, square)
  claim 0 <= top <= floor, top == 0 or is_blocked(stack, k, square, top - 1)
  claim every layer in top..floor { not is_blocked(stack, k, square, layer) }

  if floor > 0 { top_is_highest(stack, floor - 1, k, square) }
}

// Says whether a brick has the blocked cubes that are under the floor.
spec fn is_cut(cubes: Brick, stack: Stack, floor: Int, k: Int, z: Int) -> Bool {
  opaque

  every bit in 0..64 {
    layer = 4 * z + bit / 16
    has(cubes, bit) == (layer < floor and is_blocked(stack, k, bit % 16, layer))
  }
}

// Says whether it has those that are under their column's top.
spec fn is_shade(cubes: Brick, stack: Stack, floor: Int, k: Int, z: Int) -> Bool {
  opaque

  every bit in 0..64 {
    has(cubes, bit) == (4 * z + bit / 16 < top_of(stack, floor, k, bit % 16))
  }
}

spec fn are_shades(shaded: [Storey; 8], stack: Stack, floor: Int, z: Int) -> Bool {
  every slot in 0..8 {
    every k in 0..16 {
      is_shade(shaded[slot][k], stack, floor, k, z + (slot - z).floor_mod(8))
    }
  }
}

spec fn are_cuts(bricks: Storey, stack: Stack, floor: Int, z: Int) -> Bool {
  every k in 0..16 { is_cut(bricks[k], stack, floor, k, z) }
}

spec fn is_solid(stack: Stack, floor: Int, k: Int, square: Int, from: Int) -> Bool {
  opaque

  every layer in from..top_of(stack, floor, k, square) { is_blocked(stack, k, square, layer) }
}

spec fn are_solid(stack: Stack, floor: Int, from: Int) -> Bool {
  every k in 0..16 {
    every square in 0..16 { is_solid(stack, floor, k, square, from) }
  }
}

pub spec fn has_square(columns: Columns, k: Int, square: Int) -> Bool {
  has(columns.get(k / 4) else 0, 4 * (k % 4) + square % 4 + 16 * (square / 4))
}

spec fn count_in(relief: Relief, word: Int, bit: Int) -> Int {
  Int(has(relief[0].get(word) else 0, bit))
    + 2 * Int(has(relief[1].get(word) else 0, bit))
    + 4 * Int(has(relief[2].get(word) else 0, bit))
    + 8 * Int(has(relief[3].get(word) else 0, bit))
}

spec fn rise_in(relief: Relief, k: Int, square: Int) -> Int {
  count_in(relief, k / 4, 4 * (k % 4) + square % 4 + 16 * (square / 4))
}

spec fn is_relief(relief: Relief, stack: Stack, floor: Int, base: Int) -> Bool {
  opaque

  every k in 0..16 {
    every square in 0..16 {
      rise_in(relief, k, square) == min(top_of(stack, floor, k, square) - base, most_relief)
    }
  }
}

proof fn measure_starts_blank(stack: Stack, floor: Int, z: Int) {
  require 0 <= floor <= 4 * z
  claim are_cuts([0; 16], stack, floor, z),
    are_shades([[0; 16]; 8], stack, floor, z),
    are_solid(stack, floor, 4 * z)

  prove every slot in 0..8 {
    every k in 0..16 { is_shade(0, stack, floor, k, z + (slot - z).floor_mod(8)) }
  }

  prove every k in 0..16 {
    every square in 0..16 { is_solid(stack, floor, k, square, 4 * z) }
  } by {
    top_is_highest(stack, floor, k, square)
  }
}

proof fn slice_is_cut(bricks: Storey, under_sky: Brick, stack: Stack, floor: Int, k: Int, z: Int) {
  require 0 <= k < 16, stack.is_slice(bricks, z)
  require every bit in 0..64 { has(under_sky, bit) == (bit / 16 < floor - 4 * z) }
  claim is_cut(bricks[k] & under_sky, stack, floor, k, z)
}

proof fn full_slice_is_solid(stack: Stack, floor: Int, z: Int) {
  require stack.is_slice([brick.full; 16], z),
    0 <= z,
    4 * z + 4 <= floor,
    are_solid(stack, floor, 4 * z + 4)
  claim are_cuts([brick.full; 16], stack, floor, z), are_solid(stack, floor, 4 * z)
}

proof fn cut_has_column(cubes: Brick, stack: Stack, floor: Int, k: Int, square: Int, z: Int) {
  require is_cut(cubes, stack, floor, k, z), 0 <= square < 16
  claim has(cubes, square) == (4 * z < floor and is_blocked(stack, k, square, 4 * z))
  claim has(cubes, square + 16) == (4 * z + 1 < floor and is_blocked(stack, k, square, 4 * z + 1))
  claim has(cubes, square + 32) == (4 * z + 2 < floor and is_blocked(stack, k, square, 4 * z + 2))
  claim has(cubes, square + 48) == (4 * z + 3 < floor and is_blocked(stack, k, square, 4 * z + 3))
}

spec fn is_cast(shade: Brick, cubes: Brick, over: Brick) -> Bool {
  every bit in 0..64 {
    has(shade, bit)
      == (has(cubes, bit)
        or has(cubes, bit + 16)
        or has(cubes, bit + 32)
        or has(cubes, bit + 48)
        or has(over, bit % 16))
  }
}

proof fn shade_falls(
  shade: Brick,
  cubes: Brick,
  over: Brick,
  stack: Stack,
  floor: Int,
  k: Int,
  z: Int,
) {
  require is_cast(shade, cubes, over),
    is_cut(cubes, stack, floor, k, z),
    is_shade(over, stack, floor, k, z + 1),
    z >= 0,
    floor >= 0
  claim is_shade(shade, stack, floor, k, z)

  prove every bit in 0..64 {
    has(shade, bit) == (4 * z + bit / 16 < top_of(stack, floor, k, bit % 16))
  } by {
    top_is_highest(stack, floor, k, bit % 16)
  }
}

// Says whether a brick has every clear cube that's just under a blocked one.
spec fn has_overhung(overhung: Brick, cubes: Brick, above: Brick) -> Bool {
  brick.is_part(~cubes & ((cubes >> 16) | (above <<% 48)), overhung)
}

proof fn no_overhang_is_solid(
  overhung: Brick,
  cubes: Storey,
  above: Storey,
  stack: Stack,
  floor: Int,
  z: Int,
) {
  require are_cuts(cubes, stack, floor, z), are_cuts(above, stack, floor, z + 1), z >= 0, floor >= 0
  require every k in 0..16 { has_overhung(overhung, cubes[k], above[k]) }
  require are_solid(stack, floor, 4 * z + 4)

  spec layers = overhung.bit_width().ceil_div(16)
  claim are_solid(stack, floor, 4 * z + layers)

  prove every k in 0..16 {
    every square in 0..16 { is_solid(stack, floor, k, square, 4 * z + layers) }
  } by {
    cut_has_column(cubes[k], stack, floor, k, square, z)
    top_is_highest(stack, floor, k, square)
    column_has_no_overhang(overhung, cubes[k], above[k], square)
    unfold is_solid(stack, floor, k, square, 4 * z + layers)
  }
}

proof fn column_has_no_overhang(overhung: Brick, cubes: Brick, above: Brick, square: Int) {
  require has_overhung(overhung, cubes, above), 0 <= square < 16

  spec width = overhung.bit_width()
  claim if width <= 48 and has(above, square) { has(cubes, square + 48) }
  claim if width <= 32 and has(cubes, square + 48) { has(cubes, square + 32) }
  claim if width <= 16 and has(cubes, square + 32) { has(cubes, square + 16) }
  claim if width == 0 and has(cubes, square + 16) { has(cubes, square) }

  spec own = ~cubes & ((cubes >> 16) | (above <<% 48))

  prove every bit in 0..64 {
    if has(overhung, bit) { bit < width }
  } by bits

  brick.bits_of_part(own, overhung)
}

spec fn are_above(stack: Stack, floor: Int, base: Int) -> Bool {
  every k in 0..16 {
    every square in 0..16 { base <= top_of(stack, floor, k, square) }
  }
}

proof fn base_is_shaded(all_shaded: Brick, shades: Storey, stack: Stack, floor: Int, z: Int) {
  require all_shaded & brick.bottom_layer == brick.bottom_layer
  require every k in 0..16 {
    is_shade(shades[k], stack, floor, k, z) and brick.is_part(all_shaded, shades[k])
  }

  spec layers = (~all_shaded).trailing_zeros() / 16
  claim 1 <= layers <= 4, are_above(stack, floor, 4 * z + layers)

  prove 1 <= layers <= 4 by bits
  prove every square in 0..16 { has(all_shaded, 16 * (layers - 1) + square) } by bits
}

spec fn count_of(counts: Brick, square: Int) -> Int {
  Int(has(counts, square))
    + 2 * Int(has(counts, square + 16))
    + 4 * Int(has(counts, square + 32))
    + 8 * Int(has(counts, square + 48))
}

spec fn is_shaded_at(shaded: [Storey; 8], k: Int, square: Int, layer: Int) -> Bool {
  has(shaded[(layer >> 2).floor_mod(8)].get(k) else 0, 16 * layer.floor_mod(4) + square)
}

// Says whether a column is shaded in just this many of the layers from the base.
spec fn is_run(shaded: [Storey; 8], base: Int, k: Int, square: Int, count: Int) -> Bool {
  opaque

  every layer in base..base + most_relief {
    is_shaded_at(shaded, k, square, layer) == (layer < base + count)
  }
}

spec fn is_counted(counts: Brick, shaded: [Storey; 8], base: Int, k: Int, rise: Int) -> Bool {
  opaque

  every square in 0..16 {
    every count in 0..=most_relief {
      if is_run(shaded, base, k, square, count) { count_of(counts, square) == min(count, rise) }
    }
  }
}

proof fn flip_adds_one(counts: Brick, columns: Brick, flipped: Brick, square: Int, rise: Int) {
  require 1 <= rise <= most_relief, 0 <= square < 16
  require every bit in 0..64 {
    has(flipped, bit) == (bit / 16 <= u64(rise).trailing_zeros())
  }

  require count_of(columns, square) == 0
    or count_of(columns, square) == 15 and count_of(counts, square) == rise - 1
  claim count_of(counts ^ (columns & flipped), square)
    == count_of(counts, square) + Int(has(columns, square))

  prove u64(rise).trailing_zeros()
    == if rise % 2 == 1 {
      0
    } else if rise % 4 == 2 {
      1
    } else if rise % 8 == 4 {
      2
    } else {
      3
    } by bits
}

proof fn one_more_is_counted(
  counts: Brick,
  columns: Brick,
  flipped: Brick,
  shaded: [Storey; 8],
  base: Int,
  k: Int,
  rise: Int,
) {
  require 1 <= rise <= most_relief, is_counted(counts, shaded, base, k, rise - 1)
  require every bit in 0..64 {
    has(flipped, bit) == (bit / 16 <= u64(rise).trailing_zeros())
  }

  require every bit in 0..64 {
    has(columns, bit) == is_shaded_at(shaded, k, bit % 16, base + rise - 1)
  }

  spec after = counts ^ (columns & flipped)
  claim is_counted(after, shaded, base, k, rise)

  prove every square in 0..16 {
    every count in 0..=most_relief {
      if is_run(shaded, base, k, square, count) { count_of(after, square) == min(count, rise) }
    }
  } by {
    flip_adds_one(counts, columns, flipped, square, rise)
  }
}

proof fn counts_are_relief(
  relief: Relief,
  shaded: [Storey; 8],
  stack: Stack,
  floor: Int,
  base: Int,
  z: Int,
) {
  require are_shades(shaded, stack, floor, z),
    are_above(stack, floor, base),
    4 * z <= base <= 4 * z + 4
  require every k in 0..16 {
    every square in 0..16 {
      every count in 0..=most_relief {
        if is_run(shaded, base, k, square, count) { rise_in(relief, k, square) == count }
      }
    }
  }

  claim is_relief(relief, stack, floor, base)

  prove every k in 0..16 {
    every square in 0..16 {
      rise_in(relief, k, square) == min(top_of(stack, floor, k, square) - base, most_relief)
    }
  } by {
    spec top = top_of(stack, floor, k, square)
    prove every layer in base..base + most_relief {
      is_shaded_at(shaded, k, square, layer) == (layer < top)
    } by {
      spec slot = (layer >> 2).floor_mod(8)
      prove z + (slot - z).floor_mod(8) == layer >> 2,
        is_shade(shaded[slot][k], stack, floor, k, layer >> 2)
    }

    unfold is_run(shaded, base, k, square, min(top - base, most_relief))
  }
}

pub spec fn is_measured(stack: Stack, floor: Int, eaves: Int, base: Int, relief: Relief) -> Bool {
  opaque

  are_solid(stack, floor, eaves)
    and are_above(stack, floor, base)
    and is_relief(relief, stack, floor, base)
}

// Part of a column, by its place on the grid.
pub spec data Shaft { x: Int, y: Int, lowest: Int, highest: Int }

pub spec fn rise_of(relief: Relief, x: Int, y: Int) -> Int {
  count_in(relief, y.floor_mod(16) / 4, x.floor_mod(16) + 16 * y.floor_mod(4))
}

pub spec fn Outline.covers(self, shaft: Shaft) -> Bool {
  shaft.lowest < @base and shaft.highest >= @eaves
}

// Says whether the outline and the relief are right about a shaft, wherever they have an answer.
pub spec fn Outline.tells(
  self,
  relief: Relief,
  ceiling: Int,
  shaft: Shaft,
  is_clear: Bool,
) -> Bool {
  rise = shaft.lowest - @base
  if @covers(shaft) { return not is_clear }
  if 0 <= rise < most_relief and @eaves <= shaft.highest < ceiling {
    is_clear == (rise_of(relief, shaft.x, shaft.y) <= rise)
  }
}

pub proof fn Outline.is_exact(
  self,
  relief: Relief,
  stack: Stack,
  floor: Int,
  ceiling: Int,
  shaft: Shaft,
  is_clear: Bool,
) {
  require is_measured(stack, floor, @eaves, @base, relief),
    skyline.is_clear(stack, floor, ceiling),
    floor >= 0
  require 0 <= shaft.lowest <= shaft.highest
  require is_clear == every z in shaft.lowest..=shaft.highest {
    not stack.blocks(Cell { x: shaft.x, y: shaft.y, z })
  }

  claim @tells(relief, ceiling, shaft, is_clear)

  spec k = shaft.x.floor_mod(16) / 4 + 4 * (shaft.y.floor_mod(16) / 4)
  spec square = shaft.x.floor_mod(4) + 4 * shaft.y.floor_mod(4)
  prove every z: Int {
    stack.blocks(Cell { x: shaft.x, y: shaft.y, z }) == is_blocked(stack, k, square, z)
  } by {
    spec (cube, own) = (
      Cell { x: shaft.x, y: shaft.y, z },
      Cell { x: 4 * (k % 4) + square % 4, y: 4 * (k / 4) + square / 4, z },
    )
    prove cube.place() == own.place(), cube.parent().place() == own.parent().place()
  }

  spec top = top_of(stack, floor, k, square)
  unfold is_solid(stack, floor, k, square, @eaves)
  top_is_highest(stack, floor, k, square)
  prove if shaft.lowest < top and shaft.highest >= @eaves {
    stack.blocks(Cell { x: shaft.x, y: shaft.y, z: min(top - 1, shaft.highest) })
  }
}

pub spec fn is_merged(blocks: [Outline], outlines: [Outline], width: Int, tile: Cell) -> Bool {
  (block, own) = ((tile.x >> 2) + width.ceil_div(4) * (tile.y >> 2), tile.x + width * tile.y)
  0 <= block < blocks.size
    and 0 <= own < outlines.size
    and blocks[block].eaves >= outlines[own].eaves
    and blocks[block].base <= outlines[own].base
}

pub spec fn are_merged(blocks: [Outline], outlines: [Outline], width: Int, next: Cell) -> Bool {
  every tile: Cell {
    if 0 <= tile.x < width and tile.y >= 0 and tile.z == 0 and tile.is_before(next) {
      is_merged(blocks, outlines, width, tile)
    }
  }
}
