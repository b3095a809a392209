// How high the columns of a tile reach under its open sky, which settles most landings without
// reading a brick. A column's top is the layer just above its highest blocked cube there.

part proofs/terrain

import ./brick { Brick, has }
import ./columns { Columns }
import ./patch { Storey, Stack }
import ./skyline
import ./xyz { Cell }

// Sums up the blocked cubes under a tile's sky, whatever blocks them.
//
// `base` is the lowest top. No cube above `eaves` and under the sky overhangs a clear one, so from
// there up every column is blocked as far as its top. `relief` is an index into the tower's list.
pub data Outline { eaves: u16, base: u16, relief: u8 }

// How far each column's top is above the base, up to `most_relief`, with a set for each bit of
// that.
pub type Relief = [Columns; 4]

pub const most_relief = 15

// Says whether every column has a blocked cube in these layers, if the outline alone shows it.
pub inline fn Outline.blocks_all(self, lowest: Int, highest: Int) -> Bool {
  (lowest < @base) & (highest >= @eaves)
}

// Returns what each four by four tiles have in common, which is only good for `blocks_all`.
pub fn coarser(width: Size, outlines: [Outline]) -> List<Outline> {
  claim are_merged(result, outlines, width, Cell { x: 0, y: outlines.size / max(width, 1), z: 0 })

  depth = outlines.size / width
  solid = Outline { eaves: 0, base: u16.max_value(), relief: 0 }
  var blocks = List.filled(width.ceil_div(4) * depth.ceil_div(4), solid)
  for y in 0..depth {
    for x, outline in outlines.chunk(y, width) {
      invariant are_merged(blocks, outlines, width, Cell { x, y, z: 0 })

      edit block = blocks[x / 4 + width.ceil_div(4) * (y / 4)]
      block.eaves = max(block.eaves, outline.eaves)
      block.base = min(block.base, outline.base)
    }
  }

  blocks
}

// Returns the columns whose top is at most this far above the base.
pub inline fn up_to(relief: Relief, rise: Int) -> Columns {
  require 0 <= rise < most_relief
  claim never panics
  claim every word in 0..4 {
    every bit in 0..64 {
      has(result[word], bit) == (count_in(relief, word, bit) <= rise)
    }
  } by bits

  var higher: Columns = [0; 4]
  for place in 0..4 {
    is_set = 0 -% u64((rise >> place) & 1)
    for k in 0..4 {
      higher[k] = (higher[k] & relief[place][k]) | ((higher[k] | relief[place][k]) & ~is_set)
    }
  }

  [~higher[0], ~higher[1], ~higher[2], ~higher[3]]
}

// Returns the columns that are in one layer of a slice of bricks.
pub inline fn columns_in(bricks: Storey, layer: Int) -> Columns {
  proved require 0 <= layer < 4
  claim never panics
  claim every k in 0..16 {
    every square in 0..16 {
      has_square(result, k, square) == has(bricks[k], 16 * layer + square)
    }
  } by bits

  var columns: Columns = [0; 4]
  for y in 0..4 {
    var squares: u64 = 0
    for x in 0..4 {
      squares |= ((bricks[4 * y + x] >> (16 * layer)) & 0xffff) << (16 * x)
    }

    // The groups of four bits go by brick and then by row, and have to go by row and then by brick.
    columns[y] = exchanged(exchanged(squares, 0x0000_f0f0_0000_f0f0, 12), 0x0000_0000_ff00_ff00, 24)
  }

  columns
}

// Swaps some bits with those that are a distance above them.
inline fn exchanged(word: u64, bits: u64, distance: Int) -> u64 {
  differing = (word ^ (word >> distance)) & bits
  word ^ differing ^ (differing << distance)
}

// Measures a tile from the floor of its sky down, and returns its eaves, base and relief.
pub inline fn measure(stack: Stack, floor: Int) -> (Int, Int, Relief) {
  proved require 0 <= floor <= 16 * stack.height, stack.is_valid()
  claim is_measured(stack, floor, result.0, result.1, result.2) by {
    unfold is_measured(stack, floor, result.0, result.1, result.2)
  }

  var eaves: Int? = none, base: Int? = none, relief: Relief = [[0; 4]; 4]
  var above: Storey = [0; 16]

  // These are the cubes at or under a blocked one, in the last eight slices.
  var shaded: [Storey; 8] = [[0; 16]; 8]
  proof measure_starts_blank(stack, floor, floor.ceil_div(4))
  for z in reverse 0..floor.ceil_div(4) {
    invariant eaves is none or base is none,
      are_cuts(above, stack, floor, z),
      are_solid(stack, floor, eaves else (4 * z))
    invariant if base is some(lowest_top) {
      4 * z < floor
        and are_above(stack, floor, lowest_top)
        and is_relief(relief, stack, floor, lowest_top)
    } else {
      are_shades(shaded, stack, floor, z)
    }

    if base is not none and stack.is_slice_full(z) {
      proof full_slice_is_solid(stack, floor, z)
      above = [brick.full; 16]
      continue
    }

    bricks = stack.slice(z)
    under_sky = brick.below(:z, floor - 4 * z)
    var overhung: Brick = 0, all_shaded = brick.full
    spec (was_above, was_shaded) = (above, shaded)
    for k in 0..16 {
      invariant every i in k..16 { above[i] == was_above[i] }
      invariant every slot in 0..8 {
        if slot != z & 7 { shaded[slot] == was_shaded[slot] }
      }

      invariant every i in 0..k {
        is_cut(above[i], stack, floor, i, z)
          and has_overhung(overhung, above[i], was_above[i])
          and brick.is_part(all_shaded, shaded[z & 7][i])
          and (base is not none or is_shade(shaded[z & 7][i], stack, floor, i, z))
      }

      cubes = bricks[k] & under_sky
      overhung |= ~cubes & ((cubes >> 16) | (above[k] <<% 48))
      above[k] = cubes

      shade = shade_of(cubes, shaded[(z + 1) & 7][k])
      proof {
        slice_is_cut(bricks, under_sky, stack, floor, k, z)
        if base is none {
          shade_falls(shade, cubes, shaded[(z + 1) & 7][k], stack, floor, k, z)
        }
      }

      shaded[z & 7][k] = shade
      all_shaded &= shade
    }

    proof if eaves is none {
      no_overhang_is_solid(overhung, above, was_above, stack, floor, z)
    }

    if eaves is none and overhung != 0 { eaves = 4 * z + overhung.bit_width().ceil_div(16) }
    if base is none and all_shaded & brick.bottom_layer == brick.bottom_layer {
      lowest_top = 4 * z + (~all_shaded).trailing_zeros() / 16
      proof base_is_shaded(all_shaded, shaded[z & 7], stack, floor, z)
      (base, relief) = (lowest_top, relief_from(shaded, lowest_top))
      proof counts_are_relief(relief, shaded, stack, floor, lowest_top, z)
    }

    if eaves is not none and base is not none { break }
  }

  (eaves else 0, base else panic("the shell blocks the bottom layer"), relief)
}

// Returns the cubes of a brick that are at or under a blocked one, given those of the brick above.
inline fn shade_of(cubes: Brick, over: Brick) -> Brick {
  claim is_cast(result, cubes, over) by bits

  var shade = cubes | (over <<% 48)
  shade |= shade >> 16
  shade | (shade >> 32)
}

// Counts the layers that each column is shaded in. Those are its lowest ones, so a bit of the count
// flips at each multiple of its value.
inline fn relief_from(shaded: [Storey; 8], base: Int) -> Relief {
  claim every k in 0..16 {
    every square in 0..16 {
      every count in 0..=most_relief {
        if is_run(shaded, base, k, square, count) { rise_in(result, k, square) == count }
      }
    }
  }

  var counts: Storey = [0; 16]

  for rise in 1..=most_relief {
    invariant every k in 0..16 { is_counted(counts[k], shaded, base, k, rise - 1) }

    layer = base + rise - 1
    flipped = brick.below(:z, rise.trailing_zeros() + 1)
    for k in 0..16 {
      invariant every i in 0..16 {
        is_counted(counts[i], shaded, base, i, if i < k { rise } else { rise - 1 })
      }

      spec before = counts[k]
      columns = through_brick(shaded[(layer >> 2) & 7][k], layer & 3)
      counts[k] ^= columns & flipped
      proof one_more_is_counted(before, columns, flipped, shaded, base, k, rise)
    }
  }

  relief = [
    columns_in(counts, 0),
    columns_in(counts, 1),
    columns_in(counts, 2),
    columns_in(counts, 3),
  ]
  prove every k in 0..16 {
    every square in 0..16 {
      every count in 0..=most_relief {
        if is_run(shaded, base, k, square, count) { rise_in(relief, k, square) == count }
      }
    }
  } by {
    unfold is_counted(counts[k], shaded, base, k, most_relief)
  }

  relief
}

// Returns a brick with one of this one's layers in all four.
inline fn through_brick(cubes: Brick, layer: Int) -> Brick {
  proved require 0 <= layer < 4
  claim every bit in 0..64 { has(result, bit) == has(cubes, 16 * layer + bit % 16) } by bits

  var columns = (cubes >> (16 * layer)) & brick.bottom_layer
  columns |= columns << 16
  columns | (columns << 32)
}
