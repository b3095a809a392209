// How high the columns of a tile reach under its open sky, which settles most landings without
// reading a brick. A column's top is the layer just above its highest blocked cube there.

import ./brick { Brick }
import ./patch { Storey, Stack }

// A set of a tile's columns. The column at (x, y) is bit x + 16 * (y % 4) of word y / 4.
pub type Columns = [u64; 4]

// `base` is the lowest top. No cube above `eaves` and under the sky overhangs a clear one, so from
// there up every column is blocked as far as its top. `relief` is an index into the tower's list.
pub data Ground { eaves: u16, base: u16, relief: u8 }

// How far each column's top is above the base, up to `most_relief`, with a set for each bit of
// that.
pub type Relief = [Columns; 4]

pub const most_relief = 15

// Says whether every column has a blocked cube in these layers, if the ground alone shows it.
pub inline fn Ground.blocks_all(self, lowest: Int, highest: Int) -> Bool {
  (lowest < @base) & (highest >= @eaves)
}

// Returns what each four by four tiles have in common, which is only good for `blocks_all`.
pub fn coarser(width: Size, grounds: [Ground]) -> List<Ground> {
  depth = grounds.size / width
  solid = Ground { eaves: 0, base: u16.max_value(), relief: 0 }
  var blocks = List.filled(width.ceil_div(4) * depth.ceil_div(4), solid)
  for y in 0..depth {
    for x, ground in grounds.chunk(y, width) {
      edit block = blocks[x / 4 + width.ceil_div(4) * (y / 4)]
      block.eaves = max(block.eaves, ground.eaves)
      block.base = min(block.base, ground.base)
    }
  }

  blocks
}

// Returns the columns whose top is at most this far above the base.
pub inline fn up_to(relief: Relief, rise: Int) -> Columns {
  require 0 <= rise < most_relief

  var higher: Columns = [0; 4]
  for place in 0..4 {
    is_set = 0 -% u64((rise >> place) & 1)
    for k in 0..4 {
      higher[k] = (higher[k] & relief[place][k]) | ((higher[k] | relief[place][k]) & ~is_set)
    }
  }

  [~higher[0], ~higher[1], ~higher[2], ~higher[3]]
}

// Returns the columns that are in one layer of a slice of bricks.
pub inline fn columns_in(bricks: Storey, layer: Int) -> Columns {
  var columns: Columns = [0; 4]
  for y in 0..4 {
    var squares: u64 = 0
    for x in 0..4 {
      squares |= ((bricks[4 * y + x] >> (16 * layer)) & 0xffff) << (16 * x)
    }

    // The groups of four bits go by brick and then by row, and have to go by row and then by brick.
    columns[y] = exchanged(exchanged(squares, 0x0000_f0f0_0000_f0f0, 12), 0x0000_0000_ff00_ff00, 24)
  }

  columns
}

// Swaps some bits with those that are a distance above them.
inline fn exchanged(word: u64, bits: u64, distance: Int) -> u64 {
  differing = (word ^ (word >> distance)) & bits
  word ^ differing ^ (differing << distance)
}

// Measures a tile from the floor of its sky down, and returns its eaves, base and relief.
pub inline fn measure(stack: Stack, floor: Int) -> (Int, Int, Relief) {
  var eaves: Int? = none, base: Int? = none, relief: Relief = [[0; 4]; 4]
  var above: Storey = [0; 16]

  // These are the cubes at or under a blocked one, in the last eight slices.
  var shaded: [Storey; 8] = [[0; 16]; 8]
  for z in reverse 0..floor.ceil_div(4) {
    if base is not none and stack.is_slice_full(z) {
      above = [brick.full; 16]
      continue
    }

    bricks = stack.slice(z)
    under_sky = brick.below(:z, floor - 4 * z)
    var overhung: Brick = 0, all_shaded = brick.full
    for k in 0..16 {
      cubes = bricks[k] & under_sky
      overhung |= ~cubes & ((cubes >> 16) | (above[k] <<% 48))
      above[k] = cubes

      var shade = cubes | (shaded[(z + 1) & 7][k] <<% 48)
      shade |= shade >> 16
      shade |= shade >> 32
      shaded[z & 7][k] = shade
      all_shaded &= shade
    }

    if eaves is none and overhung != 0 { eaves = 4 * z + overhung.bit_width().ceil_div(16) }
    if base is none and all_shaded & brick.bottom_layer == brick.bottom_layer {
      lowest_top = 4 * z + (~all_shaded).trailing_zeros() / 16
      (base, relief) = (lowest_top, relief_from(shaded, lowest_top))
    }

    if eaves is not none and base is not none { break }
  }

  (eaves else 0, base else panic("the shell blocks the bottom layer"), relief)
}

// Counts the layers that each column is shaded in. Those are its lowest ones, so a bit of the count
// flips at each multiple of its value.
inline fn relief_from(shaded: [Storey; 8], base: Int) -> Relief {
  var counts: Storey = [0; 16]
  for rise in 1..=most_relief {
    layer = base + rise - 1
    flipped = brick.below(:z, rise.trailing_zeros() + 1)
    for k in 0..16 {
      var columns = (shaded[(layer >> 2) & 7][k] >> (16 * (layer & 3))) & brick.bottom_layer
      columns |= columns << 16
      counts[k] ^= (columns | (columns << 32)) & flipped
    }
  }

  [columns_in(counts, 0), columns_in(counts, 1), columns_in(counts, 2), columns_in(counts, 3)]
}
