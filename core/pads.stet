// The columns whose middle allows a descent from one height, as sites for a landing.
//
// A pad is allowed just if all its surfaces are ground in one band of layers, which is under the
// drone and one step deep. For a band, that's settled for a tile's 256 pads at once, by spreading
// the columns that aren't in it by the margin.

import masks
import ./frame { Coordinate }
import ./landing { Sites }
import ./strata { Strata }
import ./terrain { Column, Columns }
import ./xyz { Cell, Region, Xyz }

// `layer` holds the drone, and the surfaces are looked for from `top` down.
pub type Pads { found: read Strata, margin: Xyz, layer: Int, top: Int, step: Int }

// Returns none if the margin above the drone is outside the map.
pub inline fn under(found: Strata, margin: Xyz, height: Coordinate, step: Int) -> Pads? {
  layer = height.floor_div(found.layout.side) + 1
  top = layer + margin.z
  if top > found.layout.extent.z { none } else { Pads { found, margin, layer, top, step } }
}

pub Pads is Sites {
  spec fn has(self, column: Column) -> Bool { true }

  spec fn is_valid(self) -> Bool { true }

  spec fn size(self) -> Xyz { @found.size }

  inline fn node_counts(self) -> Xyz { @found.size }

  inline fn columns_in(self, x: Int, y: Int) -> Columns { @allowed_in(x, y) }

  inline fn rules_out_tile(self, _x: Int, _y: Int) -> Bool { false }

  inline fn rules_out_block(self, _x: Int, _y: Int) -> Bool { false }

  inline fn prefetch(self, _x: Int, _y: Int) {}
}

simd fn Pads.allowed_in(self, x: Int, y: Int) -> Columns {
  // One band of all the layers under the drone rules out everything but unevenness.
  own = @found.ground_between(x, y, @top, 1, @layer - 1)
  possible = @in_band(x, y, terrain.both(own, @inside_map(x, y)), 1, @layer - 1)

  // Each band then starts at the next layer down that may be the highest of a pad.
  var uneven = possible, ceiling = @layer
  while not terrain.is_empty(uneven) {
    ceiling = @ground_near(x, y, ceiling)
    if ceiling == 0 { break }
    uneven = terrain.without(uneven, @in_band(x, y, uneven, ceiling - @step, ceiling))
  }

  terrain.without(possible, uneven)
}

// Returns the columns of a tile whose pads are wholly in the map.
inline fn Pads.inside_map(self, x: Int, y: Int) -> Columns {
  extent = @found.layout.extent
  xs = span(1 + @margin.x - 16 * x, extent.x - @margin.x - 16 * x)
  ys = span(1 + @margin.y - 16 * y, extent.y - @margin.y - 16 * y)
  var rows: Rows = [0; 16]
  for k in 0..16 {
    rows[k] = if (ys >> k) & 1 == 1 { xs } else { 0 }
  }

  columns_of(rows)
}

// Returns the tiles that the pads of a tile's columns reach.
inline fn Pads.tiles_near(self, x: Int, y: Int) -> Region {
  (across, along) = (@margin.x.ceil_div(16), @margin.y.ceil_div(16))
  Region {
    low: Xyz { x: max(x - across, 0), y: max(y - along, 0), z: 0 },
    high: Xyz { x: min(x + across, @found.size.x - 1), y: min(y + along, @found.size.y - 1), z: 0 },
  }
}

// Returns the highest layer under `ceiling` at which a tile's pads may have ground, or 0.
inline fn Pads.ground_near(self, x: Int, y: Int, ceiling: Int) -> Int {
  near = @tiles_near(x, y)
  var highest = 0
  for other_y in near.low.y..near.high.y + 1 {
    for other_x in near.low.x..near.high.x + 1 {
      highest = max(highest, @found.ground_under(other_x, other_y, @top, ceiling))
    }
  }

  highest
}

// Returns those of a tile's columns whose pads only have ground between two layers.
simd fn Pads.in_band(self, x: Int, y: Int, among: Columns, lowest: Int, highest: Int) -> Columns {
  near = @tiles_near(x, y)
  var left = among
  for other_y in near.low.y..near.high.y + 1 {
    if terrain.is_empty(left) { break }

    // For each x of the tile, this has the rows in which something spoils a pad there.
    var spoiled: Rows = [0; 16]
    for other_x in near.low.x..near.high.x + 1 {
      ground = @found.ground_between(other_x, other_y, @top, lowest, highest)
      rest = terrain.without([u64.max_value(); 4], ground)
      if terrain.is_empty(rest) { continue }

      reached = spread(rows_of(rest), 16 * (other_x - x), @margin.x)
      for k in 0..16 { spoiled[k] |= reached[k] }
    }

    left = terrain.without(left, columns_of(spread(spoiled, 16 * (other_y - y), @margin.y)))
  }

  left
}

// A square of 16 by 16 bits.
type Rows = [u16; 16]

// Moves each row's bits by an offset, and grows them by a reach. The square comes out with its rows
// and columns exchanged, so a second call does the other axis and turns it back.
inline fn spread(rows: Rows, offset: Int, reach: Int) -> Rows {
  var reached: Rows = [0; 16]
  for i in 0..16 {
    sources = span(i - offset - reach, i - offset + reach)
    reached[i] = masks.bitmask_x16(k => rows[k] & sources != 0)
  }

  reached
}

// Returns the bits of a row from low to high. Those may lie past its ends.
inline fn span(low: Int, high: Int) -> u16 { bits_below(high + 1) & ~bits_below(low) }

inline fn bits_below(limit: Int) -> u16 { u16((1 << limit.clamp(0, 16)) - 1) }

inline fn rows_of(columns: Columns) -> Rows {
  var rows: Rows = [0; 16]
  for y in 0..16 { rows[y] = u16.wrap(columns[y >> 2] >> (16 * (y & 3))) }
  rows
}

inline fn columns_of(rows: Rows) -> Columns {
  var columns: Columns = [0; 4]
  for y in 0..16 { columns[y >> 2] |= u64(rows[y]) << (16 * (y & 3)) }
  columns
}
