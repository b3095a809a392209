// The pads under a drone at one height, one around the middle of each column.
//
// A pad is allowed just if all its surfaces are ground in one band of layers, which is under the
// drone and one step deep. For a band, that's settled for a tile's 256 pads at once, by spreading
// the columns that aren't in it by the margin.

part proofs/pads

import masks
import ./brick
import ./columns {
  Column, Columns, Rows, both, columns_of, has_between, has_bit, is_empty, joined, row_has, rows_of,
  span, spread, transposed, without,
}
import ./descent { Pad }
import ./district { Band, District, Levels }
import ./frame { Coordinate, max_coordinate }
import ./landing { Sites }
import ./strata { Strata }
import ./xyz { Cell, Region, Xyz }

// `layer` holds the drone, and the surfaces are looked for from `top` down.
pub data Pads { found: read Strata, margin: Xyz, layer: Int, top: Int, step: Int }

pub spec fn pad_around(found: Strata, margin: Xyz, column: Column, top: Int) -> Pad {
  Pad {
    found,
    first: Column { x: column.x - margin.x, y: column.y - margin.y },
    last: Column { x: column.x + margin.x, y: column.y + margin.y },
    top,
  }
}

pub type Settled = Map<(Int, Int), Columns>

inline fn spend(edit credit: Size, reads: Int) {
  proved require reads >= 0

  credit = max(credit - reads, 0)
}

// A district is about two pads wide, so that the margin around it doesn't take most of the work.
// The most tiles that it may have limit its memory.
pub inline fn district_side(margin: Int) -> Int { margin.ceil_div(4).clamp(8, 64) }

pub inline fn Pads.district_of(self, x: Int, y: Int) -> Region {
  proved require @is_tile(x, y)
  claim 0 <= result.low.x <= x <= result.high.x < @found.size.x
  claim 0 <= result.low.y <= y <= result.high.y < @found.size.y
  claim never panics

  (width, depth) = (district_side(@margin.x), district_side(@margin.y))
  low = Xyz { x: x - x % width, y: y - y % depth, z: 0 }
  end = Xyz { x: min(low.x + width, @found.size.x), y: min(low.y + depth, @found.size.y), z: 0 }
  Region { low, high: Xyz { x: end.x - 1, y: end.y - 1, z: 0 } }
}

// Adds the allowed columns of each of a district's tiles.
pub simd fn Pads.settle(self, tiles: Region, edit settled: Settled) {
  proved require @is_tile(tiles.low.x, tiles.low.y), @is_tile(tiles.high.x, tiles.high.y)
  proved require tiles.low.x <= tiles.high.x, tiles.low.y <= tiles.high.y, @are_exact(settled)
  claim @are_exact(settled), has_tiles(settled, tiles, tiles.low.x, tiles.high.y + 1)
  claim never panics
  claim terminates

  area = District { found: @found, margin: @margin, top: @top, tiles }
  strips = area.strips()
  for y in tiles.low.y..tiles.high.y + 1 {
    pads = area.pads_in_row(strips, y)
    for x in tiles.low.x..tiles.high.x + 1 {
      first = 16 * (x - tiles.low.x)
      columns = both(@by_levels(pads[first..first + 16]), @inside_map(x, y))
      prove every column: Column {
        if column.is_in(x, y) { column.is_one_of(columns) == @allows(column) }
      } by {
        @levels_settle_pad(pads[column.x - 16 * tiles.low.x], column.y - 16 * y, column)
      }

      settled[(x, y)] = columns
    }
  }
}

// Returns the columns of a tile whose pads are even and under the drone. `pads` goes along x.
inline fn Pads.by_levels(self, pads: [Levels]) -> Columns {
  require pads.size == 16
  claim every column: Column {
    column.is_one_of(result) == @is_even(pads[column.x.floor_mod(16)], column.y.floor_mod(16))
  }

  claim never panics

  var even: Rows = [0; 16]
  for i in 0..16 {
    invariant every j in 0..i {
      every k in 0..16 { has_bit(even[j], k) == @is_even(pads[j], k) }
    }

    (lowest, highest) = (pads[i].lowest, pads[i].highest)
    even[i] = masks.bitmask_x16(k => (highest[k] < @layer) & (Int(highest[k]) - lowest[k] <= @step))
  }

  columns_of(transposed(even))
}

// Returns the allowed columns of a tile, or none if the credit runs out.
pub simd fn Pads.by_bands(self, x: Int, y: Int, edit credit: Size) -> Columns? {
  proved require @is_tile(x, y)
  claim if result is some(columns) { @is_exact(columns, x, y) }
  claim never panics
  claim terminates

  // One band of all the layers under the drone rules out everything but unevenness.
  possible = @in_band(x, y, @inside_map(x, y), 1, @layer - 1, edit credit)
  prove every column: Column {
    if column.is_in(x, y) and @allows(column) {
      column.is_one_of(possible) and @fits(column, 1, @layer - 1)
    }
  } by {
    @allowed_is_possible(column)
  }

  // Each band then starts at the next layer down that may be the highest of a pad.
  var uneven = possible, ceiling = @layer
  while credit > 0 and not is_empty(uneven) {
    // An allowed pad that no band has held yet is wholly under the ceiling.
    invariant every column: Column {
      if column.is_in(x, y) and column.is_one_of(possible) {
        if column.is_one_of(uneven) {
          not @allows(column) or @fits(column, 1, ceiling - 1)
        } else {
          @allows(column)
        }
      }
    }

    invariant ceiling <= @layer
    decreases ceiling

    next = @ground_near(x, y, ceiling, edit credit)
    prove every column: Column {
      if @allows(column) { not @fits(column, 1, 0) }
    }

    if next == 0 { break }

    even = @in_band(x, y, uneven, next - @step, next, edit credit)
    prove every column: Column {
      if column.is_in(x, y) and column.is_one_of(even) { @allows(column) }
    } by {
      @band_is_allowed(column, next)
    }

    prove every column: Column {
      if @allows(column) and @fits(column, 1, next) {
        @fits(column, next - @step, next) or @fits(column, 1, next - 1)
      }
    } by {
      @band_has_its_pads(column, next)
    }

    (uneven, ceiling) = (without(uneven, even), next)
  }

  if credit > 0 { without(possible, uneven) } else { none }
}

// Returns the columns of a tile whose pads are wholly in the map.
inline fn Pads.inside_map(self, x: Int, y: Int) -> Columns {
  proved require @is_tile(x, y)
  claim every column: Column {
    if column.is_in(x, y) { column.is_one_of(result) == @is_inside(column) }
  }

  claim never panics

  extent = @found.layout.extent
  xs = span(1 + @margin.x - 16 * x, extent.x - @margin.x - 16 * x)
  ys = span(1 + @margin.y - 16 * y, extent.y - @margin.y - 16 * y)
  var rows: Rows = [0; 16]
  for k in 0..16 {
    rows[k] = if (ys >> k) & 1 == 1 { xs } else { 0 }
  }

  columns_of(rows)
}

// Returns the tiles that the pads of a tile's columns reach.
inline fn Pads.tiles_near(self, x: Int, y: Int) -> Region {
  proved require @is_tile(x, y)
  claim 0 <= result.low.x <= x <= result.high.x < @found.size.x
  claim 0 <= result.low.y <= y <= result.high.y < @found.size.y
  claim every column: Column {
    if column.is_in(x, y) and @is_inside(column) {
      result.low.x <= (column.x - @margin.x) >> 4
        and (column.x + @margin.x) >> 4 <= result.high.x
        and result.low.y <= (column.y - @margin.y) >> 4
        and (column.y + @margin.y) >> 4 <= result.high.y
    }
  }

  claim never panics

  (across, along) = (@margin.x.ceil_div(16), @margin.y.ceil_div(16))
  Region {
    low: Xyz { x: max(x - across, 0), y: max(y - along, 0), z: 0 },
    high: Xyz { x: min(x + across, @found.size.x - 1), y: min(y + along, @found.size.y - 1), z: 0 },
  }
}

// Returns the highest layer under `ceiling` at which a tile's pads may have ground, or 0.
inline fn Pads.ground_near(self, x: Int, y: Int, ceiling: Int, edit credit: Size) -> Int {
  proved require @is_tile(x, y)
  claim result == 0 or 0 < result < ceiling
  claim every column: Column {
    if column.is_in(x, y) and @is_inside(column) and @fits(column, 1, ceiling - 1) {
      @fits(column, 1, result)
    }
  }

  claim never panics

  near = @tiles_near(x, y)
  var highest = 0
  for other_y in near.low.y..near.high.y + 1 {
    invariant @is_highest(highest, near, Column { x: near.low.x, y: other_y }, ceiling)

    spend(edit credit, near.size().x)
    for other_x in near.low.x..near.high.x + 1 {
      invariant @is_highest(highest, near, Column { x: other_x, y: other_y }, ceiling)

      highest = max(highest, @found.next_ground_layer(other_x, other_y, @top, ceiling))
    }
  }

  highest
}

// Returns those of a tile's columns whose pads only have ground between two layers.
simd fn Pads.in_band(
  self,
  x: Int,
  y: Int,
  among: Columns,
  lowest: Int,
  highest: Int,
  edit credit: Size,
) -> Columns {
  proved require @is_tile(x, y), @are_inside(among, x, y)
  claim every column: Column {
    if column.is_in(x, y) {
      column.is_one_of(result) == (column.is_one_of(among) and @fits(column, lowest, highest))
    }
  }

  claim never panics

  // A column's own surface often rules it out, before any other tile is read.
  near = @tiles_near(x, y)
  spend(edit credit, 1)
  own = both(among, @found.ground_between(x, y, @top, lowest, highest))
  prove every column: Column {
    if column.is_in(x, y) and column.is_one_of(among) and @fits(column, lowest, highest) {
      column.is_one_of(own)
    }
  } by {
    prove @is_near(column, column), @found.has_ground(column, @top, lowest, highest)
  }

  var left = own
  for other_y in near.low.y..near.high.y + 1 {
    invariant every column: Column {
      if column.is_in(x, y) {
        column.is_one_of(left)
          == (column.is_one_of(own) and @fits_before(column, lowest, highest, other_y))
      }
    }

    if is_empty(left) { break }

    spend(edit credit, near.size().x)
    rows = @spoiled_rows(x, near, other_y, lowest, highest)
    spoiled = columns_of(spread(rows, 16 * (other_y - y), @margin.y))
    prove every column: Column {
      if column.is_in(x, y)
          and @is_inside(column)
          and @fits_before(column, lowest, highest, other_y) {
        column.is_one_of(spoiled) != @fits_before(column, lowest, highest, other_y + 1)
      }
    } by {
      @rows_spoil_pad(column, rows, other_y, near, lowest, highest)
    }

    left = without(left, spoiled)
  }

  left
}

// For each x of a tile, this returns the rows of a row of tiles in which a column within the margin
// of it isn't ground between two layers.
inline fn Pads.spoiled_rows(self, x: Int, near: Region, y: Int, lowest: Int, highest: Int) -> Rows {
  proved require @is_tile(x, y), 0 <= near.low.x <= near.high.x < @found.size.x
  claim @are_spoiled(result, x, y, near.low.x, lowest, highest, near.high.x + 1)
  claim never panics

  var spoiled: Rows = [0; 16]
  for other_x in near.low.x..near.high.x + 1 {
    invariant @are_spoiled(spoiled, x, y, near.low.x, lowest, highest, other_x)

    ground = @found.ground_between(other_x, y, @top, lowest, highest)
    rest = without([u64.max_value(); 4], ground)
    prove every column: Column { column.is_one_of(rest) != column.is_one_of(ground) }

    if is_empty(rest) { continue }

    rows = rows_of(rest)
    reached = spread(rows, 16 * (other_x - x), @margin.x)
    prove every at: Column {
      if at.is_in(x, y) and @is_inside_row(at) {
        @is_spoiled(at, lowest, highest, other_x + 1)
          == (@is_spoiled(at, lowest, highest, other_x)
            or row_has(reached, at.x - 16 * x, at.y - 16 * y))
      }
    } by {
      @tile_spoils_row(at, rows, other_x, lowest, highest)
    }

    spoiled = joined(spoiled, reached)
  }

  spoiled
}
