// Finds a tile's allowed pads a band of layers at a time, from the drone down.
//
// A band is settled for the tile's 256 pads at once, by spreading the columns that aren't in it by
// the margin.

part proofs/bands

import ./columns {
  Column, Columns, Rows, both, columns_of, has_between, has_bit, is_empty, joined, row_has, rows_of,
  spread, without,
}
import ./pads { Pads }
import ./xyz { Cell, Region, Xyz }

// Returns the allowed columns of a tile, or none if the credit runs out. Each tile that's read
// costs one.
pub simd fn allowed_in(pads: Pads, x: Int, y: Int, edit credit: Size) -> Columns? {
  proved require pads.is_tile(x, y)
  claim if result is some(columns) { pads.is_exact(columns, x, y) }
  claim never panics
  claim terminates

  // One band of all the layers under the drone rules out everything but unevenness.
  possible = in_band(pads, x, y, pads.inside_map(x, y), 1, pads.layer - 1, edit credit)
  prove every column: Column {
    if column.is_in(x, y) and pads.allows(column) {
      column.is_one_of(possible) and pads.fits(column, 1, pads.layer - 1)
    }
  } by {
    pads.allowed_is_possible(column)
  }

  // Each band then starts at the next layer down that may be the highest of a pad.
  var uneven = possible, ceiling = pads.layer
  while credit > 0 and not is_empty(uneven) {
    // An allowed pad that no band has held yet is wholly under the ceiling.
    invariant every column: Column {
      if column.is_in(x, y) and column.is_one_of(possible) {
        if column.is_one_of(uneven) {
          not pads.allows(column) or pads.fits(column, 1, ceiling - 1)
        } else {
          pads.allows(column)
        }
      }
    }

    invariant ceiling <= pads.layer
    decreases ceiling

    next = ground_near(pads, x, y, ceiling, edit credit)
    prove every column: Column {
      if pads.allows(column) { not pads.fits(column, 1, 0) }
    }

    if next == 0 { break }

    even = in_band(pads, x, y, uneven, next - pads.step, next, edit credit)
    prove every column: Column {
      if column.is_in(x, y) and column.is_one_of(even) { pads.allows(column) }
    } by {
      pads.band_is_allowed(column, next)
    }

    prove every column: Column {
      if pads.allows(column) and pads.fits(column, 1, next) {
        pads.fits(column, next - pads.step, next) or pads.fits(column, 1, next - 1)
      }
    } by {
      pads.band_has_its_pads(column, next)
    }

    (uneven, ceiling) = (without(uneven, even), next)
  }

  if credit > 0 { without(possible, uneven) } else { none }
}

inline fn spend(edit credit: Size, reads: Int) {
  proved require reads >= 0

  credit = max(credit - reads, 0)
}

// Returns the tiles that the pads of a tile's columns reach.
inline fn tiles_near(pads: Pads, x: Int, y: Int) -> Region {
  proved require pads.is_tile(x, y)
  claim 0 <= result.low.x <= x <= result.high.x < pads.found.size.x
  claim 0 <= result.low.y <= y <= result.high.y < pads.found.size.y
  claim every column: Column {
    if column.is_in(x, y) and pads.is_inside(column) {
      result.low.x <= (column.x - pads.margin.x) >> 4
        and (column.x + pads.margin.x) >> 4 <= result.high.x
        and result.low.y <= (column.y - pads.margin.y) >> 4
        and (column.y + pads.margin.y) >> 4 <= result.high.y
    }
  }

  claim never panics

  (across, along) = (pads.margin.x.ceil_div(16), pads.margin.y.ceil_div(16))
  Region {
    low: Xyz { x: max(x - across, 0), y: max(y - along, 0), z: 0 },
    high: Xyz {
      x: min(x + across, pads.found.size.x - 1),
      y: min(y + along, pads.found.size.y - 1),
      z: 0,
    },
  }
}

// Returns the highest layer under `ceiling` at which a tile's pads may have ground, or 0.
inline fn ground_near(pads: Pads, x: Int, y: Int, ceiling: Int, edit credit: Size) -> Int {
  proved require pads.is_tile(x, y)
  claim result == 0 or 0 < result < ceiling
  claim every column: Column {
    if column.is_in(x, y) and pads.is_inside(column) and pads.fits(column, 1, ceiling - 1) {
      pads.fits(column, 1, result)
    }
  }

  claim never panics

  near = tiles_near(pads, x, y)
  var highest = 0
  for other_y in near.low.y..near.high.y + 1 {
    invariant is_highest(pads, highest, near, Column { x: near.low.x, y: other_y }, ceiling)

    spend(edit credit, near.size().x)
    for other_x in near.low.x..near.high.x + 1 {
      invariant is_highest(pads, highest, near, Column { x: other_x, y: other_y }, ceiling)

      highest = max(highest, pads.found.next_ground_layer(other_x, other_y, pads.top, ceiling))
    }
  }

  highest
}

// Returns those of a tile's columns whose pads only have ground between two layers.
simd fn in_band(
  pads: Pads,
  x: Int,
  y: Int,
  among: Columns,
  lowest: Int,
  highest: Int,
  edit credit: Size,
) -> Columns {
  proved require pads.is_tile(x, y), are_inside(pads, among, x, y)
  claim every column: Column {
    if column.is_in(x, y) {
      column.is_one_of(result) == (column.is_one_of(among) and pads.fits(column, lowest, highest))
    }
  }

  claim never panics

  // A column's own surface often rules it out, before any other tile is read.
  near = tiles_near(pads, x, y)
  spend(edit credit, 1)
  own = both(among, pads.found.ground_between(x, y, pads.top, lowest, highest))
  prove every column: Column {
    if column.is_in(x, y) and column.is_one_of(among) and pads.fits(column, lowest, highest) {
      column.is_one_of(own)
    }
  } by {
    prove pads.is_near(column, column), pads.found.has_ground(column, pads.top, lowest, highest)
  }

  var left = own
  for other_y in near.low.y..near.high.y + 1 {
    invariant every column: Column {
      if column.is_in(x, y) {
        column.is_one_of(left)
          == (column.is_one_of(own) and fits_before(pads, column, lowest, highest, other_y))
      }
    }

    if is_empty(left) { break }

    spend(edit credit, near.size().x)
    rows = spoiled_rows(pads, x, near, other_y, lowest, highest)
    spoiled = columns_of(spread(rows, 16 * (other_y - y), pads.margin.y))
    prove every column: Column {
      if column.is_in(x, y)
          and pads.is_inside(column)
          and fits_before(pads, column, lowest, highest, other_y) {
        column.is_one_of(spoiled) != fits_before(pads, column, lowest, highest, other_y + 1)
      }
    } by {
      rows_spoil_pad(pads, column, rows, other_y, near, lowest, highest)
    }

    left = without(left, spoiled)
  }

  left
}

// For each x of a tile, this returns the rows of a row of tiles in which a column within the margin
// of it isn't ground between two layers.
inline fn spoiled_rows(
  pads: Pads,
  x: Int,
  near: Region,
  y: Int,
  lowest: Int,
  highest: Int,
) -> Rows {
  proved require pads.is_tile(x, y), 0 <= near.low.x <= near.high.x < pads.found.size.x
  claim are_spoiled(pads, result, x, y, near.low.x, lowest, highest, near.high.x + 1)
  claim never panics

  var spoiled: Rows = [0; 16]
  for other_x in near.low.x..near.high.x + 1 {
    invariant are_spoiled(pads, spoiled, x, y, near.low.x, lowest, highest, other_x)

    ground = pads.found.ground_between(other_x, y, pads.top, lowest, highest)
    rest = without([u64.max_value(); 4], ground)
    prove every column: Column { column.is_one_of(rest) != column.is_one_of(ground) }

    if is_empty(rest) { continue }

    rows = rows_of(rest)
    reached = spread(rows, 16 * (other_x - x), pads.margin.x)
    prove every at: Column {
      if at.is_in(x, y) and is_inside_row(pads, at) {
        is_spoiled(pads, at, lowest, highest, other_x + 1)
          == (is_spoiled(pads, at, lowest, highest, other_x)
            or row_has(reached, at.x - 16 * x, at.y - 16 * y))
      }
    } by {
      tile_spoils_row(pads, at, rows, other_x, lowest, highest)
    }

    spoiled = joined(spoiled, reached)
  }

  spoiled
}
