// The pads under a drone at one height, one around the middle of each column.
//
// A pad is allowed just if all its surfaces are ground in one band of layers, which is under the
// drone and one step deep.

part proofs/pads

import masks
import ./brick
import ./columns { Column, Columns, Rows, both, columns_of, has_bit, span, transposed }
import ./descent { Pad }
import ./district { Band, District, Levels }
import ./frame { Coordinate, max_coordinate }
import ./landing { Sites }
import ./strata { Strata }
import ./xyz { Cell, Region, Xyz }

// `layer` holds the drone, and the surfaces are looked for from `top` down.
pub data Pads { found: read Strata, margin: Xyz, layer: Int, top: Int, step: Int }

pub spec fn pad_around(found: Strata, margin: Xyz, column: Column, top: Int) -> Pad {
  Pad {
    found,
    first: Column { x: column.x - margin.x, y: column.y - margin.y },
    last: Column { x: column.x + margin.x, y: column.y + margin.y },
    top,
  }
}

pub type Settled = Map<(Int, Int), Columns>

// A district is about two pads wide, so that the margin around it doesn't take most of the work.
// The most tiles that it may have limit its memory.
pub inline fn district_side(margin: Int) -> Int { margin.ceil_div(4).clamp(8, 64) }

pub inline fn Pads.district_of(self, x: Int, y: Int) -> Region {
  proved require @is_tile(x, y)
  claim 0 <= result.low.x <= x <= result.high.x < @found.size.x
  claim 0 <= result.low.y <= y <= result.high.y < @found.size.y
  claim never panics

  (width, depth) = (district_side(@margin.x), district_side(@margin.y))
  low = Xyz { x: x - x % width, y: y - y % depth, z: 0 }
  end = Xyz { x: min(low.x + width, @found.size.x), y: min(low.y + depth, @found.size.y), z: 0 }
  Region { low, high: Xyz { x: end.x - 1, y: end.y - 1, z: 0 } }
}

// Adds the allowed columns of each of a district's tiles.
pub simd fn Pads.settle(self, tiles: Region, edit settled: Settled) {
  proved require @is_tile(tiles.low.x, tiles.low.y), @is_tile(tiles.high.x, tiles.high.y)
  proved require tiles.low.x <= tiles.high.x, tiles.low.y <= tiles.high.y, @are_exact(settled)
  claim @are_exact(settled), has_tiles(settled, tiles, tiles.low.x, tiles.high.y + 1)
  claim never panics
  claim terminates

  area = District { found: @found, margin: @margin, top: @top, tiles }
  strips = area.strips()
  for y in tiles.low.y..tiles.high.y + 1 {
    pads = area.pads_in_row(strips, y)
    for x in tiles.low.x..tiles.high.x + 1 {
      first = 16 * (x - tiles.low.x)
      columns = both(@by_levels(pads[first..first + 16]), @inside_map(x, y))
      prove every column: Column {
        if column.is_in(x, y) { column.is_one_of(columns) == @allows(column) }
      } by {
        @levels_settle_pad(pads[column.x - 16 * tiles.low.x], column.y - 16 * y, column)
      }

      settled[(x, y)] = columns
    }
  }
}

// Returns the columns of a tile whose pads are even and under the drone. `pads` goes along x.
inline fn Pads.by_levels(self, pads: [Levels]) -> Columns {
  require pads.size == 16
  claim every column: Column {
    column.is_one_of(result) == @is_even(pads[column.x.floor_mod(16)], column.y.floor_mod(16))
  }

  claim never panics

  var even: Rows = [0; 16]
  for i in 0..16 {
    invariant every j in 0..i {
      every k in 0..16 { has_bit(even[j], k) == @is_even(pads[j], k) }
    }

    (lowest, highest) = (pads[i].lowest, pads[i].highest)
    even[i] = masks.bitmask_x16(k => (highest[k] < @layer) & (Int(highest[k]) - lowest[k] <= @step))
  }

  columns_of(transposed(even))
}

// Returns the columns of a tile whose pads are wholly in the map.
pub inline fn Pads.inside_map(self, x: Int, y: Int) -> Columns {
  proved require @is_tile(x, y)
  claim every column: Column {
    if column.is_in(x, y) { column.is_one_of(result) == @is_inside(column) }
  }

  claim never panics

  extent = @found.layout.extent
  xs = span(1 + @margin.x - 16 * x, extent.x - @margin.x - 16 * x)
  ys = span(1 + @margin.y - 16 * y, extent.y - @margin.y - 16 * y)
  var rows: Rows = [0; 16]
  for k in 0..16 {
    rows[k] = if (ys >> k) & 1 == 1 { xs } else { 0 }
  }

  columns_of(rows)
}
