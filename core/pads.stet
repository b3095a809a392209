// The pads under a drone at one height, one around the middle of each column.
//
// A pad is allowed just if all its surfaces are ground in one band of layers, which is under the
// drone and one step deep. core/bands.stet and core/district.stet each find those that are.

part proofs/pads

import ./columns { Column, Columns, Rows, columns_of, span }
import ./descent { Pad }
import ./frame { max_coordinate }
import ./strata { Strata }
import ./xyz { Xyz }

// `layer` holds the drone, and the surfaces are looked for from `top` down.
pub data Pads { found: read Strata, margin: Xyz, layer: Int, top: Int, step: Int }

pub spec fn pad_around(found: Strata, margin: Xyz, column: Column, top: Int) -> Pad {
  Pad {
    found,
    first: Column { x: column.x - margin.x, y: column.y - margin.y },
    last: Column { x: column.x + margin.x, y: column.y + margin.y },
    top,
  }
}

// Returns the columns of a tile whose pads are wholly in the map.
pub inline fn Pads.inside_map(self, x: Int, y: Int) -> Columns {
  proved require @is_tile(x, y)
  claim every column: Column {
    if column.is_in(x, y) { column.is_one_of(result) == @is_inside(column) }
  }

  claim never panics

  extent = @found.layout.extent
  xs = span(1 + @margin.x - 16 * x, extent.x - @margin.x - 16 * x)
  ys = span(1 + @margin.y - 16 * y, extent.y - @margin.y - 16 * y)
  var rows: Rows = [0; 16]
  for k in 0..16 {
    rows[k] = if (ys >> k) & 1 == 1 { xs } else { 0 }
  }

  columns_of(rows)
}
