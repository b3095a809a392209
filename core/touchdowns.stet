// The columns whose middle allows a descent from one height, as sites for a landing.
//
// There are two ways to find a tile's, and this chooses between them. Bands are quickest for narrow
// pads on gentle ground. But each band reads every tile that the pads reach, and steep ground has
// many bands. So a search only has so much credit for bands, and when that runs out it settles a
// whole district of tiles from the heights of their surfaces.

import ./bands
import ./columns { Column, Columns }
import ./district { Settled }
import ./frame { Coordinate }
import ./landing { Sites }
import ./pads { Pads, pad_around }
import ./strata { Strata }
import ./xyz { Xyz }

pub type Touchdowns { pads: Pads }

// Returns none if the margin above the drone is outside the map.
pub inline fn under(found: Strata, margin: Xyz, height: Coordinate, step: Int) -> Touchdowns? {
  proved require margin.is_margin(), step >= 0
  spec at = height.floor_div(found.layout.side) + 1
  claim if result is some(sites) { landing.can_search(sites, found.layout) }
  claim every column: Column {
    (pad_around(found, margin, column, at + margin.z).refusal(at, step) is none)
      == (result is some(sites) and sites.has(column))
  }

  claim never panics

  layer = height.floor_div(found.layout.side) + 1
  top = layer + margin.z
  prove every column: Column {
    if top > found.layout.extent.z { pad_around(found, margin, column, top).finds(:unsurveyed) }
  } by {
    unfold found.kind_at(column.at(top))
  }

  if top > found.layout.extent.z { return none }

  Touchdowns { pads: Pads { found, margin, layer, top, step } }
}

// `ahead` has the allowed columns of the tiles that were settled with a district, until they're
// asked for. `credit` is how many more tiles the bands may read.
pub type Memo { ahead: Settled, credit: Size }

// Settling a tile with its district takes about as long as reading this many for a band.
const reads_per_tile = 64

pub Touchdowns is Sites {
  Memo = Memo

  spec fn has(self, column: Column) -> Bool { @pads.allows(column) }

  spec fn is_valid(self) -> Bool { @pads.is_ready() }

  spec fn size(self) -> Xyz { @pads.found.size }

  spec fn agrees_with(self, memo: Memo) -> Bool { district.are_exact(@pads, memo.ahead) }

  inline fn new_memo(self) -> Memo { Memo { ahead: Map(), credit: @most_credit() } }

  inline fn node_counts(self) -> Xyz { @pads.found.size }

  inline fn columns_in(self, x: Int, y: Int, edit memo: Memo) -> Columns {
    @allowed_in(x, y, edit memo)
  }

  inline fn rules_out_tile(self, _x: Int, _y: Int) -> Bool { false }

  inline fn rules_out_block(self, _x: Int, _y: Int) -> Bool { false }

  inline fn prefetch(self, _x: Int, _y: Int) {}
}

inline fn Touchdowns.allowed_in(self, x: Int, y: Int, edit memo: Memo) -> Columns {
  proved require @pads.is_tile(x, y), district.are_exact(@pads, memo.ahead)
  claim @pads.is_exact(result, x, y), district.are_exact(@pads, memo.ahead)
  claim never panics
  claim terminates

  if memo.ahead.swap_remove((x, y)) is some(columns) { return columns }

  memo.credit = min(memo.credit + reads_per_tile, @most_credit())
  if bands.allowed_in(@pads, x, y, edit memo.credit) is some(columns) { return columns }

  district.settle(@pads, district.around(@pads, x, y), edit memo.ahead)
  memo.ahead.swap_remove((x, y)) else panic("a tile is in its own district")
}

// The bands may take as long as one district would, so a short search never waits for one.
inline fn Touchdowns.most_credit(self) -> Size {
  reads_per_tile * district.side_for(@pads.margin.x) * district.side_for(@pads.margin.y)
}
