// Decides whether a drone can come straight down to the ground, from the surfaces under its pad.

import ./frame { Point }
import ./strata { Strata }
import ./xyz { Region, Xyz }

// Why a descent isn't allowed. If several apply, it's the first of them.
pub type Refusal = obstacle | unsurveyed | too_low | uneven

Refusal is Shown {
  fn text(self) -> Text {
    match self {
      :obstacle => "there's an obstacle in the way down"
      :unsurveyed => "part of the way down hasn't been surveyed"
      :too_low => "some of the ground is above the drone"
      :uneven => "the ground is too uneven"
    }
  }
}

// Returns the touchdown under a point.
pub fn check(found: Strata, margin: Xyz, from: Point, step: Int) -> Point fails Refusal {
  side = found.layout.side
  layer = from.z.floor_div(side) + 1
  own = Region {
    low: Xyz { x: from.x.ceil_div(side), y: from.y.ceil_div(side), z: 1 },
    high: Xyz { x: from.x.floor_div(side) + 1, y: from.y.floor_div(side) + 1, z: 1 },
  }

  // The columns outside the map are unsurveyed, but an obstacle in any of the rest comes first.
  pad = own.widened(margin.x, margin.y)
  in_map = pad.within(found.layout.inside_shell())
  var is_unsurveyed = in_map != pad
  var lowest = Int.max_value(), highest = 0, underfoot = 0
  for y in in_map.low.y..in_map.high.y + 1 {
    for x in in_map.low.x..in_map.high.x + 1 {
      surface = found.surface_under(x, y, layer + margin.z)
      if surface.kind == :obstacle { fail :obstacle }
      if surface.kind == :unsurveyed { is_unsurveyed = true }

      (lowest, highest) = (min(lowest, surface.z), max(highest, surface.z))
      if own.low.x <= x <= own.high.x and own.low.y <= y <= own.high.y {
        underfoot = max(underfoot, surface.z)
      }
    }
  }

  if is_unsurveyed { fail :unsurveyed }
  if highest >= layer { fail :too_low }
  if highest - lowest > step { fail :uneven }

  // The grid starts one cube under the map, so this is the top face.
  Point { ..from, z: underfoot * side }
}

// Returns the touchdown under a point in the middle of a column, given that a descent is allowed.
pub inline fn touchdown_under(found: Strata, margin: Xyz, from: Point) -> Point {
  at = found.layout.cube_in_grid(from)
  Point { ..from, z: found.surface_under(at.x, at.y, at.z + margin.z).z * found.layout.side }
}
