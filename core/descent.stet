// Decides whether a drone can come straight down to the ground, from the surfaces under its pad.

part proofs/descent

import ./columns { Column }
import ./frame { Point }
import ./strata { Kind, Strata }
import ./xyz { Region, Xyz }

// Why a descent isn't allowed. If several apply, it's the first of them.
pub type Refusal = obstacle | unsurveyed | too_low | uneven

Refusal is Shown {
  fn text(self) -> Text {
    match self {
      :obstacle => "there's an obstacle in the way down"
      :unsurveyed => "part of the way down hasn't been surveyed"
      :too_low => "some of the ground is above the drone"
      :uneven => "the ground is too uneven"
    }
  }
}

// The columns from one corner to another, and the layer that their surfaces are looked for from.
pub spec data Pad { found: Strata, first: Column, last: Column, top: Int }

pub spec fn Pad.has(self, column: Column) -> Bool {
  @first.x <= column.x <= @last.x and @first.y <= column.y <= @last.y
}

pub spec fn Pad.finds(self, kind: Kind) -> Bool {
  any column: Column { @has(column) and @found.kind_under(column, @top) == kind }
}

pub spec fn Pad.is_under(self, layer: Int) -> Bool {
  every column: Column {
    if @has(column) { @found.surface_of(column, @top) < layer }
  }
}

pub spec fn Pad.is_even(self, step: Int) -> Bool {
  every one: Column {
    every other: Column {
      if @has(one) and @has(other) {
        @found.surface_of(one, @top) - @found.surface_of(other, @top) <= step
      }
    }
  }
}

pub spec fn Pad.refusal(self, layer: Int, step: Int) -> Refusal? {
  opaque

  if @finds(:obstacle) { return :obstacle }
  if @finds(:unsurveyed) { return :unsurveyed }
  if not @is_under(layer) { return :too_low }
  if @is_even(step) { none } else { :uneven }
}

pub spec fn Pad.reaches(self, layer: Int) -> Bool {
  any column: Column { @has(column) and @found.surface_of(column, @top) == layer }
}

pub spec fn pad_under(found: Strata, margin: Xyz, from: Point) -> Pad {
  side = found.layout.side
  Pad {
    found,
    first: Column { x: from.x.ceil_div(side) - margin.x, y: from.y.ceil_div(side) - margin.y },
    last: Column {
      x: from.x.floor_div(side) + 1 + margin.x,
      y: from.y.floor_div(side) + 1 + margin.y,
    },
    top: from.z.floor_div(side) + 1 + margin.z,
  }
}

// Returns the touchdown under a point.
pub fn check(found: Strata, margin: Xyz, from: Point, step: Int) -> Point fails Refusal {
  proved require margin.is_margin()
  spec whole = pad_under(found, margin, from)
  spec feet = pad_under(found, Xyz { x: 0, y: 0, z: margin.z }, from)
  claim match whole.refusal(from.z.floor_div(found.layout.side) + 1, step) {
    some(:obstacle) => fails :obstacle
    some(:unsurveyed) => fails :unsurveyed
    some(:too_low) => fails :too_low
    some(:uneven) => fails :uneven
    none => succeeds
  }

  claim if succeeds {
    surface = result.z / found.layout.side
    result.x == from.x
      and result.y == from.y
      and result.z == surface * found.layout.side
      and feet.reaches(surface)
      and feet.is_under(surface + 1)
  }

  claim never panics

  side = found.layout.side
  layer = from.z.floor_div(side) + 1
  own = Region {
    low: Xyz { x: from.x.ceil_div(side), y: from.y.ceil_div(side), z: 1 },
    high: Xyz { x: from.x.floor_div(side) + 1, y: from.y.floor_div(side) + 1, z: 1 },
  }

  // The columns outside the map are unsurveyed, but an obstacle in any of the rest comes first.
  pad = own.widened(margin.x, margin.y)
  in_map = pad.within(found.layout.inside_shell())
  var is_unsurveyed = in_map != pad
  var lowest = Int.max_value(), highest = 0, underfoot = 0
  proof {
    ends_are_in_order(from.x, side)
    ends_are_in_order(from.y, side)
    whole.outside_is_unsurveyed(in_map)
  }

  for y in in_map.low.y..in_map.high.y + 1 {
    invariant whole.is_summed(in_map, Column { x: in_map.low.x, y }, is_unsurveyed, lowest, highest)
    invariant feet.is_topped(in_map, Column { x: in_map.low.x, y }, underfoot), underfoot <= highest

    for x in in_map.low.x..in_map.high.x + 1 {
      invariant whole.is_summed(in_map, Column { x, y }, is_unsurveyed, lowest, highest)
      invariant feet.is_topped(in_map, Column { x, y }, underfoot), underfoot <= highest

      prove whole.has(Column { x, y })
      surface = found.surface_under(x, y, layer + margin.z)
      if surface.kind == :obstacle { fail :obstacle }
      if surface.kind == :unsurveyed { is_unsurveyed = true }

      (lowest, highest) = (min(lowest, surface.z), max(highest, surface.z))
      if own.low.x <= x <= own.high.x and own.low.y <= y <= own.high.y {
        underfoot = max(underfoot, surface.z)
      }
    }
  }

  prove not whole.finds(:obstacle), is_unsurveyed == whole.finds(:unsurveyed)
  if is_unsurveyed { fail :unsurveyed }

  prove whole.has(feet.first),
    feet.has(feet.first),
    1 <= lowest <= underfoot <= highest <= found.layout.extent.z
  if highest >= layer { fail :too_low }
  if highest - lowest > step { fail :uneven }

  // The grid starts one cube under the map, so this is the top face.
  prove underfoot * side / side == underfoot
  Point { ..from, z: underfoot * side }
}

pub spec fn is_touchdown_under(found: Strata, headroom: Size, middle: Point, spot: Point?) -> Bool {
  opaque

  side = found.layout.side
  column = Column { x: middle.x / side + 1, y: middle.y / side + 1 }
  top = middle.z / side + 1 + headroom
  if found.layout.contains(middle) and found.kind_under(column, top) == :ground {
    spot is some(at)
      and at.x == middle.x
      and at.y == middle.y
      and at.z == found.surface_of(column, top) * side
  } else {
    spot is none
  }
}

// Returns the touchdown under the middle of a column if its surface is ground, whatever is around.
pub fn touchdown_under(found: Strata, headroom: Size, middle: Point) -> Point? {
  claim is_touchdown_under(found, headroom, middle, result)
  claim never panics
  claim terminates

  at = found.layout.cube_in_grid(middle)
  surface = found.surface_under(at.x, at.y, at.z + headroom)
  if surface.kind == :ground { Point { ..middle, z: surface.z * found.layout.side } } else { none }
}
