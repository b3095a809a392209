// What the claims mean when they say that a segment touches a cube. None of this runs.

part proofs/contact

import ./frame { Extent, Frame, Point, max_coordinate }
import ./xyz { Cell, is_past }

// The point that's `part / whole` of the way along a segment, and the position of a cube that it
// may be in. A segment first meets a cube at its start or at a face, so no whole is longer than it.
pub spec data Contact { cube: Cell, part: Int, whole: Int }

pub spec fn is_on_segment(part: Int, whole: Int) -> Bool {
  0 <= part <= whole and 0 < whole <= 2 * max_coordinate
}

// Says whether a point is in a layer of cubes across one axis, or on a face of it.
pub spec fn is_in_layer(
  start: Int,
  delta: Int,
  side: Int,
  layer: Int,
  part: Int,
  whole: Int,
) -> Bool {
  opaque

  layer * side * whole <= start * whole + part * delta <= (layer + 1) * side * whole
}

// A segment, measured from the lowest corner of a grid of cubes.
pub spec data Flight { start: Cell, delta: Cell, side: Int }

// The grid starts one cube before the map.
pub spec fn Flight.of(layout: Frame, from: Point, to: Point) -> Flight {
  side = layout.side
  Flight {
    start: Cell { x: from.x + side, y: from.y + side, z: from.z + side },
    delta: Cell { x: to.x - from.x, y: to.y - from.y, z: to.z - from.z },
    side,
  }
}

pub spec fn Flight.is_valid(self) -> Bool {
  @side > 0 and max(@delta.x.abs(), max(@delta.y.abs(), @delta.z.abs())) <= 2 * max_coordinate
}

// Says whether the point is in the cube, or on a face, an edge or a corner of it.
pub spec fn Flight.makes(self, touch: Contact) -> Bool {
  is_on_segment(touch.part, touch.whole)
    and is_in_layer(@start.x, @delta.x, @side, touch.cube.x, touch.part, touch.whole)
    and is_in_layer(@start.y, @delta.y, @side, touch.cube.y, touch.part, touch.whole)
    and is_in_layer(@start.z, @delta.z, @side, touch.cube.z, touch.part, touch.whole)
}

pub proof fn layer_is_between_ends(
  start: Int,
  delta: Int,
  side: Int,
  layer: Int,
  part: Int,
  whole: Int,
) {
  require is_on_segment(part, whole), is_in_layer(start, delta, side, layer, part, whole)
  claim layer * side <= max(start, start + delta), min(start, start + delta) <= (layer + 1) * side
}

pub spec fn Contact.is_no_later_than(self, other: Contact) -> Bool {
  opaque

  @part * other.whole <= other.part * @whole
}
