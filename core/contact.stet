// What the claims mean when they say that a segment touches a cube. None of this runs.

import ./frame { Frame, Point, max_coordinate }
import ./xyz { Cell }

// The point that's `part / whole` of the way along a segment, and the position of a cube that it
// may be in. A segment first meets a cube at its start or at a face, so no whole is longer than it.
pub spec data Contact { cube: Cell, part: Int, whole: Int }

pub spec fn is_on_segment(part: Int, whole: Int) -> Bool {
  0 <= part <= whole and 0 < whole <= 2 * max_coordinate
}

// Says whether a point is in a layer of cubes across one axis, or on a face of it.
pub spec fn is_in_layer(
  start: Int,
  delta: Int,
  side: Int,
  layer: Int,
  part: Int,
  whole: Int,
) -> Bool {
  layer * side * whole <= start * whole + part * delta <= (layer + 1) * side * whole
}

// Says whether the point is in the cube, or on a face, an edge or a corner of it. The grid starts
// one cube before the map.
pub spec fn Contact.is_made(self, layout: Frame, from: Point, to: Point) -> Bool {
  side = layout.side
  is_on_segment(@part, @whole)
    and is_in_layer(from.x + side, to.x - from.x, side, @cube.x, @part, @whole)
    and is_in_layer(from.y + side, to.y - from.y, side, @cube.y, @part, @whole)
    and is_in_layer(from.z + side, to.z - from.z, side, @cube.z, @part, @whole)
}

pub proof fn layer_is_between_ends(
  start: Int,
  delta: Int,
  side: Int,
  layer: Int,
  part: Int,
  whole: Int,
) {
  require is_on_segment(part, whole), is_in_layer(start, delta, side, layer, part, whole)
  claim layer * side <= max(start, start + delta), min(start, start + delta) <= (layer + 1) * side
}
