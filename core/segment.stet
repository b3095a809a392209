// Which cubes a straight segment touches, sixty-four at a time and in exact integers.
//
// A segment touches a box exactly when their bounding boxes meet and, seen along each of the three
// axes, its line crosses the box's outline. Each of those four tests gives one mask.

import ./brick { Axis, Brick }
import ./frame { CubeSide, Frame, Point, max_coordinate }
import ./xyz { Region, Xyz }

// These ranges follow from the limit on coordinates, and show that no product below overflows.
// A Delta is from a segment's start to its end, and an Offset is from its start to a cube's corner.
type Delta = Int where -2 * max_coordinate <= it <= 2 * max_coordinate
type Offset = Int where -3 * max_coordinate <= it <= 3 * max_coordinate

// A node's children are single cubes, or else are shorter than the map and its shell together. In
// that case the map is at least three cubes long, so a child is at most a third longer than the
// map.
type ChildSide = Int where 0 < it <= max_coordinate * 4 / 3

// Lengths are measured from the grid's corner. `bounds` has the grid's cubes that the segment's
// bounding box touches.
pub data Segment { start: Xyz, delta: Xyz, side: CubeSide, bounds: Region }

pub fn Segment.new(layout: Frame, from: Point, to: Point) -> Segment {
  Segment {
    start: layout.on_grid(from),
    delta: Xyz { x: to.x - from.x, y: to.y - from.y, z: to.z - from.z },
    side: layout.side,
    bounds: layout.region_touched(from, to),
  }
}

// Returns the children of a node that are within the segment's bounds. The nodes of level 0 are
// bricks, whose children are cubes.
pub inline fn Segment.children_in_bounds(self, level: Int, node: Xyz) -> Brick {
  brick.overlap(node, Region {
    low: @bounds.low.ancestor(level),
    high: @bounds.high.ancestor(level),
  })
}

// Returns the children of a node that the segment's line touches. Of those in its bounds, these are
// the ones that the segment touches.
pub inline fn Segment.children_on_line(self, level: Int, node: Xyz) -> Brick {
  side: ChildSide = @side << (2 * level)
  x = Run { offset: 4 * side * node.x - @start.x, delta: @delta.x }
  y = Run { offset: 4 * side * node.y - @start.y, delta: @delta.y }
  z = Run { offset: 4 * side * node.z - @start.z, delta: @delta.z }

  // Each product copies a face's squares through the brick.
  (crossed_squares(x, :x, y, :y, side) *% 0x0001_0001_0001_0001)
    & (crossed_squares(x, :x, z, :z, side) *% 0x1111)
    & (crossed_squares(y, :y, z, :z, side) *% 0xf)
}

// How far along a segment something is, from 0 at its start to 1 at its end.
pub data Fraction { part: Int, whole: Int }

pub fn Fraction.is_less_than(self, other: Fraction) -> Bool {
  @part * other.whole < other.part * @whole
}

// Returns where the segment first meets a cube that it touches, which is where it has reached the
// cube's near face on every axis.
pub fn Segment.entry_into(self, cube: Xyz) -> Fraction {
  var entry = Fraction { part: 0, whole: 1 }
  for (index, start, delta) in [
    (cube.x, @start.x, @delta.x),
    (cube.y, @start.y, @delta.y),
    (cube.z, @start.z, @delta.z),
  ] {
    if delta == 0 { continue }
    gap = if delta > 0 { index * @side - start } else { start - (index + 1) * @side }
    face = Fraction { part: gap, whole: delta.abs() }
    if entry.is_less_than(face) { entry = face }
  }

  entry
}

// One axis of a segment, with the offset of a node's lowest corner.
data Run { offset: Offset, delta: Delta }

// Returns the squares that the line touches on the node's lowest face that has these two axes.
//
// A cross product says which side of the line a corner is on. The line touches a square if the
// greatest of its corners' products is at least 0 and the least is at most 0. Those two are the
// same distance apart in every square.
inline fn crossed_squares(u: Run, u_axis: Axis, v: Run, v_axis: Axis, side: ChildSide) -> Brick {
  require Int(u_axis) < Int(v_axis)
  claim never panics

  u_step = side * v.delta
  v_step = -side * u.delta
  spread = u64(u_step.abs() + v_step.abs())
  first = u.offset * v.delta - v.offset * u.delta + max(u_step, 0) + max(v_step, 0)

  var squares: Brick = 0
  for j in 0..4 {
    for i in 0..4 {
      // A negative product wraps to more than any spread, so one comparison tests both ends.
      greatest = u64.wrap(first + i * u_step + j * v_step)
      squares |= u64(Int(greatest <= spread))
        << (i * brick.stride(u_axis) + j * brick.stride(v_axis))
    }
  }

  squares
}
