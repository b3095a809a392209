// Which cubes a straight segment touches, sixty-four at a time and in exact integers.
//
// A segment touches a box exactly when their bounding boxes meet and, seen along each of the three
// axes, its line crosses the box's outline. Each of those four tests gives one mask.

import ./brick { Brick }
import ./frame { CubeSide, Frame, Point }
import ./line { ChildSide, Run }
import ./xyz { Region, Xyz }

// Lengths are measured from the grid's corner. `bounds` has the grid's cubes that the segment's
// bounding box touches.
pub data Segment { start: Xyz, delta: Xyz, side: CubeSide, bounds: Region }

pub fn Segment.new(layout: Frame, from: Point, to: Point) -> Segment {
  Segment {
    start: layout.on_grid(from),
    delta: Xyz { x: to.x - from.x, y: to.y - from.y, z: to.z - from.z },
    side: layout.side,
    bounds: layout.region_touched(from, to),
  }
}

// Returns the children of a node that are within the segment's bounds. The nodes of level 0 are
// bricks, whose children are cubes.
pub inline fn Segment.children_in_bounds(self, level: Int, node: Xyz) -> Brick {
  brick.overlap(node, Region {
    low: @bounds.low.ancestor(level),
    high: @bounds.high.ancestor(level),
  })
}

// Returns the children of a node that the segment's line touches. Of those in its bounds, these are
// the ones that the segment touches.
pub inline fn Segment.children_on_line(self, level: Int, node: Xyz) -> Brick {
  side: ChildSide = @side << (2 * level)
  line.crossed_children(
    Run { offset: 4 * side * node.x - @start.x, delta: @delta.x },
    Run { offset: 4 * side * node.y - @start.y, delta: @delta.y },
    Run { offset: 4 * side * node.z - @start.z, delta: @delta.z },
    side,
  )
}

// How far along a segment something is, from 0 at its start to 1 at its end.
pub data Fraction { part: Int, whole: Int }

pub fn Fraction.is_less_than(self, other: Fraction) -> Bool {
  @part * other.whole < other.part * @whole
}

// Returns where the segment first meets a cube that it touches, which is where it has reached the
// cube's near face on every axis.
pub fn Segment.entry_into(self, cube: Xyz) -> Fraction {
  var entry = Fraction { part: 0, whole: 1 }
  for (index, start, delta) in [
    (cube.x, @start.x, @delta.x),
    (cube.y, @start.y, @delta.y),
    (cube.z, @start.z, @delta.z),
  ] {
    if delta == 0 { continue }
    gap = if delta > 0 { index * @side - start } else { start - (index + 1) * @side }
    face = Fraction { part: gap, whole: delta.abs() }
    if entry.is_less_than(face) { entry = face }
  }

  entry
}

// Counts the axes on which the segment is moving, and is at one of a cube's faces at that fraction.
pub fn Segment.faces_met(self, cube: Xyz, at: Fraction) -> Int {
  var count = 0
  for (index, start, delta) in [
    (cube.x, @start.x, @delta.x),
    (cube.y, @start.y, @delta.y),
    (cube.z, @start.z, @delta.z),
  ] {
    past_face = delta * at.part - (index * @side - start) * at.whole
    count += Int((delta != 0) & ((past_face == 0) | (past_face == @side * at.whole)))
  }

  count
}
