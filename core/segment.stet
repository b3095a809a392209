// Which cubes a straight segment touches, sixty-four at a time and in exact integers.
//
// A segment touches a box exactly when their bounding boxes meet and, seen along each of the three
// axes, its line crosses the box's outline. Each of those four tests gives one mask.

part proofs/segment

import ./brick { Brick, coordinate, has }
import ./contact { Contact, Flight, gap, is_in_layer, overlap }
import ./frame { CubeSide, Frame, Point, max_coordinate }
import ./line { ChildSide, Run }
import ./xyz { Cell, Region, Xyz }

// Lengths are measured from the grid's corner. `bounds` has the grid's cubes that the segment's
// bounding box touches.
pub data Segment { start: Xyz, delta: Xyz, side: CubeSide, bounds: Region }

pub spec fn Segment.flight(self) -> Flight {
  Flight { start: @start.cell(), delta: @delta.cell(), side: @side }
}

// Says whether the bounds have nothing outside the bounding box. A search may narrow them.
pub spec fn Segment.is_tight(self) -> Bool {
  @flight().is_valid() and every cube: Cell {
    if @bounds.has(cube) { @flight().reaches(cube) }
  }
}

// Says whether its ends are coordinates, and its bounds are on the grid of the largest map.
pub spec fn Segment.is_in_range(self) -> Bool {
  (low, high) = (@bounds.low, @bounds.high)
  @flight().is_valid()
    and -max_coordinate <= min(@start.x, min(@start.y, @start.z))
    and max(@start.x, max(@start.y, @start.z)) <= 2 * max_coordinate
    and 0 <= min(low.x, min(low.y, low.z))
    and max(high.x, max(high.y, high.z)) <= max_coordinate / @side + 1
}

// Says whether the children of a level's nodes are short enough to be tested against the line.
pub spec fn Segment.can_split(self, level: Int) -> Bool {
  0 <= level <= 14 and @side << (2 * level) <= max_coordinate * 4 / 3
}

pub fn Segment.new(layout: Frame, from: Point, to: Point) -> Segment {
  claim result.flight() == Flight.of(layout, from, to), result.is_tight()
  claim result.is_in_range(),
    layout.is_in_grid(result.bounds.high.cell()) or result.bounds.is_empty()
  claim if layout.contains(from) { not result.bounds.is_empty() }
  claim never panics
  claim every cube: Cell {
    result.bounds.has(cube) == (layout.is_in_grid(cube) and result.flight().reaches(cube))
  }

  bounds = layout.region_touched(from, to)
  proof {
    bounds_are_exact(layout, from, to, bounds)
    ends_are_in_range(layout, from.x, to.x, layout.extent.x)
    ends_are_in_range(layout, from.y, to.y, layout.extent.y)
  }

  Segment {
    start: layout.on_grid(from),
    delta: Xyz { x: to.x - from.x, y: to.y - from.y, z: to.z - from.z },
    side: layout.side,
    bounds,
  }
}

// Returns the children of a node that are within the segment's bounds. The nodes of level 0 are
// bricks, whose children are cubes.
pub inline fn Segment.children_in_bounds(self, level: Int, node: Xyz) -> Brick {
  proved require @is_in_range(),
    not @bounds.is_empty(),
    0 <= level <= 14,
    node.cell().is_in(Cell { x: 1 << 32, y: 1 << 32, z: 1 << 32 })
  claim @is_bounds_mask(level, node, result)
  claim never panics

  region = Region { low: @bounds.low.ancestor(level), high: @bounds.high.ancestor(level) }
  children = brick.overlap(node, region)
  proof @overlap_is_bounds_mask(level, node, region, children)
  children
}

// It has each child with a cube in the bounds, and no other.
pub spec fn Segment.is_bounds_mask(self, level: Int, node: Xyz, mask: Brick) -> Bool {
  (every cube: Cell {
    if @bounds.has(cube) and cube.ancestor(level).parent() == node.cell() {
      has(mask, cube.ancestor(level).place())
    }
  })
    and every child: Cell {
      if child.parent() == node.cell() and has(mask, child.place()) { @bounds.spans(level, child) }
    }
}

// Returns the children of a node that the segment's line touches. Of those in its bounds, these are
// the ones that the segment touches.
pub inline fn Segment.children_on_line(self, level: Int, node: Xyz) -> Brick {
  proved require @is_in_range(), @can_split(level), @bounds.spans(level + 1, node.cell())
  claim @is_line_mask(level, node, result)
  claim never panics

  proof @node_is_near(level, node)
  side: ChildSide = @side << (2 * level)
  x = Run { offset: 4 * side * node.x - @start.x, delta: @delta.x }
  y = Run { offset: 4 * side * node.y - @start.y, delta: @delta.y }
  z = Run { offset: 4 * side * node.z - @start.z, delta: @delta.z }
  children = line.crossed_children(x, y, z, side)
  proof @mask_is_right(level, node, x, y, z, side, children)
  children
}

// It has each child that the segment touches, and a brick's has no cube that's off the line.
pub spec fn Segment.is_line_mask(self, level: Int, node: Xyz, mask: Brick) -> Bool {
  (every touch: Contact {
    if @flight().makes(touch) and touch.cube.ancestor(level).parent() == node.cell() {
      has(mask, touch.cube.ancestor(level).place())
    }
  })
    and every cube: Cell {
      if level == 0 and cube.parent() == node.cell() and has(mask, cube.place()) {
        @flight().crosses(cube)
      }
    }
}

// How far along a segment something is, from 0 at its start to 1 at its end.
pub data Fraction { part: Int, whole: Int }

pub spec fn Fraction.at(self, cube: Xyz) -> Contact {
  Contact { cube: cube.cell(), part: @part, whole: @whole }
}

pub fn Fraction.is_less_than(self, other: Fraction) -> Bool {
  proved require @is_in_range(), other.is_in_range()
  claim never panics

  proof {
    product_is_small(@part, other.whole)
    product_is_small(other.part, @whole)
  }

  @part * other.whole < other.part * @whole
}

// Returns where the segment first meets a cube that it touches, which is where it has reached the
// cube's near face on every axis.
pub fn Segment.entry_into(self, cube: Xyz) -> Fraction {
  proved require @is_in_range(), @bounds.has(cube.cell())
  claim result.at(cube) == @flight().entry(cube.cell())

  claim result.is_in_range()
  claim never panics

  proof @cube_is_near(cube)
  var entry = Fraction { part: 0, whole: 1 }
  for (index, start, delta) in [
    (cube.x, @start.x, @delta.x),
    (cube.y, @start.y, @delta.y),
    (cube.z, @start.z, @delta.z),
  ] {
    if delta == 0 { continue }
    gap = if delta > 0 { index * @side - start } else { start - (index + 1) * @side }
    face = Fraction { part: gap, whole: delta.abs() }
    if entry.is_less_than(face) { entry = face }
  }

  entry
}

// Counts the axes on which the segment is moving, and is at one of a cube's faces at that fraction.
pub fn Segment.faces_met(self, cube: Xyz, at: Fraction) -> Int {
  proved require @is_in_range(), @bounds.has(cube.cell()), at.is_in_range()
  claim 0 <= result <= 3
  claim never panics

  proof @cube_is_near(cube)
  var count = 0
  for (index, start, delta) in [
    (cube.x, @start.x, @delta.x),
    (cube.y, @start.y, @delta.y),
    (cube.z, @start.z, @delta.z),
  ] {
    past_face = delta * at.part - (index * @side - start) * at.whole
    count += Int((delta != 0) & ((past_face == 0) | (past_face == @side * at.whole)))
  }

  count
}
