// The package as it was before it was tuned: dense grids, and one walk for every segment. Unlike
// model.tests, it's quick enough for maps of millions of cubes, and it says which cube is reported
// in a tie. Leave it as it is when the package changes, unless the two share a bug.

import airspace { Cause, Cube, CubeSide, Distance, Extent, Margin, Obstruction, Point }
import /core/brick { Axis, Brick, Shift }
import /core/frame { Coordinate, Count, max_coordinate }
import /core/line { ChildSide, Run }
import /core/xyz { Region, Xyz }

pub type PlainSurvey { frame: Frame, occupied: Grid, unsurveyed: Grid }

pub fn PlainSurvey.new(extent: Extent, cube_side: CubeSide) -> PlainSurvey {
  layout = Frame.new(extent, cube_side)
  PlainSurvey {
    frame: layout,
    occupied: Grid.filled(layout.grid_size(), 0),
    unsurveyed: Grid.filled(layout.grid_size(), brick.full),
  }
}

pub fn PlainSurvey.mark_surveyed(edit self, corner: Cube, opposite: Cube) {
  @unsurveyed.remove_region(@frame.region_of(corner, opposite))
}

pub fn PlainSurvey.mark_occupied(edit self, corner: Cube, opposite: Cube) {
  @occupied.add_region(@frame.region_of(corner, opposite))
}

pub fn PlainSurvey.mark_wire(edit self, from: Point, to: Point) {
  path = Segment(@frame, from, to)
  (x, y, z) = (@frame.extent.x, @frame.extent.y, @frame.extent.z)
  in_map = Region { low: Xyz { x: 1, y: 1, z: 1 }, high: Xyz { x, y, z } }
  draw(edit @occupied, Segment { ..path, bounds: path.bounds.within(in_map) })
}

pub fn PlainSurvey.blocked_by(self, cube: Cube) -> Cause? {
  at = @frame.position_of(cube) else return :unsurveyed
  if @occupied.has(at) { :obstacle } else if @unsurveyed.has(at) { :unsurveyed } else { none }
}

pub type PlainAirspace { frame: Frame, obstacles: Grid, blocked: Pyramid }

pub fn PlainSurvey.grow(self, margin: Margin) -> PlainAirspace {
  reach = Xyz { x: margin.x, y: margin.y, z: margin.z }
  obstacles = grown(@occupied, reach)
  var blocked = grown(@unsurveyed, reach)
  blocked.add_all(obstacles)
  PlainAirspace { frame: @frame, obstacles, blocked: Pyramid(blocked) }
}

pub fn PlainAirspace.blocked_by(self, cube: Cube) -> Cause? {
  at = @frame.position_of(cube) else return :unsurveyed
  if not @blocked.has(at) { none } else if @obstacles.has(at) { :obstacle } else { :unsurveyed }
}

pub fn PlainAirspace.first_obstruction(self, from: Point, to: Point) -> Obstruction? {
  if not @frame.holds(from) {
    return Obstruction { cube: @frame.cube_at(from), cause: :unsurveyed, fraction: 0.0 }
  }

  hit = try first_hit(@blocked, Segment(@frame, from, to))
  cube = cube_of(hit.cube)
  Obstruction {
    cube,
    cause: @blocked_by(cube) else panic("the walk only stops at a blocked cube"),
    fraction: F64(hit.fraction.part) / F64(hit.fraction.whole),
  }
}

pub fn PlainAirspace.is_clear(self, from: Point, to: Point) -> Bool {
  @frame.holds(from) and find(@blocked, Segment(@frame, from, to)) is none
}

pub fn PlainAirspace.nearest_landing(
  self,
  from: Point,
  down_to: Coordinate,
  reach: Distance = Int.max_value(),
) -> Point? {
  nearest(@blocked, @frame, from, down_to, reach, _ => true)
}

pub fn PlainAirspace.nearest_landing_where(
  self,
  from: Point,
  down_to: Coordinate,
  reach: Distance,
  accept: fn(Point) -> Bool,
) -> Point? {
  nearest(@blocked, @frame, from, down_to, reach, accept)
}

// A set of cubes, as a dense array of bricks.

// The size counts bricks. They're stored a row along x at a time, and then by y, and then by z.
data Grid { size: Xyz, bricks: List<Brick> }

// Returns how many bricks it takes along each axis to hold a number of cubes.
fn size_for(cubes: Xyz) -> Xyz {
  Xyz { x: cubes.x.ceil_div(4), y: cubes.y.ceil_div(4), z: cubes.z.ceil_div(4) }
}

fn Grid.filled(size: Xyz, each_brick: Brick) -> Grid {
  Grid { size, bricks: List.filled(size.x * size.y * size.z, each_brick) }
}

fn Grid.index(self, at: Xyz) -> Int { at.x + @size.x * (at.y + @size.y * at.z) }

fn Grid.brick_at(self, at: Xyz) -> Brick { @bricks[@index(at)] }

fn Grid.row(self, y: Int, z: Int) -> [Brick] {
  start = @index(Xyz { x: 0, y, z })
  @bricks[start..start + @size.x]
}

fn Grid.has(self, cube: Xyz) -> Bool { @brick_at(cube.ancestor(1)) & brick.bit_of(cube) != 0 }

fn Grid.add_to_brick(edit self, at: Xyz, cubes: Brick) { @bricks[@index(at)] |= cubes }

fn Grid.add_all(edit self, other: Grid) {
  require other.bricks.size == @bricks.size

  for i, cubes in other.bricks { @bricks[i] |= cubes }
}

fn Grid.add_region(edit self, region: Region) {
  @change_region(region, (cubes, inside) => cubes | inside)
}

fn Grid.remove_region(edit self, region: Region) {
  @change_region(region, (cubes, inside) => cubes & ~inside)
}

// Replaces each brick that the region overlaps, given its cubes and those that are in the region.
fn Grid.change_region(edit self, region: Region, change: fn(Brick, Brick) -> Brick) {
  if region.is_empty() { return }

  first = region.low.ancestor(1)
  last = region.high.ancestor(1)
  for z in first.z..=last.z {
    for y in first.y..=last.y {
      for x in first.x..=last.x {
        at = Xyz { x, y, z }
        index = @index(at)
        @bricks[index] = change(@bricks[index], brick.overlap(at, region))
      }
    }
  }
}

// Grows a set of cubes by a margin.
//
// A box-shaped margin is the same as growing along each axis in turn. Along one axis, each pass
// adds the set moved forward and back, and doubles the reach, so a margin of n takes about log2(n)
// passes.

fn grown(take cubes: Grid, margin: Xyz) -> Grid {
  var current = cubes, next = Grid.filled(current.size, 0)
  for axis in Axis.all {
    // Once the reach spans the grid, more would add nothing.
    wanted = min(along(margin, axis), 4 * along(current.size, axis))
    var reach = 0
    while reach < wanted {
      decreases wanted - reach

      // A longer step would need cubes that earlier passes dropped at the grid's edge.
      distance = min(reach + 1, wanted - reach)
      spread(current, edit next, axis, distance)
      swap(edit current, edit next)
      reach += distance
    }
  }

  current
}

fn along(counts: Xyz, axis: Axis) -> Int {
  match axis {
    :x => counts.x
    :y => counts.y
    :z => counts.z
  }
}

// What a brick receives from the one that's `offset` bricks further along the axis.
data Inflow { offset: Int, shift: Shift }

// Sets target to the source's cubes, and those that are a distance from them either way on the
// axis. It finishes a row at a time, while that's in the cache.
fn spread(source: Grid, edit target: Grid, axis: Axis, distance: Int) {
  whole = distance / 4
  part = distance % 4

  // A moved brick straddles a face, so each brick receives from two in each direction.
  inflows = [
    Inflow { offset: -whole, shift: Shift(axis, part) },
    Inflow { offset: -whole - 1, shift: Shift(axis, part - 4) },
    Inflow { offset: whole, shift: Shift(axis, -part) },
    Inflow { offset: whole + 1, shift: Shift(axis, 4 - part) },
  ]

  for z in 0..source.size.z {
    for y in 0..source.size.y {
      start = source.index(Xyz { x: 0, y, z })
      edit row = target.bricks[start..start + source.size.x]
      own = source.row(y, z)
      row.copy_from(own)
      for inflow in inflows {
        offset = inflow.offset
        match axis {
          :x => if 0 <= offset < own.size {
            add_shifted(edit row[..own.size - offset], own[offset..], inflow.shift)
          } else if -own.size < offset < 0 {
            add_shifted(edit row[-offset..], own[..own.size + offset], inflow.shift)
          }
          :y => if 0 <= y + offset < source.size.y {
            add_shifted(edit row, source.row(y + offset, z), inflow.shift)
          }
          :z => if 0 <= z + offset < source.size.z {
            add_shifted(edit row, source.row(y, z + offset), inflow.shift)
          }
        }
      }
    }
  }
}

fn add_shifted(edit target: [Brick], source: [Brick], shift: Shift) {
  require source.size == target.size

  for i in 0..target.size { target[i] |= shift.apply(source[i]) }
}

// A grid of bricks with levels of parent words above it. A parent's word is laid out like a brick,
// and has a bit set for each child that holds anything. The top level is one word.

type Pyramid { levels: List<Grid> }

fn Pyramid.new(take cubes: Grid) -> Pyramid {
  var levels = List<Grid>(), top = cubes
  while levels.is_empty() or top.bricks.size > 1 {
    parents = parents_of(top)
    levels.push(replace(edit top, parents))
  }

  levels.push(top)
  Pyramid { levels }
}

fn parents_of(children: Grid) -> Grid {
  var parents = Grid.filled(size_for(children.size), 0)
  for z in 0..children.size.z {
    for y in 0..children.size.y {
      for x, word in children.row(y, z) {
        child = Xyz { x, y, z }
        parents.add_to_brick(child.ancestor(1), if word == 0 { 0 } else { brick.bit_of(child) })
      }
    }
  }

  parents
}

// Level 0 has the bricks, and there's always a level 1.
fn Pyramid.word(self, level: Int, node: Xyz) -> Brick { @levels[level].brick_at(node) }

fn Pyramid.has(self, cube: Xyz) -> Bool { @levels[0].has(cube) }

// Which cubes a straight segment touches, sixty-four at a time and in exact integers.
//
// A segment touches a box exactly when their bounding boxes meet and, seen along each of the three
// axes, its line crosses the box's outline. Each of those four tests gives one mask.

// Lengths are measured from the grid's corner. `bounds` has the grid's cubes that the segment's
// bounding box touches.
data Segment { start: Xyz, delta: Xyz, side: CubeSide, bounds: Region }

fn Segment.new(layout: Frame, from: Point, to: Point) -> Segment {
  Segment {
    start: layout.on_grid(from),
    delta: Xyz { x: to.x - from.x, y: to.y - from.y, z: to.z - from.z },
    side: layout.side,
    bounds: layout.region_touched(from, to),
  }
}

// Returns the children of a node that are within the segment's bounds. The nodes of level 0 are
// bricks, whose children are cubes.
fn Segment.children_in_bounds(self, level: Int, node: Xyz) -> Brick {
  brick.overlap(node, Region {
    low: @bounds.low.ancestor(level),
    high: @bounds.high.ancestor(level),
  })
}

// Returns the children of a node that the segment's line touches. Of those in its bounds, these are
// the ones that the segment touches.
fn Segment.children_on_line(self, level: Int, node: Xyz) -> Brick {
  side: ChildSide = @side << (2 * level)
  line.crossed_children(
    Run { offset: 4 * side * node.x - @start.x, delta: @delta.x },
    Run { offset: 4 * side * node.y - @start.y, delta: @delta.y },
    Run { offset: 4 * side * node.z - @start.z, delta: @delta.z },
    side,
  )
}

// How far along a segment something is, from 0 at its start to 1 at its end.
data Fraction { part: Int, whole: Int }

fn Fraction.is_less_than(self, other: Fraction) -> Bool {
  @part * other.whole < other.part * @whole
}

// Returns where the segment first meets a cube that it touches, which is where it has reached the
// cube's near face on every axis.
fn Segment.entry_into(self, cube: Xyz) -> Fraction {
  var entry = Fraction { part: 0, whole: 1 }
  for (index, start, delta) in [
    (cube.x, @start.x, @delta.x),
    (cube.y, @start.y, @delta.y),
    (cube.z, @start.z, @delta.z),
  ] {
    if delta == 0 { continue }
    gap = if delta > 0 { index * @side - start } else { start - (index + 1) * @side }
    face = Fraction { part: gap, whole: delta.abs() }
    if entry.is_less_than(face) { entry = face }
  }

  entry
}

// Adds the cubes that a segment touches to a grid.

fn draw(edit cubes: Grid, wire: Segment) {
  if wire.bounds.is_empty() { return }

  level = wire.bounds.enclosing_level()
  draw_in(edit cubes, wire, level, wire.bounds.low.ancestor(level + 1))
}

fn draw_in(edit cubes: Grid, wire: Segment, level: Size, node: Xyz) {
  var touched = wire.children_in_bounds(level, node) & wire.children_on_line(level, node)
  if level == 0 { return cubes.add_to_brick(node, touched) }

  while touched != 0 {
    // allow(deep-input): each call goes down a level, and the largest map has 14.
    draw_in(edit cubes, wire, level - 1, brick.child_at(node, touched.trailing_zeros()))
    touched &= touched - 1
  }
}

// Finds the first cube of a pyramid that a segment touches.
//
// The walk goes down from the smallest node that holds the segment, and only enters children that
// hold something and are touched. It takes them in the direction of flight, so the first cube that
// it finds is the first that's met.

data Hit { cube: Xyz, fraction: Fraction }

fn first_hit(blocked: Pyramid, path: Segment) -> Hit? {
  require not path.bounds.is_empty()

  cube = try find(blocked, path)
  var first = Hit { cube, fraction: path.entry_into(cube) }

  // A segment that lies in the plane of a face touches the layers on both sides at once, so the
  // direction of flight doesn't order them. Each layer is then searched by itself.
  low = path.bounds.low
  high = path.bounds.high
  x_layers = layer_count(path.delta.x, low.x, high.x)
  y_layers = layer_count(path.delta.y, low.y, high.y)
  z_layers = layer_count(path.delta.z, low.z, high.z)
  if x_layers * y_layers * z_layers == 1 { return first }

  for z in 0..z_layers {
    for y in 0..y_layers {
      for x in 0..x_layers {
        bounds = Region {
          low: Xyz { x: low.x + x, y: low.y + y, z: low.z + z },
          high: Xyz {
            x: high.x - (x_layers - 1 - x),
            y: high.y - (y_layers - 1 - y),
            z: high.z - (z_layers - 1 - z),
          },
        }

        found = find(blocked, Segment { ..path, bounds }) else continue
        fraction = path.entry_into(found)
        if fraction.is_less_than(first.fraction) { first = Hit { cube: found, fraction } }
      }
    }
  }

  first
}

// Returns how many layers across an axis a segment touches along its whole length.
fn layer_count(delta: Int, low: Int, high: Int) -> Int {
  if delta == 0 { high - low + 1 } else { 1 }
}

// Returns a cube that's touched, if any is. It's the first unless the segment is in several layers.
fn find(blocked: Pyramid, path: Segment) -> Xyz? {
  level = path.bounds.enclosing_level()
  find_in(blocked, path, level, path.bounds.low.ancestor(level + 1))
}

fn find_in(blocked: Pyramid, path: Segment, level: Size, node: Xyz) -> Xyz? {
  var candidates = blocked.word(level, node) & path.children_in_bounds(level, node)
  if candidates == 0 { return none }

  candidates &= path.children_on_line(level, node)
  while candidates != 0 {
    decreases candidates

    bit = brick.first_toward(candidates, path.delta)
    child = brick.child_at(node, bit)
    if level == 0 { return child }

    // allow(deep-input): each call goes down a level, and the largest map has 14.
    if find_in(blocked, path, level - 1, child) is some(cube) { return cube }
    candidates ^= u64(1) << bit
  }

  none
}

// Finds the nearest column of cubes that's clear between two heights.
//
// A stack of bricks answers for its sixteen columns at once. Stacks are tried in square rings
// around the drone, until a whole ring is further away than the best column so far.

// No two points are this far apart over the ground, and its square fits in an Int.
const past_every_point = 3 * max_coordinate

// Columns rank by their squared distance, and then by y and x.
type Rank = (Int, Int, Int)

// Returns the point at the height `down_to` in the middle of the best column.
fn nearest(
  blocked: Pyramid,
  layout: Frame,
  from: Point,
  down_to: Coordinate,
  reach: Int,
  accept: fn(Point) -> Bool,
) -> Point? {
  (lowest, highest) = layout.layers_touched(from.z, down_to)
  if lowest > highest { return none }  // The whole descent is above or below the map.

  // The rings start from the map's nearest point, which is the drone's own if it's over the map.
  center = layout.nearest_in_map(from)
  position = layout.position_of(layout.cube_at(center)) else panic("the center is in the map")
  home = position.ancestor(1)
  size = layout.grid_size()
  last_ring = max(max(home.x, size.x - 1 - home.x), max(home.y, size.y - 1 - home.y))

  var best: Point? = none
  var best_rank: Rank = (square(min(reach, past_every_point)), Int.max_value(), Int.max_value())
  for ring in 0..=last_ring {
    gap = 4 * max(ring - 1, 0) * layout.side
    if squared_distance(from, center) + square(gap) > best_rank.0 { break }

    each_in_ring(home, ring, size, (x, y) => {
      var columns = clear_columns(blocked, x, y, lowest, highest)
      while columns != 0 {
        column = brick.child_at(Xyz { x, y, z: 0 }, columns.trailing_zeros())
        columns &= columns - 1
        spot = layout.middle_of_column(column, down_to)
        rank: Rank = (squared_distance(from, spot), spot.y, spot.x)
        if rank < best_rank and accept(spot) { (best, best_rank) = (spot, rank) }
      }
    })
  }

  best
}

fn square(n: Int) -> Int { n * n }

fn squared_distance(a: Point, b: Point) -> Int { square(a.x - b.x) + square(a.y - b.y) }

// Visits the grid's stacks that are `ring` from home along x or y, and no further along the other.
fn each_in_ring(home: Xyz, ring: Int, size: Xyz, visit: fn(Int, Int)) {
  for y in [home.y - ring, home.y + ring][..if ring == 0 { 1 } else { 2 }] {
    if not 0 <= y < size.y { continue }
    for x in max(home.x - ring, 0)..min(home.x + ring + 1, size.x) { visit(x, y) }
  }

  for x in [home.x - ring, home.x + ring] {
    if not 0 <= x < size.x { continue }
    for y in max(home.y - ring + 1, 0)..min(home.y + ring, size.y) { visit(x, y) }
  }
}

// Returns the columns of a stack that are clear in these layers of cubes, as a brick's bottom
// layer. It only reads the bricks that their parents say hold something.
fn clear_columns(blocked: Pyramid, x: Int, y: Int, lowest: Int, highest: Int) -> Brick {
  stack = column_of(x, y)
  var clear = brick.bottom_layer
  for z in (lowest >> 4)..=(highest >> 4) {
    parent = Xyz { x: x >> 2, y: y >> 2, z }
    in_range = brick.between(:z, (lowest >> 2) - 4 * z, (highest >> 2) - 4 * z)
    var bricks = blocked.word(1, parent) & stack & in_range
    while bricks != 0 {
      at = brick.child_at(parent, bricks.trailing_zeros())
      bricks &= bricks - 1
      cubes = blocked.word(0, at) & brick.between(:z, lowest - 4 * at.z, highest - 4 * at.z)
      clear &= ~brick.shadow(cubes)
      if clear == 0 { return 0 }
    }
  }

  clear
}

// Returns the four cubes of a column, given its position on the cubes' own grid.
fn column_of(x: Int, y: Int) -> Brick { 0x0001_0001_0001_0001 << ((x & 3) + 4 * (y & 3)) }

// The grid has a shell of one cube around the map, which is never surveyed.
type Frame { extent: Extent, side: CubeSide }

fn Frame.new(extent: Extent, side: CubeSide) -> Frame { Frame { extent, side } }

// Returns how many bricks the map and its shell take along each axis.
fn Frame.grid_size(self) -> Xyz {
  size_for(Xyz { x: @extent.x + 2, y: @extent.y + 2, z: @extent.z + 2 })
}

// Returns a cube's position on the grid, or none if it's outside the map.
fn Frame.position_of(self, cube: Cube) -> Xyz? {
  if not (0 <= cube.x < @extent.x and 0 <= cube.y < @extent.y and 0 <= cube.z < @extent.z) {
    return none
  }

  Xyz { x: cube.x + 1, y: cube.y + 1, z: cube.z + 1 }
}

// Returns the cube at a position on the grid, which may be in the shell.
fn cube_of(position: Xyz) -> Cube {
  Cube { x: position.x - 1, y: position.y - 1, z: position.z - 1 }
}

// Returns the cube that holds a point. For a point on a face, that's the higher of the two.
fn Frame.cube_at(self, point: Point) -> Cube {
  Cube { x: point.x.floor_div(@side), y: point.y.floor_div(@side), z: point.z.floor_div(@side) }
}

// Says whether the cube that holds a point is in the map.
fn Frame.holds(self, point: Point) -> Bool {
  0 <= point.x < @extent.x * @side
    and 0 <= point.y < @extent.y * @side
    and 0 <= point.z < @extent.z * @side
}

// Returns the part of a box that's in the map, given any two of its opposite corners.
fn Frame.region_of(self, corner: Cube, opposite: Cube) -> Region {
  x = clipped(corner.x, opposite.x, @extent.x)
  y = clipped(corner.y, opposite.y, @extent.y)
  z = clipped(corner.z, opposite.z, @extent.z)
  Region { low: Xyz { x: x.0, y: y.0, z: z.0 }, high: Xyz { x: x.1, y: y.1, z: z.1 } }
}

// Returns the first and last grid positions of the cubes from a to b that are in 0..count.
fn clipped(a: Int, b: Int, count: Count) -> (Int, Int) {
  (min(a, b).clamp(0, count) + 1, max(a, b).clamp(-1, count - 1) + 1)
}

// Returns how far a point is from the grid's lowest corner, along each axis.
fn Frame.on_grid(self, point: Point) -> Xyz {
  Xyz { x: point.x + @side, y: point.y + @side, z: point.z + @side }
}

// Returns the cubes of the map and its shell that touch the box between two points.
fn Frame.region_touched(self, a: Point, b: Point) -> Region {
  x = @touched(a.x, b.x, @extent.x)
  y = @touched(a.y, b.y, @extent.y)
  z = @touched(a.z, b.z, @extent.z)
  Region { low: Xyz { x: x.0, y: y.0, z: z.0 }, high: Xyz { x: x.1, y: y.1, z: z.1 } }
}

// Returns the lowest and highest layers of the grid that are touched between two heights.
fn Frame.layers_touched(self, a: Coordinate, b: Coordinate) -> (Int, Int) {
  @touched(a, b, @extent.z)
}

// Returns the first and last grid positions that are touched along one axis. A point on a face
// touches the cubes on both sides of it.
fn Frame.touched(self, a: Coordinate, b: Coordinate, count: Count) -> (Int, Int) {
  (max(min(a, b).ceil_div(@side), 0), min(max(a, b).floor_div(@side), count) + 1)
}

// Returns the nearest point that the map holds.
fn Frame.nearest_in_map(self, point: Point) -> Point {
  Point {
    x: point.x.clamp(0, @extent.x * @side - 1),
    y: point.y.clamp(0, @extent.y * @side - 1),
    z: point.z.clamp(0, @extent.z * @side - 1),
  }
}

// Returns the point at a height in the middle of one of the map's columns. An odd side rounds down.
fn Frame.middle_of_column(self, position: Xyz, height: Coordinate) -> Point {
  cube = cube_of(position)
  Point { x: cube.x * @side + @side / 2, y: cube.y * @side + @side / 2, z: height }
}
