// An obstacle map for checking a drone's flight segments.

pub module

part core/proofs/airspace, core/proofs/laws

import ./core/columns { Column }
import ./core/contact { Contact, Flight }
import ./core/course { Gauge }
import ./core/descent
import ./core/frame { Frame }
import ./core/grid
import ./core/growth
import ./core/landing
import ./core/marks { Marks }
import ./core/pads
import ./core/pyramid { Pyramid }
import ./core/segment { Segment }
import ./core/shafts
import ./core/solids { Solids }
import ./core/strata { Kind, Sets, Strata }
import ./core/sweep
import ./core/touchdowns
import ./core/tower
import ./core/volume
import ./core/xyz { Cell, Xyz }

pub type Coordinate = frame.Coordinate
pub type Count = frame.Count
pub type Cube = frame.Cube
pub type CubeSide = frame.CubeSide
pub type Extent = frame.Extent
pub type Point = frame.Point
pub type Refusal = descent.Refusal
pub type TooLarge = frame.TooLarge

// Why a cube is blocked. If both apply, it's an obstacle.
pub type Cause = obstacle | unsurveyed

// A length, in the same unit as a Point.
pub type Distance = Int where it >= 0

// How many cubes of unevenness a drone can stand on.
pub type Step = Int where it >= 0

// How far to keep away along each axis, in cubes.
pub data Margin { x: Size, y: Size, z: Size }

pub fn Margin.all(cubes: Size) -> Margin { Margin { x: cubes, y: cubes, z: cubes } }

// Where a segment is first blocked. The fraction says how far along it that is, from 0 at its start
// to 1 at its end, and is the nearest F64 to the exact one.
pub data Obstruction { cube: Cube, cause: Cause, fraction: F64 }

// What's known about a box of space, with no margin.
pub type Survey { solids: Solids, frame: Frame, unsurveyed: Marks }
  claim @unsurveyed.is_valid()
  claim covers(@solids.occupied.table(), @frame), covers(@unsurveyed.table(), @frame)

  // Nothing outside the map is ever marked as occupied or surveyed.
  claim every at: Cell {
    if not @frame.is_in_map(at) {
      not @solids.occupied.holds(at)
        and @unsurveyed.holds(at) == @unsurveyed.table().has(at.ancestor(2))
    }
  }

// The claims take a cube by its position on the grid, which starts one cube before the map.
spec fn position_of(cube: Cube) -> Cell { Cell { x: cube.x + 1, y: cube.y + 1, z: cube.z + 1 } }

spec fn is_in_box(at: Cell, corner: Cube, opposite: Cube) -> Bool {
  (a, b) = (position_of(corner), position_of(opposite))
  min(a.x, b.x) <= at.x <= max(a.x, b.x)
    and min(a.y, b.y) <= at.y <= max(a.y, b.y)
    and min(a.z, b.z) <= at.z <= max(a.z, b.z)
}

// A cube holds the points on its lower faces, and not those on its higher ones.
spec fn is_in_cube(point: Point, cube: Cube, side: Int) -> Bool {
  cube.x * side <= point.x < (cube.x + 1) * side
    and cube.y * side <= point.y < (cube.y + 1) * side
    and cube.z * side <= point.z < (cube.z + 1) * side
}

spec fn is_in_measured_box(point: Point, a: Point, b: Point) -> Bool {
  min(a.x, b.x) <= point.x <= max(a.x, b.x)
    and min(a.y, b.y) <= point.y <= max(a.y, b.y)
    and min(a.z, b.z) <= point.z <= max(a.z, b.z)
}

spec fn Survey.cause_at(self, at: Cell) -> Cause? {
  if not @frame.is_in_map(at) { return :unsurveyed }
  if @solids.occupied.holds(at) {
    :obstacle
  } else if @unsurveyed.holds(at) {
    :unsurveyed
  } else {
    none
  }
}

// Says the same, but tells the ground from the other occupied cubes.
spec fn Survey.kind_at(self, at: Cell) -> Kind {
  match @cause_at(at) {
    none => :clear
    some(:unsurveyed) => :unsurveyed
    some(:obstacle) => if @solids.obstacles().holds(at) { :obstacle } else { :ground }
  }
}

// Starts a map in which nothing has been surveyed, so all of it is blocked.
pub fn Survey.new(extent: Extent, cube_side: CubeSide) -> Survey fails TooLarge {
  // A map is only refused for its length, or for the number of bricks in it and its shell.
  spec length = max(extent.x, max(extent.y, extent.z)) * cube_side
  spec bricks = ((extent.x + 5) / 4) * ((extent.y + 5) / 4) * ((extent.z + 5) / 4)
  claim if length > 500_000_000 {
    fails :past_max_coordinate
  } else if bricks > 1 << 45 {
    fails :past_address_space
  } else {
    succeeds
  }

  claim if succeeds {
    result.frame.extent == extent and result.frame.side == cube_side
  }

  claim if succeeds {
    every at: Cell { result.cause_at(at) == :unsurveyed }
  }

  layout = Frame.new(extent, cube_side)
  size = grid.size_for(layout.grid_size())
  Survey { solids: Solids(size), frame: layout, unsurveyed: Marks.filled(size, volume.full) }
}

// Returns the cube that holds a point, such as a lidar return. For a point on a face, that's the
// higher of the two.
pub fn Survey.cube_at(self, point: Point) -> Cube {
  claim is_in_cube(point, result, @frame.side)
  claim never panics

  @frame.cube_at(point)
}

// Records that a box has been surveyed, so that its cubes are clear unless they're marked as
// occupied, before or after this call. Both corners are included, and may come in any order.
// Whatever lies outside the map stays unsurveyed.
pub fn Survey.mark_surveyed(edit self, corner: Cube, opposite: Cube) {
  claim terminates
  claim identical(@solids, old @solids), @frame == old @frame
  claim every at: Cell {
    was = (old self).cause_at(at)
    is_surveyed = @frame.is_in_map(at) and is_in_box(at, corner, opposite)
    @cause_at(at) == if is_surveyed and was == :unsurveyed { none } else { was }
  }

  claim every at: Cell {
    if (old self).cause_at(at) == :obstacle { @kind_at(at) == (old self).kind_at(at) }
  }

  @unsurveyed.remove_region(@frame.region_of(corner, opposite))
}

// Records that the space between two points has been surveyed. They're opposite corners, in any
// order. Only the cubes that are wholly inside count, since anything might be in the rest of one
// that's partly covered. So two scans that meet inside a cube have to overlap by a cube's side.
pub fn Survey.mark_surveyed_by_points(edit self, corner: Point, opposite: Point) {
  claim terminates
  claim @frame == old @frame
  claim every at: Cell {
    was = (old self).kind_at(at)
    is_surveyed = @frame.is_in_map(at) and @frame.is_inside_box(at, corner, opposite)
    @kind_at(at) == if is_surveyed and was == :unsurveyed { :clear } else { was }
  }

  // However the box is rounded, no point outside it becomes clear.
  claim every point: Point {
    every cube: Cube {
      at = position_of(cube)
      if is_in_cube(point, cube, @frame.side) and @cause_at(at) != (old self).cause_at(at) {
        is_in_measured_box(point, corner, opposite)
      }
    }
  }

  @unsurveyed.remove_region(@frame.region_covered(corner, opposite))
}

// Records a box of ground, at any height. It's occupied like any obstacle, but a descent may end on
// it. A cube that's also marked as occupied or touched by a wire, before or after, isn't ground.
// The box is taken as for `mark_occupied`.
pub fn Survey.mark_ground(edit self, corner: Cube, opposite: Cube) {
  claim terminates
  claim @frame == old @frame
  claim every at: Cell {
    was = (old self).kind_at(at)
    is_marked = @frame.is_in_map(at) and is_in_box(at, corner, opposite)
    @kind_at(at) == if is_marked and was != :obstacle { :ground } else { was }
  }

  @solids.add_ground(@frame.region_of(corner, opposite))
}

// Records an obstacle that fills a box. Both corners are included, and may come in any order. A
// part that lies outside the map is left out, since that's blocked already.
pub inline fn Survey.mark_occupied(edit self, corner: Cube, opposite: Cube) {
  claim terminates
  claim @frame == old @frame
  claim every at: Cell {
    is_marked = @frame.is_in_map(at) and is_in_box(at, corner, opposite)
    @kind_at(at) == if is_marked { :obstacle } else { (old self).kind_at(at) }
  }

  // Lidar returns come by the million, so a single cube takes a short cut.
  if corner != opposite {
    @solids.add_obstacle(:box(@frame.region_of(corner, opposite)))
  } else if @frame.position_of(corner) is some(at) {
    @solids.add_obstacle(:cube(at))
  }
}

// Records an obstacle that fills the box between two points, which are opposite corners in any
// order. It occupies every cube that it touches, even at a corner, so it may have no thickness. A
// part that lies outside the map is left out.
pub inline fn Survey.mark_occupied_by_points(edit self, corner: Point, opposite: Point) {
  claim terminates
  claim @frame == old @frame
  claim every at: Cell {
    is_marked = @frame.is_in_map(at) and @frame.touches_box(at, corner, opposite)
    @kind_at(at) == if is_marked { :obstacle } else { (old self).kind_at(at) }
  }

  cubes = @frame.region_touched(corner, opposite)
  prove every at: Cell { cubes.has(at) == @frame.touches_box(at, corner, opposite) } by {
    @frame.box_is_exact(cubes, corner, opposite, at)
  }

  if not cubes.is_empty() {
    @mark_occupied(frame.cube_of(cubes.low), frame.cube_of(cubes.high))
  }
}

// Records a straight wire, which occupies every cube that it touches, even at a corner. A part
// that lies outside the map is left out.
pub fn Survey.mark_wire(edit self, from: Point, to: Point) {
  claim terminates
  claim @frame == old @frame
  claim every at: Cell {
    is_marked = @frame.is_in_map(at) and Flight.of(@frame, from, to).touches(at)
    @kind_at(at) == if is_marked { :obstacle } else { (old self).kind_at(at) }
  }

  path = Segment(@frame, from, to)
  prove every at: Cell {
    if path.flight().touches(at) { path.flight().reaches(at) }
  } by {
    path.flight().contact_is_reached(path.flight().entry(at))
  }

  in_map = Segment { ..path, bounds: path.bounds.within(@frame.inside_shell()) }
  @solids.add_obstacle(:wire(in_map))
}

// Returns why a cube is blocked, or none if it's clear.
pub fn Survey.blocked_by(self, cube: Cube) -> Cause? {
  claim result == @cause_at(position_of(cube))

  at = @frame.position_of(cube) else return :unsurveyed
  if @solids.occupied.has(at) {
    :obstacle
  } else if @unsurveyed.has(at) {
    :unsurveyed
  } else {
    none
  }
}

// A survey with its margin added, which is what flights are checked against. It never changes.
// A descent ends inside the ground's margin, so it reads `found`, which is the survey without one.
pub type Airspace { frame: Frame, blocked: Pyramid, found: Strata, margin: Xyz }
  claim @blocked.suits(@frame)
  claim @found.layout == @frame, @margin.is_margin()

  // The shell is blocked, and the parent words and the skyline agree with the bricks.
  claim @blocked.is_sound(@frame), shafts.can_search(@blocked, @frame)

spec fn Airspace.cause_at(self, at: Cell) -> Cause? {
  if not @is_blocked(at) { return none }
  if not @frame.is_in_map(at) or @blocked.is_unknown(at) { :unsurveyed } else { :obstacle }
}

spec fn Airspace.is_blocked(self, at: Cell) -> Bool {
  not @frame.is_in_map(at) or @blocked.blocks(at)
}

// Says whether a point of a segment is in a blocked cube, or on a face, an edge or a corner of one.
spec fn Airspace.obstructs(self, from: Point, to: Point, touch: Contact) -> Bool {
  Flight.of(@frame, from, to).makes(touch) and @is_blocked(touch.cube)
}

spec fn Survey.has_near(self, at: Cell, margin: Margin, cause: Cause) -> Bool {
  any other: Cell {
    @cause_at(other) == cause
      and (at.x - other.x).abs() <= margin.x
      and (at.y - other.y).abs() <= margin.y
      and (at.z - other.z).abs() <= margin.z
  }
}

// Blocks every cube that's within the margin of an occupied or unsurveyed one on all three axes.
// Space outside the map is unsurveyed, so its edges, floor and ceiling get the margin too. The
// work is shared among the cores, for the first 16 cubes of the margin.
pub fn Survey.grow(self, margin: Margin) -> Airspace {
  claim result.frame == @frame
  claim result.margin.cell() == Cell { x: margin.x, y: margin.y, z: margin.z }
  claim every at: Cell { result.found.kind_at(at) == @kind_at(at) }
  claim every at: Cell {
    result.cause_at(at)
      == if not @frame.is_in_map(at) {
        :unsurveyed
      } else if @has_near(at, margin, :obstacle) {
        :obstacle
      } else if @has_near(at, margin, :unsurveyed) {
        :unsurveyed
      } else {
        none
      }
  }

  reach = Xyz { x: margin.x, y: margin.y, z: margin.z }

  // Both sets are grown in the same way.
  proof {
    @solids.occupied.has_uniform_nodes()
    @unsurveyed.has_uniform_nodes()
  }

  towers = tower.grown(@solids.occupied, @unsurveyed, reach)
  spec all = towers

  blocked = Pyramid(@solids.occupied.entries().size, Gauge.of(@frame), towers)
  prove every at: Cell {
    if at.ancestor(2).is_in(blocked.size.cell()) { @is_grown_at(blocked, margin, at) }
  } by {
    blocked.is_grown_at(all, @solids.occupied, @unsurveyed, reach, at)
    @sets_have_causes(at, margin, reach)
  }

  prove every node: Cell {
    if node.is_in(blocked.size.cell()) { blocked.is_valid_at(node) }
  }

  sets = Sets {
    occupied: @solids.occupied,
    obstacles: @solids.obstacles(),
    unsurveyed: @unsurveyed,
  }

  Airspace { frame: @frame, blocked, found: Strata(@frame, sets), margin: reach }
}

// Returns why a cube is blocked, or none if it's clear. A cube in a margin has the cause of what
// the margin is around.
pub fn Airspace.blocked_by(self, cube: Cube) -> Cause? {
  claim result == @cause_at(position_of(cube))
  claim never panics

  at = @frame.position_of(cube) else return :unsurveyed
  if not @blocked.has(at) {
    none
  } else if @blocked.is_unsurveyed(at) {
    :unsurveyed
  } else {
    :obstacle
  }
}

// Returns the first blocked cube that a flight from one point to another would touch, even at a
// corner, or none if it's clear. If it would touch several at once, this is one of them.
pub fn Airspace.first_obstruction(self, from: Point, to: Point) -> Obstruction? {
  spec flight = Flight.of(@frame, from, to)

  // What's reported is a blocked cube that the segment touches, and where it first does.
  claim if result is some(found) {
    entry = flight.entry(position_of(found.cube))
    @obstructs(from, to, entry)
      and @cause_at(position_of(found.cube)) == found.cause
      and identical(found.fraction, F64(entry.part) / F64(entry.whole))
  }

  // If it touches any blocked cube, one is reported that it meets no later.
  claim every touch: Contact {
    if @obstructs(from, to, touch) {
      result is some(found) and flight.entry(position_of(found.cube)).is_no_later_than(touch)
    }
  }

  claim terminates
  claim never panics except ["deep recursion"]

  // From inside the map, a segment can't get out without meeting the shell.
  proof @hazards_come_first(from, to)
  if not @frame.holds(from) {
    return Obstruction { cube: @frame.cube_at(from), cause: :unsurveyed, fraction: 0.0 }
  }

  hit = try sweep.first_hit(@blocked, @frame, from, to)
  proof @first_hazard_is_first(from, to, hit.contact())
  cube = frame.cube_of(hit.cube)
  Obstruction {
    cube,
    cause: @blocked_by(cube) else panic("the walk only stops at a blocked cube"),
    fraction: F64(hit.fraction.part) / F64(hit.fraction.whole),
  }
}

// Says whether a segment has no obstruction, without working out which would be first.
pub inline fn Airspace.is_clear(self, from: Point, to: Point) -> Bool {
  // A segment is clear just if it touches no blocked cube, even at a corner.
  claim result == every touch: Contact { not @obstructs(from, to, touch) }
  claim never panics except ["deep recursion"]
  claim terminates

  proof @hazards_come_first(from, to)

  // A search for a landing in sight may ask about thousands of columns from one blocked point.
  not @blocked.has(@frame.cube_in_grid(from)) and sweep.is_clear(@blocked, @frame, from, to)
}

spec fn ground_distance(a: Point, b: Point) -> Int {
  (b.x - a.x) * (b.x - a.x) + (b.y - a.y) * (b.y - a.y)
}

spec fn is_better(from: Point, spot: Point, other: Point) -> Bool {
  opaque

  (own, theirs) = (ground_distance(from, spot), ground_distance(from, other))
  own < theirs or own == theirs and (spot.y < other.y or spot.y == other.y and spot.x < other.x)
}

// Says whether a point is in the middle of a column in reach, and no cube of that column that
// touches the drone's height, the point's, or any between them is blocked.
spec fn Airspace.is_landing(self, from: Point, down_to: Int, reach: Int, spot: Point) -> Bool {
  opaque

  side = @frame.side
  spot.x.floor_mod(side) == side / 2
    and spot.y.floor_mod(side) == side / 2
    and spot.z == down_to
    and ground_distance(from, spot) <= reach * reach
    and every z: Int {
      if @frame.layer_touches(z, from.z, down_to) { not @is_blocked(Cell { ..@start_of(spot), z }) }
    }
}

// Finds the nearest column of cubes that's clear from the drone's height to the height `down_to`,
// and returns the point in its middle at `down_to`. The ground has a margin like any obstacle, so
// that height has to be above the margin.
//
// Distances are measured over the ground, to a column's middle, and one beyond `reach` isn't taken.
// A tie goes to the lowest y, and then the lowest x. The way to the column isn't checked.
pub fn Airspace.nearest_landing(
  self,
  from: Point,
  down_to: Coordinate,
  reach: Distance = Int.max_value(),
) -> Point? {
  claim if result is some(found) { @is_landing(from, down_to, reach, found) }
  claim every spot: Point {
    if @is_landing(from, down_to, reach, spot) {
      result is some(found) and not is_better(from, spot, found)
    }
  }

  claim terminates
  claim never panics

  @nearest_landing_where(from, down_to, reach, _ => true)
}

// Does the same among the points that `accept` allows, such as those that the drone can fly to.
// It's only asked about clear columns, in no set order.
pub fn Airspace.nearest_landing_where(
  self,
  from: Point,
  down_to: Coordinate,
  reach: Distance,
  accept: fn(Point) -> Bool,
) -> Point? {
  claim if result is some(found) {
    @is_landing(from, down_to, reach, found) and landing.is_accepted(found, accept)
  }

  claim every spot: Point {
    if @is_landing(from, down_to, reach, spot) and landing.is_accepted(spot, accept) {
      result is some(found) and not is_better(from, spot, found)
    }
  }

  proof @landings_fit_query(from, down_to, reach)
  sites = try shafts.between(@blocked, @frame, from.z, down_to)
  landing.nearest(sites, @frame, from, down_to, reach, accept)
}

// Says whether a point is in a column, or on a face or an edge of it.
spec fn Airspace.is_own(self, from: Point, column: Column) -> Bool {
  @frame.layer_touches(column.x, from.x, from.x) and @frame.layer_touches(column.y, from.y, from.y)
}

spec fn Airspace.is_in_pad(self, from: Point, column: Column) -> Bool {
  opaque

  any own: Column {
    @is_own(from, own)
      and (column.x - own.x).abs() <= @margin.x
      and (column.y - own.y).abs() <= @margin.y
  }
}

// Returns the first cube of a column that isn't clear, from the margin above a point down. A cube's
// position times the side is the height of its top face.
spec fn Airspace.surface_of(self, from: Point, column: Column) -> Cell {
  column.at(@found.surface_of(column, @start_of(from).z + @margin.z))
}

spec fn Airspace.pad_finds(self, from: Point, kind: Kind) -> Bool {
  any column: Column {
    @is_in_pad(from, column) and @found.kind_at(@surface_of(from, column)) == kind
  }
}

spec fn Airspace.refusal(self, from: Point, step: Int) -> Refusal? {
  opaque

  is_too_low = any column: Column {
    @is_in_pad(from, column) and @surface_of(from, column).z * @frame.side > from.z
  }

  is_uneven = any high: Column {
    any low: Column {
      @is_in_pad(from, high)
        and @is_in_pad(from, low)
        and @surface_of(from, high).z - @surface_of(from, low).z > step
    }
  }

  if @pad_finds(from, :obstacle) { return :obstacle }
  if @pad_finds(from, :unsurveyed) { return :unsurveyed }
  if is_too_low { :too_low } else if is_uneven { :uneven } else { none }
}

// Says whether a spot is straight under a point, on the highest surface of its own columns.
spec fn Airspace.rests_at(self, from: Point, spot: Point) -> Bool {
  opaque

  spot.x == from.x
    and spot.y == from.y
    and (any own: Column {
      @is_own(from, own) and @surface_of(from, own).z * @frame.side == spot.z
    })
    and every own: Column {
      if @is_own(from, own) { @surface_of(from, own).z * @frame.side <= spot.z }
    }
}

spec fn Airspace.is_on_ground(self, spot: Point) -> Bool {
  any cube: Cell {
    @found.kind_at(cube) == :ground
      and @frame.touches_box(cube, spot, spot)
      and cube.z * @frame.side == spot.z
  }
}

// Says whether each obstacle or unsurveyed cube that's within the margin of the way down is buried
// under ground.
spec fn Airspace.keeps_margin(self, from: Point, to: Point) -> Bool {
  every passed: Cell {
    every hazard: Cell {
      kind = @found.kind_at(hazard)
      is_near = @frame.touches_box(passed, from, to) and passed.is_within(@margin, hazard)
      if is_near and (kind == :obstacle or kind == :unsurveyed) {
        column = Column { x: hazard.x, y: hazard.y }
        cover = @surface_of(from, column)
        @is_in_pad(from, column) and @found.kind_at(cover) == :ground and hazard.z < cover.z
      }
    }
  }
}

// Checks a descent straight down from a point, and returns the touchdown.
//
// A take-off up to that point is only allowed if this succeeds, and the touchdown is also where the
// drone stands. Under a deck it succeeds too, with a touchdown on top of the deck.
//
// The drone's pad is the columns that its point touches, and those within the margin of them. A
// column's surface is the first cube that the survey blocks, from the margin above the drone down.
// All of the pad's surfaces have to be ground, no higher than the drone, and within `step` cubes of
// each other. The touchdown is on the highest of those that are under the point itself.
pub fn Airspace.check_descent(self, from: Point, step: Step) -> Point fails Refusal {
  claim match @refusal(from, step) {
    some(:obstacle) => fails :obstacle
    some(:unsurveyed) => fails :unsurveyed
    some(:too_low) => fails :too_low
    some(:uneven) => fails :uneven
    none => succeeds and @rests_at(from, result)
  }

  // Whatever the rule is, it never sends a drone up, leaves it in mid-air or takes it near a
  // hazard.
  claim if succeeds {
    result.z <= from.z and @is_on_ground(result) and @keeps_margin(from, result)
  }

  claim terminates
  claim never panics

  proof @pads_agree(from, step)
  touchdown = descent.check(@found, @margin, from, step)
  proof {
    @highest_is_rest(from, touchdown)
    @allowed_is_safe(from, step, touchdown)
  }

  touchdown
}

// Says whether a spot is in the middle of a column in reach, and is where a descent that's allowed
// ends if it starts there at the drone's height.
spec fn Airspace.is_touchdown(self, from: Point, step: Int, reach: Int, spot: Point) -> Bool {
  opaque

  (side, start) = (@frame.side, Point { ..spot, z: from.z })
  spot.x.floor_mod(side) == side / 2
    and spot.y.floor_mod(side) == side / 2
    and ground_distance(from, spot) <= reach * reach
    and @refusal(start, step) is none
    and @rests_at(start, spot)
}

// Finds the nearest column whose middle allows a descent from the drone's height, and returns its
// touchdown. Distances, the reach and ties are as for `nearest_landing`, and the way to the column
// isn't checked.
pub fn Airspace.nearest_touchdown(
  self,
  from: Point,
  step: Step,
  reach: Distance = Int.max_value(),
) -> Point? {
  claim if result is some(found) { @is_touchdown(from, step, reach, found) }
  claim every spot: Point {
    if @is_touchdown(from, step, reach, spot) {
      result is some(found) and not is_better(from, spot, found)
    }
  }

  claim terminates
  claim never panics

  @nearest_touchdown_where(from, step, reach, _ => true)
}

// Does the same among the touchdowns that `accept` allows. It's only asked about allowed ones in
// reach, in no set order.
pub fn Airspace.nearest_touchdown_where(
  self,
  from: Point,
  step: Step,
  reach: Distance,
  accept: fn(Point) -> Bool,
) -> Point? {
  claim if result is some(found) {
    @is_touchdown(from, step, reach, found) and landing.is_accepted(found, accept)
  }

  claim every spot: Point {
    if @is_touchdown(from, step, reach, spot) and landing.is_accepted(spot, accept) {
      result is some(found) and not is_better(from, spot, found)
    }
  }

  proof @touchdowns_are_pads(from, step, reach)
  sites = try touchdowns.under(@found, @margin, from.z, step)
  headroom = Size(@margin.z)

  // The search only chooses a column, and gives every point one height. A touchdown's height
  // differs from column to column, so this asks for the point where the descent would start, and
  // looks down from there. It does so for `accept`, and again for the column that wins, which may
  // not be the last one that was asked about.
  start = try landing.nearest(sites, @frame, from, height: from.z, reach, above => {
    descent.touchdown_under(@found, headroom, above) is some(spot) and accept(spot)
  })

  touchdown = descent.touchdown_under(@found, headroom, start)
  proof @start_has_touchdown(from, step, reach, start, touchdown)
  touchdown
}
