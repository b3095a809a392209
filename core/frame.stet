// The caller's coordinates, and how they map onto the grid.
//
// The grid has a shell of one cube around the map, which is never surveyed. So the map's edge is
// grown and hit like any other blocked space, and the other modules need no case for it.

import ./grid
import ./xyz { Cell, Region, Xyz }

// With this limit, which is 500 km in millimeters, the products that decide whether a segment
// touches a cube fit in 64 bits.
pub const max_coordinate = 500_000_000

pub type Coordinate = Int where -max_coordinate <= it <= max_coordinate

// A place, in whole units of the caller's choice, such as millimeters.
pub data Point { x: Coordinate, y: Coordinate, z: Coordinate }

// A cube's side, in the caller's unit of length. It's at least 2 so that a cube has a point inside
// it, for a landing column to pass through.
pub type CubeSide = Int where 2 <= it <= max_coordinate

pub type Count = Int where it >= 1

// How many cubes a map has along each axis.
pub data Extent { x: Count, y: Count, z: Count }

// The cube at (0, 0, 0) has its lowest corner at the origin, and z is up.
pub data Cube { x: Int, y: Int, z: Int }

pub type TooLarge = past_max_coordinate | past_address_space

TooLarge is Shown {
  fn text(self) -> Text {
    match self {
      :past_max_coordinate => "the map reaches past {max_coordinate}, so use a larger unit"
      :past_address_space => "the map has too many cubes to hold in memory"
    }
  }
}

// Processors address at most 2^48 bytes, and a brick takes 8.
const max_bricks = 1 << 45

// `reciprocal` is just over 2^63 divided by the side, which saves a division on every coordinate.
// `lengths` has the map's, along x, y and z.
pub type Frame {
  pub readonly extent: Extent,
  pub readonly side: CubeSide,
  reciprocal: u64,
  lengths: [u64; 3],
}
  claim @lengths[0] == @extent.x * @side <= max_coordinate
  claim @lengths[1] == @extent.y * @side <= max_coordinate
  claim @lengths[2] == @extent.z * @side <= max_coordinate
  claim @reciprocal == (1 << 63) / @side + 1

pub fn Frame.new(extent: Extent, side: CubeSide) -> Frame {
  if max(extent.x, max(extent.y, extent.z)) > max_coordinate / side {
    fail TooLarge.past_max_coordinate
  }

  frame = Frame {
    extent,
    side,
    reciprocal: (u64(1) << 63) / u64(side) + 1,
    lengths: [u64(extent.x * side), u64(extent.y * side), u64(extent.z * side)],
  }

  size = frame.grid_size()
  if size.x * size.y > max_bricks / size.z { fail TooLarge.past_address_space }
  frame
}

// Returns how many bricks the map and its shell take along each axis.
pub fn Frame.grid_size(self) -> Xyz {
  grid.size_for(Xyz { x: @extent.x + 2, y: @extent.y + 2, z: @extent.z + 2 })
}

// Returns how many nodes they take. A node is 16 cubes on a side, so this adds 2 for the shell and
// 15 to round up.
pub spec fn Frame.node_counts(self) -> Xyz {
  Xyz { x: (@extent.x + 17) / 16, y: (@extent.y + 17) / 16, z: (@extent.z + 17) / 16 }
}

// Returns the positions of the map's own cubes.
pub fn Frame.inside_shell(self) -> Region {
  Region { low: Xyz { x: 1, y: 1, z: 1 }, high: Xyz { x: @extent.x, y: @extent.y, z: @extent.z } }
}

// Returns a cube's position on the grid, or none if it's outside the map.
pub fn Frame.position_of(self, cube: Cube) -> Xyz? {
  if not (0 <= cube.x < @extent.x and 0 <= cube.y < @extent.y and 0 <= cube.z < @extent.z) {
    return none
  }

  Xyz { x: cube.x + 1, y: cube.y + 1, z: cube.z + 1 }
}

// Returns the cube at a position on the grid, which may be in the shell.
pub fn cube_of(position: Xyz) -> Cube {
  Cube { x: position.x - 1, y: position.y - 1, z: position.z - 1 }
}

// Returns the cube that holds a point. For a point on a face, that's the higher of the two.
pub fn Frame.cube_at(self, point: Point) -> Cube {
  Cube { x: point.x.floor_div(@side), y: point.y.floor_div(@side), z: point.z.floor_div(@side) }
}

pub spec fn Frame.contains(self, point: Point) -> Bool {
  0 <= point.x < @extent.x * @side
    and 0 <= point.y < @extent.y * @side
    and 0 <= point.z < @extent.z * @side
}

// Says whether the cube that holds a point is in the map.
pub inline fn Frame.holds(self, point: Point) -> Bool {
  claim result == @contains(point)

  // A negative coordinate wraps to more than any length, so one comparison tests both ends.
  (u64.wrap(point.x) < @lengths[0])
    & (u64.wrap(point.y) < @lengths[1])
    & (u64.wrap(point.z) < @lengths[2])
}

// Returns the part of a box that's in the map, given any two of its opposite corners.
pub fn Frame.region_of(self, corner: Cube, opposite: Cube) -> Region {
  x = clipped(corner.x, opposite.x, @extent.x)
  y = clipped(corner.y, opposite.y, @extent.y)
  z = clipped(corner.z, opposite.z, @extent.z)
  Region { low: Xyz { x: x.0, y: y.0, z: z.0 }, high: Xyz { x: x.1, y: y.1, z: z.1 } }
}

// Returns the first and last grid positions of the cubes from a to b that are in 0..count.
fn clipped(a: Int, b: Int, count: Count) -> (Int, Int) {
  (min(a, b).clamp(0, count) + 1, max(a, b).clamp(-1, count - 1) + 1)
}

// Returns how far a point is from the grid's lowest corner, along each axis.
pub fn Frame.on_grid(self, point: Point) -> Xyz {
  Xyz { x: point.x + @side, y: point.y + @side, z: point.z + @side }
}

// Returns the same in 2^32ths of a cube, for a point that the map holds. The whole cubes are exact,
// and the rest is 0 just if the point is on a face, since it's off by under 1 and a unit is over 8.
inline fn Frame.in_cubes(self, point: Point) -> Xyz {
  Xyz { x: @length_in_cubes(point.x), y: @length_in_cubes(point.y), z: @length_in_cubes(point.z) }
}

// Returns the grid position of the cube that holds a point. If that's outside the map, this returns
// a corner of the shell instead, which is blocked too.
pub inline fn Frame.cube_in_grid(self, point: Point) -> Xyz {
  claim result.cell()
    == if @contains(point) {
      Cell { x: point.x / @side + 1, y: point.y / @side + 1, z: point.z / @side + 1 }
    } else {
      Cell { x: 0, y: 0, z: 0 }
    }

  at = @in_cubes(Point { x: max(point.x, 0), y: max(point.y, 0), z: max(point.z, 0) })
  Xyz { x: at.x >> 32, y: at.y >> 32, z: at.z >> 32 }.or_origin(@holds(point))
}

inline fn Frame.length_in_cubes(self, length: Coordinate) -> Int {
  claim result >> 32 == length / @side + 1
  claim (result - 1) >> 32 == length.ceil_div(@side)

  proof if length >= 0 { reciprocal_is_exact(length, @side) }
  Int((u64(length) << 33).mul_high(@reciprocal)) + (1 << 32)
}

proof fn reciprocal_is_exact(length: Coordinate, side: CubeSide) {
  require length >= 0

  spec scaled = length * ((1 << 63) / side + 1) / (1 << 31)
  claim scaled / (1 << 32) == length / side, (scaled % (1 << 32) == 0) == (length % side == 0)

  spec product = length * ((1 << 63) / side + 1)
  prove length << 63 <= product * side <= (length << 63) + length * side
  prove scaled * side <= (length << 32) + side - 1, (length << 32) < (scaled + 1) * side
  prove (length / side) << 32 <= scaled < (length / side + 1) << 32
}

// Says whether a position is in the map or its shell.
pub spec fn Frame.is_in_grid(self, cell: Cell) -> Bool {
  0 <= cell.x <= @extent.x + 1 and 0 <= cell.y <= @extent.y + 1 and 0 <= cell.z <= @extent.z + 1
}

pub spec fn Frame.is_in_map(self, cell: Cell) -> Bool {
  1 <= cell.x <= @extent.x and 1 <= cell.y <= @extent.y and 1 <= cell.z <= @extent.z
}

// Says whether a layer of the grid touches the stretch between two coordinates.
pub spec fn Frame.layer_touches(self, layer: Int, a: Int, b: Int) -> Bool {
  (layer - 1) * @side <= max(a, b) and min(a, b) <= layer * @side
}

pub spec fn Frame.touches_box(self, cell: Cell, a: Point, b: Point) -> Bool {
  @is_in_grid(cell)
    and @layer_touches(cell.x, a.x, b.x)
    and @layer_touches(cell.y, a.y, b.y)
    and @layer_touches(cell.z, a.z, b.z)
}

pub spec fn Frame.first_touched(self, a: Int, b: Int) -> Int { max(min(a, b).ceil_div(@side), 0) }

pub spec fn Frame.last_touched(self, a: Int, b: Int, count: Int) -> Int {
  min(max(a, b).floor_div(@side), count) + 1
}

proof fn Frame.ends_are_exact(self, layer: Int, a: Int, b: Int, count: Int) {
  claim (@first_touched(a, b) <= layer <= @last_touched(a, b, count))
    == (0 <= layer <= count + 1 and @layer_touches(layer, a, b))
}

pub spec fn Frame.is_box(self, region: Region, a: Point, b: Point) -> Bool {
  region.low.x == @first_touched(a.x, b.x)
    and region.high.x == @last_touched(a.x, b.x, @extent.x)
    and region.low.y == @first_touched(a.y, b.y)
    and region.high.y == @last_touched(a.y, b.y, @extent.y)
    and region.low.z == @first_touched(a.z, b.z)
    and region.high.z == @last_touched(a.z, b.z, @extent.z)
}

pub proof fn Frame.box_is_exact(self, region: Region, a: Point, b: Point, cell: Cell) {
  require @is_box(region, a, b)
  claim region.has(cell) == @touches_box(cell, a, b)

  @ends_are_exact(cell.x, a.x, b.x, @extent.x)
  @ends_are_exact(cell.y, a.y, b.y, @extent.y)
  @ends_are_exact(cell.z, a.z, b.z, @extent.z)
}

proof fn Frame.ends_in_map(self, a: Int, b: Int, count: Int) {
  require 0 <= a < count * @side, 0 <= b < count * @side
  claim @first_touched(a, b) == min(a.ceil_div(@side), b.ceil_div(@side))
  claim @last_touched(a, b, count) == max(a / @side, b / @side) + 1
}

// Returns the cubes of the map and its shell that touch the box between two points.
pub inline fn Frame.region_touched(self, a: Point, b: Point) -> Region {
  claim @is_box(result, a, b)

  if @holds(a) and @holds(b) {
    proof {
      @ends_in_map(a.x, b.x, @extent.x)
      @ends_in_map(a.y, b.y, @extent.y)
      @ends_in_map(a.z, b.z, @extent.z)
    }

    (p, q) = (@in_cubes(a), @in_cubes(b))
    return Region {
      low: Xyz {
        x: (min(p.x, q.x) - 1) >> 32,
        y: (min(p.y, q.y) - 1) >> 32,
        z: (min(p.z, q.z) - 1) >> 32,
      },
      high: Xyz { x: max(p.x, q.x) >> 32, y: max(p.y, q.y) >> 32, z: max(p.z, q.z) >> 32 },
    }
  }

  @region_touched_anywhere(a, b)
}

fn Frame.region_touched_anywhere(self, a: Point, b: Point) -> Region {
  x = @touched(a.x, b.x, @extent.x)
  y = @touched(a.y, b.y, @extent.y)
  z = @touched(a.z, b.z, @extent.z)
  Region { low: Xyz { x: x.0, y: y.0, z: z.0 }, high: Xyz { x: x.1, y: y.1, z: z.1 } }
}

// Returns the lowest and highest layers of the grid that are touched between two heights.
pub fn Frame.layers_touched(self, a: Coordinate, b: Coordinate) -> (Int, Int) {
  @touched(a, b, @extent.z)
}

// Returns the first and last grid positions that are touched along one axis. A point on a face
// touches the cubes on both sides of it.
inline fn Frame.touched(self, a: Coordinate, b: Coordinate, count: Count) -> (Int, Int) {
  (max(min(a, b).ceil_div(@side), 0), min(max(a, b).floor_div(@side), count) + 1)
}

// Says whether all of a cube is in the box between two points, whose faces it may share.
pub spec fn Frame.is_inside_box(self, cell: Cell, a: Point, b: Point) -> Bool {
  min(a.x, b.x) <= (cell.x - 1) * @side
    and cell.x * @side <= max(a.x, b.x)
    and min(a.y, b.y) <= (cell.y - 1) * @side
    and cell.y * @side <= max(a.y, b.y)
    and min(a.z, b.z) <= (cell.z - 1) * @side
    and cell.z * @side <= max(a.z, b.z)
}

// Returns the cubes of the map that are wholly inside the box between two points.
pub fn Frame.region_covered(self, a: Point, b: Point) -> Region {
  claim every cell: Cell {
    result.has(cell) == (@is_in_map(cell) and @is_inside_box(cell, a, b))
  }

  x = @covered(a.x, b.x, @extent.x)
  y = @covered(a.y, b.y, @extent.y)
  z = @covered(a.z, b.z, @extent.z)
  Region { low: Xyz { x: x.0, y: y.0, z: z.0 }, high: Xyz { x: x.1, y: y.1, z: z.1 } }
}

// Returns the first and last grid positions in the map that are covered along one axis.
inline fn Frame.covered(self, a: Coordinate, b: Coordinate, count: Count) -> (Int, Int) {
  claim every layer: Int {
    (result.0 <= layer <= result.1)
      == (1 <= layer <= count and min(a, b) <= (layer - 1) * @side and layer * @side <= max(a, b))
  }

  (max(min(a, b).ceil_div(@side), 0) + 1, min(max(a, b).floor_div(@side), count))
}

// Returns the nearest point that the map holds.
pub fn Frame.nearest_in_map(self, point: Point) -> Point {
  Point {
    x: point.x.clamp(0, @extent.x * @side - 1),
    y: point.y.clamp(0, @extent.y * @side - 1),
    z: point.z.clamp(0, @extent.z * @side - 1),
  }
}
