// A plain version of the package, written from the spec. It keeps a list of boxes where the package
// has bits, and calls none of the package's code.

import airspace { Cause, Cube, Extent, Margin, Point, Refusal }

// Both corners are included.
pub data Block { corner: Cube, opposite: Cube }

// A wire is in `occupied` as the single cubes that it touches. A box that's given by points is kept
// as its cubes.
pub data Model {
  extent: Extent,
  side: Int,
  surveyed: List<Block> = [],
  occupied: List<Block> = [],
  ground: List<Block> = [],
}

pub fn cube(x: Int, y: Int, z: Int) -> Cube { Cube { x, y, z } }

pub fn point(x: Int, y: Int, z: Int) -> Point { Point { x, y, z } }

fn is_between(n: Int, a: Int, b: Int) -> Bool { a <= n <= b or b <= n <= a }

pub fn Block.has(self, at: Cube) -> Bool {
  is_between(at.x, @corner.x, @opposite.x)
    and is_between(at.y, @corner.y, @opposite.y)
    and is_between(at.z, @corner.z, @opposite.z)
}

fn cubes_between(low: Cube, high: Cube) -> List<Cube> {
  var cubes = List<Cube>()
  for z in low.z..=high.z {
    for y in low.y..=high.y {
      for x in low.x..=high.x { cubes.push(cube(x, y, z)) }
    }
  }

  cubes
}

// Returns the map's cubes, and those that touch it from outside.
pub fn Model.cubes(self) -> List<Cube> {
  cubes_between(cube(-1, -1, -1), cube(@extent.x, @extent.y, @extent.z))
}

pub fn Model.is_in_map(self, at: Cube) -> Bool {
  0 <= at.x < @extent.x and 0 <= at.y < @extent.y and 0 <= at.z < @extent.z
}

pub fn Model.whole(self) -> Block {
  Block { corner: cube(0, 0, 0), opposite: cube(@extent.x - 1, @extent.y - 1, @extent.z - 1) }
}

// Tries each of the map's layers along each axis. `is_taken` is given where a layer's two faces
// are, and then the box's.
fn Model.block_where(
  self,
  a: Point,
  b: Point,
  is_taken: fn((Int, Int), (Int, Int)) -> Bool,
) -> Block? {
  axes: [(Int, Int, Int); 3] = [(a.x, b.x, @extent.x), (a.y, b.y, @extent.y), (a.z, b.z, @extent.z)]
  taken = axes.map(((from, to, count)) => {
    faces = (min(from, to), max(from, to))
    List.filled_by(count, n => n).filter(n => is_taken((n * @side, (n + 1) * @side), faces))
  })

  Block {
    corner: cube(try taken[0].first(), try taken[1].first(), try taken[2].first()),
    opposite: cube(try taken[0].last(), try taken[1].last(), try taken[2].last()),
  }
}

pub fn Model.mark_occupied_by_points(edit self, corner: Point, opposite: Point) {
  touched = @block_where(corner, opposite, (layer, box) => layer.0 <= box.1 and box.0 <= layer.1)
  if touched is some(block) { @occupied.push(block) }
}

pub fn Model.mark_surveyed_by_points(edit self, corner: Point, opposite: Point) {
  covered = @block_where(corner, opposite, (layer, box) => box.0 <= layer.0 and layer.1 <= box.1)
  if covered is some(block) { @surveyed.push(block) }
}

pub fn Model.mark_wire(edit self, from: Point, to: Point) {
  // A box that the wire touches is halved until it's a single cube.
  var boxes: List<Block> = [@whole()]
  while boxes.pop() is some(box) {
    if first_touch_of_block(from, to, box, @side) is none { continue }
    (low, high) = (box.corner, box.opposite)
    if low.x < high.x {
      x = (low.x + high.x) / 2
      boxes.push(Block { corner: low, opposite: Cube { ..high, x } })
      boxes.push(Block { corner: Cube { ..low, x: x + 1 }, opposite: high })
    } else if low.y < high.y {
      y = (low.y + high.y) / 2
      boxes.push(Block { corner: low, opposite: Cube { ..high, y } })
      boxes.push(Block { corner: Cube { ..low, y: y + 1 }, opposite: high })
    } else if low.z < high.z {
      z = (low.z + high.z) / 2
      boxes.push(Block { corner: low, opposite: Cube { ..high, z } })
      boxes.push(Block { corner: Cube { ..low, z: z + 1 }, opposite: high })
    } else {
      @occupied.push(box)
    }
  }
}

pub fn Model.blocked_by(self, at: Cube) -> Cause? {
  if not @is_in_map(at) { return :unsurveyed }
  if @occupied.any(block => block.has(at)) { return :obstacle }
  if @ground.any(block => block.has(at)) { return :obstacle }
  if @surveyed.any(block => block.has(at)) { none } else { :unsurveyed }
}

// Looks at every cube within the margin of this one.
pub fn Model.blocked_near(self, at: Cube, margin: Margin) -> Cause? {
  if not @is_in_map(at) { return :unsurveyed }

  var cause: Cause? = none
  low = cube(at.x - margin.x, at.y - margin.y, at.z - margin.z)
  high = cube(at.x + margin.x, at.y + margin.y, at.z + margin.z)
  for near in cubes_between(low, high) {
    found = @blocked_by(near) else continue
    if found is :obstacle { return :obstacle }
    cause = found
  }

  cause
}

pub type Outcome = touchdown(Point) | refused(Refusal)

// Returns the first cube that's blocked, from this one down.
fn Model.surface_under(self, start: Cube) -> Cube {
  var at = start
  while @blocked_by(at) is none { at.z -= 1 }
  at
}

fn Model.is_obstacle(self, at: Cube) -> Bool {
  @is_in_map(at) and @occupied.any(block => block.has(at))
}

// Returns the cubes along one axis that a coordinate touches.
fn Model.touched(self, n: Int) -> (Int, Int) { ((n - 1).floor_div(@side), n.floor_div(@side)) }

// Looks down every column of the pad, a cube at a time.
pub fn Model.descent(self, from: Point, margin: Margin, step: Int) -> Outcome {
  (xs, ys) = (@touched(from.x), @touched(from.y))
  top = from.z.floor_div(@side) + margin.z
  own = cubes_between(cube(xs.0, ys.0, top), cube(xs.1, ys.1, top))
  pad = cubes_between(
    cube(xs.0 - margin.x, ys.0 - margin.y, top),
    cube(xs.1 + margin.x, ys.1 + margin.y, top),
  )

  surfaces = pad.map(start => @surface_under(start))
  if surfaces.any(at => @is_obstacle(at)) { return :refused(:obstacle) }
  if surfaces.any(at => @blocked_by(at) == :unsurveyed) { return :refused(:unsurveyed) }
  if surfaces.any(at => (at.z + 1) * @side > from.z) { return :refused(:too_low) }

  layers = surfaces.map(at => at.z).sorted()
  if layers[layers.size - 1] - layers[0] > step { return :refused(:uneven) }

  highest = own.map(start => @surface_under(start).z).max() else panic("a point touches a column")
  :touchdown(Point { ..from, z: (highest + 1) * @side })
}

// A share of the way along a segment. `whole` is positive.
pub data Time { part: Int, whole: Int }

pub fn Time.is_before(self, other: Time) -> Bool {
  i128(@part) * other.whole < i128(other.part) * @whole
}

// Returns when a segment first touches a cube, if it does.
pub fn first_touch(from: Point, to: Point, at: Cube, side: Int) -> Time? {
  first_touch_of_block(from, to, Block { corner: at, opposite: at }, side)
}

pub fn first_touch_of_block(from: Point, to: Point, block: Block, side: Int) -> Time? {
  (a, b) = (block.corner, block.opposite)
  first_touch_between([
    (from.x, to.x, min(a.x, b.x) * side, (max(a.x, b.x) + 1) * side),
    (from.y, to.y, min(a.y, b.y) * side, (max(a.y, b.y) + 1) * side),
    (from.z, to.z, min(a.z, b.z) * side, (max(a.z, b.z) + 1) * side),
  ])
}

// Does the same for the box between two points.
pub fn first_touch_of_box(from: Point, to: Point, a: Point, b: Point) -> Time? {
  first_touch_between([
    (from.x, to.x, a.x, b.x),
    (from.y, to.y, a.y, b.y),
    (from.z, to.z, a.z, b.z),
  ])
}

// Cuts the segment down to the part that's between each pair of faces, which isn't how the package
// decides. Each axis has the segment's two ends, and then the two faces.
fn first_touch_between(axes: [(Int, Int, Int, Int); 3]) -> Time? {
  var enters = Time { part: 0, whole: 1 }, leaves = Time { part: 1, whole: 1 }
  for (start, end, a, b) in axes {
    (low, high) = (min(a, b), max(a, b))
    if start == end {
      if low <= start <= high { continue }
      return none
    }

    whole = (end - start).abs()
    near = Time { part: if start < end { low - start } else { start - high }, whole }
    far = Time { part: if start < end { high - start } else { start - low }, whole }
    if enters.is_before(near) { enters = near }
    if far.is_before(leaves) { leaves = far }
  }

  if leaves.is_before(enters) { none } else { enters }
}
