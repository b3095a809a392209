// Finds a blocked cube that a segment touches, without reading the nodes that it's plainly above.
//
// The segment is cut into slabs along x or y, whichever it goes further on. In one slab it's over
// one or two squares of the skyline. Where it isn't in their open sky, the nodes that it may touch
// are walked exactly. So the positions here are only estimates, which always err on the wide side.

import ./frame { Frame, Point }
import ./pyramid { Pyramid }
import ./segment { Segment }
import ./skyline { Skyline }
import ./walk { Hit }
import ./xyz { Xyz }

// A sweep takes time in proportion to a segment's length. Past these, in cubes, the walk from the
// top of the pyramid is faster.
const longest = 16_384
const tallest = 1024

// Returns the first blocked cube that a segment from inside the map touches.
pub inline fn first_hit(blocked: Pyramid, layout: Frame, from: Point, to: Point) -> Hit? {
  cube = try find(blocked, layout, from, to)
  walk.settle(blocked, Segment(layout, from, to), cube)
}

// One coordinate of a segment, as it changes along the leading axis. `start` and `slope` count
// 2^32ths of a cube. The segment is within `slack` of that line, and in the cubes from low to high.
data Drift { start: Int, slope: Int, slack: Int, low: Int, high: Int }

// The leading axis is x or y, and goes from the cube `first` to `last`. `origin` is the cube at
// whose low face the drifts start.
data Course { is_along_x: Bool, origin: Int, first: Int, last: Int, side: Drift, up: Drift }

// Returns the first and last cubes that a drift may touch in a slab, given where the slab starts
// from the origin and its size as a power of two.
inline fn Drift.across(self, offset: Int, shift: Int) -> (Int, Int) {
  entry = @start + @slope * offset
  exit = entry + @slope * (1 << shift)
  (max((min(entry, exit) - @slack) >> 32, @low), min((max(entry, exit) + @slack) >> 32, @high))
}

// This is more than a drift's rounding can add up to, over the longest segment.
const rounding = 1 << 16

// `rise` is how far the segment goes on this axis while it goes `run` on the leading one, and
// `lead` is where it starts on that.
inline fn Drift.new(from: Int, to: Int, rise: Int, run: Int, lead: Int) -> Drift {
  low = (min(from, to) - 1) >> 32
  high = max(from, to) >> 32

  // A steep segment is taken to be at every height in every slab.
  if rise == 0 or rise.abs() > 16 * run.abs() {
    return Drift { start: from, slope: 0, slack: (to - from).abs() + rounding, low, high }
  }

  slope = rise * (1 << 32) / run
  start = from - ((slope * ((lead & 0xffff_ffff) >> 8)) >> 24)
  Drift { start, slope, slack: rounding, low, high }
}

// Returns a cube that's touched, if any is. It's a first one unless the segment is in several
// layers.
pub simd fn find(blocked: Pyramid, layout: Frame, from: Point, to: Point) -> Xyz? {
  if not layout.holds(to) { return walk.find(blocked, Segment(layout, from, to)) }

  a = layout.in_cubes(from)
  b = layout.in_cubes(to)
  is_along_x = (to.x - from.x).abs() >= (to.y - from.y).abs()
  (lead, lead_end, run) = if is_along_x {
    (a.x, b.x, to.x - from.x)
  } else {
    (a.y, b.y, to.y - from.y)
  }

  (side, side_end, rise) = if is_along_x {
    (a.y, b.y, to.y - from.y)
  } else {
    (a.x, b.x, to.x - from.x)
  }

  course = Course {
    is_along_x,
    origin: lead >> 32,
    first: (lead - Int(run >= 0)) >> 32,
    last: (lead_end - Int(run < 0)) >> 32,
    side: Drift(side, side_end, rise, run, lead),
    up: Drift(a.z, b.z, to.z - from.z, run, lead),
  }

  length = (course.last - course.first).abs()
  if length > longest or course.up.high - course.up.low > tallest {
    return walk.find(blocked, Segment(layout, from, to))
  }

  if length <= 128 {
    return find_in_tiles(blocked, layout, from, to, course, course.first, course.last)
  }

  step = if run < 0 { -1 } else { 1 }
  for n in 0..=((course.last >> 6) - (course.first >> 6)).abs() {
    slab = (course.first >> 6) + n * step
    if course.is_in_sky(blocked.coarse_sky, slab, 6) { continue }
    first = course.first.clamp(64 * slab, 64 * slab + 63)
    last = course.last.clamp(64 * slab, 64 * slab + 63)
    if find_in_tiles(blocked, layout, from, to, course, first, last) is some(cube) { return cube }
  }

  none
}

inline fn Course.is_in_sky(self, sky: Skyline, slab: Int, shift: Int) -> Bool {
  offset = (slab << shift) - @origin
  (left, right) = @side.across(offset, shift)
  (lowest, highest) = @up.across(offset, shift)
  (along, across) = if @is_along_x { (1, sky.width) } else { (sky.width, 1) }

  // A diagonal through the corners of squares touches three, and is looked at more closely.
  sky.squares[slab * along + (left >> shift) * across].holds(lowest, highest)
    & sky.squares[slab * along + (right >> shift) * across].holds(lowest, highest)
    & ((right >> shift) - (left >> shift) <= 1)
}

// Searches the slabs of tiles that have the cubes from `first` to `last` on the leading axis.
inline fn find_in_tiles(
  blocked: Pyramid,
  layout: Frame,
  from: Point,
  to: Point,
  course: Course,
  first: Int,
  last: Int,
) -> Xyz? {
  step = if last < first { -1 } else { 1 }
  var in_doubt: u64 = 0
  for n in 0..=((last >> 4) - (first >> 4)).abs() {
    in_doubt |= u64(Int(not course.is_in_sky(blocked.sky, (first >> 4) + n * step, 4))) << n
  }

  if in_doubt == 0 { return none }
  find_in_slabs(blocked, Segment(layout, from, to), course, first >> 4, step, in_doubt)
}

// Walks the nodes of the slabs that have a bit in `slabs`. Reading a node usually misses the cache,
// so they're all asked for before the first is read.
simd fn find_in_slabs(
  blocked: Pyramid,
  path: Segment,
  course: Course,
  first: Int,
  step: Int,
  slabs: u64,
) -> Xyz? {
  is_going_left = (if course.is_along_x { path.delta.y } else { path.delta.x }) < 0
  var queue = [Xyz { x: 0, y: 0, z: 0 }; 8], count = 0, rest = slabs
  while rest != 0 {
    slab = first + rest.trailing_zeros() * step
    rest &= rest - 1
    (left, right) = course.side.across(16 * slab - course.origin, 4)
    (lowest, highest) = course.up.across(16 * slab - course.origin, 4)
    for i in 0..=(right >> 4) - (left >> 4) {
      across = if is_going_left { (right >> 4) - i } else { (left >> 4) + i }
      (x, y) = if course.is_along_x { (slab, across) } else { (across, slab) }
      sky = blocked.sky.at(x, y)
      if sky.holds(lowest, highest) { continue }
      bottom = (if lowest < sky.floor { lowest } else { max(lowest, sky.ceiling) }) >> 4
      top = (if highest >= sky.ceiling { highest } else { min(highest, Int(sky.floor) - 1) }) >> 4
      for k in 0..=top - bottom {
        node = Xyz { x, y, z: if path.delta.z < 0 { top - k } else { bottom + k } }
        queue[count] = node
        count += Int(blocked.prefetch(node))
        if count == queue.size {
          if walk.find_in_nodes(blocked, path, queue) is some(cube) { return cube }
          count = 0
        }
      }
    }
  }

  walk.find_in_nodes(blocked, path, queue[..count])
}
