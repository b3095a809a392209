// Estimates which squares of a skyline a segment passes over, and at what heights.
//
// The segment is cut into slabs along its leading axis, which is x or y, whichever it goes further
// on. Eight slabs are worked out at once, in floats. The estimates always err on the wide side, so
// they can rule a square out, but never decide that a cube is touched.

import masks
import cpu/simd
import ./frame { Frame, Point }
import ./skyline { Skyline }
import ./xyz { Xyz }

// The most cubes that a course may go along its leading axis, and up or down.
const longest = 16_384
const tallest = 1024

// How far the estimates are widened, in cubes. Every float below is under 2^16, so it rounds by at
// most 2^-9, and no estimate takes in more than six such errors.
const slack: F32 = 0.03125

// A steeper segment would magnify the errors, so it's taken to be at every height in every slab.
const steepest: F32 = 64.0

// Distances are in cubes, along the leading axis and from the segment's start.
pub data Course {
  is_along_x: Bool,
  step: Int,   // It's 1 if the segment goes forward on the leading axis, and -1 if back.
  start: Int,  // This is on the leading axis, in 2^32ths of a cube.
  first: Int,  // These are the first and last cubes that it touches there.
  last: Int,
  length: F32,
  side_origin: Int,  // The drift to the side is measured from this cube.
  side: Drift,
  up: Drift,
}

// One coordinate is within `slack` of `start + slope * distance`. The side's slack has the sign of
// its slope.
pub data Drift { start: F32, slope: F32, slack: F32 }

inline fn cubes(fixed_point: Int) -> F32 { F32(fixed_point) * (1.0 / 4_294_967_296.0) }

// Returns none if the segment leaves the map, or is too long or too high to estimate.
pub inline fn Course.of(layout: Frame, from: Point, to: Point) -> Course? {
  if not (layout.holds(from) & layout.holds(to)) { return none }

  a = layout.in_cubes(from)
  b = layout.in_cubes(to)
  is_along_x = (to.x - from.x).abs() >= (to.y - from.y).abs()
  start = if is_along_x { a.x } else { a.y }
  end = if is_along_x { b.x } else { b.y }
  side_start = a.x + a.y - start
  side_end = b.x + b.y - end
  run = (end - start).abs()
  if (run > longest << 32)
      | ((b.z - a.z).abs() > tallest << 32)
      | (max(a.z, b.z) >= highest << 32) {
    return none
  }

  length = cubes(run)
  per_cube = 1.0 / cubes(max(run, 1))
  rise = cubes(b.z - a.z)
  is_steep = rise.abs() > steepest * length
  side_origin = (min(side_start, side_end) - (1 << 32)) >> 38 << 6
  side_change = cubes(side_end - side_start)
  Course {
    is_along_x,
    step: if end < start { -1 } else { 1 },
    start,
    first: (start - Int(end >= start)) >> 32,
    last: (end - Int(end < start)) >> 32,
    length,
    side_origin,
    side: Drift {
      start: cubes(side_start - (side_origin << 32)),
      slope: side_change * per_cube,
      slack: slack.copysign(side_change),
    },
    up: if is_steep {
      Drift { start: cubes(a.z) + 0.5 * rise, slope: 0.0, slack: 0.5 * rise.abs() + slack }
    } else {
      Drift { start: cubes(a.z), slope: rise * per_cube, slack }
    },
  }
}

const highest = 16 * skyline.most_nodes - 1

// Each of eight slabs has two lanes: one for the square where the segment enters the slab, and one
// for the square where it leaves. `in_doubt` has a bit for each lane that isn't in open sky, unless
// it repeats the lane before. `is_too_wide` says that a slab has a third square between those two,
// as it does if a diagonal goes through their corners.
pub data Slabs {
  across: [i32; 16],
  lowest: [i32; 16],
  highest: [i32; 16],
  skies: [u32; 16],
  in_doubt: u32,
  is_too_wide: Bool,
}

// A skyline that's wider or deeper than this isn't used, so that a square's index fits in a lane.
pub const widest = 30_000

type Stride = Int where -widest <= it <= widest
type Place = Int where 0 <= it <= widest * widest

// Looks at up to eight slabs from `first` on, in a skyline whose squares are 2^shift cubes wide.
pub inline fn Course.slabs(self, sky: Skyline, shift: Int, first: Int, count: Int) -> Slabs {
  require 1 <= count <= 8, 0 <= shift <= 6

  simd.enable_gathers()
  width = F32(1 << shift)
  entry = cubes(@step * (((first + Int(@step < 0)) << (shift + 32)) - @start))
  along_stride = if @is_along_x { 1 } else { sky.width }
  across_stride = i32(Stride(sky.width + 1 - along_stride))
  slab_stride = i32(Stride(@step * along_stride))
  corner = i32(Place(first * along_stride + (@side_origin >> shift) * Int(across_stride)))
  last_slab = i32(count - 1)

  var across = [i32(0); 16], lowest = [i32(0); 16], tops = [i32(0); 16], turn = [i32(0); 16]
  var places = [i32(0); 16]
  for k in 0..16 {
    slab = min(i32(k >> 1), last_slab)
    near = F32(slab).mul_add(width, entry)
    enters = if near > 0.0 { near } else { 0.0 }
    leaves = if near + width < @length { near + width } else { @length }
    side_in = whole(@side.slope.mul_add(enters, @side.start - @side.slack)) >> shift
    side_out = whole(@side.slope.mul_add(leaves, @side.start + @side.slack)) >> shift
    up_in = @up.slope.mul_add(enters, @up.start)
    up_out = @up.slope.mul_add(leaves, @up.start)
    lowest[k] = whole((if up_in < up_out { up_in } else { up_out }) - @up.slack)
    tops[k] = whole((if up_in > up_out { up_in } else { up_out }) + @up.slack)
    turn[k] = max(side_out, side_in) - min(side_out, side_in)
    across[k] = if k & 1 == 0 { side_in } else { side_out }
    places[k] =
      corner + slab * slab_stride + (if k & 1 == 0 { side_in } else { side_out }) * across_stride
  }

  var skies = [u32(0); 16]
  for k in 0..16 { skies[k] = sky.squares[places[k]] }
  outside = masks.bitmask_x16(k => {
    (lowest[k] < i32(skies[k] & 0xffff)) | (tops[k] >= i32(skies[k] >> 16))
  })

  distinct = masks.bitmask_x16(k => turn[k] != 0) | 0x5555
  Slabs {
    across,
    lowest,
    highest: tops,
    skies,
    in_doubt: u32(outside & distinct) & ((u32(1) << (2 * count)) - 1),
    is_too_wide: masks.bitmask_x16(k => turn[k] > 1) != 0,
  }
}

// No estimate is negative or reaches 2^16, so the limits only tell the compiler that.
inline fn whole(estimate: F32) -> i32 { i32(estimate.to_int_clamped(0, 0xffff)) }

// Returns the tile of a lane, given the first of its slabs.
pub inline fn Course.tile(self, first: Int, lane: Int, across: i32) -> Xyz {
  slab = first + lane / 2 * @step
  side = (@side_origin >> 4) + across
  Xyz { x: if @is_along_x { slab } else { side }, y: if @is_along_x { side } else { slab }, z: 0 }
}
