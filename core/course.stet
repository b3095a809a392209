// Estimates which squares of a skyline a segment passes over, and at what heights.
//
// The segment is cut into slabs along its leading axis, which is x or y, whichever it goes further
// on. Many slabs are worked out at once, in floats. The estimates always err on the wide side, so
// they can rule a square out, but never decide that a cube is touched.

part proofs/course, proofs/lanes, proofs/spans

import masks
import ./contact { Contact, Flight, is_in_layer, is_on_segment }
import ./frame { CubeSide, Frame, Point }
import ./skyline { Blocks, Skyline, is_open }
import ./xyz { Cell, Xyz, is_past }

// The estimates are only fine enough on a grid of up to this many cubes.
const widest = 32_768
const tallest = 4096

// A steeper segment would magnify the errors, so it's taken to be at every height in every slab.
const steepest: F32 = 16.0

// What the estimates need to know about a map. `error` is more than they can be off by, in cubes,
// and `length` is a whole number of blocks that's at least as long as the grid.
pub type Gauge { cubes_per_unit: F32, error: F32, length: Cubes, top_layer: Cubes }

type Cubes = Int where 0 <= it <= widest

type Place = Int where 0 <= it <= widest * widest / 64

pub spec fn Gauge.suits(self, layout: Frame) -> Bool {
  identical(@cubes_per_unit, 1.0 / F32(layout.side))
    and layout.side <= frame.max_coordinate / 3
    and max(layout.extent.x, layout.extent.y) + 2 <= @length
    and @length % 64 == 0
    and layout.extent.z + 1 <= @top_layer < min(tallest, layout.extent.z + 5)
    and @top_layer % 4 == 3
    and is_covered(F64(max(@length, @top_layer + 1)) + 500.0, @error)
}

// Returns none if the map isn't suited to estimates.
pub fn Gauge.of(layout: Frame) -> Gauge? {
  claim if result is some(gauge) { gauge.suits(layout) }

  bricks = layout.grid_size()
  length = (4 * max(bricks.x, bricks.y)).round_up(64)
  if length > widest or 4 * bricks.z > tallest { return none }

  // A map of the very largest cubes is a single brick, and is too small to walk by nodes.
  if layout.side > frame.max_coordinate / 3 { return none }

  // No float below is over this bound, so each step rounds by at most 2^-24 of it. This allows for
  // 32 such errors, and `course_covers` proves that no estimate takes in more.
  bound = max(length, 4 * bricks.z) + 1024
  Gauge {
    cubes_per_unit: 1.0 / F32(layout.side),
    error: F32(bound) / F32(1 << 19),
    length,
    top_layer: 4 * bricks.z - 1,
  }
}

// Cubes and slabs on the leading axis are counted in the direction of flight. If that's backward,
// they start from the far side of the grid, and `origin` is the position of the first. `first` and
// `last` take in every cube that's touched on that axis.
pub data Course {
  is_along_x: Bool,
  origin: Cubes,
  top_layer: Cubes,
  first: Cubes,
  last: Cubes,
  start: F32,
  length: F32,
  side: Drift,
  up: Drift,
}

// One coordinate is within `slack` of `start + slope * distance`, where the distance is along the
// leading axis. The side's slack has the sign of its slope.
pub data Drift { start: F32, slope: F32, slack: F32 }

// The map has to hold both points.
pub inline fn Course.new(gauge: Gauge, layout: Frame, from: Point, to: Point) -> Course {
  proved require gauge.suits(layout)
  claim result.follows(Flight.of(layout, from, to).delta)
  claim never panics

  (dx, dy) = (to.x - from.x, to.y - from.y)
  is_along_x = dx.abs() >= dy.abs()
  run = if is_along_x { dx } else { dy }
  side_change = dx + dy - run
  lead = if is_along_x { from.x } else { from.y }
  side = from.x + from.y - lead

  // The grid starts one cube before the map.
  scale = gauge.cubes_per_unit
  start =
    scale * F32(if run < 0 { (gauge.length - 1) * layout.side - lead } else { lead + layout.side })
  length = scale * F32(run.abs())
  height = scale * F32(from.z + layout.side)
  per_unit = 1.0 / F32(max(run.abs(), 1))
  rise = F32(to.z - from.z)
  slope = rise * per_unit
  Course {
    is_along_x,
    origin: if run < 0 { gauge.length - 1 } else { 0 },
    top_layer: gauge.top_layer,
    first: (start - gauge.error).to_int_clamped(0, widest),
    last: (start + length + gauge.error).to_int_clamped(0, widest),
    start,
    length,
    side: Drift {
      start: scale * F32(side + layout.side),
      slope: F32(side_change) * per_unit,
      slack: if side_change < 0 { -gauge.error } else { gauge.error },
    },
    up: if (slope.abs() > steepest) | (run == 0) {
      half = 0.5 * scale * rise
      Drift { start: height + half, slope: 0.0, slack: half.abs() + gauge.error }
    } else {
      Drift { start: height, slope, slack: slope.abs().mul_add(gauge.error, gauge.error) }
    },
  }
}

// Where a course is in one slab: the squares to the side where it enters and leaves, and its
// layers.
data Span { enters: i32, leaves: i32, lowest: i32, highest: i32 }

spec fn Span.has(self, square: Int, layer: Int, is_rising: Bool) -> Bool {
  @lowest <= layer <= @highest
    and if is_rising { @enters <= square <= @leaves } else { @leaves <= square <= @enters }
}

// The squares are 2^shift cubes wide.
inline fn Course.span(self, slab: i32, shift: Int) -> Span {
  width = F32(1 << shift)
  face = F32(slab).mul_add(width, -@start)
  near = if face > 0.0 { face } else { 0.0 }
  far = if face + width < @length { face + width } else { @length }
  up_near = @up.slope.mul_add(near, @up.start)
  up_far = @up.slope.mul_add(far, @up.start)
  Span {
    enters: cube_at(@side.slope.mul_add(near, @side.start - @side.slack)) >> shift,
    leaves: cube_at(@side.slope.mul_add(far, @side.start + @side.slack)) >> shift,
    lowest: cube_at((if up_near < up_far { up_near } else { up_far }) - @up.slack),
    highest: cube_at((if up_near > up_far { up_near } else { up_far }) + @up.slack),
  }
}

// Counts a cube's position on the leading axis in the direction of flight.
pub spec fn Course.along(self, cube: Cell) -> Int {
  lead = if @is_along_x { cube.x } else { cube.y }
  if @origin == 0 { lead } else { @origin - lead }
}

spec fn Course.aside(self, cube: Cell) -> Int {
  if @is_along_x { cube.y } else { cube.x }
}

spec fn Course.span_at(self, slab: Int, shift: Int) -> Span {
  opaque

  @span(i32(slab.clamp(0, widest)), if shift == 4 { 4 } else { 6 })
}

// Says whether the estimates take in a cube, both in its slab of tiles and in its slab of blocks.
pub spec fn Course.covers(self, cube: Cell) -> Bool {
  along = @along(cube)
  (@origin == 0 or @origin % 64 == 63)
    and cube.x >= 0
    and cube.y >= 0
    and 0 <= cube.z <= @top_layer
    and @first <= along <= @last
    and @span_at(along >> 4, 4).has(@aside(cube) >> 4, cube.z, @side.slack > 0.0)
    and @span_at(along >> 6, 6).has(@aside(cube) >> 6, cube.z, @side.slack > 0.0)
}

// Says whether it counts slabs and sides in the direction of a heading.
pub spec fn Course.follows(self, heading: Cell) -> Bool {
  (run, side_change) = if @is_along_x { (heading.x, heading.y) } else { (heading.y, heading.x) }
  @is_along_x == (heading.x.abs() >= heading.y.abs())
    and (@origin == 0) == (run >= 0)
    and (@side.slack > 0.0) == (side_change >= 0)
}

// The slack can take an estimate under the grid, where there's nothing to touch.
inline fn cube_at(estimate: F32) -> i32 { i32(estimate.to_int_clamped(0, widest)) }

inline fn is_in_sky(square: u32, lowest: i32, highest: i32) -> Bool {
  claim result == (square & 0xffff <= lowest and highest < square >> 16)

  (lowest >= i32(square & 0xffff)) & (highest < i32(square >> 16))
}

// Returns a slab's position on the grid, for squares of 2^shift cubes.
inline fn Course.position(self, slab: i32, shift: Int) -> i32 {
  origin = i32(@origin >> shift)
  max(slab - origin, origin - slab)
}

// Returns a bit for each of up to sixteen slabs of blocks, from `first` on, in which the course may
// leave the open sky.
pub simd fn Course.doubtful_blocks(self, sky: Blocks, first: Cubes) -> u32 {
  proved require @stays_over(sky.width, sky.count / max(sky.width, 1), 6),
    sky.squares.size == 3 * sky.count,
    first >= @first >> 6
  claim never panics
  claim result < 1 << 16
  claim every cube: Cell {
    lane = (@along(cube) >> 6) - first
    if @covers(cube) and not sky.hides(cube) and 0 <= lane < 16 { has_bit(result, lane) }
  }

  spec depth = sky.count / max(sky.width, 1)
  prove sky.count < 2049 * 2048
  width = i32(Cubes(sky.width))
  (along, across) = if @is_along_x { (i32(1), width) } else { (width, i32(1)) }
  paired = i32(Place(if @is_along_x { 2 * sky.count } else { sky.count }))
  last = i32(@last >> 6)

  var lowest = [i32(0); 16], highest = [i32(0); 16], turns = [i32(0); 16]
  var places = [i32(0); 16], squares = [u32(0); 16]
  for k in 0..16 {
    invariant every j in 0..k {
      @is_block(sky, min(first + j, last), lowest[j], highest[j], turns[j], places[j])
    }

    invariant every j in 0..k { 0 <= places[j] < sky.squares.size }

    slab = min(i32(first + k), last)
    proof @slab_is_over(sky.width, depth, 6, slab)
    span = @span(slab, 6)
    side = min(span.enters, span.leaves)
    turn = max(span.enters, span.leaves) - side
    (lowest[k], highest[k], turns[k]) = (span.lowest, span.highest, turn)
    places[k] = @position(slab, 6) * along + side * across + if turn == 0 { 0 } else { paired }
    prove @is_block(sky, slab, lowest[k], highest[k], turns[k], places[k]) by {
      unfold @span_at(slab, 6)
    }
  }

  for k in 0..16 { squares[k] = sky.squares[places[k]] }
  prove every k in 0..16 { sky.squares.get(places[k]) == squares[k] }
  prove every cube: Cell {
    k = (@along(cube) >> 6) - first
    if @covers(cube) and not sky.hides(cube) and 0 <= k < 16 {
      turns[k] > 1 or squares[k] & 0xffff > lowest[k] or highest[k] >= squares[k] >> 16
    }
  } by {
    spec j = (@along(cube) >> 6) - first
    @open_block_hides(sky, cube, lowest[j], highest[j], turns[j], places[j])
  }

  masks.bitmask_x16(k => {
    is_clear = is_in_sky(squares[k], lowest[k], highest[k]) & (turns[k] <= 1)
    (i32(first + k) <= last) & (not is_clear)
  })
}

// Each of eight slabs has two lanes: one for the tile where the course enters it, and one for the
// tile where it leaves. `in_doubt` has a bit for each lane in which it may leave the open sky,
// unless that repeats the lane before. It does so only in the nodes from `bottoms` to `tops`.
pub data Tiles {
  slabs: [i32; 16],
  sides: [i32; 16],
  bottoms: [i32; 16],
  tops: [i32; 16],
  in_doubt: u32,
}

// Looks at up to eight slabs of tiles, from `first` on. Returns none if one has three tiles, as it
// does if a diagonal goes through their corners.
pub inline fn Course.tiles(self, sky: Skyline, first: Cubes) -> Tiles? {
  spec depth = sky.squares.size / max(sky.width, 1)
  proved require @stays_over(sky.width, depth, 4), first >= @first >> 4
  claim if result is some(tiles) { @lists(tiles, sky, first) }
  claim if result is some(tiles) {
    every lane in 0..16 { @is_over(tiles, lane, sky, depth) }
  }

  claim never panics

  width = i32(Cubes(sky.width))
  (along, across) = if @is_along_x { (i32(1), width) } else { (width, i32(1)) }
  last = i32(@last >> 4)

  var slabs = [i32(0); 16], sides = [i32(0); 16], lowest = [i32(0); 16], highest = [i32(0); 16]
  var turns = [i32(0); 16], places = [i32(0); 16], squares = [u32(0); 16]
  for k in 0..16 {
    invariant every j in 0..k {
      @is_tile(
        min(first + (j >> 1), last),
        j & 1,
        slabs[j],
        sides[j],
        lowest[j],
        highest[j],
        turns[j],
      ) and places[j] == @index(sky.width, slabs[j], sides[j])
    }

    invariant every j in 0..k {
      @has_square(sky.width, depth, slabs[j], sides[j])
        and 0 <= places[j] < sky.squares.size
        and 0 <= lowest[j] <= widest
        and 0 <= highest[j] <= widest
    }

    slab = min(i32(first) + i32(k >> 1), last)
    proof @slab_is_over(sky.width, depth, 4, slab)
    span = @span(slab, 4)
    position = @position(slab, 4)
    side = if k & 1 == 0 { span.enters } else { span.leaves }
    (slabs[k], sides[k], places[k]) = (position, side, position * along + side * across)
    (lowest[k], highest[k]) = (span.lowest, span.highest)
    turns[k] = max(span.enters, span.leaves) - min(span.enters, span.leaves)
    prove @is_tile(slab, k & 1, slabs[k], sides[k], lowest[k], highest[k], turns[k]) by {
      unfold @span_at(slab, 4)
    }
  }

  if masks.bitmask_x16(k => turns[k] > 1) != 0 { return none }

  for k in 0..16 { squares[k] = sky.squares[places[k]] }
  in_doubt = masks.bitmask_x16(k => {
    is_new = (i32(first) + i32(k >> 1) <= last) & ((k & 1 == 0) | (turns[k] != 0))
    is_new & (not is_in_sky(squares[k], lowest[k], highest[k]))
  })

  var bottoms = [i32(0); 16], tops = [i32(0); 16]
  for k in 0..16 {
    (floor, ceiling) = (i32(squares[k] & 0xffff), i32(squares[k] >> 16))
    bottoms[k] = (if lowest[k] < floor { lowest[k] } else { max(lowest[k], ceiling) }) >> 4
    tops[k] = min(highest[k], if highest[k] < ceiling { floor - 1 } else { i32(@top_layer) }) >> 4
  }

  tiles = Tiles { slabs, sides, bottoms, tops, in_doubt }
  proof @lanes_list_tiles(sky, first, tiles, lowest, highest, turns, squares)
  tiles
}

// Returns the node at a height over the tile of one lane.
pub inline fn Course.node(self, tiles: Tiles, lane: Int, z: Int) -> Xyz {
  proved require 0 <= lane < 16
  claim result.cell() == @node_at(tiles, lane, z)
  claim never panics

  (slab, side) = (Int(tiles.slabs[lane]), Int(tiles.sides[lane]))
  x = if @is_along_x { slab } else { side }
  Xyz { x, y: slab + side - x, z }
}
