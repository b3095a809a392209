// Why a course is close to every point of its segment. spans.stet goes on from there.

part of course

type Length = Int where 0 <= it <= 1 << 44
type Part = Int where 0 <= it <= 2 * frame.max_coordinate
type Change = Int where -frame.max_coordinate <= it <= frame.max_coordinate

// A grid of up to `most` cubes on each axis, and how far along a segment a point is.
spec data Trip { side: CubeSide, most: Cubes, error: F32, share: F64 }

// One axis of the segment, and a layer that the point is in.
spec data Leg { start: Length, change: Change, layer: Cubes }

spec fn Trip.is_valid(self) -> Bool {
  0.0 <= @share <= 1.0 and is_covered(F64(@most) + 500.0, @error)
}

// Where the point is along an axis, in cubes.
spec fn place(leg: Leg, side: CubeSide, share: F64) -> F64 {
  F64(leg.start) / F64(side) + share * (F64(leg.change) / F64(side))
}

spec fn Trip.has(self, leg: Leg) -> Bool {
  @is_valid()
    and 0 < leg.start <= @most * @side
    and 0 < leg.start + leg.change <= @most * @side
    and leg.layer <= @most
    and is_in(place(leg, @side, @share), leg.layer)
}

// These are the numbers that `Course.new` works out.
spec fn Trip.cubes(self, length: Length) -> F32 { 1.0 / F32(@side) * F32(length) }

spec fn slope_of(change: Change, run: Part) -> F32 { F32(change) * (1.0 / F32(max(run, 1))) }

spec fn Trip.half(self, change: Change) -> F32 { 0.5 * (1.0 / F32(@side)) * F32(change) }

spec fn Trip.distance(self, run: Part) -> F64 { @share * F64(@cubes(run)) }

spec fn Trip.fix(self, leg: Leg, run: Part) -> Fix {
  Fix {
    distance: @distance(run),
    value: place(leg, @side, @share),
    layer: leg.layer,
    error: @error,
  }
}

proof fn Trip.cubes_are_close(self, length: Length) {
  require @is_valid(), length <= @most * @side

  spec cubes = @cubes(length)
  claim 0.0 <= cubes <= 40_000.0,
    (F64(cubes) - F64(length) / F64(@side)).abs() <= 0.13 * F64(@error)
  claim is_covered(F64(cubes) + 65.0, @error), is_covered(F64(cubes).abs() + 9.0, @error)
}

proof fn share_is_within(share: F64, length: F32) {
  require 0.0 <= share <= 1.0, 0.0 <= length <= 40_000.0
  claim 0.0 <= share * F64(length) <= 40_000.0, share * F64(length) <= F64(length)
}

proof fn Trip.covers_layer(self, fix: Fix) {
  require @is_valid(), is_in(fix.value, fix.layer), fix.layer <= @most
  require 0.0 <= fix.distance <= 40_000.0, identical(fix.error, @error)
  claim fix.is_valid()
}

proof fn Trip.fix_is_valid(self, leg: Leg, run: Part) {
  require @has(leg), run <= @most * @side
  claim @fix(leg, run).is_valid(), @distance(run) <= F64(@cubes(run))

  share_is_within(@share, @cubes(run))
  @covers_layer(@fix(leg, run))
}

proof fn Trip.lead_is_close(self, leg: Leg) {
  require @is_valid(), 0 <= leg.change, leg.start + leg.change <= @most * @side

  spec estimate = F64(@cubes(leg.start)) + @distance(leg.change)
  claim (estimate - place(leg, @side, @share)).abs() <= 0.26 * F64(@error)
}

proof fn Trip.is_along(self, leg: Leg) {
  require @has(leg), leg.change >= 0
  claim @fix(leg, leg.change).is_along(@cubes(leg.start), @cubes(leg.change))

  @fix_is_valid(leg, leg.change)
  @cubes_are_close(leg.start)
  @lead_is_close(leg)
}

proof fn Trip.slope_is_close(self, change: Change, run: Part) {
  require 0.0 <= @share <= 1.0, run >= 1 or change == 0

  spec exact = F64(change) / F64(@side)
  spec estimate = F64(slope_of(change, run)) * @distance(run)
  claim (estimate - @share * exact).abs() <= 4.8e-7 * exact.abs() + 1e-9
}

proof fn errors_add_up(a: F64, b: F64, exact_a: F64, exact_b: F64, error: F32) {
  require a.abs() <= 1e5, b.abs() <= 1e5, exact_a.abs() <= 1e5, exact_b.abs() <= 1e5
  require 0.001 <= error <= 0.07
  require (a - exact_a).abs() <= 0.13 * F64(error), (b - exact_b).abs() <= 0.26 * F64(error)
  claim (a + b - (exact_a + exact_b)).abs() <= 0.4 * F64(error)
}

proof fn Trip.drift_is_close(self, leg: Leg, run: Part) {
  require @is_valid(), run >= 1 or leg.change == 0
  require leg.start <= @most * @side, leg.change.abs() <= @most * @side

  spec start = F64(@cubes(leg.start))
  spec moved = F64(slope_of(leg.change, run)) * @distance(run)
  claim (start + moved - place(leg, @side, @share)).abs() <= 0.4 * F64(@error)

  spec exact = F64(leg.change) / F64(@side)
  @slope_is_close(leg.change, run)
  @cubes_are_close(leg.start)
  prove exact.abs() <= F64(@most) + 1e-6
  errors_add_up(start, moved, F64(leg.start) / F64(@side), @share * exact, @error)
}

proof fn slope_is_gentle(change: Change, run: Part) {
  require change.abs() <= run

  spec slope = slope_of(change, run)
  claim if change < 0 { -1.001 <= slope <= 0.0 } else { 0.0 <= slope <= 1.001 }
}

proof fn Trip.is_side(self, drift: Drift, leg: Leg, run: Part) {
  require @has(leg), leg.change.abs() <= run <= @most * @side
  require identical(drift.start, @cubes(leg.start)),
    identical(drift.slope, slope_of(leg.change, run))
  require identical(drift.slack, if leg.change < 0 { -@error } else { @error })
  claim @fix(leg, run).is_side(drift)

  @fix_is_valid(leg, run)
  @cubes_are_close(leg.start)
  slope_is_gentle(leg.change, run)
  @drift_is_close(leg, run)
}

proof fn Fix.gentle_slack_is_enough(self, drift: Drift) {
  require @is_valid(), drift.slope.abs() <= 16.0, drift.start.abs() <= 40_000.0
  require is_covered(F64(drift.start).abs() + 9.0, @error)
  require identical(drift.slack, drift.slope.abs().mul_add(@error, @error))
  require (F64(drift.start) + F64(drift.slope) * @distance - @value).abs() <= 0.4 * F64(@error)
  claim @is_height(drift)

  spec spare = F64(drift.slack) - 0.5 * F64(@error) * (1.0 + F64(drift.slope).abs())
  prove 0.4 * F64(@error) <= spare <= 2.0
}

proof fn Trip.is_gentle_height(self, drift: Drift, leg: Leg, run: Part) {
  require @has(leg), 1 <= run <= @most * @side, not (drift.slope.abs() > steepest)
  require identical(drift.start, @cubes(leg.start)),
    identical(drift.slope, slope_of(leg.change, run))
  require identical(drift.slack, drift.slope.abs().mul_add(@error, @error))
  claim @fix(leg, run).is_height(drift)

  @fix_is_valid(leg, run)
  @cubes_are_close(leg.start)
  @drift_is_close(leg, run)
  @fix(leg, run).gentle_slack_is_enough(drift)
}

// Every point of a steep segment is within half of its rise of its middle.
proof fn Trip.middle_is_close(self, start: F32, half: F32, exact_start: F64, rise: F64) {
  require @is_valid(),
    start.abs() <= 1e5,
    half.abs() <= 1e5,
    exact_start.abs() <= 1e5,
    rise.abs() <= 1e5
  require is_covered(exact_start - 1.0, @error), is_covered(rise.abs() - 1.0, @error)
  require (F64(half) - 0.5 * rise).abs() <= 0.08 * F64(@error)
  require (F64(start) - exact_start).abs() <= 0.13 * F64(@error)

  spec exact = exact_start + @share * rise
  claim (F64(start + half) - exact).abs() <= F64(half.abs() + @error) - 0.55 * F64(@error)

  prove (F64(start + half) - F64(start) - F64(half)).abs() <= 0.07 * F64(@error) by {
    cases start + half >= 0.0
  }
}

proof fn Trip.steep_is_close(self, leg: Leg) {
  require @is_valid(), leg.start <= @most * @side, 0 <= leg.start + leg.change <= @most * @side

  spec half = @half(leg.change)
  spec off = F64(@cubes(leg.start) + half) - place(leg, @side, @share)
  claim off.abs() <= F64(half.abs() + @error) - 0.55 * F64(@error)

  spec rise = F64(leg.change) / F64(@side)
  prove rise.abs() <= F64(@most) + 1e-6
  prove (F64(half) - 0.5 * rise).abs() <= 0.08 * F64(@error)
  @cubes_are_close(leg.start)
  @middle_is_close(@cubes(leg.start), half, F64(leg.start) / F64(@side), rise)
}

proof fn Trip.middle_is_covered(self, leg: Leg) {
  require @is_valid(), leg.start <= @most * @side, 0 <= leg.start + leg.change <= @most * @side

  spec half = @half(leg.change)
  spec middle = @cubes(leg.start) + half
  claim middle.abs() <= 40_000.0, (half.abs() + @error).abs() <= 30_000.0
  claim is_covered(F64(middle).abs() + 9.0, @error)
}

proof fn Fix.steep_slack_is_enough(self, drift: Drift) {
  require @is_valid(), identical(drift.slope, F32(0.0)), drift.slack.abs() <= 30_000.0
  require drift.start.abs() <= 40_000.0, is_covered(F64(drift.start).abs() + 9.0, @error)
  require (F64(drift.start) - @value).abs() <= F64(drift.slack) - 0.55 * F64(@error)
  claim @is_height(drift)
}

proof fn Trip.is_steep_height(self, drift: Drift, leg: Leg, run: Part) {
  spec half = @half(leg.change)

  require @has(leg), run <= @most * @side, identical(drift.start, @cubes(leg.start) + half)
  require identical(drift.slope, F32(0.0)), identical(drift.slack, half.abs() + @error)

  claim @fix(leg, run).is_height(drift)

  @fix_is_valid(leg, run)
  @middle_is_covered(leg)
  @steep_is_close(leg)
  @fix(leg, run).steep_slack_is_enough(drift)
}

proof fn quotient_is_between(n: Int, m: Int, layer: Cubes) {
  require 0 < m <= 1 << 60, 0 <= n <= 1 << 61, layer * m <= n <= (layer + 1) * m
  claim F64(layer) - 1e-9 <= F64(n) / F64(m) <= F64(layer) + 1.0 + 1e-9
}

spec fn is_well_in(value: F64, layer: Cubes) -> Bool {
  F64(layer) - 2e-7 <= value <= F64(layer) + 1.000_000_2
}

// This is the step from whole numbers to floats.
proof fn place_is_in_layer(leg: Leg, side: CubeSide, part: Part, whole: Part) {
  require is_on_segment(part, whole), leg.start <= 2 * frame.max_coordinate
  require leg.start <= widest * side, leg.change.abs() <= widest * side
  require is_in_layer(leg.start, leg.change, side, leg.layer, part, whole)
  claim is_well_in(place(leg, side, F64(part) / F64(whole)), leg.layer)

  quotient_is_between(leg.start * whole + part * leg.change, side * whole, leg.layer)
  prove F64(leg.start) / F64(side) <= 40_000.0, (F64(leg.change) / F64(side)).abs() <= 40_000.0
}

// Returns an axis as it's seen from the far side of a grid.
spec fn Trip.mirrored(self, leg: Leg, length: Cubes) -> Leg {
  require leg.start <= length * @side, leg.layer < length

  Leg { start: length * @side - leg.start, change: -leg.change, layer: length - 1 - leg.layer }
}

proof fn Trip.has_mirrored(self, leg: Leg, length: Cubes) {
  require @has(leg), is_well_in(place(leg, @side, @share), leg.layer), leg.layer < length <= @most
  require leg.start < length * @side, leg.start + leg.change < length * @side

  spec other = @mirrored(leg, length)
  claim @has(other)

  prove is_in(place(other, @side, @share), other.layer)
}

// An axis between two points of a map that has `count` cubes on it.
proof fn Trip.has_axis(self, from: Int, to: Int, count: Int, layer: Int, part: Part, whole: Part) {
  require @is_valid(), identical(@share, F64(part) / F64(whole)), count + 2 <= @most
  require 0 <= from < count * @side, 0 <= to < count * @side, count * @side <= frame.max_coordinate
  require is_on_segment(part, whole),
    is_in_layer(from + @side, to - from, @side, layer, part, whole)
  claim 0 <= layer <= count, (to - from).abs() <= @most * @side

  spec leg = Leg { start: from + @side, change: to - from, layer }
  claim @has(leg), is_well_in(place(leg, @side, @share), layer)

  prove (count + 2) * @side <= @most * @side <= widest * @side
  prove 0 <= layer <= count
  place_is_in_layer(leg, @side, part, whole)
}

proof fn share_is_fraction(part: Part, whole: Part) {
  require is_on_segment(part, whole)
  claim 0.0 <= F64(part) / F64(whole) <= 1.0
}

// No rounding loses a cube that's touched, on any map that the estimates are used for.
pub proof fn course_covers(gauge: Gauge, layout: Frame, from: Point, to: Point, touch: Contact) {
  require gauge.suits(layout), layout.contains(from), layout.contains(to)
  require Flight.of(layout, from, to).makes(touch)

  spec way = Course(gauge, layout, from, to)
  claim way.covers(touch.cube)

  spec (side, extent, part, whole) = (layout.side, layout.extent, touch.part, touch.whole)
  spec most = max(gauge.length, gauge.top_layer + 1)
  spec trip = Trip { side, most, error: gauge.error, share: F64(part) / F64(whole) }
  share_is_fraction(part, whole)
  trip.has_axis(from.x, to.x, extent.x, touch.cube.x, part, whole)
  trip.has_axis(from.y, to.y, extent.y, touch.cube.y, part, whole)
  trip.has_axis(from.z, to.z, extent.z, touch.cube.z, part, whole)
  prove (max(extent.x, extent.y) + 2) * side <= gauge.length * side

  spec x = Leg { start: from.x + side, change: to.x - from.x, layer: touch.cube.x }
  spec y = Leg { start: from.y + side, change: to.y - from.y, layer: touch.cube.y }
  spec up = Leg { start: from.z + side, change: to.z - from.z, layer: touch.cube.z }
  spec (forward, aside) = if way.is_along_x { (x, y) } else { (y, x) }
  cases way.is_along_x, forward.change < 0
  trip.has_mirrored(forward, gauge.length)

  spec lead = if forward.change < 0 { trip.mirrored(forward, gauge.length) } else { forward }
  spec run = lead.change
  trip.is_along(lead)
  trip.is_side(way.side, aside, run)
  if run == 0 or slope_of(up.change, run).abs() > steepest {
    trip.is_steep_height(way.up, up, run)
  } else {
    trip.is_gentle_height(way.up, up, run)
  }

  trip.fix(lead, run).is_between_first_and_last(way.start, way.length)
  span_has_cube(way, 4, trip.fix(lead, run), trip.fix(aside, run), trip.fix(up, run))
  span_has_cube(way, 6, trip.fix(lead, run), trip.fix(aside, run), trip.fix(up, run))
  unfold way.span_at(lead.layer >> 4, 4)
  unfold way.span_at(lead.layer >> 6, 6)
}

proof fn Trip.end_is_close(self, leg: Leg, count: Cubes) {
  require @is_valid(),
    count + 2 <= @most,
    0 <= leg.start <= (count + 1) * @side,
    0 <= leg.start + leg.change <= (count + 1) * @side
  claim 0.0 <= @cubes(leg.start), F64(@cubes(leg.start)) <= F64(count) + 1.01
  claim -1e-6 <= F64(leg.start) / F64(@side) + F64(leg.change) / F64(@side) <= F64(count) + 1.001
}

proof fn quotient_is_under(n: Length, side: CubeSide, count: Cubes) {
  require n <= count * side
  claim 0.0 <= F64(n) / F64(side) <= F64(count) + 1e-6
}

// Says whether a drift is under a count of cubes and a bit, from one end of a course to the other.
spec fn Drift.stays_under(self, length: F32, count: Cubes) -> Bool {
  0.0 <= length <= 40_000.0
    and @slope.abs() <= 1.001
    and @slack.abs() <= 0.07
    and 0.0 <= F64(@start) <= F64(count) + 1.01
    and F64(@start) + F64(@slope) * F64(length) <= F64(count) + 1.05
}

proof fn Trip.side_stays_under(self, drift: Drift, leg: Leg, run: Part, count: Cubes) {
  require @is_valid(),
    identical(@share, 1.0),
    count + 2 <= @most,
    leg.change.abs() <= run <= @most * @side
  require 0 <= leg.start <= (count + 1) * @side, 0 <= leg.start + leg.change <= (count + 1) * @side
  require identical(drift.start, @cubes(leg.start)),
    identical(drift.slope, slope_of(leg.change, run)),
    drift.slack.abs() <= 0.07
  claim drift.stays_under(@cubes(run), count)

  prove (count + 1) * @side <= @most * @side

  @end_is_close(leg, count)
  @cubes_are_close(run)
  slope_is_gentle(leg.change, run)
  @drift_is_close(leg, run)
}

proof fn Drift.estimate_is_under(self, length: F32, count: Cubes, at: F32, start: F32) {
  require @stays_under(length, count), -0.3 <= at, F64(at) <= F64(length) + 0.3
  require -1.0 <= start <= 40_000.0, F64(start) <= F64(@start) + 0.08
  claim layer_of(@slope.mul_add(at, start)) <= count + 1

  spec estimate = @slope.mul_add(at, start)
  prove F64(@slope) * F64(at) <= 0.31
      or F64(@slope) * F64(at) <= F64(@slope) * F64(length) + 0.31 by {
    cases @slope >= 0.0
  }

  prove F64(estimate) <= F64(@slope) * F64(at) + F64(start) + 0.01 by { cases estimate >= 0.0 }
  prove estimate.abs() <= 1e6, F64(estimate) <= F64(count) + 1.5
}

proof fn Drift.ends_are_under(self, length: F32, count: Cubes, face: F32, next: F32) {
  require @stays_under(length, count), F64(face) <= F64(length) + 0.2, next >= -0.2
  claim layer_of(@slope.mul_add(near_end(face), @start - @slack)) <= count + 1
  claim layer_of(@slope.mul_add(far_end(next, length), @start + @slack)) <= count + 1

  @estimate_is_under(length, count, near_end(face), @start - @slack)
  @estimate_is_under(length, count, far_end(next, length), @start + @slack)
}

proof fn faces_are_near(start: F32, length: F32, error: F32, slab: F32, width: F32) {
  require 0.0 <= start <= 40_000.0,
    0.0 <= length <= 40_000.0,
    0.0 <= error <= 0.07,
    16.0 <= width <= 64.0,
    0.0 <= slab <= 4096.0
  require F64(slab) * F64(width) <= F64(start) + F64(length) + 0.1,
    F64(slab) * F64(width) + F64(width) >= F64(start) - 0.1

  spec face = slab.mul_add(width, -start)
  claim F64(face) <= F64(length) + 0.2, face + width >= -0.2, face.abs() <= 1e5
}

proof fn ends_are_near(start: F32, length: F32, error: F32) {
  require 0.0 <= start <= 40_000.0,
    0.0 <= length <= 40_000.0,
    0.0 <= error <= 0.07,
    F64(start) + F64(length) <= 32_768.5

  spec (first, last) = (layer_of(start - error), layer_of(start + length + error))
  claim 0 <= first <= last <= widest,
    F64(first) + 1.0 >= F64(start) - 0.09,
    F64(last) <= F64(start) + F64(length) + 0.09

  layers_keep_order(start - error, start + length + error)
}

proof fn layers_keep_order(a: F32, b: F32) {
  require -1e6 <= a <= b <= 1e6
  claim layer_of(a) <= layer_of(b)
}

proof fn slab_is_between(slab: Cubes, position: F64, first: Cubes, last: Cubes) {
  require position == F64(slab)
  claim if first / 16 <= slab <= last / 16 {
    position * 16.0 <= F64(last) + 1e-6 and position * 16.0 + 16.0 >= F64(first) + 0.999
  }

  claim if first / 64 <= slab <= last / 64 {
    position * 64.0 <= F64(last) + 1e-6 and position * 64.0 + 64.0 >= F64(first) + 0.999
  }
}

proof fn Course.side_is_under(self, error: F32, count: Cubes, slab: i32, shift: Int) {
  require shift == 4 or shift == 6,
    @first >> shift <= slab <= @last >> shift,
    @side.stays_under(@length, count)
  require 0.0 <= @start <= 40_000.0, 0.0 <= error <= 0.07
  require F64(@first) + 1.0 >= F64(@start) - 0.09, F64(@last) <= F64(@start) + F64(@length) + 0.09

  spec span = @span(slab, shift)
  claim 0 <= span.enters <= (count + 1) >> shift, 0 <= span.leaves <= (count + 1) >> shift

  spec width = F32(1 << shift)
  spec face = F32(slab).mul_add(width, -@start)
  cases shift == 4
  slab_is_exact(slab)
  if shift == 4 { prove identical(width, F32(16.0)) } else { prove identical(width, F32(64.0)) }
  slab_is_between(Int(slab), F64(F32(slab)), @first, @last)
  prove F64(F32(slab)) * F64(width) <= F64(@last) + 0.001,
    F64(F32(slab)) * F64(width) + F64(width) >= F64(@first) + 0.998
  faces_are_near(@start, @length, error, F32(slab), width)
  @side.ends_are_under(@length, count, face, face + width)
}

proof fn Trip.lead_is_within(self, start: Length, run: Part, low: Cubes, high: Cubes) {
  require @is_valid(), low * @side <= start, start + run <= high * @side, high < @most

  spec (cubes, length) = (@cubes(start), @cubes(run))
  spec (first, last) = (layer_of(cubes - @error), layer_of(cubes + length + @error))
  claim 0.0 <= cubes <= 40_000.0, low - 1 <= first <= last <= high
  claim F64(first) + 1.0 >= F64(cubes) - 0.09, F64(last) <= F64(cubes) + F64(length) + 0.09

  prove high * @side <= @most * @side <= widest * @side
  @cubes_are_close(start)
  @cubes_are_close(run)
  quotient_is_under(start + run, @side, high)
  prove F64(start) / F64(@side) >= F64(low) - 1e-6
  prove F64(start) / F64(@side) + F64(run) / F64(@side) <= F64(high) + 1e-5
  prove F64(cubes) + F64(length) <= F64(high) + 0.03, F64(cubes) >= F64(low) - 0.02
  ends_are_near(cubes, length, @error)
  prove F64(first) > F64(low) - 1.5, F64(last) < F64(high) + 0.5
}

// No estimate is off the grid, so each has a square in the skyline.
pub proof fn course_stays_over(gauge: Gauge, layout: Frame, from: Point, to: Point) {
  require gauge.suits(layout), layout.contains(from), layout.contains(to)

  spec way = Course(gauge, layout, from, to)
  spec (side, extent) = (layout.side, layout.extent)
  spec (width, depth) = (layout.node_counts().x, layout.node_counts().y)
  claim way.stays_over(width, depth, 4), way.stays_over(width.ceil_div(4), depth.ceil_div(4), 6)
  claim way.top_layer >> 4 < layout.node_counts().z

  spec trip = Trip {
    side,
    most: max(gauge.length, gauge.top_layer + 1),
    error: gauge.error,
    share: 1.0,
  }

  prove (max(extent.x, extent.y) + 2) * side
    <= gauge.length * side
    <= trip.most * side
    <= widest * side

  spec x = Leg { start: from.x + side, change: to.x - from.x, layer: 0 }
  spec y = Leg { start: from.y + side, change: to.y - from.y, layer: 0 }
  spec (forward, aside) = if way.is_along_x { (x, y) } else { (y, x) }
  spec (ahead, across) = if way.is_along_x { (extent.x, extent.y) } else { (extent.y, extent.x) }
  spec run = forward.change.abs()
  cases way.is_along_x, forward.change < 0
  if forward.change < 0 {
    trip.lead_is_within(
      gauge.length * side - forward.start,
      run,
      gauge.length - 1 - ahead,
      gauge.length - 1,
    )
  } else {
    trip.lead_is_within(forward.start, run, 1, ahead + 1)
  }

  trip.side_stays_under(way.side, aside, run, across)
  prove every slab in way.first >> 4..=way.last >> 4 {
    way.is_slab_over(width, depth, 4, slab)
  } by {
    way.side_is_under(gauge.error, across, i32(slab), 4)
    unfold way.span_at(slab, 4)
  }

  prove every slab in way.first >> 6..=way.last >> 6 {
    way.is_slab_over(width.ceil_div(4), depth.ceil_div(4), 6, slab)
  } by {
    way.side_is_under(gauge.error, across, i32(slab), 6)
    unfold way.span_at(slab, 6)
  }
}
