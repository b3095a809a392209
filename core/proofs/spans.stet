// Why a span takes in a cube, if the course is close to a point in it.
//
// Each F32 is compared with the same quantity in F64, in shares of the gauge's `error`. One
// rounding takes a thirty-second of that. A course's own numbers take 0.26 along it and 0.4 across
// it, and a slab's ends take 0.33.

part of course

// Says whether a count of cubes is small enough for an error to cover 32 roundings of it.
spec fn is_covered(cubes: F64, error: F32) -> Bool {
  0.001 <= error <= 0.07 and cubes.abs() <= F64(error) * 524_000.0
}

spec fn is_in(value: F64, layer: Cubes) -> Bool {
  F64(layer) - 1e-6 <= value <= F64(layer) + 1.000_001
}

proof fn sum_is_close(a: F32, b: F32, error: F32) {
  spec exact = F64(a) + F64(b)

  require a.abs() <= 1e6, b.abs() <= 1e6, is_covered(exact, error)

  claim (F64(a + b) - exact).abs() <= 0.032 * F64(error)

  cases a + b >= 0.0
}

proof fn mul_add_is_close(a: F32, b: F32, c: F32, error: F32) {
  spec exact = F64(a) * F64(b) + F64(c)

  require a.abs() <= 5000.0, b.abs() <= 50_000.0, c.abs() <= 50_000.0, is_covered(exact, error)

  claim (F64(a.mul_add(b, c)) - exact).abs() <= 0.032 * F64(error)

  cases a.mul_add(b, c) >= 0.0
}

spec fn layer_of(estimate: F32) -> Int { estimate.to_int_clamped(0, widest) }

proof fn layer_is_between(estimate: F32, layer: Cubes) {
  require estimate.abs() <= 1e7
  claim if F64(estimate) <= F64(layer) + 0.999_95 { layer_of(estimate) <= layer }
  claim if F64(estimate) >= F64(layer) { layer_of(estimate) >= layer }
}

// One coordinate of the point that's at a distance along a course, and a layer that it's in.
spec data Fix { distance: F64, value: F64, layer: Cubes, error: F32 }

spec fn Fix.is_valid(self) -> Bool {
  0.0 <= @distance <= 40_000.0
    and @value.abs() <= 40_000.0
    and is_in(@value, @layer)
    and is_covered(@value + 65.0, @error)
    and is_covered(@value.abs() + 9.0, @error)
}

spec fn Fix.is_along(self, start: F32, length: F32) -> Bool {
  @is_valid()
    and 0.0 <= start <= 40_000.0
    and 0.0 <= length <= 40_000.0
    and @distance <= F64(length)
    and is_covered(F64(start) + 65.0, @error)
    and (F64(start) + @distance - @value).abs() <= 0.26 * F64(@error)
}

spec fn Fix.is_near(self, drift: Drift, tolerance: F64) -> Bool {
  @is_valid()
    and drift.slope.abs() <= 16.0
    and drift.start.abs() <= 40_000.0
    and drift.slack.abs() <= 40_000.0
    and 0.0 <= tolerance <= 40_000.0
    and (F64(drift.start) + F64(drift.slope) * @distance - @value).abs() <= tolerance
    and is_covered(F64(drift.start).abs() + 9.0, @error)
}

spec fn Fix.is_side(self, drift: Drift) -> Bool {
  @is_near(drift, 0.4 * F64(@error))
    and (0.0 <= drift.slope <= 1.001 and drift.slack == @error
      or -1.001 <= drift.slope <= 0.0 and drift.slack == -@error)
}

// A height's slack has to cover its own error, and the error in the distance times its slope.
spec fn Fix.is_height(self, drift: Drift) -> Bool {
  @is_near(drift, F64(drift.slack) - 0.5 * F64(@error) * (1.0 + F64(drift.slope).abs()))
    and is_covered(F64(drift.start) + F64(drift.slope) * @distance, @error)
}

proof fn Fix.is_between_first_and_last(self, start: F32, length: F32) {
  require @is_along(start, length)
  claim layer_of(start - @error) <= @layer <= layer_of(start + length + @error)

  prove F64(start - @error) <= @value - 0.5 * F64(@error) by {
    sum_is_close(start, -@error, @error)
  }

  prove F64(start + length) >= @value - 0.3 * F64(@error)
  prove F64(start + length + @error) >= @value + 0.5 * F64(@error)

  layer_is_between(start - @error, @layer)
  layer_is_between(start + length + @error, @layer)
}

spec fn Fix.has_ends(self, near: F32, far: F32) -> Bool {
  0.0 <= near <= 41_000.0
    and -1.0 <= far <= 41_000.0
    and F64(near) <= @distance + 0.33 * F64(@error)
    and @distance - 0.33 * F64(@error) <= F64(far)
}

spec fn near_end(face: F32) -> F32 {
  if face > 0.0 { face } else { 0.0 }
}

spec fn far_end(face: F32, length: F32) -> F32 {
  if face < length { face } else { length }
}

proof fn Fix.is_between_faces(self, face: F32, next: F32, exact: F64, width: F32, length: F32) {
  require @is_valid(), @distance <= F64(length), 0.0 <= length <= 40_000.0
  require face.abs() <= 1e5, next.abs() <= 1e5, exact.abs() <= 1e5, 16.0 <= width <= 64.0
  require exact - 0.263 * F64(@error) <= @distance <= exact + F64(width) + 0.263 * F64(@error)
  require (F64(face) - exact).abs() <= 0.032 * F64(@error)
  require (F64(next) - (F64(face) + F64(width))).abs() <= 0.032 * F64(@error)
  claim @has_ends(near_end(face), far_end(next, length))
}

spec fn Fix.is_in_slab(self, slab: F64, width: F64) -> Bool {
  slab * width - 2e-6 <= @value <= slab * width + width + 2e-6
}

proof fn Fix.is_between_ends(self, start: F32, length: F32, slab: F32, width: F32) {
  require @is_along(start, length), 16.0 <= width <= 64.0, 0.0 <= slab <= 4096.0
  require @is_in_slab(F64(slab), F64(width))

  spec face = slab.mul_add(width, -start)
  claim @has_ends(near_end(face), far_end(face + width, length))

  mul_add_is_close(slab, width, -start, @error)
  sum_is_close(face, width, @error)
  @is_between_faces(face, face + width, F64(slab) * F64(width) + F64(-start), width, length)
}

proof fn slab_is_exact(slab: i32) {
  require 0 <= slab <= 4096
  claim F64(F32(slab)) == F64(Int(slab))
}

proof fn Fix.is_in_square(self, slab: Cubes, position: F64) {
  require @is_valid(), position == F64(slab)
  claim if slab == @layer / 16 { @is_in_slab(position, 16.0) }
  claim if slab == @layer / 64 { @is_in_slab(position, 64.0) }
}

proof fn Fix.is_in_its_slab(self, slab: i32, shift: Int) {
  require @is_valid(), shift == 4 or shift == 6, slab == @layer >> shift

  spec width = F32(1 << shift)
  claim 16.0 <= width <= 64.0, 0.0 <= F32(slab) <= 4096.0, @is_in_slab(F64(F32(slab)), F64(width))

  slab_is_exact(slab)
  @is_in_square(Int(slab), F64(F32(slab)))
  if shift == 4 { prove identical(width, F32(16.0)) } else { prove identical(width, F32(64.0)) }
}

// These say that an estimate is under or over a line at this distance, but for a slab's errors.
spec fn Fix.is_under(self, estimate: F32, slope: F32, start: F32) -> Bool {
  exact = F64(start) + F64(slope) * @distance
  F64(estimate) <= exact + 0.34 * F64(@error) * F64(slope).abs() + 0.035 * F64(@error)
}

spec fn Fix.is_over(self, estimate: F32, slope: F32, start: F32) -> Bool {
  exact = F64(start) + F64(slope) * @distance
  F64(estimate) >= exact - 0.34 * F64(@error) * F64(slope).abs() - 0.035 * F64(@error)
}

proof fn Fix.low_end_is_under(self, slope: F32, at: F32, start: F32) {
  require @is_valid(), slope.abs() <= 17.0, at.abs() <= 50_000.0, start.abs() <= 50_000.0
  require is_covered(F64(start) + F64(slope) * @distance, @error)
  require slope >= 0.0 and F64(at) <= @distance + 0.33 * F64(@error)
    or slope <= 0.0 and F64(at) >= @distance - 0.33 * F64(@error)
  claim @is_under(slope.mul_add(at, start), slope, start)

  cases slope.mul_add(at, start) >= 0.0
}

proof fn Fix.high_end_is_over(self, slope: F32, at: F32, start: F32) {
  require @is_valid(), slope.abs() <= 17.0, at.abs() <= 50_000.0, start.abs() <= 50_000.0
  require is_covered(F64(start) + F64(slope) * @distance, @error)
  require slope <= 0.0 and F64(at) <= @distance + 0.33 * F64(@error)
    or slope >= 0.0 and F64(at) >= @distance - 0.33 * F64(@error)
  claim @is_over(slope.mul_add(at, start), slope, start)

  cases slope.mul_add(at, start) >= 0.0
}

// `start` is the drift's own, moved by its slack one way or the other.
proof fn Fix.slack_is_enough(self, drift: Drift, offset: F32, start: F32, estimate: F32) {
  require @is_side(drift), offset.abs() <= 1.0, start.abs() <= 1e5, estimate.abs() <= 1e5
  require (F64(start) - (F64(drift.start) + F64(offset))).abs() <= 0.032 * F64(@error)
  claim if offset <= -@error and @is_under(estimate, drift.slope, start) {
    layer_of(estimate) <= @layer
  }

  claim if offset >= @error and @is_over(estimate, drift.slope, start) {
    layer_of(estimate) >= @layer
  }

  layer_is_between(estimate, @layer)
}

proof fn Fix.side_is_spanned(self, drift: Drift, near: F32, far: F32) {
  require @is_side(drift), @has_ends(near, far)

  spec first = drift.start - drift.slack
  spec last = drift.start + drift.slack
  spec enters = layer_of(drift.slope.mul_add(near, first))
  spec leaves = layer_of(drift.slope.mul_add(far, last))
  claim if drift.slack > 0.0 { enters <= @layer <= leaves } else { leaves <= @layer <= enters }

  sum_is_close(drift.start, -drift.slack, @error)
  sum_is_close(drift.start, drift.slack, @error)
  if drift.slack > 0.0 {
    @low_end_is_under(drift.slope, near, first)
    @high_end_is_over(drift.slope, far, last)
  } else {
    @high_end_is_over(drift.slope, near, first)
    @low_end_is_under(drift.slope, far, last)
  }

  @slack_is_enough(drift, -drift.slack, first, drift.slope.mul_add(near, first))
  @slack_is_enough(drift, drift.slack, last, drift.slope.mul_add(far, last))
}

proof fn Fix.bottom_is_under(self, drift: Drift, low: F32, bottom: F32) {
  require @is_height(drift), bottom.abs() <= 1e6, low.abs() <= 1e6
  require bottom <= low, @is_under(low, drift.slope, drift.start)
  claim layer_of(bottom - drift.slack) <= @layer

  prove F64(bottom) - F64(drift.slack) <= @value - 0.4 * F64(@error)
  prove F64(bottom - drift.slack) <= @value - 0.3 * F64(@error) by {
    cases bottom - drift.slack >= 0.0
  }

  layer_is_between(bottom - drift.slack, @layer)
}

proof fn Fix.top_is_over(self, drift: Drift, high: F32, top: F32) {
  require @is_height(drift), top.abs() <= 1e6, high.abs() <= 1e6
  require top >= high, @is_over(high, drift.slope, drift.start)
  claim layer_of(top + drift.slack) >= @layer

  prove F64(top) + F64(drift.slack) >= @value + 0.4 * F64(@error)
  prove F64(top + drift.slack) >= @value + 0.3 * F64(@error) by { cases top + drift.slack >= 0.0 }

  layer_is_between(top + drift.slack, @layer)
}

proof fn Fix.height_is_spanned(self, drift: Drift, near: F32, far: F32) {
  require @is_height(drift), @has_ends(near, far)

  spec up_near = drift.slope.mul_add(near, drift.start)
  spec up_far = drift.slope.mul_add(far, drift.start)
  spec bottom = if up_near < up_far { up_near } else { up_far }
  spec top = if up_near > up_far { up_near } else { up_far }
  claim layer_of(bottom - drift.slack) <= @layer <= layer_of(top + drift.slack)

  prove up_near.abs() <= 1e6, up_far.abs() <= 1e6
  spec (low_end, high_end) = if drift.slope >= 0.0 { (near, far) } else { (far, near) }
  @low_end_is_under(drift.slope, low_end, drift.start)
  @high_end_is_over(drift.slope, high_end, drift.start)
  @bottom_is_under(drift, drift.slope.mul_add(low_end, drift.start), bottom)
  @top_is_over(drift, drift.slope.mul_add(high_end, drift.start), top)
}

proof fn span_has_cube(way: Course, shift: Int, lead: Fix, side: Fix, up: Fix) {
  require shift == 4 or shift == 6
  require lead.is_along(way.start, way.length), side.is_side(way.side), up.is_height(way.up)
  require identical(side.distance, lead.distance), identical(up.distance, lead.distance)
  require identical(side.error, lead.error), identical(up.error, lead.error)

  spec slab = i32(lead.layer >> shift)
  claim way.span(slab, shift).has(side.layer >> shift, up.layer, way.side.slack > 0.0)

  spec width = F32(1 << shift)
  spec face = F32(slab).mul_add(width, -way.start)
  lead.is_in_its_slab(slab, shift)
  lead.is_between_ends(way.start, way.length, F32(slab), width)
  side.side_is_spanned(way.side, near_end(face), far_end(face + width, way.length))
  up.height_is_spanned(way.up, near_end(face), far_end(face + width, way.length))
}
