// Where a segment first meets a cube, and in what order it meets them.

part of contact

// Returns how far a traveler has to go along one axis to reach a layer's near face.
pub spec fn gap(start: Int, delta: Int, side: Int, layer: Int) -> Int {
  if delta >= 0 { layer * side - start } else { start - (layer + 1) * side }
}

// Says whether a line reaches a layer on each of two axes before it has left the other.
pub spec fn overlap(u_gap: Int, u_delta: Int, v_gap: Int, v_delta: Int, side: Int) -> Bool {
  u_delta == 0
    or v_delta == 0
    or u_gap * v_delta.abs() <= (v_gap + side) * u_delta.abs()
      and v_gap * u_delta.abs() <= (u_gap + side) * v_delta.abs()
}

pub spec fn Flight.gaps(self, cube: Cell) -> Cell {
  Cell {
    x: gap(@start.x, @delta.x, @side, cube.x),
    y: gap(@start.y, @delta.y, @side, cube.y),
    z: gap(@start.z, @delta.z, @side, cube.z),
  }
}

// Says whether the segment's line touches a cube, as far as the axes that it moves on can tell.
pub spec fn Flight.crosses(self, cube: Cell) -> Bool {
  opaque

  gaps = @gaps(cube)
  overlap(gaps.x, @delta.x, gaps.y, @delta.y, @side)
    and overlap(gaps.x, @delta.x, gaps.z, @delta.z, @side)
    and overlap(gaps.y, @delta.y, gaps.z, @delta.z, @side)
}

// Returns the later of a moment and the one at which a gap is closed.
spec fn after_gap(touch: Contact, gap_size: Int, delta: Int) -> Contact {
  if delta != 0 and touch.part * delta.abs() < gap_size * touch.whole {
    Contact { cube: touch.cube, part: gap_size, whole: delta.abs() }
  } else {
    touch
  }
}

// Returns the moment at which the segment has reached a cube's near face on every axis.
pub spec fn Flight.entry(self, cube: Cell) -> Contact {
  opaque

  claim result.cube == cube, result.whole > 0

  gaps = @gaps(cube)
  start = Contact { cube, part: 0, whole: 1 }
  after_gap(after_gap(after_gap(start, gaps.x, @delta.x), gaps.y, @delta.y), gaps.z, @delta.z)
}

proof fn layer_is_after_gap(start: Int, delta: Int, side: Int, layer: Int, touch: Contact) {
  spec size = gap(start, delta, side, layer)
  claim is_in_layer(start, delta, side, layer, touch.part, touch.whole)
    == (size * touch.whole <= touch.part * delta.abs() <= (size + side) * touch.whole)
}

// Says whether a moment is the start, or the one at which one of the gaps is closed.
spec fn Flight.is_at_face(self, touch: Contact) -> Bool {
  gaps = @gaps(touch.cube)
  touch.part == 0 and touch.whole == 1
    or touch.part == gaps.x and touch.whole == @delta.x.abs()
    or touch.part == gaps.y and touch.whole == @delta.y.abs()
    or touch.part == gaps.z and touch.whole == @delta.z.abs()
}

spec fn is_closed(gap_size: Int, delta: Int, touch: Contact) -> Bool {
  delta == 0 or gap_size * touch.whole <= touch.part * delta.abs()
}

proof fn gap_stays_closed(size: Int, delta: Int, touch: Contact, next_size: Int, next_delta: Int) {
  require touch.whole > 0, touch.part >= 0

  spec next = after_gap(touch, next_size, next_delta)
  claim next.whole > 0, next.part >= 0, is_closed(next_size, next_delta, next)
  claim if is_closed(size, delta, touch) { is_closed(size, delta, next) }
}

proof fn Flight.entry_closes_gaps(self, cube: Cell) {
  spec (gaps, entry) = (@gaps(cube), @entry(cube))
  claim entry.part >= 0, @is_at_face(entry)
  claim is_closed(gaps.x, @delta.x, entry),
    is_closed(gaps.y, @delta.y, entry),
    is_closed(gaps.z, @delta.z, entry)

  spec start = Contact { cube, part: 0, whole: 1 }
  spec second = after_gap(start, gaps.x, @delta.x)
  gap_stays_closed(gaps.x, @delta.x, second, gaps.y, @delta.y)
}

// Says whether a cube touches the segment's bounding box.
pub spec fn Flight.reaches(self, cube: Cell) -> Bool {
  opaque

  gaps = @gaps(cube)
  -@side <= gaps.x <= @delta.x.abs()
    and -@side <= gaps.y <= @delta.y.abs()
    and -@side <= gaps.z <= @delta.z.abs()
}

pub spec fn Flight.touches(self, cube: Cell) -> Bool { @makes(@entry(cube)) }

// A cube that's in the segment's box and on its line is touched, from its entry on.
pub proof fn Flight.entry_is_made(self, cube: Cell) {
  require @is_valid(), @reaches(cube), @crosses(cube)
  claim @touches(cube)

  spec (gaps, entry) = (@gaps(cube), @entry(cube))
  @entry_closes_gaps(cube)
  moment_is_in_layers(gaps, @delta, @side, entry)
  layer_is_after_gap(@start.x, @delta.x, @side, cube.x, entry)
}

spec fn is_within(size: Int, delta: Int, side: Int, touch: Contact) -> Bool {
  size * touch.whole <= touch.part * delta.abs() <= (size + side) * touch.whole
}

proof fn moment_is_in_layers(gaps: Cell, delta: Cell, side: Int, touch: Contact) {
  require side > 0, touch.whole > 0, touch.part >= 0
  require -side <= gaps.x <= delta.x.abs(),
    -side <= gaps.y <= delta.y.abs(),
    -side <= gaps.z <= delta.z.abs()
  require overlap(gaps.x, delta.x, gaps.y, delta.y, side),
    overlap(gaps.x, delta.x, gaps.z, delta.z, side),
    overlap(gaps.y, delta.y, gaps.z, delta.z, side)
  require is_closed(gaps.x, delta.x, touch),
    is_closed(gaps.y, delta.y, touch),
    is_closed(gaps.z, delta.z, touch)
  require touch.part == 0 and touch.whole == 1
    or touch.part == gaps.x and touch.whole == delta.x.abs()
    or touch.part == gaps.y and touch.whole == delta.y.abs()
    or touch.part == gaps.z and touch.whole == delta.z.abs()
  claim is_within(gaps.x, delta.x, side, touch),
    is_within(gaps.y, delta.y, side, touch),
    is_within(gaps.z, delta.z, side, touch)
}

pub proof fn no_later_is_transitive(a: Contact, b: Contact, c: Contact) {
  require a.whole > 0, b.whole > 0, c.whole > 0
  claim a.is_no_later_than(b) or b.is_no_later_than(a)
  claim if a.is_no_later_than(b) and b.is_no_later_than(c) { a.is_no_later_than(c) }
}

// No point of a cube comes before its entry.
proof fn Flight.entry_is_earliest(self, touch: Contact) {
  require @makes(touch)
  claim @entry(touch.cube).is_no_later_than(touch)

  @entry_closes_gaps(touch.cube)
  layer_is_after_gap(@start.y, @delta.y, @side, touch.cube.y, touch)
  layer_is_after_gap(@start.z, @delta.z, @side, touch.cube.z, touch)
}

proof fn later_layer_is_later(
  start: Int,
  delta: Int,
  side: Int,
  a: Int,
  first: Contact,
  b: Int,
  second: Contact,
) {
  require side > 0, first.whole > 0, second.whole > 0
  require is_in_layer(start, delta, side, a, first.part, first.whole)
  require is_in_layer(start, delta, side, b, second.part, second.whole)
  claim if delta != 0 and is_past(b, a, delta) { first.is_no_later_than(second) }
}

// Says whether a cube is the same as another, or is past it on an axis that the segment moves on.
pub spec fn Flight.meets_in_order(self, first: Cell, second: Cell) -> Bool {
  first == second
    or @delta.x != 0 and is_past(second.x, first.x, @delta.x)
    or @delta.y != 0 and is_past(second.y, first.y, @delta.y)
    or @delta.z != 0 and is_past(second.z, first.z, @delta.z)
}

pub proof fn Flight.order_is_in_time(self, cube: Cell, touch: Contact) {
  require @is_valid(), @touches(cube), @makes(touch)
  claim if @meets_in_order(cube, touch.cube) { @entry(cube).is_no_later_than(touch) }

  spec entry = @entry(cube)
  @entry_is_earliest(touch)
  later_layer_is_later(@start.x, @delta.x, @side, cube.x, entry, touch.cube.x, touch)
  later_layer_is_later(@start.y, @delta.y, @side, cube.y, entry, touch.cube.y, touch)
  later_layer_is_later(@start.z, @delta.z, @side, cube.z, entry, touch.cube.z, touch)
}

pub proof fn Flight.contact_is_reached(self, touch: Contact) {
  require @is_valid(), @makes(touch)
  claim @reaches(touch.cube)

  layer_is_between_ends(@start.x, @delta.x, @side, touch.cube.x, touch.part, touch.whole)
  layer_is_between_ends(@start.y, @delta.y, @side, touch.cube.y, touch.part, touch.whole)
  layer_is_between_ends(@start.z, @delta.z, @side, touch.cube.z, touch.part, touch.whole)
}

proof fn layers_are_apart(
  start: Int,
  delta: Int,
  side: Int,
  a: Int,
  first: Contact,
  b: Int,
  second: Contact,
) {
  require first.whole > 0, second.whole > 0
  require is_in_layer(start, delta, side, a, first.part, first.whole)
  require is_in_layer(start, delta, side, b, second.part, second.whole)

  spec time = first.part * second.whole - second.part * first.whole
  claim is_move(a - b, time, delta, side * first.whole * second.whole)
}

spec fn is_move(layers: Int, time: Int, delta: Int, unit: Int) -> Bool {
  (layers - 1) * unit <= time * delta <= (layers + 1) * unit
}

proof fn slower_axis_moves_less(
  lead: Int,
  lead_delta: Int,
  side: Int,
  side_delta: Int,
  time: Int,
  unit: Int,
) {
  require unit > 0, is_move(lead, time, lead_delta, unit), is_move(side, time, side_delta, unit)
  claim if side_delta == 0 { side.abs() <= 1 }
  claim if side_delta.abs() <= lead_delta.abs() and lead.abs() <= 15 { side.abs() <= 17 }
}

// Two points of a segment that are in one slab of tiles aren't much further apart across it.
pub proof fn Flight.contacts_are_close(self, a: Contact, b: Contact) {
  require @is_valid(), @makes(a), @makes(b)

  spec (x, y, z) = (a.cube.x - b.cube.x, a.cube.y - b.cube.y, a.cube.z - b.cube.z)
  claim if @delta.x == 0 { x.abs() <= 1 },
    if @delta.y == 0 { y.abs() <= 1 },
    if @delta.z == 0 { z.abs() <= 1 }
  claim if @delta.y.abs() <= @delta.x.abs() and x.abs() <= 15 { y.abs() <= 17 }
  claim if @delta.x.abs() <= @delta.y.abs() and y.abs() <= 15 { x.abs() <= 17 }

  spec (time, unit) = (a.part * b.whole - b.part * a.whole, @side * a.whole * b.whole)
  layers_are_apart(@start.x, @delta.x, @side, a.cube.x, a, b.cube.x, b)
  layers_are_apart(@start.y, @delta.y, @side, a.cube.y, a, b.cube.y, b)
  slower_axis_moves_less(x, @delta.x, y, @delta.y, time, unit)
  slower_axis_moves_less(y, @delta.y, x, @delta.x, time, unit)
}

// Returns how far a traveler has to go along one axis to reach the shell around `count` layers.
spec fn gap_to_shell(start: Int, delta: Int, side: Int, count: Int) -> Int {
  if delta >= 0 { (count + 1) * side - start } else { start - side }
}

// Returns the earlier of a moment and the one at which a gap is closed.
spec fn until_gap(touch: Contact, size: Int, delta: Int) -> Contact {
  if delta != 0 and is_closed(size, delta, touch) {
    Contact { ..touch, part: size, whole: delta.abs() }
  } else {
    touch
  }
}

spec fn is_open(size: Int, delta: Int, touch: Contact) -> Bool {
  touch.part * delta.abs() <= size * touch.whole
}

spec fn is_closing(size: Int, delta: Int, touch: Contact) -> Bool {
  delta != 0 and touch.part * delta.abs() == size * touch.whole
}

proof fn gap_stays_open(size: Int, delta: Int, touch: Contact, next_size: Int, next_delta: Int) {
  require is_on_segment(touch.part, touch.whole),
    next_size >= 0,
    next_delta.abs() <= 2 * max_coordinate

  spec next = until_gap(touch, next_size, next_delta)
  claim is_on_segment(next.part, next.whole),
    next.is_no_later_than(touch),
    is_open(next_size, next_delta, next)
  claim if is_open(size, delta, touch) { is_open(size, delta, next) }
  claim if next == touch {
    not (next_delta != 0 and is_closed(next_size, next_delta, touch))
      or is_closing(next_size, next_delta, next)
  } else {
    is_closing(next_size, next_delta, next)
  }
}

// Returns a layer of the grid that a point is in, which is in the shell if it has got there.
spec fn layer_at(start: Int, delta: Int, side: Int, count: Int, touch: Contact) -> Int {
  opaque

  if is_closing(gap_to_shell(start, delta, side, count), delta, touch) {
    return if delta > 0 { count + 1 } else { 0 }
  }

  (start * touch.whole + touch.part * delta).floor_div(max(side * touch.whole, 1))
}

proof fn layer_is_in_grid(start: Int, delta: Int, side: Int, count: Int, touch: Contact) {
  spec size = gap_to_shell(start, delta, side, count)
  spec layer = layer_at(start, delta, side, count, touch)

  require 0 < side <= start < (count + 1) * side,
    is_on_segment(touch.part, touch.whole),
    is_open(size, delta, touch)

  claim 0 <= layer <= count + 1, is_in_layer(start, delta, side, layer, touch.part, touch.whole)
  claim if is_closing(size, delta, touch) { layer == 0 or layer == count + 1 }
}

proof fn outside_is_past_shell(
  start: Int,
  delta: Int,
  side: Int,
  count: Int,
  layer: Int,
  touch: Contact,
) {
  require 0 < side <= start < (count + 1) * side, is_on_segment(touch.part, touch.whole)
  require is_in_layer(start, delta, side, layer, touch.part, touch.whole)
  claim if layer < 0 or layer > count + 1 {
    delta != 0 and is_closed(gap_to_shell(start, delta, side, count), delta, touch)
  }
}

spec fn Flight.gaps_to_shell(self, extent: Extent) -> Cell {
  Cell {
    x: gap_to_shell(@start.x, @delta.x, @side, extent.x),
    y: gap_to_shell(@start.y, @delta.y, @side, extent.y),
    z: gap_to_shell(@start.z, @delta.z, @side, extent.z),
  }
}

// Returns where a segment meets the shell, given a contact that's beyond it.
pub spec fn Flight.exit(self, extent: Extent, touch: Contact) -> Contact {
  opaque

  gaps = @gaps_to_shell(extent)
  at = until_gap(until_gap(until_gap(touch, gaps.x, @delta.x), gaps.y, @delta.y), gaps.z, @delta.z)
  cube = Cell {
    x: layer_at(@start.x, @delta.x, @side, extent.x, at),
    y: layer_at(@start.y, @delta.y, @side, extent.y, at),
    z: layer_at(@start.z, @delta.z, @side, extent.z, at),
  }

  Contact { ..at, cube }
}

// From inside the map, a segment can't get out of the grid without meeting the shell.
pub proof fn exit_is_in_shell(layout: Frame, from: Point, to: Point, touch: Contact) {
  spec flight = Flight.of(layout, from, to)
  spec exit = flight.exit(layout.extent, touch)

  require layout.contains(from), flight.makes(touch), not layout.is_in_grid(touch.cube)

  claim flight.makes(exit), exit.is_no_later_than(touch)
  claim layout.is_in_grid(exit.cube), not layout.is_in_map(exit.cube)

  spec (start, delta, side, extent) = (flight.start, flight.delta, layout.side, layout.extent)
  spec gaps = flight.gaps_to_shell(extent)
  spec second = until_gap(touch, gaps.x, delta.x)
  spec third = until_gap(second, gaps.y, delta.y)
  spec last = until_gap(third, gaps.z, delta.z)
  unfold flight.exit(extent, touch)
  outside_is_past_shell(start.x, delta.x, side, extent.x, touch.cube.x, touch)
  outside_is_past_shell(start.y, delta.y, side, extent.y, touch.cube.y, touch)
  outside_is_past_shell(start.z, delta.z, side, extent.z, touch.cube.z, touch)
  gap_stays_open(0, 0, touch, gaps.x, delta.x)
  gap_stays_open(gaps.x, delta.x, second, gaps.y, delta.y)
  gap_stays_open(gaps.x, delta.x, third, gaps.z, delta.z)
  gap_stays_open(gaps.y, delta.y, third, gaps.z, delta.z)
  no_later_is_transitive(third, second, touch)
  layer_is_in_grid(start.x, delta.x, side, extent.x, last)
  layer_is_in_grid(start.y, delta.y, side, extent.y, last)
  layer_is_in_grid(start.z, delta.z, side, extent.z, last)
}
