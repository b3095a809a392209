// From the grid's cubes to all of space.

part of airspace

// Says whether a table has just the nodes that it takes to hold a map and its shell.
spec fn covers(table: volume.Table, layout: Frame) -> Bool {
  table.origin == xyz.zero and table.size == layout.node_counts()
}

spec fn Airspace.start_of(self, from: Point) -> Cell {
  side = @frame.side
  Cell {
    x: from.x.floor_div(side) + 1,
    y: from.y.floor_div(side) + 1,
    z: from.z.floor_div(side) + 1,
  }
}

// Returns a contact in the grid that's no later than this one.
spec fn Airspace.in_grid(self, flight: Flight, touch: Contact) -> Contact {
  if @frame.is_in_grid(touch.cube) { touch } else { flight.exit(@frame.extent, touch) }
}

proof fn Airspace.hazards_come_first(self, from: Point, to: Point) {
  spec flight = Flight.of(@frame, from, to)
  spec start = @start_of(from)
  claim @frame.contains(from) == @frame.is_in_map(start)
  claim flight.entry(start) == Contact { cube: start, part: 0, whole: 1 }, flight.touches(start)
  claim every touch: Contact {
    if flight.makes(touch) { flight.entry(start).is_no_later_than(touch) }
  }

  claim every touch: Contact {
    if @frame.contains(from) and @obstructs(from, to, touch) {
      sooner = @in_grid(flight, touch)
      sweep.is_hazard(@blocked, @frame, flight, sooner) and sooner.is_no_later_than(touch)
    }
  } by {
    if not @frame.is_in_grid(touch.cube) { contact.exit_is_in_shell(@frame, from, to, touch) }
  }
}

proof fn Airspace.first_hazard_is_first(self, from: Point, to: Point, first: Contact) {
  spec flight = Flight.of(@frame, from, to)

  require first.whole > 0, @frame.contains(from)
  require every touch: Contact {
    if sweep.is_hazard(@blocked, @frame, flight, touch) { first.is_no_later_than(touch) }
  }

  claim every touch: Contact {
    if @obstructs(from, to, touch) { first.is_no_later_than(touch) }
  } by {
    @hazards_come_first(from, to)
    contact.no_later_is_transitive(first, @in_grid(flight, touch), touch)
  }
}

spec fn Survey.is_grown_at(self, blocked: Pyramid, margin: Margin, at: Cell) -> Bool {
  (is_known, is_unknown) = (@has_near(at, margin, :obstacle), @has_near(at, margin, :unsurveyed))
  if not @frame.is_in_map(at) { return blocked.blocks(at) }
  blocked.blocks(at) == (is_known or is_unknown)
    and blocked.is_unknown(at) == (is_unknown and not is_known)
}

// All of space outside the map is unsurveyed, but the set only has as much of it as its nodes hold.
// That's enough, since the shell is nearer.
proof fn Survey.sets_have_causes(self, at: Cell, margin: Margin, reach: Xyz) {
  require @solids.occupied.table().has(at.ancestor(2)),
    reach.cell() == Cell { x: margin.x, y: margin.y, z: margin.z }

  spec (is_known, is_unknown) =
    (growth.is_near(@solids.occupied, at, reach), growth.is_near(@unsurveyed, at, reach))
  claim is_known == @has_near(at, margin, :obstacle)
  claim if @frame.is_in_map(at) and not is_known {
    is_unknown == @has_near(at, margin, :unsurveyed)
  }

  claim @frame.is_in_map(at) or is_unknown

  prove every other: Cell {
    @solids.occupied.holds(other) == volume.holds(@solids.occupied, other, :z)
      and @unsurveyed.holds(other) == volume.holds(@unsurveyed, other, :z)
  }

  prove every other: Cell {
    if @frame.is_in_map(at) and @cause_at(other) == :unsurveyed and at.is_within(reach, other) {
      is_unknown
    }
  } by {
    spec extent = @frame.extent
    spec nearer = Cell {
      x: other.x.clamp(0, extent.x + 1),
      y: other.y.clamp(0, extent.y + 1),
      z: other.z.clamp(0, extent.z + 1),
    }

    prove @unsurveyed.holds(nearer),
      volume.holds(@unsurveyed, nearer, :z),
      at.is_within(reach, nearer)
  }
}

proof fn distances_agree(from: Point, spot: Point) {
  claim landing.distance_between(from, spot) == ground_distance(from, spot)
}

proof fn Airspace.landings_fit_query(self, from: Point, down_to: Coordinate, reach: Int) {
  spec query = landing.Query { layout: @frame, from, height: down_to, reach }
  claim every spot: Point {
    @is_landing(from, down_to, reach, spot)
      == (query.admits(spot)
        and shafts.is_clear_between(@blocked, @frame, from.z, down_to, query.column_of(spot)))
  } by {
    distances_agree(from, spot)
  }

  claim every spot: Point {
    every other: Point {
      is_better(from, spot, other) == landing.is_nearer(from, spot, other)
    }
  }
}

proof fn touched_are_a_range(n: Int, side: Int, position: Int) {
  require side > 0
  claim ((position - 1) * side <= n <= position * side)
    == (n.ceil_div(side) <= position <= n.floor_div(side) + 1)
  claim (position * side > n) == (position > n.floor_div(side))
  claim n.ceil_div(side) <= n.floor_div(side) + 1
}

spec fn Airspace.feet_of(self, from: Point) -> descent.Pad {
  descent.pad_under(@found, Xyz { x: 0, y: 0, z: @margin.z }, from)
}

proof fn Airspace.pad_is_a_box(self, from: Point) {
  spec (pad, feet) = (descent.pad_under(@found, @margin, from), @feet_of(from))
  claim every column: Column { @is_own(from, column) == feet.has(column) }
  claim every column: Column { @is_in_pad(from, column) == pad.has(column) }

  prove every column: Column { @is_own(from, column) == feet.has(column) } by {
    touched_are_a_range(from.x, @frame.side, column.x)
    touched_are_a_range(from.y, @frame.side, column.y)
  }

  prove every column: Column {
    if pad.has(column) { @is_in_pad(from, column) }
  } by {
    spec own = Column {
      x: column.x.clamp(feet.first.x, feet.last.x),
      y: column.y.clamp(feet.first.y, feet.last.y),
    }

    prove @is_own(from, own)
  }
}

proof fn Airspace.pads_agree(self, from: Point, step: Int) {
  spec pad = descent.pad_under(@found, @margin, from)
  claim @refusal(from, step) == pad.refusal(@start_of(from).z, step)

  @pad_is_a_box(from)
  prove every column: Column {
    (@surface_of(from, column).z * @frame.side > from.z)
      == (@surface_of(from, column).z >= @start_of(from).z)
  } by {
    touched_are_a_range(from.z, @frame.side, @surface_of(from, column).z)
  }

  prove @pad_finds(from, :obstacle) == pad.finds(:obstacle),
    @pad_finds(from, :unsurveyed) == pad.finds(:unsurveyed)
}

proof fn Airspace.highest_is_rest(self, from: Point, spot: Point) {
  spec (feet, surface) = (@feet_of(from), spot.z / @frame.side)

  require spot.x == from.x, spot.y == from.y, spot.z == surface * @frame.side
  require feet.reaches(surface), feet.is_under(surface + 1)

  claim @rests_at(from, spot)

  @pad_is_a_box(from)
}

proof fn Airspace.allowed_is_safe(self, from: Point, step: Int, spot: Point) {
  require @refusal(from, step) is none, @rests_at(from, spot)
  claim spot.z <= from.z, @is_on_ground(spot), @keeps_margin(from, spot)

  @pad_is_a_box(from)
  prove every column: Column {
    if @is_in_pad(from, column) { @found.kind_at(@surface_of(from, column)) == :ground }
  }

  prove every own: Column {
    if @is_own(from, own) and @surface_of(from, own).z * @frame.side == spot.z {
      spot.z <= from.z and @is_on_ground(spot)
    }
  }

  prove every passed: Cell {
    if @frame.touches_box(passed, from, spot) {
      @is_own(from, Column { x: passed.x, y: passed.y }) and passed.z <= @start_of(from).z
    }
  } by {
    touched_are_a_range(from.z, @frame.side, passed.z - 1)
  }
}

proof fn middle_touches_one(n: Int, side: Int) {
  require side >= 2, n.floor_mod(side) == side / 2
  claim n.ceil_div(side) == n.floor_div(side) + 1
}

proof fn Airspace.middle_has_one_column(self, start: Point, step: Int) {
  spec (side, at) = (@frame.side, @start_of(start))

  require start.x.floor_mod(side) == side / 2, start.y.floor_mod(side) == side / 2

  spec column = Column { x: at.x, y: at.y }
  spec pad = pads.pad_around(@found, @margin, column, at.z + @margin.z)
  claim @refusal(start, step) == pad.refusal(at.z, step)
  claim every spot: Point {
    @rests_at(start, spot)
      == (spot.x == start.x and spot.y == start.y and spot.z == @surface_of(start, column).z * side)
  }

  claim if @refusal(start, step) is none {
    @frame.contains(start) and @found.kind_at(@surface_of(start, column)) == :ground
  }

  middle_touches_one(start.x, side)
  middle_touches_one(start.y, side)
  @pads_agree(start, step)
  @pad_is_a_box(start)
  prove @is_own(start, column), pad.has(column)
  prove if @refusal(start, step) is none {
    @found.kind_at(@surface_of(start, column)) == :ground and @frame.is_in_map(at)
  } by {
    prove not pad.finds(:obstacle), not pad.finds(:unsurveyed), pad.is_under(at.z)
    unfold @found.kind_at(column.at(at.z + @margin.z))
  }
}

// Says whether the search may stop over a point, as the pads and the search put it.
spec fn Airspace.is_start(self, from: Point, step: Int, reach: Int, start: Point) -> Bool {
  query = landing.Query { layout: @frame, from, height: from.z, reach }
  layer = @start_of(from).z
  query.admits(start)
    and pads.pad_around(@found, @margin, query.column_of(start), layer + @margin.z)
        .refusal(layer, step)
      is none
}

proof fn Airspace.start_has_touchdown(
  self,
  from: Point,
  step: Int,
  reach: Int,
  start: Point,
  spot: Point?,
) {
  require @is_start(from, step, reach, start),
    descent.is_touchdown_under(@found, Size(@margin.z), start, spot)
  claim spot is some(found)
    and @is_touchdown(from, step, reach, found)
    and found.x == start.x
    and found.y == start.y

  unfold landing.Query { layout: @frame, from, height: from.z, reach }.admits(start)
  distances_agree(from, start)
  @middle_has_one_column(start, step)
  prove spot is some(found) and Point { ..found, z: from.z } == start and @rests_at(start, found)
}

proof fn Airspace.touchdown_has_start(self, from: Point, step: Int, reach: Int, spot: Point) {
  require @is_touchdown(from, step, reach, spot)

  spec start = Point { ..spot, z: from.z }
  claim @is_start(from, step, reach, start)
  claim every other: Point? {
    if descent.is_touchdown_under(@found, Size(@margin.z), start, other) { other == spot }
  }

  distances_agree(from, start)
  @middle_has_one_column(start, step)
}

proof fn Airspace.touchdowns_are_pads(self, from: Point, step: Int, reach: Int) {
  claim every spot: Point {
    if @is_touchdown(from, step, reach, spot) {
      start = Point { ..spot, z: from.z }
      @is_start(from, step, reach, start)
        and descent.touchdown_under(@found, Size(@margin.z), start) == spot
    }
  } by {
    @touchdown_has_start(from, step, reach, spot)
  }

  claim every spot: Point {
    every other: Point {
      is_better(from, spot, other)
        == landing.is_nearer(from, Point { ..spot, z: from.z }, Point { ..other, z: from.z })
    }
  }
}
