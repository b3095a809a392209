// From the grid's cubes to all of space.

part of airspace

// Says whether a table has just the nodes that it takes to hold a map and its shell.
spec fn covers(table: volume.Table, layout: Frame) -> Bool {
  extent = layout.extent
  table.origin == xyz.zero
    and table.size.cell()
      == Cell { x: (extent.x + 17) / 16, y: (extent.y + 17) / 16, z: (extent.z + 17) / 16 }
}

spec fn Airspace.start_of(self, from: Point) -> Cell {
  side = @frame.side
  Cell {
    x: from.x.floor_div(side) + 1,
    y: from.y.floor_div(side) + 1,
    z: from.z.floor_div(side) + 1,
  }
}

// Returns a contact in the grid that's no later than this one.
spec fn Airspace.in_grid(self, flight: Flight, touch: Contact) -> Contact {
  if @frame.is_in_grid(touch.cube) { touch } else { flight.exit(@frame.extent, touch) }
}

proof fn Airspace.hazards_come_first(self, from: Point, to: Point) {
  spec flight = Flight.of(@frame, from, to)
  spec start = @start_of(from)
  claim @frame.contains(from) == @frame.is_in_map(start)
  claim flight.entry(start) == Contact { cube: start, part: 0, whole: 1 }, flight.touches(start)
  claim every touch: Contact {
    if flight.makes(touch) { flight.entry(start).is_no_later_than(touch) }
  }

  claim every touch: Contact {
    if @frame.contains(from) and @obstructs(from, to, touch) {
      sooner = @in_grid(flight, touch)
      sweep.is_hazard(@blocked, @frame, flight, sooner) and sooner.is_no_later_than(touch)
    }
  } by {
    if not @frame.is_in_grid(touch.cube) { contact.exit_is_in_shell(@frame, from, to, touch) }
  }
}

proof fn Airspace.first_hazard_is_first(self, from: Point, to: Point, first: Contact) {
  spec flight = Flight.of(@frame, from, to)

  require first.whole > 0, @frame.contains(from)
  require every touch: Contact {
    if sweep.is_hazard(@blocked, @frame, flight, touch) { first.is_no_later_than(touch) }
  }

  claim every touch: Contact {
    if @obstructs(from, to, touch) { first.is_no_later_than(touch) }
  } by {
    @hazards_come_first(from, to)
    contact.no_later_is_transitive(first, @in_grid(flight, touch), touch)
  }
}

spec fn Survey.is_grown_at(self, blocked: Pyramid, margin: Margin, at: Cell) -> Bool {
  (is_known, is_unknown) = (@has_near(at, margin, :obstacle), @has_near(at, margin, :unsurveyed))
  if not @frame.is_in_map(at) { return blocked.blocks(at) }
  blocked.blocks(at) == (is_known or is_unknown)
    and blocked.is_unknown(at) == (is_unknown and not is_known)
}

// All of space outside the map is unsurveyed, but the set only has as much of it as its nodes hold.
// That's enough, since the shell is nearer.
proof fn Survey.sets_have_causes(self, at: Cell, margin: Margin, reach: Xyz) {
  require @occupied.table().has(at.ancestor(2)),
    reach.cell() == Cell { x: margin.x, y: margin.y, z: margin.z }

  spec (is_known, is_unknown) =
    (growth.is_near(@occupied, at, reach), growth.is_near(@unsurveyed, at, reach))
  claim is_known == @has_near(at, margin, :obstacle)
  claim if @frame.is_in_map(at) and not is_known {
    is_unknown == @has_near(at, margin, :unsurveyed)
  }

  claim @frame.is_in_map(at) or is_unknown

  prove every other: Cell {
    @occupied.holds(other) == volume.holds(@occupied, other, :z)
      and @unsurveyed.holds(other) == volume.holds(@unsurveyed, other, :z)
  }

  prove every other: Cell {
    if @frame.is_in_map(at) and @cause_at(other) == :unsurveyed and at.is_within(reach, other) {
      is_unknown
    }
  } by {
    spec extent = @frame.extent
    spec nearer = Cell {
      x: other.x.clamp(0, extent.x + 1),
      y: other.y.clamp(0, extent.y + 1),
      z: other.z.clamp(0, extent.z + 1),
    }

    prove @unsurveyed.holds(nearer),
      volume.holds(@unsurveyed, nearer, :z),
      at.is_within(reach, nearer)
  }
}

proof fn distances_agree(from: Point, spot: Point) {
  claim landing.distance_between(from, spot) == ground_distance(from, spot)
}

proof fn Airspace.landings_are_descents(self, from: Point, down_to: Coordinate, reach: Int) {
  spec way_down = landing.Descent { layout: @frame, from, down_to, reach }
  claim every spot: Point {
    @is_landing(from, down_to, reach, spot)
      == (way_down.may_end_at(spot)
        and shafts.is_clear_between(@blocked, @frame, from.z, down_to, way_down.column_of(spot)))
  } by {
    distances_agree(from, spot)
  }

  claim every spot: Point {
    every other: Point {
      is_better(from, spot, other) == landing.is_nearer(from, spot, other)
    }
  }
}
