// From the grid's cubes to all of space.

part of airspace

// Says whether a table has just the nodes that it takes to hold a map and its shell.
spec fn covers(table: volume.Table, layout: Frame) -> Bool {
  extent = layout.extent
  table.origin == xyz.zero
    and table.size.cell()
      == Cell { x: (extent.x + 17) / 16, y: (extent.y + 17) / 16, z: (extent.z + 17) / 16 }
}

spec fn Airspace.start_of(self, from: Point) -> Cell {
  side = @frame.side
  Cell {
    x: from.x.floor_div(side) + 1,
    y: from.y.floor_div(side) + 1,
    z: from.z.floor_div(side) + 1,
  }
}

// Returns a contact in the grid that's no later than this one.
spec fn Airspace.in_grid(self, flight: Flight, touch: Contact) -> Contact {
  if @frame.is_in_grid(touch.cube) { touch } else { flight.exit(@frame.extent, touch) }
}

proof fn Airspace.hazards_come_first(self, from: Point, to: Point) {
  spec flight = Flight.of(@frame, from, to)
  spec start = @start_of(from)
  claim @frame.contains(from) == @frame.is_in_map(start)
  claim flight.entry(start) == Contact { cube: start, part: 0, whole: 1 }, flight.touches(start)
  claim every touch: Contact {
    if flight.makes(touch) { flight.entry(start).is_no_later_than(touch) }
  }

  claim every touch: Contact {
    if @is_sound() and @frame.contains(from) and @obstructs(from, to, touch) {
      sooner = @in_grid(flight, touch)
      sweep.is_hazard(@blocked, @frame, flight, sooner) and sooner.is_no_later_than(touch)
    }
  } by {
    if not @frame.is_in_grid(touch.cube) { contact.exit_is_in_shell(@frame, from, to, touch) }
  }

  flight.start_is_touched(start)
}

proof fn Airspace.first_hazard_is_first(self, from: Point, to: Point, first: Contact) {
  spec flight = Flight.of(@frame, from, to)

  require first.whole > 0, @frame.contains(from)
  require every touch: Contact {
    if @is_sound() and sweep.is_hazard(@blocked, @frame, flight, touch) {
      first.is_no_later_than(touch)
    }
  }

  claim every touch: Contact {
    if @is_sound() and @obstructs(from, to, touch) { first.is_no_later_than(touch) }
  } by {
    @hazards_come_first(from, to)
    contact.no_later_is_transitive(first, @in_grid(flight, touch), touch)
  }
}
