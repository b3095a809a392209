// Why the sweep misses no hazard, and takes them a slab at a time.

part of sweep

// Says whether a finding is right about a cube that's a hazard.
spec fn Finding.allows_for(self, hazard: Cell, heading: Cell) -> Bool {
  match self {
    :clear => false
    :touches(cube) =>
      leads(cube.cell(), hazard, heading) and is_in_slab_by(cube.cell(), hazard, heading)
    :unsuited => true
  }
}

proof fn stops_are_hazards(blocked: Pyramid, layout: Frame, path: Segment) {
  require path.is_tight()
  require every cube: Cell {
    path.bounds.has(cube) == (layout.is_in_grid(cube) and path.flight().reaches(cube))
  }

  claim every touch: Contact {
    is_stop(blocked, path, touch) == is_hazard(blocked, layout, path.flight(), touch)
  } by {
    if path.flight().makes(touch) { path.flight().contact_is_reached(touch) }
  }
}

spec fn is_on_course(
  blocked: Pyramid,
  layout: Frame,
  flight: Flight,
  way: Course,
  touch: Contact,
) -> Bool {
  is_hazard(blocked, layout, flight, touch) and way.covers(touch.cube)
}

spec fn is_clear_before(
  blocked: Pyramid,
  layout: Frame,
  flight: Flight,
  way: Course,
  slab: Int,
) -> Bool {
  every touch: Contact {
    if is_on_course(blocked, layout, flight, way, touch) { way.along(touch.cube) >> 4 >= slab }
  }
}

spec fn is_first_on_course(
  blocked: Pyramid,
  layout: Frame,
  flight: Flight,
  way: Course,
  cube: Cell,
) -> Bool {
  is_blocking(blocked, layout, flight, cube) and every touch: Contact {
    if is_on_course(blocked, layout, flight, way, touch) {
      leads(cube, touch.cube, flight.delta) and is_in_slab_by(cube, touch.cube, flight.delta)
    }
  }
}

// Says whether a mask has each of sixteen slabs of blocks that has a hazard in it.
spec fn has_hazards(
  blocked: Pyramid,
  layout: Frame,
  flight: Flight,
  way: Course,
  first: Int,
  blocks: u32,
) -> Bool {
  every touch: Contact {
    lane = (way.along(touch.cube) >> 6) - first
    if is_on_course(blocked, layout, flight, way, touch) and lane < 16 { has_bit(blocks, lane) }
  }
}

// Says the same of the lanes of eight slabs of tiles.
spec fn is_in_lanes(
  blocked: Pyramid,
  layout: Frame,
  flight: Flight,
  way: Course,
  first: Int,
  lanes: u32,
) -> Bool {
  every touch: Contact {
    lane = way.rank(touch.cube) - 2 * first
    if is_on_course(blocked, layout, flight, way, touch) and lane < 16 { has_bit(lanes, lane) }
  }
}

proof fn lane_has_first(
  blocked: Pyramid,
  layout: Frame,
  path: Segment,
  way: Course,
  tiles: Tiles,
  first: Int,
  lane: Int,
  cube: Cell,
) {
  spec flight = path.flight()

  require way.lists(tiles, blocked.sky, first),
    way.follows(flight.delta),
    first >= 0,
    0 <= lane < 16,
    has_bit(tiles.in_doubt, lane)
  require is_blocking(blocked, layout, flight, cube),
    cube.ancestor(2) == way.node_at(tiles, lane, cube.z >> 4)
  require every touch: Contact {
    if is_on_course(blocked, layout, flight, way, touch) {
      way.rank(touch.cube) >= 2 * first + lane
        and if way.is_listed(tiles, lane, touch.cube) { leads(cube, touch.cube, flight.delta) }
    }
  }

  claim is_first_on_course(blocked, layout, flight, way, cube)

  prove every touch: Contact {
    if is_on_course(blocked, layout, flight, way, touch) {
      leads(cube, touch.cube, flight.delta) and is_in_slab_by(cube, touch.cube, flight.delta)
    }
  } by {
    if way.rank(touch.cube) > 2 * first + lane {
      way.later_lanes_are_past(tiles, blocked.sky, first, lane, touch.cube, flight.delta)
    } else {
      prove way.is_listed(tiles, lane, touch.cube)
    }
  }
}

// Says whether the pyramid has the nodes of a lane.
spec fn is_stored(blocked: Pyramid, way: Course, tiles: Tiles, lane: Int) -> Bool {
  0 <= lane < 16
    and tiles.bottoms[lane] >= 0
    and blocked.has_node(way.node_at(tiles, lane, tiles.tops[lane]))
}
