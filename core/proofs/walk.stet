// Why the walk misses no stop, and takes them in order.

part of walk

// Says whether a word has every child of a node that has a stop in it.
spec fn has_stops(blocked: Pyramid, path: Segment, level: Int, node: Xyz, children: Brick) -> Bool {
  every touch: Contact {
    if is_stop_in(blocked, path, level, node, touch) {
      has(children, touch.cube.ancestor(level).place())
    }
  }
}

proof fn stops_are_held(
  blocked: Pyramid,
  path: Segment,
  level: Int,
  node: Xyz,
  held: Brick,
  in_bounds: Brick,
) {
  require 0 <= level <= 30,
    level < blocked.level_count(),
    held == blocked.word_at(level, node.cell())
  require path.is_bounds_mask(level, node, in_bounds)
  claim has_stops(blocked, path, level, node, held & in_bounds)

  brick.bits_of_both(held, in_bounds)
  prove every touch: Contact {
    if is_stop_in(blocked, path, level, node, touch) {
      has(held & in_bounds, touch.cube.ancestor(level).place())
    }
  } by {
    touch.cube.parent_is_next_ancestor(level)
  }
}

proof fn stops_are_on_line(
  blocked: Pyramid,
  path: Segment,
  level: Int,
  node: Xyz,
  held: Brick,
  in_bounds: Brick,
  on_line: Brick,
) {
  require 0 <= level <= 30, path.is_tight(), held == blocked.word_at(level, node.cell())
  require path.is_bounds_mask(level, node, in_bounds), path.is_line_mask(level, node, on_line)
  require has_stops(blocked, path, level, node, held & in_bounds)

  spec children = held & in_bounds & on_line
  claim has_stops(blocked, path, level, node, children)
  claim every cube: Cell {
    if level == 0 and cube.parent() == node.cell() and has(children, cube.place()) {
      is_found(blocked, path, cube)
    }
  }

  brick.bits_of_both(held, in_bounds)
  brick.bits_of_both(held & in_bounds, on_line)
  prove every touch: Contact {
    if is_stop_in(blocked, path, level, node, touch) {
      has(children, touch.cube.ancestor(level).place())
    }
  } by {
    touch.cube.parent_is_next_ancestor(level)
  }

  prove every cube: Cell {
    if level == 0 and cube.parent() == node.cell() and has(children, cube.place()) {
      is_found(blocked, path, cube)
    }
  } by {
    path.flight().entry_is_made(cube)
  }
}

proof fn later_child_is_past(child: Cell, other: Cell, children: Brick, heading: Xyz) {
  require child.parent() == other.parent(), brick.is_first_in(children, child.place(), heading)
  require has(children, other.place())
  claim (child.place() == other.place()) == (child == other),
    child.comes_first(other, heading.cell())

  brick.place_has_coordinates(child)
  brick.place_has_coordinates(other)
}

// Each stop is in the child that's picked first, or else is past every cube of it.
proof fn other_children_are_later(
  blocked: Pyramid,
  path: Segment,
  level: Int,
  node: Xyz,
  children: Brick,
  child: Xyz,
) {
  require 0 <= level <= 30, has_stops(blocked, path, level, node, children)
  require child.cell().parent() == node.cell(),
    brick.is_first_in(children, child.cell().place(), path.delta)
  claim every touch: Contact {
    if is_stop_in(blocked, path, level, node, touch) {
      own = touch.cube.ancestor(level)
      (own.place() == child.cell().place()) == (own == child.cell())
        and child.cell().comes_first(own, path.delta.cell())
    }
  } by {
    touch.cube.parent_is_next_ancestor(level)
    later_child_is_past(child.cell(), touch.cube.ancestor(level), children, path.delta)
  }
}

pub proof fn past_ancestors_are_past(cube: Cell, level: Int, heading: Cell) {
  claim every other: Cell {
    if other.ancestor(level).is_past(cube.ancestor(level), heading) { other.is_past(cube, heading) }
  }
}

// Returns which of the segment's layers a cube is in, across each axis that it doesn't move on.
spec fn layer_of(path: Segment, cube: Cell) -> Cell {
  Cell {
    x: if path.delta.x == 0 { cube.x - path.bounds.low.x } else { 0 },
    y: if path.delta.y == 0 { cube.y - path.bounds.low.y } else { 0 },
    z: if path.delta.z == 0 { cube.z - path.bounds.low.z } else { 0 },
  }
}

spec fn is_one_layer(path: Segment) -> Bool {
  layer_of(path, path.bounds.high.cell()) == Cell { x: 0, y: 0, z: 0 }
}

proof fn one_layer_is_in_order(blocked: Pyramid, path: Segment, cube: Cell) {
  require path.is_tight(), is_one_layer(path), is_found(blocked, path, cube)
  claim every touch: Contact {
    if is_stop(blocked, path, touch) and cube.comes_first(touch.cube, path.delta.cell()) {
      path.flight().entry(cube).is_no_later_than(touch)
    }
  } by {
    path.flight().order_is_in_time(cube, touch)
  }
}

// Says whether no stop in the layers before `next` comes before a hit.
spec fn is_first_so_far(blocked: Pyramid, path: Segment, hit: Hit, next: Cell) -> Bool {
  hit.is_real(blocked, path) and every touch: Contact {
    at = layer_of(path, touch.cube)
    is_done = at.is_before(next)
    if is_stop(blocked, path, touch) and is_done { hit.contact().is_no_later_than(touch) }
  }
}

spec fn is_slice(low: Int, high: Int, delta: Int, i: Int, first: Int, last: Int) -> Bool {
  if delta == 0 {
    first == low + i and last == first and low <= first <= high
  } else {
    i == 0 and first == low and last == high
  }
}

proof fn layer_is_exact(path: Segment, layer: Segment, at: Cell) {
  spec (whole, part) = (path.bounds, layer.bounds)

  require path.is_tight(), layer.flight() == path.flight()
  require is_slice(whole.low.x, whole.high.x, path.delta.x, at.x, part.low.x, part.high.x)
  require is_slice(whole.low.y, whole.high.y, path.delta.y, at.y, part.low.y, part.high.y)
  require is_slice(whole.low.z, whole.high.z, path.delta.z, at.z, part.low.z, part.high.z)

  claim every cube: Cell {
    part.has(cube) == (whole.has(cube) and layer_of(path, cube) == at)
  }

  claim layer.is_tight(), is_one_layer(layer)
}

// Whichever of two hits is kept, it's no later than anything that the other one is.
proof fn hits_are_ordered(a: Hit, b: Hit) {
  require a.fraction.whole > 0, b.fraction.whole > 0

  spec (early, late) = (a.fraction.part * b.fraction.whole, b.fraction.part * a.fraction.whole)
  claim if early <= late { is_ahead_of(a.contact(), b.contact()) }
  claim if late <= early { is_ahead_of(b.contact(), a.contact()) }
}

spec fn is_ahead_of(a: Contact, b: Contact) -> Bool {
  every touch: Contact {
    if touch.whole > 0 and b.is_no_later_than(touch) { a.is_no_later_than(touch) }
  }
}

// Says whether every stop that's met before a cube is in a narrower search.
spec fn has_sooner_stops(blocked: Pyramid, path: Segment, cube: Cell, narrow: Segment) -> Bool {
  narrow.flight() == path.flight()
    and (every other: Cell {
      if narrow.bounds.has(other) { path.bounds.has(other) }
    })
    and every touch: Contact {
      if is_stop(blocked, path, touch) {
        path.flight().entry(cube).is_no_later_than(touch) or narrow.bounds.has(touch.cube)
      }
    }
}

spec fn is_stretch(first: Int, last: Int, at: Int, delta: Int, behind: Int) -> Bool {
  if delta < 0 {
    first == at - 1 and last == at + behind
  } else {
    first == at - behind and last == at + 1
  }
}

proof fn sooner_stops_are_near(
  blocked: Pyramid,
  path: Segment,
  cube: Cell,
  near: Region,
  narrow: Segment,
) {
  require path.is_tight(), is_in_first_slab(blocked, path, cube), narrow.flight() == path.flight()
  require narrow.bounds == path.bounds.within(near)
  require is_stretch(near.low.x, near.high.x, cube.x, path.delta.x, 17)
  require is_stretch(near.low.y, near.high.y, cube.y, path.delta.y, 17)
  require is_stretch(
    near.low.z,
    near.high.z,
    cube.z,
    path.delta.z,
    path.bounds.high.z - path.bounds.low.z,
  )
  claim has_sooner_stops(blocked, path, cube, narrow), narrow.bounds.has(cube), narrow.is_tight()

  prove every touch: Contact {
    if is_stop(blocked, path, touch) {
      path.flight().entry(cube).is_no_later_than(touch) or near.has(touch.cube)
    }
  } by {
    path.flight().order_is_in_time(cube, touch)
    path.flight().contacts_are_close(path.flight().entry(cube), touch)
  }
}

proof fn narrow_search_is_enough(
  blocked: Pyramid,
  path: Segment,
  cube: Cell,
  narrow: Segment,
  answer: Hit?,
) {
  require is_found(blocked, path, cube), has_sooner_stops(blocked, path, cube, narrow)
  require narrow.bounds.has(cube), is_first_hit(blocked, narrow, answer)
  claim if answer is some(hit) { hit.is_real(blocked, path) }
  claim if blocked.shows(cube) { is_first_hit(blocked, path, answer) }

  spec entry = path.flight().entry(cube)
  if blocked.shows(cube) {
    if answer is some(hit) {
      prove every touch: Contact {
        if is_stop(blocked, path, touch) { hit.contact().is_no_later_than(touch) }
      } by {
        contact.no_later_is_transitive(hit.contact(), entry, touch)
      }
    }
  }
}

// In a level flight between two layers, a stop that's met sooner is in the other layer. If that's
// in the same bricks, it's in the cube's own.
proof fn sooner_stops_are_beside(
  blocked: Pyramid,
  path: Segment,
  cube: Cell,
  narrow: Segment,
  beside: Segment,
) {
  spec (low, high) = (path.bounds.low, path.bounds.high)
  spec other = low.z + high.z - cube.z

  require path.is_tight(),
    is_in_first_slab(blocked, path, cube),
    has_sooner_stops(blocked, path, cube, narrow)
  require layer_of(path, high.cell()) == Cell { x: 0, y: 0, z: 1 }, beside.flight() == path.flight()
  require every at: Cell {
    beside.bounds.has(at)
      == (at.z == other
        and narrow.bounds.has(Cell { ..at, z: cube.z })
        and (other >> 2 != cube.z >> 2 or at.parent() == cube.parent()))
  }

  require narrow.bounds.has(cube)

  claim has_sooner_stops(blocked, path, cube, beside), beside.is_tight()

  prove every touch: Contact {
    if is_stop(blocked, path, touch) {
      path.flight().entry(cube).is_no_later_than(touch) or beside.bounds.has(touch.cube)
    }
  } by {
    path.flight().order_is_in_time(cube, touch)
  }
}

spec fn is_subset(children: Brick, others: Brick) -> Bool {
  every bit in 0..64 {
    if has(children, bit) { has(others, bit) }
  }
}

proof fn level_is_stored(blocked: Pyramid, high: Cell, level: Int) {
  require blocked.has_node(high.ancestor(2)),
    0 <= level <= 14,
    level == 0 or 1 << (2 * level) <= max(high.x, max(high.y, high.z))
  claim level < blocked.level_count()
}

proof fn layers_are_two_at_most(path: Segment) {
  require path.is_tight(), not path.bounds.is_empty()

  spec last = layer_of(path, path.bounds.high.cell())
  claim last.is_in(Cell { x: 2, y: 2, z: 2 })

  prove path.flight().reaches(path.bounds.low.cell()),
    path.flight().reaches(path.bounds.high.cell())
}
