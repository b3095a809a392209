// Finds the first cube of a pyramid that a segment touches.
//
// The walk goes down from the smallest node that holds the segment, and only enters children that
// hold something and are touched. It takes them in the direction of flight, so the first cube that
// it finds is the first that's met.

part proofs/walk

import ./brick { Brick, has }
import ./contact { Contact }
import ./pyramid { Pyramid }
import ./segment { Fraction, Segment }
import ./xyz { Cell, Region, Xyz, is_past }

pub data Hit { cube: Xyz, fraction: Fraction }

// Says whether a segment's bounds have a cube, and the pyramid has all of them.
pub spec fn can_walk(blocked: Pyramid, path: Segment) -> Bool {
  path.is_tight()
    and path.is_in_range()
    and not path.bounds.is_empty()
    and blocked.has_node(path.bounds.high.cell().ancestor(2))
}

// Says whether a search has to stop at a contact, or before it.
pub spec fn is_stop(blocked: Pyramid, path: Segment, touch: Contact) -> Bool {
  path.flight().makes(touch) and path.bounds.has(touch.cube) and blocked.shows(touch.cube)
}

// Says whether a search may report a cube.
pub spec fn is_found(blocked: Pyramid, path: Segment, cube: Cell) -> Bool {
  path.flight().touches(cube) and path.bounds.has(cube) and blocked.blocks(cube)
}

pub spec fn is_stop_in(
  blocked: Pyramid,
  path: Segment,
  level: Int,
  node: Xyz,
  touch: Contact,
) -> Bool {
  is_stop(blocked, path, touch) and touch.cube.ancestor(level + 1) == node.cell()
}

// Says whether a cube comes no later than another, and so does its brick.
pub spec fn leads(cube: Cell, other: Cell, heading: Cell) -> Bool {
  cube.comes_first(other, heading) and cube.parent().comes_first(other.parent(), heading)
}

// Says whether a cube isn't in a later slab of tiles than another, along the leading axis.
pub spec fn is_in_slab_by(cube: Cell, other: Cell, heading: Cell) -> Bool {
  if heading.x.abs() >= heading.y.abs() {
    not is_past(cube.x >> 4, other.x >> 4, heading.x)
  } else {
    not is_past(cube.y >> 4, other.y >> 4, heading.y)
  }
}

pub spec fn is_in_first_slab(blocked: Pyramid, path: Segment, cube: Cell) -> Bool {
  heading = path.delta.cell()
  is_found(blocked, path, cube) and every touch: Contact {
    if is_stop(blocked, path, touch) {
      leads(cube, touch.cube, heading) and is_in_slab_by(cube, touch.cube, heading)
    }
  }
}

pub spec fn Hit.contact(self) -> Contact { @fraction.at(@cube) }

pub spec fn Hit.is_real(self, blocked: Pyramid, path: Segment) -> Bool {
  is_found(blocked, path, @cube.cell())
    and @fraction.is_in_range()
    and @contact() == path.flight().entry(@cube.cell())
}

// Says whether an answer is a blocked cube that's touched, and no stop comes before it.
pub spec fn is_first_hit(blocked: Pyramid, path: Segment, answer: Hit?) -> Bool {
  (if answer is some(hit) { hit.is_real(blocked, path) }) and every touch: Contact {
    if is_stop(blocked, path, touch) {
      answer is some(first) and first.contact().is_no_later_than(touch)
    }
  }
}

pub fn first_hit(blocked: Pyramid, path: Segment) -> Hit? {
  require not path.bounds.is_empty()
  proved require can_walk(blocked, path)
  claim is_first_hit(blocked, path, result)
  claim never panics except ["deep recursion"]

  cube = try find(blocked, path)
  var first = Hit { cube, fraction: path.entry_into(cube) }

  // A segment that lies in the plane of a face touches the layers on both sides at once, so the
  // direction of flight doesn't order them. Each layer is then searched by itself.
  low = path.bounds.low
  high = path.bounds.high
  proof layers_are_two_at_most(path)
  x_layers = layer_count(path.delta.x, low.x, high.x)
  y_layers = layer_count(path.delta.y, low.y, high.y)
  z_layers = layer_count(path.delta.z, low.z, high.z)
  if x_layers * y_layers * z_layers == 1 {
    proof one_layer_is_in_order(blocked, path, cube.cell())
    return first
  }

  for z in 0..z_layers {
    invariant is_first_so_far(blocked, path, first, Cell { x: 0, y: 0, z })

    for y in 0..y_layers {
      invariant is_first_so_far(blocked, path, first, Cell { x: 0, y, z })

      for x in 0..x_layers {
        invariant is_first_so_far(blocked, path, first, Cell { x, y, z })

        bounds = Region {
          low: Xyz { x: low.x + x, y: low.y + y, z: low.z + z },
          high: Xyz {
            x: high.x - (x_layers - 1 - x),
            y: high.y - (y_layers - 1 - y),
            z: high.z - (z_layers - 1 - z),
          },
        }

        layer = Segment { ..path, bounds }
        proof layer_is_exact(path, layer, Cell { x, y, z })
        found = find(blocked, layer) else continue
        hit = Hit { cube: found, fraction: path.entry_into(found) }
        proof {
          one_layer_is_in_order(blocked, layer, found.cell())
          hits_are_ordered(hit, first)
        }

        if hit.fraction.is_less_than(first.fraction) { first = hit }
      }
    }
  }

  first
}

// Returns what `first_hit` would, given a cube from a search that took the nodes in another order.
// That search has to have ruled out every slab of tiles before the cube's.
pub fn settle(blocked: Pyramid, path: Segment, cube: Xyz) -> Hit? {
  proved require can_walk(blocked, path), is_in_first_slab(blocked, path, cube.cell())
  claim if result is some(hit) { hit.is_real(blocked, path) }
  claim if blocked.shows(cube.cell()) { is_first_hit(blocked, path, result) }
  claim never panics except ["deep recursion"]

  low = path.bounds.low
  high = path.bounds.high
  proof layers_are_two_at_most(path)
  layers = layer_count(path.delta.x, low.x, high.x) * layer_count(path.delta.y, low.y, high.y)
    * layer_count(path.delta.z, low.z, high.z)
  if layers > 2 { return first_hit(blocked, path) }

  fraction = path.entry_into(cube)
  var first = Hit { cube, fraction }
  if layers == 1 and path.faces_met(cube, fraction) < 2 {
    proof one_layer_is_in_order(blocked, path, cube.cell())
    return first
  }

  // A cube that's met sooner is in the same slab, and one that's met at once is a neighbor.
  x = stretch(cube.x, path.delta.x, 17)
  y = stretch(cube.y, path.delta.y, 17)
  z = stretch(cube.z, path.delta.z, high.z - low.z)
  near = Region { low: Xyz { x: x.0, y: y.0, z: z.0 }, high: Xyz { x: x.1, y: y.1, z: z.1 } }
  narrow = Segment { ..path, bounds: path.bounds.within(near) }
  proof sooner_stops_are_near(blocked, path, cube.cell(), near, narrow)
  if layers == 2 and path.delta.z == 0 and low.z != high.z {
    first = first_in_two_layers(blocked, path, narrow, first)
    is_tied = path.faces_met(first.cube, first.fraction) + Int(first.fraction.part == 0) >= 2
    if not is_tied { return first }
  }

  found = first_hit(blocked, narrow)
  proof narrow_search_is_enough(blocked, path, cube.cell(), narrow, found)
  found
}

// Holds a hit of a level flight between two layers against the other layer.
inline fn first_in_two_layers(blocked: Pyramid, path: Segment, narrow: Segment, hit: Hit) -> Hit {
  spec own = hit.cube.cell()
  proved require can_walk(blocked, path),
    hit.is_real(blocked, path),
    is_in_first_slab(blocked, path, own)
  proved require has_sooner_stops(blocked, path, own, narrow),
    narrow.bounds.has(own),
    can_walk(blocked, narrow)
  proved require layer_of(path, path.bounds.high.cell()) == Cell { x: 0, y: 0, z: 1 }
  claim is_first_hit(blocked, path, result)
  claim never panics except ["deep recursion"]

  // If the two layers share the cube's brick, so does the answer.
  (cube, near) = (hit.cube, narrow.bounds)
  other = path.bounds.low.z + path.bounds.high.z - cube.z
  var bounds = Region { low: Xyz { ..near.low, z: other }, high: Xyz { ..near.high, z: other } }
  if other >> 2 == cube.z >> 2 { bounds = bounds.within(brick.region_around(cube)) }
  beside = Segment { ..path, bounds }
  proof sooner_stops_are_beside(blocked, path, own, narrow, beside)
  found = find(blocked, beside) else return hit
  rival = Hit { cube: found, fraction: path.entry_into(found) }
  proof {
    one_layer_is_in_order(blocked, beside, found.cell())
    hits_are_ordered(rival, hit)
  }

  is_first = if other < cube.z {
    not hit.fraction.is_less_than(rival.fraction)
  } else {
    rival.fraction.is_less_than(hit.fraction)
  }

  if is_first { rival } else { hit }
}

// Returns the positions along an axis from some way behind one to just ahead of it.
fn stretch(at: Int, delta: Int, behind: Int) -> (Int, Int) {
  if delta < 0 { (at - 1, at + behind) } else { (at - behind, at + 1) }
}

// Returns how many layers across an axis a segment touches along its whole length.
fn layer_count(delta: Int, low: Int, high: Int) -> Int {
  if delta == 0 { high - low + 1 } else { 1 }
}

// Returns a cube that's touched, if any is. It's the first unless the segment is in several layers.
pub fn find(blocked: Pyramid, path: Segment) -> Xyz? {
  proved require can_walk(blocked, path)
  claim if result is some(cube) { is_found(blocked, path, cube.cell()) }
  claim every touch: Contact {
    if is_stop(blocked, path, touch) {
      result is some(cube) and cube.cell().comes_first(touch.cube, path.delta.cell())
    }
  }

  claim never panics except ["deep recursion"]

  level = path.bounds.enclosing_level()
  proof {
    path.top_can_split(level)
    level_is_stored(blocked, path.bounds.high.cell(), level)
  }

  node = path.bounds.low.ancestor(level + 1)
  proof path.bounds.is_in_one_node(level)
  find_in(blocked, path, level, node)
}

// Does the same in one node of level 1, without recursion.
pub inline fn find_in_node(blocked: Pyramid, path: Segment, node: Xyz) -> Xyz? {
  proved require can_walk(blocked, path), blocked.has_node(node.cell()), path.can_split(1)
  claim terminates
  claim never panics
  claim if result is some(cube) {
    is_found(blocked, path, cube.cell()) and cube.cell().ancestor(2) == node.cell()
  }

  claim every touch: Contact {
    if is_stop_in(blocked, path, 1, node, touch) {
      result is some(cube) and leads(cube.cell(), touch.cube, path.delta.cell())
    }
  }

  proof blocked.skies_have_shape()
  id = blocked.id_of(node)
  records = blocked.patch_of(node)
  proof blocked.words_are_in_patch(node.cell(), records)
  held = records.held_bricks(id)
  in_bounds = path.children_in_bounds(1, node)
  var bricks = held & in_bounds
  proof stops_are_held(blocked, path, 1, node, held, in_bounds)
  if bricks == 0 { return none }

  proof {
    brick.bits_after_lowest(bricks)
    brick.bits_of_both(held, in_bounds)
    path.parent_is_spanned(1, brick.child_at(node, bricks.trailing_zeros()).cell())
  }

  on_line = path.children_on_line(1, node)
  proof stops_are_on_line(blocked, path, 1, node, held, in_bounds, on_line)
  proof brick.bits_of_both(bricks, on_line)
  bricks &= on_line
  while bricks != 0 {
    invariant has_stops(blocked, path, 1, node, bricks), is_subset(bricks, in_bounds)
    decreases bricks

    bit = brick.first_toward(bricks, path.delta)
    at = brick.child_at(node, bit)
    proof other_children_are_later(blocked, path, 1, node, bricks, at)
    if first_in_brick(blocked, path, at, records.brick(id, bit)) is some(cube) {
      proof past_ancestors_are_past(cube.cell(), 1, path.delta.cell())
      return cube
    }

    proof brick.bits_of_one(bricks, bit)
    bricks ^= u64(1) << bit
  }

  none
}

inline fn first_in_brick(blocked: Pyramid, path: Segment, at: Xyz, held: Brick) -> Xyz? {
  proved require can_walk(blocked, path),
    held == blocked.word_at(0, at.cell()),
    path.bounds.spans(1, at.cell())
  claim never panics
  claim if result is some(cube) {
    is_found(blocked, path, cube.cell()) and cube.cell().parent() == at.cell()
  }

  claim every touch: Contact {
    if is_stop_in(blocked, path, 0, at, touch) {
      result is some(cube) and cube.cell().comes_first(touch.cube, path.delta.cell())
    }
  }

  proof path.node_is_near(0, at)
  in_bounds = path.children_in_bounds(0, at)
  on_line = path.children_on_line(0, at)
  cubes = held & in_bounds & on_line
  proof stops_are_held(blocked, path, 0, at, held, in_bounds)
  proof stops_are_on_line(blocked, path, 0, at, held, in_bounds, on_line)
  if cubes == 0 { return none }

  cube = brick.child_at(at, brick.first_toward(cubes, path.delta))
  proof other_children_are_later(blocked, path, 0, at, cubes, cube)
  cube
}

simd fn find_in(blocked: Pyramid, path: Segment, level: Size, node: Xyz) -> Xyz? {
  proved require can_walk(blocked, path),
    level < blocked.level_count(),
    path.can_split(level),
    path.bounds.spans(level + 1, node.cell())
  claim terminates
  claim never panics except ["deep recursion"]
  claim if result is some(cube) {
    is_found(blocked, path, cube.cell()) and cube.cell().ancestor(level + 1) == node.cell()
  }

  claim every touch: Contact {
    if is_stop_in(blocked, path, level, node, touch) {
      result is some(cube) and cube.cell().comes_first(touch.cube, path.delta.cell())
    }
  }

  proof {
    path.bounds.high.cell().ancestors_keep_order(blocked.last_cube(), level + 1)
  }

  held = blocked.word(level, node)
  in_bounds = path.children_in_bounds(level, node)
  var candidates = held & in_bounds
  proof stops_are_held(blocked, path, level, node, held, in_bounds)
  if candidates == 0 { return none }

  on_line = path.children_on_line(level, node)
  proof stops_are_on_line(blocked, path, level, node, held, in_bounds, on_line)

  candidates &= on_line
  while candidates != 0 {
    invariant has_stops(blocked, path, level, node, candidates), is_subset(candidates, in_bounds)
    invariant level > 0 or candidates == held & in_bounds & on_line
    decreases candidates

    bit = brick.first_toward(candidates, path.delta)
    child = brick.child_at(node, bit)
    proof other_children_are_later(blocked, path, level, node, candidates, child)
    if level == 0 { return child }

    // allow(deep-input): each call goes down a level, and the largest map has 14.
    if find_in(blocked, path, level - 1, child) is some(cube) {
      proof cube.cell().parent_is_next_ancestor(level)
      proof past_ancestors_are_past(cube.cell(), level, path.delta.cell())
      return cube
    }

    proof brick.bits_of_one(candidates, bit)
    candidates ^= u64(1) << bit
  }

  none
}
