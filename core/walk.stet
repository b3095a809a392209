// Finds the first cube of a pyramid that a segment touches.
//
// The walk goes down from the smallest node that holds the segment, and only enters children that
// hold something and are touched. It takes them in the direction of flight, so the first cube that
// it finds is the first that's met.

import ./brick
import ./pyramid { Pyramid }
import ./segment { Fraction, Segment }
import ./xyz { Region, Xyz }

pub data Hit { cube: Xyz, fraction: Fraction }

pub fn first_hit(blocked: Pyramid, path: Segment) -> Hit? {
  require not path.bounds.is_empty()

  cube = try find(blocked, path)
  var first = Hit { cube, fraction: path.entry_into(cube) }

  // A segment that lies in the plane of a face touches the layers on both sides at once, so the
  // direction of flight doesn't order them. Each layer is then searched by itself.
  low = path.bounds.low
  high = path.bounds.high
  x_layers = layer_count(path.delta.x, low.x, high.x)
  y_layers = layer_count(path.delta.y, low.y, high.y)
  z_layers = layer_count(path.delta.z, low.z, high.z)
  if x_layers * y_layers * z_layers == 1 { return first }

  for z in 0..z_layers {
    for y in 0..y_layers {
      for x in 0..x_layers {
        bounds = Region {
          low: Xyz { x: low.x + x, y: low.y + y, z: low.z + z },
          high: Xyz {
            x: high.x - (x_layers - 1 - x),
            y: high.y - (y_layers - 1 - y),
            z: high.z - (z_layers - 1 - z),
          },
        }

        found = find(blocked, Segment { ..path, bounds }) else continue
        fraction = path.entry_into(found)
        if fraction.is_less_than(first.fraction) { first = Hit { cube: found, fraction } }
      }
    }
  }

  first
}

// Returns what `first_hit` would, given a cube from a search that took the nodes in another order.
// That search has to have ruled out every slab of tiles before the cube's.
pub fn settle(blocked: Pyramid, path: Segment, cube: Xyz) -> Hit? {
  low = path.bounds.low
  high = path.bounds.high
  layers = layer_count(path.delta.x, low.x, high.x) * layer_count(path.delta.y, low.y, high.y)
    * layer_count(path.delta.z, low.z, high.z)
  if layers > 2 { return first_hit(blocked, path) }

  fraction = path.entry_into(cube)
  var first = Hit { cube, fraction }
  if layers == 1 and path.faces_met(cube, fraction) < 2 { return first }

  // A cube that's met sooner is in the same slab, and one that's met at once is a neighbor.
  x = stretch(cube.x, path.delta.x, 17)
  y = stretch(cube.y, path.delta.y, 17)
  z = stretch(cube.z, path.delta.z, high.z - low.z)
  near = Region { low: Xyz { x: x.0, y: y.0, z: z.0 }, high: Xyz { x: x.1, y: y.1, z: z.1 } }
  bounds = path.bounds.within(near)
  if layers == 1 or path.delta.z != 0 or low.z == high.z {
    return first_hit(blocked, Segment { ..path, bounds })
  }

  // This is a level flight between two layers. If they share the cube's brick, so does the answer.
  other = low.z + high.z - cube.z
  var beside = Region { low: Xyz { ..bounds.low, z: other }, high: Xyz { ..bounds.high, z: other } }
  if other >> 2 == cube.z >> 2 { beside = beside.within(brick.region_around(cube)) }
  if find(blocked, Segment { ..path, bounds: beside }) is some(found) {
    entry = path.entry_into(found)
    is_first = if other < cube.z {
      not fraction.is_less_than(entry)
    } else {
      entry.is_less_than(fraction)
    }

    if is_first { first = Hit { cube: found, fraction: entry } }
  }

  is_tied = path.faces_met(first.cube, first.fraction) + Int(first.fraction.part == 0) >= 2
  if is_tied { first_hit(blocked, Segment { ..path, bounds }) } else { first }
}

// Returns the positions along an axis from some way behind one to just ahead of it.
fn stretch(at: Int, delta: Int, behind: Int) -> (Int, Int) {
  if delta < 0 { (at - 1, at + behind) } else { (at - behind, at + 1) }
}

// Returns how many layers across an axis a segment touches along its whole length.
fn layer_count(delta: Int, low: Int, high: Int) -> Int {
  if delta == 0 { high - low + 1 } else { 1 }
}

// Returns a cube that's touched, if any is. It's the first unless the segment is in several layers.
pub fn find(blocked: Pyramid, path: Segment) -> Xyz? {
  level = path.bounds.enclosing_level()
  find_in(blocked, path, level, path.bounds.low.ancestor(level + 1))
}

// Does the same in one node of level 1, without recursion.
pub inline fn find_in_node(blocked: Pyramid, path: Segment, node: Xyz) -> Xyz? {
  id = blocked.id_of(node)
  records = blocked.patch_of(node)
  var bricks = records.held_bricks(id) & path.children_in_bounds(1, node)
  if bricks == 0 { return none }

  bricks &= path.children_on_line(1, node)
  while bricks != 0 {
    bit = brick.first_toward(bricks, path.delta)
    at = brick.child_at(node, bit)
    cubes = records.brick(id, bit) & path.children_in_bounds(0, at) & path.children_on_line(0, at)
    if cubes != 0 {
      return brick.child_at(at, brick.first_toward(cubes, path.delta))
    }

    bricks ^= u64(1) << bit
  }

  none
}

simd fn find_in(blocked: Pyramid, path: Segment, level: Size, node: Xyz) -> Xyz? {
  claim terminates

  var candidates = blocked.word(level, node) & path.children_in_bounds(level, node)
  if candidates == 0 { return none }

  candidates &= path.children_on_line(level, node)
  while candidates != 0 {
    decreases candidates

    bit = brick.first_toward(candidates, path.delta)
    child = brick.child_at(node, bit)
    if level == 0 { return child }

    // allow(deep-input): each call goes down a level, and the largest map has 14.
    if find_in(blocked, path, level - 1, child) is some(cube) { return cube }
    candidates ^= u64(1) << bit
  }

  none
}
