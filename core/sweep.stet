// Finds a blocked cube that a segment touches, without reading the nodes that it's plainly above.
//
// A long segment is first held against the coarse skyline, and then against the tiles where that
// leaves a doubt. Where it isn't in a tile's open sky, the nodes there are walked exactly.

part proofs/sweep

import ./brick
import ./contact { Contact, Flight }
import ./course { Course, Tiles }
import ./frame { Frame, Point }
import ./pyramid { Pyramid }
import ./segment { Segment }
import ./walk { Hit, is_in_slab_by, is_stop, leads }
import ./xyz { Cell, Xyz }

// If a cube is touched, it's a first one unless the segment is in several layers. A segment that
// isn't suited to the skyline has to be walked from the top of the pyramid.
type Finding = clear | touches(Xyz) | unsuited

// Says whether a segment touches a cube of the grid that's blocked, and that no shortcut hides.
pub spec fn is_hazard(blocked: Pyramid, layout: Frame, flight: Flight, touch: Contact) -> Bool {
  flight.makes(touch) and layout.is_in_grid(touch.cube) and blocked.shows(touch.cube)
}

pub spec fn is_blocking(blocked: Pyramid, layout: Frame, flight: Flight, cube: Cell) -> Bool {
  flight.touches(cube) and layout.is_in_grid(cube) and blocked.blocks(cube)
}

// Returns the first blocked cube that a segment from inside the map touches.
pub inline fn first_hit(blocked: Pyramid, layout: Frame, from: Point, to: Point) -> Hit? {
  spec flight = Flight.of(layout, from, to)
  proved require blocked.suits(layout), layout.contains(from)
  claim never panics except ["deep recursion"]
  claim if result is some(hit) {
    is_blocking(blocked, layout, flight, hit.cube.cell())
      and hit.contact() == flight.entry(hit.cube.cell())
  }

  claim every touch: Contact {
    if blocked.is_sound(layout) and is_hazard(blocked, layout, flight, touch) {
      result is some(hit) and hit.contact().is_no_later_than(touch)
    }
  }

  found = find(blocked, layout, from, to)
  if found is :clear { return none }

  path = Segment(layout, from, to)
  proof stops_are_hazards(blocked, layout, path)
  if found is :touches(cube) {
    walk.settle(blocked, path, cube)
  } else {
    walk.first_hit(blocked, path)
  }
}

// Says whether a segment from inside the map touches no blocked cube.
pub inline fn is_clear(blocked: Pyramid, layout: Frame, from: Point, to: Point) -> Bool {
  spec flight = Flight.of(layout, from, to)
  proved require blocked.suits(layout), layout.contains(from)
  claim never panics except ["deep recursion"]
  claim result or any cube: Cell { is_blocking(blocked, layout, flight, cube) }
  claim every touch: Contact {
    if is_hazard(blocked, layout, flight, touch) { not result }
  }

  match find(blocked, layout, from, to) {
    :clear => true
    :touches(_) => false
    :unsuited => {
      path = Segment(layout, from, to)
      proof stops_are_hazards(blocked, layout, path)
      walk.find(blocked, path) is none
    }
  }
}

simd fn find(blocked: Pyramid, layout: Frame, from: Point, to: Point) -> Finding {
  spec flight = Flight.of(layout, from, to)
  proved require blocked.suits(layout), layout.contains(from)
  claim never panics
  claim if result is :touches(cube) { is_blocking(blocked, layout, flight, cube.cell()) }
  claim every touch: Contact {
    if is_hazard(blocked, layout, flight, touch) { result.allows_for(touch.cube, flight.delta) }
  }

  gauge = blocked.gauge else return :unsuited
  if not layout.holds(to) { return :unsuited }

  way = Course(gauge, layout, from, to)
  prove every touch: Contact {
    if flight.makes(touch) { way.covers(touch.cube) }
  } by {
    course.course_covers(gauge, layout, from, to, touch)
  }

  proof {
    course.course_stays_over(gauge, layout, from, to)
    blocked.skies_have_shape()
  }

  var next = way.first >> 4
  if (way.last >> 4) - next < 8 { return find_in_tiles(blocked, layout, from, to, way, next) }

  for first in way.first >> 6..=way.last >> 6 by 16 {
    invariant is_clear_before(blocked, layout, flight, way, max(next, 4 * first)),
      way.first >> 4 <= next <= 3000

    var blocks = way.doubtful_blocks(blocked.coarse_sky, first)
    while blocks != 0 {
      invariant is_clear_before(blocked, layout, flight, way, max(next, 4 * first)),
        way.first >> 4 <= next <= 3000
      invariant has_hazards(blocked, layout, flight, way, first, blocks), blocks < 1 << 16
      decreases blocks

      proof brick.bits_after_lowest(blocks)
      block = first + blocks.trailing_zeros()
      blocks &= blocks - 1

      // The tiles are taken eight slabs at a time, which may have covered this block already.
      if next >= 4 * block + 4 { continue }
      next = max(next, 4 * block)
      found = find_in_tiles(blocked, layout, from, to, way, next)
      if found is not :clear { return found }
      next += 8
    }
  }

  :clear
}

// Searches eight slabs of tiles from `first` on, or as many as the course has left.
simd fn find_in_tiles(
  blocked: Pyramid,
  layout: Frame,
  from: Point,
  to: Point,
  way: Course,
  first: Int,
) -> Finding {
  spec flight = Flight.of(layout, from, to)
  proved require way.follows(flight.delta), is_clear_before(blocked, layout, flight, way, first)
  proved require blocked.suits(layout),
    layout.contains(from),
    layout.side <= frame.max_coordinate / 3
  proved require way.stays_over(blocked.size.x, blocked.size.y, 4),
    way.top_layer >> 4 < blocked.size.z,
    way.first >> 4 <= first <= 3000
  claim never panics
  claim if result is :clear { is_clear_before(blocked, layout, flight, way, first + 8) }
  claim if result is :touches(cube) {
    is_first_on_course(blocked, layout, flight, way, cube.cell())
  }

  proof blocked.skies_have_shape()
  tiles = way.tiles(blocked.sky, first) else return :unsuited
  prove every lane in 0..64 {
    if has_bit(tiles.in_doubt, lane) { is_stored(blocked, way, tiles, lane) }
  }

  prove is_in_lanes(blocked, layout, flight, way, first, tiles.in_doubt)
  if tiles.in_doubt == 0 { return :clear }

  // Reading a node usually misses the cache, so several are asked for before the first is read.
  var rest = tiles.in_doubt
  while rest != 0 {
    lane = rest.trailing_zeros()
    rest &= rest - 1
    blocked.prefetch(way.node(tiles, lane, tiles.tops[lane]))
  }

  path = Segment(layout, from, to)
  proof stops_are_hazards(blocked, layout, path)
  rest = tiles.in_doubt
  while rest != 0 {
    invariant is_in_lanes(blocked, layout, flight, way, first, rest)
    invariant every lane in 0..64 {
      if has_bit(rest, lane) { has_bit(tiles.in_doubt, lane) }
    }

    proof brick.bits_after_lowest(rest)
    lane = rest.trailing_zeros()
    rest &= rest - 1
    if find_in_lane(blocked, path, way, tiles, lane) is some(cube) {
      proof lane_has_first(blocked, layout, path, way, tiles, first, lane, cube.cell())
      return :touches(cube)
    }
  }

  :clear
}

// Searches the nodes over one lane's tile, in the direction of flight.
inline fn find_in_lane(
  blocked: Pyramid,
  path: Segment,
  way: Course,
  tiles: Tiles,
  lane: Int,
) -> Xyz? {
  proved require walk.can_walk(blocked, path),
    path.can_split(1),
    is_stored(blocked, way, tiles, lane)
  claim never panics
  claim if result is some(cube) {
    walk.is_found(blocked, path, cube.cell())
      and cube.cell().ancestor(2) == way.node_at(tiles, lane, cube.z >> 4)
  }

  claim every touch: Contact {
    if is_stop(blocked, path, touch) and way.is_listed(tiles, lane, touch.cube) {
      result is some(cube) and leads(cube.cell(), touch.cube, path.delta.cell())
    }
  }

  (bottom, top) = (Int(tiles.bottoms[lane]), Int(tiles.tops[lane]))
  for k in 0..top - bottom + 1 {
    invariant every touch: Contact {
      if is_stop(blocked, path, touch) and way.is_listed(tiles, lane, touch.cube) {
        if path.delta.z < 0 {
          touch.cube.z >> 4 <= top - k
        } else {
          touch.cube.z >> 4 >= bottom + k
        }
      }
    }

    z = if path.delta.z < 0 { top - k } else { bottom + k }
    if walk.find_in_node(blocked, path, way.node(tiles, lane, z)) is some(cube) { return cube }
  }

  none
}
