// Finds a blocked cube that a segment touches, without reading the nodes that it's plainly above.
//
// A long segment is first held against the coarse skyline, and then against the tiles where that
// leaves a doubt. Where it isn't in a tile's open sky, the nodes there are walked exactly.

import hint
import cpu/simd512
import ./course { Course }
import ./frame { Frame, Point }
import ./pyramid { Pyramid }
import ./segment { Segment }
import ./walk { Hit }
import ./xyz { Xyz }

// If a cube is touched, it's a first one unless the segment is in several layers. A segment that
// isn't suited to the skyline has to be walked from the top of the pyramid.
type Finding = clear | touches(Xyz) | unsuited

// Returns the first blocked cube that a segment from inside the map touches.
pub inline fn first_hit(blocked: Pyramid, layout: Frame, from: Point, to: Point) -> Hit? {
  match find(blocked, layout, from, to) {
    :clear => none
    :touches(cube) => walk.settle(blocked, Segment(layout, from, to), cube)
    :unsuited => walk.first_hit(blocked, Segment(layout, from, to))
  }
}

// Says whether a segment from inside the map touches no blocked cube.
pub fn is_clear(blocked: Pyramid, layout: Frame, from: Point, to: Point) -> Bool {
  hint.no_inline()
  match find(blocked, layout, from, to) {
    :clear => true
    :touches(_) => false
    :unsuited => walk.find(blocked, Segment(layout, from, to)) is none
  }
}

simd fn find(blocked: Pyramid, layout: Frame, from: Point, to: Point) -> Finding {
  simd512.enable()
  if max(blocked.size.x, blocked.size.y) > course.widest { return :unsuited }

  // A map of the very largest cubes is a single brick, and is too small to walk by nodes.
  if layout.side > frame.max_coordinate / 3 { return :unsuited }

  way = Course.of(layout, from, to) else return :unsuited
  if ((way.last >> 4) - (way.first >> 4)).abs() < 8 {
    return find_in_tiles(blocked, layout, from, to, way, way.first >> 4)
  }

  count = ((way.last >> 6) - (way.first >> 6)).abs() + 1
  for done in 0..count by 8 {
    first = (way.first >> 6) + done * way.step
    slabs = way.slabs(blocked.coarse_sky, 6, first, min(count - done, 8))
    if slabs.is_too_wide { return :unsuited }

    var rest = slabs.in_doubt
    while rest != 0 {
      n = rest.trailing_zeros() / 2
      slab = first + n * way.step
      tile = (way.first >> 4).clamp(4 * slab, 4 * slab + 3)
      found = find_in_tiles(blocked, layout, from, to, way, tile)
      if found is not :clear { return found }

      // Eight slabs of tiles cover the next coarse slab too.
      rest &= u32.max_value() <<% (2 * n + 4)
    }
  }

  :clear
}

// Searches eight slabs of tiles from `first` on, or as many as the course has left.
simd fn find_in_tiles(
  blocked: Pyramid,
  layout: Frame,
  from: Point,
  to: Point,
  way: Course,
  first: Int,
) -> Finding {
  simd512.enable()
  slabs = way.slabs(blocked.sky, 4, first, min(((way.last >> 4) - first).abs() + 1, 8))
  if slabs.is_too_wide { return :unsuited }
  if slabs.in_doubt == 0 { return :clear }

  var bottoms = [i32(0); 16], tops = [i32(0); 16]
  for k in 0..16 {
    floor = i32(slabs.skies[k] & 0xffff)
    ceiling = i32(slabs.skies[k] >> 16)
    lowest = slabs.lowest[k]
    highest = slabs.highest[k]
    bottoms[k] = (if lowest < floor { lowest } else { max(lowest, ceiling) }) >> 4
    tops[k] = (if highest >= ceiling { highest } else { min(highest, floor - 1) }) >> 4
  }

  // Reading a node usually misses the cache, so they're all asked for before the first is read.
  var rest = slabs.in_doubt
  while rest != 0 {
    lane = rest.trailing_zeros() & 15
    rest &= rest - 1
    tile = way.tile(first, lane, slabs.across[lane])
    blocked.prefetch(Xyz { ..tile, z: tops[lane] })
  }

  path = Segment(layout, from, to)
  rest = slabs.in_doubt
  while rest != 0 {
    lane = rest.trailing_zeros() & 15
    rest &= rest - 1
    tile = way.tile(first, lane, slabs.across[lane])
    for k in 0..=Int(tops[lane]) - bottoms[lane] {
      node = Xyz { ..tile, z: if path.delta.z < 0 { tops[lane] - k } else { bottoms[lane] + k } }
      if walk.find_in_node(blocked, path, node) is some(cube) { return :touches(cube) }
    }
  }

  :clear
}
