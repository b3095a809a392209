// Finds a blocked cube that a segment touches, without reading the nodes that it's plainly above.
//
// A long segment is first held against the coarse skyline, and then against the tiles where that
// leaves a doubt. Where it isn't in a tile's open sky, the nodes there are walked exactly.

import ./course { Course }
import ./frame { Frame, Point }
import ./pyramid { Pyramid }
import ./segment { Segment }
import ./walk { Hit }
import ./xyz { Xyz }

// If a cube is touched, it's a first one unless the segment is in several layers. A segment that
// isn't suited to the skyline has to be walked from the top of the pyramid.
type Finding = clear | touches(Xyz) | unsuited

// Returns the first blocked cube that a segment from inside the map touches.
pub inline fn first_hit(blocked: Pyramid, layout: Frame, from: Point, to: Point) -> Hit? {
  match find(blocked, layout, from, to) {
    :clear => none
    :touches(cube) => walk.settle(blocked, Segment(layout, from, to), cube)
    :unsuited => walk.first_hit(blocked, Segment(layout, from, to))
  }
}

// Says whether a segment from inside the map touches no blocked cube.
pub inline fn is_clear(blocked: Pyramid, layout: Frame, from: Point, to: Point) -> Bool {
  match find(blocked, layout, from, to) {
    :clear => true
    :touches(_) => false
    :unsuited => walk.find(blocked, Segment(layout, from, to)) is none
  }
}

simd fn find(blocked: Pyramid, layout: Frame, from: Point, to: Point) -> Finding {
  gauge = blocked.gauge else return :unsuited
  if not layout.holds(to) { return :unsuited }

  way = Course(gauge, layout, from, to)
  var next = way.first >> 4
  if (way.last >> 4) - next < 8 { return find_in_tiles(blocked, layout, from, to, way, next) }

  for first in way.first >> 6..=way.last >> 6 by 16 {
    var blocks = way.doubtful_blocks(blocked.coarse_sky, first)
    while blocks != 0 {
      block = first + blocks.trailing_zeros()
      blocks &= blocks - 1

      // The tiles are taken eight slabs at a time, which may have covered this block already.
      if next >= 4 * block + 4 { continue }
      next = max(next, 4 * block)
      found = find_in_tiles(blocked, layout, from, to, way, next)
      if found is not :clear { return found }
      next += 8
    }
  }

  :clear
}

// Searches eight slabs of tiles from `first` on, or as many as the course has left.
simd fn find_in_tiles(
  blocked: Pyramid,
  layout: Frame,
  from: Point,
  to: Point,
  way: Course,
  first: Int,
) -> Finding {
  tiles = way.tiles(blocked.sky, first) else return :unsuited
  if tiles.in_doubt == 0 { return :clear }

  // Reading a node usually misses the cache, so several are asked for before the first is read.
  var rest = tiles.in_doubt
  while rest != 0 {
    lane = rest.trailing_zeros()
    rest &= rest - 1
    blocked.prefetch(way.node(tiles, lane, tiles.tops[lane]))
  }

  path = Segment(layout, from, to)
  rest = tiles.in_doubt
  while rest != 0 {
    lane = rest.trailing_zeros()
    rest &= rest - 1
    (bottom, top) = (Int(tiles.bottoms[lane]), Int(tiles.tops[lane]))
    for k in 0..=top - bottom {
      z = if path.delta.z < 0 { top - k } else { bottom + k }
      node = way.node(tiles, lane, z)
      if walk.find_in_node(blocked, path, node) is some(cube) { return :touches(cube) }
    }
  }

  :clear
}
