// Finds the lowest and the highest surface of every pad in a district, which is a box of tiles.
//
// A window as long as a pad slides along y, and then one as wide as a pad slides along x over the
// results. So neighboring pads share their work, and the ground's steepness doesn't add to it.

import ./strata { Heights, Strata }
import ./xyz { Region, Xyz }

// The lowest and the highest surface in each of sixteen boxes of columns, which lie side by side.
pub data Levels { lowest: [i32; 16], highest: [i32; 16] }

// A district once the window has slid along y. It has a strip for each x of the tiles that its pads
// reach, and those start at the tile `corner`.
pub type District { corner: Xyz, margin: Xyz, strips: List<List<Levels>> }

// The surfaces are looked for from `top` down.
pub fn District.new(found: Strata, margin: Xyz, top: Int, tiles: Region) -> District {
  near = tiles.widened(margin.x.ceil_div(16), margin.y.ceil_div(16))
  var strips = List<List<Levels>>()
  for x in near.low.x..near.high.x + 1 {
    strips.push(strip_of(found, top, x, near.low.y, near.high.y, 2 * margin.y + 1))
  }

  District { corner: near.low, margin, strips }
}

// For each row of the tiles at one x, this returns the levels of the boxes that start in it.
// They're one column wide, and `length` long.
simd fn strip_of(
  found: Strata,
  top: Int,
  x: Int,
  first_y: Int,
  last_y: Int,
  length: Int,
) -> List<Levels> {
  var line = List<Levels>()
  line.reserve_exact(16 * (last_y - first_y + 1))
  for y in first_y..last_y + 1 {
    heights = found.heights_in(x, y, top)
    for row in 0..16 { line.push(levels_of(heights, row)) }
  }

  slide(edit line, length)
  line.shrink_to_fit()
  line
}

// Returns the levels of the pads in a row of tiles, for each x from the district's first.
pub simd fn District.pads_in_row(self, y: Int) -> List<Levels> {
  first = 16 * (y - @corner.y) - @margin.y
  var line = List<Levels>()
  line.reserve_exact(16 * @strips.size)
  for strip in @strips { line.extend(turned(strip[first..first + 16])) }

  // The strips start at a tile's edge, which may be before the first pad's.
  line.remove_range(0, @margin.x.round_up(16) - @margin.x)
  slide(edit line, 2 * @margin.x + 1)
  line
}

// Joins each of a line's boxes with those after it, so that it has `count` of them. The last ones
// don't have that many after them, and are dropped. Each pass doubles the boxes' length.
simd fn slide(edit line: List<Levels>, count: Int) {
  var length = 1
  while length < count {
    shift = min(length, count - length)
    for i in 0..line.size - shift { line[i] = joined(line[i], line[i + shift]) }
    line.truncate(line.size - shift)
    length += shift
  }
}

inline fn levels_of(heights: Heights, row: Int) -> Levels {
  var surfaces: [i32; 16] = [0; 16]
  for k in 0..16 { surfaces[k] = heights[16 * row + k] }
  Levels { lowest: surfaces, highest: surfaces }
}

inline fn joined(a: Levels, b: Levels) -> Levels {
  var levels = a
  for k in 0..16 { levels.lowest[k] = min(a.lowest[k], b.lowest[k]) }
  for k in 0..16 { levels.highest[k] = max(a.highest[k], b.highest[k]) }
  levels
}

// Exchanges the rows and the columns of a square of boxes.
inline fn turned(square: [Levels]) -> [Levels; 16] {
  require square.size == 16

  var other = [Levels { lowest: [0; 16], highest: [0; 16] }; 16]
  for i in 0..16 {
    for k in 0..16 {
      other[i].lowest[k] = square[k].lowest[i]
      other[i].highest[k] = square[k].highest[i]
    }
  }

  other
}
