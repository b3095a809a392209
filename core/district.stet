// Finds the lowest and the highest surface of every pad in a district, which is a box of tiles.
//
// A window as long as a pad slides along y, and then one as wide as a pad slides along x over the
// results. So neighboring pads share their work, and steep ground adds little to it.

part proofs/district

import ./columns { Column }
import ./descent { Pad }
import ./frame { max_coordinate }
import ./strata { Heights, Strata }
import ./xyz { Region, Xyz }

// The lowest and the highest surface in each of sixteen boxes of columns, which lie side by side.
pub data Levels { lowest: [i32; 16], highest: [i32; 16] }

// A box of tiles, and the layer that its surfaces are looked for from.
pub data District { found: read Strata, margin: Xyz, top: Int, tiles: Region }

// The levels of a line of boxes, each one column on from the one before.
pub type Line = List<Levels>

// Slides the window along y. This returns a strip for each x of the tiles that the pads reach.
pub fn District.strips(self) -> List<Line> {
  proved require @is_valid()
  claim @has_strips(result)
  claim never panics

  near = @tiles.widened(@margin.x.ceil_div(16), @margin.y.ceil_div(16))
  var strips = List<Line>()
  for x in near.low.x..near.high.x + 1 {
    strips.push(strip_of(@found, @top, x, near.low.y, near.high.y, 2 * @margin.y + 1))
  }

  strips
}

// For each row of the tiles at one x, this returns the levels of the boxes that start in it.
// They're one column wide, and `length` long.
simd fn strip_of(found: Strata, top: Int, x: Int, first_y: Int, last_y: Int, length: Int) -> Line {
  proved require top <= found.layout.extent.z, -(1 << 53) <= first_y <= last_y <= 1 << 53
  proved require 1 <= length <= 16 * (last_y - first_y + 1)
  claim is_strip(result, found, top, x, first_y, last_y, length)
  claim never panics

  var line = Line()
  line.reserve_exact(16 * (last_y - first_y + 1))
  for y in first_y..last_y + 1 {
    invariant line.size == 16 * (y - first_y), are_rows(line, found, top, x, 16 * first_y, 1)

    heights = found.heights_in(x, y, top)
    for row in 0..16 {
      levels = levels_of(heights, row)
      prove every k in 0..16 {
        levels.describes(k, box_at(found, top, 16 * x + k, 16 * y + row, 1, 1))
      } by {
        spec column = Column { x: 16 * x + k, y: 16 * y + row }
        levels.has_one_column(k, found, top, column)
      }

      line.push(levels)
    }
  }

  spec surfaces = line
  slide(edit line, length)
  prove every i in 0..line.size {
    every k in 0..16 {
      line[i].describes(k, box_at(found, top, 16 * x + k, 16 * first_y + i, 1, length))
    }
  } by {
    line[i].has_run_along_y(k, surfaces, i, length, found, top, 16 * x + k, 16 * first_y)
  }

  line.shrink_to_fit()
  line
}

// Slides the window along x. This returns the levels of the pads in a row of tiles, for each x from
// the district's first.
pub simd fn District.pads_in_row(self, strips: [Line], y: Int) -> Line {
  proved require @is_valid(), @has_strips(strips), @tiles.low.y <= y <= @tiles.high.y
  claim result.size >= 16 * (@tiles.high.x - @tiles.low.x + 1)
  claim are_columns(
    result,
    @found,
    @top,
    16 * @tiles.low.x - @margin.x,
    16 * y - @margin.y,
    2 * @margin.x + 1,
    2 * @margin.y + 1,
  )
  claim never panics

  // The strips start at a tile's edge, which may be before the first pad's.
  skipped_x = 16 * @margin.x.ceil_div(16) - @margin.x
  first = 16 * (y - @tiles.low.y + @margin.y.ceil_div(16)) - @margin.y
  spec (left, front, length) = (16 * @first_tile().x, 16 * y - @margin.y, 2 * @margin.y + 1)
  var line = Line()
  line.reserve_exact(16 * strips.size)
  for _done, strip in strips {
    invariant line.size == 16 * _done, are_columns(line, @found, @top, left, front, 1, length)

    square = turned(strip[first..first + 16])
    prove every i in 0..16 {
      every k in 0..16 {
        square[i].describes(k, box_at(@found, @top, left + 16 * _done + i, front + k, 1, length))
      }
    } by {
      spec box = box_at(@found, @top, left + 16 * _done + i, front + k, 1, length)
      square[i].has_same_box(k, strip[first + k], i, box)
    }

    line.extend(square)
  }

  line.remove_range(0, skipped_x)
  spec narrow = line
  slide(edit line, 2 * @margin.x + 1)
  prove every i in 0..line.size {
    every k in 0..16 {
      line[i].describes(
        k,
        box_at(@found, @top, left + skipped_x + i, front + k, 2 * @margin.x + 1, length),
      )
    }
  } by {
    line[i].has_run_along_x(
      k,
      narrow,
      i,
      2 * @margin.x + 1,
      @found,
      @top,
      left + skipped_x,
      front + k,
      length,
    )
  }

  line
}

// Joins each of a line's boxes with those after it, so that it has `count` of them. The last ones
// don't have that many after them, and are dropped. Each pass doubles the boxes' length.
simd fn slide(edit line: Line, count: Int) {
  proved require 1 <= count <= line.size
  claim line.size == (old line).size - count + 1
  claim every i in 0..line.size { line[i].is_run(old line, i, count) }
  claim never panics

  var length = 1
  while length < count {
    // Each box is `length` of the first ones together.
    invariant every i in 0..line.size { line[i].is_run(old line, i, length) }
    invariant 1 <= length <= count, line.size == (old line).size - length + 1
    decreases count - length

    shift = min(length, count - length)
    for i in 0..line.size - shift {
      invariant every j in 0..line.size {
        line[j].is_run(old line, j, if j < i { length + shift } else { length })
      }

      levels = joined(line[i], line[i + shift])
      proof levels.has_both_runs(line[i], line[i + shift], old line, i, length, shift)
      line[i] = levels
    }

    line.truncate(line.size - shift)
    length += shift
  }
}

inline fn levels_of(heights: Heights, row: Int) -> Levels {
  proved require 0 <= row < 16
  claim every k in 0..16 {
    result.lowest[k] == heights[16 * row + k] and result.highest[k] == result.lowest[k]
  }

  var surfaces: [i32; 16] = [0; 16]
  for k in 0..16 { surfaces[k] = heights[16 * row + k] }
  Levels { lowest: surfaces, highest: surfaces }
}

inline fn joined(a: Levels, b: Levels) -> Levels {
  claim result.is_join(a, b)

  var levels = a
  for k in 0..16 { levels.lowest[k] = min(a.lowest[k], b.lowest[k]) }
  for k in 0..16 { levels.highest[k] = max(a.highest[k], b.highest[k]) }
  levels
}

// Exchanges the rows and the columns of a square of boxes.
inline fn turned(square: [Levels]) -> [Levels; 16] {
  require square.size == 16
  claim every i in 0..16 {
    every k in 0..16 { result[i].is_same(k, square[k], i) }
  }

  var other = [Levels { lowest: [0; 16], highest: [0; 16] }; 16]
  for i in 0..16 {
    for k in 0..16 {
      other[i].lowest[k] = square[k].lowest[i]
      other[i].highest[k] = square[k].highest[i]
    }
  }

  other
}
