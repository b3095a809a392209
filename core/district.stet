// Finds the allowed pads of a district, which is a box of tiles, from the lowest and the highest
// surface of each.
//
// A window as long as a pad slides along y, and then one as wide as a pad slides along x over the
// results. So neighboring pads share their work, and steep ground adds little to it.

part proofs/district

import masks
import ./columns { Column, Columns, Rows, both, columns_of, has_bit, transposed }
import ./descent { Pad }
import ./frame { max_coordinate }
import ./pads { Pads }
import ./strata { Heights, Strata }
import ./xyz { Region, Xyz }

// The lowest and the highest surface in each of sixteen boxes of columns, which lie side by side.
data Levels { lowest: [i32; 16], highest: [i32; 16] }

// A box of tiles, and the layer that its surfaces are looked for from.
data District { found: read Strata, margin: Xyz, top: Int, tiles: Region }

// The levels of a line of boxes, each one column on from the one before.
type Line = List<Levels>

// The allowed columns of some tiles, by each tile's x and y.
pub type Settled = Map<(Int, Int), Columns>

// A district is about two pads wide, so that the margin around it doesn't take most of the work.
// The most tiles that it may have limit its memory.
pub inline fn side_for(margin: Int) -> Int { margin.ceil_div(4).clamp(8, 64) }

// Returns the tiles of the district that a tile is in.
pub inline fn around(pads: Pads, x: Int, y: Int) -> Region {
  proved require pads.is_tile(x, y)
  claim 0 <= result.low.x <= x <= result.high.x < pads.found.size.x
  claim 0 <= result.low.y <= y <= result.high.y < pads.found.size.y
  claim never panics

  (width, depth) = (side_for(pads.margin.x), side_for(pads.margin.y))
  low = Xyz { x: x - x % width, y: y - y % depth, z: 0 }
  end = Xyz {
    x: min(low.x + width, pads.found.size.x),
    y: min(low.y + depth, pads.found.size.y),
    z: 0,
  }

  Region { low, high: Xyz { x: end.x - 1, y: end.y - 1, z: 0 } }
}

// Adds the allowed columns of each of a district's tiles.
pub simd fn settle(pads: Pads, tiles: Region, edit settled: Settled) {
  proved require pads.is_tile(tiles.low.x, tiles.low.y), pads.is_tile(tiles.high.x, tiles.high.y)
  proved require tiles.low.x <= tiles.high.x, tiles.low.y <= tiles.high.y, are_exact(pads, settled)
  claim are_exact(pads, settled), has_tiles(settled, tiles, tiles.low.x, tiles.high.y + 1)
  claim never panics
  claim terminates

  area = District { found: pads.found, margin: pads.margin, top: pads.top, tiles }
  strips = area.strips()
  for y in tiles.low.y..tiles.high.y + 1 {
    row = area.pads_in_row(strips, y)
    for x in tiles.low.x..tiles.high.x + 1 {
      first = 16 * (x - tiles.low.x)
      columns = both(even_columns(pads, row[first..first + 16]), pads.inside_map(x, y))
      prove every column: Column {
        if column.is_in(x, y) { column.is_one_of(columns) == pads.allows(column) }
      } by {
        levels_settle_pad(pads, row[column.x - 16 * tiles.low.x], column.y - 16 * y, column)
      }

      settled[(x, y)] = columns
    }
  }
}

// Returns the columns of a tile whose pads are even and under the drone. `levels` goes along x.
inline fn even_columns(pads: Pads, levels: [Levels]) -> Columns {
  require levels.size == 16
  claim every column: Column {
    column.is_one_of(result)
      == is_even(pads, levels[column.x.floor_mod(16)], column.y.floor_mod(16))
  }

  claim never panics

  var even: Rows = [0; 16]
  for i in 0..16 {
    invariant every j in 0..i {
      every k in 0..16 { has_bit(even[j], k) == is_even(pads, levels[j], k) }
    }

    (lowest, highest) = (levels[i].lowest, levels[i].highest)
    even[i] =
      masks.bitmask_x16(k => (highest[k] < pads.layer) & (Int(highest[k]) - lowest[k] <= pads.step))
  }

  columns_of(transposed(even))
}

// Slides the window along y. This returns a strip for each x of the tiles that the pads reach.
fn District.strips(self) -> List<Line> {
  proved require @is_valid()
  claim @has_strips(result)
  claim never panics

  near = @tiles.widened(@margin.x.ceil_div(16), @margin.y.ceil_div(16))
  var strips = List<Line>()
  for x in near.low.x..near.high.x + 1 {
    strips.push(strip_of(@found, @top, x, near.low.y, near.high.y, 2 * @margin.y + 1))
  }

  strips
}

// For each row of the tiles at one x, this returns the levels of the boxes that start in it.
// They're one column wide, and `length` long.
simd fn strip_of(found: Strata, top: Int, x: Int, first_y: Int, last_y: Int, length: Int) -> Line {
  proved require top <= found.layout.extent.z, -(1 << 53) <= first_y <= last_y <= 1 << 53
  proved require 1 <= length <= 16 * (last_y - first_y + 1)
  claim is_strip(result, found, top, x, first_y, last_y, length)
  claim never panics

  var line = Line()
  line.reserve_exact(16 * (last_y - first_y + 1))
  for y in first_y..last_y + 1 {
    invariant line.size == 16 * (y - first_y), are_rows(line, found, top, x, 16 * first_y, 1)

    heights = found.heights_in(x, y, top)
    for row in 0..16 {
      levels = levels_of(heights, row)
      prove every k in 0..16 {
        levels.describes(k, box_at(found, top, 16 * x + k, 16 * y + row, 1, 1))
      } by {
        spec column = Column { x: 16 * x + k, y: 16 * y + row }
        levels.has_one_column(k, found, top, column)
      }

      line.push(levels)
    }
  }

  spec surfaces = line
  slide(edit line, length)
  prove every i in 0..line.size {
    every k in 0..16 {
      line[i].describes(k, box_at(found, top, 16 * x + k, 16 * first_y + i, 1, length))
    }
  } by {
    line[i].has_run_along_y(k, surfaces, i, length, found, top, 16 * x + k, 16 * first_y)
  }

  line.shrink_to_fit()
  line
}

// Slides the window along x. This returns the levels of the pads in a row of tiles, for each x from
// the district's first.
simd fn District.pads_in_row(self, strips: [Line], y: Int) -> Line {
  proved require @is_valid(), @has_strips(strips), @tiles.low.y <= y <= @tiles.high.y
  claim result.size >= 16 * (@tiles.high.x - @tiles.low.x + 1)
  claim are_columns(
    result,
    @found,
    @top,
    16 * @tiles.low.x - @margin.x,
    16 * y - @margin.y,
    2 * @margin.x + 1,
    2 * @margin.y + 1,
  )
  claim never panics

  // The strips start at a tile's edge, which may be before the first pad's.
  skipped_x = 16 * @margin.x.ceil_div(16) - @margin.x
  first = 16 * (y - @tiles.low.y + @margin.y.ceil_div(16)) - @margin.y
  spec (left, front, length) = (16 * @first_tile().x, 16 * y - @margin.y, 2 * @margin.y + 1)
  var line = Line()
  line.reserve_exact(16 * strips.size)
  for _done, strip in strips {
    invariant line.size == 16 * _done, are_columns(line, @found, @top, left, front, 1, length)

    square = turned(strip[first..first + 16])
    prove every i in 0..16 {
      every k in 0..16 {
        square[i].describes(k, box_at(@found, @top, left + 16 * _done + i, front + k, 1, length))
      }
    } by {
      spec box = box_at(@found, @top, left + 16 * _done + i, front + k, 1, length)
      square[i].has_same_box(k, strip[first + k], i, box)
    }

    line.extend(square)
  }

  line.remove_range(0, skipped_x)
  spec narrow = line
  slide(edit line, 2 * @margin.x + 1)
  prove every i in 0..line.size {
    every k in 0..16 {
      line[i].describes(
        k,
        box_at(@found, @top, left + skipped_x + i, front + k, 2 * @margin.x + 1, length),
      )
    }
  } by {
    line[i].has_run_along_x(
      k,
      narrow,
      i,
      2 * @margin.x + 1,
      @found,
      @top,
      left + skipped_x,
      front + k,
      length,
    )
  }

  line
}

// Joins each of a line's boxes with those after it, so that it has `count` of them. The last ones
// don't have that many after them, and are dropped. Each pass doubles the boxes' length.
simd fn slide(edit line: Line, count: Int) {
  proved require 1 <= count <= line.size
  claim line.size == (old line).size - count + 1
  claim every i in 0..line.size { line[i].is_run(old line, i, count) }
  claim never panics

  var length = 1
  while length < count {
    // Each box is `length` of the first ones together.
    invariant every i in 0..line.size { line[i].is_run(old line, i, length) }
    invariant 1 <= length <= count, line.size == (old line).size - length + 1
    decreases count - length

    shift = min(length, count - length)
    for i in 0..line.size - shift {
      invariant every j in 0..line.size {
        line[j].is_run(old line, j, if j < i { length + shift } else { length })
      }

      levels = joined(line[i], line[i + shift])
      proof levels.has_both_runs(line[i], line[i + shift], old line, i, length, shift)
      line[i] = levels
    }

    line.truncate(line.size - shift)
    length += shift
  }
}

inline fn levels_of(heights: Heights, row: Int) -> Levels {
  proved require 0 <= row < 16
  claim every k in 0..16 {
    result.lowest[k] == heights[16 * row + k] and result.highest[k] == result.lowest[k]
  }

  var surfaces: [i32; 16] = [0; 16]
  for k in 0..16 { surfaces[k] = heights[16 * row + k] }
  Levels { lowest: surfaces, highest: surfaces }
}

inline fn joined(a: Levels, b: Levels) -> Levels {
  claim result.is_join(a, b)

  var levels = a
  for k in 0..16 { levels.lowest[k] = min(a.lowest[k], b.lowest[k]) }
  for k in 0..16 { levels.highest[k] = max(a.highest[k], b.highest[k]) }
  levels
}

// Exchanges the rows and the columns of a square of boxes.
inline fn turned(square: [Levels]) -> [Levels; 16] {
  require square.size == 16
  claim every i in 0..16 {
    every k in 0..16 { result[i].is_same(k, square[k], i) }
  }

  var other = [Levels { lowest: [0; 16], highest: [0; 16] }; 16]
  for i in 0..16 {
    for k in 0..16 {
      other[i].lowest[k] = square[k].lowest[i]
      other[i].highest[k] = square[k].highest[i]
    }
  }

  other
}
