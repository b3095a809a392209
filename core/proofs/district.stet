// Why the windows find just the lowest and the highest surface of each pad, and why those say
// whether it's allowed.
//
// Levels describe a box of columns if they fit in the same bands of layers as its surfaces do.

part of district

spec data Band { lowest: Int, highest: Int }

spec fn Levels.fit(self, k: Int, band: Band) -> Bool {
  opaque

  0 <= k < 16 and band.lowest <= @lowest[k] and @highest[k] <= band.highest
}

spec fn lies_in(box: Pad, band: Band) -> Bool {
  opaque

  every column: Column {
    if box.has(column) {
      band.lowest <= box.found.height_of(column, box.top) <= band.highest
    }
  }
}

spec fn is_in_map(box: Pad) -> Bool {
  box.found.layout.is_in_map(box.first.at(1)) and box.found.layout.is_in_map(box.last.at(1))
}

spec fn Levels.describes(self, k: Int, box: Pad) -> Bool {
  opaque

  not is_in_map(box) or every band: Band { @fit(k, band) == lies_in(box, band) }
}

spec fn box_at(found: Strata, top: Int, x: Int, y: Int, width: Int, length: Int) -> Pad {
  Pad { found, first: Column { x, y }, last: Column { x: x + width - 1, y: y + length - 1 }, top }
}

// Says whether a line goes along y from a row of the tiles at one x.
spec fn are_rows(line: [Levels], found: Strata, top: Int, x: Int, first: Int, length: Int) -> Bool {
  every i in 0..line.size {
    every k in 0..16 {
      line[i].describes(k, box_at(found, top, 16 * x + k, first + i, 1, length))
    }
  }
}

// Says whether a line goes along x from a column.
spec fn are_columns(
  line: [Levels],
  found: Strata,
  top: Int,
  x: Int,
  y: Int,
  width: Int,
  length: Int,
) -> Bool {
  every i in 0..line.size {
    every k in 0..16 {
      line[i].describes(k, box_at(found, top, x + i, y + k, width, length))
    }
  }
}

spec fn is_strip(
  line: [Levels],
  found: Strata,
  top: Int,
  x: Int,
  first_y: Int,
  last_y: Int,
  length: Int,
) -> Bool {
  opaque

  line.size == 16 * (last_y - first_y + 1) - length + 1
    and are_rows(line, found, top, x, 16 * first_y, length)
}

spec fn District.is_valid(self) -> Bool {
  @margin.is_margin()
    and @top <= @found.layout.extent.z
    and 0 <= @tiles.low.x <= @tiles.high.x <= max_coordinate
    and 0 <= @tiles.low.y <= @tiles.high.y <= max_coordinate
}

spec fn District.first_tile(self) -> Column {
  Column { x: @tiles.low.x - @margin.x.ceil_div(16), y: @tiles.low.y - @margin.y.ceil_div(16) }
}

spec fn District.has_strips(self, strips: [Line]) -> Bool {
  first = @first_tile()
  last_y = @tiles.high.y + @margin.y.ceil_div(16)
  strips.size == @tiles.high.x + @margin.x.ceil_div(16) - first.x + 1
    and every i in 0..strips.size {
      is_strip(strips[i], @found, @top, first.x + i, first.y, last_y, 2 * @margin.y + 1)
    }
}

spec fn Levels.is_same(self, k: Int, other: Levels, i: Int) -> Bool {
  0 <= k < 16 and 0 <= i < 16 and @lowest[k] == other.lowest[i] and @highest[k] == other.highest[i]
}

spec fn Levels.is_join(self, a: Levels, b: Levels) -> Bool {
  every k in 0..16 {
    @lowest[k] == min(a.lowest[k], b.lowest[k]) and @highest[k] == max(a.highest[k], b.highest[k])
  }
}

spec fn all_fit(line: [Levels], first: Int, count: Int, k: Int, band: Band) -> Bool {
  opaque

  every j in 0..line.size {
    if first <= j < first + count { line[j].fit(k, band) }
  }
}

// Says whether these are the levels of some of a line's boxes together.
spec fn Levels.is_run(self, line: [Levels], first: Int, count: Int) -> Bool {
  opaque

  every k in 0..16 {
    every band: Band { @fit(k, band) == all_fit(line, first, count, k, band) }
  }
}

proof fn Levels.has_both_runs(
  self,
  a: Levels,
  b: Levels,
  line: [Levels],
  first: Int,
  count: Int,
  shift: Int,
) {
  require @is_join(a, b), 0 <= shift <= count
  require a.is_run(line, first, count), b.is_run(line, first + shift, count)
  claim @is_run(line, first, count + shift)
}

proof fn Levels.has_one_column(self, k: Int, found: Strata, top: Int, column: Column) {
  require 0 <= k < 16, @lowest[k] == @highest[k]
  require if found.layout.is_in_map(column.at(1)) { @lowest[k] == found.height_of(column, top) }
  claim @describes(k, box_at(found, top, column.x, column.y, 1, 1))
}

proof fn Levels.has_same_box(self, k: Int, other: Levels, i: Int, box: Pad) {
  require @is_same(k, other, i), other.describes(i, box)
  claim @describes(k, box)
}

proof fn Levels.has_run_along_y(
  self,
  k: Int,
  line: [Levels],
  first: Int,
  count: Int,
  found: Strata,
  top: Int,
  x: Int,
  y: Int,
) {
  require 0 <= k < 16, 0 <= first < first + count <= line.size, @is_run(line, first, count)
  require every j in 0..line.size { line[j].describes(k, box_at(found, top, x, y + j, 1, 1)) }

  spec box = box_at(found, top, x, y + first, 1, count)
  claim @describes(k, box)

  prove every band: Band {
    if is_in_map(box) { all_fit(line, first, count, k, band) == lies_in(box, band) }
  } by {
    prove every column: Column {
      if box.has(column) and all_fit(line, first, count, k, band) {
        band.lowest <= found.height_of(column, top) <= band.highest
      }
    } by {
      prove line[column.y - y].fit(k, band), lies_in(box_at(found, top, x, column.y, 1, 1), band)
    }
  }
}

proof fn Levels.has_run_along_x(
  self,
  k: Int,
  line: [Levels],
  first: Int,
  count: Int,
  found: Strata,
  top: Int,
  x: Int,
  y: Int,
  length: Int,
) {
  require 0 <= k < 16, 0 <= first < first + count <= line.size, @is_run(line, first, count)
  require every j in 0..line.size {
    line[j].describes(k, box_at(found, top, x + j, y, 1, length))
  }

  spec box = box_at(found, top, x + first, y, count, length)
  claim @describes(k, box)

  prove every band: Band {
    if is_in_map(box) { all_fit(line, first, count, k, band) == lies_in(box, band) }
  } by {
    prove every j in first..first + count {
      line[j].fit(k, band) == lies_in(box_at(found, top, x + j, y, 1, length), band)
    }

    prove every column: Column {
      if box.has(column) and all_fit(line, first, count, k, band) {
        band.lowest <= found.height_of(column, top) <= band.highest
      }
    } by {
      prove line[column.x - x].fit(k, band),
        lies_in(box_at(found, top, column.x, y, 1, length), band)
    }
  }
}

pub spec fn are_exact(pads: Pads, settled: Settled) -> Bool {
  every tile, columns in settled { pads.is_exact(columns, tile.0, tile.1) }
}

// Says whether a district's tiles are there, up to one of them.
spec fn has_tiles(settled: Settled, tiles: Region, x: Int, y: Int) -> Bool {
  every tile: (Int, Int) {
    is_done = tile.1 < y or tile.1 == y and tile.0 < x
    if tiles.low.x <= tile.0 <= tiles.high.x and tiles.low.y <= tile.1 and is_done {
      settled.has(tile)
    }
  }
}

spec fn is_even(pads: Pads, levels: Levels, k: Int) -> Bool {
  0 <= k < 16
    and levels.highest[k] < pads.layer
    and levels.highest[k] - levels.lowest[k] <= pads.step
}

proof fn band_holds_ground(pads: Pads, column: Column, band: Band) {
  require pads.is_ready(), band.highest < pads.layer
  claim lies_in(pads.pad_of(column), band) == pads.fits(column, band.lowest, band.highest)
}

proof fn levels_settle_pad(pads: Pads, levels: Levels, k: Int, column: Column) {
  require pads.is_ready(), 0 <= k < 16, levels.describes(k, pads.pad_of(column))
  claim pads.allows(column) == (pads.is_inside(column) and is_even(pads, levels, k))

  spec highest = Int(levels.highest[k])
  spec (pad, band) = (pads.pad_of(column), Band { lowest: highest - pads.step, highest })
  if pads.is_inside(column) and is_even(pads, levels, k) {
    prove levels.fit(k, band), lies_in(pad, band)
    pads.band_is_allowed(column, highest)
  }

  // No band that ends under the highest level holds the pad, so the one that ends there does.
  if pads.allows(column) {
    pads.allowed_is_possible(column)
    spec (all, up_to, lower) = (
      Band { lowest: 1, highest: pads.layer - 1 },
      Band { lowest: 1, highest },
      Band { lowest: 1, highest: highest - 1 },
    )
    band_holds_ground(pads, column, all)
    prove levels.fit(k, all), highest < pads.layer, levels.fit(k, up_to), not levels.fit(k, lower)
    band_holds_ground(pads, column, up_to)
    band_holds_ground(pads, column, lower)
    band_holds_ground(pads, column, band)
    pads.band_has_its_pads(column, highest)
    prove levels.fit(k, band)
  }
}
