// Why the bands find just the allowed pads.

part of pads

spec fn Pads.pad_of(self, column: Column) -> Pad { pad_around(@found, @margin, column, @top) }

pub spec fn Pads.allows(self, column: Column) -> Bool {
  opaque

  @pad_of(column).refusal(@layer, @step) is none
}

spec fn Pads.is_near(self, column: Column, other: Column) -> Bool {
  (other.x - column.x).abs() <= @margin.x and (other.y - column.y).abs() <= @margin.y
}

spec fn Pads.is_inside(self, column: Column) -> Bool {
  extent = @found.layout.extent
  @margin.x < column.x <= extent.x - @margin.x and @margin.y < column.y <= extent.y - @margin.y
}

pub spec fn Pads.is_tile(self, x: Int, y: Int) -> Bool {
  @is_ready() and 0 <= x < @found.size.x and 0 <= y < @found.size.y
}

pub spec fn Pads.is_ready(self) -> Bool {
  @margin.is_margin() and @step >= 0 and -max_coordinate <= @layer <= @top <= @found.layout.extent.z
}

spec fn Pads.are_inside(self, columns: Columns, x: Int, y: Int) -> Bool {
  every column: Column {
    if column.is_in(x, y) and column.is_one_of(columns) { @is_inside(column) }
  }
}

// Says whether a column's pad only has ground between two layers, in the rows of tiles before one.
spec fn Pads.fits_before(self, column: Column, lowest: Int, highest: Int, row: Int) -> Bool {
  every other: Column {
    if @is_near(column, other) and other.y >> 4 < row {
      @found.has_ground(other, @top, lowest, highest)
    }
  }
}

spec fn Pads.fits(self, column: Column, lowest: Int, highest: Int) -> Bool {
  opaque

  every other: Column {
    if @is_near(column, other) { @found.has_ground(other, @top, lowest, highest) }
  }
}

// Says whether some column of a row, within the margin of x and in a tile before one, isn't ground
// between two layers.
spec fn Pads.is_spoiled(self, at: Column, lowest: Int, highest: Int, tile: Int) -> Bool {
  any other: Column {
    other.y == at.y
      and (other.x - at.x).abs() <= @margin.x
      and other.x >> 4 < tile
      and not @found.has_ground(other, @top, lowest, highest)
  }
}

spec fn Pads.is_inside_row(self, at: Column) -> Bool {
  extent = @found.layout.extent
  @margin.x < at.x <= extent.x - @margin.x and 1 <= at.y <= extent.y
}

// `first` is the first tile that was looked at.
spec fn Pads.are_spoiled(
  self,
  rows: Rows,
  x: Int,
  y: Int,
  first: Int,
  lowest: Int,
  highest: Int,
  tile: Int,
) -> Bool {
  every at: Column {
    if at.is_in(x, y) and @is_inside_row(at) and first <= (at.x - @margin.x) >> 4 {
      row_has(rows, at.x - 16 * x, at.y - 16 * y) == @is_spoiled(at, lowest, highest, tile)
    }
  }
}

proof fn Pads.tile_spoils_row(self, at: Column, rows: Rows, tile: Int, lowest: Int, highest: Int) {
  require @is_inside_row(at)
  require every other: Column {
    if @found.is_over(other, tile, at.y >> 4) {
      row_has(rows, other.y.floor_mod(16), other.x.floor_mod(16))
        != @found.has_ground(other, @top, lowest, highest)
    }
  }

  spec row = rows[at.y.floor_mod(16)]
  spec (low, high) = (at.x - 16 * tile - @margin.x, at.x - 16 * tile + @margin.x)
  claim @is_spoiled(at, lowest, highest, tile + 1)
    == (@is_spoiled(at, lowest, highest, tile) or has_between(row, low, high))

  prove every bit in 0..16 {
    if low <= bit <= high and has_bit(row, bit) { @is_spoiled(at, lowest, highest, tile + 1) }
  } by {
    prove not @found.has_ground(Column { ..at, x: 16 * tile + bit }, @top, lowest, highest)
  }
}

proof fn Pads.rows_spoil_pad(
  self,
  column: Column,
  rows: Rows,
  y: Int,
  near: Region,
  lowest: Int,
  highest: Int,
) {
  require @is_inside(column), @fits_before(column, lowest, highest, y)
  require near.low.x <= (column.x - @margin.x) >> 4, (column.x + @margin.x) >> 4 <= near.high.x
  require @are_spoiled(rows, column.x >> 4, y, near.low.x, lowest, highest, near.high.x + 1)

  spec row = rows[column.x.floor_mod(16)]
  spec (low, high) = (column.y - 16 * y - @margin.y, column.y - 16 * y + @margin.y)
  claim has_between(row, low, high) != @fits_before(column, lowest, highest, y + 1)

  prove every bit in 0..16 {
    if low <= bit <= high and has_bit(row, bit) { not @fits_before(column, lowest, highest, y + 1) }
  } by {
    prove @is_spoiled(Column { ..column, y: 16 * y + bit }, lowest, highest, near.high.x + 1)
  }

  prove every other: Column {
    if @is_near(column, other)
        and other.y >> 4 == y
        and not @found.has_ground(other, @top, lowest, highest) {
      has_between(row, low, high)
    }
  } by {
    prove @is_spoiled(Column { ..column, y: other.y }, lowest, highest, near.high.x + 1)
  }
}

// Says whether none of the tiles before `next` has ground between a layer and the ceiling.
spec fn Pads.is_highest(self, layer: Int, near: Region, next: Column, ceiling: Int) -> Bool {
  (layer == 0 or 0 < layer < ceiling) and every other: Column {
    tile = Cell { x: other.x >> 4, y: other.y >> 4, z: 0 }
    if near.low.x <= tile.x <= near.high.x and near.low.y <= tile.y and tile.is_before(next.at(0)) {
      not @found.has_ground(other, @top, layer + 1, ceiling - 1)
    }
  }
}

proof fn Pads.allowed_is_possible(self, column: Column) {
  require @is_ready(), @allows(column)
  claim @is_inside(column),
    @fits(column, 1, @layer - 1),
    @found.has_ground(column, @top, 1, @layer - 1)

  spec pad = @pad_of(column)
  prove every other: Column {
    if pad.has(other) {
      @found.has_ground(other, @top, 1, @layer - 1) and @found.layout.is_in_map(other.at(1))
    }
  }
}

proof fn Pads.band_is_allowed(self, column: Column, ceiling: Int) {
  require @fits(column, ceiling - @step, ceiling), ceiling < @layer
  claim @allows(column)
}

// An allowed pad that has nothing above a layer is in that layer's band, or else wholly under it.
proof fn Pads.band_has_its_pads(self, column: Column, ceiling: Int) {
  require @allows(column), @fits(column, 1, ceiling)
  claim @fits(column, ceiling - @step, ceiling) or @fits(column, 1, ceiling - 1)
}

pub spec fn Pads.is_exact(self, columns: Columns, x: Int, y: Int) -> Bool {
  opaque

  every column: Column {
    if column.is_in(x, y) { column.is_one_of(columns) == @allows(column) }
  }
}

pub spec fn Pads.are_exact(self, settled: Settled) -> Bool {
  every tile, columns in settled { @is_exact(columns, tile.0, tile.1) }
}

// Says whether a district's tiles are there, up to one of them.
spec fn has_tiles(settled: Settled, tiles: Region, x: Int, y: Int) -> Bool {
  every tile: (Int, Int) {
    is_done = tile.1 < y or tile.1 == y and tile.0 < x
    if tiles.low.x <= tile.0 <= tiles.high.x and tiles.low.y <= tile.1 and is_done {
      settled.has(tile)
    }
  }
}

spec fn Pads.is_even(self, levels: Levels, k: Int) -> Bool {
  0 <= k < 16 and levels.highest[k] < @layer and levels.highest[k] - levels.lowest[k] <= @step
}

proof fn Pads.band_holds_ground(self, column: Column, band: Band) {
  require @is_ready(), band.highest < @layer
  claim district.lies_in(@pad_of(column), band) == @fits(column, band.lowest, band.highest)
}

proof fn Pads.levels_settle_pad(self, levels: Levels, k: Int, column: Column) {
  require @is_ready(), 0 <= k < 16, levels.describes(k, @pad_of(column))
  claim @allows(column) == (@is_inside(column) and @is_even(levels, k))

  spec highest = Int(levels.highest[k])
  spec (pad, band) = (@pad_of(column), Band { lowest: highest - @step, highest })
  if @is_inside(column) and @is_even(levels, k) {
    prove levels.fit(k, band), district.lies_in(pad, band)
    @band_is_allowed(column, highest)
  }

  // No band that ends under the highest level holds the pad, so the one that ends there does.
  if @allows(column) {
    @allowed_is_possible(column)
    spec (all, up_to, lower) = (
      Band { lowest: 1, highest: @layer - 1 },
      Band { lowest: 1, highest },
      Band { lowest: 1, highest: highest - 1 },
    )
    @band_holds_ground(column, all)
    prove levels.fit(k, all), highest < @layer, levels.fit(k, up_to), not levels.fit(k, lower)
    @band_holds_ground(column, up_to)
    @band_holds_ground(column, lower)
    @band_holds_ground(column, band)
    @band_has_its_pads(column, highest)
    prove levels.fit(k, band)
  }
}
