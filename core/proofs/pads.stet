// Why a pad is allowed just if it fits in a band.

part of pads

spec fn Pads.pad_of(self, column: Column) -> Pad { pad_around(@found, @margin, column, @top) }

pub spec fn Pads.allows(self, column: Column) -> Bool {
  opaque

  @pad_of(column).refusal(@layer, @step) is none
}

pub spec fn Pads.is_near(self, column: Column, other: Column) -> Bool {
  (other.x - column.x).abs() <= @margin.x and (other.y - column.y).abs() <= @margin.y
}

pub spec fn Pads.is_inside(self, column: Column) -> Bool {
  extent = @found.layout.extent
  @margin.x < column.x <= extent.x - @margin.x and @margin.y < column.y <= extent.y - @margin.y
}

pub spec fn Pads.is_tile(self, x: Int, y: Int) -> Bool {
  @is_ready() and 0 <= x < @found.size.x and 0 <= y < @found.size.y
}

pub spec fn Pads.is_ready(self) -> Bool {
  @margin.is_margin() and @step >= 0 and -max_coordinate <= @layer <= @top <= @found.layout.extent.z
}

pub spec fn Pads.fits(self, column: Column, lowest: Int, highest: Int) -> Bool {
  opaque

  every other: Column {
    if @is_near(column, other) { @found.has_ground(other, @top, lowest, highest) }
  }
}

pub proof fn Pads.allowed_is_possible(self, column: Column) {
  require @is_ready(), @allows(column)
  claim @is_inside(column),
    @fits(column, 1, @layer - 1),
    @found.has_ground(column, @top, 1, @layer - 1)

  spec pad = @pad_of(column)
  prove every other: Column {
    if pad.has(other) {
      @found.has_ground(other, @top, 1, @layer - 1) and @found.layout.is_in_map(other.at(1))
    }
  }
}

pub proof fn Pads.band_is_allowed(self, column: Column, ceiling: Int) {
  require @fits(column, ceiling - @step, ceiling), ceiling < @layer
  claim @allows(column)
}

// An allowed pad that has nothing above a layer is in that layer's band, or else wholly under it.
pub proof fn Pads.band_has_its_pads(self, column: Column, ceiling: Int) {
  require @allows(column), @fits(column, 1, ceiling)
  claim @fits(column, ceiling - @step, ceiling) or @fits(column, 1, ceiling - 1)
}

pub spec fn Pads.is_exact(self, columns: Columns, x: Int, y: Int) -> Bool {
  opaque

  every column: Column {
    if column.is_in(x, y) { column.is_one_of(columns) == @allows(column) }
  }
}

pub spec fn Pads.are_exact(self, settled: Settled) -> Bool {
  every tile, columns in settled { @is_exact(columns, tile.0, tile.1) }
}

// Says whether a district's tiles are there, up to one of them.
spec fn has_tiles(settled: Settled, tiles: Region, x: Int, y: Int) -> Bool {
  every tile: (Int, Int) {
    is_done = tile.1 < y or tile.1 == y and tile.0 < x
    if tiles.low.x <= tile.0 <= tiles.high.x and tiles.low.y <= tile.1 and is_done {
      settled.has(tile)
    }
  }
}

spec fn Pads.is_even(self, levels: Levels, k: Int) -> Bool {
  0 <= k < 16 and levels.highest[k] < @layer and levels.highest[k] - levels.lowest[k] <= @step
}

proof fn Pads.band_holds_ground(self, column: Column, band: Band) {
  require @is_ready(), band.highest < @layer
  claim district.lies_in(@pad_of(column), band) == @fits(column, band.lowest, band.highest)
}

proof fn Pads.levels_settle_pad(self, levels: Levels, k: Int, column: Column) {
  require @is_ready(), 0 <= k < 16, levels.describes(k, @pad_of(column))
  claim @allows(column) == (@is_inside(column) and @is_even(levels, k))

  spec highest = Int(levels.highest[k])
  spec (pad, band) = (@pad_of(column), Band { lowest: highest - @step, highest })
  if @is_inside(column) and @is_even(levels, k) {
    prove levels.fit(k, band), district.lies_in(pad, band)
    @band_is_allowed(column, highest)
  }

  // No band that ends under the highest level holds the pad, so the one that ends there does.
  if @allows(column) {
    @allowed_is_possible(column)
    spec (all, up_to, lower) = (
      Band { lowest: 1, highest: @layer - 1 },
      Band { lowest: 1, highest },
      Band { lowest: 1, highest: highest - 1 },
    )
    @band_holds_ground(column, all)
    prove levels.fit(k, all), highest < @layer, levels.fit(k, up_to), not levels.fit(k, lower)
    @band_holds_ground(column, up_to)
    @band_holds_ground(column, lower)
    @band_holds_ground(column, band)
    @band_has_its_pads(column, highest)
    prove levels.fit(k, band)
  }
}
