// Why a pad is allowed just if it fits in a band.

part of pads

pub spec fn Pads.pad_of(self, column: Column) -> Pad { pad_around(@found, @margin, column, @top) }

pub spec fn Pads.allows(self, column: Column) -> Bool {
  opaque

  @pad_of(column).refusal(@layer, @step) is none
}

pub spec fn Pads.is_near(self, column: Column, other: Column) -> Bool {
  (other.x - column.x).abs() <= @margin.x and (other.y - column.y).abs() <= @margin.y
}

pub spec fn Pads.is_inside(self, column: Column) -> Bool {
  extent = @found.layout.extent
  @margin.x < column.x <= extent.x - @margin.x and @margin.y < column.y <= extent.y - @margin.y
}

pub spec fn Pads.is_tile(self, x: Int, y: Int) -> Bool {
  @is_ready() and 0 <= x < @found.size.x and 0 <= y < @found.size.y
}

pub spec fn Pads.is_ready(self) -> Bool {
  @margin.is_margin() and @step >= 0 and -max_coordinate <= @layer <= @top <= @found.layout.extent.z
}

pub spec fn Pads.fits(self, column: Column, lowest: Int, highest: Int) -> Bool {
  opaque

  every other: Column {
    if @is_near(column, other) { @found.has_ground(other, @top, lowest, highest) }
  }
}

pub proof fn Pads.allowed_is_possible(self, column: Column) {
  require @is_ready(), @allows(column)
  claim @is_inside(column),
    @fits(column, 1, @layer - 1),
    @found.has_ground(column, @top, 1, @layer - 1)

  spec pad = @pad_of(column)
  prove every other: Column {
    if pad.has(other) {
      @found.has_ground(other, @top, 1, @layer - 1) and @found.layout.is_in_map(other.at(1))
    }
  }
}

pub proof fn Pads.band_is_allowed(self, column: Column, ceiling: Int) {
  require @fits(column, ceiling - @step, ceiling), ceiling < @layer
  claim @allows(column)
}

// An allowed pad that has nothing above a layer is in that layer's band, or else wholly under it.
pub proof fn Pads.band_has_its_pads(self, column: Column, ceiling: Int) {
  require @allows(column), @fits(column, 1, ceiling)
  claim @fits(column, ceiling - @step, ceiling) or @fits(column, 1, ceiling - 1)
}

pub spec fn Pads.is_exact(self, columns: Columns, x: Int, y: Int) -> Bool {
  opaque

  every column: Column {
    if column.is_in(x, y) { column.is_one_of(columns) == @allows(column) }
  }
}
