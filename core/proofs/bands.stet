// Why the bands find just the allowed pads.

part of bands

spec fn are_inside(pads: Pads, columns: Columns, x: Int, y: Int) -> Bool {
  every column: Column {
    if column.is_in(x, y) and column.is_one_of(columns) { pads.is_inside(column) }
  }
}

// Says whether a column's pad only has ground between two layers, in the rows of tiles before one.
spec fn fits_before(pads: Pads, column: Column, lowest: Int, highest: Int, row: Int) -> Bool {
  every other: Column {
    if pads.is_near(column, other) and other.y >> 4 < row {
      pads.found.has_ground(other, pads.top, lowest, highest)
    }
  }
}

// Says whether some column of a row, within the margin of x and in a tile before one, isn't ground
// between two layers.
spec fn is_spoiled(pads: Pads, at: Column, lowest: Int, highest: Int, tile: Int) -> Bool {
  any other: Column {
    other.y == at.y
      and (other.x - at.x).abs() <= pads.margin.x
      and other.x >> 4 < tile
      and not pads.found.has_ground(other, pads.top, lowest, highest)
  }
}

spec fn is_inside_row(pads: Pads, at: Column) -> Bool {
  extent = pads.found.layout.extent
  pads.margin.x < at.x <= extent.x - pads.margin.x and 1 <= at.y <= extent.y
}

// `first` is the first tile that was looked at.
spec fn are_spoiled(
  pads: Pads,
  rows: Rows,
  x: Int,
  y: Int,
  first: Int,
  lowest: Int,
  highest: Int,
  tile: Int,
) -> Bool {
  every at: Column {
    if at.is_in(x, y) and is_inside_row(pads, at) and first <= (at.x - pads.margin.x) >> 4 {
      row_has(rows, at.x - 16 * x, at.y - 16 * y) == is_spoiled(pads, at, lowest, highest, tile)
    }
  }
}

proof fn tile_spoils_row(pads: Pads, at: Column, rows: Rows, tile: Int, lowest: Int, highest: Int) {
  require is_inside_row(pads, at)
  require every other: Column {
    if pads.found.is_over(other, tile, at.y >> 4) {
      row_has(rows, other.y.floor_mod(16), other.x.floor_mod(16))
        != pads.found.has_ground(other, pads.top, lowest, highest)
    }
  }

  spec row = rows[at.y.floor_mod(16)]
  spec (low, high) = (at.x - 16 * tile - pads.margin.x, at.x - 16 * tile + pads.margin.x)
  claim is_spoiled(pads, at, lowest, highest, tile + 1)
    == (is_spoiled(pads, at, lowest, highest, tile) or has_between(row, low, high))

  prove every bit in 0..16 {
    if low <= bit <= high and has_bit(row, bit) { is_spoiled(pads, at, lowest, highest, tile + 1) }
  } by {
    prove not pads.found.has_ground(Column { ..at, x: 16 * tile + bit }, pads.top, lowest, highest)
  }
}

proof fn rows_spoil_pad(
  pads: Pads,
  column: Column,
  rows: Rows,
  y: Int,
  near: Region,
  lowest: Int,
  highest: Int,
) {
  require pads.is_inside(column), fits_before(pads, column, lowest, highest, y)
  require near.low.x <= (column.x - pads.margin.x) >> 4,
    (column.x + pads.margin.x) >> 4 <= near.high.x
  require are_spoiled(pads, rows, column.x >> 4, y, near.low.x, lowest, highest, near.high.x + 1)

  spec row = rows[column.x.floor_mod(16)]
  spec (low, high) = (column.y - 16 * y - pads.margin.y, column.y - 16 * y + pads.margin.y)
  claim has_between(row, low, high) != fits_before(pads, column, lowest, highest, y + 1)

  prove every bit in 0..16 {
    if low <= bit <= high and has_bit(row, bit) {
      not fits_before(pads, column, lowest, highest, y + 1)
    }
  } by {
    prove is_spoiled(pads, Column { ..column, y: 16 * y + bit }, lowest, highest, near.high.x + 1)
  }

  prove every other: Column {
    if pads.is_near(column, other)
        and other.y >> 4 == y
        and not pads.found.has_ground(other, pads.top, lowest, highest) {
      has_between(row, low, high)
    }
  } by {
    prove is_spoiled(pads, Column { ..column, y: other.y }, lowest, highest, near.high.x + 1)
  }
}

// Says whether none of the tiles before `next` has ground between a layer and the ceiling.
spec fn is_highest(pads: Pads, layer: Int, near: Region, next: Column, ceiling: Int) -> Bool {
  (layer == 0 or 0 < layer < ceiling) and every other: Column {
    tile = Cell { x: other.x >> 4, y: other.y >> 4, z: 0 }
    if near.low.x <= tile.x <= near.high.x and near.low.y <= tile.y and tile.is_before(next.at(0)) {
      not pads.found.has_ground(other, pads.top, layer + 1, ceiling - 1)
    }
  }
}
