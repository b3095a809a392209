// Sets of a tile's 16 by 16 columns, with a bit for each.

import masks
import ./brick { Brick, has }
import ./frame { max_coordinate }
import ./xyz { Cell }

// A set of a tile's columns. The column at (x, y) is bit x + 16 * (y % 4) of word y / 4.
pub type Columns = [u64; 4]

// A column of the grid, as the claims name it.
pub spec data Column { x: Int, y: Int }

pub spec fn Column.at(self, z: Int) -> Cell { Cell { x: @x, y: @y, z } }

pub spec fn Column.is_in(self, x: Int, y: Int) -> Bool { @x >> 4 == x and @y >> 4 == y }

pub spec fn Column.is_under(self, x: Int, y: Int, width: Int) -> Bool {
  if width == 16 { @is_in(x, y) } else { @x >> 6 == x and @y >> 6 == y }
}

// Returns its place in a set of a tile's columns.
pub spec fn Column.place(self) -> Int { @x.floor_mod(16) + 16 * @y.floor_mod(16) }

// These are its brick in a slice, and its square in a layer of that brick.
pub spec fn Column.stack(self) -> Int { @x.floor_mod(16) / 4 + 4 * (@y.floor_mod(16) / 4) }

pub spec fn Column.square(self) -> Int { @x.floor_mod(4) + 4 * @y.floor_mod(4) }

pub spec fn Column.is_hit(self, cubes: Brick) -> Bool {
  square = @square()
  has(cubes, square)
    or has(cubes, square + 16)
    or has(cubes, square + 32)
    or has(cubes, square + 48)
}

pub spec fn has_column(columns: Columns, x: Int, y: Int) -> Bool {
  has(columns[y.floor_mod(16) / 4], x.floor_mod(16) + 16 * y.floor_mod(4))
}

pub spec fn Column.is_one_of(self, columns: Columns) -> Bool {
  opaque

  has_column(columns, @x, @y)
}

pub inline fn contains(columns: Columns, x: Int, y: Int) -> Bool {
  claim result == has_column(columns, x, y)

  (columns[(y >> 2) & 3] >> ((x & 15) + 16 * (y & 3))) & 1 == 1
}

pub inline fn is_empty(columns: Columns) -> Bool {
  claim if result {
    every column: Column { not column.is_one_of(columns) }
  }

  columns[0] | columns[1] | columns[2] | columns[3] == 0
}

pub inline fn both(a: Columns, b: Columns) -> Columns {
  claim every column: Column {
    column.is_one_of(result) == (column.is_one_of(a) and column.is_one_of(b))
  }

  [a[0] & b[0], a[1] & b[1], a[2] & b[2], a[3] & b[3]]
}

pub inline fn either(a: Columns, b: Columns) -> Columns {
  claim every column: Column {
    column.is_one_of(result) == (column.is_one_of(a) or column.is_one_of(b))
  }

  [a[0] | b[0], a[1] | b[1], a[2] | b[2], a[3] | b[3]]
}

pub inline fn without(a: Columns, b: Columns) -> Columns {
  claim every column: Column {
    column.is_one_of(result) == (column.is_one_of(a) and not column.is_one_of(b))
  }

  [a[0] & ~b[0], a[1] & ~b[1], a[2] & ~b[2], a[3] & ~b[3]]
}

// The same square of bits as sixteen rows, for the work that moves columns sideways.
pub type Rows = [u16; 16]

pub spec fn row_has(rows: Rows, row: Int, bit: Int) -> Bool {
  0 <= row < 16 and has_bit(rows[row], bit)
}

pub spec fn has_bit(row: u16, bit: Int) -> Bool { 0 <= bit < 16 and (row >> bit) & 1 == 1 }

pub spec fn has_between(row: u16, low: Int, high: Int) -> Bool {
  opaque

  any bit in 0..16 { low <= bit <= high and has_bit(row, bit) }
}

pub spec fn are_rows_of(rows: Rows, columns: Columns) -> Bool {
  every column: Column {
    column.is_one_of(columns) == row_has(rows, column.y.floor_mod(16), column.x.floor_mod(16))
  }
}

// Moves each row's bits by an offset, and grows them by a reach. The square comes out with its rows
// and columns exchanged, so a second call does the other axis and turns it back.
pub inline fn spread(rows: Rows, offset: Int, reach: Int) -> Rows {
  proved require offset.abs() <= 16 * max_coordinate, 0 <= reach <= 1 << 56
  claim every i in 0..16 {
    every k in 0..16 {
      row_has(result, i, k) == has_between(rows[k], i - offset - reach, i - offset + reach)
    }
  }

  claim never panics

  var reached: Rows = [0; 16]
  for i in 0..16 {
    sources = span(i - offset - reach, i - offset + reach)
    reached[i] = masks.bitmask_x16(k => rows[k] & sources != 0)
  }

  reached
}

// Returns the bits of a row from low to high. Those may lie past its ends.
pub inline fn span(low: Int, high: Int) -> u16 {
  claim every bit in 0..16 { has_bit(result, bit) == (low <= bit <= high) }

  bits_below(high + 1) & ~bits_below(low)
}

inline fn bits_below(limit: Int) -> u16 {
  claim every bit in 0..16 { has_bit(result, bit) == (bit < limit) } by bits

  u16((1 << limit.clamp(0, 16)) - 1)
}

pub inline fn joined(a: Rows, b: Rows) -> Rows {
  claim every row in 0..16 {
    every bit in 0..16 {
      row_has(result, row, bit) == (row_has(a, row, bit) or row_has(b, row, bit))
    }
  }

  var rows = a
  for k in 0..16 { rows[k] |= b[k] }
  rows
}

// Exchanges a square's rows and columns.
pub inline fn transposed(rows: Rows) -> Rows {
  claim every i in 0..16 {
    every k in 0..16 { row_has(result, i, k) == row_has(rows, k, i) }
  }

  claim never panics

  var turned: Rows = [0; 16]
  for i in 0..16 { turned[i] = masks.bitmask_x16(k => (rows[k] >> i) & 1 == 1) }
  turned
}

pub inline fn rows_of(columns: Columns) -> Rows {
  claim are_rows_of(result, columns)

  var rows: Rows = [0; 16]
  for y in 0..16 { rows[y] = u16.wrap(columns[y >> 2] >> (16 * (y & 3))) }
  proof bits_are_columns(rows, columns)
  rows
}

pub inline fn columns_of(rows: Rows) -> Columns {
  claim are_rows_of(rows, result)

  var columns: Columns = [0; 4]
  for y in 0..16 { columns[y >> 2] |= u64(rows[y]) << (16 * (y & 3)) }
  proof bits_are_columns(rows, columns)
  columns
}

proof fn bits_are_columns(rows: Rows, columns: Columns) {
  require every y in 0..16 { rows[y] == (columns[y / 4] >> (16 * (y % 4))) & 0xffff }
  claim are_rows_of(rows, columns)

  prove every y in 0..16 {
    every x in 0..16 { has_bit(rows[y], x) == has(columns[y / 4], x + 16 * (y % 4)) }
  }
}
