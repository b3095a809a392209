// Sets of a tile's 16 by 16 columns, with a bit for each.

import ./brick { Brick, has }
import ./xyz { Cell }

// A set of a tile's columns. The column at (x, y) is bit x + 16 * (y % 4) of word y / 4.
pub type Columns = [u64; 4]

// A column of the grid, as the claims name it.
pub spec data Column { x: Int, y: Int }

pub spec fn Column.at(self, z: Int) -> Cell { Cell { x: @x, y: @y, z } }

pub spec fn Column.is_in(self, x: Int, y: Int) -> Bool { @x >> 4 == x and @y >> 4 == y }

pub spec fn Column.is_under(self, x: Int, y: Int, width: Int) -> Bool {
  if width == 16 { @is_in(x, y) } else { @x >> 6 == x and @y >> 6 == y }
}

// Returns its place in a set of a tile's columns.
pub spec fn Column.place(self) -> Int { @x.floor_mod(16) + 16 * @y.floor_mod(16) }

// These are its brick in a slice, and its square in a layer of that brick.
pub spec fn Column.stack(self) -> Int { @x.floor_mod(16) / 4 + 4 * (@y.floor_mod(16) / 4) }

pub spec fn Column.square(self) -> Int { @x.floor_mod(4) + 4 * @y.floor_mod(4) }

pub spec fn Column.is_hit(self, cubes: Brick) -> Bool {
  square = @square()
  has(cubes, square)
    or has(cubes, square + 16)
    or has(cubes, square + 32)
    or has(cubes, square + 48)
}

pub spec fn has_column(columns: Columns, x: Int, y: Int) -> Bool {
  has(columns[y.floor_mod(16) / 4], x.floor_mod(16) + 16 * y.floor_mod(4))
}

pub spec fn Column.is_one_of(self, columns: Columns) -> Bool {
  opaque

  has_column(columns, @x, @y)
}

pub inline fn contains(columns: Columns, x: Int, y: Int) -> Bool {
  claim result == has_column(columns, x, y)

  (columns[(y >> 2) & 3] >> ((x & 15) + 16 * (y & 3))) & 1 == 1
}

pub inline fn is_empty(columns: Columns) -> Bool {
  claim if result {
    every column: Column { not column.is_one_of(columns) }
  }

  columns[0] | columns[1] | columns[2] | columns[3] == 0
}

pub inline fn both(a: Columns, b: Columns) -> Columns {
  claim every column: Column {
    column.is_one_of(result) == (column.is_one_of(a) and column.is_one_of(b))
  }

  [a[0] & b[0], a[1] & b[1], a[2] & b[2], a[3] & b[3]]
}

pub inline fn either(a: Columns, b: Columns) -> Columns {
  claim every column: Column {
    column.is_one_of(result) == (column.is_one_of(a) or column.is_one_of(b))
  }

  [a[0] | b[0], a[1] | b[1], a[2] | b[2], a[3] | b[3]]
}

pub inline fn without(a: Columns, b: Columns) -> Columns {
  claim every column: Column {
    column.is_one_of(result) == (column.is_one_of(a) and not column.is_one_of(b))
  }

  [a[0] & ~b[0], a[1] & ~b[1], a[2] & ~b[2], a[3] & ~b[3]]
}
