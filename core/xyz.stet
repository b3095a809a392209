// Positions on a grid, and boxes of them. What's counted depends on the grid: cubes, bricks or the
// nodes of a higher level.

pub data Xyz { x: Int, y: Int, z: Int }

pub const zero = Xyz { x: 0, y: 0, z: 0 }

pub type Axis = x | y | z

// Both corners are included. It's empty if low is above high on any axis.
pub data Region { low: Xyz, high: Xyz }

// Returns the position of the ancestor that's `levels` above, where each holds four by four by
// four.
pub inline fn Xyz.ancestor(self, levels: Int) -> Xyz {
  claim 0 <= levels <= 31, result.cell() == @cell().ancestor(levels)

  shift = 2 * levels
  Xyz { x: @x >> shift, y: @y >> shift, z: @z >> shift }
}

pub inline fn Xyz.plus(self, other: Xyz) -> Xyz {
  Xyz { x: @x + other.x, y: @y + other.y, z: @z + other.z }
}

// Returns the position if it's wanted and the origin if not, without a branch.
pub inline fn Xyz.or_origin(self, is_wanted: Bool) -> Xyz {
  claim result == if is_wanted { self } else { zero }

  kept = -Int(is_wanted)
  Xyz { x: @x & kept, y: @y & kept, z: @z & kept }
}

pub inline fn Xyz.moved(self, axis: Axis, distance: Int) -> Xyz {
  match axis {
    :x => Xyz { ..self, x: @x + distance }
    :y => Xyz { ..self, y: @y + distance }
    :z => Xyz { ..self, z: @z + distance }
  }
}

pub fn Region.size(self) -> Xyz {
  Xyz { x: @high.x - @low.x + 1, y: @high.y - @low.y + 1, z: @high.z - @low.z + 1 }
}

// Returns the region with more on each of its four sides.
pub fn Region.widened(self, x: Int, y: Int) -> Region {
  Region { low: @low.plus(Xyz { x: -x, y: -y, z: 0 }), high: @high.plus(Xyz { x, y, z: 0 }) }
}

// Returns the part that's also in another region.
pub inline fn Region.within(self, other: Region) -> Region {
  Region {
    low: Xyz {
      x: max(@low.x, other.low.x),
      y: max(@low.y, other.low.y),
      z: max(@low.z, other.low.z),
    },
    high: Xyz {
      x: min(@high.x, other.high.x),
      y: min(@high.y, other.high.y),
      z: min(@high.z, other.high.z),
    },
  }
}

pub fn Region.is_empty(self) -> Bool { @low.x > @high.x or @low.y > @high.y or @low.z > @high.z }

// Returns the lowest level at which one node holds the whole region. A brick is a node of level 0.
pub fn Region.enclosing_level(self) -> Size {
  require @low.x | @low.y | @low.z | @high.x | @high.y | @high.z >= 0
  claim if result <= 30 {
    @low.cell().ancestor(result + 1) == @high.cell().ancestor(result + 1)
  }

  claim result == 0
    or result <= 31 and @low.cell().ancestor(result) != @high.cell().ancestor(result)
  claim never panics

  differing = (@low.x ^ @high.x) | (@low.y ^ @high.y) | (@low.z ^ @high.z)
  level = (differing >> 2).bit_width().ceil_div(2)
  proof {
    @corners_differ(differing, level)
    if level <= 30 { @corners_differ(differing, level + 1) }
  }

  level
}

proof fn Region.corners_differ(self, differing: Int, level: Int) {
  spec (x, y, z) = (@low.x ^ @high.x, @low.y ^ @high.y, @low.z ^ @high.z)

  require @low.x | @low.y | @low.z | @high.x | @high.y | @high.z >= 0,
    differing == x | y | z,
    0 <= level <= 31

  claim (differing >> (2 * level) == 0)
    == (@low.cell().ancestor(level) == @high.cell().ancestor(level))

  high_bits_are_joined(x, y, 2 * level)
  high_bits_are_joined(x | y, z, 2 * level)
  high_bits_are_joined(@low.x, @high.x, 2 * level)
  high_bits_are_joined(@low.y, @high.y, 2 * level)
  high_bits_are_joined(@low.z, @high.z, 2 * level)
}

proof fn high_bits_are_joined(a: Int, b: Int, shift: Int) {
  require 0 <= shift < 64, 0 <= a <= Int.max_value(), 0 <= b <= Int.max_value()
  claim ((a | b) >> shift == 0) == (a >> shift == 0 and b >> shift == 0) by bits
  claim ((a ^ b) >> shift == 0) == (a >> shift == b >> shift) by bits
}

// A position in a claim, where no sum can overflow.
pub spec data Cell { x: Int, y: Int, z: Int }

pub spec fn Xyz.cell(self) -> Cell { Cell { x: @x, y: @y, z: @z } }

pub spec fn Cell.parent(self) -> Cell { Cell { x: @x >> 2, y: @y >> 2, z: @z >> 2 } }

pub spec fn Cell.ancestor(self, levels: Int) -> Cell {
  shift = 2 * levels.clamp(0, 31)
  Cell { x: @x >> shift, y: @y >> shift, z: @z >> shift }
}

// Returns its bit in its parent's word.
pub spec fn Cell.place(self) -> Int { @x.floor_mod(4) + 4 * @y.floor_mod(4) + 16 * @z.floor_mod(4) }

pub spec fn Region.has(self, cell: Cell) -> Bool {
  @low.x <= cell.x <= @high.x and @low.y <= cell.y <= @high.y and @low.z <= cell.z <= @high.z
}

// Says whether a coordinate is past another, for a traveler in this direction.
pub spec fn is_past(n: Int, other: Int, direction: Int) -> Bool {
  if direction >= 0 { n > other } else { n < other }
}

pub spec fn Cell.is_past(self, other: Cell, heading: Cell) -> Bool {
  is_past(@x, other.x, heading.x)
    or is_past(@y, other.y, heading.y)
    or is_past(@z, other.z, heading.z)
}

pub proof fn Cell.parent_is_next_ancestor(self, level: Int) {
  require 0 <= level <= 30
  claim @ancestor(level).parent() == @ancestor(level + 1)
}

pub proof fn Cell.ancestors_add_up(self, level: Int) {
  require 0 <= level <= 29
  claim @ancestor(2).ancestor(level) == @ancestor(level + 2)
}

pub proof fn Cell.ancestors_keep_order(self, other: Cell, level: Int) {
  spec (mine, theirs) = (@ancestor(level), other.ancestor(level))
  claim if @x <= other.x { mine.x <= theirs.x }, if @x >= other.x { mine.x >= theirs.x }
  claim if @y <= other.y { mine.y <= theirs.y }, if @y >= other.y { mine.y >= theirs.y }
  claim if @z <= other.z { mine.z <= theirs.z }, if @z >= other.z { mine.z >= theirs.z }
}

// Says whether a search in the direction of flight takes this one no later than another.
pub spec fn Cell.comes_first(self, other: Cell, heading: Cell) -> Bool {
  self == other or other.is_past(self, heading)
}

// Says whether a loop by z, then y and then x gets to this one before another.
pub spec fn Cell.is_before(self, other: Cell) -> Bool {
  @z < other.z or @z == other.z and (@y < other.y or @y == other.y and @x < other.x)
}

// Returns its index in a box that's stored in that order.
pub spec fn Cell.index_in(self, size: Cell) -> Int { @x + size.x * (@y + size.y * @z) }

pub spec fn Cell.is_in(self, size: Cell) -> Bool {
  0 <= @x < size.x and 0 <= @y < size.y and 0 <= @z < size.z
}

pub proof fn Cell.indexes_are_in_order(self, other: Cell, size: Cell) {
  require @is_in(size)
  claim 0 <= @index_in(size) < size.x * size.y * size.z
  claim if other.is_in(size) {
    (@index_in(size) < other.index_in(size)) == @is_before(other)
  }

  claim if other.is_in(size) { (@index_in(size) == other.index_in(size)) == (self == other) }
}

// Says whether a node at some levels above has a part of the region, if that isn't empty.
pub spec fn Region.spans(self, levels: Int, node: Cell) -> Bool {
  (first, last) = (@low.cell().ancestor(levels), @high.cell().ancestor(levels))
  first.x <= node.x <= last.x and first.y <= node.y <= last.y and first.z <= node.z <= last.z
}

pub proof fn Region.is_in_one_node(self, level: Int) {
  spec node = @low.cell().ancestor(level + 1)

  require node == @high.cell().ancestor(level + 1)

  claim every cube: Cell {
    if @has(cube) { cube.ancestor(level + 1) == node }
  } by {
    cube.ancestors_keep_order(@high.cell(), level + 1)
  }
}

pub spec fn Cell.along(self, axis: Axis) -> Int {
  match axis {
    :x => @x
    :y => @y
    :z => @z
  }
}

pub spec fn Cell.moved(self, axis: Axis, distance: Int) -> Cell {
  match axis {
    :x => Cell { ..self, x: @x + distance }
    :y => Cell { ..self, y: @y + distance }
    :z => Cell { ..self, z: @z + distance }
  }
}

// Says whether each part is a Size.
pub spec fn Xyz.is_margin(self) -> Bool {
  0 <= min(@x, min(@y, @z)) and max(@x, max(@y, @z)) <= 1 << 56
}

pub spec fn Cell.is_within(self, margin: Xyz, other: Cell) -> Bool {
  (@x - other.x).abs() <= margin.x
    and (@y - other.y).abs() <= margin.y
    and (@z - other.z).abs() <= margin.z
}
