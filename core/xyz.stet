// Positions on a grid, and boxes of them. What's counted depends on the grid: cubes, bricks or the
// nodes of a higher level.

pub data Xyz { x: Int, y: Int, z: Int }

pub const zero = Xyz { x: 0, y: 0, z: 0 }

pub type Axis = x | y | z

// Both corners are included. It's empty if low is above high on any axis.
pub data Region { low: Xyz, high: Xyz }

// Returns the position of the ancestor that's `levels` above, where each holds four by four by
// four.
pub inline fn Xyz.ancestor(self, levels: Int) -> Xyz {
  shift = 2 * levels
  Xyz { x: @x >> shift, y: @y >> shift, z: @z >> shift }
}

pub inline fn Xyz.plus(self, other: Xyz) -> Xyz {
  Xyz { x: @x + other.x, y: @y + other.y, z: @z + other.z }
}

// Returns the position if it's wanted and the origin if not, without a branch.
pub inline fn Xyz.or_origin(self, is_wanted: Bool) -> Xyz {
  kept = -Int(is_wanted)
  Xyz { x: @x & kept, y: @y & kept, z: @z & kept }
}

pub inline fn Xyz.moved(self, axis: Axis, distance: Int) -> Xyz {
  match axis {
    :x => Xyz { ..self, x: @x + distance }
    :y => Xyz { ..self, y: @y + distance }
    :z => Xyz { ..self, z: @z + distance }
  }
}

pub fn Region.size(self) -> Xyz {
  Xyz { x: @high.x - @low.x + 1, y: @high.y - @low.y + 1, z: @high.z - @low.z + 1 }
}

// Returns the region with more on each of its four sides.
pub fn Region.widened(self, x: Int, y: Int) -> Region {
  Region { low: @low.plus(Xyz { x: -x, y: -y, z: 0 }), high: @high.plus(Xyz { x, y, z: 0 }) }
}

// Returns the part that's also in another region.
pub inline fn Region.within(self, other: Region) -> Region {
  Region {
    low: Xyz {
      x: max(@low.x, other.low.x),
      y: max(@low.y, other.low.y),
      z: max(@low.z, other.low.z),
    },
    high: Xyz {
      x: min(@high.x, other.high.x),
      y: min(@high.y, other.high.y),
      z: min(@high.z, other.high.z),
    },
  }
}

pub fn Region.is_empty(self) -> Bool { @low.x > @high.x or @low.y > @high.y or @low.z > @high.z }

// Returns the lowest level at which one node holds the whole region. A brick is a node of level 0.
pub fn Region.enclosing_level(self) -> Size {
  differing = (@low.x ^ @high.x) | (@low.y ^ @high.y) | (@low.z ^ @high.z)
  (differing >> 2).bit_width().ceil_div(2)
}

// A position in a claim, where no sum can overflow.
pub spec data Cell { x: Int, y: Int, z: Int }
