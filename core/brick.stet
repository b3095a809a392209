// A brick is four by four by four cubes in one word. The cube at (x, y, z) is bit x + 4y + 16z.

import ./xyz { Cell, Region, Xyz }

pub type Brick = u64

pub type Axis = xyz.Axis

pub const full: Brick = 0xffff_ffff_ffff_ffff

pub const bottom_layer: Brick = 0xffff

// Returns the bit of a cube, or of a child in its parent's word, given its position on its own
// grid.
pub inline fn bit_of(cube: Xyz) -> Brick {
  claim result == u64(1) << cube.cell().place()

  u64(1) << place_of(cube)
}

// Returns the number of that bit.
pub inline fn place_of(cube: Xyz) -> Int {
  claim result == cube.cell().place()

  (cube.x & 3) + 4 * (cube.y & 3) + 16 * (cube.z & 3)
}

// Returns a full brick if a bit of a word is set, and otherwise an empty one.
pub inline fn all_if(word: Brick, bit: Int) -> Brick {
  claim 0 <= bit < 64, result == if has(word, bit) { full } else { 0 }

  0 -% ((word >> bit) & 1)
}

// Returns the cubes of the brick that a cube is in.
pub inline fn region_around(cube: Xyz) -> Region {
  claim every other: Cell {
    result.has(other) == (other.parent() == cube.cell().parent())
  }

  prove cube.x & ~3 == 4 * (cube.x >> 2), cube.x | 3 == 4 * (cube.x >> 2) + 3
  prove cube.y & ~3 == 4 * (cube.y >> 2), cube.y | 3 == 4 * (cube.y >> 2) + 3
  prove cube.z & ~3 == 4 * (cube.z >> 2), cube.z | 3 == 4 * (cube.z >> 2) + 3
  Region {
    low: Xyz { x: cube.x & ~3, y: cube.y & ~3, z: cube.z & ~3 },
    high: Xyz { x: cube.x | 3, y: cube.y | 3, z: cube.z | 3 },
  }
}

// Returns the position of the child that a bit of a node's word stands for.
pub inline fn child_at(node: Xyz, bit: Int) -> Xyz {
  claim if 0 <= bit < 64 {
    result.cell().parent() == node.cell() and result.cell().place() == bit
  }

  Xyz { x: 4 * node.x + (bit & 3), y: 4 * node.y + ((bit >> 2) & 3), z: 4 * node.z + (bit >> 4) }
}

// For each count from 0 to 4, these have that many of the lowest slices across an axis.
const x_slices: [Brick; 5] = [
  0,
  0x1111_1111_1111_1111,
  0x3333_3333_3333_3333,
  0x7777_7777_7777_7777,
  full,
]

const y_slices: [Brick; 5] = [
  0,
  0x000f_000f_000f_000f,
  0x00ff_00ff_00ff_00ff,
  0x0fff_0fff_0fff_0fff,
  full,
]

const z_slices: [Brick; 5] = [0, 0xffff, 0xffff_ffff, 0xffff_ffff_ffff, full]

// Returns the cubes whose coordinate on the axis is less than the limit.
pub inline fn below(axis: Axis, limit: Int) -> Brick {
  claim every bit in 0..64 { has(result, bit) == (coordinate(bit, axis) < limit) } by bits

  count = limit.clamp(0, 4)
  match axis {
    :x => x_slices[count]
    :y => y_slices[count]
    :z => z_slices[count]
  }
}

// Returns the cubes whose coordinate on the axis is from low to high. Those may lie past the brick.
pub inline fn between(axis: Axis, low: Int, high: Int) -> Brick {
  claim every bit in 0..64 { has(result, bit) == (low <= coordinate(bit, axis) <= high) }

  // Claims call this too, and would have to assume that it returns if the sum could overflow.
  below(axis, min(high, 3) + 1) & ~below(axis, low)
}

// Returns the cubes of the brick at a position that are in a region of cubes.
pub inline fn overlap(at: Xyz, region: Region) -> Brick {
  claim every bit in 0..64 {
    has(result, bit)
      == (region.low.x <= 4 * at.x + coordinate(bit, :x) <= region.high.x
        and region.low.y <= 4 * at.y + coordinate(bit, :y) <= region.high.y
        and region.low.z <= 4 * at.z + coordinate(bit, :z) <= region.high.z)
  }

  between(:x, region.low.x - 4 * at.x, region.high.x - 4 * at.x)
    & between(:y, region.low.y - 4 * at.y, region.high.y - 4 * at.y)
    & between(:z, region.low.z - 4 * at.z, region.high.z - 4 * at.z)
}

// Returns the bottom cube of each column that holds anything.
pub inline fn shadow(cubes: Brick) -> Brick {
  claim every bit in 0..64 {
    has(result, bit) == (bit < 16 and any z in 0..4 { has(cubes, bit + 16 * z) })
  } by bits

  halved = cubes | (cubes >> 32)
  (halved | (halved >> 16)) & bottom_layer
}

// Pushes a face of sixteen squares through the brick along an axis. The face's squares are numbered
// like a layer's, by the other two axes in order.
pub inline fn extruded(squares: Brick, axis: Axis) -> Brick {
  claim every bit in 0..64 { has(result, bit) == has(squares, square_of(bit, axis)) } by bits

  // Each case spreads the squares over the brick's lowest slice, and copies that by a product.
  face = squares & bottom_layer
  halves = (face | (face << 24)) & 0x0000_00ff_0000_00ff
  rows = (halves | (halves << 12)) & y_slices[1]
  match axis {
    :z => face *% 0x0001_0001_0001_0001
    :y => rows *% 0x1111
    :x => {
      pairs = (rows | (rows << 6)) & 0x0303_0303_0303_0303
      ((pairs | (pairs << 3)) & x_slices[1]) *% 0xf
    }
  }
}

// Returns the bit of the cube that comes first for a traveler with this heading, by z, then y and
// then x. No other cube is as early on all three axes.
pub inline fn first_toward(cubes: Brick, heading: Xyz) -> Int {
  require cubes != 0
  claim is_first_in(cubes, result, heading)

  layer = layer_with(cubes, end_bit(cubes, heading.z))
  row = row_with(layer, end_bit(layer, heading.y))
  end_bit(row, heading.x)
}

// Returns the lowest bit that's set, or the highest if the direction is negative.
inline fn end_bit(cubes: Brick, direction: Int) -> Int {
  require cubes != 0
  claim has(cubes, result) by bits
  claim every bit in 0..64 {
    if has(cubes, bit) {
      if direction >= 0 { result <= bit } else { bit <= result }
    }
  } by bits

  if direction >= 0 { cubes.trailing_zeros() } else { 63 - cubes.leading_zeros() }
}

inline fn layer_with(cubes: Brick, member: Int) -> Brick {
  require 0 <= member < 64
  claim every bit in 0..64 {
    has(result, bit) == (has(cubes, bit) and bit / 16 == member / 16)
  } by bits

  cubes & (bottom_layer << (member & 48))
}

inline fn row_with(cubes: Brick, member: Int) -> Brick {
  require 0 <= member < 64
  claim every bit in 0..64 {
    has(result, bit) == (has(cubes, bit) and bit / 4 == member / 4)
  } by bits

  cubes & (0xf << (member & 60))
}

// Returns how far apart the bits of two neighbors along an axis are.
pub table stride(axis: Axis) -> Int {
  :x => 1
  :y => 4
  :z => 16
}

// A move of all of a brick's cubes along one axis. It's worked out once for a whole grid.
pub type Shift { kept: Brick, rotation: Int }

pub fn Shift.new(axis: Axis, distance: Int) -> Shift {
  require -4 <= distance <= 4

  Shift { kept: between(axis, -distance, 3 - distance), rotation: (distance * stride(axis)) & 63 }
}

// The cubes that would leave the brick are dropped first, so nothing wraps around.
pub inline fn Shift.apply(self, cubes: Brick) -> Brick { (cubes & @kept).rotate_left(@rotation) }

// A shift moves every cube that stays in the brick by exactly its distance, and adds no other.
pub proof fn shifts_are_exact(cubes: Brick, axis: Axis, distance: Int) {
  require -4 <= distance <= 4
  claim every bit in 0..64 {
    has(Shift(axis, distance).apply(cubes), bit)
      == (0 <= coordinate(bit, axis) - distance < 4 and has(cubes, bit - distance * stride(axis)))
  } by bits
}

pub spec fn Shift.is_by(self, axis: Axis, distance: Int) -> Bool {
  opaque

  -4 <= distance <= 4 and self == Shift(axis, distance)
}

pub proof fn Shift.is_exact(self, cubes: Brick, axis: Axis, distance: Int, bit: Int) {
  require @is_by(axis, distance), 0 <= bit < 64
  claim has(@apply(cubes), bit)
    == (0 <= coordinate(bit, axis) - distance < 4 and has(cubes, bit - distance * stride(axis)))

  shifts_are_exact(cubes, axis, distance)
}

// The claims speak of one cube at a time, in these terms.
pub spec fn has(cubes: Brick, bit: Int) -> Bool { 0 <= bit < 64 and (cubes >> bit) & 1 == 1 }

pub spec fn coordinate(bit: Int, axis: Axis) -> Int {
  match axis {
    :x => bit % 4
    :y => bit / 4 % 4
    :z => bit / 16
  }
}

pub spec fn is_first_in(cubes: Brick, first: Int, heading: Xyz) -> Bool {
  has(cubes, first) and every bit in 0..64 {
    if has(cubes, bit) and bit != first {
      is_later(bit, first, :x, heading.x)
        or is_later(bit, first, :y, heading.y)
        or is_later(bit, first, :z, heading.z)
    }
  }
}

spec fn is_later(bit: Int, other: Int, axis: Axis, direction: Int) -> Bool {
  if direction >= 0 {
    coordinate(bit, axis) > coordinate(other, axis)
  } else {
    coordinate(bit, axis) < coordinate(other, axis)
  }
}

pub spec fn square_of(bit: Int, axis: Axis) -> Int {
  match axis {
    :x => coordinate(bit, :y) + 4 * coordinate(bit, :z)
    :y => coordinate(bit, :x) + 4 * coordinate(bit, :z)
    :z => coordinate(bit, :x) + 4 * coordinate(bit, :y)
  }
}

// A place has a cell's coordinates within its parent.
pub proof fn place_has_coordinates(cell: Cell) {
  claim 0 <= cell.place() < 64
  claim cell.x == 4 * cell.parent().x + coordinate(cell.place(), :x)
  claim cell.y == 4 * cell.parent().y + coordinate(cell.place(), :y)
  claim cell.z == 4 * cell.parent().z + coordinate(cell.place(), :z)
}

pub proof fn bits_of_both(a: Brick, b: Brick) {
  claim every bit in 0..64 { has(a & b, bit) == (has(a, bit) and has(b, bit)) } by bits
}

pub proof fn bits_of_one(cubes: Brick, bit: Int) {
  require 0 <= bit < 64
  claim (cubes & (u64(1) << bit) != 0) == has(cubes, bit) by bits
  claim every other in 0..64 {
    has(cubes ^ (u64(1) << bit), other) == (has(cubes, other) != (other == bit))
  } by bits

  claim if has(cubes, bit) { cubes ^ (u64(1) << bit) < cubes } by bits
}

// The step of a loop that takes a word's bits from the lowest up.
pub proof fn bits_after_lowest(word: u64) {
  require word != 0

  spec lowest = word.trailing_zeros()
  claim has(word, lowest), word & (word - 1) < word by bits
  claim every bit in 0..64 {
    if has(word, bit) { lowest <= bit }
  } by bits

  claim every bit in 0..64 {
    has(word & (word - 1), bit) == (has(word, bit) and bit != lowest)
  } by bits
}

pub proof fn bits_of_either(a: Brick, b: Brick) {
  claim every bit in 0..64 { has(a | b, bit) == (has(a, bit) or has(b, bit)) } by bits
  claim every bit in 0..64 { has(a & ~b, bit) == (has(a, bit) and not has(b, bit)) } by bits
}

pub proof fn bit_is_one_cube(cube: Cell) {
  claim every other: Cell {
    (other.parent() == cube.parent() and has(u64(1) << cube.place(), other.place()))
      == (other == cube)
  } by {
    place_has_coordinates(cube)
    place_has_coordinates(other)
    bits_of_one(0, cube.place())
  }
}

pub proof fn same_bits_are_equal(a: Brick, b: Brick) {
  require every bit in 0..64 { has(a, bit) == has(b, bit) }
  claim a == b by bits
}

pub spec fn is_part(part: Brick, cubes: Brick) -> Bool { part & ~cubes == 0 }

pub proof fn bits_of_part(part: Brick, cubes: Brick) {
  claim is_part(part, cubes) == every bit in 0..64 {
    if has(part, bit) { has(cubes, bit) }
  } by bits
}
