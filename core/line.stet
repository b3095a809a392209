// Which of a node's sixty-four children a segment's line touches, if it went on forever both ways.

import masks
import ./brick { Brick, coordinate, has }
import ./frame { max_coordinate }

// These ranges follow from the limit on coordinates, and show that no product below overflows.
// A Delta is from a segment's start to its end, and an Offset is from its start to a cube's corner.
pub type Delta = Int where -2 * max_coordinate <= it <= 2 * max_coordinate
pub type Offset = Int where -3 * max_coordinate <= it <= 3 * max_coordinate

// A node's children are single cubes, or else are shorter than the map and its shell together. In
// that case the map is at least three cubes long, so a child is at most a third longer than the
// map.
pub type ChildSide = Int where 0 < it <= max_coordinate * 4 / 3

// One axis of a segment, with the offset of a node's lowest corner.
pub data Run { offset: Offset, delta: Delta }

// Returns the children whose outline the line crosses when it's seen along each of the three axes.
pub simd fn crossed_children(x: Run, y: Run, z: Run, side: ChildSide) -> Brick {
  claim never panics
  claim every bit in 0..64 {
    has(result, bit)
      == (is_crossed(x, coordinate(bit, :x), y, coordinate(bit, :y), side)
        and is_crossed(x, coordinate(bit, :x), z, coordinate(bit, :z), side)
        and is_crossed(y, coordinate(bit, :y), z, coordinate(bit, :z), side))
  }

  brick.extruded(crossed_squares(x, y, side), :z)
    & brick.extruded(crossed_squares(x, z, side), :y)
    & brick.extruded(crossed_squares(y, z, side), :x)
}

// Returns the squares that the line touches when it's seen with only these two axes. The square at
// i along u and j along v is bit i + 4j.
//
// A cross product says which side of the line a corner is on. The line touches a square if the
// greatest of its corners' products is at least 0 and the least is at most 0. Those two are the
// same distance apart in every square.
inline fn crossed_squares(u: Run, v: Run, side: ChildSide) -> Brick {
  claim never panics
  claim every bit in 0..16 { has(result, bit) == is_crossed(u, bit % 4, v, bit / 4, side) }

  u_step = side * v.delta
  v_step = -side * u.delta
  spread = u_step.abs() + v_step.abs()
  first = u.offset * v.delta - v.offset * u.delta + max(u_step, 0) + max(v_step, 0)

  // A negative product wraps to more than any spread, so one comparison tests both ends.
  masks.bitmask_x16(k => u64.wrap(first + (k & 3) * u_step + (k >> 2) * v_step) <= u64(spread))
}

// Says which side of the line the corner (i, j) is on, by its sign.
spec fn cross(u: Run, i: Int, v: Run, j: Int, side: Int) -> Int {
  (u.offset + i * side) * v.delta - (v.offset + j * side) * u.delta
}

// A line touches a square unless all four corners are strictly on one side of it.
pub spec fn is_crossed(u: Run, i: Int, v: Run, j: Int, side: Int) -> Bool {
  a = cross(u, i, v, j, side)
  b = cross(u, i + 1, v, j, side)
  c = cross(u, i, v, j + 1, side)
  d = cross(u, i + 1, v, j + 1, side)
  not (a > 0 and b > 0 and c > 0 and d > 0) and not (a < 0 and b < 0 and c < 0 and d < 0)
}

// Says whether the point that's part / whole of the way along is in slice i, or on a face of it.
pub spec fn is_in_slice(run: Run, i: Int, side: Int, part: Int, whole: Int) -> Bool {
  (run.offset + i * side) * whole <= part * run.delta <= (run.offset + (i + 1) * side) * whole
}

proof fn touched_square_is_crossed(
  u: Run,
  i: Int,
  v: Run,
  j: Int,
  side: Int,
  part: Int,
  whole: Int,
) {
  require whole > 0, is_in_slice(u, i, side, part, whole), is_in_slice(v, j, side, part, whole)
  claim is_crossed(u, i, v, j, side)
}

// If any point of the line is in a child, even at its corner, then the mask has that child.
pub proof fn no_touch_is_missed(
  x: Run,
  y: Run,
  z: Run,
  side: ChildSide,
  bit: Int,
  part: Int,
  whole: Int,
) {
  require 0 <= bit < 64, whole > 0
  require is_in_slice(x, coordinate(bit, :x), side, part, whole)
  require is_in_slice(y, coordinate(bit, :y), side, part, whole)
  require is_in_slice(z, coordinate(bit, :z), side, part, whole)
  claim has(crossed_children(x, y, z, side), bit)

  touched_square_is_crossed(x, coordinate(bit, :x), y, coordinate(bit, :y), side, part, whole)
  touched_square_is_crossed(x, coordinate(bit, :x), z, coordinate(bit, :z), side, part, whole)

  // The prover can find the last of the three views by itself, but the argument needs them all.
  touched_square_is_crossed(y, coordinate(bit, :y), z, coordinate(bit, :z), side, part, whole)
}
