// Finds the nearest column of cubes that's clear between two heights.
//
// A stack of bricks answers for its sixteen columns at once. Stacks are tried in square rings
// around the drone, until a whole ring is further away than the best column so far.

import ./brick { Brick }
import ./frame { Coordinate, Frame, Point, max_coordinate }
import ./pyramid { Pyramid }
import ./xyz { Xyz }

// No two points are this far apart over the ground, and its square fits in an Int.
const past_every_point = 3 * max_coordinate

// Columns rank by their squared distance, and then by y and x.
type Rank = (Int, Int, Int)

// Returns the point at the height `down_to` in the middle of the best column.
pub fn nearest(
  blocked: Pyramid,
  layout: Frame,
  from: Point,
  down_to: Coordinate,
  reach: Int,
  accept: fn(Point) -> Bool,
) -> Point? {
  (lowest, highest) = layout.layers_touched(from.z, down_to)
  if lowest > highest { return none }  // The whole descent is above or below the map.

  // The rings start from the map's nearest point, which is the drone's own if it's over the map.
  center = layout.nearest_in_map(from)
  position = layout.position_of(layout.cube_at(center)) else panic("the center is in the map")
  home = position.ancestor(1)
  size = layout.grid_size()
  last_ring = max(max(home.x, size.x - 1 - home.x), max(home.y, size.y - 1 - home.y))

  var best: Point? = none
  var best_rank: Rank = (square(min(reach, past_every_point)), Int.max_value(), Int.max_value())
  for ring in 0..=last_ring {
    gap = 4 * max(ring - 1, 0) * layout.side
    if squared_distance(from, center) + square(gap) > best_rank.0 { break }

    each_in_ring(home, ring, size, (x, y) => {
      var columns = clear_columns(blocked, x, y, lowest, highest)
      while columns != 0 {
        column = brick.child_at(Xyz { x, y, z: 0 }, columns.trailing_zeros())
        columns &= columns - 1
        spot = layout.middle_of_column(column, down_to)
        rank: Rank = (squared_distance(from, spot), spot.y, spot.x)
        if rank < best_rank and accept(spot) { (best, best_rank) = (spot, rank) }
      }
    })
  }

  best
}

fn square(n: Int) -> Int { n * n }

fn squared_distance(a: Point, b: Point) -> Int { square(a.x - b.x) + square(a.y - b.y) }

// Visits the grid's stacks that are `ring` from home along x or y, and no further along the other.
inline fn each_in_ring(home: Xyz, ring: Int, size: Xyz, visit: fn(Int, Int)) {
  for y in [home.y - ring, home.y + ring][..if ring == 0 { 1 } else { 2 }] {
    if not 0 <= y < size.y { continue }
    for x in max(home.x - ring, 0)..min(home.x + ring + 1, size.x) { visit(x, y) }
  }

  for x in [home.x - ring, home.x + ring] {
    if not 0 <= x < size.x { continue }
    for y in max(home.y - ring + 1, 0)..min(home.y + ring, size.y) { visit(x, y) }
  }
}

// Returns the columns of a stack that are clear in these layers of cubes, as a brick's bottom
// layer. It only reads the bricks that their parents say hold something.
fn clear_columns(blocked: Pyramid, x: Int, y: Int, lowest: Int, highest: Int) -> Brick {
  stack = brick.column_of(x, y)
  var clear = brick.bottom_layer
  for z in (lowest >> 4)..=(highest >> 4) {
    parent = Xyz { x: x >> 2, y: y >> 2, z }
    in_range = brick.between(:z, (lowest >> 2) - 4 * z, (highest >> 2) - 4 * z)
    var bricks = blocked.word(1, parent) & stack & in_range
    while bricks != 0 {
      at = brick.child_at(parent, bricks.trailing_zeros())
      bricks &= bricks - 1
      cubes = blocked.word(0, at) & brick.between(:z, lowest - 4 * at.z, highest - 4 * at.z)
      clear &= ~brick.shadow(cubes)
      if clear == 0 { return 0 }
    }
  }

  clear
}
