// A map with six levels of words is too large to try cube by cube. But a grown box is a box, so
// segments can be compared with a list of those.

import airspace { Margin }
import random { Rng }
import ./maps/worlds { open_sky }
import ./model { Block, cube, first_touch_of_block, point }

test "long segments over a large map agree with a list of boxes" {
  var rng = random.new(7)
  side = 4
  var survey = open_sky(1100, 300, 70, side)

  // The first six boxes are the margins of the map's faces.
  var grown: List<Block> = [
    Block { corner: cube(-9, -9, -9), opposite: cube(1, 309, 79) },
    Block { corner: cube(-9, -9, -9), opposite: cube(1109, 4, 79) },
    Block { corner: cube(-9, -9, -9), opposite: cube(1109, 309, 0) },
    Block { corner: cube(1098, -9, -9), opposite: cube(1109, 309, 79) },
    Block { corner: cube(-9, 295, -9), opposite: cube(1109, 309, 79) },
    Block { corner: cube(-9, -9, 69), opposite: cube(1109, 309, 79) },
  ]

  for _ in 0..300 {
    low = cube(rng.below(1080), rng.below(280), rng.below(60))
    high = cube(low.x + rng.below(9), low.y + rng.below(9), low.z + rng.below(9))
    survey.mark_occupied(low, high)
    grown.push(Block {
      corner: cube(low.x - 2, low.y - 5, low.z - 1),
      opposite: cube(high.x + 2, high.y + 5, high.z + 1),
    })
  }

  map = survey.grow(Margin { x: 2, y: 5, z: 1 })
  var clear_count = 0
  for _ in 0..3000 {
    from = point(rng.between(0, 4400), rng.between(0, 1200), rng.between(0, 280))
    height = if rng.chance(0.5) { from.z } else { rng.between(0, 280) }
    to = point(rng.between(0, 4400), rng.between(0, 1200), height)
    earliest = grown
      .filter_map(block => first_touch_of_block(from, to, block, side))
      .map(time => F64(time.part) / F64(time.whole))
      .min_by(fraction => fraction)
    expect map.first_obstruction(from, to)?.fraction == earliest
    clear_count += Int(earliest is none)
  }

  expect 500 < clear_count < 2500
}

// The skyline is consulted in floats, which are coarsest far from the origin. Each cube here is in
// a corner of its tile, so a segment that only grazes it from outside has no other reason to stop.
fn graze_a_cube(edit rng: Rng, extent: [Int; 3], side: Int) {
  at = extent.map(count => 16 * rng.between(1, count / 16 - 1) - rng.between(1, 2))
  var survey = open_sky(extent[0], extent[1], extent[2], side)
  survey.mark_occupied(cube(at[0], at[1], at[2]), cube(at[0], at[1], at[2]))
  map = survey.grow(Margin.all(0))
  for _ in 0..2000 {
    // The segment goes through a corner, and ends there or as far beyond as it began before.
    corner = at.map(n => (n + rng.below(2)) * side)
    offset = [0, 1, 2].map(axis => {
      room = min(corner[axis], extent[axis] * side - corner[axis]) - 1
      rng.between(-room, room) / [1, 1, 30, 1000][rng.below(4)]
    })

    beyond = rng.below(2)
    from = point(corner[0] - offset[0], corner[1] - offset[1], corner[2] - offset[2])
    to = point(
      corner[0] + beyond * offset[0],
      corner[1] + beyond * offset[1],
      corner[2] + beyond * offset[2],
    )
    expect map.first_obstruction(from, to)?.cube == cube(at[0], at[1], at[2])
    expect not map.is_clear(to, from)
  }
}

test "no rounding lets a segment past a corner that it touches, on the longest map" (seed: u64) {
  set_time_limit(120s)
  var rng = random.new(seed)
  side = [2, 3, 499, 15_259][rng.below(4)]
  graze_a_cube(edit rng, if rng.chance(0.5) { [32_766, 130, 70] } else { [130, 32_766, 70] }, side)
}

// Here many segments are steep, which magnifies an error along the ground.
test "no rounding lets a segment past a corner that it touches, on the tallest map" (seed: u64) {
  var rng = random.new(seed)
  side = [2, 3, 499, 122_129][rng.below(4)]
  graze_a_cube(edit rng, if rng.chance(0.5) { [500, 40, 4094] } else { [40, 500, 4094] }, side)
}

test "no rounding lets a segment past a corner that it touches, on a map that's both" {
  set_time_limit(120s)
  var rng = random.new(8)
  (extent, side) = each(([32_766, 40, 4094], 15_259), ([40, 32_766, 4094], 3))
  graze_a_cube(edit rng, extent, side)
}
