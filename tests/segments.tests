import airspace { Airspace, Cube, Margin, Obstruction }
import random
import ./checks { check_segment }
import ./maps/worlds { any_segment, any_small_margin, any_world, open_sky }
import ./model { Time, cube, first_touch, point }

fn sky_with(obstacles: [Cube], count: Int, side: Int = 10) -> Airspace {
  var survey = open_sky(count, count, count, side)
  for at in obstacles { survey.mark_occupied(at, at) }
  survey.grow(Margin.all(0))
}

// The cubes are on each side of a face between bricks, and between the nodes of two higher levels.
test "a segment that only touches a corner is blocked, and one that just misses it is clear" {
  n = each(2, 3, 14, 15, 62, 63)
  map = sky_with([cube(n, n, n)], 70)
  for corner in 0..8 {
    // Each sign points away from the cube at this corner.
    signs = [0, 1, 2].map(axis => if (corner >> axis) & 1 == 1 { 1 } else { -1 })
    at = signs.map(sign => 10 * n + 5 + 5 * sign)
    for lift in [0, 1] {
      from = point(at[0] + 14 * signs[0], at[1] - 7 * signs[1], at[2] + (lift - 7) * signs[2])
      to = point(at[0] - 14 * signs[0], at[1] + 7 * signs[1], at[2] + (lift + 7) * signs[2])
      grazed = Obstruction { cube: cube(n, n, n), cause: :obstacle, fraction: 0.5 }
      expected: Obstruction? = if lift == 0 { grazed } else { none }
      expect map.first_obstruction(from, to) == expected
      expect map.first_obstruction(to, from) == expected
    }
  }
}

test "a segment can't slip between two cubes that share only an edge" {
  map = sky_with([cube(2, 3, 4), cube(3, 2, 4)], 8)
  expect not map.is_clear(point(25, 25, 45), point(35, 35, 45))
}

test "a segment that ends on a face is blocked, as is a point there" {
  map = sky_with([cube(4, 4, 4)], 8)
  expect map.first_obstruction(point(5, 45, 45), point(40, 45, 45))?.fraction == 1.0
  expect map.is_clear(point(5, 45, 45), point(39, 45, 45))
  expect map.first_obstruction(point(50, 50, 50), point(50, 50, 50))?.fraction == 0.0
  expect map.is_clear(point(51, 50, 50), point(51, 50, 50))
}

test "a level flight between two layers meets the nearer obstacle, in either layer" {
  (near, far) = each((2, 3), (3, 2))
  map = sky_with([cube(5, 1, near), cube(6, 1, far)], 12)
  expect map.first_obstruction(point(5, 15, 30), point(105, 15, 30))?.cube == cube(5, 1, near)
  expect map.first_obstruction(point(105, 15, 30), point(5, 15, 30))?.cube == cube(6, 1, far)
}

test "a segment that leaves the map, or starts outside it, is blocked" {
  map = sky_with([], 8)
  expect map.is_clear(point(1, 1, 1), point(79, 79, 79))
  expect map.first_obstruction(point(45, 45, 40), point(45, 45, 120))
    == Obstruction { cube: cube(4, 4, 8), cause: :unsurveyed, fraction: 0.5 }
  expect map.first_obstruction(point(-500, 45, 45), point(45, 45, 45))
    == Obstruction { cube: cube(-50, 4, 4), cause: :unsurveyed, fraction: 0.0 }
  expect not map.is_clear(point(0, 45, 45), point(45, 45, 45))
}

test "a miss by one unit is told from a touch, at the largest coordinates" {
  side = 100_000_000
  map = sky_with([cube(3, 1, 2)], 5, side)
  from = point(side + 1, 1, 5 * side / 2)
  expect not map.is_clear(from, point(5 * side - 1, 4 * side - 1, from.z))
  expect map.is_clear(from, point(5 * side - 2, 4 * side - 1, from.z))
}

test "the first obstruction agrees with trying every blocked cube" (seed: u64) {
  var rng = random.new(seed)
  world = any_world(edit rng)
  margin = any_small_margin(edit rng)
  map = world.survey.grow(margin)
  side = world.model.side
  blocked = world.model.cubes().filter(at => world.model.blocked_near(at, margin) is not none)
  for _ in 0..60 {
    (from, to) = any_segment(edit rng, world.model)
    start = cube(from.x.floor_div(side), from.y.floor_div(side), from.z.floor_div(side))
    expect world.survey.cube_at(from) == start

    // The list stops just outside the map, and a segment may start further out.
    var earliest: Time? = if world.model.is_in_map(start) {
      none
    } else {
      Time { part: 0, whole: 1 }
    }

    for at in blocked {
      time = first_touch(from, to, at, side) else continue
      if earliest is some(best) and not time.is_before(best) { continue }
      earliest = time
    }

    check_segment(map, side, from, to, earliest, at => world.model.blocked_near(at, margin))
  }
}

test "a level flight out of the map meets the nearer obstacle, when its layers are in two nodes" {
  (near, far) = each((14, 15), (15, 14))
  var survey = open_sky(60, 4, 30)
  survey.mark_occupied(cube(5, 1, near), cube(5, 1, near))
  survey.mark_occupied(cube(50, 1, far), cube(50, 1, far))
  hit = survey.grow(Margin.all(0)).first_obstruction(point(5, 15, 150), point(900, 15, 150))
  expect hit?.cube == cube(5, 1, near)
}

test "a map of one or two of the largest cubes can be flown in" {
  count = each(1, 2)
  side = 500_000_000 / count
  map = sky_with([], count, side)
  expect map.is_clear(point(1, 1, 1), point(side - 1, 5, 9))
  expect map.first_obstruction(point(5, 5, 4), point(5, 5, 0))?.cube == cube(0, 0, -1)
  expect map.nearest_landing_where(point(1, 1, 9), 5, Int.max_value(), spot => spot.x > side)
    == if count == 1 { none } else { point(side + side / 2, side / 2, 5) }
}
