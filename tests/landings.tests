import airspace { Airspace, Margin, Point }
import random
import ./checks { in_reach, nearest_to }
import ./maps/lawns { treetop }
import ./maps/worlds { any_point, any_small_margin, any_world, open_sky }
import ./model { Model, cube, point }

// A roof covers the whole map at layer 3, but for these holes.
fn roof_with_holes(count: Int, holes: [(Int, Int)]) -> Airspace {
  var survey = open_sky(count, count, 8)
  for y in 0..count {
    for x in 0..count {
      if not holes.has((x, y)) { survey.mark_occupied(cube(x, y, 3), cube(x, y, 3)) }
    }
  }

  survey.grow(Margin.all(0))
}

test "a drone over open ground lands straight down" {
  map = open_sky(9, 9, 9).grow(Margin.all(1))
  expect map.nearest_landing(point(42, 47, 65), 15) == point(45, 45, 15)
}

test "a column that touches the floor's margin, or leaves the map, isn't clear" {
  map = open_sky(9, 9, 9).grow(Margin.all(1))
  expect map.nearest_landing(point(45, 45, 65), 11) is not none
  expect map.nearest_landing(point(45, 45, 65), each(10, 0, -500)) is none
  expect map.nearest_landing(point(45, 45, 900), each(15, 800)) is none
  expect map.nearest_landing(point(45, 45, -800), -900) is none
}

test "only what's between the two heights matters" {
  map = roof_with_holes(9, [])
  expect map.nearest_landing(point(45, 45, 65), 41) == point(45, 45, 41)
  expect map.nearest_landing(point(45, 45, 29), 5) == point(45, 45, 5)
  expect map.nearest_landing(point(45, 45, 65), 40) is none
  expect map.nearest_landing(point(45, 45, 30), 5) is none
}

test "a column is checked upward if `down_to` is above the drone" {
  (map, drone) = (treetop(), point(10_500, 10_500, 2500))
  expect map.nearest_landing(drone, 3999) == point(10_500, 10_500, 3999)
  expect map.nearest_landing(drone, 4000) == point(10_500, 7500, 4000)
}

test "a column in a later ring wins if it's nearer" {
  map = roof_with_holes(40, [(22, 22), (27, 2)])
  expect map.nearest_landing(point(25, 25, 65), 5) == point(275, 25, 5)
}

test "a tie goes to the lowest y, and then the lowest x" {
  drone = point(105, 105, 65)
  expect roof_with_holes(20, [(10, 15), (15, 10), (5, 10)]).nearest_landing(drone, 5)
    == point(55, 105, 5)
}

test "a column at exactly the reach is taken" {
  map = roof_with_holes(20, [(13, 14)])
  expect map.nearest_landing(point(105, 105, 65), 5, reach: 50) == point(135, 145, 5)
  expect map.nearest_landing(point(105, 105, 65), 5, reach: 49) is none
}

test "a drone far outside the map finds the column that's nearest to it" {
  map = roof_with_holes(20, [(0, 19), (18, 0)])
  expect map.nearest_landing(point(-500_000_000, -500_000_000, 65), 5) == point(185, 5, 5)
}

test "a caller can pass over a column that's behind a wall" {
  var survey = open_sky(20, 3, 8)
  survey.mark_occupied(cube(2, 0, 3), cube(10, 2, 3))
  survey.mark_occupied(cube(10, 0, 0), cube(10, 2, 7))
  map = survey.grow(Margin.all(0))
  drone = point(95, 15, 65)
  expect map.nearest_landing(drone, 5) == point(115, 15, 5)
  reachable = map.nearest_landing_where(drone, 5, 1000, spot => {
    map.is_clear(drone, Point { ..spot, z: drone.z })
  })

  expect reachable == point(15, 15, 5)
}

// Returns the foot of each column that's clear between two heights, by y and then by x.
fn clear_spots(plain: Model, margin: Margin, top: Int, down_to: Int) -> List<Point> {
  side = plain.side
  var spots = List<Point>()
  if min(top, down_to) <= 0 or max(top, down_to) >= plain.extent.z * side { return spots }

  for y in 0..plain.extent.y {
    for x in 0..plain.extent.x {
      is_blocked = plain.extent.z.any_below(z => {
        is_touched = z * side <= max(top, down_to) and min(top, down_to) <= (z + 1) * side
        is_touched and plain.blocked_near(cube(x, y, z), margin) is not none
      })

      if not is_blocked {
        spots.push(point(x * side + side / 2, y * side + side / 2, down_to))
      }
    }
  }

  spots
}

test "the nearest landing agrees with trying every column" (seed: u64) {
  var rng = random.new(seed)
  world = any_world(edit rng)
  margin = any_small_margin(edit rng)
  map = world.survey.grow(margin)
  for _ in 0..6 {
    top = any_point(edit rng, world.model).z
    down_to = any_point(edit rng, world.model).z
    spots = clear_spots(world.model, margin, top, down_to)
    for _ in 0..10 {
      from = Point { ..any_point(edit rng, world.model), z: top }
      found = map.nearest_landing(from, down_to)
      expect found == nearest_to(from, spots)
      if found is some(spot) { expect map.is_clear(point(spot.x, spot.y, top), spot) }

      // Refusing most columns makes the search go further out.
      reach = rng.below(12 * world.model.side)
      allowed = spots.filter(_ => rng.chance(0.05))
      expect map.nearest_landing_where(from, down_to, reach, spot => allowed.has(spot))
        == nearest_to(from, in_reach(from, reach, allowed))
    }
  }
}
