import airspace { Airspace, Margin, Point }
import random { Rng }
import ./checks { Refuser, in_reach, nearest_to, outcome_of }
import ./maps/lawns { deck, drone, lawn, surface_scan, terrace, treetop }
import ./maps/worlds { any_landscape, any_point, any_step, open_sky }
import ./model { Model, Outcome, cube, point }

test "a drone over level ground touches down where it is, whatever is marked later" {
  var survey = lawn()
  map = survey.grow(Margin.all(1))
  if each(false, true) { survey.mark_occupied(cube(10, 10, 5), cube(10, 10, 5)) }
  expect map.nearest_touchdown(drone, 0, reach: 0) == point(10_500, 10_500, 1000)
}

test "a drone outside the map finds the nearest pad that's wholly in it" {
  map = lawn().grow(Margin.all(1))
  expect map.nearest_touchdown(Point { ..drone, x: -4000 }, 0) == point(1500, 10_500, 1000)
}

test "a search goes around a treetop, as far as its reach and its caller allow" {
  map = treetop()
  expect map.nearest_touchdown(drone, 0, reach: 3000) == point(10_500, 7500, 1000)
  expect map.nearest_touchdown(drone, 0, reach: 2999) is none
  expect map.nearest_touchdown_where(drone, 0, Int.max_value(), spot => spot.x > 10_500)
    == point(13_500, 10_500, 1000)
}

test "a search keeps away from both sides of a terrace's edge" {
  map = terrace()
  expect map.nearest_touchdown(drone, 0) == point(9500, 10_500, 1000)
  expect map.nearest_touchdown(Point { ..drone, x: 11_500 }, 0) == point(12_500, 10_500, 3000)
}

test "a search goes under a deck, around it or onto it, by the drone's height" {
  map = deck()
  expect map.nearest_touchdown(Point { ..drone, z: 6999 }, 0) == point(10_500, 10_500, 1000)
  expect map.nearest_touchdown(Point { ..drone, z: 7000 }, 0) == point(10_500, 3500, 1000)
  expect map.nearest_touchdown(Point { ..drone, z: 9000 }, 0) == point(10_500, 10_500, 9000)
}

test "with an odd side, both searches round a column's middle down" {
  var survey = open_sky(20, 20, 20, side: 3)
  survey.mark_ground(cube(0, 0, 0), cube(19, 19, 0))
  (map, from) = (survey.grow(Margin.all(0)), point(12, 11, 40))
  expect map.nearest_touchdown(from, 0) == point(13, 10, 3)
  expect map.nearest_landing(from, 4) == point(13, 10, 4)
}

test "there's no touchdown under unsurveyed space" {
  expect surface_scan(7).grow(Margin.all(1)).nearest_touchdown(drone, 0) is none
}

test "a pad on a roof is taken if it's wide enough" {
  var survey = lawn()
  survey.mark_occupied(cube(5, 5, 1), cube(15, 15, 8))
  survey.mark_ground(cube(9, 9, 9), cube(11, 11, 9))
  from = Point { ..drone, x: 12_500 }
  expect survey.grow(Margin.all(1)).nearest_touchdown(from, 0) == point(10_500, 10_500, 10_000)
  expect survey.grow(Margin.all(2)).nearest_touchdown(from, 0) == point(12_500, 2500, 1000)
}

test "there's no touchdown from above or below the map, or for a pad that's wider than it" {
  from = Point { ..drone, z: each(-500_000_000, -1, 999, 19_000, 500_000_000) }
  expect lawn().grow(Margin.all(1)).nearest_touchdown(from, each(0, Int.max_value())) is none

  margin =
    each(Margin { x: 10, y: 0, z: 0 }, Margin { x: 0, y: 1 << 56, z: 0 }, Margin.all(1 << 56))
  expect lawn().grow(margin).nearest_touchdown(drone, 0) is none
}

test "a search finds the only pad of a large map, from any corner" {
  var survey = open_sky(700, 500, 40)
  survey.mark_ground(cube(300, 200, 0), cube(340, 266, 20))
  from = point(each(-500_000_000, 0, 6999), each(0, 500_000_000), 300)
  expect survey.grow(Margin { x: 20, y: 33, z: 2 }).nearest_touchdown(from, 0)
    == point(3205, 2335, 210)
}

// Returns the touchdown of each column that has one, by y and then by x.
fn touchdowns(plain: Model, height: Int, descend: fn(Point) -> Outcome) -> List<Point> {
  side = plain.side
  var spots = List<Point>()
  for y in 0..plain.extent.y {
    for x in 0..plain.extent.x {
      middle = point(x * side + side / 2, y * side + side / 2, height)
      if descend(middle) is :touchdown(spot) { spots.push(spot) }
    }
  }

  spots
}

fn check_search(map: Airspace, spots: [Point], side: Int, from: Point, step: Int, edit rng: Rng) {
  expect map.nearest_touchdown(from, step) == nearest_to(from, spots)

  reach = min(rng.below(40 * side), 2_000_000_000)
  var caller = Refuser { refusals: [0, 1, 50, 100_000][rng.below(4)] }
  found = map.nearest_touchdown_where(from, step, reach, spot => caller.accept(spot))
  caller.check_search(from, in_reach(from, reach, spots), found)
}

test "the nearest touchdown agrees with the model's descent in every column" (seed: u64) {
  var rng = random.new(seed)
  world = any_landscape(edit rng)
  margin = Margin { x: rng.below(2), y: rng.below(2), z: rng.below(3) }
  map = world.survey.grow(margin)
  (height, step) = (any_point(edit rng, world.model).z, any_step(edit rng))
  spots = touchdowns(world.model, height, from => world.model.descent(from, margin, step))
  for _ in 0..10 {
    from = Point { ..any_point(edit rng, world.model), z: height }
    check_search(map, spots, world.model.side, from, step, edit rng)
  }
}

// The model is too slow for pads that cover several tiles.
test "the nearest touchdown agrees with checking every column, with wide margins" (seed: u64) {
  var rng = random.new(seed)
  world = any_landscape(edit rng)
  extent = world.model.extent
  margin = Margin {
    x: rng.below(extent.x / 3 + 1),
    y: rng.below(extent.y / 3 + 1),
    z: rng.below(3),
  }

  map = world.survey.grow(margin)
  for _ in 0..5 {
    (from, step) = (any_point(edit rng, world.model), any_step(edit rng))
    spots = touchdowns(world.model, from.z, middle => outcome_of(map, middle, step))
    check_search(map, spots, world.model.side, from, step, edit rng)
  }
}
