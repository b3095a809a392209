import airspace { Margin, Point, Refusal }
import random
import ./checks { outcome_of }
import ./maps/lawns { add_lawn, blank, deck, drone, lawn, surface_scan, terrace, treetop }
import ./maps/worlds { any_landscape, any_point, any_step, any_world }
import ./model { cube, point }

test "a descent to level ground goes through the ground's margin" {
  expect lawn().grow(Margin.all(each(1, 3))).check_descent(drone, 0) == point(10_500, 10_500, 1000)
}

test "the ground still obstructs a segment, and a later mark doesn't change a grown map" {
  var survey = lawn()
  map = survey.grow(Margin.all(1))
  if each(false, true) { survey.mark_occupied(cube(10, 10, 5), cube(10, 10, 5)) }

  touchdown = map.check_descent(drone, 0)
  expect touchdown == point(10_500, 10_500, 1000)
  expect map.first_obstruction(drone, touchdown) is some(hit)
    and hit.cube == cube(10, 10, 1)
    and hit.cause == :obstacle
}

test "a descent starts between the ground and the ceiling's margin, and away from the sides" {
  map = lawn().grow(Margin.all(1))
  expect map.check_descent(Point { ..drone, z: 999 }, 0) fails :too_low
  expect map.check_descent(Point { ..drone, z: each(1000, 18_999) }, 0).z == 1000
  expect map.check_descent(Point { ..drone, z: 19_000 }, 0) fails :unsurveyed
  expect map.check_descent(Point { ..drone, x: 500 }, 0) fails :unsurveyed
}

test "a treetop refuses a descent, unless the drone is under its margin" {
  map = treetop()
  expect map.check_descent(drone, 0) fails :obstacle
  expect map.check_descent(Point { ..drone, z: 3999 }, 0) == point(10_500, 10_500, 1000)
  expect map.check_descent(Point { ..drone, z: 4000 }, 0) fails :obstacle
}

test "a terrace needs a step as high as it is" {
  map = terrace()
  expect map.check_descent(drone, 1) fails :uneven
  expect map.check_descent(drone, 2) == point(10_500, 10_500, 1000)
  expect map.check_descent(Point { ..drone, x: 11_000 }, 2) == point(11_000, 10_500, 3000)
  expect map.check_descent(Point { ..drone, z: 2500 }, 0) fails :too_low
}

test "over the corner of four columns, a descent ends on the highest" {
  var survey = lawn()
  survey.mark_ground(cube(11, 11, 1), cube(11, 11, 2))
  (map, over_corner) = (survey.grow(Margin.all(0)), point(11_000, 11_000, 15_000))
  expect map.check_descent(over_corner, 2) == point(11_000, 11_000, 3000)
  expect map.check_descent(over_corner, 1) fails :uneven
  expect map.check_descent(Point { ..over_corner, y: 10_999 }, 0) == point(11_000, 10_999, 1000)
}

test "an obstacle under a ledge doesn't count, if the step allows the ledge" {
  var survey = lawn()
  survey.mark_ground(cube(11, 0, 2), cube(19, 19, 2))
  survey.mark_occupied(cube(11, 10, 1), cube(11, 10, 1))
  (map, from) = (survey.grow(Margin.all(2)), Point { ..drone, x: 10_999 })
  expect map.check_descent(from, 2) == point(10_999, 10_500, 1000)
  expect map.check_descent(from, 1) fails :uneven
}

test "something in the grass isn't ground, whichever is marked first" {
  var survey = blank()
  is_ground_first = each(false, true)
  if is_ground_first { add_lawn(edit survey) }
  if each(false, true) {
    survey.mark_occupied(cube(12, 10, 0), cube(12, 10, 0))
  } else {
    survey.mark_wire(point(12_200, 10_500, 500), point(12_800, 10_500, 500))
  }

  if not is_ground_first { add_lawn(edit survey) }

  map = survey.grow(Margin.all(1))
  expect map.check_descent(Point { ..drone, x: 10_999 }, 0) == point(10_999, 10_500, 1000)
  expect map.check_descent(Point { ..drone, x: 11_000 }, 0) fails :obstacle
}

test "what's under the surface needn't be surveyed, but what's over it has to be" {
  expect surface_scan(6).grow(Margin.all(1)).check_descent(drone, 0) == point(10_500, 10_500, 6000)

  var survey = surface_scan(7)
  expect survey.grow(Margin.all(1)).check_descent(drone, 0) fails :unsurveyed
  survey.mark_occupied(cube(11, 11, 6), cube(11, 11, 6))
  expect survey.grow(Margin.all(1)).check_descent(drone, 0) fails :obstacle
}

test "a pad that's wider than the map is refused for an obstacle anywhere in it" {
  margin = Margin { x: 1 << 56, y: 1 << 56, z: 0 }
  from = Point { ..drone, x: each(-500_000_000, 10_500, 500_000_000) }
  var survey = lawn()
  expect survey.grow(margin).check_descent(from, 0) fails :unsurveyed
  survey.mark_occupied(cube(19, 19, 3), cube(19, 19, 3))
  expect survey.grow(margin).check_descent(from, 0) fails :obstacle
  expect survey.grow(Margin.all(1 << 56)).check_descent(from, 0) fails :unsurveyed
}

test "a take-off from under a deck isn't where the descent touches down" {
  (under_deck, on_deck) = (point(10_500, 10_500, 1000), point(10_500, 10_500, 9000))
  touchdown = deck().check_descent(drone, 0)
  expect touchdown == on_deck and touchdown != under_deck
}

test "a refusal says what's wrong" {
  expect Refusal.all.map(refusal => "{refusal}") == [
    "there's an obstacle in the way down",
    "part of the way down hasn't been surveyed",
    "some of the ground is above the drone",
    "the ground is too uneven",
  ]
}

test "a descent agrees with looking down every column" (seed: u64) {
  var rng = random.new(seed)
  world = if rng.chance(0.8) { any_landscape(edit rng) } else { any_world(edit rng) }
  margin = Margin { x: rng.below(4), y: rng.below(4), z: rng.below(4) }
  map = world.survey.grow(margin)
  for _ in 0..100 {
    (from, step) = (any_point(edit rng, world.model), any_step(edit rng))
    expect outcome_of(map, from, step) == world.model.descent(from, margin, step)
  }
}
