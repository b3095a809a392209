import airspace { Extent, Survey, TooLarge }
import random
import ./maps/worlds { any_world, open_sky }
import ./model { cube }
import ./plain { PlainSurvey }

test "a new map is blocked until it's surveyed" {
  var survey = Survey.new(Extent { x: 9, y: 9, z: 9 }, 10)
  expect survey.blocked_by(cube(4, 4, 4)) == :unsurveyed
  survey.mark_surveyed(cube(0, 0, 0), cube(4, 4, 4))
  expect survey.blocked_by(cube(4, 4, 4)) is none
  expect survey.blocked_by(cube(5, 4, 4)) == :unsurveyed
}

test "a later survey doesn't erase an obstacle" {
  var survey = Survey.new(Extent { x: 9, y: 9, z: 9 }, 10)
  survey.mark_occupied(cube(3, 3, 3), cube(3, 3, 3))
  survey.mark_surveyed(cube(0, 0, 0), cube(8, 8, 8))
  expect survey.blocked_by(cube(3, 3, 3)) == :obstacle
}

test "a box's corners may come in any order" {
  var survey = open_sky(9, 9, 9)
  survey.mark_occupied(cube(6, 1, 5), cube(2, 4, 0))
  expect survey.blocked_by(cube(2, 1, 5)) == :obstacle
}

test "space outside the map can't be surveyed" {
  var survey = Survey.new(Extent { x: 5, y: 5, z: 5 }, 10)
  least = Int.min_value()
  most = Int.max_value()
  survey.mark_surveyed(cube(least, least, least), cube(most, most, most))
  survey.mark_occupied(cube(most, 0, 0), cube(most, 4, 4))
  expect survey.blocked_by(cube(4, 4, 4)) is none
  expect survey.blocked_by(cube(each(least, -1, 5, most), 0, 0)) == :unsurveyed
}

test "a map that's too large is refused" {
  expect Survey.new(Extent { x: 500_000, y: 1, z: 1 }, 1000) succeeds
  expect Survey.new(Extent { x: 500_001, y: 1, z: 1 }, 1000) fails :past_max_coordinate
  expect Survey.new(Extent { x: 1, y: 1, z: Int.max_value() }, 2) fails :past_max_coordinate

  most = 250_000_000
  expect Survey.new(Extent { x: most, y: most, z: most }, 2) fails :past_address_space
}

test "a survey agrees with the model on every cube" (seed: u64) {
  var rng = random.new(seed)
  world = any_world(edit rng)
  for at in world.model.cubes() {
    expect world.survey.blocked_by(at) == world.model.blocked_by(at)
  }
}

test "a refusal says what's too large" {
  expect "{TooLarge.past_max_coordinate}" == "the map reaches past 500000000, so use a larger unit"
  expect "{TooLarge.past_address_space}" == "the map has too many cubes to hold in memory"
}

// Boxes end at few places, so that many nodes are equal, and fill up or are changed again.
test "changing one of many equal nodes leaves the others as they were" (seed: u64) {
  var rng = random.new(seed)
  extent = Extent { x: 100, y: 40, z: 40 }
  var survey = Survey.new(extent, 10), plain = PlainSurvey.new(extent, 10)
  for _ in 0..rng.between(1, 80) {
    corner = cube(8 * rng.below(13), 8 * rng.below(5), 8 * rng.below(5))
    var opposite = cube(corner.x + 8 * rng.below(9), corner.y + 7, corner.z + 8 * rng.below(3))
    if rng.chance(0.3) { opposite = corner }
    if rng.chance(0.5) {
      survey.mark_occupied(corner, opposite)
      plain.mark_occupied(corner, opposite)
    } else {
      survey.mark_surveyed(corner, opposite)
      plain.mark_surveyed(corner, opposite)
    }
  }

  for _ in 0..5000 {
    at = cube(4 * rng.below(25), 4 * rng.below(10), 4 * rng.below(10))
    expect survey.blocked_by(at) == plain.blocked_by(at)
  }
}
