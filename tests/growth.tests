import airspace { Extent, Margin, Survey }
import random
import ./maps/worlds { any_world, open_sky }
import ./model { cube }

test "one cube grows into a box, wherever it is in its brick" {
  at = cube(each(4..8), each(4..8), each(4..8))
  var survey = open_sky(12, 12, 12)
  survey.mark_occupied(at, at)
  map = survey.grow(Margin { x: 1, y: 2, z: 3 })
  for z in 0..12 {
    for y in 0..12 {
      for x in 0..12 {
        is_near = (x - at.x).abs() <= 1 and (y - at.y).abs() <= 2 and (z - at.z).abs() <= 3
        expect (map.blocked_by(cube(x, y, z)) == :obstacle) == is_near
      }
    }
  }
}

// Returns a list's items in a rotated order, so that one test covers each axis.
fn turned(items: [Int; 3], axis: Int) -> [Int; 3] {
  [items[(3 - axis) % 3], items[(4 - axis) % 3], items[(5 - axis) % 3]]
}

test "a margin of many bricks is exact on each axis, even from the map's edge" {
  axis = each(0..3)
  size = turned([42, 1, 1], axis)
  for source in [0, 1, 2, 3, 20, 41] {
    var survey = open_sky(size[0], size[1], size[2])
    at = turned([source, 0, 0], axis)
    survey.mark_occupied(cube(at[0], at[1], at[2]), cube(at[0], at[1], at[2]))
    for reach in 0..50 {
      margin = turned([reach, 0, 0], axis)
      map = survey.grow(Margin { x: margin[0], y: margin[1], z: margin[2] })
      for n in 0..42 {
        probe = turned([n, 0, 0], axis)
        cause = map.blocked_by(cube(probe[0], probe[1], probe[2]))
        expect (cause == :obstacle) == ((n - source).abs() <= reach)
        expect (cause is none) == ((n - source).abs() > reach and reach <= n < 42 - reach)
      }
    }
  }
}

test "unsurveyed space gets the margin too" {
  var survey = Survey.new(Extent { x: 20, y: 9, z: 9 }, 10)
  survey.mark_surveyed(cube(0, 0, 0), cube(9, 8, 8))
  map = survey.grow(Margin.all(2))
  expect map.blocked_by(cube(7, 4, 4)) is none
  expect map.blocked_by(cube(8, 4, 4)) == :unsurveyed
  expect map.blocked_by(cube(4, 4, 6)) is none
  expect map.blocked_by(cube(4, 4, 7)) == :unsurveyed
}

test "a margin far larger than the map fills it" {
  var survey = open_sky(9, 9, 9)
  survey.mark_occupied(cube(0, 0, 0), cube(0, 0, 0))
  expect survey.grow(Margin.all(1 << 56)).blocked_by(cube(8, 8, 8)) == :obstacle
}

test "a grown map agrees with the model on every cube" (seed: u64) {
  var rng = random.new(seed)
  world = any_world(edit rng)
  var reach = [rng.below(2), rng.below(2), rng.below(6)]
  rng.shuffle(edit reach)
  margin = Margin { x: reach[0], y: reach[1], z: reach[2] }
  map = world.survey.grow(margin)
  for at in world.model.cubes() {
    expect map.blocked_by(at) == world.model.blocked_near(at, margin)
  }
}

test "a margin of many nodes is exact on each axis" {
  axis = each(0..3)
  size = turned([400, 1, 1], axis)
  for source in [0, 14, 15, 200, 399] {
    var survey = open_sky(size[0], size[1], size[2])
    at = turned([source, 0, 0], axis)
    survey.mark_occupied(cube(at[0], at[1], at[2]), cube(at[0], at[1], at[2]))
    for reach in [63, 64, 65, 80, 97, 145, 199, 398, 399] {
      margin = turned([reach, 0, 0], axis)
      map = survey.grow(Margin { x: margin[0], y: margin[1], z: margin[2] })
      for n in 0..400 {
        probe = turned([n, 0, 0], axis)
        cause = map.blocked_by(cube(probe[0], probe[1], probe[2]))
        expect (cause == :obstacle) == ((n - source).abs() <= reach)
        expect (cause is none) == ((n - source).abs() > reach and reach <= n < 400 - reach)
      }
    }
  }
}
