import airspace { Cube, Extent, Margin, Point }
import random
import ./maps/lawns { drone, lawn }
import ./maps/worlds { any_segment, any_world, open_sky }
import ./model { Model, cube, first_touch, point }

fn cubes_of_wire(empty: Model, from: Point, to: Point) -> List<Cube> {
  var survey = open_sky(empty.extent.x, empty.extent.y, empty.extent.z, empty.side)
  survey.mark_wire(from, to)
  empty.cubes().filter(at => survey.blocked_by(at) == :obstacle)
}

fn room(count: Int, side: Int) -> Model {
  Model { extent: Extent { x: count, y: count, z: count }, side }
}

test "a wire through a corner occupies all eight cubes that meet there" {
  expect cubes_of_wire(room(8, 10), point(25, 25, 25), point(35, 35, 35)).size == 8
}

test "a wire that just misses an edge leaves the cube behind it" {
  expect cubes_of_wire(room(8, 10), point(25, 25, 5), point(36, 35, 5))
    == [cube(2, 2, 0), cube(3, 2, 0), cube(3, 3, 0)]
}

test "a wire of no length on the lawn spoils both columns that it touches" {
  var survey = lawn()
  survey.mark_wire(point(10_000, 10_500, 1000), point(10_000, 10_500, 1000))
  map = survey.grow(Margin.all(0))
  expect map.check_descent(Point { ..drone, x: each(9500, 10_500) }, 0) fails :obstacle
  expect map.nearest_touchdown(drone, 0) == point(10_500, 9500, 1000)
}

test "wires between the farthest points don't overflow" {
  far = 500_000_000
  count = each(1, 3, 15)
  empty = room(count, far / count)
  from = point(each(-far, far), each(-far, far), each(-far, far))
  for to in [point(-from.x, -from.y, -from.z), point(far, far, far), point(-from.x, far, 1)] {
    inside = empty.cubes().filter(at => [at.x, at.y, at.z].all(n => 0 <= n < count))
    expect cubes_of_wire(empty, from, to)
      == inside.filter(at => first_touch(from, to, at, empty.side) is not none)
  }
}

test "a wire occupies exactly the cubes that it touches, and erases nothing" (seed: u64) {
  var rng = random.new(seed)
  world = any_world(edit rng)
  cubes = world.model.cubes()
  for _ in 0..8 {
    (from, to) = any_segment(edit rng, world.model)
    var survey = copy world.survey
    survey.mark_wire(from, to)
    for at in cubes {
      is_marked =
        world.model.is_in_map(at) and first_touch(from, to, at, world.model.side) is not none
      expect survey.blocked_by(at)
        == if is_marked { :obstacle } else { world.survey.blocked_by(at) }
    }
  }
}

// Each wire runs along the map's side, in the cubes just outside it.
test "the part of a wire that's outside the map isn't grown as an obstacle" {
  (y, beside) = each((-5, 0), (85, 7))
  var survey = open_sky(8, 8, 8)
  survey.mark_wire(point(5, y, 45), point(75, y, 45))
  expect survey.grow(Margin.all(1)).blocked_by(cube(4, beside, 4)) == :unsurveyed
}
