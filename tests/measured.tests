// Boxes that are given by their measured corners, as points.

import airspace { Cube, Extent, Margin, Obstruction, Point, Survey }
import random
import ./checks { outcome_of }
import ./maps/lawns { blank }
import ./maps/worlds { any_segment, any_small_margin, any_world }
import ./model { Block, Model, cube, first_touch_of_box, point }

const origin = Point { x: 0, y: 0, z: 0 }
const far_corner = Point { x: 20_000, y: 20_000, z: 20_000 }

fn cubes_of_field() -> List<Cube> {
  field = Model { extent: Extent { x: 20, y: 20, z: 20 }, side: 1000 }
  field.cubes().filter(at => field.is_in_map(at))
}

fn cubes_from(corner: Cube, opposite: Cube) -> List<Cube> {
  cubes_of_field().filter(at => Block { corner, opposite }.has(at))
}

fn scan(corner: Point, opposite: Point) -> Survey {
  var survey = blank()
  survey.mark_surveyed_by_points(corner, opposite)
  survey
}

fn field() -> Survey { scan(origin, far_corner) }

fn field_with(corner: Point, opposite: Point) -> Survey {
  var survey = field()
  survey.mark_occupied_by_points(corner, opposite)
  survey
}

fn obstacles_in(survey: Survey, margin: Int = 0) -> List<Cube> {
  map = survey.grow(Margin.all(margin))
  cubes_of_field().filter(at => map.blocked_by(at) == :obstacle)
}

fn clear_in(survey: Survey) -> List<Cube> {
  map = survey.grow(Margin.all(0))
  cubes_of_field().filter(at => map.blocked_by(at) is none)
}

test "a scan of the whole map, or more, clears every cube of it and none outside" {
  far = 500_000_000
  (corner, opposite) = each((origin, far_corner), (point(far, -far, far), point(-far, far, -far)))
  survey = scan(corner, opposite)
  expect clear_in(survey).size == 8000

  map = survey.grow(Margin.all(0))
  expect map.is_clear(point(500, 500, 500), point(19_500, 19_500, 19_500))
  expect not map.is_clear(point(500, 500, 500), point(each(0, 20_000), 500, 500))
}

test "a cube that a scan only partly covers stays unsurveyed" {
  expect clear_in(scan(point(5000, 5001, 4999), point(8000, 7999, 8001)))
    == cubes_from(cube(5, 6, 5), cube(7, 6, 7))
}

test "a scan that covers no whole cube of the map clears nothing" {
  (from, to) = each((5000, 5000), (5200, 5800), (5001, 6999), (-3000, 999), (19_001, 30_000))
  expect clear_in(scan(Point { ..origin, x: from }, Point { ..far_corner, x: to })).is_empty()
}

test "two scans leave a seam unless one of them covers the cubes where they meet" {
  (end, start, seam) = each((10_000, 10_000, 0), (10_400, 10_400, 400), (11_400, 10_400, 0))
  var survey = scan(origin, Point { ..far_corner, x: end })
  survey.mark_surveyed_by_points(Point { ..origin, x: start }, far_corner)
  expect clear_in(survey).size == 8000 - seam
}

test "a shed occupies the cubes that it touches, before or after the scan" {
  var survey = blank()
  is_scan_first = each(true, false)
  if is_scan_first { survey.mark_surveyed_by_points(origin, far_corner) }
  survey.mark_occupied_by_points(point(7800, 5200, 2400), point(5200, 6900, 0))
  if not is_scan_first { survey.mark_surveyed_by_points(origin, far_corner) }
  expect obstacles_in(survey) == cubes_from(cube(5, 5, 0), cube(7, 6, 2))

  (margin, x, fraction) = each((0, 5, 0.25), (1, 4, 0.15))
  map = survey.grow(Margin.all(margin))
  expect map.first_obstruction(point(2500, 5500, 1500), point(12_500, 5500, 1500))
    == Obstruction { cube: cube(x, 5, 1), cause: :obstacle, fraction }
}

test "a box that ends on a cube's faces occupies its neighbors too" {
  expect obstacles_in(field_with(point(5000, 5000, 5000), point(6000, 6000, 6000)))
    == cubes_from(cube(4, 4, 4), cube(6, 6, 6))
  expect obstacles_in(field_with(point(5001, 5001, 5001), point(5999, 5999, 5999)))
    == [cube(5, 5, 5)]
}

test "an occupied box may be a net, or a single point" {
  expect obstacles_in(field_with(point(8000, 2500, 500), point(8000, 4500, 1500)))
    == cubes_from(cube(7, 2, 0), cube(8, 4, 1))

  (middle, corner) = (point(5500, 5500, 5500), point(5000, 5000, 5000))
  expect obstacles_in(field_with(middle, middle)) == [cube(5, 5, 5)]
  expect obstacles_in(field_with(corner, corner)) == cubes_from(cube(4, 4, 4), cube(5, 5, 5))
}

test "a box next door only counts if it touches the map" {
  far = point(-3000, 5200, 5200)
  expect obstacles_in(field_with(far, point(0, 5800, 5800))) == [cube(0, 5, 5)]
  expect obstacles_in(field_with(far, point(-1, 5800, 5800)), each(0, 1)).is_empty()

  beyond = point(500_000_000, 5200, 5200)
  expect obstacles_in(field_with(beyond, point(20_000, 5800, 5800))) == [cube(19, 5, 5)]
  expect obstacles_in(field_with(beyond, point(each(20_001, 30_000), 5800, 5800)), 1).is_empty()
}

test "a crate on the lawn is no place to land, whichever is marked first" {
  var survey = field()
  is_lawn_first = each(true, false)
  if is_lawn_first { survey.mark_ground(cube(0, 0, 0), cube(19, 19, 0)) }
  survey.mark_occupied_by_points(point(10_200, 10_200, 1000), point(10_800, 10_800, 1600))
  if not is_lawn_first { survey.mark_ground(cube(0, 0, 0), cube(19, 19, 0)) }

  (map, drone) = (survey.grow(Margin.all(0)), point(10_500, 10_500, 15_000))
  expect map.check_descent(drone, 0) fails :obstacle
  expect map.nearest_touchdown(drone, 0) == point(10_500, 9500, 1000)
}

test "boxes by points agree with the model on every cube" (seed: u64) {
  var rng = random.new(seed)
  world = any_world(edit rng)
  for is_scan in [true, false, true, false] {
    var survey = copy world.survey, expected = copy world.model
    (corner, opposite) = any_segment(edit rng, expected)
    if is_scan {
      survey.mark_surveyed_by_points(corner, opposite)
      expected.mark_surveyed_by_points(corner, opposite)
    } else {
      survey.mark_occupied_by_points(corner, opposite)
      expected.mark_occupied_by_points(corner, opposite)
    }

    for at in expected.cubes() { expect survey.blocked_by(at) == expected.blocked_by(at) }
  }
}

// This goes by the box's own faces, and not by the cubes that the model would give it.
test "a segment that touches a box as it was measured is never clear" (seed: u64) {
  var rng = random.new(seed)
  space = any_world(edit rng).model
  (corner, opposite) = any_segment(edit rng, space)
  var survey = Survey.new(space.extent, space.side)
  survey.mark_occupied_by_points(corner, opposite)
  survey.mark_surveyed_by_points(origin, point(500_000_000, 500_000_000, 500_000_000))

  map = survey.grow(any_small_margin(edit rng))
  for _ in 0..100 {
    (from, end) = any_segment(edit rng, space)
    to = [end, end, corner, Point { ..corner, z: opposite.z }][rng.below(4)]
    if first_touch_of_box(from, to, corner, opposite) is not none {
      expect not map.is_clear(from, to)
      expect map.first_obstruction(from, to) is not none
    }
  }
}

type Call = surveyed_by_points | occupied_by_points | surveyed | occupied | ground

// The model gets the marks in one order, and the survey in another.
test "marks by points and by cubes make the same map in any order" (seed: u64) {
  var rng = random.new(seed)
  var expected = Model { extent: Extent { x: 18, y: 5, z: 6 }, side: [2, 3, 1000][rng.below(3)] }
  var survey = Survey.new(expected.extent, expected.side)
  var marks = List<(Call, (Point, Point))>()
  if rng.chance(0.5) { marks.push((:surveyed_by_points, (origin, far_corner))) }
  for _ in 0..rng.below(12) {
    marks.push((Call.all[rng.below(5)], any_segment(edit rng, expected)))
  }

  for (call, (a, b)) in marks {
    block = Block { corner: survey.cube_at(a), opposite: survey.cube_at(b) }
    match call {
      :surveyed_by_points => expected.mark_surveyed_by_points(a, b)
      :occupied_by_points => expected.mark_occupied_by_points(a, b)
      :surveyed => expected.surveyed.push(block)
      :occupied => expected.occupied.push(block)
      :ground => expected.ground.push(block)
    }
  }

  rng.shuffle(edit marks)
  for (call, (a, b)) in marks {
    (corner, opposite) = (survey.cube_at(a), survey.cube_at(b))
    match call {
      :surveyed_by_points => survey.mark_surveyed_by_points(a, b)
      :occupied_by_points => survey.mark_occupied_by_points(a, b)
      :surveyed => survey.mark_surveyed(corner, opposite)
      :occupied => survey.mark_occupied(corner, opposite)
      :ground => survey.mark_ground(corner, opposite)
    }
  }

  // A descent from the top of a cube tells whether it's ground.
  (map, side) = (survey.grow(Margin.all(0)), expected.side)
  for at in expected.cubes() {
    top = point(at.x * side + 1, at.y * side + 1, (at.z + 1) * side)
    expect map.blocked_by(at) == expected.blocked_by(at)
    expect outcome_of(map, top, 0) == expected.descent(top, Margin.all(0), 0)
  }
}
