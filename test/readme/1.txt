// Tests of README.md's first example, which test/readme.sh puts beside it.

import ../airspace { Cube }

test "the example doesn't choose a column that's behind a wire" {
  var survey = Survey.new(Extent { x: 20, y: 20, z: 20 }, 1000)
  survey.mark_surveyed(Cube { x: 0, y: 0, z: 0 }, Cube { x: 19, y: 19, z: 19 })
  survey.mark_ground(Cube { x: 0, y: 0, z: 0 }, Cube { x: 19, y: 19, z: 0 })
  survey.mark_occupied(Cube { x: 0, y: 0, z: 1 }, Cube { x: 10, y: 19, z: 5 })
  survey.mark_wire(Point { x: 10_500, y: 0, z: 10_500 }, Point { x: 10_500, y: 20_000, z: 10_500 })
  map = survey.grow(Margin.all(1))

  drone = Point { x: 5500, y: 10_500, z: 10_500 }
  expect map.nearest_landing(drone, 2500) == Point { x: 12_500, y: 10_500, z: 2500 }
  expect find_landing(map, drone) is none
}
