// Tests of README.md's first example, which test/readme.sh puts beside it.

import random
import ../airspace { Cube }
import ../tests/checks { nearest_to }
import ../tests/maps/worlds { any_street }

test "the example doesn't choose a column that's behind a wire" {
  var survey = Survey.new(Extent { x: 20, y: 20, z: 20 }, 1000)
  survey.mark_surveyed(Cube { x: 0, y: 0, z: 0 }, Cube { x: 19, y: 19, z: 19 })
  survey.mark_ground(Cube { x: 0, y: 0, z: 0 }, Cube { x: 19, y: 19, z: 0 })
  survey.mark_occupied(Cube { x: 0, y: 0, z: 1 }, Cube { x: 10, y: 19, z: 5 })
  survey.mark_wire(Point { x: 10_500, y: 0, z: 10_500 }, Point { x: 10_500, y: 20_000, z: 10_500 })
  map = survey.grow(Margin.all(1))

  drone = Point { x: 5500, y: 10_500, z: 10_500 }
  expect map.nearest_landing(drone, 2500) == Point { x: 12_500, y: 10_500, z: 2500 }
  expect find_landing(map, drone) is none
}

test "the example chooses the nearest column that the drone can fly to and down" (seed: u64) {
  var rng = random.new(seed)
  map = any_street(edit rng, wire_height: 25_000).grow(Margin.all(1))
  drone = Point { x: rng.below(30_000), y: rng.below(30_000), z: 25_000 }
  columns =
    List.filled_by(900, i => Point { x: i % 30 * 1000 + 500, y: i / 30 * 1000 + 500, z: 2500 })
  safe = columns.filter(spot => {
    above = Point { ..spot, z: drone.z }
    map.is_clear(drone, above) and map.is_clear(above, spot)
  })

  expect find_landing(map, drone) == nearest_to(drone, safe)
}
