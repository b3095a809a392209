// Tests of README.md's second example, which test/readme.sh puts beside it.

import random
import ../tests/maps/worlds { any_street }

test "the example only delivers if the drone can fly every leg" (seed: u64) {
  var rng = random.new(seed)
  survey = any_street(edit rng, wire_height: 40_000)
  (map, bare) = (survey.grow(Margin.all(1)), survey.grow(Margin.all(0)))
  depot = Point { x: rng.below(30_000), y: rng.below(30_000), z: 1000 }
  door = Point { x: rng.below(30_000), y: rng.below(30_000), z: 1000 }
  spot = deliver(map, depot, door) else return

  // The take-off and the descent pass through the ground's margin, but may touch nothing else.
  for stand in [depot, spot] {
    expect bare.is_clear(Point { ..stand, z: stand.z + 1 }, Point { ..stand, z: 40_000 })
  }

  for end in [depot, spot] {
    expect map.is_clear(Point { ..end, z: 40_000 }, Point { ..door, z: 40_000 })
  }
}
