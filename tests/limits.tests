// Growing isn't proved to be free of panics, so these maps fill its narrowest counters.

import airspace { Extent, Margin, Survey }
import random
import ./maps/worlds { open_sky }
import ./model { cube, point }

// With its shell, the map is one patch of 16 by 16 by 8 nodes. Every brick is partly blocked for
// both causes, and at random, so that hardly any is like its neighbor and no record is shared.
test "a patch of the largest records has an id for each" {
  var rng = random.new(9)
  var survey = Survey.new(Extent { x: 254, y: 254, z: 126 }, 10)
  cubes = List.filled_by(2 * 64 * 64 * 32, i => {
    at = [i / 2 % 64, i / 2 / 64 % 64, i / 2 / 64 / 64].map(n => 4 * n - 1 + rng.below(4))
    cube(at[0], at[1], at[2])
  })

  for i, at in cubes {
    if i % 2 == 0 { survey.mark_surveyed(at, at) } else { survey.mark_occupied(at, at) }
  }

  map = survey.grow(Margin.all(0))
  for at in cubes { expect map.blocked_by(at) == survey.blocked_by(at) }
}

// The tower in the middle of the map has 256 tiles, and each has a post in a different column.
test "a tower whose tiles all differ has a relief for each" {
  posts = List.filled_by(256, i => cube(255 + 17 * (i % 16), 255 + 17 * (i / 16), 0))
  var survey = open_sky(520, 520, 20)
  for post in posts { survey.mark_occupied(post, cube(post.x, post.y, 3)) }
  map = survey.grow(Margin.all(0))
  for post in posts {
    drone = point(10 * post.x + 5, 10 * post.y + 5, 150)
    expect map.nearest_landing(drone, 41) == point(drone.x, drone.y, 41)
    expect map.nearest_landing(drone, 40) == point(drone.x, drone.y - 10, 40)
  }
}
