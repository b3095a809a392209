// A survey's memory has to follow the surfaces in its map, and not the space that they enclose.

import airspace { Extent, Margin, Survey }
import bytes
import ./model { cube, point }

fn memory_of(survey: Survey) -> Int { bytes.memory_size(survey) else panic("it's plain data") }

// The tower fills 64 nodes exactly, since the grid starts one cube before the map.
test "a solid that's marked a cube at a time only takes memory for the face that's being marked" {
  var survey = Survey.new(Extent { x: 40, y: 40, z: 1100 }, 10)
  when_new = memory_of(survey)
  for z in 15..15 + 64 * 16 {
    for y in 15..31 {
      for x in 15..31 { survey.mark_occupied(cube(x, y, z), cube(x, y, z)) }
    }
  }

  // The face is in one node, which has 512 bytes of bricks.
  expect memory_of(survey) - when_new <= 1024
}

fn memory_with_ground(depth: Int) -> (Int, Int) {
  var survey = Survey.new(Extent { x: 500, y: 500, z: 1000 }, 10)
  survey.mark_surveyed(cube(0, 0, 0), cube(499, 499, 999))
  survey.mark_ground(cube(0, 0, 0), cube(499, 499, depth))
  map = survey.grow(Margin.all(1))
  (memory_of(survey), bytes.memory_size(map) else panic("it's plain data"))
}

// The map has 64,512 nodes, and a bit for each cube would take 512 bytes for each of them.
test "ground takes no memory for its inside, before or after growing" {
  (survey, map) = memory_with_ground(each(2, 900))
  expect survey <= 16 * 64_512
  expect map <= 4 * 64_512
}

test "a box takes the same memory by points as by cubes" {
  var by_cubes = Survey.new(Extent { x: 500, y: 500, z: 200 }, 10), by_points = copy by_cubes
  by_cubes.mark_surveyed(cube(3, 3, 3), cube(489, 489, 189))
  by_points.mark_surveyed_by_points(point(25, 25, 25), point(4905, 4905, 1905))
  by_cubes.mark_occupied(cube(20, 20, 0), cube(400, 300, 100))
  by_points.mark_occupied_by_points(point(205, 205, -50), point(4005, 3005, 1005))
  expect memory_of(by_points) == memory_of(by_cubes)
}
