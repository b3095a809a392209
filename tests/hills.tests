// On steep ground a search settles whole districts from their heights, which it seldom does on the
// other tests' maps. These are compared with a plain list of heights.

import airspace { Margin, Point, Survey }
import random { Rng }
import ./checks { nearest_to }
import ./maps/worlds { open_sky }
import ./model { cube, point }

const side = 10

// The drone's layer, which some hills rise through.
const cruise = 180

// A row along x at a time, `surfaces` has the layer of each column's ground. That's none if the
// drone can't come down on it.
data Hill { width: Int, depth: Int, survey: Survey, surfaces: List<Int?> }

fn any_hill(edit rng: Rng) -> Hill {
  var counts = [rng.between(130, 200), rng.between(40, 140)]
  rng.shuffle(edit counts)
  (width, depth) = (counts[0], counts[1])
  (slope_x, slope_y) = (rng.between(-150, 150), rng.between(-150, 150))
  (ridge, roughness) = (rng.between(100, 185), [1, 1, 3][rng.below(3)])

  // A deck above the drone's margin doesn't count.
  var survey = open_sky(width, depth, 200, side), surfaces = List<Int?>()
  survey.mark_ground(cube(0, 0, 190), cube(rng.below(width), rng.below(depth), 190))
  for y in 0..depth {
    for x in 0..width {
      rise = (x * slope_x + y * slope_y).floor_div(100).floor_mod(2 * ridge)
      z = min(rise, 2 * ridge - rise) + rng.below(roughness)
      is_stone = rng.chance(0.0003)
      survey.mark_ground(cube(x, y, z - 1), cube(x, y, z))
      if is_stone { survey.mark_occupied(cube(x, y, z), cube(x, y, z)) }
      surfaces.push(if is_stone or z >= cruise { none } else { z })
    }
  }

  Hill { width, depth, survey, surfaces }
}

// Returns the lowest and the highest of some surfaces, or none if any of them is.
fn range_of(ranges: [(Int, Int)?]) -> (Int, Int)? {
  var lowest = Int.max_value(), highest = 0
  for range in ranges {
    (low, high) = try range
    (lowest, highest) = (min(lowest, low), max(highest, high))
  }

  (lowest, highest)
}

// Returns the touchdown of each pad that's all ground, with how uneven it is, by y and then by x.
fn Hill.pads(self, margin: Margin) -> List<(Point, Int)> {
  columns = @surfaces.map(surface => surface.map(z => (z, z)))
  var pads = List<(Point, Int)>()
  for x in margin.x..@width - margin.x {
    rows = List.filled_by(@depth, y => {
      range_of(columns[x + @width * y - margin.x..x + @width * y + margin.x + 1])
    })

    for y in margin.y..@depth - margin.y {
      (lowest, highest) = range_of(rows[y - margin.y..y + margin.y + 1]) else continue
      z = @surfaces[x + @width * y] else panic("a column is in its own pad")
      pads.push((point(x * side + side / 2, y * side + side / 2, (z + 1) * side), highest - lowest))
    }
  }

  pads.sorted_by(((spot, _)) => (spot.y, spot.x))
}

test "on a steep hill, a search offers each allowed touchdown once and finds the nearest" (
  seed: u64,
) {
  set_time_limit(120s)
  var rng = random.new(seed)
  hill = any_hill(edit rng)
  margin = Margin { x: rng.below(20), y: rng.below(20), z: 2 }
  (map, pads) = (hill.survey.grow(margin), hill.pads(margin))
  from = point(rng.below(hill.width * side), rng.below(hill.depth * side), cruise * side + 5)

  // Some pad is exactly as uneven as the step allows, or just too much so.
  unevenness = if rng.choice(pads) is some((_, cubes)) { cubes } else { 0 }
  for step in [unevenness, max(unevenness - 1, 0)] {
    allowed = pads.filter_map(((spot, cubes)) => if cubes <= step { spot } else { none })
    var asked = List<Point>()
    found = map.nearest_touchdown_where(from, step, Int.max_value(), spot => {
      asked.push(spot)
      false
    })

    expect found is none and asked.sorted_by(spot => (spot.y, spot.x)) == allowed
    expect map.nearest_touchdown(from, step) == nearest_to(from, allowed)
  }
}
