// Generated hills, each with a search that has to go a long way.

import airspace { Cube, Extent, Margin, Point, Survey }
import random { Rng }

const cube_side = 100
const extent = Extent { x: 2000, y: 2000, z: 1500 }

// The ground rises to this layer, falls to the floor, rises again and so on.
const ridge = 1200

// The slopes are in percent. A column is up to `roughness` cubes higher than they make it.
pub data Hill { slope_x: Int, slope_y: Int, roughness: Int, margin: Margin }

pub data Flight { from: Point, step: Int }

fn any_of(edit rng: Rng, numbers: [Int]) -> Int { numbers[rng.below(numbers.size)] }

fn any_slope(edit rng: Rng) -> Int {
  any_of(edit rng, [0, 0, 2, 10, 37, 60, 100, 300]) * any_of(edit rng, [-1, 1])
}

fn any_width(edit rng: Rng) -> Int { any_of(edit rng, [0, 1, 5, 16, 40, 100, 100, 250, 600]) }

pub fn any_hill(edit rng: Rng) -> Hill {
  x = any_width(edit rng)
  Hill {
    slope_x: any_slope(edit rng),
    slope_y: any_slope(edit rng),
    roughness: any_of(edit rng, [0, 0, 0, 1, 8]),
    margin: Margin { x, y: if rng.chance(0.7) { x } else { any_width(edit rng) }, z: 2 },
  }
}

// Only the surface is marked, since what's under it doesn't count.
pub fn Hill.survey(self, edit rng: Rng) -> Survey {
  var survey = Survey.new(extent, cube_side)
  last = Cube { x: extent.x - 1, y: extent.y - 1, z: extent.z - 1 }
  survey.mark_surveyed(Cube { x: 0, y: 0, z: 0 }, last)
  for y in 0..extent.y {
    for x in 0..extent.x {
      rise = (x * @slope_x + y * @slope_y).floor_div(100).floor_mod(2 * ridge)
      surface = Cube { x, y, z: min(rise, 2 * ridge - rise) + rng.below(@roughness + 1) }
      survey.mark_ground(surface, surface)
    }
  }

  survey
}

// The steps allow no pad, only just allow or refuse those on the slopes, and allow all of them.
pub fn Hill.flights(self, edit rng: Rng) -> List<Flight> {
  across_pad = 2 * (@margin.x * @slope_x.abs() + @margin.y * @slope_y.abs()) / 100 + @roughness
  [0, max(across_pad - 1, 0), across_pad, Int.max_value()].map(step => {
    from = Point {
      x: rng.below(extent.x * cube_side),
      y: rng.below(extent.y * cube_side),
      z: any_of(edit rng, [ridge / 2, ridge + 100, ridge + 100]) * cube_side,
    }

    Flight { from, step }
  })
}
