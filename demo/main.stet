// Checks three routes across a street, finds somewhere to land, and draws the map from above.
// Lengths are in millimeters, and a cube is one meter.

import airspace { Airspace, Cube, Extent, Margin, Point, Survey }

const extent = Extent { x: 56, y: 22, z: 30 }

fn survey_street() -> Survey {
  var survey = Survey.new(extent, cube_side: 1000)

  // The survey missed the north-east corner.
  survey.mark_surveyed(Cube { x: 0, y: 0, z: 0 }, Cube { x: 45, y: 21, z: 29 })
  survey.mark_surveyed(Cube { x: 46, y: 0, z: 0 }, Cube { x: 55, y: 13, z: 29 })

  survey.mark_occupied(Cube { x: 0, y: 0, z: 0 }, Cube { x: 55, y: 21, z: 0 })    // The ground.
  survey.mark_occupied(Cube { x: 28, y: 4, z: 1 }, Cube { x: 39, y: 11, z: 12 })  // A building.
  survey.mark_occupied(Cube { x: 7, y: 15, z: 1 }, Cube { x: 9, y: 17, z: 9 })    // A tree.
  survey.mark_wire(Point { x: 14_500, y: 0, z: 8500 }, Point { x: 21_500, y: 22_000, z: 8500 })
  survey
}

fn check_route(map: Airspace, name: Str, from: Point, to: Point) {
  hit = map.first_obstruction(from, to) else return Console.print("{name}: clear")
  place = "({hit.cube.x}, {hit.cube.y}, {hit.cube.z})"
  Console.print("{name}: {hit.cause} at {place}, {(100.0 * hit.fraction).to_fixed(0)}% of the way")
}

// Draws one layer of cubes, with north at the top.
fn draw(survey: Survey, map: Airspace, z: Int, landing: Cube) {
  for y in reverse 0..extent.y {
    var row = ""
    for x in 0..extent.x {
      cube = Cube { x, y, z }
      row.add(match map.blocked_by(cube) {
        none => if x == landing.x and y == landing.y { "L" } else { "." }
        some(:obstacle) => if survey.blocked_by(cube) == :obstacle { "#" } else { "+" }
        some(:unsurveyed) => "?"
      })
    }

    Console.print(row)
  }
}

fn main() {
  survey = survey_street()
  map = survey.grow(Margin.all(1))

  depot = Point { x: 4500, y: 7500, z: 8500 }
  above_depot = Point { ..depot, z: 20_000 }
  above_roof = Point { x: 36_500, y: 9500, z: 20_000 }
  check_route(map, "low", depot, Point { ..depot, x: 50_000 })
  check_route(map, "high", above_depot, above_roof)
  check_route(map, "north-east", above_roof, Point { x: 52_000, y: 19_000, z: 20_000 })

  // The ground and its margin end at 2 m. Only take a column that the drone can fly straight to.
  landing = map.nearest_landing_where(above_roof, down_to: 2500, reach: 20_000, spot => {
    map.is_clear(above_roof, Point { ..spot, z: above_roof.z })
  })

  spot = landing else return Console.print("nowhere to land")
  Console.print("land at ({spot.x}, {spot.y})")
  Console.print("\nAt 8 m: # obstacle, + its margin, ? unsurveyed or its margin, L landing")
  draw(survey, map, 8, survey.cube_at(spot))
}
