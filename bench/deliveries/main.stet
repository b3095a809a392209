// deliveries [METERS [ROUTES]]
//
// Times a batch of simulated deliveries over a town that's METERS square (2,000 by default), from
// marking its map to the last answer. Inputs are generated a few at a time, off the clock. Each
// kind of answer is printed as a digest, so that two builds can be compared.

import airspace { Airspace, Extent, Margin, Point, Survey }
import random { Rng }
import ./town { Leg, Town, cube_side, meter }

const routes_at_a_time = 100

// How long one kind of call took, and what it answered.
type Tally { time: Duration = 0s, calls: Int = 0, yeses: Int = 0, digest: u64 = 0 }

inline fn Tally.timed(edit self, work: fn(edit Tally)) {
  start = Clock.monotonic()
  work(edit self)
  @time += Clock.monotonic() - start
}

inline fn Tally.count(edit self, is_yes: Bool, details: Int = 0) {
  @calls += 1
  @yeses += Int(is_yes)
  @digest = (@digest.rotate_left(7) ^ u64.wrap(2 *% details +% Int(is_yes))) *% 0x100_0000_01b3
}

fn Tally.report(self, name: Str, outcome: Str) -> Duration {
  Console.print("{name}: {@yeses} of {@calls} {outcome}, digest {@digest.hex(16)}")
  report_time(name, @time)
}

fn report_time(name: Str, time: Duration) -> Duration {
  Console.print("{"{time.ms()}".pad_start(6)} ms {name}")
  time
}

fn mark(city: Town, edit rng: Rng, edit marking: Tally) -> Survey {
  strips = city.strips(edit rng)
  (plots, buildings) = (city.plots(), city.buildings(edit rng))
  wires = List.filled_by(city.block_count() * 15 / 8, _ => city.wire(edit rng))

  start = Clock.monotonic()
  var survey = Survey.new(Extent { x: city.size, y: city.size, z: town.height }, cube_side)
  for strip in strips { survey.mark_surveyed(strip.corner, strip.opposite) }
  for plot in plots { survey.mark_ground(plot.corner, plot.opposite) }
  for box in buildings { survey.mark_occupied(box.corner, box.opposite) }
  for wire in wires { survey.mark_wire(wire.from, wire.to) }
  marking.time += Clock.monotonic() - start

  for n in 0..city.block_count() * 25 / 8 {
    cubes = city.tree(edit rng, n).map(point => survey.cube_at(point))
    marking.timed((edit _) => {
      for cube in cubes { survey.mark_occupied(cube, cube) }
    })
  }

  survey
}

fn find_obstructions(map: Airspace, legs: [Leg], edit tally: Tally) {
  for leg in legs {
    if map.first_obstruction(leg.from, leg.to) is some(hit) {
      place = hit.cube.x + (hit.cube.y << 16) + (hit.cube.z << 32) + (Int(hit.cause) << 48)
      tally.count(false, place ^ Int.wrap(hit.fraction.bits()))
    } else {
      tally.count(true)
    }
  }
}

fn check_legs(map: Airspace, legs: [Leg], edit tally: Tally) {
  for leg in legs { tally.count(map.is_clear(leg.from, leg.to)) }
}

data Drone { at: Point, down_to: Int, step: Int }

fn Tally.count_landing(edit self, spot: Point?) {
  @count(spot is not none, if spot is some(at) { at.x + (at.y << 24) } else { 0 })
}

fn land(map: Airspace, drones: [Drone], edit tally: Tally) {
  for drone in drones {
    tally.count_landing(map.nearest_landing(drone.at, drone.down_to, 100 * meter))
  }
}

fn land_in_sight(map: Airspace, drones: [Drone], edit tally: Tally) {
  for drone in drones {
    tally.count_landing(map.nearest_landing_where(drone.at, drone.down_to, 100 * meter, spot => {
      map.is_clear(drone.at, Point { ..spot, z: drone.at.z })
    }))
  }
}

fn Tally.count_touchdown(edit self, spot: Point?) {
  @count(spot is not none, if spot is some(at) { at.x + (at.y << 23) + (at.z << 46) } else { 0 })
}

fn descend(map: Airspace, drones: [Drone], edit tally: Tally) {
  for drone in drones {
    touchdown = map.check_descent(drone.at, drone.step) catch refusal {
      tally.count(false, Int(refusal))
      continue
    }

    tally.count_touchdown(touchdown)
  }
}

fn touch_down(map: Airspace, drones: [Drone], edit tally: Tally) {
  for drone in drones {
    tally.count_touchdown(map.nearest_touchdown(drone.at, drone.step, 100 * meter))
  }
}

fn touch_down_in_sight(map: Airspace, drones: [Drone], edit tally: Tally) {
  for drone in drones {
    tally.count_touchdown(map.nearest_touchdown_where(drone.at, drone.step, 100 * meter, spot => {
      map.is_clear(drone.at, Point { ..spot, z: drone.at.z })
    }))
  }
}

// Grows the survey, asks the map about the routes, and returns how long all of that took.
fn fly(city: Town, survey: Survey, margin: Margin, routes: Int, edit rng: Rng) -> Duration {
  start = Clock.monotonic()
  map = survey.grow(margin)
  growing = Clock.monotonic() - start

  var firsts = Tally {}, checks = Tally {}, landings = Tally {}, sighted = Tally {}
  var descents = Tally {}, touchdowns = Tally {}, sighted_touchdowns = Tally {}
  var legs = List<Leg>()
  for _ in 0..routes / routes_at_a_time {
    legs.clear()
    for _ in 0..routes_at_a_time { city.add_route(edit rng, edit legs) }
    drones = List.filled_by(routes_at_a_time, route => {
      at = legs[20 * route + rng.below(20)].any_point(edit rng)
      Drone { at, down_to: city.ground_under(at) + margin.z * cube_side + 250, step: route % 3 }
    })

    firsts.timed((edit tally) => find_obstructions(map, legs[..legs.size / 2], edit tally))
    checks.timed((edit tally) => check_legs(map, legs[legs.size / 2..], edit tally))
    landings.timed((edit tally) => land(map, drones[drones.size / 10..], edit tally))
    sighted.timed((edit tally) => land_in_sight(map, drones[..drones.size / 10], edit tally))
    descents.timed((edit tally) => descend(map, drones, edit tally))
    touchdowns.timed((edit tally) => touch_down(map, drones[..drones.size / 10], edit tally))
    sighted_touchdowns.timed((edit tally) => {
      touch_down_in_sight(map, drones[..drones.size / 50], edit tally)
    })
  }

  report_time("growing", growing)
    + firsts.report("first obstructions", "clear")
    + checks.report("checks", "clear")
    + landings.report("landings", "found")
    + sighted.report("landings in sight", "found")
    + descents.report("descents", "allowed")
    + touchdowns.report("touchdowns", "found")
    + sighted_touchdowns.report("touchdowns in sight", "found")
}

fn main() -> u8 {
  numbers = Env.args().map(arg => arg.to_int() else 0)
  meters = numbers.get(0) else 2000
  routes = numbers.get(1) else 250_000
  if not 300 <= meters <= 8000 or meters % 50 != 0 or routes < routes_at_a_time {
    Log.line(
      "usage: deliveries [METERS [ROUTES]], with 300 to 8000 m in 50s, and 100 routes or more"
    )
    return 2
  }

  var rng = random.new(1), marking = Tally {}
  city = Town(meters * meter / cube_side)
  survey = mark(city, edit rng, edit marking)
  var total = report_time("marking", marking.time)
  for margin in [Margin { x: 6, y: 6, z: 4 }, Margin.all(10)] {
    total += fly(city, survey, margin, routes, edit rng)
  }

  _ = report_time("in all", total)
  0
}
