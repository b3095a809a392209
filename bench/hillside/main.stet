// hillside steep | others | generated SEED
//
// Times searches for a touchdown, and exits with 1 if one is wrong or slow. The steep hillside and
// the others are 1 km square, in 10 cm cubes, and need about 4.5 GB. The generated ones are
// smaller.

import airspace { Airspace, Cube, Extent, Margin, Point, Survey }
import random
import tasks
import ./hills

const extent = Extent { x: 10_000, y: 10_000, z: 6500 }
const drone = Point { x: 500_000, y: 500_000, z: 600_000 }
const field = Point { x: 499_950, y: 40_650, z: 100 }
const no_reach = Int.max_value()

// A search is stopped after `time_limit` of the processor's time.
type Report { time_limit: Duration, failures: Int = 0 }

fn print_time(name: Str, time: Duration) { Console.print("{"{time.ms()}".pad_start(6)} ms {name}") }

fn Report.time(edit self, name: Str, expected: Point?, search: fn() -> Point?) {
  start = Clock.monotonic()
  verdict = {
    found = tasks.isolated(limits: tasks.Limits { cpu: :total(@time_limit) }, () => search())
    if found == expected { "" } else { ": WRONG" }
  } catch tasks.StopReport(_) {
    ": STOPPED"
  }

  print_time("{name}{verdict}", Clock.monotonic() - start)
  @failures += Int(verdict != "")
}

fn Report.search(edit self, name: Str, map: Airspace, step: Int, reach: Int, expected: Point?) {
  @time(name, expected, () => map.nearest_touchdown(drone, step, reach))
}

// A level field 50 m wide, and then a slope that rises along y, or along x if it's turned.
fn hillside(percent: Int, is_turned: Bool = false) -> Survey {
  start = Clock.monotonic()
  var survey = Survey.new(extent, cube_side: 100)
  survey.mark_surveyed(Cube { x: 0, y: 0, z: 0 }, Cube { x: 9999, y: 9999, z: 6499 })
  for n in 0..10_000 {
    z = max(n - 500, 0) * percent / 100
    if is_turned {
      survey.mark_ground(Cube { x: n, y: 0, z: 0 }, Cube { x: n, y: 9999, z })
    } else {
      survey.mark_ground(Cube { x: 0, y: n, z: 0 }, Cube { x: 9999, y: n, z })
    }
  }

  print_time("marking", Clock.monotonic() - start)
  survey
}

fn Report.search_steep_hillside(edit self) {
  map = hillside(60).grow(Margin.all(100))
  @search("a reach of 500 m", map, 3, 500_000, field)
  @search("no reach", map, 3, no_reach, field)
  @search("a reach of 100 m", map, 3, 100_000, none)
  @search("the field just in reach", map, 3, 459_351, field)
  @search("the field just out of reach", map, 3, 459_350, none)
  @search("a step of 120", map, 120, 500_000, Point { x: 499_950, y: 499_950, z: 270_000 })
  @search("a step of 119", map, 119, 500_000, Point { x: 499_950, y: 59_950, z: 6000 })
  @time("a test that refuses the field", none, () => {
    map.nearest_touchdown_where(drone, 3, no_reach, spot => spot.z == 0)
  })

  @time("a test that refuses the whole hillside", none, () => {
    map.nearest_touchdown_where(drone, 120, no_reach, spot => spot.z == 0)
  })
}

fn Report.search_field(edit self, name: Str, survey: Survey, margin: Int, expected: Point) {
  @search(name, survey.grow(Margin.all(margin)), 3, 500_000, expected)
}

fn Report.search_other_hillsides(edit self) {
  @search_field("turned", hillside(60, is_turned: true), 100, Point {
    x: 40_650,
    y: 499_950,
    z: 100,
  })

  @search_field("a slope of 10%", hillside(10), 100, Point { ..field, y: 43_950 })
  @search_field("a slope of 2%", hillside(2), 100, Point { ..field, y: 59_950, z: 200 })

  var survey = hillside(60)
  @search_field("a margin of 20", survey, 20, Point { ..field, y: 48_650 })
  @search_field("a margin of 50", survey, 50, Point { ..field, y: 45_650 })

  survey.mark_ground(Cube { x: 6000, y: 7000, z: 0 }, Cube { x: 6200, y: 7200, z: 4100 })
  @search_field("a shelf", survey, 100, Point { x: 610_050, y: 710_050, z: 410_100 })

  stone = Cube { x: 6200, y: 7200, z: 4101 }
  survey.mark_occupied(stone, stone)
  @search_field("a shelf with a stone on its corner", survey, 100, field)
}

// The caller refuses every touchdown, so each search has to go over the whole map.
fn Report.search_generated_hills(edit self, seed: Int) {
  var rng = random.new(seed)
  for _ in 0..24 {
    hill = hills.any_hill(edit rng)
    Console.print("{hill}")
    map = hill.survey(edit rng).grow(hill.margin)
    for flight in hill.flights(edit rng) {
      @time("{flight}", none, () => {
        map.nearest_touchdown_where(flight.from, flight.step, no_reach, spot => spot.z == 0)
      })
    }
  }
}

fn main() -> u8 {
  // The limits leave room for a slow processor. A generated hill has a 25th of the columns.
  var report = Report { time_limit: 8s }
  match Env.args() {
    ["steep"] => report.search_steep_hillside()
    ["others"] => report.search_other_hillsides()
    ["generated", word] if word.to_int() is some(seed) => {
      report.time_limit = 1500ms
      report.search_generated_hills(seed)
    }
    else => {
      Log.line("usage: hillside steep | others | generated SEED")
      return 2
    }
  }

  u8(Int(report.failures > 0))
}
