// bench [METERS]
//
// Times the package on a generated town that's METERS square (2,000 by default) and 128 m high, in
// cubes of one meter.

import airspace { Airspace, Cube, Extent, Margin, Point, Survey }
import random { Rng }

const meter = 1000
const height = 128

// Each block of 50 m has a building, three trees and a wire along its street.
fn add_block(edit survey: Survey, edit rng: Rng, x: Int, y: Int) {
  roof = if rng.chance(0.05) { 30 + rng.below(60) } else { 6 + rng.below(15) }
  survey.mark_occupied(
    Cube { x: x + 10, y: y + 10, z: 0 },
    Cube { x: x + 20 + rng.below(20), y: y + 20 + rng.below(20), z: roof },
  )

  for _ in 0..3 {
    crown = Cube { x: x + rng.below(46), y: y + rng.below(46), z: 3 }
    survey.mark_occupied(crown, Cube { x: crown.x + 3, y: crown.y + 3, z: 6 + rng.below(12) })
  }

  pole = Point { x: x * meter, y: y * meter + 2500, z: 9500 }
  survey.mark_wire(pole, Point { ..pole, x: pole.x + 50 * meter, y: pole.y + rng.below(4000) })
}

fn town(edit rng: Rng, size: Int) -> Survey {
  var survey = Survey.new(Extent { x: size, y: size, z: height }, meter)
  origin = Cube { x: 0, y: 0, z: 0 }
  survey.mark_surveyed(origin, Cube { x: size - 1, y: size - 1, z: height - 1 })
  survey.mark_occupied(origin, Cube { x: size - 1, y: size - 1, z: 0 })
  for y in 0..size by 50 {
    for x in 0..size by 50 { add_block(edit survey, edit rng, x, y) }
  }

  survey
}

// Returns a point that's clear, in the middle of a layer between two heights in meters.
fn clear_point(edit rng: Rng, map: Airspace, size: Int, lowest: Int, highest: Int) -> Point {
  loop {
    z = (lowest + rng.below(highest - lowest)) * meter + meter / 2
    at = Point { x: rng.below(size * meter), y: rng.below(size * meter), z }
    if map.is_clear(at, at) { return at }
  }
}

// Runs the call once for each of `count` inputs, and prints its rate and how often it said yes.
fn time(name: Str, count: Int, outcome: Str, call: fn(Int) -> Bool) {
  start = Clock.monotonic()
  var yeses = 0
  for i in 0..count { yeses += Int(call(i)) }
  rate = count * 1_000_000 / (Clock.monotonic() - start).micros()
  Console.print(
    "{name.pad_end(30)} {"{rate}".pad_start(9)} a second, {100 * yeses / count}% {outcome}"
  )
}

fn time_segments(edit rng: Rng, map: Airspace, size: Int, length: Int, lowest: Int, highest: Int) {
  segments = List.filled_by(200_000, _ => {
    from = clear_point(edit rng, map, size, lowest, highest)
    angle = rng.float() * 360.0.to_radians()
    x = (F64(length * meter) * angle.cos()).to_int() else panic("a cosine is finite")
    y = (F64(length * meter) * angle.sin()).to_int() else panic("a sine is finite")
    (
      from,
      Point { x: from.x + x, y: from.y + y, z: (lowest + rng.below(highest - lowest)) * meter },
    )
  })

  time("{length} m segments at {lowest}-{highest} m", segments.size, "clear", i => {
    map.first_obstruction(segments[i].0, segments[i].1) is none
  })
}

// Returns the nanoseconds that each of `count` marks takes, in the best of five new surveys.
inline fn time_marks(count: Int, mark: fn(edit Survey, Int)) -> Int {
  var best = 1h
  for _ in 0..5 {
    var survey = Survey.new(Extent { x: 2000, y: 100, z: height }, meter)
    start = Clock.monotonic()
    for i in 0..count { mark(edit survey, i) }
    best = min(best, Clock.monotonic() - start)
  }

  best.micros() * 1000 / count
}

// Returns a point that's some way past a cube's lowest corner, on each axis.
fn past(cube: Cube, way: Int) -> Point {
  Point { x: cube.x * meter + way, y: cube.y * meter + way, z: cube.z * meter + way }
}

// Marks the same boxes by cubes and by points, with nearby ones together.
fn time_boxes(edit rng: Rng, width: Int) {
  count = 20_000
  cubes = List.filled_by(count, i => {
    low = Cube { x: i / 100 + rng.below(12), y: 50 + rng.below(12), z: rng.below(20) }
    (low, Cube { x: low.x + width - 1, y: low.y + width - 1, z: low.z + width - 1 })
  })

  solids = cubes.map(((low, high)) => (past(low, 1), past(high, meter - 1)))
  scans = cubes.map(((low, high)) => (past(low, -1), past(high, meter + 1)))
  compare(
    "{width} m occupied boxes",
    time_marks(count, (edit survey, i) => survey.mark_occupied(cubes[i].0, cubes[i].1)),
    time_marks(count, (edit survey, i) => survey.mark_occupied_by_points(solids[i].0, solids[i].1)),
  )

  compare(
    "{width} m surveyed boxes",
    time_marks(count, (edit survey, i) => survey.mark_surveyed(cubes[i].0, cubes[i].1)),
    time_marks(count, (edit survey, i) => survey.mark_surveyed_by_points(scans[i].0, scans[i].1)),
  )
}

fn compare(name: Str, by_cubes: Int, by_points: Int) {
  Console.print("{name.pad_end(30)} {"{by_cubes}".pad_start(9)} ns by cubes, {by_points} by points")
}

fn main() -> u8 {
  size = Env.args().first().map(arg => arg.to_int() else 0) else 2000
  if not 100 <= size <= 100_000 {
    Log.line("usage: bench [METERS], from 100 to 100000")
    return 2
  }

  var rng = random.new(1)
  start = Clock.monotonic()
  survey = town(edit rng, size)
  marked = Clock.monotonic()
  map = survey.grow(Margin.all(2))
  Console.print("{(size * size * height).with_commas()} cubes")
  Console.print(
    "marked in {(marked - start).ms()} ms, grown in {(Clock.monotonic() - marked).ms()} ms"
  )

  time_segments(edit rng, map, size, 20, 5, 30)
  time_segments(edit rng, map, size, 200, 5, 30)
  time_segments(edit rng, map, size, 200, 30, 120)
  time_segments(edit rng, map, size, 1000, 30, 120)

  drones = List.filled_by(200_000, _ => clear_point(edit rng, map, size, 30, 120))
  time("landings", drones.size, "found", i => map.nearest_landing(drones[i], 3500) is not none)

  // The ground blocks every column at this height, so each of these searches the whole map.
  time("hopeless landings", 100, "found", i => map.nearest_landing(drones[i], 500) is not none)

  for width in [1, 3, 20] { time_boxes(edit rng, width) }
  0
}
