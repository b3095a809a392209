// Helpers that several files use to compare the package's answers with a model's.

import airspace { Airspace, Cause, Cube, Point }
import ./model { Outcome, Time, first_touch }

pub fn outcome_of(map: Airspace, from: Point, step: Int) -> Outcome {
  touchdown = map.check_descent(from, step) catch refusal { return :refused(refusal) }
  :touchdown(touchdown)
}

// `earliest` is when a model says that the segment is first blocked, and `cause_of` is what that
// model says of a cube.
pub fn check_segment(
  map: Airspace,
  side: Int,
  from: Point,
  to: Point,
  earliest: Time?,
  cause_of: fn(Cube) -> Cause?,
) {
  found = map.first_obstruction(from, to)
  expect map.is_clear(from, to) == (earliest is none)
  expect (found is none) == (earliest is none)
  if found is some(obstruction) and earliest is some(best) {
    expect cause_of(obstruction.cube) == obstruction.cause
    expect first_touch(from, to, obstruction.cube, side) is some(time) and not best.is_before(time)
    expect obstruction.fraction == F64(best.part) / F64(best.whole)
  }
}

fn distance_squared(a: Point, b: Point) -> Int { (a.x - b.x).pow(2) + (a.y - b.y).pow(2) }

// A tie goes to the first, so the spots have to come by y and then by x.
pub fn nearest_to(from: Point, spots: [Point]) -> Point? {
  spots.min_by(spot => distance_squared(from, spot))
}

pub fn in_reach(from: Point, reach: Int, spots: [Point]) -> List<Point> {
  spots.filter(spot => distance_squared(from, spot) <= reach * reach)
}

// An `accept` that keeps state, which the proofs don't cover. It refuses the first spots that it's
// asked about.
pub data Refuser { refusals: Int, asked: List<Point> = [] }

pub fn Refuser.accept(edit self, spot: Point) -> Bool {
  @asked.push(spot)
  @asked.size > @refusals
}

// A search may only have asked about these spots, and has to find the nearest that wasn't refused.
pub fn Refuser.check_search(self, from: Point, spots: [Point], found: Point?) {
  expect Set.of(spots).has_all(Set.of(@asked))
  refused = Set.of(@asked.first_items(@refusals))
  expect found == nearest_to(from, spots.filter(spot => not refused.has(spot)))
}
