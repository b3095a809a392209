// Holds the package to the spec on large maps, with wires and wide margins. The list of boxes
// shares nothing with it, so it can't share a slip as the untuned version might.

import airspace { Airspace, Extent, Margin, Point }
import random { Rng }
import ./boxes { Boxes }
import ./checks { Refuser, check_segment, in_reach, nearest_to }
import ./maps/towns { Town, any_margin, any_town, is_favored, near, very_long_town }
import ./model { cube, point }

fn check_flight(map: Airspace, boxes: Boxes, side: Int, from: Point, to: Point) {
  check_segment(map, side, from, to, boxes.first_touch(from, to), at => boxes.blocked_by(at))
}

fn check_landing(
  map: Airspace,
  spots: [Point],
  side: Int,
  from: Point,
  down_to: Int,
  edit rng: Rng,
) {
  expect map.nearest_landing(from, down_to) == nearest_to(from, spots)

  // Refusing most columns makes the search go further out.
  reach = min(rng.below([20, 300][rng.below(2)] * side), 2_000_000_000)
  rarity = [2, 31, 997][rng.below(3)]
  favored = spots.filter(spot => is_favored(spot, side, rarity))
  expect map.nearest_landing_where(from, down_to, reach, spot => is_favored(spot, side, rarity))
    == nearest_to(from, in_reach(from, reach, favored))
}

test "a town's margins are exact, around wires too" (seed: u64) {
  var rng = random.new(seed)
  town = any_town(edit rng)
  margin = any_margin(edit rng)
  map = town.tuned.grow(margin)
  boxes = Boxes(town.model, margin)
  for _ in 0..500 {
    at = town.any_cube(edit rng)
    expect town.tuned.blocked_by(at) == town.model.blocked_by(at)
    expect map.blocked_by(at) == boxes.blocked_by(at)
  }

  // A margin that's off by one shows just inside or outside its corners.
  for block in town.model.occupied {
    at = if rng.chance(0.5) { block.corner } else { block.opposite }
    offset =
      [margin.x, margin.y, margin.z].map(reach => (reach + rng.below(2)) * (2 * rng.below(2) - 1))
    probe = cube(at.x + offset[0], at.y + offset[1], at.z + offset[2])
    expect map.blocked_by(probe) == boxes.blocked_by(probe)
  }
}

test "a segment over a town is stopped by the first box that it touches" (seed: u64) {
  var rng = random.new(seed)
  town = any_town(edit rng)
  margin = any_margin(edit rng)
  map = town.tuned.grow(margin)
  boxes = Boxes(town.model, margin)
  for _ in 0..300 {
    (from, to) = town.any_segment(edit rng)
    check_flight(map, boxes, town.side, from, to)
  }
}

test "a landing in a town is the nearest column that no box is in" (seed: u64) {
  var rng = random.new(seed)
  town = any_town(edit rng)
  margin = any_margin(edit rng)
  map = town.tuned.grow(margin)
  boxes = Boxes(town.model, margin)
  for _ in 0..6 {
    top = town.point_on(edit rng, town.any_cube(edit rng)).z
    layer = if rng.chance(0.7) { margin.z + rng.below(24) } else { town.any_cube(edit rng).z }
    down_to = town.point_on(edit rng, cube(0, 0, layer)).z
    spots = boxes.clear_spots(top, down_to)
    for _ in 0..5 {
      from = Point { ..town.point_on(edit rng, near(edit rng, town.any_cube(edit rng), 3)), z: top }
      check_landing(map, spots, town.side, from, down_to, edit rng)
    }
  }
}

test "an accept that keeps state is only asked about clear columns in reach" (seed: u64) {
  var rng = random.new(seed)
  town = any_town(edit rng)
  margin = any_margin(edit rng)
  map = town.tuned.grow(margin)
  from = town.point_on(edit rng, town.any_cube(edit rng))
  down_to = town.point_on(edit rng, town.any_cube(edit rng)).z
  reach = rng.below(60 * town.side)
  spots = Boxes(town.model, margin).clear_spots(from.z, down_to)

  var caller = Refuser { refusals: [0, 1, 300, 100_000][rng.below(4)] }
  found = map.nearest_landing_where(from, down_to, reach, spot => caller.accept(spot))
  caller.check_search(from, in_reach(from, reach, spots), found)
}

// Under a roof with few holes, the search has to go through rings of blocks in every direction.
test "a landing far away is the nearest of a roof's few holes" (seed: u64) {
  var rng = random.new(seed)
  var town = Town.new(Extent { x: 300, y: 300, z: 8 }, [2, 3, 500][rng.below(3)])
  town.mark_surveyed(cube(0, 0, 4), cube(299, 299, 7))
  for _ in 0..rng.below(12) {
    hole = town.any_cube(edit rng)
    town.mark_surveyed(cube(hole.x, hole.y, 0), cube(hole.x + rng.below(2), hole.y, 3))
  }

  map = town.tuned.grow(Margin.all(0))
  top = 7 * town.side
  spots = Boxes(town.model, Margin.all(0)).clear_spots(top, 1)
  for _ in 0..200 {
    from = Point { ..town.point_on(edit rng, near(edit rng, town.any_cube(edit rng), 40)), z: top }
    check_landing(map, spots, town.side, from, 1, edit rng)
  }
}

test "a very long or tall map keeps the promises" {
  (axis, length) = each((0, 32_766), (1, 32_767), (2, 4094), (2, 4095), (2, 66_000))
  var rng = random.new(6)
  town = very_long_town(edit rng, axis, length)
  margin = Margin { x: 0, y: 1, z: 1 }
  map = town.tuned.grow(margin)
  boxes = Boxes(town.model, margin)
  for round in 0..200 {
    (from, to) = town.any_segment(edit rng)
    check_flight(map, boxes, town.side, from, to)
    if round % 20 == 0 {
      check_landing(map, boxes.clear_spots(from.z, to.z), town.side, from, to.z, edit rng)
    }
  }
}

// Returns a coordinate at or next to an end of the map, or of the range that points may have.
fn extreme(edit rng: Rng, length: Int) -> Int {
  most = 500_000_000
  [-most, -1, 0, 1, 1, length / 2, length - 1, length - 1, length, most][rng.below(10)]
}

// The grid ends at the map's shell when a count is two under a multiple of a brick, a node or a
// block.
test "points at the ends of the map and of their range get the right answers" (seed: u64) {
  var rng = random.new(seed)
  var counts = [
    [1, 2, 3, 14, 15][rng.below(5)],
    [1, 3, 62, 63][rng.below(4)],
    [1, 2, 3, 14, 126, 254, 255][rng.below(7)],
  ]
  rng.shuffle(edit counts)
  longest = max(counts[0], max(counts[1], counts[2]))
  side = [2, 3, 500_000_000 / longest, 500_000_000 / longest][rng.below(4)]
  var town = Town.new(Extent { x: counts[0], y: counts[1], z: counts[2] }, side)
  town.mark_surveyed(cube(0, 0, 0), cube(longest, longest, longest))
  at = town.any_cube(edit rng)
  town.mark_occupied(at, at)
  map = town.tuned.grow(Margin.all(0))
  boxes = Boxes(town.model, Margin.all(0))
  for round in 0..300 {
    [from, to] = [0, 1].map(_ => {
      on_axis = counts.map(count => extreme(edit rng, count * side))
      point(on_axis[0], on_axis[1], on_axis[2])
    }) else panic("there are two")

    check_flight(map, boxes, side, from, to)
    if round % 20 == 0 {
      check_landing(map, boxes.clear_spots(from.z, to.z), side, from, to.z, edit rng)
    }
  }
}
