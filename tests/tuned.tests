// Compares the package with its untuned version, on maps that are large enough for the shortcuts
// to matter. Every answer has to be the same, even in a tie.

import airspace { Extent, Margin, Point }
import random
import ./maps/towns { Town, any_margin, any_town, is_favored, near, very_long_town }
import ./model { cube, point }

test "cubes are blocked as they were before tuning" (seed: u64) {
  var rng = random.new(seed)
  town = any_town(edit rng)
  margin = any_margin(edit rng)
  tuned = town.tuned.grow(margin)
  plain = town.plain.grow(margin)
  for _ in 0..3000 {
    at = town.any_cube(edit rng)
    expect town.tuned.blocked_by(at) == town.plain.blocked_by(at)
    expect tuned.blocked_by(at) == plain.blocked_by(at)
  }
}

test "segments are obstructed as they were before tuning" (seed: u64) {
  var rng = random.new(seed)
  town = any_town(edit rng)
  margin = any_margin(edit rng)
  tuned = town.tuned.grow(margin)
  plain = town.plain.grow(margin)
  for _ in 0..1000 {
    (from, to) = town.any_segment(edit rng)
    expected = plain.first_obstruction(from, to)
    expect tuned.first_obstruction(from, to) == expected
    expect tuned.is_clear(from, to) == (expected is none)
  }
}

test "landing columns are the ones found before tuning" (seed: u64) {
  var rng = random.new(seed)
  town = any_town(edit rng)
  margin = any_margin(edit rng)
  tuned = town.tuned.grow(margin)
  plain = town.plain.grow(margin)
  for _ in 0..60 {
    from = town.point_on(edit rng, near(edit rng, town.any_cube(edit rng), 3))
    layer = if rng.chance(0.7) { margin.z + rng.below(24) } else { town.any_cube(edit rng).z }
    down_to = town.point_on(edit rng, cube(0, 0, layer)).z
    expect tuned.nearest_landing(from, down_to) == plain.nearest_landing(from, down_to)

    // The caller is never asked about a column that's blocked.
    reach = rng.below(40 * town.side)
    rarity = [2, 31, 997][rng.below(3)]
    found = tuned.nearest_landing_where(from, down_to, reach, spot => {
      is_wanted = is_favored(spot, town.side, rarity)
      if is_wanted and not plain.is_clear(Point { ..spot, z: from.z }, spot) { panic("blocked") }
      is_wanted
    })

    expect found == plain.nearest_landing_where(from, down_to, reach, spot => {
      is_favored(spot, town.side, rarity)
    })
  }
}

test "a very long or tall map answers as it did before tuning" {
  (axis, length) = each((0, 32_766), (1, 32_767), (2, 4094), (2, 4095), (2, 66_000))
  var rng = random.new(5)
  town = very_long_town(edit rng, axis, length)
  tuned = town.tuned.grow(Margin.all(0))
  plain = town.plain.grow(Margin.all(0))
  for _ in 0..200 {
    (from, to) = town.any_segment(edit rng)
    expect tuned.first_obstruction(from, to) == plain.first_obstruction(from, to)
    expect tuned.nearest_landing(from, to.z, 40 * town.side)
      == plain.nearest_landing(from, to.z, 40 * town.side)
  }
}

// With a side of 2, every coordinate is on a face or in a middle, so most of these pass through
// edges. They start near a face between nodes, where the sweep's order isn't the walk's.
test "a tie between cubes is settled as it was before tuning" (seed: u64) {
  var rng = random.new(seed)
  var town = Town.new(Extent { x: 72, y: 72, z: 24 }, 2)
  town.mark_surveyed(cube(0, 0, 0), cube(71, 71, 23))
  junction = cube([15, 19, 63][rng.below(3)], [15, 19, 63][rng.below(3)], [11, 15][rng.below(2)])
  for _ in 0..150 {
    at = near(edit rng, junction, 4)
    town.mark_occupied(at, at)
  }

  tuned = town.tuned.grow(Margin.all(0))
  plain = town.plain.grow(Margin.all(0))
  for _ in 0..1500 {
    from = town.point_on(edit rng, near(edit rng, junction, 2))
    way = [0, 1, 2].map(_ => [0, 0, 3, -3, 6, -6][rng.below(6)])
    to = point(from.x + way[0], from.y + way[1], from.z + way[2])
    expect tuned.first_obstruction(from, to) == plain.first_obstruction(from, to)
  }
}
