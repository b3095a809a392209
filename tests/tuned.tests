// Compares the package with its untuned version, on maps that are large enough for the shortcuts
// to matter. Every answer has to be the same, even in a tie.

import airspace { Cube, Extent, Margin, Point, Survey }
import random { Rng }
import ./model { cube, point }
import ./plain { PlainSurvey }
import ./worlds { from_to }

// The same things are marked in both surveys.
data Twins { extent: Extent, side: Int, tuned: Survey, plain: PlainSurvey }

fn Twins.new(extent: Extent, side: Int) -> Twins {
  Twins { extent, side, tuned: Survey.new(extent, side), plain: PlainSurvey.new(extent, side) }
}

fn Twins.mark_surveyed(edit self, corner: Cube, opposite: Cube) {
  @tuned.mark_surveyed(corner, opposite)
  @plain.mark_surveyed(corner, opposite)
}

fn Twins.mark_occupied(edit self, corner: Cube, opposite: Cube) {
  @tuned.mark_occupied(corner, opposite)
  @plain.mark_occupied(corner, opposite)
}

fn Twins.mark_wire(edit self, from: Point, to: Point) {
  @tuned.mark_wire(from, to)
  @plain.mark_wire(from, to)
}

fn Twins.any_cube(self, edit rng: Rng) -> Cube {
  cube(rng.between(-1, @extent.x), rng.between(-1, @extent.y), rng.between(-1, @extent.z))
}

fn near(edit rng: Rng, at: Cube, reach: Int) -> Cube {
  cube(
    at.x + rng.between(-reach, reach),
    at.y + rng.between(-reach, reach),
    at.z + rng.between(-reach, reach),
  )
}

// Returns a point on a cube, which is often on a face or next to one.
fn Twins.point_on(self, edit rng: Rng, at: Cube) -> Point {
  on_axis = [at.x, at.y, at.z].map(n => {
    in_cube = [0, 0, 0, @side / 2, 1, @side - 1, rng.below(@side), rng.below(@side)][rng.below(8)]
    (n * @side + in_cube).clamp(-500_000_000, 500_000_000)
  })

  point(on_axis[0], on_axis[1], on_axis[2])
}

// Many segments are level, vertical or exactly diagonal, and some start on a face between nodes.
fn Twins.any_segment(self, edit rng: Rng) -> (Point, Point) {
  var start = @any_cube(edit rng)
  if rng.chance(0.2) { start = cube((start.x | 15), (start.y | 15), start.z) }
  end = if rng.chance(0.5) { @any_cube(edit rng) } else { near(edit rng, start, 25) }
  from = @point_on(edit rng, start)
  var to = @point_on(edit rng, end)
  if rng.chance(0.15) {
    to.y = (from.y + (to.x - from.x) * (2 * rng.below(2) - 1)).clamp(-500_000_000, 500_000_000)
  }

  if rng.chance(0.15) { to.x = from.x }
  if rng.chance(0.15) { to.y = from.y }
  if rng.chance(0.4) { to.z = from.z }
  (from, to)
}

// Strips are surveyed to different heights, and may leave gaps.
fn Twins.survey_strips(edit self, edit rng: Rng) {
  if rng.chance(0.5) {
    return @mark_surveyed(cube(0, 0, 0), cube(999_999, 999_999, 999_999))
  }

  for y in 0..@extent.y by 40 {
    @mark_surveyed(
      cube(rng.between(-20, 5), y - rng.between(-1, 9), rng.between(-9, 1)),
      cube(@extent.x + rng.between(-5, 20), y + 39, @extent.z + rng.between(-20, 20)),
    )
  }
}

fn Twins.add_ground(edit self, edit rng: Rng) {
  plot = rng.between(7, 40)
  roughness = [1, 3, 20][rng.below(3)]
  for y in 0..@extent.y by plot {
    for x in 0..@extent.x by plot {
      @mark_occupied(cube(x, y, 0), cube(x + plot - 1, y + plot - 1, rng.below(roughness)))
    }
  }
}

// Adds a building, a floating box, a tree or a wire.
fn Twins.add_obstacle(edit self, edit rng: Rng) {
  at = @any_cube(edit rng)
  match rng.below(4) {
    0 => @mark_occupied(at, Cube { ..near(edit rng, at, 30), z: 0 })
    1 => @mark_occupied(at, near(edit rng, at, [2, 8, 35][rng.below(3)]))
    2 => for _ in 0..30 {
      leaf = near(edit rng, at, 4)
      @mark_occupied(leaf, leaf)
    }
    else => @mark_wire(@point_on(edit rng, at), @point_on(edit rng, near(edit rng, at, 40)))
  }
}

// Some towns are long on one axis, so that they cross the faces of the largest units of storage.
fn any_town(edit rng: Rng) -> Twins {
  var counts = [from_to(edit rng, 30, 90), from_to(edit rng, 30, 90), from_to(edit rng, 20, 70)]
  if rng.chance(0.4) {
    counts = [from_to(edit rng, 250, 600), from_to(edit rng, 10, 40), 30]
  }

  rng.shuffle(edit counts)
  largest_side = 500_000_000 / max(counts[0], max(counts[1], counts[2]))
  side = [2, 3, 500, 500, largest_side][rng.below(5)]
  var town = Twins.new(Extent { x: counts[0], y: counts[1], z: counts[2] }, side)
  town.survey_strips(edit rng)
  if rng.chance(0.7) { town.add_ground(edit rng) }
  for _ in 0..rng.below(25) { town.add_obstacle(edit rng) }
  town
}

// These are around the sizes at which the skyline stops being used, or stops being kept.
fn very_long_town(edit rng: Rng, axis: Int, length: Int) -> Twins {
  var counts = [5, 5, 5]
  counts[axis] = length
  side = [2, 500, 500_000_000 / length][rng.below(3)]
  var town = Twins.new(Extent { x: counts[0], y: counts[1], z: counts[2] }, side)
  town.mark_surveyed(cube(0, 0, 0), cube(length, length, length))
  for _ in 0..60 {
    at = town.any_cube(edit rng)
    town.mark_occupied(at, near(edit rng, at, 1))
  }

  town
}

fn any_margin(edit rng: Rng) -> Margin {
  var reach = [rng.below(4), rng.below(4), rng.below([1, 8, 18, 120][rng.below(4)])]
  rng.shuffle(edit reach)
  Margin { x: reach[0], y: reach[1], z: reach[2] }
}

test "cubes are blocked as they were before tuning" (seed: u64) {
  var rng = random.new(seed)
  town = any_town(edit rng)
  margin = any_margin(edit rng)
  tuned = town.tuned.grow(margin)
  plain = town.plain.grow(margin)
  for _ in 0..3000 {
    at = town.any_cube(edit rng)
    expect town.tuned.blocked_by(at) == town.plain.blocked_by(at)
    expect tuned.blocked_by(at) == plain.blocked_by(at)
  }
}

test "segments are obstructed as they were before tuning" (seed: u64) {
  var rng = random.new(seed)
  town = any_town(edit rng)
  margin = any_margin(edit rng)
  tuned = town.tuned.grow(margin)
  plain = town.plain.grow(margin)
  for _ in 0..1000 {
    (from, to) = town.any_segment(edit rng)
    expected = plain.first_obstruction(from, to)
    expect tuned.first_obstruction(from, to) == expected
    expect tuned.is_clear(from, to) == (expected is none)
  }
}

test "landing columns are the ones found before tuning" (seed: u64) {
  var rng = random.new(seed)
  town = any_town(edit rng)
  margin = any_margin(edit rng)
  tuned = town.tuned.grow(margin)
  plain = town.plain.grow(margin)
  for _ in 0..60 {
    from = town.point_on(edit rng, near(edit rng, town.any_cube(edit rng), 3))
    layer = if rng.chance(0.7) { margin.z + rng.below(24) } else { town.any_cube(edit rng).z }
    down_to = town.point_on(edit rng, cube(0, 0, layer)).z
    expect tuned.nearest_landing(from, down_to) == plain.nearest_landing(from, down_to)

    // The caller is never asked about a column that's blocked.
    reach = rng.below(40 * town.side)
    rarity = [2, 31, 997][rng.below(3)]
    found = tuned.nearest_landing_where(from, down_to, reach, spot => {
      is_wanted = is_favored(spot, town.side, rarity)
      if is_wanted and not plain.is_clear(Point { ..spot, z: from.z }, spot) { panic("blocked") }
      is_wanted
    })

    expect found == plain.nearest_landing_where(from, down_to, reach, spot => {
      is_favored(spot, town.side, rarity)
    })
  }
}

fn is_favored(spot: Point, side: Int, rarity: Int) -> Bool {
  (spot.x / side * 7 + spot.y / side * 113) % rarity == 0
}

test "a very long or tall map answers as it did before tuning" {
  (axis, length) = each((0, 32_766), (1, 32_767), (2, 4094), (2, 4095), (2, 66_000))
  var rng = random.new(5)
  town = very_long_town(edit rng, axis, length)
  tuned = town.tuned.grow(Margin.all(0))
  plain = town.plain.grow(Margin.all(0))
  for _ in 0..200 {
    (from, to) = town.any_segment(edit rng)
    expect tuned.first_obstruction(from, to) == plain.first_obstruction(from, to)
    expect tuned.nearest_landing(from, to.z, 40 * town.side)
      == plain.nearest_landing(from, to.z, 40 * town.side)
  }
}

// With a side of 2, every coordinate is on a face or in a middle, so most of these pass through
// edges. They start near a face between nodes, where the sweep's order isn't the walk's.
test "a tie between cubes is settled as it was before tuning" (seed: u64) {
  var rng = random.new(seed)
  var town = Twins.new(Extent { x: 72, y: 72, z: 24 }, 2)
  town.mark_surveyed(cube(0, 0, 0), cube(71, 71, 23))
  junction = cube([15, 19, 63][rng.below(3)], [15, 19, 63][rng.below(3)], [11, 15][rng.below(2)])
  for _ in 0..150 {
    at = near(edit rng, junction, 4)
    town.mark_occupied(at, at)
  }

  tuned = town.tuned.grow(Margin.all(0))
  plain = town.plain.grow(Margin.all(0))
  for _ in 0..1500 {
    from = town.point_on(edit rng, near(edit rng, junction, 2))
    way = [0, 1, 2].map(_ => [0, 0, 3, -3, 6, -6][rng.below(6)])
    to = point(from.x + way[0], from.y + way[1], from.z + way[2])
    expect tuned.first_obstruction(from, to) == plain.first_obstruction(from, to)
  }
}
