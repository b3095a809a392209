// Maps for the tests that are large enough for the shortcuts to matter.

import airspace { Cube, Extent, Margin, Point, Survey }
import random { Rng }
import ../model { Block, Model, cube, point }
import ../plain { PlainSurvey }

// The same things are marked in the package, in its untuned version and in the model.
pub data Town { extent: Extent, side: Int, tuned: Survey, plain: PlainSurvey, model: Model }

pub fn Town.new(extent: Extent, side: Int) -> Town {
  Town {
    extent,
    side,
    tuned: Survey.new(extent, side),
    plain: PlainSurvey.new(extent, side),
    model: Model { extent, side },
  }
}

pub fn Town.mark_surveyed(edit self, corner: Cube, opposite: Cube) {
  @tuned.mark_surveyed(corner, opposite)
  @plain.mark_surveyed(corner, opposite)
  @model.surveyed.push(Block { corner, opposite })
}

pub fn Town.mark_occupied(edit self, corner: Cube, opposite: Cube) {
  @tuned.mark_occupied(corner, opposite)
  @plain.mark_occupied(corner, opposite)
  @model.occupied.push(Block { corner, opposite })
}

fn Town.mark_wire(edit self, from: Point, to: Point) {
  @tuned.mark_wire(from, to)
  @plain.mark_wire(from, to)
  @model.mark_wire(from, to)
}

pub fn Town.any_cube(self, edit rng: Rng) -> Cube {
  cube(rng.between(-1, @extent.x), rng.between(-1, @extent.y), rng.between(-1, @extent.z))
}

pub fn near(edit rng: Rng, at: Cube, reach: Int) -> Cube {
  cube(
    at.x + rng.between(-reach, reach),
    at.y + rng.between(-reach, reach),
    at.z + rng.between(-reach, reach),
  )
}

// Returns a point on a cube, which is often on a face or next to one.
pub fn Town.point_on(self, edit rng: Rng, at: Cube) -> Point {
  on_axis = [at.x, at.y, at.z].map(n => {
    in_cube = [0, 0, 0, @side / 2, 1, @side - 1, rng.below(@side), rng.below(@side)][rng.below(8)]
    (n * @side + in_cube).clamp(-500_000_000, 500_000_000)
  })

  point(on_axis[0], on_axis[1], on_axis[2])
}

// Many segments are level, vertical or exactly diagonal, and some start on a face between nodes.
pub fn Town.any_segment(self, edit rng: Rng) -> (Point, Point) {
  var start = @any_cube(edit rng)
  if rng.chance(0.2) { start = cube((start.x | 15), (start.y | 15), start.z) }
  end = if rng.chance(0.5) { @any_cube(edit rng) } else { near(edit rng, start, 25) }
  from = @point_on(edit rng, start)
  var to = @point_on(edit rng, end)
  if rng.chance(0.15) {
    to.y = (from.y + (to.x - from.x) * (2 * rng.below(2) - 1)).clamp(-500_000_000, 500_000_000)
  }

  if rng.chance(0.15) { to.x = from.x }
  if rng.chance(0.15) { to.y = from.y }
  if rng.chance(0.4) { to.z = from.z }
  (from, to)
}

// Strips are surveyed to different heights, and may leave gaps.
fn Town.survey_strips(edit self, edit rng: Rng) {
  if rng.chance(0.5) {
    return @mark_surveyed(cube(0, 0, 0), cube(999_999, 999_999, 999_999))
  }

  for y in 0..@extent.y by 40 {
    @mark_surveyed(
      cube(rng.between(-20, 5), y - rng.between(-1, 9), rng.between(-9, 1)),
      cube(@extent.x + rng.between(-5, 20), y + 39, @extent.z + rng.between(-20, 20)),
    )
  }
}

fn Town.add_ground(edit self, edit rng: Rng) {
  plot = rng.between(7, 40)
  roughness = [1, 3, 20][rng.below(3)]
  for y in 0..@extent.y by plot {
    for x in 0..@extent.x by plot {
      @mark_occupied(cube(x, y, 0), cube(x + plot - 1, y + plot - 1, rng.below(roughness)))
    }
  }
}

// Adds a building, a floating box, a tree or a wire.
fn Town.add_obstacle(edit self, edit rng: Rng) {
  at = @any_cube(edit rng)
  match rng.below(4) {
    0 => @mark_occupied(at, Cube { ..near(edit rng, at, 30), z: 0 })
    1 => @mark_occupied(at, near(edit rng, at, [2, 8, 35][rng.below(3)]))
    2 => for _ in 0..30 {
      leaf = near(edit rng, at, 4)
      @mark_occupied(leaf, leaf)
    }
    else => @mark_wire(@point_on(edit rng, at), @point_on(edit rng, near(edit rng, at, 40)))
  }
}

// Some towns are long on one axis, so that they cross the faces of the largest units of storage.
pub fn any_town(edit rng: Rng) -> Town {
  var counts = [rng.between(30, 90), rng.between(30, 90), rng.between(20, 70)]
  if rng.chance(0.4) { counts = [rng.between(250, 600), rng.between(10, 40), 30] }

  rng.shuffle(edit counts)
  largest_side = 500_000_000 / max(counts[0], max(counts[1], counts[2]))
  side = [2, 3, 500, 500, largest_side][rng.below(5)]
  var town = Town.new(Extent { x: counts[0], y: counts[1], z: counts[2] }, side)
  town.survey_strips(edit rng)
  if rng.chance(0.7) { town.add_ground(edit rng) }
  for _ in 0..rng.below(25) { town.add_obstacle(edit rng) }
  town
}

// These are around the sizes at which the skyline stops being used, or stops being kept.
pub fn very_long_town(edit rng: Rng, axis: Int, length: Int) -> Town {
  var counts = [5, 5, 5]
  counts[axis] = length
  side = [2, 500, 500_000_000 / length][rng.below(3)]
  var town = Town.new(Extent { x: counts[0], y: counts[1], z: counts[2] }, side)
  town.mark_surveyed(cube(0, 0, 0), cube(length, length, length))
  for _ in 0..60 {
    at = town.any_cube(edit rng)
    town.mark_occupied(at, near(edit rng, at, 1))
  }

  town
}

pub fn any_margin(edit rng: Rng) -> Margin {
  var reach = [rng.below(4), rng.below(4), rng.below([1, 8, 18, 120][rng.below(4)])]
  rng.shuffle(edit reach)
  Margin { x: reach[0], y: reach[1], z: reach[2] }
}

// Accepts about one landing column in `rarity`.
pub fn is_favored(spot: Point, side: Int, rarity: Int) -> Bool {
  (spot.x / side * 7 + spot.y / side * 113) % rarity == 0
}
