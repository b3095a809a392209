// Small maps for the tests, each with a model that has the same things marked.

import airspace { Cube, Extent, Margin, Point, Survey }
import random { Rng }
import ../model { Block, Model, cube, point }

pub data World { survey: Survey, model: Model }

// Returns a survey of the whole map that found nothing.
pub fn open_sky(x: Int, y: Int, z: Int, side: Int = 10) -> Survey {
  var survey = Survey.new(Extent { x, y, z }, side)
  survey.mark_surveyed(cube(0, 0, 0), cube(x - 1, y - 1, z - 1))
  survey
}

// Some maps are long on one axis, so that they have three or four levels of words.
fn any_extent(edit rng: Rng) -> Extent {
  var counts = [rng.between(1, 18), rng.between(4, 18), rng.between(4, 12)]
  if rng.chance(0.3) { counts = [rng.between(55, 75), 7, 5] }
  rng.shuffle(edit counts)
  Extent { x: counts[0], y: counts[1], z: counts[2] }
}

// The cube may be a little outside the map.
fn any_cube(edit rng: Rng, extent: Extent) -> Cube {
  cube(rng.between(-1, extent.x), rng.between(-1, extent.y), rng.between(-1, extent.z))
}

fn any_small_block(edit rng: Rng, extent: Extent) -> Block {
  corner = any_cube(edit rng, extent)
  reach = rng.below(3)
  opposite = cube(
    corner.x + rng.between(-reach, reach),
    corner.y + rng.between(-reach, reach),
    corner.z + rng.between(-reach, reach),
  )

  Block { corner, opposite }
}

fn World.mark_surveyed(edit self, block: Block) {
  @survey.mark_surveyed(block.corner, block.opposite)
  @model.surveyed.push(block)
}

fn World.mark_occupied(edit self, block: Block) {
  @survey.mark_occupied(block.corner, block.opposite)
  @model.occupied.push(block)
}

fn World.mark_ground(edit self, block: Block) {
  @survey.mark_ground(block.corner, block.opposite)
  @model.ground.push(block)
}

fn World.mark_wire(edit self, from: Point, to: Point) {
  @survey.mark_wire(from, to)
  @model.mark_wire(from, to)
}

// Obstacles, ground, wires and surveyed boxes are marked in a mixed order.
pub fn any_world(edit rng: Rng) -> World {
  extent = any_extent(edit rng)
  largest_side = 500_000_000 / max(extent.x, max(extent.y, extent.z))
  side = [2, 3, 4, 10, 1000, largest_side][rng.below(6)]
  var world = World { survey: Survey.new(extent, side), model: Model { extent, side } }
  for _ in 0..rng.below(16) {
    world.mark_occupied(any_small_block(edit rng, extent))
    if rng.chance(0.3) { world.mark_ground(any_small_block(edit rng, extent)) }
    if rng.chance(0.1) {
      (from, to) = any_segment(edit rng, world.model)
      world.mark_wire(from, to)
    }

    world.mark_surveyed(Block {
      corner: any_cube(edit rng, extent),
      opposite: any_cube(edit rng, extent),
    })
  }

  if rng.chance(0.7) {
    world.mark_surveyed(Block { corner: cube(0, 0, 0), opposite: cube(99, 99, 99) })
  }

  world
}

// Returns a map that's mostly ground, with terraces, pits, decks, obstacles and unsurveyed holes.
// It's several tiles wide and up to three nodes high, and is marked in any order.
pub fn any_landscape(edit rng: Rng) -> World {
  var counts = [rng.between(1, 50), rng.between(12, 36)]
  if rng.chance(0.2) { counts = [rng.between(100, 150), 9] }
  rng.shuffle(edit counts)
  extent = Extent { x: counts[0], y: counts[1], z: rng.between(8, 36) }
  largest_side = 500_000_000 / max(extent.x, max(extent.y, extent.z))
  side = [2, 3, 10, 1000, largest_side][rng.below(5)]

  // The survey may miss a row, and may not see under the ground.
  level = rng.below(extent.z / 2)
  (gap, floor) = (rng.below(3 * extent.y), [0, level + 1][rng.below(2)])
  var marks: List<(Str, Block)> = [
    ("surveyed", Block { corner: cube(0, -1, floor), opposite: cube(999, gap - 1, 99) }),
    ("surveyed", Block { corner: cube(0, gap + 1, floor), opposite: cube(999, 999, 99) }),
    (
      "ground",
      Block { corner: cube(0, 0, level), opposite: cube(extent.x - rng.below(4), 999, level) },
    ),
  ]

  for _ in 0..rng.below(10) {
    (corner, opposite) = (any_cube(edit rng, extent), any_cube(edit rng, extent))
    top = if rng.chance(0.7) { level + rng.below(4) } else { corner.z }
    bottom = top - rng.below(3)
    marks.push(
      (
        "ground",
        Block { corner: Cube { ..corner, z: top }, opposite: Cube { ..opposite, z: bottom } },
      )
    )
  }

  for _ in 0..rng.below(10) {
    marks.push((["ground", "occupied", "wire"][rng.below(3)], any_small_block(edit rng, extent)))
  }

  rng.shuffle(edit marks)
  var world = World { survey: Survey.new(extent, side), model: Model { extent, side } }
  for (what, block) in marks {
    match what {
      "surveyed" => world.mark_surveyed(block)
      "ground" => world.mark_ground(block)
      "occupied" => world.mark_occupied(block)
      else => world.mark_wire(world.corner_of(block.corner), world.corner_of(block.opposite))
    }
  }

  world
}

fn World.corner_of(self, at: Cube) -> Point {
  on_axis = [at.x, at.y, at.z].map(n => (n * @model.side).clamp(-500_000_000, 500_000_000))
  point(on_axis[0], on_axis[1], on_axis[2])
}

// Favors faces, centers and their neighbors, so that segments often graze an edge or a corner.
fn any_coordinate(edit rng: Rng, count: Int, side: Int) -> Int {
  if rng.chance(0.02) { return rng.between(-500_000_000, 500_000_000) }

  in_cube = [0, 0, 0, side / 2, side / 2, 1, side - 1, side, rng.below(side)][rng.below(9)]
  rng.below(count) * side + in_cube
}

pub fn any_point(edit rng: Rng, map: Model) -> Point {
  point(
    any_coordinate(edit rng, map.extent.x, map.side),
    any_coordinate(edit rng, map.extent.y, map.side),
    any_coordinate(edit rng, map.extent.z, map.side),
  )
}

// Many of them keep one or more coordinates, as level flights do.
pub fn any_segment(edit rng: Rng, map: Model) -> (Point, Point) {
  from = any_point(edit rng, map)
  var to = any_point(edit rng, map)
  if rng.chance(0.2) { to.x = from.x }
  if rng.chance(0.2) { to.y = from.y }
  if rng.chance(0.2) { to.z = from.z }
  (from, to)
}

// It's usually small, so that some of the map stays clear.
pub fn any_small_margin(edit rng: Rng) -> Margin {
  if rng.chance(0.5) { return Margin.all(0) }
  Margin { x: rng.below(2), y: rng.below(2), z: rng.below(2) }
}

pub fn any_step(edit rng: Rng) -> Int { [0, 0, 1, 2, 3, 10, Int.max_value()][rng.below(7)] }

// Returns 30 m by 30 m by 50 m of level ground, in meter cubes, with buildings and decks. Wires
// cross it at about one height.
pub fn any_street(edit rng: Rng, wire_height: Int) -> Survey {
  var survey = open_sky(30, 30, 50, side: 1000)
  survey.mark_ground(cube(0, 0, 0), cube(29, 29, 0))
  for _ in 0..rng.below(5) {
    corner = cube(rng.below(25), rng.below(25), rng.between(3, 20))
    opposite = cube(corner.x + rng.below(20), corner.y + rng.below(20), corner.z)
    if rng.chance(0.5) {
      survey.mark_ground(corner, opposite)
    } else {
      survey.mark_occupied(corner, Cube { ..opposite, z: 1 })
    }
  }

  for _ in 0..rng.below(4) {
    (a, b, z) = (rng.below(30_000), rng.below(30_000), wire_height + rng.between(-2000, 2000))
    if rng.chance(0.5) {
      survey.mark_wire(point(a, 0, z), point(b, 30_000, z))
    } else {
      survey.mark_wire(point(0, a, z), point(30_000, b, z))
    }
  }

  survey
}
