// Small maps for the tests, each with a model that has the same things marked.

import airspace { Cube, Extent, Survey }
import random { Rng }
import ./model { Block, Model, cube }

pub data World { survey: Survey, model: Model }

// Returns a survey of the whole map that found nothing.
pub fn open_sky(x: Int, y: Int, z: Int, side: Int = 10) -> Survey {
  var survey = Survey.new(Extent { x, y, z }, side)
  survey.mark_surveyed(cube(0, 0, 0), cube(x - 1, y - 1, z - 1))
  survey
}

// Returns a number from low to high, including both.
pub fn from_to(edit rng: Rng, low: Int, high: Int) -> Int { low + rng.below(high - low + 1) }

// Some maps are long on one axis, so that they have three or four levels of words.
fn any_extent(edit rng: Rng) -> Extent {
  var counts = [from_to(edit rng, 1, 18), from_to(edit rng, 4, 18), from_to(edit rng, 4, 12)]
  if rng.chance(0.3) { counts = [from_to(edit rng, 55, 75), 7, 5] }
  rng.shuffle(edit counts)
  Extent { x: counts[0], y: counts[1], z: counts[2] }
}

// The cube may be a little outside the map.
fn any_cube(edit rng: Rng, extent: Extent) -> Cube {
  cube(
    from_to(edit rng, -1, extent.x),
    from_to(edit rng, -1, extent.y),
    from_to(edit rng, -1, extent.z),
  )
}

fn any_small_block(edit rng: Rng, extent: Extent) -> Block {
  corner = any_cube(edit rng, extent)
  reach = rng.below(3)
  opposite = cube(
    corner.x + from_to(edit rng, -reach, reach),
    corner.y + from_to(edit rng, -reach, reach),
    corner.z + from_to(edit rng, -reach, reach),
  )

  Block { corner, opposite }
}

fn World.mark_surveyed(edit self, block: Block) {
  @survey.mark_surveyed(block.corner, block.opposite)
  @model.surveyed.push(block)
}

fn World.mark_occupied(edit self, block: Block) {
  @survey.mark_occupied(block.corner, block.opposite)
  @model.occupied.push(block)
}

// Obstacles and surveyed boxes are marked in a mixed order.
pub fn any_world(edit rng: Rng) -> World {
  extent = any_extent(edit rng)
  side = [2, 3, 4, 10, 1000][rng.below(5)]
  var world = World { survey: Survey.new(extent, side), model: Model { extent, side } }
  for _ in 0..rng.below(16) {
    world.mark_occupied(any_small_block(edit rng, extent))
    world.mark_surveyed(Block {
      corner: any_cube(edit rng, extent),
      opposite: any_cube(edit rng, extent),
    })
  }

  if rng.chance(0.7) {
    world.mark_surveyed(Block { corner: cube(0, 0, 0), opposite: cube(99, 99, 99) })
  }

  world
}
