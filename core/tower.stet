// Grows and packs a map in towers, which are stacks of patches. Each is small enough to stay in the
// cache while it's built, and needs nothing from the others, so they're built on all cores.

import parallel
import ./growth { longest_step }
import ./patch { Patch, RecordId, Stack }
import ./skyline { Sky }
import ./terrain { Ground, Relief }
import ./volume { Cubes, Volume }
import ./xyz { Region, Xyz }

// `ids` has the record of each node in the window, in the order of a Grid. The patches go upward,
// and the skies and grounds go along x and then y.
pub data Tower {
  window: Region,
  ids: List<RecordId>,
  patches: List<Patch>,
  skies: List<u32>,
  grounds: List<Ground>,
  reliefs: List<Relief>,
}

// Returns how many patches it takes along each axis to hold a number of nodes.
pub fn patch_counts(nodes: Xyz) -> Xyz {
  Xyz {
    x: nodes.x.ceil_div(patch.width),
    y: nodes.y.ceil_div(patch.width),
    z: nodes.z.ceil_div(patch.height),
  }
}

// Returns the towers of a grown map, a row along x at a time.
pub fn grown(occupied: any Cubes, unsurveyed: any Cubes, margin: Xyz) -> List<Tower> {
  last_step = Xyz {
    x: min(margin.x, longest_step),
    y: min(margin.y, longest_step),
    z: min(margin.z, longest_step),
  }

  if last_step == margin { return grown_by_step(occupied, unsurveyed, margin) }

  // A tower only looks one node past its sides, so the rest of a wide margin comes first.
  rest = Xyz { x: margin.x - last_step.x, y: margin.y - last_step.y, z: margin.z - last_step.z }
  grown_by_step(growth.grown_far(occupied, rest), growth.grown_far(unsurveyed, rest), last_step)
}

// The towers of a batch take turns with one workspace.
const most_batches = 32

data Workspace { obstacles: Volume, unsurveyed: Volume, scratch: Volume }

fn grown_by_step(occupied: any Cubes, unsurveyed: any Cubes, step: Xyz) -> List<Tower> {
  counts = patch_counts(occupied.entries().size)
  total = counts.x * counts.y
  batches = min(total, most_batches)
  built = parallel.filled_by(batches, batch => {
    var space = Workspace { obstacles: Volume(), unsurveyed: Volume(), scratch: Volume() }
    var towers = List<Tower>()
    for i in total * batch / batches..total * (batch + 1) / batches {
      low = Xyz { x: i % counts.x * patch.width, y: i / counts.x * patch.width, z: 0 }
      high =
        low.plus(Xyz { x: patch.width - 1, y: patch.width - 1, z: occupied.entries().size.z - 1 })
      window = Region { low, high }.within(occupied.entries().region())
      towers.push(Tower.new(occupied, unsurveyed, step, window, edit space))
    }

    towers
  })

  var towers = List<Tower>()
  for batch in take built { towers.append(batch) }
  towers
}

simd fn Tower.new(
  occupied: any Cubes,
  unsurveyed: any Cubes,
  step: Xyz,
  window: Region,
  edit space: Workspace,
) -> Tower {
  size = window.size()
  tiles = size.x * size.y
  var ids = List<RecordId>(), patches = List<Patch>()
  ids.reserve_exact(tiles * size.z)
  for z in 0..=window.high.z by patch.height {
    part = Region {
      low: Xyz { ..window.low, z },
      high: Xyz { ..window.high, z: min(z + patch.height - 1, window.high.z) },
    }

    growth.grow(occupied, part, step, edit space.obstacles, edit space.scratch)
    growth.grow(unsurveyed, part, step, edit space.unsurveyed, edit space.scratch)
    patches.push(Patch.new(space.obstacles, space.unsurveyed, edit ids))
  }

  var skies = List<u32>(), grounds = List<Ground>(), reliefs = Map<Relief, u8>()
  for tile in 0..tiles {
    stack = Stack { patches, ids: ids[tile..], stride: tiles, height: size.z }
    sky = Sky.over(stack)
    (eaves, base, relief) = terrain.measure(stack, sky.floor)
    skies.push(sky.packed())
    next = u8(reliefs.size)
    grounds.push(Ground {
      eaves: u16(eaves),
      base: u16(base),
      relief: reliefs.get_or_insert(relief, next),
    })
  }

  Tower { window, ids, patches, skies, grounds, reliefs: reliefs.keys() }
}
