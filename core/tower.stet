// Grows and packs a map in towers, which are stacks of patches. Each is small enough to stay in the
// cache while it's built, and needs nothing from the others, so they're built on all cores.

part proofs/tower

import parallel
import ./grid
import ./growth { is_near, longest_step }
import ./patch { Patch, RecordId, Stack }
import ./skyline { Sky }
import ./terrain { Outline, Relief }
import ./volume { Cubes, Volume }
import ./xyz { Cell, Region, Xyz }

// `ids` has the record of each node in the window, in the order of a Grid. The patches go upward,
// and the skies and outlines go along x and then y.
pub data Tower {
  window: Region,
  ids: List<RecordId>,
  patches: List<Patch>,
  skies: List<u32>,
  outlines: List<Outline>,
  reliefs: List<Relief>,
}

// Returns how many patches it takes along each axis to hold a number of nodes.
pub fn patch_counts(nodes: Xyz) -> Xyz {
  Xyz {
    x: nodes.x.ceil_div(patch.width),
    y: nodes.y.ceil_div(patch.width),
    z: nodes.z.ceil_div(patch.height),
  }
}

// Says whether the two sets are over the same nodes, and a margin is one that they can grow by.
pub spec fn can_grow(occupied: any Cubes, unsurveyed: any Cubes, margin: Xyz) -> Bool {
  (table, other) = (occupied.table(), unsurveyed.table())
  volume.has_uniform_nodes(occupied)
    and volume.has_uniform_nodes(unsurveyed)
    and table.origin == xyz.zero
    and other.origin == xyz.zero
    and other.size == table.size
    and grid.is_small(table.size)
    and margin.x >= 0
    and margin.y >= 0
    and margin.z >= 0
}

// Returns the towers of a grown map, a row along x at a time.
pub fn grown(occupied: any Cubes, unsurveyed: any Cubes, margin: Xyz) -> List<Tower> {
  proved require can_grow(occupied, unsurveyed, margin)
  claim result.size == tower_count(occupied.table().size),
    are_built(result, 0, occupied, unsurveyed, margin)

  last_step = Xyz {
    x: min(margin.x, longest_step),
    y: min(margin.y, longest_step),
    z: min(margin.z, longest_step),
  }

  if last_step == margin { return grown_by_step(occupied, unsurveyed, margin) }

  // A tower only looks one node past its sides, so the rest of a wide margin comes first.
  rest = Xyz { x: margin.x - last_step.x, y: margin.y - last_step.y, z: margin.z - last_step.z }
  far_occupied = growth.grown_far(occupied, rest)
  far_unsurveyed = growth.grown_far(unsurveyed, rest)
  towers = grown_by_step(far_occupied, far_unsurveyed, last_step)

  // For each set, the last step from the rest of the margin makes all of it.
  proof {
    growth.margins_add_up(far_occupied, occupied, rest, last_step, margin)
    growth.margins_add_up(far_unsurveyed, unsurveyed, rest, last_step, margin)
  }

  prove every i in 0..towers.size { towers[i].is_built(i, occupied, unsurveyed, margin) } by {
    towers[i].has_whole_margin(
      i, occupied, unsurveyed, far_occupied, far_unsurveyed, last_step, margin,
    )
  }

  towers
}

// The towers of a batch take turns with one workspace.
const most_batches = 32

data Workspace { obstacles: Volume, unsurveyed: Volume, scratch: Volume }

fn grown_by_step(occupied: any Cubes, unsurveyed: any Cubes, step: Xyz) -> List<Tower> {
  proved require can_grow(occupied, unsurveyed, step), is_short(step)
  claim result.size == tower_count(occupied.table().size),
    are_built(result, 0, occupied, unsurveyed, step)

  counts = patch_counts(occupied.entries().size)
  batches = min(counts.x * counts.y, most_batches)
  built = parallel.filled_by(batches, batch => batch_of(occupied, unsurveyed, step, batch, batches))

  var towers = List<Tower>()
  proof batches_take_all(occupied.table().size, batches)
  for _done, batch in take built {
    invariant towers.size == first_in_batch(occupied.table().size, _done, batches),
      are_built(towers, 0, occupied, unsurveyed, step)

    towers.append(batch)
  }

  towers
}

fn batch_of(
  occupied: any Cubes,
  unsurveyed: any Cubes,
  step: Xyz,
  batch: Int,
  batches: Int,
) -> List<Tower> {
  proved require can_grow(occupied, unsurveyed, step), is_short(step), 0 <= batch < batches
  claim terminates

  spec first = first_in_batch(occupied.table().size, batch, batches)
  claim first + result.size == first_in_batch(occupied.table().size, batch + 1, batches)
  claim are_built(result, first, occupied, unsurveyed, step)

  size = occupied.entries().size
  counts = patch_counts(size)
  total = counts.x * counts.y
  proof batches_are_in_order(total, batch, batches)

  var space = Workspace { obstacles: Volume(), unsurveyed: Volume(), scratch: Volume() }
  var towers = List<Tower>()
  for i in total * batch / batches..total * (batch + 1) / batches {
    invariant first + towers.size == i, are_built(towers, first, occupied, unsurveyed, step)

    towers.push(Tower.new(occupied, unsurveyed, step, window_of(i, size), edit space))
  }

  towers
}

// Returns the nodes of one of the towers over a table.
inline fn window_of(tower: Int, size: Xyz) -> Region {
  proved require 0 <= tower < tower_count(size), size.x > 0, size.y > 0, size.z > 0
  claim is_window(result, size), tower_of(result.low.cell(), size) == tower

  across = patch_counts(size).x
  low = Xyz { x: tower % across * patch.width, y: tower / across * patch.width, z: 0 }
  Region {
    low,
    high: Xyz {
      x: min(low.x + patch.width, size.x) - 1,
      y: min(low.y + patch.width, size.y) - 1,
      z: size.z - 1,
    },
  }
}

pub spec fn tower_count(size: Xyz) -> Int { size.x.ceil_div(16) * size.y.ceil_div(16) }

pub spec fn tower_of(node: Cell, size: Xyz) -> Int {
  (node.x >> 4) + size.x.ceil_div(16) * (node.y >> 4)
}

pub spec fn is_window(window: Region, size: Xyz) -> Bool {
  (low, high) = (window.low, window.high)
  low.cell().is_in(size.cell())
    and low.x % 16 == 0
    and low.y % 16 == 0
    and low.z == 0
    and high.cell()
      == Cell { x: min(low.x + 16, size.x) - 1, y: min(low.y + 16, size.y) - 1, z: size.z - 1 }
}

simd fn Tower.new(
  occupied: any Cubes,
  unsurveyed: any Cubes,
  step: Xyz,
  window: Region,
  edit space: Workspace,
) -> Tower {
  proved require can_grow(occupied, unsurveyed, step),
    is_window(window, occupied.table().size),
    is_short(step)
  claim result.is_built(
    tower_of(window.low.cell(), occupied.table().size),
    occupied,
    unsurveyed,
    step,
  )

  size = window.size()
  tiles = size.x * size.y
  var ids = List<RecordId>(), patches = List<Patch>()
  ids.reserve_exact(tiles * size.z)
  for z in 0..=window.high.z by patch.height {
    invariant z == 8 * patches.size, z < size.z + 8, ids.size == min(z, size.z) * tiles

    // The patches so far have every node under z.
    invariant is_grown_below(patches, ids, window, z, occupied, unsurveyed, step)

    part = Region {
      low: Xyz { ..window.low, z },
      high: Xyz { ..window.high, z: min(z + patch.height - 1, window.high.z) },
    }

    growth.grow(occupied, part, step, edit space.obstacles, edit space.scratch)
    growth.grow(unsurveyed, part, step, edit space.unsurveyed, edit space.scratch)
    proof {
      growth.short_step_is_margin(space.obstacles, occupied, step)
      growth.short_step_is_margin(space.unsurveyed, unsurveyed, step)
    }

    records = Patch.new(space.obstacles, space.unsurveyed, edit ids)
    prove every node: Cell {
      if part.has(node) {
        0 <= index_in(window, node) < ids.size
          and is_grown_node(records, ids[index_in(window, node)], node, occupied, unsurveyed, step)
      }
    } by {
      patch_has_node(records, ids, space, window, z, node, occupied, unsurveyed, step)
    }

    patches.push(records)
  }

  prove ids.size == size.z * tiles, tiles == tiles_in(window), patches.size == size.z.ceil_div(8)
  proof stacks_are_valid(patches, ids, window, occupied, unsurveyed, step)
  var skies = List<u32>(), outlines = List<Outline>(), reliefs = Map<Relief, u8>()
  for tile in 0..tiles {
    invariant skies.size == tile, outlines.size == tile
    invariant every i in 0..reliefs.size { reliefs.entry_list()[i].value == i }
    invariant every i in 0..tile {
      has_outline(stack_in(patches, ids, window, i), skies[i], outlines[i], reliefs.keys())
    }

    stack = Stack { patches, ids: ids[tile..], stride: tiles, height: size.z }
    sky = Sky.over(stack)
    proof unfold skyline.is_over(stack_in(patches, ids, window, tile), sky.packed())
    (eaves, base, relief) = terrain.measure(stack, sky.floor)
    skies.push(sky.packed())
    next = u8(reliefs.size)
    outlines.push(Outline {
      eaves: u16(eaves),
      base: u16(base),
      relief: reliefs.get_or_insert(relief, next),
    })
  }

  Tower { window, ids, patches, skies, outlines, reliefs: reliefs.keys() }
}
