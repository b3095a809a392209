// What a tower holds, in terms of the cubes that it was grown from.

part of tower

// Says whether a record has every cube of a node that's near an obstacle or near unsurveyed space,
// and knows those that are only near the second.
pub spec fn is_grown_node(
  records: Patch,
  id: Int,
  node: Cell,
  occupied: any Cubes,
  unsurveyed: any Cubes,
  margin: Xyz,
) -> Bool {
  opaque

  records.is_valid(id) and every cube: Cell {
    if cube.ancestor(2) == node {
      (is_known, is_unknown) = (is_near(occupied, cube, margin), is_near(unsurveyed, cube, margin))
      records.blocks(id, cube) == (is_known or is_unknown)
        and records.is_unsurveyed(id, cube) == (is_unknown and not is_known)
    }
  }
}

pub spec fn width_of(window: Region) -> Int { window.high.x - window.low.x + 1 }

pub spec fn tiles_in(window: Region) -> Int {
  width_of(window) * (window.high.y - window.low.y + 1)
}

pub spec fn tile_in(window: Region, node: Cell) -> Int {
  opaque

  node.x - window.low.x + width_of(window) * (node.y - window.low.y)
}

pub spec fn index_in(window: Region, node: Cell) -> Int {
  opaque

  tile_in(window, node) + node.z * tiles_in(window)
}

pub proof fn node_is_in_tile(window: Region, node: Cell) {
  require window.has(node)
  claim 0 <= tile_in(window, node) < tiles_in(window)
  claim index_in(window, node) == tile_in(window, node) + node.z * tiles_in(window)
}

pub spec fn Tower.id_at(self, node: Cell) -> Int { @ids.get(index_in(@window, node)) else 0 }

pub spec fn stack_in(patches: [Patch], ids: [RecordId], window: Region, tile: Int) -> Stack {
  Stack {
    patches,
    ids: ids[tile.clamp(0, ids.size)..],
    stride: tiles_in(window),
    height: window.high.z + 1,
  }
}

pub spec fn Tower.stack_at(self, tile: Int) -> Stack { stack_in(@patches, @ids, @window, tile) }

pub spec fn has_outline(stack: Stack, sky: u32, outline: Outline, reliefs: [Relief]) -> Bool {
  skyline.is_over(stack, sky)
    and outline.relief < reliefs.size
    and terrain.is_measured(
      stack,
      sky & 0xffff,
      outline.eaves,
      outline.base,
      reliefs[outline.relief],
    )
}

// Says whether a tower is one of those over a table, and knows its sky and its outline.
pub spec fn Tower.is_valid(self, size: Xyz) -> Bool {
  tiles = tiles_in(@window)
  is_window(@window, size)
    and grid.is_small(size)
    and @ids.size == size.z * tiles
    and @patches.size == size.z.ceil_div(8)
    and @skies.size == tiles
    and @outlines.size == tiles
    and every tile in 0..tiles {
      has_outline(@stack_at(tile), @skies[tile], @outlines[tile], @reliefs)
    }
}

spec fn is_grown_below(
  patches: [Patch],
  ids: [RecordId],
  window: Region,
  top: Int,
  occupied: any Cubes,
  unsurveyed: any Cubes,
  margin: Xyz,
) -> Bool {
  every node: Cell {
    if window.has(node) and node.z < top {
      0 <= index_in(window, node) < ids.size
        and 0 <= node.z >> 3 < patches.size
        and is_grown_node(
          patches[node.z >> 3],
          ids[index_in(window, node)],
          node,
          occupied,
          unsurveyed,
          margin,
        )
    }
  }
}

pub spec fn Tower.is_grown(self, occupied: any Cubes, unsurveyed: any Cubes, margin: Xyz) -> Bool {
  is_grown_below(@patches, @ids, @window, @window.high.z + 1, occupied, unsurveyed, margin)
}

// Says whether a tower is the one with this number, and has the grown cubes of its window.
pub spec fn Tower.is_built(
  self,
  number: Int,
  occupied: any Cubes,
  unsurveyed: any Cubes,
  margin: Xyz,
) -> Bool {
  opaque

  size = occupied.table().size
  @is_valid(size)
    and tower_of(@window.low.cell(), size) == number
    and @is_grown(occupied, unsurveyed, margin)
}

pub spec fn are_built(
  towers: [Tower],
  first: Int,
  occupied: any Cubes,
  unsurveyed: any Cubes,
  margin: Xyz,
) -> Bool {
  every i in 0..towers.size { towers[i].is_built(first + i, occupied, unsurveyed, margin) }
}

proof fn patch_has_node(
  records: Patch,
  ids: [RecordId],
  space: Workspace,
  window: Region,
  z: Int,
  node: Cell,
  occupied: any Cubes,
  unsurveyed: any Cubes,
  step: Xyz,
) {
  spec table = space.obstacles.places
  spec start = z * tiles_in(window)

  require table.origin.cell() == Cell { ..window.low.cell(), z },
    table.size.x == width_of(window),
    table.size.y == window.high.y - window.low.y + 1
  require table.is_whole(), table.has(node), space.unsurveyed.places.has_shape_of(table)
  require growth.is_grown(space.obstacles, occupied, step),
    growth.is_grown(space.unsurveyed, unsurveyed, step)
  require start >= 0, ids.size == start + table.ids.size
  require every i in start..ids.size {
    records.stores(ids[i], space.obstacles, space.unsurveyed, i - start)
  }

  claim 0 <= index_in(window, node) < ids.size
  claim is_grown_node(records, ids[index_in(window, node)], node, occupied, unsurveyed, step)

  table.indexes_differ(node, node)
  prove index_in(window, node) == start + table.index_of(node)

  spec id = ids[index_in(window, node)]

  prove every cube: Cell {
    if cube.ancestor(2) == node {
      (is_known, is_unknown) = (is_near(occupied, cube, step), is_near(unsurveyed, cube, step))
      records.blocks(id, cube) == (is_known or is_unknown)
        and records.is_unsurveyed(id, cube) == (is_unknown and not is_known)
    }
  } by {
    records.has_cubes(id, space.obstacles, space.unsurveyed, cube)
  }
}

spec fn is_short(step: Xyz) -> Bool { max(step.x, max(step.y, step.z)) <= longest_step }

// A tower that was grown by the last step from the rest of a margin is grown by all of it.
proof fn Tower.has_whole_margin(
  self,
  number: Int,
  occupied: any Cubes,
  unsurveyed: any Cubes,
  far_occupied: Volume,
  far_unsurveyed: Volume,
  step: Xyz,
  margin: Xyz,
) {
  require can_grow(occupied, unsurveyed, margin),
    @is_built(number, far_occupied, far_unsurveyed, step)
  require far_occupied.places.size == occupied.table().size
  require growth.is_same_nearness(far_occupied, step, occupied, margin),
    growth.is_same_nearness(far_unsurveyed, step, unsurveyed, margin)
  claim @is_built(number, occupied, unsurveyed, margin)

  unfold @is_built(number, far_occupied, far_unsurveyed, step)
}

spec fn first_in_batch(size: Xyz, batch: Int, batches: Int) -> Int {
  opaque

  if batches > 0 { tower_count(size) * batch / batches } else { 0 }
}

proof fn batches_are_in_order(total: Int, batch: Int, batches: Int) {
  require total >= 0, 0 <= batch < batches
  claim 0 <= total * batch / batches <= total * (batch + 1) / batches <= total
}

proof fn batches_take_all(size: Xyz, batches: Int) {
  require batches > 0
  claim first_in_batch(size, 0, batches) == 0,
    first_in_batch(size, batches, batches) == tower_count(size)
}

proof fn stacks_are_valid(
  patches: [Patch],
  ids: [RecordId],
  window: Region,
  occupied: any Cubes,
  unsurveyed: any Cubes,
  margin: Xyz,
) {
  require is_grown_below(patches, ids, window, window.high.z + 1, occupied, unsurveyed, margin),
    window.low.z == 0,
    0 < width_of(window) <= 16,
    0 <= window.high.y - window.low.y < 16,
    0 <= window.high.z < 1 << 32
  claim every tile in 0..tiles_in(window) { stack_in(patches, ids, window, tile).is_valid() } by {
    spec stack = stack_in(patches, ids, window, tile)
    prove every z in 0..stack.height {
      patches.get(z >> 3) is some(records)
        and records.is_valid(stack.ids.get(z * stack.stride) else 0)
    } by {
      spec node = Cell {
        x: window.low.x + tile % width_of(window),
        y: window.low.y + tile / width_of(window),
        z,
      }

      unfold tile_in(window, node)
    }
  }
}
