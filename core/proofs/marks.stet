// Why a change to one entry reaches no other that shares its node, and paints the right cubes.

part of marks

spec fn Stroke.mask(self, slot: Int) -> Brick {
  opaque

  x = mask_along(:x, @box, slot & 3)
  x & mask_along(:y, @box >> 8, (slot >> 2) & 3) & mask_along(:z, @box >> 16, (slot >> 4) & 3)
}

spec fn mask_along(axis: Axis, ends: u32, k: Int) -> Brick {
  opaque

  require 0 <= k < 4

  brick.between(axis, Int(ends & 15) - 4 * k, Int((ends >> 4) & 15) - 4 * k)
}

// Returns what a stroke makes of one of a node's bricks.
spec fn Stroke.applied(self, cubes: Brick, slot: Int) -> Brick {
  if @is_adding { cubes | @mask(slot) } else { cubes & ~@mask(slot) }
}

spec fn Change.is_true(self, nodes: Store) -> Bool {
  every slot in 0..64 {
    nodes.cubes(@after, slot) == @stroke.applied(nodes.cubes(@before, slot), slot)
  }
}

spec fn mentions(recent: [Change], id: NodeId) -> Int {
  recent.count(change => change.before == id) + recent.count(change => change.after == id)
}

// `owed` is a node that the caller has a use of too, or -1.
spec fn Marks.counts_users(self, owed: Int) -> Bool {
  every id: NodeId {
    @nodes.uses(id) >= @places.ids.count_of(id) + mentions(@recent, id) + Int(id == owed)
  }
}

spec fn Marks.is_valid_with(self, owed: Int) -> Bool {
  @nodes.is_valid() and @counts_users(owed) and every change in @recent { change.is_true(@nodes) }
}

spec fn Marks.brick_at(self, index: Int, slot: Int) -> Brick {
  @nodes.cubes(@places.ids.get(index) else 0, slot)
}

spec fn Marks.keeps_entries(self, before: Marks, changed: Int) -> Bool {
  @places.has_shape_of(before.places) and every index in 0..@places.ids.size {
    if index != changed {
      every slot in 0..64 { @brick_at(index, slot) == before.brick_at(index, slot) }
    }
  }
}

proof fn changes_are_counted(recent: [Change]) {
  claim every change in recent {
    mentions(recent, change.before) >= 1 and mentions(recent, change.after) >= 1
  }

  claim every change in recent {
    if change.before == change.after { mentions(recent, change.before) >= 2 }
  }
}

// Every node that's mentioned is in use, so the store keeps it.
proof fn Marks.has_live_nodes(self, owed: Int) {
  require @counts_users(owed)
  claim every index in 0..@places.ids.size { @nodes.uses(@places.ids[index]) > 0 }

  claim every change in @recent {
    @nodes.uses(change.before) > 0 and @nodes.uses(change.after) > 0
  }
}

proof fn Marks.has_sole_user(self, index: Int) {
  require @counts_users(-1), 0 <= index < @places.ids.size, @nodes.uses(@places.ids[index]) <= 1

  spec id = @places.ids[index]
  claim every other in 0..@places.ids.size { other == index or @places.ids[other] != id }
  claim every change in @recent { change.before != id and change.after != id }
}

proof fn mentions_after_replacing(recent: [Change], slot: Int, change: Change) {
  require 0 <= slot < recent.size
  claim every id: NodeId {
    gone = Int(recent[slot].before == id) + Int(recent[slot].after == id)
    added = Int(change.before == id) + Int(change.after == id)
    mentions(recent.with_item_at(slot, change), id) == mentions(recent, id) - gone + added
  }
}

// Only the cubes of a node change if only its entry does.
proof fn Marks.keeps_other_cubes(self, before: Marks, node: Cell) {
  require before.places.is_whole(),
    before.places.has(node),
    @keeps_entries(before, before.places.index_of(node))

  spec index = before.places.index_of(node)
  claim every cube: Cell {
    if cube.ancestor(2) == node {
      slot = cube.parent().place()
      @holds(cube) == has(@brick_at(index, slot), cube.place())
        and before.holds(cube) == has(before.brick_at(index, slot), cube.place())
    } else {
      @holds(cube) == before.holds(cube)
    }
  } by {
    before.places.indexes_differ(node, cube.ancestor(2))
    @places.indexes_agree(before.places, cube.ancestor(2))
  }
}

spec fn are_ends(ends: u32, node: Int, low: Int, high: Int) -> Bool {
  ends & 15 == max(low - 16 * node, 0) and (ends >> 4) & 15 == min(high - 16 * node, 15)
}

spec fn is_box_of(box: u32, node: Cell, region: Region) -> Bool {
  are_ends(box, node.x, region.low.x, region.high.x)
    and are_ends(box >> 8, node.y, region.low.y, region.high.y)
    and are_ends(box >> 16, node.z, region.low.z, region.high.z)
}

proof fn mask_has_stretch(axis: Axis, ends: u32, k: Int, bit: Int) {
  require 0 <= k < 4, 0 <= bit < 64
  claim has(mask_along(axis, ends, k), bit)
    == (ends & 15 <= 4 * k + brick.coordinate(bit, axis) <= (ends >> 4) & 15)
}

proof fn Stroke.has_region(self, node: Cell, region: Region, cube: Cell) {
  require is_box_of(@box, node, region), cube.ancestor(2) == node

  spec slot = cube.parent().place()
  claim has(@mask(slot), cube.place()) == region.has(cube)

  spec x = mask_along(:x, @box, slot & 3)
  spec y = mask_along(:y, @box >> 8, (slot >> 2) & 3)
  brick.place_has_coordinates(cube)
  brick.place_has_coordinates(cube.parent())
  mask_has_stretch(:y, @box >> 8, (slot >> 2) & 3, cube.place())
  mask_has_stretch(:z, @box >> 16, (slot >> 4) & 3, cube.place())
  prove cube.x == 16 * node.x + 4 * (slot & 3) + brick.coordinate(cube.place(), :x)
  prove cube.y == 16 * node.y + 4 * ((slot >> 2) & 3) + brick.coordinate(cube.place(), :y)
  prove cube.z == 16 * node.z + 4 * ((slot >> 4) & 3) + brick.coordinate(cube.place(), :z)
  brick.bits_of_both(x, y)
  brick.bits_of_both(x & y, mask_along(:z, @box >> 16, (slot >> 4) & 3))
}

proof fn Stroke.covers_node(self) {
  require @box == whole_node
  claim every slot in 0..64 { @mask(slot) == brick.full }
}

// Says whether a region has been changed in the nodes before `next`, and nothing else has.
spec fn Marks.has_changed(
  self,
  before: Marks,
  region: Region,
  is_adding: Bool,
  level: Int,
  next: Cell,
) -> Bool {
  @is_valid() and @places.has_shape_of(before.places) and every cube: Cell {
    @holds(cube)
      == if region.has(cube) and cube.ancestor(level).is_before(next) {
        is_adding
      } else {
        before.holds(cube)
      }
  }
}

spec fn Marks.has_replaced(self, before: Marks, index: Int, id: NodeId) -> Bool {
  @keeps_entries(before, index)
    and every slot in 0..64 { @brick_at(index, slot) == before.nodes.cubes(id, slot) }
}

spec fn Marks.has_applied(self, before: Marks, index: Int, stroke: Stroke) -> Bool {
  @keeps_entries(before, index) and every slot in 0..64 {
    @brick_at(index, slot) == stroke.applied(before.brick_at(index, slot), slot)
  }
}

spec fn Stroke.has_painted_up_to(self, before: Node, node: Node, end: Int) -> Bool {
  every slot in 0..64 {
    node[slot] == if slot < end { @applied(before[slot], slot) } else { before[slot] }
  }
}

proof fn Marks.has_painted(self, before: Marks, node: Cell, region: Region, stroke: Stroke) {
  require before.places.is_whole(), before.places.has(node), is_box_of(stroke.box, node, region)
  require @has_applied(before, before.places.index_of(node), stroke)
  claim every cube: Cell {
    @holds(cube)
      == if cube.ancestor(2) == node and region.has(cube) {
        stroke.is_adding
      } else {
        before.holds(cube)
      }
  } by {
    spec slot = cube.parent().place()
    @keeps_other_cubes(before, node)
    if cube.ancestor(2) == node { stroke.has_region(node, region, cube) }
    brick.bits_of_either(before.brick_at(before.places.index_of(node), slot), stroke.mask(slot))
  }
}

proof fn Marks.is_uniform(self, id: NodeId) {
  require @nodes.is_valid(), @places.is_whole(), id < 2, every each in @places.ids { each == id }
  claim every cube: Cell {
    @holds(cube) == (id == volume.full and @places.has(cube.ancestor(2)))
  } by {
    @nodes.has_uniform_nodes()
    if @places.has(cube.ancestor(2)) { @places.indexes_differ(cube.ancestor(2), cube.ancestor(2)) }
  }
}
