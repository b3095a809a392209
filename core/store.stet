// Nodes that can be changed, and that only take room for their bricks that are partly filled.

part proofs/store

import masks
import ./brick { Brick, has }
import ./ranks { is_rest, next_bit_has_next_rank, rank, ranks_after_insert, ranks_are_in_order }
import ./volume { Node, NodeId }

// `full` has a bit for each full brick, and `stored` for each that's kept in the run from `start`.
// The rest are empty. A node with no users is unused.
data Entry { full: Brick = 0, stored: Brick = 0, start: Size = 0, users: Int = 0 }

// A run has room for a power of two of bricks, and at least four. `spare_runs` has the starts of
// the unused ones, by the number of bits in that room.
pub type Store {
  entries: List<Entry>,
  bricks: List<Brick>,
  spare_ids: List<NodeId>,
  spare_runs: [List<Size>; 8],
}

// Says whether no two runs overlap, and no id is both spare and in use.
pub spec fn Store.is_valid(self) -> Bool {
  opaque

  @has_valid_ids() and @has_runs_apart()
}

// Returns one of a node's bricks.
pub spec fn Store.cubes(self, id: Int, bit: Int) -> Brick {
  opaque

  @entries.get(id)?.cubes(@bricks, bit) else 0
}

// Counts a node's users, apart from the store itself.
pub spec fn Store.uses(self, id: Int) -> Int {
  entry = @entries.get(id) else return 0
  entry.users - if id < 2 { 2 } else { 0 }
}

// Says whether every node that was in use is as it was, but for one.
pub spec fn Store.keeps_nodes(self, before: Store, changed: Int) -> Bool {
  every id: Int {
    if id != changed and (0 <= id < 2 or before.uses(id) > 0) {
      every bit in 0..64 { @cubes(id, bit) == before.cubes(id, bit) }
    }
  }
}

pub spec fn Store.has_added_uses(self, before: Store, changed: Int, added: Int) -> Bool {
  every id: Int {
    @uses(id) == before.uses(id) + if id == changed { added } else { 0 }
  }
}

// It starts with the empty and full nodes, which it keeps two uses of, so that they count as
// shared.
pub fn Store.new() -> Store {
  claim result.is_valid(), every id: Int { result.uses(id) == 0 }

  Store {
    entries: [Entry { users: 2 }, Entry { full: brick.full, users: 2 }],
    bricks: [],
    spare_ids: [],
    spare_runs: [[], [], [], [], [], [], [], []],
  }
}

inline fn room_for(stored: Brick) -> Int {
  claim every entry: Entry {
    if entry.stored == stored { entry.room() == result }
  }

  claim result == 4 or result == 8 or result == 16 or result == 32 or result == 64

  1 << max(stored.count_ones() - 1, 3).bit_width()
}

inline fn Entry.place_of(self, bit: Int) -> Int {
  claim 0 <= bit < 64, result == @start + rank(@stored, bit)

  @start + (@stored & ((u64(1) << bit) - 1)).count_ones()
}

pub inline fn Store.brick(self, id: NodeId, bit: Int) -> Brick {
  claim result == @cubes(id, bit)

  entry = @entries[id]
  if (entry.stored >> bit) & 1 == 1 {
    @bricks[entry.place_of(bit)]
  } else {
    brick.all_if(entry.full, bit)
  }
}

pub inline fn Store.node(self, id: NodeId) -> Node {
  claim every bit in 0..64 { result[bit] == @cubes(id, bit) }

  var node: Node = [0; 64]
  @read_node(id, edit node)
  node
}

pub inline fn Store.read_node(self, id: NodeId, edit node: [Brick]) {
  require node.size == 64
  claim every bit in 0..64 { node[bit] == @cubes(id, bit) }

  entry = @entries[id]
  for bit in 0..64 { node[bit] = brick.all_if(entry.full, bit) }
  var rest = entry.stored
  proof ranks_are_in_order(entry.stored)
  for _count, cubes in @bricks[entry.start..entry.start + rest.count_ones()] {
    invariant is_rest(rest, entry.stored, _count)
    invariant every bit in 0..64 {
      if not has(rest, bit) { node[bit] == entry.cubes(@bricks, bit) }
    }

    proof next_bit_has_next_rank(rest, entry.stored, _count)
    node[rest.trailing_zeros()] = cubes
    rest &= rest - 1
  }
}

// Asks for the start of a node's bricks to be loaded into the cache.
pub inline fn Store.prefetch(self, id: NodeId) {
  for line in 0..3 { @bricks.prefetch(@entries[id].start + 8 * line) }
}

pub inline fn Store.is_shared(self, id: NodeId) -> Bool {
  claim if @is_valid() { result == (id < 2 or @uses(id) > 1) }

  @entries[id].users > 1
}

pub inline fn Store.retain(edit self, id: NodeId, uses: Int = 1) {
  proved require @is_valid(), uses >= 0, id < 2 or @uses(id) > 0
  claim @is_valid(), @keeps_nodes(old self, -1), @has_added_uses(old self, id, uses)

  @entries[id].users += uses
}

pub inline fn Store.release(edit self, id: NodeId) {
  proved require @is_valid(), @uses(id) > 0
  claim @is_valid(), @keeps_nodes(old self, -1), @has_added_uses(old self, id, -1)

  edit entry = @entries[id]
  entry.users -= 1
  if entry.users == 0 {
    @spare_runs[room_for(entry.stored).bit_width()].push(entry.start)
    @spare_ids.push(id)
  }
}

// Returns the id of a new node, whose one user is the caller.
pub simd fn Store.add(edit self, node: Node) -> NodeId {
  proved require @is_valid()
  claim result >= 2,
    (old self).uses(result) == 0,
    every bit in 0..64 { @cubes(result, bit) == node[bit] }
  claim @is_valid(), @keeps_nodes(old self, -1), @has_added_uses(old self, result, 1)

  full = masks.bitmask_x64(bit => node[bit] == brick.full)
  stored = masks.bitmask_x64(bit => node[bit] != 0) & ~full
  entry = Entry { full, stored, start: @new_run(room_for(stored)), users: 1 }
  pack(node, stored, edit @bricks[entry.start..entry.start + stored.count_ones()])
  proof ranks_are_in_order(stored)
  prove every bit in 0..64 { entry.cubes(@bricks, bit) == node[bit] }
  id = @spare_ids.pop() else NodeId(@entries.size)
  if id < @entries.size { @entries[id] = entry } else { @entries.push(entry) }
  proof runs_keep_nodes(old self, self, -1)
  id
}

// Copies some of a node's bricks to a run, in order.
inline fn pack(node: Node, stored: Brick, edit run: [Brick]) {
  proved require run.size == stored.count_ones()
  claim every bit in 0..64 {
    if has(stored, bit) { run.get(rank(stored, bit)) == node[bit] }
  }

  var rest = stored
  proof ranks_are_in_order(stored)
  for count in 0..run.size {
    invariant is_rest(rest, stored, count)
    invariant every bit in 0..64 {
      if has(stored, bit) and not has(rest, bit) { run.get(rank(stored, bit)) == node[bit] }
    }

    proof next_bit_has_next_rank(rest, stored, count)
    run[count] = node[rest.trailing_zeros()]
    rest &= rest - 1
  }
}

inline fn Store.new_run(edit self, room: Int) -> Size {
  proved require @has_runs_apart(), room == 4 or room == 8 or room == 16 or room == 32 or room == 64
  claim @has_runs_apart(), @is_free(result, room, -1), (old @bricks).is_prefix_of(@bricks)
  claim @entries == old @entries, @spare_ids == old @spare_ids

  if @spare_runs[room.bit_width()].pop() is some(start) { return start }

  @bricks.grow_by(room, 0)
  @bricks.size - room
}

// Adds cubes to one brick of a node that isn't shared.
pub inline fn Store.add_to_brick(edit self, id: NodeId, bit: Int, added: Brick) {
  proved require @is_valid(), id >= 2, @uses(id) > 0
  claim @is_valid(), @keeps_nodes(old self, id), @has_added_uses(old self, id, 0)
  claim every other in 0..64 {
    @cubes(id, other) == (old self).cubes(id, other) | if other == bit { added } else { 0 }
  }

  entry = @entries[id]
  if (entry.stored >> bit) & 1 == 1 {
    @bricks[entry.place_of(bit)] |= added
    proof {
      ranks_are_in_order(entry.stored)
      runs_keep_nodes(old self, self, id)
    }
  } else if (entry.full >> bit) & 1 == 0 {
    @insert(id, bit, added)
  }
}

simd fn Store.insert(edit self, id: NodeId, bit: Int, cubes: Brick) {
  proved require @is_valid(),
    id >= 2,
    @uses(id) > 0,
    0 <= bit < 64,
    not has(@entries[id].stored, bit)
  claim @is_valid(), @keeps_nodes(old self, id), @has_added_uses(old self, id, 0)
  claim every other in 0..64 {
    @cubes(id, other) == if other == bit { cubes } else { (old self).cubes(id, other) }
  }

  var entry = @entries[id]
  spec before = entry
  count = entry.stored.count_ones()
  if count == room_for(entry.stored) {
    start = @new_run(2 * count)
    @bricks.copy_items(entry.start, start, count)
    @spare_runs[count.bit_width()].push(entry.start)
    entry.start = start
  }

  entry.stored |= u64(1) << bit
  proof before.grows_into(entry, bit)
  prove @has_room_for(old self, id, entry)

  spec moved = self
  place = entry.place_of(bit)
  @bricks.copy_items(place, place + 1, entry.start + count - place)
  @bricks[place] = cubes
  @entries[id] = entry
  proof {
    before.has_made_way(old @bricks, entry, @bricks, bit)
    @entry_is_replaced(old self, moved, id, entry)
  }
}
