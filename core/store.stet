// Nodes that can be changed, and that only take room for their bricks that are partly filled.

import masks
import ./brick { Brick }
import ./volume { Node, NodeId }

// `full` has a bit for each full brick, and `stored` for each that's kept in the run from `start`.
// The rest are empty. A node with no users is unused.
data Entry { full: Brick = 0, stored: Brick = 0, start: Size = 0, users: Int = 0 }

// A run has room for a power of two of bricks, and at least four. `spare_runs` has the starts of
// the unused ones, by the number of bits in that room.
pub type Store {
  entries: List<Entry>,
  bricks: List<Brick>,
  spare_ids: List<NodeId>,
  spare_runs: [List<Size>; 8],
}

// It starts with the empty and full nodes, which it keeps two uses of, so that they count as
// shared.
pub fn Store.new() -> Store {
  Store {
    entries: [Entry { users: 2 }, Entry { full: brick.full, users: 2 }],
    bricks: [],
    spare_ids: [],
    spare_runs: [[], [], [], [], [], [], [], []],
  }
}

inline fn room_for(stored: Brick) -> Int { 1 << max(stored.count_ones() - 1, 3).bit_width() }

inline fn Entry.place_of(self, bit: Int) -> Int {
  @start + (@stored & ((u64(1) << bit) - 1)).count_ones()
}

pub inline fn Store.brick(self, id: NodeId, bit: Int) -> Brick {
  entry = @entries[id]
  if (entry.stored >> bit) & 1 == 1 {
    @bricks[entry.place_of(bit)]
  } else {
    brick.all_if(entry.full, bit)
  }
}

pub inline fn Store.node(self, id: NodeId) -> Node {
  var node: Node = [0; 64]
  @read_node(id, edit node)
  node
}

pub inline fn Store.read_node(self, id: NodeId, edit node: [Brick]) {
  require node.size == 64

  entry = @entries[id]
  for bit in 0..64 { node[bit] = brick.all_if(entry.full, bit) }
  var rest = entry.stored
  for cubes in @bricks[entry.start..entry.start + rest.count_ones()] {
    node[rest.trailing_zeros()] = cubes
    rest &= rest - 1
  }
}

// Asks for the start of a node's bricks to be loaded into the cache.
pub inline fn Store.prefetch(self, id: NodeId) {
  for line in 0..3 { @bricks.prefetch(@entries[id].start + 8 * line) }
}

pub inline fn Store.is_shared(self, id: NodeId) -> Bool { @entries[id].users > 1 }

pub inline fn Store.retain(edit self, id: NodeId, uses: Int = 1) { @entries[id].users += uses }

pub inline fn Store.release(edit self, id: NodeId) {
  edit entry = @entries[id]
  entry.users -= 1
  if entry.users == 0 {
    @spare_runs[room_for(entry.stored).bit_width()].push(entry.start)
    @spare_ids.push(id)
  }
}

// Returns the id of a new node, which has no users yet.
pub simd fn Store.add(edit self, node: Node) -> NodeId {
  full = masks.bitmask_x64(bit => node[bit] == brick.full)
  stored = masks.bitmask_x64(bit => node[bit] != 0) & ~full
  entry = Entry { full, stored, start: @new_run(room_for(stored)) }
  var rest = stored
  for edit cubes in @bricks[entry.start..entry.start + stored.count_ones()] {
    cubes = node[rest.trailing_zeros()]
    rest &= rest - 1
  }

  if @spare_ids.pop() is some(id) {
    @entries[id] = entry
    return id
  }

  @entries.push(entry)
  NodeId(@entries.size - 1)
}

inline fn Store.new_run(edit self, room: Int) -> Size {
  if @spare_runs[room.bit_width()].pop() is some(start) { return start }

  @bricks.grow_by(room, 0)
  @bricks.size - room
}

// Adds cubes to one brick of a node that isn't shared.
pub inline fn Store.add_to_brick(edit self, id: NodeId, bit: Int, added: Brick) {
  entry = @entries[id]
  if (entry.stored >> bit) & 1 == 1 {
    @bricks[entry.place_of(bit)] |= added
  } else if (entry.full >> bit) & 1 == 0 {
    @insert(id, bit, added)
  }
}

simd fn Store.insert(edit self, id: NodeId, bit: Int, cubes: Brick) {
  var entry = @entries[id]
  count = entry.stored.count_ones()
  if count == room_for(entry.stored) {
    start = @new_run(2 * count)
    @bricks.copy_items(entry.start, start, count)
    @spare_runs[count.bit_width()].push(entry.start)
    entry.start = start
  }

  place = entry.place_of(bit)
  @bricks.copy_items(place, place + 1, entry.start + count - place)
  @bricks[place] = cubes
  entry.stored |= u64(1) << bit
  @entries[id] = entry
}
