// A set of cubes that a survey changes, a box or a cube at a time.
//
// The same box often falls on many equal nodes, as along a wall or over level ground. Those share
// the result, which is copied if one of them changes again.

part proofs/marks

import ./brick { Axis, Brick, has }
import ./store { Store }
import ./volume { Cubes, Node, NodeId, Table }
import ./xyz { Cell, Region, Xyz }

// The users of a node in the store are the entries of the table and of `recent` that have its id.
pub type Marks { places: Table, nodes: Store, recent: List<Change> }

pub Marks is Cubes {
  spec fn table(self) -> Table { @places }

  spec fn brick_of(self, id: Int, slot: Int) -> Brick { @nodes.cubes(id, slot) }

  fn entries(self) -> read Table { @places }

  inline fn read_node(self, id: NodeId, edit node: [Brick]) { @nodes.read_node(id, edit node) }

  inline fn prefetch(self, id: NodeId) { @nodes.prefetch(id) }
}

// Says whether no node has more users than the store knows of, and every recent change is true.
pub spec fn Marks.is_valid(self) -> Bool {
  opaque

  @places.origin == xyz.zero and @places.is_whole() and @is_valid_with(-1)
}

pub spec fn Marks.holds(self, cube: Cell) -> Bool {
  opaque

  volume.holds(self, cube, :z)
}

pub spec fn Marks.has_room_for(self, region: Region) -> Bool {
  region.is_empty()
    or @places.has(region.low.cell().ancestor(2)) and @places.has(region.high.cell().ancestor(2))
}

pub spec fn Marks.follows(self, before: Marks) -> Bool {
  @is_valid() and @places.has_shape_of(before.places)
}

pub proof fn Marks.has_uniform_nodes(self) {
  require @is_valid()
  claim volume.has_uniform_nodes(self), @places.origin == xyz.zero

  @nodes.has_uniform_nodes()
}

// What a stroke made of a node.
data Change { before: NodeId, stroke: Stroke, after: NodeId }

// Adds or erases a box in one node. The box is the first and last cube on each axis, four bits
// each.
data Stroke { box: u32, is_adding: Bool }

const most_recent_changes = 4096

// The size counts nodes.
pub fn Marks.filled(size: Xyz, id: NodeId) -> Marks {
  proved require id == volume.empty or id == volume.full
  claim result.is_valid(), result.table().origin == xyz.zero, result.table().size == size
  claim every cube: Cell {
    result.holds(cube) == (id == volume.full and result.table().has(cube.ancestor(2)))
  }

  ids = List.filled(size.x * size.y * size.z, id)
  slots = 1 << min(ids.size, most_recent_changes - 1).bit_width()
  stroke = Stroke { box: 0, is_adding: false }
  recent = List.filled(slots, Change { before: volume.empty, stroke, after: volume.empty })

  var nodes = Store.new()
  nodes.retain(id, ids.size)
  nodes.retain(volume.empty, 2 * slots)
  marks = Marks { places: Table { origin: xyz.zero, size, ids }, nodes, recent }
  proof {
    marks.is_uniform(id)
    marks.nodes.has_uniform_nodes()
  }

  marks
}

inline fn Marks.index(self, node: Xyz) -> Int {
  claim if @places.origin == xyz.zero { result == @places.index_of(node.cell()) }

  node.x + @places.size.x * (node.y + @places.size.y * node.z)
}

pub fn Marks.has(self, cube: Xyz) -> Bool {
  claim if @is_valid() and @table().has(cube.cell().ancestor(2)) { result == @holds(cube.cell()) }

  id = @places.ids[@index(cube.ancestor(2))]
  cubes = @nodes.brick(id, brick.place_of(cube.ancestor(1)))
  proof brick.bits_of_one(cubes, cube.cell().place())
  cubes & brick.bit_of(cube) != 0
}

pub inline fn Marks.add_to_brick(edit self, at: Xyz, added: Brick) {
  proved require @is_valid(), @table().has(at.cell().parent())
  claim @follows(old self)
  claim every cube: Cell {
    @holds(cube)
      == ((old self).holds(cube) or cube.parent() == at.cell() and has(added, cube.place()))
  }

  index = @index(at.ancestor(1))
  @add_to_entry(index, brick.place_of(at), added)
  proof {
    @keeps_other_cubes(old self, at.cell().parent())
    brick.bits_of_either((old self).brick_at(index, at.cell().place()), added)
  }
}

inline fn Marks.add_to_entry(edit self, index: Int, slot: Int, added: Brick) {
  proved require @is_valid_with(-1), 0 <= slot < 64
  claim @is_valid_with(-1), @keeps_entries(old self, index)
  claim every other in 0..64 {
    @brick_at(index, other)
      == (old self).brick_at(index, other) | if other == slot { added } else { 0 }
  }

  var id = @places.ids[index]
  held = @nodes.brick(id, slot)
  if held == brick.full { return }
  if held | added == brick.full { return @fill_brick(index, slot) }
  if @nodes.is_shared(id) {
    if held & added == added { return }
    id = @unshare(index)
  }

  proof {
    @has_live_nodes(-1)
    @has_sole_user(index)
  }

  @nodes.add_to_brick(id, slot, added)
}

// Stores the node afresh, since a full brick takes no room, and nor does a full node.
simd fn Marks.fill_brick(edit self, index: Int, slot: Int) {
  proved require @is_valid_with(-1), 0 <= slot < 64
  claim @is_valid_with(-1), @keeps_entries(old self, index)
  claim every other in 0..64 {
    @brick_at(index, other)
      == if other == slot { brick.full } else { (old self).brick_at(index, other) }
  }

  var node = @nodes.node(@places.ids[index])
  node[slot] = brick.full
  id = @acquire(node)
  @put(index, id)
}

// Gives an entry its own copy of its node.
simd fn Marks.unshare(edit self, index: Int) -> NodeId {
  proved require @is_valid_with(-1)
  claim @is_valid_with(-1), @keeps_entries(old self, -1)
  claim result >= 2, @places.ids.get(index) == result, @nodes.uses(result) == 1

  proof @has_live_nodes(-1)
  id = @nodes.add(@nodes.node(@places.ids[index]))
  @put(index, id)
  id
}

// A box of up to this many bricks is quicker to add a brick at a time than a node at a time.
const few_bricks = 16

pub fn Marks.add_region(edit self, region: Region) {
  proved require @is_valid(), @has_room_for(region)
  claim @follows(old self),
    every cube: Cell { @holds(cube) == ((old self).holds(cube) or region.has(cube)) }

  if region.is_empty() { return }

  bricks = Region { low: region.low.ancestor(1), high: region.high.ancestor(1) }
  size = bricks.size()
  if size.x * size.y * size.z > few_bricks { return @change_region(region, true) }

  for z in bricks.low.z..bricks.high.z + 1 {
    invariant @has_changed(old self, region, true, 1, Cell { ..bricks.low.cell(), z })

    for y in bricks.low.y..bricks.high.y + 1 {
      invariant @has_changed(old self, region, true, 1, Cell { x: bricks.low.x, y, z })

      for x in bricks.low.x..bricks.high.x + 1 {
        invariant @has_changed(old self, region, true, 1, Cell { x, y, z })

        @add_to_brick(Xyz { x, y, z }, brick.overlap(Xyz { x, y, z }, region))
      }
    }
  }
}

pub fn Marks.remove_region(edit self, region: Region) {
  proved require @is_valid(), @has_room_for(region)
  claim @follows(old self),
    every cube: Cell {
      @holds(cube) == ((old self).holds(cube) and not region.has(cube))
    }

  @change_region(region, false)
}

simd fn Marks.change_region(edit self, region: Region, is_adding: Bool) {
  proved require @is_valid(), @has_room_for(region)
  claim @follows(old self)
  claim every cube: Cell {
    @holds(cube) == if region.has(cube) { is_adding } else { (old self).holds(cube) }
  }

  if region.is_empty() { return }

  first = region.low.ancestor(2)
  last = region.high.ancestor(2)
  for z in first.z..last.z + 1 {
    invariant @has_changed(old self, region, is_adding, 2, Cell { ..first.cell(), z })

    z_ends = ends_in_node(z, region.low.z, region.high.z) << 16
    for y in first.y..last.y + 1 {
      invariant @has_changed(old self, region, is_adding, 2, Cell { x: first.x, y, z })

      yz_ends = z_ends | (ends_in_node(y, region.low.y, region.high.y) << 8)
      row = @index(Xyz { x: 0, y, z })
      proof @places.indexes_agree(old @places, Cell { x: 0, y, z })
      for x in first.x..last.x + 1 {
        invariant @has_changed(old self, region, is_adding, 2, Cell { x, y, z })

        spec before = self
        stroke = Stroke { box: yz_ends | ends_in_node(x, region.low.x, region.high.x), is_adding }
        prove is_box_of(stroke.box, Cell { x, y, z }, region)
        proof @places.index_moves_along_x(old @places, Cell { x: 0, y, z }, x)
        @change_entry(row + x, stroke)
        proof @has_painted(before, Cell { x, y, z }, region, stroke)
      }
    }
  }
}

const whole_node: u32 = 0xf0_f0_f0

inline fn ends_in_node(node: Int, low: Int, high: Int) -> u32 {
  claim if low >> 4 <= node <= high >> 4 { result < 256 and are_ends(result, node, low, high) }

  u32(max(low - 16 * node, 0) | (min(high - 16 * node, 15) << 4))
}

inline fn Marks.change_entry(edit self, index: Int, stroke: Stroke) {
  proved require @is_valid_with(-1)
  claim @is_valid_with(-1), @has_applied(old self, index, stroke)

  proof @nodes.has_uniform_nodes()
  goal = if stroke.is_adding { volume.full } else { volume.empty }
  if @places.ids[index] == goal { return }
  if stroke.box == whole_node {
    proof stroke.covers_node()
    @set(index, goal)
  } else {
    @apply(index, stroke)
  }
}

inline fn Marks.apply(edit self, index: Int, stroke: Stroke) {
  proved require @is_valid_with(-1)
  claim @is_valid_with(-1), @has_applied(old self, index, stroke)

  before = @places.ids[index]
  hash = ((u64(before) << 24) | u64(stroke.box)) *% 0x9e37_79b9_7f4a_7c15
  slot = Int(hash >> 40) & (@recent.size - 1)
  seen = @recent[slot]
  proof @has_live_nodes(-1)
  if seen.before == before and seen.stroke == stroke { return @set(index, seen.after) }

  var painted = @nodes.node(before)
  stroke.paint(edit painted)
  after = @acquire(painted)
  if @nodes.is_shared(before) { @remember(slot, Change { before, stroke, after }) }
  @put(index, after)
}

// Returns the id of a node with these bricks, and gives the caller a use of it.
inline fn Marks.acquire(edit self, node: Node) -> NodeId {
  proved require @is_valid_with(-1)
  claim @is_valid_with(result), @keeps_entries(old self, -1), @places == old @places
  claim every slot in 0..64 { @nodes.cubes(result, slot) == node[slot] }

  proof @has_live_nodes(-1)

  id = volume.uniform_id(node) else return @nodes.add(node)
  @nodes.retain(id)
  id
}

inline fn Marks.remember(edit self, slot: Int, change: Change) {
  proved require @is_valid_with(change.after),
    change.is_true(@nodes),
    @nodes.uses(change.before) > 0
  claim @is_valid_with(change.after), @places == old @places, @nodes.keeps_nodes(old @nodes, -1)

  seen = replace(edit @recent[slot], change)
  proof {
    (old self).has_live_nodes(change.after)
    changes_are_counted(old @recent)
    mentions_after_replacing(old @recent, slot, change)
  }

  @nodes.retain(change.before)
  @nodes.retain(change.after)
  @nodes.release(seen.before)
  @nodes.release(seen.after)
}

inline fn Stroke.paint(self, edit node: Node) {
  claim every slot in 0..64 { node[slot] == @applied((old node)[slot], slot) }

  xs = masks_along(:x, @box)
  ys = masks_along(:y, @box >> 8)
  zs = masks_along(:z, @box >> 16)
  ink = if @is_adding { brick.full } else { 0 }
  for row in 0..16 {
    invariant @has_painted_up_to(old node, node, 4 * row)

    in_row = ys[row & 3] & zs[row >> 2]
    for x in 0..4 {
      invariant @has_painted_up_to(old node, node, 4 * row + x)

      prove in_row & xs[x] == @mask(4 * row + x) by { unfold @mask(4 * row + x) }
      node[4 * row + x] = inked(node[4 * row + x], in_row & xs[x], ink)
    }
  }
}

// Sets some of a brick's cubes to those of the ink, without a branch.
inline fn inked(cubes: Brick, mask: Brick, ink: Brick) -> Brick {
  claim if ink == 0 { result == cubes & ~mask }, if ink == brick.full { result == cubes | mask }

  cubes ^ ((cubes ^ ink) & mask)
}

// Returns the cubes between two ends, in each of a node's four bricks along an axis.
inline fn masks_along(axis: Axis, ends: u32) -> [Brick; 4] {
  claim every k in 0..4 { result[k] == mask_along(axis, ends, k) }

  (low, high) = (Int(ends & 15), Int((ends >> 4) & 15))
  var cubes = [Brick(0); 4]
  for k in 0..4 { cubes[k] = brick.between(axis, low - 4 * k, high - 4 * k) }
  cubes
}

inline fn Marks.set(edit self, index: Int, id: NodeId) {
  proved require @is_valid_with(-1), id < 2 or @nodes.uses(id) > 0
  claim @is_valid_with(-1), @has_replaced(old self, index, id)

  @nodes.retain(id)
  @put(index, id)
}

// The entry takes over one of the caller's uses of the node.
inline fn Marks.put(edit self, index: Int, id: NodeId) {
  proved require @is_valid_with(id)
  claim @is_valid_with(-1), @has_replaced(old self, index, id), @places.ids.get(index) == id
  claim @nodes.has_added_uses(old @nodes, (old @places.ids).get(index) else 0, -1)

  @nodes.release(replace(edit @places.ids[index], id))
}
