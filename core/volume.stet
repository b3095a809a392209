// A set of cubes, as a table of nodes. A node is four by four by four bricks. Most nodes are empty
// or full, and take no more room than their entry in the table.

import ./brick { Brick }
import ./xyz { Axis, Cell, Region, Xyz }

// The bricks are in the same order as a brick's cubes.
pub type Node = [Brick; 64]

pub type NodeId = u32

pub const empty: NodeId = 0
pub const full: NodeId = 1

// A table covers `size` nodes from `origin`, a row along x at a time, and then by y, and then by z.
// Several of its entries may have the same id.
pub data Table { origin: Xyz, size: Xyz, ids: List<NodeId> }

pub fn Table.region(self) -> Region {
  Region { low: @origin, high: @origin.plus(@size).plus(Xyz { x: -1, y: -1, z: -1 }) }
}

pub inline fn Table.index(self, node: Xyz) -> Int {
  claim result == @index_of(node.cell())

  node.x - @origin.x + @size.x * (node.y - @origin.y + @size.y * (node.z - @origin.z))
}

// A table, and a way to read the nodes that its ids stand for.
pub trait Cubes {
  spec table(self) -> Table
  spec brick_of(self, id: Int, slot: Int) -> Brick

  entries(self) -> read Table
    claim result == @table()

  read_node(self, id: NodeId, edit node: [Brick])
    require node.size == 64
    claim every slot in 0..64 { node[slot] == @brick_of(id, slot) }

  prefetch(self, id: NodeId)
}

pub spec fn Table.has(self, node: Cell) -> Bool {
  @origin.x <= node.x < @origin.x + @size.x
    and @origin.y <= node.y < @origin.y + @size.y
    and @origin.z <= node.z < @origin.z + @size.z
}

pub spec fn Table.index_of(self, node: Cell) -> Int {
  opaque

  @offset_of(node).index_in(@size.cell())
}

pub spec fn Table.offset_of(self, node: Cell) -> Cell {
  Cell { x: node.x - @origin.x, y: node.y - @origin.y, z: node.z - @origin.z }
}

pub spec fn Table.is_empty(self) -> Bool { @size.x <= 0 or @size.y <= 0 or @size.z <= 0 }

pub spec fn Table.is_whole(self) -> Bool { @ids.size == @size.x * @size.y * @size.z }

pub spec fn Table.has_shape_of(self, other: Table) -> Bool {
  @origin == other.origin and @size == other.size and @ids.size == other.ids.size
}

pub proof fn Table.indexes_differ(self, node: Cell, other: Cell) {
  require @is_whole(), @has(node)
  claim 0 <= @index_of(node) < @ids.size
  claim if @has(other) {
    0 <= @index_of(other) < @ids.size and (@index_of(node) == @index_of(other)) == (node == other)
  }

  @offset_of(node).indexes_are_in_order(@offset_of(other), @size.cell())
}

pub proof fn Table.indexes_agree(self, other: Table, node: Cell) {
  require @has_shape_of(other)
  claim @index_of(node) == other.index_of(node)
}

// Everything outside a table is empty.
pub spec fn Table.id_of(self, node: Cell) -> NodeId {
  if @has(node) { @ids.get(@index_of(node)) else empty } else { empty }
}

// Says whether the two ids that every set has stand for what they should.
pub spec fn has_uniform_nodes(cubes: any Cubes) -> Bool {
  every slot in 0..64 {
    cubes.brick_of(empty, slot) == 0 and cubes.brick_of(full, slot) == brick.full
  }
}

// Returns where a brick is in a node whose bricks are ordered by an axis first. That's z, except
// between the passes that grow it.
pub spec fn slot_of(at: Cell, axis: Axis) -> Int {
  (x, y, z) = (at.x.floor_mod(4), at.y.floor_mod(4), at.z.floor_mod(4))
  match axis {
    :z => x + 4 * y + 16 * z
    :y => z + 4 * x + 16 * y
    :x => y + 4 * z + 16 * x
  }
}

pub spec fn holds(cubes: any Cubes, cube: Cell, axis: Axis) -> Bool {
  node = cube.ancestor(2)
  cubes.table().has(node)
    and brick.has(
      cubes.brick_of(cubes.table().id_of(node), slot_of(cube.parent(), axis)),
      cube.place(),
    )
}

// Here an id is an index into `nodes`.
pub type Volume { pub places: Table, pub readonly nodes: List<Node> }
  claim @nodes.size >= 2,
    every slot in 0..64 { @nodes[0][slot] == 0 and @nodes[1][slot] == brick.full }

pub spec fn Volume.covers(self, region: Region) -> Bool {
  @places.is_whole() and every node: Cell { @places.has(node) == region.has(node) }
}

pub Volume is Cubes {
  spec fn table(self) -> Table { @places }

  spec fn brick_of(self, id: Int, slot: Int) -> Brick { @nodes.get(id)?.get(slot) else 0 }

  fn entries(self) -> read Table { @places }

  inline fn read_node(self, id: NodeId, edit node: [Brick]) {
    for k in 0..64 { node[k] = @nodes[id][k] }
  }

  // A volume was just written, so it's in the cache.
  inline fn prefetch(self, _id: NodeId) {}
}

// Returns a volume of no nodes.
pub fn Volume.new() -> Volume {
  Volume {
    places: Table { origin: xyz.zero, size: xyz.zero, ids: [] },
    nodes: [[0; 64], [brick.full; 64]],
  }
}

// Makes it an empty volume over another region, and keeps its memory.
pub fn Volume.reset(edit self, region: Region) {
  claim if not region.is_empty() { @covers(region) }
  claim @places.origin == region.low, @places.size == region.size()
  claim every id in @places.ids { id == empty }

  size = region.size()
  (@places.origin, @places.size) = (region.low, size)
  @places.ids.clear()
  @places.ids.grow_to(size.x * size.y * size.z, empty)
  @nodes.truncate(2)
}

// Returns the id for a node's cubes, and only stores it if it's neither empty nor full.
pub inline fn Volume.add_node(edit self, node: Node) -> NodeId {
  claim (old @nodes).is_prefix_of(@nodes), @places == old @places
  claim result < @nodes.size, every slot in 0..64 { @nodes[result][slot] == node[slot] }

  if uniform_id(node) is some(id) { return id }

  @nodes.push(node)
  NodeId(@nodes.size - 1)
}

pub inline fn uniform_id(node: Node) -> NodeId? {
  claim if result is some(id) {
    id < 2 and every cubes in node {
      cubes == if id == empty { 0 } else { brick.full }
    }
  }

  var in_any: Brick = 0, in_all = brick.full
  for _done, cubes in node {
    invariant if in_all == brick.full {
      every k in 0.._done { node[k] == brick.full }
    }

    in_any |= cubes
    in_all &= cubes
  }

  if in_any == 0 { empty } else if in_all == brick.full { full } else { none }
}

pub proof fn Table.index_moves_along_x(self, other: Table, node: Cell, x: Int) {
  require @has_shape_of(other)
  claim @index_of(Cell { ..node, x: node.x + x }) == other.index_of(node) + x
}

// Setting one entry leaves the others alone.
pub proof fn Table.has_set(self, before: Table, node: Cell, id: NodeId) {
  require before.is_whole(), before.has(node), @has_shape_of(before)
  require 0 <= before.index_of(node) < @ids.size,
    @ids == before.ids.with_item_at(before.index_of(node), id)
  claim every other: Cell {
    @id_of(other) == if other == node { id } else { before.id_of(other) }
  } by {
    before.indexes_differ(node, other)
  }
}
