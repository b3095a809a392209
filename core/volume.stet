// A set of cubes, as a table of nodes. A node is four by four by four bricks. Most nodes are empty
// or full, and take no more room than their entry in the table.

import ./brick { Brick }
import ./xyz { Region, Xyz }

// The bricks are in the same order as a brick's cubes.
pub type Node = [Brick; 64]

pub type NodeId = u32

pub const empty: NodeId = 0
pub const full: NodeId = 1

// A table covers `size` nodes from `origin`, a row along x at a time, and then by y, and then by z.
// Several of its entries may have the same id.
pub data Table { origin: Xyz, size: Xyz, ids: List<NodeId> }

pub fn Table.region(self) -> Region {
  Region { low: @origin, high: @origin.plus(@size).plus(Xyz { x: -1, y: -1, z: -1 }) }
}

pub inline fn Table.index(self, node: Xyz) -> Int {
  node.x - @origin.x + @size.x * (node.y - @origin.y + @size.y * (node.z - @origin.z))
}

// A table, and a way to read the nodes that its ids stand for.
pub trait Cubes {
  entries(self) -> read Table
  read_node(self, id: NodeId, edit node: [Brick])
  prefetch(self, id: NodeId)
}

// Here an id is an index into `nodes`.
pub data Volume { places: Table, nodes: List<Node> }

pub Volume is Cubes {
  fn entries(self) -> read Table { @places }

  inline fn read_node(self, id: NodeId, edit node: [Brick]) {
    for k in 0..64 { node[k] = @nodes[id][k] }
  }

  // A volume was just written, so it's in the cache.
  inline fn prefetch(self, _id: NodeId) {}
}

// Returns a volume of no nodes.
pub fn Volume.new() -> Volume {
  Volume {
    places: Table { origin: xyz.zero, size: xyz.zero, ids: [] },
    nodes: [[0; 64], [brick.full; 64]],
  }
}

// Makes it an empty volume over another region, and keeps its memory.
pub fn Volume.reset(edit self, region: Region) {
  size = region.size()
  (@places.origin, @places.size) = (region.low, size)
  @places.ids.clear()
  @places.ids.grow_to(size.x * size.y * size.z, empty)
  @nodes.truncate(2)
}

// Returns the id for a node's cubes, and only stores it if it's neither empty nor full.
pub inline fn Volume.add_node(edit self, node: Node) -> NodeId {
  if uniform_id(node) is some(id) { return id }

  @nodes.push(node)
  NodeId(@nodes.size - 1)
}

pub inline fn uniform_id(node: Node) -> NodeId? {
  var in_any: Brick = 0, in_all = brick.full
  for cubes in node {
    in_any |= cubes
    in_all &= cubes
  }

  if in_any == 0 { empty } else if in_all == brick.full { full } else { none }
}
