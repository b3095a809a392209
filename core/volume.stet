// A set of cubes, as a table of nodes. A node is four by four by four bricks. Most nodes are empty
// or full, and take no more room than their entry in the table.

import ./brick { Brick }
import ./xyz { Region, Xyz }

// The bricks are in the same order as a brick's cubes.
pub type Node = [Brick; 64]

pub type NodeId = u32

pub const empty: NodeId = 0
pub const full: NodeId = 1

// The table covers `size` nodes from `origin`, a row along x at a time, and then by y, and then by
// z. Several of its entries may have the same id, which is an index into `nodes`.
pub data Volume { origin: Xyz, size: Xyz, ids: List<NodeId>, nodes: List<Node> }

pub fn Volume.filled(region: Region, id: NodeId) -> Volume {
  size = region.size()
  Volume {
    origin: region.low,
    size,
    ids: List.filled(size.x * size.y * size.z, id),
    nodes: [[0; 64], [brick.full; 64]],
  }
}

// Returns a volume of no nodes.
pub fn Volume.new() -> Volume {
  Volume.filled(xyz.region_of_size(Xyz { x: 0, y: 0, z: 0 }), empty)
}

// Makes it an empty volume over another region, and keeps its memory.
pub fn Volume.reset(edit self, region: Region) {
  (@origin, @size) = (region.low, region.size())
  @ids.clear()
  @ids.grow_to(@size.x * @size.y * @size.z, empty)
  @nodes.truncate(2)
}

pub fn Volume.region(self) -> Region {
  Region { low: @origin, high: @origin.plus(@size).plus(Xyz { x: -1, y: -1, z: -1 }) }
}

pub inline fn Volume.index(self, node: Xyz) -> Int {
  node.x - @origin.x + @size.x * (node.y - @origin.y + @size.y * (node.z - @origin.z))
}

pub fn Volume.brick_at(self, at: Xyz) -> Brick {
  @nodes[@ids[@index(at.ancestor(1))]][brick.place_of(at)]
}

pub fn Volume.has(self, cube: Xyz) -> Bool { @brick_at(cube.ancestor(1)) & brick.bit_of(cube) != 0 }

// Returns the id for a node's cubes, and only stores it if it's neither empty nor full.
pub inline fn Volume.add_node(edit self, node: Node) -> NodeId {
  if uniform_id(node) is some(id) { return id }

  @nodes.push(node)
  NodeId(@nodes.size - 1)
}

pub inline fn uniform_id(node: Node) -> NodeId? {
  var in_any: Brick = 0, in_all = brick.full
  for cubes in node {
    in_any |= cubes
    in_all &= cubes
  }

  if in_any == 0 { empty } else if in_all == brick.full { full } else { none }
}
