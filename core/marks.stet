// A set of cubes that a survey changes, a box or a cube at a time.
//
// The same box often falls on many equal nodes, as along a wall or over level ground. Those share
// the result, which is copied if one of them changes again.

import ./brick { Axis, Brick }
import ./store { Store }
import ./volume { Cubes, Node, NodeId, Table }
import ./xyz { Region, Xyz }

// The users of a node in the store are the entries of the table and of `recent` that have its id.
pub type Marks { places: Table, nodes: Store, recent: List<Change> }

pub Marks is Cubes {
  fn entries(self) -> read Table { @places }

  inline fn read_node(self, id: NodeId, edit node: [Brick]) { @nodes.read_node(id, edit node) }

  inline fn prefetch(self, id: NodeId) { @nodes.prefetch(id) }
}

// What a stroke made of a node.
data Change { before: NodeId, stroke: Stroke, after: NodeId }

// Adds or erases a box in one node. The box is the first and last cube on each axis, four bits
// each.
data Stroke { box: u32, is_adding: Bool }

const most_recent_changes = 4096

// The size counts nodes.
pub fn Marks.filled(size: Xyz, id: NodeId) -> Marks {
  ids = List.filled(size.x * size.y * size.z, id)
  slots = 1 << min(ids.size, most_recent_changes - 1).bit_width()
  stroke = Stroke { box: 0, is_adding: false }
  recent = List.filled(slots, Change { before: volume.empty, stroke, after: volume.empty })

  var nodes = Store.new()
  nodes.retain(id, ids.size)
  nodes.retain(volume.empty, 2 * slots)
  Marks { places: Table { origin: xyz.zero, size, ids }, nodes, recent }
}

inline fn Marks.index(self, node: Xyz) -> Int {
  node.x + @places.size.x * (node.y + @places.size.y * node.z)
}

pub fn Marks.has(self, cube: Xyz) -> Bool {
  id = @places.ids[@index(cube.ancestor(2))]
  @nodes.brick(id, brick.place_of(cube.ancestor(1))) & brick.bit_of(cube) != 0
}

pub inline fn Marks.add_to_brick(edit self, at: Xyz, added: Brick) {
  index = @index(at.ancestor(1))
  var id = @places.ids[index]
  if @nodes.is_shared(id) {
    if @nodes.brick(id, brick.place_of(at)) & added == added { return }
    id = @unshare(index)
  }

  @nodes.add_to_brick(id, brick.place_of(at), added)
}

// Gives an entry its own copy of its node.
simd fn Marks.unshare(edit self, index: Int) -> NodeId {
  id = @nodes.add(@nodes.node(@places.ids[index]))
  @set(index, id)
  id
}

// A box of up to this many bricks is quicker to add a brick at a time than a node at a time.
const few_bricks = 16

pub fn Marks.add_region(edit self, region: Region) {
  if region.is_empty() { return }

  bricks = Region { low: region.low.ancestor(1), high: region.high.ancestor(1) }
  size = bricks.size()
  if size.x * size.y * size.z > few_bricks { return @change_region(region, true) }

  for z in bricks.low.z..=bricks.high.z {
    for y in bricks.low.y..=bricks.high.y {
      for x in bricks.low.x..=bricks.high.x {
        @add_to_brick(Xyz { x, y, z }, brick.overlap(Xyz { x, y, z }, region))
      }
    }
  }
}

pub fn Marks.remove_region(edit self, region: Region) { @change_region(region, false) }

simd fn Marks.change_region(edit self, region: Region, is_adding: Bool) {
  if region.is_empty() { return }

  goal = if is_adding { volume.full } else { volume.empty }
  first = region.low.ancestor(2)
  last = region.high.ancestor(2)
  for z in first.z..=last.z {
    z_ends = ends_in_node(z, region.low.z, region.high.z) << 16
    for y in first.y..=last.y {
      yz_ends = z_ends | (ends_in_node(y, region.low.y, region.high.y) << 8)
      row = @index(Xyz { x: 0, y, z })
      for x in first.x..=last.x {
        if @places.ids[row + x] == goal { continue }
        box = yz_ends | ends_in_node(x, region.low.x, region.high.x)
        if box == whole_node {
          @set(row + x, goal)
        } else {
          @apply(row + x, Stroke { box, is_adding })
        }
      }
    }
  }
}

const whole_node: u32 = 0xf0_f0_f0

inline fn ends_in_node(node: Int, low: Int, high: Int) -> u32 {
  u32(max(low - 16 * node, 0) | (min(high - 16 * node, 15) << 4))
}

inline fn Marks.apply(edit self, index: Int, stroke: Stroke) {
  before = @places.ids[index]
  hash = ((u64(before) << 24) | u64(stroke.box)) *% 0x9e37_79b9_7f4a_7c15
  slot = Int(hash >> 40) & (@recent.size - 1)
  seen = @recent[slot]
  if seen.before == before and seen.stroke == stroke { return @set(index, seen.after) }

  var painted = @nodes.node(before)
  stroke.paint(edit painted)
  after = volume.uniform_id(painted) else @nodes.add(painted)
  if @nodes.is_shared(before) {
    @recent[slot] = Change { before, stroke, after }
    @nodes.retain(before)
    @nodes.retain(after)
    @nodes.release(seen.before)
    @nodes.release(seen.after)
  }

  @set(index, after)
}

inline fn Stroke.paint(self, edit node: Node) {
  xs = masks_along(:x, @box)
  ys = masks_along(:y, @box >> 8)
  zs = masks_along(:z, @box >> 16)
  ink = if @is_adding { brick.full } else { 0 }
  for row in 0..16 {
    in_row = ys[row & 3] & zs[row >> 2]
    for x in 0..4 {
      node[4 * row + x] ^= (node[4 * row + x] ^ ink) & in_row & xs[x]
    }
  }
}

// Returns the cubes between two ends, in each of a node's four bricks along an axis.
inline fn masks_along(axis: Axis, ends: u32) -> [Brick; 4] {
  (low, high) = (Int(ends & 15), Int((ends >> 4) & 15))
  var cubes = [Brick(0); 4]
  for k in 0..4 { cubes[k] = brick.between(axis, low - 4 * k, high - 4 * k) }
  cubes
}

inline fn Marks.set(edit self, index: Int, id: NodeId) {
  @nodes.retain(id)
  @nodes.release(replace(edit @places.ids[index], id))
}
