// Grows a set of cubes by a margin, a node at a time.
//
// A box-shaped margin is the same as growing along each axis in turn. Along one axis, a node takes
// in its own bricks and its two neighbors', shifted across their faces.

import masks
import ./brick { Axis, Brick, Shift }
import ./volume { Cubes, Node, NodeId, Table, Volume }
import ./xyz { Region, Xyz }

// One pass sees a node's length to each side.
pub const longest_step = 16

// Grows all of a volume by any margin. Each round can double the reach so far, so a margin of n
// takes about log2(n) of them.
pub fn grown_far(cubes: any Cubes, margin: Xyz) -> Volume {
  // Once the reach spans the volume, more would add nothing.
  wanted = Xyz {
    x: min(margin.x, 16 * cubes.entries().size.x),
    y: min(margin.y, 16 * cubes.entries().size.y),
    z: min(margin.z, 16 * cubes.entries().size.z),
  }

  var reach = next_steps(xyz.zero, wanted)
  var current = Volume(), next = Volume(), scratch = Volume()
  grow(cubes, cubes.entries().region(), reach, edit current, edit scratch)
  while reach != wanted {
    steps = next_steps(reach, wanted)
    grow(current, cubes.entries().region(), steps, edit next, edit scratch)
    swap(edit current, edit next)
    reach = reach.plus(steps)
  }

  current
}

fn next_steps(reach: Xyz, wanted: Xyz) -> Xyz {
  Xyz {
    x: next_step(reach.x, wanted.x),
    y: next_step(reach.y, wanted.y),
    z: next_step(reach.z, wanted.z),
  }
}

// A step of several nodes passes over those in between, so the reach so far has to cover them.
fn next_step(reach: Int, wanted: Int) -> Int {
  step = min(wanted - reach, max(reach, longest_step))
  if step <= longest_step { step } else { step.round_down(16) }
}

// Sets the target to the nodes in a window, grown by steps that are up to `longest_step` or whole
// nodes.
pub fn grow(
  cubes: any Cubes,
  window: Region,
  steps: Xyz,
  edit target: Volume,
  edit scratch: Volume,
) {
  x = steps.x.ceil_div(16)
  y = steps.y.ceil_div(16)
  spread(cubes, window.widened(x, y).within(cubes.entries().region()), :z, steps.z, edit target)
  spread(target, window.widened(x, 0).within(cubes.entries().region()), :y, steps.y, edit scratch)
  spread(scratch, window, :x, steps.x, edit target)
}

// A node's id, between those of its two neighbors along an axis.
data Trio { before: NodeId, own: NodeId, after: NodeId }

// What a trio grew into. Walls, floors and ceilings repeat the same few.
data Outcome { trio: Trio, id: NodeId }

// Grows along one axis. The bricks of the source's nodes have to be ordered by that axis first.
// Those of the result are ordered by the next, so passes along z, y and x restore their order.
simd fn spread(source: any Cubes, window: Region, axis: Axis, step: Int, edit target: Volume) {
  target.reset(window)
  nothing = Trio { before: volume.empty, own: volume.empty, after: volume.empty }
  var recent = [Outcome { trio: nothing, id: volume.empty }; 256]
  var line = [Brick(0); 192]
  var inflows = [Inflow(axis, 0, 0); 7]
  for k in 0..7 { inflows[k] = Inflow(axis, k - 3, min(step, longest_step)) }

  apart = step.ceil_div(16)
  var before = [volume.empty; run], own = [volume.empty; run], after = [volume.empty; run]
  for z in window.low.z..=window.high.z {
    for y in window.low.y..=window.high.y {
      for x in window.low.x..=window.high.x by run {
        first = Xyz { x, y, z }
        count = min(window.high.x - x + 1, run)
        read_run(source.entries(), first.moved(axis, -apart), count, edit before)
        read_run(source.entries(), first, count, edit own)
        read_run(source.entries(), first.moved(axis, apart), count, edit after)

        var rest = masks.bitmask_x32(k => before[k] | own[k] | after[k] != volume.empty)
        if rest == 0 { continue }

        for id in after[..count] { source.prefetch(id) }
        start = target.places.index(first)
        while rest != 0 {
          k = rest.trailing_zeros()
          rest &= rest - 1
          trio = Trio { before: before[k], own: own[k], after: after[k] }
          if trio.own == volume.full {
            target.places.ids[start + k] = volume.full
            continue
          }

          hash = ((trio.before *% 31 +% trio.own) *% 1021 +% trio.after) *% 0x9e37_79b1
          edit outcome = recent[hash >> 24]
          if outcome.trio != trio {
            source.read_node(trio.before, edit line[..64])
            source.read_node(trio.own, edit line[64..128])
            source.read_node(trio.after, edit line[128..])
            outcome = Outcome { trio, id: target.add_node(spread_middle(line, inflows)) }
          }

          target.places.ids[start + k] = outcome.id
        }
      }
    }
  }
}

// A row of nodes is taken this many at a time.
const run = 32

// Reads the ids of some nodes along x. The rest of the run is empty, as is any node that's outside.
inline fn read_run(source: Table, first: Xyz, count: Int, edit ids: [NodeId; run]) {
  region = source.region()
  start = source.index(first)
  least = region.low.x - first.x
  most = min(region.high.x - first.x, count - 1)
  if not (region.low.y <= first.y <= region.high.y and region.low.z <= first.z <= region.high.z) {
    ids = [volume.empty; run]
  } else if 0 <= start <= source.ids.size - run {
    row = source.ids[start..start + run]
    (low, high) = (i32(least.clamp(0, run)), i32(most.clamp(-1, run)))
    for k in 0..run {
      ids[k] = if (low <= i32(k)) & (i32(k) <= high) { row[k] } else { volume.empty }
    }
  } else {
    ids = [volume.empty; run]
    for k in max(least, 0)..=most { ids[k] = source.ids[start + k] }
  }
}

// Three nodes along an axis, which make twelve slices of sixteen bricks.
type Line = [Brick; 192]

// What a brick receives by one shift: that of each brick from `first` to `last` along the axis,
// counted from itself.
data Inflow { shift: Shift, first: Offset, last: Offset }

type Offset = Int where -4 <= it <= 4

fn Inflow.new(axis: Axis, distance: Int, reach: Int) -> Inflow {
  Inflow {
    shift: Shift(axis, distance),
    first: (distance - reach).ceil_div(4),
    last: (distance + reach).floor_div(4),
  }
}

inline fn spread_middle(line: Line, inflows: [Inflow; 7]) -> Node {
  // The inflows go in order, so these are the bricks that all of them take.
  (first, last) = (inflows[6].first, inflows[0].last)
  var common: Node = [0; 64], reached: Node = [0; 64]
  add_bricks(edit common, line, first, last)
  for inflow in inflows {
    var sources = copy common
    add_bricks(edit sources, line, inflow.first, min(first - 1, inflow.last))
    add_bricks(edit sources, line, max(last + 1, inflow.first), inflow.last)
    for k in 0..64 { reached[k] |= inflow.shift.apply(sources[k]) }
  }

  var node: Node = [0; 64]
  for k in 0..16 {
    for slice in 0..4 { node[4 * k + slice] = reached[16 * slice + k] }
  }

  node
}

// Adds to each brick of the middle node those that are from `first` to `last` along from it.
inline fn add_bricks(edit node: Node, line: Line, first: Int, last: Int) {
  for offset in first..=last {
    others = line[64 + 16 * offset..128 + 16 * offset]
    for k in 0..64 { node[k] |= others[k] }
  }
}
