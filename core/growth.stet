// Grows a set of cubes by a margin, a node at a time.
//
// A box-shaped margin is the same as growing along each axis in turn. Along one axis, a node takes
// in its own bricks and its two neighbors', shifted across their faces.

part proofs/growth, proofs/margins

import masks
import ./brick { Axis, Brick, Shift, coordinate, has }
import ./volume { Cubes, Node, NodeId, Table, Volume }
import ./xyz { Cell, Region, Xyz }

// One pass sees a node's length to each side.
pub const longest_step = 16

// Says whether a set has a cube that's within a margin of this one on all three axes.
pub spec fn is_near(cubes: any Cubes, cube: Cell, margin: Xyz) -> Bool {
  opaque

  any other: Cell {
    volume.holds(cubes, other, :z) and cube.is_within(margin, other)
  }
}

pub spec fn is_grown(target: any Cubes, cubes: any Cubes, margin: Xyz) -> Bool {
  every cube: Cell {
    if target.table().has(cube.ancestor(2)) {
      volume.holds(target, cube, :z) == is_near(cubes, cube, margin)
    }
  }
}

// Grows all of a volume by any margin. Each round can double the reach so far, so a margin of n
// takes about log2(n) of them.
pub fn grown_far(cubes: any Cubes, margin: Xyz) -> Volume {
  proved require volume.has_uniform_nodes(cubes), not cubes.table().is_empty()
  proved require margin.x >= 0, margin.y >= 0, margin.z >= 0
  claim result.places.origin == cubes.table().origin, result.places.size == cubes.table().size
  claim is_grown(result, cubes, margin)
  claim terminates

  // Once the reach spans the volume, more would add nothing.
  wanted = Xyz {
    x: min(margin.x, 16 * cubes.entries().size.x),
    y: min(margin.y, 16 * cubes.entries().size.y),
    z: min(margin.z, 16 * cubes.entries().size.z),
  }

  var reach = next_steps(xyz.zero, wanted)
  var current = Volume(), next = Volume(), scratch = Volume()
  grow(cubes, cubes.entries().region(), reach, edit current, edit scratch)
  proof short_step_is_margin(current, cubes, reach)
  while reach != wanted {
    invariant 0 <= reach.x <= wanted.x, 0 <= reach.y <= wanted.y, 0 <= reach.z <= wanted.z
    invariant current.places.origin == cubes.table().origin,
      current.places.size == cubes.table().size
    decreases wanted.x - reach.x + wanted.y - reach.y + wanted.z - reach.z

    steps = next_steps(reach, wanted)
    grow(current, cubes.entries().region(), steps, edit next, edit scratch)
    total = reach.plus(steps)
    proof step_adds_to_margin(next, current, cubes, reach, steps, total)
    swap(edit current, edit next)
    reach = total
  }

  proof wider_margin_adds_nothing(current, cubes, wanted, margin)
  current
}

fn next_steps(reach: Xyz, wanted: Xyz) -> Xyz {
  Xyz {
    x: next_step(reach.x, wanted.x),
    y: next_step(reach.y, wanted.y),
    z: next_step(reach.z, wanted.z),
  }
}

// A step of several nodes passes over those in between, so the reach so far has to cover them.
fn next_step(reach: Int, wanted: Int) -> Int {
  step = min(wanted - reach, max(reach, longest_step))
  if step <= longest_step { step } else { step.round_down(16) }
}

// Sets the target to the nodes in a window, grown by steps that are up to `longest_step` or whole
// nodes.
pub fn grow(
  cubes: any Cubes,
  window: Region,
  steps: Xyz,
  edit target: Volume,
  edit scratch: Volume,
) {
  proved require volume.has_uniform_nodes(cubes), not window.is_empty()
  proved require cubes.table().has(window.low.cell()), cubes.table().has(window.high.cell())
  proved require steps.x >= 0, steps.y >= 0, steps.z >= 0
  claim target.places.origin == window.low,
    target.places.size == window.size(),
    target.covers(window)
  claim is_stepped(target, cubes, steps)

  x = steps.x.ceil_div(16)
  y = steps.y.ceil_div(16)
  spread(cubes, window.widened(x, y).within(cubes.entries().region()), :z, steps.z, edit target)
  spec along_z = target
  spread(target, window.widened(x, 0).within(cubes.entries().region()), :y, steps.y, edit scratch)
  spread(scratch, window, :x, steps.x, edit target)
  proof passes_make_a_box(cubes, along_z, scratch, target, steps)
}

// A node's id, between those of its two neighbors along an axis.
data Trio { before: NodeId, own: NodeId, after: NodeId }

const nothing = Trio { before: volume.empty, own: volume.empty, after: volume.empty }

// What a trio grew into. Walls, floors and ceilings repeat the same few.
data Outcome { trio: Trio, id: NodeId }

// Grows along one axis. The bricks of the source's nodes have to be ordered by that axis first.
// Those of the result are ordered by the next, so passes along z, y and x restore their order.
simd fn spread(source: any Cubes, window: Region, axis: Axis, step: Int, edit target: Volume) {
  proved require volume.has_uniform_nodes(source), not window.is_empty(), step >= 0
  claim target.places.origin == window.low,
    target.places.size == window.size(),
    target.covers(window)
  claim is_spread(target, source, axis, step)

  target.reset(window)
  var recent = [Outcome { trio: nothing, id: volume.empty }; 256]
  var line = [Brick(0); 192]
  inflows = inflows_for(axis, min(step, longest_step))
  spec pass = Pass { window, axis, step, inflows }
  spec shape = target.places

  apart = step.ceil_div(16)
  var before = [volume.empty; run], own = [volume.empty; run], after = [volume.empty; run]
  for z in window.low.z..window.high.z + 1 {
    invariant target.places.has_shape_of(shape), pass.remembers(source, target.nodes, recent)

    for y in window.low.y..window.high.y + 1 {
      invariant pass.has_done(source, target, Cell { x: window.low.x, y, z }, whole_run)

      for x in window.low.x..=window.high.x by run {
        invariant pass.has_done(source, target, Cell { x, y, z }, whole_run)

        first = Xyz { x, y, z }
        count = min(window.high.x - x + 1, run)
        read_run(source.entries(), first.moved(axis, -apart), count, edit before)
        read_run(source.entries(), first, count, edit own)
        read_run(source.entries(), first.moved(axis, apart), count, edit after)

        var rest = masks.bitmask_x32(k => before[k] | own[k] | after[k] != volume.empty)
        proof pass.passes_over_nothing(source, target, first, count, before, own, after, rest)
        if rest == 0 { continue }

        for id in after[..count] { source.prefetch(id) }
        start = target.places.index(first)
        proof target.places.indexes_agree(shape, first.cell())
        while rest != 0 {
          invariant target.places.has_shape_of(shape), pass.remembers(source, target.nodes, recent)
          invariant pass.has_done(source, target, first.cell(), rest)
          invariant every k in count..run { not has(rest, k) }

          spec (was, had) = (target, rest)
          proof brick.bits_after_lowest(rest)
          k = rest.trailing_zeros()
          rest &= rest - 1
          trio = Trio { before: before[k], own: own[k], after: after[k] }
          id = outcome_of(
            source,
            trio,
            inflows,
            edit recent,
            edit line,
            edit target,
            proof_only(pass),
          )
          target.places.ids[start + k] = id
          proof {
            was.places.index_moves_along_x(shape, first.cell(), k)
            pass.has_done_one_more(source, was, target, first.cell(), had, rest, k, id)
          }
        }
      }
    }
  }

  prove every cube: Cell {
    if target.places.has(cube.ancestor(2)) {
      volume.holds(target, cube, next_after(axis)) == is_reached(source, cube, axis, step)
    }
  } by {
    pass.outcome_is_exact(source, target, cube)
  }
}

// Returns the id of what a trio grows into, and only works that out if it isn't among the recent.
inline fn outcome_of(
  source: any Cubes,
  trio: Trio,
  inflows: [Inflow; 7],
  edit recent: [Outcome; 256],
  edit line: Line,
  edit target: Volume,
  _pass: ProofOnly<Pass>,
) -> NodeId {
  proved require _pass.is_valid(),
    inflows == _pass.inflows,
    _pass.remembers(source, target.nodes, recent)
  claim (old target.nodes).is_prefix_of(target.nodes), target.places == old target.places
  claim _pass.remembers(source, target.nodes, recent),
    _pass.is_outcome(source, target.nodes, trio, result)

  if trio.own == volume.full { return volume.full }

  hash = ((trio.before *% 31 +% trio.own) *% 1021 +% trio.after) *% 0x9e37_79b1
  edit outcome = recent[hash >> 24]
  if outcome.trio != trio {
    source.read_node(trio.before, edit line[..64])
    source.read_node(trio.own, edit line[64..128])
    source.read_node(trio.after, edit line[128..])
    prove line == line_of(source, trio)
    outcome = Outcome { trio, id: target.add_node(spread_middle(line, inflows)) }
  }

  outcome.id
}

// A row of nodes is taken this many at a time.
const run = 32

// Reads the ids of some nodes along x. The rest of the run is empty, as is any node that's outside.
inline fn read_run(source: Table, first: Xyz, count: Int, edit ids: [NodeId; run]) {
  proved require 1 <= count <= run
  claim is_run(ids, source, first.cell(), count)

  region = source.region()
  start = source.index(first)
  prove every k in 0..run { source.index_of(first.cell().moved(:x, k)) == start + k }

  least = region.low.x - first.x
  most = min(region.high.x - first.x, count - 1)
  if not (region.low.y <= first.y <= region.high.y and region.low.z <= first.z <= region.high.z) {
    ids = [volume.empty; run]
  } else if 0 <= start <= source.ids.size - run {
    row = source.ids[start..start + run]
    (low, high) = (i32(least.clamp(0, run)), i32(most.clamp(-1, run)))
    for k in 0..run {
      ids[k] = if (low <= i32(k)) & (i32(k) <= high) { row[k] } else { volume.empty }
    }
  } else {
    ids = [volume.empty; run]
    for k in max(least, 0)..=most { ids[k] = source.ids[start + k] }
  }
}

// Three nodes along an axis, which make twelve slices of sixteen bricks.
type Line = [Brick; 192]

// What a brick receives by one shift: that of each brick from `first` to `last` along the axis,
// counted from itself.
data Inflow { shift: Shift, first: Offset, last: Offset }

type Offset = Int where -4 <= it <= 4

fn Inflow.new(axis: Axis, distance: Int, reach: Int) -> Inflow {
  claim result.is_by(axis, distance, reach)

  Inflow {
    shift: Shift(axis, distance),
    first: (distance - reach).ceil_div(4),
    last: (distance + reach).floor_div(4),
  }
}

inline fn inflows_for(axis: Axis, reach: Int) -> [Inflow; 7] {
  claim every i in 0..7 { result[i].is_by(axis, i - 3, reach) }

  var inflows = [Inflow(axis, 0, 0); 7]
  for i in 0..7 { inflows[i] = Inflow(axis, i - 3, reach) }
  inflows
}

inline fn spread_middle(line: Line, inflows: [Inflow; 7]) -> Node {
  // The inflows go in order, so the last one starts and the first one ends what all of them take.
  proved require every inflow in inflows {
    inflow.first <= inflows[6].first and inflows[0].last <= inflow.last
  }

  claim every slot in 0..64 { result[turned(slot)] == received(line, inflows, 7, slot) }

  (first, last) = (inflows[6].first, inflows[0].last)
  var common: Node = [0; 64], reached: Node = [0; 64]
  add_bricks(edit common, line, first, last)
  for _done, inflow in inflows {
    var sources = copy common
    add_bricks(edit sources, line, inflow.first, min(first - 1, inflow.last))
    add_bricks(edit sources, line, max(last + 1, inflow.first), inflow.last)
    prove every k in 0..64 { inflow.shift.apply(sources[k]) == inflow.gives(line, k) } by {
      gathered_in_parts(line, k, first, last, inflow)
    }

    for k in 0..64 {
      invariant every j in 0..64 { reached[j] == received(line, inflows, _done + Int(j < k), j) }

      reached[k] |= inflow.shift.apply(sources[k])
    }
  }

  var node: Node = [0; 64]
  for k in 0..16 {
    invariant every j in 0..4 * k { node[j] == reached[16 * (j % 4) + j / 4] }

    for slice in 0..4 { node[4 * k + slice] = reached[16 * slice + k] }
  }

  node
}

// Adds to each brick of the middle node those that are from `first` to `last` along from it.
inline fn add_bricks(edit node: Node, line: Line, first: Int, last: Int) {
  claim every k in 0..64 { node[k] == (old node)[k] | gathered(line, k, first, last) }

  for offset in first..=last {
    others = line[64 + 16 * offset..128 + 16 * offset]
    for k in 0..64 { node[k] |= others[k] }
  }
}
