// Grows a set of cubes by a margin, a node at a time.
//
// A box-shaped margin is the same as growing along each axis in turn. Along one axis, a node takes
// in its own bricks and its two neighbors', shifted across their faces.

import arrays
import ./brick { Axis, Brick, Shift }
import ./volume { Node, NodeId, Volume }
import ./xyz { Region, Xyz }

// One pass sees a node's length to each side.
pub const longest_step = 16

// Grows all of a volume by any margin. Each round can double the reach so far, so a margin of n
// takes about log2(n) of them.
pub fn grown_far(cubes: Volume, margin: Xyz) -> Volume {
  // Once the reach spans the volume, more would add nothing.
  wanted = Xyz {
    x: min(margin.x, 16 * cubes.size.x),
    y: min(margin.y, 16 * cubes.size.y),
    z: min(margin.z, 16 * cubes.size.z),
  }

  var reach = next_steps(Xyz { x: 0, y: 0, z: 0 }, wanted)
  var current = grown(cubes, cubes.region(), reach)
  while reach != wanted {
    steps = next_steps(reach, wanted)
    current = grown(current, cubes.region(), steps)
    reach = reach.plus(steps)
  }

  current
}

fn next_steps(reach: Xyz, wanted: Xyz) -> Xyz {
  Xyz {
    x: next_step(reach.x, wanted.x),
    y: next_step(reach.y, wanted.y),
    z: next_step(reach.z, wanted.z),
  }
}

// A step of several nodes passes over those in between, so the reach so far has to cover them.
fn next_step(reach: Int, wanted: Int) -> Int {
  step = min(wanted - reach, max(reach, longest_step))
  if step <= longest_step { step } else { step.round_down(16) }
}

// Returns the nodes in a window, grown by steps that are up to `longest_step` or whole nodes.
pub fn grown(cubes: Volume, window: Region, steps: Xyz) -> Volume {
  x = steps.x.ceil_div(16)
  y = steps.y.ceil_div(16)
  along_z = spread(cubes, window.widened(x, y).within(cubes.region()), :z, steps.z)
  along_y = spread(along_z, window.widened(x, 0).within(cubes.region()), :y, steps.y)
  spread(along_y, window, :x, steps.x)
}

// A node's id, between those of its two neighbors along an axis.
data Trio { before: NodeId, own: NodeId, after: NodeId }

// What a trio grew into. Walls, floors and ceilings repeat the same few.
data Outcome { trio: Trio, id: NodeId }

// Grows along one axis. The bricks of the source's nodes have to be ordered by that axis first.
// Those of the result are ordered by the next, so passes along z, y and x restore their order.
simd fn spread(source: Volume, window: Region, axis: Axis, step: Int) -> Volume {
  var target = Volume.filled(window, volume.empty)
  nothing = Trio { before: volume.empty, own: volume.empty, after: volume.empty }
  var recent = [Outcome { trio: nothing, id: volume.empty }; 256]
  var line = [[Brick(0); 16]; 12]
  inflows = arrays.map([-3, -2, -1, 0, 1, 2, 3], distance => Inflow(axis, distance, min(step, 16)))

  apart = step.ceil_div(16)
  count = source.size.along(axis)
  stride = apart * Xyz { x: 1, y: source.size.x, z: source.size.x * source.size.y }.along(axis)
  origin = source.origin.along(axis)
  var index = 0
  for z in window.low.z..=window.high.z {
    for y in window.low.y..=window.high.y {
      for x in window.low.x..=window.high.x {
        at = source.index(Xyz { x, y, z })
        place = Xyz { x, y, z }.along(axis) - origin
        trio = Trio {
          before: if place >= apart { source.ids[at - stride] } else { volume.empty },
          own: source.ids[at],
          after: if place + apart < count { source.ids[at + stride] } else { volume.empty },
        }

        if trio.own == volume.full {
          target.ids[index] = volume.full
        } else if trio.before | trio.own | trio.after != volume.empty {
          hash = ((trio.before *% 31 +% trio.own) *% 1021 +% trio.after) *% 0x9e37_79b1
          edit outcome = recent[hash >> 24]
          if outcome.trio != trio {
            lay_out(source.nodes[trio.before], edit line, 0)
            lay_out(source.nodes[trio.own], edit line, 4)
            lay_out(source.nodes[trio.after], edit line, 8)
            outcome = Outcome { trio, id: target.add_node(spread_middle(line, inflows)) }
          }

          target.ids[index] = outcome.id
        }

        index += 1
      }
    }
  }

  target
}

// Three nodes along an axis, as twelve slices of sixteen bricks.
type Line = [[Brick; 16]; 12]

inline fn lay_out(node: Node, edit line: Line, first: Int) {
  for slice in 0..4 {
    for k in 0..16 { line[first + slice][k] = node[16 * slice + k] }
  }
}

// What a brick receives by one shift: that of each brick from `first` to `last` along the axis,
// counted from itself.
data Inflow { shift: Shift, first: Int, last: Int }

fn Inflow.new(axis: Axis, distance: Int, reach: Int) -> Inflow {
  Inflow {
    shift: Shift(axis, distance),
    first: (distance - reach).ceil_div(4),
    last: (distance + reach).floor_div(4),
  }
}

inline fn spread_middle(line: Line, inflows: [Inflow; 7]) -> Node {
  var node: Node = [0; 64]
  for slice in 0..4 {
    var reached = [Brick(0); 16]
    for inflow in inflows {
      var sources = [Brick(0); 16]
      for other in 4 + slice + inflow.first..=4 + slice + inflow.last {
        for k in 0..16 { sources[k] |= line[other][k] }
      }

      for k in 0..16 { reached[k] |= inflow.shift.apply(sources[k]) }
    }

    for k in 0..16 { node[4 * k + slice] = reached[k] }
  }

  node
}
