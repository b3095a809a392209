// Grows a set of cubes by a margin.
//
// A box-shaped margin is the same as growing along each axis in turn. Along one axis, each pass
// adds the set moved forward and back, and doubles the reach, so a margin of n takes about log2(n)
// passes.

import ./brick { Axis, Brick, Shift }
import ./grid { Grid }
import ./xyz { Xyz }

pub fn grown(take cubes: Grid, margin: Xyz) -> Grid {
  var current = cubes, next = Grid.filled(current.size, 0)
  for axis in Axis.all {
    // Once the reach spans the grid, more would add nothing.
    wanted = min(along(margin, axis), 4 * along(current.size, axis))
    var reach = 0
    while reach < wanted {
      decreases wanted - reach

      // A longer step would need cubes that earlier passes dropped at the grid's edge.
      distance = min(reach + 1, wanted - reach)
      spread(current, edit next, axis, distance)
      swap(edit current, edit next)
      reach += distance
    }
  }

  current
}

fn along(counts: Xyz, axis: Axis) -> Int {
  match axis {
    :x => counts.x
    :y => counts.y
    :z => counts.z
  }
}

// What a brick receives from the one that's `offset` bricks further along the axis.
data Inflow { offset: Int, shift: Shift }

// Sets target to the source's cubes, and those that are a distance from them either way on the
// axis. It finishes a row at a time, while that's in the cache.
fn spread(source: Grid, edit target: Grid, axis: Axis, distance: Int) {
  whole = distance / 4
  part = distance % 4

  // A moved brick straddles a face, so each brick receives from two in each direction.
  inflows = [
    Inflow { offset: -whole, shift: Shift(axis, part) },
    Inflow { offset: -whole - 1, shift: Shift(axis, part - 4) },
    Inflow { offset: whole, shift: Shift(axis, -part) },
    Inflow { offset: whole + 1, shift: Shift(axis, 4 - part) },
  ]

  for z in 0..source.size.z {
    for y in 0..source.size.y {
      start = source.index(Xyz { x: 0, y, z })
      edit row = target.bricks[start..start + source.size.x]
      own = source.row(y, z)
      row.copy_from(own)
      for inflow in inflows {
        offset = inflow.offset
        match axis {
          :x => if 0 <= offset < own.size {
            add_shifted(edit row[..own.size - offset], own[offset..], inflow.shift)
          } else if -own.size < offset < 0 {
            add_shifted(edit row[-offset..], own[..own.size + offset], inflow.shift)
          }
          :y => if 0 <= y + offset < source.size.y {
            add_shifted(edit row, source.row(y + offset, z), inflow.shift)
          }
          :z => if 0 <= z + offset < source.size.z {
            add_shifted(edit row, source.row(y, z + offset), inflow.shift)
          }
        }
      }
    }
  }
}

simd fn add_shifted(edit target: [Brick], source: [Brick], shift: Shift) {
  require source.size == target.size

  for i in 0..target.size { target[i] |= shift.apply(source[i]) }
}
