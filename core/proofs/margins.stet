// Why three passes make a box, and why rounds of them add up to any margin.

part of growth

// Says whether a pass takes a coordinate from another. A step of several nodes takes all of a node
// itself, and its far neighbors as if they were next to it.
spec fn reaches(at: Int, from: Int, step: Int) -> Bool {
  if step <= longest_step { return (at - from).abs() <= step }

  nodes = (from >> 4) - (at >> 4)
  nodes == 0
    or nodes == -step.ceil_div(16) and from.floor_mod(16) >= at.floor_mod(16)
    or nodes == step.ceil_div(16) and from.floor_mod(16) <= at.floor_mod(16)
}

spec fn is_along(cube: Cell, other: Cell, axis: Axis, step: Int) -> Bool {
  (at, from) = (cube.along(axis), other.along(axis))
  other == cube.moved(axis, from - at) and reaches(at, from, step)
}

spec fn is_reached(source: any Cubes, cube: Cell, axis: Axis, step: Int) -> Bool {
  any other: Cell {
    volume.holds(source, other, axis) and is_along(cube, other, axis, step)
  }
}

spec fn next_after(axis: Axis) -> Axis {
  match axis {
    :z => :y
    :y => :x
    :x => :z
  }
}

spec fn is_spread(target: Volume, source: any Cubes, axis: Axis, step: Int) -> Bool {
  every cube: Cell {
    if target.places.has(cube.ancestor(2)) {
      volume.holds(target, cube, next_after(axis)) == is_reached(source, cube, axis, step)
    }
  }
}

spec fn is_step(cube: Cell, other: Cell, steps: Xyz) -> Bool {
  reaches(cube.x, other.x, steps.x)
    and reaches(cube.y, other.y, steps.y)
    and reaches(cube.z, other.z, steps.z)
}

spec fn is_a_step_from(cubes: any Cubes, cube: Cell, steps: Xyz) -> Bool {
  any other: Cell {
    volume.holds(cubes, other, :z) and is_step(cube, other, steps)
  }
}

pub spec fn is_stepped(target: Volume, cubes: any Cubes, steps: Xyz) -> Bool {
  every cube: Cell {
    if target.places.has(cube.ancestor(2)) {
      volume.holds(target, cube, :z) == is_a_step_from(cubes, cube, steps)
    }
  }
}

// Says whether a table has every node of the source that's up to some steps from another's.
spec fn surrounds(wide: Table, narrow: Table, source: Table, x: Int, y: Int) -> Bool {
  wide.origin.x <= max(narrow.origin.x - x, source.origin.x)
    and wide.origin.y <= max(narrow.origin.y - y, source.origin.y)
    and wide.origin.z <= narrow.origin.z
    and wide.origin.x + wide.size.x
      >= min(narrow.origin.x + narrow.size.x + x, source.origin.x + source.size.x)
    and wide.origin.y + wide.size.y
      >= min(narrow.origin.y + narrow.size.y + y, source.origin.y + source.size.y)
    and wide.origin.z + wide.size.z >= narrow.origin.z + narrow.size.z
}

proof fn reach_is_in_nodes(at: Int, from: Int, step: Int) {
  require reaches(at, from, step)
  claim ((from >> 4) - (at >> 4)).abs() <= step.ceil_div(16)
}

proof fn passes_make_a_box(
  cubes: any Cubes,
  along_z: Volume,
  along_y: Volume,
  target: Volume,
  steps: Xyz,
) {
  spec (x, y) = (steps.x.ceil_div(16), steps.y.ceil_div(16))

  require is_spread(along_z, cubes, :z, steps.z),
    is_spread(along_y, along_z, :y, steps.y),
    is_spread(target, along_y, :x, steps.x)
  require surrounds(along_z.places, target.places, cubes.table(), x, y),
    surrounds(along_y.places, target.places, cubes.table(), x, 0)
  require every node: Cell {
    if target.places.has(node) { cubes.table().has(node) }
  }

  claim is_stepped(target, cubes, steps)

  prove every cube: Cell {
    every other: Cell {
      if target.places.has(cube.ancestor(2))
          and volume.holds(cubes, other, :z)
          and is_step(cube, other, steps) {
        volume.holds(target, cube, :z)
      }
    }
  } by {
    spec (first, second) = (Cell { ..other, z: cube.z }, Cell { ..cube, x: other.x })
    reach_is_in_nodes(cube.x, other.x, steps.x)
    reach_is_in_nodes(cube.y, other.y, steps.y)
    prove is_along(first, other, :z, steps.z),
      is_reached(cubes, first, :z, steps.z),
      along_z.places.has(first.ancestor(2))
    prove volume.holds(along_z, first, :y),
      is_along(second, first, :y, steps.y),
      is_reached(along_z, second, :y, steps.y)
    prove volume.holds(along_y, second, :x),
      is_along(cube, second, :x, steps.x),
      is_reached(along_y, cube, :x, steps.x)
  }

  prove every cube: Cell {
    if volume.holds(target, cube, :z) { is_a_step_from(cubes, cube, steps) }
  } by {
    prove is_reached(along_y, cube, :x, steps.x)
  }
}

pub proof fn short_step_is_margin(target: Volume, cubes: any Cubes, steps: Xyz) {
  require is_stepped(target, cubes, steps), max(steps.x, max(steps.y, steps.z)) <= longest_step
  claim is_grown(target, cubes, steps)
}

spec fn is_next_step(reach: Int, step: Int) -> Bool {
  reach >= 0 and (0 <= step <= longest_step or 0 <= step <= reach and step % 16 == 0)
}

// Returns a coordinate on the way to another, which a step reaches and the margin so far covers.
spec fn stepping_stone(at: Int, from: Int, reach: Int, step: Int) -> Int {
  if (at - from).abs() <= reach { at } else { max(at - step, min(from, at + step)) }
}

proof fn step_adds_to_reach(at: Int, from: Int, reach: Int, step: Int) {
  require is_next_step(reach, step), (at - from).abs() <= reach + step

  spec stone = stepping_stone(at, from, reach, step)
  claim reaches(at, stone, step),
    (stone - from).abs() <= reach,
    min(at, from) <= stone <= max(at, from)
}

proof fn step_is_within(at: Int, from: Int, reach: Int, step: Int) {
  require is_next_step(reach, step), reaches(at, from, step)
  claim (at - from).abs() <= step
}

spec fn is_sum(total: Xyz, reach: Xyz, steps: Xyz) -> Bool {
  total.cell() == Cell { x: reach.x + steps.x, y: reach.y + steps.y, z: reach.z + steps.z }
    and is_next_step(reach.x, steps.x)
    and is_next_step(reach.y, steps.y)
    and is_next_step(reach.z, steps.z)
}

pub proof fn step_adds_to_margin(
  target: Volume,
  current: Volume,
  cubes: any Cubes,
  reach: Xyz,
  steps: Xyz,
  total: Xyz,
) {
  require is_grown(current, cubes, reach),
    is_stepped(target, current, steps),
    is_sum(total, reach, steps)
  require current.places.origin == cubes.table().origin, current.places.size == cubes.table().size
  require every node: Cell {
    if target.places.has(node) { current.places.has(node) }
  }

  claim is_grown(target, cubes, total)

  prove every cube: Cell {
    every other: Cell {
      if target.places.has(cube.ancestor(2))
          and volume.holds(cubes, other, :z)
          and cube.is_within(total, other) {
        is_a_step_from(current, cube, steps)
      }
    }
  } by {
    spec stone = Cell {
      x: stepping_stone(cube.x, other.x, reach.x, steps.x),
      y: stepping_stone(cube.y, other.y, reach.y, steps.y),
      z: stepping_stone(cube.z, other.z, reach.z, steps.z),
    }

    // The stone is a step away on all three axes.
    step_adds_to_reach(cube.x, other.x, reach.x, steps.x)
    step_adds_to_reach(cube.y, other.y, reach.y, steps.y)
    step_adds_to_reach(cube.z, other.z, reach.z, steps.z)
    prove stone.is_within(reach, other),
      is_near(cubes, stone, reach),
      current.places.has(stone.ancestor(2))
  }

  prove every cube: Cell {
    every stone: Cell {
      if volume.holds(current, stone, :z) and is_step(cube, stone, steps) {
        is_near(cubes, cube, total)
      }
    }
  } by {
    step_is_within(cube.x, stone.x, reach.x, steps.x)
    step_is_within(cube.y, stone.y, reach.y, steps.y)
    step_is_within(cube.z, stone.z, reach.z, steps.z)
  }
}

proof fn wider_margin_adds_nothing(target: Volume, cubes: any Cubes, wanted: Xyz, margin: Xyz) {
  spec size = cubes.table().size

  require is_grown(target, cubes, wanted),
    target.places.origin == cubes.table().origin,
    target.places.size == size
  require wanted.cell() == Cell {
    x: min(margin.x, 16 * size.x),
    y: min(margin.y, 16 * size.y),
    z: min(margin.z, 16 * size.z),
  }

  claim is_grown(target, cubes, margin)
}

// Says whether the same cubes of a table are within one margin of one set and another of another.
pub spec fn is_same_nearness(far: Volume, step: Xyz, cubes: any Cubes, margin: Xyz) -> Bool {
  every cube: Cell {
    if cubes.table().has(cube.ancestor(2)) {
      is_near(far, cube, step) == is_near(cubes, cube, margin)
    }
  }
}

pub proof fn margins_add_up(far: Volume, cubes: any Cubes, rest: Xyz, step: Xyz, margin: Xyz) {
  require is_grown(far, cubes, rest), is_sum(margin, rest, step)
  require far.places.origin == cubes.table().origin, far.places.size == cubes.table().size
  claim is_same_nearness(far, step, cubes, margin)

  prove every cube: Cell {
    every other: Cell {
      if cubes.table().has(cube.ancestor(2))
          and volume.holds(cubes, other, :z)
          and cube.is_within(margin, other) {
        is_near(far, cube, step)
      }
    }
  } by {
    spec stone = Cell {
      x: stepping_stone(cube.x, other.x, rest.x, step.x),
      y: stepping_stone(cube.y, other.y, rest.y, step.y),
      z: stepping_stone(cube.z, other.z, rest.z, step.z),
    }

    prove stone.is_within(rest, other),
      is_near(cubes, stone, rest),
      far.places.has(stone.ancestor(2))
    prove volume.holds(far, stone, :z), cube.is_within(step, stone)
  }

  prove every cube: Cell {
    every stone: Cell {
      if volume.holds(far, stone, :z) and cube.is_within(step, stone) {
        is_near(cubes, cube, margin)
      }
    }
  } by {
    prove is_near(cubes, stone, rest)
  }
}
