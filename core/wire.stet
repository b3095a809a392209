// Adds the cubes that a segment touches to a set.

import ./brick { Brick, has }
import ./marks { Marks }
import ./segment { Segment }
import ./xyz { Cell, Xyz }

pub spec fn is_on(wire: Segment, cube: Cell) -> Bool {
  wire.bounds.has(cube) and wire.flight().touches(cube)
}

pub fn draw(edit cubes: Marks, wire: Segment) {
  proved require cubes.is_valid(),
    cubes.has_room_for(wire.bounds),
    wire.is_tight(),
    wire.is_in_range()
  claim cubes.follows(old cubes)
  claim every cube: Cell {
    cubes.holds(cube) == ((old cubes).holds(cube) or is_on(wire, cube))
  }

  if wire.bounds.is_empty() { return }

  level = wire.bounds.enclosing_level()
  node = wire.bounds.low.ancestor(level + 1)
  proof {
    wire.top_can_split(level)
    wire.bounds.is_in_one_node(level)
  }

  draw_in(edit cubes, wire, level, node)
}

fn draw_in(edit cubes: Marks, wire: Segment, level: Size, node: Xyz) {
  proved require cubes.is_valid(), cubes.has_room_for(wire.bounds), wire.is_tight()
  proved require wire.is_in_range(),
    wire.can_split(level),
    not wire.bounds.is_empty(),
    wire.bounds.spans(level + 1, node.cell())
  claim terminates
  claim has_drawn(cubes, old cubes, wire, level, node, 0)

  proof wire.node_is_near(level, node)
  in_bounds = wire.children_in_bounds(level, node)
  on_line = wire.children_on_line(level, node)
  var touched = in_bounds & on_line
  proof masks_have_wire(wire, level, node, in_bounds, on_line)
  if level == 0 { return cubes.add_to_brick(node, touched) }

  while touched != 0 {
    invariant has_drawn(cubes, old cubes, wire, level, node, touched)
    invariant every bit in 0..64 {
      if has(touched, bit) { has(in_bounds, bit) }
    }

    child = brick.child_at(node, touched.trailing_zeros())
    proof {
      brick.bits_after_lowest(touched)
      child_has_its_cubes(level, child.cell())
    }

    // allow(deep-input): each call goes down a level, and the largest map has 14.
    draw_in(edit cubes, wire, level - 1, child)
    touched &= touched - 1
  }
}

// Says whether the wire has been added in a node, but for the children that are left.
spec fn has_drawn(
  cubes: Marks,
  before: Marks,
  wire: Segment,
  level: Int,
  node: Xyz,
  left: Brick,
) -> Bool {
  cubes.follows(before) and every cube: Cell {
    is_done =
      cube.ancestor(level + 1) == node.cell() and not has(left, cube.ancestor(level).place())
    cubes.holds(cube) == (before.holds(cube) or is_on(wire, cube) and is_done)
  }
}

proof fn masks_have_wire(wire: Segment, level: Int, node: Xyz, in_bounds: Brick, on_line: Brick) {
  require wire.is_tight(), 0 <= level <= 30
  require wire.is_bounds_mask(level, node, in_bounds), wire.is_line_mask(level, node, on_line)
  claim every cube: Cell {
    is_set = has(in_bounds & on_line, cube.ancestor(level).place())
    if cube.ancestor(level + 1) == node.cell() {
      if is_on(wire, cube) { is_set } else { level > 0 or not is_set }
    }
  } by {
    cube.parent_is_next_ancestor(level)
    if wire.bounds.has(cube) and wire.flight().crosses(cube) { wire.flight().entry_is_made(cube) }
  }

  claim every bit in 0..64 {
    if has(in_bounds & on_line, bit) { has(in_bounds, bit) }
  }

  brick.bits_of_both(in_bounds, on_line)
}

proof fn child_has_its_cubes(level: Int, child: Cell) {
  require 0 <= level <= 30
  claim every cube: Cell {
    (cube.ancestor(level) == child)
      == (cube.ancestor(level + 1) == child.parent()
        and cube.ancestor(level).place() == child.place())
  } by {
    cube.parent_is_next_ancestor(level)
  }
}
