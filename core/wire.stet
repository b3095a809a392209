// Adds the cubes that a segment touches to a set.

import ./brick
import ./marks { Marks }
import ./segment { Segment }
import ./xyz { Xyz }

pub fn draw(edit cubes: Marks, wire: Segment) {
  if wire.bounds.is_empty() { return }

  level = wire.bounds.enclosing_level()
  draw_in(edit cubes, wire, level, wire.bounds.low.ancestor(level + 1))
}

fn draw_in(edit cubes: Marks, wire: Segment, level: Size, node: Xyz) {
  claim terminates

  var touched = wire.children_in_bounds(level, node) & wire.children_on_line(level, node)
  if level == 0 { return cubes.add_to_brick(node, touched) }

  while touched != 0 {
    // allow(deep-input): each call goes down a level, and the largest map has 14.
    draw_in(edit cubes, wire, level - 1, brick.child_at(node, touched.trailing_zeros()))
    touched &= touched - 1
  }
}
