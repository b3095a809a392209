// A grid of bricks with levels of parent words above it. A parent's word is laid out like a brick,
// and has a bit set for each child that holds anything. The top level is one word.

import ./brick { Brick }
import ./grid { Grid }
import ./xyz { Xyz }

pub type Pyramid { levels: List<Grid> }

pub fn Pyramid.new(take cubes: Grid) -> Pyramid {
  var levels = List<Grid>(), top = cubes
  while levels.is_empty() or top.bricks.size > 1 {
    parents = parents_of(top)
    levels.push(replace(edit top, parents))
  }

  levels.push(top)
  Pyramid { levels }
}

fn parents_of(children: Grid) -> Grid {
  var parents = Grid.filled(grid.size_for(children.size), 0)
  for z in 0..children.size.z {
    for y in 0..children.size.y {
      for x, word in children.row(y, z) {
        child = Xyz { x, y, z }
        parents.add_to_brick(child.ancestor(1), if word == 0 { 0 } else { brick.bit_of(child) })
      }
    }
  }

  parents
}

// Level 0 has the bricks, and there's always a level 1.
pub inline fn Pyramid.word(self, level: Int, node: Xyz) -> Brick { @levels[level].brick_at(node) }

pub fn Pyramid.has(self, cube: Xyz) -> Bool { @levels[0].has(cube) }
