// One level of parent words, as a dense array. Each word is laid out like a brick.

import ./brick { Brick }
import ./xyz { Cell, Xyz }

// The size counts bricks. They're stored a row along x at a time, and then by y, and then by z.
pub data Grid { size: Xyz, bricks: List<Brick> }

// Returns how many bricks it takes along each axis to hold a number of cubes.
pub fn size_for(cubes: Xyz) -> Xyz {
  Xyz { x: cubes.x.ceil_div(4), y: cubes.y.ceil_div(4), z: cubes.z.ceil_div(4) }
}

pub fn Grid.filled(size: Xyz, each_brick: Brick) -> Grid {
  Grid { size, bricks: List.filled(size.x * size.y * size.z, each_brick) }
}

pub inline fn Grid.index(self, at: Xyz) -> Int { at.x + @size.x * (at.y + @size.y * at.z) }

pub inline fn Grid.brick_at(self, at: Xyz) -> Brick { @bricks[@index(at)] }

pub fn Grid.row(self, y: Int, z: Int) -> [Brick] {
  start = @index(Xyz { x: 0, y, z })
  @bricks[start..start + @size.x]
}

pub fn Grid.add_to_brick(edit self, at: Xyz, cubes: Brick) { @bricks[@index(at)] |= cubes }

pub spec fn Grid.word_at(self, at: Cell) -> Brick {
  @bricks.get(at.x + @size.x * (at.y + @size.y * at.z)) else 0
}
