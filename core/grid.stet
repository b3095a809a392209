// One level of parent words, as a dense array. Each word is laid out like a brick.

import ./brick { Brick, has }
import ./xyz { Cell, Xyz }

// The size counts bricks. They're stored a row along x at a time, and then by y, and then by z.
pub data Grid { size: Xyz, bricks: List<Brick> }

// Returns how many bricks it takes along each axis to hold a number of cubes.
pub fn size_for(cubes: Xyz) -> Xyz {
  Xyz { x: cubes.x.ceil_div(4), y: cubes.y.ceil_div(4), z: cubes.z.ceil_div(4) }
}

pub fn Grid.filled(size: Xyz, each_brick: Brick) -> Grid {
  Grid { size, bricks: List.filled(size.x * size.y * size.z, each_brick) }
}

pub inline fn Grid.index(self, at: Xyz) -> Int { at.x + @size.x * (at.y + @size.y * at.z) }

pub inline fn Grid.brick_at(self, at: Xyz) -> Brick { @bricks[@index(at)] }

pub fn Grid.row(self, y: Int, z: Int) -> [Brick] {
  start = @index(Xyz { x: 0, y, z })
  @bricks[start..start + @size.x]
}

pub fn Grid.add_to_brick(edit self, at: Xyz, cubes: Brick) {
  claim @includes(old self)
  claim every child: Cell {
    if child.parent() == at.cell() and has(cubes, child.place()) { @shows(child) }
  }

  proof brick.bits_of_either(@word_at(at.cell()), cubes)
  @bricks[@index(at)] |= cubes
}

// Returns a level and all those above it, up to one that's a single word.
pub fn levels_from(take first: Grid) -> List<Grid> {
  proved require is_small(first.size), first.is_whole()
  claim terminates
  claim 1 <= result.size <= 17, leads_down(result, old first)
  claim are_levels(result, (old first).size),
    result[result.size - 1].size.cell() == Cell { x: 1, y: 1, z: 1 }

  spec start = first
  spec last = Cell { x: first.size.x - 1, y: first.size.y - 1, z: first.size.z - 1 }
  var levels = List<Grid>(), top = first
  while top.bricks.size > 1 {
    spec corner = last.ancestor(levels.size)

    invariant levels.size <= 16,
      top.is_whole(),
      leads_down(levels, start),
      are_levels(levels, start.size)
    invariant top.size.cell() == Cell { x: corner.x + 1, y: corner.y + 1, z: corner.z + 1 }
    invariant every child: Cell {
      if child.parent().is_in(start.size.cell()) and start.shows(child) {
        top.shows(child.ancestor(levels.size))
      }
    }

    decreases 16 - levels.size

    parents = parents_of(top)
    proof last.parent_is_next_ancestor(levels.size)
    prove every child: Cell {
      if child.parent().is_in(start.size.cell()) and start.shows(child) {
        parents.shows(child.ancestor(levels.size + 1))
      }
    } by {
      parent_is_in_level(child, last, levels.size)
    }

    levels.push(replace(edit top, parents))
  }

  levels.push(top)
  levels
}

fn parents_of(children: Grid) -> Grid {
  claim result.size == size_for(children.size), result.is_whole()
  claim shows_before(result, children, Cell { x: 0, y: 0, z: children.size.z })

  var parents = Grid.filled(size_for(children.size), 0)
  spec blank = parents
  for z in 0..children.size.z {
    for y in 0..children.size.y {
      invariant parents.includes(blank), shows_before(parents, children, Cell { x: 0, y, z })

      for x, word in children.row(y, z) {
        invariant parents.includes(blank), shows_before(parents, children, Cell { x, y, z })

        child = Xyz { x, y, z }
        proof brick.bits_of_one(0, child.cell().place())
        parents.add_to_brick(child.ancestor(1), if word == 0 { 0 } else { brick.bit_of(child) })
      }
    }
  }

  parents
}

// Overwrites part of a row along x, in any box that's stored like a Grid.
pub inline fn copy_row<T: Plain>(edit items: [T], size: Xyz, first: Xyz, row: [T]) {
  proved require items.size == size.x * size.y * size.z,
    first.cell().is_in(size.cell()),
    first.x + row.size <= size.x
  claim every at: Cell {
    if at.is_in(size.cell()) {
      i = at.x - first.x
      0 <= index_of(at, size) < items.size
        and if at.y == first.y and at.z == first.z and 0 <= i < row.size {
          identical(items[index_of(at, size)], row[i])
        } else {
          is_same_at(items, old items, at, size)
        }
    }
  } by {
    at.indexes_are_in_order(first.cell(), size.cell())
  }

  start = first.x + size.x * (first.y + size.y * first.z)
  items[start..start + row.size].copy_from(row)
}

pub spec fn Grid.word_at(self, at: Cell) -> Brick {
  @bricks.get(at.x + @size.x * (at.y + @size.y * at.z)) else 0
}

pub spec fn index_of(at: Cell, size: Xyz) -> Int {
  opaque

  at.index_in(size.cell())
}

pub spec fn is_same_at<T>(items: [T], others: [T], at: Cell, size: Xyz) -> Bool {
  i = index_of(at, size)
  0 <= i < min(items.size, others.size) and identical(items[i], others[i])
}

pub spec fn is_small(size: Xyz) -> Bool {
  0 < size.x <= 1 << 32 and 0 < size.y <= 1 << 32 and 0 < size.z <= 1 << 32
}

pub spec fn Grid.is_whole(self) -> Bool { @bricks.size == @size.x * @size.y * @size.z }

// Says whether a child's bit is set in its parent's word.
pub spec fn Grid.shows(self, child: Cell) -> Bool { has(@word_at(child.parent()), child.place()) }

pub spec fn Grid.includes(self, other: Grid) -> Bool {
  @size == other.size and @bricks.size == other.bricks.size and every child: Cell {
    if other.shows(child) { @shows(child) }
  }
}

spec fn shows_before(parents: Grid, children: Grid, next: Cell) -> Bool {
  every child: Cell {
    if child.is_in(children.size.cell())
        and child.is_before(next)
        and children.word_at(child) != 0 {
      parents.shows(child)
    }
  }
}

pub spec fn are_levels(levels: [Grid], size: Xyz) -> Bool {
  every i in 0..levels.size {
    corner = Cell { x: size.x - 1, y: size.y - 1, z: size.z - 1 }.ancestor(i)
    levels[i].is_whole()
      and levels[i].size.cell() == Cell { x: corner.x + 1, y: corner.y + 1, z: corner.z + 1 }
  }
}

// Says whether each bit of the first level has its ancestors' bits set in all the levels.
pub spec fn leads_down(levels: [Grid], first: Grid) -> Bool {
  every child: Cell {
    if child.parent().is_in(first.size.cell()) and first.shows(child) {
      every i in 0..levels.size { levels[i].shows(child.ancestor(i)) }
    }
  }
}

proof fn parent_is_in_level(child: Cell, last: Cell, level: Int) {
  require 0 <= level <= 16,
    child.parent().is_in(Cell { x: last.x + 1, y: last.y + 1, z: last.z + 1 })

  spec (parent, corner) = (child.ancestor(level + 1), last.ancestor(level))
  claim parent == child.ancestor(level).parent()
  claim parent.is_in(Cell { x: corner.x + 1, y: corner.y + 1, z: corner.z + 1 })

  child.parent_is_next_ancestor(level)
  prove parent == child.parent().ancestor(level)
  child.parent().ancestors_keep_order(last, level)
}
