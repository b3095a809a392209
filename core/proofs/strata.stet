// Why a profile has the cubes of its nodes, and what a walk down one has passed.

part of strata

spec fn Layer.kind_in(self, x: Int, y: Int) -> Kind {
  kind_of(has_column(@occupied, x, y), has_column(@barred, x, y))
}

spec fn kind_of(is_occupied: Bool, is_barred: Bool) -> Kind {
  if is_occupied {
    if is_barred { :obstacle } else { :ground }
  } else {
    if is_barred { :unsurveyed } else { :clear }
  }
}

spec fn kind_in(profile: [Slab], cube: Cell) -> Kind {
  opaque

  slab = profile.first_where(each => each.floor <= cube.z) else return :unsurveyed
  slab.layer.kind_in(cube.x, cube.y)
}

spec fn Strata.profile_of(self, x: Int, y: Int) -> [Slab] {
  opaque

  id = @tiles.get(x + @size.x * y) else return []
  @profiles.get(id) else []
}

// Says whether the first slabs of a profile are all above a layer.
spec fn are_above(profile: [Slab], count: Int, z: Int) -> Bool {
  every i in 0..min(count, profile.size) { profile[i].floor > z }
}

// A walk down a tile that has got to the layer z meets a slab, or the end of the profile.
proof fn Strata.slab_is_next(self, x: Int, y: Int, index: Int, z: Int) {
  spec profile = @profile_of(x, y)

  require 0 <= index <= profile.size, are_above(profile, index, z), z <= @layout.extent.z

  claim every cube: Cell {
    if @is_over(Column { x: cube.x, y: cube.y }, x, y) and cube.z <= z {
      if index == profile.size {
        @kind_at(cube) == :unsurveyed
      } else if profile[index].floor <= cube.z {
        @kind_at(cube) == profile[index].layer.kind_in(cube.x, cube.y)
      } else {
        true
      }
    }
  }
}

// The surfaces in a slab are at its top, and nothing under the last slab is ground.
proof fn Strata.slab_has_surfaces(self, x: Int, y: Int, top: Int, index: Int, z: Int) {
  spec profile = @profile_of(x, y)

  require 0 <= index <= profile.size, are_above(profile, index, z), z <= top <= @layout.extent.z
  require index == profile.size or profile[index].floor <= z

  claim every column: Column {
    if @is_over(column, x, y) and @surface_of(column, top) <= z {
      (surface, kind) = (@surface_of(column, top), @kind_under(column, top))
      if profile.get(index) is some(slab) {
        (is_occupied, is_barred) =
          (column.is_one_of(slab.layer.occupied), column.is_one_of(slab.layer.barred))
        if is_occupied or is_barred {
          surface == z and kind == kind_of(is_occupied, is_barred)
        } else {
          surface < slab.floor
        }
      } else {
        kind == :unsurveyed
      }
    }
  } by {
    @slab_is_next(x, y, index, z)
    prove if index < profile.size {
      @kind_at(column.at(z)) == profile[index].layer.kind_in(column.x, column.y)
    }
  }
}

spec fn node_has(node: Node, cube: Cell) -> Bool { has(node[cube.parent().place()], cube.place()) }

spec fn id_has(cubes: Marks, id: NodeId, cube: Cell) -> Bool {
  has(cubes.brick_of(id, cube.parent().place()), cube.place())
}

// Returns what a cube would be if its node had these ids.
spec fn Sets.kind_in(self, ids: Ids, cube: Cell) -> Kind {
  opaque

  is_occupied = id_has(@occupied, ids.occupied, cube)
  is_unsurveyed = id_has(@unsurveyed, ids.unsurveyed, cube) and not is_occupied
  kind_of(is_occupied, id_has(@obstacles, ids.obstacles, cube) or is_unsurveyed)
}

spec fn Ids.are_uniform(self) -> Bool {
  max(@occupied, max(@obstacles, @unsurveyed)) <= volume.full
}

proof fn Sets.uniform_node_has_one_kind(self, ids: Ids, cube: Cell, other: Cell) {
  require @are_valid(), ids.are_uniform()
  claim @kind_in(ids, cube) == @kind_in(ids, other)

  @occupied.has_uniform_nodes()
  @obstacles.has_uniform_nodes()
  @unsurveyed.has_uniform_nodes()
  prove every bit in 0..64 { has(brick.full, bit) and not has(0, bit) } by bits
}

spec fn ends_at(profile: [Slab], floor: Int) -> Bool {
  every slab in profile { slab.floor >= floor }
}

// Says whether a profile has a stack's layers from `floor` up to `height`, and no more.
spec fn Sets.is_profile(self, profile: [Slab], stack: [Ids], floor: Int, height: Int) -> Bool {
  (if floor > height {
    profile.size == 0
  } else {
    profile.size > 0 and profile[profile.size - 1].floor == floor
  })
    and ends_at(profile, floor)
    and every cube: Cell {
      if floor <= cube.z <= height {
        stack.get(cube.z >> 4) is some(ids) and kind_in(profile, cube) == @kind_in(ids, cube)
      }
    }
}

spec fn Sets.ids_of(self, node: Cell) -> Ids {
  Ids {
    occupied: @occupied.table().id_of(node),
    obstacles: @obstacles.table().id_of(node),
    unsurveyed: @unsurveyed.table().id_of(node),
  }
}

spec fn Sets.is_stack(self, stack: [Ids], tile: Int) -> Bool {
  size = @occupied.table().size
  every z in 0..stack.size { stack[z] == @ids_in(tile + size.x * size.y * z) }
}

spec fn Sets.ids_in(self, index: Int) -> Ids {
  opaque

  Ids {
    occupied: @occupied.table().ids.get(index) else volume.empty,
    obstacles: @obstacles.table().ids.get(index) else volume.empty,
    unsurveyed: @unsurveyed.table().ids.get(index) else volume.empty,
  }
}

proof fn Sets.node_has_cube(self, cube: Cell) {
  spec (size, node) = (@occupied.table().size, cube.ancestor(2))

  require @are_valid(), node.is_in(size.cell())

  spec tile = node.x + size.x * node.y
  claim 0 <= tile < size.x * size.y
  claim @kind_at(cube) == @kind_in(@ids_in(tile + size.x * size.y * node.z), cube)

  @occupied.has_uniform_nodes()
  @obstacles.has_uniform_nodes()
  @unsurveyed.has_uniform_nodes()
  spec index = tile + size.x * size.y * node.z
  prove @occupied.table().index_of(node) == index,
    @obstacles.table().index_of(node) == index,
    @unsurveyed.table().index_of(node) == index
  prove @occupied.holds(cube) == id_has(@occupied, @ids_of(node).occupied, cube)
}

// Says whether the columns in the first words of a set have a new height, apart from the last
// word's that are left.
spec fn are_set(
  heights: Heights,
  was: Heights,
  columns: Columns,
  height: Int,
  words: Int,
  left: u64,
) -> Bool {
  every place in 0..256 {
    is_done = place < 64 * words and not has(left, place - 64 * (words - 1))
    heights[place]
      == if is_done and has(columns[place / 64], place % 64) { height } else { was[place] }
  }
}
