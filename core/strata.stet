// What a survey found in each column, before any margin, kept so that it's quick to look down one.
//
// A tile's profile is its layers from the top of the map down. Equal layers in a row make one slab,
// so a profile only grows where there's a surface.

part proofs/strata

import parallel
import ./brick { has }
import ./columns { Column, Columns, contains, either, has_column, is_empty, without }
import ./frame { Count, Frame }
import ./marks { Marks }
import ./patch { Storey }
import ./terrain
import ./volume { Node, NodeId }
import ./xyz { Cell, Xyz }

pub type Kind = clear | ground | obstacle | unsurveyed

// One layer of a tile. A cube is barred if it's an obstacle or unsurveyed, so ground is what's
// occupied and not barred.
pub data Layer { occupied: Columns, barred: Columns }

// A slab reaches from its floor up to the slab before it, or to the top of the map.
pub data Slab { floor: Count, layer: Layer }

// The size counts nodes. `tiles` has the index of each tile's profile, a row along x at a time.
pub type Strata {
  pub readonly layout: Frame,
  pub readonly size: Xyz,
  tiles: List<u32>,
  profiles: List<List<Slab>>,
}
  claim @size == @layout.node_counts(), @tiles.size == @size.x * @size.y
  claim every id in @tiles { id < @profiles.size }

pub spec fn Strata.kind_at(self, cube: Cell) -> Kind {
  opaque

  if not @layout.is_in_map(cube) { return :unsurveyed }
  kind_in(@profile_of(cube.x >> 4, cube.y >> 4), cube)
}

// A survey's three sets of cubes. The obstacles are the occupied cubes that aren't ground.
pub data Sets { occupied: read Marks, obstacles: read Marks, unsurveyed: read Marks }

pub spec fn Sets.are_valid(self) -> Bool {
  @occupied.is_valid()
    and @obstacles.is_valid()
    and @unsurveyed.is_valid()
    and @obstacles.table().size == @occupied.table().size
    and @unsurveyed.table().size == @occupied.table().size
}

pub spec fn Sets.kind_at(self, cube: Cell) -> Kind {
  is_unsurveyed = @unsurveyed.holds(cube) and not @occupied.holds(cube)
  kind_of(@occupied.holds(cube), @obstacles.holds(cube) or is_unsurveyed)
}

// A node's id in each of those.
data Ids { occupied: NodeId, obstacles: NodeId, unsurveyed: NodeId }

// Tiles that have the same nodes share a profile, as they do over level ground.
pub fn Strata.new(layout: Frame, sets: Sets) -> Strata {
  proved require sets.are_valid(), sets.occupied.table().size == layout.node_counts()
  claim result.layout == layout
  claim every cube: Cell {
    result.kind_at(cube) == if layout.is_in_map(cube) { sets.kind_at(cube) } else { :unsurveyed }
  }

  size = sets.occupied.entries().size
  var tiles = List<u32>(), stacks = Map<List<Ids>, Bool>(), stack = List<Ids>()
  tiles.reserve_exact(size.x * size.y)
  for tile in 0..size.x * size.y {
    invariant tiles.size == tile, every key in stacks.keys() { key.size == size.z }
    invariant every i in 0..tile {
      tiles[i] < stacks.size and sets.is_stack(stacks.keys()[tiles[i]], i)
    }

    stack.clear()
    for z in 0..size.z {
      invariant stack.size == z, sets.is_stack(stack, tile)

      stack.push(sets.ids_at(tile + size.x * size.y * z))
    }

    tiles.push(u32(stacks.position_or_insert(stack, true)))
  }

  height = layout.extent.z
  profiles = parallel.filled_by(stacks.size, i => sets.profile_of(stacks.key_at(i), height))
  built = Strata { layout, size, tiles, profiles }
  prove every cube: Cell {
    if layout.is_in_map(cube) { built.kind_at(cube) == sets.kind_at(cube) }
  } by {
    sets.node_has_cube(cube)
    spec tile = (cube.x >> 4) + size.x * (cube.y >> 4)
    prove built.profile_of(cube.x >> 4, cube.y >> 4) == built.profiles[built.tiles[tile]]
    prove sets.is_profile(
      built.profiles[built.tiles[tile]],
      stacks.keys()[built.tiles[tile]],
      1,
      height,
    )
  }

  built
}

inline fn Sets.ids_at(self, index: Int) -> Ids {
  claim result == @ids_in(index)

  Ids {
    occupied: @occupied.entries().ids[index],
    obstacles: @obstacles.entries().ids[index],
    unsurveyed: @unsurveyed.entries().ids[index],
  }
}

// Returns the profile of a stack of nodes, without the shell's layers.
simd fn Sets.profile_of(self, stack: [Ids], height: Int) -> List<Slab> {
  proved require @are_valid(), 0 < height < 16 * stack.size
  claim @is_profile(result, stack, 1, height)
  claim terminates

  var profile = List<Slab>()
  for z, ids in reverse stack {
    invariant @is_profile(profile, stack, max(min(16 * z, height + 1), 1), height)

    (lowest, highest) = (max(16 * z, 1), min(16 * z + 15, height))
    if lowest > highest { continue }

    // A node that's empty or full in each set has the same layer all the way up.
    is_uniform = max(ids.occupied, max(ids.obstacles, ids.unsurveyed)) <= volume.full
    last = if is_uniform { lowest } else { highest }
    (occupied, barred) = @read_nodes(ids)
    for floor in reverse lowest..last + 1 {
      invariant @is_profile(profile, stack, if floor > last { highest + 1 } else { floor }, height)

      layer = Layer { occupied: layer_of(occupied, floor), barred: layer_of(barred, floor) }
      prove every cube: Cell {
        if cube.z == floor or is_uniform { layer.kind_in(cube.x, cube.y) == @kind_in(ids, cube) }
      } by {
        if is_uniform {
          @uniform_node_has_one_kind(ids, cube, Cell { ..cube, z: floor })
        }
      }

      add_slab(edit profile, Slab { floor, layer })
    }
  }

  profile.shrink_to_fit()
  profile
}

// Returns a node's occupied cubes, and its barred ones.
inline fn Sets.read_nodes(self, ids: Ids) -> (Node, Node) {
  claim every cube: Cell {
    kind_of(node_has(result.0, cube), node_has(result.1, cube)) == @kind_in(ids, cube)
  }

  var occupied: Node = [0; 64], barred: Node = [0; 64], unsurveyed: Node = [0; 64]
  @occupied.read_node(ids.occupied, edit occupied)
  @obstacles.read_node(ids.obstacles, edit barred)
  @unsurveyed.read_node(ids.unsurveyed, edit unsurveyed)
  for k in 0..64 { barred[k] |= unsurveyed[k] & ~occupied[k] }
  (occupied, barred)
}

// Returns the columns in which a node has its cube at a height on the grid.
inline fn layer_of(node: Node, z: Int) -> Columns {
  claim every cube: Cell {
    if cube.z == z { has_column(result, cube.x, cube.y) == node_has(node, cube) }
  }

  var bricks: Storey = [0; 16]
  for k in 0..16 { bricks[k] = node[16 * ((z >> 2) & 3) + k] }
  terrain.columns_in(bricks, z & 3)
}

inline fn add_slab(edit profile: List<Slab>, slab: Slab) {
  proved require ends_at(profile, slab.floor + 1)
  claim profile.size > 0,
    profile[profile.size - 1].floor == slab.floor,
    ends_at(profile, slab.floor)
  claim every cube: Cell {
    if not are_above(old profile, (old profile).size, cube.z) {
      kind_in(profile, cube) == kind_in(old profile, cube)
    } else if cube.z >= slab.floor {
      kind_in(profile, cube) == slab.layer.kind_in(cube.x, cube.y)
    } else {
      true
    }
  }

  if edit profile.last() is some(last) and last.layer == slab.layer {
    last.floor = slab.floor
  } else {
    profile.push(slab)
  }
}

inline fn Strata.profile_at(self, x: Int, y: Int) -> [Slab] {
  proved require 0 <= x < @size.x, 0 <= y < @size.y
  claim result == @profile_of(x, y)
  claim never panics

  @profiles[@tiles[x + @size.x * y]]
}

// Returns the first layer in which a column isn't clear, from `top` down.
pub spec fn Strata.surface_of(self, column: Column, top: Int) -> Int {
  opaque

  decreases top
  claim result <= top, @kind_at(column.at(result)) != :clear
  claim @kind_at(column.at(result)) == :unsurveyed or @layout.is_in_map(column.at(result))
  claim every cube: Cell {
    if cube.x == column.x and cube.y == column.y and result < cube.z <= top {
      @kind_at(cube) == :clear
    }
  }

  if @kind_at(column.at(top)) == :clear { @surface_of(column, top - 1) } else { top }
}

pub spec fn Strata.kind_under(self, column: Column, top: Int) -> Kind {
  @kind_at(column.at(@surface_of(column, top)))
}

// Says whether a column is in a tile, and in the map.
pub spec fn Strata.is_over(self, column: Column, x: Int, y: Int) -> Bool {
  column.is_in(x, y) and @layout.is_in_map(column.at(1))
}

pub spec fn Strata.has_ground(self, column: Column, top: Int, lowest: Int, highest: Int) -> Bool {
  @kind_under(column, top) == :ground and lowest <= @surface_of(column, top) <= highest
}

// A cube that isn't clear, by its layer on the grid.
pub data Surface { z: Int, kind: Kind }

// Returns the first cube that isn't clear in a column, from the layer `top` down.
pub inline fn Strata.surface_under(self, x: Int, y: Int, top: Int) -> Surface {
  spec column = Column { x, y }
  claim result.z == @surface_of(column, top), result.kind == @kind_under(column, top)
  claim if result.kind == :ground { 1 <= result.z <= @layout.extent.z }
  claim never panics

  extent = @layout.extent
  if not (1 <= x <= extent.x and 1 <= y <= extent.y and top <= extent.z) {
    return Surface { z: top, kind: :unsurveyed }
  }

  var z = top
  profile = @profile_at(x >> 4, y >> 4)
  for _done, slab in profile {
    invariant @surface_of(column, top) <= z <= top, are_above(profile, _done, z)

    proof @slab_is_next(x >> 4, y >> 4, _done, z)
    prove if slab.floor <= z { @kind_at(column.at(z)) == slab.layer.kind_in(x, y) }
    if slab.floor > z { continue }

    is_barred = contains(slab.layer.barred, x, y)
    if contains(slab.layer.occupied, x, y) {
      return Surface { z, kind: if is_barred { :obstacle } else { :ground } }
    }

    if is_barred { return Surface { z, kind: :unsurveyed } }
    z = slab.floor - 1
  }

  proof @slab_is_next(x >> 4, y >> 4, profile.size, z)
  prove @kind_at(column.at(z)) == :unsurveyed
  Surface { z, kind: :unsurveyed }
}

// Returns the columns of a tile whose surface under `top` is ground, between two layers.
pub inline fn Strata.ground_between(
  self,
  x: Int,
  y: Int,
  top: Int,
  lowest: Int,
  highest: Int,
) -> Columns {
  proved require 0 <= x < @size.x, 0 <= y < @size.y, top <= @layout.extent.z
  claim every column: Column {
    if @is_over(column, x, y) {
      column.is_one_of(result) == @has_ground(column, top, lowest, highest)
    }
  }

  claim never panics

  var ground: Columns = [0; 4], hidden: Columns = [0; 4], z = top
  profile = @profile_at(x, y)
  for _done, slab in profile {
    invariant every column: Column {
      if @is_over(column, x, y) {
        column.is_one_of(hidden) == (@surface_of(column, top) > z)
          and column.is_one_of(ground) == @has_ground(column, top, max(lowest, z + 1), highest)
      }
    }

    if z < lowest { return ground }
    if slab.floor > z { continue }

    proof @slab_has_surfaces(x, y, top, _done, z)
    (occupied, barred) = (slab.layer.occupied, slab.layer.barred)
    if z <= highest {
      ground = either(ground, without(without(occupied, barred), hidden))
    }

    hidden = either(hidden, either(occupied, barred))
    z = slab.floor - 1
  }

  proof @slab_has_surfaces(x, y, top, profile.size, z)
  ground
}

// Returns the highest layer under `ceiling` at which a tile may have a surface of ground, or 0.
pub inline fn Strata.next_ground_layer(self, x: Int, y: Int, top: Int, ceiling: Int) -> Int {
  proved require 0 <= x < @size.x, 0 <= y < @size.y, top <= @layout.extent.z
  claim result == 0 or 0 < result < ceiling
  claim every column: Column {
    if @is_over(column, x, y) { not @has_ground(column, top, result + 1, ceiling - 1) }
  }

  claim never panics

  var z = top
  profile = @profile_at(x, y)
  for _done, slab in profile {
    // No surface of ground under the ceiling has been passed.
    invariant every column: Column {
      if @is_over(column, x, y) { not @has_ground(column, top, z + 1, ceiling - 1) }
    }

    if slab.floor > z { continue }

    proof @slab_has_surfaces(x, y, top, _done, z)
    if z < ceiling and not is_empty(without(slab.layer.occupied, slab.layer.barred)) { return z }
    z = slab.floor - 1
  }

  proof @slab_has_surfaces(x, y, top, profile.size, z)
  0
}

// The layers of a tile's surfaces, by each column's place in a set.
pub type Heights = [i32; 256]

// This stands for a surface that isn't ground, and is above every drone.
pub const not_ground = i32.max_value()

pub spec fn Strata.height_of(self, column: Column, top: Int) -> Int {
  if @kind_under(column, top) == :ground { @surface_of(column, top) } else { not_ground }
}

// Returns the heights of a tile's surfaces under `top`. The tile may be outside the map.
pub simd fn Strata.heights_in(self, x: Int, y: Int, top: Int) -> Heights {
  proved require top <= @layout.extent.z
  claim every column: Column {
    if @is_over(column, x, y) { result[column.place()] == @height_of(column, top) }
  }

  claim never panics

  var heights: Heights = [not_ground; 256]
  if not (0 <= x < @size.x and 0 <= y < @size.y) { return heights }

  var hidden: Columns = [0; 4], z = top
  profile = @profile_at(x, y)
  for _done, slab in profile {
    invariant every column: Column {
      if @is_over(column, x, y) {
        is_hidden = @surface_of(column, top) > z
        column.is_one_of(hidden) == is_hidden
          and heights[column.place()]
            == if is_hidden { @height_of(column, top) } else { not_ground }
      }
    }

    if slab.floor > z { continue }

    proof @slab_has_surfaces(x, y, top, _done, z)
    (occupied, barred) = (slab.layer.occupied, slab.layer.barred)
    set_heights(edit heights, without(without(occupied, barred), hidden), i32(z))
    hidden = either(hidden, either(occupied, barred))
    z = slab.floor - 1
  }

  proof @slab_has_surfaces(x, y, top, profile.size, z)
  heights
}

inline fn set_heights(edit heights: Heights, columns: Columns, height: i32) {
  claim every column: Column {
    place = column.place()
    heights[place] == if column.is_one_of(columns) { height } else { (old heights)[place] }
  }

  claim never panics

  for word in 0..4 {
    var rest = columns[word]
    while rest != 0 {
      invariant are_set(heights, old heights, columns, height, word + 1, rest),
        brick.is_part(rest, columns[word])
      decreases rest

      proof brick.bits_after_lowest(rest)
      heights[64 * word + rest.trailing_zeros()] = height
      rest &= rest - 1
    }
  }
}
