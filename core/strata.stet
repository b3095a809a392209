// What a survey found in each column, before any margin, kept so that it's quick to look down one.
//
// A tile's profile is its layers from the top of the map down. Equal layers in a row make one slab,
// so a profile only grows where there's a surface.

import parallel
import ./brick { Brick }
import ./frame { Frame }
import ./marks { Marks }
import ./patch { Storey }
import ./terrain { Columns }
import ./volume { Cubes, Node, NodeId }
import ./xyz { Xyz }

pub type Kind = clear | ground | obstacle | unsurveyed

// One layer of a tile. A cube is barred if it's an obstacle or unsurveyed, so ground is what's
// occupied and not barred.
pub data Layer { occupied: Columns, barred: Columns }

// A slab reaches from its floor up to the slab before it, or to the top of the map.
pub data Slab { floor: Int, layer: Layer }

// The size counts nodes. `tiles` has the index of each tile's profile, a row along x at a time.
pub type Strata {
  pub readonly layout: Frame,
  pub readonly size: Xyz,
  tiles: List<u32>,
  profiles: List<List<Slab>>,
}

// A survey's three sets of cubes. The obstacles are the occupied cubes that aren't ground.
pub data Sets { occupied: read Marks, obstacles: read Marks, unsurveyed: read Marks }

// A node's id in each of those.
data Ids { occupied: NodeId, obstacles: NodeId, unsurveyed: NodeId }

// Tiles that have the same nodes share a profile, as they do over level ground.
pub fn Strata.new(layout: Frame, sets: Sets) -> Strata {
  size = sets.occupied.entries().size
  var tiles = List<u32>(), stacks = Map<List<Ids>, Bool>(), stack = List<Ids>()
  tiles.reserve_exact(size.x * size.y)
  for tile in 0..size.x * size.y {
    stack.clear()
    for z in 0..size.z { stack.push(sets.ids_at(tile + size.x * size.y * z)) }
    tiles.push(u32(stacks.position_or_insert(stack, true)))
  }

  height = layout.extent.z
  profiles = parallel.filled_by(stacks.size, i => sets.profile_of(stacks.key_at(i), height))
  Strata { layout, size, tiles, profiles }
}

inline fn Sets.ids_at(self, index: Int) -> Ids {
  Ids {
    occupied: @occupied.entries().ids[index],
    obstacles: @obstacles.entries().ids[index],
    unsurveyed: @unsurveyed.entries().ids[index],
  }
}

// Returns the profile of a stack of nodes, without the shell's layers.
simd fn Sets.profile_of(self, stack: [Ids], height: Int) -> List<Slab> {
  var profile = List<Slab>()
  for z, ids in reverse stack {
    (lowest, highest) = (max(16 * z, 1), min(16 * z + 15, height))
    if lowest > highest { continue }

    // A node that's empty or full in each set has the same layer all the way up.
    is_uniform = max(ids.occupied, max(ids.obstacles, ids.unsurveyed)) <= volume.full
    (occupied, barred) = @read_nodes(ids)
    for floor in reverse lowest..(if is_uniform { lowest } else { highest }) + 1 {
      layer = Layer { occupied: layer_of(occupied, floor), barred: layer_of(barred, floor) }
      add_slab(edit profile, Slab { floor, layer })
    }
  }

  profile.shrink_to_fit()
  profile
}

// Returns a node's occupied cubes, and its barred ones.
inline fn Sets.read_nodes(self, ids: Ids) -> (Node, Node) {
  var occupied: Node = [0; 64], barred: Node = [0; 64], unsurveyed: Node = [0; 64]
  @occupied.read_node(ids.occupied, edit occupied)
  @obstacles.read_node(ids.obstacles, edit barred)
  @unsurveyed.read_node(ids.unsurveyed, edit unsurveyed)
  for k in 0..64 { barred[k] |= unsurveyed[k] & ~occupied[k] }
  (occupied, barred)
}

// Returns the columns in which a node has its cube at a height on the grid.
inline fn layer_of(node: Node, z: Int) -> Columns {
  var bricks: Storey = [0; 16]
  for k in 0..16 { bricks[k] = node[16 * ((z >> 2) & 3) + k] }
  terrain.columns_in(bricks, z & 3)
}

inline fn add_slab(edit profile: List<Slab>, slab: Slab) {
  if edit profile.last() is some(last) and last.layer == slab.layer {
    last.floor = slab.floor
  } else {
    profile.push(slab)
  }
}

pub inline fn Strata.profile_at(self, x: Int, y: Int) -> [Slab] {
  @profiles[@tiles[x + @size.x * y]]
}

inline fn has_column(columns: Columns, x: Int, y: Int) -> Bool {
  (columns[(y >> 2) & 3] >> ((x & 15) + 16 * (y & 3))) & 1 == 1
}

// A cube that isn't clear, by its layer on the grid.
pub data Surface { z: Int, kind: Kind }

// Returns the first cube that isn't clear in a column of the map, from the layer `top` down.
pub inline fn Strata.surface_under(self, x: Int, y: Int, top: Int) -> Surface {
  if top > @layout.extent.z { return Surface { z: top, kind: :unsurveyed } }

  var z = top
  for slab in @profile_at(x >> 4, y >> 4) {
    if slab.floor > z { continue }

    is_barred = has_column(slab.layer.barred, x, y)
    if has_column(slab.layer.occupied, x, y) {
      return Surface { z, kind: if is_barred { :obstacle } else { :ground } }
    }

    if is_barred { break }
    z = slab.floor - 1
  }

  Surface { z, kind: :unsurveyed }
}

// Returns the columns of a tile whose surface under `top` is ground, between two layers.
pub inline fn Strata.ground_between(
  self,
  x: Int,
  y: Int,
  top: Int,
  lowest: Int,
  highest: Int,
) -> Columns {
  var ground: Columns = [0; 4], hidden: Columns = [0; 4], z = top
  for slab in @profile_at(x, y) {
    if z < lowest { break }
    if slab.floor > z { continue }

    (occupied, barred) = (slab.layer.occupied, slab.layer.barred)
    for k in 0..4 {
      if z <= highest { ground[k] |= occupied[k] & ~barred[k] & ~hidden[k] }
      hidden[k] |= occupied[k] | barred[k]
    }

    z = slab.floor - 1
  }

  ground
}

// Returns the highest layer under `ceiling` at which a tile may have a surface of ground, or 0.
pub inline fn Strata.ground_under(self, x: Int, y: Int, top: Int, ceiling: Int) -> Int {
  var z = top
  for slab in @profile_at(x, y) {
    if slab.floor > z { continue }
    if z < ceiling
        and not terrain.is_empty(terrain.without(slab.layer.occupied, slab.layer.barred)) {
      return z
    }

    z = slab.floor - 1
  }

  0
}
