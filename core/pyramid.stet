// The blocked cubes, as bricks with levels of parent words above them. A parent's word is laid out
// like a brick, and has a bit set for each child that holds anything. The top level is one word.
//
// It also keeps what the searches use to pass over most of that: a skyline, and the terrain under
// it. A tile is the footprint of a node, and a block is four by four tiles.

part proofs/pyramid

import ./brick { Brick, has }
import ./course { Gauge }
import ./frame { Frame }
import ./grid { Grid }
import ./growth
import ./patch { Patch, RecordId }
import ./skyline { Blocks, Skyline }
import ./terrain { Outline, Relief, Shaft }
import ./tower { Tower, tower_of }
import ./volume { Cubes }
import ./xyz { Cell, Region, Xyz }

// The size counts nodes. `ids` has each node's record in its patch, in the order of a Grid, and
// `upper` has the levels from 2 up. Each tile has an outline, and each tower a list of reliefs.
pub type Pyramid {
  pub readonly size: Xyz,
  ids: List<RecordId>,
  patch_counts: Xyz,
  patches: List<Patch>,
  upper: List<Grid>,
  pub readonly gauge: Gauge?,
  pub readonly sky: Skyline,
  pub readonly coarse_sky: Blocks,
  outlines: List<Outline>,
  coarse_outlines: List<Outline>,
  reliefs: List<List<Relief>>,
}

// The towers come in the order of `tower.grown`.
pub fn Pyramid.new(size: Xyz, gauge: Gauge?, take towers: List<Tower>) -> Pyramid {
  proved require are_towers(towers, size), grid.is_small(size)
  claim identical(result.gauge, gauge), result.size == size
  claim every node: Cell {
    if node.is_in(size.cell()) { result.takes_from(old towers, node) }
  }

  claim every cube: Cell {
    if cube.ancestor(2).is_in(size.cell()) and result.blocks(cube) { result.shows(cube) }
  }

  claim result.has_terrain(), result.has_shape()
  claim terminates

  spec all = towers
  var ids = List.filled(size.x * size.y * size.z, patch.empty), patches = List<Patch>()
  var top = Grid.filled(grid.size_for(size), 0)
  var skies = List.filled(size.x * size.y, u32(0))
  var outlines = List.filled(size.x * size.y, Outline { eaves: 0, base: 0, relief: 0 })
  var reliefs = List<List<Relief>>()
  for _done, each_tower in take towers {
    invariant ids.size == size.x * size.y * size.z,
      skies.size == size.x * size.y,
      outlines.size == size.x * size.y
    invariant top.size == grid.size_for(size),
      top.is_whole(),
      patches.size == size.z.ceil_div(8) * _done
    invariant every node: Cell {
      if node.is_in(size.cell()) and 0 <= tower_of(node, size) < _done {
        from = all[tower_of(node, size)]
        from.window.has(node)
          and has_id(ids, top, size, from, node)
          and has_patch(patches, size, from, node)
          and has_tile(skies, size, from.window, from.skies, node)
          and has_tile(outlines, size, from.window, from.outlines, node)
      }
    }

    invariant reliefs.size == _done, every i in 0.._done { reliefs[i] == all[i].reliefs }

    window = each_tower.window
    proof window_has_its_nodes(window, size)
    copy_ids(edit ids, edit top, size, each_tower)
    copy_tiles(edit skies, size, window, each_tower.skies)
    copy_tiles(edit outlines, size, window, each_tower.outlines)
    reliefs.push(take each_tower.reliefs)
    patches.append(take each_tower.patches)
    prove every node: Cell {
      if window.has(node) { has_patch(patches, size, all[_done], node) }
    } by {
      unfold patch_place(node, size)
    }
  }

  prove outlines.size / size.x == size.y
  sky = Skyline { width: size.x, squares: skies }
  coarse_sky = Blocks(sky)
  spec first = top
  built = Pyramid {
    size,
    ids,
    patch_counts: tower.patch_counts(size),
    patches,
    upper: grid.levels_from(top),
    gauge,
    sky,
    coarse_sky,
    coarse_outlines: terrain.coarser(size.x, outlines),
    outlines,
    reliefs,
  }

  prove every node: Cell {
    if node.is_in(size.cell()) { built.takes_from(all, node) }
  } by {
    node_has_a_tower(node, size)
    unfold patch_place(node, size)
  }

  prove every cube: Cell {
    if cube.ancestor(2).is_in(size.cell()) and built.blocks(cube) { built.shows(cube) }
  } by {
    spec node = cube.ancestor(2)
    built.has_cubes_of(all[tower_of(node, size)], cube)
    built.sky_is_clear(all[tower_of(node, size)], cube)
    prove built.id_at(node) == patch.empty or first.shows(node)
    built.words_lead_to(cube)
  }

  prove every shaft: Shaft {
    if built.has_shaft(shaft) { built.tells(shaft) }
  } by {
    spec node = Cell { x: shaft.x >> 4, y: shaft.y >> 4, z: 0 }
    node_has_a_tower(node, size)
    prove node.is_in(size.cell()),
      terrain.is_merged(built.coarse_outlines, built.outlines, size.x, node)
    built.terrain_is_exact(all, shaft)
  }

  prove every tile: Cell {
    if tile.is_in(size.cell()) {
      (built.sky.squares.get(tile.x + size.x * tile.y) else 0) & 0xffff <= 16 * size.z
    }
  } by {
    spec from = all[tower_of(tile, size)]
    spec own = tower.tile_in(from.window, tile)
    unfold grid.index_of(tile_under(tile), Xyz { ..size, z: 1 })
    unfold skyline.is_over(from.stack_at(own), from.skies[own])
  }

  proof {
    unfold built.has_terrain()
    unfold built.has_shape()
  }

  built
}

// Puts a tower's ids among the map's, and sets the parents' bits for those that aren't empty.
inline fn copy_ids(edit ids: [RecordId], edit parents: Grid, size: Xyz, from: Tower) {
  proved require from.is_valid(size), ids.size == size.x * size.y * size.z
  claim parents.includes(old parents)
  claim every node: Cell {
    if from.window.has(node) { has_id(ids, parents, size, from, node) }
  }

  claim every node: Cell {
    if node.is_in(size.cell()) and not from.window.has(node) {
      grid.is_same_at(ids, old ids, node, size)
    }
  }

  window = from.window
  width = window.size().x
  var start = 0
  for z in 0..size.z {
    invariant has_ids_before(ids, old ids, parents, size, from, window.low.y, z)

    for y in window.low.y..=window.high.y {
      invariant parents.includes(old parents),
        start == z * tower.tiles_in(window) + width * (y - window.low.y)
      invariant has_ids_before(ids, old ids, parents, size, from, y, z)

      first = Xyz { x: window.low.x, y, z }
      row = from.ids[start..start + width]
      prove every node: Cell {
        if window.has(node) and node.y == y and node.z == z {
          tower.index_in(window, node) == start + node.x - first.x
        }
      } by {
        unfold tower.index_in(window, node)
      }

      start += width
      grid.copy_row(edit ids, size, first, row)
      add_children(edit parents, first, row)
    }
  }
}

// Puts what a tower has for each of its tiles among the map's.
inline fn copy_tiles<T: Plain>(edit tiles: [T], size: Xyz, window: Region, from: [T]) {
  proved require tower.is_window(window, size), tiles.size == size.x * size.y
  claim has_tiles_before(tiles, old tiles, size, window, from, window.high.y + 1)

  width = window.size().x
  for y in window.low.y..=window.high.y {
    invariant has_tiles_before(tiles, old tiles, size, window, from, y)

    start = width * (y - window.low.y)
    prove every node: Cell {
      if node.y == y { tower.tile_in(window, node) == start + node.x - window.low.x }
    }

    grid.copy_row(
      edit tiles,
      Xyz { ..size, z: 1 },
      Xyz { x: window.low.x, y, z: 0 },
      from[start..start + width],
    )
  }
}

// Sets the parents' bits for a row of nodes, which starts at the face of a parent.
inline fn add_children(edit parents: Grid, first: Xyz, row: [RecordId]) {
  proved require first.x % 4 == 0, row.size <= patch.width
  claim parents.includes(old parents), shows_row(parents, first, row, row.size)

  var held: u64 = 0
  for x, id in row {
    invariant every i in 0..x { row[i] == patch.empty or has(held, i) }

    held |= u64(Int(id != patch.empty)) << x
  }

  for x in 0..row.size by 4 {
    invariant parents.includes(old parents),
      shows_row(parents, first, row, min(x, row.size)),
      x % 4 == 0

    child = Xyz { ..first, x: first.x + x }
    proof four_are_moved(held, x, child.cell())
    parents.add_to_brick(child.ancestor(1), ((held >> x) & 15) << brick.place_of(child))
  }
}

pub inline fn Pyramid.id_of(self, node: Xyz) -> RecordId {
  proved require @has_node(node.cell())
  claim result == @id_at(node.cell())
  claim never panics

  proof @node_is_stored(node.cell())
  @ids[node.x + @size.x * (node.y + @size.y * node.z)]
}

pub inline fn Pyramid.patch_of(self, node: Xyz) -> read Patch {
  proved require @has_node(node.cell())
  claim @keeps_in(node.cell(), result), result.is_valid(@id_at(node.cell()))
  claim never panics

  proof @node_is_stored(node.cell())
  @patches[(node.z >> 3) + @patch_counts.z * ((node.x >> 4) + @patch_counts.x * (node.y >> 4))]
}

// Asks for a node to be loaded into the cache.
pub inline fn Pyramid.prefetch(self, node: Xyz) {
  proved require @has_node(node.cell())

  @patch_of(node).prefetch(@id_of(node))
}

pub inline fn Pyramid.outline_at(self, x: Int, y: Int) -> Outline {
  proved require @has_node(Cell { x, y, z: 0 }), @has_terrain()
  claim result == @outline_of(x, y)
  claim never panics

  proof @tile_is_stored(x, y)
  @outlines[x + @size.x * y]
}

pub inline fn Pyramid.coarse_outline_at(self, x: Int, y: Int) -> Outline {
  proved require @has_node(Cell { x: 4 * x, y: 4 * y, z: 0 }), @has_terrain()
  claim result == @coarse_outline_of(x, y)
  claim never panics

  proof @tile_is_stored(4 * x, 4 * y)
  @coarse_outlines[x + @coarse_sky.width * y]
}

pub inline fn Pyramid.relief_at(self, x: Int, y: Int) -> read Relief {
  proved require @has_node(Cell { x, y, z: 0 }), @has_terrain()
  claim result == @relief_of(x, y)
  claim never panics

  proof @tile_is_stored(x, y)
  @reliefs[(x >> 4) + @patch_counts.x * (y >> 4)][@outline_at(x, y).relief]
}

pub inline fn Pyramid.prefetch_relief(self, x: Int, y: Int) {
  proved require @has_node(Cell { x, y, z: 0 }), @has_terrain()
  claim never panics

  proof @tile_is_stored(x, y)
  @reliefs[(x >> 4) + @patch_counts.x * (y >> 4)].prefetch(@outline_at(x, y).relief)
}

// Level 0 has the bricks, and there's always a level 1 and a level 2.
pub inline fn Pyramid.word(self, level: Int, at: Xyz) -> Brick {
  proved require @has_word(level, at.cell())
  claim result == @word_at(level, at.cell())
  claim never panics

  proof if level >= 2 { @word_is_stored(level, at.cell()) }
  if level == 0 {
    node = at.ancestor(1)
    @patch_of(node).brick(@id_of(node), brick.place_of(at))
  } else if level == 1 {
    @patch_of(at).held_bricks(@id_of(at))
  } else {
    @upper[level - 2].brick_at(at)
  }
}

pub inline fn Pyramid.has(self, cube: Xyz) -> Bool {
  proved require @has_node(cube.cell().ancestor(2))
  claim result == (@blocks(cube.cell()) and not @sky.hides(cube.cell()))
  claim never panics

  proof @node_is_stored(cube.cell().ancestor(2))
  proof brick.bits_of_one(@word_at(0, cube.cell().parent()), cube.cell().place())

  // In open sky this reads the first brick instead, which is in the cache. That takes no branch, so
  // the compiler can move all of it out of a caller's loop over segments from one point.
  is_under_sky = not @sky.at(cube.x >> 4, cube.y >> 4).holds(cube.z, cube.z)
  is_under_sky & (@word(0, cube.ancestor(1).or_origin(is_under_sky)) & brick.bit_of(cube) != 0)
}

// Says whether a cube is blocked by unsurveyed space, and not by an obstacle.
pub inline fn Pyramid.is_unsurveyed(self, cube: Xyz) -> Bool {
  proved require @has_node(cube.cell().ancestor(2))
  claim result == @is_unknown(cube.cell())
  claim never panics

  node = cube.ancestor(2)
  cubes = @patch_of(node).unsurveyed_cubes(@id_of(node), brick.place_of(cube.ancestor(1)))
  proof brick.bits_of_one(cubes, cube.cell().place())
  cubes & brick.bit_of(cube) != 0
}

pub spec fn Pyramid.is_unknown(self, cube: Cell) -> Bool {
  node = cube.ancestor(2)
  @patches.get(@patch_index(node)) is some(records) and records.is_unsurveyed(@id_at(node), cube)
}

pub spec fn Pyramid.level_count(self) -> Int { @upper.size + 2 }

pub spec fn Pyramid.id_at(self, node: Cell) -> Int {
  @ids.get(node.x + @size.x * (node.y + @size.y * node.z)) else 0
}

pub spec fn Pyramid.patch_index(self, node: Cell) -> Int {
  (node.z >> 3) + @patch_counts.z * ((node.x >> 4) + @patch_counts.x * (node.y >> 4))
}

pub spec fn Pyramid.word_at(self, level: Int, at: Cell) -> Brick {
  opaque

  if level >= 2 { return @upper.get(level - 2)?.word_at(at) else 0 }
  node = if level == 0 { at.parent() } else { at }
  records = @patches.get(@patch_index(node)) else return 0
  if level == 0 { records.cubes(@id_at(node), at.place()) } else { records.held(@id_at(node)) }
}

// Says whether a cube's bit is set in its brick.
pub spec fn Pyramid.blocks(self, cube: Cell) -> Bool {
  has(@word_at(0, cube.parent()), cube.place())
}

// Says whether the words at every level lead down to a cube.
pub spec fn Pyramid.leads_to(self, cube: Cell) -> Bool {
  opaque

  every level in 0..@level_count() {
    has(@word_at(level, cube.ancestor(level).parent()), cube.ancestor(level).place())
  }
}

// Says whether a cube is blocked, and no shortcut would pass over it.
pub spec fn Pyramid.shows(self, cube: Cell) -> Bool {
  @leads_to(cube) and not @sky.hides(cube) and not @coarse_sky.hides(cube)
}

pub spec fn Pyramid.keeps_in(self, node: Cell, records: Patch) -> Bool {
  @patches.get(@patch_index(node)) is some(own) and identical(own, records)
}

pub proof fn Pyramid.words_are_in_patch(self, node: Cell, records: Patch) {
  require @keeps_in(node, records)
  claim @word_at(1, node) == records.held(@id_at(node))
  claim every at: Cell {
    if at.parent() == node { @word_at(0, at) == records.cubes(@id_at(node), at.place()) }
  }
}

pub spec fn Pyramid.suits(self, layout: Frame) -> Bool {
  @is_whole() and @size == layout.node_counts() and if @gauge is some(gauge) { gauge.suits(layout) }
}

// Says whether the shell is blocked, and no shortcut passes over a cube of the grid that is.
pub spec fn Pyramid.is_sound(self, layout: Frame) -> Bool {
  every cube: Cell {
    if layout.is_in_grid(cube) {
      if @blocks(cube) { @shows(cube) } else { layout.is_in_map(cube) }
    }
  }
}

pub spec fn Pyramid.outline_of(self, x: Int, y: Int) -> Outline? { @outlines.get(x + @size.x * y) }

pub spec fn Pyramid.coarse_outline_of(self, x: Int, y: Int) -> Outline? {
  @coarse_outlines.get(x + @coarse_sky.width * y)
}

pub spec fn Pyramid.relief_of(self, x: Int, y: Int) -> Relief? {
  outline = @outline_of(x, y) else return none
  reliefs = @reliefs.get((x >> 4) + @patch_counts.x * (y >> 4)) else return none
  reliefs.get(outline.relief)
}

pub spec fn Pyramid.has_shaft(self, shaft: Shaft) -> Bool {
  0 <= shaft.x < 16 * @size.x
    and 0 <= shaft.y < 16 * @size.y
    and 0 <= shaft.lowest <= shaft.highest < 16 * @size.z
}

pub spec fn Pyramid.is_clear(self, shaft: Shaft) -> Bool {
  opaque

  every z in shaft.lowest..=shaft.highest { not @blocks(Cell { x: shaft.x, y: shaft.y, z }) }
}

// Says whether the sky, the outline and the relief are all right about a shaft.
pub spec fn Pyramid.tells(self, shaft: Shaft) -> Bool {
  (x, y, is_clear) = (shaft.x >> 4, shaft.y >> 4, @is_clear(shaft))
  sky = @sky.squares.get(x + @sky.width * y) else return false
  outline = @outline_of(x, y) else return false
  coarse = @coarse_outline_of(x >> 2, y >> 2) else return false
  relief = @relief_of(x, y) else return false
  outline.tells(relief, sky >> 16, shaft, is_clear)
    and (if coarse.covers(shaft) { not is_clear })
    and (if shaft.lowest >= sky & 0xffff and shaft.highest < sky >> 16 { is_clear })
}

pub spec fn Pyramid.has_terrain(self) -> Bool {
  opaque

  every shaft: Shaft {
    if @has_shaft(shaft) { @tells(shaft) }
  }
}
