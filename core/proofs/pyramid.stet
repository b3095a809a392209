// Why a pyramid has the cubes of its towers, and why no shortcut passes over one.

part of pyramid

spec fn patch_place(node: Cell, size: Xyz) -> Int {
  opaque

  (node.z >> 3) + size.z.ceil_div(8) * tower_of(node, size)
}

spec fn tile_under(node: Cell) -> Cell { Cell { ..node, z: 0 } }

// Says whether the ids have a tower's for a node, and the parent has a bit for it unless it's
// empty.
spec fn has_id(ids: [RecordId], top: Grid, size: Xyz, from: Tower, node: Cell) -> Bool {
  ids.get(grid.index_of(node, size)) == from.id_at(node)
    and (from.id_at(node) == patch.empty or top.shows(node))
}

spec fn has_patch(patches: [Patch], size: Xyz, from: Tower, node: Cell) -> Bool {
  0 <= patch_place(node, size) < patches.size
    and 0 <= node.z >> 3 < from.patches.size
    and identical(patches[patch_place(node, size)], from.patches[node.z >> 3])
}

spec fn has_tile<T>(tiles: [T], size: Xyz, window: Region, from: [T], node: Cell) -> Bool {
  (at, own) = (grid.index_of(tile_under(node), Xyz { ..size, z: 1 }), tower.tile_in(window, node))
  0 <= at < tiles.size and 0 <= own < from.size and identical(tiles[at], from[own])
}

pub spec fn are_towers(towers: [Tower], size: Xyz) -> Bool {
  towers.size == tower.tower_count(size) and every i in 0..towers.size {
    towers[i].is_valid(size) and tower_of(towers[i].window.low.cell(), size) == i
  }
}

// Says whether a node has the record that its tower has for it.
pub spec fn Pyramid.takes_from(self, towers: [Tower], node: Cell) -> Bool {
  towers.get(tower_of(node, @size)) is some(from)
    and from.window.has(node)
    and @id_at(node) == from.id_at(node)
    and from.patches.get(node.z >> 3) is some(records)
    and @keeps_in(node, records)
}

proof fn window_has_its_nodes(window: Region, size: Xyz) {
  require tower.is_window(window, size)
  claim every node: Cell {
    window.has(node)
      == (node.is_in(size.cell()) and tower_of(node, size) == tower_of(window.low.cell(), size))
  }
}

proof fn node_has_a_tower(node: Cell, size: Xyz) {
  require node.is_in(size.cell())
  claim 0 <= tower_of(node, size) < tower.tower_count(size)
}

proof fn Pyramid.has_cubes_of(self, from: Tower, cube: Cell) {
  spec node = cube.ancestor(2)
  spec tile = tower.tile_in(from.window, node)

  require from.is_valid(@size), from.window.has(node), @id_at(node) == from.id_at(node)
  require from.patches.get(node.z >> 3) is some(records) and @keeps_in(node, records)

  claim 0 <= tile < tower.tiles_in(from.window), @blocks(cube) == from.stack_at(tile).blocks(cube)

  tower.node_is_in_tile(from.window, node)
  unfold from.stack_at(tile).blocks(cube)
}

proof fn Pyramid.words_lead_to(self, cube: Cell) {
  spec node = cube.ancestor(2)

  require @blocks(cube), 1 <= @upper.size <= 20
  require if @id_at(node) != patch.empty {
    every i in 0..@upper.size { @upper[i].shows(node.ancestor(i)) }
  }

  claim @leads_to(cube)

  prove @id_at(node) != patch.empty
  prove every level in 0..@level_count() {
    has(@word_at(level, cube.ancestor(level).parent()), cube.ancestor(level).place())
  } by {
    if level >= 2 {
      cube.ancestors_add_up(level - 2)
      prove @upper[level - 2].shows(node.ancestor(level - 2))
    }
  }
}

proof fn Pyramid.sky_is_clear(self, from: Tower, cube: Cell) {
  spec node = cube.ancestor(2)
  spec tile = tower.tile_in(from.window, node)

  require from.is_valid(@size), from.window.has(node), @sky.width == @size.x
  require has_tile(@sky.squares, @size, from.window, from.skies, node),
    from.stack_at(tile).blocks(cube)

  claim not @sky.hides(cube)

  unfold skyline.is_over(from.stack_at(tile), from.skies[tile])
}

pub proof fn Pyramid.is_grown_at(
  self,
  towers: [Tower],
  occupied: any Cubes,
  unsurveyed: any Cubes,
  margin: Xyz,
  cube: Cell,
) {
  spec node = cube.ancestor(2)
  spec (is_known, is_unknown) =
    (growth.is_near(occupied, cube, margin), growth.is_near(unsurveyed, cube, margin))

  require tower.are_built(towers, 0, occupied, unsurveyed, margin),
    @takes_from(towers, node),
    occupied.table().size == @size

  claim @is_valid_at(node),
    @blocks(cube) == (is_known or is_unknown),
    @is_unknown(cube) == (is_unknown and not is_known)

  spec number = tower_of(node, @size)
  spec from = towers[number]
  prove 0 <= tower.index_in(from.window, node) < from.ids.size
  unfold tower.is_grown_node(
    from.patches[node.z >> 3],
    from.id_at(node),
    node,
    occupied,
    unsurveyed,
    margin,
  )
}

spec fn has_ids_before(
  ids: [RecordId],
  old_ids: [RecordId],
  top: Grid,
  size: Xyz,
  from: Tower,
  y: Int,
  z: Int,
) -> Bool {
  every node: Cell {
    if from.window.has(node) and (node.z < z or node.z == z and node.y < y) {
      has_id(ids, top, size, from, node)
    } else if node.is_in(size.cell()) {
      grid.is_same_at(ids, old_ids, node, size)
    }
  }
}

spec fn has_tiles_before<T>(
  tiles: [T],
  old_tiles: [T],
  size: Xyz,
  window: Region,
  from: [T],
  y: Int,
) -> Bool {
  every node: Cell {
    if window.has(node) and node.y < y {
      has_tile(tiles, size, window, from, node)
    } else if node.is_in(size.cell()) {
      grid.is_same_at(tiles, old_tiles, tile_under(node), Xyz { ..size, z: 1 })
    }
  }
}

spec fn shows_row(parents: Grid, first: Xyz, row: [RecordId], count: Int) -> Bool {
  every node: Cell {
    i = node.x - first.x
    if node.y == first.y and node.z == first.z and 0 <= i < min(count, row.size) {
      row[i] == patch.empty or parents.shows(node)
    }
  }
}

proof fn four_are_moved(held: u64, x: Int, child: Cell) {
  require 0 <= x <= 12, child.x % 4 == 0

  spec place = child.place()
  claim every node: Cell {
    i = node.x - child.x
    if node.y == child.y and node.z == child.z and 0 <= i < 4 and has(held, x + i) {
      node.parent() == child.parent() and has(((held >> x) & 15) <<% place, node.place())
    }
  } by {
    one_is_moved(held, x, place, node.x - child.x)
  }
}

proof fn one_is_moved(held: u64, x: Int, place: Int, i: Int) {
  require 0 <= x <= 12, 0 <= place <= 60, 0 <= i < 4
  claim has(((held >> x) & 15) <<% place, place + i) == has(held, x + i) by bits
}

proof fn Pyramid.terrain_is_exact(self, towers: [Tower], shaft: Shaft) {
  spec node = Cell { x: shaft.x >> 4, y: shaft.y >> 4, z: 0 }
  spec number = tower_of(node, @size)

  require @has_shaft(shaft),
    0 <= number < min(towers.size, @reliefs.size),
    towers[number].is_valid(@size)
  require every other: Cell {
    if other.is_in(@size.cell()) { @takes_from(towers, other) }
  }

  require @sky.width == @size.x,
    @coarse_sky.width == @size.x.ceil_div(4),
    @patch_counts.x == @size.x.ceil_div(16)
  require has_tile(@sky.squares, @size, towers[number].window, towers[number].skies, node)
  require has_tile(@outlines, @size, towers[number].window, towers[number].outlines, node)
  require @reliefs[number] == towers[number].reliefs,
    terrain.is_merged(@coarse_outlines, @outlines, @size.x, node)

  claim @tells(shaft)

  spec from = towers[number]
  spec tile = tower.tile_in(from.window, node)
  spec (stack, sky, outline) = (from.stack_at(tile), from.skies[tile], from.outlines[tile])
  prove every z in shaft.lowest..=shaft.highest {
    @blocks(Cell { x: shaft.x, y: shaft.y, z }) == stack.blocks(Cell { x: shaft.x, y: shaft.y, z })
  } by {
    spec cube = Cell { x: shaft.x, y: shaft.y, z }
    prove @takes_from(towers, cube.ancestor(2))
    @has_cubes_of(from, cube)
  }

  unfold grid.index_of(node, Xyz { ..@size, z: 1 })
  outline.is_exact(
    from.reliefs[outline.relief],
    stack,
    sky & 0xffff,
    sky >> 16,
    shaft,
    @is_clear(shaft),
  )
}

pub spec fn Pyramid.is_valid_at(self, node: Cell) -> Bool {
  @patches.get(@patch_index(node)) is some(records) and records.is_valid(@id_at(node))
}

pub spec fn Pyramid.has_valid_records(self) -> Bool {
  opaque

  every node: Cell {
    if node.is_in(@size.cell()) { @is_valid_at(node) }
  }
}

pub proof fn Pyramid.empty_node_is_clear(self, cube: Cell) {
  require @id_at(cube.ancestor(2)) == patch.empty
  claim not @blocks(cube)
}

// Says whether each list is as long as the size calls for.
pub spec fn Pyramid.has_shape(self) -> Bool {
  opaque

  grid.is_small(@size)
    and @ids.size == @size.x * @size.y * @size.z
    and @patch_counts == tower.patch_counts(@size)
    and @sky.has_shape(@size.cell())
    and @coarse_sky.has_shape(@size.cell())
    and 1 <= @upper.size <= 17
    and grid.are_levels(@upper, grid.size_for(@size))
    and @upper[@upper.size - 1].size.cell() == Cell { x: 1, y: 1, z: 1 }
}

pub spec fn Pyramid.is_whole(self) -> Bool { @has_shape() and @has_valid_records() }

pub spec fn Pyramid.has_node(self, node: Cell) -> Bool { @is_whole() and node.is_in(@size.cell()) }

pub spec fn Pyramid.last_cube(self) -> Cell {
  Cell { x: 16 * @size.x - 1, y: 16 * @size.y - 1, z: 16 * @size.z - 1 }
}

pub spec fn Pyramid.has_word(self, level: Int, at: Cell) -> Bool {
  last = @last_cube().ancestor(level + 1)
  @is_whole()
    and 0 <= level < @level_count()
    and 0 <= at.x <= last.x
    and 0 <= at.y <= last.y
    and 0 <= at.z <= last.z
}

pub proof fn Pyramid.node_is_stored(self, node: Cell) {
  require @has_node(node)

  spec (row, tower) = (node.y + @size.y * node.z, (node.x >> 4) + @patch_counts.x * (node.y >> 4))
  claim 0 <= @size.y * node.z <= row <= @size.x * row <= node.x + @size.x * row < @ids.size
  claim 0 <= @patch_counts.x * (node.y >> 4) <= tower <= @patch_counts.z * tower, @is_valid_at(node)
  claim 0 <= @sky.width * node.y <= node.x + @sky.width * node.y < @sky.squares.size
}

proof fn Pyramid.level_has_size(self, level: Int) {
  require @has_shape(), 2 <= level < @level_count()

  spec (words, last) = (@upper[level - 2], @last_cube().ancestor(level + 1))
  claim words.is_whole(), words.size.cell() == Cell { x: last.x + 1, y: last.y + 1, z: last.z + 1 }

  spec size = grid.size_for(@size)
  spec corner = Cell { x: size.x - 1, y: size.y - 1, z: size.z - 1 }
  prove corner == @last_cube().ancestor(3)
  prove @last_cube().ancestor(3).ancestor(level - 2) == last
}

proof fn Pyramid.word_is_stored(self, level: Int, at: Cell) {
  require @has_word(level, at), level >= 2

  spec words = @upper[level - 2]
  spec row = at.y + words.size.y * at.z
  claim 0
    <= words.size.y * at.z
    <= row
    <= words.size.x * row
    <= at.x + words.size.x * row
    < words.bricks.size

  @level_has_size(level)
}

pub proof fn Pyramid.skies_have_shape(self) {
  require @has_shape()
  claim grid.is_small(@size), @sky.has_shape(@size.cell()), @sky.squares.size / @size.x == @size.y
  claim @coarse_sky.has_shape(@size.cell()),
    @coarse_sky.count / @coarse_sky.width == @size.y.ceil_div(4)
}

proof fn Pyramid.tile_is_stored(self, x: Int, y: Int) {
  require @has_node(Cell { x, y, z: 0 }), @has_terrain()
  claim @outline_of(x, y) is not none,
    @coarse_outline_of(x >> 2, y >> 2) is not none,
    @relief_of(x, y) is not none
  claim @patch_counts.x >= 0

  prove @tells(Shaft { x: 16 * x, y: 16 * y, lowest: 0, highest: 0 })
}
