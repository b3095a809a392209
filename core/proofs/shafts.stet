// Why a tile's clear columns are just those that have no blocked cube in the layers.

part of shafts

// The layers of one tile that a search asks about.
spec data Stretch { x: Int, y: Int, lowest: Int, highest: Int }

spec fn Stretch.is_in(self, blocked: Pyramid) -> Bool {
  blocked.is_whole()
    and 0 <= @x < blocked.size.x
    and 0 <= @y < blocked.size.y
    and 0 <= @lowest <= @highest < 16 * blocked.size.z
}

spec fn Stretch.is_clear(self, blocked: Pyramid, column: Column) -> Bool {
  blocked.is_clear(Shaft { x: column.x, y: column.y, lowest: @lowest, highest: @highest })
}

spec fn Stretch.has_blocked(self, blocked: Pyramid, cube: Cell) -> Bool {
  opaque

  cube.x >> 4 == @x and cube.y >> 4 == @y and @lowest <= cube.z <= @highest and blocked.blocks(cube)
}

spec fn Stretch.is_exact(self, blocked: Pyramid, columns: Columns) -> Bool {
  every column: Column {
    if column.is_in(@x, @y) {
      has_column(columns, column.x, column.y) == @is_clear(blocked, column)
    }
  }
}

spec fn Stretch.has_filled(self, blocked: Pyramid, stacks: u64) -> Bool {
  every column: Column {
    if column.is_in(@x, @y) and has(stacks, column.stack()) { not @is_clear(blocked, column) }
  }
}

spec fn Stretch.has_held(self, blocked: Pyramid, k: Int, cubes: Brick) -> Bool {
  opaque

  every column: Column {
    if column.is_in(@x, @y) and column.stack() == k and column.is_hit(cubes) {
      not @is_clear(blocked, column)
    }
  }
}

// Says whether each blocked cube from a node up has been noted, unless its brick is still to come.
spec fn Stretch.is_noted(
  self,
  blocked: Pyramid,
  held: Storey,
  stacks: u64,
  z: Int,
  rest: Brick,
) -> Bool {
  every cube: Cell {
    if @has_blocked(blocked, cube) and cube.z >> 4 >= z {
      bit = cube.parent().place()
      has(stacks, bit % 16)
        or has(held[bit % 16], cube.place())
        or cube.z >> 4 == z and has(rest, bit)
    }
  }
}

spec fn Stretch.node_at(self, z: Int) -> Cell { Cell { x: @x, y: @y, z } }

proof fn Stretch.starts_blank(self, blocked: Pyramid) {
  claim every k in 0..16 { @has_held(blocked, k, 0) }
  claim every cube: Cell {
    if @has_blocked(blocked, cube) { @lowest <= cube.z <= @highest }
  }
}

proof fn Stretch.empty_node_is_clear(self, blocked: Pyramid, z: Int) {
  require blocked.id_at(@node_at(z)) == patch.empty
  claim every cube: Cell {
    if cube.z >> 4 == z { not @has_blocked(blocked, cube) }
  } by {
    if cube.ancestor(2) == @node_at(z) { blocked.empty_node_is_clear(cube) }
  }
}

proof fn Stretch.node_has_cubes(self, blocked: Pyramid, records: Patch, z: Int) {
  require blocked.keeps_in(@node_at(z), records)

  spec id = blocked.id_at(@node_at(z))
  claim every cube: Cell {
    if cube.z >> 4 == z and @has_blocked(blocked, cube) {
      @lowest <= cube.z <= @highest
        and has(records.held(id), cube.parent().place())
        and records.blocks(id, cube)
    }
  }
}

proof fn Stretch.cube_blocks_column(
  self,
  blocked: Pyramid,
  records: Patch,
  column: Column,
  layer: Int,
) {
  spec node = @node_at(layer >> 4)
  spec cubes = records.cubes(blocked.id_at(node), column.stack() + 16 * (layer.floor_mod(16) / 4))

  require blocked.keeps_in(node, records), column.is_in(@x, @y)

  claim if @lowest <= layer <= @highest and has(cubes, column.square() + 16 * layer.floor_mod(4)) {
    not @is_clear(blocked, column)
  }

  spec cube = Cell { x: column.x, y: column.y, z: layer }
  blocked.words_are_in_patch(node, records)
  prove cube.parent().parent() == node, cube.place() == column.square() + 16 * layer.floor_mod(4)
  prove cube.parent().place() == column.stack() + 16 * (layer.floor_mod(16) / 4)
}

proof fn Stretch.full_bricks_fill(self, blocked: Pyramid, records: Patch, z: Int, full: Brick) {
  spec id = blocked.id_at(@node_at(z))

  require blocked.keeps_in(@node_at(z), records), records.is_valid(id), @lowest <= @highest
  require every bit in 0..64 {
    if has(full, bit) {
      has(records.full(id), bit) and @lowest >> 2 <= 4 * z + bit / 16 <= @highest >> 2
    }
  }

  claim every column: Column {
    every slice in 0..4 {
      if column.is_in(@x, @y) and has(full, column.stack() + 16 * slice) {
        not @is_clear(blocked, column)
      }
    }
  } by {
    records.word_has_bricks(id)
    @cube_blocks_column(blocked, records, column, max(16 * z + 4 * slice, @lowest))
  }
}

proof fn Stretch.brick_is_held(
  self,
  blocked: Pyramid,
  records: Patch,
  z: Int,
  bit: Int,
  before: Brick,
  layers: Brick,
) {
  spec cubes = records.cubes(blocked.id_at(@node_at(z)), bit)
  spec bottom = 16 * z + 4 * (bit / 16)

  require blocked.keeps_in(@node_at(z), records),
    0 <= bit < 64,
    @has_held(blocked, bit % 16, before)
  require every place in 0..64 {
    has(layers, place) == (@lowest <= bottom + place / 16 <= @highest)
  }

  spec after = before | (cubes & layers)
  claim @has_held(blocked, bit % 16, after)
  claim every place in 0..64 {
    has(after, place) == (has(before, place) or has(cubes, place) and has(layers, place))
  }

  prove every column: Column {
    if column.is_in(@x, @y) and column.stack() == bit % 16 and column.is_hit(after) {
      not @is_clear(blocked, column)
    }
  } by {
    @cube_blocks_column(blocked, records, column, bottom)
    @cube_blocks_column(blocked, records, column, bottom + 1)
    @cube_blocks_column(blocked, records, column, bottom + 2)
    @cube_blocks_column(blocked, records, column, bottom + 3)
  }
}

proof fn Stretch.notes_are_exact(
  self,
  blocked: Pyramid,
  held: Storey,
  stacks: u64,
  column: Column,
) {
  require column.is_in(@x, @y), @is_noted(blocked, held, stacks, @lowest >> 4, 0)
  require @has_filled(blocked, stacks), @has_held(blocked, column.stack(), held[column.stack()])
  claim @is_clear(blocked, column)
    == not (has(stacks, column.stack()) or column.is_hit(held[column.stack()]))

  prove every z in @lowest..=@highest {
    if blocked.blocks(Cell { x: column.x, y: column.y, z }) {
      has(stacks, column.stack()) or column.is_hit(held[column.stack()])
    }
  }
}

spec fn is_unshadowed(clear: Brick, held: Brick, is_filled: Bool) -> Bool {
  opaque

  every column: Column {
    has(clear, column.square()) == not (is_filled or column.is_hit(held))
  }
}

proof fn layers_are_shaft(blocked: Pyramid, layout: Frame, a: Int, b: Int, column: Column) {
  require can_search(blocked, layout)

  spec shaft = Shaft {
    x: column.x,
    y: column.y,
    lowest: layout.first_touched(a, b),
    highest: layout.last_touched(a, b, layout.extent.z),
  }

  spec is_open = is_clear_between(blocked, layout, a, b, column)
  claim is_open == (blocked.has_shaft(shaft) and blocked.is_clear(shaft))
  claim if is_open { layout.is_in_map(Cell { x: column.x, y: column.y, z: 1 }) }

  spec (first, last) = (min(a, b).ceil_div(layout.side), max(a, b).floor_div(layout.side) + 1)
  prove every z: Int { layout.layer_touches(z, a, b) == (first <= z <= last) } by {
    touched_layers_are_a_range(z, min(a, b), max(a, b), layout.side)
  }

  prove layout.layer_touches(first, a, b), layout.layer_touches(last, a, b)
  prove if blocked.has_shaft(shaft) and blocked.is_clear(shaft) {
    layout.is_in_map(Cell { x: column.x, y: column.y, z: shaft.lowest })
      and layout.is_in_map(Cell { x: column.x, y: column.y, z: shaft.highest })
  }
}

proof fn touched_layers_are_a_range(z: Int, low: Int, high: Int, side: Int) {
  require side > 0
  claim ((z - 1) * side <= high) == (z <= high.floor_div(side) + 1),
    (low <= z * side) == (low.ceil_div(side) <= z)
}

// Says whether the nodes hold the map and its shell, and whatever else they hold is blocked.
pub spec fn can_search(blocked: Pyramid, layout: Frame) -> Bool {
  opaque

  size = blocked.size.cell()
  blocked.size == layout.node_counts()
    and blocked.has_terrain()
    and blocked.is_whole()
    and every cube: Cell {
      if cube.ancestor(2).is_in(size) and not layout.is_in_map(cube) { blocked.blocks(cube) }
    }
}
