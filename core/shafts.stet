// The columns of a grown map that are clear between two heights, as sites for a landing.

part proofs/shafts

import ./brick { Brick, has }
import ./columns { Column, Columns, has_column }
import ./frame { Coordinate, Frame }
import ./landing { Sites }
import ./patch { Patch, Storey }
import ./pyramid { Pyramid }
import ./terrain { Shaft, most_relief }
import ./xyz { Cell, Xyz }

pub type Shafts { blocked: read Pyramid, lowest: Int, highest: Int }

pub spec fn is_clear_between(
  blocked: Pyramid,
  layout: Frame,
  a: Int,
  b: Int,
  column: Column,
) -> Bool {
  opaque

  every z: Int {
    cube = Cell { x: column.x, y: column.y, z }
    if layout.layer_touches(z, a, b) { layout.is_in_map(cube) and not blocked.blocks(cube) }
  }
}

// Returns none if all that's between the heights is above or below the map.
pub inline fn between(blocked: Pyramid, layout: Frame, a: Coordinate, b: Coordinate) -> Shafts? {
  proved require can_search(blocked, layout)
  claim if result is some(sites) { landing.can_search(sites, layout) }
  claim every column: Column {
    is_clear_between(blocked, layout, a, b, column) == (result is some(sites) and sites.has(column))
  }

  prove every column: Column {
    layout.is_in_map(Cell { x: column.x, y: column.y, z: 1 })
      or not is_clear_between(blocked, layout, a, b, column)
  } by {
    layers_are_shaft(blocked, layout, a, b, column)
  }

  (lowest, highest) = layout.layers_touched(a, b)
  sites = Shafts { blocked, lowest, highest }
  prove every column: Column {
    is_clear_between(blocked, layout, a, b, column) == sites.has(column)
  }

  if lowest > highest { none } else { sites }
}

// Each tile is settled by itself, so there's nothing to remember.
pub data NoMemo {}

pub Shafts is Sites {
  Memo = NoMemo

  spec fn has(self, column: Column) -> Bool {
    shaft = Shaft { x: column.x, y: column.y, lowest: @lowest, highest: @highest }
    @blocked.has_shaft(shaft) and @blocked.is_clear(shaft)
  }

  spec fn is_valid(self) -> Bool {
    0 <= @lowest <= @highest < 16 * @blocked.size.z
      and @blocked.has_terrain()
      and @blocked.is_whole()
  }

  spec fn size(self) -> Xyz { @blocked.size }

  spec fn agrees_with(self, _memo: NoMemo) -> Bool { true }

  inline fn new_memo(self) -> NoMemo { NoMemo {} }

  inline fn node_counts(self) -> Xyz { @blocked.size }

  inline fn columns_in(self, x: Int, y: Int, edit _memo: NoMemo) -> Columns {
    clear_columns(@blocked, x, y, @lowest, @highest)
  }

  inline fn rules_out_tile(self, x: Int, y: Int) -> Bool {
    @blocked.outline_at(x, y).blocks_all(@lowest, @highest)
  }

  inline fn rules_out_block(self, x: Int, y: Int) -> Bool {
    @blocked.coarse_outline_at(x, y).blocks_all(@lowest, @highest)
  }

  inline fn prefetch(self, x: Int, y: Int) { @blocked.prefetch_relief(x, y) }
}

// Returns the columns of a tile that are clear in these layers of cubes.
inline fn clear_columns(blocked: Pyramid, x: Int, y: Int, lowest: Int, highest: Int) -> Columns {
  spec stretch = Stretch { x, y, lowest, highest }
  proved require stretch.is_in(blocked), blocked.has_terrain()
  claim stretch.is_exact(blocked, result)
  claim never panics

  proof blocked.node_is_stored(stretch.node_at(0))

  prove every bit in 0..64 { has(u64.max_value(), bit) } by bits
  outline = blocked.outline_at(x, y)
  sky = blocked.sky.at(x, y)
  if sky.holds(lowest, highest) { return [u64.max_value(); 4] }

  rise = lowest - Int(outline.base)
  if 0 <= rise < most_relief and outline.eaves <= highest < sky.ceiling {
    return terrain.up_to(blocked.relief_at(x, y), rise)
  }

  clear_in_bricks(blocked, x, y, lowest, highest)
}

// Does the same for any layers. It only reads the bricks that their parents say hold something.
simd fn clear_in_bricks(blocked: Pyramid, x: Int, y: Int, lowest: Int, highest: Int) -> Columns {
  spec stretch = Stretch { x, y, lowest, highest }
  proved require stretch.is_in(blocked)
  claim stretch.is_exact(blocked, result)
  claim never panics

  var held: Storey = [0; 16], filled_stacks: u64 = 0
  proof stretch.starts_blank(blocked)
  for z in (lowest >> 4)..=(highest >> 4) { blocked.prefetch(Xyz { x, y, z }) }
  for z in reverse (lowest >> 4)..=(highest >> 4) {
    // Whatever has been noted is blocked, and whatever is blocked above has been noted.
    invariant stretch.has_filled(blocked, filled_stacks)
    invariant stretch.is_noted(blocked, held, filled_stacks, z + 1, 0),
      every k in 0..16 { stretch.has_held(blocked, k, held[k]) }

    node = Xyz { x, y, z }
    id = blocked.id_of(node)
    proof if id == patch.empty { stretch.empty_node_is_clear(blocked, z) }
    if id == patch.empty { continue }

    records = blocked.patch_of(node)
    in_range = brick.between(:z, (lowest >> 2) - 4 * z, (highest >> 2) - 4 * z)
    full = records.full_bricks(id) & in_range
    proof stretch.full_bricks_fill(blocked, records, z, full)

    filled_stacks |= brick.shadow(full)
    if filled_stacks == brick.bottom_layer { return [0; 4] }

    var bricks = records.held_bricks(id) & in_range & ~brick.extruded(filled_stacks, :z)
    proof stretch.node_has_cubes(blocked, records, z)

    while bricks != 0 {
      invariant stretch.is_noted(blocked, held, filled_stacks, z, bricks),
        every k in 0..16 { stretch.has_held(blocked, k, held[k]) }
      decreases bricks

      proof brick.bits_after_lowest(bricks)
      bit = bricks.trailing_zeros()
      bricks &= bricks - 1
      bottom = 16 * z + 4 * (bit >> 4)
      layers = brick.between(:z, lowest - bottom, highest - bottom)
      proof stretch.brick_is_held(blocked, records, z, bit, held[bit & 15], layers)
      held[bit & 15] |= records.brick(id, bit) & layers
    }
  }

  columns = unshadowed(held, filled_stacks)
  prove every column: Column {
    if column.is_in(x, y) {
      has_column(columns, column.x, column.y) == stretch.is_clear(blocked, column)
    }
  } by {
    stretch.notes_are_exact(blocked, held, filled_stacks, column)
  }

  columns
}

// Returns the columns that have none of these cubes, and aren't in a filled stack of bricks.
inline fn unshadowed(held: Storey, filled_stacks: u64) -> Columns {
  claim every column: Column {
    has_column(result, column.x, column.y)
      == not (has(filled_stacks, column.stack()) or column.is_hit(held[column.stack()]))
  }

  var clear: Storey = [0; 16]
  for k in 0..16 {
    invariant every i in 0..k { is_unshadowed(clear[i], held[i], has(filled_stacks, i)) }

    clear[k] = if (filled_stacks >> k) & 1 == 1 { 0 } else { ~brick.shadow(held[k]) }
  }

  terrain.columns_in(clear, 0)
}
