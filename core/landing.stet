// Finds the nearest column of cubes that's clear between two heights.
//
// A tile answers for its 256 columns at once. Tiles are tried in square rings around the drone,
// until a whole ring is further away than the best column so far.

part proofs/columns

import masks
import ./brick { Brick, has }
import ./frame { Coordinate, Frame, Point, max_coordinate }
import ./grid
import ./patch { Patch, Storey }
import ./pyramid { Pyramid }
import ./terrain { Columns, Shaft, most_relief }
import ./xyz { Cell, Xyz }

// No two points are this far apart over the ground, and its square fits in an Int.
const past_every_point = 3 * max_coordinate

// A column, by where its middle is from the drone. It ranks by its squared distance, and then by y
// and x.
data Spot { distance: Int, y: Int, x: Int }

inline fn Spot.beats(self, other: Spot) -> Bool {
  if @distance != other.distance { return @distance < other.distance }
  (@y, @x) < (other.y, other.x)
}

// `corner` is the middle of the grid's first column, measured from the drone.
data Search { from: Point, down_to: Coordinate, lowest: Int, highest: Int, side: Int, corner: Xyz }

// A tile that may have a clear column, and the least squared distance that one could be at.
data Tile { x: Int, y: Int, distance: Int }

// Reading a tile's relief usually misses the cache, so several are asked for before one is read.
data Queue { tiles: [Tile; 8] = [Tile { x: 0, y: 0, distance: 0 }; 8], count: Int = 0 }

// Returns the point at the height `down_to` in the middle of the best column.
pub simd fn nearest(
  blocked: Pyramid,
  layout: Frame,
  from: Point,
  down_to: Coordinate,
  reach: Int,
  accept: fn(Point) -> Bool,
) -> Point? {
  (lowest, highest) = layout.layers_touched(from.z, down_to)
  if lowest > highest { return none }  // The whole descent is above or below the map.

  side = layout.side
  corner = Xyz { x: side / 2 - side - from.x, y: side / 2 - side - from.y, z: 0 }
  search = Search { from, down_to, lowest, highest, side, corner }

  // The rings start from the map's nearest point, which is the drone's own if it's over the map.
  center = layout.nearest_in_map(from)
  position = layout.cube_in_grid(center)
  home = position.ancestor(2)
  size = blocked.size
  to_map = square(from.x - center.x) + square(from.y - center.y)

  var best = Spot {
    distance: square(min(reach, past_every_point)),
    y: Int.max_value(),
    x: Int.max_value(),
  }

  var queue = Queue {}
  for ring in 0..=min(near_rings, last_ring(home, size)) {
    if ring > 0
        and to_map + square((16 * (ring - 1) + to_edge(position, 16)) * side) > best.distance {
      return search.landing_at(best)
    }

    each_in_ring(
      home,
      ring,
      size,
      (x, y) => search.offer(blocked, x, y, edit queue, edit best, accept),
    )
    search.try_tiles(blocked, edit queue, edit best, accept)
  }

  // Further out the rings are of blocks of four by four tiles, which are often blocked as a whole.
  home_block = home.ancestor(1)
  blocks = grid.size_for(size)
  for ring in 0..=last_ring(home_block, blocks) {
    if ring > 0
        and to_map + square((64 * (ring - 1) + to_edge(position, 64)) * side) > best.distance {
      break
    }

    each_in_ring(home_block, ring, blocks, (block_x, block_y) => {
      if blocked.coarse_ground_at(block_x, block_y).blocks_all(lowest, highest) { return }
      if search.distance_to(block_x, block_y, 64) > best.distance { return }
      for y in 4 * block_y..min(4 * block_y + 4, size.y) {
        for x in 4 * block_x..min(4 * block_x + 4, size.x) {
          if max((x - home.x).abs(), (y - home.y).abs()) > near_rings {
            search.offer(blocked, x, y, edit queue, edit best, accept)
          }
        }
      }
    })

    search.try_tiles(blocked, edit queue, edit best, accept)
  }

  search.landing_at(best)
}

// Most searches end within this many rings of tiles.
const near_rings = 2

inline fn square(n: Int) -> Int { n * n }

inline fn last_ring(home: Xyz, size: Xyz) -> Int {
  max(max(home.x, size.x - 1 - home.x), max(home.y, size.y - 1 - home.y))
}

// Returns how many whole cubes there are between a cube and the nearest side of its square.
inline fn to_edge(cube: Xyz, width: Int) -> Int {
  last = width - 1
  min(min(cube.x & last, ~cube.x & last), min(cube.y & last, ~cube.y & last))
}

// Returns the least squared distance to the middle of a column, in a square that's some cubes wide.
inline fn Search.distance_to(self, x: Int, y: Int, width: Int) -> Int {
  first_x = @corner.x + width * x * @side
  first_y = @corner.y + width * y * @side
  across = (width - 1) * @side
  square(max(max(first_x, -first_x - across), 0)) + square(max(max(first_y, -first_y - across), 0))
}

inline fn Search.point_of(self, spot: Spot) -> Point {
  Point { x: @from.x + spot.x, y: @from.y + spot.y, z: @down_to }
}

inline fn Search.landing_at(self, best: Spot) -> Point? {
  if best.x == Int.max_value() { none } else { @point_of(best) }
}

// Adds a tile to the queue, if it may have a better column.
inline fn Search.offer(
  self,
  blocked: Pyramid,
  x: Int,
  y: Int,
  edit queue: Queue,
  edit best: Spot,
  accept: fn(Point) -> Bool,
) {
  distance = @distance_to(x, y, 16)
  if distance > best.distance or blocked.ground_at(x, y).blocks_all(@lowest, @highest) { return }

  blocked.prefetch_relief(x, y)
  queue.tiles[queue.count] = Tile { x, y, distance }
  queue.count += 1
  if queue.count == queue.tiles.size { @try_tiles(blocked, edit queue, edit best, accept) }
}

// Visits the grid's squares that are `ring` from home along x or y, and no further along the other.
inline fn each_in_ring(home: Xyz, ring: Int, size: Xyz, visit: fn(Int, Int)) {
  for y in [home.y - ring, home.y + ring][..if ring == 0 { 1 } else { 2 }] {
    if not 0 <= y < size.y { continue }
    for x in max(home.x - ring, 0)..min(home.x + ring + 1, size.x) { visit(x, y) }
  }

  for x in [home.x - ring, home.x + ring] {
    if not 0 <= x < size.x { continue }
    for y in max(home.y - ring + 1, 0)..min(home.y + ring, size.y) { visit(x, y) }
  }
}

// Empties the queue from the nearest tile on, and updates the best column.
simd fn Search.try_tiles(
  self,
  blocked: Pyramid,
  edit queue: Queue,
  edit best: Spot,
  accept: fn(Point) -> Bool,
) {
  edit tiles = queue.tiles[..replace(edit queue.count, 0)]
  for left in reverse 0..tiles.size {
    var next = left
    for i in 0..left {
      next = if tiles[i].distance < tiles[next].distance { i } else { next }
    }

    tile = tiles[next]
    tiles[next] = tiles[left]
    if tile.distance > best.distance { break }

    var columns = clear_columns(blocked, tile.x, tile.y, @lowest, @highest)
    first_x = @corner.x + 16 * tile.x * @side
    first_y = @corner.y + 16 * tile.y * @side
    (place, spot) = nearest_of(columns, first_x, first_y, @side) else continue
    if not spot.beats(best) { continue }
    if accept(@point_of(spot)) {
      best = spot
      continue
    }

    columns[place >> 6] ^= u64(1) << (place & 63)
    best = @try_columns(columns, first_x, first_y, best, accept)
  }
}

// Returns the best column so far, after offering each of these that could beat it.
simd fn Search.try_columns(
  self,
  columns: Columns,
  first_x: Int,
  first_y: Int,
  so_far: Spot,
  accept: fn(Point) -> Bool,
) -> Spot {
  // Columns past the largest coordinate are outside the map, so they're never offered.
  var xs: [Coordinate; 16] = [0; 16], ys: [Coordinate; 16] = [0; 16]
  for k in 0..16 {
    xs[k] = min(@from.x + first_x + k * @side, max_coordinate)
    ys[k] = min(@from.y + first_y + k * @side, max_coordinate)
  }

  var best = so_far
  for word in 0..4 {
    rows = ys[4 * word..4 * word + 4]
    var rest = columns[word]
    while rest != 0 {
      rest &= @within(best.distance, xs, rows)
      bit = first_accepted(edit rest, xs, rows, @down_to, accept) else break
      x = xs[bit & 15] - @from.x
      y = rows[bit >> 4] - @from.y
      spot = Spot { distance: square(x) + square(y), y, x }
      if spot.beats(best) { best = spot }
    }
  }

  best
}

// Returns the columns of four rows that are within a squared distance.
inline fn Search.within(self, distance: Int, xs: [Coordinate; 16], ys: [Coordinate]) -> u64 {
  require ys.size == 4

  furthest_x = max(@from.x - xs[0], xs[15] - @from.x)
  furthest_y = max(@from.y - ys[0], ys[3] - @from.y)
  if square(furthest_x) + square(furthest_y) <= distance { return u64.max_value() }

  var columns: u64 = 0
  for row in 0..4 {
    room = distance - square(ys[row] - @from.y)
    columns |= u64(masks.bitmask_x16(k => square(xs[k] - @from.x) <= room)) << (16 * row)
  }

  columns
}

// Takes columns out of a word until one is accepted, and returns its bit. Nothing that could branch
// or panic comes before the call, so the compiler can move whatever the calls have in common out of
// the loop.
inline fn first_accepted(
  edit columns: u64,
  xs: [Coordinate; 16],
  ys: [Coordinate],
  z: Coordinate,
  accept: fn(Point) -> Bool,
) -> Int? {
  require ys.size == 4

  while columns != 0 {
    bit = columns.trailing_zeros()
    columns &= columns - 1
    if accept(Point { x: xs[bit & 15], y: ys[(bit >> 4) & 3], z }) { return bit }
  }

  none
}

// Returns the best of a tile's columns, with its place in the set.
inline fn nearest_of(columns: Columns, first_x: Int, first_y: Int, side: Int) -> (Int, Spot)? {
  if columns[0] | columns[1] | columns[2] | columns[3] == 0 { return none }

  // In each row, the best is the last one before the drone or the first one after.
  var before: u64 = 0
  for x in 0..16 { before |= u64(Int(first_x + x * side <= 0)) << x }

  var least = Int.max_value(), place = 0
  for y in 0..16 {
    row = (columns[y >> 2] >> (16 * (y & 3))) & 0xffff
    if row == 0 { continue }
    left = (row & before).bit_width() - 1
    right = (row & ~before).trailing_zeros()
    is_left = (left >= 0) & ((right == 64) | (2 * first_x + (left + right) * side >= 0))
    x = if is_left { left } else { right }
    distance = square(first_x + x * side) + square(first_y + y * side)
    place = if distance < least { x + 16 * y } else { place }
    least = min(least, distance)
  }

  (
    place,
    Spot { distance: least, y: first_y + (place >> 4) * side, x: first_x + (place & 15) * side },
  )
}

// Returns the columns of a tile that are clear in these layers of cubes.
inline fn clear_columns(blocked: Pyramid, x: Int, y: Int, lowest: Int, highest: Int) -> Columns {
  spec stretch = Stretch { x, y, lowest, highest }
  claim if stretch.is_in(blocked) and blocked.has_terrain() and blocked.has_valid_records() {
    stretch.is_exact(blocked, result)
  }

  proof if stretch.is_in(blocked) and blocked.has_terrain() { stretch.is_told(blocked) }
  prove every bit in 0..64 { has(u64.max_value(), bit) } by bits
  ground = blocked.ground_at(x, y)
  sky = blocked.sky.at(x, y)
  if sky.holds(lowest, highest) { return [u64.max_value(); 4] }

  rise = lowest - Int(ground.base)
  if 0 <= rise < most_relief and ground.eaves <= highest < sky.ceiling {
    return terrain.up_to(blocked.relief_at(x, y), rise)
  }

  clear_in_bricks(blocked, x, y, lowest, highest)
}

// Does the same for any layers. It only reads the bricks that their parents say hold something.
simd fn clear_in_bricks(blocked: Pyramid, x: Int, y: Int, lowest: Int, highest: Int) -> Columns {
  spec stretch = Stretch { x, y, lowest, highest }
  spec is_valid = stretch.is_in(blocked) and blocked.has_valid_records()
  claim if is_valid { stretch.is_exact(blocked, result) }

  var held: Storey = [0; 16], filled_stacks: u64 = 0
  proof stretch.starts_blank(blocked)
  for z in (lowest >> 4)..=(highest >> 4) { blocked.prefetch(Xyz { x, y, z }) }
  for z in reverse (lowest >> 4)..=(highest >> 4) {
    invariant if is_valid { stretch.has_filled(blocked, filled_stacks) }
    invariant stretch.is_noted(blocked, held, filled_stacks, z + 1, 0),
      every k in 0..16 { stretch.has_held(blocked, k, held[k]) }

    node = Xyz { x, y, z }
    id = blocked.id_of(node)
    proof if id == patch.empty { stretch.empty_node_is_clear(blocked, z) }
    if id == patch.empty { continue }

    records = blocked.patch_of(node)
    in_range = brick.between(:z, (lowest >> 2) - 4 * z, (highest >> 2) - 4 * z)
    full = records.full_bricks(id) & in_range
    proof {
      brick.bits_of_both(records.full(id), in_range)
      brick.bits_of_either(filled_stacks, brick.shadow(full))
      if is_valid {
        blocked.record_is_valid(node.cell(), records)
        stretch.full_bricks_fill(blocked, records, z, full)
      }
    }

    filled_stacks |= brick.shadow(full)
    prove if is_valid { stretch.has_filled(blocked, filled_stacks) }
    prove every bit in 0..16 { has(brick.bottom_layer, bit) } by bits
    if filled_stacks == brick.bottom_layer { return [0; 4] }

    var bricks = records.held_bricks(id) & in_range & ~brick.extruded(filled_stacks, :z)
    proof {
      stretch.node_has_cubes(blocked, records, z)
      brick.bits_of_both(records.held(id), in_range)
      brick.bits_of_either(records.held(id) & in_range, brick.extruded(filled_stacks, :z))
    }

    while bricks != 0 {
      invariant stretch.is_noted(blocked, held, filled_stacks, z, bricks),
        every k in 0..16 { stretch.has_held(blocked, k, held[k]) }
      decreases bricks

      proof brick.bits_after_lowest(bricks)
      bit = bricks.trailing_zeros()
      bricks &= bricks - 1
      bottom = 16 * z + 4 * (bit >> 4)
      layers = brick.between(:z, lowest - bottom, highest - bottom)
      proof stretch.brick_is_held(blocked, records, z, bit, held[bit & 15], layers)
      held[bit & 15] |= records.brick(id, bit) & layers
    }
  }

  columns = unshadowed(held, filled_stacks)
  prove every column: Column {
    if is_valid and column.is_in(x, y) {
      terrain.has_column(columns, column.x, column.y) == stretch.is_clear(blocked, column)
    }
  } by {
    stretch.notes_are_exact(blocked, held, filled_stacks, column)
  }

  columns
}

// Returns the columns that have none of these cubes, and aren't in a filled stack of bricks.
inline fn unshadowed(held: Storey, filled_stacks: u64) -> Columns {
  claim every column: Column {
    terrain.has_column(result, column.x, column.y)
      == not (has(filled_stacks, column.stack()) or column.is_hit(held[column.stack()]))
  }

  var clear: Storey = [0; 16]
  for k in 0..16 {
    invariant every i in 0..k { is_unshadowed(clear[i], held[i], has(filled_stacks, i)) }

    clear[k] = if (filled_stacks >> k) & 1 == 1 { 0 } else { ~brick.shadow(held[k]) }
    prove is_unshadowed(clear[k], held[k], has(filled_stacks, k)) by {
      prove every bit in 0..64 {
        has(~brick.shadow(held[k]), bit) != has(brick.shadow(held[k]), bit)
      } by bits

      unfold is_unshadowed(clear[k], held[k], has(filled_stacks, k))
    }
  }

  columns = terrain.columns_in(clear, 0)
  prove every column: Column {
    terrain.has_column(columns, column.x, column.y)
      == not (has(filled_stacks, column.stack()) or column.is_hit(held[column.stack()]))
  } by {
    spec k = column.stack()
    unfold is_unshadowed(clear[k], held[k], has(filled_stacks, k))
    prove terrain.has_square(columns, k, column.square()) == has(clear[k], column.square())
  }

  columns
}
