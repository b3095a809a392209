// Finds the nearest column of cubes that a drone can land in.
//
// A tile answers for its 256 columns at once. Tiles are tried in square rings around the drone,
// until a whole ring is further away than the best column so far.

part proofs/landing

import masks
import ./brick { has }
import ./columns { Column, Columns, has_column, is_empty }
import ./frame { Coordinate, Frame, Point, max_coordinate }
import ./grid
import ./xyz { Cell, Xyz }

// The columns that a search may choose from.
pub trait Sites {
  // What a search remembers from one tile to the next.
  type Memo: Owned

  spec has(self, column: Column) -> Bool
  spec is_valid(self) -> Bool
  spec size(self) -> Xyz
  spec agrees_with(self, memo: Self.Memo) -> Bool

  new_memo(self) -> Self.Memo
    proved require @is_valid()
    claim @agrees_with(result)

  // Returns how many nodes the grid has along each axis.
  node_counts(self) -> Xyz
    claim result == @size()

  columns_in(self, x: Int, y: Int, edit memo: Self.Memo) -> Columns
    proved require @is_valid(), @agrees_with(memo), 0 <= x < @size().x, 0 <= y < @size().y
    claim @agrees_with(memo)
    claim every column: Column {
      if column.is_in(x, y) { has_column(result, column.x, column.y) == @has(column) }
    }

  // These say that a tile, or a block of four by four, has none. They may always answer false.
  rules_out_tile(self, x: Int, y: Int) -> Bool
    proved require @is_valid(), 0 <= x < @size().x, 0 <= y < @size().y
    claim every column: Column {
      if result and column.is_in(x, y) { not @has(column) }
    }

  rules_out_block(self, x: Int, y: Int) -> Bool
    proved require @is_valid(), 0 <= 4 * x < @size().x, 0 <= 4 * y < @size().y
    claim every column: Column {
      if result and column.is_under(x, y, 64) { not @has(column) }
    }

  prefetch(self, x: Int, y: Int)
    proved require @is_valid(), 0 <= x < @size().x, 0 <= y < @size().y
}

// No two points are this far apart over the ground, and its square fits in an Int.
const past_every_point = 3 * max_coordinate

// A column, by where its middle is from the drone. It ranks by its squared distance, and then by y
// and x.
data Spot { distance: Int, y: Int, x: Int }

inline fn Spot.beats(self, other: Spot) -> Bool {
  claim result == @rank().beats(other.rank())

  if @distance != other.distance { return @distance < other.distance }
  (@y, @x) < (other.y, other.x)
}

// `corner` is the middle of the grid's first column, measured from the drone, and `home` is the
// tile that the search starts from.
data Search { from: Point, height: Coordinate, side: Int, corner: Xyz, home: Xyz }

// A grid of tiles or of blocks, which are `width` cubes wide, and the one in the middle of the
// rings.
data Rings { home: Xyz, size: Xyz, width: Int }

// A tile that may have a site, and the least squared distance that one could be at.
data Tile { x: Int, y: Int, distance: Int }

// Reading a tile's relief usually misses the cache, so several are asked for before one is read.
data Queue { tiles: [Tile; 8] = [Tile { x: 0, y: 0, distance: 0 }; 8], count: Int = 0 }

// What a search changes as it goes: the tiles that wait to be tried, what the sites remember, and
// the best column so far.
data Progress<Memo: Owned> { queue: Queue, memo: Memo, best: Spot }

// Returns the middle of the best column. That point, and each one that `accept` is asked about, has
// `height` as its z. The height has no part in the choice, since the sites already allow for it.
pub simd fn nearest(
  sites: any Sites,
  layout: Frame,
  from: Point,
  height: Coordinate,
  reach: Int,
  accept: fn(Point) -> Bool,
) -> Point? {
  proved require can_search(sites, layout), reach >= 0
  spec query = Query { layout, from, height, reach }
  claim if result is some(spot) { query.is_met_by(sites, spot) and is_accepted(spot, accept) }
  claim every spot: Point {
    if query.is_met_by(sites, spot) and is_accepted(spot, accept) {
      result is some(found) and not is_nearer(from, spot, found)
    }
  }

  side = layout.side
  corner = Xyz { x: side / 2 - side - from.x, y: side / 2 - side - from.y, z: 0 }

  // The rings start from the map's nearest point, which is the drone's own if it's over the map.
  center = layout.nearest_in_map(from)
  position = layout.cube_in_grid(center)
  home = position.ancestor(2)
  search = Search { from, height, side, corner, home }
  to_map = square(from.x - center.x) + square(from.y - center.y)

  limit = Spot {
    distance: square(min(reach, past_every_point)),
    y: Int.max_value(),
    x: Int.max_value(),
  }

  proof {
    unfold can_search(sites, layout)
    search.sites_are_in_range(sites, query, limit)
  }

  var progress = Progress { queue: Queue {}, memo: sites.new_memo(), best: limit }
  tiles = Rings { home, size: sites.node_counts(), width: 16 }
  for ring in 0..=min(near_rings, last_ring(home, tiles.size)) {
    invariant progress.queue.count == 0,
      sites.agrees_with(progress.memo),
      search.improves(sites, progress.best, limit, accept),
      search.has_tried(sites, tiles, ring, progress.best, accept)

    proof if ring > 0 { search.span_is_short(sites, tiles.gap(ring, position)) }
    if ring > 0 and to_map + square(tiles.gap_to(ring, position) * side) > progress.best.distance {
      proof {
        search.ring_is_far(sites, layout, tiles, ring, position, center)
        search.best_is_nearest(sites, query, progress.best, limit, accept)
      }

      return search.landing_at(progress.best)
    }

    search.try_ring(sites, tiles, ring, edit progress, accept)
  }

  // Further out the rings are of blocks of four by four tiles, which are often blocked as a whole.
  blocks = Rings { home: home.ancestor(1), size: grid.size_for(tiles.size), width: 64 }
  for ring in 0..=last_ring(blocks.home, blocks.size) {
    invariant progress.queue.count == 0,
      sites.agrees_with(progress.memo),
      search.improves(sites, progress.best, limit, accept),
      search.has_tried(sites, blocks, ring, progress.best, accept)
    invariant search.has_tried(sites, tiles, near_rings + 1, progress.best, accept)

    proof if ring > 0 { search.span_is_short(sites, blocks.gap(ring, position)) }
    if ring > 0 and to_map + square(blocks.gap_to(ring, position) * side) > progress.best.distance {
      proof search.ring_is_far(sites, layout, blocks, ring, position, center)
      break
    }

    search.try_ring(sites, blocks, ring, edit progress, accept)
  }

  proof search.best_is_nearest(sites, query, progress.best, limit, accept)
  search.landing_at(progress.best)
}

// Most searches end within this many rings of tiles.
const near_rings = 2

inline fn square(n: Int) -> Int {
  proved require n.abs() <= past_every_point
  claim result == squared(n), 0 <= result <= past_every_point * past_every_point
  claim never panics

  n * n
}

inline fn last_ring(home: Xyz, size: Xyz) -> Int {
  max(max(home.x, size.x - 1 - home.x), max(home.y, size.y - 1 - home.y))
}

// Returns how many whole cubes there are between one in the home square and the nearest of a ring.
inline fn Rings.gap_to(self, ring: Int, cube: Xyz) -> Int {
  proved require @width == 16 or @width == 64, 0 < ring <= max_coordinate
  claim result == @gap(ring, cube), 0 <= result <= @width * ring
  claim never panics

  last = @width - 1
  @width * (ring - 1) + min(min(cube.x & last, ~cube.x & last), min(cube.y & last, ~cube.y & last))
}

// Returns the least squared distance to the middle of a column, in a square that's some cubes wide.
inline fn Search.distance_to(self, x: Int, y: Int, width: Int) -> Int {
  proved require width == 16 or width == 64, @has_corner(width * x, width * y)
  claim never panics
  claim every column: Column {
    if column.is_under(x, y, width) { result <= @rank_of(column).distance }
  } by {
    gap_is_least(@corner.x, x, width, @side, column.x)
    gap_is_least(@corner.y, y, width, @side, column.y)
  }

  first_x = @corner.x + width * x * @side
  first_y = @corner.y + width * y * @side
  across = (width - 1) * @side
  square(max(max(first_x, -first_x - across), 0)) + square(max(max(first_y, -first_y - across), 0))
}

inline fn Search.point_of(self, spot: Spot) -> Point {
  Point { x: @from.x + spot.x, y: @from.y + spot.y, z: @height }
}

inline fn Search.landing_at(self, best: Spot) -> Point? {
  if best.x == Int.max_value() { none } else { @point_of(best) }
}

// Adds a tile to the queue, if it may have a better column.
inline fn Search.offer<S: Sites>(
  self,
  sites: S,
  x: Int,
  y: Int,
  edit progress: Progress<S.Memo>,
  accept: fn(Point) -> Bool,
) {
  proved require 0 <= x < sites.size().x, 0 <= y < sites.size().y
  proved require @can_go_on(sites, progress), progress.queue.count < 8
  claim @follows(sites, progress, old progress, accept)
  claim every column: Column {
    if column.is_in(x, y) { @is_settled(sites, column, progress, accept) }
  }

  proof @corner_is_near(sites, 16 * x, 16 * y)
  distance = @distance_to(x, y, 16)
  if distance > progress.best.distance or sites.rules_out_tile(x, y) { return }

  sites.prefetch(x, y)
  progress.queue.tiles[progress.queue.count] = Tile { x, y, distance }
  progress.queue.count += 1
  if progress.queue.count == progress.queue.tiles.size { @try_tiles(sites, edit progress, accept) }
}

// Does that for a tile, or for those of a block's that aren't near home.
inline fn Search.offer_square<S: Sites>(
  self,
  sites: S,
  rings: Rings,
  at: Xyz,
  edit progress: Progress<S.Memo>,
  accept: fn(Point) -> Bool,
) {
  proved require rings.cover(sites), 0 <= at.x < rings.size.x, 0 <= at.y < rings.size.y
  proved require @can_go_on(sites, progress), progress.queue.count < 8
  claim @follows(sites, progress, old progress, accept)
  claim every column: Column {
    if column.is_under(at.x, at.y, rings.width) and @is_due(sites, rings, column) {
      @is_settled(sites, column, progress, accept)
    }
  }

  if rings.width == 16 { return @offer(sites, at.x, at.y, edit progress, accept) }

  proof @corner_is_near(sites, 64 * at.x, 64 * at.y)
  if sites.rules_out_block(at.x, at.y) { return }
  if @distance_to(at.x, at.y, 64) > progress.best.distance { return }
  for y in 4 * at.y..min(4 * at.y + 4, sites.node_counts().y) {
    invariant @follows(sites, progress, old progress, accept),
      @has_offered_tiles(sites, rings, at, 4 * at.x, y, progress, accept)

    for x in 4 * at.x..min(4 * at.x + 4, sites.node_counts().x) {
      invariant @follows(sites, progress, old progress, accept),
        @has_offered_tiles(sites, rings, at, x, y, progress, accept)

      if max((x - @home.x).abs(), (y - @home.y).abs()) > near_rings {
        @offer(sites, x, y, edit progress, accept)
      }
    }
  }
}

// Tries the squares that are `ring` from home along x or y, and no further along the other.
inline fn Search.try_ring<S: Sites>(
  self,
  sites: S,
  rings: Rings,
  ring: Int,
  edit progress: Progress<S.Memo>,
  accept: fn(Point) -> Bool,
) {
  proved require @can_go_on(sites, progress), progress.queue.count == 0
  proved require rings.cover(sites),
    0 <= ring <= max_coordinate,
    rings.home.cell().is_in(rings.size.cell())
  claim @follows(sites, progress, old progress, accept), progress.queue.count == 0
  claim every column: Column {
    if @is_due(sites, rings, column) and rings.ring_of(column) == ring {
      @is_beaten(sites, column, progress.best, accept)
    }
  }

  // The rings stop at the grid's sides, and so do the sites.
  proof @corner_is_near(sites, 0, 0)

  (home, size) = (rings.home, rings.size)
  for _side, y in [home.y - ring, home.y + ring][..if ring == 0 { 1 } else { 2 }] {
    invariant @follows(sites, progress, old progress, accept),
      @has_offered(sites, rings, ring, _side, 0, progress, accept)

    if not 0 <= y < size.y { continue }
    for x in max(home.x - ring, 0)..min(home.x + ring + 1, size.x) {
      invariant @follows(sites, progress, old progress, accept),
        @has_offered(sites, rings, ring, _side, x, progress, accept)

      @offer_square(sites, rings, Xyz { x, y, z: 0 }, edit progress, accept)
    }
  }

  for _side, x in [home.x - ring, home.x + ring] {
    invariant @follows(sites, progress, old progress, accept),
      @has_offered(sites, rings, ring, 2 + _side, 0, progress, accept)

    if not 0 <= x < size.x { continue }
    for y in max(home.y - ring + 1, 0)..min(home.y + ring, size.y) {
      invariant @follows(sites, progress, old progress, accept),
        @has_offered(sites, rings, ring, 2 + _side, y, progress, accept)

      @offer_square(sites, rings, Xyz { x, y, z: 0 }, edit progress, accept)
    }
  }

  @try_tiles(sites, edit progress, accept)
}

// Empties the queue from the nearest tile on, and updates the best column.
simd fn Search.try_tiles<S: Sites>(
  self,
  sites: S,
  edit progress: Progress<S.Memo>,
  accept: fn(Point) -> Bool,
) {
  proved require @can_go_on(sites, progress)
  claim @follows(sites, progress, old progress, accept), progress.queue.count == 0

  var best = progress.best
  edit tiles = progress.queue.tiles[..replace(edit progress.queue.count, 0)]
  for left in reverse 0..tiles.size {
    invariant @improves(sites, best, progress.best, accept), @are_tiles(sites, tiles, left)
    invariant sites.agrees_with(progress.memo)
    invariant every column: Column {
      if is_among(column, (old progress).queue.tiles, (old progress).queue.count) {
        @is_beaten(sites, column, best, accept) or is_among(column, tiles, left)
      }
    }

    var next = left
    for i in 0..left {
      invariant 0 <= next <= left,
        tiles[next].distance <= tiles[left].distance,
        every j in 0..i { tiles[next].distance <= tiles[j].distance }

      next = if tiles[i].distance < tiles[next].distance { i } else { next }
    }

    tile = tiles[next]
    if tile.distance > best.distance { break }

    tiles[next] = tiles[left]
    best = @try_tile(sites, tile, edit progress.memo, best, accept)
  }

  progress.best = best
  prove every column: Column {
    if @is_settled(sites, column, old progress, accept) {
      @is_settled(sites, column, progress, accept)
    }
  }
}

// Returns the best column so far, after offering those of a tile that could beat it.
inline fn Search.try_tile<S: Sites>(
  self,
  sites: S,
  tile: Tile,
  edit memo: S.Memo,
  best: Spot,
  accept: fn(Point) -> Bool,
) -> Spot {
  proved require @suits(sites), sites.agrees_with(memo), @is_tile(sites, tile), best.distance >= 0
  claim @improves(sites, result, best, accept), sites.agrees_with(memo)
  claim every column: Column {
    if column.is_in(tile.x, tile.y) { @is_beaten(sites, column, result, accept) }
  }

  proof @corner_is_near(sites, 16 * tile.x, 16 * tile.y)

  columns = sites.columns_in(tile.x, tile.y, edit memo)
  first_x = @corner.x + 16 * tile.x * @side
  first_y = @corner.y + 16 * tile.y * @side
  prove every place in 0..256 {
    if has_place(columns, place) {
      sites.has(tile.column_at(place))
        and @rank_of(tile.column_at(place)) == rank_at(first_x, first_y, @side, place)
    }
  } by {
    @column_has_place(columns, tile, tile.column_at(place))
  }

  found = @best_of(columns, first_x, first_y, best, accept)
  prove every column: Column {
    if column.is_in(tile.x, tile.y) { @is_beaten(sites, column, found, accept) }
  } by {
    @column_has_place(columns, tile, column)
  }

  found
}

// Most tiles' nearest column settles it.
inline fn Search.best_of(
  self,
  columns: Columns,
  first_x: Int,
  first_y: Int,
  best: Spot,
  accept: fn(Point) -> Bool,
) -> Spot {
  proved require @can_reach_all(columns, first_x, first_y), best.distance >= 0
  claim @is_best_of(result, best, columns, first_x, first_y, accept)

  (place, spot) = nearest_of(columns, first_x, first_y, @side) else return best
  if not spot.beats(best) { return best }
  if accept(@point_of(spot)) { return spot }

  var rest = columns
  rest[place >> 6] ^= u64(1) << (place & 63)
  prove every other in 0..256 {
    has_place(rest, other) == (has_place(columns, other) and other != place)
  }

  @try_columns(rest, first_x, first_y, best, accept)
}

// Does the same by offering each of these that could beat it.
simd fn Search.try_columns(
  self,
  columns: Columns,
  first_x: Int,
  first_y: Int,
  so_far: Spot,
  accept: fn(Point) -> Bool,
) -> Spot {
  proved require @can_reach_all(columns, first_x, first_y), so_far.distance >= 0
  claim @is_best_of(result, so_far, columns, first_x, first_y, accept)

  // Columns past the largest coordinate are outside the map, so they're never offered.
  var xs: [Coordinate; 16] = [0; 16], ys: [Coordinate; 16] = [0; 16]
  for k in 0..16 {
    invariant are_spaced(xs, @from.x + first_x, @side, k),
      are_spaced(ys, @from.y + first_y, @side, k)

    xs[k] = min(@from.x + first_x + k * @side, max_coordinate)
    ys[k] = min(@from.y + first_y + k * @side, max_coordinate)
  }

  var best = so_far
  proof @places_are_points(columns, first_x, first_y, xs, ys)
  for word in 0..4 {
    invariant @is_one_of(best, so_far, columns, first_x, first_y, accept)
    invariant every place in 0..64 * word {
      @is_passed(columns, first_x, first_y, place, best, accept)
    }

    rows = ys[4 * word..4 * word + 4]
    var rest = columns[word]
    while rest != 0 {
      invariant every bit in 0..64 {
        if has(rest, bit) { has_place(columns, 64 * word + bit) }
      }

      invariant every place in 0..64 * word + 64 {
        has(rest, place - 64 * word) or @is_passed(columns, first_x, first_y, place, best, accept)
      }

      decreases rest

      near = @within(best.distance, xs, rows)
      proof brick.bits_of_both(rest, near)
      rest &= near
      accepted = first_accepted(edit rest, xs, rows, @height, accept)
      bit = accepted else break
      x = xs[bit & 15] - @from.x
      y = rows[bit >> 4] - @from.y
      spot = Spot { distance: square(x) + square(y), y, x }
      prove has_place(columns, 64 * word + bit),
        spot.rank() == rank_at(first_x, first_y, @side, 64 * word + bit)
      if spot.beats(best) { best = spot }
    }
  }

  best
}

// Returns the columns of four rows that are within a squared distance.
inline fn Search.within(self, distance: Int, xs: [Coordinate; 16], ys: [Coordinate]) -> u64 {
  require ys.size == 4
  proved require distance >= 0
  claim never panics
  claim every bit in 0..64 {
    if squared(xs[bit % 16] - @from.x) + squared(ys[bit / 16] - @from.y) <= distance {
      has(result, bit)
    }
  }

  furthest_x = max(@from.x - xs[0], xs[15] - @from.x)
  furthest_y = max(@from.y - ys[0], ys[3] - @from.y)
  if square(furthest_x) + square(furthest_y) <= distance { return u64.max_value() }

  var columns: u64 = 0
  for row in 0..4 {
    invariant every bit in 0..16 * row {
      if squared(xs[bit % 16] - @from.x) + squared(ys[bit / 16] - @from.y) <= distance {
        has(columns, bit)
      }
    }

    room = distance - square(ys[row] - @from.y)
    near = u64(masks.bitmask_x16(k => square(xs[k] - @from.x) <= room))

    columns |= near << (16 * row)
  }

  columns
}

// Takes columns out of a word until one is accepted, and returns its bit. Nothing that could branch
// or panic comes before the call, so the compiler can move whatever the calls have in common out of
// the loop.
inline fn first_accepted(
  edit columns: u64,
  xs: [Coordinate; 16],
  ys: [Coordinate],
  z: Coordinate,
  accept: fn(Point) -> Bool,
) -> Int? {
  require ys.size == 4
  claim brick.is_part(columns, old columns)
  claim if result is some(bit) {
    has(old columns, bit)
      and columns < old columns
      and is_accepted(Point { x: xs[bit % 16], y: ys[bit / 16], z }, accept)
  } else {
    columns == 0
  }

  claim every bit in 0..64 {
    if has(old columns, bit) and not has(columns, bit) and result != bit {
      not is_accepted(Point { x: xs[bit % 16], y: ys[bit / 16], z }, accept)
    }
  }

  while columns != 0 {
    invariant every bit in 0..64 {
      if has(old columns, bit) and not has(columns, bit) {
        not is_accepted(Point { x: xs[bit % 16], y: ys[bit / 16], z }, accept)
      }
    }

    decreases columns

    proof {
      brick.bits_after_lowest(columns)
      brick.bits_of_part(columns, old columns)
    }

    bit = columns.trailing_zeros()
    columns &= columns - 1
    if accept(Point { x: xs[bit & 15], y: ys[(bit >> 4) & 3], z }) { return bit }
  }

  none
}

// Returns the best of a tile's columns, with its place in the set.
inline fn nearest_of(columns: Columns, first_x: Int, first_y: Int, side: Int) -> (Int, Spot)? {
  proved require first_x.abs() <= past_every_point, first_y.abs() <= past_every_point
  proved require 0 < side <= max_coordinate,
    every place in 0..256 {
      if has_place(columns, place) { rank_at(first_x, first_y, side, place).is_near() }
    }

  claim if result is some((place, spot)) {
    is_best_before(columns, first_x, first_y, side, place, 256)
      and spot.rank() == rank_at(first_x, first_y, side, place)
  } else {
    every place in 0..256 { not has_place(columns, place) }
  }

  claim never panics

  if is_empty(columns) { return none }

  var before: u64 = 0
  for x in 0..16 {
    invariant is_split(before, first_x, side, x)

    proof unfold offset(first_x, x, side)

    before |= u64(Int(first_x + x * side <= 0)) << x
  }

  var least = Int.max_value(), place = 0
  for y in 0..16 {
    invariant if least == Int.max_value() {
      every other in 0..16 * y { not has_place(columns, other) }
    } else {
      is_best_before(columns, first_x, first_y, side, place, 16 * y)
        and least == rank_at(first_x, first_y, side, place).distance
    }

    row = (columns[y >> 2] >> (16 * (y & 3))) & 0xffff
    proof row_has_places(columns, y, row)
    if row == 0 { continue }
    x = nearest_in_row(row, before, first_x, side)
    prove has_place(columns, x + 16 * y)
    proof place_has_rank(first_x, first_y, side, x + 16 * y)
    distance = square(first_x + x * side) + square(first_y + y * side)
    prove distance == rank_at(first_x, first_y, side, x + 16 * y).distance

    prove every other in 16 * y..16 * y + 16 {
      if has_place(columns, other) {
        not rank_at(first_x, first_y, side, other)
          .beats(rank_at(first_x, first_y, side, x + 16 * y))
      }
    } by {
      nearer_is_better(first_x, first_y, side, y, x, other - 16 * y)
    }

    proof if least != Int.max_value() { rows_keep_order(first_x, first_y, side, place, x + 16 * y) }
    place = if distance < least { x + 16 * y } else { place }
    least = min(least, distance)
  }

  proof set_has_a_place(columns)

  (
    place,
    Spot { distance: least, y: first_y + (place >> 4) * side, x: first_x + (place & 15) * side },
  )
}

// The best of a row is the last one before the drone or the first one after.
inline fn nearest_in_row(row: u64, before: u64, first_x: Int, side: Int) -> Int {
  proved require 0 < row < 1 << 16,
    0 < side <= max_coordinate,
    first_x.abs() <= past_every_point,
    is_split(before, first_x, side, 16)
  claim never panics
  claim 0 <= result < 16, has(row, result)
  claim every other in 0..16 {
    (own, theirs) = (offset(first_x, result, side).abs(), offset(first_x, other, side).abs())
    if has(row, other) { own < theirs or own == theirs and result <= other }
  }

  left = (row & before).bit_width() - 1
  right = (row & ~before).trailing_zeros()
  proof {
    ends_of_word(row & before)
    ends_of_word(row & ~before)
    offsets_keep_order(first_x, left, right, side)
  }

  prove every other in 0..16 {
    (offset(first_x, left, side) <= offset(first_x, other, side)) == (left <= other)
      and (offset(first_x, other, side) <= offset(first_x, right, side)) == (other <= right)
      and (offset(first_x, other, side) <= offset(first_x, left, side)) == (other <= left)
      and (offset(first_x, right, side) <= offset(first_x, other, side)) == (right <= other)
  } by {
    offsets_keep_order(first_x, left, other, side)
  }

  is_left = (left >= 0) & ((right == 64) | (2 * first_x + (left + right) * side >= 0))
  if is_left { left } else { right }
}
