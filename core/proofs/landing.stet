// Why the search finds the best column, though it passes over most of them.

part of landing

// A Spot, where nothing can overflow.
spec data Rank { distance: Int, y: Int, x: Int }

spec fn Spot.rank(self) -> Rank { Rank { distance: @distance, y: @y, x: @x } }

spec fn Rank.beats(self, other: Rank) -> Bool {
  @distance < other.distance
    or @distance == other.distance and (@y < other.y or @y == other.y and @x < other.x)
}

pub spec fn squared(n: Int) -> Int {
  opaque

  n * n
}

spec fn offset(first: Int, count: Int, side: Int) -> Int {
  opaque

  first + count * side
}

spec fn rank_of(x: Int, y: Int) -> Rank { Rank { distance: squared(x) + squared(y), y, x } }

// A column of a tile also goes by its place in a set.
spec fn rank_at(first_x: Int, first_y: Int, side: Int, place: Int) -> Rank {
  opaque

  rank_of(offset(first_x, place % 16, side), offset(first_y, place / 16, side))
}

spec fn has_place(columns: Columns, place: Int) -> Bool {
  0 <= place < 256 and has(columns[place / 64], place % 64)
}

spec fn Rank.is_near(self) -> Bool {
  0 <= @distance <= 8 * max_coordinate * max_coordinate
    and max(@x.abs(), @y.abs()) <= 2 * max_coordinate
}

proof fn squares_keep_order(a: Int, b: Int) {
  claim squared(a) >= 0, (squared(a) <= squared(b)) == (a.abs() <= b.abs())
}

proof fn offsets_keep_order(first: Int, a: Int, b: Int, side: Int) {
  require side > 0
  claim (offset(first, a, side) <= offset(first, b, side)) == (a <= b)
  claim offset(first, a, side) + offset(first, b, side) == 2 * first + (a + b) * side
}

proof fn place_has_rank(first_x: Int, first_y: Int, side: Int, place: Int) {
  require place >= 0

  spec (x, y) = (first_x + place % 16 * side, first_y + place / 16 * side)
  claim rank_at(first_x, first_y, side, place) == Rank { distance: x * x + y * y, y, x }
}

proof fn row_has_places(columns: Columns, y: Int, row: u64) {
  require 0 <= y < 16, row == (columns[y / 4] >> (16 * (y % 4))) & 0xffff
  claim row < 1 << 16
  claim every place in 16 * y..16 * y + 16 { has_place(columns, place) == has(row, place - 16 * y) }
}

proof fn ends_of_word(word: u64) {
  claim word == 0 or has(word, word.trailing_zeros()) and has(word, word.bit_width() - 1) by bits
  claim every bit in 0..64 {
    if has(word, bit) { word.trailing_zeros() <= bit < word.bit_width() }
  } by bits

  claim if word == 0 { word.trailing_zeros() == 64 and word.bit_width() == 0 } by bits
}

proof fn nearer_is_better(first_x: Int, first_y: Int, side: Int, y: Int, x: Int, other: Int) {
  require 0 <= x < 16, 0 <= other < 16, 0 <= y, side > 0

  spec (own, theirs) = (offset(first_x, x, side).abs(), offset(first_x, other, side).abs())

  require own < theirs or own == theirs and x <= other

  claim not rank_at(first_x, first_y, side, 16 * y + other)
    .beats(rank_at(first_x, first_y, side, 16 * y + x))

  squares_keep_order(offset(first_x, other, side), offset(first_x, x, side))
}

proof fn rows_keep_order(first_x: Int, first_y: Int, side: Int, place: Int, later: Int) {
  require side > 0, 0 <= place, place / 16 < later / 16
  claim rank_at(first_x, first_y, side, place).y < rank_at(first_x, first_y, side, later).y
}

spec fn is_split(before: u64, first_x: Int, side: Int, count: Int) -> Bool {
  every x in 0..64 {
    has(before, x) == (x < count and offset(first_x, x, side) <= 0)
  }
}

spec fn is_best_before(
  columns: Columns,
  first_x: Int,
  first_y: Int,
  side: Int,
  place: Int,
  end: Int,
) -> Bool {
  has_place(columns, place) and place < end and every other in 0..end {
    if has_place(columns, other) {
      not rank_at(first_x, first_y, side, other).beats(rank_at(first_x, first_y, side, place))
    }
  }
}

spec fn Search.rank_of(self, column: Column) -> Rank {
  opaque

  rank_of(offset(@corner.x, column.x, @side), offset(@corner.y, column.y, @side))
}

pub spec fn is_coordinate(n: Int) -> Bool { -max_coordinate <= n <= max_coordinate }

spec fn Search.can_reach(self, rank: Rank) -> Bool {
  is_coordinate(@from.x + rank.x) and is_coordinate(@from.y + rank.y) and rank.is_near()
}

// A caller's function may panic on a point that the search never offers it.
pub spec fn is_accepted(spot: Point, accept: fn(Point) -> Bool) -> Bool {
  not (if accept(spot) returns is_taken { not is_taken })
}

spec fn Search.accepts(self, rank: Rank, accept: fn(Point) -> Bool) -> Bool {
  @can_reach(rank)
    and is_accepted(Point { x: @from.x + rank.x, y: @from.y + rank.y, z: @height }, accept)
}

spec fn Search.is_open(self, sites: any Sites, column: Column, accept: fn(Point) -> Bool) -> Bool {
  sites.has(column) and @accepts(@rank_of(column), accept)
}

spec fn are_in_tiles(sites: any Sites) -> Bool {
  every column: Column {
    if sites.has(column) {
      0 <= column.x >> 4 < sites.size().x and 0 <= column.y >> 4 < sites.size().y
    }
  }
}

spec fn Search.suits(self, sites: any Sites) -> Bool {
  opaque

  @has_corner(16 * sites.size().x - 16, 16 * sites.size().y - 16)
    and @home.cell().is_in(sites.size().cell())
    and sites.is_valid()
    and are_in_tiles(sites)
    and every column: Column {
      if sites.has(column) { @can_reach(@rank_of(column)) }
    }
}

spec fn Search.is_beaten(
  self,
  sites: any Sites,
  column: Column,
  best: Spot,
  accept: fn(Point) -> Bool,
) -> Bool {
  not (@is_open(sites, column, accept) and @rank_of(column).beats(best.rank()))
}

// Says whether the best is what it was, or an open column that beats that.
spec fn Search.improves(
  self,
  sites: any Sites,
  best: Spot,
  was: Spot,
  accept: fn(Point) -> Bool,
) -> Bool {
  best == was
    or best.rank().beats(was.rank()) and any column: Column {
      @is_open(sites, column, accept) and @rank_of(column) == best.rank()
    }
}

spec fn is_among(column: Column, tiles: [Tile], count: Int) -> Bool {
  any i in 0..min(count, tiles.size) { column.is_in(tiles[i].x, tiles[i].y) }
}

spec fn Search.is_tile(self, sites: any Sites, tile: Tile) -> Bool {
  0 <= tile.x < sites.size().x and 0 <= tile.y < sites.size().y and every column: Column {
    if column.is_in(tile.x, tile.y) { tile.distance <= @rank_of(column).distance }
  }
}

spec fn Search.are_tiles(self, sites: any Sites, tiles: [Tile], count: Int) -> Bool {
  every i in 0..min(count, tiles.size) { @is_tile(sites, tiles[i]) }
}

// Says whether the queue, the memo and the best column are as each step of a search needs them.
spec fn Search.can_go_on<S: Sites>(self, sites: S, now: Progress<S.Memo>) -> Bool {
  @suits(sites)
    and sites.agrees_with(now.memo)
    and @are_tiles(sites, now.queue.tiles, now.queue.count)
    and 0 <= now.queue.count <= 8
    and now.best.distance >= 0
}

spec fn Search.is_settled<S: Sites>(
  self,
  sites: S,
  column: Column,
  now: Progress<S.Memo>,
  accept: fn(Point) -> Bool,
) -> Bool {
  @is_beaten(sites, column, now.best, accept) or is_among(column, now.queue.tiles, now.queue.count)
}

// Says whether a search can take another tile, and has lost nothing since an earlier point.
spec fn Search.follows<S: Sites>(
  self,
  sites: S,
  now: Progress<S.Memo>,
  was: Progress<S.Memo>,
  accept: fn(Point) -> Bool,
) -> Bool {
  @improves(sites, now.best, was.best, accept)
    and @can_go_on(sites, now)
    and now.queue.count < 8
    and every column: Column {
      if @is_settled(sites, column, was, accept) { @is_settled(sites, column, now, accept) }
    }
}

spec fn Tile.column_at(self, place: Int) -> Column {
  Column { x: 16 * @x + place % 16, y: 16 * @y + place / 16 }
}

proof fn Search.column_has_place(self, columns: Columns, tile: Tile, column: Column) {
  require column.is_in(tile.x, tile.y)

  spec (first_x, first_y) = (@corner.x + 16 * tile.x * @side, @corner.y + 16 * tile.y * @side)
  claim @rank_of(column) == rank_at(first_x, first_y, @side, column.place())
  claim has_column(columns, column.x, column.y) == has_place(columns, column.place())

  offsets_add_up(@corner.x, tile.x, column.x.floor_mod(16), @side)
  offsets_add_up(@corner.y, tile.y, column.y.floor_mod(16), @side)
}

proof fn offsets_add_up(corner: Int, tile: Int, count: Int, side: Int) {
  claim offset(corner, 16 * tile + count, side) == offset(corner + 16 * tile * side, count, side)
}

proof fn gap_is_least(corner: Int, square: Int, width: Int, side: Int, column: Int) {
  require side > 0, width * square <= column < width * square + width

  spec first = corner + width * square * side
  spec gap = max(max(first, -first - (width - 1) * side), 0)
  claim gap * gap <= squared(offset(corner, column, side))

  offsets_keep_order(corner, column, width * square + width - 1, side)
}

spec fn Rings.square_of(self, column: Column) -> Column {
  if @width == 16 {
    Column { x: column.x >> 4, y: column.y >> 4 }
  } else {
    Column { x: column.x >> 6, y: column.y >> 6 }
  }
}

spec fn Rings.ring_of(self, column: Column) -> Int {
  at = @square_of(column)
  max((at.x - @home.x).abs(), (at.y - @home.y).abs())
}

// The rings of blocks leave out the tiles that came first.
spec fn Search.is_due(self, sites: any Sites, rings: Rings, column: Column) -> Bool {
  sites.has(column)
    and (rings.width == 16
      or max(((column.x >> 4) - @home.x).abs(), ((column.y >> 4) - @home.y).abs()) > near_rings)
}

spec fn Rings.cover(self, sites: any Sites) -> Bool {
  if @width == 16 { return @size == sites.size() }
  @width == 64 and @size.x == sites.size().x.ceil_div(4) and @size.y == sites.size().y.ceil_div(4)
}

// Says whether a column's square is one of the first of a ring. Its two rows come first, and then
// what's left of its two sides.
spec fn Rings.is_offered(self, column: Column, ring: Int, sides: Int, next: Int) -> Bool {
  at = @square_of(column)
  side = if at.y == @home.y - ring {
    0
  } else if at.y == @home.y + ring {
    1
  } else if at.x == @home.x - ring {
    2
  } else {
    3
  }

  @ring_of(column) == ring
    and (side < sides or side == sides and (if side < 2 { at.x } else { at.y }) < next)
}

spec fn Search.has_offered<S: Sites>(
  self,
  sites: S,
  rings: Rings,
  ring: Int,
  sides: Int,
  next: Int,
  now: Progress<S.Memo>,
  accept: fn(Point) -> Bool,
) -> Bool {
  every column: Column {
    if @is_due(sites, rings, column) and rings.is_offered(column, ring, sides, next) {
      @is_settled(sites, column, now, accept)
    }
  }
}

spec fn Search.has_tried(
  self,
  sites: any Sites,
  rings: Rings,
  ring: Int,
  best: Spot,
  accept: fn(Point) -> Bool,
) -> Bool {
  every column: Column {
    if @is_due(sites, rings, column) and rings.ring_of(column) < ring {
      @is_beaten(sites, column, best, accept)
    }
  }
}

spec fn Search.has_offered_tiles<S: Sites>(
  self,
  sites: S,
  rings: Rings,
  block: Xyz,
  x: Int,
  y: Int,
  now: Progress<S.Memo>,
  accept: fn(Point) -> Bool,
) -> Bool {
  every column: Column {
    is_done = column.y >> 4 < y or column.y >> 4 == y and column.x >> 4 < x
    if is_done and column.is_under(block.x, block.y, 64) and @is_due(sites, rings, column) {
      @is_settled(sites, column, now, accept)
    }
  }
}

spec fn Search.can_reach_all(self, columns: Columns, first_x: Int, first_y: Int) -> Bool {
  0 < @side <= max_coordinate
    and is_in_reach(@from.x + first_x)
    and is_in_reach(@from.y + first_y)
    and every place in 0..256 {
      if has_place(columns, place) { @can_reach(rank_at(first_x, first_y, @side, place)) }
    }
}

// Says whether a point is at the right height, in the middle of a column in reach.
pub spec fn Query.admits(self, spot: Point) -> Bool {
  opaque

  side = @layout.side
  spot.x.floor_mod(side) == side / 2
    and spot.y.floor_mod(side) == side / 2
    and spot.z == @height
    and distance_between(@from, spot) <= squared(@reach)
}

pub spec fn Query.is_met_by(self, sites: any Sites, spot: Point) -> Bool {
  @admits(spot) and sites.has(@column_of(spot))
}

spec fn Search.is_one_of(
  self,
  best: Spot,
  was: Spot,
  columns: Columns,
  first_x: Int,
  first_y: Int,
  accept: fn(Point) -> Bool,
) -> Bool {
  best == was
    or best.rank().beats(was.rank()) and @accepts(best.rank(), accept) and any place in 0..256 {
      has_place(columns, place) and rank_at(first_x, first_y, @side, place) == best.rank()
    }
}

spec fn Search.is_passed(
  self,
  columns: Columns,
  first_x: Int,
  first_y: Int,
  place: Int,
  best: Spot,
  accept: fn(Point) -> Bool,
) -> Bool {
  rank = rank_at(first_x, first_y, @side, place)
  not (has_place(columns, place) and rank.beats(best.rank()) and @accepts(rank, accept))
}

spec fn Search.is_best_of(
  self,
  best: Spot,
  was: Spot,
  columns: Columns,
  first_x: Int,
  first_y: Int,
  accept: fn(Point) -> Bool,
) -> Bool {
  @is_one_of(best, was, columns, first_x, first_y, accept)
    and every place in 0..256 { @is_passed(columns, first_x, first_y, place, best, accept) }
}

spec fn are_spaced(middles: [Coordinate; 16], first: Int, side: Int, count: Int) -> Bool {
  every k in 0..min(count, 16) { middles[k] == min(first + k * side, max_coordinate) }
}

proof fn Search.places_are_points(
  self,
  columns: Columns,
  first_x: Int,
  first_y: Int,
  xs: [Coordinate; 16],
  ys: [Coordinate; 16],
) {
  require @can_reach_all(columns, first_x, first_y)
  require are_spaced(xs, @from.x + first_x, @side, 16), are_spaced(ys, @from.y + first_y, @side, 16)
  claim every place in 0..256 {
    if has_place(columns, place) {
      rank_at(first_x, first_y, @side, place)
        == rank_of(xs[place % 16] - @from.x, ys[place / 16] - @from.y)
    }
  }
}

proof fn set_has_a_place(columns: Columns) {
  require columns[0] | columns[1] | columns[2] | columns[3] != 0
  claim any place in 0..256 { has_place(columns, place) }
}

// What a search is for, in the caller's terms.
pub spec data Query { layout: Frame, from: Point, height: Coordinate, reach: Int }

pub spec fn distance_between(from: Point, spot: Point) -> Int {
  squared(spot.x - from.x) + squared(spot.y - from.y)
}

pub spec fn is_nearer(from: Point, spot: Point, other: Point) -> Bool {
  rank_of(spot.x - from.x, spot.y - from.y).beats(rank_of(other.x - from.x, other.y - from.y))
}

pub spec fn Query.column_of(self, spot: Point) -> Column {
  Column { x: spot.x.floor_div(@layout.side) + 1, y: spot.y.floor_div(@layout.side) + 1 }
}

spec fn Search.is_on(self, layout: Frame) -> Bool {
  middle = @side / 2 - @side
  @side == layout.side and @corner.x == middle - @from.x and @corner.y == middle - @from.y
}

spec fn Search.is_for(self, query: Query, limit: Spot) -> Bool {
  @is_on(query.layout)
    and @from == query.from
    and @height == query.height
    and query.reach >= 0
    and limit.rank() == Rank {
      distance: squared(min(query.reach, past_every_point)),
      y: Int.max_value(),
      x: Int.max_value(),
    }
}

// Says whether the nodes are those that hold the map and its shell, and every site is in the map.
pub spec fn can_search(sites: any Sites, layout: Frame) -> Bool {
  opaque

  sites.size() == layout.node_counts() and sites.is_valid() and are_in_map(sites, layout)
}

spec fn are_in_map(sites: any Sites, layout: Frame) -> Bool {
  every column: Column {
    if sites.has(column) { layout.is_in_map(Cell { x: column.x, y: column.y, z: 1 }) }
  }
}

proof fn middle_is_in_map(from: Int, column: Int, count: Int, side: Int) {
  require side >= 2, 1 <= column <= count

  spec middle = from + offset(side / 2 - side - from, column, side)
  claim middle == (column - 1) * side + side / 2, 0 <= middle < count * side
  claim middle.floor_mod(side) == side / 2, middle.floor_div(side) + 1 == column
}

proof fn Search.column_has_middle(self, layout: Frame, column: Column) {
  require @is_on(layout), layout.is_in_map(Cell { x: column.x, y: column.y, z: 1 })

  spec rank = @rank_of(column)
  spec (x, y) = (@from.x + rank.x, @from.y + rank.y)
  claim @can_reach(rank), rank == rank_of(rank.x, rank.y)
  claim x.floor_mod(@side) == @side / 2, x.floor_div(@side) + 1 == column.x
  claim y.floor_mod(@side) == @side / 2, y.floor_div(@side) + 1 == column.y

  unfold @rank_of(column)
  middle_is_in_map(@from.x, column.x, layout.extent.x, @side)
  middle_is_in_map(@from.y, column.y, layout.extent.y, @side)
  squares_keep_order(rank.x, 2 * max_coordinate)
  squares_keep_order(rank.y, 2 * max_coordinate)
}

proof fn Search.sites_are_in_range(self, sites: any Sites, query: Query, limit: Spot) {
  require @is_for(query, limit),
    can_search(sites, query.layout),
    @home.cell().is_in(sites.size().cell())
  claim @suits(sites), are_in_map(sites, query.layout)

  prove every column: Column {
    if sites.has(column) {
      @can_reach(@rank_of(column))
        and query.layout.is_in_map(Cell { x: column.x, y: column.y, z: 1 })
    }
  } by {
    @column_has_middle(query.layout, column)
  }

  last_tile_is_near(query.layout.extent.x, 16 * sites.size().x - 16, @side)
  last_tile_is_near(query.layout.extent.y, 16 * sites.size().y - 16, @side)
}

proof fn last_tile_is_near(count: Int, corner: Int, side: Int) {
  require side >= 2, 0 <= corner <= count + 1, count * side <= max_coordinate
  claim corner <= max_coordinate, 0 <= corner * side <= max_coordinate + side
}

spec fn Rings.gap(self, ring: Int, cube: Xyz) -> Int {
  if @width == 16 {
    return 16 * (ring - 1)
      + min(to_edge(cube.x.floor_mod(16), 16), to_edge(cube.y.floor_mod(16), 16))
  }

  64 * (ring - 1) + min(to_edge(cube.x.floor_mod(64), 64), to_edge(cube.y.floor_mod(64), 64))
}

spec fn to_edge(n: Int, width: Int) -> Int { min(n, width - 1 - n) }

// Along one axis, the way to a column goes by the map's nearest point, and then over whole cubes.
proof fn axis_is_far(from: Int, column: Int, count: Int, side: Int, gap: Int) {
  require side >= 2, 1 <= column <= count, gap >= 0

  spec center = from.clamp(0, count * side - 1)
  spec to_column = squared(offset(side / 2 - side - from, column, side))
  claim squared(from - center) <= to_column
  claim if (column - (center / side + 1)).abs() > gap {
    squared(from - center) + squared(gap * side) <= to_column
  }

  spec middle = (column - 1) * side + side / 2
  prove squared(from - center) + squared(middle - center) <= squared(middle - from)

  prove if (column - (center / side + 1)).abs() > gap { (middle - center).abs() >= gap * side }
  squares_keep_order(gap * side, middle - center)
  squares_keep_order(middle - center, 0)
}

proof fn Search.ring_is_far(
  self,
  sites: any Sites,
  layout: Frame,
  rings: Rings,
  ring: Int,
  position: Xyz,
  center: Point,
) {
  require @is_on(layout),
    are_in_map(sites, layout),
    ring > 0,
    rings.width == 16 or rings.width == 64
  require center.x == @from.x.clamp(0, layout.extent.x * @side - 1),
    center.y == @from.y.clamp(0, layout.extent.y * @side - 1)
  require position.x == center.x / @side + 1, position.y == center.y / @side + 1
  require rings.ring_of(Column { x: position.x, y: position.y }) == 0

  spec gap = rings.gap(ring, position)
  claim every column: Column {
    if sites.has(column) and rings.ring_of(column) >= ring {
      squared(@from.x - center.x) + squared(@from.y - center.y) + squared(gap * @side)
        <= @rank_of(column).distance
    }
  } by {
    axis_is_far(@from.x, column.x, layout.extent.x, @side, gap)
    axis_is_far(@from.y, column.y, layout.extent.y, @side, gap)
  }
}

proof fn Search.point_has_column(self, query: Query, spot: Point) {
  require @is_on(query.layout),
    spot.x.floor_mod(@side) == @side / 2,
    spot.y.floor_mod(@side) == @side / 2

  spec column = query.column_of(spot)
  claim @rank_of(column) == rank_of(spot.x - @from.x, spot.y - @from.y)

  unfold @rank_of(column)
}

proof fn Search.best_is_nearest(
  self,
  sites: any Sites,
  query: Query,
  best: Spot,
  limit: Spot,
  accept: fn(Point) -> Bool,
) {
  require @is_for(query, limit), can_search(sites, query.layout)

  spec is_done = @improves(sites, best, limit, accept)
    and every column: Column { @is_beaten(sites, column, best, accept) }
  claim if is_done and best != limit {
    @accepts(best.rank(), accept)
      and best.rank() == rank_of(best.x, best.y)
      and query.is_met_by(sites, Point { x: @from.x + best.x, y: @from.y + best.y, z: @height })
  }

  claim every spot: Point {
    if is_done and query.is_met_by(sites, spot) and is_accepted(spot, accept) {
      best != limit and not rank_of(spot.x - @from.x, spot.y - @from.y).beats(best.rank())
    }
  } by {
    unfold query.admits(spot)
    spec column = query.column_of(spot)
    @column_has_middle(query.layout, column)
    @point_has_column(query, spot)
    prove @is_open(sites, column, accept), @is_beaten(sites, column, best, accept)
  }

  squares_keep_order(min(query.reach, past_every_point), query.reach)
  prove every column: Column {
    if @is_open(sites, column, accept)
        and @rank_of(column) == best.rank()
        and best.rank().beats(limit.rank()) {
      best.rank() == rank_of(best.x, best.y)
        and query.is_met_by(sites, Point { x: @from.x + best.x, y: @from.y + best.y, z: @height })
    }
  } by {
    @column_has_middle(query.layout, column)
  }
}

// Says whether a coordinate is in the largest map or its shell.
spec fn is_in_reach(n: Int) -> Bool { -max_coordinate <= n <= 2 * max_coordinate }

// Says whether the columns from the grid's corner to this one are near enough that nothing
// overflows.
spec fn Search.has_corner(self, x: Int, y: Int) -> Bool {
  0 < @side <= max_coordinate
    and @from.x + @corner.x == @side / 2 - @side
    and @from.y + @corner.y == @side / 2 - @side
    and 0 <= x <= max_coordinate
    and 0 <= y <= max_coordinate
    and 0 <= x * @side <= max_coordinate + @side
    and 0 <= y * @side <= max_coordinate + @side
}

proof fn Search.corner_is_near(self, sites: any Sites, x: Int, y: Int) {
  require @suits(sites), 0 <= x <= 16 * sites.size().x - 16, 0 <= y <= 16 * sites.size().y - 16
  claim @has_corner(x, y),
    max(sites.size().x, sites.size().y) <= max_coordinate,
    @home.cell().is_in(sites.size().cell())
  claim sites.is_valid(), are_in_tiles(sites)
}

proof fn Search.span_is_short(self, sites: any Sites, cubes: Int) {
  require @suits(sites), 0 <= cubes <= 16 * max(sites.size().x, sites.size().y) - 16
  claim 0 <= cubes * @side <= 2 * max_coordinate
}
