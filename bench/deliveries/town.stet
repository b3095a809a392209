// A generated town, and the routes that drones fly over it.

import airspace { Cube, Point }
import random { Rng }

pub const meter = 1000
pub const cube_side = 500
pub const height = 300

// The town is laid out in square blocks of this many cubes, with a street along two sides of each.
const block = 100

pub data Span { corner: Cube, opposite: Cube }

pub data Leg { from: Point, to: Point }

// The town is `size` cubes square. The ground has one height in each plot of 20 by 20 cubes.
pub type Town { pub readonly size: Int, ground: List<u8> }

pub fn Town.new(size: Int) -> Town {
  plots = size / 20
  Town { size, ground: List.filled_by(plots * plots, i => hill(F64(i % plots), F64(i / plots))) }
}

fn hill(x: F64, y: F64) -> u8 {
  waves = 11.0 * (x / 19.0).sin() * (y / 23.0).cos() + 5.0 * ((x + 2.0 * y) / 17.0).sin()
  u8((20.0 + waves).to_int() else panic("a sine is finite"))
}

// Returns the highest layer of ground in a column.
fn Town.ground_at(self, x: Int, y: Int) -> Int { @ground[x / 20 + y / 20 * (@size / 20)] }

// Returns the height of the ground's surface under a point.
pub fn Town.ground_under(self, at: Point) -> Int {
  (@ground_at(at.x / cube_side, at.y / cube_side) + 1) * cube_side
}

pub fn Town.block_count(self) -> Int { (@size / block).pow(2) }

fn span(x: Int, y: Int, z: Int, last_x: Int, last_y: Int, last_z: Int) -> Span {
  Span { corner: Cube { x, y, z }, opposite: Cube { x: last_x, y: last_y, z: last_z } }
}

// The strips overlap, but every third one was broken off for a while, which leaves a gap.
pub fn Town.strips(self, edit rng: Rng) -> List<Span> {
  var strips = List<Span>()
  for n in 0..@size.ceil_div(190) {
    y = 190 * n - rng.between(5, 25)
    last_y = 190 * (n + 1) + rng.between(5, 25)
    stop = if n % 3 == 1 { rng.below(@size) } else { @size }
    strips.push(span(0, y, 0, stop, last_y, height - 1))
    strips.push(span(stop + rng.between(20, 60), y, 0, @size + 60, last_y, height - 1))
  }

  strips
}

pub fn Town.plots(self) -> List<Span> {
  plots = @size / 20
  List.filled_by(plots * plots, i => {
    x = i % plots * 20
    y = i / plots * 20
    span(x, y, 0, x + 19, y + 19, @ground[i])
  })
}

// Each block has one building, and a few of them are towers.
pub fn Town.buildings(self, edit rng: Rng) -> List<Span> {
  blocks = @size / block
  List.filled_by(@block_count(), i => {
    x = i % blocks * block + rng.between(28, 40)
    y = i / blocks * block + rng.between(28, 40)
    floor = @ground_at(x, y)
    roof = floor + if rng.chance(0.04) { rng.between(60, 160) } else { rng.between(12, 40) }
    span(x, y, floor - 2, x + rng.between(20, 50), y + rng.between(20, 50), roof)
  })
}

// Returns where a tree stands. The first ones make a wood that's too dense to land in.
fn Town.place_of_tree(self, edit rng: Rng, n: Int) -> (Int, Int) {
  rows = @size * 14 / 1000
  if n >= rows * rows {
    return (rng.below(@size * cube_side), rng.below(@size * cube_side))
  }

  edge = @size * cube_side / 5
  (edge + n % rows * 9 * meter + rng.below(meter), edge + n / rows * 9 * meter + rng.below(meter))
}

// Returns a thousand lidar returns from one tree, most of them from its crown.
pub fn Town.tree(self, edit rng: Rng, n: Int) -> List<Point> {
  (x, y) = @place_of_tree(edit rng, n)
  foot = @ground_under(Point { x, y, z: 0 })
  radius = rng.between(2500, 4500)
  middle = foot + radius + rng.between(2 * meter, 8 * meter)
  var returns = List.filled_by(30, _ => Point { x, y, z: rng.between(foot, middle) })
  while returns.size < 1000 {
    offset = [0, 1, 2].map(_ => rng.between(-radius, radius))
    if offset.sum(part => part * part) <= radius * radius {
      returns.push(Point { x: x + offset[0], y: y + offset[1], z: middle + offset[2] })
    }
  }

  returns
}

// Returns a wire along one of a block's streets.
pub fn Town.wire(self, edit rng: Rng) -> Leg {
  blocks = @size / block
  start = Point {
    x: rng.below(blocks - 1) * block * cube_side + rng.below(2 * meter),
    y: rng.below(blocks - 1) * block * cube_side + rng.below(2 * meter),
    z: 0,
  }

  along = rng.between(45 * meter, 55 * meter)
  across = rng.below(2 * meter)
  (x, y) = if rng.chance(0.5) { (along, across) } else { (across, along) }
  Leg {
    from: @above(start, rng.between(8 * meter, 11 * meter)),
    to: @above(Point { x: start.x + x, y: start.y + y, z: 0 }, rng.between(8 * meter, 11 * meter)),
  }
}

fn Town.above(self, at: Point, clearance: Int) -> Point {
  Point { ..at, z: @ground_under(at) + clearance }
}

// Drones keep 10 m from the edge of town.
fn Town.is_in_limits(self, x: Int, y: Int) -> Bool {
  10 * meter <= min(x, y) and max(x, y) < @size * cube_side - 10 * meter
}

// Returns a point at the same height, and at a distance over the ground that's in a range.
fn Town.some_way_from(self, edit rng: Rng, from: Point, least: Int, most: Int) -> Point {
  loop {
    distance = F64(rng.between(least, most))
    angle = rng.float() * 360.0.to_radians()
    x = from.x + ((distance * angle.cos()).to_int() else panic("a cosine is finite"))
    y = from.y + ((distance * angle.sin()).to_int() else panic("a sine is finite"))
    if @is_in_limits(x, y) { return Point { x, y, z: from.z } }
  }
}

// Adds slanting legs among the trees, wires and roofs, and returns where they end.
fn Town.add_slants(self, edit rng: Rng, edit legs: List<Leg>, start: Point, count: Int) -> Point {
  var at = @above(start, rng.between(14 * meter, 34 * meter))
  for _ in 0..count {
    ahead = @some_way_from(edit rng, at, 5 * meter, 46 * meter)
    next = @above(ahead, rng.between(14 * meter, 34 * meter))
    legs.push(Leg { from: at, to: next })
    at = next
  }

  at
}

// Adds a route's 20 legs: a climb, 4 slanting legs, 9 level ones, 5 slanting ones and a descent.
pub fn Town.add_route(self, edit rng: Rng, edit legs: List<Leg>) {
  last = @size * cube_side - 11 * meter
  pad = Point { x: rng.between(10 * meter, last), y: rng.between(10 * meter, last), z: 0 }
  legs.push(Leg { from: @above(pad, 6500), to: @above(pad, rng.between(40 * meter, 100 * meter)) })

  var at = @add_slants(edit rng, edit legs, pad, 4)
  for _ in 0..9 {
    at.z = rng.between(40, 120) * meter
    next = @some_way_from(edit rng, at, 100 * meter, 1000 * meter)
    legs.push(Leg { from: at, to: next })
    at = next
  }

  door = @add_slants(edit rng, edit legs, at, 5)
  legs.push(Leg { from: door, to: @above(door, 6500) })
}

pub fn Leg.any_point(self, edit rng: Rng) -> Point {
  share = rng.below(1001)
  Point {
    x: @from.x + (@to.x - @from.x) * share / 1000,
    y: @from.y + (@to.y - @from.y) * share / 1000,
    z: @from.z + (@to.z - @from.z) * share / 1000,
  }
}
