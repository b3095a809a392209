// A grown map as a list of boxes, since a grown box is a box. Like the model, it's written from the
// spec and calls none of the package's code, but it's quick at any size and with any margin.

import airspace { Cause, Cube, Margin, Point }
import random
import ./maps/worlds { any_world }
import ./model { Block, Model, Time, cube, first_touch_of_block, point }

// Each box has its lowest corner first.
pub type Boxes { map: Model, obstacles: List<Block>, blocked: List<Block> }

pub fn Boxes.new(map: Model, margin: Margin) -> Boxes {
  obstacles = (map.occupied + map.ground).filter_map(block => part_in(block, map.whole()))

  // One layer around the map stands for everything outside it.
  var unsurveyed: List<Block> = [widened(map.whole(), Margin.all(1))]
  for surveyed in map.surveyed.filter_map(block => part_in(block, map.whole())) {
    unsurveyed = unsurveyed.flat_map(box => without(box, surveyed))
  }

  Boxes {
    map,
    obstacles: obstacles.map(box => widened(box, margin)),
    blocked: (obstacles + unsurveyed).map(box => widened(box, margin)),
  }
}

fn widened(box: Block, by: Margin) -> Block {
  Block {
    corner: cube(box.corner.x - by.x, box.corner.y - by.y, box.corner.z - by.z),
    opposite: cube(box.opposite.x + by.x, box.opposite.y + by.y, box.opposite.z + by.z),
  }
}

fn lesser(a: Cube, b: Cube) -> Cube { cube(min(a.x, b.x), min(a.y, b.y), min(a.z, b.z)) }

fn greater(a: Cube, b: Cube) -> Cube { cube(max(a.x, b.x), max(a.y, b.y), max(a.z, b.z)) }

fn box_from(low: Cube, high: Cube) -> Block? {
  if lesser(low, high) == low { Block { corner: low, opposite: high } } else { none }
}

fn part_in(block: Block, box: Block) -> Block? {
  box_from(
    greater(lesser(block.corner, block.opposite), box.corner),
    lesser(greater(block.corner, block.opposite), box.opposite),
  )
}

// Returns the pieces of a box that are on each of the six sides of a hole.
fn without(box: Block, hole: Block) -> List<Block> {
  gone = part_in(hole, box) else return [box]
  (low, high, first, last) = (box.corner, box.opposite, gone.corner, gone.opposite)
  [
    (low, Cube { ..high, x: first.x - 1 }),
    (Cube { ..low, x: last.x + 1 }, high),
    (Cube { ..low, x: first.x }, cube(last.x, first.y - 1, high.z)),
    (cube(first.x, last.y + 1, low.z), Cube { ..high, x: last.x }),
    (Cube { ..first, z: low.z }, Cube { ..last, z: first.z - 1 }),
    (Cube { ..first, z: last.z + 1 }, Cube { ..last, z: high.z }),
  ].filter_map(((from, to)) => box_from(from, to))
}

pub fn Boxes.blocked_by(self, at: Cube) -> Cause? {
  if not @map.is_in_map(at) { return :unsurveyed }
  if @obstacles.any(box => box.has(at)) { return :obstacle }
  if @blocked.any(box => box.has(at)) { :unsurveyed } else { none }
}

// Returns when a segment first touches anything that's blocked.
pub fn Boxes.first_touch(self, from: Point, to: Point) -> Time? {
  side = @map.side
  start = cube(from.x.floor_div(side), from.y.floor_div(side), from.z.floor_div(side))
  if not @map.is_in_map(start) { return Time { part: 0, whole: 1 } }

  var earliest: Time? = none
  for box in @blocked {
    time = first_touch_of_block(from, to, box, side) else continue
    if earliest is some(best) and not time.is_before(best) { continue }
    earliest = time
  }

  earliest
}

// Returns the foot of each column that's clear between two heights, by y and then by x.
pub fn Boxes.clear_spots(self, top: Int, down_to: Int) -> List<Point> {
  (side, extent) = (@map.side, @map.extent)
  (low, high) = (min(top, down_to), max(top, down_to))
  var is_clear = List.filled(extent.x * extent.y, 0 < low and high < extent.z * side)
  for box in @blocked {
    if box.corner.z * side > high or (box.opposite.z + 1) * side < low { continue }
    for y in max(box.corner.y, 0)..min(box.opposite.y + 1, extent.y) {
      for x in max(box.corner.x, 0)..min(box.opposite.x + 1, extent.x) {
        is_clear[x + extent.x * y] = false
      }
    }
  }

  var spots = List<Point>()
  for i in 0..is_clear.size {
    if is_clear[i] {
      spots.push(point(i % extent.x * side + side / 2, i / extent.x * side + side / 2, down_to))
    }
  }

  spots
}

test "the list of boxes agrees with the model on every cube" (seed: u64) {
  var rng = random.new(seed)
  map = any_world(edit rng).model
  margin = Margin { x: rng.below(3), y: rng.below(2), z: rng.below(2) }
  boxes = Boxes(map, margin)
  for at in map.cubes() { expect boxes.blocked_by(at) == map.blocked_near(at, margin) }
}
