// Why the masks have every child that a segment touches, and no cube that it doesn't.

part of segment

spec fn is_run(run: Run, start: Int, delta: Int, side: Int, node: Int) -> Bool {
  run.offset == 4 * side * node - start and run.delta == delta
}

proof fn layer_is_in_slice(
  run: Run,
  start: Int,
  side: Int,
  shift: Int,
  layer: Int,
  node: Int,
  i: Int,
  touch: Contact,
) {
  require 0 <= shift <= 62, side > 0, touch.whole > 0, layer >> shift == 4 * node + i
  require run.offset == 4 * (side << shift) * node - start
  require is_in_layer(start, run.delta, side, layer, touch.part, touch.whole)
  claim line.is_in_slice(run, i, side << shift, touch.part, touch.whole)

  spec (child, cubes) = (4 * node + i, 1 << shift)
  prove child * cubes * (side * touch.whole) <= layer * (side * touch.whole)
}

proof fn crossed_squares_overlap(u: Run, i: Int, v: Run, j: Int, side: Int) {
  require side > 0, line.is_crossed(u, i, v, j, side)
  claim overlap(
    gap(-u.offset, u.delta, side, i),
    u.delta,
    gap(-v.offset, v.delta, side, j),
    v.delta,
    side,
  )
}

proof fn Segment.mask_is_right(
  self,
  level: Int,
  node: Xyz,
  x: Run,
  y: Run,
  z: Run,
  side: ChildSide,
  mask: Brick,
) {
  require 0 <= level <= 31,
    side == @side << (2 * level),
    mask == line.crossed_children(x, y, z, side)
  require is_run(x, @start.x, @delta.x, side, node.x), is_run(y, @start.y, @delta.y, side, node.y)
  require is_run(z, @start.z, @delta.z, side, node.z)
  claim every touch: Contact {
    if @flight().makes(touch) and touch.cube.ancestor(level).parent() == node.cell() {
      has(mask, touch.cube.ancestor(level).place())
    }
  } by {
    spec (cube, bit) = (touch.cube, touch.cube.ancestor(level).place())
    layer_is_in_slice(x, @start.x, @side, 2 * level, cube.x, node.x, coordinate(bit, :x), touch)
    layer_is_in_slice(y, @start.y, @side, 2 * level, cube.y, node.y, coordinate(bit, :y), touch)
    layer_is_in_slice(z, @start.z, @side, 2 * level, cube.z, node.z, coordinate(bit, :z), touch)
    line.no_touch_is_missed(x, y, z, side, bit, touch.part, touch.whole)
  }

  claim every cube: Cell {
    if level == 0 and cube.parent() == node.cell() and has(mask, cube.place()) {
      @flight().crosses(cube)
    }
  } by {
    spec (i, j, k) =
      (coordinate(cube.place(), :x), coordinate(cube.place(), :y), coordinate(cube.place(), :z))
    brick.place_has_coordinates(cube)
    crossed_squares_overlap(x, i, y, j, side)
    crossed_squares_overlap(x, i, z, k, side)
    crossed_squares_overlap(y, j, z, k, side)
    prove @flight().gaps(cube).x == gap(-x.offset, x.delta, side, i)
    prove @flight().gaps(cube).y == gap(-y.offset, y.delta, side, j)
    prove @flight().gaps(cube).z == gap(-z.offset, z.delta, side, k)
  }
}

proof fn bounds_are_exact(layout: Frame, from: Point, to: Point, bounds: Region) {
  require layout.is_box(bounds, from, to)
  claim every cube: Cell {
    bounds.has(cube) == (layout.is_in_grid(cube) and Flight.of(layout, from, to).reaches(cube))
  } by {
    layout.box_is_exact(bounds, from, to, cube)
  }
}

proof fn Segment.overlap_is_bounds_mask(self, level: Int, node: Xyz, region: Region, mask: Brick) {
  require region.low.cell() == @bounds.low.cell().ancestor(level)
  require region.high.cell() == @bounds.high.cell().ancestor(level),
    mask == brick.overlap(node, region)
  claim @is_bounds_mask(level, node, mask)

  prove every cube: Cell {
    if @bounds.has(cube) and cube.ancestor(level).parent() == node.cell() {
      has(mask, cube.ancestor(level).place())
    }
  } by {
    cube.ancestors_keep_order(@bounds.low.cell(), level)
  }
}

pub spec fn Fraction.is_in_range(self) -> Bool {
  @part.abs() <= 4 * max_coordinate and 0 < @whole <= 2 * max_coordinate
}

proof fn product_is_small(part: Int, whole: Int) {
  require part.abs() <= 4 * max_coordinate, 0 < whole <= 2 * max_coordinate
  claim (part * whole).abs() <= 8 * max_coordinate * max_coordinate
}

proof fn ends_are_in_range(layout: Frame, a: Int, b: Int, count: Int) {
  require count >= 1, count * layout.side <= max_coordinate

  spec (first, last) = (layout.first_touched(a, b), layout.last_touched(a, b, count))
  claim last <= count + 1 <= max_coordinate / layout.side + 1
  claim if 0 <= a < count * layout.side { first <= last }
}

proof fn Segment.cube_is_near(self, cube: Xyz) {
  require @is_in_range(), @bounds.has(cube.cell())
  claim 0 <= cube.x * @side <= 2 * max_coordinate,
    0 <= cube.y * @side <= 2 * max_coordinate,
    0 <= cube.z * @side <= 2 * max_coordinate
}

// The lowest level that holds the bounds has children that are no longer than they are.
pub proof fn Segment.top_can_split(self, level: Int) {
  spec high = @bounds.high.cell()

  require @is_in_range(), not @bounds.is_empty(), 0 <= level <= 31
  require level == 0 or @bounds.low.cell().ancestor(level) != high.ancestor(level)

  claim @can_split(level), level == 0 or 1 << (2 * level) <= max(high.x, max(high.y, high.z))
}

pub proof fn Segment.parent_is_spanned(self, level: Int, child: Cell) {
  require 0 <= level <= 30, @bounds.spans(level, child)
  claim @bounds.spans(level + 1, child.parent())

  @bounds.low.cell().parent_is_next_ancestor(level)
  @bounds.high.cell().parent_is_next_ancestor(level)
}

proof fn corner_is_near(node: Int, high: Int, side: CubeSide, level: Int) {
  require 0 <= level <= 14, 0 <= node <= high >> (2 * level + 2), high <= max_coordinate / side + 1
  claim node <= max_coordinate, 0 <= 4 * (side << (2 * level)) * node <= 2 * max_coordinate
}

pub proof fn Segment.node_is_near(self, level: Int, node: Xyz) {
  require @is_in_range(), 0 <= level <= 14, @bounds.spans(level + 1, node.cell())

  spec side = @side << (2 * level)
  claim 0 <= node.x <= max_coordinate, 0 <= 4 * side * node.x <= 2 * max_coordinate
  claim 0 <= node.y <= max_coordinate, 0 <= 4 * side * node.y <= 2 * max_coordinate
  claim 0 <= node.z <= max_coordinate, 0 <= 4 * side * node.z <= 2 * max_coordinate

  corner_is_near(node.x, @bounds.high.x, @side, level)
  corner_is_near(node.y, @bounds.high.y, @side, level)
  corner_is_near(node.z, @bounds.high.z, @side, level)
}
