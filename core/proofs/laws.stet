// The rules that are about several calls. Each is a function that makes those calls, and is only
// here to be proved.

part of airspace

internal type Mark =
  | surveyed(Cube, Cube)
  | surveyed_by_points(Point, Point)
  | ground(Cube, Cube)
  | occupied(Cube, Cube)
  | occupied_by_points(Point, Point)
  | wire(Point, Point)

// Returns what a mark would make of a cube in a new survey.
spec fn Mark.kind_at(self, layout: Frame, at: Cell) -> Kind {
  opaque

  if not layout.is_in_map(at) { return :unsurveyed }
  match self {
    :surveyed(a, b) if is_in_box(at, a, b) => :clear
    :surveyed_by_points(a, b) if layout.is_inside_box(at, a, b) => :clear
    :ground(a, b) if is_in_box(at, a, b) => :ground
    :occupied(a, b) if is_in_box(at, a, b) => :obstacle
    :occupied_by_points(a, b) if layout.touches_box(at, a, b) => :obstacle
    :wire(a, b) if Flight.of(layout, a, b).touches(at) => :obstacle
    else => :unsurveyed
  }
}

// Where marks overlap, the kind with the highest rank wins.
spec fn rank_of(kind: Kind) -> Int {
  match kind {
    :unsurveyed => 0
    :clear => 1
    :ground => 2
    :obstacle => 3
  }
}

fn Survey.mark(edit self, mark: Mark) {
  claim @frame == old @frame
  claim every at: Cell {
    (was, kind) = ((old self).kind_at(at), mark.kind_at(@frame, at))
    @kind_at(at) == if rank_of(kind) > rank_of(was) { kind } else { was }
  }

  match mark {
    :surveyed(a, b) => @mark_surveyed(a, b)
    :surveyed_by_points(a, b) => @mark_surveyed_by_points(a, b)
    :ground(a, b) => @mark_ground(a, b)
    :occupied(a, b) => @mark_occupied(a, b)
    :occupied_by_points(a, b) => @mark_occupied_by_points(a, b)
    :wire(a, b) => @mark_wire(a, b)
  }
}

// Says whether a cube has the highest kind that an earlier survey or any of the marks gives it.
spec fn Survey.is_highest(self, at: Cell, start: Survey, marks: [Mark]) -> Bool {
  kind = @kind_at(at)
  rank_of(start.kind_at(at)) <= rank_of(kind)
    and (every mark in marks { rank_of(mark.kind_at(start.frame, at)) <= rank_of(kind) })
    and (kind == start.kind_at(at) or any mark in marks { kind == mark.kind_at(start.frame, at) })
}

fn Survey.after(self, marks: [Mark]) -> Survey {
  claim result.frame == @frame, every at: Cell { result.is_highest(at, self, marks) }

  var survey = self
  for done, mark in marks {
    // A mark only ever raises a cube's kind, so each has the highest that it's been given so far.
    invariant survey.frame == @frame, every at: Cell { survey.is_highest(at, self, marks[..done]) }

    survey.mark(mark)
  }

  survey
}

// The same marks make the same map in any order, even if some are repeated.
internal fn grow_in_two_orders(
  start: Survey,
  marks: [Mark],
  shuffled: [Mark],
  margin: Margin,
) -> (Airspace, Airspace) {
  proved require every mark in marks { shuffled.has(mark) }
  proved require every mark in shuffled { marks.has(mark) }
  claim every at: Cell { result.0.cause_at(at) == result.1.cause_at(at) }
  claim every at: Cell { result.0.found.kind_at(at) == result.1.found.kind_at(at) }

  (first, second) = (start.after(marks), start.after(shuffled))
  prove every at: Cell { first.kind_at(at) == second.kind_at(at) }
  prove every at: Cell { first.cause_at(at) == second.cause_at(at) }
  (first.grow(margin), second.grow(margin))
}

// Says whether the point that's `part / whole` of the way from one coordinate to another is between
// two faces, or on one.
spec fn passes_between(from: Int, to: Int, a: Int, b: Int, part: Int, whole: Int) -> Bool {
  min(a, b) * whole <= from * whole + part * (to - from) <= max(a, b) * whole
}

// Returns the layer of the grid that holds that point.
spec fn layer_passed(from: Int, to: Int, side: Int, part: Int, whole: Int) -> Int {
  opaque

  if side * whole > 0 {
    (from * whole + part * (to - from)).floor_div(side * whole) + 1
  } else {
    0
  }
}

proof fn passed_layer_is_touched(
  layout: Frame,
  from: Int,
  to: Int,
  a: Int,
  b: Int,
  part: Int,
  whole: Int,
) {
  require whole > 0, passes_between(from, to, a, b, part, whole)

  spec (side, layer) = (layout.side, layer_passed(from, to, layout.side, part, whole))
  claim contact.is_in_layer(from + side, to - from, side, layer, part, whole)
  claim layout.layer_touches(layer, a, b)
}

// A segment that has a point in an occupied box, or on a face, an edge or a corner of it, is never
// clear. That holds wherever the box is, and whatever is marked before or after it.
internal fn fly_into_box(
  start: Survey,
  marks: [Mark],
  margin: Margin,
  corner: Point,
  opposite: Point,
  from: Point,
  to: Point,
  part: Int,
  whole: Int,
) -> (Bool, Obstruction?) {
  proved require marks.has(:occupied_by_points(corner, opposite)),
    contact.is_on_segment(part, whole)
  proved require passes_between(from.x, to.x, corner.x, opposite.x, part, whole),
    passes_between(from.y, to.y, corner.y, opposite.y, part, whole),
    passes_between(from.z, to.z, corner.z, opposite.z, part, whole)
  claim not result.0, result.1 is not none

  spec (layout, side) = (start.frame, start.frame.side)
  spec cube = Cell {
    x: layer_passed(from.x, to.x, side, part, whole),
    y: layer_passed(from.y, to.y, side, part, whole),
    z: layer_passed(from.z, to.z, side, part, whole),
  }

  proof {
    passed_layer_is_touched(layout, from.x, to.x, corner.x, opposite.x, part, whole)
    passed_layer_is_touched(layout, from.y, to.y, corner.y, opposite.y, part, whole)
    passed_layer_is_touched(layout, from.z, to.z, corner.z, opposite.z, part, whole)
  }

  survey = start.after(marks)
  prove if layout.is_in_map(cube) { survey.kind_at(cube) == :obstacle } by {
    prove Mark.occupied_by_points(corner, opposite).kind_at(layout, cube) == :obstacle
  }

  map = survey.grow(margin)
  prove map.obstructs(from, to, Contact { cube, part, whole })
  (map.is_clear(from, to), map.first_obstruction(from, to))
}
