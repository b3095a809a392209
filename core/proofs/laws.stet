// The rules that are about several calls. Each is a function that makes those calls, and is only
// here to be proved.

part of airspace

internal type Mark =
  | surveyed(Cube, Cube)
  | surveyed_by_points(Point, Point)
  | ground(Cube, Cube)
  | occupied(Cube, Cube)
  | occupied_by_points(Point, Point)
  | wire(Point, Point)

// Returns what a mark would make of a cube in a new survey.
spec fn Mark.kind_at(self, layout: Frame, at: Cell) -> Kind {
  opaque

  if not layout.is_in_map(at) { return :unsurveyed }
  match self {
    :surveyed(a, b) if is_in_box(at, a, b) => :clear
    :surveyed_by_points(a, b) if layout.is_inside_box(at, a, b) => :clear
    :ground(a, b) if is_in_box(at, a, b) => :ground
    :occupied(a, b) if is_in_box(at, a, b) => :obstacle
    :occupied_by_points(a, b) if layout.touches_box(at, a, b) => :obstacle
    :wire(a, b) if Flight.of(layout, a, b).touches(at) => :obstacle
    else => :unsurveyed
  }
}

// Where marks overlap, the kind with the highest rank wins.
spec fn rank_of(kind: Kind) -> Int {
  match kind {
    :unsurveyed => 0
    :clear => 1
    :ground => 2
    :obstacle => 3
  }
}

fn Survey.mark(edit self, mark: Mark) {
  claim @frame == old @frame
  claim every at: Cell {
    (was, kind) = ((old self).kind_at(at), mark.kind_at(@frame, at))
    @kind_at(at) == if rank_of(kind) > rank_of(was) { kind } else { was }
  }

  match mark {
    :surveyed(a, b) => @mark_surveyed(a, b)
    :surveyed_by_points(a, b) => @mark_surveyed_by_points(a, b)
    :ground(a, b) => @mark_ground(a, b)
    :occupied(a, b) => @mark_occupied(a, b)
    :occupied_by_points(a, b) => @mark_occupied_by_points(a, b)
    :wire(a, b) => @mark_wire(a, b)
  }
}

// Says whether a cube has the highest kind that an earlier survey or any of the marks gives it.
spec fn Survey.is_highest(self, at: Cell, start: Survey, marks: [Mark]) -> Bool {
  kind = @kind_at(at)
  rank_of(start.kind_at(at)) <= rank_of(kind)
    and (every mark in marks { rank_of(mark.kind_at(start.frame, at)) <= rank_of(kind) })
    and (kind == start.kind_at(at) or any mark in marks { kind == mark.kind_at(start.frame, at) })
}

fn Survey.after(self, marks: [Mark]) -> Survey {
  claim result.frame == @frame, every at: Cell { result.is_highest(at, self, marks) }

  var survey = self
  for done, mark in marks {
    invariant survey.frame == @frame, every at: Cell { survey.is_highest(at, self, marks[..done]) }

    survey.mark(mark)
  }

  survey
}

// The same marks make the same map in any order, even if some are repeated.
internal fn grow_in_two_orders(
  start: Survey,
  marks: [Mark],
  shuffled: [Mark],
  margin: Margin,
) -> (Airspace, Airspace) {
  proved require every mark in marks { shuffled.has(mark) }
  proved require every mark in shuffled { marks.has(mark) }
  claim every at: Cell { result.0.cause_at(at) == result.1.cause_at(at) }
  claim every at: Cell { result.0.found.kind_at(at) == result.1.found.kind_at(at) }

  (first, second) = (start.after(marks), start.after(shuffled))
  prove every at: Cell { first.kind_at(at) == second.kind_at(at) }
  prove every at: Cell { first.cause_at(at) == second.cause_at(at) }
  (first.grow(margin), second.grow(margin))
}
