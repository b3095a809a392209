// These look inside a survey. The tests that only use the public calls are in tests/.

import random { Rng }
import ./core/brick

// Returns the ids of the nodes whose cubes are all in the set, or all out of it.
fn uniform_ids(cubes: Marks) -> List<volume.NodeId> {
  cubes.entries().ids.filter(id => {
    var node: volume.Node = [0; 64]
    cubes.read_node(id, edit node)
    node.all(word => word == 0) or node.all(word => word == brick.full)
  })
}

// Cuts a map into equal boxes, and returns them in any order. They may be single cubes.
fn any_pieces(edit rng: Rng, extent: Extent) -> List<(Cube, Cube)> {
  size = [0, 1, 2].map(_ => [1, 1, 2, 4, 7, 20, 50][rng.below(7)])
  var pieces = List<(Cube, Cube)>()
  for z in 0..extent.z by size[2] {
    for y in 0..extent.y by size[1] {
      for x in 0..extent.x by size[0] {
        opposite = Cube { x: x + size[0] - 1, y: y + size[1] - 1, z: z + size[2] - 1 }
        pieces.push((Cube { x, y, z }, opposite))
      }
    }
  }

  rng.shuffle(edit pieces)
  pieces
}

// Occupies a box with a wire along each of its rows.
fn Survey.mark_wires(edit self, corner: Cube, opposite: Cube) {
  side = @frame.side
  for z in corner.z..=opposite.z {
    for y in corner.y..=opposite.y {
      from = Point { x: corner.x * side + 1, y: y * side + 1, z: z * side + 1 }
      @mark_wire(from, Point { ..from, x: opposite.x * side + 1 })
    }
  }
}

test "empty and full space takes only its entry in the table, however it's marked" (seed: u64) {
  var rng = random.new(seed)
  extent = Extent { x: 47, y: 31, z: 31 }
  var survey = Survey.new(extent, 10)
  share_of_wires = [0.0, 0.5, 1.0][rng.below(3)]
  for (corner, opposite) in any_pieces(edit rng, extent) {
    survey.mark_surveyed(corner, opposite)
    if rng.chance(share_of_wires) {
      survey.mark_wires(corner, opposite)
    } else {
      survey.mark_occupied(corner, opposite)
    }
  }

  // Two nodes are wholly in the map, and the last along each axis are wholly outside it.
  for (cubes, inside, outside) in [
    (survey.solids.occupied, volume.full, volume.empty),
    (survey.unsurveyed, volume.empty, volume.full),
  ] {
    ids = uniform_ids(cubes)
    expect ids.count(id => id == inside) == 2
    expect ids.all(id => id == inside or id == outside)
  }
}

test "ground is told from what's occupied, in whatever order they're marked" {
  var survey = Survey.new(Extent { x: 9, y: 9, z: 9 }, 10)
  (first, last) = (Cube { x: 0, y: 0, z: 0 }, Cube { x: 8, y: 0, z: 0 })
  turn_of_ground = each(0..4)
  for turn in 0..4 {
    if turn == turn_of_ground { survey.mark_ground(last, first) }
    match turn {
      0 => survey.mark_occupied(first, first)
      1 => survey.mark_occupied(Cube { ..first, x: 2 }, Cube { ..first, x: 3 })
      2 => survey.mark_wire(Point { x: 52, y: 5, z: 5 }, Point { x: 58, y: 5, z: 5 })
      else => survey.mark_surveyed(first, last)
    }
  }

  obstacles = survey.solids.obstacles()
  for x in 0..9 {
    expect survey.blocked_by(Cube { ..first, x }) == :obstacle
    expect obstacles.has(Xyz { x: x + 1, y: 1, z: 1 }) == [0, 2, 3, 5].has(x)
  }
}

// Nothing else calls the laws, and they'd say nothing if no call could meet their conditions.
test "the laws about marks apply to a net across a surveyed room" {
  (start, margin) = (Survey.new(Extent { x: 9, y: 9, z: 9 }, 10), Margin.all(0))
  (corner, opposite) = (Point { x: 45, y: 0, z: 0 }, Point { x: 45, y: 90, z: 90 })
  marks: List<Mark> = [
    :occupied_by_points(corner, opposite),
    :surveyed_by_points(Point { ..corner, x: 0 }, Point { ..opposite, x: 90 }),
  ]

  (from, to) = (Point { x: 5, y: 5, z: 5 }, Point { x: 85, y: 5, z: 5 })
  (is_clear, hit) = fly_into_box(start, marks, margin, corner, opposite, from, to, 1, 2)
  expect not is_clear and hit?.cube == Cube { x: 4, y: 0, z: 0 }

  (first, second) = grow_in_two_orders(start, marks, marks.reversed(), margin)
  expect first.first_obstruction(from, to) == hit and second.first_obstruction(from, to) == hit
}
