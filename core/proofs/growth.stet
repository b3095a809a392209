// Why one pass reaches exactly as far as its step, across the faces of bricks and nodes.

part of growth

spec fn word_of(line: [Brick], at: Int) -> Brick { line.get(at) else 0 }

// Returns the cubes of the bricks that are from `first` to `last` along from a slot of the middle.
spec fn gathered(line: [Brick], slot: Int, first: Int, last: Int) -> Brick {
  decreases last - first + 1
  claim every bit in 0..64 {
    has(result, bit)
      == any offset in first..last + 1 { has(word_of(line, 64 + 16 * offset + slot), bit) }
  }

  if first > last { return 0 }
  (sooner, own) = (gathered(line, slot, first, last - 1), word_of(line, 64 + 16 * last + slot))
  proof brick.bits_of_either(sooner, own)
  sooner | own
}

proof fn gathered_in_parts(line: [Brick], slot: Int, first: Int, last: Int, inflow: Inflow) {
  require inflow.first <= first, last <= inflow.last

  spec common = gathered(line, slot, first, last)
  spec lower = gathered(line, slot, inflow.first, min(first - 1, inflow.last))
  spec upper = gathered(line, slot, max(last + 1, inflow.first), inflow.last)
  spec all = gathered(line, slot, inflow.first, inflow.last)
  claim common | lower | upper == all

  brick.same_bits_are_equal(common | lower | upper, all)
}

spec fn Inflow.gives(self, line: [Brick], slot: Int) -> Brick {
  opaque

  @shift.apply(gathered(line, slot, @first, @last))
}

// Returns what a slot of the middle node receives from the first few inflows.
spec fn received(line: [Brick], inflows: [Inflow; 7], count: Int, slot: Int) -> Brick {
  require 0 <= count <= 7
  decreases count
  claim every bit in 0..64 {
    has(result, bit) == any i in 0..count { has(inflows[i].gives(line, slot), bit) }
  }

  if count == 0 { return 0 }
  (sooner, own) = (received(line, inflows, count - 1, slot), inflows[count - 1].gives(line, slot))
  proof brick.bits_of_either(sooner, own)
  sooner | own
}

// Returns where a pass puts the brick that was in a slot.
spec fn turned(slot: Int) -> Int { 4 * slot.floor_mod(16) + slot.floor_div(16) }

spec fn Inflow.is_by(self, axis: Axis, distance: Int, reach: Int) -> Bool {
  @shift.is_by(axis, distance)
    and @first == (distance - reach).ceil_div(4)
    and @last == (distance + reach).floor_div(4)
}

spec fn are_inflows(inflows: [Inflow; 7], axis: Axis, reach: Int) -> Bool {
  0 <= reach <= 16 and every i in 0..7 { inflows[i].is_by(axis, i - 3, reach) }
}

// A line has 48 cubes along its axis. This says whether the one that's level with a bit of a slot
// is set.
spec fn line_has(line: [Brick], axis: Axis, slot: Int, bit: Int, position: Int) -> Bool {
  opaque

  moved = (position.floor_mod(4) - coordinate(bit, axis)) * brick.stride(axis)
  has(word_of(line, 16 * position.floor_div(4) + slot.floor_mod(16)), bit + moved)
}

spec fn position_of(axis: Axis, slot: Int, bit: Int) -> Int {
  16 + 4 * (slot / 16) + coordinate(bit, axis)
}

spec fn is_in_reach(line: [Brick], axis: Axis, reach: Int, slot: Int, bit: Int) -> Bool {
  own = position_of(axis, slot, bit)
  any position in own - reach..own + reach + 1 { line_has(line, axis, slot, bit, position) }
}

proof fn inflow_is_in_reach(
  line: [Brick],
  inflow: Inflow,
  axis: Axis,
  distance: Int,
  reach: Int,
  slot: Int,
  bit: Int,
) {
  require inflow.is_by(axis, distance, reach), -3 <= distance <= 3, 0 <= slot < 64, 0 <= bit < 64
  require has(inflow.gives(line, slot), bit)
  claim is_in_reach(line, axis, reach, slot, bit)

  unfold inflow.gives(line, slot)
  inflow.shift.is_exact(gathered(line, slot, inflow.first, inflow.last), axis, distance, bit)
  prove every offset in inflow.first..inflow.last + 1 {
    if has(word_of(line, 64 + 16 * offset + slot), bit - distance * brick.stride(axis)) {
      is_in_reach(line, axis, reach, slot, bit)
    }
  } by {
    spec position = position_of(axis, slot, bit) + 4 * offset - distance
    prove line_has(line, axis, slot, bit, position)
  }
}

proof fn reach_is_in_inflow(
  line: [Brick],
  inflows: [Inflow; 7],
  axis: Axis,
  reach: Int,
  slot: Int,
  bit: Int,
  position: Int,
) {
  require are_inflows(inflows, axis, reach), 0 <= slot < 64, 0 <= bit < 64
  require (position - position_of(axis, slot, bit)).abs() <= reach,
    line_has(line, axis, slot, bit, position)
  claim has(received(line, inflows, 7, slot), bit)

  spec distance = coordinate(bit, axis) - position.floor_mod(4)
  spec inflow = inflows[distance + 3]
  spec offset = position.floor_div(4) - 4 - slot / 16
  spec sources = gathered(line, slot, inflow.first, inflow.last)
  unfold inflow.gives(line, slot)
  prove inflow.is_by(axis, distance, reach), inflow.first <= offset <= inflow.last
  prove has(word_of(line, 64 + 16 * offset + slot), bit - distance * brick.stride(axis))
  inflow.shift.is_exact(sources, axis, distance, bit)
}

// The shifts reach exactly as far as they should, wherever the bricks' faces fall.
proof fn shifts_cross_faces(
  line: [Brick],
  inflows: [Inflow; 7],
  axis: Axis,
  reach: Int,
  slot: Int,
  bit: Int,
) {
  require are_inflows(inflows, axis, reach), 0 <= slot < 64, 0 <= bit < 64
  claim has(received(line, inflows, 7, slot), bit) == is_in_reach(line, axis, reach, slot, bit)

  spec own = position_of(axis, slot, bit)
  prove every i in 0..7 {
    if has(inflows[i].gives(line, slot), bit) { is_in_reach(line, axis, reach, slot, bit) }
  } by {
    inflow_is_in_reach(line, inflows[i], axis, i - 3, reach, slot, bit)
  }

  prove every position in own - reach..own + reach + 1 {
    if line_has(line, axis, slot, bit, position) { has(received(line, inflows, 7, slot), bit) }
  } by {
    reach_is_in_inflow(line, inflows, axis, reach, slot, bit, position)
  }
}

spec fn Trio.id_at(self, index: Int) -> Int {
  if index < 64 { @before } else if index < 128 { @own } else { @after }
}

spec fn line_of(source: any Cubes, trio: Trio) -> [Brick] {
  opaque

  claim result.size == 192,
    every i in 0..192 { result[i] == source.brick_of(trio.id_at(i), i % 64) }

  range_list(0, 192).map(i => source.brick_of(trio.id_at(i), i % 64))
}

// What stays the same throughout a pass.
spec data Pass { window: Region, axis: Axis, step: Int, inflows: [Inflow; 7] }

spec fn Pass.is_valid(self) -> Bool {
  @step >= 0 and are_inflows(@inflows, @axis, min(@step, longest_step))
}

spec fn Pass.trio_of(self, source: any Cubes, node: Cell) -> Trio {
  opaque

  (table, apart) = (source.table(), @step.ceil_div(16))
  Trio {
    before: table.id_of(node.moved(@axis, -apart)),
    own: table.id_of(node),
    after: table.id_of(node.moved(@axis, apart)),
  }
}

// Says whether an id stands for what a trio grows into.
spec fn Pass.is_outcome(self, source: any Cubes, nodes: [Node], trio: Trio, id: NodeId) -> Bool {
  opaque

  trio.own == volume.full and id == volume.full
    or trio == nothing and id == volume.empty
    or id < nodes.size and every slot in 0..64 {
      nodes[id][turned(slot)] == received(line_of(source, trio), @inflows, 7, slot)
    }
}

// Says whether a node is before a run, or is in it and not among the rest.
spec fn is_done(node: Cell, first: Cell, rest: u32) -> Bool {
  k = node.x - first.x
  node.is_before(first) or node.y == first.y and node.z == first.z and k < run and not has(rest, k)
}

spec fn Pass.has_done(self, source: any Cubes, target: Volume, first: Cell, rest: u32) -> Bool {
  target.covers(@window) and every node: Cell {
    id = target.places.id_of(node)
    if @window.has(node) {
      if is_done(node, first, rest) {
        @is_outcome(source, target.nodes, @trio_of(source, node), id)
      } else {
        id == volume.empty
      }
    }
  }
}

spec fn Pass.remembers(self, source: any Cubes, nodes: [Node], recent: [Outcome; 256]) -> Bool {
  every outcome in recent { @is_outcome(source, nodes, outcome.trio, outcome.id) }
}

// Returns the cube that's at a position in the line around another's node.
spec fn Pass.cube_at(self, cube: Cell, position: Int) -> Cell {
  nodes = if position < 16 {
    -@step.ceil_div(16)
  } else if position < 32 {
    0
  } else {
    @step.ceil_div(16)
  }

  cube.moved(@axis, 16 * nodes + position.floor_mod(16) - cube.along(@axis).floor_mod(16))
}

proof fn Pass.line_has_cubes(self, source: any Cubes, cube: Cell, position: Int) {
  require volume.has_uniform_nodes(source), 0 <= position < 48

  spec trio = @trio_of(source, cube.ancestor(2))
  spec slot = volume.slot_of(cube.parent(), @axis)
  spec other = @cube_at(cube, position)
  claim line_has(line_of(source, trio), @axis, slot, cube.place(), position)
    == volume.holds(source, other, @axis)

  spec index = 16 * (position / 4) + slot % 16
  unfold line_has(line_of(source, trio), @axis, slot, cube.place(), position)
  cases @axis
  brick.place_has_coordinates(cube)
  prove source.table().id_of(other.ancestor(2)) == trio.id_at(index)
  prove volume.slot_of(other.parent(), @axis) == index % 64
  prove other.place()
    == cube.place() + (position % 4 - coordinate(cube.place(), @axis)) * brick.stride(@axis)
}

proof fn Pass.line_is_reach(self, source: any Cubes, cube: Cell) {
  require @is_valid(), volume.has_uniform_nodes(source)

  spec line = line_of(source, @trio_of(source, cube.ancestor(2)))
  spec (slot, bit, reach) =
    (volume.slot_of(cube.parent(), @axis), cube.place(), min(@step, longest_step))
  claim is_in_reach(line, @axis, reach, slot, bit) == is_reached(source, cube, @axis, @step)

  spec at = cube.along(@axis)
  spec own = 16 + at.floor_mod(16)
  prove position_of(@axis, slot, bit) == own
  prove every position in own - reach..own + reach + 1 {
    if line_has(line, @axis, slot, bit, position) { is_reached(source, cube, @axis, @step) }
  } by {
    @line_has_cubes(source, cube, position)
    prove is_along(cube, @cube_at(cube, position), @axis, @step)
  }

  prove every other: Cell {
    if volume.holds(source, other, @axis) and is_along(cube, other, @axis, @step) {
      is_in_reach(line, @axis, reach, slot, bit)
    }
  } by {
    spec from = other.along(@axis)
    spec position = 16 + 16 * ((from >> 4) - (at >> 4)).sign() + from.floor_mod(16)
    prove other == @cube_at(cube, position), (position - own).abs() <= reach
    @line_has_cubes(source, cube, position)
  }
}

proof fn Pass.outcome_is_exact(self, source: any Cubes, target: Volume, cube: Cell) {
  spec node = cube.ancestor(2)
  spec (trio, id) = (@trio_of(source, node), target.places.id_of(node))

  require @is_valid(), volume.has_uniform_nodes(source), target.places.has(node)
  require @is_outcome(source, target.nodes, trio, id)

  claim volume.holds(target, cube, next_after(@axis)) == is_reached(source, cube, @axis, @step)

  spec (line, slot) = (line_of(source, trio), volume.slot_of(cube.parent(), @axis))
  @line_is_reach(source, cube)
  shifts_cross_faces(line, @inflows, @axis, min(@step, longest_step), slot, cube.place())
  prove volume.slot_of(cube.parent(), next_after(@axis)) == turned(slot), 0 <= slot < 64

  if trio.own == volume.full {
    prove volume.holds(source, cube, @axis), is_along(cube, cube, @axis, @step)
  } else if trio == nothing {
    prove every position: Int { not line_has(line, @axis, slot, cube.place(), position) }
  }
}

const whole_run: u32 = 0xffff_ffff

spec fn is_run(ids: [NodeId; run], source: Table, first: Cell, count: Int) -> Bool {
  every k in 0..run {
    ids[k] == if k < count { source.id_of(first.moved(:x, k)) } else { volume.empty }
  }
}

proof fn Pass.passes_over_nothing(
  self,
  source: any Cubes,
  target: Volume,
  first: Xyz,
  count: Int,
  before: [NodeId; run],
  own: [NodeId; run],
  after: [NodeId; run],
  rest: u32,
) {
  spec (table, at, apart) = (source.table(), first.cell(), @step.ceil_div(16))

  require @has_done(source, target, at, whole_run), count == min(@window.high.x - first.x + 1, run)
  require is_run(before, table, at.moved(@axis, -apart), count), is_run(own, table, at, count)
  require is_run(after, table, at.moved(@axis, apart), count)
  require every k in 0..run {
    has(rest, k) == (before[k] | own[k] | after[k] != volume.empty)
  }

  claim every k in 0..count {
    @trio_of(source, at.moved(:x, k)) == Trio { before: before[k], own: own[k], after: after[k] }
  }

  claim @has_done(source, target, at, rest)
}

proof fn Pass.has_done_one_more(
  self,
  source: any Cubes,
  before: Volume,
  target: Volume,
  first: Cell,
  had: u32,
  rest: u32,
  k: Int,
  id: NodeId,
) {
  spec node = first.moved(:x, k)
  spec index = before.places.index_of(node)

  require @has_done(source, before, first, had), @window.has(node), 0 <= k < run
  require every bit in 0..run { has(rest, bit) == (has(had, bit) and bit != k) }
  require before.nodes.is_prefix_of(target.nodes), target.places.has_shape_of(before.places)
  require 0 <= index < before.places.ids.size,
    target.places.ids == before.places.ids.with_item_at(index, id)
  require @is_outcome(source, target.nodes, @trio_of(source, node), id)

  claim @has_done(source, target, first, rest)

  target.places.has_set(before.places, node, id)
}
