// Why changing one node, or reusing its id or its run, leaves the other nodes alone.

part of store

spec fn Entry.cubes(self, bricks: [Brick], bit: Int) -> Brick {
  if has(@stored, bit) { return bricks.get(@start + rank(@stored, bit)) else 0 }
  if has(@full, bit) { brick.full } else { 0 }
}

spec fn Entry.room(self) -> Int {
  opaque

  claim @stored.count_ones() <= result

  count = @stored.count_ones()
  if count <= 4 {
    4
  } else if count <= 8 {
    8
  } else if count <= 16 {
    16
  } else if count <= 32 {
    32
  } else {
    64
  }
}

spec fn room_of_class(class: Int) -> Int { (1 << class.clamp(0, 7)) >> 1 }

spec fn are_apart(start: Int, room: Int, other_start: Int, other_room: Int) -> Bool {
  start + room <= other_start or other_start + other_room <= start
}

// The empty and full nodes have no run, and nor does one that's unused.
spec fn is_clear_of_nodes(entries: [Entry], start: Int, room: Int, except: Int) -> Bool {
  every id in 2..entries.size {
    if id != except and entries[id].users > 0 {
      are_apart(start, room, entries[id].start, entries[id].room())
    }
  }
}

spec fn is_clear_of_spares(spares: [List<Size>; 8], start: Int, room: Int) -> Bool {
  every class in 0..8 {
    every i in 0..spares[class].size {
      are_apart(start, room, spares[class][i], room_of_class(class))
    }
  }
}

spec fn are_spares_apart(spares: [List<Size>; 8], size: Int) -> Bool {
  every class in 0..8 {
    every i in 0..spares[class].size {
      spares[class][i] + room_of_class(class) <= size and every other in 0..8 {
        every j in 0..spares[other].size {
          class == other and i == j
            or are_apart(
              spares[class][i],
              room_of_class(class),
              spares[other][j],
              room_of_class(other),
            )
        }
      }
    }
  }
}

spec fn Store.is_free(self, start: Int, room: Int, except: Int) -> Bool {
  0 <= start
    and start + room <= @bricks.size
    and is_clear_of_nodes(@entries, start, room, except)
    and is_clear_of_spares(@spare_runs, start, room)
}

spec fn Store.has_runs_apart(self) -> Bool {
  are_spares_apart(@spare_runs, @bricks.size) and every id in 2..@entries.size {
    if @entries[id].users > 0 { @is_free(@entries[id].start, @entries[id].room(), id) }
  }
}

spec fn Store.has_valid_ids(self) -> Bool {
  @entries.size >= 2
    and @entries[0].users >= 2
    and @entries[0].stored == 0
    and @entries[0].full == 0
    and @entries[1].users >= 2
    and @entries[1].stored == 0
    and @entries[1].full == brick.full
    and (every entry in @entries { entry.users >= 0 })
    and (every id in @spare_ids { 2 <= id < @entries.size and @entries[id].users == 0 })
    and every j in 0..@spare_ids.size {
      every i in 0..j { @spare_ids[i] != @spare_ids[j] }
    }
}

// A node is the same if its run is.
proof fn runs_keep_nodes(before: Store, after: Store, changed: Int) {
  require every id in 0..before.entries.size {
    entry = before.entries[id]
    if id != changed and entry.users > 0 {
      after.entries.get(id) is some(now)
        and now == Entry { ..entry, users: now.users }
        and every at in entry.start..entry.start + entry.stored.count_ones() {
          after.bricks.get(at) == before.bricks.get(at)
        }
    }
  }

  require before.has_valid_ids()
  claim after.keeps_nodes(before, changed)

  prove every id in 0..before.entries.size {
    if id != changed and before.entries[id].users > 0 {
      every bit in 0..64 { after.cubes(id, bit) == before.cubes(id, bit) }
    }
  } by {
    ranks_are_in_order(before.entries[id].stored)
  }
}

pub proof fn Store.has_uniform_nodes(self) {
  require @is_valid()
  claim every bit in 0..64 { @cubes(0, bit) == 0 and @cubes(1, bit) == brick.full }
  claim every id: Int { @uses(id) >= 0 }
}

proof fn Entry.grows_into(self, entry: Entry, bit: Int) {
  require 0 <= bit < 64, not has(@stored, bit), entry.stored == @stored | (u64(1) << bit)

  spec count = @stored.count_ones()
  claim entry.stored.count_ones() == count + 1, 0 <= rank(entry.stored, bit) <= count
  claim entry.room() == if count == @room() { 2 * count } else { @room() }

  ranks_are_in_order(@stored)
  ranks_after_insert(@stored, bit)
}

// Says whether a run has been copied to `start`, with a gap at one place.
spec fn has_gap(
  before: [Brick],
  from: Int,
  bricks: [Brick],
  start: Int,
  count: Int,
  place: Int,
) -> Bool {
  0 <= start <= place <= start + count < bricks.size
    and 0 <= from <= before.size - count
    and (every at in start..place { bricks[at] == before[at - start + from] })
    and every at in place + 1..start + count + 1 { bricks[at] == before[at - start + from - 1] }
}

// A node's other bricks are as they were, if those after the new one have moved up by one.
proof fn Entry.has_made_way(self, before: [Brick], entry: Entry, bricks: [Brick], bit: Int) {
  require 0 <= bit < 64,
    not has(@stored, bit),
    entry.stored == @stored | (u64(1) << bit),
    entry.full == @full

  spec place = entry.start + rank(entry.stored, bit)

  require has_gap(before, @start, bricks, entry.start, @stored.count_ones(), place)

  claim has(entry.stored, bit)
  claim every other in 0..64 {
    if other != bit { entry.cubes(bricks, other) == @cubes(before, other) }
  }

  ranks_are_in_order(@stored)
  ranks_after_insert(@stored, bit)
  prove every other in 0..64 {
    if has(@stored, other) {
      bricks.get(entry.start + rank(entry.stored, other))
        == before.get(@start + rank(@stored, other))
    }
  }
}

// Says whether a node could take an entry's run, while the others are as they were.
spec fn Store.has_room_for(self, before: Store, id: Int, entry: Entry) -> Bool {
  @entries == before.entries
    and @spare_ids == before.spare_ids
    and are_spares_apart(@spare_runs, @bricks.size)
    and @is_free(entry.start, entry.room(), id)
    and every other in 2..@entries.size {
      own = @entries[other]
      if other != id and own.users > 0 {
        @is_free(own.start, own.room(), other) and every at in own.start..own.start + own.room() {
          @bricks.get(at) == before.bricks.get(at)
        }
      }
    }
}

proof fn Store.entry_is_replaced(self, before: Store, moved: Store, id: Int, entry: Entry) {
  require before.has_valid_ids(),
    2 <= id < before.entries.size,
    moved.has_room_for(before, id, entry)
  require entry.users == before.entries[id].users > 0,
    @entries == before.entries.with_item_at(id, entry)
  require @spare_ids == moved.spare_ids,
    @spare_runs == moved.spare_runs,
    @bricks.size == moved.bricks.size
  require every at in 0..@bricks.size {
    entry.start <= at < entry.start + entry.room() or @bricks[at] == moved.bricks[at]
  }

  claim @is_valid(), @keeps_nodes(before, id)

  runs_keep_nodes(before, self, id)
}
