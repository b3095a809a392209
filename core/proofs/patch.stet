// Why a record reads back as the node that was packed, and stays so as more are added.

part of patch

spec fn is_partial(cubes: Brick) -> Bool { cubes != 0 and cubes != brick.full }

// Says whether a record has all of a node's partly filled bricks but the rest.
spec fn is_packed(node: Node, record: [u64], size: Int, stored: u64, rest: u64) -> Bool {
  size == 4 + stored.count_ones()
    and size <= record.size
    and (every bit in 0..64 {
      if has(rest, bit) { is_partial(node[bit]) }
    })
    and (every bit in 0..64 {
      if has(stored, bit) { bit < rest.trailing_zeros() }
    })
    and every bit in 0..64 {
      if is_partial(node[bit]) and not has(rest, bit) {
        at = 3 + rank(stored, bit + 1)
        bit < rest.trailing_zeros() and 4 <= at < size and record[at] == node[bit]
      }
    }
}

proof fn one_more_is_packed(
  node: Node,
  record: [u64; 72],
  size: Int,
  stored: u64,
  rest: u64,
  is_new: Bool,
) {
  spec bit = rest.trailing_zeros()

  require rest != 0, is_packed(node, record, size, stored, rest), 0 <= bit < 64
  require is_new == (node[bit] != if size == 4 { 0 } else { record[size - 1] })

  spec next = stored | (u64(Int(is_new)) << bit)
  claim is_packed(
    node,
    record.with_item_at(size, node[bit]),
    size + Int(is_new),
    next,
    rest & (rest - 1),
  )

  spec left = rest & (rest - 1)
  brick.bits_after_lowest(rest)
  prove left.trailing_zeros() > bit by bits
  ranks.rank_is_count(stored, bit + 1)
  if is_new {
    ranks.ranks_after_insert(stored, bit)
    ranks.rank_is_count(next, bit + 1)
  } else {
    prove next == stored
  }
}

// Says whether all of a record is in the words, and its full bricks are among those that it holds.
spec fn is_whole(words: [u64], at: Int) -> Bool {
  at >= 0
    and at + 4 + word_of(words, at + 2).count_ones() <= words.size
    and brick.is_part(word_of(words, at + 1), word_of(words, at))
}

// Says whether a record is all there, and so is the one for its cause.
spec fn is_linked(blocked: [u64], causes: [u64], id: Int) -> Bool {
  link = word_of(blocked, 4 * id + 3)
  is_whole(blocked, 4 * id) and (link == 0 or link <= 0xffff and is_whole(causes, 4 * link))
}

proof fn shifted_count_is_less(word: u64, bit: Int) {
  require 0 <= bit < 64
  claim (word <<% (63 - bit)).count_ones() <= word.count_ones()

  ranks.shifted_count_is_rank(word, bit)
}

spec fn is_record(words: [u64], at: Int, node: Node) -> Bool {
  is_whole(words, at) and every bit in 0..64 { brick_of(words, at, bit) == node[bit] }
}

proof fn packed_is_record(words: [u64], at: Int, node: Node, record: [u64; 72], size: Int) {
  require 0 <= at,
    at + size <= words.size,
    size >= 4,
    is_packed(node, record, size, words[at + 2], 0)
  require every bit in 0..64 {
    has(words[at], bit) == (node[bit] != 0) and has(words[at + 1], bit) == (node[bit] == brick.full)
  }

  require every i in 4..size { words[at + i] == record[i] }
  claim is_record(words, at, node)

  brick.bits_of_part(words[at + 1], words[at])
}

proof fn longer_words_keep_record(before: [u64], words: [u64], at: Int) {
  require before.is_prefix_of(words), is_whole(before, at)
  claim is_whole(words, at), word_of(words, at + 3) == word_of(before, at + 3)
  claim every bit in 0..64 { brick_of(words, at, bit) == brick_of(before, at, bit) } by {
    ranks.ranks_never_fall(before[at + 2])
  }
}

spec fn pair_at(obstacles: Volume, unsurveyed: Volume, index: Int) -> Pair {
  Pair {
    obstacles: obstacles.places.ids.get(index) else 0,
    unsurveyed: unsurveyed.places.ids.get(index) else 0,
  }
}

spec fn is_pair(
  blocked: [u64],
  causes: [u64],
  id: Int,
  obstacles: Volume,
  unsurveyed: Volume,
  pair: Pair,
) -> Bool {
  opaque

  is_linked(blocked, causes, id) and every bit in 0..64 {
    (known, unknown) =
      (obstacles.brick_of(pair.obstacles, bit), unsurveyed.brick_of(pair.unsurveyed, bit))
    brick_of(blocked, 4 * id, bit) == known | unknown
      and unknown_in(blocked, causes, id, bit) == unknown & ~known
  }
}

spec fn keeps_pairs(
  old_blocked: [u64],
  old_causes: [u64],
  blocked: [u64],
  causes: [u64],
  obstacles: Volume,
  unsurveyed: Volume,
) -> Bool {
  every id: RecordId {
    every pair: Pair {
      if is_pair(old_blocked, old_causes, id, obstacles, unsurveyed, pair) {
        is_pair(blocked, causes, id, obstacles, unsurveyed, pair)
      }
    }
  }
}

proof fn longer_words_keep_pairs(
  old_blocked: [u64],
  old_causes: [u64],
  blocked: [u64],
  causes: [u64],
  obstacles: Volume,
  unsurveyed: Volume,
) {
  require old_blocked.is_prefix_of(blocked), old_causes.is_prefix_of(causes)
  claim keeps_pairs(old_blocked, old_causes, blocked, causes, obstacles, unsurveyed)

  prove every id: RecordId {
    every pair: Pair {
      if is_pair(old_blocked, old_causes, id, obstacles, unsurveyed, pair) {
        is_pair(blocked, causes, id, obstacles, unsurveyed, pair)
      }
    }
  } by {
    spec link = word_of(old_blocked, 4 * id + 3)
    longer_words_keep_record(old_blocked, blocked, 4 * id)
    if link != 0 { longer_words_keep_record(old_causes, causes, 4 * link) }
  }
}

proof fn first_records_are_uniform(
  blocked: Packer,
  causes: Packer,
  obstacles: Volume,
  unsurveyed: Volume,
) {
  require is_record(blocked.words, 4, [brick.full; 64]), word_of(blocked.words, 7) == 0

  spec neither = Pair { obstacles: volume.empty, unsurveyed: volume.empty }
  claim is_pair(blocked.words, causes.words, empty, obstacles, unsurveyed, neither)
  claim every pair: Pair {
    if pair.obstacles == volume.full {
      is_pair(blocked.words, causes.words, full_of_obstacle, obstacles, unsurveyed, pair)
    }
  }
}

// A record's cubes are those of the two volumes.
pub proof fn Patch.has_cubes(self, id: Int, obstacles: Volume, unsurveyed: Volume, cube: Cell) {
  spec node = cube.ancestor(2)
  spec index = obstacles.places.index_of(node)

  require @stores(id, obstacles, unsurveyed, index), obstacles.places.has(node)
  require unsurveyed.places.has_shape_of(obstacles.places)

  spec (is_known, is_unknown) =
    (volume.holds(obstacles, cube, :z), volume.holds(unsurveyed, cube, :z))
  claim @is_valid(id), @blocks(id, cube) == (is_known or is_unknown)
  claim @is_unsurveyed(id, cube) == (is_unknown and not is_known)

  spec (pair, slot) = (pair_at(obstacles, unsurveyed, index), cube.parent().place())
  spec (known, unknown) =
    (obstacles.brick_of(pair.obstacles, slot), unsurveyed.brick_of(pair.unsurveyed, slot))
  unfold is_pair(@blocked, @unsurveyed, id, obstacles, unsurveyed, pair)
  unsurveyed.places.indexes_agree(obstacles.places, node)
  brick.bits_of_either(known, unknown)
}

// A brick that holds anything has its bit in the node's word, and one that's marked as full is.
pub proof fn Patch.word_has_bricks(self, id: Int) {
  claim every bit: Int { has(@held(id), bit) or @cubes(id, bit) == 0 }
  claim if @is_valid(id) {
    every bit in 0..64 {
      if has(@full(id), bit) { @cubes(id, bit) == brick.full }
    }
  }
}

proof fn slice_has_bricks(words: [u64], at: Int, slice: Int) {
  require 0 <= slice < 4

  spec in_slice = brick.bottom_layer << (16 * slice)
  claim every bit in 0..64 { has(in_slice, bit) == (bit / 16 == slice) } by bits
  claim every bit in 0..64 {
    if word_of(words, at) & in_slice == 0 and bit / 16 == slice { brick_of(words, at, bit) == 0 }
  }
}

proof fn slice_is_in_run(words: [u64], at: Int, slice: Int, cubes: Brick) {
  require 0 <= slice < 4, 0 <= at <= words.size - 3

  spec in_slice = brick.bottom_layer << (16 * slice)
  spec held = words[at] & in_slice
  spec first = (words[at + 2] <<% (63 - held.trailing_zeros())).count_ones()
  spec last = (words[at + 2] <<% (48 - 16 * slice)).count_ones()

  require held != 0, words[at + 1] & in_slice == 0, at + 4 + last <= words.size
  require every i in at + 3 + first..at + 4 + last { brick.is_part(words[i], cubes) }

  claim every cube: Cell {
    slot = cube.parent().place()
    if slot / 16 == slice and has(brick_of(words, at, slot), cube.place()) {
      has(cubes, cube.place())
    }
  } by {
    spec own = cube.parent().place()
    spec i = at + 3 + rank(words[at + 2], own + 1)
    brick.bits_of_both(words[at], in_slice)
    brick.bits_after_lowest(held)
    ranks.shifted_count_is_rank(words[at + 2], held.trailing_zeros())
    ranks.shifted_count_is_rank(words[at + 2], 16 * slice + 15)
    ranks.ranks_never_fall(words[at + 2])
    unfold brick_of(words, at, own)
    prove has(held, own), at + 3 + first <= i < at + 4 + last
    brick.bits_of_part(words[i], cubes)
  }
}

proof fn Stack.has_slice(self, z: Int) {
  require 0 <= z < 4 * @height, @is_valid()

  spec (records, id) = (@patches[z >> 5], @ids.get((z >> 2) * @stride) else 0)
  spec first = 16 * (z % 4)
  claim every cube: Cell {
    if cube.z >> 2 == z {
      bricks = records.cubes(id, first + cube.parent().place() % 16)
      @blocks(cube) == has(bricks, cube.place())
        and ((records.held(id) >> first) & brick.bottom_layer != 0 or bricks == 0)
        and ((records.full(id) >> first) & brick.bottom_layer != brick.bottom_layer
          or bricks == brick.full)
    }
  } by {
    records.word_has_bricks(id)
  }
}
