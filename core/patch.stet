// The blocked cubes of a box of nodes, packed so that reading a node takes few cache lines.
//
// A node's record is four words and then its bricks. The first word is its parent word, which has a
// bit for each brick that holds anything, and the second has one for each that's full. The other
// bricks are stored in order, unless they're equal to the one before, and the third word has a bit
// for each that's stored. The fourth leads to the cause.

part proofs/patch

import masks
import ./brick { Brick, has }
import ./ranks { rank }
import ./volume { Node, NodeId, Volume }
import ./xyz { Cell }

// A patch is up to 16 by 16 by 8 nodes. A record takes at most 17 groups of four words, so 16 bits
// can say which group each one starts at.
pub const width = 16
pub const height = 8

pub type RecordId = u16

pub const empty: RecordId = 0
const full_of_obstacle: RecordId = 1

// A record's fourth word is the id of one in `unsurveyed`, for its cubes that are near no obstacle.
pub type Patch { blocked: List<u64>, unsurveyed: List<u64> }
  claim @held(empty) == 0

pub inline fn Patch.held_bricks(self, id: RecordId) -> Brick {
  proved require @is_valid(id)
  claim result == @held(id)
  claim never panics

  @blocked[4 * Int(id)]
}

pub inline fn Patch.full_bricks(self, id: RecordId) -> Brick {
  claim result == @full(id)

  @blocked[4 * Int(id) + 1]
}

// Returns the brick that a bit of a node's word stands for.
pub inline fn Patch.brick(self, id: RecordId, bit: Int) -> Brick {
  proved require @is_valid(id), 0 <= bit < 64
  claim result == @cubes(id, bit)
  claim never panics

  brick_in(@blocked, id, bit)
}

// Returns those of its cubes that are blocked only by unsurveyed space.
pub inline fn Patch.unsurveyed_cubes(self, id: RecordId, bit: Int) -> Brick {
  claim result == @unknown(id, bit)

  link = @blocked[4 * Int(id) + 3]
  if link == 0 { 0 } else { brick_in(@unsurveyed, RecordId(link), bit) }
}

inline fn brick_in(words: [u64], id: RecordId, bit: Int) -> Brick {
  claim result == brick_of(words, 4 * id, bit)

  at = 4 * Int(id)
  header = words[at..at + 4]
  proof if 0 <= bit < 64 { shifted_count_is_less(header[2], bit) }
  stored = words[at + 3 + (header[2] <<% (63 - bit)).count_ones()]
  proof if 0 <= bit < 64 { ranks.shifted_count_is_rank(header[2], bit) }
  (stored | brick.all_if(header[1], bit)) & brick.all_if(header[0], bit)
}

// The claims read records in these terms, which give 0 for anything out of range.
spec fn word_of(words: [u64], at: Int) -> u64 { words.get(at) else 0 }

spec fn brick_of(words: [u64], at: Int, bit: Int) -> Brick {
  opaque

  if not has(word_of(words, at), bit) { return 0 }
  if has(word_of(words, at + 1), bit) { return brick.full }
  word_of(words, at + 3 + rank(word_of(words, at + 2), bit + 1))
}

pub spec fn Patch.held(self, id: Int) -> Brick { word_of(@blocked, 4 * id) }

pub spec fn Patch.cubes(self, id: Int, bit: Int) -> Brick { brick_of(@blocked, 4 * id, bit) }

pub spec fn Patch.full(self, id: Int) -> Brick { word_of(@blocked, 4 * id + 1) }

spec fn unknown_in(blocked: [u64], unsurveyed: [u64], id: Int, bit: Int) -> Brick {
  link = word_of(blocked, 4 * id + 3)
  if link == 0 { 0 } else { brick_of(unsurveyed, 4 * link, bit) }
}

pub spec fn Patch.unknown(self, id: Int, bit: Int) -> Brick {
  unknown_in(@blocked, @unsurveyed, id, bit)
}

pub spec fn Patch.blocks(self, id: Int, cube: Cell) -> Bool {
  has(@cubes(id, cube.parent().place()), cube.place())
}

pub spec fn Patch.is_unsurveyed(self, id: Int, cube: Cell) -> Bool {
  has(@unknown(id, cube.parent().place()), cube.place())
}

pub spec fn Patch.is_valid(self, id: Int) -> Bool { is_linked(@blocked, @unsurveyed, id) }

// Says whether a record has the cubes of two nodes, and knows those that are only in the second.
pub spec fn Patch.stores(self, id: Int, obstacles: Volume, unsurveyed: Volume, index: Int) -> Bool {
  is_pair(@blocked, @unsurveyed, id, obstacles, unsurveyed, pair_at(obstacles, unsurveyed, index))
}

// Asks for the start of a record to be loaded into the cache.
pub inline fn Patch.prefetch(self, id: RecordId) {
  for line in 0..3 { @blocked.prefetch(4 * Int(id) + 8 * line) }
}

// The nodes over one tile, from the bottom up. Its ids are `stride` apart.
pub data Stack { patches: [Patch], ids: [RecordId], stride: Int, height: Int }

// Says whether a cube is blocked, wherever on the map its tile is.
pub spec fn Stack.blocks(self, cube: Cell) -> Bool {
  opaque

  records = @patches.get(cube.z >> 7) else return false
  records.blocks(@ids.get((cube.z >> 4) * @stride) else 0, cube)
}

// A node's sixteen bricks at one height, which make one slice of a stack.
pub type Storey = [Brick; 16]

pub spec fn Stack.is_valid(self) -> Bool {
  every z in 0..@height {
    @patches.get(z >> 3) is some(records) and records.is_valid(@ids.get(z * @stride) else 0)
  }
}

// The slices are counted from the bottom of the stack.
pub spec fn Stack.is_slice(self, bricks: Storey, z: Int) -> Bool {
  every cube: Cell {
    if cube.z >> 2 == z {
      @blocks(cube) == has(bricks[cube.parent().place() % 16], cube.place())
    }
  }
}

pub inline fn Stack.is_slice_full(self, z: Int) -> Bool {
  proved require 0 <= z < 4 * @height, @is_valid()
  claim if result { @is_slice([brick.full; 16], z) }

  proof @has_slice(z)
  full = @patches[z / 4 / height].full_bricks(@ids[z / 4 * @stride])
  (full >> (16 * (z & 3))) & brick.bottom_layer == brick.bottom_layer
}

pub inline fn Stack.slice(self, z: Int) -> Storey {
  proved require 0 <= z < 4 * @height, @is_valid()
  claim @is_slice(result, z)

  proof @has_slice(z)
  records = @patches[z / 4 / height]
  id = @ids[z / 4 * @stride]
  var bricks: Storey = [0; 16]
  if (records.held_bricks(id) >> (16 * (z & 3))) & brick.bottom_layer == 0 { return bricks }

  for k in 0..16 { bricks[k] = records.brick(id, 16 * (z & 3) + k) }
  bricks
}

// Returns a bit for each of the sixteen layers of a node that holds anything.
pub inline fn Stack.held_layers(self, z: Int) -> u64 {
  proved require z >= 0
  claim result < 1 << 16
  claim every cube: Cell {
    if cube.z >> 4 == z and @blocks(cube) { has(result, cube.z - 16 * z) }
  }

  id = @ids[z * @stride]
  if id == empty { return 0 }
  if id == full_of_obstacle { return 0xffff }

  records = @patches[z / height]
  var layers: u64 = 0
  for slice in 0..4 {
    invariant every cube: Cell {
      if cube.z.floor_mod(16) < 4 * slice and records.blocks(id, cube) {
        has(layers, cube.z.floor_mod(16))
      }
    }

    cubes = records.merged_slice(id, slice)
    layers |= layers_in(cubes) << (4 * slice)
  }

  layers
}

// Returns a brick with every cube that's in any brick of one slice of a node.
inline fn Patch.merged_slice(self, id: RecordId, slice: Int) -> Brick {
  proved require 0 <= slice < 4
  claim every cube: Cell {
    if cube.parent().place() / 16 == slice and @blocks(id, cube) { has(result, cube.place()) }
  }

  at = 4 * Int(id)
  in_slice = brick.bottom_layer << (16 * slice)
  held = @blocked[at] & in_slice
  proof slice_has_bricks(@blocked, at, slice)
  if @blocked[at + 1] & in_slice != 0 { return brick.full }
  if held == 0 { return 0 }

  first = (@blocked[at + 2] <<% (63 - held.trailing_zeros())).count_ones()
  last = (@blocked[at + 2] <<% (48 - 16 * slice)).count_ones()
  var cubes: Brick = 0
  for _done, stored in @blocked[at + 3 + first..at + 4 + last] {
    invariant every i in at + 3 + first..at + 3 + first + _done {
      brick.is_part(@blocked[i], cubes)
    }

    cubes |= stored
  }

  proof slice_is_in_run(@blocked, at, slice, cubes)
  cubes
}

// Returns a bit for each of a brick's four layers that holds anything.
inline fn layers_in(cubes: Brick) -> u64 {
  claim result < 16,
    every bit in 0..64 {
      if has(cubes, bit) { has(result, bit / 16) }
    } by bits

  var layers: u64 = 0
  for k in 0..4 { layers |= u64(Int((cubes >> (16 * k)) & 0xffff != 0)) << k }
  layers
}

// The nodes of the two causes at one place.
data Pair { obstacles: NodeId, unsurveyed: NodeId }

// Packs two grown volumes over the same nodes, and adds each node's id to a list.
pub simd fn Patch.new(obstacles: Volume, unsurveyed: Volume, edit ids: List<RecordId>) -> Patch {
  require obstacles.places.ids.size == unsurveyed.places.ids.size
  spec start = (old ids).size
  claim (old ids).is_prefix_of(ids), ids.size == start + obstacles.places.ids.size
  claim every i in start..ids.size { result.stores(ids[i], obstacles, unsurveyed, i - start) }

  var blocked = Packer.new(), causes = Packer.new()
  _ = blocked.add([brick.full; 64], empty)

  var recent = [(Pair { obstacles: volume.empty, unsurveyed: volume.empty }, empty); 256]
  proof first_records_are_uniform(blocked, causes, obstacles, unsurveyed)
  for i, near_obstacle in obstacles.places.ids {
    invariant (old ids).is_prefix_of(ids), ids.size == start + i

    invariant every seen in recent {
      is_pair(blocked.words, causes.words, seen.1, obstacles, unsurveyed, seen.0)
    }

    invariant every pair: Pair {
      if pair.obstacles == volume.full {
        is_pair(blocked.words, causes.words, full_of_obstacle, obstacles, unsurveyed, pair)
      }
    }

    pair = Pair { obstacles: near_obstacle, unsurveyed: unsurveyed.places.ids[i] }
    if pair.obstacles == volume.full {
      ids.push(full_of_obstacle)
      continue
    }

    edit seen = recent[((pair.obstacles *% 1021 +% pair.unsurveyed) *% 0x9e37_79b1) >> 24]
    if seen.0 != pair {
      seen = (pair, add_pair(obstacles, unsurveyed, pair, edit blocked, edit causes))
    }

    ids.push(seen.1)
  }

  Patch { blocked: copy blocked.words[..], unsurveyed: copy causes.words[..] }
}

// Returns the id of a record for the nodes of the two causes.
inline fn add_pair(
  obstacles: Volume,
  unsurveyed: Volume,
  pair: Pair,
  edit blocked: Packer,
  edit causes: Packer,
) -> RecordId {
  claim is_pair(blocked.words, causes.words, result, obstacles, unsurveyed, pair)
  claim keeps_pairs(
    old blocked.words,
    old causes.words,
    blocked.words,
    causes.words,
    obstacles,
    unsurveyed,
  )

  known = obstacles.nodes[pair.obstacles]
  id = if pair.unsurveyed == volume.empty {
    blocked.add(known, empty)
  } else {
    unknown = unsurveyed.nodes[pair.unsurveyed]
    var either: Node = [0; 64], only_unknown: Node = [0; 64]
    for k in 0..64 {
      either[k] = known[k] | unknown[k]
      only_unknown[k] = unknown[k] & ~known[k]
    }

    blocked.add(either, causes.add(only_unknown, empty))
  }

  proof {
    longer_words_keep_pairs(
      old blocked.words,
      old causes.words,
      blocked.words,
      causes.words,
      obstacles,
      unsurveyed,
    )
  }

  id
}

// Records, and the latest one that had each hash.
type Packer { words: List<u64>, latest: [RecordId; 1024] }
  claim @words.size >= 4, @words.size % 4 == 0, every i in 0..4 { @words[i] == 0 }

// It starts with the empty record.
fn Packer.new() -> Packer { Packer { words: [0, 0, 0, 0], latest: [empty; 1024] } }

// Returns the id of a record for the node, which is an earlier one if it finds one that's equal.
simd fn Packer.add(edit self, node: Node, cause: RecordId) -> RecordId {
  claim (old @words).is_prefix_of(@words), is_record(@words, 4 * result, node)
  claim if result == empty {
    every cubes in node { cubes == 0 }
  } else {
    word_of(@words, 4 * result + 3) == cause
  }

  claim if (old @words).size == 4 and node[0] != 0 { result == full_of_obstacle }

  held = masks.bitmask_x64(k => node[k] != 0)
  if held == 0 { return empty }

  full = masks.bitmask_x64(k => node[k] == brick.full)
  var record = [u64(0); 72], size = 4, stored: u64 = 0, previous: Brick = 0
  var hash = held ^ full.rotate_left(17), rest = held & ~full
  while rest != 0 {
    invariant is_packed(node, record, size, stored, rest),
      previous == if size == 4 { 0 } else { record[size - 1] }

    spec (had, had_stored, had_size, had_rest) = (record, stored, size, rest)
    bit = rest.trailing_zeros()
    rest &= rest - 1
    is_new = node[bit] != previous
    previous = node[bit]
    record[size] = previous
    size += Int(is_new)
    stored |= u64(Int(is_new)) << bit
    hash = hash.rotate_left(5) +% previous
    proof one_more_is_packed(node, had, had_size, had_stored, had_rest, is_new)
  }

  spec bricks = record
  (record[0], record[1], record[2], record[3]) = (held, full, stored, u64(cause))
  edit latest = @latest[Int(((hash ^ (hash >> 32)) *% 0x9e37_79b9_7f4a_7c15) >> 54)]
  at = 4 * Int(latest)
  if at + size > @words.size or @words[at..at + size] != record[..size] {
    latest = RecordId(@words.size / 4)
    @words.extend(record[..size.round_up(4)])
  }

  prove 4 * latest + size <= @words.size, every i in 0..size { @words[4 * latest + i] == record[i] }
  proof packed_is_record(@words, 4 * latest, node, bricks, size)
  latest
}
