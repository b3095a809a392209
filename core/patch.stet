// The blocked cubes of a box of nodes, packed so that reading a node takes few cache lines.
//
// A node's record is four words and then its bricks. The first word is its parent word, which has a
// bit for each brick that holds anything, and the second has one for each that's full. The other
// bricks are stored in order, unless they're equal to the one before, and the third word has a bit
// for each that's stored. The fourth leads to the cause.

import masks
import ./brick { Brick, has }
import ./volume { Node, NodeId, Volume }

// A patch is up to 16 by 16 by 8 nodes. A record takes at most 17 groups of four words, so 16 bits
// can say which group each one starts at.
pub const width = 16
pub const height = 8

pub type RecordId = u16

pub const empty: RecordId = 0
const full_of_obstacle: RecordId = 1

// A record's fourth word is the id of one in `unsurveyed`, for its cubes that are near no obstacle.
pub type Patch { blocked: List<u64>, unsurveyed: List<u64> }

pub inline fn Patch.held_bricks(self, id: RecordId) -> Brick {
  claim result == @held(id)

  @blocked[4 * Int(id)]
}

pub inline fn Patch.full_bricks(self, id: RecordId) -> Brick { @blocked[4 * Int(id) + 1] }

// Returns the brick that a bit of a node's word stands for.
pub inline fn Patch.brick(self, id: RecordId, bit: Int) -> Brick {
  claim result == @cubes(id, bit)

  brick_in(@blocked, id, bit)
}

// Returns those of its cubes that are blocked only by unsurveyed space.
pub inline fn Patch.unsurveyed_cubes(self, id: RecordId, bit: Int) -> Brick {
  link = @blocked[4 * Int(id) + 3]
  if link == 0 { 0 } else { brick_in(@unsurveyed, RecordId(link), bit) }
}

inline fn brick_in(words: [u64], id: RecordId, bit: Int) -> Brick {
  claim result == brick_of(words, 4 * id, bit)

  at = 4 * Int(id)
  header = words[at..at + 4]
  stored = words[at + 3 + (header[2] <<% (63 - bit)).count_ones()]
  (stored | brick.all_if(header[1], bit)) & brick.all_if(header[0], bit)
}

// The claims read records in these terms, which give 0 for anything out of range.
spec fn word_of(words: [u64], at: Int) -> u64 { words.get(at) else 0 }

spec fn rank(word: u64, bit: Int) -> Int { (word <<% (63 - bit.clamp(0, 63))).count_ones() }

spec fn brick_of(words: [u64], at: Int, bit: Int) -> Brick {
  opaque

  if not has(word_of(words, at), bit) { return 0 }
  if has(word_of(words, at + 1), bit) { return brick.full }
  word_of(words, at + 3 + rank(word_of(words, at + 2), bit))
}

pub spec fn Patch.held(self, id: Int) -> Brick { word_of(@blocked, 4 * id) }

pub spec fn Patch.cubes(self, id: Int, bit: Int) -> Brick { brick_of(@blocked, 4 * id, bit) }

// Asks for the start of a record to be loaded into the cache.
pub inline fn Patch.prefetch(self, id: RecordId) {
  for line in 0..3 { @blocked.prefetch(4 * Int(id) + 8 * line) }
}

// The nodes over one tile, from the bottom up. Its ids are `stride` apart.
pub data Stack { patches: [Patch], ids: [RecordId], stride: Int, height: Int }

// A node's sixteen bricks at one height, which make one slice of a stack.
pub type Storey = [Brick; 16]

// The slices are counted from the bottom of the stack.
pub inline fn Stack.is_slice_full(self, z: Int) -> Bool {
  full = @patches[z / 4 / height].full_bricks(@ids[z / 4 * @stride])
  (full >> (16 * (z & 3))) & brick.bottom_layer == brick.bottom_layer
}

pub inline fn Stack.slice(self, z: Int) -> Storey {
  records = @patches[z / 4 / height]
  id = @ids[z / 4 * @stride]
  var bricks: Storey = [0; 16]
  if (records.held_bricks(id) >> (16 * (z & 3))) & brick.bottom_layer == 0 { return bricks }

  for k in 0..16 { bricks[k] = records.brick(id, 16 * (z & 3) + k) }
  bricks
}

// Returns a bit for each of the sixteen layers of a node that holds anything.
pub inline fn Stack.held_layers(self, z: Int) -> Int {
  id = @ids[z * @stride]
  if id == empty { return 0 }
  if id == full_of_obstacle { return 0xffff }

  words = @patches[z / height].blocked
  at = 4 * Int(id)
  var layers = 0
  for slice in 0..4 {
    in_slice = brick.bottom_layer << (16 * slice)
    var cubes = if words[at + 1] & in_slice != 0 { brick.full } else { 0 }
    if cubes == 0 and words[at] & in_slice != 0 {
      first = (words[at + 2] <<% (63 - (words[at] & in_slice).trailing_zeros())).count_ones()
      last = (words[at + 2] <<% (48 - 16 * slice)).count_ones()
      for stored in words[at + 3 + first..at + 4 + last] { cubes |= stored }
    }

    for k in 0..4 {
      layers |= Int((cubes >> (16 * k)) & 0xffff != 0) << (4 * slice + k)
    }
  }

  layers
}

// The nodes of the two causes at one place.
data Pair { obstacles: NodeId, unsurveyed: NodeId }

// Packs two grown volumes over the same nodes, and adds each node's id to a list.
pub simd fn Patch.new(obstacles: Volume, unsurveyed: Volume, edit ids: List<RecordId>) -> Patch {
  require obstacles.places.ids.size == unsurveyed.places.ids.size

  var blocked = Packer.new(), causes = Packer.new()
  _ = blocked.add([brick.full; 64], empty)

  var recent = [(Pair { obstacles: volume.empty, unsurveyed: volume.empty }, empty); 256]
  for i, near_obstacle in obstacles.places.ids {
    pair = Pair { obstacles: near_obstacle, unsurveyed: unsurveyed.places.ids[i] }
    if pair.obstacles == volume.full {
      ids.push(full_of_obstacle)
      continue
    }

    edit seen = recent[((pair.obstacles *% 1021 +% pair.unsurveyed) *% 0x9e37_79b1) >> 24]
    if seen.0 != pair {
      known = obstacles.nodes[pair.obstacles]
      if pair.unsurveyed == volume.empty {
        seen = (pair, blocked.add(known, empty))
      } else {
        unknown = unsurveyed.nodes[pair.unsurveyed]
        var either: Node = [0; 64], only_unknown: Node = [0; 64]
        for k in 0..64 {
          either[k] = known[k] | unknown[k]
          only_unknown[k] = unknown[k] & ~known[k]
        }

        seen = (pair, blocked.add(either, causes.add(only_unknown, empty)))
      }
    }

    ids.push(seen.1)
  }

  Patch { blocked: copy blocked.words[..], unsurveyed: copy causes.words[..] }
}

// Records, and the latest one that had each hash.
type Packer { words: List<u64>, latest: [RecordId; 1024] }

// It starts with the empty record.
fn Packer.new() -> Packer { Packer { words: [0, 0, 0, 0], latest: [empty; 1024] } }

// Returns the id of a record for the node, which is an earlier one if it finds one that's equal.
simd fn Packer.add(edit self, node: Node, cause: RecordId) -> RecordId {
  held = masks.bitmask_x64(k => node[k] != 0)
  if held == 0 { return empty }

  full = masks.bitmask_x64(k => node[k] == brick.full)
  var record = [u64(0); 72], size = 4, stored: u64 = 0, previous: Brick = 0
  var hash = held ^ full.rotate_left(17), rest = held & ~full
  while rest != 0 {
    bit = rest.trailing_zeros()
    rest &= rest - 1
    is_new = node[bit] != previous
    previous = node[bit]
    record[size] = previous
    size += Int(is_new)
    stored |= u64(Int(is_new)) << bit
    hash = hash.rotate_left(5) +% previous
  }

  (record[0], record[1], record[2], record[3]) = (held, full, stored, u64(cause))
  edit latest = @latest[Int(((hash ^ (hash >> 32)) *% 0x9e37_79b9_7f4a_7c15) >> 54)]
  at = 4 * Int(latest)
  if at + size > @words.size or @words[at..at + size] != record[..size] {
    latest = RecordId(@words.size / 4)
    @words.extend(record[..size.round_up(4)])
  }

  latest
}
