// Where a packed run keeps the brick for a bit of its word. None of this runs.

import ./brick { has }

// Counts the bits that are set below one.
pub spec fn rank(word: u64, bit: Int) -> Int {
  opaque

  if bit >= 64 { word.count_ones() } else { (word & ((u64(1) << max(bit, 0)) - 1)).count_ones() }
}

pub proof fn rank_steps(word: u64, bit: Int) {
  require 0 <= bit < 64
  claim rank(word, bit + 1) == rank(word, bit) + Int(has(word, bit))

  unfold rank(word, bit)
  unfold rank(word, bit + 1)
}

pub proof fn rank_grows(word: u64, low: Int, high: Int) {
  require 0 <= low < high <= 64
  decreases high - low
  claim rank(word, low) + Int(has(word, low)) <= rank(word, high)

  rank_steps(word, high - 1)
  if low < high - 1 { rank_grows(word, low, high - 1) }
}

// The bits that are set have the ranks from 0 up, in order.
pub proof fn ranks_are_in_order(word: u64) {
  claim every bit in 0..64 {
    0 <= rank(word, bit) <= word.count_ones() - Int(has(word, bit))
  } by {
    rank_grows(word, bit, 64)
    unfold rank(word, 64)
  }

  claim every high in 0..64 {
    every low in 0..high { rank(word, low) + Int(has(word, low)) <= rank(word, high) }
  }
}

// Says whether `rest` is a word without its lowest bits, of which there are `count`.
pub spec fn is_rest(rest: u64, word: u64, count: Int) -> Bool {
  every bit in 0..64 {
    has(rest, bit) == (has(word, bit) and rank(word, bit) >= count)
  }
}

proof fn some_bit_has_rank(word: u64, count: Int, end: Int) {
  require 0 <= end <= 64, 0 <= count < rank(word, end)
  decreases end
  claim any bit in 0..end { has(word, bit) and rank(word, bit) == count }

  rank_steps(word, end - 1)
  if count < rank(word, end - 1) { some_bit_has_rank(word, count, end - 1) }
}

pub proof fn next_bit_has_next_rank(rest: u64, word: u64, count: Int) {
  require is_rest(rest, word, count), 0 <= count < word.count_ones()
  claim rest != 0, has(word, rest.trailing_zeros()), rank(word, rest.trailing_zeros()) == count
  claim every bit in 0..64 {
    if has(word, bit) and rank(word, bit) == count { bit == rest.trailing_zeros() }
  }

  claim is_rest(rest & (rest - 1), word, count + 1)

  some_bit_has_rank(word, count, 64)
  ranks_are_in_order(word)
  brick.bits_after_lowest(rest)
}

pub proof fn ranks_after_insert(word: u64, bit: Int) {
  require 0 <= bit < 64, not has(word, bit)

  spec next = word | (u64(1) << bit)
  claim next.count_ones() == word.count_ones() + 1
  claim every other in 0..64 { has(next, other) == (has(word, other) or other == bit) }
  claim every other in 0..64 { rank(next, other) == rank(word, other) + Int(other > bit) }

  prove every other in 0..64 { rank(next, other) == rank(word, other) + Int(other > bit) } by {
    rank_after_insert(word, next, bit, other)
  }
}

proof fn rank_after_insert(word: u64, next: u64, bit: Int, end: Int) {
  require 0 <= end < 64, bit >= 0, not has(word, bit)
  require every other in 0..64 { has(next, other) == (has(word, other) or other == bit) }
  decreases end
  claim rank(next, end) == rank(word, end) + Int(end > bit)

  if end == 0 {} else {
    rank_after_insert(word, next, bit, end - 1)
    rank_steps(word, end - 1)
    rank_steps(next, end - 1)
  }
}

// Shifting the later bits out counts the same ones.
pub proof fn shifted_count_is_rank(word: u64, bit: Int) {
  require 0 <= bit < 64
  claim (word <<% (63 - bit)).count_ones() == rank(word, bit + 1)

  unfold rank(word, bit + 1)
}

// No bit from `end` on is set, so every rank from there is the whole count.
pub proof fn rank_is_count(word: u64, end: Int) {
  require 0 <= end <= 64, every bit in end..64 { not has(word, bit) }
  decreases 64 - end
  claim rank(word, end) == word.count_ones()

  if end == 64 {} else {
    rank_is_count(word, end + 1)
    rank_steps(word, end)
  }
}

pub proof fn ranks_never_fall(word: u64) {
  claim every high in 0..65 {
    every low in 0..high + 1 {
      0 <= rank(word, low) <= rank(word, high) <= word.count_ones()
    }
  } by {
    if low < high { rank_grows(word, low, high) }
    if high < 64 { rank_grows(word, high, 64) }
  }
}
