// The rows that vector code works on. In a `simd fn`, each function here is an instruction or two
// with AVX-512, and twice that with AVX2.

// Vector code works on this many ballots at once, one in each lane.
pub const lanes = 8

// The same 64 bytes, as one word for each lane and as single bytes.
pub type Words = [u64; lanes]
pub type Bytes = [u8; 64]

// A lookup table with an entry for each value of a half byte.
pub type Table = [u8; 16]

pub spec fn byte_of(word: u64, at: Int) -> u8 {
  require 0 <= at < 8

  u8((word >> (8 * at)) & 255)
}

pub inline fn bytes_of(words: Words) -> Bytes {
  claim every k in 0..64 { result[k] == byte_of(words[k / 8], k % 8) }

  var bytes = [u8(0); 64]
  for k in 0..lanes { bytes.store_le64(8 * k, words[k]) }
  bytes
}

pub inline fn words_of(bytes: Bytes) -> Words {
  claim every lane in 0..lanes {
    every at in 0..8 { byte_of(result[lane], at) == bytes[8 * lane + at] }
  }

  var words = [u64(0); lanes]
  for k in 0..lanes { words[k] = bytes.load_le64(8 * k) }
  words
}

// Each byte picks from its own group of sixteen in `source`. A pick of 128 or more gives 0.
pub inline fn shuffle(source: Bytes, picks: Bytes) -> Bytes {
  claim every k in 0..64 {
    result[k] == if picks[k] < 128 { source[k / 16 * 16 + Int(picks[k] % 16)] } else { 0 }
  }

  var bytes = [u8(0); 64]
  for k in 0..64 {
    bytes[k] = if picks[k] < 128 { source[(k & 48) + Int(picks[k] & 15)] } else { 0 }
  }

  bytes
}

// Repeats a table in every group of sixteen, so that a shuffle of it is a lookup.
pub inline fn repeated(entries: Table) -> Bytes {
  claim every k in 0..64 { result[k] == entries[k % 16] }

  var bytes = [u8(0); 64]
  for k in 0..64 { bytes[k] = entries[k % 16] }
  bytes
}

// Copies the first byte of each lane into the other seven.
pub inline fn spread_first(source: Bytes) -> Bytes {
  claim every k in 0..64 { result[k] == source[k / 8 * 8] }

  var bytes = [u8(0); 64]
  for k in 0..64 { bytes[k] = source[k & 56] }
  bytes
}

// Returns a mask with a bit for each lane, the first lane's lowest.
pub inline fn lanes_where(is_set: fn(Int) -> Bool) -> u8 {
  claim every k in 0..lanes { has_bit(result, k) == is_set(k) }

  var mask: u8 = 0
  for k in 0..lanes {
    mask |= if is_set(k) { u8(1) << k } else { 0 }
  }

  mask
}

// How many of the lanes before this one are in `mask`.
pub spec fn count_before(mask: u8, lane: Int) -> Int {
  require 0 <= lane <= lanes

  (u64(mask) & ((u64(1) << lane) - 1)).count_ones()
}

// Moves the lanes that are in `mask` to the front, in order.
pub inline fn close_up(words: Words, mask: u8) -> Words {
  claim every k in 0..lanes {
    if has_bit(mask, k) { result[count_before(mask, k)] == words[k] }
  }

  proof picks_are_right(mask)
  var picks = [u64(0); lanes], closed = [u64(0); lanes]
  for k in 0..lanes { picks[k] = closing_picks[Int(mask)][k] }
  for k in 0..lanes { closed[k] = words[Int(picks[k] & 7)] }
  closed
}

proof fn picks_are_right(mask: u8) {
  claim every k in 0..lanes {
    if has_bit(mask, k) { closing_picks[Int(mask)][count_before(mask, k)] == k }
  } by bits
}

// For each mask, the positions of its set bits, lowest first.
const closing_picks = make_closing_picks()

fn make_closing_picks() -> [[u8; lanes]; 256] {
  var picks = [[u8(0); lanes]; 256]
  for mask in 0..256 {
    var size = 0
    for lane in 0..lanes {
      if ((mask >> lane) & 1) == 1 {
        picks[mask][size] = u8(lane)
        size += 1
      }
    }
  }

  picks
}

expect close_up([10, 11, 12, 13, 14, 15, 16, 17], 0b1010_0110)[..4] == [11, 12, 15, 17]
