// Checks and packs eight ballots at once, from rows of their letters.
must only panic explicitly

part proofs/letters

import ./ballot_lines { bit_of, ranked_in }
import ./ballots { Ballot }
import ./candidates { CandidateCount, max_candidates }
import ./rows { Bytes, Words, byte_of, bytes_of, lanes, shuffle, words_of }

// Sixteen bytes for each of eight ballots. Lane k's are the (k / 2)th sixteen of row k % 2.
pub type Marks = [Bytes; 2]

pub spec fn marks_of(marks: Marks, lane: Int) -> [u8] {
  require 0 <= lane < lanes

  marks[lane % 2][16 * (lane / 2)..16 * (lane / 2) + 16]
}

// Whether the marks are a valid ballot, and it's this one.
pub spec fn spell(marks: [u8], ballot: Ballot, count: CandidateCount) -> Bool {
  opaque

  not marks.is_empty()
    and ballot_lines.are_different_letters(marks, count)
    and ballot == ballot_lines.ballot_with(marks)
}

// Lookup tables that give each candidate a bit: A to H in the one, and I to P in the other.
pub type Alphabet { low: Bytes, high: Bytes, pub readonly count: ProofOnly<CandidateCount> }
  claim every k in 0..64 { @low[k] == bit_for(k % 16, @count, 0) }
  claim every k in 0..64 { @high[k] == bit_for(k % 16, @count, 1) }

pub fn Alphabet.of(count: CandidateCount) -> Alphabet {
  claim result.count == count

  var bits = [[u8(0); max_candidates]; 2]
  for candidate in 0..count {
    invariant every half in 0..2 {
      every each in 0..max_candidates { bits[half][each] == bit_for(each, candidate, half) }
    }

    bits[candidate / 8][candidate] = u8(1) << (candidate % 8)
  }

  Alphabet { low: rows.repeated(bits[0]), high: rows.repeated(bits[1]), count: proof_only(count) }
}

// A lane is in `valid` if its word is a valid ballot.
pub data Packed { words: Words, valid: u8 }

// Packs the first `sizes[k]` marks of each lane, if they're all different candidates' letters.
// No size may be 0.
pub inline fn pack(marks: Marks, sizes: Words, alphabet: Alphabet) -> Packed {
  claim every k in 0..lanes {
    if has_bit(result.valid, k) and sizes[k] > 0 {
      sizes[k] <= max_candidates
        and spell(marks_of(marks, k)[..Int(sizes[k])], Ballot(result.words[k]), alphabet.count)
    }
  }

  var lasts = [u64(0); lanes]
  for k in 0..lanes { lasts[k] = sizes[k] -% 1 }
  halves = [sort_places(marks[0], lasts, 0), sort_places(marks[1], lasts, 1)]

  var even = [u64(0); lanes], odd = [u64(0); lanes], words = [u64(0); lanes]
  for k in 0..lanes { even[k] = halves[k % 2][k & 6] }
  for k in 0..lanes { odd[k] = halves[k % 2][k | 1] }
  for k in 0..lanes { words[k] = even[k] | (odd[k] <<% 4) }

  ranked = count_candidates(even, odd, alphabet)
  prove every k in 0..lanes {
    are_places(even[k], odd[k], marks_of(marks, k), byte_of(lasts[k], 0))
  }

  prove every k in 0..lanes {
    if ranked[k] == sizes[k] and sizes[k] > 0 {
      sizes[k] <= max_candidates
        and spell(marks_of(marks, k)[..Int(sizes[k])], Ballot(words[k]), alphabet.count)
    }
  } by {
    full_count_is_a_ballot(even[k], odd[k], marks_of(marks, k), sizes[k], alphabet.count)
  }

  Packed { words, valid: rows.lanes_where(k => ranked[k] == sizes[k]) }
}

const evens_first: [u8; 16] = [0, 2, 4, 6, 8, 10, 12, 14, 1, 3, 5, 7, 9, 11, 13, 15]

// Returns a word of even places and a word of odd ones for each ballot in a row, as candidates'
// numbers. The unused places repeat the last, and a mark below 'A' wraps around to a large number.
inline fn sort_places(marks: Bytes, lasts: Words, row: Int) -> Words {
  require 0 <= row <= 1
  claim every k in 0..4 {
    are_places(
      result[2 * k],
      result[2 * k + 1],
      marks[16 * k..16 * k + 16],
      byte_of(lasts[2 * k + row], 0),
    )
  }

  last_bytes = bytes_of(lasts)
  var picks = [u8(0); 64]
  for k in 0..64 { picks[k] = last_bytes[(k & 48) + 8 * row] }
  for k in 0..64 { picks[k] = min(picks[k], evens_first[k % 16]) }

  prove every k in 0..64 {
    picks[k] == min(Int(byte_of(lasts[2 * (k / 16) + row], 0)), 2 * (k % 8) + k % 16 / 8)
  }

  var places = shuffle(marks, picks)
  for k in 0..64 { places[k] = places[k] -% 'A' }
  prove every k in 0..64 { places[k] == marks[k / 16 * 16 + Int(picks[k])] -% 'A' }
  words_of(places)
}

// Returns how many different candidates each lane's places name.
inline fn count_candidates(even: Words, odd: Words, alphabet: Alphabet) -> Words {
  claim every k in 0..lanes {
    result[k] == ranked_in(letters_in(even[k], odd[k]), alphabet.count).count_ones()
  }

  low = bits_in(even, odd, alphabet.low)
  high = bits_in(even, odd, alphabet.high)
  prove every k in 0..lanes {
    folded(low[k], high[k]).count_ones()
      == ranked_in(letters_in(even[k], odd[k]), alphabet.count).count_ones()
  } by {
    folding_ranks_the_letters(even[k], odd[k], low[k], high[k], alphabet.count)
  }

  count_bits(low, high)
}

// Folds the bytes of `low` into byte 0, and those of `high` into byte 4, and counts their bits.
inline fn count_bits(low: Words, high: Words) -> Words {
  claim every k in 0..lanes { result[k] == folded(low[k], high[k]).count_ones() }

  var bits = [u64(0); lanes]
  for k in 0..lanes {
    bits[k] = ((low[k] | (low[k] >> 32)) & 0xffff_ffff)
      | ((high[k] | (high[k] <<% 32)) & (0xffff_ffff << 32))
  }

  for k in 0..lanes { bits[k] |= bits[k] >> 16 }
  for k in 0..lanes { bits[k] = (bits[k] | (bits[k] >> 8)) & 0xff_0000_00ff }
  for k in 0..lanes { bits[k] = u64(bits[k].count_ones()) }
  bits
}

inline fn bits_in(even: Words, odd: Words, bits: Bytes) -> Words {
  claim every k in 0..lanes {
    every at in 0..8 {
      byte_of(result[k], at)
        == entry(bits, k, byte_of(even[k], at)) | entry(bits, k, byte_of(odd[k], at))
    }
  }

  var found = look_up(even, bits)
  more = look_up(odd, bits)
  prove every k in 0..lanes {
    every at in 0..8 {
      byte_of(found[k] | more[k], at) == byte_of(found[k], at) | byte_of(more[k], at)
    }
  }

  for k in 0..lanes { found[k] |= more[k] }
  found
}

// A place of 16 or more is pushed past 127, so it finds nothing.
inline fn look_up(places: Words, bits: Bytes) -> Words {
  claim every k in 0..lanes {
    every at in 0..8 {
      byte_of(result[k], at) == entry(bits, k, byte_of(places[k], at))
    }
  }

  var picks = bytes_of(places)
  for k in 0..64 { picks[k] = picks[k].saturating_add(128 - max_candidates) }
  words_of(shuffle(bits, picks))
}
