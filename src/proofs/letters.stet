// Why a lane that ranks as many candidates as it has marks holds a valid ballot.
part of letters

// A place's entry in the first or the second of an alphabet's tables.
spec fn bit_for(place: Int, count: Int, half: Int) -> u8 {
  if 0 <= place < count and place / 8 == half { u8(1) << (place % 8) } else { 0 }
}

spec fn entry(bits: Bytes, lane: Int, place: u8) -> u8 {
  require 0 <= lane < lanes

  if place < max_candidates { bits[lane / 2 * 16 + Int(place)] } else { 0 }
}

spec fn place_in(even: u64, odd: u64, k: Int) -> u8 {
  require 0 <= k < max_candidates

  byte_of(if k % 2 == 0 { even } else { odd }, k / 2)
}

spec fn are_places(even: u64, odd: u64, marks: [u8], last: Int) -> Bool {
  marks.size == max_candidates
    and last >= 0
    and every k in 0..max_candidates { place_in(even, odd, k) == marks[min(k, last)] -% 'A' }
}

spec fn letters_in(even: u64, odd: u64) -> [u8] {
  opaque

  claim result.size == max_candidates
  claim every k in 0..max_candidates { result[k] == place_in(even, odd, k) +% 'A' }

  range_list(0, max_candidates).map(k => place_in(even, odd, k) +% 'A')
}

spec fn folded(low: u64, high: u64) -> u64 {
  halves = ((low | (low >> 32)) & 0xffff_ffff) | ((high | (high <<% 32)) & (0xffff_ffff << 32))
  quarters = halves | (halves >> 16)
  (quarters | (quarters >> 8)) & 0xff_0000_00ff
}

spec fn any_byte_has(word: u64, bit: Int) -> Bool {
  any at in 0..8 { has_bit(byte_of(word, at), bit) }
}

proof fn folding_keeps_bits(low: u64, high: u64) {
  claim folded(low, high) & ~u64(0xff_0000_00ff) == 0 by bits
  claim every bit in 0..8 { has_bit(folded(low, high), bit) == any_byte_has(low, bit) }

  claim every bit in 0..8 {
    has_bit(folded(low, high), 32 + bit) == any_byte_has(high, bit)
  }
}

proof fn same_ones(folded_bits: u64, bits: u64) {
  require folded_bits & ~u64(0xff_0000_00ff) == 0, bits < 1 << 16
  require every bit in 0..8 { has_bit(folded_bits, bit) == has_bit(bits, bit) }
  require every bit in 0..8 { has_bit(folded_bits, 32 + bit) == has_bit(bits, 8 + bit) }
  claim folded_bits.count_ones() == bits.count_ones() by bits
}

spec fn are_bits(found: u64, even: u64, odd: u64, count: Int, half: Int) -> Bool {
  every at in 0..8 {
    byte_of(found, at)
      == bit_for(byte_of(even, at), count, half) | bit_for(byte_of(odd, at), count, half)
  }
}

proof fn two_entries(a: u8, b: u8, count: CandidateCount, half: Int, bit: Int) {
  require 0 <= half < 2, 0 <= bit < 8

  each = 8 * half + bit
  claim has_bit(bit_for(a, count, half) | bit_for(b, count, half), bit)
    == (each < count and (a == each or b == each))
}

proof fn bytes_have_the_letters(
  even: u64,
  odd: u64,
  found: u64,
  count: CandidateCount,
  half: Int,
  bit: Int,
) {
  require 0 <= half < 2, 0 <= bit < 8, are_bits(found, even, odd, count, half)

  each = 8 * half + bit
  all = letters_in(even, odd)
  claim any_byte_has(found, bit) == (each < count and all.has(u8('A' + each)))

  prove every at in 0..8 {
    has_bit(byte_of(found, at), bit)
      == (each < count and (all[2 * at] == 'A' + each or all[2 * at + 1] == 'A' + each))
  } by {
    two_entries(byte_of(even, at), byte_of(odd, at), count, half, bit)
  }
}

proof fn folding_ranks_the_letters(
  even: u64,
  odd: u64,
  low: u64,
  high: u64,
  count: CandidateCount,
) {
  require are_bits(low, even, odd, count, 0), are_bits(high, even, odd, count, 1)

  ranked = ranked_in(letters_in(even, odd), count)
  claim folded(low, high).count_ones() == ranked.count_ones()

  folding_keeps_bits(low, high)
  ballot_lines.ranked_has_the_letters(letters_in(even, odd), count)
  prove every bit in 0..8 { any_byte_has(low, bit) == has_bit(ranked, bit) } by {
    bytes_have_the_letters(even, odd, low, count, 0, bit)
  }

  prove every bit in 0..8 { any_byte_has(high, bit) == has_bit(ranked, 8 + bit) } by {
    bytes_have_the_letters(even, odd, high, count, 1, bit)
  }

  same_ones(folded(low, high), ranked)
}

proof fn same_bits(a: u64, b: u64) {
  require a < 1 << 16, b < 1 << 16, every k in 0..16 { has_bit(a, k) == has_bit(b, k) }
  claim a == b by bits
}

proof fn halves_make_places(even: u64, odd: u64) {
  require every at in 0..8 { byte_of(even, at) < 16 and byte_of(odd, at) < 16 }

  ballot = Ballot(even | (odd <<% 4))
  claim every k in 0..16 { ballot.place(k) == place_in(even, odd, k) }
}

proof fn full_count_is_a_ballot(
  even: u64,
  odd: u64,
  marks: [u8],
  size: u64,
  count: CandidateCount,
) {
  all = letters_in(even, odd)

  require are_places(even, odd, marks, byte_of(size -% 1, 0))
  require size > 0, size == ranked_in(all, count).count_ones()

  claim size <= max_candidates and spell(marks[..Int(size)], Ballot(even | (odd <<% 4)), count)

  ballot_lines.different_letters_rank_as_many(all, count)
  used = marks[..Int(size)]
  prove every k in 0..max_candidates { all[k] == used[min(k, used.size - 1)] }
  prove every k, mark in used { all[k] == mark }
  ballot_lines.ranked_has_the_letters(all, count)
  ballot_lines.ranked_has_the_letters(used, count)
  same_bits(ranked_in(all, count), ranked_in(used, count))
  ballot_lines.different_letters_rank_as_many(used, count)
  prove every k in 0..max_candidates {
    place_in(even, odd, k) == used[min(k, used.size - 1)] - 'A' and place_in(even, odd, k) < 16
  }

  halves_make_places(even, odd)
  ballots.is_ranking(Ballot(even | (odd <<% 4)), used.map(each => Int(each) - 'A'))
}
