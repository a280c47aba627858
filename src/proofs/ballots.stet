// What one lane of the vector code does to a ballot, and the lemmas that tie the two together.
part of ballots

spec fn is_repeated(bytes: Bytes, entries: Table) -> Bool {
  every k in 0..64 { bytes[k] == entries[k % 16] }
}

// How many places come before the first name that stays, or 0 if none does.
spec fn Sieve.gap(self, ballot: Ballot) -> Int {
  opaque

  claim 0 <= result < max_candidates
  claim result == 0 or @stays(ballot, ballot.place(result))
  claim every k in 0..max_candidates {
    if k < result or result == 0 { not @stays(ballot, ballot.place(k)) }
  }

  range_list(0, max_candidates).find_where(k => @stays(ballot, ballot.place(k))) else 0
}

// The ballot without its first places. Its last byte is repeated to fill the end.
spec fn Ballot.skip(self, places: Int) -> Ballot {
  opaque

  require 0 <= places < max_candidates

  shifted = (u64(self) >> (places % 2 * 4)) | (u64(self) & (15 << 60))
  filler = (shifted >> 56) *% 0x0101_0101_0101_0101
  bits = places / 2 * 8
  Ballot((shifted >> bits) | (filler & ~(u64.max_value() >> bits)))
}

proof fn places_in_byte(ballot: Ballot, at: Int) {
  require 0 <= at < 8
  claim ballot.place(2 * at) == byte_of(u64(ballot), at) & 15
  claim ballot.place(2 * at + 1) == byte_of(u64(ballot), at) >> 4
}

// Marks the first of a byte's two places that stays.
spec fn Sieve.flags(self, ballot: Ballot, at: Int) -> u8 {
  require 0 <= at < 8

  if @stays(ballot, ballot.place(2 * at)) { return 0x01 }
  if @stays(ballot, ballot.place(2 * at + 1)) { 0x10 } else { 0 }
}

proof fn lowest_flag_is_the_gap(sieve: Sieve, ballot: Ballot, flags: u64) {
  require every at in 0..8 { byte_of(flags, at) == sieve.flags(ballot, at) }
  claim flags.trailing_zeros() % 64 == 4 * sieve.gap(ballot)

  lowest_flag(flags, sieve.gap(ballot))
}

proof fn lowest_flag(flags: u64, gap: Int) {
  require 0 <= gap < max_candidates
  require every at in 0..8 {
    if gap == 0 or at < gap / 2 { byte_of(flags, at) == 0 }
  }

  require gap == 0 or byte_of(flags, gap / 2) == if gap % 2 == 0 { 0x01 } else { 0x10 }
  claim flags.trailing_zeros() % 64 == 4 * gap by bits
}

proof fn shift_and_shuffle_skip(word: u64, gap: u64, shifted: u64, closed: u64) {
  require gap < 64, gap % 4 == 0
  require shifted == (word >> Int(gap & 4)) | (word & (15 << 60))
  require every at in 0..8 {
    byte_of(closed, at) == byte_of(shifted, min(Int(gap) / 8 + at, 7))
  }

  claim Ballot(closed) == Ballot(word).skip(Int(gap) / 4) by { cases gap / 4 }
}

proof fn count_before_steps(mask: u8) {
  claim rows.count_before(mask, 0) == 0 and rows.count_before(mask, lanes) == mask.count_ones()
  claim every k in 0..lanes {
    rows.count_before(mask, k + 1) == rows.count_before(mask, k) + Int(has_bit(mask, k))
  }

  claim every k in 0..=lanes { 0 <= rows.count_before(mask, k) <= k }
}

proof fn closing_up_keeps_order(sieve: Sieve, group: [Ballot], mask: u8, closed: [Ballot]) {
  require group.size == lanes, closed.size == lanes
  require every k in 0..lanes { has_bit(mask, k) == sieve.goes_on(group[k]) }
  require every k in 0..lanes {
    if has_bit(mask, k) {
      closed[rows.count_before(mask, k)] == sieve.squeezed(group[k])
    }
  }

  claim closed[..mask.count_ones()] == sieve.moving_on(group)

  count_before_steps(mask)
  prove every k in 0..lanes + 1 {
    closed[..rows.count_before(mask, k)] == sieve.moving_on(group[..k])
  }
}

proof fn closing_up_filters(group: [Ballot], mask: u8, closed: [Ballot], keep: fn(Ballot) -> Bool) {
  require group.size == lanes, closed.size == lanes
  require every k in 0..lanes { has_bit(mask, k) == keep(group[k]) }
  require every k in 0..lanes {
    if has_bit(mask, k) { closed[rows.count_before(mask, k)] == group[k] }
  }

  claim closed[..mask.count_ones()] == group.filter(keep)

  count_before_steps(mask)
  prove every k in 0..lanes + 1 {
    closed[..rows.count_before(mask, k)] == group[..k].filter(keep)
  }
}

proof fn skip_shifts_places(ballot: Ballot, gap: Int, k: Int) {
  require 0 <= gap < max_candidates, 0 <= k < max_candidates
  claim ballot.skip(gap).place(k)
    == ballot.place(if k + gap < 16 { k + gap } else if gap % 2 == 0 { 14 + k % 2 } else { 15 })
}

pub proof fn has_no_favorite(ballot: Ballot, among: [Candidate]) {
  claim (ballot.favorite(among) is none)
    == every k in 0..max_candidates { not among.has(ballot.place(k)) }
}

proof fn highest_is_favorite(ballot: Ballot, among: [Candidate], at: Int) {
  require 0 <= at < max_candidates, among.has(ballot.place(at))
  require every k in 0..at { not among.has(ballot.place(k)) }
  claim ballot.favorite(among) == ballot.place(at)
}

proof fn skip_keeps_order(ballot: Ballot, gap: Int, among: [Candidate]) {
  require 0 <= gap < max_candidates, every k in 0..gap { not among.has(ballot.place(k)) }
  claim ballot.skip(gap).favorite(among) == ballot.favorite(among)

  skipped = ballot.skip(gap)
  has_no_favorite(ballot, among)
  if range_list(0, max_candidates).find_where(k => among.has(ballot.place(k))) is some(at) {
    prove every k in 0..at - gap + 1 { skipped.place(k) == ballot.place(k + gap) } by {
      skip_shifts_places(ballot, gap, k)
    }

    prove every k in 0..at - gap { not among.has(skipped.place(k)) }
    highest_is_favorite(skipped, among, at - gap)
  }
}

// A word with just the first places filled in. Those after the last choice repeat it.
spec fn first_places(choices: [Int], size: Int) -> u64 {
  require 0 <= size <= max_candidates

  if size == 0 { return 0 }
  choice = choices.get(min(size, choices.size) - 1) else 0
  with_place(first_places(choices, size - 1), size - 1, u64(choice.clamp(0, 15)))
}

spec fn with_place(word: u64, at: Int, choice: u64) -> u64 {
  opaque

  require 0 <= at < max_candidates, choice < 16
  claim every k in 0..max_candidates {
    Ballot(result).place(k) == if k == at { Int(choice) } else { Ballot(word).place(k) }
  } by {
    cases at
  }

  (word & ~(u64(15) << (4 * at))) | (choice << (4 * at))
}

proof fn places_of_ranking(choices: [Int]) {
  require 1 <= choices.size <= max_candidates, every each in choices { 0 <= each < max_candidates }
  claim every k in 0..max_candidates {
    Ballot.ranking(choices).place(k) == choices[min(k, choices.size - 1)]
  }

  prove every size in 0..max_candidates + 1 {
    every k in 0..size {
      Ballot(first_places(choices, size)).place(k) == choices[min(k, choices.size - 1)]
    }
  }
}

pub proof fn is_ranking(ballot: Ballot, choices: [Int]) {
  require 1 <= choices.size <= max_candidates, every each in choices { 0 <= each < max_candidates }
  require every k in 0..max_candidates { ballot.place(k) == choices[min(k, choices.size - 1)] }
  claim ballot == Ballot.ranking(choices)

  places_of_ranking(choices)
  same_places(ballot, Ballot.ranking(choices))
}

proof fn same_places(a: Ballot, b: Ballot) {
  require every k in 0..16 { a.place(k) == b.place(k) }
  claim a == b by bits
}

proof fn pairs_are_places(row: [u8; 16], pairs: [u8; 8], ballot: Ballot) {
  require every k in 0..16 { row[k] < 16 }
  require every k in 0..8 { pairs[k] == row[2 * k] | (row[2 * k + 1] <<% 4) }
  require ballot == Ballot(pairs.load_le64(0))
  claim every k in 0..16 { ballot.place(k) == row[k] } by { places_in_byte(ballot, k / 2) }
}
