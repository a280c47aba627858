// A valid ballot, packed into one 64-bit word, and the vector code that squeezes names out of it.
part proofs/ballots

import ./candidates { Candidate, max_candidates }
import ./rows { Bytes, Table, Words, byte_of, bytes_of, lanes, shuffle, words_of }

// Each of the sixteen places takes half a byte, and the first choice has the lowest. All sixteen
// values of a half byte are candidates, so none is free to mark the end. Instead, the unused
// places repeat names that came before.
pub type Ballot = distinct u64

pub spec fn Ballot.place(self, k: Int) -> Candidate {
  opaque

  require 0 <= k < max_candidates

  Int((u64(self) >> (4 * k)) & 15)
}

// The highest of the ballot's choices that is one of `among`.
pub spec fn Ballot.favorite(self, among: [Candidate]) -> Candidate? {
  opaque

  claim if result is some(name) { among.has(name) }
  claim if among.has(@place(0)) { result == @place(0) }

  @place(try range_list(0, max_candidates).find_where(k => among.has(@place(k))))
}

// The ballot of a voter who makes these choices, in this order.
pub spec fn Ballot.ranking(choices: [Int]) -> Ballot {
  opaque

  Ballot(first_places(choices, max_candidates))
}

// A ballot counts for the first of the voter's choices that it can.
pub proof fn packing_keeps_order(choices: [Int], among: [Candidate]) {
  require 1 <= choices.size <= max_candidates, every each in choices { 0 <= each < max_candidates }
  claim Ballot.ranking(choices).favorite(among) == choices.first_where(each => among.has(each))

  ballot = Ballot.ranking(choices)
  places_of_ranking(choices)
  if choices.find_where(each => among.has(each)) is some(at) {
    highest_is_favorite(ballot, among, at)
  }
}

// Packs the first `size` of `places`, which are candidates' numbers in order of preference.
pub inline fn Ballot.of(places: [u8; max_candidates], size: Int) -> Ballot {
  require 1 <= size <= max_candidates
  proved require every place in places[..size] { place < max_candidates }
  claim result == Ballot.ranking(places[..size].map(place => Int(place)))

  last = places[size - 1]
  var row = [u8(0); max_candidates], pairs = [u8(0); 8]
  for k in 0..max_candidates {
    row[k] = if u8(k) < u8(size) { places[k] } else { last }
  }

  for k in 0..8 { pairs[k] = row[2 * k] | (row[2 * k + 1] <<% 4) }
  proof pairs_are_places(row, pairs, Ballot(pairs.load_le64(0)))
  proof is_ranking(Ballot(pairs.load_le64(0)), places[..size].map(place => Int(place)))
  Ballot(pairs.load_le64(0))
}

pub inline fn Ballot.first_choice(self) -> Candidate {
  claim result == @place(0)

  Int(u64(self) & 15)
}

pub fn Ballot.choices(self) -> List<Candidate> {
  var choices = List<Candidate>()
  for k in 0..max_candidates { choices.push_unique(Int((u64(self) >> (4 * k)) & 15)) }
  choices
}

// A lookup table of the stage at which each candidate leaves. When a ballot's first choice leaves,
// the names that stay are those of a later stage.
pub data Sieve { stages: Table }

pub type Stage = u8 where it <= max_candidates

// The stage of those who never leave. A ballot that reaches one of them has made its last move.
pub const last_stage: u8 = 0x80

// For the ballots of a candidate who isn't one of `continuing`.
pub fn Sieve.keeping(continuing: [Candidate]) -> Sieve {
  claim every each in 0..max_candidates { result.stages[each] == Int(continuing.has(each)) }

  var stages = [u8(0); max_candidates]
  for candidate in continuing { stages[candidate] = 1 }
  Sieve { stages }
}

pub spec fn Sieve.stays(self, ballot: Ballot, name: Candidate) -> Bool {
  @stages[name] > @stages[ballot.place(0)]
}

// What `squeeze` makes of one ballot. It starts with a name that stays, unless it has none.
pub spec fn Sieve.squeezed(self, ballot: Ballot) -> Ballot {
  opaque

  claim @stays(ballot, result.place(0)) or result.place(0) == ballot.place(0)
  claim @stays(ballot, result.place(0))
    == any k in 0..max_candidates { @stays(ballot, ballot.place(k)) }

  gap = @gap(ballot)
  skip_shifts_places(ballot, gap, 0)
  ballot.skip(gap)
}

// Squeezing never changes the order of the names that stay: of any of them, the same one is
// highest. So none is lost or added, either.
pub proof fn squeezing_keeps_order(sieve: Sieve, ballot: Ballot, among: [Candidate]) {
  require every name in among { sieve.stays(ballot, name) }
  claim sieve.squeezed(ballot).favorite(among) == ballot.favorite(among)

  skip_keeps_order(ballot, sieve.gap(ballot), among)
}

// A squeezed ballot starts with the highest name that stays, or as it did if it's exhausted.
pub proof fn squeezing_reaches_favorite(sieve: Sieve, ballot: Ballot, staying: [Candidate]) {
  require every name: Candidate { staying.has(name) == sieve.stays(ballot, name) }
  claim sieve.squeezed(ballot).place(0) == (ballot.favorite(staying) else ballot.place(0))

  squeezing_keeps_order(sieve, ballot, staying)
}

// Whether the ballot may move again after it's squeezed.
pub spec fn Sieve.goes_on(self, ballot: Ballot) -> Bool {
  next = @squeezed(ballot).place(0)
  @stays(ballot, next) and @stages[next] < last_stage
}

pub spec fn Sieve.moving_on(self, ballots: [Ballot]) -> [Ballot] {
  ballots.filter(each => @goes_on(each)).map(each => @squeezed(each))
}

// The code of the ballot's move, which is its index in a `Moves`.
pub spec fn Sieve.move_of(self, ballot: Ballot) -> u8 {
  u8(16 * ballot.place(0) + @squeezed(ballot).place(0))
}

pub spec fn Sieve.moves_of(self, ballots: [Ballot]) -> [u8] { ballots.map(each => @move_of(each)) }

// How many ballots have moved from each candidate to each other one. A ballot that's exhausted is
// counted as a move from its first choice to the same candidate. `made` lists the moves' codes.
pub type Moves {
  counts: [Int; 256],
  pub readonly total: Size,
  pub readonly made: ProofOnly<List<u8>> = proof_only([]),
} where every code in 0..256 { 0 <= counts[code] <= total }
  claim every code in 0..256 { @counts[code] == @made.count(each => each == code) }

pub fn Moves.new() -> Moves { Moves { counts: [0; 256], total: 0 } }

pub fn Moves.between(self, from: Candidate, to: Candidate) -> Size {
  claim result == @made.count(each => each == 16 * from + to)

  @counts[16 * from + to]
}

inline fn Moves.add(edit self, codes: [u8]) {
  claim @made == old @made + codes

  for at, code in codes {
    invariant every each in 0..256 {
      @counts[each] == (old @counts)[each] + codes[..at].count(other => other == each)
    }

    // So the count needs no guard.
    invariant every each in 0..256 { 0 <= @counts[each] <= @total + at }

    @counts[Int(code)] += 1
  }

  @total += codes.size
  @made = proof_only(@made + codes)
}

// The most ballots that are squeezed in one call. They stay in the cache for what comes next.
pub const handful_size = 2048

// A move is added up this many ballots after it's made. By then its code is ready, so the adding
// runs alongside the vector code and doesn't wait for it.
const lag = 4 * lanes

// Moves each ballot on to the highest of its names that stay, and adds that to `moves`. The
// ballots that may move again end up at the front, in order, and it returns how many those are.
pub simd fn squeeze(edit ballots: [Ballot], sieve: Sieve, edit moves: Moves) -> Size {
  require ballots.size <= handful_size, moves.total + ballots.size <= Size.largest()
  claim never panics
  claim moves.total == (old moves).total + ballots.size
  claim result <= ballots.size
  claim ballots[..result] == sieve.moving_on(old ballots)
  claim moves.made == (old moves).made + sieve.moves_of(old ballots)

  stages = rows.repeated(sieve.stages)
  var codes = [u8(0); handful_size + lanes], at = 0, left = 0
  while at + lanes <= ballots.size {
    invariant at % lanes == 0 and moves.total == (old moves).total + max(at - lag, 0)
    invariant every i in at..ballots.size { ballots[i] == (old ballots)[i] }
    invariant every i in 0..at { codes[i] == sieve.move_of((old ballots)[i]) }
    invariant moves.made == (old moves).made + sieve.moves_of((old ballots)[..max(at - lag, 0)])

    // The front has those that go on, out of all that have been squeezed.
    invariant 0 <= left <= at and ballots[..left] == sieve.moving_on((old ballots)[..at])

    if at >= lag { moves.add(codes[at - lag..at - lag + lanes]) }

    var words = [u64(0); lanes]
    for k in 0..lanes { words[k] = u64(ballots[at + k]) }
    group = squeeze_group(words, stages, proof_only(sieve))
    for k in 0..lanes { codes[at + k] = group.codes[k] }
    closed = rows.close_up(group.words, group.goes_on)
    for k in 0..lanes { ballots[left + k] = Ballot(closed[k]) }
    proof closing_up_keeps_order(
      sieve,
      (old ballots)[at..at + lanes],
      group.goes_on,
      ballots[left..left + lanes],
    )
    left += group.goes_on.count_ones()
    at += lanes
  }

  // The last group has spare lanes.
  var words = [u64(0); lanes]
  for k, ballot in ballots[at..] { words[k] = u64(ballot) }
  group = squeeze_group(words, stages, proof_only(sieve))
  for k in 0..lanes { codes[at + k] = group.codes[k] }
  for k in 0..ballots.size - at {
    invariant left <= at + k and ballots[..left] == sieve.moving_on((old ballots)[..at + k])

    ballots[left] = Ballot(group.words[k])
    left += Int((group.goes_on >> k) & 1)
  }

  moves.add(codes[max(at - lag, 0)..ballots.size])
  left
}

// `codes` has each lane's index in a `Moves`. `goes_on` has the lanes that may move again.
type Squeezed { codes: [u8; lanes], words: Words, goes_on: u8 }

inline fn squeeze_group(words: Words, stages: Bytes, sieve: ProofOnly<Sieve>) -> Squeezed {
  proved require is_repeated(stages, sieve.stages)
  claim every k in 0..lanes { Ballot(result.words[k]) == sieve.squeezed(Ballot(words[k])) }
  claim every k in 0..lanes { result.codes[k] == sieve.move_of(Ballot(words[k])) }
  claim every k in 0..lanes {
    has_bit(result.goes_on, k) == sieve.goes_on(Ballot(words[k]))
  }

  gaps = find_gaps(words, stages, sieve)
  squeezed = close_gaps(words, gaps)
  codes = move_codes(words, squeezed)

  reached = look_up_first(squeezed, stages)
  goes_on = rows.lanes_where(k => (gaps[k] != 0) & ((reached[k] & last_stage) == 0))
  Squeezed { codes, words: squeezed, goes_on }
}

inline fn move_codes(from: Words, to: Words) -> [u8; lanes] {
  claim every k in 0..lanes {
    result[k] == 16 * Ballot(from[k]).place(0) + Ballot(to[k]).place(0)
  }

  var pairs = [u64(0); lanes], codes = [u8(0); lanes]
  for k in 0..lanes { pairs[k] = (from[k] <<% 4) | (to[k] & 15) }
  pair_bytes = bytes_of(pairs)
  for k in 0..lanes { codes[k] = pair_bytes[8 * k] }
  prove every k in 0..lanes {
    byte_of(pairs[k], 0) == 16 * Ballot(from[k]).place(0) + Ballot(to[k]).place(0)
  }

  codes
}

// The lowest byte of each word is the entry for that ballot's first choice.
inline fn look_up_first(words: Words, entries: Bytes) -> Words {
  claim every k in 0..lanes {
    byte_of(result[k], 0) == entries[k / 2 * 16 + Ballot(words[k]).place(0)]
  }

  var low = bytes_of(words)
  for k in 0..64 { low[k] &= 15 }
  words_of(shuffle(entries, low))
}

// Looks up every name's stage, and returns how many bits of each ballot come before the first name
// that stays, or 0 if none does.
inline fn find_gaps(words: Words, stages: Bytes, sieve: ProofOnly<Sieve>) -> Words {
  proved require is_repeated(stages, sieve.stages)
  claim every k in 0..lanes { result[k] == 4 * sieve.gap(Ballot(words[k])) }

  bytes = bytes_of(words)
  var low = [u8(0); 64], high = [u8(0); 64], stays = [u8(0); 64]
  for k in 0..64 { low[k] = bytes[k] & 15 }
  for k in 0..64 { high[k] = bytes[k] >> 4 }
  low_stages = shuffle(stages, low)
  high_stages = shuffle(stages, high)
  now = rows.spread_first(low_stages)
  for k in 0..64 {
    stays[k] = if low_stages[k] > now[k] {
      0x01
    } else if high_stages[k] > now[k] {
      0x10
    } else {
      0
    }
  }

  prove every k in 0..64 {
    low[k] == Ballot(words[k / 8]).place(2 * (k % 8))
      and high[k] == Ballot(words[k / 8]).place(2 * (k % 8) + 1)
  } by {
    places_in_byte(Ballot(words[k / 8]), k % 8)
  }

  prove every k in 0..64 { stays[k] == sieve.flags(Ballot(words[k / 8]), k % 8) }

  var gaps = words_of(stays)
  prove every k in 0..lanes {
    gaps[k].trailing_zeros() % 64 == 4 * sieve.gap(Ballot(words[k]))
  } by {
    lowest_flag_is_the_gap(sieve, Ballot(words[k]), gaps[k])
  }

  for k in 0..lanes { gaps[k] = u64(gaps[k].trailing_zeros()) % 64 }
  gaps
}

// A shift removes an odd half byte, and a shuffle the whole bytes. Both fill the end of the ballot
// with the names that were already there.
inline fn close_gaps(words: Words, gaps: Words) -> Words {
  proved require every k in 0..lanes { gaps[k] < 64 and gaps[k] % 4 == 0 }
  claim every k in 0..lanes { Ballot(result[k]) == Ballot(words[k]).skip(Int(gaps[k]) / 4) }

  var shifted = [u64(0); lanes], whole_bytes = [u64(0); lanes]
  for k in 0..lanes {
    shifted[k] = (words[k] >> Int(gaps[k] & 4)) | (words[k] & (15 << 60))
  }

  for k in 0..lanes { whole_bytes[k] = gaps[k] / 8 }

  var picks = rows.spread_first(bytes_of(whole_bytes))
  for k in 0..64 { picks[k] = min(picks[k], u8(7 - k % 8)) + u8(k % 16) }
  prove every k in 0..64 {
    picks[k] == min(Int(gaps[k / 8]) / 8 + k % 8, 7) + k % 16 / 8 * 8
  }

  closed = words_of(shuffle(bytes_of(shifted), picks))
  prove every k in 0..lanes {
    every at in 0..8 {
      byte_of(closed[k], at) == byte_of(shifted[k], min(Int(gaps[k]) / 8 + at, 7))
    }
  }

  prove every k in 0..lanes { Ballot(closed[k]) == Ballot(words[k]).skip(Int(gaps[k]) / 4) } by {
    shift_and_shuffle_skip(words[k], gaps[k], shifted[k], closed[k])
  }

  closed
}

// Copies the ballots whose first choice is one of `chosen` to the front of `aside`, and moves the
// others to the front of `ballots`. Returns how many the others are.
pub simd fn set_aside(edit ballots: [Ballot], chosen: [Candidate], edit aside: [Ballot]) -> Size {
  require aside.size >= ballots.size
  claim result <= ballots.size
  claim ballots[..result] == (old ballots).filter(each => not chosen.has(each.first_choice()))
  claim aside[..ballots.size - result]
    == (old ballots).filter(each => chosen.has(each.first_choice()))

  is_chosen = Sieve.keeping(chosen).stages
  entries = rows.repeated(is_chosen)
  var at = 0, left = 0
  while at + lanes <= ballots.size {
    invariant every i in at..ballots.size { ballots[i] == (old ballots)[i] }
    invariant ballots[..left]
      == (old ballots)[..at].filter(each => not chosen.has(each.first_choice()))
    invariant aside[..at - left]
      == (old ballots)[..at].filter(each => chosen.has(each.first_choice()))

    var words = [u64(0); lanes]
    for k in 0..lanes { words[k] = u64(ballots[at + k]) }
    found = look_up_first(words, entries)
    stays = rows.lanes_where(k => (found[k] & 1) == 0)
    (others, taken) = (rows.close_up(words, stays), rows.close_up(words, ~stays))
    for k in 0..lanes { aside[at - left + k] = Ballot(taken[k]) }
    for k in 0..lanes { ballots[left + k] = Ballot(others[k]) }
    prove every k in 0..lanes {
      has_bit(stays, k) == not chosen.has((old ballots)[at + k].first_choice())
    }

    proof {
      closing_up_filters(
        (old ballots)[at..at + lanes],
        stays,
        ballots[left..left + lanes],
        each => not chosen.has(each.first_choice()),
      )
      closing_up_filters(
        (old ballots)[at..at + lanes],
        ~stays,
        aside[at - left..at - left + lanes],
        each => chosen.has(each.first_choice()),
      )
    }

    left += stays.count_ones()
    at += lanes
  }

  for rest in at..ballots.size {
    invariant every i in rest..ballots.size { ballots[i] == (old ballots)[i] }
    invariant ballots[..left]
      == (old ballots)[..rest].filter(each => not chosen.has(each.first_choice()))
    invariant aside[..rest - left]
      == (old ballots)[..rest].filter(each => chosen.has(each.first_choice()))

    ballot = ballots[rest]
    aside[rest - left] = ballot
    ballots[left] = ballot
    left += Int(is_chosen[ballot.first_choice()] == 0)
  }

  left
}
