// A valid ballot, packed into one 64-bit word, and the vector code that squeezes names out of it.
import ./candidates { Candidate, max_candidates }
import ./rows { Bytes, Table, Words, bytes_of, lanes, shuffle, words_of }

// Each of the sixteen places takes half a byte, and the first choice has the lowest. All sixteen
// values of a half byte are candidates, so none is free to mark the end. Instead, the unused
// places repeat names that came before.
pub type Ballot = distinct u64

// Packs the first `size` of `places`, which are candidates' numbers in order of preference.
pub inline fn Ballot.of(places: [u8; max_candidates], size: Int) -> Ballot {
  require 1 <= size <= max_candidates

  last = places[size - 1]
  var row = [u8(0); max_candidates], pairs = [u8(0); 8]
  for k in 0..max_candidates {
    row[k] = if u8(k) < u8(size) { places[k] } else { last }
  }

  for k in 0..8 { pairs[k] = row[2 * k] | (row[2 * k + 1] <<% 4) }
  Ballot(pairs.load_le64(0))
}

pub inline fn Ballot.first_choice(self) -> Candidate { Int(u64(self) & 15) }

pub fn Ballot.choices(self) -> List<Candidate> {
  var choices = List<Candidate>()
  for k in 0..max_candidates { choices.push_unique(Int((u64(self) >> (4 * k)) & 15)) }
  choices
}

// A lookup table of the stage at which each candidate leaves. When a ballot's first choice leaves,
// the names that stay are those of a later stage.
pub data Sieve { stages: Table }

pub type Stage = u8 where it <= max_candidates

// The stage of those who never leave. A ballot that reaches one of them has made its last move.
pub const last_stage: u8 = 0x80

// For the ballots of a candidate who isn't one of `continuing`.
pub fn Sieve.keeping(continuing: [Candidate]) -> Sieve {
  var stages = [u8(0); max_candidates]
  for candidate in continuing { stages[candidate] = 1 }
  Sieve { stages }
}

// How many ballots have moved from each candidate to each other one. A ballot that's exhausted is
// counted as a move from its first choice to the same candidate.
pub type Moves { counts: [Int; 256], pub readonly total: Size }
  where every code in 0..256 { 0 <= counts[code] <= total }

pub fn Moves.new() -> Moves { Moves { counts: [0; 256], total: 0 } }

pub fn Moves.between(self, from: Candidate, to: Candidate) -> Size { @counts[16 * from + to] }

inline fn Moves.add(edit self, codes: [u8]) {
  for at, code in codes {
    // So the count needs no guard.
    invariant every each in 0..256 { 0 <= @counts[each] <= @total + at }

    @counts[Int(code)] += 1
  }

  @total += codes.size
}

// The most ballots that are squeezed in one call. They stay in the cache for what comes next.
pub const handful_size = 2048

// A move is added up this many ballots after it's made. By then its code is ready, so the adding
// runs alongside the vector code and doesn't wait for it.
const lag = 4 * lanes

// Moves each ballot on to the highest of its names that stay, and adds that to `moves`. The
// ballots that may move again end up at the front, in order, and it returns how many those are.
pub simd fn squeeze(edit ballots: [Ballot], sieve: Sieve, edit moves: Moves) -> Size {
  require ballots.size <= handful_size, moves.total + ballots.size <= Size.largest()
  claim never panics
  claim moves.total == (old moves).total + ballots.size
  claim result <= ballots.size
  tested claim ballots[..result].map(ballot => ballot.first_choice())
    == (old ballots)
      .filter_map(ballot => sieve.next_choice(ballot))
      .filter(each => sieve.stages[each] < last_stage)

  stages = rows.repeated(sieve.stages)
  var codes = [u8(0); handful_size + lanes], at = 0, left = 0
  while at + lanes <= ballots.size {
    invariant 0 <= left <= at
    invariant at % lanes == 0 and moves.total == (old moves).total + max(at - lag, 0)

    if at >= lag { moves.add(codes[at - lag..at - lag + lanes]) }

    var words = [u64(0); lanes]
    for k in 0..lanes { words[k] = u64(ballots[at + k]) }
    group = squeeze_group(words, stages)
    for k in 0..lanes { codes[at + k] = group.codes[k] }
    closed = rows.close_up(group.words, group.goes_on)
    for k in 0..lanes { ballots[left + k] = Ballot(closed[k]) }
    left += group.goes_on.count_ones()
    at += lanes
  }

  // The last group has spare lanes.
  var words = [u64(0); lanes]
  for k, ballot in ballots[at..] { words[k] = u64(ballot) }
  group = squeeze_group(words, stages)
  for k in 0..lanes { codes[at + k] = group.codes[k] }
  for k in 0..ballots.size - at {
    ballots[left] = Ballot(group.words[k])
    left += Int((group.goes_on >> k) & 1)
  }

  moves.add(codes[max(at - lag, 0)..ballots.size])
  left
}

spec fn Sieve.next_choice(self, ballot: Ballot) -> Candidate? {
  ballot.choices().first_where(choice => @stages[choice] > @stages[ballot.first_choice()])
}

// `codes` has each lane's index in a `Moves`. `goes_on` has the lanes that may move again.
type Squeezed { codes: [u8; lanes], words: Words, goes_on: u8 }

inline fn squeeze_group(words: Words, stages: Bytes) -> Squeezed {
  gaps = find_gaps(words, stages)
  squeezed = close_gaps(words, gaps)

  var pairs = [u64(0); lanes], codes = [u8(0); lanes]
  for k in 0..lanes { pairs[k] = (words[k] <<% 4) | (squeezed[k] & 15) }
  pair_bytes = bytes_of(pairs)
  for k in 0..lanes { codes[k] = pair_bytes[8 * k] }

  reached = look_up_first(squeezed, stages)
  goes_on = rows.lanes_where(k => (gaps[k] != 0) & ((reached[k] & last_stage) == 0))
  Squeezed { codes, words: squeezed, goes_on }
}

// The lowest byte of each word is the entry for that ballot's first choice.
inline fn look_up_first(words: Words, entries: Bytes) -> Words {
  var low = bytes_of(words)
  for k in 0..64 { low[k] &= 15 }
  words_of(shuffle(entries, low))
}

// Looks up every name's stage, and returns how many bits of each ballot come before the first name
// that stays, or 0 if none does.
inline fn find_gaps(words: Words, stages: Bytes) -> Words {
  bytes = bytes_of(words)
  var low = [u8(0); 64], high = [u8(0); 64], stays = [u8(0); 64]
  for k in 0..64 { low[k] = bytes[k] & 15 }
  for k in 0..64 { high[k] = bytes[k] >> 4 }
  low_stages = shuffle(stages, low)
  high_stages = shuffle(stages, high)
  now = rows.spread_first(low_stages)
  for k in 0..64 {
    stays[k] = if low_stages[k] > now[k] {
      0x01
    } else if high_stages[k] > now[k] {
      0x10
    } else {
      0
    }
  }

  var gaps = words_of(stays)
  for k in 0..lanes { gaps[k] = u64(gaps[k].trailing_zeros()) % 64 }
  gaps
}

// A shift removes an odd half byte, and a shuffle the whole bytes. Both fill the end of the ballot
// with the names that were already there.
inline fn close_gaps(words: Words, gaps: Words) -> Words {
  var shifted = [u64(0); lanes], whole_bytes = [u64(0); lanes]
  for k in 0..lanes {
    shifted[k] = (words[k] >> Int(gaps[k] & 4)) | (words[k] & (15 << 60))
  }

  for k in 0..lanes { whole_bytes[k] = gaps[k] / 8 }

  var picks = rows.spread_first(bytes_of(whole_bytes))
  for k in 0..64 { picks[k] = min(picks[k], u8(7 - k % 8)) + u8(k % 16) }
  words_of(shuffle(bytes_of(shifted), picks))
}

// Copies the ballots whose first choice is one of `chosen` to the front of `aside`, and moves the
// others to the front of `ballots`. Returns how many the others are.
pub simd fn set_aside(edit ballots: [Ballot], chosen: [Candidate], edit aside: [Ballot]) -> Size {
  require aside.size >= ballots.size
  claim result <= ballots.size
  tested claim ballots[..result]
    == (old ballots).filter(each => not chosen.has(each.first_choice()))
  tested claim aside[..ballots.size - result]
    == (old ballots).filter(each => chosen.has(each.first_choice()))

  is_chosen = Sieve.keeping(chosen).stages
  entries = rows.repeated(is_chosen)
  var at = 0, left = 0
  while at + lanes <= ballots.size {
    invariant 0 <= left <= at

    var words = [u64(0); lanes]
    for k in 0..lanes { words[k] = u64(ballots[at + k]) }
    found = look_up_first(words, entries)
    stays = rows.lanes_where(k => (found[k] & 1) == 0)
    (others, taken) = (rows.close_up(words, stays), rows.close_up(words, ~stays))
    for k in 0..lanes { aside[at - left + k] = Ballot(taken[k]) }
    for k in 0..lanes { ballots[left + k] = Ballot(others[k]) }
    left += stays.count_ones()
    at += lanes
  }

  for rest in at..ballots.size {
    ballot = ballots[rest]
    aside[rest - left] = ballot
    ballots[left] = ballot
    left += Int(is_chosen[ballot.first_choice()] == 0)
  }

  left
}
