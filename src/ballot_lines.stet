// Reads ballots that are written one to a line, as candidates' letters in order of preference.
must only panic explicitly

import masks
import ./ballots { Ballot }
import ./candidates { CandidateCount, max_candidates }
import ./piles { Fault, Piles }

// Fails with the first thing that's wrong, from the left.
pub fn parse_ballot(marks: [u8], count: CandidateCount) -> Ballot {
  if marks == "-".bytes { fail Fault.blank }

  var places = [u8(0); max_candidates], is_ranked = [false; max_candidates], size = 0
  for mark in marks {
    invariant size == is_ranked.count(each => each)

    if mark is ' ' | '\t' | ',' { continue }
    candidate = candidates.from_letter(mark, count) else fail Fault.unknown_mark
    if is_ranked[candidate] { fail Fault.repeated_candidate }
    is_ranked[candidate] = true
    places[size] = u8(candidate)
    size += 1
  }

  if size == 0 { fail Fault.blank }
  Ballot.of(places, size)
}

// Adds a ballot, valid or not, for each line of `text` that has more than whitespace.
pub simd fn add_lines(edit piles: Piles, text: [u8], count: CandidateCount) {
  tested claim same as add_lines_plainly

  // Line ends are found a block at a time, so reading one line needn't wait for the one before.
  var start: Size = 0, block: Size = 0
  while block + 64 + max_candidates <= text.size {
    var ends = masks.bitmask_x64(k => text[block + k] == '\n')
    while ends != 0 {
      end = block + masks.first_set_bit(ends)
      ends = masks.clear_first_set_bit(ends)
      size = end - start - Int(end > start and text[end - 1] == '\r')
      if parse_compact(text, start, size, count) is some(ballot) {
        piles.add(ballot)
      } else {
        add_line(edit piles, text[start..end], count)
      }

      start = end + 1
    }

    block += 64
  }

  add_lines_plainly(edit piles, text[start..], count)
}

// Reads a valid ballot whose letters are run together, and returns none for any other line.
inline fn parse_compact(text: [u8], start: Size, size: Int, count: CandidateCount) -> Ballot? {
  require start + max_candidates <= text.size

  if size < 1 or size > max_candidates { return none }

  // The lanes after the line's end repeat its first mark, so they add nothing to either test.
  // A byte below 'A' wraps around to a number that's too large.
  var places = [u8(0); max_candidates]
  for k in 0..max_candidates { places[k] = text[start + k] -% 'A' }
  first = places[0]
  for k in 0..max_candidates {
    places[k] = if u8(k) < u8(size) { places[k] } else { first }
  }

  if masks.bitmask_x16(k => places[k] >= u8(count)) != 0 { return none }

  var ranked: u32 = 0
  for k in 0..max_candidates { ranked |= u32(1) << Int(places[k] & 15) }
  if ranked.count_ones() != size { return none }

  Ballot.of(places, size)
}

fn add_lines_plainly(edit piles: Piles, text: [u8], count: CandidateCount) {
  for line in text.split('\n') { add_line(edit piles, line, count) }
}

fn add_line(edit piles: Piles, line: [u8], count: CandidateCount) {
  marks = line.trim()
  if marks.is_empty() { return }
  ballot = parse_ballot(marks, count) catch fault { return piles.add_invalid(fault) }
  piles.add(ballot)
}
