// Reads ballots that are written one to a line, as candidates' letters in order of preference.
must only panic explicitly

import ./ballots { Ballot }
import ./candidates { CandidateCount, max_candidates }
import ./piles { Fault, Papers }

// Fails with the first thing that's wrong, from the left.
pub fn parse_ballot(marks: [u8], count: CandidateCount) -> Ballot {
  if marks == "-".bytes { fail Fault.blank }

  var places = [u8(0); max_candidates], is_ranked = [false; max_candidates], size = 0
  for mark in marks {
    invariant size == is_ranked.count(each => each)

    if mark is ' ' | '\t' | ',' { continue }
    candidate = candidates.from_letter(mark, count) else fail Fault.unknown_mark
    if is_ranked[candidate] { fail Fault.repeated_candidate }
    is_ranked[candidate] = true
    places[size] = u8(candidate)
    size += 1
  }

  if size == 0 { fail Fault.blank }
  Ballot.of(places, size)
}

// Adds a ballot, valid or not, for each line of `text` that has more than whitespace.
pub fn add_lines(edit papers: Papers, text: [u8], count: CandidateCount) {
  for line in text.split('\n') {
    marks = line.trim()
    if marks.is_empty() { continue }
    ballot = parse_ballot(marks, count) catch fault {
      papers.invalid.add(fault)
      continue
    }

    papers.valid.push(ballot)
  }
}

pub fn read(text: [u8], count: CandidateCount) -> Papers {
  var papers = Papers {}
  add_lines(edit papers, text, count)
  papers
}
