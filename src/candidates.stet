// Candidates are numbered from 0 in the program, and lettered from A in files and reports.

pub const max_candidates = 16

pub type Candidate = Int where 0 <= it < max_candidates

// How many candidates an election has.
pub type CandidateCount = Int where 1 <= it <= max_candidates

pub fn everyone(count: CandidateCount) -> List<Candidate> {
  claim result == range_list(0, count)

  var all = List<Candidate>()
  for candidate in 0..count { all.push(candidate) }
  all
}

pub fn letter(candidate: Candidate) -> Text { "{Char(u8('A' + candidate))}" }

// Returns none unless `mark` is one of the first `count` capital letters.
pub fn from_letter(mark: u8, count: CandidateCount) -> Candidate? {
  number = Int(mark) - 'A'
  if 0 <= number < count { number } else { none }
}

expect letter(0) == "A"
expect letter(15) == "P"

test from_letter {
  'A', 1  => 0
  'B', 1  => none
  'P', 16 => 15
  'Q', 16 => none
  '@', 16 => none
  'a', 16 => none
}
