// Lemmas on what a line of ballots says.
part of ballot_lines

// What follows a mistake makes no difference.
pub proof fn first_mistake_stands(marks: [u8], size: Int, count: CandidateCount) {
  require 0 <= size <= marks.size
  claim if first_mistake(marks[..size], count) is some(fault) {
    first_mistake(marks, count) == fault
  }

  if size < marks.size { first_mistake_stands(marks[..marks.size - 1], size, count) }
}

pub proof fn one_more_byte(line: [u8], at: Int, count: CandidateCount) {
  require 0 <= at < line.size

  before = marks_in(line[..at])
  after = marks_in(line[..at + 1])
  claim after == if is_separator(line[at]) { before } else { before + [line[at]] }
  claim after.size <= marks_in(line).size
  claim if first_mistake(after, count) is some(fault) {
    first_mistake(marks_in(line), count) == fault
  }

  prove marks_in(line) == after + marks_in(line[at + 1..])
  first_mistake_stands(marks_in(line), after.size, count)
}
