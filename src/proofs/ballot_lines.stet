// Lemmas on what a line of ballots says.
part of ballot_lines

// What follows a mistake makes no difference.
pub proof fn first_mistake_stands(marks: [u8], size: Int, count: CandidateCount) {
  require 0 <= size <= marks.size
  claim if first_mistake(marks[..size], count) is some(fault) {
    first_mistake(marks, count) == fault
  }

  if size < marks.size { first_mistake_stands(marks[..marks.size - 1], size, count) }
}

pub proof fn one_more_byte(line: [u8], at: Int, count: CandidateCount) {
  require 0 <= at < line.size

  before = marks_in(line[..at])
  after = marks_in(line[..at + 1])
  claim after == if is_separator(line[at]) { before } else { before + [line[at]] }
  claim after.size <= marks_in(line).size
  claim if first_mistake(after, count) is some(fault) {
    first_mistake(marks_in(line), count) == fault
  }

  first_mistake_stands(marks_in(line), after.size, count)
}

// A bit for each candidate whose letter is one of the marks.
pub spec fn ranked_in(marks: [u8], count: CandidateCount) -> u64 {
  last = marks.last() else return 0
  ranked_in(marks[..marks.size - 1], count) | bit_of(last, count)
}

pub spec fn bit_of(mark: u8, count: CandidateCount) -> u64 {
  if is_letter(mark, count) { u64(1) << (Int(mark) - 'A') } else { 0 }
}

pub proof fn ranked_has_the_letters(marks: [u8], count: CandidateCount) {
  claim ranked_in(marks, count) < 1 << max_candidates
  claim every each in 0..max_candidates {
    has_bit(ranked_in(marks, count), each) == (each < count and marks.has(u8('A' + each)))
  }

  if marks.last() is some(last) {
    before = marks[..marks.size - 1]
    ranked_has_the_letters(before, count)
    if is_letter(last, count) { setting_a_bit(ranked_in(before, count), Int(last) - 'A') }
  }
}

// The vector code tests a ballot by counting the candidates that it ranks.
pub proof fn different_letters_rank_as_many(marks: [u8], count: CandidateCount) {
  claim ranked_in(marks, count).count_ones() <= marks.size
  claim (ranked_in(marks, count).count_ones() == marks.size)
    == (first_mistake(marks, count) is none)

  if marks.last() is some(last) {
    before = marks[..marks.size - 1]
    different_letters_rank_as_many(before, count)
    ranked_has_the_letters(before, count)
    if is_letter(last, count) { setting_a_bit(ranked_in(before, count), Int(last) - 'A') }
  }
}

proof fn setting_a_bit(bits: u64, at: Int) {
  require bits < 1 << 16, 0 <= at < 16

  more = bits | (u64(1) << at)
  claim more < 1 << 16 by bits
  claim every k in 0..16 { has_bit(more, k) == (has_bit(bits, k) or k == at) } by bits
  claim more.count_ones() == bits.count_ones() + Int(not has_bit(bits, at)) by bits
}

// Whether trimming can only take separators from it.
pub spec fn has_no_breaks(line: [u8]) -> Bool {
  every byte in line { byte >= ' ' or byte == '\t' }
}

spec fn is_white(byte: u8) -> Bool {
  byte == ' ' or byte == '\t' or byte == '\n' or byte == '\r' or byte == 12
}

spec fn trim_start(line: [u8]) -> Int { line.find_where(byte => not is_white(byte)) else 0 }

spec fn trim_end(line: [u8]) -> Int {
  (line.find_last_where(byte => not is_white(byte)) else -1) + 1
}

pub proof fn trimming_keeps_marks(line: [u8]) {
  require has_no_breaks(line)
  claim marks_in(line.trim()) == marks_in(line)
  claim line.trim().is_empty() == every byte in line { is_white(byte) }

  (start, end) = (trim_start(line), trim_end(line))
  prove marks_in(line[..start]).is_empty() by {
    filter_none(line[..start], byte => not is_separator(byte))
  }
}

spec fn comma_to_tab(byte: u8) -> u8 {
  if byte == ',' { '\t' } else { byte }
}

proof fn tabs_keep_marks(row: [u8]) {
  claim marks_in(row.map(byte => comma_to_tab(byte))) == marks_in(row)

  if not row.is_empty() { tabs_keep_marks(row[..row.size - 1]) }
}

pub proof fn one_line(line: [u8], count: CandidateCount) {
  require not line.has('\n')
  claim every paper: Paper {
    lines_with(paper, line, count) == Int(has_paper(line, paper, count))
  }
}

// A text can be cut after any line feed.
pub proof fn texts_add_up(first: [u8], second: [u8], count: CandidateCount) {
  require first.is_empty() or first[first.size - 1] == '\n'
  claim every paper: Paper { lines_with(paper, [], count) == 0 }
  claim every paper: Paper {
    lines_with(paper, first + second, count)
      == lines_with(paper, first, count) + lines_with(paper, second, count)
  }

  if not first.is_empty() {
    lines = first[..first.size - 1]
    prove first == lines + ['\n'] + [] and first + second == lines + ['\n'] + second
  }
}

proof fn feed_parts_texts(first: [u8], second: [u8], count: CandidateCount) {
  claim every paper: Paper {
    lines_with(paper, first + ['\n'] + second, count)
      == lines_with(paper, first, count) + lines_with(paper, second, count)
  }
}

pub proof fn ending_adds_nothing(line: [u8], ending: [u8], count: CandidateCount) {
  require has_no_breaks(line), ending == ['\n'] or ending == ['\r', '\n']
  claim every paper: Paper {
    lines_with(paper, line + ending, count) == lines_with(paper, line, count)
  }

  before = line + ending[..ending.size - 1]
  feed_parts_texts(before, [], count)
  one_line([], count)
  one_line(line, count)
  one_line(before, count)
}

pub proof fn different_letters_are_valid(line: [u8], count: CandidateCount) {
  marks = marks_in(line)

  require not marks.is_empty(), are_different_letters(marks, count)

  claim has_no_breaks(line)
  claim every paper: Paper {
    lines_with(paper, line, count) == Int(paper == :valid(ballot_with(marks)))
  }

  prove every byte in line { is_separator(byte) or is_letter(byte, count) }

  trimming_keeps_marks(line)
}
