// Lemmas on what a line of ballots says.
part of ballot_lines

// What follows a mistake makes no difference.
pub proof fn first_mistake_stands(marks: [u8], size: Int, count: CandidateCount) {
  require 0 <= size <= marks.size
  claim if first_mistake(marks[..size], count) is some(fault) {
    first_mistake(marks, count) == fault
  }

  if size < marks.size { first_mistake_stands(marks[..marks.size - 1], size, count) }
}

proof fn marks_only_grow(line: [u8], size: Int, in_cells: Bool) {
  require 0 <= size <= line.size
  claim marks_read(line[..size], in_cells).is_prefix_of(marks_read(line, in_cells))

  if size < line.size { marks_only_grow(line[..line.size - 1], size, in_cells) }
}

// Whether the byte is a mark that follows another in its cell.
pub spec fn is_crowded(line: [u8], at: Int, in_cells: Bool) -> Bool {
  require 0 <= at < line.size

  in_cells and not is_separator(line[at]) and ends_with_mark(line[..at])
}

pub proof fn one_more_byte(line: [u8], at: Int, in_cells: Bool, count: CandidateCount) {
  require 0 <= at < line.size

  before = marks_read(line[..at], in_cells)
  after = marks_read(line[..at + 1], in_cells)
  mark = if is_crowded(line, at, in_cells) { '?' } else { line[at] }
  claim after == if is_separator(line[at]) { before } else { before + [mark] }
  claim after.is_prefix_of(marks_read(line, in_cells))
  claim if first_mistake(after, count) is some(fault) {
    first_mistake(marks_read(line, in_cells), count) == fault
  }

  // Later bytes only add marks.
  marks_only_grow(line, at + 1, in_cells)

  // Those can't undo a mistake.
  first_mistake_stands(marks_read(line, in_cells), after.size, count)
}

pub proof fn uncrowded_marks_are_kept(line: [u8], size: Int, in_cells: Bool) {
  decreases size
  require 0 <= size <= line.size, every at in 0..size { not is_crowded(line, at, in_cells) }
  claim marks_read(line[..size], in_cells) == marks_in(line[..size])

  if size > 0 { uncrowded_marks_are_kept(line, size - 1, in_cells) }
}

// A bit for each candidate whose letter is one of the marks.
pub spec fn ranked_in(marks: [u8], count: CandidateCount) -> u64 {
  last = marks.last() else return 0
  ranked_in(marks[..marks.size - 1], count) | bit_of(last, count)
}

pub spec fn bit_of(mark: u8, count: CandidateCount) -> u64 {
  if is_letter(mark, count) { u64(1) << (Int(mark) - 'A') } else { 0 }
}

pub proof fn ranked_has_the_letters(marks: [u8], count: CandidateCount) {
  claim ranked_in(marks, count) < 1 << max_candidates
  claim every each in 0..max_candidates {
    has_bit(ranked_in(marks, count), each) == (each < count and marks.has(u8('A' + each)))
  }

  if marks.last() is some(last) {
    before = marks[..marks.size - 1]
    ranked_has_the_letters(before, count)
    if is_letter(last, count) { setting_a_bit(ranked_in(before, count), Int(last) - 'A') }
  }
}

// The vector code tests a ballot by counting the candidates that it ranks.
pub proof fn different_letters_rank_as_many(marks: [u8], count: CandidateCount) {
  claim ranked_in(marks, count).count_ones() <= marks.size
  claim (ranked_in(marks, count).count_ones() == marks.size)
    == (first_mistake(marks, count) is none)

  if marks.last() is some(last) {
    before = marks[..marks.size - 1]
    different_letters_rank_as_many(before, count)
    ranked_has_the_letters(before, count)
    if is_letter(last, count) { setting_a_bit(ranked_in(before, count), Int(last) - 'A') }
  }
}

proof fn setting_a_bit(bits: u64, at: Int) {
  require bits < 1 << 16, 0 <= at < 16

  more = bits | (u64(1) << at)
  claim more < 1 << 16 by bits
  claim every k in 0..16 { has_bit(more, k) == (has_bit(bits, k) or k == at) } by bits
  claim more.count_ones() == bits.count_ones() + Int(not has_bit(bits, at)) by bits
}

// Whether trimming can only take separators from it.
pub spec fn has_no_breaks(line: [u8]) -> Bool {
  every byte in line { byte >= ' ' or byte == '\t' }
}

spec fn is_white(byte: u8) -> Bool {
  byte == ' ' or byte == '\t' or byte == '\n' or byte == '\r' or byte == 12
}

spec fn trim_start(line: [u8]) -> Int { line.find_where(byte => not is_white(byte)) else 0 }

spec fn trim_end(line: [u8]) -> Int {
  (line.find_last_where(byte => not is_white(byte)) else -1) + 1
}

spec fn are_separators(text: [u8]) -> Bool {
  every byte in text { is_separator(byte) }
}

proof fn separators_add_nothing(line: [u8], start: Int, end: Int, in_cells: Bool) {
  require 0 <= start <= end <= line.size, are_separators(line[..start]), are_separators(line[end..])
  claim marks_read(line, in_cells) == marks_read(line[start..end], in_cells)
  claim if end == line.size { ends_with_mark(line) == ends_with_mark(line[start..]) }

  if not line.is_empty() {
    last = line.size - 1
    separators_add_nothing(line[..last], min(start, last), min(end, last), in_cells)
  }
}

proof fn trimming_keeps_marks(line: [u8], in_cells: Bool) {
  require has_no_breaks(line)
  claim marks_read(line.trim(), in_cells) == marks_read(line, in_cells)

  (start, end) = (trim_start(line), trim_end(line))
  if end > 0 { separators_add_nothing(line, start, end, in_cells) }
}

// Whether these are the row's only quotes, and it has only padding outside them.
pub spec fn is_quoted(row: [u8], open: Int, close: Int) -> Bool {
  0 <= open < close < row.size
    and row[open] == '"'
    and row[close] == '"'
    and every at, byte in row {
      if open < at < close { byte != '"' } else { at == open or at == close or is_padding([byte]) }
    }
}

proof fn quotes_are_found(row: [u8], open: Int, close: Int) {
  claim if is_quoted(row, open, close) { unquoted(row) == row[open + 1..close] }
}

pub spec fn first_quote(row: [u8]) -> Int { row.find_where(byte => byte == '"') else 0 }

pub spec fn last_quote(row: [u8]) -> Int { row.find_last_where(byte => byte == '"') else 0 }

pub proof fn only_quotes_are_dropped(row: [u8]) {
  (open, close) = (first_quote(row), last_quote(row))
  claim unquoted(row) == if is_quoted(row, open, close) { row[open + 1..close] } else { row }
}

proof fn cell_keeps_its_mark(line: [u8], first: Int, second: Int) {
  decreases second
  require 0 <= first < second <= line.size, not is_separator(line[first])
  require every at in first..second { line[at] != ',' and line[at] != '\t' }
  claim ends_with_mark(line[..second])

  if second > first + 1 { cell_keeps_its_mark(line, first, second - 1) }
}

// Whether the row has cells, and these are two letters in one of them.
spec fn share_a_cell(row: [u8], first: Int, second: Int) -> Bool {
  has_cells(row)
    and 0 <= first < second < row.size
    and row[first].is_letter()
    and row[second].is_letter()
    and every at in first..second { row[at] != ',' and row[at] != '\t' }
}

proof fn crowding_spoils(row: [u8], first: Int, second: Int, count: CandidateCount) {
  require share_a_cell(row, first, second)
  claim paper_on(row, count) is :invalid(_)

  start = trim_start(row)
  cell_keeps_its_mark(row.trim(), first - start, second - start)
  one_more_byte(row.trim(), second - start, true, count)
}

proof fn crowding_survives_unquoting(row: [u8], first: Int, second: Int, count: CandidateCount) {
  require share_a_cell(row, first, second)
  claim paper_on(unquoted(row), count) is :invalid(_)

  only_quotes_are_dropped(row)
  (open, close) = (first_quote(row), last_quote(row))
  if is_quoted(row, open, close) {
    crowding_spoils(row[open + 1..close], first - open - 1, second - open - 1, count)
  } else {
    crowding_spoils(row, first, second, count)
  }
}

spec fn comma_to_tab(byte: u8) -> u8 {
  if byte == ',' { '\t' } else { byte }
}

spec fn tabbed(row: [u8]) -> [u8] { row.map(byte => comma_to_tab(byte)) }

proof fn tabs_keep_marks(row: [u8], in_cells: Bool) {
  claim marks_read(tabbed(row), in_cells) == marks_read(row, in_cells)
  claim ends_with_mark(tabbed(row)) == ends_with_mark(row)

  if not row.is_empty() {
    tabs_keep_marks(row[..row.size - 1], in_cells)
    prove tabbed(row)[..row.size - 1] == tabbed(row[..row.size - 1])
  }
}

proof fn tabs_keep_quotes(row: [u8]) {
  claim unquoted(tabbed(row)) == tabbed(unquoted(row))

  only_quotes_are_dropped(tabbed(row))
}

proof fn tabs_keep_paper(line: [u8], count: CandidateCount) {
  require has_no_breaks(line)
  claim every paper: Paper {
    has_paper(tabbed(line), paper, count) == has_paper(line, paper, count)
  }

  row = row_on(line)
  inside = unquoted(row)
  prove row_on(tabbed(line)) == tabbed(row)
  prove is_padding(tabbed(row)) == is_padding(row)
  tabs_keep_quotes(row)
  prove has_no_breaks(inside)
  prove has_cells(tabbed(inside)) == has_cells(inside)
  tabs_keep_marks(inside, has_cells(inside))
  trimming_keeps_marks(inside, has_cells(inside))
  trimming_keeps_marks(tabbed(inside), has_cells(inside))
}

pub proof fn one_line(line: [u8], count: CandidateCount) {
  require not line.has('\n')
  claim every paper: Paper {
    lines_with(paper, line, count) == Int(has_paper(line, paper, count))
  }
}

// A text can be cut after any line feed.
pub proof fn texts_add_up(first: [u8], second: [u8], count: CandidateCount) {
  require first.is_empty() or first[first.size - 1] == '\n'
  claim every paper: Paper { lines_with(paper, [], count) == 0 }
  claim every paper: Paper {
    lines_with(paper, first + second, count)
      == lines_with(paper, first, count) + lines_with(paper, second, count)
  }

  if not first.is_empty() {
    lines = first[..first.size - 1]
    prove first == lines + ['\n'] + [] and first + second == lines + ['\n'] + second
  }
}

proof fn feed_parts_texts(first: [u8], second: [u8], count: CandidateCount) {
  claim every paper: Paper {
    lines_with(paper, first + ['\n'] + second, count)
      == lines_with(paper, first, count) + lines_with(paper, second, count)
  }
}

pub proof fn feed_adds_nothing(text: [u8], count: CandidateCount) {
  require text.last() == '\n'
  claim every paper: Paper {
    lines_with(paper, text, count) == lines_with(paper, text[..text.size - 1], count)
  }

  prove text == text[..text.size - 1] + ['\n'] + []
}

pub proof fn ending_adds_nothing(line: [u8], ending: [u8], count: CandidateCount) {
  require has_no_breaks(line), ending == ['\n'] or ending == ['\r', '\n']
  claim every paper: Paper {
    lines_with(paper, line + ending, count) == lines_with(paper, line, count)
  }

  before = line + ending[..ending.size - 1]
  feed_parts_texts(before, [], count)
  one_line([], count)
  one_line(line, count)
  one_line(before, count)
  return_adds_nothing(line, count)
}

proof fn return_adds_nothing(line: [u8], count: CandidateCount) {
  claim every paper: Paper {
    has_paper(line + ['\r'], paper, count) == has_paper(line, paper, count)
  }

  row = row_on(line)
  longer = row + ['\r']
  prove row_on(line + ['\r']) == longer
  prove is_padding(longer) == is_padding(row)
  only_quotes_are_dropped(row)
  quotes_are_found(row, first_quote(longer), last_quote(longer))
  prove longer.trim() == row.trim() and has_cells(longer) == has_cells(row)
}

// A line that's read just as it stands.
pub proof fn bare_line(line: [u8], count: CandidateCount) {
  require has_no_breaks(line), not line.starts_with(byte_order_mark), unquoted(line) == line
  claim every paper: Paper {
    lines_with(paper, line, count)
      == Int(not is_padding(line) and paper == paper_with(marks_read(line, has_cells(line)), count))
  }

  one_line(line, count)
  trimming_keeps_marks(line, has_cells(line))
}

pub spec fn is_uncrowded(line: [u8]) -> Bool {
  every at in 0..line.size { not is_crowded(line, at, has_cells(line)) }
}

pub proof fn different_letters_are_valid(line: [u8], count: CandidateCount) {
  marks = marks_in(line)
  quoted = ['"'] + line + ['"']

  require not marks.is_empty(), are_different_letters(marks, count), is_uncrowded(line)

  claim has_no_breaks(line) and has_no_breaks(quoted)
  claim every paper: Paper {
    lines_with(paper, line, count) == Int(paper == :valid(ballot_with(marks)))
  }

  claim every paper: Paper {
    lines_with(paper, quoted, count) == lines_with(paper, line, count)
  }

  prove every byte in line { is_separator(byte) or is_letter(byte, count) }
  prove not is_padding(line)

  uncrowded_marks_are_kept(line, line.size, has_cells(line))
  bare_line(line, count)
  one_line(quoted, count)
  quotes_change_nothing(line, [], count)
  prove has_paper(quoted, :valid(ballot_with(marks)), count)
}
