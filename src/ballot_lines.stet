// Reads ballots that are written one to a line, as candidates' letters in order of preference.
must only panic explicitly

part proofs/ballot_lines

import ./ballots { Ballot }
import ./candidates { CandidateCount, max_candidates }
import ./papers { Fault, Paper, Papers }

pub const byte_order_mark = "\u{feff}"

pub spec fn is_separator(byte: u8) -> Bool { byte == ' ' or byte == '\t' or byte == ',' }

pub spec fn has_cells(line: [u8]) -> Bool { line.has(',') or line.has('\t') }

pub spec fn is_letter(mark: u8, count: CandidateCount) -> Bool { 'A' <= mark < 'A' + count }

pub spec fn marks_in(line: [u8]) -> [u8] { line.filter(byte => not is_separator(byte)) }

// Whether the last of the line's cells has a mark.
pub spec fn ends_with_mark(line: [u8]) -> Bool {
  claim if result { not marks_in(line).is_empty() }

  last = line.last() else return false
  if last == ' ' { ends_with_mark(line[..line.size - 1]) } else { not is_separator(last) }
}

// The line's marks. If it's read in cells, whatever follows a cell's first mark is given as `?`.
pub spec fn marks_read(line: [u8], in_cells: Bool) -> [u8] {
  claim result.size == marks_in(line).size and result.first() == marks_in(line).first()

  last = line.last() else return []
  before = line[..line.size - 1]
  if is_separator(last) { return marks_read(before, in_cells) }
  marks_read(before, in_cells) + [if in_cells and ends_with_mark(before) { '?' } else { last }]
}

pub spec fn are_different_letters(marks: [u8], count: CandidateCount) -> Bool {
  every at, mark in marks {
    is_letter(mark, count) and every before in 0..at { marks[before] != mark }
  }
}

pub spec fn first_mistake(marks: [u8], count: CandidateCount) -> Fault? {
  claim (result is none) == are_different_letters(marks, count)

  last = try marks.last()
  before = marks[..marks.size - 1]
  if first_mistake(before, count) is some(fault) { return fault }
  if not is_letter(last, count) { return :unknown_mark }
  if before.has(last) { :repeated_candidate } else { none }
}

pub spec fn ballot_with(letters: [u8]) -> Ballot {
  Ballot.ranking(letters.map(each => Int(each) - 'A'))
}

pub spec fn paper_with(marks: [u8], count: CandidateCount) -> Paper {
  if marks == "-".bytes or marks.is_empty() { return :invalid(:blank) }
  if first_mistake(marks, count) is some(fault) {
    :invalid(fault)
  } else {
    :valid(ballot_with(marks))
  }
}

// A tab divides a row into cells even if it's trimmed off.
pub spec fn paper_on(row: [u8], count: CandidateCount) -> Paper {
  paper_with(marks_read(row.trim(), has_cells(row)), count)
}

// What's left of a line without one byte order mark at its very start.
pub spec fn row_on(line: [u8]) -> [u8] {
  if line.starts_with(byte_order_mark) { line[byte_order_mark.size..] } else { line }
}

// Whitespace with no tab, since a tab would make it a row of empty cells.
pub spec fn is_padding(text: [u8]) -> Bool {
  every byte in text { byte == ' ' or byte == '\r' or byte == '\u{c}' }
}

// What's between the quotes, if the row has just two, and only padding outside them.
pub spec fn unquoted(row: [u8]) -> [u8] {
  open = row.find_where(byte => byte == '"') else return row
  close = row.find_last_where(byte => byte == '"') else return row
  if open == close or row[open + 1..close].has('"') { return row }
  if is_padding(row[..open]) and is_padding(row[close + 1..]) { row[open + 1..close] } else { row }
}

pub spec fn has_paper(line: [u8], paper: Paper, count: CandidateCount) -> Bool {
  row = row_on(line)
  not is_padding(row) and paper_on(unquoted(row), count) == paper
}

// How many of the text's lines have this ballot.
pub spec fn lines_with(paper: Paper, text: [u8], count: CandidateCount) -> Int {
  opaque

  text.parts('\n').count(line => has_paper(line, paper, count))
}

// A row has the same ballot whether it's exported with commas or with tabs.
pub proof fn tabs_are_read_as_commas(row: [u8], ending: [u8], count: CandidateCount) {
  require has_no_breaks(row), ending == ['\n'] or ending == ['\r', '\n']

  with_tabs = row.map(byte => comma_to_tab(byte))
  claim every paper: Paper {
    lines_with(paper, with_tabs + ending, count) == lines_with(paper, row + ending, count)
  }

  tabs_keep_paper(row, count)
  ending_adds_nothing(row, ending, count)
  ending_adds_nothing(with_tabs, ending, count)
  one_line(row, count)
  one_line(with_tabs, count)
}

// If a row has commas or tabs, and two letters with neither between them, it counts for nobody.
pub proof fn two_letters_spoil_a_row(row: [u8], first: Int, second: Int, count: CandidateCount) {
  require has_cells(row), 0 <= first < second < row.size, not has_cells(row[first..second])
  require row[first].is_letter(), row[second].is_letter()
  claim every ballot: Ballot { not has_paper(row, :valid(ballot), count) }

  rest = row_on(row)
  dropped = row.size - rest.size
  crowding_survives_unquoting(rest, first - dropped, second - dropped, count)
}

// A line has the same ballot, or is skipped just the same, if an export puts a byte order mark
// before it.
pub proof fn byte_order_mark_changes_nothing(line: [u8], count: CandidateCount) {
  require not line.starts_with(byte_order_mark)
  claim every paper: Paper {
    has_paper(byte_order_mark.bytes + line, paper, count) == has_paper(line, paper, count)
  }
}

// A ballot is the same if an export quotes it whole. `ending` is what comes before the line feed.
pub proof fn quotes_change_nothing(row: [u8], ending: [u8], count: CandidateCount) {
  require not row.has('"'), not row.starts_with(byte_order_mark)
  require ending.is_empty() or ending == ['\r']
  claim every paper: Paper {
    if has_paper(row, paper, count) { has_paper(['"'] + row + ['"'] + ending, paper, count) }
  }

  quoted = ['"'] + row + ['"'] + ending
  prove quoted[1..row.size + 1] == row and row_on(quoted) == quoted
}

fn is_padding_byte(byte: u8) -> Bool { byte is ' ' | '\r' | '\u{c}' }

fn has_only_padding(text: [u8]) -> Bool {
  claim result == is_padding(text)

  text.all(byte => is_padding_byte(byte))
}

// A one-column export quotes the rankings that have commas.
fn strip_quotes(row: [u8]) -> [u8] {
  claim result == unquoted(row)

  first = row.find_where(byte => not is_padding_byte(byte)) else return row
  if row[first] != '"' { return row }
  (inside, some(after)) = row[first + 1..].cut('"') else return row
  if has_only_padding(after) { inside } else { row }
}

fn is_lone_dash(line: [u8]) -> Bool {
  line.has('-') and line.count(byte => byte is not ' ' | '\t' | ',') == 1
}

inline fn parse_ballot(row: [u8], count: CandidateCount) -> Ballot {
  claim match paper_on(row, count) {
    :valid(ballot) => succeeds and result == ballot
    :invalid(fault) => fails found and found == fault
  }

  parse_marks(row.trim(), count, in_cells: row.any(byte => byte is ',' | '\t'))
}

// Fails with the first thing that's wrong, from the left. With `in_cells`, there has to be a comma
// or a tab between any two letters.
pub inline fn parse_marks(marks: [u8], count: CandidateCount, in_cells: Bool) -> Ballot {
  claim match paper_with(marks_read(marks, in_cells), count) {
    :valid(ballot) => succeeds and result == ballot
    :invalid(fault) => fails found and found == fault
  }

  var places = [u8(0); max_candidates], is_ranked = [false; max_candidates], size = 0
  var is_cell_full = false
  for at, mark in marks {
    spec so_far = marks_read(marks[..at], in_cells)

    invariant is_cell_full == (in_cells and ends_with_mark(marks[..at]))
    invariant size == is_ranked.count(each => each)
    invariant size == so_far.size and first_mistake(so_far, count) is none
    invariant every k in 0..size { places[k] + 'A' == so_far[k] }
    invariant every each in 0..max_candidates { is_ranked[each] == so_far.has(u8('A' + each)) }

    proof one_more_byte(marks, at, in_cells, count)
    candidate = candidates.from_letter(mark, count) else {
      if mark == ' ' { continue }
      if mark is not '\t' | ',' {
        fail if is_lone_dash(marks) { Fault.blank } else { Fault.unknown_mark }
      }

      is_cell_full = false
      continue
    }

    if is_cell_full { fail Fault.unknown_mark }
    is_cell_full = in_cells
    if is_ranked[candidate] { fail Fault.repeated_candidate }
    is_ranked[candidate] = true
    places[size] = u8(candidate)
    size += 1
  }

  if size == 0 { fail Fault.blank }
  prove places[..size].map(place => Int(place))
    == marks_read(marks, in_cells).map(each => Int(each) - 'A')
  Ballot.of(places, size)
}

// Adds a ballot, valid or not, for each line of `text` that has a tab or more than whitespace,
// besides a byte order mark at its start.
pub fn add_lines(edit papers: Papers, text: [u8], count: CandidateCount) {
  claim papers.valid.starts_with((old papers).valid)
  claim every paper: Paper {
    papers.number_of(paper) == (old papers).number_of(paper) + lines_with(paper, text, count)
  }

  for line in text.split('\n') {
    invariant papers.valid.starts_with((old papers).valid)
    invariant every paper: Paper {
      papers.number_of(paper) + _rest.remaining().count(each => has_paper(each, paper, count))
        == (old papers).number_of(paper) + lines_with(paper, text, count)
    }

    // Exports get joined, so any line may be the first of one.
    row = line.strip_prefix(byte_order_mark) else line[..]
    if has_only_padding(row) { continue }
    ballot = parse_ballot(strip_quotes(row), count) catch fault {
      papers.invalid.add(fault)
      continue
    }

    papers.valid.push(ballot)
  }
}

pub fn read(text: [u8], count: CandidateCount) -> Papers {
  claim every paper: Paper { result.number_of(paper) == lines_with(paper, text, count) }

  var papers = Papers {}
  add_lines(edit papers, text, count)
  papers
}
