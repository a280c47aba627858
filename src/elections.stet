// The header of an election file, which declares everything but the ballots:
//
//     title: Chair, 2027
//     candidate A: Ada
//     candidate B: Bo
//     tie rule: backwards
//     lot: BA
//     seats: 1
//     ballots: 120
must only panic explicitly

import unicode
import ./ballot_lines
import ./candidates { Candidate, CandidateCount, max_candidates }
import ./ties { Method, TieRule }

pub data Election {
  title: Text?,
  names: List<Text>,
  tie_rule: TieRule,
  seats: CandidateCount = 1,
  cast: Size,
} where seats <= names.size <= max_candidates

pub fn Election.candidate_count(self) -> CandidateCount { @names.size }

pub table Problem     | message: LogLine {
  not_utf8            | "the line isn't UTF-8"
  unknown_line        | "expected `title:`, `candidate A:`, `tie rule:`, `lot:`, `seats:` or `ballots:`"
  declared_twice      | "this was already declared"
  no_value            | "there's nothing after the colon"
  control_character   | "names and titles can't have control characters"
  too_many_candidates | "an election can have at most 16 candidates"
  wrong_letter        | "candidates have to be lettered A, B, C and so on, in order"
  same_name           | "two candidates have this name"
  unknown_tie_rule    | "the tie rule has to be backwards, forwards or lot"
  bad_lot             | "the lot has to list each candidate's letter once"
  bad_seats           | "`seats:` has to be a whole number from 1 to the number of candidates"
  bad_cast            | "expected the number of ballots that were cast"
  no_candidates       | "no candidate is declared before the ballots"
  no_tie_rule         | "no `tie rule:` is declared before the ballots"
  no_lot              | "no `lot:` is declared before the ballots"
}

// What a header has declared so far.
pub type Header {
  title: Text? = none,
  names: List<Text> = [],
  method: Method? = none,
  lot: List<Candidate>? = none,
  seats: CandidateCount? = none,
} where names.size <= max_candidates

pub fn Header.new() -> Header { Header {} }

// Returns the election once it has read the `ballots:` line, which is the header's last.
pub fn Header.add_line(edit self, line: [u8]) -> Election? {
  text = unicode.trim(line.utf8() else fail Problem.not_utf8)
  if text.is_empty() or text.starts_with("#") { return none }
  (key, some(rest)) = text.cut(':') else fail Problem.unknown_line
  value = unicode.trim(rest)

  match key.words().list() {
    ["title"] => declare(edit @title, parse_name(value))
    ["candidate", letter] => @add_candidate(letter, parse_name(value))
    ["tie", "rule"] =>
      declare(edit @method, Method.from_name(value) else fail Problem.unknown_tie_rule)
    ["lot"] => declare(edit @lot, parse_lot(value))
    ["seats"] => declare(edit @seats, parse_seats(value))
    ["ballots"] => return @finish(parse_cast(value))
    else => fail Problem.unknown_line
  }

  none
}

fn declare<T>(edit slot: T?, take value: T) {
  if slot is not none { fail Problem.declared_twice }
  slot = value
}

fn Header.add_candidate(edit self, letter: Str, take name: Text) {
  next = Candidate.of(@names.size) else fail Problem.too_many_candidates
  if letter != candidates.letter(next) { fail Problem.wrong_letter }
  key = unicode.name_key(name)
  if @names.any(other => unicode.name_key(other) == key) { fail Problem.same_name }
  @names.push(name)
}

fn Header.finish(self, cast: Size) -> Election {
  if @names.is_empty() { fail Problem.no_candidates }
  method = @method else fail Problem.no_tie_rule
  lot = @lot else fail Problem.no_lot
  if lot.size != @names.size or lot.any(each => each >= @names.size) { fail Problem.bad_lot }
  seats = @seats else 1
  if seats > @names.size { fail Problem.bad_seats }
  Election { title: @title, names: @names, tie_rule: TieRule { method, lot }, seats, cast }
}

// Reports print names as they are, so none may hold a character that could forge or hide a line.
fn parse_name(value: Str) -> Text {
  if value.is_empty() { fail Problem.no_value }
  if value.char_list().any(char => char.is_unsafe_to_print()) { fail Problem.control_character }
  value
}

// The lot is written as a ballot is, but has no cells. More candidates may follow it, so `finish`
// checks who is in it.
fn parse_lot(value: Str) -> List<Candidate> {
  lot = ballot_lines.parse_marks(value, max_candidates, in_cells: false) catch _ {
    fail Problem.bad_lot
  }

  lot.choices()
}

fn parse_seats(value: Str) -> CandidateCount {
  number = value.parse_digits(10) else fail Problem.bad_seats
  CandidateCount.of(number) else fail Problem.bad_seats
}

fn parse_cast(value: Str) -> Size {
  number = value.parse_digits(10) else fail Problem.bad_cast
  Size.of(number) else fail Problem.bad_cast
}
