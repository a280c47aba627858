const sample = """
  # The lot was drawn at the meeting.
  title: Chair: 2027
  lot: B, A

  candidate A:  Zoë Ng
  candidate B: Bo
  tie rule: forwards
  ballots: 12
  """

fn parse(text: [u8]) -> Election? {
  var header = Header.new()
  for line in text.split('\n') {
    if header.add_line(line) is some(election) { return election }
  }

  none
}

fn parse_with(before: Str, after: Str) -> Election? { parse(sample.replace(before, after)) }

test "a header declares the election, in any order" {
  expect parse(sample) == Election {
    title: "Chair: 2027",
    names: ["Zoë Ng", "Bo"],
    tie_rule: TieRule { method: :forwards, lot: [1, 0] },
    cast: 12,
  }
}

test "only the title and the seats may be left out" {
  expect parse_with("title", "#") is some(Election { title: none, .. })
  expect parse_with("candidate", "#") fails :no_candidates
  expect parse_with("tie rule", "#") fails :no_tie_rule
  expect parse_with("lot:", "#") fails :no_lot
  expect parse_with("ballots", "#") is none
}

test "a line that can't be understood is refused" {
  expect parse_with("title:", each("Title:", "seat:", "candidate:")) fails :unknown_line
  expect parse("AB") fails :unknown_line
  expect parse([0xff]) fails :not_utf8
  expect parse_with("forwards", each("coin", "")) fails :unknown_tie_rule
  expect parse_with("12", each("", "-1", "1 2", "9223372036854775807")) fails :bad_cast
}

test "nothing may be declared twice" {
  expect parse_with(
    "ballots: 12",
    each("title: x", "lot: AB", "tie rule: lot"),
  ) fails :declared_twice
}

test "the seats are declared once, anywhere, and are from 1 to the number of candidates" {
  place = each("title:", "candidate B", "ballots:")
  seats = each(1, 2)
  expect parse_with(place, "seats: {seats}\n{place}")?.seats == seats
  expect parse_with(place, "seats: 0{seats}\n{place}")?.seats == seats
  expect parse_with(place, "seats: 1\nseats: {seats}\n{place}") fails :declared_twice

  for bad in ["", "0", "3", "17", "-1", "+2", "2.0", "1 2", "two", "99999999999999999999"] {
    expect parse_with(place, "seats: {bad}\n{place}") fails :bad_seats
  }
}

test "the lot has every candidate once" {
  expect parse_with("B, A", each("", "B", "BB", "BC", "BAC", "ba", `"B, A"`)) fails :bad_lot
}

test "the lot may have several letters between its commas" {
  expect parse_with("B, A", each("BA,", "B A,", ",BA")) == parse(sample)
}

test "candidates can be told apart" {
  expect parse_with("candidate B", each("candidate A", "candidate C")) fails :wrong_letter
  expect parse_with("Bo", "ZOË NG") fails :same_name
  expect parse_with("Bo", "") fails :no_value
  expect parse_with("Bo", each("B\ro", "B\u{1b}[2Jo", "B\u{202e}o")) fails :control_character
}

test "names may differ by just their inner spaces, or an invisible character" {
  name = each("Zoë  Ng", "ZoëNg", "Zoë N\u{200b}g")
  expect parse_with("Bo", name) is some(election) and election.names[1] == name
}

test "there's room for sixteen candidates" {
  var header = Header.new()
  for letter in "ABCDEFGHIJKLMNOP".chars { _ = header.add_line("candidate {letter}: {letter}") }
  expect header.add_line("candidate Q: Q") fails :too_many_candidates
}
