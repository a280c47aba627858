import random
import ./papers { Papers }

fn found_in(line: [u8], count: CandidateCount = 3) -> Invalid {
  var found = Invalid {}
  is_counted = try_to_count(edit found, concat([line, "AA?,".repeat(8)]), line.size, count)
  expect found.total() == Int(is_counted)
  found
}

test "the usual mistakes are found without the plain reader" {
  expect found_in(each("-", "-,,", ",-", ",", ",".repeat(32))) == Invalid { blank: 1 }
  expect found_in(each(" -", "-\t\t", "\t", " \t ", ", ,")) == Invalid { blank: 1 }
  expect found_in(each("ABA", "A,B,B,,", "A A", "AA?")) == Invalid { repeated_candidate: 1 }
  expect found_in(each("D", "A?A", "A,-,,", "--", "-,-", "-,A", "A=B", "Aa", "É", `"A`, `"A","B"`))
    == Invalid { unknown_mark: 1 }
}

test "a cell's second letter is found without the plain reader" {
  expect found_in(
    each("AB,", "AA,", "\tAB", "A  B,C", "AB,A", "A,B A", "A" + " ".repeat(29) + "B,")
  ) == Invalid { unknown_mark: 1 }
  expect found_in(each("A,A,BC", "A,AB", "A ,\t A")) == Invalid { repeated_candidate: 1 }
}

test "any other line is left to the plain reader" {
  expect found_in(each("", " ", "\t\r", "AB", "A, B", "AB\r", "A\nA", "\u{c}A")) == Invalid {}
  expect found_in("\u{feff}" + each("", "A,B", "-", "AA")) == Invalid {}
  expect found_in(each(`""`, `"A,B"`, ` "AA" `)) == Invalid {}
  expect found_in(",".repeat(max_line_size + 1)) == Invalid {}
}

test "a mistake is the one that the plain reader finds" (seed: u64, count: CandidateCount) {
  var rng = random.new(seed)
  for _ in 0..50 {
    likely =
      ["ABCDEFGHIJKLMNOP,,,,,,,,", ",, \t-", "AB-\r", "ABC   ,\t", `AB "`][rng.below(5)].bytes
    line = List.filled_by(rng.below(1 + [3, max_line_size][rng.below(2)]), _ => {
      if rng.below(12) == 0 { u8(rng.below(256)) } else { likely[rng.below(likely.size)] }
    })

    found = found_in(line, count)
    if found.total() > 0 {
      expect ballot_lines.read(line, count) == Papers { invalid: found }
    }
  }
}
