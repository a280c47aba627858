import random
import ./candidates { everyone }
import ./helpers { any_ranking, votes_of }
import ./piles { Invalid }

test "letters may be run together, or set apart by spaces, tabs and commas" {
  marks = each("CAB", "C A B", "C,A,B,,", ",C,\tA, ,B")
  expect parse_ballot(marks, 4).choices() == [2, 0, 1]
}

test "all sixteen places can be used, and no more" {
  expect parse_ballot("ABCDEFGHIJKLMNOP", 16).choices() == everyone(16)
  expect parse_ballot("ABCDEFGHIJKLMNOPA", 16) fails :repeated_candidate
  expect parse_ballot("ABCDEFGHIJKLMNOPQ", 16) fails :unknown_mark
}

test "a ballot that ranks nobody is blank" { expect parse_ballot(each("-", ",,,"), 3) fails :blank }

test "any other mark spoils the whole ballot" {
  expect parse_ballot(each("AD", "Ab", "A=B", "A-", "1 2", "# note", "AÉ"), 3) fails :unknown_mark
}

test "the first mistake is the one that's reported" {
  expect parse_ballot("AA?", 3) fails :repeated_candidate
  expect parse_ballot("A?A", 3) fails :unknown_mark
}

test "every line is a ballot, unless it's empty" {
  var piles = Piles.new()
  add_lines(edit piles, "AB\r\n\n  \r\n - \nBB\nZ\n C", 3)

  expect piles.votes() == votes_of([1, 0, 1])
  expect piles.invalid == Invalid { blank: 1, repeated_candidate: 1, unknown_mark: 1 }
  expect piles.cast == 5
}

test "the vector code reads an ordinary ballot of any length itself" {
  size = each(1..=16)
  expect parse_compact("\nABCDEFGHIJKLMNOP", 1, size, 16)?.choices() == everyone(size)
}

// Mostly valid ballots, with some bytes replaced and some lines run together.
test "the vector code reads what the plain code does" (seed: u64, count: CandidateCount) {
  var rng = random.new(seed), text = List<u8>()
  for _ in 0..rng.below(200) {
    for choice in any_ranking(edit rng, count) { text.extend(candidates.letter(choice)) }
    text.extend(["\n", "\n", "\n", "\r\n", "\n\n", ""][rng.below(6)])
    if rng.below(4) == 0 {
      likely = "@ABPQ -,\r\n".bytes
      byte = if rng.below(2) == 0 { likely[rng.below(likely.size)] } else { u8(rng.below(256)) }
      text[text.size - 1 - rng.below(min(text.size, 18))] = byte
    }
  }

  var fast = Piles.new(), plain = Piles.new()
  add_lines(edit fast, text, count)
  add_lines_plainly(edit plain, text, count)
  expect fast == plain
}
