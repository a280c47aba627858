import ./candidates { everyone }
import ./papers { Invalid }
import ./piles { Piles }

test "letters may be run together, or set apart by spaces, tabs and commas" {
  marks = each("CAB", "C A B", "C,A,B,,", ",C,\tA, ,B")
  expect parse_ballot(marks, 4).choices() == [2, 0, 1]
}

test "all sixteen places can be used, and no more" {
  expect parse_ballot("ABCDEFGHIJKLMNOP", 16).choices() == everyone(16)
  expect parse_ballot("ABCDEFGHIJKLMNOPA", 16) fails :repeated_candidate
  expect parse_ballot("ABCDEFGHIJKLMNOPQ", 16) fails :unknown_mark
}

test "a ballot that ranks nobody is blank" {
  expect parse_ballot(each("-", ",,,", "-,,", ",\t- ,"), 3) fails :blank
}

test "any other mark spoils the whole ballot" {
  expect parse_ballot(each("AD", "Ab", "A=B", "A-", "1 2", "# note", "AÉ"), 3) fails :unknown_mark
}

test "a dash isn't blank if there's another mark" {
  expect parse_ballot(each("--", "-,-", "A,-", "-,A", "- ?"), 3) fails :unknown_mark
}

test "the first mistake is the one that's reported" {
  expect parse_ballot("AA?", 3) fails :repeated_candidate
  expect parse_ballot("A?A", 3) fails :unknown_mark
}

test "a cell's second letter is an unknown mark" {
  expect parse_ballot(
    each("AB,", "AA,", "A B,C", "AB,A", "C,BA", "ABC\t", "\tA B\r"),
    3,
  ) fails :unknown_mark
  expect parse_ballot(each("A,A,BC", "A,AB"), 3) fails :repeated_candidate
}

test "a lone word can be a ranking" {
  expect parse_ballot("BLANK", 14).choices() == [1, 11, 0, 13, 10]
  expect parse_ballot("BLANK,", 14) fails :unknown_mark
}

test "every line is a ballot, unless it's empty or has only spaces" {
  var piles = Piles.new(), papers = Papers {}
  add_lines(edit papers, "AB\r\n\n  \r\n - \nBB\nZ\n C", 3)
  piles.add(edit papers)

  expect everyone(3).map(each => piles.votes(each)) == [1, 0, 1]
  expect piles.invalid == Invalid { blank: 1, repeated_candidate: 1, unknown_mark: 1 }
  expect piles.cast == 5
}

test "whitespace alone is a blank ballot only if it has a tab" {
  expect read(each("\t", "\t\t\r\n", " \t \n", "\u{c}\t\r \n"), 3)
    == Papers { invalid: Invalid { blank: 1 } }
  expect read(each("\n", "  \r\n", "\u{c}\r \n"), 3) == Papers {}
}

test "whitespace is trimmed both outside quotes and inside them" {
  expect read(each(" \"B A\" ", "\u{c}\"B\tA\"\r\r", "\"\u{c}B,A\r\"", "\"\tB\tA\t\""), 3)
    == read("BA", 3)
}

test "quotes with no mark between them are a blank ballot" {
  expect read("\"" + each("", " ", "\r", ",", "\t", " - ") + "\"", 3)
    == Papers { invalid: Invalid { blank: 1 } }
}

test "only what's between the quotes is divided into cells" {
  expect read(each(`"AB,"`, "\"AB\t\"", `"AB",`, "\"AB\"\t", "\t\"A\"", "\"\"\t"), 3)
    == Papers { invalid: Invalid { unknown_mark: 1 } }
}

test "any other quote is an unknown mark, and so is a byte order mark after one" {
  expect read(each(`"`, `A"`, `"""`, `""A""`, `"A"B`, `A"B"`, `-""`, "\"\u{feff}A\""), 3)
    == Papers { invalid: Invalid { unknown_mark: 1 } }
  expect read(`AA""`, 3) == Papers { invalid: Invalid { repeated_candidate: 1 } }
}
