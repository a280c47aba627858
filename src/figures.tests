fn printed(worth: Worth, places: Places) -> Text { Figure.of(worth, places).text() }

test "a figure is rounded to the nearest, and a half goes up" {
  expect printed(3_510_500, 2) == "35.11"
  expect printed(3_510_499, 2) == "35.10"
  expect printed(40_400, 2) == "0.40"
  expect printed(250_000, 0) == "3"
  expect printed(99_999_995, 4) == "1000.0000"
}

test "a figure is rounded only once" {
  expect printed(44_445, 0) == "0"
  expect printed(44_445, 1) == "0.4"
}

test "a figure has exactly its places, and no point if it has none" {
  places = each(0..=5)
  expect printed(5_700_000, places)
    == ["57", "57.0", "57.00", "57.000", "57.0000", "57.00000"][places]
  expect printed(1, places) == ["0", "0.0", "0.00", "0.000", "0.0000", "0.00001"][places]
}

test "the largest worth can be rounded up" { expect printed(1 << 56, 1) == "720575940379.3" }

fn balance(active: Worth, exhausted: Worth, places: Places) -> Text {
  shown = Balance.of(active, exhausted, one_vote, places)
  "{shown.active.text()} + {shown.exhausted.text()} + {shown.invalid.text()}"
}

test "a round's figures add up, even if two of them end in a half" {
  expect balance(750_000, 50_000, 0) == "8 + 0 + 1"
  expect balance(1_099_995, 5, 4) == "11.0000 + 0.0000 + 1.0000"
  expect balance(1_089_500, 10_500, 2) == "10.90 + 0.10 + 1.00"
}

test "otherwise each of a round's figures is the nearest" {
  expect balance(749_999, 50_001, 0) == "7 + 1 + 1"
  expect balance(750_001, 49_999, 0) == "8 + 0 + 1"
  expect balance(750_000, 50_000, 1) == "7.5 + 0.5 + 1.0"
  expect balance(1_099_995, 5, 5) == "10.99995 + 0.00005 + 1.00000"
}
