import random
import system { FakeDisk }
import ./ballot_lines
import ./candidates { everyone }
import ./helpers { any_ranking }
import ./papers { Papers }

with Fs, Disk, FileInfo, FileControl = FakeDisk.new()

fn file_of(text: [u8]) -> io.File {
  Fs.files["ballots"] = copy text
  io.open("ballots")
}

fn expect_read_once(lines: Str, stretch_size: Size) {
  header = "ballots: 0\n"
  body = Span { start: header.size - 1, end: header.size + lines.size }
  var found = Papers {}, expected = Papers {}
  for piles in read(file_of(header + lines), body, Plan { stretch_size }, 4, Forecast.unknown()) {
    for pile in piles.by_candidate { found.valid.extend(pile) }
    found.invalid = found.invalid.plus(piles.invalid)
  }

  ballot_lines.add_lines(edit expected, lines, 4)
  expect (found.valid.sorted(), found.invalid) == (expected.valid.sorted(), expected.invalid)
}

test "each line is read once, wherever the stretches are cut" {
  lines = "AB\r\n\nC\nDD\n\n\nBADC\n-\nA,,B\n\u{feff}B\n\u{feff}\u{feff}B\nC" + each("", "\n", "\r")
  expect_read_once(lines, each(1..=lines.size + 2))
}

test "each line is read once, in whatever order the cores take their turns" (seed: u64) {
  var rng = random.new(seed)
  lines =
    List.filled_by(20, _ => any_ranking(edit rng, 5).map(each => candidates.letter(each)).join(""))
  stretch_size = 1 + rng.below(30)
  simulate(only: [], () => expect_read_once(lines.join("\n"), stretch_size))
}

test "a line may be longer than a stretch or a read" {
  long = "A" + " ".repeat(each(window_size - 3, window_size - 2, 3 * window_size)) + "B"
  expect_read_once("{long}\nC\n{long}", each(5000, 10 * window_size))
}

test "a sample is spread over the whole file" {
  file = file_of("\nA\nA\nB\nB\nC\nC\nD")
  parts = read(
    file,
    Span { start: 0, end: 14 },
    Plan { stretch_size: 2, one_in: 2 },
    4,
    Forecast.unknown(),
  )
  expect everyone(4).map(candidate => parts.sum(piles => piles.votes(candidate))) == [1, 1, 1, 1]
}

test "a file that has become shorter isn't counted" {
  plan = Plan { stretch_size: each(2, 100) }
  expect read(
    file_of("\nA\nB\n"),
    Span { start: 0, end: 7 },
    plan,
    2,
    Forecast.unknown(),
  ) fails io.Error { reason: :busy, .. }
}
