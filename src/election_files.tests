import io
import random
import system { FakeDisk }
import tasks
import ./candidates { CandidateCount }
import ./election_texts { body, header, text_of }
import ./forecasts { Forecast }
import ./helpers { any_ranking }
import ./inputs { NoLastEnding }
import ./outcomes { WrongCast }
import ./ties { Method }

with Fs, Disk, FileInfo, FileControl = FakeDisk.new()

const in_order = 1 << 40

// It's saved as a spreadsheet would, with a byte order mark.
fn save(election: Str) { Fs.files["election"] = copy "\u{feff}{election}".bytes }

fn counted(withdrawn: [Candidate], stretch_size: Size) -> Outcome {
  var file = open("election")
  file.count(withdrawn, stretch_size)
}

fn forecast_for(stretch_size: Size) -> Forecast {
  opened = open("election")
  large = opened.input.as_large(stretch_size) else panic("it has several stretches")
  large.forecast(opened.election, [])
}

test "a file is counted the same on all cores as in order" (
  seed: u64,
  count: CandidateCount,
  method: Method,
) {
  var rng = random.new(seed), lines = List<Text>()
  separator = ["", ","][rng.below(2)]
  for _ in 0..rng.below(400) {
    marks = any_ranking(edit rng, count).map(each => candidates.letter(each))
    lines.push(marks.join(separator) + if rng.below(20) == 0 { "A" } else { "" })
  }

  withdrawn = List.filled_by(rng.below(3), _ => Candidate(rng.below(count)))
  for seats in [1, 1 + rng.below(count)] {
    save(header(count, method, seats: seats) + body(text_of(lines)))
    expect counted(withdrawn, 1 + rng.below(1000)) == counted(withdrawn, in_order)
  }
}

test "a file that's cut at any byte is refused, or counted as the whole is" (seed: u64) {
  var rng = random.new(seed)
  pieces: [Str] = ["A", "B", "C", "-", "?", ",", " ", "\t", "\r"]
  lines = List.filled_by(rng.below(6), _ => {
    List.filled_by(rng.below(5), _ => pieces[rng.below(pieces.size)]).join("")
  })

  papers = ballot_lines.read(lines.join("\n"), 3)
  save(
    header(among: 3, :backwards)
      + body(text_of(lines), cast: papers.valid.size + papers.invalid.total())
  )
  expected = counted([], in_order)

  stretch_size = each(2, in_order)
  while Fs.files["election"].pop() is not none {
    found = counted([], stretch_size) catch BadHeader(_) | WrongCast(_) | NoLastEnding(_) {
      continue
    }

    expect found == expected
  }
}

test "a failing disk never changes a count" {
  lines = List.filled_by(12, at => c_is_last[at % c_is_last.size]).map(line => "{line}")
  save(header(among: 3, :backwards) + body(text_of(lines)))
  expected = counted([], in_order)

  stretch_size = each(16, in_order)
  found = simulate(() => counted([], stretch_size)) catch io.Error(_) { return }
  expect found == expected
}

// Every line takes four bytes, so the smallest sample of stretches of 1,024 has every 256th.
fn lines_with(sampled: [Str], others: [Str]) -> List<Text> {
  List.filled_by(256 * 200, at => {
    if at % 256 == 0 { sampled[at / 256 % sampled.size] } else { others[at % others.size] }
  })
}

const c_is_last: [Str] = ["ABC", "BCA", "ACB", "BAC", "ABC", "BAC", "ACB", "BCA", "CBA", "CBA"]
const a_is_last: [Str] = ["CBA", "BCA", "CAB", "BAC", "ABC"]

test "a file that belies its sample is read again" {
  lines = lines_with(sampled: c_is_last, others: a_is_last)
  save(header(among: 3, :backwards) + body(text_of(lines)))

  expect forecast_for(1024).fates[..3] == [:finalist, :finalist, :foreseen(1)]
  outcome = counted([], 1024)
  expect outcome is :one_seat(count) and count.rounds[0].loser() == 0
  expect outcome == counted([], in_order)
}

test "a larger sample settles a close call" {
  lines = lines_with(sampled: ["ABC", "BCA", "CAB"], others: a_is_last)
  save(header(among: 3, :backwards) + body(text_of(lines)))

  expect forecast_for(1024).fates[..3] == [:foreseen(1), :finalist, :finalist]
}

test "a larger sample may overturn what the first one foresaw" {
  lines =
    lines_with(sampled: ["ABC", "BCA", "CAB"], others: ["DAB", "DBC", "DCA", "ABC", "ABC", "BCA"])
  save(header(among: 4, :backwards) + body(text_of(lines)))

  expect forecast_for(1024).fates[3] == :finalist
}

test "a large file with too few or too many ballots isn't counted" {
  cast = each(99, 101)
  save(header(among: 2, :backwards, seats: each(1, 2)) + body("AB\n".repeat(100), cast))
  expect counted([], 16) fails WrongCast { declared: cast, found: 100 }
}

test "a large file needs its last line feed, but a wrong number of ballots is reported first" {
  cast = each(99, 100, 101)
  save(
    header(among: 2, :backwards, seats: each(1, 2)) + body(each("AB\n", "AB\r\n").repeat(100), cast)
  )
  _ = Fs.files["election"].pop()
  if cast == 100 {
    expect counted([], 16) fails NoLastEnding {}
  } else {
    expect counted([], 16) fails WrongCast { declared: cast, found: 100 }
  }
}

test "in a large file too, a letter that no candidate has is an unknown mark" {
  count = CandidateCount(each(1..16))
  stranger = candidates.letter(count)
  save(header(count, :backwards) + body("A\n{stranger}\nA{stranger}\n"))
  expect counted([], 2) is :one_seat(found) and found.invalid.unknown_mark == 2
}

// Ada wins before and after, but Bo would win with the start of the one and the end of the other.
test "a file whose ballots are sorted during the count isn't counted" {
  declarations = header(among: 2, lot: "BA")
  (for_ada, for_bo) = ("A\n".repeat(3000), "B\n".repeat(2000))
  Fs.write_file("election", declarations + body(for_bo + for_ada))
  var file = open("election")

  _ = tasks.sleep(1s)
  Fs.write_file("election", declarations + body(for_ada + for_bo))
  expect file.count([]) fails io.Error { reason: :changed, .. }
}

test "a file that grows within one tick of the disk's clock isn't counted" {
  save(header(among: 2, :backwards, seats: each(1, 2)) + body("A\n"))
  var file = open("election")
  Fs.files["election"].extend("B\n")
  expect file.count([]) fails io.Error { reason: :changed, .. }
}

test "a file whose last line is finished during the count is refused as changed" {
  save(header(among: 2, :backwards) + body("A\nB\n"))
  _ = Fs.files["election"].pop()
  var file = open("election")
  Fs.files["election"].extend("A\n")
  expect file.count([], each(2, in_order)) fails io.Error { reason: :changed, .. }
}
