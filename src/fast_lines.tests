import random
import ./candidates { Candidate, everyone }
import ./helpers { any_ranking, ballot_of }

fn line_of(ranking: [Candidate]) -> Text { ranking.map(each => candidates.letter(each)).join("") }

fn expect_read_plainly(text: [u8], count: CandidateCount, after: [u8]) {
  var fast = Piles.new(), plain = Piles.new(), papers = read_plainly(Papers {}, text, count)
  var reader = Reader.new(count)
  reader.add_lines(edit fast, concat([text, after]), text.size)
  plain.add(edit papers)

  expect (fast.cast, fast.invalid) == (plain.cast, plain.invalid)
  for candidate in 0..count {
    expect fast.by_candidate[candidate].sorted() == plain.by_candidate[candidate].sorted()
  }
}

test "the vector code reads an ordinary ballot of any length itself" {
  ranking = everyone(each(1..=16))
  var buffer = copy (line_of(ranking) + each("\n", "\r\n")).repeat(8).bytes, reader = Reader.new(16)
  size = buffer.size
  buffer.grow_by(readable_size, 0)

  expect reader.read_window(buffer, size) == size
  expect reader.valid[0] == 0xff
  expect reader.papers.valid == List.filled(8, ballot_of(ranking))
}

// Mostly valid ballots, with some bytes replaced and some lines run together.
test "the vector code reads what the plain code does" (seed: u64, count: CandidateCount) {
  var rng = random.new(seed), text = List<u8>()
  usual = ["\n", "\r\n"][rng.below(2)]
  for _ in 0..rng.below(200) {
    text.extend(line_of(any_ranking(edit rng, count)))
    text.extend([usual, usual, usual, usual, usual, "\n", "\r\n", "\n\n", ""][rng.below(9)])
    if rng.below(4) == 0 {
      likely = "@ABPQ -,\r\n".bytes
      byte = if rng.below(2) == 0 { likely[rng.below(likely.size)] } else { u8(rng.below(256)) }
      text[text.size - 1 - rng.below(min(text.size, 18))] = byte
    }
  }

  expect_read_plainly(text, count, after: ["", "\nB\r\nA".repeat(readable_size / 5)][rng.below(2)])
}

test "no other byte is taken for a letter, in any place" {
  var text = List<u8>()
  place = each(0..16)
  for byte in 0..256 {
    var line = copy "ABCDEFGHIJKLMNOP\n".bytes
    line[place] = u8(byte)
    text.extend(line)
  }

  expect_read_plainly(text, 16, after: "")
}

// A size's low byte alone would make some of these look like the ballot that they begin with.
test "a long line is read whole" {
  long = "AB" + "C".repeat(each(254, 255, 256, window_size, 3 * window_size))
  expect_read_plainly("B\n{long}\nA\n{long}", 3, after: "")
}

test "lines cross from one window to the next" {
  expect_read_plainly(each("CAB\nB\nAA\n", "CAB\r\nBA\r\n").repeat(window_size / 4), 3, after: "")
}

test "a whole window is read even if it has none of the line ending that was guessed" {
  var buffer = copy "AB\n\r".repeat(readable_size).bytes, reader = Reader.new(2)
  expect reader.read_window(buffer, buffer.size) == window_size + 3
  expect reader.papers.valid.size == window_size / 4 + 1
}
