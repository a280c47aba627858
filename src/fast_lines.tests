import random
import ./candidates { Candidate, everyone }
import ./helpers { any_ranking, ballot_of }

// Adds empty cells until there are at least `cells`.
fn line_of(ranking: [Candidate], separator: Str, cells: Int) -> Text {
  var marks = ranking.map(each => candidates.letter(each))
  marks.grow_to(cells, "")
  marks.join(separator)
}

fn expect_read_plainly(text: [u8], count: CandidateCount, after: [u8]) {
  var fast = Piles.new(), plain = Piles.new(), papers = ballot_lines.read(text, count)
  var reader = Reader.new(count)
  reader.add_lines(edit fast, concat([text, after]), text.size)
  plain.add(edit papers)

  expect (fast.cast, fast.invalid) == (plain.cast, plain.invalid)
  for candidate in 0..count {
    expect fast.by_candidate[candidate].sorted() == plain.by_candidate[candidate].sorted()
  }
}

test "the vector code reads an ordinary ballot of any length itself" {
  ranking = everyone(each(1..=16))
  row = line_of(ranking, each("", ",", " ", "\t"), cells: each(0, 16))
  quote = each("", "\"")
  line = quote + row + quote + each("\n", "\r\n")
  var buffer = copy line.repeat(8).bytes, reader = Reader.new(16)
  size = buffer.size
  buffer.grow_by(readable_size, 0)

  expect reader.read_window(buffer, size) == size
  expect reader.valid[0] == 0xff
  expect reader.papers.valid == List.filled(8, ballot_of(ranking))
}

test "the vector code reads a mixture of line endings itself" {
  var buffer = copy "AB\nBA\r\n".repeat(4).bytes, reader = Reader.new(2)
  size = buffer.size
  buffer.grow_by(readable_size, 0)

  expect reader.read_window(buffer, size) == size
  expect reader.valid[0] == 0xff
}

// Mostly valid ballots, with some bytes replaced and some lines run together.
test "the vector code reads what the plain code does" (seed: u64, count: CandidateCount) {
  var rng = random.new(seed), text = List<u8>()
  usual = ["\n", "\r\n"][rng.below(2)]
  separator = ["", "", ",", ",", " ", "\t", ", "][rng.below(7)]
  cells = [0, Int(count), 16, 17, 18][rng.below(5)]
  tidy_lines = rng.below(2) * 40  // So that the layout is guessed from one line ending.
  quoted_share = [0, 0, 2, 4][rng.below(4)]
  for line in 0..rng.below(200) {
    quote = if rng.below(4) < quoted_share { "\"" } else { "" }
    text.extend(quote + line_of(any_ranking(edit rng, count), separator, cells) + quote)
    text.extend(
      [usual, usual, usual, usual, usual, "\n", "\r\n", "\n\n", ""][
        if line < tidy_lines { 0 } else { rng.below(9) }
      ]
    )
    if rng.below(4) == 0 {
      likely = "@ABPQ -\",\t\r\n".bytes
      byte = if rng.below(2) == 0 { likely[rng.below(likely.size)] } else { u8(rng.below(256)) }
      text[text.size - 1 - rng.below(min(text.size, 34))] = byte
    }
  }

  expect_read_plainly(text, count, after: ["", "\nB\r\nA".repeat(readable_size / 5)][rng.below(2)])
}

test "no other byte is taken for a letter or a separator, in any place" {
  var text = List<u8>()
  ballot = each(
    "ABCDEFGHIJKLMNOP\n",
    "A,B,C,D,E,F,G,H,I,J,K,L,M,N,O,P\r\n",
    "A,B,C,,,,\r\n",
    "\"A,B,C\"\n",
  )
  place = each(0..ballot.size)
  for byte in 0..256 {
    var line = copy ballot.bytes
    line[place] = u8(byte)
    text.extend(line)
  }

  expect_read_plainly(text, 16, after: "")
}

// A size's low byte alone would make some of these look like the ballot that they begin with.
test "a long line is read whole" {
  long = "AB" + "C".repeat(each(254, 255, 256, window_size, 3 * window_size))
  expect_read_plainly("B\n{long}\nA\n{long}", 3, after: "")
}

test "lines cross from one window to the next" {
  expect_read_plainly(each("CAB\nB\nAA\n", "CAB\r\nBA\r\n").repeat(window_size / 4), 3, after: "")
}

test "a whole window is read even if it has none of the line ending that was guessed" {
  var buffer = copy "AB\n\r".repeat(readable_size).bytes, reader = Reader.new(2)
  expect reader.read_window(buffer, buffer.size) == window_size + 3
  expect reader.papers.valid.size == window_size / 4 + 1
}

// The third cell of "ABC" would be the first byte of the next line.
test "a line's cells never come from the next line" {
  expect_read_plainly(
    "A,B,C,,,,,,\nABC\nD,,,,,,\n,AB\nAB,C\nE,,,,,\nA,,B\n,A\n".repeat(9),
    5,
    after: "",
  )
}

test "a mark is found however many empty cells come before it" {
  lines = List.filled_by(300, cells => "A" + ",".repeat(cells) + "?\n")
  expect_read_plainly(lines.join(""), 2, after: "")
}
