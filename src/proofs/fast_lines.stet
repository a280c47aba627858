// Why the vector reader finds the ballots that the plain one would.
part of fast_lines

// Whether the line is this valid ballot. An empty line may only pass if it has no ending.
spec fn is_packed(
  buffer: [u8],
  start: Int,
  length: Int,
  count: CandidateCount,
  ballot: Ballot,
) -> Bool {
  opaque

  0 <= start <= start + length < buffer.size
    and if length == 0 {
      is_letter(buffer[start], count)
    } else {
      letters.spell(marks_in(buffer[start..start + length]), ballot, count)
        and ballot_lines.is_uncrowded(buffer[start..start + length])
    }
}

spec fn is_valid(valid: [u8], line: Int) -> Bool {
  valid.get(line / 8) is some(bits) and has_bit(bits, line % 8)
}

// Whether each of the first lines that's in `valid` is the ballot that's given for it.
spec fn are_packed(
  buffer: [u8],
  offsets: [u16],
  lengths: [u16],
  count: CandidateCount,
  ballots: [Ballot],
  valid: [u8],
  lines: Int,
) -> Bool {
  lines <= offsets.size
    and lines <= lengths.size
    and lines <= ballots.size
    and every line in 0..lines {
      if is_valid(valid, line) {
        is_packed(buffer, offsets[line], lengths[line], count, ballots[line])
      }
    }
}

spec fn has_bytes(marks: Marks, lane: Int, buffer: [u8], start: u16, step: Int) -> Bool {
  require 0 <= lane < lanes, buffer.size >= readable_size, 1 <= step <= 2

  every k in 0..16 {
    marks[lane % 2][16 * (lane / 2) + k] == buffer[start + if step == 1 { k } else { 2 * k }]
  }
}

proof fn letters_are_packed(
  buffer: [u8],
  start: u16,
  length: u16,
  count: CandidateCount,
  ballot: Ballot,
  marks: [u8],
) {
  size = max(Int(length), 1)

  require buffer.size >= readable_size,
    marks.size == 16,
    every k in 0..16 { marks[k] == buffer[start + k] }
  require size <= 16, letters.spell(marks[..size], ballot, count)

  claim is_packed(buffer, start, length, count, ballot)
}

spec fn mask_of(filled: Filled, lane: Int) -> u32 {
  require 0 <= lane < lanes

  filled.load_le32(16 * (lane % 2) + 4 * (lane / 2))
}

spec fn shows_marks(mask: u64, buffer: [u8], start: u16, separator: u8) -> Bool {
  require buffer.size >= readable_size

  every at in 0..32 { has_bit(mask, at) == (buffer[start + at] != separator) }
}

spec fn are_gathered(
  marks: Marks,
  filled: Filled,
  buffer: [u8],
  offsets: [u16],
  first: Int,
  separator: u8,
) -> Bool {
  buffer.size >= readable_size and 0 <= first <= offsets.size - lanes and every lane in 0..lanes {
    has_bytes(marks, lane, buffer, offsets[first + lane], 2)
      and shows_marks(mask_of(filled, lane), buffer, offsets[first + lane], separator)
  }
}

spec fn marks_counted(filled: u64, length: u64) -> Int {
  size = (filled & ~(u64.max_value() <<% Int(length % 64))).count_ones()
  if length <= 32 and 0 < size and 2 * size - 1 <= length { size } else { max_candidates + 1 }
}

// If the first n even bits are set, and there are only n, then there are no others.
proof fn only_the_cells_are_filled(filled: u64, length: u64, size: Int) {
  require size == marks_counted(filled, length), size <= 16
  require every k in 0..16 { k >= size or has_bit(filled, 2 * k) }
  claim every at in 0..32 {
    at >= length or has_bit(filled, at) == (at % 2 == 0 and at < 2 * size)
  } by bits
}

proof fn cells_are_the_marks(line: [u8], cells: [u8]) {
  require line.size >= 2 * cells.size - 1, every k, cell in cells { line[2 * k] == cell }
  require every at, byte in line { is_separator(byte) != (at % 2 == 0 and at < 2 * cells.size) }
  claim marks_in(line) == cells

  prove every at in 0..line.size + 1 {
    marks_in(line[..at]) == cells[..min((at + 1) / 2, cells.size)]
  }
}

proof fn cells_are_packed(
  buffer: [u8],
  start: u16,
  length: u16,
  count: CandidateCount,
  ballot: Ballot,
  marks: [u8],
  filled: u64,
  separator: u8,
) {
  size = marks_counted(filled, length)

  require buffer.size >= readable_size,
    marks.size == 16,
    every k in 0..16 { marks[k] == buffer[start + 2 * k] }
  require is_separator(separator), shows_marks(filled, buffer, start, separator)
  require size <= 16, letters.spell(marks[..size], ballot, count)

  claim is_packed(buffer, start, length, count, ballot)

  only_the_cells_are_filled(filled, length, size)
  line = buffer[start..start + length]
  prove every at, byte in line { is_separator(byte) != (at % 2 == 0 and at < 2 * size) } by {
    if at % 2 == 0 and at < 2 * size { prove is_letter(marks[..size][at / 2], count) }
  }

  cells_are_the_marks(line, marks[..size])

  cells_are_apart(line, separator)
}

proof fn cells_are_apart(line: [u8], separator: u8) {
  require is_separator(separator)
  require every at, byte in line {
    byte == separator or (at % 2 == 0 and not is_separator(byte))
  }

  claim ballot_lines.is_uncrowded(line)
}

spec fn are_lines(buffer: [u8], offsets: [u16], lengths: [u16]) -> Bool {
  offsets.size == lengths.size + 1
    and every k in 0..lengths.size { is_line(buffer, offsets[k], offsets[k + 1], lengths[k]) }
}

proof fn lines_are_in_order(buffer: [u8], offsets: [u16], lengths: [u16]) {
  require are_lines(buffer, offsets, lengths)
  claim every k in 0..offsets.size { offsets[k] <= offsets[lengths.size] }
}

proof fn cutting_loses_nothing(
  buffer: [u8],
  start: Int,
  cut: Int,
  end: Int,
  count: CandidateCount,
) {
  require 0 <= start < cut <= end <= buffer.size, cut == end or buffer[cut - 1] == '\n'
  claim every paper: Paper { lines_with(paper, buffer[end..end], count) == 0 }
  claim every paper: Paper {
    lines_with(paper, buffer[start..end], count)
      == lines_with(paper, buffer[start..cut], count) + lines_with(paper, buffer[cut..end], count)
  }

  if cut < end {
    ballot_lines.texts_add_up(buffer[start..cut], buffer[cut..end], count)
  }
}

proof fn ending_makes_no_difference(
  buffer: [u8],
  start: Int,
  end: Int,
  length: Int,
  count: CandidateCount,
) {
  require is_line(buffer, start, end, length),
    ballot_lines.has_no_breaks(buffer[start..start + length])
  claim every paper: Paper {
    lines_with(paper, buffer[start..end], count)
      == lines_with(paper, buffer[start..start + length], count)
  }

  ballot_lines.ending_adds_nothing(
    buffer[start..start + length],
    buffer[start + length..end],
    count,
  )
}

// Whether the inner bytes are the whole line, or all of it but a quote at each end.
spec fn is_inside(
  buffer: [u8],
  start: Int,
  length: Int,
  inner_start: Int,
  inner_length: Int,
) -> Bool {
  (inner_start == start and inner_length == length)
    or (inner_start == start + 1
      and inner_length == length - 2
      and inner_length > 0
      and buffer.get(start) == '"'
      and buffer.get(start + length - 1) == '"')
}

spec fn are_inside(
  buffer: [u8],
  offsets: [u16],
  lengths: [u16],
  inner_offsets: [u16],
  inner_lengths: [u16],
  lines: Int,
) -> Bool {
  lines <= min(offsets.size, lengths.size)
    and lines <= min(inner_offsets.size, inner_lengths.size)
    and every k in 0..lines {
      is_inside(buffer, offsets[k], lengths[k], inner_offsets[k], inner_lengths[k])
    }
}

// Whether `buffer[start..end]` has this valid ballot, and no other.
spec fn is_ballot(
  buffer: [u8],
  start: Int,
  end: Int,
  count: CandidateCount,
  ballot: Ballot,
) -> Bool {
  opaque

  0 <= start <= end <= buffer.size and every paper: Paper {
    lines_with(paper, buffer[start..end], count) == Int(paper == :valid(ballot))
  }
}

// Whether each line that's in `valid` has the ballot that's given for it.
spec fn are_ballots(
  buffer: [u8],
  offsets: [u16],
  count: CandidateCount,
  ballots: [Ballot],
  valid: [u8],
) -> Bool {
  offsets.size == ballots.size + 1 and every line in 0..ballots.size {
    if is_valid(valid, line) {
      is_ballot(buffer, offsets[line], offsets[line + 1], count, ballots[line])
    }
  }
}

proof fn packed_line_is_its_ballot(
  buffer: [u8],
  start: Int,
  end: Int,
  length: Int,
  inner_start: Int,
  inner_length: Int,
  count: CandidateCount,
  ballot: Ballot,
) {
  require is_line(buffer, start, end, length),
    is_inside(buffer, start, length, inner_start, inner_length)
  require is_packed(buffer, inner_start, inner_length, count, ballot)
  claim is_ballot(buffer, start, end, count, ballot)

  inner = buffer[inner_start..inner_start + inner_length]
  ballot_lines.different_letters_are_valid(inner, count)
  ending_makes_no_difference(buffer, start, end, length, count)
}

proof fn packed_lines_are_ballots(
  buffer: [u8],
  offsets: [u16],
  lengths: [u16],
  inner_offsets: [u16],
  inner_lengths: [u16],
  count: CandidateCount,
  ballots: [Ballot],
  valid: [u8],
) {
  lines = lengths.size

  require are_lines(buffer, offsets, lengths), ballots.size == lines
  require are_inside(buffer, offsets, lengths, inner_offsets, inner_lengths, lines)
  require are_packed(buffer, inner_offsets, inner_lengths, count, ballots, valid, lines)

  claim are_ballots(buffer, offsets, count, ballots, valid)

  prove every k in 0..lines {
    if is_valid(valid, k) {
      is_ballot(buffer, offsets[k], offsets[k + 1], count, ballots[k])
    }
  } by {
    packed_line_is_its_ballot(
      buffer,
      offsets[k],
      offsets[k + 1],
      lengths[k],
      inner_offsets[k],
      inner_lengths[k],
      count,
      ballots[k],
    )
  }
}

// Whether the papers are these words, still in place, and then the ballots in the text.
spec fn is_read_from(papers: Papers, words: [Ballot], text: [u8], count: CandidateCount) -> Bool {
  words.is_prefix_of(papers.valid) and every paper: Paper {
    papers.number_of(paper)
      == paper.number_among(words, Invalid {}) + lines_with(paper, text, count)
  }
}

proof fn valid_lines_are_read(
  papers: Papers,
  buffer: [u8],
  offsets: [u16],
  lengths: [u16],
  count: CandidateCount,
  words: [Ballot],
  valid: [u8],
  first: Int,
  next: Int,
) {
  decreases next - first

  lines = lengths.size

  require buffer.size >= readable_size,
    are_lines(buffer, offsets, lengths),
    are_ballots(buffer, offsets, count, words, valid)
  require every k in 0..offsets.size { offsets[k] <= offsets[lines] }
  require 0 <= first <= next <= lines, every line in first..next { is_valid(valid, line) }
  require is_read_from(papers, words[..next], buffer[offsets[next]..offsets[lines]], count)

  claim is_read_from(papers, words[..first], buffer[offsets[first]..offsets[lines]], count)

  if first < next {
    line = next - 1
    cutting_loses_nothing(buffer, offsets[line], offsets[next], offsets[lines], count)
    valid_lines_are_read(papers, buffer, offsets, lengths, count, words, valid, first, line)
  }
}

spec fn is_replaced(
  before: Papers,
  after: Papers,
  line: Int,
  text: [u8],
  count: CandidateCount,
) -> Bool {
  0 <= line < before.valid.size
    and before.valid[..line].is_prefix_of(after.valid)
    and every paper: Paper {
      after.number_of(paper) + Int(paper == :valid(before.valid[line]))
        == before.number_of(paper) + lines_with(paper, text, count)
    }
}

proof fn word_is_replaced(
  before: Papers,
  after: Papers,
  words: [Ballot],
  buffer: [u8],
  start: Int,
  cut: Int,
  end: Int,
  count: CandidateCount,
) {
  line = words.size - 1

  require 0 <= start < cut <= end <= buffer.size, buffer[cut - 1] == '\n'
  require is_read_from(before, words, buffer[cut..end], count),
    is_replaced(before, after, line, buffer[start..cut], count)

  claim is_read_from(after, words[..line], buffer[start..end], count)

  cutting_loses_nothing(buffer, start, cut, end, count)
}

proof fn mask_has_the_others(valid: [u8], word: Int, lines: Int, others: u64) {
  require 0 <= 64 * word < lines, 8 * word + 8 <= valid.size
  require others == ~valid.load_le64(8 * word) & (u64.max_value() >> max(64 * word + 64 - lines, 0))
  claim every k in 0..64 {
    has_bit(others, k) == (64 * word + k < lines and not is_valid(valid, 64 * word + k))
  }

  bits = valid.load_le64(8 * word)
  bits_that_are_clear(bits, max(64 * word + 64 - lines, 0))
  prove every at in 0..8 { rows.byte_of(bits, at) == valid[8 * word + at] }
}

proof fn bits_that_are_clear(bits: u64, spare: Int) {
  require 0 <= spare < 64
  claim every k in 0..64 {
    has_bit(~bits & (u64.max_value() >> spare), k) == (k < 64 - spare and not has_bit(bits, k))
  } by bits

  claim every k in 0..64 {
    has_bit(bits, k) == has_bit(rows.byte_of(bits, k / 8), k % 8)
  } by bits
}

proof fn highest_bit_goes(bits: u64, bit: Int) {
  require bits != 0, bit == bits.bit_width() - 1
  claim 0 <= bit < 64 and has_bit(bits, bit) by bits
  claim every k in 0..64 { k <= bit or not has_bit(bits, k) } by bits
  claim every k in 0..64 {
    has_bit(bits ^ (u64(1) << bit), k) == (k != bit and has_bit(bits, k))
  } by bits
}
