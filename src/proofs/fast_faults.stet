// Why the masks of a line's bytes show the same mistake as reading it from the left.
part of fast_faults

spec fn is_known(bytes: [u8], count: CandidateCount) -> Bool {
  every byte in bytes { is_separator(byte) or is_letter(byte, count) }
}

spec fn is_unknown(line: [u8], at: Int, count: CandidateCount) -> Bool {
  require 0 <= at < line.size

  (not is_separator(line[at]) and not is_letter(line[at], count))
    or is_crowded(line, at, has_cells(line))
}

proof fn masks_show_quotes(line: [u8], quotes: u32) {
  require line.size <= 32, quotes.count_ones() != 2
  require every k in 0..32 { has_bit(quotes, k) == (k < line.size and line[k] == '"') }
  claim ballot_lines.unquoted(line) == line

  (open, close) = (ballot_lines.first_quote(line), ballot_lines.last_quote(line))
  if ballot_lines.is_quoted(line, open, close) { two_bits_are_two_ones(quotes, open, close) }
}

proof fn two_bits_are_two_ones(bits: u32, low: Int, high: Int) {
  require 0 <= low < high < 32, every k in 0..32 { has_bit(bits, k) == (k == low or k == high) }
  claim bits.count_ones() == 2 by bits
}

proof fn masks_describe(
  text: [u8],
  size: Int,
  count: CandidateCount,
  in_line: u32,
  delimiters: u32,
  spaces: u32,
  letters: u32,
  crowded: u32,
  unknown: u32,
) {
  require text.size == 32, 0 <= size <= 32
  require every k in 0..32 { has_bit(in_line, k) == (k < size) }
  require every k in 0..32 { has_bit(spaces, k) == (k < size and text[k] == ' ') }
  require every k in 0..32 {
    has_bit(delimiters, k) == (k < size and (text[k] == ',' or text[k] == '\t'))
  }

  require every k in 0..32 {
    has_bit(letters, k) == (k < size and is_letter(text[k], count))
  }

  marks = in_line & ~(delimiters | spaces)

  require crowded == if delimiters == 0 { 0 } else { marks & after_marks(marks, spaces) }
  require unknown == (marks & ~letters) | crowded

  line = text[..size]
  claim every k in 0..32 {
    has_bit(unknown, k) == (k < size and is_unknown(line, k, count))
  }

  claim (delimiters != 0) == has_cells(line)

  prove (delimiters != 0) == has_cells(line)

  prove every k in 0..size {
    has_bit(after_marks(marks, spaces), k) == ballot_lines.ends_with_mark(line[..k])
  }
}

proof fn before_the_first_unknown(line: [u8], count: CandidateCount, letters: u32, unknown: u32) {
  require line.size <= 32
  require every k in 0..32 {
    has_bit(letters, k) == (k < line.size and is_letter(line[k], count))
  }

  require every k in 0..32 {
    has_bit(unknown, k) == (k < line.size and is_unknown(line, k, count))
  }

  size = min(unknown.trailing_zeros(), line.size)
  claim is_known(line[..size], count) and (unknown != 0) == (size < line.size)
  claim every at in 0..size { not is_unknown(line, at, count) }
  claim size == line.size or is_unknown(line, size, count)
  claim every k in 0..32 {
    has_bit(letters & (unknown -% 1) & ~unknown, k) == (k < size and is_letter(line[k], count))
  }

  bits_below_the_lowest(letters, unknown)
}

proof fn bits_below_the_lowest(bits: u32, other: u32) {
  lowest = other.trailing_zeros()
  claim (other == 0) == (lowest == 32) and (other == 0 or has_bit(other, lowest)) by bits
  claim every k in 0..32 { k >= lowest or not has_bit(other, k) } by bits
  claim every k in 0..32 {
    has_bit(bits & (other -% 1) & ~other, k) == (k < lowest and has_bit(bits, k))
  } by bits
}

proof fn ranking_one_more(
  known: [u8],
  count: CandidateCount,
  letters: u32,
  k: Int,
  byte: u8,
  ranked: u32,
) {
  require is_known(known, count), 0 <= k < 32, k >= known.size or byte == known[k]
  require has_bit(letters, k) == (k < known.size and is_letter(known[k], count))
  require ranked == 2 * ranked_in(marks_in(known[..min(k, known.size)]), count)
  claim ranked | (((letters >> k) & 1) <<% Int(byte & 31))
    == 2 * ranked_in(marks_in(known[..min(k + 1, known.size)]), count)

  before = marks_in(known[..min(k, known.size)])
  ballot_lines.ranked_has_the_letters(before, count)
  if has_bit(letters, k) {
    letters_bit_is_one_higher(ranked, ranked_in(before, count), byte)
  }
}

proof fn letters_bit_is_one_higher(ranked: u32, bits: u64, letter: u8) {
  require bits < 1 << 16, ranked == 2 * bits, 'A' <= letter <= 'P'
  claim ranked | (u32(1) <<% Int(letter & 31))
    == 2 * (bits | (u64(1) << (Int(letter) - 'A'))) by bits
}

proof fn counting_shows_a_repeat(known: [u8], count: CandidateCount, letters: u32, ranked: u32) {
  require is_known(known, count), known.size <= 32, ranked == 2 * ranked_in(marks_in(known), count)
  require every k in 0..32 {
    has_bit(letters, k) == (k < known.size and is_letter(known[k], count))
  }

  claim (ranked.count_ones() < letters.count_ones())
    == (ballot_lines.first_mistake(marks_in(known), count) is not none)

  ballot_lines.different_letters_rank_as_many(marks_in(known), count)
  doubling_keeps_ones(ranked, ranked_in(marks_in(known), count))
  ones_count_marks(known, letters)
}

proof fn doubling_keeps_ones(doubled: u32, bits: u64) {
  require doubled == 2 * bits
  claim doubled.count_ones() == bits.count_ones() by bits
}

proof fn ones_count_marks(line: [u8], marks: u32) {
  require line.size <= 32
  require every k in 0..32 {
    has_bit(marks, k) == (k < line.size and not is_separator(line[k]))
  }

  claim marks.count_ones() == marks_in(line).size

  if not line.is_empty() {
    last = line.size - 1
    clearing_a_bit(marks, last)
    ones_count_marks(line[..last], marks & ~(u32(1) << last))
  }
}

proof fn clearing_a_bit(bits: u32, at: Int) {
  require 0 <= at < 32

  fewer = bits & ~(u32(1) << at)
  claim every k in 0..32 { has_bit(fewer, k) == (has_bit(bits, k) and k != at) } by bits
  claim fewer.count_ones() == bits.count_ones() - Int(has_bit(bits, at)) by bits
}

proof fn masks_show_a_dash(line: [u8], marks: u32, dashes: u32) {
  require line.size <= 32
  require every k in 0..32 {
    has_bit(marks, k) == (k < line.size and not is_separator(line[k]))
  }

  require every k in 0..32 { has_bit(dashes, k) == (k < line.size and line[k] == '-') }
  claim (marks == dashes and marks.count_ones() == 1) == (marks_in(line) == "-".bytes)

  ones_count_marks(line, marks)
}

spec fn has_fault(line: [u8], fault: Fault, count: CandidateCount) -> Bool {
  every paper: Paper {
    lines_with(paper, line, count) == Int(paper == :invalid(fault))
  }
}

proof fn letters_can_only_repeat(marks: [u8], count: CandidateCount) {
  require every mark in marks { is_letter(mark, count) }
  claim if ballot_lines.first_mistake(marks, count) is some(fault) { fault == :repeated_candidate }
}

proof fn fault_is_found(line: [u8], known: Int, count: CandidateCount, is_repeated: Bool) {
  require has_no_breaks(line), 0 <= known <= line.size, is_known(line[..known], count)
  require not line.starts_with(ballot_lines.byte_order_mark), ballot_lines.unquoted(line) == line
  require every at in 0..known { not is_unknown(line, at, count) }
  require known == line.size or is_unknown(line, known, count)
  require is_repeated == (ballot_lines.first_mistake(marks_in(line[..known]), count) is not none)

  is_empty_cells = has_cells(line) and marks_in(line).is_empty()
  claim if marks_in(line) == "-".bytes or is_empty_cells {
    has_fault(line, :blank, count) and not is_repeated
  }

  claim if is_repeated { has_fault(line, :repeated_candidate, count) }
  claim if known < line.size and not is_repeated and marks_in(line) != "-".bytes {
    has_fault(line, :unknown_mark, count)
  }

  marks = ballot_lines.marks_read(line, has_cells(line))
  prove (marks == "-".bytes) == (marks_in(line) == "-".bytes)
  ballot_lines.bare_line(line, count)
  ballot_lines.uncrowded_marks_are_kept(line, known, has_cells(line))
  before = marks_in(line[..known])
  letters_can_only_repeat(before, count)
  if known < line.size {
    ballot_lines.one_more_byte(line, known, has_cells(line), count)
  }
}
