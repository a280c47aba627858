// Why the vector reader finds the ballots that the plain one would.
part of fast_lines

// Whether the line is this valid ballot. An empty line may only pass if it has no ending.
spec fn is_packed(
  buffer: [u8],
  start: Int,
  length: Int,
  count: CandidateCount,
  ballot: Ballot,
) -> Bool {
  opaque

  0 <= start <= start + length < buffer.size
    and if length == 0 {
      is_letter(buffer[start], count)
    } else {
      letters.spell(marks_in(buffer[start..start + length]), ballot, count)
    }
}

spec fn is_valid(valid: [u8], line: Int) -> Bool {
  valid.get(line / 8) is some(bits) and has_bit(bits, line % 8)
}

// Whether each of the first lines that's in `valid` is the ballot that's given for it.
spec fn are_packed(
  buffer: [u8],
  offsets: [u16],
  lengths: [u16],
  count: CandidateCount,
  ballots: [Ballot],
  valid: [u8],
  lines: Int,
) -> Bool {
  lines <= offsets.size
    and lines <= lengths.size
    and lines <= ballots.size
    and every line in 0..lines {
      if is_valid(valid, line) {
        is_packed(buffer, offsets[line], lengths[line], count, ballots[line])
      }
    }
}

spec fn has_bytes(marks: Marks, lane: Int, buffer: [u8], start: u16, step: Int) -> Bool {
  require 0 <= lane < lanes, buffer.size >= readable_size, 1 <= step <= 2

  every k in 0..16 {
    marks[lane % 2][16 * (lane / 2) + k] == buffer[start + if step == 1 { k } else { 2 * k }]
  }
}

proof fn letters_are_packed(
  buffer: [u8],
  start: u16,
  length: u16,
  count: CandidateCount,
  ballot: Ballot,
  marks: [u8],
) {
  size = max(Int(length), 1)

  require buffer.size >= readable_size,
    marks.size == 16,
    every k in 0..16 { marks[k] == buffer[start + k] }
  require size <= 16, letters.spell(marks[..size], ballot, count)

  claim is_packed(buffer, start, length, count, ballot)

  unfold letters.spell(marks[..size], ballot, count)
  prove marks[..size] == buffer[start..start + size]
  prove is_letter(marks[..size][0], count)
  filter_all(marks[..size], byte => not is_separator(byte))
}

spec fn mask_of(filled: Filled, lane: Int) -> u32 {
  require 0 <= lane < lanes

  filled.load_le32(16 * (lane % 2) + 4 * (lane / 2))
}

spec fn shows_marks(mask: u64, buffer: [u8], start: u16, separator: u8) -> Bool {
  require buffer.size >= readable_size

  every at in 0..32 { has_bit(mask, at) == (buffer[start + at] != separator) }
}

spec fn are_gathered(
  marks: Marks,
  filled: Filled,
  buffer: [u8],
  offsets: [u16],
  first: Int,
  separator: u8,
) -> Bool {
  buffer.size >= readable_size and 0 <= first <= offsets.size - lanes and every lane in 0..lanes {
    has_bytes(marks, lane, buffer, offsets[first + lane], 2)
      and shows_marks(mask_of(filled, lane), buffer, offsets[first + lane], separator)
  }
}

proof fn two_masks_are_stored(before: Filled, after: Filled, row: Int, pair: Int, mask: u64) {
  at = 16 * row + 8 * pair

  require 0 <= row < 2, 0 <= pair < 2, after.load_le64(at) == mask
  require every k in 0..32 { at <= k < at + 8 or after[k] == before[k] }

  claim every lane in 0..lanes {
    (lane % 2 == row and lane / 4 == pair) or mask_of(after, lane) == mask_of(before, lane)
  } by {
    cases lane
  }

  claim every k in 0..32 {
    has_bit(mask_of(after, 4 * pair + row), k) == has_bit(mask, k)
  }

  claim every k in 0..32 {
    has_bit(mask_of(after, 4 * pair + row + 2), k) == has_bit(mask, 32 + k)
  }

  prove mask == after.load_le32(at) + (Int(after.load_le32(at + 4)) << 32)
  halves_have_the_bits(mask, after.load_le32(at), after.load_le32(at + 4))
}

proof fn halves_have_the_bits(mask: u64, low: u32, high: u32) {
  require mask == low + (Int(high) << 32)
  claim every k in 0..32 { has_bit(low, k) == has_bit(mask, k) } by bits
  claim every k in 0..32 { has_bit(high, k) == has_bit(mask, 32 + k) } by bits
}

spec fn marks_counted(filled: u64, length: u64) -> Int {
  size = (filled & ~(u64.max_value() <<% Int(length % 64))).count_ones()
  if length <= 32 and 0 < size and 2 * size - 1 <= length { size } else { max_candidates + 1 }
}

// If the first n even bits are set, and there are only n, then there are no others.
proof fn only_the_cells_are_filled(filled: u64, length: u64, size: Int) {
  require size == marks_counted(filled, length), size <= 16
  require every k in 0..16 { k >= size or has_bit(filled, 2 * k) }
  claim every at in 0..32 {
    at >= length or has_bit(filled, at) == (at % 2 == 0 and at < 2 * size)
  } by bits
}

proof fn cells_are_the_marks(line: [u8], cells: [u8]) {
  require line.size >= 2 * cells.size - 1, every k, cell in cells { line[2 * k] == cell }
  require every at, byte in line { is_separator(byte) != (at % 2 == 0 and at < 2 * cells.size) }
  claim marks_in(line) == cells

  prove every at in 0..line.size + 1 {
    marks_in(line[..at]) == cells[..min((at + 1) / 2, cells.size)]
  }
}

proof fn cells_are_packed(
  buffer: [u8],
  start: u16,
  length: u16,
  count: CandidateCount,
  ballot: Ballot,
  marks: [u8],
  filled: u64,
  separator: u8,
) {
  size = marks_counted(filled, length)

  require buffer.size >= readable_size,
    marks.size == 16,
    every k in 0..16 { marks[k] == buffer[start + 2 * k] }
  require is_separator(separator), shows_marks(filled, buffer, start, separator)
  require size <= 16, letters.spell(marks[..size], ballot, count)

  claim is_packed(buffer, start, length, count, ballot)

  unfold letters.spell(marks[..size], ballot, count)
  prove every k in 0..size {
    is_letter(marks[..size][k], count) and has_bit(filled, 2 * k)
  }

  only_the_cells_are_filled(filled, length, size)
  line = buffer[start..start + length]
  prove every at, byte in line { is_separator(byte) != (at % 2 == 0 and at < 2 * size) } by {
    prove has_bit(filled, at) == (byte != separator)
    if at % 2 == 0 and at < 2 * size { prove is_letter(marks[..size][at / 2], count) }
  }

  cells_are_the_marks(line, marks[..size])
}
