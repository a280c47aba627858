// Why the offsets that are made from masks are the ends of lines, in order.
part of line_starts

spec fn is_end(buffer: [u8], end: Int, ending: Ending) -> Bool {
  ending.size <= end <= buffer.size
    and buffer[end - 1] == '\n'
    and if ending is :cr_lf { buffer[end - 2] == '\r' }
}

spec fn are_ends(buffer: [u8], offsets: [u16], ending: Ending) -> Bool {
  offsets.first() == 0 and every k in 1..offsets.size {
    offsets[k - 1] + ending.size <= offsets[k] and is_end(buffer, offsets[k], ending)
  }
}

spec fn marks_ends(mask: u64, buffer: [u8], block: Int, ending: Ending) -> Bool {
  every k in 0..64 {
    if has_bit(mask, k) { is_end(buffer, 64 * block + k + ending.size, ending) }
  }
}

spec fn is_set(ends: [u64], at: Int) -> Bool {
  0 <= at < 64 * ends.size and has_bit(ends[at / 64], at % 64)
}

// Whether the offsets rise from 0, and each of the others is this far past a bit that's set.
spec fn are_set_bits(ends: [u64], offsets: [u16], past: Int) -> Bool {
  offsets.first() == 0 and every k in 1..offsets.size {
    offsets[k - 1] < offsets[k] and is_set(ends, offsets[k] - past)
  }
}

proof fn set_bits_are_ends(buffer: [u8], ends: [u64], offsets: [u16], ending: Ending) {
  require every block, mask in ends { marks_ends(mask, buffer, block, ending) }
  require are_set_bits(ends, offsets, ending.size)
  claim are_ends(buffer, offsets, ending)
}

spec fn without_lowest(mask: u64, bits: Int) -> u64 {
  if bits <= 0 { return mask }
  left = without_lowest(mask, bits - 1)
  left & (left -% 1)
}

// Where the mask's nth bit is, or 64 if it has no more.
spec fn position(mask: u64, n: Int) -> Int { without_lowest(mask, n).trailing_zeros() }

// The first positions, each in a quarter of a word.
spec fn positions(mask: u64, quarters: Int) -> u64 {
  require 0 <= quarters <= 4

  if quarters == 0 { return 0 }
  positions(mask, quarters - 1) | (u64(position(mask, quarters - 1)) << (16 * (quarters - 1)))
}

proof fn quarters_are_positions(mask: u64, quarter: Int) {
  require 0 <= quarter < 4
  claim rows.byte_of(positions(mask, 4), 2 * quarter) == position(mask, quarter)
  claim rows.byte_of(positions(mask, 4), 2 * quarter + 1) == 0

  quarters_stay_apart(
    u64(position(mask, 0)),
    u64(position(mask, 1)),
    u64(position(mask, 2)),
    u64(position(mask, 3)),
  )
}

proof fn quarters_stay_apart(a: u64, b: u64, c: u64, d: u64) {
  require a <= 64, b <= 64, c <= 64, d <= 64

  word = a | (b << 16) | (c << 32) | (d << 48)
  claim rows.byte_of(word, 0) == a and rows.byte_of(word, 2) == b
  claim rows.byte_of(word, 4) == c and rows.byte_of(word, 6) == d
  claim every k in 0..4 { rows.byte_of(word, 2 * k + 1) == 0 }
}

spec fn quad_entry(ends: [u64], quad: Int, at: Int, past: Int) -> Int {
  64 * (at / 4) + past + position(ends.get(at / 4) else 0, 4 * quad + at % 4)
}

spec fn has_quads(row: [u16], ends: [u64], quad: Int, used: Int, past: Int) -> Bool {
  4 * used <= row.size and every at in 0..4 * used { row[at] == quad_entry(ends, quad, at, past) }
}

proof fn clearing_adds_up(mask: u64, some_bits: Int, more: Int) {
  require some_bits >= 0, more >= 0
  claim without_lowest(without_lowest(mask, some_bits), more)
    == without_lowest(mask, some_bits + more)
}

proof fn lowest_bit_goes(mask: u64) {
  rest = mask & (mask -% 1)
  claim ((mask -% 1) & ~mask).count_ones() == mask.trailing_zeros() by bits
  claim masks.first_set_bit(mask) == mask.trailing_zeros()
    and masks.clear_first_set_bit(mask) == rest
  claim mask == 0 or rest.count_ones() == mask.count_ones() - 1 by bits
  claim mask == 0 or mask.trailing_zeros() < rest.trailing_zeros() by bits
  claim (mask == 0) == (mask.count_ones() == 0) by bits
  claim mask == 0 or has_bit(mask, mask.trailing_zeros()) by bits
  claim every k in 0..64 {
    if has_bit(rest, k) { has_bit(mask, k) }
  } by bits
}

proof fn positions_rise(mask: u64, n: Int) {
  require 0 <= n < mask.count_ones()
  claim without_lowest(mask, n).count_ones() == mask.count_ones() - n
  claim every k in 0..64 {
    if has_bit(without_lowest(mask, n), k) { has_bit(mask, k) }
  }

  claim has_bit(mask, position(mask, n)) and position(mask, n) < position(mask, n + 1)

  if n > 0 {
    positions_rise(mask, n - 1)
    lowest_bit_goes(without_lowest(mask, n - 1))
  }

  lowest_bit_goes(without_lowest(mask, n))
}

proof fn one_more_block(ends: [u64], offsets: [u16], count: Int, past: Int) {
  block = ends.size - 1

  require block >= 0, count >= 0, past >= 1, offsets.size == count + ends[block].count_ones() + 1
  require are_set_bits(ends[..block], offsets[..count + 1], past)
  require every k in 0..ends[block].count_ones() {
    offsets[count + 1 + k] == 64 * block + past + position(ends[block], k)
  }

  claim are_set_bits(ends, offsets, past)

  prove every k in 1..offsets.size {
    offsets[k - 1] < offsets[k] and is_set(ends, offsets[k] - past)
  } by {
    n = k - count - 1
    if n >= 0 { positions_rise(ends[block], n) }
    if n > 0 { positions_rise(ends[block], n - 1) }
  }
}
