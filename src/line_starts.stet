// Finds where the lines in a window of text start, with no branch for each line.
must only panic explicitly

part proofs/line_starts

import masks
import ./rows { lanes }

// How much text is read at a time. It stays in the cache with all that's made from it, and its
// offsets fit in a u16.
pub const window_size = 60 << 10

// Vector code looks past the text that it reads, and ignores what it finds there. If a buffer has
// this many bytes from the start of a window, no u16 that's used as an offset needs a guard.
pub const readable_size = (1 << 16) + 64

const blocks = window_size / 64

// `size` is that of the bytes that are searched for.
pub table Ending | size: u16 {
  lf             | 1
  cr_lf          | 2
  either         | 1
}

// Line k runs from `offsets[k]` to `offsets[k + 1]`, and has `lengths[k]` bytes before its ending.
// The other fields are scratch space with an entry for each block of 64 bytes.
pub type LineStarts {
  pub readonly offsets: [u16; window_size + 128] = [0; window_size + 128],
  pub readonly lengths: [u16; window_size + 128] = [0; window_size + 128],
  ends: [u64; blocks] = [0; blocks],        // a bit for each line that ends in the block
  later_ends: [u64; blocks] = [0; blocks],  // those that aren't in `quads`
  // the first four offsets, and the next four
  quads: [[u16; 4 * blocks]; 2] = [[0; 4 * blocks]; 2],
}

pub fn LineStarts.new() -> LineStarts { LineStarts {} }

// Whether `buffer[start..end]` is `length` bytes and then LF or CR LF.
pub spec fn is_line(buffer: [u8], start: Int, end: Int, length: Int) -> Bool {
  0 <= start <= start + length < end <= buffer.size
    and buffer[end - 1] == '\n'
    and (end == start + length + 1 or (end == start + length + 2 and buffer[end - 2] == '\r'))
}

// Finds the lines that end with `ending` in `buffer[..size]`, and returns how many there are.
// `are_long` only affects the speed, and says that few blocks have more than four.
pub fn LineStarts.find(
  edit self,
  buffer: [u8],
  size: Size,
  ending: Ending,
  are_long: Bool,
) -> Size {
  require size <= window_size, buffer.size >= readable_size
  claim result <= window_size and @offsets[0] == 0 and @offsets[result] <= size
  claim every k in 0..result { is_line(buffer, @offsets[k], @offsets[k + 1], @lengths[k]) }

  // `bench/load.sh` slows by a sixth if `find_offsets` loses its version for AVX-512, as it can
  // when other loops are added to it. `stet build -v` lists those versions.
  count = @find_offsets(buffer, size, ending, are_long)
  @measure(buffer, count, ending)
  count
}

simd fn LineStarts.find_offsets(
  edit self,
  buffer: [u8],
  size: Size,
  ending: Ending,
  are_long: Bool,
) -> Size {
  require size <= window_size, buffer.size >= readable_size
  claim result <= window_size and @offsets[result] <= size
  claim are_ends(buffer, @offsets[..result + 1], ending)

  used = size.ceil_div(64)
  if ending is :cr_lf {
    for block in 0..used {
      @ends[block] = masks.bitmask_x64(
        k => (buffer[64 * block + k] == '\r') & (buffer[64 * block + k + 1] == '\n')
      )
    }
  } else {
    for block in 0..used {
      @ends[block] = masks.bitmask_x64(k => buffer[64 * block + k] == '\n')
    }
  }

  var count = if are_long { @list(used, ending, 1) } else { @list(used, ending, 2) }
  proof set_bits_are_ends(buffer, @ends[..used], @offsets[..count + 1], ending)
  while count > 0 and @offsets[count] > size { count -= 1 }
  count
}

simd fn LineStarts.measure(edit self, buffer: [u8], count: Size, ending: Ending) {
  require count <= window_size, buffer.size >= readable_size
  proved require are_ends(buffer, @offsets[..count + 1], ending)
  claim @offsets == old @offsets
  claim every k in 0..count { is_line(buffer, @offsets[k], @offsets[k + 1], @lengths[k]) }

  // The last row runs on into old offsets, where a length may wrap around. Nothing uses those.
  ending_size = ending.size
  for first in 0..count by 32 {
    invariant every k in 0..min(first, count) {
      @lengths[k] == @offsets[k + 1] - @offsets[k] - ending_size
    }

    var row = [u16(0); 32]
    for k in 0..32 {
      row[k] = @offsets[first + k + 1] -% @offsets[first + k] -% ending_size
    }

    for k in 0..32 { @lengths[first + k] = row[k] }
  }

  if ending is not :either { return }

  for k in 0..count {
    length = @lengths[k]
    if length > 0 {
      @lengths[k] -= u16(Int(buffer.get(Int(@offsets[k]) + length - 1) == '\r'))
    }
  }
}

// Turns the bits of `ends` into `offsets`. Each block's first `depth` quads are written whether or
// not it has that many lines, and the next block writes over any that it didn't have.
inline fn LineStarts.list(edit self, used: Size, ending: Ending, depth: Int) -> Size {
  require used <= blocks, 1 <= depth <= 2
  claim result <= 64 * used and @ends == old @ends
  claim are_set_bits(@ends[..used], @offsets[..result + 1], ending.size)

  @fill_quads(used, ending, depth)

  @offsets[0] = 0
  var count = 0
  for block in 0..used {
    invariant 0 <= count <= 64 * block
    invariant are_set_bits(@ends[..block], @offsets[..count + 1], ending.size)

    spec before = @offsets[..count + 1]
    spec (ends, base) = (@ends[block], 64 * block + ending.size)
    for quad in 0..depth {
      invariant every k in 0..4 * quad { @offsets[count + 1 + k] == base + position(ends, k) }

      for k in 0..4 {
        @offsets[count + 1 + 4 * quad + k] = @quads[quad][4 * block + k]
      }
    }

    found = @ends[block].count_ones()
    if found > 4 * depth {
      var later = @later_ends[block]
      for k in 4 * depth..found {
        invariant @offsets[..count + 1] == before and later == without_lowest(ends, k)
        invariant every done in 0..k { @offsets[count + 1 + done] == base + position(ends, done) }

        @offsets[count + 1 + k] = u16(64 * block + masks.first_set_bit(later)) + ending.size
        later = masks.clear_first_set_bit(later)
      }
    }

    proof one_more_block(@ends[..block + 1], @offsets[..count + found + 1], count, ending.size)
    count += found
  }

  count
}

// Each lane takes a block, and collects four offsets in the quarters of a word.
inline fn LineStarts.fill_quads(edit self, used: Size, ending: Ending, depth: Int) {
  require used <= blocks, 1 <= depth <= 2
  claim @ends == old @ends
  claim every quad in 0..depth { has_quads(@quads[quad], @ends, quad, used, ending.size) }
  claim every block in 0..used {
    @later_ends[block] == without_lowest(@ends[block], 4 * depth)
  }

  var bases = [u16(0); 4 * lanes]
  for k in 0..4 * lanes { bases[k] = u16(64 * (k / 4)) + ending.size }

  for group in 0..used.ceil_div(lanes) {
    invariant every block in 0..lanes * group {
      @later_ends[block] == without_lowest(@ends[block], 4 * depth)
    }

    var ends = [u64(0); lanes]
    for k in 0..lanes { ends[k] = @ends[lanes * group + k] }

    for quad in 0..depth {
      invariant every each in 0..depth {
        has_quads(@quads[each], @ends, each, lanes * (group + Int(each < quad)), ending.size)
      }

      invariant every k in 0..lanes {
        ends[k] == without_lowest(@ends[lanes * group + k], 4 * quad)
      }

      bytes = take_quads(edit ends)
      prove every k in 0..lanes {
        ends[k] == without_lowest(@ends[lanes * group + k], 4 * quad + 4)
      } by {
        clearing_adds_up(@ends[lanes * group + k], 4 * quad, 4)
      }

      prove every k in 0..4 * lanes {
        bytes.load_le16(2 * k) == position(@ends[lanes * group + k / 4], 4 * quad + k % 4)
      } by {
        clearing_adds_up(@ends[lanes * group + k / 4], 4 * quad, k % 4)
      }

      for k in 0..4 * lanes {
        invariant every at in 4 * lanes * group..4 * lanes * group + k {
          @quads[quad][at] == quad_entry(@ends, quad, at, ending.size)
        }

        @quads[quad][4 * lanes * group + k] =
          bytes.load_le16(2 * k) +% (bases[k] + u16(64 * lanes * group))
      }
    }

    for k in 0..lanes { @later_ends[lanes * group + k] = ends[k] }
  }
}

// Takes the lowest four bits out of each lane, and returns their positions as u16s.
inline fn take_quads(edit ends: rows.Words) -> rows.Bytes {
  claim every k in 0..lanes { ends[k] == without_lowest((old ends)[k], 4) }
  claim every k in 0..4 * lanes {
    result.load_le16(2 * k) == position((old ends)[k / 4], k % 4)
  }

  var found = [u64(0); lanes]
  for quarter in 0..4 {
    invariant every k in 0..lanes { ends[k] == without_lowest((old ends)[k], quarter) }
    invariant every k in 0..lanes { found[k] == positions((old ends)[k], quarter) }

    prove every k in 0..lanes {
      ((ends[k] -% 1) & ~ends[k]).count_ones() == ends[k].trailing_zeros()
    } by {
      lowest_bit_goes(ends[k])
    }

    for k in 0..lanes {
      below = ends[k] -% 1
      found[k] |= u64((below & ~ends[k]).count_ones()) << (16 * quarter)
      ends[k] &= below
    }
  }

  bytes = rows.bytes_of(found)
  prove every k in 0..4 * lanes {
    bytes.load_le16(2 * k) == position((old ends)[k / 4], k % 4)
  } by {
    quarters_are_positions((old ends)[k / 4], k % 4)
  }

  bytes
}
