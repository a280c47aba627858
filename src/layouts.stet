// Guesses how most of a window's lines are written, from its first bytes. A wrong guess only costs
// time.
must only panic explicitly

import masks
import ./ballot_lines { is_separator }
import ./line_starts { Ending }

pub data Layout { ending: Ending, separator: u8?, has_quotes: Bool, has_long_lines: Bool }

pub const sample_size = 256

// Lines are taken for rows of cells if more than one byte in this many is a separator. Even `A,B`
// with CR LF has one in five, while a few such rows among letters that are run together fall short.
const bytes_per_separator = 6

// `LineStarts` is quicker if few of its 64-byte blocks have more than four lines. That's 16 bytes
// each, and this average leaves room for some to be shorter.
const long_line_size = 20

// Only the first `size` bytes of the sample are text.
pub simd fn Layout.guess(sample: [u8], size: Size) -> Layout {
  require sample.size == sample_size
  claim if result.separator is some(separator) { is_separator(separator) }

  lines = count_in(sample, size, '\n')
  returns = count_in(sample, size, '\r')
  quotes = count_in(sample, size, '"')

  // Quotes are left out, or a row such as `"A,B"` would seem to have too few separators.
  text_size = min(size, sample_size) - quotes
  var separator: u8? = none
  for each in " \t,".bytes {
    if bytes_per_separator * count_in(sample, size, each) > text_size { separator = each }
  }

  Layout {
    separator,
    has_quotes: quotes > 0,
    ending: if returns == 0 { :lf } else if returns >= lines { :cr_lf } else { :either },
    has_long_lines: long_line_size * lines < sample_size,
  }
}

inline fn count_in(sample: [u8], size: Size, byte: u8) -> Int {
  require sample.size == sample_size

  var count = 0
  for at in 0..min(size, sample_size) by 64 {
    found = masks.bitmask_x64(k => sample[at + k] == byte)
    count += (found <<% max(at + 64 - size, 0)).count_ones()
  }

  count
}
