// Reads ballots' lines eight at a time. It takes the valid ballots that are written in the same way
// as their neighbors, and leaves every other line to the plain reader in ballot_lines.
import masks
import ./ballot_lines
import ./ballots { Ballot }
import ./candidates { CandidateCount }
import ./letters { Alphabet }
import ./line_starts { Ending, LineStarts, readable_size, window_size }
import ./piles { Papers, Piles }
import ./rows { lanes }

// `valid` has a bit for each line of the window that the vector code read.
pub type Reader {
  count: CandidateCount,
  alphabet: Alphabet,
  starts: Box<LineStarts>,
  valid: List<u8> = [],
  papers: Papers = Papers {},
}

pub fn Reader.new(count: CandidateCount) -> Reader {
  Reader { count, alphabet: Alphabet.of(count), starts: Box.of(LineStarts.new()) }
}

// Adds a ballot, valid or not, for each line of `buffer[..size]` that has more than whitespace. It
// saves a copy if the buffer has `readable_size` more bytes, whatever they are.
pub fn Reader.add_lines(edit self, edit piles: Piles, buffer: [u8], size: Size) {
  require size <= buffer.size

  var at: Size = 0
  while at < size and buffer.size - at >= readable_size {
    at += @read_window(buffer[at..], size - at)
    piles.add(edit @papers)
  }

  if at < size {
    var padded = copy buffer[at..size]
    padded.grow_by(readable_size, 0)
    @add_lines(edit piles, padded, size - at)
  }
}

// Adds some of the first lines of `buffer[..size]` to `papers`, and returns how many bytes they
// take.
fn Reader.read_window(edit self, buffer: [u8], size: Size) -> Size {
  require 0 < size <= buffer.size, buffer.size >= readable_size, @papers.valid.is_empty()
  tested claim 0 < result <= size and (result == size or buffer[result - 1] == '\n')
  tested claim @papers.is_like(read_plainly(old @papers, buffer[..result], @count))

  layout = Layout.guess(buffer[..sample_size], size)
  lines = @starts.value.find(buffer, min(size, window_size), layout.ending, layout.has_long_lines)
  if lines == 0 {
    last = min(size, window_size) - 1
    end = min(last + buffer[last..size].find_or_end('\n') + 1, size)
    ballot_lines.add_lines(edit @papers, buffer[..end], @count)
    return end
  }

  // The spare lanes of the last group read whatever their old offsets point to.
  groups = lines.ceil_div(lanes)
  offsets = @starts.offsets[..lanes * groups + 1]
  @papers.valid.grow_to(lanes * groups, 0)
  @valid.grow_to(groups.round_up(8), 0)
  pack_compact(buffer, offsets, layout.ending, @alphabet, edit @papers.valid, edit @valid[..groups])
  @papers.valid.truncate(lines)

  // This goes backward, so that a ballot which fills a gap has already been dealt with.
  for word in reverse 0..lines.ceil_div(64) {
    var others = ~@valid.load_le64(8 * word) & (u64.max_value() >> max(64 * word + 64 - lines, 0))
    while others != 0 {
      bit = others.bit_width() - 1
      others ^= u64(1) << bit
      line = 64 * word + bit
      @papers.valid.swap_remove(line)
      ballot_lines.add_lines(edit @papers, buffer[offsets[line]..offsets[line + 1]], @count)
    }
  }

  offsets[lines]
}

fn read_plainly(take papers: Papers, text: [u8], count: CandidateCount) -> Papers {
  ballot_lines.add_lines(edit papers, text, count)
  papers
}

// How most lines seem to be written. A wrong guess only costs time.
type Layout { ending: Ending, has_long_lines: Bool }

const sample_size = 256

// Only the first `size` bytes of the sample are text.
simd fn Layout.guess(sample: [u8], size: Size) -> Layout {
  require sample.size == sample_size

  lines = count_in(sample, size, '\n')
  Layout {
    ending: if 2 * count_in(sample, size, '\r') > lines { :cr_lf } else { :lf },
    has_long_lines: 20 * lines < sample_size,
  }
}

inline fn count_in(sample: [u8], size: Size, byte: u8) -> Int {
  require sample.size == sample_size

  var count = 0
  for at in 0..min(size, sample_size) by 64 {
    found = masks.bitmask_x64(k => sample[at + k] == byte)
    count += (found <<% max(at + 64 - size, 0)).count_ones()
  }

  count
}

// For lines whose letters are run together.
simd fn pack_compact(
  buffer: [u8],
  offsets: [u16],
  ending: Ending,
  alphabet: Alphabet,
  edit ballots: [Ballot],
  edit valid: [u8],
) {
  require buffer.size >= readable_size
  require ballots.size == lanes * valid.size, offsets.size == ballots.size + 1

  tables = copy alphabet
  for group in 0..valid.size {
    first = lanes * group
    var marks = [[u8(0); 64]; 2], sizes = [u64(0); lanes]
    for lane in 0..lanes {
      start = Int(offsets[first + lane])
      for k in 0..16 { marks[lane % 2][16 * (lane / 2) + k] = buffer[start + k] }
    }

    // An empty line is given its ending as a mark, which isn't a letter.
    for k in 0..lanes {
      sizes[k] = u64(max(offsets[first + k + 1] -% offsets[first + k] -% ending.size, 1))
    }

    packed = letters.pack(marks, sizes, tables)
    for k in 0..lanes { ballots[first + k] = Ballot(packed.words[k]) }
    valid[group] = packed.valid
  }
}
