// Reads ballots' lines eight at a time. It takes the valid ballots that are written in the same way
// as their neighbors, and leaves every other line to the plain reader in ballot_lines.
must only panic explicitly

part proofs/fast_lines

import masks
import ./ballot_lines { is_letter, is_separator, lines_with, marks_in }
import ./ballots { Ballot }
import ./candidates { CandidateCount, max_candidates }
import ./fast_faults
import ./layouts { Layout, sample_size }
import ./letters { Alphabet, Marks }
import ./line_starts { LineStarts, is_line, readable_size, window_size }
import ./papers { Invalid, Paper, Papers }
import ./piles { Piles }
import ./rows { Words, lanes }

// `valid` has a bit for each line of the window that the vector code read.
pub type Reader {
  pub readonly count: CandidateCount,
  starts: Box<LineStarts>,
  valid: List<u8> = [],
  trimmer: QuoteTrimmer = QuoteTrimmer {},
  papers: Papers = Papers {},
}

pub fn Reader.new(count: CandidateCount) -> Reader {
  claim result.count == count

  Reader { count, starts: Box.of(LineStarts.new()) }
}

// Adds a ballot, valid or not, for each line of `buffer[..size]` that the plain reader wouldn't
// skip. It saves a copy if the buffer has `readable_size` more bytes, whatever they are.
pub fn Reader.add_lines(edit self, edit piles: Piles, buffer: [u8], size: Size) {
  require size <= buffer.size
  decreases Int(buffer.size - size < readable_size)
  proved require piles.dealt.is_empty()
  claim terminates
  claim piles.is_as_read((old piles).forecast) and @count == old @count
  claim every paper: Paper {
    piles.number_of(paper)
      == (old piles).number_of(paper) + lines_with(paper, buffer[..size], @count)
  }

  proof ballot_lines.texts_add_up([], buffer[..size], @count)
  var at: Size = 0
  while at < size and buffer.size - at >= readable_size {
    decreases size - at
    invariant every paper: Paper {
      piles.number_of(paper) + lines_with(paper, buffer[at..size], @count)
        == (old piles).number_of(paper) + lines_with(paper, buffer[..size], @count)
    }

    end = at + @read_window(buffer[at..], size - at)
    proof cutting_loses_nothing(buffer, at, end, size, @count)
    piles.add(edit @papers)
    at = end
  }

  if at < size {
    var padded = copy buffer[at..size]
    padded.grow_by(readable_size, 0)
    @add_lines(edit piles, padded, size - at)
  }
}

// Makes `papers` the ballots on some of the first lines of `buffer[..size]`, and returns how many
// bytes those take. It writes over the last window's ballots, which saves filling the list first.
fn Reader.read_window(edit self, buffer: [u8], size: Size) -> Size {
  require 0 < size <= buffer.size, buffer.size >= readable_size
  claim 0 < result <= size and (result == size or buffer[result - 1] == '\n')
  claim @count == old @count
  claim every paper: Paper {
    @papers.number_of(paper) == lines_with(paper, buffer[..result], @count)
  }

  layout = Layout.guess(buffer[..sample_size], size)
  lines = @starts.value.find(buffer, min(size, window_size), layout.ending, layout.has_long_lines)
  if lines == 0 {
    end = end_of_last_line(buffer[..size])
    @papers = ballot_lines.read(buffer[..end], @count)
    return end
  }

  (offsets, lengths) = (@starts.offsets[..lines + 1], @starts.lengths[..lines])
  extents = if layout.has_quotes {
    @trimmer.trim(buffer, offsets, lengths)
    Extents { offsets: @trimmer.offsets, lengths: @trimmer.lengths }
  } else {
    Extents { offsets: @starts.offsets, lengths: @starts.lengths }
  }

  pack_lines(buffer, extents, lines, layout.separator, @count, edit @valid, edit @papers)
  proof packed_lines_are_ballots(
    buffer, offsets, lengths, extents.offsets, extents.lengths, @count, @papers.valid, @valid,
  )
  read_others(buffer, offsets, lengths, @count, @valid, edit @papers)
  offsets[lines]
}

// Returns the end of the last line that starts in the text's first window, however long it is.
fn end_of_last_line(text: [u8]) -> Size {
  require not text.is_empty()
  claim 0 < result <= text.size and (result == text.size or text[result - 1] == '\n')

  last = min(text.size, window_size) - 1
  min(last + text[last..].find_or_end('\n') + 1, text.size)
}

// The bytes of each line in which the vector code looks for a ballot. Entries past the window's
// last line are left from earlier ones.
type Extents { offsets: [u16], lengths: [u16] }

// Holds the extents of a window's lines, without their first and last bytes where both are quotes.
// That's only the simplest case of the rule `ballot_lines.unquoted`. Any other quote stays in its
// line, so the vector code doesn't take that for a ballot.
type QuoteTrimmer { offsets: List<u16> = [], lengths: List<u16> = [] }

fn QuoteTrimmer.trim(edit self, buffer: [u8], offsets: [u16], lengths: [u16]) {
  require buffer.size >= readable_size, offsets.size == lengths.size + 1
  proved require are_lines(buffer, offsets, lengths)
  claim @offsets.size >= lengths.size.round_up(lanes)
    and @lengths.size >= lengths.size.round_up(lanes)
  claim are_inside(buffer, offsets, lengths, @offsets, @lengths, lengths.size)

  @offsets.grow_to(lengths.size.round_up(lanes), 0)
  @lengths.grow_to(lengths.size.round_up(lanes), 0)
  for line, length in lengths {
    // Each line so far is given whole, or without just its two quotes.
    invariant are_inside(buffer, offsets, lengths, @offsets, @lengths, line)

    start = offsets[line]
    last = start + max(length, 1) - 1
    is_quoted = (length > 2) & (buffer[start] == '"') & (buffer[last] == '"')
    @offsets[line] = start + u16(is_quoted)
    @lengths[line] = length - 2 * u16(is_quoted)
  }
}

// Makes `papers` one word for each line. `valid` gets a bit for each whose word is its ballot.
fn pack_lines(
  buffer: [u8],
  extents: Extents,
  lines: Size,
  separator: u8?,
  count: CandidateCount,
  edit valid: List<u8>,
  edit papers: Papers,
) {
  require buffer.size >= readable_size, lines <= window_size
  require lines.round_up(lanes) <= min(extents.offsets.size, extents.lengths.size)
  proved require if separator is some(byte) { is_separator(byte) }
  claim papers.valid.size == lines and papers.invalid == Invalid {}
  claim valid.size >= 8 * lines.ceil_div(64)
  claim are_packed(buffer, extents.offsets, extents.lengths, count, papers.valid, valid, lines)

  groups = lines.ceil_div(lanes)
  papers.valid.grow_to(lanes * groups, 0)
  papers.invalid = Invalid {}
  valid.grow_to(groups.round_up(8), 0)

  // The spare lanes of the last group read whatever their old offsets point to.
  (offsets, lengths) = (extents.offsets[..lanes * groups], extents.lengths[..lanes * groups])
  edit words = papers.valid[..lanes * groups]
  if separator is some(byte) {
    pack_cells(buffer, offsets, lengths, byte, count, edit words, edit valid[..groups])
  } else {
    pack_compact(buffer, offsets, lengths, count, edit words, edit valid[..groups])
  }

  papers.valid.truncate(lines)
}

// Replaces the words of the lines that aren't in `valid` with whatever those lines really have.
simd fn read_others(
  buffer: [u8],
  offsets: [u16],
  lengths: [u16],
  count: CandidateCount,
  valid: [u8],
  edit papers: Papers,
) {
  require buffer.size >= readable_size, offsets.size == lengths.size + 1
  require valid.size >= 8 * lengths.size.ceil_div(64)
  spec words = (old papers).valid
  proved require papers.valid.size == lengths.size, papers.invalid == Invalid {}
  proved require offsets[0] == 0, are_lines(buffer, offsets, lengths)
  proved require are_ballots(buffer, offsets, count, words, valid)
  claim every paper: Paper {
    papers.number_of(paper) == lines_with(paper, buffer[..offsets[lengths.size]], count)
  }

  // This goes backward, so that a ballot which fills a gap has already been dealt with.
  lines = lengths.size
  spec var next = lines  // The first of the lines that have been dealt with.
  proof lines_are_in_order(buffer, offsets, lengths)
  for word in reverse 0..lines.ceil_div(64) {
    invariant 0 <= next <= lines and next == min(64 * word, lines)
    invariant is_read_from(papers, words[..next], buffer[offsets[next]..offsets[lines]], count)

    var others = ~valid.load_le64(8 * word) & (u64.max_value() >> max(64 * word + 64 - lines, 0))
    proof mask_has_the_others(valid, word, lines, others)
    while others != 0 {
      decreases next
      invariant 64 * word <= next <= min(64 * word + 64, lines)
      invariant every k in 0..64 {
        has_bit(others, k) == (64 * word + k < next and not is_valid(valid, 64 * word + k))
      }

      bit = others.bit_width() - 1
      proof highest_bit_goes(others, bit)
      others ^= u64(1) << bit
      line = 64 * word + bit

      proof valid_lines_are_read(
        papers,
        buffer,
        offsets,
        lengths,
        count,
        words,
        valid,
        line + 1,
        next,
      )
      if line >= min(lines, papers.valid.size) {
        panic("the lines before a gap are still in place")
      }

      (start, end) = (offsets[line], offsets[line + 1])
      if start > end { panic("a window's lines are in order") }
      spec before = papers
      replace_word(edit papers, line, buffer, start, end, lengths[line], count)
      proof word_is_replaced(
        before,
        papers,
        words[..line + 1],
        buffer,
        start,
        end,
        offsets[lines],
        count,
      )
      spec next = line
    }

    prove every later in 64 * word..next { is_valid(valid, later) }

    proof valid_lines_are_read(
      papers,
      buffer,
      offsets,
      lengths,
      count,
      words,
      valid,
      64 * word,
      next,
    )
    spec next = 64 * word
  }
}

// Takes out the word for the line in `buffer[start..end]`, and adds whatever that really has.
inline fn replace_word(
  edit papers: Papers,
  line: Size,
  buffer: [u8],
  start: u16,
  end: u16,
  length: u16,
  count: CandidateCount,
) {
  require buffer.size >= readable_size, line < papers.valid.size, start <= end
  proved require is_line(buffer, start, end, length)
  claim is_replaced(old papers, papers, line, buffer[start..end], count)

  papers.valid.swap_remove(line)
  if fast_faults.try_to_count(edit papers.invalid, buffer[start..], length, count) {
    proof ending_makes_no_difference(buffer, start, end, length, count)
    return
  }

  proof ballot_lines.feed_adds_nothing(buffer[start..end], count)
  ballot_lines.add_lines(edit papers, buffer[start..end - 1], count)
}

// For lines whose letters are run together.
simd fn pack_compact(
  buffer: [u8],
  offsets: [u16],
  lengths: [u16],
  count: CandidateCount,
  edit ballots: [Ballot],
  edit valid: [u8],
) {
  require buffer.size >= readable_size
  require ballots.size == lanes * valid.size,
    offsets.size == ballots.size,
    lengths.size == ballots.size
  claim are_packed(buffer, offsets, lengths, count, ballots, valid, ballots.size)

  alphabet = Alphabet.of(count)
  for group in 0..valid.size {
    invariant are_packed(buffer, offsets, lengths, count, ballots, valid, lanes * group)

    first = lanes * group
    marks = gather_letters(buffer, offsets[first..first + lanes])
    var sizes = [u64(0); lanes]

    // An empty line is given its ending as a mark, which isn't a letter.
    for k in 0..lanes { sizes[k] = u64(max(lengths[first + k], 1)) }

    packed = letters.pack(marks, sizes, alphabet)
    prove every k in 0..lanes {
      if has_bit(packed.valid, k) {
        is_packed(buffer, offsets[first + k], lengths[first + k], count, Ballot(packed.words[k]))
      }
    } by {
      letters_are_packed(
        buffer,
        offsets[first + k],
        lengths[first + k],
        count,
        Ballot(packed.words[k]),
        letters.marks_of(marks, k),
      )
    }

    for k in 0..lanes { ballots[first + k] = Ballot(packed.words[k]) }
    valid[group] = packed.valid
  }
}

inline fn gather_letters(buffer: [u8], offsets: [u16]) -> Marks {
  require buffer.size >= readable_size, offsets.size == lanes
  claim every lane in 0..lanes { has_bytes(result, lane, buffer, offsets[lane], 1) }

  var marks = [[u8(0); 64]; 2]
  for lane in 0..lanes {
    start = Int(offsets[lane])
    for k in 0..16 { marks[lane % 2][16 * (lane / 2) + k] = buffer[start + k] }
  }

  marks
}

// How many groups' cells are gathered before they're packed.
const gathered_groups = 16

// For lines with one separator after each letter, and any more of them for the unused ranks.
simd fn pack_cells(
  buffer: [u8],
  offsets: [u16],
  lengths: [u16],
  separator: u8,
  count: CandidateCount,
  edit ballots: [Ballot],
  edit valid: [u8],
) {
  require buffer.size >= readable_size
  require ballots.size == lanes * valid.size,
    offsets.size == ballots.size,
    lengths.size == ballots.size
  proved require is_separator(separator)
  claim are_packed(buffer, offsets, lengths, count, ballots, valid, ballots.size)

  // Masks reach a vector soonest by way of memory, so long as they aren't read back at once.
  alphabet = Alphabet.of(count)
  var marks = [[[u8(0); 64]; 2]; gathered_groups], filled = [[u8(0); 4 * lanes]; gathered_groups]
  for from in 0..valid.size by gathered_groups {
    groups = min(gathered_groups, valid.size - from)
    for group in 0..groups {
      invariant every done in 0..group {
        are_gathered(marks[done], filled[done], buffer, offsets, lanes * (from + done), separator)
      }

      gather_cells(
        buffer,
        offsets,
        lanes * (from + group),
        separator,
        edit marks[group],
        edit filled[group],
      )
    }

    for group in 0..groups {
      invariant are_packed(buffer, offsets, lengths, count, ballots, valid, lanes * (from + group))

      first = lanes * (from + group)
      var widened = [u64(0); lanes]
      for k in 0..lanes { widened[k] = lengths[first + k] }
      bits = masks_by_lane(filled[group])

      packed = letters.pack(marks[group], count_marks(bits, widened), alphabet)
      prove are_gathered(marks[group], filled[group], buffer, offsets, first, separator)
      prove every k in 0..lanes {
        if has_bit(packed.valid, k) {
          is_packed(buffer, offsets[first + k], lengths[first + k], count, Ballot(packed.words[k]))
        }
      } by {
        cells_are_packed(
          buffer,
          offsets[first + k],
          lengths[first + k],
          count,
          Ballot(packed.words[k]),
          letters.marks_of(marks[group], k),
          bits[k],
          separator,
        )
      }

      for k in 0..lanes { ballots[first + k] = Ballot(packed.words[k]) }
      valid[from + group] = packed.valid
    }
  }
}

// A 32-bit mask for each of eight lines, in the order of their `Marks`.
type Filled = [u8; 4 * lanes]

// Takes every other byte of eight lines, and notes which of their bytes aren't separators.
inline fn gather_cells(
  buffer: [u8],
  offsets: [u16],
  first: Size,
  separator: u8,
  edit marks: Marks,
  edit filled: Filled,
) {
  require buffer.size >= readable_size, first + lanes <= offsets.size
  claim are_gathered(marks, filled, buffer, offsets, first, separator)

  for row in 0..2 {
    lines = four_lines(buffer, offsets, first + row)
    for k in 0..64 { marks[row][k] = lines[2 * k] }
    for pair in 0..2 {
      mask = masks.bitmask_x64(k => lines[64 * pair + k] != separator)
      filled.store_le64(16 * row + 8 * pair, mask)
    }
  }
}

// The first 32 bytes of every other line.
inline fn four_lines(buffer: [u8], offsets: [u16], first: Size) -> [u8; 128] {
  require buffer.size >= readable_size, first + lanes - 1 <= offsets.size
  claim every k in 0..128 { result[k] == buffer[offsets[first + k / 32 * 2] + k % 32] }

  var lines = [u8(0); 128]
  for k in 0..4 {
    start = Int(offsets[first + 2 * k])
    for at in 0..32 { lines[32 * k + at] = buffer[start + at] }
  }

  lines
}

inline fn masks_by_lane(filled: Filled) -> Words {
  claim every lane in 0..lanes { result[lane] == mask_of(filled, lane) }

  var by_row = [u32(0); lanes], bits = [u64(0); lanes]
  for k in 0..lanes { by_row[k] = filled.load_le32(4 * k) }
  for k in 0..lanes { bits[k] = u64(by_row[4 * (k % 2) + k / 2]) }
  bits
}

// `filled` has a bit for each of a line's first 32 bytes that isn't a separator. If the line has n
// such marks, and its first n cells turn out to be letters, then it has nothing else. A line that's
// too long for the mask, or too short for that many cells, is given more marks than can be valid.
inline fn count_marks(filled: Words, lengths: Words) -> Words {
  claim every k in 0..lanes {
    result[k] == marks_counted(filled[k], lengths[k]) and result[k] > 0
  }

  var sizes = [u64(0); lanes]
  for k in 0..lanes {
    in_line = ~(u64.max_value() <<% Int(lengths[k] % 64))
    size = u64((filled[k] & in_line).count_ones())
    fits = (lengths[k] <= 32) & (2 * size -% 1 <= lengths[k])
    sizes[k] = if fits { size } else { max_candidates + 1 }
  }

  sizes
}
