// Finds what's wrong with an invalid ballot by testing all of its bytes at once. Invalid ballots
// are rare, but a loop over one's marks mispredicts enough branches to take as long as 15 others.
must only panic explicitly

part proofs/fast_faults

import masks
import ./ballot_lines {
  has_cells, has_no_breaks, is_crowded, is_letter, is_separator, lines_with, marks_in, ranked_in,
}
import ./candidates { CandidateCount }
import ./papers { Fault, Invalid, Paper }

const max_line_size = 32

// Adds the line in `text[..size]`, which has no ending, to `invalid` if it's plainly invalid, and
// returns whether it did. It leaves to the plain reader a line that's too long, is valid or is
// skipped, starts with a byte order mark, has just two quotes, or has a control character other
// than a tab.
pub inline fn try_to_count(
  edit invalid: Invalid,
  text: [u8],
  size: Size,
  count: CandidateCount,
) -> Bool {
  require text.size >= max_line_size
  claim if result {
    size <= max_line_size and has_no_breaks(text[..size])
  } else {
    invalid == old invalid
  }

  claim if result {
    every paper: Paper {
      paper.number_among([], invalid)
        == paper.number_among([], old invalid) + lines_with(paper, text[..size], count)
    }
  }

  if size > max_line_size { return false }

  in_line = u32((u64(1) << size) - 1)
  delimiters = in_line & masks.bitmask_x32(k => (text[k] == ',') | (text[k] == '\t'))
  spaces = in_line & masks.bitmask_x32(k => text[k] == ' ')
  letters = in_line & masks.bitmask_x32(k => text[k] -% 'A' < u8(count))
  marks = in_line & ~(delimiters | spaces)
  crowded = if delimiters == 0 { 0 } else { marks & after_marks(marks, spaces) }
  unknown = (marks & ~letters) | crowded
  has_control = (unknown & masks.bitmask_x32(k => text[k] < ' ')) != 0
  quotes = in_line & masks.bitmask_x32(k => text[k] == '"')
  dashes = in_line & masks.bitmask_x32(k => text[k] == '-')
  is_dash = (marks == dashes) & (marks.count_ones() == 1)
  spec line = text[..size]
  proof masks_describe(
    text[..max_line_size],
    size,
    count,
    in_line,
    delimiters,
    spaces,
    letters,
    crowded,
    unknown,
  )
  if has_control or quotes.count_ones() == 2 or text.starts_with(ballot_lines.byte_order_mark) {
    return false
  }

  // The first mistake is the one that counts.
  first_letters = letters & (unknown -% 1) & ~unknown
  spec known = line[..min(unknown.trailing_zeros(), size)]
  proof before_the_first_unknown(line, count, letters, unknown)
  is_repeated = has_repeat(text, first_letters, proof_only(known), proof_only(count))
  proof masks_show_quotes(line, quotes)
  proof masks_show_a_dash(line, marks, dashes)
  proof fault_is_found(line, known.size, count, is_repeated)

  // Faults come in no order, so a branch for each would often be mispredicted.
  found = Invalid {
    blank: Int(is_dash | ((marks == 0) & (delimiters != 0))),
    repeated_candidate: Int(is_repeated),
    unknown_mark: Int((unknown != 0) & (not is_repeated) & (not is_dash)),
  }

  invalid = invalid.plus(found)
  found.total() > 0
}

// Has a bit for each byte that follows a mark, with only spaces between them. In the sum, a mark
// makes a carry, and a space passes one on.
inline fn after_marks(marks: u32, spaces: u32) -> u32 {
  claim if marks & spaces == 0 { not has_bit(result, 0) } by bits
  claim every k in 0..31 {
    marks & spaces != 0
      or has_bit(result, k + 1)
        == (has_bit(marks, k) or (has_bit(spaces, k) and has_bit(result, k)))
  } by bits

  (marks +% (marks | spaces)) ^ spaces
}

// `letters` has a bit for each of the letters that `text` starts with, which are those in `known`.
inline fn has_repeat(
  text: [u8],
  letters: u32,
  known: ProofOnly<List<u8>>,
  count: ProofOnly<CandidateCount>,
) -> Bool {
  require text.size >= max_line_size
  proved require known.size <= max_line_size, known == text[..known.size], is_known(known, count)
  proved require every k in 0..32 {
    has_bit(letters, k) == (k < known.size and is_letter(known[k], count))
  }

  claim result == (ballot_lines.first_mistake(marks_in(known), count) is not none)

  var ranked: u32 = 0
  for k in 0..max_line_size {
    // Each letter's bit is one higher than its candidate's number.
    invariant ranked == 2 * ranked_in(marks_in(known[..min(k, known.size)]), count)

    proof ranking_one_more(known, count, letters, k, text[k], ranked)
    ranked |= ((letters >> k) & 1) <<% Int(text[k] & 31)
  }

  proof counting_shows_a_repeat(known, count, letters, ranked)
  ranked.count_ones() < letters.count_ones()
}
