// Finds what's wrong with an invalid ballot by testing all of its bytes at once. Invalid ballots
// are rare, but a loop over one's marks mispredicts enough branches to take as long as 15 others.
must only panic explicitly

import masks
import ./ballot_lines
import ./candidates { CandidateCount }
import ./piles { Invalid, Papers }

pub const max_line_size = 32

// Returns a count of one if the line in `text[..size]`, which has no ending, is plainly invalid. It
// counts nothing for a valid or empty line, or one that trimming might change.
pub inline fn find(text: [u8], size: Size, count: CandidateCount) -> Invalid {
  require size <= max_line_size <= text.size
  tested claim result.total() == 0
    or Papers { invalid: result } == ballot_lines.read(text[..size], count)

  in_line = u32((u64(1) << size) - 1)
  commas = in_line & masks.bitmask_x32(k => text[k] == ',')
  spaces = in_line & masks.bitmask_x32(k => (text[k] == ' ') | (text[k] == '\t'))
  letters = in_line & masks.bitmask_x32(k => text[k] -% 'A' < u8(count))
  unknown = in_line & ~(commas | spaces | letters)
  has_control = (unknown & masks.bitmask_x32(k => text[k] < ' ')) != 0
  is_dash = (size == 1) & (text[0] == '-')
  if has_control | ((spaces != 0) & (letters == 0)) { return Invalid {} }

  // The first mistake is the one that counts.
  first_letters = letters & (unknown -% 1) & ~unknown
  var ranked: u32 = 0
  for k in 0..max_line_size { ranked |= ((first_letters >> k) & 1) <<% Int(text[k] & 31) }

  is_repeated = ranked.count_ones() < first_letters.count_ones()
  Invalid {
    blank: Int(is_dash | ((commas == in_line) & (size > 0))),
    repeated_candidate: Int(is_repeated),
    unknown_mark: Int((unknown != 0) & (not is_repeated) & (not is_dash)),
  }
}
