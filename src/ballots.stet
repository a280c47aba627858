// A valid ballot, packed into one 64-bit word.
import ./candidates { Candidate, max_candidates }

// A ballot's sixteen places, one to a byte, as vector code works on them.
type Row = [u8; max_candidates]

// Each of the sixteen places takes half a byte. All sixteen values of a half byte are candidates,
// so none is free to mark the end. Instead, the unused places repeat the first choice.
//
// Byte k has place k in its low half and place k + 8 in its high half, so a mask and a shift
// unpack all of them.
pub type Ballot { word: u64 }

// Packs the first `size` of `places`, which are candidates' numbers in order of preference.
pub inline fn Ballot.of(places: Row, size: Int) -> Ballot {
  require 1 <= size <= max_candidates

  first = places[0]
  var row = [u8(0); max_candidates]
  for k in 0..max_candidates {
    row[k] = if u8(k) < u8(size) { places[k] } else { first }
  }

  pack(row)
}

pub inline fn Ballot.first_choice(self) -> Candidate { Int(@word & 15) }

pub fn Ballot.choices(self) -> List<Candidate> {
  var choices: List<Candidate> = [@first_choice()]
  for place in @unpack() {
    if place != @first_choice() { choices.push(Int(place)) }
  }

  choices
}

inline fn pack(row: Row) -> Ballot { Ballot { word: row.load_le64(0) | (row.load_le64(8) <<% 4) } }

inline fn Ballot.unpack(self) -> Row {
  bytes = @word.le_bytes()
  var row = [u8(0); max_candidates]
  for k in 0..max_candidates {
    row[k] = if k < 8 { bytes[k % 8] & 15 } else { bytes[k % 8] >> 4 }
  }

  row
}
