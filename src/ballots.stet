// A valid ballot, packed into one 64-bit word, and the vector code that squeezes names out of it.
import masks
import ./candidates { Candidate, max_candidates }

// A ballot's sixteen places, one to a byte, as vector code works on them.
type Row = [u8; max_candidates]

// Each of the sixteen places takes half a byte. All sixteen values of a half byte are candidates,
// so none is free to mark the end. Instead, the unused places repeat the first choice.
//
// Byte k has place k in its low half and place k + 8 in its high half, so a mask and a shift
// unpack all of them.
pub type Ballot { word: u64 }

// Packs the first `size` of `places`, which are candidates' numbers in order of preference.
pub inline fn Ballot.of(places: Row, size: Int) -> Ballot {
  require 1 <= size <= max_candidates

  first = places[0]
  var row = [u8(0); max_candidates]
  for k in 0..max_candidates {
    row[k] = if u8(k) < u8(size) { places[k] } else { first }
  }

  pack(row)
}

pub inline fn Ballot.first_choice(self) -> Candidate { Int(@word & 15) }

pub fn Ballot.choices(self) -> List<Candidate> {
  var choices: List<Candidate> = [@first_choice()]
  for place in @unpack() {
    if place != @first_choice() { choices.push(Int(place)) }
  }

  choices
}

// A lookup table of the candidates who stay on the ballots. An entry's top bit is set if they do.
pub type Sieve { stays: Row }

pub fn Sieve.keeping(continuing: [Candidate]) -> Sieve {
  var stays = [u8(0); max_candidates]
  for candidate in continuing { stays[candidate] = 0x80 }
  Sieve { stays }
}

// Removes the names that the sieve doesn't keep, and closes the gaps. Returns none if no name is
// left. The unused places need no special care: they repeat the first choice, so they go or stay
// with it.
pub inline fn Ballot.squeeze(self, sieve: Sieve) -> Ballot? {
  spec left = @unpack().filter(place => sieve.stays[Int(place)] >= 0x80)
  tested claim (result is none) == left.is_empty()
  tested claim if result is some(squeezed) {
    every k, place in squeezed.unpack() {
      place == left[if k < left.size { k } else { 0 }]
    }
  }

  places = @unpack()
  stays = shuffle(sieve.stays, places)
  kept = masks.bitmask_x16(k => stays[k] >= 0x80)
  if kept == 0 { return none }

  // One table for all masks would take a megabyte. So each half is closed up by itself, and a
  // second shuffle joins the two.
  front = kept & 0xff
  back = kept >> 8
  front_picks = closing_picks[Int(front)]
  back_picks = closing_picks[Int(back)]
  var picks = [u8(0); max_candidates]
  for k in 0..max_candidates {
    picks[k] = if k < 8 { front_picks[k % 8] } else { back_picks[k % 8] | 8 }
  }

  halves = shuffle(places, picks)
  pack(shuffle(halves, joining_picks[front.count_ones()][back.count_ones()]))
}

// This is one instruction in a `simd fn`.
inline fn shuffle(source: Row, picks: Row) -> Row {
  var row = [u8(0); max_candidates]
  for k in 0..max_candidates { row[k] = source[Int(picks[k] & 15)] }
  row
}

// For each mask of eight places, the positions of its set bits, lowest first.
const closing_picks = make_closing_picks()

fn make_closing_picks() -> [[u8; 8]; 256] {
  var picks = [[u8(0); 8]; 256]
  for mask in 0..256 {
    var size = 0
    for place in 0..8 {
      if ((mask >> place) & 1) == 1 {
        picks[mask][size] = u8(place)
        size += 1
      }
    }
  }

  picks
}

// For each number of names in the front half and in the back half, the picks that put the back
// half's names after the front half's, and repeat the first name in the places that are left.
const joining_picks = make_joining_picks()

fn make_joining_picks() -> [[Row; 9]; 9] {
  var picks = [[[u8(0); max_candidates]; 9]; 9]
  for front in 0..9 {
    for back in 0..9 {
      picks[front][back].fill(if front > 0 { 0 } else { 8 })
      for k in 0..front { picks[front][back][k] = u8(k) }
      for k in 0..back { picks[front][back][front + k] = u8(8 + k) }
    }
  }

  picks
}

inline fn pack(row: Row) -> Ballot { Ballot { word: row.load_le64(0) | (row.load_le64(8) <<% 4) } }

inline fn Ballot.unpack(self) -> Row {
  bytes = @word.le_bytes()
  var row = [u8(0); max_candidates]
  for k in 0..max_candidates {
    row[k] = if k < 8 { bytes[k % 8] & 15 } else { bytes[k % 8] >> 4 }
  }

  row
}
