// The ballots, sorted into a pile for each candidate as in a count by hand. Only the pile of a
// candidate who leaves is touched, so a name stays on the other ballots until they next move. A
// ballot whose moves are forecast makes them as it's added, and is never put on a pile.
import ./ballots { Ballot, Moves, handful_size }
import ./candidates { Candidate, max_candidates }
import ./departures { Departure }
import ./forecasts { Forecast }

// A number of ballots for each candidate.
pub type Votes = [Size; max_candidates]

// Why a ballot is invalid.
pub type Fault = blank | repeated_candidate | unknown_mark

pub data Invalid { blank: Size = 0, repeated_candidate: Size = 0, unknown_mark: Size = 0 }

pub fn Invalid.total(self) -> Int { @blank + @repeated_candidate + @unknown_mark }

pub fn Invalid.add(edit self, fault: Fault) {
  match fault {
    :blank => @blank += 1
    :repeated_candidate => @repeated_candidate += 1
    :unknown_mark => @unknown_mark += 1
  }
}

pub fn Invalid.plus(self, other: Invalid) -> Invalid {
  Invalid {
    blank: @blank + other.blank,
    repeated_candidate: @repeated_candidate + other.repeated_candidate,
    unknown_mark: @unknown_mark + other.unknown_mark,
  }
}

// Ballots that have been read, and aren't on a pile yet.
pub data Papers { valid: List<Ballot> = [], invalid: Invalid = Invalid {} }

// Whether they have the same ballots, in any order.
pub fn Papers.is_like(self, other: Papers) -> Bool {
  @valid.sorted() == other.valid.sorted() and @invalid == other.invalid
}

// One core's share of the ballots. `moves` has all that they've made, early or not. `aside` is
// scratch space.
pub type Piles {
  pub readonly forecast: Forecast,
  pub readonly by_candidate: [List<Ballot>; max_candidates] = [List<Ballot>(); max_candidates],
  pub readonly moves: Moves = Moves.new(),
  pub readonly invalid: Invalid = Invalid {},
  pub readonly cast: Size = 0,
  aside: List<Ballot> = [],
}

pub fn Piles.new(forecast: Forecast = Forecast.unknown()) -> Piles { Piles { forecast } }

// It may use `papers` as scratch space.
pub fn Piles.add(edit self, edit papers: Papers) {
  claim @cast == old @cast + (old papers).valid.size + (old papers).invalid.total()

  @invalid = @invalid.plus(papers.invalid)
  @cast += papers.valid.size + papers.invalid.total()
  if @forecast == Forecast.unknown() {
    @stack(papers.valid)
  } else {
    @move_early(edit papers.valid)
  }
}

// Moves each ballot on until it's exhausted, or reaches a finalist or a candidate who's in doubt.
fn Piles.move_early(edit self, edit all: [Ballot]) {
  sieve = @forecast.early_sieve()
  in_doubt = @forecast.in_doubt()
  var aside = @aside.take()
  for number in 0..all.size.ceil_div(handful_size) {
    edit handful = all.chunk_up_to(number, handful_size)
    var moving = handful.size
    while moving > 0 {
      if not in_doubt.is_empty() {
        aside.grow_to(moving, 0)
        others = ballots.set_aside(edit handful[..moving], in_doubt, edit aside)
        @stack(aside[..moving - others])
        moving = others
      }

      moving = ballots.squeeze(edit handful[..moving], sieve, edit @moves)
    }
  }

  @aside = aside
}

// How many ballots had this first choice when they were read.
pub fn Piles.votes(self, candidate: Candidate) -> Size {
  // A finalist's own ballots have no later stage to go to, and the ones that arrive stop there.
  if @forecast.fates[candidate] is :finalist { return @moves.between(candidate, candidate) }

  var votes = @by_candidate[candidate].size
  for other in 0..max_candidates {
    votes += @moves.between(candidate, other)
    if other != candidate { votes -= @moves.between(other, candidate) }
  }

  votes
}

// Squeezes each ballot in the pile of a candidate who leaves, and puts it on the pile of its
// highest choice among those who stay.
pub fn Piles.deal(edit self, departure: Departure) {
  require @can_count_moves(departure.from)

  sieve = @forecast.sieve_keeping(departure.after)
  var pile = @by_candidate[departure.from].take()
  for number in 0..pile.size.ceil_div(handful_size) {
    invariant @moves.total == (old @moves).total + min(number * handful_size, pile.size)

    edit handful = pile.chunk_up_to(number, handful_size)
    left = ballots.squeeze(edit handful, sieve, edit @moves)
    @stack(handful[..left])
  }
}

pub fn Piles.can_count_moves(self, from: Candidate) -> Bool {
  @moves.total + @by_candidate[from].size <= Size.largest()
}

fn Piles.stack(edit self, handful: [Ballot]) {
  for ballot in handful { @by_candidate[ballot.first_choice()].push(ballot) }
}
