// The totals of the whole election. Each core that read some of the ballots has its own piles, and
// the ledger adds up what happens to them.
import ./candidates { Candidate, everyone, max_candidates }
import ./departures { Departure }
import ./forecasts { WrongForecast }
import ./piles { Invalid, Piles, Votes }

// Where one candidate's ballots went.
pub data Transfer { from: Candidate, ballots: Size, to: Votes, exhausted: Size }

pub fn Transfer.recipients(self) -> List<Candidate> {
  everyone(max_candidates).filter(each => @to[each] > 0)
}

pub type Ledger {
  pub readonly votes: Votes,
  pub readonly exhausted: Size,
  pub readonly invalid: Invalid,
  pub readonly cast: Size,
  parts: List<Piles>,
}
  // No ballot is lost or counted twice.
  claim @votes.sum() + @exhausted + @invalid.total() == @cast

pub fn Ledger.of(take parts: List<Piles>) -> Ledger {
  var votes: Votes = [0; max_candidates], invalid = Invalid {}
  for candidate in 0..max_candidates { votes[candidate] = parts.sum(each => each.votes(candidate)) }
  for each in parts { invalid = invalid.plus(each.invalid) }
  cast = parts.sum(each => each.cast)

  if votes.sum() + invalid.total() != cast { panic("every ballot that's read is on one pile") }
  Ledger { votes, exhausted: 0, invalid, cast, parts }
}

// Moves each ballot of a candidate who leaves to its highest choice among those who stay. Fails if
// any early moves counted on something else.
pub fn Ledger.transfer(edit self, departure: Departure) -> Transfer {
  claim @cast == old @cast and @invalid == old @invalid
  claim if succeeds {
    result.from == departure.from
      and result.ballots == (old @votes)[departure.from]
      and @exhausted == old @exhausted + result.exhausted
      and result.to.sum() + result.exhausted == result.ballots
  }

  if not @parts.all(each => each.forecast.allows(departure)) { fail WrongForecast {} }

  deal_all(edit @parts, departure)

  from = departure.from
  var to: Votes = [0; max_candidates]
  for candidate in departure.after {
    to[candidate] = @parts.sum(each => each.moves.between(from, candidate))
  }

  exhausted = @parts.sum(each => each.moves.between(from, from))
  ballots = @votes[from]
  if to.sum() + exhausted != ballots { panic("every ballot moves on or is exhausted") }

  @votes[from] = 0
  for candidate in 0..max_candidates { @votes[candidate] += to[candidate] }
  @exhausted += exhausted
  Transfer { from, ballots, to, exhausted }
}

// The count is only proved to end if nothing in a parallel loop can panic.
fn deal_all(edit parts: [Piles], departure: Departure) {
  require every each in parts { each.can_count_moves(departure.from) }

  parts.parallel_each((_, edit each) => each.deal(departure))
}
