// The totals of the whole election. Each core that read some of the ballots has its own piles, and
// the ledger adds up what happens to them.
part proofs/ledgers

import ./ballots { Ballot }
import ./candidates { Candidate, everyone, max_candidates }
import ./departures { Departure }
import ./forecasts { WrongForecast }
import ./piles { Invalid, Piles, Votes }

// Where one candidate's ballots went.
pub data Transfer { from: Candidate, ballots: Size, to: Votes, exhausted: Size }

pub fn Transfer.recipients(self) -> List<Candidate> {
  everyone(max_candidates).filter(each => @to[each] > 0)
}

pub type Ledger {
  pub readonly votes: Votes,
  pub readonly exhausted: Size,
  pub readonly invalid: Invalid,
  pub readonly cast: Size,
  parts: List<Piles>,
}
  // No ballot is lost or counted twice.
  claim @votes.sum() + @exhausted + @invalid.total() == @cast
  claim @ballots().size + @invalid.total() == @cast

// The valid ballots, as they were read.
pub spec fn Ledger.ballots(self) -> [Ballot] { added_to(@parts) }

pub spec fn added_to(parts: [Piles]) -> [Ballot] { parts.flat_map(each => each.added) }

pub fn Ledger.of(take parts: List<Piles>) -> Ledger {
  proved require every each in parts { each.dealt.is_empty() }
  claim result.ballots() == added_to(old parts) and result.exhausted == 0
  claim every candidate: Candidate {
    result.votes[candidate] == result.ballots().count(ballot => ballot.place(0) == candidate)
  }

  var votes: Votes = [0; max_candidates], invalid = Invalid {}
  for candidate in 0..max_candidates {
    invariant every done in 0..candidate {
      votes[done] == added_to(parts).count(ballot => ballot.place(0) == done)
    }

    votes[candidate] = first_choices(parts, candidate)
  }

  for at, each in parts {
    invariant parts[..at].sum(done => done.cast) == added_to(parts[..at]).size + invalid.total()

    invalid = invalid.plus(each.invalid)
  }

  proof shares_add_up(added_to(parts), ballot => ballot.place(0), votes)
  Ledger { votes, exhausted: 0, invalid, cast: parts.sum(each => each.cast), parts }
}

fn first_choices(parts: [Piles], candidate: Candidate) -> Size {
  proved require every each in parts { each.dealt.is_empty() }
  claim result == added_to(parts).count(ballot => ballot.place(0) == candidate)

  var votes = 0
  for at, each in parts {
    invariant votes == added_to(parts[..at]).count(ballot => ballot.place(0) == candidate)

    votes += each.votes(candidate)
  }

  votes
}

// Moves each ballot of a candidate who leaves to its highest choice among those who stay. Fails if
// any early moves counted on something else.
pub fn Ledger.transfer(edit self, departure: Departure) -> Transfer {
  claim @cast == old @cast and @invalid == old @invalid
  claim if succeeds {
    result.from == departure.from
      and result.ballots == (old @votes)[departure.from]
      and @exhausted == old @exhausted + result.exhausted
      and result.to.sum() + result.exhausted == result.ballots
  }

  if not @parts.all(each => each.forecast.allows(departure)) { fail WrongForecast {} }

  deal_all(edit @parts, departure)

  from = departure.from
  var to: Votes = [0; max_candidates]
  for candidate in departure.after {
    to[candidate] = @parts.sum(each => each.moves.between(from, candidate))
  }

  exhausted = @parts.sum(each => each.moves.between(from, from))
  ballots = @votes[from]
  if to.sum() + exhausted != ballots { panic("every ballot moves on or is exhausted") }

  @votes[from] = 0
  for candidate in 0..max_candidates { @votes[candidate] += to[candidate] }
  @exhausted += exhausted
  Transfer { from, ballots, to, exhausted }
}

// The count is only proved to end if nothing in a parallel loop can panic.
fn deal_all(edit parts: [Piles], departure: Departure) {
  require every each in parts { each.can_count_moves(departure.from) }

  parts.parallel_each((_, edit each) => each.deal(departure))
}
