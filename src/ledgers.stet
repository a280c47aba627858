// The totals of the whole election. Each core that read some of the ballots has its own piles, and
// the ledger adds up what happens to them.
part proofs/ledgers

import ./ballots { Ballot }
import ./candidates { Candidate, CandidateCount, everyone, max_candidates }
import ./departures { Departure }
import ./forecasts { Forecast, WrongForecast }
import ./papers { Fault, Invalid }
import ./piles { Piles }

// A number of ballots for each candidate.
pub type WholeVotes = [Size; max_candidates]

// Where one candidate's ballots went.
pub data Transfer { from: Candidate, ballots: Size, to: WholeVotes, exhausted: Size }

pub fn Transfer.recipients(self) -> List<Candidate> {
  everyone(max_candidates).filter(each => @to[each] > 0)
}

// Whether it moves just the ballots whose highest choice among `before` is this candidate, each to
// its highest choice among `after`.
pub spec fn Transfer.moves(
  self,
  ballots: [Ballot],
  before: [Candidate],
  after: [Candidate],
) -> Bool {
  @ballots == ballots.count(ballot => ballot.favorite(before) == @from)
    and @exhausted == ballots.count(
      ballot => ballot.favorite(before) == @from and ballot.favorite(after) is none
    )
    and every each: Candidate {
      @to[each] == ballots.count(
        ballot => ballot.favorite(before) == @from and ballot.favorite(after) == each
      )
    }
}

// Whether these are the votes before and after it.
pub spec fn Transfer.turns(self, before: WholeVotes, after: WholeVotes) -> Bool {
  every each: Candidate {
    after[each] == if each == @from { 0 } else { before[each] + @to[each] }
  }
}

pub type Ledger {
  pub readonly votes: WholeVotes,
  pub readonly exhausted: Size,
  pub readonly invalid: Invalid,
  pub readonly cast: Size,
  parts: List<Piles>,
  pub readonly departed: ProofOnly<List<Departure>> = proof_only([]),
}
  // No ballot is lost or counted twice.
  claim @votes.sum() + @exhausted + @invalid.total() == @cast
  claim @ballots().size + @invalid.total() == @cast
  claim every each in @parts { each.dealt == @departed }

// The valid ballots, as they were read.
pub spec fn Ledger.ballots(self) -> [Ballot] { added_to(@parts) }

pub spec fn added_to(parts: [Piles]) -> [Ballot] { parts.flat_map(each => each.added) }

pub fn Ledger.keeps_none_for(self, candidate: Candidate) -> Bool {
  @parts.all(each => each.keeps_none_for(candidate))
}

// Whether every vote and every ballot that's kept is with one of this many candidates.
pub fn Ledger.has_only_the_first(self, count: CandidateCount) -> Bool {
  every each in count..max_candidates { @votes[each] == 0 and @keeps_none_for(each) }
}

pub spec fn Ledger.keeps_every_ballot(self) -> Bool {
  every each in @parts { each.forecast == Forecast.unknown() }
}

// Whether no ballot has been transferred yet.
pub spec fn Ledger.is_as_read(self) -> Bool {
  @departed.is_empty() and @exhausted == 0 and every each: Candidate {
    @votes[each] == @ballots().count(ballot => ballot.place(0) == each)
  }
}

pub spec fn Ledger.is_ready_for(self, departure: Departure) -> Bool {
  @votes[departure.from]
      == @ballots().count(ballot => ballot.favorite(departure.before) == departure.from)
    and (every earlier in @departed { earlier.precedes(departure) })
    and every each: Candidate { departure.before.has(each) or @keeps_none_for(each) }
}

pub fn Ledger.of(take parts: List<Piles>) -> Ledger {
  proved require every each in parts { each.dealt.is_empty() }
  claim result.ballots() == added_to(old parts) and result.is_as_read()
  claim every fault: Fault {
    result.invalid.number_with(fault) == (old parts).sum(each => each.invalid.number_with(fault))
  }

  claim result.keeps_every_ballot()
    == every each in old parts { each.forecast == Forecast.unknown() }

  var votes: WholeVotes = [0; max_candidates], invalid = Invalid {}
  for candidate in 0..max_candidates {
    invariant every done in 0..candidate {
      votes[done] == added_to(parts).count(ballot => ballot.place(0) == done)
    }

    votes[candidate] = first_choices(parts, candidate)
  }

  for at, each in parts {
    invariant parts[..at].sum(done => done.cast) == added_to(parts[..at]).size + invalid.total()
    invariant every fault: Fault {
      invalid.number_with(fault) == parts[..at].sum(done => done.invalid.number_with(fault))
    }

    invalid = invalid.plus(each.invalid)
  }

  proof shares_add_up(added_to(parts), ballot => ballot.place(0), votes)
  Ledger { votes, exhausted: 0, invalid, cast: parts.sum(each => each.cast), parts }
}

pub fn Ledger.into_parts(take self) -> List<Piles> { take @parts }

fn first_choices(parts: [Piles], candidate: Candidate) -> Size {
  proved require every each in parts { each.dealt.is_empty() }
  claim result == added_to(parts).count(ballot => ballot.place(0) == candidate)

  var votes = 0
  for each in parts { votes += each.votes(candidate) }
  votes
}

// Moves each ballot of a candidate who leaves to its highest choice among those who stay. Fails if
// any early moves counted on something else.
pub fn Ledger.transfer(edit self, departure: Departure) -> Transfer {
  proved require @is_ready_for(departure)
  claim @cast == old @cast and @invalid == old @invalid and @ballots() == (old self).ballots()
  claim if (old self).keeps_every_ballot() { succeeds and @keeps_every_ballot() }
  claim if succeeds { result.moves(@ballots(), departure.before, departure.after) }
  claim if succeeds {
    result.turns(old @votes, @votes) and @departed == old @departed + [departure]
  }

  claim if succeeds {
    every each: Candidate {
      if (old self).keeps_none_for(each) or each == departure.from {
        departure.after.has(each) or @keeps_none_for(each)
      }
    }
  }

  claim if succeeds {
    result.from == departure.from
      and result.ballots == (old @votes)[departure.from]
      and @exhausted == old @exhausted + result.exhausted
      and result.to.sum() + result.exhausted == result.ballots
  }

  for each in @parts {
    if not each.forecast.allows(departure) { fail WrongForecast {} }
  }

  deal_all(edit @parts, departure)
  @departed = proof_only(@departed + [departure])
  transfer = add_up_moves(@parts, departure, @votes[departure.from])

  @votes[departure.from] = 0
  for candidate in 0..max_candidates { @votes[candidate] += transfer.to[candidate] }
  @exhausted += transfer.exhausted
  transfer
}

// The count is only proved to end if nothing in a parallel loop can panic.
fn deal_all(edit parts: [Piles], departure: Departure) {
  require every each in parts { each.can_count_moves(departure.from) }
  proved require every each in parts { each.is_ready_for(departure) }
  claim added_to(parts) == added_to(old parts)
  claim every at, each in parts { is_dealt((old parts)[at], each, departure) }

  parts.parallel_each((at, edit each) => each.deal(departure))
}

fn add_up_moves(parts: [Piles], departure: Departure, ballots: Size) -> Transfer {
  spec all = added_to(parts)
  proved require every each in parts { each.has_moved(departure) }
  proved require ballots == all.count(ballot => ballot.favorite(departure.before) == departure.from)
  claim result.from == departure.from and result.moves(all, departure.before, departure.after)
  claim result.to.sum() + result.exhausted == ballots and result.to[departure.from] == 0

  var to: WholeVotes = [0; max_candidates]
  for candidate in 0..max_candidates {
    invariant every each in 0..max_candidates {
      to[each]
        == if each < candidate { all.count(ballot => departure.sends(ballot, each)) } else { 0 }
    }

    if departure.after.has(candidate) { to[candidate] = moves_to(parts, departure, candidate) }
  }

  proof shares_add_up(
    all,
    ballot => if ballot.favorite(departure.before) == departure.from {
      ballot.favorite(departure.after)
    } else {
      none
    },
    to,
  )
  Transfer { from: departure.from, ballots, to, exhausted: moves_to(parts, departure, none) }
}

fn moves_to(parts: [Piles], departure: Departure, to: Candidate?) -> Size {
  proved require every each in parts { each.has_moved(departure) }
  proved require if to is some(name) { departure.after.has(name) }
  claim result == added_to(parts).count(ballot => departure.sends(ballot, to))

  var moves = 0
  for at, each in parts {
    invariant moves == added_to(parts[..at]).count(ballot => departure.sends(ballot, to))

    moves += each.moves.between(departure.from, to else departure.from)
  }

  moves
}
