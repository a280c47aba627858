// The count for one seat: one round after another, until someone has a majority.
part proofs/one_seat, proofs/one_seat_agreement

import ./ballots { Ballot }
import ./candidates { Candidate, CandidateCount, everyone, max_candidates }
import ./departures { Departure }
import ./ledgers { Ledger, Transfer, WholeVotes }
import ./papers { Invalid }
import ./ties { Tie, TieRule }

pub type Decision =
  | elected(Candidate)
  | eliminated(Transfer, Tie?)
  | no_winner  // No ballot is in play.

// The totals as a round begins, and what they decide.
pub data Round {
  continuing: List<Candidate>,
  votes: WholeVotes,
  active: Size,
  exhausted: Size,
  invalid: Size,
  decision: Decision,
}

pub fn Round.loser(self) -> Candidate? {
  if @decision is :eliminated(transfer, _) { transfer.from } else { none }
}

// The withdrawn candidates' ballots move before the first round.
pub data Count { cast: Size, invalid: Invalid, withdrawals: List<Transfer>, rounds: List<Round> }

pub fn Count.winner(self) -> Candidate? {
  if (try @rounds.last()).decision is :elected(winner) { winner } else { none }
}

pub fn majority_of(active: Size) -> Size { active / 2 + 1 }

spec fn Round.adds_up_to(self, cast: Int) -> Bool {
  @active == @votes.sum()
    and @active + @exhausted + @invalid == cast
    and (every each in 0..max_candidates { @continuing.has(each) or @votes[each] == 0 })
    and if @decision is :eliminated(transfer, _) {
      transfer.to.sum() + transfer.exhausted == @votes[transfer.from]
        and transfer.ballots == @votes[transfer.from]
    }
}

// Whether each ballot counts for its highest choice among those who continue, and the transfer
// takes each of the loser's to the highest of the others.
spec fn Round.counts(self, ballots: [Ballot]) -> Bool {
  is_tally(@votes, @exhausted, ballots, @continuing)
    and if @decision is :eliminated(transfer, _) {
      transfer.moves(ballots, @continuing, @continuing.filter(each => each != transfer.from))
    }
}

spec fn is_tally(votes: WholeVotes, exhausted: Int, ballots: [Ballot], among: [Candidate]) -> Bool {
  exhausted == ballots.count(ballot => ballot.favorite(among) is none) and every each: Candidate {
    votes[each] == ballots.count(ballot => ballot.favorite(among) == each)
  }
}

// Whether each candidate who isn't standing has one transfer, of their first choices.
spec fn are_withdrawals(
  transfers: [Transfer],
  ballots: [Ballot],
  candidate_count: Int,
  standing: [Candidate],
) -> Bool {
  transfers.map(each => Int(each.from))
      == range_list(0, candidate_count).filter(each => not standing.has(each))
    and every each in transfers { each.moves(ballots, everyone(max_candidates), standing) }
}

// Whether the decision is the one that the votes call for.
spec fn Round.is_fair(self, rule: TieRule, earlier: [WholeVotes]) -> Bool {
  opaque

  match @decision {
    :elected(winner) => @continuing.has(winner) and 2 * @votes[winner] > @active
    :no_winner => @active == 0
    :eliminated(transfer, tie) => @active > 0
      and (every each in @continuing { 2 * @votes[each] <= @active })
      and @continuing.has(transfer.from)
      and (every each in @continuing { @votes[transfer.from] <= @votes[each] })
      and rule.discloses(tie, transfer.from, :fewest, @votes, @continuing, earlier)
      and rule.is_true_tie(tie, transfer.from, :fewest, @votes, @continuing, earlier)
  }
}

// Whether the next round starts with this one's totals plus its transfer, and without its loser.
spec fn Round.leads_to(self, continuing: [Candidate], votes: WholeVotes, exhausted: Int) -> Bool {
  @decision is :eliminated(transfer, _)
    and continuing == @continuing.filter(each => each != transfer.from)
    and transfer.turns(@votes, votes)
    and exhausted == @exhausted + transfer.exhausted
}

// Nobody drops out between two rounds without being eliminated, and nobody comes back.
spec fn follow_on(rounds: [Round]) -> Bool {
  every at in 1..rounds.size {
    rounds[at - 1].leads_to(rounds[at].continuing, rounds[at].votes, rounds[at].exhausted)
  }
}

spec fn votes_in(rounds: [Round]) -> [WholeVotes] { rounds.map(round => round.votes) }

// What can be said of a count without its ballots: it starts with those who are standing, and runs
// to its end by rounds that add up, and are decided fairly under this tie rule.
pub spec fn Count.follows_rules(self, standing: [Candidate], rule: TieRule) -> Bool {
  (@rounds.first() is some(first) and first.continuing == standing)
    and (@rounds.last() is some(last) and last.decision is not :eliminated(_, _))
    and follow_on(@rounds)
    and (every round in @rounds { round.adds_up_to(@cast) })
    and every at, round in @rounds { round.is_fair(rule, votes_in(@rounds[..at])) }
}

spec fn Count.counts(self, ballots: [Ballot]) -> Bool {
  every round in @rounds { round.counts(ballots) }
}

// Fails if the ballots were read with a forecast that turns out to be wrong.
pub fn count(
  take ledger: Ledger,
  candidate_count: CandidateCount,
  withdrawn: [Candidate],
  rule: TieRule,
) -> Count {
  spec ballots = (old ledger).ballots()
  spec standing = everyone(candidate_count).filter(each => not withdrawn.has(each))

  // The reader never passes on a ballot that names anyone else.
  require ledger.has_only_the_first(candidate_count)
  proved require ledger.is_as_read()

  claim terminates
  claim if (old ledger).keeps_every_ballot() { succeeds }
  claim if succeeds {
    result.cast == (old ledger).cast and result.invalid == (old ledger).invalid
  }

  claim if succeeds { result.follows_rules(standing, rule) }
  claim if succeeds { result.counts(ballots) }
  claim if succeeds {
    are_withdrawals(result.withdrawals, ballots, candidate_count, standing)
  }

  claim if succeeds {
    every round in result.rounds {
      every each in round.continuing { not withdrawn.has(each) }
    }
  }

  var continuing = everyone(candidate_count).filter(each => not withdrawn.has(each))
  withdrawals = withdraw(edit ledger, candidate_count, continuing)

  var rounds = List<Round>()
  loop {
    decreases continuing.size

    // The ledger's totals are those of a fresh count among the candidates who continue.
    invariant ledger.ballots() == ballots and is_settled(ledger, continuing)

    invariant if rounds.last() is some(last) {
      last.leads_to(continuing, ledger.votes, ledger.exhausted) and rounds[0].continuing == standing
    } else {
      continuing == standing
    }

    invariant every each in continuing { not withdrawn.has(each) }

    round = count_round(edit ledger, edit continuing, rule, rounds.map(each => each.votes))
    is_last = round.decision is not :eliminated(_, _)

    // Without this, the search for a proof runs out.
    proof one_more_fair_round(rounds, round, rule)
    rounds.push(round)
    if is_last {
      return Count { cast: ledger.cast, invalid: ledger.invalid, withdrawals, rounds }
    }
  }
}

// Neither the forecasts, nor the order of the ballots, nor how the cores shared them, can change
// anything in a count.
pub proof fn only_the_ballots_decide(
  one: Ledger,
  other: Ledger,
  candidate_count: CandidateCount,
  withdrawn: [Candidate],
  rule: TieRule,
) {
  require one.is_as_read(), one.has_only_the_first(candidate_count)
  require other.is_as_read(), other.has_only_the_first(candidate_count)
  require is_permutation(one.ballots(), other.ballots()), one.invalid == other.invalid
  claim if count(one, candidate_count, withdrawn, rule) returns a
      and count(other, candidate_count, withdrawn, rule) returns b {
    a == b
  }

  if count(one, candidate_count, withdrawn, rule) returns a
      and count(other, candidate_count, withdrawn, rule) returns b {
    standing = everyone(candidate_count).filter(each => not withdrawn.has(each))
    withdrawals_agree(
      a.withdrawals,
      b.withdrawals,
      one.ballots(),
      other.ballots(),
      candidate_count,
      standing,
    )
    all_rounds_agree(a, b, one.ballots(), other.ballots(), standing, rule)
  }
}

// Transfers the ballots of each candidate who isn't `standing`.
fn withdraw(
  edit ledger: Ledger,
  candidate_count: CandidateCount,
  standing: [Candidate],
) -> List<Transfer> {
  spec ballots = (old ledger).ballots()
  proved require ledger.is_as_read()
  proved require ledger.has_only_the_first(candidate_count),
    every each in standing { each < candidate_count }
  claim ledger.ballots() == ballots
    and ledger.cast == (old ledger).cast
    and ledger.invalid == (old ledger).invalid
  claim if (old ledger).keeps_every_ballot() { succeeds and ledger.keeps_every_ballot() }
  claim if succeeds { is_settled(ledger, standing) }
  claim if succeeds { are_withdrawals(result, ballots, candidate_count, standing) }

  proof first_choices_are_candidates(ledger, candidate_count)
  var transfers = List<Transfer>()
  for candidate in 0..candidate_count {
    invariant ledger.ballots() == ballots
      and ledger.cast == (old ledger).cast
      and ledger.invalid == (old ledger).invalid
    invariant is_part_withdrawn(ledger.votes, ledger.exhausted, ballots, standing, candidate)
    invariant every earlier in ledger.departed {
      earlier.from < candidate and earlier.after == standing
    }

    invariant every each: Candidate {
      standing.has(each) or candidate <= each < candidate_count or ledger.keeps_none_for(each)
    }

    spec (votes, exhausted) = (ledger.votes, ledger.exhausted)
    if standing.has(candidate) {
      proof standing_changes_nothing(votes, exhausted, ballots, standing, candidate)
      continue
    }

    departure = Departure.withdrawing(candidate, standing)
    proof withdrawn_have_first_choices(votes, exhausted, ballots, departure)
    transfer = ledger.transfer(departure)
    proof withdrawal_keeps_tally(votes, exhausted, ballots, departure, transfer, ledger.votes)
    transfers.push(transfer)
  }

  proof all_are_withdrawn(ledger.votes, ledger.exhausted, ballots, standing, candidate_count)
  transfers
}

fn count_round(
  edit ledger: Ledger,
  edit continuing: List<Candidate>,
  rule: TieRule,
  earlier: [WholeVotes],
) -> Round {
  proved require is_settled(ledger, continuing)
  claim ledger.cast == (old ledger).cast and ledger.invalid == (old ledger).invalid
  claim ledger.ballots() == (old ledger).ballots()
  claim if (old ledger).keeps_every_ballot() { succeeds and ledger.keeps_every_ballot() }
  claim if succeeds {
    is_settled(ledger, continuing) and result.counts(ledger.ballots())
  }

  claim if succeeds { result.adds_up_to(ledger.cast) }
  claim if succeeds { result.is_fair(rule, earlier) }
  claim if succeeds {
    (result.continuing, result.votes, result.exhausted)
      == (old continuing, (old ledger).votes, (old ledger).exhausted)
  }

  claim if succeeds and result.decision is :eliminated(_, _) {
    result.leads_to(continuing, ledger.votes, ledger.exhausted)
      and continuing.size < (old continuing).size
  }

  votes = ledger.votes
  proof only_those_among_have_votes(votes, ledger.exhausted, ledger.ballots(), continuing)
  var round = Round {
    continuing,
    votes,
    active: votes.sum(),
    exhausted: ledger.exhausted,
    invalid: ledger.invalid.total(),
    decision: :no_winner,
  }

  if round.active == 0 { return round }

  if continuing.first_where(each => votes[each] >= majority_of(round.active)) is some(winner) {
    round.decision = :elected(winner)
    return round
  }

  (loser, tie) = rule.pick(:fewest, votes, continuing, earlier)
  departure = Departure.eliminating(loser, continuing)
  continuing = departure.after
  transfer = ledger.transfer(departure)
  proof elimination_keeps_tally(
    round.votes,
    round.exhausted,
    ledger.ballots(),
    departure,
    transfer,
    ledger.votes,
  )
  round.decision = :eliminated(transfer, tie)
  round
}
