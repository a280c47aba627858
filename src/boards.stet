// The count for several seats, by single transferable vote: one round after another, until the
// seats are filled or nobody is left.
part proofs/boards, proofs/board_agreement

import ./ballots { Ballot }
import ./bundles { Bundles, Transfer }
import ./candidates { Candidate, CandidateCount, everyone, max_candidates }
import ./handovers { Handover, Worth, Worths, is_tally, kept_by, one_vote }
import ./ledgers { Ledger }
import ./papers { Invalid }
import ./ties { Tie, TieRule }

// What stays the same in every round. The quota is a whole number of votes.
pub data Terms { seats: CandidateCount, quota: Worth, tie_rule: TieRule }

// The hopefuls are in letter order, and the winners in order of election.
pub data Field { hopefuls: List<Candidate>, winners: List<Candidate> }

// What a round does once it has elected those who have the quota.
pub type Decision =
  | surplus(Transfer, Tie?)
  | eliminated(Transfer, Tie?)
  | seats_filled
  | rest_elected(List<Candidate>)
  | no_winner  // No ballot is in play.

// The field and the totals as a round begins, and what they decide.
pub data Round {
  field: Field,
  votes: Worths,
  active: Worth,
  exhausted: Worth,
  invalid: Worth,
  reached_quota: List<Candidate>,
  decision: Decision,
}

pub fn Round.continuing(self) -> List<Candidate> { (@field.hopefuls + @field.winners).sorted() }

pub fn Round.elected(self) -> List<Candidate> {
  if @decision is :rest_elected(rest) { @reached_quota + rest } else { @reached_quota }
}

pub fn Round.tie(self) -> Tie? {
  if @decision is :surplus(_, tie) | :eliminated(_, tie) { tie } else { none }
}

fn Round.is_last(self) -> Bool { @decision is :seats_filled | :rest_elected(_) | :no_winner }

// The withdrawn candidates' ballots move before the first round.
pub data Count {
  cast: Size,
  invalid: Invalid,
  terms: Terms,
  withdrawals: List<Transfer>,
  rounds: List<Round>,
  winners: List<Candidate>,
}

pub fn Count.empty_seats(self) -> Int { @terms.seats - @winners.size }

spec fn Field.has(self, candidate: Candidate) -> Bool {
  @hopefuls.has(candidate) or @winners.has(candidate)
}

spec fn Decision.transfer(self) -> Transfer? {
  if self is :surplus(transfer, _) | :eliminated(transfer, _) { transfer } else { none }
}

spec fn Decision.handovers(self) -> [Handover] {
  if @transfer() is some(transfer) { [transfer.handover] } else { [] }
}

spec fn handovers_in(withdrawals: [Transfer], rounds: [Round]) -> [Handover] {
  withdrawals.map(each => each.handover) + rounds.flat_map(each => each.decision.handovers())
}

spec fn votes_in(rounds: [Round]) -> [Worths] { rounds.map(round => round.votes) }

spec fn Round.adds_up_to(self, cast: Int) -> Bool {
  @active == @votes.sum()
    and @active + @exhausted + @invalid == cast * one_vote
    and (every each: Candidate { @field.has(each) or @votes[each] == 0 })
    and if @decision.transfer() is some(transfer) { transfer.adds_up() }
}

// Whether its totals and its transfer are what following each ballot on its own would give.
spec fn Round.counts(self, ballots: [Ballot], made: [Handover]) -> Bool {
  opaque

  is_tally(@votes, ballots, made)
    and if @decision.transfer() is some(transfer) { transfer.moves(ballots, made) }
}

// Whether each of the first candidates who isn't standing hands everything to those who are.
spec fn are_withdrawals(
  transfers: [Transfer],
  ballots: [Ballot],
  candidate_count: Int,
  standing: [Candidate],
) -> Bool {
  opaque

  transfers.map(each => Int(each.handover.from))
      == range_list(0, candidate_count).filter(each => not standing.has(each))
    and every at, each in transfers {
      each.handover.kept == 0
        and each.handover.hopefuls == standing
        and each.adds_up()
        and each.moves(ballots, handovers_in(transfers[..at], []))
    }
}

// Whether it elects just the hopefuls who have the quota, and then does what the rules call for.
spec fn Round.is_fair(self, terms: Terms, earlier: [Worths]) -> Bool {
  opaque

  hopefuls = @field.hopefuls.filter(each => @votes[each] < terms.quota)
  @reached_quota == @field.hopefuls.filter(each => @votes[each] >= terms.quota)
    and if earlier.is_empty() and @active == 0 {
      @decision is :no_winner
    } else {
      @decision.is_due(hopefuls, @field.winners + @reached_quota, @votes, terms, earlier)
    }
}

spec fn Decision.is_due(
  self,
  hopefuls: [Candidate],
  winners: [Candidate],
  votes: Worths,
  terms: Terms,
  earlier: [Worths],
) -> Bool {
  opaque

  (empty_seats, rule) = (terms.seats - winners.size, terms.tie_rule)
  over_quota = everyone(max_candidates).filter(each => votes[each] > terms.quota)
  match self {
    :no_winner => false
    :seats_filled => empty_seats == 0
    :rest_elected(rest) => empty_seats > 0 and hopefuls.size <= empty_seats and rest == hopefuls
    :surplus(Transfer { handover, .. }, tie) => 0 < empty_seats < hopefuls.size
      and winners.has(handover.from)
      and over_quota.has(handover.from)
      and (every each in over_quota { votes[each] <= votes[handover.from] })
      and handover.kept == terms.quota
      and handover.hopefuls == hopefuls
      and rule.discloses(tie, handover.from, :most, votes, over_quota, earlier)
      and rule.is_true_tie(tie, handover.from, :most, votes, over_quota, earlier)
    :eliminated(Transfer { handover, .. }, tie) => 0 < empty_seats < hopefuls.size
      and over_quota.is_empty()
      and hopefuls.has(handover.from)
      and (every each in hopefuls { votes[handover.from] <= votes[each] })
      and handover.kept == 0
      and handover.hopefuls == hopefuls.filter(each => each != handover.from)
      and rule.discloses(tie, handover.from, :fewest, votes, hopefuls, earlier)
      and rule.is_true_tie(tie, handover.from, :fewest, votes, hopefuls, earlier)
  }
}

// Whether the next round starts with this one's winners, and its totals plus its transfer.
spec fn Round.leads_to(self, field: Field, votes: Worths, exhausted: Int) -> Bool {
  opaque

  @decision.transfer() is some(transfer)
    and field.hopefuls == transfer.handover.hopefuls
    and field.winners == @field.winners + @reached_quota
    and transfer.turns(@votes, votes)
    and exhausted == @exhausted + transfer.exhausted + transfer.lost
}

spec fn follow_on(rounds: [Round]) -> Bool {
  every at in 1..rounds.size {
    rounds[at - 1].leads_to(rounds[at].field, rounds[at].votes, rounds[at].exhausted)
  }
}

// The smallest whole number of votes that more candidates than there are seats can't all have.
spec fn is_quota(quota: Int, active: Int, seats: Int) -> Bool {
  quota % one_vote == 0 and (seats + 1) * (quota - one_vote) <= active < (seats + 1) * quota
}

// What can be said of a count without its ballots: it starts with those who are standing, and runs
// to its end by rounds that add up, and are decided fairly under its terms.
pub spec fn Count.follows_rules(self, standing: [Candidate]) -> Bool {
  (@rounds.first() is some(first)
      and first.field.hopefuls == standing
      and first.field.winners.is_empty()
      and is_quota(@terms.quota, first.active, @terms.seats))
    and (@rounds.last() is some(last) and last.is_last() and @winners == last.winners_after())
    and follow_on(@rounds)
    and (every round in @rounds { round.adds_up_to(@cast) })
    and (every round in @rounds { round.invalid == @invalid.total() * one_vote })
    and every at, round in @rounds { round.is_fair(@terms, votes_in(@rounds[..at])) }
}

spec fn Count.counts(self, ballots: [Ballot]) -> Bool {
  every at, round in @rounds {
    round.counts(ballots, handovers_in(@withdrawals, @rounds[..at]))
  }
}

spec fn Round.winners_after(self) -> [Candidate] {
  @field.winners + @reached_quota + if @decision is :rest_elected(rest) { rest } else { [] }
}

pub fn count(
  take ledger: Ledger,
  candidate_count: CandidateCount,
  seats: CandidateCount,
  withdrawn: [Candidate],
  tie_rule: TieRule,
) -> Count {
  spec ballots = (old ledger).ballots()
  spec standing = everyone(candidate_count).filter(each => not withdrawn.has(each))

  // The reader never passes on a ballot that names anyone else.
  require ledger.has_only_the_first(candidate_count)
  proved require ledger.is_as_read(), ledger.keeps_every_ballot()

  claim terminates
  claim result.cast == (old ledger).cast and result.invalid == (old ledger).invalid
  claim result.terms.seats == seats and result.terms.tie_rule == tie_rule
  claim result.follows_rules(standing)
  claim are_withdrawals(result.withdrawals, ballots, candidate_count, standing)
  claim result.counts(ballots)

  // Nobody who ever has the quota goes without a seat.
  claim every round in result.rounds {
    every each: Candidate {
      round.votes[each] < result.terms.quota or result.winners.has(each)
    }
  }

  // The board is never too large, and is only short for want of candidates or of ballots.
  claim result.winners.size
    == if result.rounds[0].active == 0 { 0 } else { min(seats, standing.size) }
  claim every each: Candidate { result.winners.count_of(each) <= 1 }

  // A withdrawn candidate has no seat, and no votes.
  claim every each in result.winners { not withdrawn.has(each) }
  claim every round in result.rounds {
    every each in withdrawn { round.votes[each] == 0 }
  }

  (cast, invalid) = (ledger.cast, ledger.invalid)
  var held = Bundles.of(ledger.into_parts())
  var field = Field {
    hopefuls: everyone(candidate_count).filter(each => not withdrawn.has(each)),
    winners: [],
  }

  withdrawals = withdraw(edit held, candidate_count, field.hopefuls)
  active = held.votes.sum()
  terms = Terms { seats, quota: quota_of(active, seats), tie_rule }

  proof nobody_stands_twice(candidate_count, withdrawn)
  var rounds = List<Round>()
  loop {
    decreases handovers_left(field, held.votes, terms.quota)
    invariant held.ballots == ballots and held.made == handovers_in(withdrawals, rounds)
    invariant is_settled(held, field, terms)
    invariant if rounds.last() is some(last) {
      last.leads_to(field, held.votes, held.exhausted)
        and rounds[0].field.hopefuls == standing
        and rounds[0].field.winners.is_empty()
        and rounds[0].active == active
        and active > 0
    } else {
      field.hopefuls == standing and field.winners.is_empty() and held.votes.sum() == active
    }

    invariant min(seats, standing.size) <= field.size() <= standing.size
    invariant every each in withdrawn { not field.has(each) }
    invariant follow_on(rounds)
    invariant every done in rounds { done.adds_up_to(cast) }
    invariant every done in rounds { done.invalid == invalid.total() * one_vote }
    invariant every at, done in rounds { done.is_fair(terms, votes_in(rounds[..at])) }
    invariant every at, done in rounds {
      done.counts(ballots, handovers_in(withdrawals, rounds[..at]))
    }

    invariant every done in rounds {
      every each: Candidate { done.votes[each] < terms.quota or field.winners.has(each) }
    }

    invariant every done in rounds {
      every each in withdrawn { done.votes[each] == 0 }
    }

    earlier = rounds.map(each => each.votes)
    round = count_round(edit held, edit field, invalid.total(), terms, earlier)
    is_last = round.is_last()
    proof one_more_fair_round(rounds, round, terms)
    proof one_more_true_round(rounds, round, ballots, withdrawals)
    rounds.push(round)
    if is_last {
      return Count { cast, invalid, terms, withdrawals, rounds, winners: field.winners }
    }
  }
}

// Neither the order of the ballots, nor how the cores shared them, can change anything in a count.
pub proof fn only_the_ballots_decide(
  one: Ledger,
  other: Ledger,
  candidate_count: CandidateCount,
  seats: CandidateCount,
  withdrawn: [Candidate],
  rule: TieRule,
) {
  require one.is_as_read(), one.keeps_every_ballot(), one.has_only_the_first(candidate_count)
  require other.is_as_read(), other.keeps_every_ballot(), other.has_only_the_first(candidate_count)
  require is_permutation(one.ballots(), other.ballots()), one.invalid == other.invalid
  claim if count(one, candidate_count, seats, withdrawn, rule) returns a
      and count(other, candidate_count, seats, withdrawn, rule) returns b {
    a == b
  }

  if count(one, candidate_count, seats, withdrawn, rule) returns a
      and count(other, candidate_count, seats, withdrawn, rule) returns b {
    (these, those) = (one.ballots(), other.ballots())
    standing = everyone(candidate_count).filter(each => not withdrawn.has(each))
    withdrawals_agree(a.withdrawals, b.withdrawals, these, those, candidate_count, standing)
    counts_agree(a, b, these, those, standing)
  }
}

fn quota_of(active: Worth, seats: CandidateCount) -> Worth {
  claim is_quota(result, active, seats) and result > 0

  (active / one_vote / (seats + 1) + 1) * one_vote
}

// Transfers the ballots of each candidate who isn't `standing`.
fn withdraw(
  edit held: Bundles,
  candidate_count: CandidateCount,
  standing: [Candidate],
) -> List<Transfer> {
  proved require held.made.is_empty(), every each in standing { held.hopefuls.has(each) }
  proved require every each in candidate_count..max_candidates { held.votes[each] == 0 }
  claim held.ballots == (old held).ballots and held.made == handovers_in(result, [])
  claim are_withdrawals(result, held.ballots, candidate_count, standing)
  claim every each: Candidate {
    kept_by(each, held.made) == 0
      and if standing.has(each) { held.hopefuls.has(each) } else { held.votes[each] == 0 }
  }

  var transfers = List<Transfer>()
  for candidate in 0..candidate_count {
    invariant every each: Candidate { kept_by(each, held.made) == 0 }
    invariant every each: Candidate {
      standing.has(each) or candidate <= each < candidate_count or held.votes[each] == 0
    }

    if standing.has(candidate) { continue }
    transfer = held.transfer(candidate, 0, standing)
    transfers.push(transfer)
  }

  transfers
}

fn count_round(
  edit held: Bundles,
  edit field: Field,
  invalid: Size,
  terms: Terms,
  earlier: [Worths],
) -> Round {
  proved require is_settled(held, field, terms)
  claim result.is_last() or is_settled(held, field, terms)
  claim held.ballots == (old held).ballots
    and held.made == (old held).made + result.decision.handovers()
  claim (result.field, result.votes, result.exhausted)
    == (old field, (old held).votes, (old held).exhausted)
  claim result.counts(held.ballots, (old held).made)
  claim result.adds_up_to(held.ballots.size + invalid) and result.invalid == invalid * one_vote
  claim result.is_fair(terms, earlier)
  claim field.winners == result.winners_after()
  claim every each: Candidate { result.votes[each] < terms.quota or field.winners.has(each) }
  claim field.is_left_of(old field, terms.seats)
  claim if earlier.is_empty() and result.active == 0 {
    result.is_last() and field == old field
  } else if result.is_last() {
    field.winners.size == min(terms.seats, field.size())
  } else {
    result.leads_to(field, held.votes, held.exhausted)
      and handovers_left(field, held.votes, terms.quota)
        < handovers_left(old field, (old held).votes, terms.quota)
  }

  votes = held.votes
  var round = Round {
    field,
    votes,
    active: votes.sum(),
    exhausted: held.exhausted,
    invalid: invalid * one_vote,
    reached_quota: [],
    decision: :no_winner,
  }

  if earlier.is_empty() and round.active == 0 {
    prove every each: Candidate { votes[each] == 0 }
    return round
  }

  round.reached_quota = field.elect(votes, terms.quota)
  round.decision = decide(edit held, edit field, terms, earlier)
  round
}

// Returns the hopefuls who have the quota, and makes them winners.
fn Field.elect(edit self, votes: Worths, quota: Worth) -> List<Candidate> {
  claim result == (old @hopefuls).filter(each => votes[each] >= quota)
  claim @hopefuls == (old @hopefuls).filter(each => votes[each] < quota)
  claim @winners == old @winners + result and @size() == (old self).size()
  claim every each: Candidate { @places_of(each) == (old self).places_of(each) }
  claim handovers_left(self, votes, quota) <= handovers_left(old self, votes, quota)

  elected = @hopefuls.filter(each => votes[each] >= quota)
  @hopefuls.retain(each => votes[each] < quota)
  @winners.extend(elected)
  elected
}

fn decide(edit held: Bundles, edit field: Field, terms: Terms, earlier: [Worths]) -> Decision {
  proved require is_settled(held, field, terms)
  proved require every each in field.hopefuls { held.votes[each] < terms.quota }
  claim result.transfer() is none or is_settled(held, field, terms)
  claim held.ballots == (old held).ballots and held.made == (old held).made + result.handovers()
  claim result.is_due((old field).hopefuls, (old field).winners, (old held).votes, terms, earlier)
  claim result is not :no_winner
  claim field.winners == (old field).winners + if result is :rest_elected(rest) { rest } else { [] }
  claim field.is_left_of(old field, terms.seats)
  claim if result.transfer() is some(transfer) {
    transfer.moves(held.ballots, (old held).made)
      and transfer.adds_up()
      and transfer.turns((old held).votes, held.votes)
      and held.exhausted == (old held).exhausted + transfer.exhausted + transfer.lost
      and field.hopefuls == transfer.handover.hopefuls
      and handovers_left(field, held.votes, terms.quota)
        < handovers_left(old field, (old held).votes, terms.quota)
  } else {
    field.winners.size == min(terms.seats, field.size())
  }

  votes = held.votes
  proof quotas_fit_the_seats(field.winners, votes, terms)
  empty_seats = terms.seats - field.winners.size
  if empty_seats == 0 { return :seats_filled }
  if field.hopefuls.size <= empty_seats {
    rest = field.hopefuls.take()
    field.winners.extend(rest)
    return :rest_elected(rest)
  }

  with_surplus = everyone(max_candidates).filter(each => votes[each] > terms.quota)
  if not with_surplus.is_empty() {
    (largest, tie) = terms.tie_rule.pick(:most, votes, with_surplus, earlier)
    transfer = held.transfer(largest, terms.quota, field.hopefuls)
    proof one_handover_fewer(old field, (old held).votes, field, held.votes, terms.quota, largest)
    return :surplus(transfer, tie)
  }

  (loser, tie) = terms.tie_rule.pick(:fewest, votes, field.hopefuls, earlier)
  proof only_one_leaves(field.hopefuls, loser)
  field.hopefuls.retain(each => each != loser)
  transfer = held.transfer(loser, 0, field.hopefuls)
  proof one_handover_fewer(old field, (old held).votes, field, held.votes, terms.quota, loser)
  :eliminated(transfer, tie)
}
