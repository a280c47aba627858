// The count for several seats, by single transferable vote: one round after another, until the
// seats are filled or nobody is left.
import ./bundles { Bundles, Transfer }
import ./candidates { Candidate, CandidateCount, everyone }
import ./handovers { Worth, one_vote }
import ./ledgers { Ledger }
import ./piles { Invalid, Votes }
import ./ties { Tie, TieRule }

// What stays the same in every round. The quota is a whole number of votes.
pub data Terms { seats: CandidateCount, quota: Worth, tie_rule: TieRule }

// The hopefuls are in letter order, and the winners in order of election.
pub data Field { hopefuls: List<Candidate>, winners: List<Candidate> }

// What a round does once it has elected those who have the quota.
pub type Decision =
  | surplus(Transfer, Tie?)
  | eliminated(Transfer, Tie?)
  | seats_filled
  | rest_elected(List<Candidate>)
  | no_winner  // No ballot is in play.

// The field and the totals as a round begins, and what they decide.
pub data Round {
  field: Field,
  votes: Votes,
  active: Worth,
  exhausted: Worth,
  invalid: Worth,
  reached_quota: List<Candidate>,
  decision: Decision,
}

pub fn Round.continuing(self) -> List<Candidate> { (@field.hopefuls + @field.winners).sorted() }

pub fn Round.elected(self) -> List<Candidate> {
  if @decision is :rest_elected(rest) { @reached_quota + rest } else { @reached_quota }
}

pub fn Round.tie(self) -> Tie? {
  if @decision is :surplus(_, tie) | :eliminated(_, tie) { tie } else { none }
}

fn Round.is_last(self) -> Bool { @decision is :seats_filled | :rest_elected(_) | :no_winner }

// The withdrawn candidates' ballots move before the first round.
pub data Count {
  cast: Size,
  invalid: Invalid,
  terms: Terms,
  withdrawals: List<Transfer>,
  rounds: List<Round>,
  winners: List<Candidate>,
}

pub fn Count.empty_seats(self) -> Int { @terms.seats - @winners.size }

pub fn count(
  take ledger: Ledger,
  candidate_count: CandidateCount,
  seats: CandidateCount,
  withdrawn: [Candidate],
  tie_rule: TieRule,
) -> Count {
  (cast, invalid) = (ledger.cast, ledger.invalid)
  var held = Bundles.of(ledger.into_parts())
  standing = everyone(candidate_count).filter(each => not withdrawn.has(each))
  withdrawals = withdraw(edit held, candidate_count, standing)
  terms = Terms { seats, quota: quota_of(held.votes.sum(), seats), tie_rule }

  var field = Field { hopefuls: standing, winners: [] }, rounds = List<Round>()
  loop {
    earlier = rounds.map(each => each.votes)
    round = count_round(edit held, edit field, invalid.total() * one_vote, terms, earlier)
    is_last = round.is_last()
    rounds.push(round)
    if is_last {
      return Count { cast, invalid, terms, withdrawals, rounds, winners: field.winners }
    }
  }
}

fn quota_of(active: Worth, seats: CandidateCount) -> Worth {
  (active / one_vote / (seats + 1) + 1) * one_vote
}

// Transfers the ballots of each candidate who isn't `standing`.
fn withdraw(
  edit held: Bundles,
  candidate_count: CandidateCount,
  standing: [Candidate],
) -> List<Transfer> {
  var transfers = List<Transfer>()
  for candidate in 0..candidate_count {
    if not standing.has(candidate) { transfers.push(held.transfer(candidate, 0, standing)) }
  }

  transfers
}

fn count_round(
  edit held: Bundles,
  edit field: Field,
  invalid: Worth,
  terms: Terms,
  earlier: [Votes],
) -> Round {
  votes = held.votes
  var round = Round {
    field,
    votes,
    active: votes.sum(),
    exhausted: held.exhausted,
    invalid,
    reached_quota: field.hopefuls.filter(each => votes[each] >= terms.quota),
    decision: :no_winner,
  }

  if earlier.is_empty() and round.active == 0 { return round }

  field.winners.extend(round.reached_quota)
  field.hopefuls.retain(each => votes[each] < terms.quota)
  round.decision = decide(edit held, edit field, terms, earlier)
  round
}

fn decide(edit held: Bundles, edit field: Field, terms: Terms, earlier: [Votes]) -> Decision {
  empty_seats = terms.seats - field.winners.size
  if empty_seats == 0 { return :seats_filled }
  if field.hopefuls.size <= empty_seats {
    rest = field.hopefuls.take()
    field.winners.extend(rest)
    return :rest_elected(rest)
  }

  votes = held.votes
  with_surplus = field.winners.filter(each => votes[each] > terms.quota).sorted()
  if not with_surplus.is_empty() {
    (largest, tie) = terms.tie_rule.pick(:most, votes, with_surplus, earlier)
    return :surplus(held.transfer(largest, terms.quota, field.hopefuls), tie)
  }

  (loser, tie) = terms.tie_rule.pick(:fewest, votes, field.hopefuls, earlier)
  field.hopefuls.retain(each => each != loser)
  :eliminated(held.transfer(loser, 0, field.hopefuls), tie)
}
