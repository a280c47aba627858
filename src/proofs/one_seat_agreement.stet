// Why the claims on `count` leave only one possible result for the same ballots.
part of one_seat

proof fn withdrawals_agree(
  a: [Transfer],
  b: [Transfer],
  these: [Ballot],
  those: [Ballot],
  candidate_count: CandidateCount,
  standing: [Candidate],
) {
  require is_permutation(these, those)
  require are_withdrawals(a, these, candidate_count, standing),
    are_withdrawals(b, those, candidate_count, standing)
  claim a == b

  prove a.size == b.size
}

proof fn tallies_agree(a: Round, b: Round, these: [Ballot], those: [Ballot], among: [Candidate]) {
  require is_permutation(these, those)
  require is_tally(a.votes, a.exhausted, these, among), is_tally(b.votes, b.exhausted, those, among)
  claim a.votes == b.votes and a.exhausted == b.exhausted
}

proof fn rounds_agree(
  a: Round,
  b: Round,
  these: [Ballot],
  those: [Ballot],
  cast: Int,
  rule: TieRule,
  earlier: [WholeVotes],
) {
  require is_permutation(these, those), a.continuing == b.continuing
  require a.counts(these), a.adds_up_to(cast), a.is_fair(rule, earlier)
  require b.counts(those), b.adds_up_to(cast), b.is_fair(rule, earlier)
  claim a == b

  tallies_agree(a, b, these, those, a.continuing)

  if a.decision is :eliminated(one, tie) and b.decision is :eliminated(other, other_tie) {
    prove a.votes[one.from] == a.votes[other.from]
    prove a.continuing.filter(each => a.votes[each] == a.votes[one.from])
      == b.continuing.filter(each => b.votes[each] == b.votes[other.from])
    if tie is some(told) and other_tie is some(other_told) {
      ties.explained_ties_agree(rule, told, other_told, earlier)
    }
  }
}

spec fn are_the_rounds(rounds: [Round], all: [Ballot], cast: Int, rule: TieRule) -> Bool {
  follow_on(rounds)
    and (rounds.last() is some(last) and last.decision is not :eliminated(_, _))
    and (every round in rounds { round.counts(all) })
    and (every round in rounds { round.adds_up_to(cast) })
    and every at, round in rounds { round.is_fair(rule, votes_in(rounds[..at])) }
}

proof fn all_rounds_agree(
  a: [Round],
  b: [Round],
  these: [Ballot],
  those: [Ballot],
  cast: Int,
  rule: TieRule,
) {
  require is_permutation(these, those),
    are_the_rounds(a, these, cast, rule),
    are_the_rounds(b, those, cast, rule)
  require a[0].continuing == b[0].continuing
  claim a == b

  first_rounds_agree(a, b, these, those, cast, rule, min(a.size, b.size))
}

proof fn first_rounds_agree(
  a: [Round],
  b: [Round],
  these: [Ballot],
  those: [Ballot],
  cast: Int,
  rule: TieRule,
  size: Int,
) {
  require is_permutation(these, those),
    are_the_rounds(a, these, cast, rule),
    are_the_rounds(b, those, cast, rule)
  require a[0].continuing == b[0].continuing, 0 <= size <= min(a.size, b.size)
  claim a[..size] == b[..size]

  if size > 0 {
    at = size - 1
    first_rounds_agree(a, b, these, those, cast, rule, at)
    rounds_agree(a[at], b[at], these, those, cast, rule, votes_in(a[..at]))
  }
}
