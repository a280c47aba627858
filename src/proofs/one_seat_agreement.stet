// Why the claims on `count` leave only one possible result for the same ballots.
part of one_seat

proof fn withdrawals_agree(
  a: [Transfer],
  b: [Transfer],
  these: [Ballot],
  those: [Ballot],
  candidate_count: CandidateCount,
  standing: [Candidate],
) {
  require is_permutation(these, those)
  require are_withdrawals(a, these, candidate_count, standing),
    are_withdrawals(b, those, candidate_count, standing)
  claim a == b

  prove a.size == b.size
}

proof fn tallies_agree(a: Round, b: Round, these: [Ballot], those: [Ballot], among: [Candidate]) {
  require is_permutation(these, those)
  require is_tally(a.votes, a.exhausted, these, among), is_tally(b.votes, b.exhausted, those, among)
  claim a.votes == b.votes and a.exhausted == b.exhausted
}

proof fn rounds_agree(
  a: Round,
  b: Round,
  these: [Ballot],
  those: [Ballot],
  cast: Int,
  rule: TieRule,
  earlier: [WholeVotes],
) {
  require is_permutation(these, those), a.continuing == b.continuing
  require a.counts(these), a.adds_up_to(cast), a.is_fair(rule, earlier)
  require b.counts(those), b.adds_up_to(cast), b.is_fair(rule, earlier)
  claim a == b

  tallies_agree(a, b, these, those, a.continuing)

  if a.decision is :eliminated(one, tie) and b.decision is :eliminated(other, other_tie) {
    prove a.votes[one.from] == a.votes[other.from]
    if tie is some(told) and other_tie is some(other_told) {
      ties.explained_ties_agree(rule, told, other_told, earlier)
    }
  }
}

proof fn all_rounds_agree(
  a: Count,
  b: Count,
  these: [Ballot],
  those: [Ballot],
  standing: [Candidate],
  rule: TieRule,
) {
  require is_permutation(these, those), a.counts(these), b.counts(those)
  require a.follows_rules(standing, rule), b.follows_rules(standing, rule), a.cast == b.cast
  claim a.rounds == b.rounds

  first_rounds_agree(a, b, these, those, standing, rule, min(a.rounds.size, b.rounds.size))
}

proof fn first_rounds_agree(
  a: Count,
  b: Count,
  these: [Ballot],
  those: [Ballot],
  standing: [Candidate],
  rule: TieRule,
  size: Int,
) {
  require is_permutation(these, those), a.counts(these), b.counts(those)
  require a.follows_rules(standing, rule), b.follows_rules(standing, rule), a.cast == b.cast
  require 0 <= size <= min(a.rounds.size, b.rounds.size)
  claim a.rounds[..size] == b.rounds[..size]

  if size > 0 {
    at = size - 1
    first_rounds_agree(a, b, these, those, standing, rule, at)
    rounds_agree(a.rounds[at], b.rounds[at], these, those, a.cast, rule, votes_in(a.rounds[..at]))
  }
}
