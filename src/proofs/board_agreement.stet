// Why the claims on a board's `count` leave only one possible result for the same ballots.
part of boards

proof fn transfers_agree(
  a: Transfer,
  b: Transfer,
  these: [Ballot],
  those: [Ballot],
  made: [Handover],
) {
  require is_permutation(these, those), a.moves(these, made), b.moves(those, made)
  require are_alike(a.handover, b.handover), a.adds_up(), b.adds_up()
  claim a == b
}

spec fn are_alike(a: Handover, b: Handover) -> Bool {
  a.from == b.from and a.kept == b.kept and a.hopefuls == b.hopefuls
}

proof fn withdrawals_agree(
  a: [Transfer],
  b: [Transfer],
  these: [Ballot],
  those: [Ballot],
  candidate_count: CandidateCount,
  standing: [Candidate],
) {
  require is_permutation(these, those)
  require are_withdrawals(a, these, candidate_count, standing),
    are_withdrawals(b, those, candidate_count, standing)
  claim a == b

  first_transfers_agree(a, b, these, those, a.size)
}

proof fn first_transfers_agree(
  a: [Transfer],
  b: [Transfer],
  these: [Ballot],
  those: [Ballot],
  size: Int,
) {
  require is_permutation(these, those), 0 <= size <= a.size, a.size == b.size
  require every at, each in a { are_alike(each.handover, b[at].handover) }
  require every at, each in a {
    each.adds_up() and each.moves(these, handovers_in(a[..at], []))
  }

  require every at, each in b {
    each.adds_up() and each.moves(those, handovers_in(b[..at], []))
  }

  claim a[..size] == b[..size]

  if size > 0 {
    at = size - 1
    first_transfers_agree(a, b, these, those, at)
  }
}

proof fn tallies_agree(a: Round, b: Round, these: [Ballot], those: [Ballot], made: [Handover]) {
  require is_permutation(these, those), a.counts(these, made), b.counts(those, made)
  claim a.votes == b.votes
}

proof fn rounds_agree(
  a: Round,
  b: Round,
  these: [Ballot],
  those: [Ballot],
  made: [Handover],
  cast: Int,
  terms: Terms,
  earlier: [Worths],
) {
  require is_permutation(these, those), a.field == b.field, a.invalid == b.invalid
  require a.counts(these, made), a.adds_up_to(cast), a.is_fair(terms, earlier)
  require b.counts(those, made), b.adds_up_to(cast), b.is_fair(terms, earlier)
  claim a == b

  tallies_agree(a, b, these, those, made)
  if not earlier.is_empty() or a.active > 0 {
    hopefuls = a.field.hopefuls.filter(each => a.votes[each] < terms.quota)
    decisions_agree(
      a.decision,
      b.decision,
      hopefuls,
      a.field.winners + a.reached_quota,
      a.votes,
      terms,
      earlier,
    )
    if a.decision.transfer() is some(one) and b.decision.transfer() is some(other) {
      transfers_agree(one, other, these, those, made)
    }
  }
}

proof fn decisions_agree(
  a: Decision,
  b: Decision,
  hopefuls: [Candidate],
  winners: [Candidate],
  votes: Worths,
  terms: Terms,
  earlier: [Worths],
) {
  require a.is_due(hopefuls, winners, votes, terms, earlier),
    b.is_due(hopefuls, winners, votes, terms, earlier)
  claim match (a, b) {
    (:surplus(one, tie), :surplus(other, other_tie))
      | (:eliminated(one, tie), :eliminated(other, other_tie)) =>
        are_alike(one.handover, other.handover) and tie == other_tie
    else => a == b
  }

  if a is :surplus(one, tie) and b is :surplus(other, other_tie) {
    over_quota = everyone(max_candidates).filter(each => votes[each] > terms.quota)
    ties.picks_agree(
      terms.tie_rule,
      (one.handover.from, tie),
      (other.handover.from, other_tie),
      :most,
      votes,
      over_quota,
      earlier,
    )
  }

  if a is :eliminated(one, tie) and b is :eliminated(other, other_tie) {
    ties.picks_agree(
      terms.tie_rule,
      (one.handover.from, tie),
      (other.handover.from, other_tie),
      :fewest,
      votes,
      hopefuls,
      earlier,
    )
  }
}

proof fn counts_agree(a: Count, b: Count, these: [Ballot], those: [Ballot], standing: [Candidate]) {
  require is_permutation(these, those), a.counts(these), b.counts(those)
  require a.follows_rules(standing), b.follows_rules(standing)
  require a.cast == b.cast, a.invalid == b.invalid, a.withdrawals == b.withdrawals
  require a.terms.seats == b.terms.seats, a.terms.tie_rule == b.terms.tie_rule
  claim a == b

  tallies_agree(a.rounds[0], b.rounds[0], these, those, handovers_in(a.withdrawals, []))
  size = min(a.rounds.size, b.rounds.size)
  first_rounds_agree(a, b, these, those, standing, size)
  prove a.rounds[size - 1] == b.rounds[size - 1]
  prove a.rounds.size == b.rounds.size
}

proof fn first_rounds_agree(
  a: Count,
  b: Count,
  these: [Ballot],
  those: [Ballot],
  standing: [Candidate],
  size: Int,
) {
  require is_permutation(these, those), a.counts(these), b.counts(those)
  require a.follows_rules(standing), b.follows_rules(standing)
  require a.cast == b.cast,
    a.invalid == b.invalid,
    a.withdrawals == b.withdrawals,
    a.terms == b.terms
  require 0 <= size <= min(a.rounds.size, b.rounds.size)
  claim a.rounds[..size] == b.rounds[..size]

  if size > 0 {
    at = size - 1
    first_rounds_agree(a, b, these, those, standing, at)
    prove at == 0 or a.rounds[at - 1] == b.rounds[at - 1]
    (made, earlier) = (handovers_in(a.withdrawals, a.rounds[..at]), votes_in(a.rounds[..at]))
    rounds_agree(a.rounds[at], b.rounds[at], these, those, made, a.cast, a.terms, earlier)
  }
}
