// Why a board's count ends, and never elects more than there are seats.
part of boards

spec fn Field.size(self) -> Int { @hopefuls.size + @winners.size }

spec fn Field.places_of(self, candidate: Candidate) -> Int {
  @hopefuls.count_of(candidate) + @winners.count_of(candidate)
}

// Whether nobody has joined the field, and nobody has left who was needed to fill a seat.
spec fn Field.is_left_of(self, before: Field, seats: Int) -> Bool {
  min(seats, before.size()) <= @size() <= before.size()
    and (every each: Candidate { @places_of(each) <= 1 })
    and every each: Candidate { before.has(each) or not @has(each) }
}

// Whether the ballots and the field are ready for a round.
spec fn is_settled(held: Bundles, field: Field, terms: Terms) -> Bool {
  terms.quota > 0
    and held.votes.sum() < (terms.seats + 1) * terms.quota
    and (every each: Candidate { field.places_of(each) <= 1 })
    and (every each: Candidate { field.has(each) or held.votes[each] == 0 })
    and (every each in field.hopefuls { held.hopefuls.has(each) })
    and (every each in field.winners { held.votes[each] >= terms.quota })
    and every each: Candidate {
      if may_hand_over(each, field, held.votes, terms.quota) { kept_by(each, held.made) == 0 }
    }
}

spec fn may_hand_over(candidate: Candidate, field: Field, votes: Worths, quota: Int) -> Bool {
  field.hopefuls.has(candidate) or votes[candidate] > quota
}

spec fn handovers_left(field: Field, votes: Worths, quota: Int) -> Int {
  opaque

  claim result >= 0

  everyone(max_candidates).count(each => may_hand_over(each, field, votes, quota))
}

proof fn one_handover_fewer(
  field: Field,
  votes: Worths,
  next: Field,
  next_votes: Worths,
  quota: Int,
  from: Candidate,
) {
  require may_hand_over(from, field, votes, quota), not may_hand_over(from, next, next_votes, quota)
  require every each: Candidate {
    if may_hand_over(each, next, next_votes, quota) { may_hand_over(each, field, votes, quota) }
  }

  claim handovers_left(next, next_votes, quota) < handovers_left(field, votes, quota)

  counts_fewer(
    everyone(max_candidates),
    each => may_hand_over(each, field, votes, quota),
    each => may_hand_over(each, next, next_votes, quota),
    from,
  )
}

proof fn counts_fewer(
  group: [Candidate],
  wide: fn(Candidate) -> Bool,
  narrow: fn(Candidate) -> Bool,
  dropped: Candidate,
) {
  require wide(dropped), not narrow(dropped), every each in group { wide(each) or not narrow(each) }
  claim group.count(narrow) + Int(group.has(dropped)) <= group.count(wide)
}

proof fn nobody_stands_twice(candidate_count: CandidateCount, withdrawn: [Candidate]) {
  claim every name: Candidate {
    everyone(candidate_count).filter(each => not withdrawn.has(each)).count_of(name) <= 1
  }
}

proof fn only_one_leaves(hopefuls: [Candidate], loser: Candidate) {
  rest = hopefuls.filter(each => each != loser)

  claim rest.size == hopefuls.size - hopefuls.count_of(loser)
  claim every each: Candidate { rest.count_of(each) <= hopefuls.count_of(each) }
}

proof fn quotas_fit_the_seats(winners: [Candidate], votes: Worths, terms: Terms) {
  require votes.sum() < (terms.seats + 1) * terms.quota
  require every each in winners { winners.count_of(each) <= 1 and votes[each] >= terms.quota }
  claim winners.size <= terms.seats

  quotas_add_up(winners, votes, terms.quota, max_candidates)
}

proof fn quotas_add_up(winners: [Candidate], votes: Worths, quota: Worth, end: Int) {
  require 0 <= end <= max_candidates
  require every each in winners { winners.count_of(each) <= 1 and votes[each] >= quota }
  claim winners.count(each => each < end) * quota <= votes[..end].sum()

  if end > 0 {
    quotas_add_up(winners, votes, quota, end - 1)
    prove winners.count(each => each < end)
      == winners.count(each => each < end - 1) + winners.count_of(end - 1)
  }
}

proof fn one_more_fair_round(earlier: [Round], next: Round, terms: Terms) {
  all = earlier + [next]

  require every at, round in earlier { round.is_fair(terms, votes_in(earlier[..at])) }
  require next.is_fair(terms, votes_in(earlier))

  claim every at, round in all { round.is_fair(terms, votes_in(all[..at])) }
}

proof fn one_more_true_round(
  earlier: [Round],
  next: Round,
  read: [Ballot],
  withdrawals: [Transfer],
) {
  all = earlier + [next]

  require every at, round in earlier {
    round.counts(read, handovers_in(withdrawals, earlier[..at]))
  }

  require next.counts(read, handovers_in(withdrawals, earlier))

  claim every at, round in all { round.counts(read, handovers_in(withdrawals, all[..at])) }
  claim handovers_in(withdrawals, all)
    == handovers_in(withdrawals, earlier) + next.decision.handovers()
}
