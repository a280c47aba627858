// Why the ledger's totals are always those of a fresh count of the ballots.
part of one_seat

// Whether the ledger is ready for a round among these candidates.
spec fn is_settled(ledger: Ledger, continuing: [Candidate]) -> Bool {
  is_tally(ledger.votes, ledger.exhausted, ledger.ballots(), continuing)
    and (every each: Candidate { continuing.has(each) or ledger.keeps_none_for(each) })
    and every earlier in ledger.departed {
      every each in continuing { earlier.after.has(each) }
    }
}

proof fn only_those_among_have_votes(
  votes: WholeVotes,
  exhausted: Int,
  all: [Ballot],
  among: [Candidate],
) {
  require is_tally(votes, exhausted, all, among)
  claim every each in 0..max_candidates { among.has(each) or votes[each] == 0 }
}

proof fn elimination_keeps_tally(
  votes: WholeVotes,
  exhausted: Int,
  all: [Ballot],
  departure: Departure,
  transfer: Transfer,
  now: WholeVotes,
) {
  require every each in departure.before { each == departure.from or departure.after.has(each) }
  require is_tally(votes, exhausted, all, departure.before), transfer.from == departure.from
  require transfer.moves(all, departure.before, departure.after), transfer.turns(votes, now)
  claim is_tally(now, exhausted + transfer.exhausted, all, departure.after)

  elimination_moves_only_the_losers(all, departure, none)
  prove every each: Candidate {
    now[each] == all.count(ballot => ballot.favorite(departure.after) == each)
  } by {
    if each != departure.from { elimination_moves_only_the_losers(all, departure, each) }
  }
}

proof fn elimination_moves_only_the_losers(all: [Ballot], departure: Departure, to: Candidate?) {
  require every each in departure.before { each == departure.from or departure.after.has(each) }
  require to != departure.from
  claim all.count(ballot => ballot.favorite(departure.after) == to)
    == all.count(ballot => ballot.favorite(departure.before) == to)
      + all.count(ballot => departure.sends(ballot, to))

  if all.last() is some(last) {
    elimination_moves_only_the_losers(all[..all.size - 1], departure, to)
  }
}

// Who has the ballot once the withdrawn candidates before `next` have had theirs transferred.
spec fn holder(ballot: Ballot, standing: [Candidate], next: Int) -> Candidate? {
  if ballot.place(0) < next { ballot.favorite(standing) } else { ballot.place(0) }
}

spec fn is_part_withdrawn(
  votes: WholeVotes,
  exhausted: Int,
  all: [Ballot],
  standing: [Candidate],
  next: Int,
) -> Bool {
  exhausted == all.count(ballot => holder(ballot, standing, next) is none)
    and every each: Candidate {
      votes[each] == all.count(ballot => holder(ballot, standing, next) == each)
    }
}

proof fn standing_changes_nothing(
  votes: WholeVotes,
  exhausted: Int,
  all: [Ballot],
  standing: [Candidate],
  next: Candidate,
) {
  require is_part_withdrawn(votes, exhausted, all, standing, next), standing.has(next)
  claim is_part_withdrawn(votes, exhausted, all, standing, next + 1)
}

proof fn withdrawn_have_first_choices(
  votes: WholeVotes,
  exhausted: Int,
  all: [Ballot],
  departure: Departure,
) {
  require every each: Candidate { departure.before.has(each) }
  require is_part_withdrawn(votes, exhausted, all, departure.after, departure.from)
  claim votes[departure.from]
    == all.count(ballot => ballot.favorite(departure.before) == departure.from)
}

proof fn withdrawal_keeps_tally(
  votes: WholeVotes,
  exhausted: Int,
  all: [Ballot],
  departure: Departure,
  transfer: Transfer,
  now: WholeVotes,
) {
  require every each: Candidate { departure.before.has(each) }
  require is_part_withdrawn(votes, exhausted, all, departure.after, departure.from),
    transfer.from == departure.from
  require transfer.moves(all, departure.before, departure.after), transfer.turns(votes, now)
  claim is_part_withdrawn(
    now,
    exhausted + transfer.exhausted,
    all,
    departure.after,
    departure.from + 1,
  )

  withdrawal_moves_only_first_choices(all, departure, none)
  prove every each: Candidate {
    now[each] == all.count(ballot => holder(ballot, departure.after, departure.from + 1) == each)
  } by {
    if each != departure.from { withdrawal_moves_only_first_choices(all, departure, each) }
  }
}

proof fn withdrawal_moves_only_first_choices(all: [Ballot], departure: Departure, to: Candidate?) {
  require every each: Candidate { departure.before.has(each) }
  require to != departure.from
  claim all.count(ballot => holder(ballot, departure.after, departure.from + 1) == to)
    == all.count(ballot => holder(ballot, departure.after, departure.from) == to)
      + all.count(ballot => departure.sends(ballot, to))
}

proof fn all_are_withdrawn(
  votes: WholeVotes,
  exhausted: Int,
  all: [Ballot],
  standing: [Candidate],
  count: CandidateCount,
) {
  require is_part_withdrawn(votes, exhausted, all, standing, count)
  require every ballot in all { ballot.place(0) < count }
  claim is_tally(votes, exhausted, all, standing)
}

proof fn first_choices_are_candidates(ledger: Ledger, count: CandidateCount) {
  require ledger.is_as_read(), every each in count..max_candidates { ledger.votes[each] == 0 }
  claim every ballot in ledger.ballots() { ballot.place(0) < count } by {
    prove ledger.ballots().count(other => other.place(0) == ballot.place(0)) > 0
  }
}

proof fn one_more_fair_round(earlier: [Round], next: Round, rule: TieRule) {
  all = earlier + [next]

  require every at, round in earlier { round.is_fair(rule, votes_in(earlier[..at])) }
  require next.is_fair(rule, votes_in(earlier))

  claim every at, round in all { round.is_fair(rule, votes_in(all[..at])) }
}
