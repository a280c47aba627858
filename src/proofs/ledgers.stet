// Lemmas on adding up numbers of ballots.
part of ledgers

// If each ballot counts for at most one candidate, their votes add up to those that count for any.
proof fn shares_add_up(ballots: [Ballot], holder: fn(Ballot) -> Candidate?, votes: WholeVotes) {
  require every each: Candidate {
    votes[each] == ballots.count(ballot => holder(ballot) == each)
  }

  claim votes.sum() == ballots.count(ballot => holder(ballot) is not none)

  prove every end in 0..max_candidates + 1 {
    votes[..end].sum() == ballots.count(ballot => holder(ballot) is some(each) and each < end)
  }
}

spec fn is_dealt(before: Piles, after: Piles, departure: Departure) -> Bool {
  after.added == before.added
    and after.forecast == before.forecast
    and after.dealt == before.dealt + [departure]
    and after.has_moved(departure)
    and every each: Candidate {
      if before.keeps_none_for(each) or each == departure.from {
        departure.after.has(each) or after.keeps_none_for(each)
      }
    }
}
