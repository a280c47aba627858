// A candidate's leaving the count, whether by elimination or by withdrawal.
import ./ballots { Ballot }
import ./candidates { Candidate, everyone, max_candidates }

// The ballots whose highest choice among `before` is `from` move to their highest among `after`.
pub data Departure { from: Candidate, before: List<Candidate>, after: List<Candidate> }
  where before.has(from) and not after.has(from) and every each in after { before.has(each) }

pub fn Departure.eliminating(from: Candidate, continuing: [Candidate]) -> Departure {
  require continuing.has(from)

  Departure { from, before: continuing, after: continuing.filter(each => each != from) }
}

// A ballot never passes from one withdrawn candidate to another, so only first choices move.
pub fn Departure.withdrawing(from: Candidate, standing: [Candidate]) -> Departure {
  require not standing.has(from)

  Departure { from, before: everyone(max_candidates), after: standing }
}

// Whether this ballot moves to `to`, or is exhausted if that's none.
pub spec fn Departure.sends(self, ballot: Ballot, to: Candidate?) -> Bool {
  ballot.favorite(@before) == @from and ballot.favorite(@after) == to
}

// Whether `later` can come after this one: as an elimination, or as another of its withdrawals.
pub spec fn Departure.precedes(self, later: Departure) -> Bool {
  (every each in later.before { @after.has(each) })
    or (later.from != @from
      and later.before.has(@from)
      and not later.after.has(@from)
      and not @after.has(later.from)
      and every each in @after { later.before.has(each) })
}
