// Why narrowing a tie one round at a time leaves those whom the rule says.
part of ties

proof fn one_more_round(
  method: Method,
  extreme: Extreme,
  tied: [Candidate],
  earlier: [Totals],
  looked: Int,
  votes: Totals,
  one: Candidate,
) {
  left = still_tied(method, extreme, tied, earlier, looked)

  require method is not :lot, 0 <= looked < earlier.size
  require votes == earlier[if method is :forwards { looked } else { earlier.size - 1 - looked }]
  require left.has(one),
    every each in left { extreme.rank(votes[one]) <= extreme.rank(votes[each]) }
  require every a in left {
    every b in tied {
      standing(method, extreme, a, b, earlier, looked) == if left.has(b) { :level } else { :before }
    }
  }

  claim still_tied(method, extreme, tied, earlier, looked + 1)
    == left.filter(each => votes[each] == votes[one])

  filter_twice(
    tied,
    a => every b in tied {
      standing(method, extreme, a, b, earlier, looked) is not :after
    },
    a => votes[a] == votes[one],
    a => every b in tied {
      standing(method, extreme, a, b, earlier, looked + 1) is not :after
    },
  )
}

proof fn filter_twice(
  group: [Candidate],
  first: fn(Candidate) -> Bool,
  second: fn(Candidate) -> Bool,
  both: fn(Candidate) -> Bool,
) {
  require every each in group { both(each) == (first(each) and second(each)) }
  claim group.filter(both) == group.filter(first).filter(second)
}

pub proof fn explained_ties_agree(rule: TieRule, a: Tie, b: Tie, earlier: [Totals]) {
  require rule.explains(a, earlier),
    rule.explains(b, earlier),
    a.between == b.between,
    a.extreme == b.extreme
  claim a == b
}

pub proof fn picks_agree(
  rule: TieRule,
  a: (Candidate, Tie?),
  b: (Candidate, Tie?),
  extreme: Extreme,
  votes: Totals,
  among: [Candidate],
  earlier: [Totals],
) {
  require rule.is_true_tie(a.1, a.0, extreme, votes, among, earlier)
  require rule.is_true_tie(b.1, b.0, extreme, votes, among, earlier)
  require votes[a.0] == votes[b.0]
  claim a == b

  if a.1 is some(one) and b.1 is some(other) { explained_ties_agree(rule, one, other, earlier) }
}
