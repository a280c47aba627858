// Why narrowing a tie one round at a time leaves those whom the rule says.
part of ties

proof fn one_more_round(
  method: Method,
  tied: [Candidate],
  earlier: [Votes],
  looked: Int,
  votes: Votes,
  last: Candidate,
) {
  left = still_tied(method, tied, earlier, looked)

  require method is not :lot, 0 <= looked < earlier.size
  require votes == earlier[if method is :forwards { looked } else { earlier.size - 1 - looked }]
  require left.has(last), every each in left { votes[last] <= votes[each] }
  require every a in left {
    every b in tied {
      standing(method, a, b, earlier, looked) == if left.has(b) { :level } else { :behind }
    }
  }

  claim still_tied(method, tied, earlier, looked + 1)
    == left.filter(each => votes[each] == votes[last])

  filter_twice(
    tied,
    a => every b in tied { standing(method, a, b, earlier, looked) is not :ahead },
    a => votes[a] == votes[last],
    a => every b in tied { standing(method, a, b, earlier, looked + 1) is not :ahead },
  )
}

proof fn filter_twice(
  group: [Candidate],
  first: fn(Candidate) -> Bool,
  second: fn(Candidate) -> Bool,
  both: fn(Candidate) -> Bool,
) {
  require every each in group { both(each) == (first(each) and second(each)) }
  claim group.filter(both) == group.filter(first).filter(second)
}

pub proof fn explained_ties_agree(rule: TieRule, a: Tie, b: Tie, earlier: [Votes]) {
  require rule.explains(a, earlier), rule.explains(b, earlier), a.between == b.between
  claim a == b
}
