import ./helpers { votes_of }

fn settled(method: Method, tied: [Candidate], earlier: [Votes]) -> Tie {
  TieRule { method, lot: [3, 2, 0, 1] }.settle(tied, earlier)
}

test "each method can put a different candidate out" {
  earlier = [votes_of([1, 2, 2, 9]), votes_of([4, 3, 4, 9]), votes_of([5, 5, 5, 9])]

  expect settled(:forwards, [0, 1, 2], earlier) == Tie {
    between: [0, 1, 2],
    comparisons: [Comparison { round: 1, fewest: [0] }],
    is_by_lot: false,
    loser: 0,
  }

  expect settled(:backwards, [0, 1, 2], earlier) == Tie {
    between: [0, 1, 2],
    comparisons: [Comparison { round: 2, fewest: [1] }],
    is_by_lot: false,
    loser: 1,
  }

  expect settled(:lot, [0, 1, 2], earlier)
    == Tie { between: [0, 1, 2], comparisons: [], is_by_lot: true, loser: 2 }
}

test "a candidate whom one round clears isn't put out by another round, or by the lot" {
  earlier = [votes_of([2, 2, 1, 9]), votes_of([3, 3, 4, 9])]

  expect settled(:backwards, [0, 1, 2], earlier) == Tie {
    between: [0, 1, 2],
    comparisons: [Comparison { round: 2, fewest: [0, 1] }],
    is_by_lot: true,
    loser: 0,
  }
}

test "the lot settles a tie in the first round" {
  expect settled(each(Method.all), [1, 2], [])
    == Tie { between: [1, 2], comparisons: [], is_by_lot: true, loser: 2 }
}
