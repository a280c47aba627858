import ./helpers { votes_of }

fn settled(
  method: Method,
  tied: [Candidate],
  earlier: [Totals],
  extreme: Extreme = :fewest,
) -> Tie {
  TieRule { method, lot: [3, 2, 0, 1] }.settle(extreme, tied, earlier)
}

test "each method can put a different candidate out" {
  earlier = [votes_of([1, 2, 2, 9]), votes_of([4, 3, 4, 9]), votes_of([5, 5, 5, 9])]

  expect settled(:forwards, [0, 1, 2], earlier) == Tie {
    extreme: :fewest,
    between: [0, 1, 2],
    comparisons: [Comparison { round: 1, left: [0] }],
    is_by_lot: false,
    picked: 0,
  }

  expect settled(:backwards, [0, 1, 2], earlier) == Tie {
    extreme: :fewest,
    between: [0, 1, 2],
    comparisons: [Comparison { round: 2, left: [1] }],
    is_by_lot: false,
    picked: 1,
  }

  expect settled(:lot, [0, 1, 2], earlier)
    == Tie { extreme: :fewest, between: [0, 1, 2], comparisons: [], is_by_lot: true, picked: 2 }
}

test "a candidate whom one round clears isn't put out by another round, or by the lot" {
  earlier = [votes_of([2, 2, 1, 9]), votes_of([3, 3, 4, 9])]

  expect settled(:backwards, [0, 1, 2], earlier) == Tie {
    extreme: :fewest,
    between: [0, 1, 2],
    comparisons: [Comparison { round: 2, left: [0, 1] }],
    is_by_lot: true,
    picked: 0,
  }
}

test "the lot settles a tie in the first round" {
  expect settled(each(Method.all), [1, 2], [])
    == Tie { extreme: :fewest, between: [1, 2], comparisons: [], is_by_lot: true, picked: 2 }
}

test "a tie for the most looks at the same rounds, and then at the same end of the lot" {
  earlier = [votes_of([3, 2, 2, 9]), votes_of([3, 4, 4, 9])]

  expect settled(:forwards, [0, 1, 2], earlier, :most).picked == 0
  expect settled(:lot, [0, 1], earlier, :most).picked == 0
  expect settled(:backwards, [0, 1, 2], earlier, :most) == Tie {
    extreme: :most,
    between: [0, 1, 2],
    comparisons: [Comparison { round: 2, left: [1, 2] }],
    is_by_lot: true,
    picked: 2,
  }
}

test "one candidate alone at either extreme isn't a tie" {
  rule = TieRule { method: :lot, lot: [3, 2, 0, 1] }
  votes = votes_of([4, 6, 5, 9])

  expect rule.pick(:fewest, votes, [0, 1, 2], []) == (0, none)
  expect rule.pick(:most, votes, [0, 1, 2], []) == (1, none)
}
