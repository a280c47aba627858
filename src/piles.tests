import ./helpers { piles_of, votes_of }

test "a ballot goes to the pile of its first choice, and an invalid one to none" {
  var piles = piles_of([[0, 1], [2], [0]])
  var papers = Papers {}
  for fault in [Fault.blank, :unknown_mark, :unknown_mark] { papers.invalid.add(fault) }
  piles.add(edit papers)

  expect piles.votes() == votes_of([2, 0, 1])
  expect piles.invalid == Invalid { blank: 1, unknown_mark: 2 }
  expect piles.cast == 6
}

test "a transfer skips the candidates who left earlier" {
  var piles = piles_of([[0, 1, 3, 2], [0, 1], [0, 2], [1, 0, 2], [3]])

  expect piles.transfer(1, [0, 2, 3])
    == Transfer { from: 1, ballots: 1, to: votes_of([1]), exhausted: 0 }
  expect piles.transfer(0, [2, 3])
    == Transfer { from: 0, ballots: 4, to: votes_of([0, 0, 2, 1]), exhausted: 1 }
  expect piles.by_candidate[3].map(ballot => ballot.choices()) == [[3], [3, 2]]
  expect piles.votes() == votes_of([0, 0, 2, 2])
  expect piles.exhausted == 1
}
