import ./helpers { ledger_of, votes_of }

test "a transfer skips the candidates who left earlier" {
  var ledger = ledger_of([[0, 1, 3, 2], [0, 1], [0, 2], [1, 0, 2], [3]])

  expect ledger.transfer(Departure.eliminating(1, [0, 1, 2, 3]))
    == Transfer { from: 1, ballots: 1, to: votes_of([1]), exhausted: 0 }
  expect ledger.transfer(Departure.eliminating(0, [0, 2, 3]))
    == Transfer { from: 0, ballots: 4, to: votes_of([0, 0, 2, 1]), exhausted: 1 }
  expect ledger.votes == votes_of([0, 0, 2, 2])
  expect ledger.exhausted == 1
}
