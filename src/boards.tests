import ./helpers { ledger_of }

// Each group is a number of ballots, and the ranking that they all have.
fn counted(
  candidates: Int,
  seats: Int,
  groups: [(Int, List<Candidate>)],
  withdrawn: [Candidate] = [],
) -> Count {
  rankings = groups.flat_map(((number, ranking)) => List.filled(number, ranking))
  rule = TieRule { method: :backwards, lot: everyone(candidates) }
  count(ledger_of(rankings), candidates, seats, withdrawn, rule)
}

test "a slate with 55% of the ballots gets three of five seats" {
  board = counted(10, 5, [(55, [0, 1, 2, 3, 4]), (45, [5, 6, 7, 8, 9])])
  expect board.terms.quota == 17 * one_vote
  expect board.winners == [0, 5, 1, 6, 2]
}

test "the count ends as soon as the seats are filled, even if a surplus is left" {
  board = counted(3, 2, [(5, [1, 2]), (4, [0])])
  expect board.rounds.map(round => round.decision) == [:seats_filled]
  expect board.winners == [0, 1]
}

test "exactly the quota elects, and leaves no surplus" {
  first = counted(4, 2, [(4, [0, 3]), (3, [1]), (2, [2]), (1, [3])]).rounds[0]
  expect first.reached_quota == [0]
  expect first.decision is :eliminated(transfer, none) and transfer.handover.from == 3
}

test "equal surpluses are named in letter order, whoever was elected first" {
  second = counted(6, 4, [(7, [0]), (12, [1]), (10, [2, 0]), (10, [2]), (6, [3])]).rounds[1]
  expect second.field.winners + second.reached_quota == [1, 2, 0]
  expect second.tie() is some(Tie { extreme: :most, between: [0, 1], picked: 1, .. })
}

test "the quota leaves out ballots that rank only the withdrawn" {
  board = counted(4, 3, [(2, [0]), (1, [2, 3, 0]), (9, [3, 2])], withdrawn: [3, 2])
  expect board.terms.quota == one_vote
  expect board.rounds.map(round => round.decision) == [:rest_elected([1])]
  expect board.winners == [0, 1] and board.empty_seats() == 1
}

test "nobody is elected without a ballot in play, even if there's a seat for everyone" {
  board = each(counted(2, 2, []), counted(2, 2, [(1, [0])], withdrawn: [0]))
  expect board.rounds.map(round => round.decision) == [:no_winner] and board.winners == []
}
