import ./helpers { ledger_of, votes_of }

fn counted(candidates: Int, rankings: [List<Candidate>]) -> List<Round> {
  recounted(candidates, [], rankings).rounds
}

fn recounted(candidates: Int, withdrawn: [Candidate], rankings: [List<Candidate>]) -> Count {
  rule = TieRule { method: :backwards, lot: everyone(candidates) }
  count(ledger_of(rankings), candidates, withdrawn, rule)
}

test "a majority of first choices wins at once" {
  rounds = counted(3, [[1], [1, 0], [2]])
  expect rounds.map(round => round.decision) == [:elected(1)]
}

test "the majority is of the ballots still in play" {
  rounds = counted(3, [[0], [0], [0], [1], [1], [2]])

  expect rounds.map(round => (round.active, round.exhausted)) == [(6, 0), (5, 1)]
  expect rounds[0].decision
    == :eliminated(Transfer { from: 2, ballots: 1, to: votes_of([]), exhausted: 1 }, none)
  expect rounds[1].decision == :elected(0)
}

test "transfers can overturn the first round's lead" {
  rounds = counted(3, [[0], [0], [0], [0], [1], [1], [1], [2, 1], [2, 1]])

  expect rounds.map(round => round.votes) == [votes_of([4, 3, 2]), votes_of([4, 5])]
  expect rounds[1].decision == :elected(1)
}

test "a dead heat between the last two is a tie for last place" {
  rounds = counted(2, [[0], [1]])

  expect rounds[0].decision is :eliminated(_, some(Tie { is_by_lot: true, picked: 0, .. }))
  expect rounds[1].decision == :elected(1)
}

test "nobody wins without a ballot, even unopposed" {
  expect counted(each(1, 2, 16), []).map(round => round.decision) == [:no_winner]
}

test "a withdrawn candidate's ballots go straight to someone who is still standing" {
  recount = recounted(4, [1, 0, 1], [[0, 1, 2], [1, 0, 3], [1, 0], [2, 0]])

  expect recount.withdrawals == [
    Transfer { from: 0, ballots: 1, to: votes_of([0, 0, 1]), exhausted: 0 },
    Transfer { from: 1, ballots: 2, to: votes_of([0, 0, 0, 1]), exhausted: 1 },
  ]
  expect recount.rounds.map(round => (round.continuing, round.active, round.exhausted))
    == [([2, 3], 3, 1)]
}

test "nobody wins if everyone withdraws" {
  recount = recounted(2, [0, 1], [[0, 1], [1]])
  expect recount.rounds.map(round => (round.exhausted, round.decision)) == [(2, :no_winner)]
}
