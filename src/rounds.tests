import ./candidates { everyone }
import ./helpers { piles_of, votes_of }

fn counted(candidates: Int, rankings: [List<Candidate>]) -> List<Round> {
  all = everyone(candidates)
  count(piles_of(rankings), all, TieRule { method: :backwards, lot: all }).rounds
}

test "a majority of first choices wins at once" {
  rounds = counted(3, [[1], [1, 0], [2]])
  expect rounds.map(round => round.decision) == [:elected(1)]
}

test "the majority is of the ballots still in play" {
  rounds = counted(3, [[0], [0], [0], [1], [1], [2]])

  expect rounds.map(round => (round.active, round.exhausted)) == [(6, 0), (5, 1)]
  expect rounds[0].decision
    == :eliminated(Transfer { from: 2, ballots: 1, to: votes_of([]), exhausted: 1 }, none)
  expect rounds[1].decision == :elected(0)
}

test "transfers can overturn the first round's lead" {
  rounds = counted(3, [[0], [0], [0], [0], [1], [1], [1], [2, 1], [2, 1]])

  expect rounds.map(round => round.votes) == [votes_of([4, 3, 2]), votes_of([4, 5])]
  expect rounds[1].decision == :elected(1)
}

test "a dead heat between the last two is a tie for last place" {
  rounds = counted(2, [[0], [1]])

  expect rounds[0].decision is :eliminated(_, some(Tie { is_by_lot: true, loser: 0, .. }))
  expect rounds[1].decision == :elected(1)
}

test "nobody wins without a ballot, even unopposed" {
  expect counted(each(1, 2, 16), []).map(round => round.decision) == [:no_winner]
}
