import ./helpers { piles_of, votes_of }

test "each core's ballots start with their first choices" {
  bundles = Bundles.of([piles_of([[0, 1], [2]]), piles_of([]), piles_of([[0]])])
  expect bundles.votes == votes_of([2 * one_vote, 0, one_vote]) and bundles.exhausted == 0
}

test "a surplus moves every ballot at a share of its own value" {
  var bundles = Bundles.of([piles_of([[0, 1, 2], [0, 4, 1, 3], [0], [1, 0, 3]])])

  first = bundles.transfer(0, one_vote, [1, 2, 3])
  expect (first.ballots, first.to) == (3, votes_of([0, 133_332]))
  expect (first.exhausted, first.lost) == (66_666, 2)

  second = bundles.transfer(1, one_vote, [2, 3])
  expect (second.ballots, second.to) == (3, votes_of([0, 0, 38_094, 38_094 + 57_142]))
  expect bundles.votes == votes_of([one_vote, one_vote, 38_094, 95_236])
  expect bundles.exhausted == 66_670
}

test "a ballot that's worth nothing still moves" {
  var bundles = Bundles.of([piles_of([[0, 1, 2], [0, 1, 2], [0, 1]])])
  expect bundles.transfer(0, 3 * one_vote - 1, [1, 2]).lost == 1

  expect bundles.transfer(1, 0, [2]) is Transfer { ballots: 3, exhausted: 0, lost: 0, .. }
  expect bundles.transfer(2, 0, []).ballots == 2
}
