import ./candidates { everyone }
import ./helpers { piles_of }
import ./papers { Fault }

test "a ballot goes to the pile of its first choice, and an invalid one to none" {
  var piles = piles_of([[0, 1], [2], [0]])
  var papers = Papers {}
  for fault in [Fault.blank, :unknown_mark, :unknown_mark] { papers.invalid.add(fault) }
  piles.add(edit papers)

  expect everyone(4).map(each => piles.votes(each)) == [2, 0, 1, 0]
  expect piles.invalid == Invalid { blank: 1, unknown_mark: 2 }
  expect piles.cast == 6
}

test "a ballot that's dealt loses the names that have left from its head" {
  var piles = piles_of([[0, 1, 3, 2], [0, 1], [0, 2], [1, 0, 2], [3]])
  piles.deal(Departure.eliminating(1, [0, 1, 2, 3]))
  piles.deal(Departure.eliminating(0, [0, 2, 3]))

  expect piles.by_candidate[3].map(ballot => ballot.choices()) == [[3], [3, 2]]
  expect piles.by_candidate[..3].map(pile => pile.size) == [0, 0, 2]
}

test "a pile of several handfuls is dealt whole" {
  size = 2 * handful_size + each(0, 5)
  var piles = piles_of(List.filled_by(size, k => [0, 1 + k % 2]))
  piles.deal(Departure.eliminating(0, [0, 1]))

  expect piles.by_candidate[1].size == size.ceil_div(2)
  expect piles.moves.between(0, 0) == size / 2
}
