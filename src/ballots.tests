import random
import ./candidates { everyone }
import ./helpers { any_ranking, ballot_of, shuffled }

test "the layout of a word" {
  expect u64(ballot_of(everyone(16))) == 0xfedc_ba98_7654_3210
  expect u64(ballot_of([2, 0, 15])) == 0xffff_ffff_ffff_ff02
}

test "a ranking of any length reads back as it was packed" (seed: u64) {
  var rng = random.new(seed)
  order = shuffled(edit rng, 16)
  for size in 1..=16 {
    ballot = ballot_of(order[..size])
    expect ballot.choices() == order[..size]
    expect ballot.first_choice() == order[0]
  }
}

// Squeezes a ballot whose first choice has left, and checks the names that are still in the count.
// Returns none if it's exhausted.
fn expect_squeezed(ballot: Ballot, ranking: [Candidate], continuing: [Candidate]) -> Ballot? {
  left = ranking.filter(choice => continuing.has(choice))
  var pile = [ballot], moves = Moves.new()
  expect squeeze(edit pile, Sieve.keeping(continuing), edit moves) == Int(not left.is_empty())
  expect moves.between(ballot.first_choice(), left.first() else ballot.first_choice()) == 1
  expect pile[0].choices().filter(choice => continuing.has(choice)) == left
  if left.is_empty() { return none }
  expect pile[0].first_choice() == left[0]
  pile[0]
}

test "every set of names can be squeezed out of a full ballot along with its first choice" {
  set_time_limit(120s)
  ranking: [Candidate] = [9, 0, 15, 4, 7, 12, 1, 14, 3, 8, 10, 5, 13, 2, 11, 6]
  ballot = ballot_of(ranking)
  for set in 0..1 << 15 {
    continuing = everyone(15).filter(k => ((set >> k) & 1) == 1).map(k => ranking[k + 1])
    _ = expect_squeezed(ballot, ranking, continuing)
  }
}

test "squeezing out one name after another keeps the order of the rest" (seed: u64) {
  var rng = random.new(seed)
  ranking = any_ranking(edit rng, 16)
  var ballot = ballot_of(ranking), continuing = shuffled(edit rng, 16)
  while continuing.pop() is some(loser) {
    if loser == ballot.first_choice() {
      ballot = expect_squeezed(ballot, ranking, continuing) else break
    }
  }
}

test "a pile is squeezed as each of its ballots would be alone" (seed: u64) {
  var rng = random.new(seed), sieve = Sieve.keeping([])
  for edit stage in sieve.stages { stage = [u8(0), 1, 2, 3, 16, last_stage][rng.below(6)] }
  size = rng.below(if rng.below(8) == 0 { handful_size + 1 } else { 30 })
  var pile = List.filled_by(size, _ => ballot_of(any_ranking(edit rng, 16)))

  var expected = List<Ballot>(), expected_moves = Moves.new()
  for ballot in pile {
    var alone = [ballot]
    if squeeze(edit alone, sieve, edit expected_moves) == 1 { expected.push(alone[0]) }
  }

  var moves = Moves.new()
  left = squeeze(edit pile, sieve, edit moves)
  expect pile[..left] == expected
  expect (moves.counts, moves.total) == (expected_moves.counts, expected_moves.total)
}

test "setting ballots aside loses none, and keeps their order" (seed: u64) {
  var rng = random.new(seed)
  pile = List.filled_by(rng.below(40), _ => ballot_of(any_ranking(edit rng, 16)))
  chosen = any_ranking(edit rng, 16)

  var others = copy pile, aside = List.filled(pile.size, Ballot(0))
  left = set_aside(edit others, chosen, edit aside)
  expect others[..left] == pile.filter(each => not chosen.has(each.first_choice()))
  expect aside[..pile.size - left] == pile.filter(each => chosen.has(each.first_choice()))
}
