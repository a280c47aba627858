import random
import ./candidates { everyone }
import ./helpers { any_ranking, ballot_of, shuffled }

test "the layout of a word" {
  expect ballot_of(everyone(16)).word == 0xf7e6_d5c4_b3a2_9180
  expect ballot_of([2, 0, 15]).word == 0x2222_2222_222f_2022
}

test "a ranking of any length reads back as it was packed" (seed: u64) {
  var rng = random.new(seed)
  order = shuffled(edit rng, 16)
  for size in 1..=16 {
    ballot = ballot_of(order[..size])
    expect ballot.choices() == order[..size]
    expect ballot.first_choice() == order[0]
  }
}

// Compares whole words, so the unused places have to be right too.
fn expect_squeezed(ballot: Ballot, ranking: [Candidate], continuing: [Candidate]) {
  left = ranking.filter(choice => continuing.has(choice))
  squeezed = ballot.squeeze(Sieve.keeping(continuing))
  if left.is_empty() { expect squeezed is none } else { expect squeezed == ballot_of(left) }
}

test "every set of names can be squeezed out of a full ballot" {
  set_time_limit(120s)
  ranking: [Candidate] = [9, 0, 15, 4, 7, 12, 1, 14, 3, 8, 10, 5, 13, 2, 11, 6]
  ballot = ballot_of(ranking)
  for set in 0..1 << 16 {
    expect_squeezed(ballot, ranking, everyone(16).filter(each => ((set >> each) & 1) == 1))
  }
}

test "squeezing out one name after another keeps the order of the rest" (seed: u64) {
  var rng = random.new(seed)
  ranking = any_ranking(edit rng, 16)
  var ballot = ballot_of(ranking), continuing = shuffled(edit rng, 16)
  while continuing.pop() is not none {
    expect_squeezed(ballot, ranking, continuing)
    ballot = ballot.squeeze(Sieve.keeping(continuing)) else break
  }
}
