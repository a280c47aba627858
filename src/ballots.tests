import random
import ./helpers { ballot_of, everyone, shuffled }

test "the layout of a word" {
  expect ballot_of(everyone(16)).word == 0xf7e6_d5c4_b3a2_9180
  expect ballot_of([2, 0, 15]).word == 0x2222_2222_222f_2022
}

test "a ranking of any length reads back as it was packed" (seed: u64) {
  var rng = random.new(seed)
  order = shuffled(edit rng, 16)
  for size in 1..=16 {
    ballot = ballot_of(order[..size])
    expect ballot.choices() == order[..size]
    expect ballot.first_choice() == order[0]
  }
}
