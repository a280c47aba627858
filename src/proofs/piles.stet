// Why the piles give the right totals, though most ballots are squeezed and many are dropped.
//
// A question is one of the totals that the count needs, and its answer is a number of ballots. When
// a ballot is squeezed, what it added to an answer is split exactly between the move that's
// recorded and the ballot that's left. So the moves and the piles always add up to the answer.
part of piles

spec type Question = first_choices(Candidate) | transfer(Departure, to: Candidate?)

spec fn Question.counts(self, ballot: Ballot) -> Bool {
  match self {
    :first_choices(candidate) => ballot.place(0) == candidate
    :transfer(departure, to) => departure.sends(ballot, to)
  }
}

// What a recorded move adds to the answer.
spec fn Question.credit(self, forecast: Forecast, code: u8) -> Int {
  match self {
    :first_choices(candidate) => if forecast.fates[candidate] is :finalist {
      Int(code == 16 * candidate + candidate)
    } else {
      Int(code / 16 == candidate) - Int(code % 16 == candidate and code / 16 != candidate)
    }
    :transfer(departure, to) => Int(code == 16 * departure.from + (to else departure.from))
  }
}

// Whether it can still be answered, after the forecast's early moves and these departures.
spec fn Question.is_open(self, forecast: Forecast, dealt: [Departure]) -> Bool {
  match self {
    :first_choices(_) => dealt.is_empty()
    :transfer(departure, to) => forecast.fits(departure)
      and (if to is some(name) { departure.after.has(name) })
      and every earlier in dealt { earlier == departure or earlier.precedes(departure) }
  }
}

spec fn Question.answer(self, ballots: [Ballot]) -> Int { ballots.count(each => @counts(each)) }

spec fn Question.answer_in(self, stacks: Stacks) -> Int { stacks.sum(pile => @answer(pile)) }

spec fn Question.credits(self, forecast: Forecast, made: [u8]) -> Int {
  made.sum(code => @credit(forecast, code))
}

spec fn Question.answer_from(self, forecast: Forecast, made: [u8], stacks: Stacks) -> Int {
  @credits(forecast, made) + @answer_in(stacks)
}

spec fn are_in_place(stacks: Stacks, forecast: Forecast) -> Bool {
  every candidate in 0..max_candidates {
    (forecast.fates[candidate] is not :finalist or stacks[candidate].is_empty())
      and every ballot in stacks[candidate] { ballot.place(0) == candidate }
  }
}

spec fn Question.is_kept(self, forecast: Forecast, sieve: Sieve, ballot: Ballot) -> Bool {
  opaque

  Int(@counts(ballot))
    == @credit(forecast, sieve.move_of(ballot))
      + Int(sieve.goes_on(ballot) and @counts(sieve.squeezed(ballot)))
}

proof fn squeezing_keeps_answer(
  question: Question,
  forecast: Forecast,
  sieve: Sieve,
  all: [Ballot],
  made: [u8],
) {
  require every ballot in all { question.is_kept(forecast, sieve, ballot) }
  claim question.credits(forecast, made + sieve.moves_of(all))
      + question.answer(sieve.moving_on(all))
    == question.credits(forecast, made) + question.answer(all)

  if all.last() is some(last) {
    rest = all[..all.size - 1]
    squeezing_keeps_answer(question, forecast, sieve, rest, made)
    prove question.is_kept(forecast, sieve, last)
    unfold question.is_kept(forecast, sieve, last)
    prove sieve.moves_of(all) == sieve.moves_of(rest) + [sieve.move_of(last)]
    prove sieve.moving_on(all) == sieve.moving_on(rest) + sieve.moving_on([last])
  }
}

proof fn early_move_keeps_answer(
  question: Question,
  forecast: Forecast,
  sieve: Sieve,
  ballot: Ballot,
) {
  require question.is_open(forecast, []), forecast.is_early_sieve(sieve)
  require forecast.fates[ballot.place(0)] is not :in_doubt(_)
  claim question.is_kept(forecast, sieve, ballot)

  if question is :transfer(departure, to) {
    first = ballot.place(0)
    if first == departure.from {
      ballots.squeezing_reaches_favorite(sieve, ballot, departure.after)
    } else if not departure.before.has(first) {
      ballots.squeezing_keeps_order(sieve, ballot, departure.before)
      ballots.squeezing_keeps_order(sieve, ballot, departure.after)
    }
  }
}

proof fn early_moves_keep_answers(forecast: Forecast, sieve: Sieve, all: [Ballot], made: [u8]) {
  require forecast.is_early_sieve(sieve)
  require every ballot in all { forecast.fates[ballot.place(0)] is not :in_doubt(_) }
  claim every question: Question {
    if question.is_open(forecast, []) {
      question.credits(forecast, made + sieve.moves_of(all)) + question.answer(sieve.moving_on(all))
        == question.credits(forecast, made) + question.answer(all)
    }
  } by {
    prove every ballot in all { question.is_kept(forecast, sieve, ballot) } by {
      early_move_keeps_answer(question, forecast, sieve, ballot)
    }

    squeezing_keeps_answer(question, forecast, sieve, all, made)
  }
}

proof fn moves_are_to_later_stages(sieve: Sieve, all: [Ballot], stage: Int) {
  require every ballot in all { sieve.stages[ballot.place(0)] >= stage }
  claim every ballot in sieve.moving_on(all) {
    stage < sieve.stages[ballot.place(0)] < ballots.last_stage
  }

  claim sieve.moving_on(all).is_empty() or stage + 1 < ballots.last_stage
}

proof fn dealing_keeps_answer(
  question: Question,
  forecast: Forecast,
  dealt: Departure,
  sieve: Sieve,
  ballot: Ballot,
) {
  require question.is_open(forecast, [dealt]), forecast.is_sieve_keeping(sieve, dealt.after)
  require ballot.place(0) == dealt.from
  claim question.is_kept(forecast, sieve, ballot)

  ballots.squeezing_reaches_favorite(sieve, ballot, dealt.after)
  if question is :transfer(departure, to) and not departure.before.has(dealt.from) {
    ballots.squeezing_keeps_order(sieve, ballot, departure.before)
    ballots.squeezing_keeps_order(sieve, ballot, departure.after)
  }
}

proof fn dealing_keeps_answers(
  forecast: Forecast,
  dealt: Departure,
  sieve: Sieve,
  all: [Ballot],
  made: [u8],
) {
  require forecast.is_sieve_keeping(sieve, dealt.after)
  require every ballot in all { ballot.place(0) == dealt.from }
  claim every ballot in sieve.moving_on(all) {
    dealt.after.has(ballot.place(0)) and forecast.fates[ballot.place(0)] is not :finalist
  }

  claim every question: Question {
    if question.is_open(forecast, [dealt]) {
      question.credits(forecast, made + sieve.moves_of(all)) + question.answer(sieve.moving_on(all))
        == question.credits(forecast, made) + question.answer(all)
    }
  } by {
    prove every ballot in all { question.is_kept(forecast, sieve, ballot) } by {
      dealing_keeps_answer(question, forecast, dealt, sieve, ballot)
    }

    squeezing_keeps_answer(question, forecast, sieve, all, made)
  }
}

proof fn setting_aside_keeps_answers(
  all: [Ballot],
  chosen: [Candidate],
  others: [Ballot],
  aside: [Ballot],
) {
  require others == all.filter(each => not chosen.has(each.first_choice()))
  require aside == all.filter(each => chosen.has(each.first_choice()))
  claim every ballot in others { not chosen.has(ballot.place(0)) }
  claim every ballot in aside { chosen.has(ballot.place(0)) }
  claim every question: Question {
    question.answer(all) == question.answer(others) + question.answer(aside)
  }
}

// The moves from this candidate, less those to them, counting only others before `end`.
spec fn net_moves(made: [u8], candidate: Candidate, end: Int) -> Int {
  made.count(code => code / 16 == candidate and code % 16 < end)
    - made.count(code => code % 16 == candidate and code / 16 != candidate and code / 16 < end)
}

proof fn net_moves_grow(made: [u8], candidate: Candidate, other: Candidate) {
  claim net_moves(made, candidate, other + 1)
    == net_moves(made, candidate, other)
      + made.count(code => code == 16 * candidate + other)
      - if other == candidate { 0 } else { made.count(code => code == 16 * other + candidate) }
}

proof fn first_choices_are_known(piles: Piles, candidate: Candidate) {
  require piles.dealt.is_empty()
  claim piles.added.count(ballot => ballot.place(0) == candidate)
    == if piles.forecast.fates[candidate] is :finalist {
      piles.moves.made.count(code => code == 16 * candidate + candidate)
    } else {
      piles.by_candidate[candidate].size + net_moves(piles.moves.made, candidate, max_candidates)
    }

  question = Question.first_choices(candidate)
  prove question.answer(piles.added) == piles.added.count(ballot => ballot.place(0) == candidate)
  prove every other in 0..max_candidates {
    question.answer(piles.by_candidate[other])
      == if other == candidate { piles.by_candidate[other].size } else { 0 }
  }

  prove question.answer_in(piles.by_candidate) == piles.by_candidate[candidate].size
}

proof fn move_is_known(
  added: [Ballot],
  forecast: Forecast,
  made: [u8],
  stacks: Stacks,
  departure: Departure,
  to: Candidate?,
) {
  question = Question.transfer(departure, to)

  require question.answer(added) == question.answer_from(forecast, made, stacks)
  require are_in_place(stacks, forecast), stacks[departure.from].is_empty()
  require every each: Candidate { departure.before.has(each) or stacks[each].is_empty() }

  claim made.count(code => code == 16 * departure.from + (to else departure.from))
    == added.count(ballot => departure.sends(ballot, to))

  prove every other in 0..max_candidates { question.answer(stacks[other]) == 0 }
  prove question.answer_in(stacks) == 0
}

proof fn moves_are_known(
  added: [Ballot],
  forecast: Forecast,
  dealt: [Departure],
  made: [u8],
  stacks: Stacks,
  departure: Departure,
) {
  require every question: Question {
    if question.is_open(forecast, dealt) {
      question.answer(added) == question.answer_from(forecast, made, stacks)
    }
  }

  require forecast.fits(departure),
    every earlier in dealt { earlier == departure or earlier.precedes(departure) }
  require are_in_place(stacks, forecast), stacks[departure.from].is_empty()
  require every each: Candidate { departure.before.has(each) or stacks[each].is_empty() }
  claim made.count(code => code == 16 * departure.from + departure.from)
      == added.count(ballot => departure.sends(ballot, none)) by {
    move_is_known(added, forecast, made, stacks, departure, none)
  }

  claim every to in departure.after {
    made.count(code => code == 16 * departure.from + to)
      == added.count(ballot => departure.sends(ballot, to))
  } by {
    move_is_known(added, forecast, made, stacks, departure, to)
  }
}
