// The ballots, sorted into a pile for each candidate as in a count by hand. Only the pile of a
// candidate who leaves is touched, so a name stays on the other ballots until they next move. A
// ballot whose moves are forecast makes them as it's added, and is never put on a pile.
part proofs/piles

import ./ballots { Ballot, Moves, Sieve, handful_size }
import ./candidates { Candidate, max_candidates }
import ./departures { Departure }
import ./forecasts { Forecast }
import ./papers { Invalid, Paper, Papers }

// A pile for each candidate, of the ballots that start with their name.
pub type Stacks = [List<Ballot>; max_candidates]

// Whether each pile has just those of the ballots that start with its candidate's name.
pub spec fn are_stacked(stacks: Stacks, all: [Ballot]) -> Bool {
  every each: Candidate { stacks[each] == starting_with(each, all) }
}

pub spec fn starting_with(name: Candidate, all: [Ballot]) -> [Ballot] {
  all.filter(ballot => ballot.place(0) == name)
}

// One core's share of the ballots. `moves` has all that they've made, early or not. `aside` is
// scratch space. For proofs, `added` has the valid ballots as they were read, and `dealt` has the
// departures so far.
pub type Piles {
  pub readonly forecast: Forecast,
  pub readonly by_candidate: Stacks = [List<Ballot>(); max_candidates],
  pub readonly moves: Moves = Moves.new(),
  pub readonly invalid: Invalid = Invalid {},
  pub readonly cast: Size = 0,
  aside: List<Ballot> = [],
  pub readonly added: ProofOnly<List<Ballot>> = proof_only([]),
  pub readonly dealt: ProofOnly<List<Departure>> = proof_only([]),
}
  claim @cast == @added.size + @invalid.total()
  claim are_in_place(@by_candidate, @forecast)
  claim if @forecast == Forecast.unknown() and @dealt.is_empty() {
    are_stacked(@by_candidate, @added)
  }
  // The moves and the piles say all that the count may still ask about the ballots that were read.
  claim every question: Question {
    if question.is_open(@forecast, @dealt) {
      question.answer(@added) == question.answer_from(@forecast, @moves.made, @by_candidate)
    }
  }

pub fn Piles.new(forecast: Forecast = Forecast.unknown()) -> Piles {
  claim result.is_as_read(forecast) and result.added.is_empty() and result.invalid == Invalid {}

  Piles { forecast }
}

// It may use `papers` as scratch space.
pub fn Piles.add(edit self, edit papers: Papers) {
  proved require @dealt.is_empty()
  claim @cast == old @cast + (old papers).valid.size + (old papers).invalid.total()
  claim @added == old @added + (old papers).valid
  claim @invalid == (old @invalid).plus((old papers).invalid)

  @invalid = @invalid.plus(papers.invalid)
  @cast += papers.valid.size + papers.invalid.total()
  @added = proof_only(@added + papers.valid)
  if @forecast == Forecast.unknown() {
    stack(edit @by_candidate, papers.valid, proof_only(@forecast))
  } else {
    move_early(edit papers.valid, @forecast, edit @by_candidate, edit @moves, edit @aside)
  }
}

// Moves each ballot on until it's exhausted, or reaches a finalist or a candidate who's in doubt.
fn move_early(
  edit all: [Ballot],
  forecast: Forecast,
  edit stacks: Stacks,
  edit moves: Moves,
  edit aside: List<Ballot>,
) {
  proved require are_in_place(stacks, forecast)
  claim are_in_place(stacks, forecast)
  claim every question: Question {
    if question.is_open(forecast, []) {
      question.answer_from(forecast, moves.made, stacks)
        == question.answer_from(forecast, (old moves).made, old stacks) + question.answer(old all)
    }
  }

  sieve = forecast.early_sieve()
  in_doubt = forecast.in_doubt()
  for number in 0..all.size.ceil_div(handful_size) {
    spec done = min(number * handful_size, all.size)

    invariant all[done..] == (old all)[done..]
    invariant every question: Question {
      if question.is_open(forecast, []) {
        question.answer_from(forecast, moves.made, stacks)
          == question.answer_from(forecast, (old moves).made, old stacks)
            + question.answer((old all)[..done])
      }
    }

    edit handful = all.chunk_up_to(number, handful_size)
    move_handful(
      edit handful,
      sieve,
      in_doubt,
      edit stacks,
      edit moves,
      edit aside,
      proof_only(forecast),
    )
  }
}

inline fn move_handful(
  edit handful: [Ballot],
  sieve: Sieve,
  in_doubt: [Candidate],
  edit stacks: Stacks,
  edit moves: Moves,
  edit aside: List<Ballot>,
  forecast: ProofOnly<Forecast>,
) {
  proved require are_in_place(stacks, forecast), forecast.is_early_sieve(sieve)
  proved require every each: Candidate {
    in_doubt.has(each) == (forecast.fates[each] is :in_doubt(_))
  }

  claim are_in_place(stacks, forecast)
  claim every question: Question {
    if question.is_open(forecast, []) {
      question.answer_from(forecast, moves.made, stacks)
        == question.answer_from(forecast, (old moves).made, old stacks)
          + question.answer(old handful)
    }
  }

  var moving = handful.size
  spec var passes = 0
  while moving > 0 {
    // Each move is to a later stage.
    decreases ballots.last_stage - passes
    invariant moving <= handful.size and (moving == 0 or passes < ballots.last_stage)
    invariant every ballot in handful[..moving] { sieve.stages[ballot.place(0)] >= passes }
    invariant every question: Question {
      if question.is_open(forecast, []) {
        question.answer_from(forecast, moves.made, stacks) + question.answer(handful[..moving])
          == question.answer_from(forecast, (old moves).made, old stacks)
            + question.answer(old handful)
      }
    }

    if not in_doubt.is_empty() {
      aside.grow_to(moving, 0)
      spec all = handful[..moving]
      others = ballots.set_aside(edit handful[..moving], in_doubt, edit aside)
      proof setting_aside_keeps_answers(all, in_doubt, handful[..others], aside[..moving - others])
      stack(edit stacks, aside[..moving - others], forecast)
      moving = others
    }

    proof early_moves_keep_answers(forecast, sieve, handful[..moving], moves.made)
    proof moves_are_to_later_stages(sieve, handful[..moving], passes)
    moving = ballots.squeeze(edit handful[..moving], sieve, edit moves)
    spec passes += 1
  }
}

// How many ballots had this first choice when they were read.
pub fn Piles.votes(self, candidate: Candidate) -> Size {
  proved require @dealt.is_empty()
  claim result == @added.count(ballot => ballot.place(0) == candidate)

  proof first_choices_are_known(self, candidate)

  // A finalist's own ballots have no later stage to go to, and the ones that arrive stop there.
  if @forecast.fates[candidate] is :finalist { return @moves.between(candidate, candidate) }

  var votes = @by_candidate[candidate].size
  for other in 0..max_candidates {
    invariant votes == @by_candidate[candidate].size + net_moves(@moves.made, candidate, other)

    proof net_moves_grow(@moves.made, candidate, other)
    votes += @moves.between(candidate, other)
    if other != candidate { votes -= @moves.between(other, candidate) }
  }

  votes
}

// Squeezes each ballot in the pile of a candidate who leaves, and puts it on the pile of its
// highest choice among those who stay.
pub fn Piles.deal(edit self, departure: Departure) {
  require @can_count_moves(departure.from)
  claim @dealt == old @dealt + [departure]
  claim every each: Candidate {
    if (old self).keeps_none_for(each) or each == departure.from {
      departure.after.has(each) or @keeps_none_for(each)
    }
  }

  // No ballot is lost, and each goes where it should, whether it moves now or moved early.
  claim if (old self).is_ready_for(departure) { @has_moved(departure) }

  sieve = @forecast.sieve_keeping(departure.after)
  var pile = @by_candidate[departure.from].take()
  deal_pile(
    edit pile,
    sieve,
    edit @by_candidate,
    edit @moves,
    proof_only(@forecast),
    proof_only(departure),
  )
  @dealt = proof_only(@dealt + [departure])
  proof {
    if (old self).is_ready_for(departure) {
      moves_are_known(@added, @forecast, @dealt, @moves.made, @by_candidate, departure)
    }
  }
}

// Deals ballots that start with `from` onto piles of their own, and drops those that are exhausted.
pub fn deal_apart(take pile: List<Ballot>, from: Candidate, staying: [Candidate]) -> Stacks {
  require not staying.has(from)
  proved require every ballot in pile { ballot.place(0) == from }
  claim are_stacked(result, Sieve.keeping(staying).moving_on(old pile))

  var stacks: Stacks = [List<Ballot>(); max_candidates], moves = Moves.new()
  deal_pile(
    edit pile,
    Sieve.keeping(staying),
    edit stacks,
    edit moves,
    proof_only(Forecast.unknown()),
    proof_only(Departure.withdrawing(from, staying)),
  )
  stacks
}

fn deal_pile(
  edit pile: [Ballot],
  sieve: Sieve,
  edit stacks: Stacks,
  edit moves: Moves,
  forecast: ProofOnly<Forecast>,
  departure: ProofOnly<Departure>,
) {
  require moves.total + pile.size <= Size.largest()
  proved require are_in_place(stacks, forecast), forecast.is_sieve_keeping(sieve, departure.after)
  proved require every ballot in pile { ballot.place(0) == departure.from }
  claim are_in_place(stacks, forecast)
  claim every each: Candidate {
    departure.after.has(each) or stacks[each] == (old stacks)[each]
  }

  claim every each: Candidate {
    stacks[each] == (old stacks)[each] + starting_with(each, sieve.moving_on(old pile))
  }

  claim every question: Question {
    if question.is_open(forecast, [departure]) {
      question.answer_from(forecast, moves.made, stacks)
        == question.answer_from(forecast, (old moves).made, old stacks) + question.answer(old pile)
    }
  }

  for number in 0..pile.size.ceil_div(handful_size) {
    spec done = min(number * handful_size, pile.size)

    invariant moves.total == (old moves).total + min(number * handful_size, pile.size)
    invariant are_in_place(stacks, forecast)
    invariant pile[done..] == (old pile)[done..]
    invariant every each: Candidate {
      departure.after.has(each) or stacks[each] == (old stacks)[each]
    }

    invariant every each: Candidate {
      stacks[each] == (old stacks)[each] + starting_with(each, sieve.moving_on((old pile)[..done]))
    }

    invariant every question: Question {
      if question.is_open(forecast, [departure]) {
        question.answer_from(forecast, moves.made, stacks)
          == question.answer_from(forecast, (old moves).made, old stacks)
            + question.answer((old pile)[..done])
      }
    }

    edit handful = pile.chunk_up_to(number, handful_size)
    proof dealing_keeps_answers(forecast, departure, sieve, handful, moves.made)
    left = ballots.squeeze(edit handful, sieve, edit moves)
    stack(edit stacks, handful[..left], forecast)
  }
}

pub fn Piles.into_stacks(take self) -> Stacks { take @by_candidate }

pub fn Piles.can_count_moves(self, from: Candidate) -> Bool {
  @moves.total + @by_candidate[from].size <= Size.largest()
}

// Whether the ballots were read with this forecast, and none has been dealt since.
pub spec fn Piles.is_as_read(self, forecast: Forecast) -> Bool {
  @forecast == forecast and @dealt.is_empty()
}

pub spec fn Piles.number_of(self, paper: Paper) -> Int { paper.number_among(@added, @invalid) }

pub fn Piles.keeps_none_for(self, candidate: Candidate) -> Bool {
  @by_candidate[candidate].is_empty()
}

pub spec fn Piles.is_ready_for(self, departure: Departure) -> Bool {
  @forecast.fits(departure)
    and (every earlier in @dealt { earlier.precedes(departure) })
    and every each: Candidate { departure.before.has(each) or @keeps_none_for(each) }
}

// Whether the moves from this candidate are those that a count by hand would make.
pub spec fn Piles.has_moved(self, departure: Departure) -> Bool {
  from = departure.from
  @moves.between(from, from) == @added.count(ballot => departure.sends(ballot, none))
    and every to in departure.after {
      @moves.between(from, to) == @added.count(ballot => departure.sends(ballot, to))
    }
}

fn stack(edit stacks: Stacks, handful: [Ballot], forecast: ProofOnly<Forecast>) {
  proved require are_in_place(stacks, forecast)
  proved require every ballot in handful { forecast.fates[ballot.place(0)] is not :finalist }
  claim are_in_place(stacks, forecast)
  claim every each: Candidate {
    stacks[each] == (old stacks)[each] or any ballot in handful { ballot.place(0) == each }
  }

  claim every each: Candidate {
    stacks[each] == (old stacks)[each] + starting_with(each, handful)
  }

  claim every question: Question {
    question.answer_in(stacks) == question.answer_in(old stacks) + question.answer(handful)
  }

  for ballot in handful { stacks[ballot.first_choice()].push(ballot) }
}
