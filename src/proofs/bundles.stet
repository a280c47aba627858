// Why the bundles give the totals that following each ballot on its own would.
//
// A question is a total that the count may need, now or after more handovers, and each ballot adds
// something to its answer. Squeezing only removes names that will never be hopefuls again, so the
// bundles always give the same answers as the ballots that were read.
part of bundles

spec type Question =
  | number(Candidate)
  | moved(Handover)
  | sent(Handover, to: Candidate?)
  | after(Handover, Question)

spec fn Question.answer(self, ballot: Ballot, holding: Holding) -> Int {
  claim if holding.holder is none { result == 0 }

  match self {
    :number(holder) => Int(holding.holder == holder)
    :moved(handover) => if holding.holder == handover.from {
      handover.share_of(holding.value)
    } else {
      0
    }
    :sent(handover, to) => handover.sends(ballot, holding, to)
    :after(handover, next) => next.answer(ballot, holding.after(ballot, handover))
  }
}

// Whether it only asks about moves to these candidates.
spec fn Question.is_open(self, hopefuls: [Candidate]) -> Bool {
  match self {
    :number(_) | :moved(_) => true
    :sent(handover, _) => are_among(handover.hopefuls, hopefuls)
    :after(handover, next) =>
      are_among(handover.hopefuls, hopefuls) and next.is_open(handover.hopefuls)
  }
}

spec fn are_among(few: [Candidate], many: [Candidate]) -> Bool {
  every each in few { many.has(each) }
}

spec fn Question.answer_of(self, bundle: Bundle) -> Int {
  bundle.ballots.sum(ballot => @answer(ballot, Holding {
    holder: bundle.holder,
    value: bundle.value,
  }))
}

spec fn Question.answer_in(self, all: [Bundle]) -> Int { all.sum(bundle => @answer_of(bundle)) }

// For ballots that are each with the name that they start with.
spec fn Question.answer_at(self, group: [Ballot], value: Int) -> Int {
  group.sum(ballot => @answer(ballot, Holding { holder: ballot.place(0), value }))
}

spec fn Question.answer_for(self, read: [Ballot], made: [Handover]) -> Int {
  read.sum(ballot => @answer(ballot, holding_of(ballot, made)))
}

spec fn stand_for(all: [Bundle], read: [Ballot], made: [Handover], hopefuls: [Candidate]) -> Bool {
  opaque

  every question: Question {
    if question.is_open(hopefuls) { question.answer_in(all) == question.answer_for(read, made) }
  }
}

spec fn Bundle.is_in_place(self) -> Bool {
  every ballot in @ballots { ballot.place(0) == @holder }
}

spec fn are_in_place(all: [Bundle]) -> Bool {
  every bundle in all { bundle.is_in_place() }
}

spec fn are_dealt(before: [Bundle], after: [Bundle], handover: Handover) -> Bool {
  every question: Question {
    if question.is_open(handover.hopefuls) {
      question.answer_in(after) == Question.after(handover, question).answer_in(before)
    }
  }
}

spec fn Transfer.accounts_for(self, all: [Bundle]) -> Bool {
  @ballots == Question.number(@handover.from).answer_in(all)
    and @to.sum() + @exhausted == Question.moved(@handover).answer_in(all)
    and @exhausted == Question.sent(@handover, none).answer_in(all)
    and every each: Candidate { @to[each] == Question.sent(@handover, each).answer_in(all) }
}

spec fn Transfer.adds(self, before: Transfer, bundle: Bundle) -> Bool {
  @ballots == before.ballots + Question.number(@handover.from).answer_of(bundle)
    and @to.sum() + @exhausted
      == before.to.sum() + before.exhausted + Question.moved(@handover).answer_of(bundle)
    and @exhausted == before.exhausted + Question.sent(@handover, none).answer_of(bundle)
    and every each: Candidate {
      @to[each] == before.to[each] + Question.sent(@handover, each).answer_of(bundle)
    }
}

spec fn starting_before(end: Int, group: [Ballot]) -> [Ballot] {
  group.filter(ballot => ballot.place(0) < end)
}

proof fn one_more_pile(bundle: Bundle, stacked: [Ballot]) {
  (before, after) =
    (starting_before(bundle.holder, stacked), starting_before(bundle.holder + 1, stacked))

  require bundle.ballots == starting_with(bundle.holder, stacked)

  claim after.size == before.size + bundle.ballots.size and bundle.is_in_place()
  claim every question: Question {
    question.answer_at(after, bundle.value)
      == question.answer_at(before, bundle.value) + question.answer_of(bundle)
  } by {
    answers_add_by_pile(question, stacked, bundle.holder, bundle.value)
    prove question.answer_of(bundle) == question.answer_at(bundle.ballots, bundle.value)
  }
}

proof fn answers_add_by_pile(question: Question, group: [Ballot], holder: Candidate, value: Int) {
  claim question.answer_at(starting_before(holder + 1, group), value)
    == question.answer_at(starting_before(holder, group), value)
      + question.answer_at(starting_with(holder, group), value)
}

proof fn first_choices_are_a_tally(votes: Worths, read: [Ballot]) {
  require every each: Candidate { votes[each] == starting_with(each, read).size * one_vote }
  claim is_tally(votes, read, [])

  prove every each: Candidate {
    worth_with(each, read, []) == starting_with(each, read).size * one_vote
  }
}

proof fn first_choices_stand_for(all: [Bundle], read: [Ballot], hopefuls: [Candidate]) {
  require every question: Question {
    question.answer_in(all) == question.answer_at(read, one_vote)
  }

  claim stand_for(all, read, [], hopefuls)
}

proof fn others_stay(bundle: Bundle, handover: Handover) {
  require bundle.holder != handover.from
  claim Question.number(handover.from).answer_of(bundle) == 0
  claim Question.moved(handover).answer_of(bundle) == 0
  claim every to: Candidate? { Question.sent(handover, to).answer_of(bundle) == 0 }
  claim every question: Question {
    Question.after(handover, question).answer_of(bundle) == question.answer_of(bundle)
  }
}

spec fn is_sieve_for(sieve: Sieve, handover: Handover) -> Bool {
  every each in 0..max_candidates { sieve.stages[each] == Int(handover.hopefuls.has(each)) }
}

proof fn squeezed_answers_alike(
  question: Question,
  sieve: Sieve,
  ballot: Ballot,
  holding: Holding,
  hopefuls: [Candidate],
) {
  require question.is_open(hopefuls), every name in hopefuls { sieve.stays(ballot, name) }
  claim question.answer(sieve.squeezed(ballot), holding) == question.answer(ballot, holding)

  match question {
    :number(_) | :moved(_) => {}
    :sent(handover, _) => ballots.squeezing_keeps_order(sieve, ballot, handover.hopefuls)
    :after(handover, next) => {
      // Both go to the same hopeful, so they face the next question with the same holding.
      ballots.squeezing_keeps_order(sieve, ballot, handover.hopefuls)
      squeezed_answers_alike(
        next,
        sieve,
        ballot,
        holding.after(ballot, handover),
        handover.hopefuls,
      )
    }
  }
}

proof fn squeezing_reaches_hopeful(sieve: Sieve, ballot: Ballot, handover: Handover) {
  require is_sieve_for(sieve, handover), ballot.place(0) == handover.from
  claim sieve.goes_on(ballot) == (ballot.favorite(handover.hopefuls) is not none)
  claim if sieve.goes_on(ballot) {
    ballot.favorite(handover.hopefuls) == sieve.squeezed(ballot).place(0)
  }

  ballots.squeezing_reaches_favorite(sieve, ballot, handover.hopefuls)
}

proof fn squeezing_keeps_answer(
  question: Question,
  group: [Ballot],
  value: Int,
  handover: Handover,
  sieve: Sieve,
) {
  require is_sieve_for(sieve, handover), question.is_open(handover.hopefuls)
  require every ballot in group { ballot.place(0) == handover.from }
  claim question.answer_at(sieve.moving_on(group), handover.share_of(value))
    == Question.after(handover, question).answer_at(group, value)

  if group.last() is some(last) {
    rest = group[..group.size - 1]
    holding = Holding { holder: handover.from, value }.after(last, handover)
    squeezing_keeps_answer(question, rest, value, handover, sieve)
    squeezing_reaches_hopeful(sieve, last, handover)
    squeezed_answers_alike(question, sieve, last, holding, handover.hopefuls)
  }
}

proof fn squeezing_keeps_answers(bundle: Bundle, handover: Handover, sieve: Sieve) {
  require is_sieve_for(sieve, handover), bundle.is_in_place(), bundle.holder == handover.from
  claim every question: Question {
    if question.is_open(handover.hopefuls) {
      question.answer_at(sieve.moving_on(bundle.ballots), handover.share_of(bundle.value))
        == Question.after(handover, question).answer_of(bundle)
    }
  } by {
    squeezing_keeps_answer(question, bundle.ballots, bundle.value, handover, sieve)
    prove Question.after(handover, question).answer_of(bundle)
      == Question.after(handover, question).answer_at(bundle.ballots, bundle.value)
  }
}

proof fn squeezing_sorts(group: [Ballot], handover: Handover, sieve: Sieve, to: Candidate?) {
  require is_sieve_for(sieve, handover), every ballot in group { ballot.place(0) == handover.from }
  claim group.count(ballot => ballot.favorite(handover.hopefuls) == to) == match to {
    some(name) => starting_with(name, sieve.moving_on(group)).size
    none => group.size - sieve.moving_on(group).size
  }

  if group.last() is some(last) {
    rest = group[..group.size - 1]
    squeezing_sorts(rest, handover, sieve, to)
    squeezing_reaches_hopeful(sieve, last, handover)
    prove sieve.moving_on(group) == sieve.moving_on(rest) + sieve.moving_on([last])
  }
}

proof fn all_send_the_same(bundle: Bundle, handover: Handover, to: Candidate?) {
  require bundle.holder == handover.from
  claim Question.sent(handover, to).answer_of(bundle)
    == bundle.ballots.count(ballot => ballot.favorite(handover.hopefuls) == to)
      * handover.share_of(bundle.value)

  equal_values_add_up(
    bundle.ballots,
    ballot => ballot.favorite(handover.hopefuls) == to,
    handover.share_of(bundle.value),
  )
}

proof fn equal_values_add_up(group: [Ballot], counts: fn(Ballot) -> Bool, value: Int) {
  claim group.sum(ballot => if counts(ballot) { value } else { 0 }) == group.count(counts) * value
}

proof fn squeezing_sends(bundle: Bundle, handover: Handover, sieve: Sieve) {
  (size, value, moving) =
    (bundle.ballots.size, handover.share_of(bundle.value), sieve.moving_on(bundle.ballots))

  require is_sieve_for(sieve, handover), bundle.is_in_place(), bundle.holder == handover.from

  claim Question.number(handover.from).answer_of(bundle) == size
  claim Question.moved(handover).answer_of(bundle) == size * value
  claim Question.sent(handover, none).answer_of(bundle) == (size - moving.size) * value by {
    all_send_the_same(bundle, handover, none)
  }

  claim every each: Candidate {
    Question.sent(handover, each).answer_of(bundle) == starting_with(each, moving).size * value
  } by {
    squeezing_sorts(bundle.ballots, handover, sieve, each)
  }
}

proof fn asking_later(question: Question, read: [Ballot], made: [Handover], next: Handover) {
  claim question.answer_for(read, made + [next])
    == Question.after(next, question).answer_for(read, made)
}

proof fn dealing_follows_each_ballot(
  before: [Bundle],
  after: [Bundle],
  transfer: Transfer,
  read: [Ballot],
  made: [Handover],
  hopefuls: [Candidate],
) {
  handover = transfer.handover

  require stand_for(before, read, made, hopefuls), are_among(handover.hopefuls, hopefuls)
  require transfer.accounts_for(before), are_dealt(before, after, handover)
  require handover.total == worth_with(handover.from, read, made)

  claim stand_for(after, read, made + [handover], handover.hopefuls)
  claim transfer.moves(read, made)
  claim transfer.to.sum() + transfer.exhausted == Question.moved(handover).answer_for(read, made)

  unfold stand_for(before, read, made, hopefuls)
  prove every question: Question {
    if question.is_open(handover.hopefuls) {
      question.answer_in(after) == question.answer_for(read, made + [handover])
    }
  } by {
    asking_later(question, read, made, handover)
  }
}

proof fn shares_are_rounded_down(handover: Handover, read: [Ballot], made: [Handover]) {
  moved = Question.moved(handover).answer_for(read, made)
  exact = worth_with(handover.from, read, made) * (handover.total - handover.kept)

  require handover.kept > 0

  claim moved * handover.total
    <= exact
    <= (moved + number_with(handover.from, read, made)) * handover.total

  if read.last() is some(last) {
    shares_are_rounded_down(handover, read[..read.size - 1], made)
    value = holding_of(last, made).value
    prove handover.share_of(value) * handover.total
      <= value * (handover.total - handover.kept)
      <= (handover.share_of(value) + 1) * handover.total
  }
}

proof fn rounding_loses_little(handover: Handover, read: [Ballot], made: [Handover]) {
  lost = handover.total - handover.kept - Question.moved(handover).answer_for(read, made)

  require handover.total == worth_with(handover.from, read, made)

  claim 0 <= lost <= if handover.kept == 0 { 0 } else { number_with(handover.from, read, made) }

  if handover.kept > 0 { shares_are_rounded_down(handover, read, made) }
}

proof fn only_hopefuls_gain(transfer: Transfer, read: [Ballot], made: [Handover]) {
  require transfer.moves(read, made)
  claim every each: Candidate {
    transfer.handover.hopefuls.has(each) or transfer.to[each] == 0
  }
}

proof fn transfer_keeps_tally(
  before: Worths,
  after: Worths,
  transfer: Transfer,
  read: [Ballot],
  made: [Handover],
) {
  now = made + [transfer.handover]

  require is_tally(before, read, made), transfer.moves(read, made), transfer.turns(before, after)

  claim is_tally(after, read, now)

  prove every each: Candidate {
    after[each] == worth_with(each, read, now) + kept_by(each, now)
  }
}
