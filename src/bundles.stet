// The ballots and totals of a board election. Ballots that have made the same moves are worth the
// same, so they lie in a bundle that has one value, and each still takes just its own word.
part proofs/bundles

import ./ballots { Ballot, Sieve }
import ./candidates { Candidate, everyone, max_candidates }
import ./forecasts { Forecast }
import ./handovers {
  Handover, Holding, Worth, Worths, holding_of, is_tally, kept_by, number_with, one_vote,
  worth_with,
}
import ./ledgers { added_to }
import ./piles { Piles, Stacks, are_stacked, starting_with }

// How many ballots a handover moved, and where its votes went. `lost` is what rounding took.
pub data Transfer {
  handover: Handover,
  ballots: Size = 0,
  to: Worths = [0; max_candidates],
  exhausted: Worth = 0,
  lost: Worth = 0,
}

pub fn Transfer.recipients(self) -> List<Candidate> {
  everyone(max_candidates).filter(each => @to[each] > 0)
}

// Whether it says just what following each ballot on its own would, after these earlier handovers.
pub spec fn Transfer.moves(self, ballots: [Ballot], made: [Handover]) -> Bool {
  @ballots == number_with(@handover.from, ballots, made)
    and @handover.total == worth_with(@handover.from, ballots, made)
    and @exhausted == @handover.worth_sent(none, ballots, made)
    and every each: Candidate { @to[each] == @handover.worth_sent(each, ballots, made) }
}

// Only a surplus is rounded, and no ballot loses more than a hundred-thousandth to that.
pub spec fn Transfer.adds_up(self) -> Bool {
  @handover.kept + @to.sum() + @exhausted + @lost == @handover.total
    and @lost <= if @handover.kept == 0 { 0 } else { @ballots }
}

// Whether these are the votes before and after it. Only a hopeful gains any.
pub spec fn Transfer.turns(self, before: Worths, after: Worths) -> Bool {
  @handover.total == before[@handover.from] and every each: Candidate {
    (@handover.hopefuls.has(each) or @to[each] == 0)
      and after[each]
        == if each == @handover.from { @handover.kept } else { before[each] + @to[each] }
  }
}

type Bundle { holder: Candidate, value: Worth, ballots: List<Ballot> }

// `exhausted` includes what rounding has lost. For proofs, `ballots` has them as they were read,
// `made` has the handovers so far, and `hopefuls` has those whom a ballot may still move to.
pub type Bundles {
  pub readonly votes: Worths,
  pub readonly exhausted: Worth = 0,
  all: List<Bundle>,
  pub readonly ballots: ProofOnly<List<Ballot>>,
  pub readonly made: ProofOnly<List<Handover>> = proof_only([]),
  pub readonly hopefuls: ProofOnly<List<Candidate>>,
}
  claim @votes.sum() + @exhausted == @ballots.size * one_vote
  claim is_tally(@votes, @ballots, @made)
  claim are_in_place(@all)
  claim stand_for(@all, @ballots, @made, @hopefuls)

// Each ballot starts with its first choice, and is worth one vote.
pub fn Bundles.of(take parts: List<Piles>) -> Bundles {
  spec read = added_to(old parts)
  proved require every each in parts { each.is_as_read(Forecast.unknown()) }
  claim result.ballots == read and result.made.is_empty() and result.exhausted == 0
  claim every each: Candidate { result.hopefuls.has(each) }
  claim every each: Candidate {
    result.votes[each] == starting_with(each, read).size * one_vote
  }

  var all = List<Bundle>(), votes: Worths = [0; max_candidates]
  for at, each in take parts {
    invariant are_in_place(all) and votes.sum() == added_to((old parts)[..at]).size * one_vote

    spec added = each.added
    _ = tie_up(each.into_stacks(), one_vote, edit all, edit votes, proof_only(added))
  }

  proof first_choices_are_a_tally(votes, read)
  proof first_choices_stand_for(all, read, everyone(max_candidates))
  Bundles { votes, all, ballots: proof_only(read), hopefuls: proof_only(everyone(max_candidates)) }
}

// Moves each of a candidate's ballots to its highest hopeful, and leaves them with `kept`.
pub fn Bundles.transfer(
  edit self,
  from: Candidate,
  kept: Worth,
  hopefuls: [Candidate],
) -> Transfer {
  require kept <= @votes[from], not hopefuls.has(from)
  proved require kept_by(from, @made) == 0, every each in hopefuls { @hopefuls.has(each) }
  claim result.handover.from == from
    and result.handover.kept == kept
    and result.handover.hopefuls == hopefuls
  claim @ballots == old @ballots
    and @made == old @made + [result.handover]
    and @hopefuls == hopefuls
  claim result.moves(@ballots, old @made)
  claim result.adds_up()
  claim result.turns(old @votes, @votes)
  claim @exhausted == old @exhausted + result.exhausted + result.lost

  handover = Handover { from, hopefuls, total: @votes[from], kept }
  var transfer = deal_all(edit @all, handover)
  proof dealing_follows_each_ballot(old @all, @all, transfer, @ballots, @made, @hopefuls)
  proof rounding_loses_little(handover, @ballots, @made)
  transfer.lost = handover.votes() - transfer.to.sum() - transfer.exhausted

  for candidate in 0..max_candidates { @votes[candidate] += transfer.to[candidate] }
  @votes[from] = kept
  @exhausted += transfer.exhausted + transfer.lost
  proof only_hopefuls_gain(transfer, @ballots, @made)
  proof transfer_keeps_tally(old @votes, @votes, transfer, @ballots, @made)
  @made = proof_only(@made + [handover])
  @hopefuls = proof_only(hopefuls)
  transfer
}

fn deal_all(edit all: List<Bundle>, handover: Handover) -> Transfer {
  proved require are_in_place(all)
  claim are_in_place(all) and result.handover == handover
  claim result.accounts_for(old all) and are_dealt(old all, all, handover)

  var transfer = Transfer { handover }
  before = all.take()
  for at, bundle in take before {
    invariant transfer.accounts_for((old all)[..at])
    invariant are_dealt((old all)[..at], all, handover)

    if bundle.holder == handover.from {
      deal(bundle, edit all, edit transfer)
    } else {
      proof others_stay(bundle, handover)
      all.push(bundle)
    }
  }

  transfer
}

fn deal(take bundle: Bundle, edit all: List<Bundle>, edit transfer: Transfer) {
  spec handover = (old transfer).handover
  proved require are_in_place(all), bundle.is_in_place(), bundle.holder == transfer.handover.from
  claim are_in_place(all) and transfer.handover == handover
  claim transfer.adds(old transfer, old bundle)
  claim every question: Question {
    if question.is_open(handover.hopefuls) {
      question.answer_in(all)
        == question.answer_in(old all) + Question.after(handover, question).answer_of(old bundle)
    }
  }

  spec sieve = Sieve.keeping(handover.hopefuls)
  spec moving = sieve.moving_on(bundle.ballots)
  proof squeezing_keeps_answers(bundle, handover, sieve)
  proof squeezing_sends(bundle, handover, sieve)
  (size, value) = (bundle.ballots.size, transfer.handover.new_value(bundle.value))
  stacks = piles.deal_apart(take bundle.ballots, bundle.holder, transfer.handover.hopefuls)
  arrived = tie_up(stacks, value, edit all, edit transfer.to, proof_only(moving))
  transfer.ballots += size
  transfer.exhausted += (size - arrived) * value
}

// Makes a bundle of each pile, and adds its worth to `votes`. Returns the number of ballots.
fn tie_up(
  take stacks: Stacks,
  value: Worth,
  edit all: List<Bundle>,
  edit votes: Worths,
  stacked: ProofOnly<List<Ballot>>,
) -> Size {
  proved require are_in_place(all), are_stacked(stacks, stacked)
  claim are_in_place(all) and result == stacked.size
  claim votes.sum() == (old votes).sum() + result * value
  claim every each: Candidate {
    votes[each] == (old votes)[each] + starting_with(each, stacked).size * value
  }

  claim every question: Question {
    question.answer_in(all) == question.answer_in(old all) + question.answer_at(stacked, value)
  }

  var number = 0
  for holder in 0..max_candidates {
    invariant are_in_place(all) and number == starting_before(holder, stacked).size

    invariant every question: Question {
      question.answer_in(all)
        == question.answer_in(old all) + question.answer_at(starting_before(holder, stacked), value)
    }

    bundle = Bundle { holder, value, ballots: stacks[holder].take() }
    proof one_more_pile(bundle, stacked)
    number += bundle.ballots.size
    votes[holder] += bundle.ballots.size * value
    if not bundle.ballots.is_empty() { all.push(bundle) }
  }

  number
}
