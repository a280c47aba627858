// The ballots and totals of a board election. Ballots that have made the same moves are worth the
// same, so they lie in a bundle that has one value, and each still takes just its own word.
import ./ballots { Ballot }
import ./candidates { Candidate, everyone, max_candidates }
import ./handovers { Handover, Worth, one_vote }
import ./piles { Piles, Stacks, Votes }

// How many ballots a handover moved, and where its votes went. `lost` is what rounding took.
pub data Transfer {
  handover: Handover,
  ballots: Size = 0,
  to: Votes = [0; max_candidates],
  exhausted: Worth = 0,
  lost: Worth = 0,
}

pub fn Transfer.recipients(self) -> List<Candidate> {
  everyone(max_candidates).filter(each => @to[each] > 0)
}

type Bundle { holder: Candidate, value: Worth, ballots: List<Ballot> }

// `exhausted` includes what rounding has lost.
pub type Bundles { pub readonly votes: Votes, pub readonly exhausted: Worth, all: List<Bundle> }

// Each ballot starts with its first choice, and is worth one vote.
pub fn Bundles.of(take parts: List<Piles>) -> Bundles {
  var all = List<Bundle>(), votes: Votes = [0; max_candidates]
  for each in take parts {
    _ = tie_up(each.into_stacks(), one_vote, edit all, edit votes)
  }

  Bundles { votes, exhausted: 0, all }
}

// Moves each of a candidate's ballots to its highest hopeful, and leaves them with `kept`.
pub fn Bundles.transfer(
  edit self,
  from: Candidate,
  kept: Worth,
  hopefuls: [Candidate],
) -> Transfer {
  require kept <= @votes[from], not hopefuls.has(from)

  handover = Handover { from, hopefuls, total: @votes[from], kept }
  var transfer = deal_all(edit @all, handover)
  transfer.lost = handover.votes() - transfer.to.sum() - transfer.exhausted

  for candidate in 0..max_candidates { @votes[candidate] += transfer.to[candidate] }
  @votes[from] = kept
  @exhausted += transfer.exhausted + transfer.lost
  transfer
}

fn deal_all(edit all: List<Bundle>, handover: Handover) -> Transfer {
  var transfer = Transfer { handover }
  before = all.take()
  for bundle in take before {
    if bundle.holder == handover.from {
      deal(bundle, edit all, edit transfer)
    } else {
      all.push(bundle)
    }
  }

  transfer
}

fn deal(take bundle: Bundle, edit all: List<Bundle>, edit transfer: Transfer) {
  (size, value) = (bundle.ballots.size, transfer.handover.new_value(bundle.value))
  stacks = piles.deal_apart(take bundle.ballots, bundle.holder, transfer.handover.hopefuls)
  arrived = tie_up(stacks, value, edit all, edit transfer.to)
  transfer.ballots += size
  transfer.exhausted += (size - arrived) * value
}

// Makes a bundle of each pile, and adds its worth to `votes`. Returns the number of ballots.
fn tie_up(take stacks: Stacks, value: Worth, edit all: List<Bundle>, edit votes: Votes) -> Size {
  var number = 0
  for holder in 0..max_candidates {
    pile = stacks[holder].take()
    number += pile.size
    votes[holder] += pile.size * value
    if not pile.is_empty() { all.push(Bundle { holder, value, ballots: pile }) }
  }

  number
}
