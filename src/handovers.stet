// What a ballot is worth in a board election, and how that changes when it moves.
import ./ballots { Ballot }
import ./candidates { Candidate, max_candidates }

// A number of votes, in hundred-thousandths, so that all sums are exact.
pub type Worth = Size

// One for each candidate.
pub type Worths = [Worth; max_candidates]

pub const one_vote = 100_000

// Votes with all of their places. Its units are a Worth's.
pub type DecimalVotes = Decimal(5)

// A candidate who holds `total` passes on all of their ballots, each to its highest choice among
// `hopefuls`. They keep the quota if they're elected, and nothing if they leave.
pub data Handover { from: Candidate, hopefuls: List<Candidate>, total: Worth, kept: Worth }
  where kept <= total and not hopefuls.has(from)

pub fn Handover.votes(self) -> Worth { @total - @kept }

pub spec fn Handover.share_of(self, value: Int) -> Int {
  opaque

  claim if value >= 0 { 0 <= result <= value }

  if @kept == 0 { value } else { value * (@total - @kept) / @total }
}

pub fn Handover.new_value(self, value: Worth) -> Worth {
  claim result == @share_of(value)

  if @kept == 0 { return value }
  value.mul_div(@votes(), @total, :floor) else panic("a share is no more than the whole")
}

// Who has a ballot, which is nobody once it's exhausted, and what it's worth.
pub spec data Holding { holder: Candidate?, value: Int }

pub spec fn Holding.after(self, ballot: Ballot, handover: Handover) -> Holding {
  if @holder != handover.from { return self }
  Holding { holder: ballot.favorite(handover.hopefuls), value: handover.share_of(@value) }
}

// Follows one ballot, just as it was read, through the handovers that have been made.
pub spec fn holding_of(ballot: Ballot, made: [Handover]) -> Holding {
  claim 0 <= result.value <= one_vote

  last = made.last() else return Holding { holder: ballot.place(0), value: one_vote }
  holding_of(ballot, made[..made.size - 1]).after(ballot, last)
}

pub proof fn no_ballot_gains_value(ballot: Ballot, made: [Handover], next: Handover) {
  claim holding_of(ballot, made + [next]).value <= holding_of(ballot, made).value
}

pub spec fn number_with(holder: Candidate, all: [Ballot], made: [Handover]) -> Int {
  all.count(ballot => holding_of(ballot, made).holder == holder)
}

pub spec fn Holding.worth_to(self, candidate: Candidate) -> Int {
  if @holder == candidate { @value } else { 0 }
}

pub spec fn worth_with(holder: Candidate, all: [Ballot], made: [Handover]) -> Int {
  all.sum(ballot => holding_of(ballot, made).worth_to(holder))
}

pub spec fn kept_by(candidate: Candidate, made: [Handover]) -> Int {
  made.sum(each => if each.from == candidate { each.kept } else { 0 })
}

// What one ballot brings to `to`, or to the exhausted if that's none.
pub spec fn Handover.sends(self, ballot: Ballot, holding: Holding, to: Candidate?) -> Int {
  if holding.holder == @from and ballot.favorite(@hopefuls) == to {
    @share_of(holding.value)
  } else {
    0
  }
}

pub spec fn Handover.worth_sent(self, to: Candidate?, all: [Ballot], made: [Handover]) -> Int {
  all.sum(ballot => @sends(ballot, holding_of(ballot, made), to))
}

// Whether each candidate has what their ballots are worth, and any quota that they've kept.
pub spec fn is_tally(votes: Worths, all: [Ballot], made: [Handover]) -> Bool {
  every each: Candidate {
    votes[each] == worth_with(each, all, made) + kept_by(each, made)
  }
}
