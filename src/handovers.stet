// What a ballot is worth in a board election, and how that changes when it moves.
import ./candidates { Candidate }

// A number of votes, in hundred-thousandths, so that all sums are exact.
pub type Worth = Size

pub const one_vote = 100_000

// Votes as the reports print them.
pub type DecimalVotes = Decimal(5)

pub fn as_decimal(worth: Worth) -> DecimalVotes { DecimalVotes.units(worth) }

// A candidate who holds `total` passes on all of their ballots, each to its highest choice among
// `hopefuls`. They keep the quota if they're elected, and nothing if they leave.
pub data Handover { from: Candidate, hopefuls: List<Candidate>, total: Worth, kept: Worth }
  where kept <= total and not hopefuls.has(from)

pub fn Handover.votes(self) -> Worth { @total - @kept }

pub fn Handover.new_value(self, value: Worth) -> Worth {
  if @kept == 0 { return value }
  value.mul_div(@votes(), @total, :floor) else panic("a share is no more than the whole")
}
