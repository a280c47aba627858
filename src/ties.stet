// Settles a tie for last place by the election's declared rule, and records how.
part proofs/ties

import ./candidates { Candidate }
import ./piles { Votes }

// `backwards` looks through the earlier rounds from the latest to the first, and `forwards` from
// the first to the latest. Each round keeps only those of the tied who had the fewest votes in it.
// If several are left at the end, or the method is `lot`, the lot decides.
pub type Method = backwards | forwards | lot

// The lot lists every candidate. Of those who are tied, the one that it lists first goes out.
pub data TieRule { method: Method, lot: List<Candidate> }

// An earlier round that told some of the tied candidates apart, and who had the fewest votes in it.
pub data Comparison { round: Size, fewest: List<Candidate> }

pub data Tie {
  between: List<Candidate>,
  comparisons: List<Comparison>,
  is_by_lot: Bool,
  loser: Candidate,
}

// Returns those of `among` who have the fewest votes.
pub fn with_fewest(votes: Votes, among: [Candidate]) -> List<Candidate> {
  claim every each: Candidate {
    result.has(each) == (among.has(each) and every other in among { votes[each] <= votes[other] })
  }

  claim result.is_empty() == among.is_empty()
  claim every last in result { result == among.filter(each => votes[each] == votes[last]) }

  last = among.min_by(each => votes[each]) else return []
  among.filter(each => votes[each] == votes[last])
}

// The rule, put another way: between two candidates, the nearest round in which their votes differ
// decides, and the lot only if there's no such round.
pub spec fn TieRule.goes_out_first(self, a: Candidate, b: Candidate, earlier: [Votes]) -> Bool {
  match standing(@method, a, b, earlier, earlier.size) {
    :behind => true
    :ahead => false
    :level => @lot.first_where(each => each == a or each == b) == a
  }
}

type Standing = behind | level | ahead

// How `a` stands against `b` once the method has looked at this many of the earlier rounds.
spec fn standing(
  method: Method,
  a: Candidate,
  b: Candidate,
  earlier: [Votes],
  looked: Int,
) -> Standing {
  if method is :lot or looked <= 0 or looked > earlier.size { return :level }
  so_far = standing(method, a, b, earlier, looked - 1)
  if so_far is not :level { return so_far }
  votes = if method is :forwards { earlier[looked - 1] } else { earlier[earlier.size - looked] }
  if votes[a] < votes[b] { :behind } else if votes[a] > votes[b] { :ahead } else { :level }
}

// Those of `tied` who are ahead of none of the others, once the method has looked at this many
// rounds.
spec fn still_tied(
  method: Method,
  tied: [Candidate],
  earlier: [Votes],
  looked: Int,
) -> [Candidate] {
  tied.filter(a => every b in tied { standing(method, a, b, earlier, looked) is not :ahead })
}

// The number of each round so far that told some of the tied apart, and who was left.
spec fn narrowings(
  method: Method,
  tied: [Candidate],
  earlier: [Votes],
  looked: Int,
) -> [(Int, [Candidate])] {
  if looked <= 0 { return [] }
  so_far = narrowings(method, tied, earlier, looked - 1)
  left = still_tied(method, tied, earlier, looked)
  if left.size == still_tied(method, tied, earlier, looked - 1).size { return so_far }
  so_far + [(if method is :forwards { looked } else { earlier.size + 1 - looked }, left)]
}

// Whether the tie's loser is the rule's, and its record says truly how the rule got there.
pub spec fn TieRule.explains(self, tie: Tie, earlier: [Votes]) -> Bool {
  looked = if @method is :lot { 0 } else { earlier.size }
  left = still_tied(@method, tie.between, earlier, looked)
  tie.comparisons.map(each => each.told()) == narrowings(@method, tie.between, earlier, looked)
    and tie.is_by_lot == (left.size > 1)
    and @lot.first_where(each => left.has(each)) == tie.loser
}

spec fn Comparison.told(self) -> (Int, [Candidate]) { (@round, @fewest) }

// `earlier` has the votes of each round before this one, starting with the first.
pub fn TieRule.settle(self, tied: [Candidate], earlier: [Votes]) -> Tie {
  require not tied.is_empty()
  claim result.between == tied and tied.has(result.loser)
  claim every other in tied { @goes_out_first(result.loser, other, earlier) }
  claim @explains(result, earlier)

  var left = copy tied, comparisons = List<Comparison>()
  steps = if @method is :lot { 0 } else { earlier.size }
  for step in 0..steps {
    invariant left == still_tied(@method, tied, earlier, step) and not left.is_empty()
    invariant comparisons.map(each => each.told()) == narrowings(@method, tied, earlier, step)

    // Those who are left are level with each other, and behind all who have been cleared.
    invariant every a in left {
      every b in tied {
        standing(@method, a, b, earlier, step) == if left.has(b) { :level } else { :behind }
      }
    }

    index = if @method is :backwards { earlier.size - 1 - step } else { step }
    fewest = with_fewest(earlier[index], left)
    proof one_more_round(@method, tied, earlier, step, earlier[index], fewest[0])
    if fewest.size < left.size { comparisons.push(Comparison { round: index + 1, fewest }) }
    left = fewest
  }

  loser = @lot.first_where(each => left.has(each)) else panic("the lot lists every candidate")
  Tie { between: tied, comparisons, is_by_lot: left.size > 1, loser }
}
