// Picks whoever has the fewest votes, or the most. It settles a tie by the election's declared
// rule, and records how.
part proofs/ties

import ./candidates { Candidate, max_candidates }

// Each candidate's votes in a round. They're only compared, so either count's unit will do.
pub type Totals = [Size; max_candidates]

// The fewest votes are last place, and the most are the largest surplus.
pub type Extreme = fewest | most

// The lowest rank is picked.
pub fn Extreme.rank(self, votes: Size) -> Int {
  match self {
    :fewest => votes
    :most => -votes
  }
}

// `backwards` looks through the earlier rounds from the latest to the first, and `forwards` from
// the first to the latest. Each round keeps only those of the tied who were at the extreme in it.
// If several are left at the end, or the method is `lot`, the lot decides.
pub type Method = backwards | forwards | lot

// The lot lists every candidate. Of those who are tied, the one that it lists first is picked.
pub data TieRule { method: Method, lot: List<Candidate> }

// An earlier round that told some of the tied candidates apart, and who was at the extreme in it.
pub data Comparison { round: Size, left: List<Candidate> }

pub data Tie {
  extreme: Extreme,
  between: List<Candidate>,
  comparisons: List<Comparison>,
  is_by_lot: Bool,
  picked: Candidate,
}

// Returns those of `among` who have the fewest votes, or the most.
fn at_extreme(extreme: Extreme, votes: Totals, among: [Candidate]) -> List<Candidate> {
  claim every each: Candidate {
    result.has(each)
      == (among.has(each)
        and every other in among { extreme.rank(votes[each]) <= extreme.rank(votes[other]) })
  }

  claim result.is_empty() == among.is_empty()
  claim every one in result { result == among.filter(each => votes[each] == votes[one]) }

  one = among.min_by(each => extreme.rank(votes[each])) else return []
  among.filter(each => votes[each] == votes[one])
}

// The rule, put another way: between two candidates, the nearest round in which their votes differ
// decides, and the lot only if there's no such round.
spec fn TieRule.picks_first(
  self,
  extreme: Extreme,
  a: Candidate,
  b: Candidate,
  earlier: [Totals],
) -> Bool {
  match standing(@method, extreme, a, b, earlier, earlier.size) {
    :before => true
    :after => false
    :level => @lot.first_where(each => each == a or each == b) == a
  }
}

type Standing = before | level | after

// How `a` stands against `b` once the method has looked at this many of the earlier rounds.
spec fn standing(
  method: Method,
  extreme: Extreme,
  a: Candidate,
  b: Candidate,
  earlier: [Totals],
  looked: Int,
) -> Standing {
  if method is :lot or looked <= 0 or looked > earlier.size { return :level }
  so_far = standing(method, extreme, a, b, earlier, looked - 1)
  if so_far is not :level { return so_far }
  votes = if method is :forwards { earlier[looked - 1] } else { earlier[earlier.size - looked] }
  if votes[a] == votes[b] { return :level }
  if extreme.rank(votes[a]) < extreme.rank(votes[b]) { :before } else { :after }
}

// Those of `tied` who come after none of the others, once the method has looked at this many
// rounds.
spec fn still_tied(
  method: Method,
  extreme: Extreme,
  tied: [Candidate],
  earlier: [Totals],
  looked: Int,
) -> [Candidate] {
  tied.filter(a => every b in tied {
    standing(method, extreme, a, b, earlier, looked) is not :after
  })
}

// The number of each round so far that told some of the tied apart, and who was left.
spec fn narrowings(
  method: Method,
  extreme: Extreme,
  tied: [Candidate],
  earlier: [Totals],
  looked: Int,
) -> [(Int, [Candidate])] {
  if looked <= 0 { return [] }
  so_far = narrowings(method, extreme, tied, earlier, looked - 1)
  left = still_tied(method, extreme, tied, earlier, looked)
  if left.size == still_tied(method, extreme, tied, earlier, looked - 1).size { return so_far }
  so_far + [(if method is :forwards { looked } else { earlier.size + 1 - looked }, left)]
}

// Whether the tie's pick is the rule's, and its record says truly how the rule got there.
pub spec fn TieRule.explains(self, tie: Tie, earlier: [Totals]) -> Bool {
  looked = if @method is :lot { 0 } else { earlier.size }
  left = still_tied(@method, tie.extreme, tie.between, earlier, looked)
  tie.comparisons.map(each => each.told())
      == narrowings(@method, tie.extreme, tie.between, earlier, looked)
    and tie.is_by_lot == (left.size > 1)
    and @lot.first_where(each => left.has(each)) == tie.picked
}

spec fn Comparison.told(self) -> (Int, [Candidate]) { (@round, @left) }

// Whether every candidate who is level with the one picked is named in a tie that the rule settled.
pub spec fn TieRule.discloses(
  self,
  tie: Tie?,
  picked: Candidate,
  extreme: Extreme,
  votes: Totals,
  among: [Candidate],
  earlier: [Totals],
) -> Bool {
  every other in among {
    if other != picked and votes[other] == votes[picked] {
      tie is some(told)
        and told.picked == picked
        and told.between.has(picked)
        and told.between.has(other)
        and @picks_first(extreme, picked, other, earlier)
    }
  }
}

// Whether there's a tie just if others are level with the one picked, and it names nobody else.
pub spec fn TieRule.is_true_tie(
  self,
  tie: Tie?,
  picked: Candidate,
  extreme: Extreme,
  votes: Totals,
  among: [Candidate],
  earlier: [Totals],
) -> Bool {
  level = among.filter(each => votes[each] == votes[picked])
  match tie {
    some(told) => level.size > 1
      and told.extreme == extreme
      and told.between == level
      and told.picked == picked
      and @explains(told, earlier)
    none => level == [picked]
  }
}

// `earlier` has the votes of each round before this one, starting with the first.
pub fn TieRule.pick(
  self,
  extreme: Extreme,
  votes: Totals,
  among: [Candidate],
  earlier: [Totals],
) -> (Candidate, Tie?) {
  require not among.is_empty()
  claim among.has(result.0)
  claim every each in among {
    if extreme is :fewest { votes[result.0] <= votes[each] } else { votes[result.0] >= votes[each] }
  }

  claim @discloses(result.1, result.0, extreme, votes, among, earlier)
  claim @is_true_tie(result.1, result.0, extreme, votes, among, earlier)

  level = at_extreme(extreme, votes, among)
  if level.size == 1 { return (level[0], none) }
  tie = @settle(extreme, level, earlier)
  (tie.picked, tie)
}

fn TieRule.settle(self, extreme: Extreme, tied: [Candidate], earlier: [Totals]) -> Tie {
  require not tied.is_empty()
  claim result.extreme == extreme and result.between == tied and tied.has(result.picked)
  claim every other in tied { @picks_first(extreme, result.picked, other, earlier) }
  claim @explains(result, earlier)

  var left = copy tied, comparisons = List<Comparison>()
  steps = if @method is :lot { 0 } else { earlier.size }
  for step in 0..steps {
    invariant left == still_tied(@method, extreme, tied, earlier, step) and not left.is_empty()

    // The record has just the rounds so far that narrowed the tie.
    invariant comparisons.map(each => each.told())
      == narrowings(@method, extreme, tied, earlier, step)

    // Those who are left are level with each other, and come before all who have been cleared.
    invariant every a in left {
      every b in tied {
        standing(@method, extreme, a, b, earlier, step)
          == if left.has(b) { :level } else { :before }
      }
    }

    index = if @method is :backwards { earlier.size - 1 - step } else { step }
    narrowed = at_extreme(extreme, earlier[index], left)
    proof one_more_round(@method, extreme, tied, earlier, step, earlier[index], narrowed[0])
    if narrowed.size < left.size {
      comparisons.push(Comparison { round: index + 1, left: narrowed })
    }

    left = narrowed
  }

  picked = @lot.first_where(each => left.has(each)) else panic("the lot lists every candidate")
  Tie { extreme, between: tied, comparisons, is_by_lot: left.size > 1, picked }
}
