// A slow and obvious count of a board, written from the owner's rules. Each ballot is kept as text,
// with its own holder and value. It shares only the report's types with the program.
import ./handovers { DecimalVotes }
import ./json_report { ComparisonReport, TieReport }
import ./model { Poll }

pub type BoardReport = json_report.BoardReport<DecimalVotes>
pub type BoardRoundReport = json_report.BoardRoundReport<DecimalVotes>
pub type BoardTransferReport = json_report.BoardTransferReport<DecimalVotes>

type Slip { ranking: List<Text>, holder: Text?, value: DecimalVotes = 1 }

// `kept` has the votes of those whose surplus has moved.
type Desk { slips: List<Slip>, kept: Map<Text, DecimalVotes> = Map(), lost: DecimalVotes = 0 }

fn Desk.worth_with(self, holder: Text?) -> DecimalVotes {
  @slips.filter(slip => slip.holder == holder).sum(slip => slip.value)
}

fn Desk.votes(self, letter: Text) -> DecimalVotes { @kept.get(letter) else @worth_with(letter) }

// `quota` is none unless it's a surplus that moves.
fn Desk.move(
  edit self,
  from: Text,
  hopefuls: [Text],
  quota: DecimalVotes? = none,
) -> BoardTransferReport {
  total = @votes(from)
  votes = total - (quota else 0)
  var report = BoardTransferReport {
    candidate: from,
    ballots: 0,
    votes,
    to: Map(),
    exhausted: 0,
    lost: votes,
  }

  for edit slip in @slips {
    if slip.holder != from { continue }
    if quota is not none {
      slip.value = DecimalVotes.units(slip.value.units * votes.units / total.units)
    }

    slip.holder = slip.ranking.first_where(each => hopefuls.has(each))

    report.ballots += 1
    report.lost -= slip.value
    match slip.holder {
      some(next) => if slip.value > 0 { report.to.get_or_insert(next, 0) += slip.value }
      none => report.exhausted += slip.value
    }
  }

  if quota is some(kept) { @kept[from] = kept }
  @lost += report.lost
  report
}

pub fn expected_report(poll: Poll, seats: Int) -> BoardReport {
  (valid, invalid) = model.sort_papers(poll)
  var desk = Desk { slips: valid.map(ranking => Slip { ranking, holder: ranking[0] }) }
  standing = poll.letters.filter(each => not poll.withdrawn.has(each))
  withdrawals =
    poll.letters.filter(each => poll.withdrawn.has(each)).map(each => desk.move(each, standing))
  quota = desk.slips.count(slip => slip.holder is not none) / (seats + 1) + 1
  rounds = count_rounds(poll, edit desk, standing, seats, DecimalVotes(quota))
  BoardReport {
    title: none,
    candidates: Map.of(poll.letters, each => (each, "Name {each}")),
    tie_rule: poll.method,
    lot: poll.lot,
    seats,
    quota,
    cast: poll.papers.size,
    invalid,
    withdrawals,
    rounds,
    winners: rounds.flat_map(round => round.elected),
  }
}

fn count_rounds(
  poll: Poll,
  edit desk: Desk,
  standing: [Text],
  seats: Int,
  quota: DecimalVotes,
) -> List<BoardRoundReport> {
  var rounds = List<BoardRoundReport>(), shown = copy standing, elected = List<Text>()
  loop {
    votes = Map.of(shown, each => (each, desk.votes(each)))
    var round = BoardRoundReport {
      round: rounds.size + 1,
      votes,
      active: shown.sum(each => votes[each]),
      exhausted: desk.worth_with(none) + desk.lost,
      invalid: DecimalVotes(poll.papers.size - desk.slips.size),
    }

    if rounds.is_empty() and round.active == 0 { return [round] }

    round.elected = shown.filter(each => not elected.has(each) and votes[each] >= quota)
    elected += round.elected
    hopefuls = shown.filter(each => not elected.has(each))
    if elected.size == seats { return rounds + [round] }
    if elected.size + hopefuls.size <= seats {
      round.elected += hopefuls
      return rounds + [round]
    }

    over = shown.filter(each => votes[each] > quota)
    (picked, tie) =
      pick(poll, if over.is_empty() { hopefuls } else { over }, round, rounds, not over.is_empty())
    if tie.between.size > 1 { round.tie = tie }
    if over.is_empty() {
      shown.retain(each => each != picked)
      round.eliminated = desk.move(picked, hopefuls.filter(each => each != picked))
    } else {
      round.surplus = desk.move(picked, hopefuls, quota)
    }

    rounds.push(round)
  }
}

fn pick(
  poll: Poll,
  among: [Text],
  now: BoardRoundReport,
  earlier: [BoardRoundReport],
  wants_most: Bool,
) -> (Text, TieReport) {
  consulted: List<BoardRoundReport> = match poll.method {
    :forwards => earlier
    :backwards => earlier.reversed()
    :lot => []
  }

  var left = furthest(now, among, wants_most)
  var tie = TieReport { between: left, comparisons: [], by_lot: false }
  for round in consulted {
    if furthest(round, left, wants_most) == left { continue }
    left = furthest(round, left, wants_most)
    var comparison = ComparisonReport { round: round.round }
    if wants_most { comparison.most = left } else { comparison.fewest = left }
    tie.comparisons.push(comparison)
  }

  tie.by_lot = left.size > 1
  (poll.lot.filter(each => left.has(each))[0], tie)
}

fn furthest(round: BoardRoundReport, among: [Text], wants_most: Bool) -> List<Text> {
  totals = among.map(each => round.votes[each])
  among.filter(each => round.votes[each] == if wants_most { totals.max() } else { totals.min() })
}
