// The report for a results site. These types are its published shape, which README.md describes.
import json { Json }
import ./candidates { Candidate, everyone, letter }
import ./elections { Election }
import ./ledgers { Transfer }
import ./piles { Invalid, Votes }
import ./rounds { Count, Round }
import ./ties { Method, Tie }

pub data Report {
  title: Text?,
  candidates: Map<Text, Text>,
  tie_rule: Method,
  lot: List<Text>,
  cast: Size,
  invalid: Invalid,
  withdrawals: List<TransferReport>,
  rounds: List<RoundReport>,
  winner: Text?,
}

pub data RoundReport {
  round: Int,
  votes: Map<Text, Size>,
  active: Size,
  exhausted: Size,
  invalid: Size,
  majority: Size,
  elected: Text? = none,
  tie: TieReport? = none,
  eliminated: TransferReport? = none,
}

pub data TransferReport { candidate: Text, ballots: Size, to: Map<Text, Size>, exhausted: Size }
pub data TieReport { between: List<Text>, comparisons: List<ComparisonReport>, by_lot: Bool }
pub data ComparisonReport { round: Size, fewest: List<Text> }

// Every field is always written, so that a site needn't ask which ones are there.
pub Report is Json { writes_null = true }
pub RoundReport is Json { writes_null = true }

pub fn render(election: Election, count: Count) -> Text {
  all = everyone(election.candidate_count())
  report = Report {
    title: election.title,
    candidates: Map.of(all, each => (letter(each), election.names[each])),
    tie_rule: election.tie_rule.method,
    lot: letters(election.tie_rule.lot),
    cast: count.cast,
    invalid: count.invalid,
    withdrawals: count.withdrawals.map(transfer => report_transfer(transfer)),
    rounds: List.filled_by(count.rounds.size, at => report_round(at + 1, count.rounds[at])),
    winner: count.winner().map(winner => letter(winner)),
  }

  json.pretty(json.encode(report)) + "\n"
}

fn report_round(number: Int, round: Round) -> RoundReport {
  var report = RoundReport {
    round: number,
    votes: by_letter(round.votes, round.continuing),
    active: round.active,
    exhausted: round.exhausted,
    invalid: round.invalid,
    majority: rounds.majority_of(round.active),
  }

  match round.decision {
    :no_winner => {}
    :elected(winner) => report.elected = letter(winner)
    :eliminated(transfer, tie) => {
      report.tie = tie.map(settled => report_tie(settled))
      report.eliminated = report_transfer(transfer)
    }
  }

  report
}

fn report_transfer(transfer: Transfer) -> TransferReport {
  TransferReport {
    candidate: letter(transfer.from),
    ballots: transfer.ballots,
    to: by_letter(transfer.to, transfer.recipients()),
    exhausted: transfer.exhausted,
  }
}

fn report_tie(tie: Tie) -> TieReport {
  TieReport {
    between: letters(tie.between),
    comparisons: tie.comparisons.map(each => ComparisonReport {
      round: each.round,
      fewest: letters(each.left),
    }),
    by_lot: tie.is_by_lot,
  }
}

fn by_letter(votes: Votes, group: [Candidate]) -> Map<Text, Size> {
  Map.of(group, each => (letter(each), votes[each]))
}

fn letters(group: [Candidate]) -> List<Text> { group.map(each => letter(each)) }
