// The report for a results site. These types are its published shape, which README.md describes.
import json { Json }
import ./boards
import ./bundles
import ./candidates { Candidate, everyone, letter }
import ./election_files { Outcome }
import ./elections { Election }
import ./handovers { DecimalVotes, as_decimal, one_vote }
import ./ledgers { Transfer }
import ./piles { Invalid, Votes }
import ./rounds { Count, Round }
import ./ties { Method, Tie }

pub data Report {
  title: Text?,
  candidates: Map<Text, Text>,
  tie_rule: Method,
  lot: List<Text>,
  cast: Size,
  invalid: Invalid,
  withdrawals: List<TransferReport>,
  rounds: List<RoundReport>,
  winner: Text?,
}

pub data RoundReport {
  round: Int,
  votes: Map<Text, Size>,
  active: Size,
  exhausted: Size,
  invalid: Size,
  majority: Size,
  elected: Text? = none,
  tie: TieReport? = none,
  eliminated: TransferReport? = none,
}

pub data TransferReport { candidate: Text, ballots: Size, to: Map<Text, Size>, exhausted: Size }
pub data TieReport { between: List<Text>, comparisons: List<ComparisonReport>, by_lot: Bool }

// Only one of the two lists is written.
pub data ComparisonReport { round: Size, fewest: List<Text>? = none, most: List<Text>? = none }

pub data BoardReport {
  title: Text?,
  candidates: Map<Text, Text>,
  tie_rule: Method,
  lot: List<Text>,
  seats: Int,
  quota: Size,
  cast: Size,
  invalid: Invalid,
  withdrawals: List<BoardTransferReport>,
  rounds: List<BoardRoundReport>,
  winners: List<Text>,
}

pub data BoardRoundReport {
  round: Int,
  votes: Map<Text, DecimalVotes>,
  active: DecimalVotes,
  exhausted: DecimalVotes,
  invalid: DecimalVotes,
  elected: List<Text> = [],
  tie: TieReport? = none,
  surplus: BoardTransferReport? = none,
  eliminated: BoardTransferReport? = none,
}

pub data BoardTransferReport {
  candidate: Text,
  ballots: Size,
  votes: DecimalVotes,
  to: Map<Text, DecimalVotes>,
  exhausted: DecimalVotes,
  lost: DecimalVotes,
}

// Every field is always written, so that a site needn't ask which ones are there.
pub Report is Json { writes_null = true }
pub RoundReport is Json { writes_null = true }
pub BoardReport is Json { writes_null = true }
pub BoardRoundReport is Json { writes_null = true }

pub fn render(election: Election, outcome: Outcome) -> Text {
  match outcome {
    :one_seat(count) => render_one_seat(election, count)
    :board(count) => render_board(election, count)
  }
}

fn render_one_seat(election: Election, count: Count) -> Text {
  report = Report {
    title: election.title,
    candidates: names(election),
    tie_rule: election.tie_rule.method,
    lot: letters(election.tie_rule.lot),
    cast: count.cast,
    invalid: count.invalid,
    withdrawals: count.withdrawals.map(transfer => report_transfer(transfer)),
    rounds: List.filled_by(count.rounds.size, at => report_round(at + 1, count.rounds[at])),
    winner: count.winner().map(winner => letter(winner)),
  }

  json.pretty(json.encode(report)) + "\n"
}

fn report_round(number: Int, round: Round) -> RoundReport {
  var report = RoundReport {
    round: number,
    votes: by_letter(round.votes, round.continuing),
    active: round.active,
    exhausted: round.exhausted,
    invalid: round.invalid,
    majority: rounds.majority_of(round.active),
  }

  match round.decision {
    :no_winner => {}
    :elected(winner) => report.elected = letter(winner)
    :eliminated(transfer, tie) => {
      report.tie = tie.map(settled => report_tie(settled))
      report.eliminated = report_transfer(transfer)
    }
  }

  report
}

fn report_transfer(transfer: Transfer) -> TransferReport {
  TransferReport {
    candidate: letter(transfer.from),
    ballots: transfer.ballots,
    to: by_letter(transfer.to, transfer.recipients()),
    exhausted: transfer.exhausted,
  }
}

fn render_board(election: Election, count: boards.Count) -> Text {
  report = BoardReport {
    title: election.title,
    candidates: names(election),
    tie_rule: election.tie_rule.method,
    lot: letters(election.tie_rule.lot),
    seats: count.terms.seats,
    quota: count.terms.quota / one_vote,
    cast: count.cast,
    invalid: count.invalid,
    withdrawals: count.withdrawals.map(transfer => report_board_transfer(transfer)),
    rounds: List.filled_by(count.rounds.size, at => report_board_round(at + 1, count.rounds[at])),
    winners: letters(count.winners),
  }

  json.pretty(json.encode(report)) + "\n"
}

fn report_board_round(number: Int, round: boards.Round) -> BoardRoundReport {
  var report = BoardRoundReport {
    round: number,
    votes: decimals_by_letter(round.votes, round.continuing()),
    active: as_decimal(round.active),
    exhausted: as_decimal(round.exhausted),
    invalid: as_decimal(round.invalid),
    elected: letters(round.elected()),
    tie: round.tie().map(settled => report_tie(settled)),
  }

  match round.decision {
    :surplus(transfer, _) => report.surplus = report_board_transfer(transfer)
    :eliminated(transfer, _) => report.eliminated = report_board_transfer(transfer)
    :seats_filled | :rest_elected(_) | :no_winner => {}
  }

  report
}

fn report_board_transfer(transfer: bundles.Transfer) -> BoardTransferReport {
  BoardTransferReport {
    candidate: letter(transfer.handover.from),
    ballots: transfer.ballots,
    votes: as_decimal(transfer.handover.votes()),
    to: decimals_by_letter(transfer.to, transfer.recipients()),
    exhausted: as_decimal(transfer.exhausted),
    lost: as_decimal(transfer.lost),
  }
}

fn report_tie(tie: Tie) -> TieReport {
  TieReport {
    between: letters(tie.between),
    comparisons: tie.comparisons.map(each => match tie.extreme {
      :fewest => ComparisonReport { round: each.round, fewest: letters(each.left) }
      :most => ComparisonReport { round: each.round, most: letters(each.left) }
    }),
    by_lot: tie.is_by_lot,
  }
}

fn names(election: Election) -> Map<Text, Text> {
  Map.of(everyone(election.candidate_count()), each => (letter(each), election.names[each]))
}

fn by_letter(votes: Votes, group: [Candidate]) -> Map<Text, Size> {
  Map.of(group, each => (letter(each), votes[each]))
}

fn decimals_by_letter(votes: Votes, group: [Candidate]) -> Map<Text, DecimalVotes> {
  Map.of(group, each => (letter(each), as_decimal(votes[each])))
}

fn letters(group: [Candidate]) -> List<Text> { group.map(each => letter(each)) }
