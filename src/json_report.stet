// The report for a results site. These types are its published shape, which README.md describes.
import json { Json, Number }
import ./boards
import ./bundles
import ./candidates { Candidate, everyone, letter }
import ./elections { Election }
import ./figures { Balance, Figure, Places }
import ./handovers { Worths, one_vote }
import ./ledgers { WholeVotes }
import ./outcomes { Outcome }
import ./papers { Invalid }
import ./one_seat
import ./ties { Method, Tie }

pub data Report {
  title: Text?,
  candidates: Map<Text, Text>,
  tie_rule: Method,
  lot: List<Text>,
  cast: Size,
  invalid: Invalid,
  withdrawals: List<TransferReport>,
  rounds: List<RoundReport>,
  winner: Text?,
}

pub data RoundReport {
  round: Int,
  votes: Map<Text, Size>,
  active: Size,
  exhausted: Size,
  invalid: Size,
  majority: Size,
  elected: Text? = none,
  tie: TieReport? = none,
  eliminated: TransferReport? = none,
}

pub data TransferReport { candidate: Text, ballots: Size, to: Map<Text, Size>, exhausted: Size }
pub data TieReport { between: List<Text>, comparisons: List<ComparisonReport>, by_lot: Bool }

// Only one of the two lists is written.
pub data ComparisonReport { round: Size, fewest: List<Text>? = none, most: List<Text>? = none }

// `N` is a number of votes. It's written as a Number, which keeps just the places that it's given,
// and can be read back as a Decimal.
pub data BoardReport<N> {
  title: Text?,
  candidates: Map<Text, Text>,
  tie_rule: Method,
  lot: List<Text>,
  seats: Int,
  quota: Size,
  cast: Size,
  invalid: Invalid,
  withdrawals: List<BoardTransferReport<N>>,
  rounds: List<BoardRoundReport<N>>,
  winners: List<Text>,
}

pub data BoardRoundReport<N> {
  round: Int,
  votes: Map<Text, N>,
  active: N,
  exhausted: N,
  invalid: N,
  elected: List<Text> = [],
  tie: TieReport? = none,
  surplus: BoardTransferReport<N>? = none,
  eliminated: BoardTransferReport<N>? = none,
}

pub data BoardTransferReport<N> {
  candidate: Text,
  ballots: Size,
  votes: N,
  to: Map<Text, N>,
  exhausted: N,
  lost: N,
}

// Every field is always written, so that a site needn't ask which ones are there.
pub Report is Json { writes_null = true }
pub RoundReport is Json { writes_null = true }
pub BoardReport<N: Json> is Json { writes_null = true }
pub BoardRoundReport<N: Json> is Json { writes_null = true }

pub fn render(election: Election, outcome: Outcome, places: Places) -> Text {
  match outcome {
    :one_seat(count) => render_one_seat(election, count)
    :board(count) => render_board(election, count, places)
  }
}

fn render_one_seat(election: Election, count: one_seat.Count) -> Text {
  report = Report {
    title: election.title,
    candidates: names(election),
    tie_rule: election.tie_rule.method,
    lot: letters(election.tie_rule.lot),
    cast: count.cast,
    invalid: count.invalid,
    withdrawals: count.withdrawals.map(transfer => report_transfer(transfer)),
    rounds: List.filled_by(count.rounds.size, at => report_round(at + 1, count.rounds[at])),
    winner: count.winner().map(winner => letter(winner)),
  }

  json.pretty(json.encode(report)) + "\n"
}

fn report_round(number: Int, round: one_seat.Round) -> RoundReport {
  var report = RoundReport {
    round: number,
    votes: by_letter(round.votes, round.continuing),
    active: round.active,
    exhausted: round.exhausted,
    invalid: round.invalid,
    majority: one_seat.majority_of(round.active),
  }

  match round.decision {
    :no_winner => {}
    :elected(winner) => report.elected = letter(winner)
    :eliminated(transfer, tie) => {
      report.tie = tie.map(settled => report_tie(settled))
      report.eliminated = report_transfer(transfer)
    }
  }

  report
}

fn report_transfer(transfer: ledgers.Transfer) -> TransferReport {
  TransferReport {
    candidate: letter(transfer.from),
    ballots: transfer.ballots,
    to: by_letter(transfer.to, transfer.recipients()),
    exhausted: transfer.exhausted,
  }
}

fn render_board(election: Election, count: boards.Count, places: Places) -> Text {
  report = BoardReport {
    title: election.title,
    candidates: names(election),
    tie_rule: election.tie_rule.method,
    lot: letters(election.tie_rule.lot),
    seats: count.terms.seats,
    quota: count.terms.quota / one_vote,
    cast: count.cast,
    invalid: count.invalid,
    withdrawals: count.withdrawals.map(transfer => report_board_transfer(transfer, places)),
    rounds: List.filled_by(
      count.rounds.size,
      at => report_board_round(at + 1, count.rounds[at], places),
    ),
    winners: letters(count.winners),
  }

  json.pretty(json.encode(report)) + "\n"
}

fn report_board_round(
  number: Int,
  round: boards.Round,
  places: Places,
) -> BoardRoundReport<Number> {
  balance = Balance.of(round.active, round.exhausted, round.invalid, places)
  var report = BoardRoundReport {
    round: number,
    votes: decimals_by_letter(round.votes, round.continuing(), places),
    active: decimal(balance.active),
    exhausted: decimal(balance.exhausted),
    invalid: decimal(balance.invalid),
    elected: letters(round.elected()),
    tie: round.tie().map(settled => report_tie(settled)),
  }

  match round.decision {
    :surplus(transfer, _) => report.surplus = report_board_transfer(transfer, places)
    :eliminated(transfer, _) => report.eliminated = report_board_transfer(transfer, places)
    :seats_filled | :rest_elected(_) | :no_winner => {}
  }

  report
}

fn report_board_transfer(
  transfer: bundles.Transfer,
  places: Places,
) -> BoardTransferReport<Number> {
  BoardTransferReport {
    candidate: letter(transfer.handover.from),
    ballots: transfer.ballots,
    votes: decimal(Figure.of(transfer.handover.votes(), places)),
    to: decimals_by_letter(transfer.to, transfer.recipients(), places),
    exhausted: decimal(Figure.of(transfer.exhausted, places)),
    lost: decimal(Figure.of(transfer.lost, places)),
  }
}

fn report_tie(tie: Tie) -> TieReport {
  TieReport {
    between: letters(tie.between),
    comparisons: tie.comparisons.map(each => match tie.extreme {
      :fewest => ComparisonReport { round: each.round, fewest: letters(each.left) }
      :most => ComparisonReport { round: each.round, most: letters(each.left) }
    }),
    by_lot: tie.is_by_lot,
  }
}

fn names(election: Election) -> Map<Text, Text> {
  Map.of(everyone(election.candidate_count()), each => (letter(each), election.names[each]))
}

fn by_letter(votes: WholeVotes, group: [Candidate]) -> Map<Text, Size> {
  Map.of(group, each => (letter(each), votes[each]))
}

fn decimals_by_letter(votes: Worths, group: [Candidate], places: Places) -> Map<Text, Number> {
  Map.of(group, each => (letter(each), decimal(Figure.of(votes[each], places))))
}

fn decimal(figure: Figure) -> Number {
  Number.of(figure.text()) else panic("a figure's text is a JSON number")
}

fn letters(group: [Candidate]) -> List<Text> { group.map(each => letter(each)) }
