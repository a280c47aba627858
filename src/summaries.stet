// Puts either kind of count in one shape, so that the text report words each thing once. Votes are
// written out here, in whole ballots for one seat and with decimal places for a board.
import ./boards
import ./bundles
import ./candidates { Candidate }
import ./figures { Balance, Figure, Places }
import ./handovers { Worth, one_vote }
import ./ledgers
import ./one_seat
import ./outcomes { Outcome }
import ./papers { Invalid }
import ./ties { Tie }

pub data Summary {
  cast: Size,
  invalid: Invalid,
  withdrawals: List<TransferSummary>,
  rounds: List<RoundSummary>,
}

// The events are in the order that they're told.
pub data RoundSummary {
  votes: List<(Candidate, Text)>,
  active: Text,
  exhausted: Text,
  invalid: Text,
  cast: Text,
  events: List<Event>,
}

pub type Event =
  | majority(Candidate)
  | no_majority(needed: Size)
  | reached_quota(Candidate)
  | elected_without_quota(Candidate)
  | no_winner
  | tie(Tie)
  | surplus(TransferSummary)
  | eliminated(TransferSummary)

// `exhausted` and `lost` are none if they're exactly zero. Only a board's transfer has a `worth`.
pub data TransferSummary {
  from: Candidate,
  ballots: Size,
  worth: Text? = none,
  to: List<(Candidate, Text)>,
  exhausted: Text?,
  lost: Text? = none,
}

pub fn Summary.of(outcome: Outcome, places: Places) -> Summary {
  match outcome {
    :one_seat(count) => Summary {
      cast: count.cast,
      invalid: count.invalid,
      withdrawals: count.withdrawals.map(transfer => one_seat_transfer(transfer)),
      rounds: count.rounds.map(round => one_seat_round(round, count.cast)),
    }
    :board(count) => Summary {
      cast: count.cast,
      invalid: count.invalid,
      withdrawals: count.withdrawals.map(transfer => board_transfer(transfer, places)),
      rounds: count.rounds.map(round => board_round(round, count.cast, places)),
    }
  }
}

fn one_seat_round(round: one_seat.Round, cast: Size) -> RoundSummary {
  RoundSummary {
    votes: round.continuing.map(each => (each, round.votes[each].with_commas())),
    active: round.active.with_commas(),
    exhausted: round.exhausted.with_commas(),
    invalid: round.invalid.with_commas(),
    cast: cast.with_commas(),
    events: one_seat_events(round),
  }
}

fn one_seat_events(round: one_seat.Round) -> List<Event> {
  match round.decision {
    :no_winner => [:no_winner]
    :elected(winner) => [:majority(winner)]
    :eliminated(transfer, tie) => {
      var events: List<Event> = [:no_majority(one_seat.majority_of(round.active))]
      if tie is some(settled) { events.push(:tie(settled)) }
      events.push(:eliminated(one_seat_transfer(transfer)))
      events
    }
  }
}

fn one_seat_transfer(transfer: ledgers.Transfer) -> TransferSummary {
  TransferSummary {
    from: transfer.from,
    ballots: transfer.ballots,
    to: transfer.recipients().map(each => (each, transfer.to[each].with_commas())),
    exhausted: unless_zero(transfer.exhausted).map(number => number.with_commas()),
  }
}

fn board_round(round: boards.Round, cast: Size, places: Places) -> RoundSummary {
  balance = Balance.of(round.active, round.exhausted, round.invalid, places)
  RoundSummary {
    votes: round.continuing().map(each => (each, rounded(round.votes[each], places))),
    active: decimal(balance.active),
    exhausted: decimal(balance.exhausted),
    invalid: decimal(balance.invalid),
    cast: rounded(cast * one_vote, places),
    events: board_events(round, places),
  }
}

fn board_events(round: boards.Round, places: Places) -> List<Event> {
  var events = round.reached_quota.map(each => Event.reached_quota(each))
  if round.tie() is some(settled) { events.push(:tie(settled)) }
  match round.decision {
    :surplus(transfer, _) => events.push(:surplus(board_transfer(transfer, places)))
    :eliminated(transfer, _) => events.push(:eliminated(board_transfer(transfer, places)))
    :seats_filled => {}
    :rest_elected(rest) => events += rest.map(each => Event.elected_without_quota(each))
    :no_winner => events.push(:no_winner)
  }

  events
}

fn board_transfer(transfer: bundles.Transfer, places: Places) -> TransferSummary {
  TransferSummary {
    from: transfer.handover.from,
    ballots: transfer.ballots,
    worth: rounded(transfer.handover.votes(), places),
    to: transfer.recipients().map(each => (each, rounded(transfer.to[each], places))),
    exhausted: unless_zero(transfer.exhausted).map(worth => rounded(worth, places)),
    lost: unless_zero(transfer.lost).map(worth => rounded(worth, places)),
  }
}

fn unless_zero(votes: Size) -> Size? {
  if votes == 0 { none } else { votes }
}

fn rounded(worth: Worth, places: Places) -> Text { decimal(Figure.of(worth, places)) }

fn decimal(figure: Figure) -> Text { figure.text().with_commas() }
