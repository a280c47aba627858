// The lines that the text report should have, without their padding, for the plain count's report.
// Its elections have no title, and fewer than a thousand ballots.
import ./board_model { BoardReport, BoardRoundReport, BoardTransferReport }
import ./json_report { Report, RoundReport, TieReport, TransferReport }
import ./papers { Invalid }
import ./ties { Method }

pub fn lines_of(report: Report) -> List<Text> {
  var lines = heading_lines(report.cast, report.invalid, report.tie_rule, report.lot) + [""]
  for each in report.withdrawals { lines += transfer_lines(each, "withdrawn") + [""] }
  for each in report.rounds { lines += round_lines(each, report.cast) + [""] }

  lines
    + [last_line(report.rounds.filter(each => each.tie is not none).map(each => "{each.round}"))]
}

pub fn lines_of_board(report: BoardReport) -> List<Text> {
  var lines = heading_lines(report.cast, report.invalid, report.tie_rule, report.lot)
  lines += ["Seats: {report.seats}", "Quota: {report.quota}", ""]
  for each in report.withdrawals { lines += board_transfer_lines(each, "is withdrawn") + [""] }
  for each in report.rounds { lines += board_round_lines(each, report) + [""] }

  lines.push("Elected: {if report.winners.is_empty() { "nobody" } else { named(report.winners) }}")
  if report.winners.size < report.seats {
    lines.push("Empty seats: {report.seats - report.winners.size}")
  }

  lines
    + [last_line(report.rounds.filter(each => each.tie is not none).map(each => "{each.round}"))]
}

fn heading_lines(cast: Size, invalid: Invalid, method: Method, lot: [Text]) -> List<Text> {
  earlier = match method {
    :backwards => "earlier rounds from the latest backwards, then "
    :forwards => "earlier rounds from the first forwards, then "
    :lot => ""
  }

  [
    "Ballots cast: {cast}",
    "Invalid: {invalid.blank} blank, {invalid.repeated_candidate} with a repeated candidate, {invalid.unknown_mark} with an unknown mark",
    "Tie rule: {earlier}the lot {lot.join(", ")}",
  ]
}

fn last_line(tied: [Text]) -> Text {
  "Rounds with a tie: {if tied.is_empty() { "none" } else { tied.join(", ") }}"
}

fn round_lines(round: RoundReport, cast: Size) -> List<Text> {
  var lines: List<Text> = ["Round {round.round}"]
  lines += round.votes.map((letter, votes) => "{named([letter])} {votes}")
  lines += ["Active {round.active}", "Exhausted {round.exhausted}", "Invalid {round.invalid}"]
  lines.push("Cast {cast}")

  if round.elected is some(winner) {
    return lines + ["{named([winner])} is elected, with a majority of the active ballots."]
  }

  transfer = round.eliminated else return lines + ["Nobody is elected, since no ballot is in play."]
  lines.push("Nobody has the {round.majority} needed for a majority.")
  if round.tie is some(tie) { lines += tie_lines(tie, "last place", transfer.candidate) }
  lines + transfer_lines(transfer, "eliminated")
}

fn tie_lines(tie: TieReport, place: Str, picked: Text) -> List<Text> {
  var lines: List<Text> = ["Tie for {place}: {named(tie.between)}."]
  for each in tie.comparisons {
    if each.fewest is some(left) {
      lines.push("Of those, fewest votes in round {each.round}: {named(left)}.")
    }

    if each.most is some(left) {
      lines.push("Of those, most votes in round {each.round}: {named(left)}.")
    }
  }

  if tie.by_lot { lines.push("Of those, first in the lot: {named([picked])}.") }
  lines
}

fn transfer_lines(transfer: TransferReport, reason: Str) -> List<Text> {
  ballots = match transfer.ballots {
    0 => "no ballots to transfer."
    1 => "1 ballot to transfer:"
    else => "{transfer.ballots} ballots to transfer:"
  }

  var lines: List<Text> = ["{named([transfer.candidate])} is {reason}, with {ballots}"]
  for letter in transfer.to.keys().sorted() {
    lines.push("to {named([letter])} {transfer.to[letter]}")
  }

  if transfer.exhausted > 0 { lines.push("exhausted {transfer.exhausted}") }
  lines
}

fn board_round_lines(round: BoardRoundReport, report: BoardReport) -> List<Text> {
  var lines: List<Text> = ["Round {round.round}"]
  lines += round.votes.map((letter, votes) => "{named([letter])} {votes}")
  lines += ["Active {round.active}", "Exhausted {round.exhausted}", "Invalid {round.invalid}"]
  lines.push("Cast {report.cast}.00000")

  if round.active == 0 { lines.push("Nobody is elected, since no ballot is in play.") }
  for each in round.elected {
    lines.push(
      "{named([each])} is elected"
        + if round.votes[each].to_int(:floor) >= report.quota {
          ", having reached the quota."
        } else {
          " without the quota, since there's a seat for everyone left."
        }
    )
  }

  if round.surplus is some(transfer) {
    if round.tie is some(tie) {
      lines += tie_lines(tie, "the largest surplus", transfer.candidate)
    }

    lines += board_transfer_lines(transfer, "has a surplus")
  }

  if round.eliminated is some(transfer) {
    if round.tie is some(tie) { lines += tie_lines(tie, "last place", transfer.candidate) }
    lines += board_transfer_lines(transfer, "is eliminated")
  }

  lines
}

fn board_transfer_lines(transfer: BoardTransferReport, reason: Str) -> List<Text> {
  var rows = transfer.to.keys().sorted().map(each => "to {named([each])} {transfer.to[each]}")
  rows += ["exhausted {transfer.exhausted}", "lost to rounding {transfer.lost}"]
  rows.retain(row => not row.ends_with(" 0.00000"))

  worth = "worth {transfer.votes}{if rows.is_empty() { "." } else { ":" }}"
  ballots = match transfer.ballots {
    0 => "no ballots to transfer."
    1 => "1 ballot to transfer, {worth}"
    else => "{transfer.ballots} ballots to transfer, {worth}"
  }

  rows.insert(0, "{named([transfer.candidate])} {reason}, with {ballots}")
  rows
}

fn named(letters: [Text]) -> Text { letters.map(each => "Name {each} ({each})").join(", ") }
