// The lines that the text report should have, without their padding, for the plain count's report.
// Its elections have no title, and fewer than a thousand ballots.
import ./json_report { Report, RoundReport, TieReport, TransferReport }

pub fn lines_of(report: Report) -> List<Text> {
  invalid = report.invalid
  earlier = match report.tie_rule {
    :backwards => "earlier rounds from the latest backwards, then "
    :forwards => "earlier rounds from the first forwards, then "
    :lot => ""
  }

  var lines: List<Text> = [
    "Ballots cast: {report.cast}",
    "Invalid: {invalid.blank} blank, {invalid.repeated_candidate} with a repeated candidate, {invalid.unknown_mark} with an unknown mark",
    "Tie rule: {earlier}the lot {report.lot.join(", ")}",
    "",
  ]
  for each in report.withdrawals { lines += transfer_lines(each, "withdrawn") + [""] }
  for each in report.rounds { lines += round_lines(each, report.cast) + [""] }

  tied = report.rounds.filter(each => each.tie is not none).map(each => "{each.round}")
  lines + ["Rounds with a tie: {if tied.is_empty() { "none" } else { tied.join(", ") }}"]
}

fn round_lines(round: RoundReport, cast: Size) -> List<Text> {
  var lines: List<Text> = ["Round {round.round}"]
  lines += round.votes.map((letter, votes) => "{named([letter])} {votes}")
  lines += ["Active {round.active}", "Exhausted {round.exhausted}", "Invalid {round.invalid}"]
  lines.push("Cast {cast}")

  if round.elected is some(winner) {
    return lines + ["{named([winner])} is elected, with a majority of the active ballots."]
  }

  transfer = round.eliminated else return lines + ["Nobody is elected, since no ballot is in play."]
  lines.push("Nobody has the {round.majority} needed for a majority.")
  if round.tie is some(tie) { lines += tie_lines(tie, transfer.candidate) }
  lines + transfer_lines(transfer, "eliminated")
}

fn tie_lines(tie: TieReport, loser: Text) -> List<Text> {
  var lines: List<Text> = ["Tie for last place: {named(tie.between)}."]
  for each in tie.comparisons {
    if each.fewest is some(left) {
      lines.push("Of those, fewest votes in round {each.round}: {named(left)}.")
    }
  }

  if tie.by_lot { lines.push("Of those, first in the lot: {named([loser])}.") }
  lines
}

fn transfer_lines(transfer: TransferReport, reason: Str) -> List<Text> {
  ballots = match transfer.ballots {
    0 => "no ballots to transfer."
    1 => "1 ballot to transfer:"
    else => "{transfer.ballots} ballots to transfer:"
  }

  var lines: List<Text> = ["{named([transfer.candidate])} is {reason}, with {ballots}"]
  for letter in transfer.to.keys().sorted() {
    lines.push("to {named([letter])} {transfer.to[letter]}")
  }

  if transfer.exhausted > 0 { lines.push("exhausted {transfer.exhausted}") }
  lines
}

fn named(letters: [Text]) -> Text { letters.map(each => "Name {each} ({each})").join(", ") }
