// The report for people to read.
import unicode
import ./boards
import ./bundles
import ./candidates { Candidate }
import ./elections { Election }
import ./figures { Balance, Figure, Places, all_places }
import ./handovers { one_vote }
import ./ledgers
import ./outcomes { Outcome }
import ./papers { Invalid }
import ./one_seat
import ./ties { Tie }

const no_winner = "Nobody is elected, since no ballot is in play.\n"

pub fn render(election: Election, outcome: Outcome, places: Places) -> Text {
  match outcome {
    :one_seat(count) => render_one_seat(election, count)
    :board(count) => render_board(election, count, places)
  }
}

fn render_one_seat(election: Election, count: one_seat.Count) -> Text {
  var sections: List<Text> = [heading(election, count.cast, count.invalid)]
  for transfer in count.withdrawals {
    sections.push("{label(election, transfer.from)} is withdrawn" + movements(election, transfer))
  }

  for at, round in count.rounds {
    sections.push(
      "Round {at + 1}\n" + totals(election, round, count.cast) + decision(election, round)
    )
  }

  sections.push(list_ties(count.rounds.map(round => round.decision is :eliminated(_, some(_)))))
  sections.join("\n")
}

fn render_board(election: Election, count: boards.Count, places: Places) -> Text {
  var terms = "Seats: {count.terms.seats}\nQuota: {(count.terms.quota / one_vote).with_commas()}\n"
  if places < all_places {
    terms += "Rounded: votes are counted to {all_places} decimal places and shown to {places}, "
    terms += "so totals that look equal may differ\n"
  }

  var sections: List<Text> = [heading(election, count.cast, count.invalid) + terms]
  for transfer in count.withdrawals {
    sections.push(board_transfer(election, transfer, "is withdrawn", places))
  }

  for at, round in count.rounds {
    sections.push(
      "Round {at + 1}\n"
        + board_totals(election, round, count.cast, places)
        + board_decision(election, round, places)
    )
  }

  sections.push(
    list_winners(election, count) + list_ties(count.rounds.map(round => round.tie() is not none))
  )
  sections.join("\n")
}

fn heading(election: Election, cast: Size, invalid: Invalid) -> Text {
  rule = election.tie_rule
  lot = "the lot " + rule.lot.map(each => candidates.letter(each)).join(", ")
  method = match rule.method {
    :backwards => "earlier rounds from the latest backwards, then {lot}"
    :forwards => "earlier rounds from the first forwards, then {lot}"
    :lot => lot
  }

  var text = if election.title is some(title) { "{title}\n" } else { "" }
  text += "Ballots cast: {cast.with_commas()}\n"
  text += "Invalid: {invalid.blank.with_commas()} blank, "
  text += "{invalid.repeated_candidate.with_commas()} with a repeated candidate, "
  text += "{invalid.unknown_mark.with_commas()} with an unknown mark\n"
  text + "Tie rule: {method}\n"
}

fn totals(election: Election, round: one_seat.Round, cast: Size) -> Text {
  var rows = round.continuing.map(each => (label(election, each), round.votes[each]))
  rows.push(("Active", round.active))
  rows.push(("Exhausted", round.exhausted))
  rows.push(("Invalid", round.invalid))
  rows.push(("Cast", cast))
  columns(rows)
}

fn decision(election: Election, round: one_seat.Round) -> Text {
  needed = one_seat.majority_of(round.active).with_commas()
  match round.decision {
    :no_winner => no_winner
    :elected(winner) =>
      "{label(election, winner)} is elected, with a majority of the active ballots.\n"
    :eliminated(transfer, tie) => {
      var text = "Nobody has the {needed} needed for a majority.\n"
      if tie is some(settled) { text += disclosure(election, settled) }
      text + "{label(election, transfer.from)} is eliminated" + movements(election, transfer)
    }
  }
}

fn disclosure(election: Election, tie: Tie) -> Text {
  place = match tie.extreme {
    :fewest => "last place"
    :most => "the largest surplus"
  }

  var text = "Tie for {place}: {labels(election, tie.between)}.\n"
  for comparison in tie.comparisons {
    text += "  Of those, {tie.extreme.name} votes in round {comparison.round}: {labels(election, comparison.left)}.\n"
  }

  if tie.is_by_lot {
    text += "  Of those, first in the lot: {label(election, tie.picked)}.\n"
  }

  text
}

// Ends the sentence that says who leaves, and lists where their ballots go.
fn movements(election: Election, transfer: ledgers.Transfer) -> Text {
  if transfer.ballots == 0 { return ", with no ballots to transfer.\n" }

  var rows = transfer.recipients().map(each => ("to {label(election, each)}", transfer.to[each]))
  if transfer.exhausted > 0 { rows.push(("exhausted", transfer.exhausted)) }
  ", with {number_of_ballots(transfer.ballots)} to transfer:\n" + columns(rows)
}

fn board_totals(election: Election, round: boards.Round, cast: Size, places: Places) -> Text {
  balance = Balance.of(round.active, round.exhausted, round.invalid, places)
  var rows =
    round.continuing().map(each => (label(election, each), Figure.of(round.votes[each], places)))
  rows.push(("Active", balance.active))
  rows.push(("Exhausted", balance.exhausted))
  rows.push(("Invalid", balance.invalid))
  rows.push(("Cast", Figure.of(cast * one_vote, places)))
  align(rows, decimal)
}

fn board_decision(election: Election, round: boards.Round, places: Places) -> Text {
  elected = announce(election, round.reached_quota, "is elected, having reached the quota")
  tie = round.tie().map(settled => disclosure(election, settled)) else ""
  elected + tie + match round.decision {
    :surplus(transfer, _) => board_transfer(election, transfer, "has a surplus", places)
    :eliminated(transfer, _) => board_transfer(election, transfer, "is eliminated", places)
    :seats_filled => ""
    :rest_elected(rest) => announce(
      election,
      rest,
      "is elected without the quota, since there's a seat for everyone left",
    )
    :no_winner => no_winner
  }
}

fn announce(election: Election, group: [Candidate], news: Str) -> Text {
  group.map(each => "{label(election, each)} {news}.\n").join("")
}

fn board_transfer(
  election: Election,
  transfer: bundles.Transfer,
  reason: Str,
  places: Places,
) -> Text {
  opening = "{label(election, transfer.handover.from)} {reason}, with {number_of_ballots(transfer.ballots)} to transfer"
  if transfer.ballots == 0 { return "{opening}.\n" }

  var rows = transfer.recipients().map(each => ("to {label(election, each)}", transfer.to[each]))
  if transfer.exhausted > 0 { rows.push(("exhausted", transfer.exhausted)) }
  if transfer.lost > 0 { rows.push(("lost to rounding", transfer.lost)) }
  sentence = "{opening}, worth {decimal(Figure.of(transfer.handover.votes(), places))}"
  if rows.is_empty() { return "{sentence}.\n" }
  "{sentence}:\n" + align(rows, worth => decimal(Figure.of(worth, places)))
}

fn number_of_ballots(number: Size) -> Text {
  match number {
    0 => "no ballots"
    1 => "1 ballot"
    else => "{number.with_commas()} ballots"
  }
}

fn list_winners(election: Election, count: boards.Count) -> Text {
  text =
    "Elected: {if count.winners.is_empty() { "nobody" } else { labels(election, count.winners) }}\n"
  if count.empty_seats() == 0 { text } else { text + "Empty seats: {count.empty_seats()}\n" }
}

fn list_ties(has_tie_by_round: [Bool]) -> Text {
  var numbers = List<Text>()
  for at, has_tie in has_tie_by_round {
    if has_tie { numbers.push("{at + 1}") }
  }

  "Rounds with a tie: {if numbers.is_empty() { "none" } else { numbers.join(", ") }}\n"
}

fn columns(rows: [(Text, Size)]) -> Text { align(rows, number => number.with_commas()) }

fn decimal(figure: Figure) -> Text { figure.text().with_commas() }

fn align<T>(rows: [(Text, T)], figure: fn(T) -> Text) -> Text {
  var cells = List<List<Text>>()
  for (name, number) in rows { cells.push(["  {name}", figure(number)]) }
  unicode.format_table(cells, [:left, :right])
}

fn label(election: Election, candidate: Candidate) -> Text {
  "{election.names[candidate]} ({candidates.letter(candidate)})"
}

fn labels(election: Election, group: [Candidate]) -> Text {
  group.map(each => label(election, each)).join(", ")
}
