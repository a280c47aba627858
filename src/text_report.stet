// The report for people to read.
import unicode
import ./boards
import ./candidates { Candidate }
import ./elections { Election }
import ./figures { Places, all_places }
import ./handovers { one_vote }
import ./outcomes { Outcome }
import ./papers { Invalid }
import ./summaries { Event, RoundSummary, Summary, TransferSummary }
import ./ties { Tie }

pub fn render(election: Election, outcome: Outcome, places: Places) -> Text {
  summary = Summary.of(outcome, places)
  (terms, winners) = match outcome {
    :one_seat(_) => ("", "")
    :board(count) => (list_terms(count.terms, places), list_winners(election, count))
  }

  var sections: List<Text> = [heading(election, summary.cast, summary.invalid) + terms]
  for transfer in summary.withdrawals {
    sections.push(movements(election, transfer, "is withdrawn"))
  }

  for at, round in summary.rounds {
    events = round.events.map(event => tell(election, event)).join("")
    sections.push("Round {at + 1}\n" + totals(election, round) + events)
  }

  sections.push(winners + list_ties(summary.rounds))
  sections.join("\n")
}

fn heading(election: Election, cast: Size, invalid: Invalid) -> Text {
  rule = election.tie_rule
  lot = "the lot " + rule.lot.map(each => candidates.letter(each)).join(", ")
  method = match rule.method {
    :backwards => "earlier rounds from the latest backwards, then {lot}"
    :forwards => "earlier rounds from the first forwards, then {lot}"
    :lot => lot
  }

  var text = if election.title is some(title) { "{title}\n" } else { "" }
  text += "Ballots cast: {cast.with_commas()}\n"
  text += "Invalid: {invalid.blank.with_commas()} blank, "
  text += "{invalid.repeated_candidate.with_commas()} with a repeated candidate, "
  text += "{invalid.unknown_mark.with_commas()} with an unknown mark\n"
  text + "Tie rule: {method}\n"
}

fn list_terms(terms: boards.Terms, places: Places) -> Text {
  var text = "Seats: {terms.seats}\nQuota: {(terms.quota / one_vote).with_commas()}\n"
  if places < all_places {
    text += "Rounded: votes are counted to {all_places} decimal places and shown to {places}, "
    text += "so totals that look equal may differ\n"
  }

  text
}

fn totals(election: Election, round: RoundSummary) -> Text {
  var rows = round.votes.map(((each, votes)) => (label(election, each), votes))
  rows.push(("Active", round.active))
  rows.push(("Exhausted", round.exhausted))
  rows.push(("Invalid", round.invalid))
  rows.push(("Cast", round.cast))
  columns(rows)
}

fn tell(election: Election, event: Event) -> Text {
  match event {
    :majority(winner) =>
      "{label(election, winner)} is elected, with a majority of the active ballots.\n"
    :no_majority(needed) => "Nobody has the {needed.with_commas()} needed for a majority.\n"
    :reached_quota(winner) => "{label(election, winner)} is elected, having reached the quota.\n"
    :elected_without_quota(winner) => "{label(election, winner)} is elected without the quota, since there's a seat for everyone left.\n"
    :no_winner => "Nobody is elected, since no ballot is in play.\n"
    :tie(tie) => disclosure(election, tie)
    :surplus(transfer) => movements(election, transfer, "has a surplus")
    :eliminated(transfer) => movements(election, transfer, "is eliminated")
  }
}

fn disclosure(election: Election, tie: Tie) -> Text {
  place = match tie.extreme {
    :fewest => "last place"
    :most => "the largest surplus"
  }

  var text = "Tie for {place}: {labels(election, tie.between)}.\n"
  for comparison in tie.comparisons {
    text += "  Of those, {tie.extreme.name} votes in round {comparison.round}: {labels(election, comparison.left)}.\n"
  }

  if tie.is_by_lot {
    text += "  Of those, first in the lot: {label(election, tie.picked)}.\n"
  }

  text
}

// Says whose ballots move and why, and lists where they go.
fn movements(election: Election, transfer: TransferSummary, reason: Str) -> Text {
  var sentence = "{label(election, transfer.from)} {reason}, "
  sentence += "with {number_of_ballots(transfer.ballots)} to transfer"
  if transfer.ballots > 0 and transfer.worth is some(worth) { sentence += ", worth {worth}" }

  var rows = transfer.to.map(((each, votes)) => ("to {label(election, each)}", votes))
  if transfer.exhausted is some(votes) { rows.push(("exhausted", votes)) }
  if transfer.lost is some(votes) { rows.push(("lost to rounding", votes)) }
  if rows.is_empty() { "{sentence}.\n" } else { "{sentence}:\n" + columns(rows) }
}

fn number_of_ballots(number: Size) -> Text {
  match number {
    0 => "no ballots"
    1 => "1 ballot"
    else => "{number.with_commas()} ballots"
  }
}

fn list_winners(election: Election, count: boards.Count) -> Text {
  text =
    "Elected: {if count.winners.is_empty() { "nobody" } else { labels(election, count.winners) }}\n"
  if count.empty_seats() == 0 { text } else { text + "Empty seats: {count.empty_seats()}\n" }
}

fn list_ties(rounds: [RoundSummary]) -> Text {
  var numbers = List<Text>()
  for at, round in rounds {
    if round.events.any(event => event is :tie(_)) { numbers.push("{at + 1}") }
  }

  "Rounds with a tie: {if numbers.is_empty() { "none" } else { numbers.join(", ") }}\n"
}

fn columns(rows: [(Text, Text)]) -> Text {
  var cells = List<List<Text>>()
  for (name, votes) in rows { cells.push(["  {name}", votes]) }
  unicode.format_table(cells, [:left, :right])
}

fn label(election: Election, candidate: Candidate) -> Text {
  "{election.names[candidate]} ({candidates.letter(candidate)})"
}

fn labels(election: Election, group: [Candidate]) -> Text {
  group.map(each => label(election, each)).join(", ")
}
