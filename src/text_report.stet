// The report for people to read.
import unicode
import ./candidates { Candidate }
import ./elections { Election }
import ./ledgers { Transfer }
import ./rounds { Count, Round }
import ./ties { Tie }

pub fn render(election: Election, count: Count) -> Text {
  var sections: List<Text> = [heading(election, count)]
  for transfer in count.withdrawals {
    sections.push("{label(election, transfer.from)} is withdrawn" + movements(election, transfer))
  }

  for at, round in count.rounds {
    sections.push(
      "Round {at + 1}\n" + totals(election, round, count.cast) + decision(election, round)
    )
  }

  sections.push(list_ties(count))
  sections.join("\n")
}

fn heading(election: Election, count: Count) -> Text {
  rule = election.tie_rule
  lot = "the lot " + rule.lot.map(each => candidates.letter(each)).join(", ")
  method = match rule.method {
    :backwards => "earlier rounds from the latest backwards, then {lot}"
    :forwards => "earlier rounds from the first forwards, then {lot}"
    :lot => lot
  }

  var text = if election.title is some(title) { "{title}\n" } else { "" }
  text += "Ballots cast: {count.cast.with_commas()}\n"
  text += "Invalid: {count.invalid.blank.with_commas()} blank, "
  text += "{count.invalid.repeated_candidate.with_commas()} with a repeated candidate, "
  text += "{count.invalid.unknown_mark.with_commas()} with an unknown mark\n"
  text + "Tie rule: {method}\n"
}

fn totals(election: Election, round: Round, cast: Size) -> Text {
  var rows = round.continuing.map(each => (label(election, each), round.votes[each]))
  rows.push(("Active", round.active))
  rows.push(("Exhausted", round.exhausted))
  rows.push(("Invalid", round.invalid))
  rows.push(("Cast", cast))
  columns(rows)
}

fn decision(election: Election, round: Round) -> Text {
  needed = rounds.majority_of(round.active).with_commas()
  match round.decision {
    :no_winner => "Nobody is elected, since no ballot is in play.\n"
    :elected(winner) =>
      "{label(election, winner)} is elected, with a majority of the active ballots.\n"
    :eliminated(transfer, tie) => {
      var text = "Nobody has the {needed} needed for a majority.\n"
      if tie is some(settled) { text += disclosure(election, settled) }
      text + "{label(election, transfer.from)} is eliminated" + movements(election, transfer)
    }
  }
}

fn disclosure(election: Election, tie: Tie) -> Text {
  var text = "Tie for last place: {labels(election, tie.between)}.\n"
  for comparison in tie.comparisons {
    text += "  Of those, fewest votes in round {comparison.round}: {labels(election, comparison.left)}.\n"
  }

  if tie.is_by_lot {
    text += "  Of those, first in the lot: {label(election, tie.picked)}.\n"
  }

  text
}

// Ends the sentence that says who leaves, and lists where their ballots go.
fn movements(election: Election, transfer: Transfer) -> Text {
  if transfer.ballots == 0 { return ", with no ballots to transfer.\n" }

  var rows = transfer.recipients().map(each => ("to {label(election, each)}", transfer.to[each]))
  if transfer.exhausted > 0 { rows.push(("exhausted", transfer.exhausted)) }
  noun = if transfer.ballots == 1 { "ballot" } else { "ballots" }
  ", with {transfer.ballots.with_commas()} {noun} to transfer:\n" + columns(rows)
}

fn list_ties(count: Count) -> Text {
  var numbers = List<Text>()
  for at, round in count.rounds {
    if round.decision is :eliminated(_, some(_)) { numbers.push("{at + 1}") }
  }

  "Rounds with a tie: {if numbers.is_empty() { "none" } else { numbers.join(", ") }}\n"
}

fn columns(rows: [(Text, Size)]) -> Text {
  var cells = List<List<Text>>()
  for (name, number) in rows { cells.push(["  {name}", number.with_commas()]) }
  unicode.format_table(cells, [:left, :right])
}

fn label(election: Election, candidate: Candidate) -> Text {
  "{election.names[candidate]} ({candidates.letter(candidate)})"
}

fn labels(election: Election, group: [Candidate]) -> Text {
  group.map(each => label(election, each)).join(", ")
}
