// A slow and obvious count, written from SPEC.md and NOTES.md. It keeps ballots as text, never
// changes one, and counts every round afresh. It shares only the report's types with the program.
import ./json_report { ComparisonReport, Report, RoundReport, TieReport, TransferReport }
import ./papers { Invalid }
import ./ties { Method }

// Candidates are letters. A paper is a line of the file, and may be invalid.
pub data Poll {
  letters: List<Text>,
  method: Method,
  lot: List<Text>,
  papers: List<Text>,
  withdrawn: List<Text>,
}

fn unquoted(paper: Str) -> Text {
  [before, inside, after] = paper.split('"').list() else return paper
  if (before + after).replace(" ", "").is_empty() { inside } else { paper }
}

// Whatever follows a cell's first mark is given as `?`.
fn marks_on(paper: Str) -> List<Text> {
  cells = paper.replace("\t", ",").split(',').map(cell => cell.replace(" ", ""))
  var marks = List<Text>()
  for cell in cells {
    for at, char in cell.char_list() {
      marks.push(if at > 0 and cells.size > 1 { "?" } else { "{char}" })
    }
  }

  marks
}

// Returns the valid ballots' rankings, and how many are invalid.
pub fn sort_papers(poll: Poll) -> (List<List<Text>>, Invalid) {
  var invalid = Invalid {}, valid = List<List<Text>>()
  for paper in poll.papers {
    marks = marks_on(unquoted(paper.trim_prefix("\u{feff}")))
    mistake = List
      .filled_by(marks.size, at => at)
      .first_where(at => not poll.letters.has(marks[at]) or marks[..at].has(marks[at]))
    if marks.is_empty() or marks == ["-"] {
      invalid.blank += 1
    } else if mistake is some(at) {
      if poll.letters.has(marks[at]) {
        invalid.repeated_candidate += 1
      } else {
        invalid.unknown_mark += 1
      }
    } else {
      valid.push(marks)
    }
  }

  (valid, invalid)
}

pub fn expected_report(poll: Poll) -> Report {
  (valid, invalid) = sort_papers(poll)
  standing = poll.letters.filter(each => not poll.withdrawn.has(each))
  rounds = count_rounds(poll, valid, standing)
  Report {
    title: none,
    candidates: Map.of(poll.letters, each => (each, "Name {each}")),
    tie_rule: poll.method,
    lot: poll.lot,
    cast: poll.papers.size,
    invalid,
    withdrawals: poll.letters
      .filter(each => poll.withdrawn.has(each))
      .map(each => moves(valid, each, poll.letters, standing)),
    rounds,
    winner: rounds[rounds.size - 1].elected,
  }
}

fn count_rounds(poll: Poll, valid: [List<Text>], standing: [Text]) -> List<RoundReport> {
  var rounds = List<RoundReport>(), left = copy standing
  loop {
    votes = Map.of(left, each => (each, valid.count(ranking => favorite(ranking, left) == each)))
    active = valid.count(ranking => favorite(ranking, left) is not none)
    var round = RoundReport {
      round: rounds.size + 1,
      votes: Map.of(left, each => (each, Size(votes[each]))),
      active,
      exhausted: valid.size - active,
      invalid: poll.papers.size - valid.size,
      majority: (active + 1).ceil_div(2),
      elected: left.first_where(each => votes[each] > active - votes[each]),
    }

    if active == 0 or round.elected is not none { return rounds + [round] }

    last = fewest_in(round, left)
    (loser, tie) = break_tie(poll, last, rounds)
    if last.size > 1 { round.tie = tie }
    after = left.filter(each => each != loser)
    round.eliminated = moves(valid, loser, left, after)
    rounds.push(round)
    left = after
  }
}

fn favorite(ranking: [Text], among: [Text]) -> Text? {
  ranking.first_where(each => among.has(each))
}

fn fewest_in(round: RoundReport, among: [Text]) -> List<Text> {
  among.filter(each => among.all(other => round.votes[each] <= round.votes[other]))
}

fn break_tie(poll: Poll, tied: [Text], earlier: [RoundReport]) -> (Text, TieReport) {
  consulted: List<RoundReport> = match poll.method {
    :forwards => earlier
    :backwards => earlier.reversed()
    :lot => []
  }

  var tie = TieReport { between: tied, comparisons: [], by_lot: false }, left = copy tied
  for round in consulted {
    if fewest_in(round, left) == left { continue }
    left = fewest_in(round, left)
    tie.comparisons.push(ComparisonReport { round: round.round, fewest: left })
  }

  tie.by_lot = left.size > 1
  (poll.lot.filter(each => left.has(each))[0], tie)
}

fn moves(valid: [List<Text>], from: Text, before: [Text], after: [Text]) -> TransferReport {
  moving = valid.filter(ranking => favorite(ranking, before) == from)
  var report = TransferReport { candidate: from, ballots: moving.size, to: Map(), exhausted: 0 }
  for ranking in moving {
    if favorite(ranking, after) is some(next) {
      report.to.get_or_insert(next, 0) += 1
    } else {
      report.exhausted += 1
    }
  }

  report
}
