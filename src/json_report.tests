import random
import ./board_model
import ./candidates { CandidateCount }
import ./helpers { any_ranking, ledger_of, shuffled }
import ./model { Poll }
import ./ties { TieRule }

// Most voters follow one of a few slates, so surpluses are large, and are passed on many times.
test "a board with slates matches a plain count" (
  seed: u64,
  count: CandidateCount,
  method: Method,
) {
  var rng = random.new(seed)
  slates = List.filled_by(1 + rng.below(4), _ => any_ranking(edit rng, count))
  rankings = List.filled_by(rng.below(300), _ => {
    if rng.below(5) == 0 { any_ranking(edit rng, count) } else { slates[rng.below(slates.size)] }
  })

  seats = 1 + rng.below(count)
  withdrawn = List.filled_by(rng.below(3), _ => Candidate(rng.below(count)))
  tie_rule = TieRule { method, lot: shuffled(edit rng, count) }
  poll = Poll {
    letters: letters(everyone(count)),
    method,
    lot: letters(tie_rule.lot),
    papers: rankings.map(ranking => letters(ranking).join("")),
    withdrawn: letters(withdrawn),
  }

  election = Election {
    title: none,
    names: poll.letters.map(each => "Name {each}"),
    tie_rule,
    seats,
    cast: rankings.size,
  }

  report =
    render_board(election, boards.count(ledger_of(rankings), count, seats, withdrawn, tie_rule), 5)
  expect json.decode_strict<board_model.BoardReport>(report)
    == board_model.expected_report(poll, seats)
}

test "a round adds up when active and exhausted both end in a half" {
  rankings: List<List<Candidate>> = [[0, 1], [0, 1], [0], [0], [1], [1], [2], [2]]
  tie_rule = TieRule { method: :lot, lot: [0, 1, 2] }
  election = Election {
    title: none,
    names: ["Ada", "Bo", "Cy"],
    tie_rule,
    seats: 2,
    cast: rankings.size,
  }

  report = render_board(election, boards.count(ledger_of(rankings), 3, 2, [], tie_rule), places: 0)

  rounds = json.decode_strict<BoardReport<Int>>(report).rounds
  expect rounds.map(round => (round.active, round.exhausted)) == [(8, 0), (8, 0), (6, 2)]
  expect rounds[0].surplus?.exhausted == 1
}
