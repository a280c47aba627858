import ./helpers { ledger_of }
import ./ties { TieRule }

fn two_seats(rankings: [List<Candidate>]) -> Text {
  tie_rule = TieRule { method: :lot, lot: [0, 1, 2, 3] }
  election = Election {
    title: none,
    names: ["Ada", "Bo", "Cy", "Dev"],
    tie_rule,
    cast: rankings.size,
  }

  render_board(election, boards.count(ledger_of(rankings), 4, 2, [], tie_rule))
}

fn times(number: Size, ranking: [Candidate]) -> List<List<Candidate>> {
  List.filled(number, copy ranking)
}

test "a board's numbers have their thousands grouped" {
  report = two_seats(times(3000, [0, 1]))
  expect report.contains("Seats: 2\nQuota: 1,001\n")
  expect report.contains("""
      Invalid        0.00000
      Cast       3,000.00000
    Ada (A) is elected, having reached the quota.
    Ada (A) has a surplus, with 3,000 ballots to transfer, worth 1,999.00000:
      to Bo (B)         1,998.99000
      lost to rounding      0.01000

    """)
}

test "a transfer has no row of zero, and ends in a full stop if none is left" {
  report = two_seats(times(100_001, [0, 1, 2]) + times(99_999, [2]) + times(99_998, [3]))
  expect report.contains(
    "100,001 ballots to transfer, worth 1.00000:\n  lost to rounding  1.00000\n\n"
  )
  expect report.contains(
    "Bo (B) is eliminated, with 100,001 ballots to transfer, worth 0.00000.\n\n"
  )
}
