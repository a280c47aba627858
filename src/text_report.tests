import ./helpers { ledger_of }
import ./ties { TieRule }

fn two_seat_report(rankings: [List<Candidate>], places: Places = 5) -> Text {
  tie_rule = TieRule { method: :lot, lot: [0, 1, 2, 3] }
  election = Election {
    title: none,
    names: ["Ada", "Bo", "Cy", "Dev"],
    tie_rule,
    seats: 2,
    cast: rankings.size,
  }

  count =
    boards.count(ledger_of(rankings), election.candidate_count(), election.seats, [], tie_rule)
  render(election, :board(count), places)
}

fn times(number: Size, ranking: [Candidate]) -> List<List<Candidate>> {
  List.filled(number, copy ranking)
}

test "a board's numbers have their thousands grouped" {
  report = two_seat_report(times(3000, [0, 1]))
  expect report.contains("Seats: 2\nQuota: 1,001\n")
  expect report.contains("""
      Invalid        0.00000
      Cast       3,000.00000
    Ada (A) is elected, having reached the quota.
    Ada (A) has a surplus, with 3,000 ballots to transfer, worth 1,999.00000:
      to Bo (B)         1,998.99000
      lost to rounding      0.01000

    """)
}

test "a transfer has no row of zero, and ends in a full stop if none is left" {
  report = two_seat_report(times(100_001, [0, 1, 2]) + times(99_999, [2]) + times(99_998, [3]))
  expect report.contains(
    "100,001 ballots to transfer, worth 1.00000:\n  lost to rounding  1.00000\n\n"
  )
  expect report.contains(
    "Bo (B) is eliminated, with 100,001 ballots to transfer, worth 0.00000.\n\n"
  )
}

test "with fewer places, columns are narrower, and a row that reads as zero stays" {
  expect two_seat_report(times(3000, [0, 1]), places: 1).contains("""
      Invalid        0.0
      Cast       3,000.0
    Ada (A) is elected, having reached the quota.
    Ada (A) has a surplus, with 3,000 ballots to transfer, worth 1,999.0:
      to Bo (B)         1,999.0
      lost to rounding      0.0

    """)
}

test "a figure that's rounded up to a thousand is grouped" {
  report = two_seat_report(times(1501, [0, 1]), places: 0)
  expect report.contains("worth 1,000:\n  to Bo (B)         1,000\n  lost to rounding      0\n")
}

test "a round adds up when active and exhausted both end in a half" {
  report =
    two_seat_report(times(2, [0, 1]) + times(2, [0]) + times(2, [1]) + times(2, [2]), places: 0)
  expect report.contains("""
      to Bo (B)  1
      exhausted  1

    Round 2
      Ada (A)    3
      Bo (B)     3
      Cy (C)     2
      Dev (D)    0
      Active     8
      Exhausted  0
      Invalid    0
      Cast       8

    """)
}
