// How `--decimals` shows a board's votes.
import json
import server/scenarios { CommandResult }
import ../board_model { BoardReport }
import ../by_hand
import ../election_texts { body, copies, header }
import ../figures { Places }
import ../main { chair, run_both_ways, unpadded_lines, with_tool }
import ../ties { Method }
import ./polls { any_poll, run_poll }

fn board_of_102() -> Text {
  for_ada = copies([(17, "AB"), (30, "AC"), (9, "AD"), (1, "A")])
  others = copies([(7, "B"), (23, "C"), (14, "D"), (1, "-")])
  header(among: 4, :backwards, seats: 2) + body(for_ada + others)
}

fn board_of_12() -> Text {
  lines = copies([(5, "AB"), (2, "AC"), (2, "B"), (2, "C"), (1, "-")])
  header(among: 3, :backwards, seats: 2) + body(lines)
}

test "`--decimals` changes nothing for one seat" with scenarios {
  five_ballots = header(among: 3, :backwards, lot: "ABC") + body("A\nA\nB\nB\nCB\n")
  election = each(chair, five_ballots[..])
  options = each("", "--json", "-w B")
  with_tool(() => {
    expected = run_both_ways(election, options)
    expect expected.exit_code == 0
    for places in 0..=5 {
      expect run_both_ways(election, "{options} --decimals {places}") == expected
    }
  })
}

test "`--decimals 5` shows every place" with scenarios {
  with_tool(() => {
    expect run_both_ways(board_of_12(), "--decimals 5") == CommandResult {
      stdout: """
        Ballots cast: 12
        Invalid: 1 blank, 0 with a repeated candidate, 0 with an unknown mark
        Tie rule: earlier rounds from the latest backwards, then the lot A, B, C
        Seats: 2
        Quota: 4

        Round 1
          Ada (A)     7.00000
          Bo (B)      2.00000
          Cy (C)      2.00000
          Active     11.00000
          Exhausted   0.00000
          Invalid     1.00000
          Cast       12.00000
        Ada (A) is elected, having reached the quota.
        Ada (A) has a surplus, with 7 ballots to transfer, worth 3.00000:
          to Bo (B)         2.14285
          to Cy (C)         0.85714
          lost to rounding  0.00001

        Round 2
          Ada (A)     4.00000
          Bo (B)      4.14285
          Cy (C)      2.85714
          Active     10.99999
          Exhausted   0.00001
          Invalid     1.00000
          Cast       12.00000
        Bo (B) is elected, having reached the quota.

        Elected: Ada (A), Bo (B)
        Rounds with a tie: none

        """,
    }
  })
}

test "a board with two decimal places" with scenarios {
  with_tool(() => {
    expect run_both_ways(board_of_102(), "--decimals 2") == CommandResult {
      stdout: """
        Ballots cast: 102
        Invalid: 1 blank, 0 with a repeated candidate, 0 with an unknown mark
        Tie rule: earlier rounds from the latest backwards, then the lot A, B, C, D
        Seats: 2
        Quota: 34
        Rounded: votes are counted to 5 decimal places and shown to 2, so totals that look equal may differ

        Round 1
          Ada (A)     57.00
          Bo (B)       7.00
          Cy (C)      23.00
          Dev (D)     14.00
          Active     101.00
          Exhausted    0.00
          Invalid      1.00
          Cast       102.00
        Ada (A) is elected, having reached the quota.
        Ada (A) has a surplus, with 57 ballots to transfer, worth 23.00:
          to Bo (B)          6.86
          to Cy (C)         12.11
          to Dev (D)         3.63
          exhausted          0.40
          lost to rounding   0.00

        Round 2
          Ada (A)     34.00
          Bo (B)      13.86
          Cy (C)      35.11
          Dev (D)     17.63
          Active     100.60
          Exhausted    0.40
          Invalid      1.00
          Cast       102.00
        Cy (C) is elected, having reached the quota.

        Elected: Ada (A), Cy (C)
        Rounds with a tie: none

        """,
    }
  })
}

test "totals that only print alike aren't a tie" with scenarios {
  election = header(among: 4, :backwards, seats: 2)
    + body(copies([(6, "AB"), (3, "AD"), (3, "A"), (5, "BA"), (3, "C"), (2, "DB"), (1, "-")]))
  with_tool(() => {
    expect run_both_ways(election, "--decimals 1") == CommandResult {
      stdout: """
        Ballots cast: 23
        Invalid: 1 blank, 0 with a repeated candidate, 0 with an unknown mark
        Tie rule: earlier rounds from the latest backwards, then the lot A, B, C, D
        Seats: 2
        Quota: 8
        Rounded: votes are counted to 5 decimal places and shown to 1, so totals that look equal may differ

        Round 1
          Ada (A)    12.0
          Bo (B)      5.0
          Cy (C)      3.0
          Dev (D)     2.0
          Active     22.0
          Exhausted   0.0
          Invalid     1.0
          Cast       23.0
        Ada (A) is elected, having reached the quota.
        Ada (A) has a surplus, with 12 ballots to transfer, worth 4.0:
          to Bo (B)         2.0
          to Dev (D)        1.0
          exhausted         1.0
          lost to rounding  0.0

        Round 2
          Ada (A)     8.0
          Bo (B)      7.0
          Cy (C)      3.0
          Dev (D)     3.0
          Active     21.0
          Exhausted   1.0
          Invalid     1.0
          Cast       23.0
        Dev (D) is eliminated, with 5 ballots to transfer, worth 3.0:
          to Bo (B)  2.0
          exhausted  1.0

        Round 3
          Ada (A)     8.0
          Bo (B)      9.0
          Cy (C)      3.0
          Active     20.0
          Exhausted   2.0
          Invalid     1.0
          Cast       23.0
        Bo (B) is elected, having reached the quota.

        Elected: Ada (A), Bo (B)
        Rounds with a tie: none

        """,
    }
  })
}

test "a shortened report says that totals which look equal may differ" with scenarios {
  election = "seats: 2\n" + header(among: 3) + body("AB\nA\nA\nA\nA\nB\nB\nC\nC\n")
  with_tool(() => {
    expect run_both_ways(election, "--decimals 2 --decimals 0") == CommandResult {
      stdout: """
        Ballots cast: 9
        Invalid: 0 blank, 0 with a repeated candidate, 0 with an unknown mark
        Tie rule: the lot A, B, C
        Seats: 2
        Quota: 4
        Rounded: votes are counted to 5 decimal places and shown to 0, so totals that look equal may differ

        Round 1
          Ada (A)    5
          Bo (B)     2
          Cy (C)     2
          Active     9
          Exhausted  0
          Invalid    0
          Cast       9
        Ada (A) is elected, having reached the quota.
        Ada (A) has a surplus, with 5 ballots to transfer, worth 1:
          to Bo (B)  0
          exhausted  1

        Round 2
          Ada (A)    4
          Bo (B)     2
          Cy (C)     2
          Active     8
          Exhausted  1
          Invalid    0
          Cast       9
        Cy (C) is eliminated, with 2 ballots to transfer, worth 2:
          exhausted  2

        Round 3
          Ada (A)    4
          Bo (B)     2
          Active     6
          Exhausted  3
          Invalid    0
          Cast       9
        Bo (B) is elected without the quota, since there's a seat for everyone left.

        Elected: Ada (A), Bo (B)
        Rounds with a tie: none

        """,
    }
  })
}

test "a half goes up, except in a round's exhausted total" with scenarios {
  election = header(among: 3, seats: 2) + body("AB\nAB\nA\nA\nB\nB\nC\nC\n")
  with_tool(() => {
    expect run_both_ways(election, "--decimals 0") == CommandResult {
      stdout: """
        Ballots cast: 8
        Invalid: 0 blank, 0 with a repeated candidate, 0 with an unknown mark
        Tie rule: the lot A, B, C
        Seats: 2
        Quota: 3
        Rounded: votes are counted to 5 decimal places and shown to 0, so totals that look equal may differ

        Round 1
          Ada (A)    4
          Bo (B)     2
          Cy (C)     2
          Active     8
          Exhausted  0
          Invalid    0
          Cast       8
        Ada (A) is elected, having reached the quota.
        Ada (A) has a surplus, with 4 ballots to transfer, worth 1:
          to Bo (B)  1
          exhausted  1

        Round 2
          Ada (A)    3
          Bo (B)     3
          Cy (C)     2
          Active     8
          Exhausted  0
          Invalid    0
          Cast       8
        Cy (C) is eliminated, with 2 ballots to transfer, worth 2:
          exhausted  2

        Round 3
          Ada (A)    3
          Bo (B)     3
          Active     6
          Exhausted  2
          Invalid    0
          Cast       8
        Bo (B) is elected without the quota, since there's a seat for everyone left.

        Elected: Ada (A), Bo (B)
        Rounds with a tie: none

        """,
    }
  })
}

test "a recount in whole votes" with scenarios {
  election = header(among: 4, :backwards, seats: 2) + body(copies([
    (1302, "AB"),
    (401, "AC"),
    (50, "A"),
    (150, "DA"),
    (700, "B"),
    (998, "C"),
    (3, "-"),
  ]))
  with_tool(() => {
    expect run_both_ways(election, "--decimals 0 --withdraw D") == CommandResult {
      stdout: """
        Ballots cast: 3,604
        Invalid: 3 blank, 0 with a repeated candidate, 0 with an unknown mark
        Tie rule: earlier rounds from the latest backwards, then the lot A, B, C, D
        Seats: 2
        Quota: 1,201
        Rounded: votes are counted to 5 decimal places and shown to 0, so totals that look equal may differ

        Dev (D) is withdrawn, with 150 ballots to transfer, worth 150:
          to Ada (A)  150

        Round 1
          Ada (A)    1,903
          Bo (B)       700
          Cy (C)       998
          Active     3,601
          Exhausted      0
          Invalid        3
          Cast       3,604
        Ada (A) is elected, having reached the quota.
        Ada (A) has a surplus, with 1,903 ballots to transfer, worth 702:
          to Bo (B)         480
          to Cy (C)         148
          exhausted          74
          lost to rounding    0

        Round 2
          Ada (A)    1,201
          Bo (B)     1,180
          Cy (C)     1,146
          Active     3,527
          Exhausted     74
          Invalid        3
          Cast       3,604
        Cy (C) is eliminated, with 1,399 ballots to transfer, worth 1,146:
          exhausted  1,146

        Round 3
          Ada (A)    1,201
          Bo (B)     1,180
          Active     2,381
          Exhausted  1,220
          Invalid        3
          Cast       3,604
        Bo (B) is elected without the quota, since there's a seat for everyone left.

        Elected: Ada (A), Bo (B)
        Rounds with a tie: none

        """,
    }
  })
}

test "a board's JSON with two decimal places" with scenarios {
  with_tool(() => {
    expect run_both_ways(board_of_102(), "--json --decimals 2") == CommandResult {
      stdout: """
        \{
          "title": null,
          "candidates": \{
            "A": "Ada",
            "B": "Bo",
            "C": "Cy",
            "D": "Dev"
          },
          "tie_rule": "backwards",
          "lot": [
            "A",
            "B",
            "C",
            "D"
          ],
          "seats": 2,
          "quota": 34,
          "cast": 102,
          "invalid": \{
            "blank": 1,
            "repeated_candidate": 0,
            "unknown_mark": 0
          },
          "withdrawals": [],
          "rounds": [
            \{
              "round": 1,
              "votes": \{
                "A": 57.00,
                "B": 7.00,
                "C": 23.00,
                "D": 14.00
              },
              "active": 101.00,
              "exhausted": 0.00,
              "invalid": 1.00,
              "elected": [
                "A"
              ],
              "tie": null,
              "surplus": \{
                "candidate": "A",
                "ballots": 57,
                "votes": 23.00,
                "to": \{
                  "B": 6.86,
                  "C": 12.11,
                  "D": 3.63
                },
                "exhausted": 0.40,
                "lost": 0.00
              },
              "eliminated": null
            },
            \{
              "round": 2,
              "votes": \{
                "A": 34.00,
                "B": 13.86,
                "C": 35.11,
                "D": 17.63
              },
              "active": 100.60,
              "exhausted": 0.40,
              "invalid": 1.00,
              "elected": [
                "C"
              ],
              "tie": null,
              "surplus": null,
              "eliminated": null
            }
          ],
          "winners": [
            "A",
            "C"
          ]
        }

        """,
    }
  })
}

test "a board's JSON in whole votes" with scenarios {
  with_tool(() => {
    expect run_both_ways(board_of_12(), "--json --decimals 0") == CommandResult {
      stdout: """
        \{
          "title": null,
          "candidates": \{
            "A": "Ada",
            "B": "Bo",
            "C": "Cy"
          },
          "tie_rule": "backwards",
          "lot": [
            "A",
            "B",
            "C"
          ],
          "seats": 2,
          "quota": 4,
          "cast": 12,
          "invalid": \{
            "blank": 1,
            "repeated_candidate": 0,
            "unknown_mark": 0
          },
          "withdrawals": [],
          "rounds": [
            \{
              "round": 1,
              "votes": \{
                "A": 7,
                "B": 2,
                "C": 2
              },
              "active": 11,
              "exhausted": 0,
              "invalid": 1,
              "elected": [
                "A"
              ],
              "tie": null,
              "surplus": \{
                "candidate": "A",
                "ballots": 7,
                "votes": 3,
                "to": \{
                  "B": 2,
                  "C": 1
                },
                "exhausted": 0,
                "lost": 0
              },
              "eliminated": null
            },
            \{
              "round": 2,
              "votes": \{
                "A": 4,
                "B": 4,
                "C": 3
              },
              "active": 11,
              "exhausted": 0,
              "invalid": 1,
              "elected": [
                "B"
              ],
              "tie": null,
              "surplus": null,
              "eliminated": null
            }
          ],
          "winners": [
            "A",
            "B"
          ]
        }

        """,
    }
  })
}

test "`--decimals` shortens a board's figures, says so, and changes nothing else" (
  seed: u64,
  method: Method,
  places: Places,
) with scenarios {
  poll = any_poll(seed, method)
  if poll.letters.size == 1 { return }
  seats = 2 + Int(seed % u64(poll.letters.size - 1))
  with_tool(() => {
    for options in ["", "--json"] {
      in_full = run_poll(poll, options, seats)
      result = run_poll(poll, "{options} --decimals {places}", seats)
      expect result.exit_code == in_full.exit_code
      expect unpadded_lines(result.stdout) == by_hand.shorten(in_full.stdout, places)
      if places == 5 { expect result == in_full }
      if options == "" { continue }

      report = json.decode_strict<BoardReport>(result.stdout)
      for round in report.rounds {
        expect (round.active + round.exhausted + round.invalid).units == report.cast * 100_000
      }
    }
  })
}
