// The command's reports of counts and recounts for one seat.
import json
import server/scenarios { CommandResult, run_command }
import ../election_texts { body, copies, header }
import ../json_report { Report }
import ../main { run_both_ways, unpadded_lines, with_tool }
import ../model
import ../ties { Method }
import ../wording
import ./polls { any_export, any_poll, run_poll }

// Bo and Cy are tied in round 3. Bo has fewer votes in round 1, and Cy has fewer in round 2.
fn late_tie() -> Text {
  body(copies([(8, "A"), (4, "BC"), (5, "CB"), (1, "DCB"), (2, "D"), (2, "EBC")]))
}

test "a tie that the lot settles is disclosed" with scenarios {
  with_tool(() => {
    report = run_command("", input: header(among: 2, lot: "BA") + body("A\nB\n")).stdout
    expect report.contains("Tie rule: the lot B, A\n")
    expect report.contains(
      "Tie for last place: Ada (A), Bo (B).\n  Of those, first in the lot: Bo (B).\nBo (B) is eliminated"
    )
    expect report.ends_with("Rounds with a tie: 1\n")
  })
}

test "`backwards` settles a tie by the latest round that it can" with scenarios {
  election = "title: Chair, 2027\n" + header(among: 5, :backwards, lot: "BCADE") + late_tie()
  with_tool(() => {
    expect run_both_ways(election) == CommandResult {
      stdout: """
        Chair, 2027
        Ballots cast: 22
        Invalid: 0 blank, 0 with a repeated candidate, 0 with an unknown mark
        Tie rule: earlier rounds from the latest backwards, then the lot B, C, A, D, E

        Round 1
          Ada (A)     8
          Bo (B)      4
          Cy (C)      5
          Dev (D)     3
          Eve (E)     2
          Active     22
          Exhausted   0
          Invalid     0
          Cast       22
        Nobody has the 12 needed for a majority.
        Eve (E) is eliminated, with 2 ballots to transfer:
          to Bo (B)  2

        Round 2
          Ada (A)     8
          Bo (B)      6
          Cy (C)      5
          Dev (D)     3
          Active     22
          Exhausted   0
          Invalid     0
          Cast       22
        Nobody has the 12 needed for a majority.
        Dev (D) is eliminated, with 3 ballots to transfer:
          to Cy (C)  1
          exhausted  2

        Round 3
          Ada (A)     8
          Bo (B)      6
          Cy (C)      6
          Active     20
          Exhausted   2
          Invalid     0
          Cast       22
        Nobody has the 11 needed for a majority.
        Tie for last place: Bo (B), Cy (C).
          Of those, fewest votes in round 2: Cy (C).
        Cy (C) is eliminated, with 6 ballots to transfer:
          to Bo (B)  6

        Round 4
          Ada (A)     8
          Bo (B)     12
          Active     20
          Exhausted   2
          Invalid     0
          Cast       22
        Bo (B) is elected, with a majority of the active ballots.

        Rounds with a tie: 3

        """,
    }
  })
}

test "`forwards` settles a tie by the first round that it can" with scenarios {
  election = "title: Chair: \"2027\"\n" + header(among: 5, :forwards, lot: "CBADE") + late_tie()
  with_tool(() => {
    expect run_both_ways(election, "--json") == CommandResult {
      stdout: """
        \{
          "title": "Chair: \\"2027\\"",
          "candidates": \{
            "A": "Ada",
            "B": "Bo",
            "C": "Cy",
            "D": "Dev",
            "E": "Eve"
          },
          "tie_rule": "forwards",
          "lot": [
            "C",
            "B",
            "A",
            "D",
            "E"
          ],
          "cast": 22,
          "invalid": \{
            "blank": 0,
            "repeated_candidate": 0,
            "unknown_mark": 0
          },
          "withdrawals": [],
          "rounds": [
            \{
              "round": 1,
              "votes": \{
                "A": 8,
                "B": 4,
                "C": 5,
                "D": 3,
                "E": 2
              },
              "active": 22,
              "exhausted": 0,
              "invalid": 0,
              "majority": 12,
              "elected": null,
              "tie": null,
              "eliminated": \{
                "candidate": "E",
                "ballots": 2,
                "to": \{
                  "B": 2
                },
                "exhausted": 0
              }
            },
            \{
              "round": 2,
              "votes": \{
                "A": 8,
                "B": 6,
                "C": 5,
                "D": 3
              },
              "active": 22,
              "exhausted": 0,
              "invalid": 0,
              "majority": 12,
              "elected": null,
              "tie": null,
              "eliminated": \{
                "candidate": "D",
                "ballots": 3,
                "to": \{
                  "C": 1
                },
                "exhausted": 2
              }
            },
            \{
              "round": 3,
              "votes": \{
                "A": 8,
                "B": 6,
                "C": 6
              },
              "active": 20,
              "exhausted": 2,
              "invalid": 0,
              "majority": 11,
              "elected": null,
              "tie": \{
                "between": [
                  "B",
                  "C"
                ],
                "comparisons": [
                  \{
                    "round": 1,
                    "fewest": [
                      "B"
                    ]
                  }
                ],
                "by_lot": false
              },
              "eliminated": \{
                "candidate": "B",
                "ballots": 6,
                "to": \{
                  "C": 6
                },
                "exhausted": 0
              }
            },
            \{
              "round": 4,
              "votes": \{
                "A": 8,
                "C": 12
              },
              "active": 20,
              "exhausted": 2,
              "invalid": 0,
              "majority": 11,
              "elected": "C",
              "tie": null,
              "eliminated": null
            }
          ],
          "winner": "C"
        }

        """,
    }
  })
}

test "an election with no valid ballot has a report, and exits with 1" with scenarios {
  with_tool(() => {
    result = run_command("", input: header(among: 2, lot: "BA") + body(each("", "-\n")))
    expect result.exit_code == 1
    expect result.stdout.ends_with("since no ballot is in play.\n\nRounds with a tie: none\n")
  })
}

test "a recount says who withdrew, and where their ballots went" with scenarios {
  with_tool(() => {
    report = run_command("--withdraw B chair.txt").stdout
    expect report.contains("""
      Bo Lindqvist (B) is withdrawn, with 4 ballots to transfer:
        to Ada Okafor (A)   1
        to Chloé Marin (C)  2
        exhausted           1

      Round 1
      """)
    expect report.count("Bo Lindqvist") == 1
  })
}

test "withdrawals are reported once each, in letter order" with scenarios {
  election = header(among: 5, lot: "EDCBA") + body("A\nA\nA\nB\nB\nCDB\nCDB\nCB\nCD\n")
  with_tool(() => {
    expect run_both_ways(election, "-w D --withdraw C -w D") == CommandResult {
      stdout: """
        Ballots cast: 9
        Invalid: 0 blank, 0 with a repeated candidate, 0 with an unknown mark
        Tie rule: the lot E, D, C, B, A

        Cy (C) is withdrawn, with 4 ballots to transfer:
          to Bo (B)  3
          exhausted  1

        Dev (D) is withdrawn, with no ballots to transfer.

        Round 1
          Ada (A)    3
          Bo (B)     5
          Eve (E)    0
          Active     8
          Exhausted  1
          Invalid    0
          Cast       9
        Bo (B) is elected, with a majority of the active ballots.

        Rounds with a tie: none

        """,
    }
  })
}

test "withdrawing everyone leaves no winner" with scenarios {
  election = header(among: 2) + body("AB\nB\n-\n")
  with_tool(() => {
    expect run_both_ways(election, "-w A -w B") == CommandResult {
      exit_code: 1,
      stdout: """
        Ballots cast: 3
        Invalid: 1 blank, 0 with a repeated candidate, 0 with an unknown mark
        Tie rule: the lot A, B

        Ada (A) is withdrawn, with 1 ballot to transfer:
          exhausted  1

        Bo (B) is withdrawn, with 1 ballot to transfer:
          exhausted  1

        Round 1
          Active     0
          Exhausted  2
          Invalid    1
          Cast       3
        Nobody is elected, since no ballot is in play.

        Rounds with a tie: none

        """,
    }
  })
}

test "the JSON report matches a plain count" (seed: u64, method: Method) with scenarios {
  poll = each(any_poll(seed, method), any_export(seed, method))
  expected = model.expected_report(poll)
  with_tool(() => {
    result = run_poll(poll, "--json")
    expect json.decode_strict<Report>(result.stdout) == expected
    expect result.exit_code == if expected.winner is none { 1 } else { 0 }
  })
}

test "the text report says just what a plain count does" (seed: u64, method: Method)
    with scenarios {
  poll = any_poll(seed, method)
  expected = wording.lines_of(model.expected_report(poll))
  with_tool(() => { expect unpadded_lines(run_poll(poll, "").stdout) == expected })
}
