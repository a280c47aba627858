// How the command reads ballots, however they were typed or exported.
import json
import server/scenarios { CommandResult }
import ../election_texts { body, header }
import ../json_report { Report }
import ../main { run_both_ways, with_tool }
import ../model { Poll }
import ../papers { Invalid }
import ../ties { Method }
import ./polls { any_export, any_poll, run_poll }

fn run_rewritten(poll: Poll, rewrite: fn(Str) -> Text) -> CommandResult {
  run_poll(Poll { ..poll, papers: poll.papers.map(paper => rewrite(paper)) }, "")
}

test "a dash among empty cells is a blank ballot" with scenarios {
  election = header(among: 3, :backwards, lot: "CBA")
    + body("A,B,\nA,,\nB,C,A\n-,,\n, - ,\n-,-,\nA,-,\n--\n")
  with_tool(() => {
    expect run_both_ways(election) == CommandResult {
      stdout: """
        Ballots cast: 8
        Invalid: 2 blank, 0 with a repeated candidate, 3 with an unknown mark
        Tie rule: earlier rounds from the latest backwards, then the lot C, B, A

        Round 1
          Ada (A)    2
          Bo (B)     1
          Cy (C)     0
          Active     3
          Exhausted  0
          Invalid    5
          Cast       8
        Ada (A) is elected, with a majority of the active ballots.

        Rounds with a tie: none

        """,
    }
  })
}

test "a row of tabs is a blank ballot, but is skipped in the header" with scenarios {
  election = "\t\t\n"
    + header(among: 3, :backwards, lot: "CBA")
    + body("A\tB\t\nB\t\t\n\t\t\n\n  \nB\tC\tA\n \t \n", cast: 5)
  with_tool(() => {
    expect run_both_ways(election.replace("\n", each("\r\n", "\n"))) == CommandResult {
      stdout: """
        Ballots cast: 5
        Invalid: 2 blank, 0 with a repeated candidate, 0 with an unknown mark
        Tie rule: earlier rounds from the latest backwards, then the lot C, B, A

        Round 1
          Ada (A)    1
          Bo (B)     2
          Cy (C)     0
          Active     3
          Exhausted  0
          Invalid    2
          Cast       5
        Bo (B) is elected, with a majority of the active ballots.

        Rounds with a tie: none

        """,
    }
  })
}

test "rows count the same with tabs as with commas" (seed: u64, method: Method) with scenarios {
  poll = any_export(seed, method)
  with_tool(() => {
    expect run_rewritten(poll, row => row.replace(",", "\t")) == run_poll(poll, "")
  })
}

test "two first choices in one cell count for nobody" with scenarios {
  election = header(among: 2) + body("AB,\nAB,\nA,B\nB,A\nB,\n")
  with_tool(() => {
    expect run_both_ways(election) == CommandResult {
      stdout: """
        Ballots cast: 5
        Invalid: 0 blank, 0 with a repeated candidate, 2 with an unknown mark
        Tie rule: the lot A, B

        Round 1
          Ada (A)    1
          Bo (B)     2
          Active     3
          Exhausted  0
          Invalid    2
          Cast       5
        Bo (B) is elected, with a majority of the active ballots.

        Rounds with a tie: none

        """,
    }
  })
}

test "`NA` in a cell isn't a ranking" with scenarios {
  election = header(among: 14) + body("A,B\n".repeat(3) + "B,A\n".repeat(4) + "C,NA\n".repeat(2))
  with_tool(() => {
    expect run_both_ways(election) == CommandResult {
      stdout: """
        Ballots cast: 9
        Invalid: 0 blank, 0 with a repeated candidate, 2 with an unknown mark
        Tie rule: the lot A, B, C, D, E, F, G, H, I, J, K, L, M, N

        Round 1
          Ada (A)    3
          Bo (B)     4
          Cy (C)     0
          Dev (D)    0
          Eve (E)    0
          Fay (F)    0
          Gus (G)    0
          Hal (H)    0
          Ida (I)    0
          Jo (J)     0
          Kit (K)    0
          Lee (L)    0
          Max (M)    0
          Ned (N)    0
          Active     7
          Exhausted  0
          Invalid    2
          Cast       9
        Bo (B) is elected, with a majority of the active ballots.

        Rounds with a tie: none

        """,
    }
  })
}

test "a cell's second letter is an unknown mark, unless a mistake comes before it" with scenarios {
  invalid = "AA,\nA,A,BC\nAB,A\nA B,C\nABC\t\n\tAB\nA\tBC\nAA\n"
  valid = "ABC\nA B C\nB, A, C\nB,,A\n C \t B \t\n"
  with_tool(() => {
    result = run_both_ways(header(among: 3) + body(invalid + valid), "--json")
    report = json.decode_strict<Report>(result.stdout)
    expect report.invalid == Invalid { repeated_candidate: 2, unknown_mark: 6 }
    expect report.rounds.map(round => round.votes.values()) == [[2, 2, 1], [2, 3]]
    expect report.winner == "B" and result.exit_code == 0
  })
}

test "marks count the same in a cell each as run together" (seed: u64, method: Method)
    with scenarios {
  poll = any_poll(seed, method)
  with_tool(() => {
    expected = run_rewritten(poll, row => {
      marks = row.replace(",", "").replace("\t", "")
      if marks.is_blank() { row } else { marks }
    })

    for delimiter in [",", "\t"] {
      expect run_rewritten(poll, row => row.char_list().map(char => "{char}{delimiter}").join(""))
        == expected
    }
  })
}

test "a byte order mark doesn't spoil an export's first ballot" with scenarios {
  election = header(among: 2) + body("\u{feff}A,B\r\nA,B\r\nB,A\r\n")
  with_tool(() => {
    expect run_both_ways(election) == CommandResult {
      stdout: """
        Ballots cast: 3
        Invalid: 0 blank, 0 with a repeated candidate, 0 with an unknown mark
        Tie rule: the lot A, B

        Round 1
          Ada (A)    2
          Bo (B)     1
          Active     3
          Exhausted  0
          Invalid    0
          Cast       3
        Ada (A) is elected, with a majority of the active ballots.

        Rounds with a tie: none

        """,
    }
  })
}

test "one byte order mark is dropped from the very start of any line" with scenarios {
  lines = "B,A\n^A,B\n^\n^-,,\n^\t\n^\"A,B\"\n^^B\n ^B\nB^\n".replace("^", "\u{feff}")
  with_tool(() => {
    expect run_both_ways(header(among: 2) + body(lines, cast: 8)) == CommandResult {
      stdout: """
        Ballots cast: 8
        Invalid: 2 blank, 0 with a repeated candidate, 3 with an unknown mark
        Tie rule: the lot A, B

        Round 1
          Ada (A)    2
          Bo (B)     1
          Active     3
          Exhausted  0
          Invalid    5
          Cast       8
        Ada (A) is elected, with a majority of the active ballots.

        Rounds with a tie: none

        """,
    }
  })
}

// The library's readers of lines may drop one of their own from the first line that they see.
test "only one byte order mark is dropped from the first ballot" with scenarios {
  with_tool(() => {
    result = run_both_ways(header(among: 2) + body("\u{feff}\u{feff}A\nB\n"))
    expect result.stdout.contains("1 with an unknown mark")
  })
}

test "a quoted ranking is counted" with scenarios {
  with_tool(() => {
    report = run_both_ways(header(among: 2) + body("\"A,B\"\n\"A,B\"\nB\n")).stdout
    expect report.contains("  Ada (A)    2\n  Bo (B)     1\n")
    expect report.contains("Ada (A) is elected")
  })
}

test "a row may be quoted whole, and any other quote is an unknown mark" with scenarios {
  valid = [`"A,B"`, `"A,B"`, "B", ` "C, A" `, `"BC"`]
  invalid = [`""`, `"-"`, `"A,A"`, `"B","A"`, `"B,A",`, "\"B,A\"\t", `"BC,A"`, `"B`, "B;A"]
  election = header(among: 3) + body(valid.join("\r\n") + "\r\n" + invalid.join("\r\n") + "\r\n")
  with_tool(() => {
    expect run_both_ways(election) == CommandResult {
      stdout: """
        Ballots cast: 14
        Invalid: 2 blank, 1 with a repeated candidate, 6 with an unknown mark
        Tie rule: the lot A, B, C

        Round 1
          Ada (A)     2
          Bo (B)      2
          Cy (C)      1
          Active      5
          Exhausted   0
          Invalid     9
          Cast       14
        Nobody has the 3 needed for a majority.
        Cy (C) is eliminated, with 1 ballot to transfer:
          to Ada (A)  1

        Round 2
          Ada (A)     3
          Bo (B)      2
          Active      5
          Exhausted   0
          Invalid     9
          Cast       14
        Ada (A) is elected, with a majority of the active ballots.

        Rounds with a tie: none

        """,
    }
  })
}

test "a byte order mark after a quote is an unknown mark, and so is a comment" with scenarios {
  lines = "\"\u{feff}A,B\"\n\u{feff}\"A,B\"\nB\n# late ballot\n"
  election = "# The lot was drawn at the meeting.\n" + header(among: 3, lot: "AB, C") + body(lines)
  with_tool(() => {
    expect run_both_ways(election) == CommandResult {
      stdout: """
        Ballots cast: 4
        Invalid: 0 blank, 0 with a repeated candidate, 2 with an unknown mark
        Tie rule: the lot A, B, C

        Round 1
          Ada (A)    1
          Bo (B)     1
          Cy (C)     0
          Active     2
          Exhausted  0
          Invalid    2
          Cast       4
        Nobody has the 2 needed for a majority.
        Cy (C) is eliminated, with no ballots to transfer.

        Round 2
          Ada (A)    1
          Bo (B)     1
          Active     2
          Exhausted  0
          Invalid    2
          Cast       4
        Nobody has the 2 needed for a majority.
        Tie for last place: Ada (A), Bo (B).
          Of those, first in the lot: Ada (A).
        Ada (A) is eliminated, with 1 ballot to transfer:
          to Bo (B)  1

        Round 3
          Bo (B)     2
          Active     2
          Exhausted  0
          Invalid    2
          Cast       4
        Bo (B) is elected, with a majority of the active ballots.

        Rounds with a tie: 2

        """,
    }
  })
}

test "rows count the same in quotes, or after a byte order mark" (seed: u64, method: Method)
    with scenarios {
  poll = any_poll(seed, method)
  with_tool(() => {
    expected = run_poll(poll, "")
    expect run_rewritten(poll, row => "\u{feff}{row}") == expected
    expect run_rewritten(poll, row => "\"{row}\"") == expected
    expect run_rewritten(poll, row => "\u{feff}\"{row}\"\r") == expected
  })
}
