// The command's reports of counts and recounts for several seats.
import json
import server/scenarios { CommandResult }
import ../board_model { BoardReport }
import ../election_texts { body, header }
import ../main { board, board_report, chair, run_both_ways, unpadded_lines, with_tool }
import ../ties { Method }
import ../wording
import ./polls { any_poll, run_poll }

const recount: Str = embed "../../samples/board_recount.txt"
const recount_report: Str = embed "../../samples/board_recount.report.txt"
const recount_json: Str = embed "../../samples/board_recount.report.json"

test "the sample board" with scenarios {
  with_tool(() => {
    expect run_both_ways(board) == CommandResult { stdout: board_report }
  })
}

test "`seats: 1` changes nothing in a report" with scenarios {
  nine_ballots = header(among: 3, :backwards, lot: "CAB") + body("A\nA\nA\nA\nB\nB\nB\nC\nC\n")
  election = each(chair, nine_ballots[..])
  options = each("", "--json", "-w B")
  with_tool(() => {
    expected = run_both_ways(election, options)
    expect expected.exit_code == 0
    expect run_both_ways(election.replace("ballots:", "seats: 1\nballots:"), options) == expected
  })
}

test "a board's recount, with both kinds of tie" with scenarios {
  with_tool(() => {
    expect run_both_ways(recount, "--withdraw F") == CommandResult { stdout: recount_report }
    expect run_both_ways(recount, "--json --withdraw F") == CommandResult { stdout: recount_json }
  })
}

test "a surplus passes over those who are already elected" with scenarios {
  election = "seats: 4\n"
    + header(among: 6, lot: "FEDCBA")
    + body("AE\nAE\nAE\nAE\nAE\nBACE\nBACE\nBACE\nBACE\nBACE\nCD\nCD\nCD\nCD\nD\nD\nE\n")
  with_tool(() => {
    expect run_both_ways(election) == CommandResult {
      stdout: """
        Ballots cast: 17
        Invalid: 0 blank, 0 with a repeated candidate, 0 with an unknown mark
        Tie rule: the lot F, E, D, C, B, A
        Seats: 4
        Quota: 4

        Round 1
          Ada (A)     5.00000
          Bo (B)      5.00000
          Cy (C)      4.00000
          Dev (D)     2.00000
          Eve (E)     1.00000
          Fay (F)     0.00000
          Active     17.00000
          Exhausted   0.00000
          Invalid     0.00000
          Cast       17.00000
        Ada (A) is elected, having reached the quota.
        Bo (B) is elected, having reached the quota.
        Cy (C) is elected, having reached the quota.
        Tie for the largest surplus: Ada (A), Bo (B).
          Of those, first in the lot: Bo (B).
        Bo (B) has a surplus, with 5 ballots to transfer, worth 1.00000:
          to Eve (E)  1.00000

        Round 2
          Ada (A)     5.00000
          Bo (B)      4.00000
          Cy (C)      4.00000
          Dev (D)     2.00000
          Eve (E)     2.00000
          Fay (F)     0.00000
          Active     17.00000
          Exhausted   0.00000
          Invalid     0.00000
          Cast       17.00000
        Ada (A) has a surplus, with 5 ballots to transfer, worth 1.00000:
          to Eve (E)  1.00000

        Round 3
          Ada (A)     4.00000
          Bo (B)      4.00000
          Cy (C)      4.00000
          Dev (D)     2.00000
          Eve (E)     3.00000
          Fay (F)     0.00000
          Active     17.00000
          Exhausted   0.00000
          Invalid     0.00000
          Cast       17.00000
        Fay (F) is eliminated, with no ballots to transfer.

        Round 4
          Ada (A)     4.00000
          Bo (B)      4.00000
          Cy (C)      4.00000
          Dev (D)     2.00000
          Eve (E)     3.00000
          Active     17.00000
          Exhausted   0.00000
          Invalid     0.00000
          Cast       17.00000
        Dev (D) is eliminated, with 2 ballots to transfer, worth 2.00000:
          exhausted  2.00000

        Round 5
          Ada (A)     4.00000
          Bo (B)      4.00000
          Cy (C)      4.00000
          Eve (E)     3.00000
          Active     15.00000
          Exhausted   2.00000
          Invalid     0.00000
          Cast       17.00000
        Eve (E) is elected without the quota, since there's a seat for everyone left.

        Elected: Ada (A), Bo (B), Cy (C), Eve (E)
        Rounds with a tie: 1

        """,
    }
  })
}

test "a board with an empty seat exits with 1" with scenarios {
  election = header(among: 4, :forwards, seats: 3) + body("A\nA\nCA\nD\n")
  with_tool(() => {
    expect run_both_ways(election, "--withdraw C --withdraw D") == CommandResult {
      exit_code: 1,
      stdout: """
        Ballots cast: 4
        Invalid: 0 blank, 0 with a repeated candidate, 0 with an unknown mark
        Tie rule: earlier rounds from the first forwards, then the lot A, B, C, D
        Seats: 3
        Quota: 1

        Cy (C) is withdrawn, with 1 ballot to transfer, worth 1.00000:
          to Ada (A)  1.00000

        Dev (D) is withdrawn, with 1 ballot to transfer, worth 1.00000:
          exhausted  1.00000

        Round 1
          Ada (A)    3.00000
          Bo (B)     0.00000
          Active     3.00000
          Exhausted  1.00000
          Invalid    0.00000
          Cast       4.00000
        Ada (A) is elected, having reached the quota.
        Bo (B) is elected without the quota, since there's a seat for everyone left.

        Elected: Ada (A), Bo (B)
        Empty seats: 1
        Rounds with a tie: none

        """,
    }
  })
}

test "a board with no valid ballot elects nobody" with scenarios {
  election = header(among: 2, :forwards, seats: 2) + body("-\nAA\n")
  with_tool(() => {
    expect run_both_ways(election) == CommandResult {
      exit_code: 1,
      stdout: """
        Ballots cast: 2
        Invalid: 1 blank, 1 with a repeated candidate, 0 with an unknown mark
        Tie rule: earlier rounds from the first forwards, then the lot A, B
        Seats: 2
        Quota: 1

        Round 1
          Ada (A)    0.00000
          Bo (B)     0.00000
          Active     0.00000
          Exhausted  0.00000
          Invalid    2.00000
          Cast       2.00000
        Nobody is elected, since no ballot is in play.

        Elected: nobody
        Empty seats: 2
        Rounds with a tie: none

        """,
    }
  })
}

test "both of a board's reports match a plain count" (seed: u64, method: Method) with scenarios {
  poll = any_poll(seed, method)
  if poll.letters.size == 1 { return }
  seats = 2 + Int(seed % u64(poll.letters.size - 1))
  expected = board_model.expected_report(poll, seats)
  with_tool(() => {
    result = run_poll(poll, "--json", seats)
    expect json.decode_strict<BoardReport>(result.stdout) == expected
    expect result.exit_code == if expected.winners.size == seats { 0 } else { 1 }

    expect unpadded_lines(run_poll(poll, "", seats).stdout) == wording.lines_of_board(expected)
  })
}
