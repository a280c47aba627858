// The command's reports of counts and recounts for one seat.
import json
import server/scenarios { run_command }
import ../election_texts { body, header }
import ../json_report { Report }
import ../main { unpadded_lines, with_tool }
import ../model
import ../ties { Method }
import ../wording
import ./polls { any_export, any_poll, run_poll }

test "a tie that the lot settles is disclosed" with scenarios {
  with_tool(() => {
    report = run_command("", input: header(among: 2, lot: "BA") + body("A\nB\n")).stdout
    expect report.contains("Tie rule: the lot B, A\n")
    expect report.contains(
      "Tie for last place: Ada (A), Bo (B).\n  Of those, first in the lot: Bo (B).\nBo (B) is eliminated"
    )
    expect report.ends_with("Rounds with a tie: 1\n")
  })
}

test "an election with no valid ballot has a report, and exits with 1" with scenarios {
  with_tool(() => {
    result = run_command("", input: header(among: 2, lot: "BA") + body(each("", "-\n")))
    expect result.exit_code == 1
    expect result.stdout.ends_with("since no ballot is in play.\n\nRounds with a tie: none\n")
  })
}

test "a recount says who withdrew, and where their ballots went" with scenarios {
  with_tool(() => {
    report = run_command("--withdraw B chair.txt").stdout
    expect report.contains("""
      Bo Lindqvist (B) is withdrawn, with 4 ballots to transfer:
        to Ada Okafor (A)   1
        to Chloé Marin (C)  2
        exhausted           1

      Round 1
      """)
    expect report.count("Bo Lindqvist") == 1
  })
}

test "the JSON report matches a plain count" (seed: u64, method: Method) with scenarios {
  poll = each(any_poll(seed, method), any_export(seed, method))
  expected = model.expected_report(poll)
  with_tool(() => {
    result = run_poll(poll, "--json")
    expect json.decode_strict<Report>(result.stdout) == expected
    expect result.exit_code == if expected.winner is none { 1 } else { 0 }
  })
}

test "the text report says just what a plain count does" (seed: u64, method: Method)
    with scenarios {
  poll = any_poll(seed, method)
  expected = wording.lines_of(model.expected_report(poll))
  with_tool(() => { expect unpadded_lines(run_poll(poll, "").stdout) == expected })
}
