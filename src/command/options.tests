// Which options the command refuses, and how soon.
import server/scenarios { CommandResult, run_command, start_command }
import ../election_texts { body, header }
import ../main { board, board_report, chair, refused, run_both_ways, with_tool }

test "only a candidate can be withdrawn" with scenarios {
  with_tool(() => {
    letter = each("E", "a", "AB")
    expect run_command("-w {letter} chair.txt")
      == refused("--withdraw: no candidate has the letter {letter}")
  })
}

test "a candidate can't be withdrawn by name" with scenarios {
  with_tool(() => {
    expect run_both_ways(header(among: 2) + body("A\n"), "--withdraw Bo")
      == refused("--withdraw: no candidate has the letter Bo")
  })
}

test "a mistyped withdrawal is refused without waiting for the ballots" with scenarios {
  with_tool(() => {
    process = start_command("-w A -w b")
    process.type_text(header(among: 2, lot: "BA") + body("", cast: 2))
    expect process.wait_for_exit(1m) == 2
    expect process.stderr() == "runoff: --withdraw: no candidate has the letter b\n"
  })
}

test "`--decimals` takes only one digit from 0 to 5" with scenarios {
  value = each("6", "9", "10", "02", "+2", "-0", "-1", "2.0", "two", "/", "\u{662}", "")
  with_tool(() => {
    expect run_both_ways(each(board, chair), "--decimals={value}")
      == refused("--decimals: has to be one digit from 0 to 5 (see --help)")
  })
}

test "a wrong `--decimals` is refused without waiting for input" with scenarios {
  with_tool(() => {
    process = start_command(each("--decimals 6", "--decimals"))
    expect process.wait_for_exit(1m) == 2
    expect process.stderr().contains("--decimals")
  })
}

test "the last `--decimals` counts, but an earlier wrong one is refused" with scenarios {
  with_tool(() => {
    expect run_both_ways(board, "--decimals 2 --decimals 5")
      == CommandResult { stdout: board_report }
    expect run_both_ways(board, "--decimals 9 --decimals 2")
      == refused("--decimals: has to be one digit from 0 to 5 (see --help)")
  })
}

test "a wrong option is refused among any others, just as when it's alone" with scenarios {
  wrong = each("--decimals 6", "--decimals 02", "--decimals=", "--decimals two", "-w Z", "--json=1")
  right = ["", "--decimals 0", "--decimals 5 --decimals 2", "-w A", "--json"]
  with_tool(() => {
    alone = run_command(wrong, input: board)
    expect (alone.exit_code, alone.stdout) == (2, "")
    for before in right {
      for after in right {
        expect run_command("{before} {wrong} {after}", input: board) == alone
      }
    }
  })
}
