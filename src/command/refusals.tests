// Input that the command won't count, since it's wrong, is cut short or changes as it's read.
import sim
import tasks
import server/scenarios { run_command, write_file }
import ../election_texts { body, header }
import ../main { chair, refused, run_both_ways, with_tool }

const no_last_ending = "the last line has no line ending, so the input may have been cut short. "
  + "If you know that it's whole, adding one will do"

const max_file_operations = 50

// Each letter stands for 300 ballots, whose lines are padded to this width.
fn blocks_of(letters: Str, width: Int) -> Text {
  letters.char_list().map(letter => "{letter}{" ".repeat(width - 1)}\n".repeat(300)).join("")
}

test "input that can't be read, or has a bad header, is refused" with scenarios {
  with_tool(() => {
    expect run_command("x") == refused("\"x\": no such file or folder")
    expect run_command("", input: "") == refused("the file ends before its `ballots:` line")
    expect run_command("", input: chair.replace("backwards", "coin"))
      == refused("line 7: the tie rule has to be backwards, forwards or lot")
  })
}

test "names that differ only in case are refused" with scenarios {
  with_tool(() => {
    expect run_both_ways(header(among: 2, names: ["Ada", "ADA"]) + body("A\n"))
      == refused("line 2: two candidates have this name")
  })
}

test "more seats than candidates are refused" with scenarios {
  with_tool(() => {
    expect run_both_ways("seats: 4\n" + header(among: 3, :backwards, lot: "CBA") + body("A\n"))
      == refused("line 7: `seats:` has to be a whole number from 1 to the number of candidates")
  })
}

test "a file with too few or too many ballots isn't counted" with scenarios {
  with_tool(() => {
    expect run_command("", input: chair.trim_suffix("A=B\n"))
      == refused("the header says `ballots: 16`, but the file has 15")
    expect run_command("", input: chair + "A\n")
      == refused("the header says `ballots: 16`, but the file has 17")
  })
}

test "input that's cut inside its last ballot is refused" with scenarios {
  whole = header(among: 3, :backwards, lot: "CBA") + body("A\nA\nB\nB\nCB\n")
  with_tool(() => {
    expect run_both_ways(whole).stdout.contains("Bo (B) is elected")
    expect run_both_ways(whole.trim_suffix("B\n")) == refused(no_last_ending)
  })
}

test "the last byte has to be a line feed, whatever the last line is" with scenarios {
  rest =
    each("ballots: 0", "ballots: 0\n  ", "ballots: 1\nCB", "ballots: 1\r\nCB", "ballots: 1\nC?")
  election = header(among: 3, :backwards, lot: "CBA") + rest + each("", "\r")
  with_tool(() => {
    expect run_both_ways(election, each("", "--json")) == refused(no_last_ending)
  })
}

test "any other reason to refuse the input comes before a missing line feed" with scenarios {
  declarations = header(among: 3, :backwards, lot: "CBA")
  cut = declarations + body("A\nA\nB\nB", cast: 5)
  with_tool(() => {
    expect run_both_ways(cut) == refused("the header says `ballots: 5`, but the file has 4")
    expect run_both_ways(cut + "\nC", "-w D")
      == refused("--withdraw: no candidate has the letter D")
    expect run_both_ways(declarations.trim()) == refused("the file ends before its `ballots:` line")
    expect run_both_ways(declarations + "ballots:")
      == refused("line 6: expected the number of ballots that were cast")
  })
}

test "input that's cut at any byte is refused, or has the report of the whole" with scenarios {
  rest = each("ballots: 5\nA\nA\nB\nB\nC,B\n \n", "ballots: 01\nA\n")
  whole = (header(among: 3, :backwards, lot: "CBA") + rest).replace("\n", each("\n", "\r\n"))
  with_tool(() => {
    expected = run_both_ways(whole)
    expect expected.exit_code == 0
    for size in 0..whole.size {
      result = run_both_ways(whole.first_bytes(size))
      expect result == expected or (result.exit_code, result.stdout) == (2, "")
    }
  })
}

test "a report is of one version of the file, whenever and however that changes" with scenarios {
  width = each(8, 700)  // The wider file is sampled, and read on all cores.
  declarations = header(among: 2, lot: "BA")
  before = declarations + body(blocks_of("BBAAA", width))
  after = match each(0..5) {
    0 => declarations + body(blocks_of("AAABB", width))
    1 => declarations.replace("Ada", "Eve") + body(blocks_of("BBBBA", width))
    2 => declarations + body(blocks_of("BBBBAAA", width))
    3 => declarations + body(blocks_of("BAA", width))
    else => before + "B\n"
  }

  operation = each(1..=max_file_operations)
  with_tool(() => {
    write_file("election", before)
    _ = tasks.sleep(1s)
    (result, change) = sim.pause_at_file_operation(
      operation,
      1m,
      () => run_command("election"),
      _ => write_file("election", after),
    )

    if change is none {
      expect result == run_command("", input: before)
      return
    }

    expect operation < max_file_operations  // So none was left out.
    if result.exit_code == 2 {
      expect result.stdout == ""
    } else {
      expect [before, after].any(version => run_command("", input: version) == result)
    }
  })
}
