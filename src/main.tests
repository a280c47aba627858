// Runs the real main on a simulated machine. The tests in command/ use the helpers here, and have a
// file for each subject.
import server/scenarios { CommandResult, run_command, start_command, write_file }

const readme: Str = embed "../README.md"
const treasurer: Str = embed "../samples/treasurer.txt"
pub const chair: Str = embed "../samples/chair.txt"
const chair_report: Str = embed "../samples/chair.report.txt"
const chair_json: Str = embed "../samples/chair.report.json"
pub const board: Str = embed "../samples/board.txt"
pub const board_report: Str = embed "../samples/board.report.txt"

pub fn with_tool(scene: fn()) {
  scenarios.run(main, autostart: false, files: [("chair.txt", chair)], scene)
}

pub fn refused(message: Str) -> CommandResult {
  CommandResult { exit_code: 2, stderr: "runoff: {message}\n" }
}

// Expects the same result from a file as from a pipe, and returns it.
pub fn run_both_ways(election: Str, options: Str = "") -> CommandResult {
  write_file("election", election)
  result = run_command("{options} election")
  expect run_command(options, input: election) == result
  result
}

// A report's lines, without the spaces that line up its columns.
pub fn unpadded_lines(report: Str) -> List<Text> {
  report.lines().map(line => line.words().list().join(" "))
}

fn as_code_block(text: Str) -> Text {
  lines = text.lines().map(line => if line.is_empty() { "" } else { "    {line}" })
  "\n\n{lines.join("\n")}\n\n"
}

test "README.md shows its first election and report as they are" with scenarios {
  with_tool(() => {
    expect readme.contains(as_code_block(treasurer))
    expect readme.contains(as_code_block(run_both_ways(treasurer).stdout))
  })
}

test "the sample election, from a file or from standard input" with scenarios {
  with_tool(() => {
    expect run_command("chair.txt") == CommandResult { stdout: chair_report }
    expect run_command("", input: chair) == CommandResult { stdout: chair_report }
  })
}

test "the sample election as JSON" with scenarios {
  with_tool(() => {
    expect run_command("--json chair.txt") == CommandResult { stdout: chair_json }
  })
}

test "a file saved on Windows counts the same" with scenarios {
  with_tool(() => {
    windows = "\u{feff}" + chair.replace("\n", "\r\n")
    expect run_command("", input: windows) == CommandResult { stdout: chair_report }
  })
}

test "a report that can't be written exits with 3" with scenarios {
  with_tool(() => {
    process = start_command("chair.txt")
    process.close_output()
    expect process.wait_for_exit(1m) == 3
  })
}
