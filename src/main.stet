// runoff [FILE]
//
// Exits with 0 if someone is elected, 1 if nobody is, 2 if the input can't be counted, and 3 if
// the report couldn't be written.
import cli
import io
import ./candidates
import ./election_files
import ./rounds
import ./text_report

// Counts a ranked election, and prints each round's totals and transfers.
data Options {
  file: cli.File?,  // the election file, or standard input if there's none
}

Options is cli.Cli { file as "FILE" }

fn main() -> u8 {
  options = cli.read<Options>("runoff") catch e { return cli.report(e) }
  (election, piles) = election_files.read_election(
    io.reader_or_stdin(options.file?.path())
  ) catch e {
    return io.report(2, "runoff: {e}")
  }

  count = rounds.count(piles, candidates.everyone(election.candidate_count()), election.tie_rule)
  io.write_stdout(text_report.render(election, count)) catch e {
    return io.report(3, "runoff: the report is incomplete: {e}")
  }

  if count.winner() is none { 1 } else { 0 }
}
