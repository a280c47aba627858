// runoff [--json] [--withdraw LETTER]... [FILE]
//
// Exits with 0 if someone is elected, 1 if nobody is, 2 if the input can't be counted, and 3 if
// the report couldn't be written.
import cli
import io
import ./candidates { Candidate, CandidateCount }
import ./election_files
import ./json_report
import ./rounds
import ./text_report

// Counts a ranked election, and prints each round's totals and transfers.
data Options {
  file: cli.File?,       // the election file, or standard input if there's none
  withdraw: List<Text>,  // count as if this candidate had never stood
  json: Bool,            // print JSON for a results site
}

Options is cli.Cli { file as "FILE", withdraw as "-w --withdraw LETTER" }

fn find_candidate(letter: Str, count: CandidateCount) -> Candidate? {
  [mark] = letter.bytes else return none
  candidates.from_letter(mark, count)
}

fn main() -> u8 {
  options = cli.read<Options>("runoff") catch e { return cli.report(e) }
  (election, ledger) = election_files.read_election(options.file?.path()) catch e {
    return io.report(2, "runoff: {e}")
  }

  var withdrawn = List<Candidate>()
  for letter in options.withdraw {
    candidate = find_candidate(letter, election.candidate_count())
      else return io.report(2, "runoff: --withdraw: no candidate has the letter {letter}")

    withdrawn.push(candidate)
  }

  count = rounds.count(ledger, election.candidate_count(), withdrawn, election.tie_rule)
  report = if options.json {
    json_report.render(election, count)
  } else {
    text_report.render(election, count)
  }

  io.write_stdout(report) catch e { return io.report(3, "runoff: the report is incomplete: {e}") }

  if count.winner() is none { 1 } else { 0 }
}
