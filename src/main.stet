// runoff [--json] [--decimals N] [--withdraw LETTER]... [FILE]
//
// Exits with 0 if every seat is filled, 1 if any is empty, 2 if the input can't be counted, and 3
// if the report couldn't be written.
import cli
import io
import ./candidates { Candidate, CandidateCount }
import ./election_files
import ./figures { Places, all_places }
import ./forecasts { WrongForecast }
import ./json_report
import ./text_report

// Counts a ranked election, and prints each round's totals and transfers.
data Options {
  file: cli.File?,        // the election file, or standard input if there's none
  withdraw: List<Text>,   // count as if this candidate had never stood
  json: Bool,             // print JSON for a results site
  decimals: List<Digit>,  // show a board's votes with N decimal places, from 0 to 5 (5 by default)
}

Options is cli.Cli {
  file as "FILE", withdraw as "-w --withdraw LETTER", decimals as "--decimals N"
}

// It's read as text, since a number could also be written as `02` or `+2`.
type Digit = Text where it.size == 1 and it[0] is '0'..='5', "has to be one digit from 0 to 5"

fn find_candidate(letter: Str, count: CandidateCount) -> Candidate? {
  [mark] = letter.bytes else return none
  candidates.from_letter(mark, count)
}

// No count starts unless it withdraws just the candidates whose letters were given.
claim before election_files.ElectionFile.count(file, withdrawn, _) {
  any cli.read<Options>(_, _, _, _, _) returned options {
    withdrawn.size == options.withdraw.size and every at, each in withdrawn {
      each < file.election.names.size and options.withdraw[at].bytes == [u8('A' + each)]
    }
  }
}

fn main() -> u8 {
  options = cli.read<Options>("runoff") catch e { return cli.report(e) }
  var file = election_files.open(options.file?.path()) catch e {
    return io.report(2, "runoff: {e}")
  }

  election = file.election

  var withdrawn = List<Candidate>()
  for letter in options.withdraw {
    candidate = find_candidate(letter, election.candidate_count())
      else return io.report(2, "runoff: --withdraw: no candidate has the letter {letter}")

    withdrawn.push(candidate)
  }

  outcome = file.count(withdrawn) catch e {
    match e {
      WrongForecast(_) => panic("a count that keeps every ballot needs no forecast")
      else => return io.report(2, "runoff: {e}")
    }
  }

  // The option is a list so that each of its values is checked, but only the last counts.
  places = options.decimals.last().map(digit => Places(digit[0] - '0')) else all_places
  report = if options.json {
    json_report.render(election, outcome, places)
  } else {
    text_report.render(election, outcome, places)
  }

  io.write_stdout(report) catch e { return io.report(3, "runoff: the report is incomplete: {e}") }

  if outcome.fills_every_seat() { 0 } else { 1 }
}
