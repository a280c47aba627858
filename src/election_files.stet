// Counts an election file: the header, and then exactly as many ballots as it declares.
import ./ballot_lines { byte_order_mark }
import ./candidates { Candidate }
import ./elections { Election, Header, Problem }
import ./forecasts { WrongForecast }
import ./inputs { Input }
import ./outcomes { Outcome, is_as_declared }

pub type BadHeader = bad_line(Int, Problem) | no_ballots

BadHeader is Shown {
  fn text(self) -> LogLine {
    match self {
      :bad_line(number, problem) => "line {number}: {problem.message}"
      :no_ballots => "the file ends before its `ballots:` line"
    }
  }
}

// A file whose header has been read.
pub unique type ElectionFile { pub readonly election: Election, input: Input }

// Reads standard input if there's no path.
pub fn open(path: Path?) -> ElectionFile {
  var input = inputs.open(path)
  election = read_header(edit input)
  ElectionFile { election, input }
}

// A file that has no more than one stretch is read on one core. Tests pass a smaller size.
pub fn ElectionFile.count(
  edit self,
  withdrawn: [Candidate],
  stretch_size: Size = 1 << 20,
) -> Outcome {
  claim if succeeds { is_as_declared(result, @election, withdrawn) }

  // A wrong forecast is always made good, by a count that keeps every ballot.
  claim never fails WrongForecast

  outcome = if @input.as_large(stretch_size) is some(large) {
    large.count(@election, withdrawn)
  } else {
    piles = @input.read_in_order(@election.candidate_count())
    outcomes.count([piles], @election, withdrawn)
  }

  @input.check_is_whole()
  outcome
}

fn read_header(edit input: Input) -> Election {
  var header = Header.new(), number = 0
  loop {
    line = input.next_line() else fail BadHeader.no_ballots
    number += 1

    text = if number == 1 { line.strip_prefix(byte_order_mark) else line[..] } else { line[..] }
    finished = header.add_line(text) catch problem { fail BadHeader.bad_line(number, problem) }
    if finished is some(election) { return election }
  }
}
