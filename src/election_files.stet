// Reads a whole election file: the header, and then exactly as many ballots as it declares.
import io
import streams
import system
import ./elections { Election, Header, Problem }
import ./fast_lines
import ./ledgers { Ledger }
import ./piles { Piles }

pub type BadFile = bad_line(Int, Problem) | no_ballots | wrong_cast(declared: Size, found: Size)

BadFile is Shown {
  fn text(self) -> LogLine {
    match self {
      :bad_line(number, problem) => "line {number}: {problem.message}"
      :no_ballots => "the file ends before its `ballots:` line"
      :wrong_cast(declared, found) =>
        "the header says `ballots: {declared}`, but the file has {found}"
    }
  }
}

// Reads standard input if there's no path.
pub fn read_election(path: Path?) -> (Election, Ledger) {
  // A file that was cut short, or had ballots added, is never counted.
  claim if succeeds { result.1.cast == result.0.cast }

  var input = io.reader_or_stdin(path)
  election = read_header(edit input)

  // Only a batch of the text is in memory at a time.
  var piles = Piles.new(), batches = streams.LineReader.new_batching(system.no_limit)
  var reader = fast_lines.Reader.new(election.candidate_count())
  while batches.next(() => input.next()) {
    text = batches.line_with_ending()
    reader.add_lines(edit piles, text, text.size)
  }

  ledger = Ledger.of([piles])
  if ledger.cast != election.cast { fail BadFile.wrong_cast(election.cast, ledger.cast) }
  (election, ledger)
}

fn read_header(edit input: io.Reader) -> Election {
  var header = Header.new(), number = 0
  while input.read_line() is some(line) {
    number += 1
    finished = header.add_line(line) catch problem { fail BadFile.bad_line(number, problem) }
    if finished is some(election) { return election }
  }

  fail BadFile.no_ballots
}
