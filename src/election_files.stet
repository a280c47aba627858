// Reads a whole election file: the header, and then exactly as many ballots as it declares.
import io
import streams
import system
import ./candidates { CandidateCount }
import ./elections { Election, Header, Problem }
import ./fast_lines
import ./ledgers { Ledger }
import ./piles { Piles }
import ./stretches { Span }

pub type BadFile = bad_line(Int, Problem) | no_ballots | wrong_cast(declared: Size, found: Size)

BadFile is Shown {
  fn text(self) -> LogLine {
    match self {
      :bad_line(number, problem) => "line {number}: {problem.message}"
      :no_ballots => "the file ends before its `ballots:` line"
      :wrong_cast(declared, found) =>
        "the header says `ballots: {declared}`, but the file has {found}"
    }
  }
}

// How much of a file a core takes at a time. A file that has no more is read on one core.
const stretch_size = 1 << 20

// Reads standard input if there's no path.
pub fn read_election(path: Path?) -> (Election, Ledger) {
  // A file that was cut short, or had ballots added, is never counted.
  claim if succeeds { result.1.cast == result.0.cast }

  file = if path is some(named) { io.open(named) } else { io.open_stdin() }
  var input = if file is some(opened) { opened.reader() } else { io.stdin() }
  election = read_header(edit input)

  count = election.candidate_count()
  parts = if file is some(opened) and large_body(input) is some(body) {
    stretches.read(opened, body, count, stretch_size)
  } else {
    [read_in_order(edit input, count)]
  }

  ledger = Ledger.of(parts)
  if ledger.cast != election.cast { fail BadFile.wrong_cast(election.cast, ledger.cast) }
  (election, ledger)
}

// Returns the rest of the file from the header's last line feed, or none if it's short or a pipe.
fn large_body(input: io.Reader) -> Span? {
  end = try input.size()
  if end - input.position() > stretch_size {
    Span { start: input.position() - 1, end }
  } else {
    none
  }
}

// Only a batch of the text is in memory at a time.
fn read_in_order(edit input: io.Reader, count: CandidateCount) -> Piles {
  var piles = Piles.new(), reader = fast_lines.Reader.new(count)
  var batches = streams.LineReader.new_batching(system.no_limit)
  while batches.next(() => input.next()) {
    text = batches.line_with_ending()
    reader.add_lines(edit piles, text, text.size)
  }

  piles
}

fn read_header(edit input: io.Reader) -> Election {
  var header = Header.new(), number = 0
  while input.read_line() is some(line) {
    number += 1
    finished = header.add_line(line) catch problem { fail BadFile.bad_line(number, problem) }
    if finished is some(election) { return election }
  }

  fail BadFile.no_ballots
}
