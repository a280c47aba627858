// Counts an election file: the header, and then exactly as many ballots as it declares.
import io
import streams
import system
import ./ballot_lines { byte_order_mark }
import ./candidates { Candidate, CandidateCount }
import ./elections { Election, Header, Problem }
import ./fast_lines
import ./forecasts { Forecast, WrongForecast }
import ./large_files { LargeFile }
import ./outcomes { Outcome, is_as_declared }
import ./piles { Piles }
import ./stretches { Span }

pub type BadFile = bad_line(Int, Problem) | no_ballots | no_last_ending

BadFile is Shown {
  fn text(self) -> LogLine {
    match self {
      :bad_line(number, problem) => "line {number}: {problem.message}"
      :no_ballots => "the file ends before its `ballots:` line"
      :no_last_ending => "the last line has no line ending, so the input may have been cut short. If you know that it's whole, adding one will do"
    }
  }
}

// A file whose header has been read. `file` is none if standard input isn't a file, and `version`
// is from before the first read.
pub unique type ElectionFile {
  pub readonly election: Election,
  file: io.File?,
  version: Version?,
  input: io.Reader,
  header_has_ending: Bool,
}

type Version { size: Int, modified: system.FileTime }

// Returns none for a pipe or a device, which is written to as it's read.
fn version_of(file: io.File) -> Version? {
  stat = file.stat()
  if stat.kind is :file { Version { size: stat.size, modified: stat.modified } } else { none }
}

// Reads standard input if there's no path.
pub fn open(path: Path?) -> ElectionFile {
  file = if path is some(named) { io.open(named) } else { io.open_stdin() }
  version = if file is some(opened) { version_of(opened) } else { none }
  var input = if file is some(opened) { opened.reader() } else { io.stdin() }
  (election, header_has_ending) = read_header(edit input)
  ElectionFile { election, file, version, input, header_has_ending }
}

// A file that has no more than one stretch is read on one core. Tests pass a smaller size.
pub fn ElectionFile.count(
  edit self,
  withdrawn: [Candidate],
  stretch_size: Size = 1 << 20,
) -> Outcome {
  claim if succeeds { is_as_declared(result, @election, withdrawn) }

  // A wrong forecast is always made good, by a count that keeps every ballot.
  claim never fails WrongForecast

  var has_ending = @header_has_ending  // Whether the last line so far has its line feed.
  outcome = if @as_large(stretch_size) is some(large) {
    has_ending = large.has_ending()
    large.count(@election, withdrawn)
  } else {
    piles = read_in_order(edit @input, edit has_ending, @election.candidate_count())
    outcomes.count([piles], @election, withdrawn)
  }

  // Parts of two versions can add up to the number cast, and elect someone who wins in neither.
  if @file is some(file) and version_of(file) != @version { fail file.error(:changed) }

  // A cut inside the last ballot leaves their number right. This comes after every other refusal,
  // since its message says that adding an ending will do.
  if not has_ending { fail BadFile.no_last_ending }
  outcome
}

// Returns none for a short file or a pipe.
fn ElectionFile.as_large(self, stretch_size: Size) -> LargeFile? {
  some(file) = @file else return none
  (start, end) = (@input.position(), try @input.size())
  if end - start <= stretch_size { return none }
  LargeFile { file, body: Span { start: start - 1, end }, stretch_size }
}

// Only a batch of the text is in memory at a time. `has_ending` is left alone if there's no text.
fn read_in_order(edit input: io.Reader, edit has_ending: Bool, count: CandidateCount) -> Piles {
  claim if succeeds { result.is_as_read(Forecast.unknown()) }

  var piles = Piles.new(), reader = fast_lines.Reader.new(count)
  var batches = streams.LineReader.new_batching(system.no_limit)
  while batches.next(() => input.next()) {
    text = batches.line_with_ending()
    reader.add_lines(edit piles, text, text.size)
    has_ending = text.ends_with("\n")
  }

  piles
}

// Also returns whether the header's last line has its line feed, which `read_line` would hide.
fn read_header(edit input: io.Reader) -> (Election, Bool) {
  var header = Header.new(), number = 0
  loop {
    start = input.position()
    line = input.read_until('\n') else fail BadFile.no_ballots
    has_ending = input.position() > start + line.size
    number += 1

    text = if number == 1 { line.strip_prefix(byte_order_mark) else line[..] } else { line[..] }
    finished = header.add_line(text) catch problem { fail BadFile.bad_line(number, problem) }
    if finished is some(election) { return (election, has_ending) }
  }
}
