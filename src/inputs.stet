// The file or the pipe that an election comes from. It's read in order or on all cores, and is then
// checked for having been cut short or changed.
import io
import streams
import system
import ./candidates { CandidateCount }
import ./fast_lines
import ./forecasts { Forecast }
import ./large_files { LargeFile }
import ./piles { Piles }
import ./stretches { Span }

pub unique type Input {
  file: io.File?,     // none if standard input isn't a file
  version: Version?,  // from before the first read
  reader: io.Reader,
  is_after_line_feed: Bool = false,  // whether that was the last byte from `reader`
}

type Version { size: Int, modified: system.FileTime }

// Returns none for a pipe or a device, which is written to as it's read.
fn version_of(file: io.File) -> Version? {
  stat = file.stat()
  if stat.kind is :file { Version { size: stat.size, modified: stat.modified } } else { none }
}

// Reads standard input if there's no path.
pub fn open(path: Path?) -> Input {
  file = if path is some(named) { io.open(named) } else { io.open_stdin() }
  version = if file is some(opened) { version_of(opened) } else { none }
  reader = if file is some(opened) { opened.reader() } else { io.stdin() }
  Input { file, version, reader }
}

// Returns the next line, without its line feed.
pub fn Input.next_line(edit self) -> List<u8>? {
  start = @reader.position()
  line = try @reader.read_until('\n')

  // The reader drops a line feed, so only its position shows that there was one.
  @is_after_line_feed = @reader.position() > start + line.size
  line
}

// Reads the rest as ballots. Only a batch of the text is in memory at a time.
pub fn Input.read_in_order(edit self, count: CandidateCount) -> Piles {
  claim if succeeds { result.is_as_read(Forecast.unknown()) }

  var piles = Piles.new(), ballot_reader = fast_lines.Reader.new(count)
  var batches = streams.LineReader.new_batching(system.no_limit)
  while batches.next(() => @reader.next()) {
    text = batches.line_with_ending()
    ballot_reader.add_lines(edit piles, text, text.size)
    @is_after_line_feed = text.ends_with("\n")
  }

  piles
}

// Returns the rest, to be read on all cores, or none for a short file or a pipe.
pub fn Input.as_large(self, stretch_size: Size) -> LargeFile? {
  some(file) = @file else return none
  (start, end) = (@reader.position(), try @reader.size())
  if end - start <= stretch_size { return none }
  LargeFile { file, body: Span { start: start - 1, end }, stretch_size }
}

pub data NoLastEnding {}

NoLastEnding is Shown {
  fn text(self) -> LogLine {
    "the last line has no line ending, so the input may have been cut short. If you know that it's whole, adding one will do"
  }
}

// Call this last, once all of the text has been read and there's no other reason to refuse it.
pub fn Input.check_is_whole(self) {
  has_ending = @ends_with_line_feed()  // This may read the file, so it comes before the check.

  // Parts of two versions can add up to the number cast, and elect someone who wins in neither.
  if @file is some(file) and version_of(file) != @version { fail file.error(:changed) }

  // A cut inside the last ballot leaves their number right. This comes after every other refusal,
  // since its message says that adding an ending will do.
  if not has_ending { fail NoLastEnding {} }
}

fn Input.ends_with_line_feed(self) -> Bool {
  // The reader never reaches the end of a file that's read on all cores.
  if @file is some(file) and @reader.size() is some(end) and @reader.position() < end {
    return file.read_exact(end - 1, 1) is some(['\n'])
  }

  @is_after_line_feed
}
