// Reads a file's ballots on all cores. The file is cut into stretches at any byte, and each core
// takes the next when it's free. A line belongs to the stretch that has the line feed before it.
import cores
import io
import ./candidates { CandidateCount }
import ./fast_lines
import ./forecasts { Forecast }
import ./line_starts { readable_size, window_size }
import ./piles { Piles }

// The bytes of a file from `start` up to `end`.
pub data Span { start: Size, end: Size } where start <= end

pub fn Span.size(self) -> Size { @end - @start }

// Which of the text to read: one stretch of this size in every `one_in`.
pub data Plan { stretch_size: Size, one_in: Size = 1 } where stretch_size > 0 and one_in > 0

// The stretches that no core has taken yet.
type Unread { rest: Span, plan: Plan }

fn Unread.next(edit self) -> Span? {
  if @rest.size() == 0 { return none }
  stretch = Span { start: @rest.start, end: min(@rest.start + @plan.stretch_size, @rest.end) }
  @rest.start = min(@rest.start + @plan.stretch_size * @plan.one_in, @rest.end)
  stretch
}

locked port Stretches = Unread { next }

// `body` starts at the header's last line feed. Returns each core's piles.
pub fn read(
  file: io.File,
  body: Span,
  plan: Plan,
  count: CandidateCount,
  forecast: Forecast,
) -> List<Piles> {
  claim if succeeds {
    every piles in result { piles.is_as_read(forecast) }
  }

  with Stretches = Unread { rest: body, plan } {
    cores.map(List.filled(cores.count(), forecast), each => read_share(file, body, count, each))
  }
}

fn read_share(file: io.File, body: Span, count: CandidateCount, forecast: Forecast) -> Piles {
  claim if succeeds { result.is_as_read(forecast) }

  var piles = Piles.new(forecast), reader = fast_lines.Reader.new(count)
  var buffer = List.filled(window_size + readable_size, u8(0))
  while Stretches.next() is some(stretch) {
    var at = next_line(file, stretch, edit buffer) else continue
    end = next_line(file, Span { start: stretch.end, end: body.end }, edit buffer) else body.end
    while at < end {
      size = read_lines(file, Span { start: at, end }, edit buffer)
      reader.add_lines(edit piles, buffer, size)
      at += size
    }
  }

  piles
}

const search_size = 1 << 10

// Returns the position after the span's first line feed.
fn next_line(file: io.File, span: Span, edit buffer: [u8]) -> Size? {
  for at in span.start..span.end by search_size {
    edit bytes = buffer[..min(search_size, span.end - at)]
    read_exactly(file, at, edit bytes)
    if bytes.find('\n') is some(found) { return at + found + 1 }
  }

  none
}

// Reads at least one of the span's lines, and returns the size of those that it read whole. The
// buffer grows if a line needs it to, and keeps `readable_size` to spare.
fn read_lines(file: io.File, span: Span, edit buffer: List<u8>) -> Size {
  var size = min(window_size, span.size())
  loop {
    buffer.grow_to(size + readable_size, 0)
    read_exactly(file, span.start, edit buffer[..size])
    if size == span.size() { return size }
    if buffer[..size].find_last('\n') is some(last) { return last + 1 }
    size = min(2 * size, span.size())
  }
}

// A file that has become shorter is an error, as it is to an `io.Reader`.
fn read_exactly(file: io.File, at: Size, edit bytes: [u8]) {
  if file.read_at(at, edit bytes) < bytes.size { fail file.error(:busy) }
}
