// Prints the large election that the program is timed on. The same options give the same ballots.
import cli
import io
import random

const letters = "ABCDEFGHIJKLMNOP"

// How likely a voter is to rank each candidate next. A and F lead.
const uneven_support = [100, 23, 56, 12, 38, 91, 17, 68, 9, 46, 28, 79, 14, 33, 20, 51]

// Prints an election with sixteen candidates.
data Options {
  ballots: Size = 100_000_000,  // how many were cast
  spreadsheet: Bool,            // write sixteen cells to a line, and end it with CR LF
  level: Bool,                  // give everyone the same support, so that every round is close
}

Options is cli.Cli

// A third of the voters rank everyone, a third one to six, and a third any number.
fn any_ranking(edit rng: random.Rng, urn: [u8]) -> List<u8> {
  size = match rng.below(3) {
    0 => 16
    1 => rng.between(1, 6)
    else => rng.between(1, 16)
  }

  var marks = List<u8>(), ranked = 0
  while marks.size < size {
    mark = urn[rng.below(urn.size)]
    bit = 1 << Int(mark - 'A')
    if (ranked & bit) == 0 { marks.push(mark) }
    ranked |= bit
  }

  marks
}

// Makes a ballot blank, or gives it an unknown mark or a repeated candidate.
fn spoil(edit rng: random.Rng, edit marks: List<u8>) {
  match rng.below(3) {
    0 => marks.clear()
    1 => marks[rng.below(marks.size)] = '?'
    else => {
      marks.truncate(15)
      marks.push(marks[rng.below(marks.size)])
    }
  }
}

fn add_line(edit text: List<u8>, marks: [u8], is_spreadsheet: Bool) {
  if is_spreadsheet {
    for cell in 0..16 {
      if cell < marks.size { text.push(marks[cell]) }
      text.push(if cell < 15 { ',' } else { '\r' })
    }
  } else {
    text.extend(if marks.is_empty() { "-".bytes } else { marks })
  }

  text.push('\n')
}

fn header(cast: Size, ending: Str) -> Text {
  var lines = letters.char_list().map(letter => "candidate {letter}: Member {letter}")
  lines += ["tie rule: backwards", "lot: {letters}", "ballots: {cast}", ""]
  lines.join(ending)
}

fn main() -> u8 {
  options = cli.read<Options>("make_load") catch e { return cli.report(e) }
  var urn = List<u8>(), rng = random.new(2027), text = List<u8>()
  for candidate, support in uneven_support {
    urn.grow_by(if options.level { 1 } else { support }, letters[candidate])
  }

  io.with_stdout(add => {
    add(header(options.ballots, if options.spreadsheet { "\r\n" } else { "\n" }))
    for _ in 0..options.ballots {
      var marks = any_ranking(edit rng, urn)
      if rng.below(100) == 0 { spoil(edit rng, edit marks) }
      text.clear()
      add_line(edit text, marks, options.spreadsheet)
      add(text)
    }
  })

  0
}
