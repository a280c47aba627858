// Draws small elections, and runs the command on them.
import random
import server/scenarios { CommandResult }
import ../election_texts { body, header, text_of }
import ../main { run_both_ways }
import ../model { Poll }
import ../ties { Method }

// Blank papers, and some that could be mistaken for them.
const sparse_papers: List<Text> = [
  "-", "-,,", ", - ,", "\t-,", ",,", "\t", " \t ", "--", "-,-", "A,-",
]

// Polls are small, so ties are common. About one paper in six is damaged or spaced out.
pub fn any_poll(seed: u64, method: Method) -> Poll {
  var rng = random.new(seed)
  letters = "ABCDEFGHIJKLMNOP".char_list()[..1 + rng.below(16)].map(char => "{char}")
  var order = copy letters, papers = List<Text>()
  separator = ["", "", ",", "\t", " ", ", "][rng.below(6)]
  for _ in 0..rng.below(80) {
    rng.shuffle(edit order)
    var marks = order[..1 + rng.below(order.size)].join(separator).char_list().map(char => "{char}")
    oddities: List<Text> = ["A", "B", "P", "Q", "@", "a", "=", " ", ",", "\t", " A", "é"]
    if rng.below(6) == 0 {
      marks.insert(rng.below(marks.size + 1), oddities[rng.below(oddities.size)])
    }

    papers.push(
      if rng.below(15) == 0 { sparse_papers[rng.below(sparse_papers.size)] } else { marks.join("") }
    )
  }

  rng.shuffle(edit order)
  var withdrawn = List<Text>()
  for _ in 0..rng.below(4) { withdrawn.push(letters[rng.below(letters.size)]) }
  Poll { letters, method, lot: order, papers, withdrawn }
}

// A poll whose rows have what an export may add, in its usual place or in any other.
pub fn any_export(seed: u64, method: Method) -> Poll {
  var rng = random.new(~seed), poll = any_poll(seed, method)
  strays: List<Text> = ["\u{feff}", "\"", "\"\"", " ", ",", "\t"]
  for edit paper in poll.papers {
    if rng.below(2) == 0 { paper = "\"{paper}\"" }
    if rng.below(4) == 0 { paper.insert(0, "\u{feff}") }
    if rng.below(4) == 0 {
      var chars = paper.char_list().map(char => "{char}")
      at = [0, chars.size, rng.below(chars.size + 1)][rng.below(3)]
      chars.insert(at, strays[rng.below(strays.size)])
      paper = chars.join("")
    }
  }

  poll
}

pub fn run_poll(poll: Poll, options: Str, seats: Int = 1) -> CommandResult {
  names = poll.letters.map(each => "Name {each}")
  election =
    header(names.size, poll.method, poll.lot.join(""), seats, names) + body(text_of(poll.papers))
  withdrawals = poll.withdrawn.map(each => " -w {each}").join("")
  run_both_ways(election, "{options}{withdrawals}")
}
