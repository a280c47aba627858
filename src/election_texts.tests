// Writes an election file's text for a test, as `header(…) + body(…)`.
import ./candidates { CandidateCount, everyone, letter }
import ./ties { Method }

const first_names: List<Text> = [
  "Ada", "Bo", "Cy", "Dev", "Eve", "Fay", "Gus", "Hal", "Ida", "Jo", "Kit", "Lee", "Max", "Ned",
  "Oz", "Pat",
]

// The lines before `ballots:`. Unless a lot is given, it's in letter order.
pub fn header(
  among: CandidateCount,
  method: Method = :lot,
  lot: Str? = none,
  seats: Int = 1,
  names: [Text] = first_names,
) -> Text {
  var lines = everyone(among).map(each => "candidate {letter(each)}: {names[each]}")
  in_order = everyone(among).map(each => letter(each)).join("")
  lines += ["tie rule: {method.name}", "lot: {lot else in_order}"]
  if seats > 1 { lines.push("seats: {seats}") }
  text_of(lines)
}

// The `ballots:` line, and then these lines. Unless `cast` is given, it declares all of them.
pub fn body(lines: Str, cast: Size? = none) -> Text {
  "ballots: {cast else lines.count("\n")}\n{lines}"
}

pub fn text_of(lines: [Text]) -> Text { lines.map(line => "{line}\n").join("") }

// Each line comes with how many times it's written.
pub fn copies(lines: [(Size, Str)]) -> Text {
  lines.map(((number, line)) => "{line}\n".repeat(number)).join("")
}
