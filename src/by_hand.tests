// Shortens the figures of a five-place report as a person would, by looking at their digits. It
// works on the text and the JSON alike, if there are fewer than a thousand ballots.

// Returns the report's lines, without their padding. A text report that loses any digit says so.
pub fn shorten(report: Str, places: Int) -> List<Text> {
  var lines = List<Text>(), follows_a_half = false
  for line in report.lines() {
    words = line.words().list()
    lines.push(words.map(word => shorten_word(word, places, goes_down: follows_a_half)).join(" "))
    if words is ["Quota:", _] and places < 5 {
      lines.push(
        "Rounded: votes are counted to 5 decimal places and shown to {places}, so totals that look equal may differ"
      )
    }

    // A round's exhausted total comes after its active one, and makes up for a half that went up.
    follows_a_half = words is ["Active" | "\"active\":", figure]
      and figure.cut('.').1?.trim_suffix(",") is some(fraction)
      and fraction[places..] == "50000"[..5 - places]
      and places < 5
  }

  lines
}

fn shorten_word(word: Str, places: Int, goes_down: Bool) -> Text {
  (whole, some(rest)) = word.cut('.') else return word
  if whole.parse_digits(10) is none { return word }

  kept = (whole + rest[..places]).to_int() else panic("a figure is all digits")
  goes_up = places < 5 and rest[places] >= '5' and not goes_down
  var digits = (if goes_up { kept + 1 } else { kept }).zero_pad(places + 1)
  if places > 0 { digits.insert(digits.size - places, ".") }
  digits + rest[5..]
}
