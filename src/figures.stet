// A board's votes as its reports print them, rounded to a chosen number of decimal places. The
// count never sees these.
import ./handovers { DecimalVotes, Worth, one_vote }

pub const all_places = 5

pub type Places = Int where 0 <= it <= all_places

// What a 1 in the last printed place is worth.
table last_place(places: Places) -> Int {
  0 => 100_000
  1 => 10_000
  2 => 1_000
  3 => 100
  4 => 10
  5 => 1
}

// `worth` is in hundred-thousandths, like the count's, and has only zeros past `places`.
pub type Figure { worth: Int, places: Places }
  claim @worth % last_place(@places) == 0

// Rounds to the nearest figure, and a half goes up.
pub fn Figure.of(worth: Worth, places: Places) -> Figure {
  claim result.places == places
  claim -last_place(places) < 2 * (result.worth - worth) <= last_place(places)
  claim if places == all_places { result.worth == worth }
  claim never panics

  step = last_place(places)
  Figure { worth: (worth + step / 2) / step * step, places }
}

// Rounding never shows a candidate ahead of one who has more votes.
pub proof fn rounding_keeps_order(less: Worth, more: Worth, places: Places) {
  require less <= more
  claim Figure.of(less, places).worth <= Figure.of(more, places).worth
}

pub fn Figure.text(self) -> Text {
  in_full = DecimalVotes.units(@worth).text()
  in_full.first_bytes(in_full.size - (all_places - @places)).trim_suffix(".")
}

// The figures of a round that have to add up to the number cast.
pub data Balance { active: Figure, exhausted: Figure, invalid: Figure }

// If the active and exhausted totals both end in an exact half, rounding both up would show more
// votes than were cast. So a half of the exhausted total goes down.
pub fn Balance.of(active: Worth, exhausted: Worth, invalid: Worth, places: Places) -> Balance {
  spec cast = active + exhausted + invalid
  spec nearest = Figure.of(exhausted, places)
  claim result.active == Figure.of(active, places) and result.invalid == Figure.of(invalid, places)
  claim result.exhausted.places == places

  // No vote appears or disappears, and the usual rounding is only set aside where one would.
  claim if cast % one_vote == 0 and invalid % one_vote == 0 {
    result.active.worth + result.exhausted.worth + result.invalid.worth == cast
      and if result.active.worth + nearest.worth + result.invalid.worth == cast {
        result.exhausted == nearest
      } else {
        2 * (exhausted - result.exhausted.worth) == last_place(places)
      }
  }

  step = last_place(places)
  Balance {
    active: Figure.of(active, places),
    exhausted: Figure { worth: (exhausted + (step - 1) / 2) / step * step, places },
    invalid: Figure.of(invalid, places),
  }
}
