// A forecast of the order in which candidates will leave the count. With one, a ballot can make
// its transfers as soon as it's read, and needn't be kept. The count itself is never guessed: it
// checks each elimination against the forecast, and gives up if they differ.
import ./ballots { Sieve, Stage, last_stage }
import ./candidates { Candidate, everyone, max_candidates }
import ./departures { Departure }

// Candidates leave in the order of their stages.
pub type Fate =
  | foreseen(Stage)  // The ballots move on at once, to a later stage.
  | in_doubt(Stage)  // The order within the stage is too close to call, so the ballots are kept.
  | finalist         // The candidate never leaves, so the ballots are only counted.

pub fn Fate.stage(self) -> u8 {
  match self {
    :foreseen(stage) | :in_doubt(stage) => stage
    :finalist => last_stage
  }
}

pub data Forecast { fates: [Fate; max_candidates] }

pub data WrongForecast {}

// Keeps every ballot, and is never wrong.
pub fn Forecast.unknown() -> Forecast { Forecast { fates: [Fate.in_doubt(0); max_candidates] } }

// Whether the moves that were made early are still right if this candidate leaves now.
pub fn Forecast.allows(self, departure: Departure) -> Bool {
  claim result == @fits(departure)

  fate = @fates[departure.from]
  if fate is :finalist { return false }

  everyone(max_candidates).all(other => {
    stage = @fates[other].stage()
    if stage > fate.stage() { return departure.after.has(other) }
    if stage < fate.stage() { return not departure.before.has(other) }

    // An early move passes over everyone else of the same stage.
    (fate is :in_doubt(_) or not departure.after.has(other))
      and (@fates[other] is :in_doubt(_) or departure.before.has(other))
  })
}

pub spec fn Forecast.fits(self, departure: Departure) -> Bool {
  fate = @fates[departure.from]
  fate is not :finalist and every other in 0..max_candidates {
    stage = @fates[other].stage()
    (if stage > fate.stage() { departure.after.has(other) })
      and (if stage < fate.stage() { not departure.before.has(other) })
      and (if stage == fate.stage() and fate is :foreseen(_) { not departure.after.has(other) })
      and if stage == fate.stage() and @fates[other] is :foreseen(_) { departure.before.has(other) }
  }
}

// For the moves that are made as ballots are read.
pub fn Forecast.early_sieve(self) -> Sieve {
  claim @is_early_sieve(result)

  var stages = [u8(0); max_candidates]
  for candidate, fate in @fates { stages[candidate] = fate.stage() }
  Sieve { stages }
}

// For the ballots of a candidate who has really left.
pub fn Forecast.sieve_keeping(self, continuing: [Candidate]) -> Sieve {
  claim @is_sieve_keeping(result, continuing)

  var sieve = Sieve.keeping(continuing)
  for at, candidate in continuing {
    invariant every each in 0..max_candidates {
      sieve.stages[each]
        == if continuing[..at].has(each) and @fates[each] is :finalist {
          last_stage
        } else {
          Int(continuing.has(each))
        }
    }

    if @fates[candidate] is :finalist { sieve.stages[candidate] = last_stage }
  }

  sieve
}

pub fn Forecast.in_doubt(self) -> List<Candidate> {
  claim every each: Candidate { result.has(each) == (@fates[each] is :in_doubt(_)) }

  everyone(max_candidates).filter(each => @fates[each] is :in_doubt(_))
}

pub spec fn Forecast.is_early_sieve(self, sieve: Sieve) -> Bool {
  every each in 0..max_candidates { sieve.stages[each] == @fates[each].stage() }
}

pub spec fn Forecast.is_sieve_keeping(self, sieve: Sieve, continuing: [Candidate]) -> Bool {
  every each in 0..max_candidates {
    sieve.stages[each]
      == if not continuing.has(each) {
        0
      } else if @fates[each] is :finalist {
        last_stage
      } else {
        1
      }
  }
}
