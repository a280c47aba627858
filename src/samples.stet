// Forecasts an election from the count of a sample of its ballots. Nothing here can change a
// result: a poor forecast only costs time and memory.
import ./candidates { Candidate, max_candidates }
import ./forecasts { Fate, Forecast }
import ./one_seat { Count, Round }

// Whether the gap between two totals is within three standard errors, and so could be chance.
fn is_close(a: Size, b: Size) -> Bool { (a - b).abs() <= 3 * (a + b).isqrt() }

pub fn forecast(sample: Count) -> Forecast {
  // Which of the last two wins makes no difference to any transfer.
  losers =
    sample.rounds.filter_map(round => if round.continuing.size > 2 { round.loser() } else { none })
  last = sample.rounds[losers.size]
  order = losers + last.continuing.sorted_by(each => last.votes[each])

  // A close call puts both candidates in doubt, and all who leave between them.
  var fates = [Fate.foreseen(0); max_candidates], stage: u8 = 0, doubt_ends = 0
  for at, candidate in order {
    if at >= doubt_ends { stage = u8(at + 1) }
    rival = if at < losers.size {
      last_rival(sample.rounds[at], order, candidate)
    } else if has_clear_end(last) {
      at
    } else {
      order.size - 2
    }

    if rival > at { doubt_ends = max(doubt_ends, rival + 1) }
    fates[candidate] = if at < doubt_ends {
      :in_doubt(stage)
    } else if at < losers.size {
      :foreseen(stage)
    } else {
      :finalist
    }
  }

  Forecast { fates }
}

// Of those who might really be last in this round, returns the latest position in `order`.
fn last_rival(round: Round, order: [Candidate], loser: Candidate) -> Int {
  order.find_last_where(each => is_close(round.votes[each], round.votes[loser]))
    else panic("the loser is in the order")
}

// Whether the real count will end by this round too.
fn has_clear_end(round: Round) -> Bool {
  round.continuing.size <= 2
    or (round.decision is :elected(winner)
      and not is_close(round.votes[winner], round.active - round.votes[winner]))
}

// About how many of the sample's ballots the forecast would keep.
pub fn kept_by(forecast: Forecast, sample: Count) -> Int {
  forecast.in_doubt().sum(each => sample.rounds.map(round => round.votes[each]).max() else 0)
}
