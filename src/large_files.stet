// Counts a file that's read on all cores. It's sampled first, so that most ballots needn't be kept,
// and read again if that misleads. A board election isn't sampled, and keeps every ballot.
import io
import ./candidates { Candidate }
import ./elections { Election }
import ./forecasts { Forecast, WrongForecast }
import ./ledgers { Ledger }
import ./one_seat
import ./outcomes { Outcome, is_as_declared }
import ./piles { Piles }
import ./samples
import ./stretches { Plan, Span }

// `body` starts at the header's last line feed.
pub data LargeFile { file: read io.File, body: Span, stretch_size: Size }

pub fn LargeFile.count(self, election: Election, withdrawn: [Candidate]) -> Outcome {
  claim if succeeds { is_as_declared(result, election, withdrawn) }
  claim never fails WrongForecast

  forecast = if election.seats == 1 { @forecast(election, withdrawn) } else { Forecast.unknown() }
  outcomes.count(@read(1, election, forecast), election, withdrawn) catch WrongForecast(_) {
    outcomes.count(@read(1, election, Forecast.unknown()), election, withdrawn)
  }
}

// The first sample is one part in this many of the file, and each of the others is four times the
// one before.
const smallest_sample = 1024
const largest_sample = 16

// A larger sample settles more close calls, so one is taken while it's smaller than the
// ballots that would otherwise be kept. Each is read with the last one's forecast.
pub fn LargeFile.forecast(self, election: Election, withdrawn: [Candidate]) -> Forecast {
  claim never fails WrongForecast

  var one_in = smallest_sample, forecast = Forecast.unknown()
  loop {
    decreases one_in

    sample = @count_sample(one_in, election, withdrawn, forecast) catch WrongForecast(_) {
      @count_sample(one_in, election, withdrawn, Forecast.unknown())
    }

    forecast = samples.forecast(sample)
    if one_in <= largest_sample { return forecast }
    one_in /= 4
    if samples.kept_by(forecast, sample) <= sample.cast / one_in { return forecast }
  }
}

fn LargeFile.count_sample(
  self,
  one_in: Size,
  election: Election,
  withdrawn: [Candidate],
  forecast: Forecast,
) -> one_seat.Count {
  claim if forecast == Forecast.unknown() { never fails WrongForecast }

  ledger = Ledger.of(@read(one_in, election, forecast))
  one_seat.count(ledger, election.candidate_count(), withdrawn, election.tie_rule)
}

// Reads one part in `one_in` of each stretch.
fn LargeFile.read(self, one_in: Size, election: Election, forecast: Forecast) -> List<Piles> {
  claim if succeeds {
    every piles in result { piles.is_as_read(forecast) }
  }

  plan = Plan { stretch_size: @stretch_size.ceil_div(one_in), one_in }
  stretches.read(@file, @body, plan, election.candidate_count(), forecast)
}
