// Helpers that several modules' tests share.
import random
import ./ballots { Ballot }
import ./candidates { Candidate, CandidateCount, everyone, max_candidates }
import ./forecasts { Forecast }
import ./ledgers { Ledger }
import ./papers { Papers }
import ./piles { Piles }
import ./ties { Totals }

pub fn ballot_of(choices: [Candidate]) -> Ballot {
  var places = [u8(0); max_candidates]
  for k, choice in choices { places[k] = u8(choice) }
  Ballot.of(places, choices.size)
}

pub fn shuffled(edit rng: random.Rng, count: CandidateCount) -> List<Candidate> {
  var order = everyone(count)
  rng.shuffle(edit order)
  order
}

// Returns from one to all of the candidates, in any order.
pub fn any_ranking(edit rng: random.Rng, count: CandidateCount) -> List<Candidate> {
  var ranking = shuffled(edit rng, count)
  ranking.truncate(1 + rng.below(count))
  ranking
}

pub fn piles_of(rankings: [List<Candidate>], forecast: Forecast = Forecast.unknown()) -> Piles {
  var piles = Piles.new(forecast)
  var papers = Papers { valid: rankings.map(ranking => ballot_of(ranking)) }
  piles.add(edit papers)
  piles
}

// Divides the ballots between two cores.
pub fn ledger_of(rankings: [List<Candidate>], forecast: Forecast = Forecast.unknown()) -> Ledger {
  half = rankings.size / 2
  Ledger.of([piles_of(rankings[..half], forecast), piles_of(rankings[half..], forecast)])
}

// Gives the rest of the candidates no votes.
pub fn votes_of(first: [Size]) -> Totals {
  var votes: Totals = [0; max_candidates]
  for candidate, count in first { votes[candidate] = count }
  votes
}
