import random
import ./candidates { CandidateCount }
import ./helpers { any_ranking, ledger_of, piles_of }
import ./one_seat { Count }
import ./ties { TieRule }

// The rest of the sixteen aren't candidates.
fn forecast_of(first: [Fate]) -> Forecast {
  var fates = [Fate.foreseen(0); max_candidates]
  fates[..first.size].copy_from(first)
  Forecast { fates }
}

fn counted(
  rankings: [List<Candidate>],
  count: CandidateCount,
  withdrawn: [Candidate],
  forecast: Forecast,
) -> Count {
  rule = TieRule { method: :backwards, lot: everyone(count) }
  one_seat.count(ledger_of(rankings, forecast), count, withdrawn, rule)
}

test "a forecast allows only the eliminations that it foresaw" {
  forecast = forecast_of([:foreseen(1), :in_doubt(2), :in_doubt(2), :foreseen(3), :finalist])

  expect forecast.allows(Departure.eliminating(0, [0, 1, 2, 3, 4]))
  expect not forecast.allows(Departure.eliminating(1, [0, 1, 2, 3, 4]))
  expect forecast.allows(Departure.eliminating(1, [1, 2, 3, 4]))
  expect forecast.allows(Departure.eliminating(2, [1, 2, 3, 4]))
  expect forecast.allows(Departure.eliminating(1, [1, 3, 4]))
  expect not forecast.allows(Departure.eliminating(3, [1, 3, 4]))
  expect not forecast.allows(Departure.eliminating(3, [3]))
  expect not forecast.allows(Departure.eliminating(4, [4]))
}

test "those who are foreseen to leave together can be withdrawn, and not eliminated in turn" {
  forecast = forecast_of([:foreseen(0), :foreseen(0), :finalist])

  expect forecast.allows(Departure.withdrawing(each(0, 1), [2]))
  expect not forecast.allows(Departure.eliminating(0, [0, 1, 2]))
  expect not forecast.allows(Departure.eliminating(1, [1, 2]))
}

test "a forecast is wrong if it passes ballots from one withdrawn candidate to another" {
  forecast = forecast_of([:foreseen(2), :foreseen(1), :finalist])
  expect counted([[1, 0, 2]], 3, [0, 1], forecast) fails WrongForecast {}
}

test "only the ballots that reach a candidate who's in doubt are kept" {
  forecast = forecast_of([:foreseen(1), :foreseen(2), :in_doubt(3), :finalist])
  piles = piles_of([[0, 1, 2, 3], [1, 0, 3], [0], [2], [3, 2]], forecast)

  expect piles.by_candidate.map(pile => pile.size)[..4] == [0, 0, 2, 0]
  expect everyone(4).map(each => piles.votes(each)) == [2, 1, 1, 1]
}

// Starts with the order in which the candidates really leave, and then may spoil it.
test "any forecast gives the true count or none, and a right one gives it" (
  seed: u64,
  count: CandidateCount,
) {
  var rng = random.new(seed)
  rankings = List.filled_by(rng.below(150), _ => any_ranking(edit rng, count))
  withdrawn = List.filled_by(rng.below(3), _ => Candidate(rng.below(count)))
  expected = counted(rankings, count, withdrawn, Forecast.unknown())

  var fates = List.filled(count, Fate.finalist), fate = Fate.foreseen(0)
  for candidate in withdrawn { fates[candidate] = :foreseen(0) }
  for at, round in expected.rounds {
    :eliminated(transfer, _) = round.decision else break
    if fate is :foreseen(_) or rng.below(2) == 0 {
      fate = if rng.below(3) == 0 { :in_doubt(u8(at + 1)) } else { :foreseen(u8(at + 1)) }
    }

    fates[transfer.from] = fate
  }

  expect counted(rankings, count, withdrawn, forecast_of(fates)) == expected

  for _ in 0..5 {
    var spoiled = copy fates
    stage = u8(rng.below(count))
    spoiled[rng.below(count)] = [Fate.foreseen(stage), :in_doubt(stage), :finalist][rng.below(3)]
    if rng.below(2) == 0 { spoiled.swap(rng.below(count), rng.below(count)) }
    found = counted(rankings, count, withdrawn, forecast_of(spoiled)) catch WrongForecast(_) {
      continue
    }

    expect found == expected
  }
}
