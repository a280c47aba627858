// Counts the ballots that have been read, for one seat or for a board, as the header declares.
import ./boards
import ./candidates { Candidate, everyone }
import ./elections { Election }
import ./forecasts { Forecast, WrongForecast }
import ./ledgers { Ledger }
import ./one_seat
import ./piles { Piles }

pub type Outcome = one_seat(one_seat.Count) | board(boards.Count)

pub fn Outcome.fills_every_seat(self) -> Bool {
  match self {
    :one_seat(count) => count.winner() is not none
    :board(count) => count.empty_seats() == 0
  }
}

// Whether it has the header's number of ballots, seats, candidates and tie rule, and these
// withdrawals.
pub spec fn is_as_declared(outcome: Outcome, election: Election, withdrawn: [Candidate]) -> Bool {
  standing = everyone(election.names.size).filter(each => not withdrawn.has(each))
  match outcome {
    :one_seat(count) => election.seats == 1
      and count.cast == election.cast
      and count.follows_rules(standing, election.tie_rule)
    :board(count) => election.seats > 1
      and count.cast == election.cast
      and count.terms.seats == election.seats
      and count.terms.tie_rule == election.tie_rule
      and count.follows_rules(standing)
  }
}

pub data WrongCast { declared: Size, found: Size }

WrongCast is Shown {
  fn text(self) -> LogLine {
    "the header says `ballots: {@declared}`, but the file has {@found}"
  }
}

pub fn count(take parts: List<Piles>, election: Election, withdrawn: [Candidate]) -> Outcome {
  proved require every piles in parts { piles.dealt.is_empty() }
  proved require election.seats == 1
    or every piles in parts { piles.forecast == Forecast.unknown() }
  claim if succeeds { is_as_declared(result, election, withdrawn) }
  claim if every piles in old parts { piles.forecast == Forecast.unknown() } {
    never fails WrongForecast
  }

  ledger = Ledger.of(parts)
  if ledger.cast != election.cast {
    fail WrongCast { declared: election.cast, found: ledger.cast }
  }

  (candidate_count, rule) = (election.candidate_count(), election.tie_rule)
  if election.seats == 1 {
    :one_seat(one_seat.count(ledger, candidate_count, withdrawn, rule))
  } else {
    :board(boards.count(ledger, candidate_count, election.seats, withdrawn, rule))
  }
}
