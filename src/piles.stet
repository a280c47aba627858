// The ballots, sorted into a pile for each candidate as in a count by hand. Only the pile of a
// candidate who leaves is touched, so a name stays on the other ballots until they next move.
import ./ballots { Ballot, Moves, Sieve, handful_size }
import ./candidates { Candidate, everyone, max_candidates }

// A number of ballots for each candidate.
pub type Votes = [Size; max_candidates]

// Why a ballot is invalid.
pub type Fault = blank | repeated_candidate | unknown_mark

pub data Invalid { blank: Size = 0, repeated_candidate: Size = 0, unknown_mark: Size = 0 }

pub fn Invalid.total(self) -> Int { @blank + @repeated_candidate + @unknown_mark }

pub fn Invalid.add(edit self, fault: Fault) {
  match fault {
    :blank => @blank += 1
    :repeated_candidate => @repeated_candidate += 1
    :unknown_mark => @unknown_mark += 1
  }
}

fn Invalid.plus(self, other: Invalid) -> Invalid {
  Invalid {
    blank: @blank + other.blank,
    repeated_candidate: @repeated_candidate + other.repeated_candidate,
    unknown_mark: @unknown_mark + other.unknown_mark,
  }
}

// Ballots that have been read, and aren't on a pile yet.
pub data Papers { valid: List<Ballot> = [], invalid: Invalid = Invalid {} }

// Whether they have the same ballots, in any order.
pub fn Papers.is_like(self, other: Papers) -> Bool {
  @valid.sorted() == other.valid.sorted() and @invalid == other.invalid
}

// Where one candidate's ballots went.
pub data Transfer { from: Candidate, ballots: Size, to: Votes, exhausted: Size }

pub fn Transfer.recipients(self) -> List<Candidate> {
  everyone(max_candidates).filter(each => @to[each] > 0)
}

pub type Piles {
  pub readonly by_candidate: [List<Ballot>; max_candidates],
  pub readonly exhausted: Size,
  pub readonly invalid: Invalid,
  pub readonly cast: Size,
}
  // No ballot is lost or counted twice.
  tested claim @by_candidate.sum(pile => pile.size) + @exhausted + @invalid.total() == @cast

pub fn Piles.new() -> Piles {
  Piles {
    by_candidate: [List<Ballot>(); max_candidates],
    exhausted: 0,
    invalid: Invalid {},
    cast: 0,
  }
}

// Leaves `papers` empty.
pub fn Piles.add(edit self, edit papers: Papers) {
  claim @cast == old @cast + (old papers).valid.size + (old papers).invalid.total()

  for ballot in papers.valid { @by_candidate[ballot.first_choice()].push(ballot) }
  @invalid = @invalid.plus(papers.invalid)
  @cast += papers.valid.size + papers.invalid.total()
  papers.valid.clear()
  papers.invalid = Invalid {}
}

pub fn Piles.votes(self) -> Votes {
  claim every candidate in 0..max_candidates { result[candidate] == @by_candidate[candidate].size }

  sizes(@by_candidate)
}

fn sizes(piles: [List<Ballot>; max_candidates]) -> Votes {
  claim every candidate in 0..max_candidates { result[candidate] == piles[candidate].size }

  var votes: Votes = [0; max_candidates]
  for candidate in 0..max_candidates { votes[candidate] = piles[candidate].size }
  votes
}

// Moves each ballot in one candidate's pile to its highest choice among `continuing`.
pub fn Piles.transfer(edit self, from: Candidate, continuing: [Candidate]) -> Transfer {
  require not continuing.has(from)
  claim @cast == old @cast and @invalid == old @invalid
  claim result.from == from and result.ballots == (old @by_candidate)[from].size
  claim @exhausted == old @exhausted + result.exhausted
  tested claim result.to.sum() + result.exhausted == result.ballots

  pile = replace(edit @by_candidate[from], [])
  size = pile.size
  moves = deal(pile, Sieve.keeping(continuing), edit @by_candidate)

  var to: Votes = [0; max_candidates]
  for candidate in continuing { to[candidate] = moves.between(from, candidate) }
  exhausted = moves.between(from, from)
  @exhausted += exhausted

  Transfer { from, ballots: size, to, exhausted }
}

// Squeezes each ballot and puts it on its new pile.
fn deal(
  take pile: List<Ballot>,
  sieve: Sieve,
  edit piles: [List<Ballot>; max_candidates],
) -> Moves {
  var moves = Moves.new()
  for number in 0..pile.size.ceil_div(handful_size) {
    edit handful = pile.chunk_up_to(number, handful_size)
    left = ballots.squeeze(edit handful, sieve, edit moves)
    for ballot in handful[..left] { piles[ballot.first_choice()].push(ballot) }
  }

  moves
}
