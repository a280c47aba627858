// The ballots, sorted into a pile for each candidate as in a count by hand. Only the pile of a
// candidate who leaves is touched, so a name stays on the other ballots until they next move.
import ./ballots { Ballot, Moves, Sieve, handful_size }
import ./candidates { Candidate, max_candidates }

// A number of ballots for each candidate.
pub type Votes = [Size; max_candidates]

// Why a ballot is invalid.
pub type Fault = blank | repeated_candidate | unknown_mark

pub data Invalid { blank: Size = 0, repeated_candidate: Size = 0, unknown_mark: Size = 0 }

pub fn Invalid.total(self) -> Int { @blank + @repeated_candidate + @unknown_mark }

pub fn Invalid.add(edit self, fault: Fault) {
  match fault {
    :blank => @blank += 1
    :repeated_candidate => @repeated_candidate += 1
    :unknown_mark => @unknown_mark += 1
  }
}

pub fn Invalid.plus(self, other: Invalid) -> Invalid {
  Invalid {
    blank: @blank + other.blank,
    repeated_candidate: @repeated_candidate + other.repeated_candidate,
    unknown_mark: @unknown_mark + other.unknown_mark,
  }
}

// Ballots that have been read, and aren't on a pile yet.
pub data Papers { valid: List<Ballot> = [], invalid: Invalid = Invalid {} }

// Whether they have the same ballots, in any order.
pub fn Papers.is_like(self, other: Papers) -> Bool {
  @valid.sorted() == other.valid.sorted() and @invalid == other.invalid
}

// One core's share of the ballots. `moves` has all that they've made.
pub type Piles {
  pub readonly by_candidate: [List<Ballot>; max_candidates] = [List<Ballot>(); max_candidates],
  pub readonly moves: Moves = Moves.new(),
  pub readonly invalid: Invalid = Invalid {},
  pub readonly cast: Size = 0,
}

pub fn Piles.new() -> Piles { Piles {} }

// Leaves `papers` empty.
pub fn Piles.add(edit self, edit papers: Papers) {
  claim @cast == old @cast + (old papers).valid.size + (old papers).invalid.total()

  @invalid = @invalid.plus(papers.invalid)
  @cast += papers.valid.size + papers.invalid.total()
  @stack(papers.valid)
  papers.valid.clear()
  papers.invalid = Invalid {}
}

// How many ballots have this first choice. It's only for piles that haven't been dealt.
pub fn Piles.votes(self, candidate: Candidate) -> Size { @by_candidate[candidate].size }

// Squeezes each ballot in one candidate's pile, and puts it on the pile of its highest choice among
// `continuing`.
pub fn Piles.deal(edit self, from: Candidate, continuing: [Candidate]) {
  require not continuing.has(from)

  sieve = Sieve.keeping(continuing)
  var pile = @by_candidate[from].take()
  for number in 0..pile.size.ceil_div(handful_size) {
    edit handful = pile.chunk_up_to(number, handful_size)
    left = ballots.squeeze(edit handful, sieve, edit @moves)
    @stack(handful[..left])
  }
}

fn Piles.stack(edit self, handful: [Ballot]) {
  for ballot in handful { @by_candidate[ballot.first_choice()].push(ballot) }
}
