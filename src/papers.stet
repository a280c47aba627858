// What reading gives: the valid ballots, and a tally of the invalid ones by their fault.
import ./ballots { Ballot }

// Why a ballot is invalid.
pub type Fault = blank | repeated_candidate | unknown_mark

pub data Invalid { blank: Size = 0, repeated_candidate: Size = 0, unknown_mark: Size = 0 }

pub fn Invalid.total(self) -> Int {
  // The claims that ballots add up all rest on this, so no reason may be left out or added twice.
  claim result == Fault.all.sum(fault => @number_with(fault))

  @blank + @repeated_candidate + @unknown_mark
}

pub spec fn Invalid.number_with(self, fault: Fault) -> Int {
  match fault {
    :blank => @blank
    :repeated_candidate => @repeated_candidate
    :unknown_mark => @unknown_mark
  }
}

pub fn Invalid.add(edit self, fault: Fault) {
  match fault {
    :blank => @blank += 1
    :repeated_candidate => @repeated_candidate += 1
    :unknown_mark => @unknown_mark += 1
  }
}

pub fn Invalid.plus(self, other: Invalid) -> Invalid {
  Invalid {
    blank: @blank + other.blank,
    repeated_candidate: @repeated_candidate + other.repeated_candidate,
    unknown_mark: @unknown_mark + other.unknown_mark,
  }
}

// Ballots that have been read, and aren't on a pile yet.
pub data Papers { valid: List<Ballot> = [], invalid: Invalid = Invalid {} }

// One ballot, valid or not.
pub spec type Paper = valid(Ballot) | invalid(Fault)

pub spec fn Paper.number_among(self, valid: [Ballot], invalid: Invalid) -> Int {
  match self {
    :valid(ballot) => valid.count(each => each == ballot)
    :invalid(fault) => invalid.number_with(fault)
  }
}

pub spec fn Papers.number_of(self, paper: Paper) -> Int { paper.number_among(@valid, @invalid) }
