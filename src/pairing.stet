// Which operator of the earlier plan goes with which of the later one. The matcher proposes pairs,
// and this type keeps it from using an operator twice.

pub type Side = before | after

// Why a match, or the lack of one, is uncertain.
pub type Doubt =
  | alike     // The plans' shapes don't tell it from others with its name and table.
  | moved     // It has the same name and table, in different surroundings.
  | replaced  // It has a different name, and reads the same data.

// Operators are known by their positions in their plans.
pub type Pairing {
  pub readonly forward: List<Size?>,   // The partner of each earlier operator.
  pub readonly backward: List<Size?>,  // The partner of each later one.
  doubts: Map<(Side, Size), Doubt> = Map(),
}
  claim every before, partner in @forward {
    if partner is some(after) { after < @backward.size and @backward[after] == before }
  }
  claim every after, partner in @backward {
    if partner is some(before) { before < @forward.size and @forward[before] == after }
  }

pub fn Pairing.new(before_size: Size, after_size: Size) -> Pairing {
  Pairing { forward: List.filled(before_size, none), backward: List.filled(after_size, none) }
}

pub fn Pairing.pair(edit self, before: Size, after: Size) {
  require before < @forward.size and @forward[before] is none
  require after < @backward.size and @backward[after] is none

  @forward[before] = after
  @backward[after] = before
}

pub fn Pairing.set_doubt(edit self, side: Side, at: Size, doubt: Doubt) {
  @doubts[(side, at)] = doubt
}

pub fn Pairing.doubt(self, side: Side, at: Size) -> Doubt? { @doubts.get((side, at)) }
