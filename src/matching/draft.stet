// The pairs and the doubts that the matcher has so far.
import ../pairing { Doubt, Pairing }
import ./steps { Pair, PerStep, StepId, Steps }

pub type Draft { pub readonly partners: PerStep<StepId?>, doubts: PerStep<Doubt?> }

pub fn Draft.new(steps: Steps) -> Draft {
  Draft { partners: steps.filled<StepId?>(none), doubts: steps.filled<Doubt?>(none) }
}

pub fn Draft.pair(edit self, before: StepId, after: StepId) {
  require @partners[before] is none and @partners[after] is none

  (@partners[before], @partners[after]) = (after, before)
}

pub fn Draft.is_paired(self, id: StepId) -> Bool { @partners[id] is not none }

pub fn Draft.doubt(self, id: StepId) -> Doubt? { @doubts[id] }

pub fn Draft.set_doubt(edit self, id: StepId, doubt: Doubt) { @doubts[id] = doubt }

// Marks both steps of each pair as `moved`.
pub fn Draft.doubt_pairs(edit self, pairs: [Pair]) {
  for (before, after) in pairs { (@doubts[before], @doubts[after]) = (:moved, :moved) }
}

// Whether its place or its name may have changed. One that's only like others has kept both.
pub fn Draft.has_changed(self, id: StepId) -> Bool { @doubts[id] is some(:moved | :replaced) }

pub fn Draft.pairs(self) -> List<Pair> {
  var pairs = List<Pair>()
  for at, partner in @partners.items {
    if partner is some(after) and StepId(at) < after { pairs.push((StepId(at), after)) }
  }

  pairs
}

pub fn Draft.certain_pairs(self) -> List<Pair> {
  @pairs().filter(((before, _)) => @doubts[before] is none)
}

pub fn Draft.certain_tableless_pairs(self, steps: Steps) -> List<Pair> {
  @certain_pairs().filter(((before, _)) => not steps.all[before].has_table())
}

// Gives the answer in the plans' own positions, which is how the rest of the program wants it.
pub fn Draft.finish(self, steps: Steps) -> Pairing {
  before_size = steps.all.partition_point(step => step.side == :before)
  var pairing = Pairing(before_size, steps.all.size - before_size)
  for (before, after) in @pairs() {
    pairing.pair(steps.all[before].position, steps.all[after].position)
  }

  for id: StepId, step in steps.all {
    if @doubts[id] is some(doubt) { pairing.set_doubt(step.side, step.position, doubt) }
  }

  pairing
}
