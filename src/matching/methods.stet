// Finds the pairs that a change in the joins' methods may have crossed. Two joins that trade
// methods look like two that trade inputs, and so do the steps that they bring.
import splitmix
import ../pairing { Side }
import ./draft { Draft }
import ./marks { Fingerprint, Marks, marks_above, marks_below }
import ./steps { Pair, PerStep, StepId, Steps }

// `sources` stands for the paired tables below each step, so a join keeps it whatever its method.
pub fn crossed_by_methods(draft: Draft, steps: Steps, sources: Marks) -> List<Pair> {
  pairs = draft.pairs().filter(((before, _)) => {
    not steps.all[before].has_table() and not draft.has_changed(before)
  })

  sound = pairs.filter(((before, after)) => {
    draft.doubt(before) is none or sources[before] == sources[after]
  })

  changed = with_changed_methods(steps, sound, sources)
  joins = pairs.filter(((before, after)) => {
    draft.doubt(before) == :alike
      and sources[before] != sources[after]
      and [before, after].all(id => steps.all[id].is_join() and changed.has(sources[id]))
  })

  joins + left_their_joins(steps, pairs, changed, sources)
}

// Returns the sources that each plan has a join of, apart from these pairs.
fn with_changed_methods(steps: Steps, pairs: [Pair], sources: Marks) -> Set<Fingerprint> {
  var is_left = steps.filled_by(id => steps.all[id].is_join())
  var by_side = [Set<Fingerprint>(), Set()]
  for (before, after) in pairs { (is_left[before], is_left[after]) = (false, false) }
  for id: StepId, step in steps.all {
    if is_left[id] { by_side[Int(step.side)].add(sources[id]) }
  }

  by_side[0].intersection(by_side[1])
}

// A Hash or a Sort comes and goes with its join's method. So this returns the pairs with one input
// that are below a changed join in just one plan, unless a scan below them says which they are.
fn left_their_joins(
  steps: Steps,
  pairs: [Pair],
  changed: Set<Fingerprint>,
  sources: Marks,
) -> List<Pair> {
  marks = steps.filled_by(id => {
    if steps.all[id].is_join() and changed.has(sources[id]) { splitmix.mix(sources[id]) } else { 0 }
  })

  fed = marks_above(steps, marks)
  strays = pairs.filter(((before, after)) => {
    fed[before] != fed[after]
      and [before, after].all(id => steps.all[id].input_count == 1 and sources[id] != 0)
  })

  if strays.is_empty() { return [] }
  lone_scans = lone_scans_below(steps)
  strays.filter(((before, after)) => lone_scans[before] == 0 or lone_scans[after] == 0)
}

// For each step, counts the scans below it that look like no other in their plan.
fn lone_scans_below(steps: Steps) -> PerStep<u64> {
  keys = steps.filled_by(id => (steps.all[id].side, steps.all[id].label()))
  var counts = Map<(Side, Size), Int>()
  for key in keys.items { counts.increment(key) }
  marks_below(steps, steps.filled_by(id => {
    u64(Int(steps.all[id].has_table() and counts.get(keys[id]) == 1))
  }))
}
