// Finds the pairs that a change in the joins' methods may have crossed. Two joins that trade
// methods look like two that trade inputs, and so do the steps that they bring.
import splitmix
import ../pairing { Side }
import ./draft { Draft }
import ./marks { Fingerprint, Marks, marks_above, marks_below }
import ./steps { Pair, PerStep, StepId, StepSet, Steps }

// `sources` stands for the paired tables below each step, so a join keeps it whatever its method.
pub fn crossed_by_methods(draft: Draft, steps: Steps, sources: Marks) -> List<Pair> {
  // A pair that has moved or been replaced is in doubt already.
  pairs = draft.pairs().filter(((before, _)) => {
    not steps.all[before].has_table() and not draft.has_changed(before)
  })

  trusted = pairs.filter(pair => is_trusted(pair, draft, sources))
  changed_joins = joins_with_changed_methods(steps, sources, trusted)
  crossed_joins = pairs.filter(pair => {
    not is_trusted(pair, draft, sources) and changed_joins.has(pair.0) and changed_joins.has(pair.1)
  })

  crossed_joins + crossed_join_inputs(steps, sources, pairs, changed_joins)
}

// A pair that was chosen by its times is only trusted if both of its steps have the same sources.
fn is_trusted(pair: Pair, draft: Draft, sources: Marks) -> Bool {
  (before, after) = pair
  draft.doubt(before) is none or sources[before] == sources[after]
}

// If each plan has a join of some sources that's in no trusted pair, then the way to join those
// sources has changed. This returns all of their joins.
fn joins_with_changed_methods(steps: Steps, sources: Marks, trusted: [Pair]) -> StepSet {
  partners = steps.partners_in(trusted)
  var by_side = [Set<Fingerprint>(), Set()]
  for id: StepId, step in steps.all {
    if step.is_join() and partners[id] is none { by_side[Int(step.side)].add(sources[id]) }
  }

  in_both = by_side[0].intersection(by_side[1])
  steps.set_where(id => steps.all[id].is_join() and in_both.has(sources[id]))
}

// A Hash or a Sort comes and goes with its join's method. So this returns the pairs with one input
// that are below a changed join in just one plan, unless a scan below them says which they are.
fn crossed_join_inputs(
  steps: Steps,
  sources: Marks,
  pairs: [Pair],
  changed_joins: StepSet,
) -> List<Pair> {
  marks = steps.filled_by(id => if changed_joins.has(id) { splitmix.mix(sources[id]) } else { 0 })
  changed_joins_above = marks_above(steps, marks)
  below_other_joins = pairs.filter(((before, after)) => {
    changed_joins_above[before] != changed_joins_above[after]
      and [before, after].all(id => steps.all[id].input_count == 1 and sources[id] != 0)
  })

  if below_other_joins.is_empty() { return [] }
  lone_scans = lone_scans_below(steps)
  below_other_joins.filter(((before, after)) => lone_scans[before] == 0 or lone_scans[after] == 0)
}

// For each step, counts the scans below it that look like no other in their plan.
fn lone_scans_below(steps: Steps) -> PerStep<u64> {
  keys = steps.filled_by(id => (steps.all[id].side, steps.all[id].label()))
  var counts = Map<(Side, Size), Int>()
  for key in keys.items { counts.increment(key) }
  marks_below(steps, steps.filled_by(id => {
    u64(Int(steps.all[id].has_table() and counts.get(keys[id]) == 1))
  }))
}
