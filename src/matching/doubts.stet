// Marks as `moved` the pairs whose inputs or places have changed. It changes no partner.
import ./draft { Draft }
import ./marks { Marks, fingerprint_of, marks_above, marks_below }
import ./methods { crossed_by_methods }
import ./places { misplaced }
import ./steps { Pair, StepId, StepSet, Steps, no_steps }

// The order matters, because a pair that's in doubt no longer puts others in doubt. Changed sources
// blame one step and a changed nesting blames two, so sources go first. That's how a reordered join
// leaves its inputs certain. Methods go last, since they ask which joins are still trusted.
pub fn add_doubts(edit draft: Draft, steps: Steps, detached: StepSet) {
  doubt_steps_set_aside(edit draft, steps)
  draft.doubt_pairs(with_changed_sources(draft, steps, detached))
  draft.doubt_pairs(with_changed_nesting(draft, steps, detached))
  doubt_nesting_across_references(edit draft, steps)
  sources = marks_below(steps, source_marks(draft, steps))
  draft.doubt_pairs(crossed_by_methods(draft, steps, sources))
}

// A step that was set aside stays in doubt, even if what cast the doubt on it is only a guess now.
// Its partner shares the doubt.
fn doubt_steps_set_aside(edit draft: Draft, steps: Steps) {
  for id: StepId, step in steps.all {
    if step.is_set_aside and not draft.has_changed(id) { draft.set_doubt(id, :moved) }
  }

  unequal = draft.pairs().filter(((before, after)) => draft.doubt(before) != draft.doubt(after))
  draft.doubt_pairs(unequal)
}

// A step's *sources* are the tables that the paired steps below it read. The only Sort in each plan
// needn't be the same Sort, so this returns the certain pairs with no table of their own whose
// sources differ, or that have no sources though they're above tables in both plans.
fn with_changed_sources(draft: Draft, steps: Steps, detached: StepSet = no_steps) -> List<Pair> {
  sources = marks_below(steps, source_marks(draft, steps), detached)
  scans = marks_below(steps, steps.filled_by(id => u64(Int(steps.all[id].has_table()))), detached)
  draft.certain_tableless_pairs(steps).filter(((before, after)) => {
    has_only_unpaired_scans = sources[before] == 0 and scans[before] != 0 and scans[after] != 0
    sources[before] != sources[after] or has_only_unpaired_scans
  })
}

// Marks each paired step with its table. One that an alias picks out counts as another table, so a
// Hash that has passed to another scan is in doubt, and the scans aren't.
fn source_marks(draft: Draft, steps: Steps) -> Marks {
  var marks = steps.filled(u64(0))
  for (before, after) in draft.pairs() {
    table = steps.all[before].table else continue
    marks[before] = fingerprint_of(steps.all[before].alias else table)
    marks[after] = marks[before]
  }

  marks
}

// Returns the certain pairs that are above or below another in just one of the plans. There's no
// telling which of the two moved, so it returns both.
fn with_changed_nesting(draft: Draft, steps: Steps, detached: StepSet) -> List<Pair> {
  certain = draft.certain_pairs()
  var marks = steps.filled(u64(0))
  for (before, after) in certain {
    marks[before] = fingerprint_of(Size(before))
    marks[after] = marks[before]
  }

  (below, above) = (marks_below(steps, marks, detached), marks_above(steps, marks, detached))
  certain.filter(
    ((before, after)) => below[before] != below[after] or above[before] != above[after]
  )
}

// `with_changed_sources` and `with_changed_nesting` were told not to follow the references to a
// detached step, though it may just have moved to another subplan. This follows them, and blames
// the pairs that still disagree in the same order: by their sources, and then by their nesting.
fn doubt_nesting_across_references(edit draft: Draft, steps: Steps) {
  upper = misplaced(steps, draft).upper
  if upper.is_empty() { return }

  draft.doubt_pairs(with_changed_sources(draft, steps)
    .filter(((before, after)) => { upper.has(before) or upper.has(after) }))

  rest = misplaced(steps, draft)
  draft.doubt_pairs(draft.certain_pairs()
    .filter(((before, after)) => { rest.has(before) or rest.has(after) }))
}
