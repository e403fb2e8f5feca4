// The neighbor rule and the disjoint-tables rule, which doubt a certain pair that has no table of
// its own. Each looks at one pair's surroundings, and not at whether other pairs are certain.
import ./draft { Draft }
import ./steps { Pair, StepId, Steps }
import ./tables { with_disjoint_tables }

pub fn apply_last_rules(edit draft: Draft, steps: Steps) {
  draft.doubt_pairs(with_changed_neighbors(draft, steps))
  draft.doubt_pairs(with_disjoint_tables(steps, draft.certain_tableless_pairs(steps)))
}

// The neighbor rule. A step that lost a neighbor below and gained one above, or the reverse, may
// have passed an operator that changed its name, as when a sort of groups becomes a sort of rows
// for grouping.
fn with_changed_neighbors(draft: Draft, steps: Steps) -> List<Pair> {
  var is_over_unpaired = steps.filled(false), is_under_unpaired = steps.filled(false)
  for id: StepId, step in steps.all {
    for caller in step.callers {
      if not draft.is_paired(id) { is_over_unpaired[caller] = true }
      if not draft.is_paired(caller) { is_under_unpaired[id] = true }
    }
  }

  draft.certain_tableless_pairs(steps).filter(((before, after)) => {
    has_sunk = is_over_unpaired[before] and is_under_unpaired[after]
    has_risen = is_under_unpaired[before] and is_over_unpaired[after]
    has_sunk or has_risen
  })
}
