// Pairs the steps. The best evidence goes first, since a step that's paired is no longer on offer.
import ../pairing { Doubt, Side }
import ./classes { Shapes }
import ./closest { Candidate, closest_pairs }
import ./draft { Draft }
import ./marks { Marks, marks_below }
import ./steps { StepId, Steps }
import ./tables { table_sets }

// `tables` is from `table_marks`.
pub fn make_pairs(steps: Steps, tables: Marks, shapes: Shapes) -> Draft {
  var draft = Draft(steps)
  classes = shapes.classes
  for _, group in unpaired_groups(draft, steps, id => some(classes[id])) {
    if group is [first, second] and first.side != second.side { draft.pair(first.id, second.id) }
  }

  guess(edit draft, steps, :alike, id => some((classes[id], steps.all[id].loops)))
  guess(edit draft, steps, :alike, id => some(classes[id]))

  tables_below = marks_below(steps, tables, shapes.detached)
  guess(edit draft, steps, :moved, id => some((steps.all[id].title, tables_below[id])))
  guess(edit draft, steps, :moved, id => some(steps.all[id].title))

  // These find a table that's read in another way, and a join that's done by another method. A
  // replaced join at the top of a subplan may have only detached inputs, so they count in the end.
  guess(edit draft, steps, :replaced, id => steps.all[id].table)
  guess_joins(edit draft, steps, [tables_below, marks_below(steps, tables)])
  draft
}

// Pairs joins that have the same tables below them. Those that agree on a hint go first, since an
// outer join may read no table that an inner one doesn't.
fn guess_joins(edit draft: Draft, steps: Steps, hints: [Marks]) {
  has_join_left = Side.all.all(side => any id: StepId, step in steps.all {
    step.side == side and step.is_join() and not draft.is_paired(id)
  })

  if not has_join_left { return }

  sets = table_sets(steps)
  for hint in hints + [sets] {
    guess(edit draft, steps, :replaced, id => {
      if steps.all[id].is_join() and hint[id] != 0 { some((sets[id], hint[id])) } else { none }
    })
  }
}

// Pairs steps that have the same key, and leaves out those that have none. A step that lost to a
// rival is in doubt too, since it may not be the one that's new or removed.
fn guess<K: Key + Copy + Owned>(
  edit draft: Draft,
  steps: Steps,
  doubt: Doubt,
  key: fn(StepId) -> K?,
) {
  for _, group in unpaired_groups(draft, steps, key) {
    if group.all(candidate => candidate.side == group[0].side) { continue }
    for candidate in group { draft.set_doubt(candidate.id, doubt) }
    for (before, after) in closest_pairs(group) { draft.pair(before, after) }
  }
}

// In each group, the earlier plan's steps come first.
fn unpaired_groups<K: Key + Copy + Owned>(
  draft: Draft,
  steps: Steps,
  key: fn(StepId) -> K?,
) -> Map<K, List<Candidate>> {
  var groups = Map<K, List<Candidate>>()
  for id: StepId, step in steps.all {
    if draft.is_paired(id) { continue }
    shared = key(id) else continue
    groups.get_or_insert(shared, []).push(Candidate { side: step.side, id, own: step.own })
  }

  groups
}
