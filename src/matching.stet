// Pairs the operators of two plans. It makes the certain pairs first, and then guesses at the rest.
import ./matching/classes { Shapes, classify, table_marks }
import ./matching/closest { Candidate, closest_pairs }
import ./matching/draft { Draft }
import ./matching/marks { Marks, fingerprint_of, marks_above, marks_below }
import ./matching/methods { crossed_by_methods }
import ./matching/places { misplaced }
import ./matching/steps { Pair, StepId, StepSet, Steps, no_steps }
import ./matching/tables { over_other_tables, table_sets }
import ./pairing { Doubt, Pairing, Side }
import ./plan { Plan }

pub fn match_plans(before: Plan, after: Plan) -> Pairing {
  steps = Steps(before, after)
  var draft = Draft(steps)
  pair_steps(edit draft, steps)

  // These come last, since a pair that's in doubt no longer puts others in doubt.
  doubt_changed_surroundings(edit draft, steps)
  draft.finish(steps)
}

fn doubt_changed_surroundings(edit draft: Draft, steps: Steps) {
  doubt_changed_neighbors(edit draft, steps)
  draft.doubt_pairs(over_other_tables(steps, draft.certain_tableless_pairs(steps)))
}

// `draft` starts with no pairs.
fn pair_steps(edit draft: Draft, take steps: Steps) {
  marks = table_marks(steps)
  var shapes = classify(steps, marks)
  pair_by_shapes(edit draft, steps, marks, shapes)
  pair_without_suspects(edit draft, edit steps, marks, edit shapes)
  if shapes.relied_on.is_empty() { return }

  // The last doubts are slighter, and change no other row unless it'd get another partner.
  var stricter = copy draft
  doubt_changed_surroundings(edit stricter, steps)
  pair_without_suspects(edit stricter, edit steps, marks, edit shapes)
  if stricter.partners != draft.partners { draft = stricter }
}

// A step that told others apart may turn out to be in doubt itself, and then this starts again
// without it.
fn pair_without_suspects(edit draft: Draft, edit steps: Steps, marks: Marks, edit shapes: Shapes) {
  while add_suspects(edit steps, draft, shapes.relied_on) {
    earlier = replace(edit shapes, classify(steps, marks))
    if shapes.classes == earlier.classes { return }
    draft = Draft(steps)
    pair_by_shapes(edit draft, steps, marks, shapes)
  }
}

// Returns whether any suspect was relied on. Such a one is new, so the tries come to an end.
fn add_suspects(edit steps: Steps, draft: Draft, relied_on: StepSet) -> Bool {
  var was_misled = false
  for id: StepId, edit step in steps.all {
    if not draft.has_changed(id) { continue }
    step.is_suspect = true
    if relied_on.has(id) { was_misled = true }
  }

  was_misled
}

fn pair_by_shapes(edit draft: Draft, steps: Steps, marks: Marks, shapes: Shapes) {
  (classes, detached) = (shapes.classes, shapes.detached)
  tables = marks_below(steps, marks, detached)

  for _, group in unpaired_groups(draft, steps, id => some(classes[id])) {
    if group is [first, second] and first.side != second.side { draft.pair(first.id, second.id) }
  }

  guess(edit draft, steps, :alike, id => some((classes[id], steps.all[id].loops)))
  guess(edit draft, steps, :alike, id => some(classes[id]))
  guess(edit draft, steps, :moved, id => some((steps.all[id].title, tables[id])))
  guess(edit draft, steps, :moved, id => some(steps.all[id].title))

  // These find a table that's read in another way, and a join that's done by another method. A
  // replaced join at the top of a subplan may have only detached inputs, so they count in the end.
  guess(edit draft, steps, :replaced, id => steps.all[id].table)
  guess_joins(edit draft, steps, [tables, marks_below(steps, marks)])

  doubt_suspects(edit draft, steps)
  draft.doubt_pairs(with_changed_tables(draft, steps, detached))

  doubt_changed_places(edit draft, steps, detached)
  doubt_changed_subplans(edit draft, steps)
  doubt_changed_methods(edit draft, steps)
}

// Pairs joins that have the same tables below them. Those that agree on a hint go first, since an
// outer join may read no table that an inner one doesn't.
fn guess_joins(edit draft: Draft, steps: Steps, hints: [Marks]) {
  has_join_left = Side.all.all(side => any id: StepId, step in steps.all {
    step.side == side and step.is_join() and not draft.is_paired(id)
  })

  if not has_join_left { return }

  sets = table_sets(steps)
  for hint in hints + [sets] {
    guess(edit draft, steps, :replaced, id => {
      if steps.all[id].is_join() and hint[id] != 0 { some((sets[id], hint[id])) } else { none }
    })
  }
}

// A suspect stays in doubt, even if what cast the doubt on it is only a guess now.
fn doubt_suspects(edit draft: Draft, steps: Steps) {
  for id: StepId, step in steps.all {
    if step.is_suspect and not draft.has_changed(id) { draft.set_doubt(id, :moved) }
  }

  for (before, after) in draft.pairs() {
    if draft.doubt(before) != draft.doubt(after) { draft.doubt_pairs([(before, after)]) }
  }
}

// The only Sort in each plan needn't be the same Sort. So a pair that has no table of its own is in
// doubt unless the paired steps below both sides of it read the same tables.
fn with_changed_tables(draft: Draft, steps: Steps, detached: StepSet) -> List<Pair> {
  sources = marks_below(steps, source_marks(draft, steps), detached)
  table_counts = steps.filled_by(id => u64(Int(steps.all[id].has_table())))
  tables = marks_below(steps, table_counts, detached)
  draft.certain_tableless_pairs(steps).filter(((before, after)) => {
    share_no_table = sources[before] == 0 and tables[before] != 0 and tables[after] != 0
    sources[before] != sources[after] or share_no_table
  })
}

// Marks each paired step with its table. One that an alias picks out counts as another table, so a
// Hash that has passed to another scan is in doubt, and the scans aren't.
fn source_marks(draft: Draft, steps: Steps) -> Marks {
  var marks = steps.filled(u64(0))
  for (before, after) in draft.pairs() {
    table = steps.all[before].table else continue
    marks[before] = fingerprint_of(steps.all[before].alias else table)
    marks[after] = marks[before]
  }

  marks
}

// If one pair is above another in just one of the plans, there's no telling which of them moved.
// Those that are in doubt already don't count, so a reordered join leaves its inputs certain.
fn doubt_changed_places(edit draft: Draft, steps: Steps, detached: StepSet) {
  certain = draft.certain_pairs()
  var marks = steps.filled(u64(0))
  for (before, after) in certain {
    marks[before] = fingerprint_of(Size(before))
    marks[after] = marks[before]
  }

  (below, above) = (marks_below(steps, marks, detached), marks_above(steps, marks, detached))
  for (before, after) in certain {
    if below[before] != below[after] or above[before] != above[after] {
      draft.doubt_pairs([(before, after)])
    }
  }
}

// The two rules above pass over a detached step, though it may just have moved to another subplan.
// This applies them in the same order to the pairs that still disagree.
fn doubt_changed_subplans(edit draft: Draft, steps: Steps) {
  upper = misplaced(steps, draft).upper
  if upper.is_empty() { return }

  for (before, after) in with_changed_tables(draft, steps, no_steps) {
    if upper.has(before) or upper.has(after) { draft.doubt_pairs([(before, after)]) }
  }

  rest = misplaced(steps, draft)
  for (before, after) in draft.certain_pairs() {
    if rest.has(before) or rest.has(after) { draft.doubt_pairs([(before, after)]) }
  }
}

// Two joins that trade methods look like two that trade inputs, and so do the steps that they
// bring.
fn doubt_changed_methods(edit draft: Draft, steps: Steps) {
  sources = marks_below(steps, source_marks(draft, steps))
  pairs = draft.pairs().filter(((before, _)) => {
    not steps.all[before].has_table() and not draft.has_changed(before)
  })

  draft.doubt_pairs(crossed_by_methods(draft, steps, pairs, sources))
}

// A step that lost a neighbor below and gained one above, or the reverse, may have passed an
// operator that changed its name, as when a sort of groups becomes a sort of rows for grouping.
fn doubt_changed_neighbors(edit draft: Draft, steps: Steps) {
  is_unpaired = steps.filled_by(id => not draft.is_paired(id))
  var is_over_unpaired = steps.filled(false)
  var is_under_unpaired = steps.filled(false)
  for id: StepId, step in steps.all {
    for caller in step.callers {
      if is_unpaired[id] { is_over_unpaired[caller] = true }
      if is_unpaired[caller] { is_under_unpaired[id] = true }
    }
  }

  for (before, after) in draft.certain_tableless_pairs(steps) {
    has_sunk = is_over_unpaired[before] and is_under_unpaired[after]
    has_risen = is_under_unpaired[before] and is_over_unpaired[after]
    if has_sunk or has_risen { draft.doubt_pairs([(before, after)]) }
  }
}

// Pairs steps that have the same key, and leaves out those that have none. A step that lost to a
// rival is in doubt too, since it may not be the one that's new or removed.
fn guess<K: Key + Copy + Owned>(
  edit draft: Draft,
  steps: Steps,
  doubt: Doubt,
  key: fn(StepId) -> K?,
) {
  for _, group in unpaired_groups(draft, steps, key) {
    if group.all(candidate => candidate.side == group[0].side) { continue }
    for candidate in group { draft.set_doubt(candidate.id, doubt) }
    for (before, after) in closest_pairs(group) { draft.pair(before, after) }
  }
}

// In each group, the earlier plan's steps come first.
fn unpaired_groups<K: Key + Copy + Owned>(
  draft: Draft,
  steps: Steps,
  key: fn(StepId) -> K?,
) -> Map<K, List<Candidate>> {
  var groups = Map<K, List<Candidate>>()
  for id: StepId, step in steps.all {
    if draft.is_paired(id) { continue }
    shared = key(id) else continue
    candidate = Candidate { side: step.side, id, own: step.own }
    groups.get_or_insert(shared, []).push(candidate)
  }

  groups
}
