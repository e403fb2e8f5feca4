// Pairs the operators of two plans. It makes the certain pairs first, and then guesses at the rest.
import ./matching/classes { Shapes, classify, table_marks }
import ./matching/closest { Candidate, closest_pairs }
import ./matching/methods { crossed_by_methods }
import ./pairing { Doubt, Pairing, Side }
import ./matching/places { misplaced }
import ./plan { Plan }
import ./matching/steps {
  Fingerprint, Step, all_marks_below, fingerprint_of, marks_above, marks_below, steps_of,
}
import ./matching/tables { over_other_tables, table_sets }

pub fn match_plans(before: Plan, after: Plan) -> Pairing {
  steps = steps_of(before, after)
  var pairing = Pairing(before.size(), after.size())
  pair_steps(edit pairing, steps)

  // These come last, since a pair that's in doubt no longer puts others in doubt.
  doubt_changed_surroundings(edit pairing, steps)
  pairing
}

fn doubt_changed_surroundings(edit pairing: Pairing, steps: [Step]) {
  doubt_changed_neighbors(edit pairing, steps)
  for (earlier, _) in over_other_tables(steps, certain_tableless_steps(pairing, steps)) {
    pairing.doubt_pair(earlier, :moved)
  }
}

// `pairing` starts with no pairs.
fn pair_steps(edit pairing: Pairing, take steps: List<Step>) {
  marks = table_marks(steps)
  var shapes = classify(steps, marks)
  pair_by_shapes(edit pairing, steps, marks, shapes)
  pair_without_suspects(edit pairing, edit steps, marks, edit shapes)
  if not shapes.is_relied_on.has(true) { return }

  // The last doubts are slighter, and change no other row unless it'd get another partner.
  var stricter = copy pairing
  doubt_changed_surroundings(edit stricter, steps)
  pair_without_suspects(edit stricter, edit steps, marks, edit shapes)
  if stricter.forward != pairing.forward { pairing = stricter }
}

// A step that told others apart may turn out to be in doubt itself, and then this starts again
// without it.
fn pair_without_suspects(
  edit pairing: Pairing,
  edit steps: [Step],
  marks: [Fingerprint],
  edit shapes: Shapes,
) {
  while add_suspects(edit steps, pairing, shapes.is_relied_on) {
    earlier = replace(edit shapes, classify(steps, marks))
    if shapes.classes == earlier.classes { return }
    pairing = Pairing(pairing.forward.size, pairing.backward.size)
    pair_by_shapes(edit pairing, steps, marks, shapes)
  }
}

// Returns whether any suspect was relied on. Such a one is new, so the tries come to an end.
fn add_suspects(edit steps: [Step], pairing: Pairing, is_relied_on: [Bool]) -> Bool {
  var was_misled = false
  for at, edit step in steps {
    if not pairing.has_changed(step.side, step.position) { continue }
    step.is_suspect = true
    if is_relied_on[at] { was_misled = true }
  }

  was_misled
}

fn pair_by_shapes(edit pairing: Pairing, steps: [Step], marks: [Fingerprint], shapes: Shapes) {
  (classes, is_detached) = (shapes.classes, shapes.is_detached)
  tables = marks_below(steps, marks, is_detached)

  for _, group in unpaired_groups(pairing, steps, at => some(classes[at])) {
    if group is [first, second] and first.side != second.side {
      pairing.pair(first.position, second.position)
    }
  }

  guess(edit pairing, steps, :alike, at => some((classes[at], steps[at].operator.loops)))
  guess(edit pairing, steps, :alike, at => some(classes[at]))
  guess(edit pairing, steps, :moved, at => some((steps[at].title, tables[at])))
  guess(edit pairing, steps, :moved, at => some(steps[at].title))

  // These find a table that's read in another way, and a join that's done by another method. A
  // replaced join at the top of a subplan may have only detached inputs, so they count in the end.
  guess(edit pairing, steps, :replaced, at => steps[at].table)
  guess_joins(edit pairing, steps, [tables, all_marks_below(steps, marks)])

  doubt_suspects(edit pairing, steps)
  for (before, _) in with_changed_tables(pairing, steps, is_detached) {
    pairing.doubt_pair(before, :moved)
  }

  doubt_changed_places(edit pairing, steps, is_detached)
  doubt_changed_subplans(edit pairing, steps)
  doubt_changed_methods(edit pairing, steps)
}

// Pairs joins that have the same tables below them. Those that agree on a hint go first, since an
// outer join may read no table that an inner one doesn't.
fn guess_joins(edit pairing: Pairing, steps: [Step], hints: [List<Fingerprint>]) {
  has_join_left = Side.all.all(side => steps.any(step => {
    step.side == side and step.is_join() and not pairing.is_paired(side, step.position)
  }))

  if not has_join_left { return }

  sets = table_sets(steps)
  for hint in hints + [sets] {
    guess(edit pairing, steps, :replaced, at => {
      if steps[at].is_join() and hint[at] != 0 { some((sets[at], hint[at])) } else { none }
    })
  }
}

// A suspect stays in doubt, even if what cast the doubt on it is only a guess now.
fn doubt_suspects(edit pairing: Pairing, steps: [Step]) {
  for step in steps {
    if step.is_suspect and not pairing.has_changed(step.side, step.position) {
      pairing.set_doubt(step.side, step.position, :moved)
    }
  }

  for (before, after) in paired_steps(pairing) {
    if pairing.doubt(:before, before) != pairing.doubt(:after, steps[after].position) {
      pairing.doubt_pair(before, :moved)
    }
  }
}

// The only Sort in each plan needn't be the same Sort. So a pair that has no table of its own is in
// doubt unless the paired steps below both sides of it read the same tables.
fn with_changed_tables(pairing: Pairing, steps: [Step], is_detached: [Bool]) -> List<(Size, Size)> {
  sources = marks_below(steps, source_marks(pairing, steps), is_detached)
  table_counts = steps.map(step => u64(Int(step.operator.table is not none)))
  tables = marks_below(steps, table_counts, is_detached)
  certain_tableless_steps(pairing, steps).filter(((before, after)) => {
    share_no_table = sources[before] == 0 and tables[before] != 0 and tables[after] != 0
    sources[before] != sources[after] or share_no_table
  })
}

// Marks each paired step with its table. One that an alias picks out counts as another table, so a
// Hash that has passed to another scan is in doubt, and the scans aren't.
fn source_marks(pairing: Pairing, steps: [Step]) -> List<Fingerprint> {
  var marks = List.filled(steps.size, u64(0))
  for (before, after) in paired_steps(pairing) {
    table = steps[before].table else continue
    marks[before] = fingerprint_of(steps[before].alias else table)
    marks[after] = marks[before]
  }

  marks
}

// If one pair is above another in just one of the plans, there's no telling which of them moved.
// Those that are in doubt already don't count, so a reordered join leaves its inputs certain.
fn doubt_changed_places(edit pairing: Pairing, steps: [Step], is_detached: [Bool]) {
  certain = certain_steps(pairing)
  var marks = List.filled(steps.size, u64(0))
  for (before, after) in certain {
    marks[before] = fingerprint_of(before)
    marks[after] = marks[before]
  }

  (below, above) = (marks_below(steps, marks, is_detached), marks_above(steps, marks, is_detached))
  for (before, after) in certain {
    if below[before] != below[after] or above[before] != above[after] {
      pairing.doubt_pair(before, :moved)
    }
  }
}

// The two rules above pass over a detached step, though it may just have moved to another subplan.
// This applies them in the same order to the pairs that still disagree.
fn doubt_changed_subplans(edit pairing: Pairing, steps: [Step]) {
  upper = misplaced(steps, paired_steps(pairing), certain_steps(pairing)).upper
  if upper.is_empty() { return }

  for (before, after) in with_changed_tables(pairing, steps, List.filled(steps.size, false)) {
    if upper.has(before) or upper.has(after) { pairing.doubt_pair(before, :moved) }
  }

  rest = misplaced(steps, paired_steps(pairing), certain_steps(pairing))
  for (before, after) in certain_steps(pairing) {
    if rest.has(before) or rest.has(after) { pairing.doubt_pair(before, :moved) }
  }
}

// Two joins that trade methods look like two that trade inputs, and so do the steps that they
// bring.
fn doubt_changed_methods(edit pairing: Pairing, steps: [Step]) {
  sources = all_marks_below(steps, source_marks(pairing, steps))
  pairs = paired_steps(pairing).filter(((before, _)) => {
    steps[before].operator.table is none and not pairing.has_changed(:before, before)
  })

  for (before, _) in crossed_by_methods(pairing, steps, pairs, sources) {
    pairing.doubt_pair(before, :moved)
  }
}

// A step that lost a neighbor below and gained one above, or the reverse, may have passed an
// operator that changed its name, as when a sort of groups becomes a sort of rows for grouping.
fn doubt_changed_neighbors(edit pairing: Pairing, steps: [Step]) {
  is_unpaired = steps.map(step => not pairing.is_paired(step.side, step.position))
  var is_over_unpaired = List.filled(steps.size, false)
  var is_under_unpaired = List.filled(steps.size, false)
  for at, step in steps {
    for caller in step.callers {
      if is_unpaired[at] { is_over_unpaired[caller] = true }
      if is_unpaired[caller] { is_under_unpaired[at] = true }
    }
  }

  for (before, after) in certain_tableless_steps(pairing, steps) {
    has_sunk = is_over_unpaired[before] and is_under_unpaired[after]
    has_risen = is_under_unpaired[before] and is_over_unpaired[after]
    if has_sunk or has_risen { pairing.doubt_pair(before, :moved) }
  }
}

// Returns each pair's positions in the list of steps.
fn paired_steps(pairing: Pairing) -> List<(Size, Size)> {
  var pairs = List<(Size, Size)>()
  for before, partner in pairing.forward {
    if partner is some(after) { pairs.push((before, pairing.forward.size + after)) }
  }

  pairs
}

fn certain_steps(pairing: Pairing) -> List<(Size, Size)> {
  paired_steps(pairing).filter(((before, _)) => pairing.doubt(:before, before) is none)
}

fn certain_tableless_steps(pairing: Pairing, steps: [Step]) -> List<(Size, Size)> {
  certain_steps(pairing).filter(((before, _)) => steps[before].operator.table is none)
}

// Pairs steps that have the same key, and leaves out those that have none. A step that lost to a
// rival is in doubt too, since it may not be the one that's new or removed.
fn guess<K: Key + Copy + Owned>(
  edit pairing: Pairing,
  steps: [Step],
  doubt: Doubt,
  key: fn(Size) -> K?,
) {
  for _, group in unpaired_groups(pairing, steps, key) {
    if group.all(candidate => candidate.side == group[0].side) { continue }
    for candidate in group { pairing.set_doubt(candidate.side, candidate.position, doubt) }
    for (before, after) in closest_pairs(group) { pairing.pair(before, after) }
  }
}

// In each group, the earlier plan's steps come first.
fn unpaired_groups<K: Key + Copy + Owned>(
  pairing: Pairing,
  steps: [Step],
  key: fn(Size) -> K?,
) -> Map<K, List<Candidate>> {
  var groups = Map<K, List<Candidate>>()
  for at, step in steps {
    if pairing.is_paired(step.side, step.position) { continue }
    shared = key(at) else continue
    candidate = Candidate { side: step.side, position: step.position, own: step.own }
    groups.get_or_insert(shared, []).push(candidate)
  }

  groups
}
