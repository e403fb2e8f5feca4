// Pairs the operators of two plans. It makes the certain pairs first, and then guesses at the rest.
import ./classes { classify, table_marks }
import ./closest { Candidate, closest_pairs }
import ./pairing { Doubt, Pairing }
import ./plan { Plan }
import ./steps { Fingerprint, Step, fingerprint_of, marks_below, steps_of }

pub fn match_plans(before: Plan, after: Plan) -> Pairing {
  steps = steps_of(before, after)
  titles = steps.map(step => step.operator.title())
  marks = table_marks(steps)
  (classes, is_detached) = classify(steps, marks)
  tables = marks_below(steps, marks, is_detached)

  var pairing = Pairing(before.size(), after.size())
  for _, group in unpaired_groups(pairing, steps, at => some(classes[at])) {
    if group is [first, second] and first.side != second.side {
      pairing.pair(first.position, second.position)
    }
  }

  guess(edit pairing, steps, :alike, at => some((classes[at], steps[at].operator.loops)))
  guess(edit pairing, steps, :alike, at => some(classes[at]))
  guess(edit pairing, steps, :moved, at => some((titles[at], tables[at])))
  guess(edit pairing, steps, :moved, at => some(titles[at]))

  // These find a table that's read in another way, and a join that's done by another method. A
  // replaced join at the top of a subplan may have only detached inputs, so they count in the end.
  guess(edit pairing, steps, :replaced, at => steps[at].operator.table)
  guess_joins(edit pairing, steps, tables)
  guess_joins(edit pairing, steps, marks_below(steps, marks, List.filled(steps.size, false)))

  doubt_changed_inputs(edit pairing, steps, is_detached)
  pairing
}

fn guess_joins(edit pairing: Pairing, steps: [Step], tables: [Fingerprint]) {
  guess(edit pairing, steps, :replaced, at => {
    if steps[at].input_count > 1 and tables[at] != 0 { some(tables[at]) } else { none }
  })
}

// The only Sort in each plan needn't be the same Sort. So a pair that has no table of its own is in
// doubt unless the same paired sources feed both sides of it.
fn doubt_changed_inputs(edit pairing: Pairing, steps: [Step], is_detached: [Bool]) {
  first_after = pairing.forward.size
  var marks = List.filled(steps.size, u64(0))
  for before, partner in pairing.forward {
    after = first_after + (partner else continue)
    if not is_source(steps[before]) or not is_source(steps[after]) { continue }
    marks[before] = fingerprint_of(before)
    marks[after] = fingerprint_of(before)
  }

  sources = marks_below(steps, marks, is_detached)
  table_counts = steps.map(step => u64(Int(step.operator.table is not none)))
  tables = marks_below(steps, table_counts, is_detached)
  for before in 0..first_after {
    position = pairing.forward[before] else continue
    after = first_after + position
    if steps[before].operator.table is not none { continue }
    if pairing.doubt(:before, before) is not none { continue }
    share_no_table = sources[before] == 0 and tables[before] != 0 and tables[after] != 0
    if sources[before] != sources[after] or share_no_table {
      pairing.set_doubt(:before, before, :moved)
      pairing.set_doubt(:after, position, :moved)
    }
  }
}

fn is_source(step: Step) -> Bool { step.operator.table is not none or step.input_count == 0 }

// Pairs steps that have the same key, and leaves out those that have none. A step that lost to a
// rival is in doubt too, since it may not be the one that's new or removed.
fn guess<K: Key + Copy + Owned>(
  edit pairing: Pairing,
  steps: [Step],
  doubt: Doubt,
  key: fn(Size) -> K?,
) {
  for _, group in unpaired_groups(pairing, steps, key) {
    if group.all(candidate => candidate.side == group[0].side) { continue }
    for candidate in group { pairing.set_doubt(candidate.side, candidate.position, doubt) }
    for (before, after) in closest_pairs(group) { pairing.pair(before, after) }
  }
}

// In each group, the earlier plan's steps come first.
fn unpaired_groups<K: Key + Copy + Owned>(
  pairing: Pairing,
  steps: [Step],
  key: fn(Size) -> K?,
) -> Map<K, List<Candidate>> {
  var groups = Map<K, List<Candidate>>()
  for at, step in steps {
    if pairing.is_paired(step.side, step.position) { continue }
    shared = key(at) else continue
    candidate = Candidate { side: step.side, position: step.position, own: step.own }
    groups.get_or_insert(shared, []).push(candidate)
  }

  groups
}
