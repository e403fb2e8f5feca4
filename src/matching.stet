// Pairs the operators of two plans. It makes the certain pairs first, and then guesses at the rest.
import ./classes { classify, tables_below }
import ./closest { Candidate, closest_pairs }
import ./pairing { Doubt, Pairing }
import ./plan { Plan }
import ./steps { Step, steps_of }

pub fn match_plans(before: Plan, after: Plan) -> Pairing {
  steps = steps_of(before, after)
  titles = steps.map(step => step.operator.title())
  tables = tables_below(steps)
  classes = classify(steps, tables)

  var pairing = Pairing(before.size(), after.size())
  for _, group in unpaired_groups(pairing, steps, at => some(classes[at])) {
    if group is [first, second] and first.side != second.side {
      pairing.pair(first.position, second.position)
    }
  }

  guess(edit pairing, steps, :alike, at => some((classes[at], steps[at].operator.loops)))
  guess(edit pairing, steps, :alike, at => some(classes[at]))
  guess(edit pairing, steps, :moved, at => some((titles[at], tables[at])))
  guess(edit pairing, steps, :moved, at => some(titles[at]))
  pairing
}

// Pairs steps that have the same key, and leaves out those that have none. A step that lost to a
// rival is in doubt too, since it may not be the one that's new or removed.
fn guess<K: Key + Copy + Owned>(
  edit pairing: Pairing,
  steps: [Step],
  doubt: Doubt,
  key: fn(Size) -> K?,
) {
  for _, group in unpaired_groups(pairing, steps, key) {
    if group.all(candidate => candidate.side == group[0].side) { continue }
    for candidate in group { pairing.set_doubt(candidate.side, candidate.position, doubt) }
    for (before, after) in closest_pairs(group) { pairing.pair(before, after) }
  }
}

// In each group, the earlier plan's steps come first.
fn unpaired_groups<K: Key + Copy + Owned>(
  pairing: Pairing,
  steps: [Step],
  key: fn(Size) -> K?,
) -> Map<K, List<Candidate>> {
  var groups = Map<K, List<Candidate>>()
  for at, step in steps {
    if pairing.is_paired(step.side, step.position) { continue }
    shared = key(at) else continue
    candidate = Candidate { side: step.side, position: step.position, own: step.own }
    groups.get_or_insert(shared, []).push(candidate)
  }

  groups
}
