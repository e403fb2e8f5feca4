import random { Rng }

// With so many scans and tables, the search takes several batches.
const tableless_count = 100
const plan_size = 400
const table_count = 250

// The steps that have no table come first. One step in four has a second caller.
fn add_random_plan(edit steps: Steps, edit rng: Rng, side: Side) {
  top = steps.all.size
  for position in 0..plan_size {
    table: Size? = if position < tableless_count { none } else { rng.below(table_count) }
    caller_count = if position == 0 { 0 } else { 1 + Int(rng.below(4) == 0) }
    callers = List.filled_by(caller_count, _ => StepId(top + rng.below(position)))
    steps.all.push(Step { side, position, title: table_count, table, loops: 1, own: 0, callers })
  }
}

// Returns the steps of two plans, and the tables that are at or below each.
fn random_steps(edit rng: Rng) -> (Steps, PerStep<Set<Size>>) {
  var steps = Steps {}
  for side in Side.all { add_random_plan(edit steps, edit rng, side) }
  var below = steps.filled(Set<Size>())
  for id: StepId, step in reverse steps.all {
    if step.table is some(table) { below[id].add(table) }
    for caller in step.callers { below[caller] = below[caller].union(below[id]) }
  }

  (steps, below)
}

test "two steps have the same fingerprint just if they have the same tables" (seed: u64) {
  var rng = random.new(seed)
  (steps, below) = random_steps(edit rng)
  sets = table_sets(steps).items
  named = below.items.map(tables => tables.keys().sorted())
  both = Set.of(List.filled_by(sets.size, at => (sets[at], named[at])))
  expect Set.of(sets).size == both.size and Set.of(named).size == both.size
  expect every at in 0..sets.size { (sets[at] == 0) == named[at].is_empty() }
}

test "it finds the same pairs as a set of tables for each step would" (seed: u64) {
  var rng = random.new(seed)
  (steps, below) = random_steps(edit rng)
  var partners = List.filled_by(tableless_count, at => StepId(plan_size + at))
  if rng.below(2) == 0 { rng.shuffle(edit partners) }
  pairs = List.filled_by(tableless_count, at => (StepId(at), partners[at]))
  expect below.items[0].intersection(below.items[plan_size]).size > batch_size
  expect with_disjoint_tables(steps, pairs) == pairs.filter(((before, after)) => {
    below[before].size > 0 and below[after].size > 0 and not below[before].has_any(below[after])
  })
}
