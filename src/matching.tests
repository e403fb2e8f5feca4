// Checks the matcher's rules on generated plans. Its examples are beside its stages, in matching/.
import random { Rng }
import ./model { Model }
import ./parse { parse }
import ./ranking { Row, rank }
import ./report { compare }

// The report's rows for two models, with the models' ids in place of positions.
fn rows_by_id(before: Model, after: Model) -> List<Row> { rows_from(match_plans, before, after) }

fn rows_from(
  matcher: fn(Plan, Plan) -> Pairing,
  before_model: Model,
  after_model: Model,
) -> List<Row> {
  (earlier, later) = (before_model.write(), after_model.write())
  (before, after) = (parse(earlier.text()), parse(later.text()))
  rank(before, after, matcher(before, after)).map(row => Row {
    ..row,
    before: row.before.map(at => Size(earlier.ids[before.nodes[at].operator.line])),
    after: row.after.map(at => Size(later.ids[after.nodes[at].operator.line])),
  })
}

// Returns a plan, and the same one with up to three insertions, and its inputs and names shuffled.
fn plan_and_edit(edit rng: Rng) -> (Model, Model) {
  before = Model.random(edit rng)
  var after = copy before
  for _ in 0..rng.below(4) { after.insert_step(edit rng) }
  after.swap_inputs(edit rng)
  after.rename_subplans(edit rng)
  (before, after)
}

const plans_per_seed = 10

test "after insertions and swaps, no old operator looks new, removed or changed" (seed: u64) {
  var rng = random.new(seed)
  for _ in 0..plans_per_seed {
    (small, large) = plan_and_edit(edit rng)
    for rows in [rows_by_id(small, large), rows_by_id(large, small)] {
      pairs = rows.filter(row => row.before is not none and row.after is not none)
      expect pairs.size == small.operators.size
      expect pairs.all(row => row.change == 0)
    }
  }
}

test "after insertions, swaps and new timings, all that isn't marked uncertain is right" (
  seed: u64,
) {
  var rng = random.new(seed)
  for _ in 0..plans_per_seed {
    (before, edited) = plan_and_edit(edit rng)
    var after = copy edited
    after.change_times(edit rng)
    for row in rows_by_id(before, after) {
      id = row.after else panic("nothing was removed")
      if row.doubt is not none { continue }
      expect row.before == if id < before.operators.size { some(id) } else { none }
    }
  }
}

// The later plan is a rearrangement of the first, or has nothing to do with it.
test "whatever has moved, certain matches agree on which of them is above which" (seed: u64) {
  var rng = random.new(seed)
  for _ in 0..plans_per_seed {
    before = Model.random_tree(edit rng)
    var after = if rng.below(4) == 0 { Model.random_tree(edit rng) } else { copy before }
    for _ in 0..=rng.below(3) { after.trade_titles(edit rng) }
    after.swap_inputs(edit rng)
    after.change_times(edit rng)
    certain = rows_by_id(before, after)
      .filter(row => row.doubt is none)
      .filter_map(row => (try row.before, try row.after))
    for upper in certain {
      for lower in certain {
        expect before.reaches(upper.0, lower.0) == after.reaches(upper.1, lower.1)
      }
    }
  }
}

// Checks that what's above a match in the first plan is in the second too, by any route that
// crosses no branch with another number of references.
fn expect_places_kept(rows: [Row], first: Model, second: Model) {
  changed = rows.filter_map(row => {
    (id, in_second) = (Int(try row.before), row.after.map(other => second.references(other)))
    if first.references(id) == (in_second else 1) { none } else { id }
  })

  certain = rows.filter(is_matched).filter_map(row => (try row.before, try row.after))
  for upper in certain {
    for lower in certain {
      if not first.reaches_avoiding(upper.0, lower.0, changed) { continue }
      expect second.reaches(upper.1, lower.1)
    }
  }
}

test "certain matches only disagree across a branch that gained or lost a reference" (seed: u64) {
  var rng = random.new(seed)
  for _ in 0..plans_per_seed {
    var before = Model.random(edit rng)
    for id in before.ids() {
      if rng.below(3) == 0 { before.share_a_branch(edit rng) }
      before.operators[id].title = before.operators[id].title + " {rng.below(9)}"
    }

    var after = copy before
    for _ in 0..=rng.below(3) { after.trade_titles(edit rng) }
    for _ in 0..rng.below(3) { after.change_method(edit rng, other_methods) }
    for _ in 0..rng.below(3) { after.insert_step(edit rng) }
    after.swap_inputs(edit rng)
    rows = rows_by_id(before, after)
    expect_places_kept(rows, before, after)
    turned = rows.map(row => Row { ..row, before: row.after, after: row.before })
    expect_places_kept(turned, after, before)
  }
}

// Two edits of one plan, so each has steps and references that the other lacks.
fn rival_edits(edit rng: Rng) -> (Model, Model) {
  original = Model.random(edit rng)
  var rivals = List.filled(2, original)
  for edit model in rivals {
    for _ in 0..rng.below(6) {
      id = model.operators.size
      model.insert_step(edit rng)
      if rng.below(4) > 0 { model.operators[id].title = "Step {rng.below(9)}" }
    }

    for _ in 0..rng.below(8) {
      model.add_input(edit rng, rng.below(original.operators.size), "t{rng.below(4)}")
    }

    model.swap_inputs(edit rng)
  }

  (rivals[0], rivals[1])
}

fn is_matched(row: Row) -> Bool {
  row.before is not none and row.after is not none and row.doubt is none
}

// A pair's ids, if it has no table of its own.
fn tableless_pair(row: Row, before: Model) -> (Size, Size)? {
  (earlier, later) = (try row.before, try row.after)
  if before.operators[earlier].title.contains(" on ") { none } else { (earlier, later) }
}

fn meets_neighbor_rule(row: Row, rows: [Row], before: Model, after: Model) -> Bool {
  (earlier, later) = tableless_pair(row, before) else return false
  removed = rows.filter(other => other.after is none).filter_map(other => other.before)
  new = rows.filter(other => other.before is none).filter_map(other => other.after)
  (removed.any(id => before.is_input(id, earlier)) and new.any(id => after.is_input(later, id)))
    or (removed.any(id => before.is_input(earlier, id))
      and new.any(id => after.is_input(id, later)))
}

fn meets_disjoint_tables_rule(row: Row, before: Model, after: Model) -> Bool {
  (earlier, later) = tableless_pair(row, before) else return false
  (was, now) = (before.tables(earlier), after.tables(later))
  not was.is_empty() and not now.is_empty() and not was.has_any(now)
}

test "no step is matched if the tables below it have all changed" (seed: u64) {
  var rng = random.new(seed)
  for _ in 0..plans_per_seed {
    (before, after) = rival_edits(edit rng)
    for row in rows_by_id(before, after).filter(is_matched) {
      expect not meets_disjoint_tables_rule(row, before, after)
    }
  }
}

const other_methods: List<Text> = ["Merge", "Loop", "Bitmap Index Scan", "Subquery Scan"]

test "a replaced pair reads the same tables, whatever else has changed" (seed: u64) {
  var rng = random.new(seed)
  for _ in 0..plans_per_seed {
    var (before, after) = rival_edits(edit rng)
    for _ in 0..rng.below(6) { before.change_method(edit rng, other_methods) }
    for _ in 0..rng.below(6) { after.change_method(edit rng, other_methods) }
    for row in rows_by_id(before, after).filter(row => row.doubt == :replaced) {
      (some(earlier), some(later)) = (row.before, row.after) else continue
      expect before.table(earlier) == after.table(later)
      if before.table(earlier) is not none { continue }
      expect before.real_tables_below(earlier) == after.real_tables_below(later)
    }
  }
}

fn match_without_last_rules(before: Plan, after: Plan) -> Pairing {
  var matcher = Matcher(Steps(before, after))
  matcher.choose_partners()
  matcher.draft.finish(matcher.steps)
}

test "the neighbor and disjoint-tables rules put a match in doubt, and change no other row" (
  seed: u64,
) {
  var rng = random.new(seed)
  for _ in 0..plans_per_seed {
    (before, after) = rival_edits(edit rng)
    rows = rows_from(match_without_last_rules, before, after)
    expect rows_by_id(before, after) == rows.map(row => {
      has_moved = meets_neighbor_rule(row, rows, before, after)
        or meets_disjoint_tables_rule(row, before, after)
      Row { ..row, doubt: if is_matched(row) and has_moved { some(:moved) } else { row.doubt } }
    })
  }
}

test "insertions and swaps put no match in doubt by the neighbor or disjoint-tables rule" (
  seed: u64,
) {
  var rng = random.new(seed)
  for _ in 0..plans_per_seed {
    (before, edited) = plan_and_edit(edit rng)
    var after = copy edited
    after.change_times(edit rng)
    expect rows_by_id(before, after) == rows_from(match_without_last_rules, before, after)
  }
}

test "most matches are certain, even among so many like operators" {
  var rng = random.new(1), pairs = List<Row>()
  for _ in 0..200 {
    (before, after) = plan_and_edit(edit rng)
    pairs.append(rows_by_id(before, after).filter(row => row.before is not none))
  }

  expect pairs.count(row => row.doubt is none) > pairs.size * 3 / 4
}

test "renaming subplans changes nothing in the report" (seed: u64) {
  var rng = random.new(seed)
  (before, after) = plan_and_edit(edit rng)
  var renamed = copy after
  renamed.rename_subplans(edit rng)
  earlier = parse(before.write().text())
  expect compare(earlier, parse(renamed.write().text()))
    == compare(earlier, parse(after.write().text()))
}
