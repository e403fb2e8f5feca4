import random { Rng }
import ./model { Model }
import ./pairing { Doubt }
import ./parse { parse }
import ./ranking { Row, rank }
import ./report { compare }

// An operator that gives no time gets one loop that takes none.
fn filled_in(sketch: Str) -> Text {
  sketch.lines()
    .map(line => if line.has('=') or line.has('@') { "{line}" } else { "{line} loops=1 time=0" })
    .join("\n")
}

fn with_doubt(text: Str, doubt: Doubt?) -> Text {
  if doubt is some(reason) { "{text} {reason.name}" } else { text }
}

// Says which earlier line each later operator was paired with, and then which were removed.
fn origins(before_sketch: Str, after_sketch: Str) -> Text {
  before = parse(filled_in(before_sketch))
  pairing = match_plans(before, parse(filled_in(after_sketch)))
  var found = List<Text>()
  for at, partner in pairing.backward {
    origin = if partner is some(earlier) { "{before.nodes[earlier].operator.line}" } else { "new" }
    found.push(with_doubt(origin, pairing.doubt(:after, at)))
  }

  for at, node in before.nodes {
    if pairing.is_paired(:before, at) { continue }
    found.push(with_doubt("removed {node.operator.line}", pairing.doubt(:before, at)))
  }

  found.join(", ")
}

// The titles of the later operators that are in doubt, in alphabetical order.
fn doubted(before_sketch: Str, after_sketch: Str) -> List<Text> {
  after = parse(filled_in(after_sketch))
  pairing = match_plans(parse(filled_in(before_sketch)), after)
  List
    .filled_by(after.size(), at => at)
    .filter(at => pairing.doubt(:after, at) is not none)
    .map(at => after.nodes[at].operator.title())
    .sorted()
}

test "an inserted step is the only new one, and swapped inputs keep their partners" {
  before = "Join\n  Scan on a\n  Scan on b"
  after = "Join\n  Sort\n    Scan on b\n  Scan on a"
  expect origins(before, after) == "1, new, 3, 2"
  expect origins(after, before) == "1, 4, 3, removed 2"
}

test "twins are paired by their loops, or else their times, and that's uncertain" {
  expect origins(
    "Join\n  Scan on a loops=1 time=5\n  Scan on a loops=9 time=1",
    "Join\n  Scan on a loops=9 time=0.5\n  Scan on a loops=1 time=9",
  ) == "1, 3 alike, 2 alike"
  expect origins(
    "Join\n  Scan on a loops=1 time=5\n  Scan on a loops=1 time=50",
    "Join\n  Scan on a loops=2 time=26\n  Scan on a loops=2 time=3",
  ) == "1, 3 alike, 2 alike"
}

test "it's uncertain which of two like steps is the new one" {
  expect origins(
    "Filter loops=1 time=6\n  Scan on a loops=1 time=1",
    "Filter loops=1 time=96\n  Filter loops=1 time=91\n    Scan on a loops=1 time=1",
  ) == "1 alike, new alike, 2"
}

test "of two like steps, the one whose time is further from the old one's is new" {
  expect origins(
    "Filter loops=1 time=10\n  Scan on a",
    "Filter loops=1 time=17\n  Filter loops=1 time=3\n    Scan on a",
  ) == "1 alike, new alike, 2"
}

test "like operators are told apart by the tables below them" {
  before = "Join\n  Sort\n    Scan on a\n  Sort\n    Scan on b"
  after = "Join\n  Sort\n    Scan on b\n  Sort\n    Filter\n      Scan on a"
  expect origins(before, after) == "1, 4, 5, 2, new, 3"
}

test "the two sides of a self-join are told apart by what's above them" {
  before = "Join\n  Scan on a\n  Hash\n    Scan on a"
  after = "Join\n  Hash\n    Scan on a\n  Sort\n    Scan on a"
  expect origins(before, after) == "1, 3, 4, new, 2"
}

test "an inserted step doesn't take the place of another with its name" {
  before = "Sort\n  Group\n    Scan on a"
  expect origins(before, "Sort\n  Group\n    Sort\n      Scan on a") == "1, 2, new, 3"
  expect origins("Sort\n  Sort\n    Scan on a", "Sort\n  Limit\n    Sort\n      Scan on a")
    == "1, new, 2, 3"
}

test "an inserted join brings only its own branch" {
  before = "Join\n  Scan on a\n  Hash\n    Scan on b"
  after = "Join\n  Join\n    Scan on a\n    Hash\n      Scan on c\n  Hash\n    Scan on b"
  expect origins(before, after) == "1, new, 2, new, new, 3, 4"
}

test "a subplan may be renamed, or written in place" {
  before = "Sort\n  Read\n    @s\n@s:\n  Sort\n    Scan on a"
  expect origins(before, before.replace("@s", "@t")) == "1, 2, 5, 6"
  expect origins(before, "Sort\n  Read\n    Sort\n      Scan on a") == "1, 2, 5, 6"
}

test "when joins are reordered, the one whose inputs changed is uncertain" {
  before = "Join\n  Join\n    Scan on a\n    Scan on b\n  Scan on c"
  after = "Join\n  Join\n    Scan on a\n    Scan on c\n  Scan on b"
  expect origins(before, after) == "1, 2 moved, 3, 5, 4"
}

test "the only operator with its name is uncertain if it's over other data now" {
  expect origins(
    "Join\n  Sort\n    Scan on a\n  Scan on b",
    "Join\n  Scan on a\n  Sort\n    Scan on b",
  ) == "1, 3, 2 moved, 4"
  expect origins("Sort\n  Scan on a", "Sort\n  Scan on b") == "1 moved, new, removed 2"
}

test "a step that has passed another is uncertain, though it's over the same data" {
  expect origins("Sort\n  Aggregate\n    Scan on a", "Aggregate\n  Sort\n    Scan on a")
    == "2 moved, 1 moved, 3"
}

test "steps that have passed each other in a shared subplan are uncertain" {
  start = "Append\n  @s\n  Limit\n    @s\n@s:\n  Unique\n"
  expect origins(
    start + "    Sort\n      Aggregate\n        Scan on a",
    start + "    Aggregate\n      Sort\n        Scan on a",
  ) == "1, 3, 6, 8 moved, 7 moved, 9"
}

test "scans that trade subplans put just their join in doubt, whatever else gains a reference" {
  (extra, gained) = (each("", "  @y\n"), each("", "  @z\n"))
  start = "Append\n  @x\n  @x\n  @y\n  @y\n  @z\n"
  subplans = "@x:\n  Sort\n    Scan on a\n@y:\n  Join\n    Scan on b\n    Scan on c\n@z:\n  Result"
  traded = "@x:\n  Hash\n    Scan on b\n@y:\n  Join\n    Scan on a\n    Scan on c\n@z:\n  Result"
  expect doubted(start + extra + subplans, start + extra + gained + traded) == ["Join"]
}

test "a subplan that keeps its references may have another top, and its callers are uncertain" {
  before = "Append\n  Loop\n    Scan on a\n    Scan on c\n  Join\n    @s\n    Scan on d\n  @s\n"
  after = before.replace("on a", "on b")
  expect doubted(before + "@s:\n  Scan on b", after + "@s:\n  Scan on a") == ["Join", "Loop"]
}

test "joins that have passed each other across a reference are uncertain" {
  plan = "Append\n  Upper\n    @s\n    @t\n  @s\n@s:\n  Lower\n    @t\n@t:\n  Scan on a"
  before = plan.replace("Upper", "Hash Join").replace("Lower", "Merge Join")
  after = plan.replace("Upper", "Merge Join").replace("Lower", "Hash Join")
  expect doubted(before, after) == ["Hash Join", "Merge Join"]
}

test "a join stays certain if one branch has lost its reference and another has gained it" {
  plan = "Append\n  Limit\n    @s\n  Sort\n    @t\n  Join\n    Scan on c\n    @"
  subplans = "\n@s:\n  Scan on a\n@t:\n  Scan on b"
  expect doubted(plan + "s" + subplans, plan + "t" + subplans).is_empty()
}

test "reordered joins leave the branches below them certain" {
  expect origins(
    "Join\n  Join\n    Scan on a\n    Hash\n      Scan on b\n  Scan on c",
    "Join\n  Join\n    Scan on a\n    Scan on c\n  Hash\n    Scan on b",
  ) == "1, 2 moved, 3, 6, 4, 5"
}

test "a Result that was dropped here and one that was added there are an uncertain pair" {
  expect origins(
    "Append\n  Limit\n    Result\n  Unique\n    Scan on a",
    "Append\n  Limit\n    Scan on b\n  Unique\n    Scan on a\n    Result",
  ) == "1, 2 moved, new, 4 moved, 5, 3 moved"
}

test "two reads of a table that have traded methods are uncertain" {
  expect origins(
    "Append\n  Limit\n    Seq Scan on a\n  Unique\n    Index Scan on a",
    "Append\n  Limit\n    Index Scan on a\n  Unique\n    Seq Scan on a",
  ) == "1, 2 moved, 5 moved, 4 moved, 3 moved"
}

test "a step between a removed one and a new one is uncertain, even if they are too" {
  expect origins(
    "Sort\n  Hash\n    Hash loops=1 time=1\n      Scan on a",
    "Group\n  Sort\n    Hash loops=1 time=1\n      Scan on a",
  ) == "new, 1 moved, 3 alike, 4, removed 2 alike"
}

test "a subplan's top is directly below each of its callers" {
  before = "Append\n  @s\n  Limit\n    @s\n@s:\n  Sort\n    Scan on a"
  after = "Append\n  @s\n@s:\n  Sort\n    Filter\n      Scan on a"
  expect origins(before, after) == "1, 6 moved, new, 7, removed 3"
  expect origins(after, before) == "1, new, 4 moved, 6, removed 5"
}

test "a step stays certain if it has a table, or isn't between a removed step and a new one" {
  expect origins("Read on t\n  Hash", "Group\n  Read on t") == "new, 1, removed 2"
  expect origins("Sort\n  Hash", "Sort\n  Group") == "1, new, removed 2"
  expect origins("Hash\n  Sort", "Group\n  Sort") == "new, 2, removed 1"
  expect origins("Sort", "Hash\n  Sort\n    Group") == "new, 1, new"
}

test "a step that has left a subplan stays certain if it keeps a table, or has none now" {
  subplan = "\n  @s\n@s:\n  Join\n    Scan on a\n    @t\n@t:\n  Scan on b"
  before = "Append\n  Limit\n    @s" + subplan
  expect origins(before, "Append\n  Limit\n    {each("Index Scan on b", "Result")}" + subplan)
    == "1, 2, new, 6, 7, 10"
  expect origins(before, "Append\n  Limit\n    Scan on c" + subplan) == "1, 2 moved, new, 6, 7, 10"
}

test "another way to read a table or to join the same inputs is an uncertain match" {
  expect origins(
    "Hash Join\n  Seq Scan on a\n  Hash\n    Seq Scan on b",
    "Nested Loop\n  Seq Scan on b\n  Sort\n    Index Scan on a",
  ) == "1 replaced, 4, new, 2 replaced, removed 3"
}

test "scans of different tables aren't paired, even if they run the same subplans" {
  subplans = "\n  @s\n  @t\n@s:\n  Scan on a\n@t:\n  Scan on b"
  expect origins("Seq Scan on orders" + subplans, each("Seq Scan on archive", "Join") + subplans)
    == "new, 7, 5, removed 1"
}

test "an index or a subquery's name isn't one of a join's tables" {
  name = each("Bitmap Index Scan", "Subquery Scan")
  expect origins(
    "Hash Join\n  Scan on a\n    {name} on x\n  Scan on b",
    "Nested Loop\n  Scan on a\n    {name} on y\n  Scan on b",
  ) == "1 replaced, 2, new, 4, removed 3"
}

test "a join is replaced however often each plan reads its tables" {
  expect origins(
    "Hash Join\n  Scan on a\n  Scan on b",
    "Nested Loop\n  Scan on a\n  Scan on b\n    Read on a\n    Read on b",
  ) == "1 replaced, 2, 3, new, new"
}

// The orders take 500 ms beside the customers, and 10 ms beside the items.
fn two_joins(first: Str, second: Str) -> Text {
  "Append\n  {first}\n    Scan on orders loops=1 time=500\n    Scan on customers\n"
    + "  {second}\n    Scan on orders loops=1 time=10\n    Scan on items"
}

test "a join that's in doubt doesn't tell the scans below it apart" {
  expect origins(two_joins("Hash Join", "Merge Join"), two_joins("Merge Join", "Nested Loop"))
    == "1, 5 moved, 3 alike, 4, new, 6 alike, 7, removed 2"
}

test "nor does a Hash that has gone along with the join's method" {
  plan = two_joins("Hash Join", "Nested Loop")
  traded = two_joins("Nested Loop", "Hash Join")
  hashed = "    Hash\n      Scan on orders loops=1 time="
  expect origins(
    plan.replace("    Scan on orders loops=1 time=500", hashed + "500"),
    traded.replace("    Scan on orders loops=1 time=10", hashed + "10"),
  ) == "1, 6 moved, 4 alike, 5, 2 moved, 3 moved, 7 alike, 8"
}

test "a step still tells scans apart if it stays with its join, whose method has changed" {
  inputs = "\n  Aggregate\n    Scan on a\n  Scan on a"
  expect origins("Hash Join" + inputs, "Nested Loop" + inputs) == "1 replaced, 2, 3, 4"
}

test "a Sort that may have passed an aggregate doesn't cross the scans" {
  (slow, fast) = ("Scan on a loops=1 time=500", "Scan on a loops=1 time=10")
  before = "Append\n  Sort\n    Hashed\n      {slow}\n  {fast}"
  expect origins(before, "Append\n  Grouped\n    Sort\n      {fast}\n  {slow}")
    == "1, new, 2 moved, 5 alike, 4 alike, removed 3"

  // It casts no doubt on them if their times agree with it.
  expect origins(before, "Append\n  Grouped\n    Sort\n      {slow}\n  {fast}")
    == "1, new, 2 moved, 4, 5, removed 3"
}

test "operators with nothing in common aren't paired" {
  expect origins("Join\n  Scan on a\n  Scan on b", "Append\n  Scan on c\n  Scan on d")
    == "new, new, new, removed 1, removed 2, removed 3"
}

// The report's rows for two models, with the models' ids in place of positions.
fn rows_by_id(before: Model, after: Model) -> List<Row> { rows_from(match_plans, before, after) }

fn rows_from(
  matcher: fn(Plan, Plan) -> Pairing,
  before_model: Model,
  after_model: Model,
) -> List<Row> {
  (earlier, later) = (before_model.write(), after_model.write())
  (before, after) = (parse(earlier.text()), parse(later.text()))
  rank(before, after, matcher(before, after)).map(row => Row {
    ..row,
    before: row.before.map(at => Size(earlier.ids[before.nodes[at].operator.line])),
    after: row.after.map(at => Size(later.ids[after.nodes[at].operator.line])),
  })
}

// Returns a plan, and the same one with up to three insertions, and its inputs and names shuffled.
fn plan_and_edit(edit rng: Rng) -> (Model, Model) {
  before = Model.random(edit rng)
  var after = copy before
  for _ in 0..rng.below(4) { after.insert_step(edit rng) }
  after.swap_inputs(edit rng)
  after.rename_subplans(edit rng)
  (before, after)
}

const plans_per_seed = 10

test "after insertions and swaps, no old operator looks new, removed or changed" (seed: u64) {
  var rng = random.new(seed)
  for _ in 0..plans_per_seed {
    (small, large) = plan_and_edit(edit rng)
    for rows in [rows_by_id(small, large), rows_by_id(large, small)] {
      pairs = rows.filter(row => row.before is not none and row.after is not none)
      expect pairs.size == small.operators.size
      expect pairs.all(row => row.change == 0)
    }
  }
}

test "after insertions, swaps and new timings, all that isn't marked uncertain is right" (
  seed: u64,
) {
  var rng = random.new(seed)
  for _ in 0..plans_per_seed {
    (before, edited) = plan_and_edit(edit rng)
    var after = copy edited
    after.change_times(edit rng)
    for row in rows_by_id(before, after) {
      id = row.after else panic("nothing was removed")
      if row.doubt is not none { continue }
      expect row.before == if id < before.operators.size { some(id) } else { none }
    }
  }
}

// The later plan is a rearrangement of the first, or has nothing to do with it.
test "whatever has moved, certain matches agree on which of them is above which" (seed: u64) {
  var rng = random.new(seed)
  for _ in 0..plans_per_seed {
    before = Model.random_tree(edit rng)
    var after = if rng.below(4) == 0 { Model.random_tree(edit rng) } else { copy before }
    for _ in 0..=rng.below(3) { after.trade_titles(edit rng) }
    after.swap_inputs(edit rng)
    after.change_times(edit rng)
    certain = rows_by_id(before, after)
      .filter(row => row.doubt is none)
      .filter_map(row => (try row.before, try row.after))
    for upper in certain {
      for lower in certain {
        expect before.reaches(upper.0, lower.0) == after.reaches(upper.1, lower.1)
      }
    }
  }
}

// Checks that what's above a match in the first plan is in the second too, by any route that
// crosses no branch with another number of references.
fn expect_places_kept(rows: [Row], first: Model, second: Model) {
  changed = rows.filter_map(row => {
    (id, in_second) = (Int(try row.before), row.after.map(other => second.references(other)))
    if first.references(id) == (in_second else 1) { none } else { id }
  })

  certain = rows.filter(is_matched).filter_map(row => (try row.before, try row.after))
  for upper in certain {
    for lower in certain {
      if not first.reaches_avoiding(upper.0, lower.0, changed) { continue }
      expect second.reaches(upper.1, lower.1)
    }
  }
}

test "certain matches only disagree across a branch that gained or lost a reference" (seed: u64) {
  var rng = random.new(seed)
  for _ in 0..plans_per_seed {
    var before = Model.random(edit rng)
    for id in before.ids() {
      if rng.below(3) == 0 { before.share_a_branch(edit rng) }
      before.operators[id].title = before.operators[id].title + " {rng.below(9)}"
    }

    var after = copy before
    for _ in 0..=rng.below(3) { after.trade_titles(edit rng) }
    for _ in 0..rng.below(3) { after.change_method(edit rng, other_methods) }
    for _ in 0..rng.below(3) { after.insert_step(edit rng) }
    after.swap_inputs(edit rng)
    rows = rows_by_id(before, after)
    expect_places_kept(rows, before, after)
    turned = rows.map(row => Row { ..row, before: row.after, after: row.before })
    expect_places_kept(turned, after, before)
  }
}

// Two edits of one plan, so each has steps and references that the other lacks.
fn rival_edits(edit rng: Rng) -> (Model, Model) {
  original = Model.random(edit rng)
  var rivals = List.filled(2, original)
  for edit model in rivals {
    for _ in 0..rng.below(6) {
      id = model.operators.size
      model.insert_step(edit rng)
      if rng.below(4) > 0 { model.operators[id].title = "Step {rng.below(9)}" }
    }

    for _ in 0..rng.below(8) {
      model.add_input(edit rng, rng.below(original.operators.size), "t{rng.below(4)}")
    }

    model.swap_inputs(edit rng)
  }

  (rivals[0], rivals[1])
}

fn is_matched(row: Row) -> Bool {
  row.before is not none and row.after is not none and row.doubt is none
}

// A pair's ids, if it has no table of its own.
fn tableless_pair(row: Row, before: Model) -> (Size, Size)? {
  (earlier, later) = (try row.before, try row.after)
  if before.operators[earlier].title.contains(" on ") { none } else { (earlier, later) }
}

fn is_between_removed_and_new(row: Row, rows: [Row], before: Model, after: Model) -> Bool {
  (earlier, later) = tableless_pair(row, before) else return false
  removed = rows.filter(other => other.after is none).filter_map(other => other.before)
  new = rows.filter(other => other.before is none).filter_map(other => other.after)
  (removed.any(id => before.is_input(id, earlier)) and new.any(id => after.is_input(later, id)))
    or (removed.any(id => before.is_input(earlier, id))
      and new.any(id => after.is_input(id, later)))
}

fn is_over_other_tables(row: Row, before: Model, after: Model) -> Bool {
  (earlier, later) = tableless_pair(row, before) else return false
  (was, now) = (before.tables(earlier), after.tables(later))
  not was.is_empty() and not now.is_empty() and not was.has_any(now)
}

test "no step is matched if the tables below it have all changed" (seed: u64) {
  var rng = random.new(seed)
  for _ in 0..plans_per_seed {
    (before, after) = rival_edits(edit rng)
    for row in rows_by_id(before, after).filter(is_matched) {
      expect not is_over_other_tables(row, before, after)
    }
  }
}

const other_methods: List<Text> = ["Merge", "Loop", "Bitmap Index Scan", "Subquery Scan"]

test "a replaced pair reads the same tables, whatever else has changed" (seed: u64) {
  var rng = random.new(seed)
  for _ in 0..plans_per_seed {
    var (before, after) = rival_edits(edit rng)
    for _ in 0..rng.below(6) { before.change_method(edit rng, other_methods) }
    for _ in 0..rng.below(6) { after.change_method(edit rng, other_methods) }
    for row in rows_by_id(before, after).filter(row => row.doubt == :replaced) {
      (some(earlier), some(later)) = (row.before, row.after) else continue
      expect before.table(earlier) == after.table(later)
      if before.table(earlier) is not none { continue }
      expect before.real_tables_below(earlier) == after.real_tables_below(later)
    }
  }
}

fn match_without_last_doubts(before: Plan, after: Plan) -> Pairing {
  var pairing = Pairing(before.size(), after.size())
  pair_steps(edit pairing, steps_of(before, after))
  pairing
}

test "changed neighbors or tables put a match in doubt, and change no other row" (seed: u64) {
  var rng = random.new(seed)
  for _ in 0..plans_per_seed {
    (before, after) = rival_edits(edit rng)
    rows = rows_from(match_without_last_doubts, before, after)
    expect rows_by_id(before, after) == rows.map(row => {
      has_moved = is_between_removed_and_new(row, rows, before, after)
        or is_over_other_tables(row, before, after)
      Row { ..row, doubt: if is_matched(row) and has_moved { some(:moved) } else { row.doubt } }
    })
  }
}

test "insertions and swaps put no match in doubt by its neighbors or its tables" (seed: u64) {
  var rng = random.new(seed)
  for _ in 0..plans_per_seed {
    (before, edited) = plan_and_edit(edit rng)
    var after = copy edited
    after.change_times(edit rng)
    expect rows_by_id(before, after) == rows_from(match_without_last_doubts, before, after)
  }
}

test "most matches are certain, even among so many like operators" {
  var rng = random.new(1), pairs = List<Row>()
  for _ in 0..200 {
    (before, after) = plan_and_edit(edit rng)
    pairs.append(rows_by_id(before, after).filter(row => row.before is not none))
  }

  expect pairs.count(row => row.doubt is none) > pairs.size * 3 / 4
}

test "a new reference to a subplan doesn't confuse the operators above it" {
  subplan = "\n@s:\n  Scan on b"
  before = "Join\n  Join\n    Scan on a\n    Result\n  @s"
  after = "Join\n  Join\n    Merge\n      Scan on a\n      @s\n    Result\n  @s"
  renamed = (after + subplan).replace("@s", each("@s", "@t"))
  expect origins(before + subplan, renamed) == "1, 2, new, 3, 4, 7"

  // It's the same if the subplan was written in place until it got its second reference.
  expect origins(before.replace("@s", "Scan on b"), renamed) == "1, 2, new, 3, 4, 5"
}

// A plan whose subplan is `branch`, and the same with a new reference to a subplan `later_branch`.
fn origins_in_subplan(branch: Str, later_branch: Str) -> Text {
  origins("Append\n  @s\n@s:\n{branch}", "Append\n  @t\n  Limit\n    @t\n@t:\n{later_branch}")
}

test "the operators in a subplan that has a new reference are still told apart" {
  expect origins_in_subplan(
    "  Join\n    Sort\n      Scan on a\n    Sort\n      Scan on b",
    "  Join\n    Sort\n      Scan on b\n    Sort\n      Scan on a",
  ) == "1, new, 4, 7, 8, 5, 6"
  expect origins_in_subplan(
    "  Hash Join\n    Scan on a\n    Scan on b",
    "  Nested Loop\n    Scan on a\n    Scan on b",
  ) == "1, new, 4 replaced, 5, 6"
}

test "a new reference is noticed below more routes than can be counted" {
  doublings = List.filled_by(70, at => "@s{at}:\n  Fork\n    @s{at + 1}\n    @s{at + 1}\n").join("")
  start = "Append\n  @s0\n{doublings}@s70:\n  Sort\n    Sort\n"
  finish = "\n    @last\n@last:\n  Scan on b"
  before = start + "      Scan on a" + finish
  after = start + "      Fork\n        Sort\n          Scan on a\n        @last" + finish
  pairing = match_plans(parse(filled_in(before)), parse(filled_in(after)))
  for at in [71, 72] {
    expect pairing.forward[at] == at or pairing.doubt(:before, at) == :alike
  }
}

test "renaming subplans changes nothing in the report" (seed: u64) {
  var rng = random.new(seed)
  (before, after) = plan_and_edit(edit rng)
  var renamed = copy after
  renamed.rename_subplans(edit rng)
  earlier = parse(before.write().text())
  expect compare(earlier, parse(renamed.write().text()))
    == compare(earlier, parse(after.write().text()))
}
