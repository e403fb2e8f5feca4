// Checks the report's layout, and that what it prints agrees with the plans.
import random
import server/scenarios
import ./helpers { expect_report }
import ./model { Model, two_plans }
import ./parse { parse }
import ./printed { Printed, printed_rows }

test "each operator has a row, with its own times, loops and lines" with scenarios {
  before = """
    Join loops=1 time=30
      Scan on a loops=1 time=4
      Sort loops=10 time=2
        Scan on b loops=10 time=1
    """
  after = """
    Join loops=1 time=2013
      Scan on b loops=2000 time=1
      Hash loops=1 time=7
        Scan on a loops=1 time=4
    """
  expect_report(before, after, """
    Total: 30.000 -> 2,013.000 (+1,983.000). All times are in milliseconds.

        change  own before  own after  loops        lines  match    operator   notes
    +1,990.000      10.000  2,000.000  10 -> 2,000  4/2    matched  Scan on b
       -10.000      10.000          -  10           3/-    removed  Sort
        +3.000           -      3.000  1            -/3    new      Hash
         0.000       6.000      6.000  1            1/1    matched  Join
         0.000       4.000      4.000  1            2/4    matched  Scan on a
    """)
}

test "guesses, estimates and negative times are marked and explained" with scenarios {
  before = """
    Append loops=1 time=19
      Read loops=1 time=15
        @s
      Read loops=1 time=5
        @s
    @s:
      Scan on a loops=1 time=8
    """
  after = """
    Append loops=1 time=18
      Read loops=1 time=18
        Scan on a loops=1 time=8
    """
  expect_report(before, after, """
    Total: 19.000 -> 18.000 (-1.000). All times are in milliseconds.

    change  own before  own after  loops  lines  match                operator   notes
    -3.000       3.000          -  1      4/-    removed (uncertain)  Read       alike, estimated
    +1.000      -1.000      0.000  1      1/1    matched              Append     negative
    +1.000       9.000     10.000  1      2/2    uncertain            Read       alike, estimated
     0.000       8.000      8.000  1      7/3    matched              Scan on a

    alike: the plans' shapes don't tell it from others like it, so loops and times chose
    estimated: a plan doesn't say how much of a shared subplan it ran
    negative: its children total more than it does, as after rounding or parallel work
    """)
}

test "an operator over other data is marked and explained" with scenarios {
  before = "Sort loops=1 time=3\n  Scan on a loops=1 time=2"
  expect_report(
    before,
    "Sort loops=1 time=9\n  Scan on b loops=1 time=5",
    """
      Total: 3.000 -> 9.000 (+6.000). All times are in milliseconds.

      change  own before  own after  loops  lines  match      operator   notes
      +5.000           -      5.000  1      -/2    new        Scan on b
      +3.000       1.000      4.000  1      1/1    uncertain  Sort       moved
      -2.000       2.000          -  1      2/-    removed    Scan on a

      moved: it has the same name and table, but its inputs or its place changed
      """,
  )
}

test "a change of less than a microsecond isn't rounded away" {
  report = compare(parse("A loops=1 time=1"), parse("A loops=1 time=1.000002"))
  expect report.contains("+0.000002    1.000000   1.000002")
}

test "a name may begin with a symbol, and have a bar or a hyphen later on" with scenarios {
  before = """
    Append loops=1 time=10
      *VALUES* loops=1 time=4
      <derived2> loops=1 time=3
      Index-Only Scan on a|b loops=1 time=2
    """
  after = """
    Append loops=1 time=16
      *VALUES* loops=1 time=7
      <derived2> loops=1 time=5
      Index-Only Scan on a|b loops=1 time=3
    """
  expect_report(before, after, """
    Total: 10.000 -> 16.000 (+6.000). All times are in milliseconds.

    change  own before  own after  loops  lines  match    operator                notes
    +3.000       4.000      7.000  1      2/2    matched  *VALUES*
    +2.000       3.000      5.000  1      3/3    matched  <derived2>
    +1.000       2.000      3.000  1      4/4    matched  Index-Only Scan on a|b
     0.000       1.000      1.000  1      1/1    matched  Append
    """)
}

test "a name can't send commands to the terminal" {
  plan = parse("A\u{1b}[2J loops=1 time=1")
  expect not compare(plan, plan).contains("\u{1b}")
}

// Checks that each of a model's operators is on one of these sides, with its own time or a mark.
fn expect_listed(model: Model, rows: [Printed], side: fn(Printed) -> (Int, Int)?) {
  ids = model.write().ids
  expect rows.filter_map(row => side(row)?.0).sorted() == ids.keys().sorted()
  for row in rows {
    (line, own) = side(row) else continue
    expect row.titles.has(model.operators[ids[line]].title)
    if model.has_open_share(ids[line]) {
      expect row.notes.has("estimated")
    } else {
      expect own == model.operators[ids[line]].own
    }
  }
}

test "the printed rows have each operator once, with its own time, biggest change first" (
  seed: u64,
) {
  var rng = random.new(seed)
  (before, after) = two_plans(edit rng)
  rows = printed_rows(before, after)
  expect_listed(before, rows, row => row.before)
  expect_listed(after, rows, row => row.after)
  expect rows.all(row => row.change == (row.after?.1 else 0) - (row.before?.1 else 0))
  expect rows.map(row => -row.change.abs()).is_sorted()
}

test "between any two plans, the printed marks agree with the rest of their rows" (seed: u64) {
  var rng = random.new(seed)
  (before, after) = two_plans(edit rng)
  rows = printed_rows(before, after)
  for row in rows {
    gives_reason = row.notes.any(note => note is "alike" | "moved" | "replaced")
    expect row.verdict.contains("uncertain") == gives_reason
    expect row.notes.has("replaced") or row.titles.size == 1

    // No operator is called new while one with its name and table is called removed.
    if row.before is none {
      expect row.verdict.starts_with("new")
      expect not rows.any(other => other.after is none and other.titles == row.titles)
    }

    if row.after is none { expect row.verdict.starts_with("removed") }
  }
}
