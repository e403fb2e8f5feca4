import random { Rng }
import server/scenarios
import ./helpers { expect_report }
import ./model { Model }
import ./parse { parse }

test "each operator has a row, with its own times, loops and lines" with scenarios {
  before = """
    Join loops=1 time=30
      Scan on a loops=1 time=4
      Sort loops=10 time=2
        Scan on b loops=10 time=1
    """
  after = """
    Join loops=1 time=2013
      Scan on b loops=2000 time=1
      Hash loops=1 time=7
        Scan on a loops=1 time=4
    """
  expect_report(before, after, """
    Total: 30.000 -> 2,013.000 (+1,983.000). All times are in milliseconds.

        change  own before  own after  loops        lines  match    operator   notes
    +1,990.000      10.000  2,000.000  10 -> 2,000  4/2    matched  Scan on b
       -10.000      10.000          -  10           3/-    removed  Sort
        +3.000           -      3.000  1            -/3    new      Hash
         0.000       6.000      6.000  1            1/1    matched  Join
         0.000       4.000      4.000  1            2/4    matched  Scan on a
    """)
}

test "guesses, estimates and negative times are marked and explained" with scenarios {
  before = """
    Append loops=1 time=19
      Read loops=1 time=15
        @s
      Read loops=1 time=5
        @s
    @s:
      Scan on a loops=1 time=8
    """
  after = """
    Append loops=1 time=18
      Read loops=1 time=18
        Scan on a loops=1 time=8
    """
  expect_report(before, after, """
    Total: 19.000 -> 18.000 (-1.000). All times are in milliseconds.

    change  own before  own after  loops  lines  match                operator   notes
    -3.000       3.000          -  1      4/-    removed (uncertain)  Read       alike, estimated
    +1.000      -1.000      0.000  1      1/1    matched              Append     negative
    +1.000       9.000     10.000  1      2/2    uncertain            Read       alike, estimated
     0.000       8.000      8.000  1      7/3    matched              Scan on a

    alike: the plans' shapes don't tell it from others like it, so loops and times chose
    estimated: a plan doesn't say how much of a shared subplan it ran
    negative: its children total more than it does, as after rounding or parallel work
    """)
}

test "an operator over other data is marked and explained" with scenarios {
  before = "Sort loops=1 time=3\n  Scan on a loops=1 time=2"
  expect_report(
    before,
    "Sort loops=1 time=9\n  Scan on b loops=1 time=5",
    """
      Total: 3.000 -> 9.000 (+6.000). All times are in milliseconds.

      change  own before  own after  loops  lines  match      operator   notes
      +5.000           -      5.000  1      -/2    new        Scan on b
      +3.000       1.000      4.000  1      1/1    uncertain  Sort       moved
      -2.000       2.000          -  1      2/-    removed    Scan on a

      moved: it has the same name and table, but its inputs or its place changed
      """,
  )
}

test "an operator that never ran doesn't pay for a subplan that another ran" with scenarios {
  before = """
    Append loops=1 time=11
      Filter loops=1 time=10
        Seq Scan on orders loops=1 time=10
        @s
      Limit loops=0 time=0
        @s
    @s:
      Seq Scan on rates loops=1 time=8
    """
  after = """
    Append loops=1 time=28
      Filter loops=1 time=26
        Seq Scan on orders loops=1 time=10
        @s
      Limit loops=0 time=0
        @s
    @s:
      Seq Scan on rates loops=1 time=14
    """
  expect_report(before, after, """
    Total: 11.000 -> 28.000 (+17.000). All times are in milliseconds.

     change  own before  own after  loops  lines  match    operator            notes
    +10.000      -8.000      2.000  1      2/2    matched  Filter              negative
     +6.000       8.000     14.000  1      8/8    matched  Seq Scan on rates
     +1.000       1.000      2.000  1      1/1    matched  Append
      0.000      10.000     10.000  1      3/3    matched  Seq Scan on orders
      0.000       0.000      0.000  0      5/5    matched  Limit

    negative: its children total more than it does, as after rounding or parallel work
    """)
}

test "a change of less than a microsecond isn't rounded away" {
  report = compare(parse("A loops=1 time=1"), parse("A loops=1 time=1.000002"))
  expect report.contains("+0.000002    1.000000   1.000002")
}

test "a name may begin with a symbol, and have a bar or a hyphen later on" with scenarios {
  before = """
    Append loops=1 time=10
      *VALUES* loops=1 time=4
      <derived2> loops=1 time=3
      Index-Only Scan on a|b loops=1 time=2
    """
  after = """
    Append loops=1 time=16
      *VALUES* loops=1 time=7
      <derived2> loops=1 time=5
      Index-Only Scan on a|b loops=1 time=3
    """
  expect_report(before, after, """
    Total: 10.000 -> 16.000 (+6.000). All times are in milliseconds.

    change  own before  own after  loops  lines  match    operator                notes
    +3.000       4.000      7.000  1      2/2    matched  *VALUES*
    +2.000       3.000      5.000  1      3/3    matched  <derived2>
    +1.000       2.000      3.000  1      4/4    matched  Index-Only Scan on a|b
     0.000       1.000      1.000  1      1/1    matched  Append
    """)
}

test "a name can't send commands to the terminal" {
  plan = parse("A\u{1b}[2J loops=1 time=1")
  expect not compare(plan, plan).contains("\u{1b}")
}

test "small changes that add up to more than a large one come before it" with scenarios {
  before = """
    Append loops=1 time=16
      Scan on a loops=1 time=5
      Scan on b loops=1 time=5
      Scan on c loops=1 time=5
    """
  after = """
    Append loops=1 time=15.2
      Scan on a loops=1 time=4.1
      Scan on b loops=1 time=6
      Scan on c loops=1 time=4.1
    """
  report = """
    Total: 16.000 -> 15.200 (-0.800). All times are in milliseconds.

    change  own before  own after  loops  lines  match    operator         notes
    -1.800      11.000      9.200  -      -      -        3 small changes
    +1.000       5.000      6.000  1      3/3    matched  Scan on b
    """
  expect_report(before, after, report, "--min-change 1")
}

test "a sum says that it holds a guess and an estimate, and its rows' other notes aren't explained"
    with scenarios {
  before = """
    Append loops=1 time=19
      Read loops=1 time=15
        @s
      Read loops=1 time=5
        @s
    @s:
      Scan on a loops=1 time=8
    """
  after = """
    Append loops=1 time=38
      Read loops=1 time=38
        Scan on a loops=1 time=28
    """
  report = """
    Total: 19.000 -> 38.000 (+19.000). All times are in milliseconds.

     change  own before  own after  loops  lines  match      operator         notes
    +20.000       8.000     28.000  1      7/3    matched    Scan on a
     -1.000      11.000     10.000  -      -      uncertain  3 small changes  guessed, estimated

    guessed: some of these are uncertain, and a wrong guess can hide large changes
    estimated: a plan doesn't say how much of a shared subplan it ran
    """
  expect_report(before, after, report, "--min-change 4")
}

test "a sum is a guess if its only uncertain row is new or removed" {
  one = parse("Append loops=1 time=5\n  Scan loops=1 time=5")
  two = parse("Append loops=1 time=9\n  Scan loops=1 time=9\n  Scan loops=1 time=0")
  report = if each(true, false) { compare(one, two, 1) } else { compare(two, one, 1) }
  expect report.contains("  uncertain  2 small changes  guessed\n")
}

test "a count of small changes has commas" {
  plan = parse("Append loops=1 time=0\n" + "  Scan loops=1 time=0\n".repeat(1_199))
  expect compare(plan, plan, 1).contains("  1,200 small changes  guessed\n")
}

// A row as a person would read it off the screen. Each side has a line number and an own time.
// The row of small changes is given line 0.
type Printed {
  change: Int,
  before: (Int, Int)?,
  after: (Int, Int)?,
  verdict: Text,
  titles: List<Text>,
  notes: List<Text>,
}

fn read_time(cell: Str) -> Int? {
  (whole, some(fraction)) = cell.trim().replace(",", "").cut('.') else return none
  "{whole}{fraction.pad_end(6, '0')}".to_int()
}

fn read_side(line: Str, own: Str) -> (Int, Int)? { (try line.to_int(), try read_time(own)) }

// Cuts a row into cells at the columns' headings, so a cell that's out of line is misread.
fn read_row(heading_line: Str, line: Str) -> Printed {
  var edges: List<Int> = [0]
  for at, heading in ["change", "own before", "own after", "lines", "match", "operator", "notes"] {
    start = heading_line.find_bytes(heading) else panic("every heading is printed")
    edges.push(if at < 3 { start + heading.size } else { start })
  }

  padded = line.pad_end(heading_line.size)
  edges.push(padded.size)
  cells = List.filled_by(8, at => Text(padded[edges[at]..edges[at + 1]].trim()))
  is_sum = cells[6].ends_with(" small changes")
  lines = if is_sum { "0/0" } else { cells[4][..] }
  (earlier, some(later)) = lines.cut('/') else panic("a row has two lines")
  Printed {
    change: read_time(cells[0]) else panic("a row has a change"),
    before: read_side(earlier, cells[1]),
    after: read_side(later, cells[2]),
    verdict: cells[5],
    titles: cells[6].split_text(" -> ").map(title => "{title}"),
    notes: cells[7].split_text(", ").filter(note => not note.is_empty()).map(note => "{note}"),
  }
}

// Reads the report on two models, and checks that the notes that it uses are those it explains.
fn printed_rows(before: Model, after: Model, min_change: Elapsed = 0) -> List<Printed> {
  report = compare(parse(before.write().text()), parse(after.write().text()), min_change)
  parts = report.split_text("\n\n").list()
  lines = parts[1].lines()
  rows = lines[1..].map(line => read_row(lines[0], line))
  explained = (parts.get(2) else "").lines().map(line => "{line.cut(':').0}")
  expect Set.of(explained) == Set.of(rows.flat_map(row => row.notes))
  expect read_time(parts[0].cut('(').1?.cut(')').0 else "") == rows.sum(row => row.change)
  rows
}

// Checks that each of a model's operators is on one of these sides, with its own time or a mark.
fn expect_listed(model: Model, rows: [Printed], side: fn(Printed) -> (Int, Int)?) {
  ids = model.write().ids
  expect rows.filter_map(row => side(row)?.0).sorted() == ids.keys().sorted()
  for row in rows {
    (line, own) = side(row) else continue
    expect row.titles.has(model.operators[ids[line]].title)
    if model.has_open_share(ids[line]) {
      expect row.notes.has("estimated")
    } else {
      expect own == model.operators[ids[line]].own
    }
  }
}

// A later plan that's an edit of the first, or that has nothing to do with it.
fn two_plans(edit rng: Rng) -> (Model, Model) {
  var before = Model.random(edit rng)
  var after = if rng.below(2) == 0 { Model.random(edit rng) } else { copy before }
  for _ in 0..rng.below(3) { after.insert_step(edit rng) }
  after.swap_inputs(edit rng)
  after.change_times(edit rng)
  if rng.below(2) == 0 { before.leave_out_loops(edit rng) }
  if rng.below(2) == 0 { after.leave_out_loops(edit rng) }
  (before, after)
}

test "the printed rows have each operator once, with its own time, biggest change first" (
  seed: u64,
) {
  var rng = random.new(seed)
  (before, after) = two_plans(edit rng)
  rows = printed_rows(before, after)
  expect_listed(before, rows, row => row.before)
  expect_listed(after, rows, row => row.after)
  expect rows.all(row => row.change == (row.after?.1 else 0) - (row.before?.1 else 0))
  expect rows.map(row => -row.change.abs()).is_sorted()
}

test "between any two plans, the printed marks agree with the rest of their rows" (seed: u64) {
  var rng = random.new(seed)
  (before, after) = two_plans(edit rng)
  rows = printed_rows(before, after)
  for row in rows {
    gives_reason = row.notes.any(note => note is "alike" | "moved" | "replaced")
    expect row.verdict.contains("uncertain") == gives_reason
    expect row.notes.has("replaced") or row.titles.size == 1

    // No operator is called new while one with its name and table is called removed.
    if row.before is none {
      expect row.verdict.starts_with("new")
      expect not rows.any(other => other.after is none and other.titles == row.titles)
    }

    if row.after is none { expect row.verdict.starts_with("removed") }
  }
}

fn summed_side(rows: [Printed], side: fn(Printed) -> (Int, Int)?) -> (Int, Int)? {
  times = rows.filter_map(row => side(row)?.1)
  if times.is_empty() { none } else { (0, times.sum()) }
}

// What a person would make of the full report's rows, by hand.
fn gathered_by_hand(rows: [Printed], min_change: Int) -> List<Printed> {
  small = rows.filter(row => -min_change < row.change < min_change)
  if small.size <= 1 { return copy rows }

  is_guessed = small.any(row => row.verdict.contains("uncertain"))
  var notes = List<Text>()
  if is_guessed { notes.push("guessed") }
  if small.any(row => row.notes.has("estimated")) { notes.push("estimated") }
  sum = Printed {
    change: small.sum(row => row.change),
    before: summed_side(small, row => row.before),
    after: summed_side(small, row => row.after),
    verdict: if is_guessed { "uncertain" } else { "-" },
    titles: ["{small.size} small changes"],
    notes,
  }

  (rows.filter(row => not small.has(row)) + [sum]).sorted_by(
    row => (-row.change.abs(), -row.change)
  )
}

test "with a minimum at or just above any row's change, the report is the full one, gathered" (
  seed: u64,
) {
  var rng = random.new(seed)
  (before, after) = two_plans(edit rng)
  rows = printed_rows(before, after)
  min_change = rows[rng.below(rows.size)].change.abs() + rng.below(2)
  expect printed_rows(before, after, min_change) == gathered_by_hand(rows, min_change)
}
