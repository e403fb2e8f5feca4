import random
import server/scenarios { CommandResult }
import ./helpers { expect_report, expect_result }
import ./matching { match_plans }
import ./model { two_plans }
import ./parse { parse }
import ./printed { Printed, printed_rows }
import ./ranking { rank }
import ./report { compare }

fn shown_for(before: Str, after: Str, min_change: Elapsed) -> List<ShownRow> {
  (earlier, later) = (parse(before), parse(after))
  gather(rank(earlier, later, match_plans(earlier, later)), earlier, later, min_change)
}

// A plan whose top takes no time of its own, with a scan for each of these nanoseconds.
fn plan_of(times: [Int]) -> Text {
  var plan = "Append loops=1 time={times.sum()}e-6\n"
  for at, time in times { plan.add("  Scan on t{at} loops=1 time={time}e-6\n") }
  plan
}

// Each row's change and how many it stands for, if the scans change by these and the top by 0.
fn outline(changes: [Int], min_change: Elapsed) -> List<(Nanos, Int)> {
  (before, after) = (plan_of(changes.map(_ => 100)), plan_of(changes.map(change => 100 + change)))
  shown_for(before, after, min_change).map(shown => match shown {
    :single(row) => (row.change, 1)
    :gathered(sum) => (sum.change, sum.count)
  })
}

test "a change is small if it's less than the minimum, whatever its sign" {
  expect outline([4, -5, 5, -3], 5) == [(5, 1), (-5, 1), (1, 3)]
  expect outline([4, -5, 5, -3], 6) == [(1, 5)]
  expect outline([0, 0], 0) == [(0, 1), (0, 1), (0, 1)]
}

test "it takes two small rows to gather them" {
  expect outline([9], 5) == [(9, 1), (0, 1)]
  expect outline([9, 1], 5) == [(9, 1), (1, 2)]
}

test "the sum is ranked by its size" {
  expect outline([20, 6, 4, 4], 5) == [(20, 1), (8, 3), (6, 1)]
  expect outline([7, 6, -4, -4], 5) == [(-8, 3), (7, 1), (6, 1)]
}

test "in a tie, a slowdown comes before a speedup, and otherwise the sum comes last" {
  expect outline([8, -8, 4, 4], 5) == [(8, 1), (8, 3), (-8, 1)]
  expect outline([8, -8, -4, -4], 5) == [(8, 1), (-8, 1), (-8, 3)]
}

test "an own time is left out just if none of the rows is in that plan" {
  short = "Scan on a loops=1 time=5"
  long = "Limit loops=1 time=5\n  Sort loops=1 time=5\n    Scan on a loops=1 time=5"
  slow = short.replace("5", "9")
  expect shown_for(slow, long, 1)[1]
    == :gathered(Sum { count: 2, change: 0, before: none, after: 0, is_estimated: false })
  expect shown_for(long, slow, 1)[1]
    == :gathered(Sum { count: 2, change: 0, before: 0, after: none, is_estimated: false })
}

test "a sum may be more than any one time can be" {
  plan = "A loops=1 time=0\n  B loops=1 time=9e12\n  C loops=1 time=9e12"
  expect shown_for(plan, plan.replace("time=0", "time=9e12"), 1)[1] is :gathered(sum)
    and sum.before == i128(9_000_000_000_000_000_000) * 2
}

test "small changes are gathered into one row" with scenarios {
  before = """
    Append loops=1 time=21
      Seq Scan on sales_1 loops=1 time=5
      Seq Scan on sales_2 loops=1 time=5
      Seq Scan on sales_3 loops=1 time=5
      Seq Scan on sales_4 loops=1 time=5
    """
  after = """
    Append loops=1 time=61.3
      Seq Scan on sales_1 loops=1 time=5.2
      Seq Scan on sales_2 loops=1 time=45
      Seq Scan on sales_3 loops=1 time=4.9
      Seq Scan on sales_4 loops=1 time=5.2
    """
  report = """
    Total: 21.000 -> 61.300 (+40.300). All times are in milliseconds.

     change  own before  own after  loops  lines  match    operator             notes
    +40.000       5.000     45.000  1      3/3    matched  Seq Scan on sales_2
     +0.300      16.000     16.300  -      -      -        4 small changes
    """
  expect_report(before, after, report, "--min-change 1")
}

test "a change of exactly the minimum isn't small, and the option may come last" with scenarios {
  before = """
    Append loops=1 time=41
      Seq Scan on sales_1 loops=1 time=10
      Seq Scan on sales_2 loops=1 time=10
      Seq Scan on sales_3 loops=1 time=10
      Seq Scan on sales_4 loops=1 time=10
    """
  after = """
    Append loops=1 time=41.001
      Seq Scan on sales_1 loops=1 time=9.5
      Seq Scan on sales_2 loops=1 time=10.499
      Seq Scan on sales_3 loops=1 time=10.5
      Seq Scan on sales_4 loops=1 time=9.502
    """
  report = """
    Total: 41.000 -> 41.001 (+0.001). All times are in milliseconds.

    change  own before  own after  loops  lines  match    operator             notes
    +0.500      10.000     10.500  1      4/4    matched  Seq Scan on sales_3
    -0.500      10.000      9.500  1      2/2    matched  Seq Scan on sales_1
    +0.001      21.000     21.001  -      -      -        3 small changes
    """
  arguments = "before.plan after.plan --min-change 0.5"
  expect_result(before, after, arguments, CommandResult { stdout: "{report}\n" })
}

test "a single small row is shown as it is" with scenarios {
  before = """
    Append loops=1 time=11
      Seq Scan on sales_1 loops=1 time=5
      Seq Scan on sales_2 loops=1 time=5
    """
  after = """
    Append loops=1 time=18.25
      Seq Scan on sales_1 loops=1 time=9
      Seq Scan on sales_2 loops=1 time=5.25
    """
  report = """
    Total: 11.000 -> 18.250 (+7.250). All times are in milliseconds.

    change  own before  own after  loops  lines  match    operator             notes
    +4.000       5.000      9.000  1      2/2    matched  Seq Scan on sales_1
    +3.000       1.000      4.000  1      1/1    matched  Append
    +0.250       5.000      5.250  1      3/3    matched  Seq Scan on sales_2
    """
  expect_report(before, after, report, "--min-change 1")
}

test "a sum of new rows has no own time before" with scenarios {
  before = """
    Aggregate loops=1 time=12
      Seq Scan on orders loops=1 time=10
    """
  after = """
    Limit loops=1 time=1225.5
      Sort loops=1 time=1225.25
        Aggregate loops=1 time=1225
          Seq Scan on orders loops=1 time=1220
    """
  report = """
    Total: 12.000 -> 1,225.500 (+1,213.500). All times are in milliseconds.

        change  own before  own after  loops  lines  match    operator            notes
    +1,210.000      10.000  1,220.000  1      2/4    matched  Seq Scan on orders
        +3.000       2.000      5.000  1      1/3    matched  Aggregate
        +0.500           -      0.500  -      -      -        2 small changes
    """
  expect_report(before, after, report, "--min-change 2")
}

test "times keep the decimal places that the gathered rows needed" with scenarios {
  before = """
    Append loops=1 time=3
      Seq Scan on sales_1 loops=1 time=1.000001
      Seq Scan on sales_2 loops=1 time=0.999999
    """
  after = """
    Append loops=1 time=2.9
      Seq Scan on sales_1 loops=1 time=0.950001
      Seq Scan on sales_2 loops=1 time=0.949999
    """
  report = """
    Total: 3.000000 -> 2.900000 (-0.100000). All times are in milliseconds.

       change  own before  own after  loops  lines  match  operator         notes
    -0.100000    3.000000   2.900000  -      -      -      3 small changes
    """
  expect_report(before, after, report, "--min-change 100")
}

test "a minimum of 0 changes nothing" with scenarios {
  before = """
    Append loops=1 time=11
      Seq Scan on sales_1 loops=1 time=5
      Seq Scan on sales_2 loops=1 time=5
    """
  after = """
    Append loops=1 time=11
      Seq Scan on sales_1 loops=1 time=5
      Seq Scan on sales_2 loops=1 time=5
    """
  report = """
    Total: 11.000 -> 11.000 (0.000). All times are in milliseconds.

    change  own before  own after  loops  lines  match    operator             notes
     0.000       1.000      1.000  1      1/1    matched  Append
     0.000       5.000      5.000  1      2/2    matched  Seq Scan on sales_1
     0.000       5.000      5.000  1      3/3    matched  Seq Scan on sales_2
    """
  expect_report(before, after, report, "--min-change 0")
}

test "small changes that add up to more than a large one come before it" with scenarios {
  before = """
    Append loops=1 time=16
      Scan on a loops=1 time=5
      Scan on b loops=1 time=5
      Scan on c loops=1 time=5
    """
  after = """
    Append loops=1 time=15.2
      Scan on a loops=1 time=4.1
      Scan on b loops=1 time=6
      Scan on c loops=1 time=4.1
    """
  report = """
    Total: 16.000 -> 15.200 (-0.800). All times are in milliseconds.

    change  own before  own after  loops  lines  match    operator         notes
    -1.800      11.000      9.200  -      -      -        3 small changes
    +1.000       5.000      6.000  1      3/3    matched  Scan on b
    """
  expect_report(before, after, report, "--min-change 1")
}

test "a sum says that it holds a guess and an estimate, and its rows' other notes aren't explained"
    with scenarios {
  before = """
    Append loops=1 time=19
      Read loops=1 time=15
        @s
      Read loops=1 time=5
        @s
    @s:
      Scan on a loops=1 time=8
    """
  after = """
    Append loops=1 time=38
      Read loops=1 time=38
        Scan on a loops=1 time=28
    """
  report = """
    Total: 19.000 -> 38.000 (+19.000). All times are in milliseconds.

     change  own before  own after  loops  lines  match      operator         notes
    +20.000       8.000     28.000  1      7/3    matched    Scan on a
     -1.000      11.000     10.000  -      -      uncertain  3 small changes  guessed, estimated

    guessed: some of these are uncertain, and a wrong guess can hide large changes
    estimated: a plan doesn't say how much of a shared subplan it ran
    """
  expect_report(before, after, report, "--min-change 4")
}

test "a sum is a guess if its only uncertain row is new or removed" {
  one = parse("Append loops=1 time=5\n  Scan loops=1 time=5")
  two = parse("Append loops=1 time=9\n  Scan loops=1 time=9\n  Scan loops=1 time=0")
  report = if each(true, false) { compare(one, two, 1) } else { compare(two, one, 1) }
  expect report.contains("  uncertain  2 small changes  guessed\n")
}

test "a count of small changes has commas" {
  plan = parse("Append loops=1 time=0\n" + "  Scan loops=1 time=0\n".repeat(1_199))
  expect compare(plan, plan, 1).contains("  1,200 small changes  guessed\n")
}

test "the row of small changes says that twins in it were guessed at" with scenarios {
  before = """
    Append  (cost=0.00..10.00 rows=2 width=4) (actual time=0.010..902.000 rows=2 loops=1)
      ->  Seq Scan on orders  (cost=0.00..5.00 rows=1 width=4) (actual time=0.010..1.000 rows=1 loops=1)
            Filter: (status = 'open')
      ->  Seq Scan on orders orders_1  (cost=0.00..5.00 rows=1 width=4) (actual time=0.010..900.000 rows=1 loops=1)
            Filter: (status = 'paid')
    """
  after = """
    Append  (cost=0.00..10.00 rows=2 width=4) (actual time=0.010..902.400 rows=2 loops=1)
      ->  Seq Scan on orders  (cost=0.00..5.00 rows=1 width=4) (actual time=0.010..900.300 rows=1 loops=1)
            Filter: (status = 'open')
      ->  Seq Scan on orders orders_1  (cost=0.00..5.00 rows=1 width=4) (actual time=0.010..1.100 rows=1 loops=1)
            Filter: (status = 'paid')
    """
  report = """
    Total: 902.000 -> 902.400 (+0.400). All times are in milliseconds.

    change  own before  own after  loops  lines  match      operator         notes
    +0.400     902.000    902.400  -      -      uncertain  3 small changes  guessed

    guessed: some of these are uncertain, and a wrong guess can hide large changes
    """
  expect_report(before, after, report, "--min-change 1")
}

fn summed_side(rows: [Printed], side: fn(Printed) -> (Int, Int)?) -> (Int, Int)? {
  times = rows.filter_map(row => side(row)?.1)
  if times.is_empty() { none } else { (0, times.sum()) }
}

// What a person would make of the full report's rows, by hand.
fn gathered_by_hand(rows: [Printed], min_change: Int) -> List<Printed> {
  small = rows.filter(row => -min_change < row.change < min_change)
  if small.size <= 1 { return copy rows }

  is_guessed = small.any(row => row.verdict.contains("uncertain"))
  var notes = List<Text>()
  if is_guessed { notes.push("guessed") }
  if small.any(row => row.notes.has("estimated")) { notes.push("estimated") }
  sum = Printed {
    change: small.sum(row => row.change),
    before: summed_side(small, row => row.before),
    after: summed_side(small, row => row.after),
    verdict: if is_guessed { "uncertain" } else { "-" },
    titles: ["{small.size} small changes"],
    notes,
  }

  (rows.filter(row => not small.has(row)) + [sum]).sorted_by(
    row => (-row.change.abs(), -row.change)
  )
}

test "with a minimum at or just above any row's change, the report is the full one, gathered" (
  seed: u64,
) {
  var rng = random.new(seed)
  (before, after) = two_plans(edit rng)
  rows = printed_rows(before, after)
  min_change = rows[rng.below(rows.size)].change.abs() + rng.below(2)
  expect printed_rows(before, after, min_change) == gathered_by_hand(rows, min_change)
}
