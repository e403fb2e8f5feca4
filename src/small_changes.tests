import ./matching { match_plans }
import ./parse { parse }
import ./ranking { rank }

fn shown_for(before: Str, after: Str, min_change: Elapsed) -> List<ShownRow> {
  (earlier, later) = (parse(before), parse(after))
  gather(rank(earlier, later, match_plans(earlier, later)), earlier, later, min_change)
}

// A plan whose top takes no time of its own, with a scan for each of these nanoseconds.
fn plan_of(times: [Int]) -> Text {
  var plan = "Append loops=1 time={times.sum()}e-6\n"
  for at, time in times { plan.add("  Scan on t{at} loops=1 time={time}e-6\n") }
  plan
}

// Each row's change and how many it stands for, if the scans change by these and the top by 0.
fn outline(changes: [Int], min_change: Elapsed) -> List<(Nanos, Int)> {
  (before, after) = (plan_of(changes.map(_ => 100)), plan_of(changes.map(change => 100 + change)))
  shown_for(before, after, min_change).map(shown => match shown {
    :single(row) => (row.change, 1)
    :gathered(sum) => (sum.change, sum.count)
  })
}

test "a change is small if it's less than the minimum, whatever its sign" {
  expect outline([4, -5, 5, -3], 5) == [(5, 1), (-5, 1), (1, 3)]
  expect outline([4, -5, 5, -3], 6) == [(1, 5)]
  expect outline([0, 0], 0) == [(0, 1), (0, 1), (0, 1)]
}

test "it takes two small rows to gather them" {
  expect outline([9], 5) == [(9, 1), (0, 1)]
  expect outline([9, 1], 5) == [(9, 1), (1, 2)]
}

test "the sum is ranked by its size" {
  expect outline([20, 6, 4, 4], 5) == [(20, 1), (8, 3), (6, 1)]
  expect outline([7, 6, -4, -4], 5) == [(-8, 3), (7, 1), (6, 1)]
}

test "in a tie, a slowdown comes before a speedup, and otherwise the sum comes last" {
  expect outline([8, -8, 4, 4], 5) == [(8, 1), (8, 3), (-8, 1)]
  expect outline([8, -8, -4, -4], 5) == [(8, 1), (-8, 1), (-8, 3)]
}

test "an own time is left out just if none of the rows is in that plan" {
  short = "Scan on a loops=1 time=5"
  long = "Limit loops=1 time=5\n  Sort loops=1 time=5\n    Scan on a loops=1 time=5"
  slow = short.replace("5", "9")
  expect shown_for(slow, long, 1)[1]
    == :gathered(Sum { count: 2, change: 0, before: none, after: 0, is_estimated: false })
  expect shown_for(long, slow, 1)[1]
    == :gathered(Sum { count: 2, change: 0, before: 0, after: none, is_estimated: false })
}

test "a sum may be more than any one time can be" {
  plan = "A loops=1 time=0\n  B loops=1 time=9e12\n  C loops=1 time=9e12"
  expect shown_for(plan, plan.replace("time=0", "time=9e12"), 1)[1] is :gathered(sum)
    and sum.before == i128(9_000_000_000_000_000_000) * 2
}
