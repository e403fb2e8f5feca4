// Gathers the rows that changed little into one, which takes its place in the ranking.
import ./nanos { Elapsed, Nanos }
import ./plan { Plan }
import ./ranking { Row, is_ranked, may_precede, own_time, sort_key }

// What several rows come to. An own time is none if none of them is in that plan.
pub data Sum {
  count: Size,
  change: Nanos,
  before: Nanos?,
  after: Nanos?,
  is_guessed: Bool = false,
  is_estimated: Bool,
}

// A row of the report.
pub type ShownRow = single(Row) | gathered(Sum)

pub spec fn change_of(shown: ShownRow) -> Int {
  match shown {
    :single(row) => row.change
    :gathered(sum) => sum.change
  }
}

spec fn is_small(row: Row, min_change: Int) -> Bool { -min_change < row.change < min_change }

spec fn is_sum_of(sum: Sum, rows: [Row], before: Plan, after: Plan) -> Bool {
  sum.count == rows.size
    and sum.change == rows.sum(row => row.change)
    and (sum.before else 0) == rows.sum(row => own_time(before, row.before))
    and (sum.after else 0) == rows.sum(row => own_time(after, row.after))
    and (sum.before is none) == rows.all(row => row.before is none)
    and (sum.after is none) == rows.all(row => row.after is none)
    and sum.is_guessed == rows.any(row => row.doubt is not none)
    and sum.is_estimated == rows.any(row => has_estimate(row, before, after))
}

spec fn has_estimate(row: Row, before: Plan, after: Plan) -> Bool {
  (row.before is some(was) and before.estimated.has(was))
    or (row.after is some(now) and after.estimated.has(now))
}

pub fn gather(rows: [Row], before: Plan, after: Plan, min_change: Elapsed) -> List<ShownRow> {
  proved require is_ranked(rows)

  // No change is lost or counted twice, and the biggest still comes first.
  claim result.sum(shown => change_of(shown)) == rows.sum(row => row.change)
  claim every at in 1..result.size {
    may_precede(change_of(result[at - 1]), change_of(result[at]))
  }

  // With no minimum, or fewer than two small rows, every row is shown as it is.
  claim if min_change == 0 or rows.count(row => is_small(row, min_change)) < 2 {
    result == rows.map(row => ShownRow.single(row))
  }

  // Otherwise one row stands for just the small ones, and the rest are as they were, in order.
  claim if rows.count(row => is_small(row, min_change)) >= 2 {
    any at, shown in result {
      shown is :gathered(sum)
        and is_sum_of(sum, rows.filter(row => is_small(row, min_change)), before, after)
        and result[..at] + result[at + 1..]
          == rows.filter(row => not is_small(row, min_change)).map(row => ShownRow.single(row))
    }
  }

  (small, large) = split(rows, min_change)
  if small.size < 2 { return rows.map(row => ShownRow.single(row)) }
  ranked_with(large, sum_of(small, before, after))
}

// Returns the small rows, and then the others.
fn split(rows: [Row], min_change: Elapsed) -> (List<Row>, List<Row>) {
  claim identical(result.0, rows.filter(row => is_small(row, min_change)))
  claim identical(result.1, rows.filter(row => not is_small(row, min_change)))
  claim result.0.sum(row => row.change) + result.1.sum(row => row.change)
    == rows.sum(row => row.change)
  claim if is_ranked(rows) { is_ranked(result.1) }

  var small = List<Row>(), large = List<Row>()
  for at, row in rows {
    invariant small.sum(done => done.change) + large.sum(done => done.change)
      == rows[..at].sum(done => done.change)

    if row.change.abs() < min_change { small.push(row) } else { large.push(row) }
  }

  (small, large)
}

// Many small changes can add up to more than a large one, so the sum isn't always last.
fn ranked_with(rows: [Row], sum: Sum) -> List<ShownRow> {
  proved require is_ranked(rows)
  claim result.sum(shown => change_of(shown)) == rows.sum(row => row.change) + sum.change
  claim every at in 1..result.size {
    may_precede(change_of(result[at - 1]), change_of(result[at]))
  }

  claim any at, shown in result {
    shown == :gathered(sum)
      and result[..at] + result[at + 1..] == rows.map(row => ShownRow.single(row))
  }

  place = rows.find_where(row => sort_key(sum.change) < sort_key(row.change)) else rows.size
  var shown = rows.map(row => ShownRow.single(row))
  shown.insert(place, :gathered(sum))
  shown
}

fn sum_of(rows: [Row], before: Plan, after: Plan) -> Sum {
  claim is_sum_of(result, rows, before, after)

  var sum = Sum { count: rows.size, change: 0, before: none, after: none, is_estimated: false }
  for row in rows {
    sum.change += row.change
    if row.doubt is not none { sum.is_guessed = true }
    if row.before is some(at) {
      sum.before = (sum.before else 0) + before.own[at]
      if before.estimated.has(at) { sum.is_estimated = true }
    }

    if row.after is some(at) {
      sum.after = (sum.after else 0) + after.own[at]
      if after.estimated.has(at) { sum.is_estimated = true }
    }
  }

  sum
}
