// Gathers the rows that changed little into one, which takes its place in the ranking.
import ./nanos { Elapsed, Nanos }
import ./plan { Plan }
import ./ranking { Row }

// What several rows come to. An own time is none if none of them is in that plan.
pub data Sum { count: Size, change: Nanos, before: Nanos?, after: Nanos?, is_estimated: Bool }

// A row of the report.
pub type Shown = single(Row) | gathered(Sum)

// Takes the rows in their ranked order.
pub fn gather(rows: [Row], before: Plan, after: Plan, min_change: Elapsed) -> List<Shown> {
  small = rows.filter(row => row.change.abs() < min_change)
  if small.size < 2 { return rows.map(row => Shown.single(row)) }

  large = rows.filter(row => row.change.abs() >= min_change)
  sum = sum_of(small, before, after)

  // Many small changes can add up to more than a large one.
  place = large.find_where(row => outranks(sum.change, row.change)) else large.size
  var shown = large.map(row => Shown.single(row))
  shown.insert(place, :gathered(sum))
  shown
}

fn outranks(change: Nanos, other: Nanos) -> Bool { (change.abs(), change) > (other.abs(), other) }

fn sum_of(rows: [Row], before: Plan, after: Plan) -> Sum {
  var sum = Sum { count: rows.size, change: 0, before: none, after: none, is_estimated: false }
  for row in rows {
    sum.change += row.change
    if row.before is some(at) {
      sum.before = (sum.before else 0) + before.own[at]
      if before.estimated.has(at) { sum.is_estimated = true }
    }

    if row.after is some(at) {
      sum.after = (sum.after else 0) + after.own[at]
      if after.estimated.has(at) { sum.is_estimated = true }
    }
  }

  sum
}
