// Turns a pairing into the report's rows, in order of their change in own time.
part ranking_rules

import ./nanos { Nanos }
import ./pairing { Doubt, Pairing }
import ./plan { Plan }

// `before` and `after` are positions in the plans. A new operator has no `before`, and one that was
// removed has no `after`.
pub data Row { before: Size?, after: Size?, change: Nanos, doubt: Doubt? }

// Rows are shown in rising order of this.
pub fn sort_key(change: Nanos) -> (Nanos, Nanos) { (-change.abs(), -change) }

pub fn rank(before: Plan, after: Plan, pairing: Pairing) -> List<Row> {
  require pairing.forward.size == before.size() and pairing.backward.size == after.size()

  // Every operator is in exactly one row.
  claim every at in 0..before.size() { result.count(row => row.before == at) == 1 }
  claim every at in 0..after.size() { result.count(row => row.after == at) == 1 }

  // The rows keep the matcher's pairs and doubts, and no row is empty.
  claim every row in result { follows(row, pairing) }

  // A row's change is in own time, and the rows account for the whole query's change.
  claim every row in result {
    row.change == own_time(after, row.after) - own_time(before, row.before)
  }

  claim result.sum(row => row.change) == after.total() - before.total()

  // The biggest change comes first, and a slowdown before a speedup of the same size.
  claim is_ranked(result)

  var rows = List<Row>()

  // The earlier plan's own times, with a zero for each that's in a row already.
  spec var unlisted = before.own
  for at, partner in pairing.backward {
    invariant every later in 0..after.size() {
      rows.count(row => row.after == later) == Int(later < at)
    }

    invariant unlisted.size == before.size()
    invariant every earlier in 0..before.size() {
      is_listed = pairing.forward[earlier] is some(later) and later < at
      rows.count(row => row.before == earlier) == Int(is_listed)
        and unlisted[earlier] == if is_listed { 0 } else { before.own[earlier] }
    }

    invariant rows.sum(row => row.change) - unlisted.sum() == after.own[..at].sum() - before.total()

    was = if partner is some(earlier) { before.own[earlier] } else { 0 }
    doubt = pairing.doubt(:after, at)
    rows.push(Row { before: partner, after: at, change: after.own[at] - was, doubt })
    spec unlisted = if partner is some(earlier) {
      unlisted.with_item_at(earlier, 0)
    } else {
      unlisted
    }
  }

  for at, partner in pairing.forward {
    invariant every earlier in 0..before.size() {
      rows.count(row => row.before == earlier)
        == Int(earlier < at or pairing.forward[earlier] is not none)
    }

    invariant rows.sum(row => row.change) - unlisted[at..].sum() == after.total() - before.total()

    if partner is not none { continue }
    doubt = pairing.doubt(:before, at)
    rows.push(Row { before: at, after: none, change: -before.own[at], doubt })
  }

  rows.sort_by(row => sort_key(row.change))
  rows
}
