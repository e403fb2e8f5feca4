// What the rows have to be, in the terms of the claims. None of this shares code with `rank`.
part of ranking

pub spec fn own_time(plan: Plan, position: Size?) -> Int {
  if position is some(at) and at < plan.own.size { plan.own[at] } else { 0 }
}

spec fn follows(row: Row, pairing: Pairing) -> Bool {
  match (row.before, row.after) {
    (_, some(at)) => {
      at < pairing.backward.size
        and row.before == pairing.backward[at]
        and row.doubt == pairing.doubt(:after, at)
    }
    (some(at), none) => {
      at < pairing.forward.size
        and pairing.forward[at] is none
        and row.doubt == pairing.doubt(:before, at)
    }
    (none, none) => false
  }
}

// The bigger change comes first, and a slowdown before a speedup of the same size.
pub spec fn may_precede(first: Int, second: Int) -> Bool {
  (first_size, second_size) = (max(first, -first), max(second, -second))
  first_size > second_size or (first_size == second_size and first >= second)
}

pub spec fn is_ranked(rows: [Row]) -> Bool {
  every at in 1..rows.size { may_precede(rows[at - 1].change, rows[at].change) }
}
