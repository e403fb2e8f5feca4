import ./pairing { Pairing }
import ./parse { parse }

// A plan whose top takes no time of its own, with a child for each of these times.
fn plan_of(milliseconds: [Int]) -> Text {
  children = milliseconds.map(time => "  Scan loops=1 time={time}\n").join("")
  "Append loops=1 time={milliseconds.sum()}\n{children}"
}

test "rows go by the size of their change, and a slowdown comes before an equal speedup" {
  var pairing = Pairing(4, 4)
  pairing.pair(0, 0)
  pairing.pair(1, 2)
  pairing.pair(2, 1)
  pairing.set_doubt(:after, 1, :alike)
  pairing.set_doubt(:before, 3, :moved)
  expect rank(parse(plan_of([10, 50, 7])), parse(plan_of([20, 40, 2])), pairing) == [
    Row { before: 1, after: 2, change: 30_000_000, doubt: none },
    Row { before: 2, after: 1, change: -30_000_000, doubt: :alike },
    Row { before: 3, after: none, change: -7_000_000, doubt: :moved },
    Row { before: none, after: 3, change: 2_000_000, doubt: none },
    Row { before: 0, after: 0, change: 0, doubt: none },
  ]
}
