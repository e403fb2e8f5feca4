test "what went to one place is sent back if another needs it" {
  expect transport([5, 5, -5, -5], [(0, 2), (0, 3), (1, 2)]).carried == [0, 5, 5]
  expect transport([5, 5, -5, -5], [(0, 2), (0, 3), (1, 3)]).carried == [5, 0, 5]
}

test "a surplus that can't reach a shortage is left" {
  expect transport([7, 1, -5, -3], [(0, 2), (1, 2), (1, 3)])
    == Transport { carried: [7, 0, 1], can_unload: [false, true, false, true] }
}

type Place = Size where it < 8

test "it stops only where the rest of the surplus is cut off from the shortages" (
  amounts: [i8; 8],
  ends: List<(Place, Place)>,
) {
  links = ends.map(((from, to)) => (Size(from), Size(to)))
  var left = amounts.map(amount => i128(amount))
  moved = transport(left, links)
  for link, (from, to) in links {
    carried = moved.carried[link]
    expect carried >= 0
    left[from] -= carried
    left[to] += carried

    // No link leads out of the part that's cut off, and none has carried anything into it.
    if moved.can_unload[to] { expect moved.can_unload[from] }
    if moved.can_unload[from] and carried > 0 { expect moved.can_unload[to] }
  }

  for place, amount in left {
    expect if moved.can_unload[place] { amount <= 0 } else { amount >= 0 }
    expect amount >= min(amounts[place], 0)
  }
}
