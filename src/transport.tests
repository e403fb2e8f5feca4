fn wide(ends: List<(Size, Size)>) -> List<Link> {
  ends.map(((from, to)) => Link { from, to, capacity: 100 })
}

test "what went to one place is sent back if another needs it" {
  expect transport([5, 5, -5, -5], wide([(0, 2), (0, 3), (1, 2)])).carried == [0, 5, 5]
  expect transport([5, 5, -5, -5], wide([(0, 2), (0, 3), (1, 3)])).carried == [5, 0, 5]
}

test "a surplus that can't reach a shortage is left" {
  expect transport([7, 1, -5, -3], wide([(0, 2), (1, 2), (1, 3)]))
    == Transport { carried: [7, 0, 1], can_unload: [false, true, false, true] }
  expect transport([7, -7], [Link { from: 0, to: 1, capacity: 4 }])
    == Transport { carried: [4], can_unload: [false, true] }
}

type Place = Size where it < 8

test "it stops only where the rest of the surplus is cut off from the shortages" (
  amounts: [i8; 8],
  ends: List<(Place, Place, u8)>,
) {
  links = ends.map(((from, to, capacity)) => Link { from, to, capacity })
  var left = amounts.map(amount => i128(amount))
  moved = transport(left, links)
  for link, (from, to, capacity) in ends {
    carried = moved.carried[link]
    expect 0 <= carried <= capacity
    left[from] -= carried
    left[to] += carried

    // The links out of the part that's cut off are full, and none has carried anything into it.
    if moved.can_unload[to] and carried < capacity { expect moved.can_unload[from] }
    if moved.can_unload[from] and carried > 0 { expect moved.can_unload[to] }
  }

  for place, amount in left {
    expect if moved.can_unload[place] { amount <= 0 } else { amount >= 0 }
    expect amount >= min(amounts[place], 0)
  }
}
