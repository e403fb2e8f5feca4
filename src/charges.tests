import ./estimates { estimate }
import ./nanos { Nanos }
import ./operator { Loops, Operator }

// Ten loops of a microsecond each, with a call from each of the positions 0, 1, 2 and so on.
fn called(loops: List<Loops?>) -> Node {
  operator = Operator { line: 1, name: "Scan", table: none, loops: 10, per_loop: 1_000 }
  Node { operator, calls: List.filled_by(loops.size, at => Call { caller: at, loops: loops[at] }) }
}

fn paid(node: Node, room: List<Nanos>) -> List<Nanos> {
  var times = List.filled(room.size, i128(0))
  for charge in node.known_charges() + node.estimated_charges(estimate([node.debt()], room)[0]) {
    times[charge.caller] += charge.time
  }

  times
}

test "a caller pays for the loops that it ran, and one that doesn't say pays for the rest" {
  expect paid(called([none]), [0]) == [10_000]
  expect paid(called([3, 7]), [0, 0]) == [3_000, 7_000]
  expect paid(called([0, none, 4]), [0, 0, 0]) == [0, 6_000, 4_000]
  expect called([0, none, 4]).estimated_callers().is_empty()
}

test "several callers that don't say pay in proportion to their room" {
  expect paid(called([none, none]), [90_000, 10_000]) == [9_000, 1_000]
  expect paid(called([none, 4, none]), [20_000, 0, 10_000]) == [4_000, 4_000, 2_000]
  expect paid(called([none, none]), [0, -5]) == [5_000, 5_000]
  expect called([none, 4, none]).estimated_callers() == [0, 2]
}

test "there's no estimate if no time is left, or if one operator makes all of the calls" {
  expect called([none, 10, none]).estimated_callers().is_empty()
  twice = Node { ..called([]), calls: [Call { caller: 0 }, Call { caller: 0 }] }
  expect twice.estimated_callers().is_empty() and paid(twice, [0]) == [10_000]
}

test "the calls can't run more loops than there were, or leave some to nobody" {
  expect called([10, none]).loops_add_up() and called([4, 6]).loops_add_up()
  expect not called([11, none]).loops_add_up() and not called([4, 5]).loops_add_up()
}

test "an estimate gives nobody more than their room, if there's enough" (microseconds: List<u8>) {
  room = microseconds.map(count => i128(count) * 1_000)
  if room.sum() < 10_000 { return }
  times = paid(called(List.filled(room.size, none)), room)
  expect times.sum() == 10_000
  for at, time in times { expect 0 <= time <= room[at] }
}
