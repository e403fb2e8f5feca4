import random { Rng }

fn owed(time: Nanos, callers: List<Size>) -> Debt { Debt { time, callers } }

// Returns what's left of each room.
fn own_times(debts: [Debt], room: [Nanos]) -> List<Nanos> {
  var own = copy room
  for debt, shares in estimate(debts, room) {
    expect shares.sum() == debts[debt].time and shares.all(share => share >= 0)
    for at, share in shares { own[debts[debt].callers[at]] -= share }
  }

  own
}

test "callers pay in proportion to their room, over all of their subplans" {
  expect estimate([owed(10, [0, 1])], [90, 10]) == [[9, 1]]
  expect estimate([owed(50, [0, 1]), owed(55, [0, 2])], [100, 100, 10]) == [[0, 50], [50, 5]]
}

test "callers that have too much to pay already are spared another subplan" {
  expect estimate([owed(90, [0, 1]), owed(10, [1, 2, 3])], [50, 50, 80, 20])
    == [[45, 45], [0, 8, 2]]
}

test "a caller with no room pays only if the others have none either" {
  expect estimate([owed(30, [0, 1, 2])], [0, 10, -5]) == [[0, 30, 0]]
  expect estimate([owed(30, [0, 1]), owed(5, [1, 2])], [0, -5, 10]) == [[15, 15], [0, 5]]
}

test "shares are whole microseconds, unless the times are finer" {
  expect estimate([owed(10_000, [0, 1])], [20_000, 10_000]) == [[7_000, 3_000]]
  expect estimate([owed(2_000, [0, 1])], [1_500, 500]) == [[1_500, 500]]
}

test "the longest times are shared exactly" {
  longest = i128(Int.max_value())
  debts = List.filled_by(5, at => owed(longest, [at, at + 1]))
  expect own_times(debts, List.filled(6, longest)).all(own => (6 * own - longest).abs() < 6)
}

const caller_count = 6

fn random_debts(edit rng: Rng, unit: Int) -> List<Debt> {
  List.filled_by(1 + rng.below(6), _ => {
    var callers = List.filled_by(caller_count, caller => Size(caller))
    rng.shuffle(edit callers)
    callers.truncate(2 + rng.below(2))
    owed((1 + rng.below(20)) * unit, callers)
  })
}

// The most that any set of callers is short by, counting the debts that nobody else could pay. By
// Hall's theorem, that's the least that the own times have to go below zero in all.
fn unavoidable_shortfall(debts: [Debt], room: [Nanos]) -> Nanos {
  var most = i128(0)
  for set in 0..1 << room.size {
    members = List.filled_by(room.size, at => Size(at)).filter(at => ((set >> at) & 1) == 1)
    theirs = debts.filter(debt => debt.callers.all(caller => members.has(caller)))
    most = max(most, theirs.sum(debt => debt.time) - members.sum(at => max(room[at], 0)))
  }

  most
}

test "own times go no further below zero than every split would take them" (seed: u64) {
  var rng = random.new(seed)
  for unit in [1, 500, 1_000] {
    debts = random_debts(edit rng, unit)
    room = List.filled_by(caller_count, _ => i128(rng.below(30) - 4) * unit)
    expect own_times(debts, room).sum(own => max(-own, 0))
      == room.sum(left => max(-left, 0)) + unavoidable_shortfall(debts, room)
  }
}

// The rooms all differ, since a rounding between equal ones has only their order to go by.
test "the order of the subplans and of their references changes no own time" (seed: u64) {
  var rng = random.new(seed)
  room = List.filled_by(caller_count, at => i128(1 + at + caller_count * rng.below(5)))
  debts = random_debts(edit rng, 1)
  var shuffled = copy debts
  rng.shuffle(edit shuffled)
  for edit debt in shuffled { rng.shuffle(edit debt.callers) }
  expect own_times(shuffled, room) == own_times(debts, room)
}
