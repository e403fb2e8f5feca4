// Returns the times that were paired.
fn paired(before: [Int], after: [Int]) -> List<(Int, Int)> {
  var candidates = List<Candidate>()
  for at, own in before {
    candidates.push(Candidate { side: :before, id: StepId(at), own })
  }

  for at, own in after {
    candidates.push(Candidate { side: :after, id: StepId(at), own })
  }

  closest_pairs(candidates).map(((was, now)) => (before[Int(was)], after[Int(now)])).sorted()
}

expect paired([100, 110], [94, 5_000, 104]) == [(100, 94), (110, 104)]
expect paired([1, 1_000], [900]) == [(1_000, 900)]
expect paired([1], []).is_empty()

test "times that didn't change are paired, whatever was added" (kept: List<i8>, added: List<i8>) {
  before = kept.map(time => Int(time))
  after = added.map(time => Int(time)) + before.reversed()
  expect paired(before, after) == before.sorted().map(time => (time, time))
}

fn left_over(times: [Int], used: [Int]) -> List<Int> {
  times.filter(time => times.count(it => it == time) > used.count(it => it == time))
}

test "no time is left over that's nearer to a paired one than its partner is" (
  earlier: List<i8>,
  later: List<i8>,
) {
  (before, after) = (earlier.map(time => Int(time)), later.map(time => Int(time)))
  pairs = paired(before, after)
  removed = left_over(before, pairs.map(pair => pair.0))
  added = left_over(after, pairs.map(pair => pair.1))
  for (was, now) in pairs {
    expect removed.all(time => (now - time).abs() >= (now - was).abs())
    expect added.all(time => (time - was).abs() >= (now - was).abs())
  }
}

test "pairs are made until one side runs out" (before: List<Int>, after: List<Int>) {
  expect paired(before, after).size == min(before.size, after.size)
}
