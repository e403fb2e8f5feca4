// Returns the times that were paired.
fn paired(before: [Int], after: [Int]) -> List<(Int, Int)> {
  var candidates = List<Candidate>()
  for position, own in before { candidates.push(Candidate { side: :before, position, own }) }
  for position, own in after { candidates.push(Candidate { side: :after, position, own }) }
  closest_pairs(candidates).map(((earlier, later)) => (before[earlier], after[later])).sorted()
}

expect paired([100, 110], [94, 5_000, 104]) == [(100, 94), (110, 104)]
expect paired([1, 1_000], [900]) == [(1_000, 900)]
expect paired([1], []).is_empty()

test "times that didn't change are paired, whatever was added" (kept: List<i8>, added: List<i8>) {
  before = kept.map(time => Int(time))
  after = added.map(time => Int(time)) + before.reversed()
  expect paired(before, after) == before.sorted().map(time => (time, time))
}

test "pairs are made until one side runs out" (before: List<Int>, after: List<Int>) {
  expect paired(before, after).size == min(before.size, after.size)
}
