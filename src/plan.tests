import random
import ./model { Model }
import ./nanos
import ./parse { parse }

fn own_times(text: Str) -> Text {
  own = parse(text).own
  own.map(time => nanos.show(time, nanos.precision_for(own))).join(" ")
}

test "loops cover the whole run, so a parent's don't multiply its child's" {
  plan = """
    Nested Loop loops=2 time=50
      Seq Scan on customers loops=2 time=5
      Filter loops=200 time=0.4
        Index Scan on orders loops=200 time=0.25
    """
  expect own_times(plan) == "10.000 10.000 30.000 50.000"
}

test "an operator that never ran took no time" {
  expect own_times("Limit loops=1 time=1\n  Sort loops=0 time=9") == "1.000 0.000"
}

test "own time is below zero if the children total more" {
  expect own_times("Gather loops=1 time=10\n  Scan loops=3 time=9") == "-17.000 27.000"
}

test "the longest times add up exactly" {
  child = "  B loops=1 time=9000000000000\n"
  expect own_times("A loops=1 time=0.000001\n" + child.repeat(3))
    .starts_with("-26,999,999,999,999.999999 ")
}

fn with_subplan(left_reference: Str, right_reference: Str) -> Text {
  """
    Append loops=1 time=101
      Left loops=1 time=80
        {left_reference}
      Right loops=1 time=20
        {right_reference}
    @shared:
      Sort loops=5 time=10
        Scan on orders loops=5 time=4
    """
}

test "a subplan is counted once, and each caller pays for the loops that it ran" {
  plan = with_subplan("@shared loops=3", each("@shared loops=2", "@shared"))
  expect own_times(plan) == "1.000 50.000 0.000 30.000 20.000"
  expect parse(plan).estimated.is_empty()
}

test "a subplan is counted once when its callers' shares are estimated" {
  plan = with_subplan("@shared", "@shared")
  expect own_times(plan) == "1.000 40.000 10.000 30.000 20.000"
  expect parse(plan).estimated == Set.of([1, 2])
}

test "a caller of two subplans isn't charged more than it took, if others have room" {
  plan = """
    Append loops=1 time=210
      X loops=1 time=100
        @s
        @t
      Y loops=1 time=100
        @s
      Z loops=1 time=10
        @t
    @s:
      Scan on a loops=1 time=100
    @t:
      Scan on b loops=1 time=100
    """
  expect own_times(plan) == "0.000 4.761 4.762 0.477 100.000 100.000"
  expect parse(plan).estimated == Set.of([1, 2, 3])
}

test "own times are the ones that a plan was made from" (seed: u64) {
  var rng = random.new(seed)
  model = Model.random(edit rng)
  written = model.write()
  plan = parse(written.text())
  expect plan.size() == model.operators.size
  for at, node in plan.nodes {
    expect plan.own[at] == model.operators[written.ids[node.operator.line]].own
  }
}

// The model's own times are never below zero, so there's always a split that leaves none there.
test "where loops are left out, own times are right or marked, and none is below zero" (seed: u64) {
  var rng = random.new(seed)
  for _ in 0..10 {
    var model = Model.random(edit rng)
    for _ in 0..rng.below(8) { model.share_a_branch(edit rng) }
    model.leave_out_loops(edit rng)
    written = model.write()
    plan = parse(written.text())
    for at, node in plan.nodes {
      id = written.ids[node.operator.line]
      expect plan.own[at] >= 0
      expect plan.estimated.has(at) == model.has_open_share(id)
      if not plan.estimated.has(at) { expect plan.own[at] == model.operators[id].own }
    }
  }
}
