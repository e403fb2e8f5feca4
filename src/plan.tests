import random
import server/scenarios
import ./helpers { expect_report }
import ./model { Model }
import ./nanos
import ./parse { parse }

fn own_times(text: Str) -> Text {
  own = parse(text).own
  own.map(time => nanos.show(time, nanos.precision_for(own))).join(" ")
}

test "loops cover the whole run, so a parent's don't multiply its child's" {
  plan = """
    Nested Loop loops=2 time=50
      Seq Scan on customers loops=2 time=5
      Filter loops=200 time=0.4
        Index Scan on orders loops=200 time=0.25
    """
  expect own_times(plan) == "10.000 10.000 30.000 50.000"
}

test "an operator that never ran took no time" {
  expect own_times("Limit loops=1 time=1\n  Sort loops=0 time=9") == "1.000 0.000"
}

test "own time is below zero if the children total more" {
  expect own_times("Gather loops=1 time=10\n  Scan loops=3 time=9") == "-17.000 27.000"
}

test "the longest times add up exactly" {
  child = "  B loops=1 time=9000000000000\n"
  expect own_times("A loops=1 time=0.000001\n" + child.repeat(3))
    .starts_with("-26,999,999,999,999.999999 ")
}

fn with_subplan(left_reference: Str, right_reference: Str) -> Text {
  """
    Append loops=1 time=101
      Left loops=1 time=80
        {left_reference}
      Right loops=1 time=20
        {right_reference}
    @shared:
      Sort loops=5 time=10
        Scan on orders loops=5 time=4
    """
}

test "a subplan is counted once, and each caller pays for the loops that it ran" {
  plan = with_subplan("@shared loops=3", each("@shared loops=2", "@shared"))
  expect own_times(plan) == "1.000 50.000 0.000 30.000 20.000"
  expect parse(plan).estimated.is_empty()
}

test "a subplan is counted once when its callers' shares are estimated" {
  plan = with_subplan("@shared", "@shared")
  expect own_times(plan) == "1.000 40.000 10.000 30.000 20.000"
  expect parse(plan).estimated == Set.of([1, 2])
}

test "a caller of two subplans isn't charged more than it took, if others have room" {
  plan = """
    Append loops=1 time=210
      X loops=1 time=100
        @s
        @t
      Y loops=1 time=100
        @s
      Z loops=1 time=10
        @t
    @s:
      Scan on a loops=1 time=100
    @t:
      Scan on b loops=1 time=100
    """
  expect own_times(plan) == "0.000 4.761 4.762 0.477 100.000 100.000"
  expect parse(plan).estimated == Set.of([1, 2, 3])
}

test "an operator that never ran doesn't pay for a subplan that another ran" with scenarios {
  before = """
    Append loops=1 time=11
      Filter loops=1 time=10
        Seq Scan on orders loops=1 time=10
        @s
      Limit loops=0 time=0
        @s
    @s:
      Seq Scan on rates loops=1 time=8
    """
  after = """
    Append loops=1 time=28
      Filter loops=1 time=26
        Seq Scan on orders loops=1 time=10
        @s
      Limit loops=0 time=0
        @s
    @s:
      Seq Scan on rates loops=1 time=14
    """
  expect_report(before, after, """
    Total: 11.000 -> 28.000 (+17.000). All times are in milliseconds.

     change  own before  own after  loops  lines  match    operator            notes
    +10.000      -8.000      2.000  1      2/2    matched  Filter              negative
     +6.000       8.000     14.000  1      8/8    matched  Seq Scan on rates
     +1.000       1.000      2.000  1      1/1    matched  Append
      0.000      10.000     10.000  1      3/3    matched  Seq Scan on orders
      0.000       0.000      0.000  0      5/5    matched  Limit

    negative: its children total more than it does, as after rounding or parallel work
    """)
}

test "own times are the ones that a plan was made from" (seed: u64) {
  var rng = random.new(seed)
  model = Model.random(edit rng)
  written = model.write()
  plan = parse(written.text())
  expect plan.size() == model.operators.size
  for at, node in plan.nodes {
    expect plan.own[at] == model.operators[written.ids[node.operator.line]].own
  }
}

// The model's own times are never below zero, so there's always a split that leaves none there.
test "where loops are left out, own times are right or marked, and none is below zero" (seed: u64) {
  var rng = random.new(seed)
  for _ in 0..10 {
    var model = Model.random(edit rng)
    for _ in 0..rng.below(8) { model.share_a_branch(edit rng) }
    model.leave_out_loops(edit rng)
    written = model.write()
    plan = parse(written.text())
    for at, node in plan.nodes {
      id = written.ids[node.operator.line]
      expect plan.own[at] >= 0
      expect plan.estimated.has(at) == model.has_open_share(id)
      if not plan.estimated.has(at) { expect plan.own[at] == model.operators[id].own }
    }
  }
}

// It runs a scan, and refers to each subplan with these loops.
type Caller { loops: Int, time: Int, scan_time: Int, references: List<Int?> }

// Each loop of a subplan takes a millisecond.
const subplan_count = 2
const subplan_loops = 12

fn plan_with(callers: [Caller]) -> Text {
  var text = "Append loops=1 time=99\n"
  for caller in callers {
    text.add("  Caller loops={caller.loops} time={caller.time}\n")
    text.add("    Scan loops=1 time={caller.scan_time}\n")
    for subplan, given in caller.references {
      text.add("    @s{subplan}{given.map(loops => " loops={loops}") else ""}\n")
    }
  }

  for subplan in 0..subplan_count {
    text.add("@s{subplan}:\n  Scan loops={subplan_loops} time=1\n")
  }

  text
}

// The callers who pay for the loops of a subplan that no reference gives.
fn payers_of(callers: [Caller], subplan: Int) -> List<Int> {
  silent = List
    .filled_by(callers.size, at => Int(at))
    .filter(at => callers[at].references[subplan] is none)
  running = silent.filter(at => callers[at].loops > 0)
  if running.is_empty() { silent } else { running }
}

test "loops that are left out are paid for by callers that ran, if there are any" (seed: u64) {
  var rng = random.new(seed)
  for _ in 0..10 {
    // The first caller gives no loops, so that they always add up.
    var callers = List.filled_by(1 + rng.below(4), at => Caller {
      loops: rng.below(3),
      time: 5 * rng.below(3),
      scan_time: 10 * rng.below(3),
      references: List.filled_by(subplan_count, _ => if at > 0 and rng.below(3) == 0 {
        some(Int(rng.below(3)))
      } else {
        none
      }),
    })

    rng.shuffle(edit callers)
    plan = parse(plan_with(callers))
    expect plan.own.sum() == plan.total()
    for at, caller in callers {
      var own = caller.loops * caller.time - caller.scan_time, is_estimated = false
      for subplan, given in caller.references {
        payers = payers_of(callers, subplan)
        rest = subplan_loops - callers.sum(other => other.references[subplan] else 0)
        own -= if payers == [at] { rest } else { given else 0 }
        if payers.has(at) and payers.size > 1 { is_estimated = true }
      }

      position = 1 + 2 * at
      expect plan.estimated.has(position) == is_estimated
      if not is_estimated { expect plan.own[position] == own * 1_000_000 }
    }
  }
}
