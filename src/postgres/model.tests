// Makes up PostgreSQL plans, and checks the reader against a slow model of README.md's rules.
import random { Rng }
import ../helpers { indent_of, parent_of, refusal }
import ../parse { parse }
import ../problem { Refusal }

// There are few names, so that they often meet. An InitPlan is numbered by its position.
const titles: List<Text> = ["Sort", "Seq Scan on t x", "Gather", "Gather Merge", "CTE Scan on c"]
const max_operators = 12

type Tag = input | subplan | cte | init_plan

type Made {
  title: Text,
  tag: Tag,
  parent: Int?,
  loops: Int,
  microseconds: Int,
  named: List<Int>,  // The numbers of the InitPlans that its details name, which needn't exist.
}

// The operators are in the file's order.
type Sample { operators: List<Made> = [] }

fn Sample.random(edit rng: Rng) -> Sample {
  var sample = Sample {}
  tags: List<Tag> = [:input, :input, :input, :subplan, :cte, :init_plan, :init_plan]
  for at in 0..1 + rng.below(max_operators) {
    open = sample.positions().filter(other => sample.contains(other, at - 1))
    parent = if at == 0 { none } else { some(open[max(rng.below(at), at / 2) % open.size]) }

    // Scans are rarer before the first CTE, or few plans would be accepted.
    has_cte = sample.operators.any(made => made.tag == :cte) or rng.below(8) == 0
    sample.operators.push(Made {
      title: titles[rng.below(if has_cte { titles.size } else { titles.size - 1 })],
      tag: if at == 0 { :input } else { tags[rng.below(tags.size)] },
      parent,
      loops: rng.below(5),
      microseconds: rng.below(2_000),
      named: List.filled_by(rng.below(4), _ => Int(rng.below(max_operators))),
    })
  }

  sample
}

fn Sample.positions(self) -> List<Int> { List.filled_by(@operators.size, at => Int(at)) }

fn Sample.contains(self, top: Int, at: Int) -> Bool {
  top == at or (@operators[at].parent is some(parent) and @contains(top, parent))
}

// A plan's lines, and the line number of each operator.
type Written { lines: List<Text> = [], numbers: List<Int> = [] }

fn Sample.write(self, edit rng: Rng) -> Written {
  var written = Written {}, name_columns = List<Int>()
  if rng.below(2) == 0 { written.lines = ["   QUERY PLAN", "----------------"] }
  for at, made in @operators {
    var start = " ".repeat(made.parent.map(parent => name_columns[parent] + 2) else rng.below(4))
    label = match made.tag {
      :input => ""
      :subplan => "SubPlan {at}"
      :cte => "CTE c"
      :init_plan => "InitPlan {at} (returns ${at},${at + 100})"
    }

    if label != "" {
      written.lines.push(start + label)
      start += "  "
    }

    if at > 0 { start += "->  " }
    name_columns.push(start.size)
    actual = "actual time=0..{made.microseconds}e-3 rows=1 loops={made.loops}"
    timing = if made.loops == 0 { "never executed" } else { actual }

    // "never executed" alone doesn't mark a file as PostgreSQL's.
    has_costs = (at == 0 and made.loops == 0) or rng.below(2) == 0
    costs = if has_costs { "  (cost=0.00..1.00 rows=1 width=4)" } else { "" }
    written.lines.push("{start}{made.title}{costs} ({timing})")
    written.numbers.push(written.lines.size)
    for number in made.named {
      word = ["${number}", "${number + 100}", "(InitPlan {number}).col1"][rng.below(3)]
      written.lines.push("{" ".repeat(start.size + 2)}Filter: ('${rng.below(9)}' = {word})")
    }
  }

  written
}

// The Gathers' inputs that have this operator in them, from the top down.
fn Sample.inputs_around(self, at: Int) -> List<Int> {
  @positions().filter(input => {
    @operators[input].parent is some(parent)
      and @operators[parent].title.starts_with("Gather")
      and @operators[input].tag == :input
      and @contains(input, at)
  })
}

fn Sample.parent(self, at: Int) -> Int { @operators[at].parent else panic("it isn't the top") }

fn Sample.cte_of(self, scan: Int) -> Int? {
  visible = @positions().filter(cte => {
    @operators[cte].tag == :cte and @contains(@parent(cte), scan) and not @contains(cte, scan)
  })

  visible.max_by(cte => (@parent(cte), cte < scan, cte))
}

fn Sample.referrer(self, at: Int, init_plan: Int) -> Int {
  input = @inputs_around(at).last_where(input => not @contains(input, init_plan)) else return at
  @referrer(@parent(input), init_plan)
}

fn Sample.callers(self, top: Int) -> List<Int> {
  var callers = List<Int>()
  for at, made in @operators {
    if made.title == "CTE Scan on c" and @cte_of(at) == top { callers.push_unique(at) }
    if @operators[top].tag == :init_plan and made.named.has(top) and not @contains(top, at) {
      callers.push_unique(@referrer(at, top))
    }
  }

  if callers.is_empty() and top > 0 { [@parent(top)] } else { callers.sorted() }
}

fn Sample.is_circular(self) -> Bool {
  callers = @positions().map(at => @callers(at))
  var left = @positions()
  while left.find_where(at => not callers[at].any(caller => left.has(caller))) is some(found) {
    _ = left.remove(found)
  }

  not left.is_empty()
}

// Returns the total in nanoseconds, and whether it's scaled.
fn Sample.total(self, at: Int) -> (Int, Bool) {
  var total = @operators[at].microseconds * @operators[at].loops, is_scaled = false
  for input in @inputs_around(at).reversed() {
    (gather_loops, input_loops) = (@operators[@parent(input)].loops, @operators[input].loops)
    if input_loops <= gather_loops { continue }
    total = (2 * total * gather_loops + input_loops) / (2 * input_loops)
    is_scaled = true
  }

  (total * 1_000, is_scaled)
}

// Those of an operator's callers that pay for it.
fn Sample.payers(self, at: Int) -> List<Int> {
  running = @callers(at).filter(caller => @operators[caller].loops > 0)
  if running.is_empty() { @callers(at) } else { running }
}

fn expect_as_modeled(sample: Sample, written: Written) {
  text = written.lines.join("\n")
  lost_scan = sample.positions()
    .first_where(at => sample.operators[at].title == "CTE Scan on c" and sample.cte_of(at) is none)
  if lost_scan is some(scan) {
    expect refusal(text) == Refusal { line: written.numbers[scan], problem: :unknown_cte }
    return
  }

  if sample.is_circular() {
    expect refusal(text)?.problem == :circular_subplan
    return
  }

  plan = parse(text)
  ids = plan.nodes.filter_map(node => written.numbers.find(node.operator.line).map(at => Int(at)))
  expect ids.sorted() == sample.positions() and plan.size() == ids.size
  expect plan.own.sum() == sample.total(0).0
  payers = sample.positions().map(at => sample.payers(at))
  for position, node in plan.nodes {
    at = ids[position]
    expect node.calls.map(call => ids[call.caller]).sorted() == sample.callers(at)
    expect node.operator.loops == sample.operators[at].loops
    expect (Int(node.operator.total()), node.operator.scaled is not none) == sample.total(at)

    paid_for = sample.positions().filter(other => payers[other].has(at))
    is_estimated = paid_for.any(other => payers[other].size > 1 and sample.total(other).0 > 0)
    expect plan.estimated.has(position) == is_estimated
    if is_estimated { continue }
    expect plan.own[position] == sample.total(at).0 - paid_for.sum(other => sample.total(other).0)
  }
}

test "each operator is read once, with the callers, total and own time that the rules give" (
  seed: u64,
) {
  var rng = random.new(seed)
  for _ in 0..10 {
    sample = Sample.random(edit rng)
    expect_as_modeled(sample, sample.write(edit rng))
  }
}

fn is_label(line: Str) -> Bool { not line.contains("(actual") and not line.contains("(never") }

// The nearest line above that starts further left, or else the top line.
fn drawn_parent(lines: [Text], at: Size) -> Size { parent_of(lines, at) else 0 }

// The first line to blame, in a plan with no heading and no details.
fn first_fault(lines: [Text]) -> Size? {
  for at in 1..lines.size {
    parent = drawn_parent(lines, at)
    arrow_size = if lines[parent].contains("->") { 4 } else { 0 }
    if indent_of(lines[at]) != indent_of(lines[parent]) + arrow_size + 2 { return at }
    if is_label(lines[parent]) and (is_label(lines[at]) or parent != at - 1) { return at }
    if is_label(lines[at - 1]) and parent != at - 1 { return at - 1 }
  }

  none
}

test "with a line shifted, a plan is read as it's drawn or refused where it goes wrong" (
  seed: u64,
) {
  var rng = random.new(seed)
  for _ in 0..10 {
    var lines = Sample.random(edit rng).write(edit rng).lines
    lines.retain(line => not ["Filter:", "QUERY PLAN", "--"].any(word => line.contains(word)))
    lines = lines.map(line => line.replace("CTE Scan", "Scan"))
    shifted = rng.below(lines.size)
    column = max(indent_of(lines[shifted]) + rng.below(17) - 8, 0)
    lines[shifted] = " ".repeat(column) + lines[shifted].trim_start()
    text = lines.join("\n")
    if first_fault(lines) is some(at) {
      expect refusal(text)?.line == at + 1
      expect refusal(text)?.problem.message.starts_with("bad indentation") == true
      continue
    }

    nodes = parse(text).nodes
    expect nodes.size == lines.count(line => not is_label(line))
    for node in nodes[1..] {
      above = drawn_parent(lines, node.operator.line - 1)
      parent = if is_label(lines[above]) { drawn_parent(lines, above) } else { above }
      expect node.calls.map(call => nodes[call.caller].operator.line) == [parent + 1]
    }
  }
}

test "with a byte damaged, a plan keeps each operator that still has a timing, or is refused" (
  seed: u64,
  byte: u8,
) {
  var rng = random.new(seed)
  for _ in 0..10 {
    var damaged = Sample.random(edit rng).write(edit rng).lines.join("\n").into_bytes()
    damaged[rng.below(damaged.size)] = byte
    plan = parse(damaged) catch _ { continue }
    read = plan.nodes.map(node => node.operator.line)
    for index, line in damaged.utf8_lossy().lines() {
      is_timed = line.contains("(actual time=0..") and line.contains(" rows=1 loops=")
      if line.trim().starts_with("->") or (is_timed and line.ends_with(")")) {
        expect read.has(index + 1)
      }
    }
  }
}

test "whichever line breaks are lost, a plan keeps every operator or is refused" (seed: u64) {
  var rng = random.new(seed)
  for _ in 0..10 {
    sample = Sample.random(edit rng)
    var lines = sample.write(edit rng).lines
    first = rng.below(lines.size)
    end = first + 1 + rng.below(lines.size - first)
    joined = lines[first..end].join(if rng.below(2) == 0 { "" } else { " " })
    lines.remove_range(first + 1, end)
    lines[first] = joined
    plan = parse(lines.join("\n")) catch _ { continue }
    expect plan.size() == sample.operators.size
  }
}
