import random
import ./helpers { indent_of, parent_of, refusal }
import ./model { Model }
import ./problem { Refusal }

fn callers(text: Str) -> List<List<Int>> {
  parse(text).nodes.map(node => node.calls.map(call => Int(call.caller)))
}

// Gives each operator some loops and a time.
fn timed(lines: [Str]) -> Text {
  lines.map(line => if line.has('@') { "{line}\n" } else { "{line} loops=1 time=1\n" }).join("")
}

test "indentation says which operator is the parent" {
  expect callers(timed(["A", "  B", "    C", "      D", "  E", "    F"]))
    == [[], [0], [1], [2], [0], [4]]
}

test "comments and blank lines are counted, and Windows files are read" {
  plan = parse("\u{feff}# saved today\r\nA loops=1 time=2\r\n\r\n  B loops=1 time=1")
  expect plan.nodes.map(node => node.operator.line) == [2, 4]
}

test "bad indentation is refused with its line number" {
  expect refusal(timed(["  A"])) == Refusal { line: 1, problem: :indented_top }
  expect refusal(timed(["A", "    B"])) == Refusal { line: 2, problem: :too_deep }
  expect refusal(timed(["A", "  B", "    C", "  D", "      E"]))
    == Refusal { line: 5, problem: :too_deep }
  expect refusal(timed(["A", "  B", "C"])) == Refusal { line: 3, problem: :second_top }
  expect refusal(timed(["A", "#", "  B", " C"])) == Refusal { line: 4, problem: :odd_indent }
  expect refusal(timed(["A", "\tB"])) == Refusal { line: 2, problem: :not_spaces }
}

expect refusal(each("", "# nothing\n")) == Refusal { line: 1, problem: :no_top }

type Indent = Int where 0 <= it <= 7

test "any indentation is read as it's drawn, or refused where it first goes wrong" (
  below_top: List<Indent>,
) {
  indents: List<Int> = [0] + below_top.map(indent => Int(indent))
  text = indents.map(indent => "{" ".repeat(indent)}A loops=1 time=1\n").join("")
  var expected: List<List<Int>> = [[]]
  for at in 1..indents.size {
    if indents[at] == 0 or indents[at] % 2 == 1 or indents[at] > indents[at - 1] + 2 {
      expect refusal(text)?.line == at + 1
      return
    }

    parent = indents[..at].find_last_where(indent => indent < indents[at]) else panic("0 is less")
    expected.push([parent])
  }

  expect callers(text) == expected
}

test "a subplan is read once, above or below its references, and may refer to another" {
  lines = ["@inner:", "  D", "A", "  @outer", "  B", "    @outer", "@outer:", "  C", "    @inner"]
  expect parse(timed(lines)).nodes.map(node => node.operator.name) == ["A", "B", "C", "D"]
  expect callers(timed(lines)) == [[], [0], [0, 1], [2]]
}

test "bad indentation around a subplan is refused with its line number" {
  expect refusal(timed(["A", "  @s:"])) == Refusal { line: 2, problem: :indented_heading }
  expect refusal(timed(["A", "@s"])) == Refusal { line: 2, problem: :loose_reference }
  expect refusal(timed(["@s:", "  @t"])) == Refusal { line: 2, problem: :loose_reference }
  expect refusal(timed(["A", "  @s", "    B"])) == Refusal { line: 3, problem: :below_reference }
  expect refusal(timed(["@s:", "  B", "  C"])) == Refusal { line: 3, problem: :second_top }
  expect refusal(timed(["@s:", "    B"])) == Refusal { line: 2, problem: :too_deep }
  expect refusal(timed(["A", "@s:", each("B", "@t:", "#")]))
    == Refusal { line: 2, problem: :empty_subplan }
}

fn is_heading(line: Str) -> Bool { line.ends_with(":") }

fn is_reference(line: Str) -> Bool { line.has('@') and not is_heading(line) }

// The README's rules of indentation, for a plan whose subplans come last.
fn is_badly_indented(lines: [Text], at: Size) -> Bool {
  line = lines[at]
  if is_heading(line) or at == 0 { return indent_of(line) != 0 }
  parent = parent_of(lines, at) else return true
  if indent_of(line) != indent_of(lines[parent]) + 2 or is_reference(lines[parent]) { return true }
  is_heading(lines[parent]) and (is_reference(line) or at != parent + 1)
}

test "with a line shifted, a plan with subplans is read as it's drawn or refused there" (
  seed: u64,
) {
  var rng = random.new(seed)
  var lines = Model.random(edit rng).write().lines
  shifted = rng.below(lines.size)
  indent = max(indent_of(lines[shifted]) + rng.below(9) - 4, 0)
  lines[shifted] = " ".repeat(indent) + lines[shifted].trim_start()
  text = lines.join("\n")
  if List.filled_by(lines.size, at => is_badly_indented(lines, at)).find(true) is some(at) {
    // A subplan that has lost its top to the margin is blamed for being empty.
    has_lost_top = at > 0 and is_heading(lines[at - 1]) and indent == 0
    expect refusal(text)?.line == if has_lost_top { at } else { at + 1 }
    expect refusal(text)?.problem.message.starts_with("bad indentation") == true
    return
  }

  nodes = parse(text).nodes
  for node in nodes[1..] {
    at = node.operator.line - 1
    heading = lines[at - 1].strip_suffix(":")
    drawn = List.filled_by(lines.size, other => Size(other)).filter(other => match heading {
      some(name) => is_reference(lines[other]) and lines[other].words().first() == name
      none => other == at
    })

    expect node.calls.map(call => Size(nodes[call.caller].operator.line - 1)).sorted()
      == drawn.filter_map(other => parent_of(lines, other)).sorted()
  }
}

test "with a branch drawn anywhere in a line's indentation, a plan is refused there" (seed: u64) {
  var rng = random.new(seed)
  for branch in ["|- ", "|  `- ", "\\_ ", "->  ", "+-", "> ", "↳ ", "│ ", "└─ "] {
    var lines = Model.random(edit rng).write().lines
    at = rng.below(lines.size)
    lines[at] = " ".repeat(rng.below(indent_of(lines[at]) + 1)) + branch + lines[at].trim_start()
    found = refusal(lines.join("\n"))
    expect found?.line == at + 1
    expect found?.problem.message.starts_with("bad indentation: indent with spaces alone") == true
  }
}

test "however its lines end, a plan keeps every operator or is refused at text after a CR" (
  seed: u64,
) {
  var rng = random.new(seed)
  for _ in 0..10 {
    written = Model.random(edit rng).write()
    var lines = copy written.lines
    for skipped in ["# saved today", "  #", "", " \t"] {
      lines.insert(rng.below(lines.size + 1), skipped)
    }

    ends = ["\n", "\r\n", "\r\r\n", "\r \t\n"]
    odd_one = rng.below(lines.size)
    for at in 0..lines.size {
      lines[at] += if at == odd_one { "\r" } else { ends[rng.below(ends.size)] }
    }

    text = lines.join("")
    if lines.get(odd_one + 1) is some(next) and not next.is_blank() {
      expect refusal(text)?.line == odd_one + 1
    } else {
      expect callers(text) == callers(written.text())
    }
  }
}

test "a subplan whose time can't be counted exactly once is refused" {
  expect refusal(timed(["@s:", "  B"])) == Refusal { line: 1, problem: :no_top }
  expect refusal(timed(["A", "  @s"])) == Refusal { line: 2, problem: :unknown_subplan }
  expect refusal(timed(["A", "@s:", "  B"])) == Refusal { line: 2, problem: :unused_subplan }
  expect refusal(timed(["A", "  @s", "@s:", "  B", "@s:", "  C"]))
    == Refusal { line: 5, problem: :repeated_subplan }
  expect refusal(timed(["A", "  @s", "@s:", "  B", "    @s"]))
    == Refusal { line: 3, problem: :circular_subplan }
  expect refusal(timed(["A", "@s:", "  B", "    @t", "@t:", "  C", "    @s"]))
    == Refusal { line: 2, problem: :circular_subplan }
  expect refusal(timed(["A", each("  @s loops=0", "  @s loops=2"), "@s:", "  B"]))
    == Refusal { line: 3, problem: :loops_mismatch }
}
