import ./parse { parse }
import ./problem { Refusal }

// Gives each line that ends in `*` a timing.
fn timed(lines: [Str]) -> Text {
  lines.map(line => "{line}\n".replace("*\n", " (actual time=0..1 rows=1 loops=1)\n")).join("")
}

fn refusal(lines: [Str]) -> Refusal? {
  _ = parse(timed(lines)) catch e { return e }
  none
}

// Each operator's line and its callers' lines, in the file's order.
fn callers(lines: [Str]) -> List<(Int, List<Int>)> {
  nodes = parse(timed(lines)).nodes
  nodes
    .map(node => (node.operator.line, node.calls.map(call => nodes[call.caller].operator.line)))
    .sorted()
}

test "an arrow is two columns right of its parent's name, wherever the top line starts" {
  margin = " ".repeat(each(0, 1, 7))
  lines = [
    "A*",
    "  ->  B*",
    "        Filter: x",
    "        -> C*",
    "             ->  D*",
    "  ->  E*",
  ]
  expect callers(lines.map(line => margin + line).map(line => line[..]))
    == [(1, []), (2, [1]), (4, [2]), (5, [4]), (6, [1])]
}

test "psql's heading, comments and blank lines are counted, and Windows files are read" {
  lines = ["\u{feff}# saved\r", "", "  QUERY PLAN \r", "------\r", " A*", "   ->  B*", "(2 rows)\r"]
  expect callers(lines) == [(5, []), (6, [5])]
  expect callers([each("QUERY PLAN", "-----"), "A*"]) == [(2, [])]
}

test "any other arrow is bad indentation" {
  arrow = "{" ".repeat(each(0, 1, 3, 4, 6, 7, 9, 14))}->  C*"
  expect refusal(["A*", "  ->  B*", arrow]) == Refusal { line: 3, problem: :misplaced }
}

test "an arrow can't go below an operator whose branch has ended, or be the top line" {
  expect refusal(["A*", "  ->  B*", "        ->  C*", "  ->  D*", "              ->  E*"])
    == Refusal { line: 5, problem: :misplaced }
  expect refusal(["QUERY PLAN", "  ->  A*"]) == Refusal { line: 2, problem: :misplaced }
}

test "a second plan in the file is refused" {
  expect refusal(["QUERY PLAN", "---", " A*", "(1 row)", "", "QUERY PLAN", "---", " B*"])
    == Refusal { line: 8, problem: :no_arrow }
}

test "a plan without timings is known for PostgreSQL's, and refused" {
  top = each("A  (cost=0.00..1.00 rows=1 width=8)", "A (actual rows=1 loops=1)")
  expect refusal(["QUERY PLAN", "---", top]) == Refusal { line: 3, problem: :no_timing }
}

test "the rules on encoding and line ends cover the lines before the plan, and the top one" {
  expect refusal(["QUERY PLAN", "# x\ry", "A*"]) == Refusal { line: 2, problem: :text_after_cr }
  expect refusal(["QUERY PLAN\r---\rA*"]) == Refusal { line: 1, problem: :text_after_cr }
  expect parse(concat(["QUERY PLAN\n#", [0xff], "\n", timed(["A*"])])) fails Refusal {
    line: 2,
    problem: :not_utf8,
  }

  expect parse(concat(["QUERY PLAN\nA", [0xff], timed(["*"])])) fails Refusal {
    line: 2,
    problem: :not_utf8,
  }
}

test "a plan in our own format stays in it, even with one of PostgreSQL's marks" {
  start = each("", "# was: Sort (cost=1.00..2.00)\n", "@s(cost=:\n  B loops=1 time=1\n")
  reference = if start.starts_with("@") { "  @s(cost=" } else { "" }
  top = parse("{start}Sort (actual time=5 loops=1\n{reference}").nodes[0].operator
  expect top.name == "Sort (actual" and top.per_loop == 5_000_000
}

fn each_label() -> Str {
  each("SubPlan 1", "CTE c", "InitPlan 1", "InitPlan 1 (returns $0)")
}

test "a label gets no row, and if nothing refers to it, its operator is a child" {
  lines = ["A*", "  ->  B*", "  {each_label()}", "    ->  C*", "          ->  D*", "  ->  E*"]
  expect callers(lines) == [(1, []), (2, [1]), (4, [1]), (5, [4]), (6, [1])]
}

test "a label has exactly one operator" {
  label = "  {each_label()}"
  expect refusal(["A*", label, each("", "  ->  B*", "  SubPlan 2", "    Filter: x")])
    == Refusal { line: 2, problem: :empty_label }
  expect refusal(["A*", label, "    ->  B*", "    ->  C*"])
    == Refusal { line: 4, problem: :misplaced }
}

test "a label or its arrow in any other column is bad indentation" {
  label = each_label()
  expect refusal(["A*", "{" ".repeat(each(0, 1, 3, 4))}{label}", "    ->  B*"])
    == Refusal { line: 2, problem: :misplaced }
  expect refusal(["A*", "  {label}", each("   ->  B*", "     ->  B*", "    SubPlan 2")])
    == Refusal { line: 3, problem: :misplaced }
  expect refusal(["A*", " {each("\t", "\u{a0}", "\u{200b} ")}{label}", "    ->  B*"])
    == Refusal { line: 2, problem: :not_spaces }
}

test "a CTE Scan that has lost its arrow isn't taken for a label" {
  expect refusal(["A*", "  CTE Scan on c*", "    ->  B*"])
    == Refusal { line: 2, problem: :no_arrow }
}
