import ./helpers { refusal }
import ./parse { parse }
import ./problem { Refusal }
import ./report

// Gives each line that ends in `*` a timing.
fn timed(lines: [Str]) -> Text {
  lines.map(line => "{line}\n".replace("*\n", " (actual time=0..1 rows=1 loops=1)\n")).join("")
}

// Each operator's line and its callers' lines, in the file's order.
fn callers(lines: [Str]) -> List<(Int, List<Int>)> {
  nodes = parse(timed(lines)).nodes
  nodes
    .map(node => (node.operator.line, node.calls.map(call => nodes[call.caller].operator.line)))
    .sorted()
}

test "an arrow is two columns right of its parent's name, wherever the top line starts" {
  margin = " ".repeat(each(0, 1, 7))
  lines = [
    "A*",
    "  ->  B*",
    "        Filter: x",
    "        -> C*",
    "             ->  D*",
    "  ->  E*",
  ]
  expect callers(lines.map(line => margin + line).map(line => line[..]))
    == [(1, []), (2, [1]), (4, [2]), (5, [4]), (6, [1])]
}

test "psql's heading, comments and blank lines are counted, and Windows files are read" {
  lines = ["\u{feff}# saved\r", "", "  QUERY PLAN \r", "------\r", " A*", "   ->  B*", "(2 rows)\r"]
  expect callers(lines) == [(5, []), (6, [5])]
  expect callers([each("QUERY PLAN", "-----"), "A*"]) == [(2, [])]
}

test "any other arrow is bad indentation" {
  arrow = "{" ".repeat(each(0, 1, 3, 4, 6, 7, 9, 14))}->  C*"
  expect refusal(timed(["A*", "  ->  B*", arrow])) == Refusal { line: 3, problem: :misplaced }
}

test "an arrow can't go below an operator whose branch has ended, or be the top line" {
  expect refusal(timed(["A*", "  ->  B*", "        ->  C*", "  ->  D*", "              ->  E*"]))
    == Refusal { line: 5, problem: :misplaced }
  expect refusal(timed(["QUERY PLAN", "  ->  A*"])) == Refusal { line: 2, problem: :misplaced }
}

test "a second plan in the file is refused" {
  expect refusal(timed(["QUERY PLAN", "---", " A*", "(1 row)", "", "QUERY PLAN", "---", " B*"]))
    == Refusal { line: 8, problem: :no_arrow }
}

test "a plan without timings is known for PostgreSQL's, and refused" {
  top = each("A  (cost=0.00..1.00 rows=1 width=8)", "A (actual rows=1 loops=1)")
  expect refusal(timed(["QUERY PLAN", "---", top])) == Refusal { line: 3, problem: :no_timing }
}

test "the rules on encoding and line ends cover the lines before the plan, and the top one" {
  expect refusal(timed(["QUERY PLAN", "# x\ry", "A*"]))
    == Refusal { line: 2, problem: :text_after_cr }
  expect refusal(timed(["QUERY PLAN\r---\rA*"])) == Refusal { line: 1, problem: :text_after_cr }
  expect parse(concat(["QUERY PLAN\n#", [0xff], "\n", timed(["A*"])])) fails Refusal {
    line: 2,
    problem: :not_utf8,
  }

  expect parse(concat(["QUERY PLAN\nA", [0xff], timed(["*"])])) fails Refusal {
    line: 2,
    problem: :not_utf8,
  }
}

test "a plan in our own format stays in it, even with one of PostgreSQL's marks" {
  start = each("", "# was: Sort (cost=1.00..2.00)\n", "@s(cost=:\n  B loops=1 time=1\n")
  reference = if start.starts_with("@") { "  @s(cost=" } else { "" }
  top = parse("{start}Sort (actual time=5 loops=1\n{reference}").nodes[0].operator
  expect top.name == "Sort (actual" and top.per_loop == 5_000_000
}

fn each_label() -> Str {
  each("SubPlan 1", "CTE c", "InitPlan 1", "InitPlan 1 (returns $0)")
}

test "a label gets no row, and if nothing refers to it, its operator is a child" {
  lines = ["A*", "  ->  B*", "  {each_label()}", "    ->  C*", "          ->  D*", "  ->  E*"]
  expect callers(lines) == [(1, []), (2, [1]), (4, [1]), (5, [4]), (6, [1])]
}

test "a label has exactly one operator" {
  label = "  {each_label()}"
  expect refusal(timed(["A*", label, each("", "  ->  B*", "  SubPlan 2", "    Filter: x")]))
    == Refusal { line: 2, problem: :empty_label }
  expect refusal(timed(["A*", label, "    ->  B*", "    ->  C*"]))
    == Refusal { line: 4, problem: :misplaced }
}

test "a label or its arrow in any other column is bad indentation" {
  label = each_label()
  expect refusal(timed(["A*", "{" ".repeat(each(0, 1, 3, 4))}{label}", "    ->  B*"]))
    == Refusal { line: 2, problem: :misplaced }
  expect refusal(timed(["A*", "  {label}", each("   ->  B*", "     ->  B*", "    SubPlan 2")]))
    == Refusal { line: 3, problem: :misplaced }
  expect refusal(timed(["A*", " {each("\t", "\u{a0}", "\u{200b} ")}{label}", "    ->  B*"]))
    == Refusal { line: 2, problem: :not_spaces }
}

test "a label ends the branch before it, so an arrow that lines up with that one is to blame" {
  expect refusal(timed(["A*", "  ->  B*", "  SubPlan 1", "        ->  C*"]))
    == Refusal { line: 4, problem: :misplaced }
}

test "a CTE Scan that has lost its arrow isn't taken for a label" {
  expect refusal(timed(["A*", "  CTE Scan on c*", "    ->  B*"]))
    == Refusal { line: 2, problem: :no_arrow }
}

test "a CTE is run by its scans, which may come before it or have it listed under them" {
  expect callers(["A*", "  ->  CTE Scan on c*", "  CTE c", "    ->  B*", "  ->  CTE Scan on c d*"])
    == [(1, []), (2, [1]), (4, [2, 5]), (5, [1])]
  expect callers(["CTE Scan on c*", "  CTE c", "    ->  B*"]) == [(1, []), (3, [1])]
}

test "a scan quotes a CTE's name, and its label doesn't" {
  (label, table) = each(("Big r", `"Big r"`), (`"a"`, `"""a"""`), ("x on y ", `"x on y "`))
  expect callers(["A*", "  CTE {label}", "    ->  B*", "  ->  CTE Scan on {table} z*"])
    == [(1, []), (3, [4]), (4, [1])]
}

test "a scan refers to the nearest CTE of its name that doesn't contain it" {
  lines = [
    "A*",
    "  CTE c",
    "    ->  Outer*",
    "  ->  B*",
    "        CTE c",
    "          ->  CTE Scan on c*",
    "        ->  CTE Scan on c*",
    "  ->  CTE Scan on c*",
  ]
  expect callers(lines) == [(1, []), (3, [8, 6]), (4, [1]), (6, [7]), (7, [4]), (8, [1])]
}

test "of the CTEs that one operator lists with one name, each hides those before it" {
  inner = ["  CTE c", "    ->  CTE Scan on c*"]
  expect callers(["CTE Scan on c*", "  CTE c", "    ->  A*"] + inner + inner)
    == [(1, []), (3, [5]), (5, [7]), (7, [1])]
}

test "a scan is refused if its CTE is missing, in another branch or around it" {
  expect refusal(timed(["A*", "  ->  CTE Scan on c*"]))
    == Refusal { line: 2, problem: :unknown_cte }
  expect refusal(timed([
    "A*",
    "  ->  B*",
    "        CTE c",
    "          ->  C*",
    "  ->  CTE Scan on c*",
  ])) == Refusal { line: 5, problem: :unknown_cte }
  expect refusal(timed(["A*", "  CTE c", "    ->  CTE Scan on c*"]))
    == Refusal { line: 3, problem: :unknown_cte }
}

test "a recursive CTE's work table isn't a reference" {
  expect callers(["CTE Scan on c*", "  CTE c", "    ->  WorkTable Scan on c c_1*"])
    == [(1, []), (3, [1])]
}

test "CTEs that scan each other are refused" {
  expect refusal(timed([
    "A*",
    "  CTE c",
    "    ->  CTE Scan on d*",
    "  CTE d",
    "    ->  CTE Scan on c*",
  ])) == Refusal { line: 2, problem: :circular_subplan }
}

// The scan in d is of the outer c, but the text can't say so.
test "CTEs that seem to scan each other, as an inner WITH reuses a name, are refused" {
  lines = [
    "A*",
    "  CTE c",
    "    ->  B*",
    "  ->  CTE Scan on c*",
    "        CTE d",
    "          ->  CTE Scan on c c_1*",
    "        CTE c",
    "          ->  CTE Scan on d*",
  ]
  expect refusal(timed(lines)) == Refusal { line: 7, problem: :circular_subplan }
}

test "a scan that never ran pays nothing for a CTE that another ran" {
  plan = parse("""
    Append (actual time=0..10 rows=1 loops=1)
      CTE c
        ->  Result (actual time=0..6 rows=1 loops=1)
      ->  CTE Scan on c (actual time=0..9 rows=1 loops=1)
      ->  CTE Scan on c (never executed)
    """)
  expect plan.own == [1_000_000, 3_000_000, 0, 6_000_000] and plan.estimated.is_empty()
}

test "an InitPlan is run by each operator outside it that names it or a result, once" {
  lines = [
    "A*",
    "  InitPlan 1 (returns $0,$1)",
    "    ->  B*",
    "          Filter: (a = $0)",
    "  ->  C*",
    "        Filter: ((a = $0) AND (b = $1))",
    "        Output: $0",
    "  ->  D*",
    "        Filter: (a = {each("$1", "(InitPlan 1).col2")})",
    "  ->  E*",
    `        Filter: ($10 + (InitPlan 10).col1 = '$0' + "InitPlan 1")`,
  ]
  expect callers(lines) == [(1, []), (3, [5, 8]), (5, [1]), (8, [1]), (10, [1])]
}

test "a Gather refers to an InitPlan for its input, unless the InitPlan is in there too" {
  lines = [
    "A*",
    "  InitPlan 1 (returns $1)",
    "    ->  B*",
    "  ->  {each("Gather", "Gather Merge")}*",
    "        {each("", "Params Evaluated: $1, $2")}",
    "        InitPlan 2 (returns $2)",
    "          ->  C*",
    "        ->  D*",
    "              InitPlan 3 (returns $3)",
    "                ->  E*",
    "              ->  F*",
    "                    Filter: (a IN ($1, $2, $3))",
  ]
  expect callers(lines) == [(1, []), (3, [4]), (4, [1]), (7, [4]), (8, [4]), (10, [11]), (11, [8])]
}

test "what's below a Gather's label isn't in its input" {
  lines = [
    "Gather*", "  InitPlan 1", "    ->  A*", "  SubPlan 2", "    ->  B*", "Output: InitPlan 1",
  ]
  expect callers(lines) == [(1, []), (3, [5]), (5, [1])]
}

test "a reference passes through one Gather to the next" {
  lines = ["Gather*", "  InitPlan 1", "    ->  A*", "  ->  Gather*", "        ->  B*"]
  expect callers(lines + ["Output: InitPlan 1"]) == [(1, []), (3, [1]), (4, [1]), (5, [4])]
}

test "InitPlans that name each other are refused" {
  first = ["  InitPlan 1 (returns $0)", "    ->  B*", "          Filter: (a = $1)"]
  second = ["  InitPlan 2 (returns $1)", "    ->  C*", "          Filter: (a = $0)"]
  expect refusal(timed(["A*"] + first + second)) == Refusal { line: 2, problem: :circular_subplan }
}

// In microseconds, and in the file's order. It's none for an operator that isn't scaled.
fn scaled_totals(text: Str) -> List<i128?> {
  operators = parse(text).nodes.map(node => node.operator).sorted_by(operator => operator.line)
  operators.map(operator => operator.scaled.map(total => i128(total) / 1_000))
}

test "all that's listed below a Gather's input is scaled, and nothing else" {
  plan = """
    {each("Gather", "Gather Merge")} (actual time=0..50 rows=1 loops=2)
      SubPlan 1
        ->  A (actual time=0..1 rows=1 loops=9)
      InitPlan 2
        ->  B (actual time=0..1 rows=1 loops=9)
      ->  C (actual time=0..10 rows=1 loops=6)
            Filter: (InitPlan 3).col1
            InitPlan 3
              ->  D (actual time=0..0.001 rows=1 loops=5)
            ->  E (never executed)
            SubPlan 4
              ->  F (actual time=0..0.001 rows=1 loops=1000)
    """
  expect scaled_totals(plan) == [none, none, none, 20_000, 2, 0, 333]
  expect parse(plan).own.sum() == 100_000_000
}

test "an input is scaled only if it has more loops than its parent, and that's a Gather" {
  (name, loops) = each(("Gather", 3), ("Gather", 4), ("Nested Loop", 1), ("Gathering", 1))
  plan = """
    {name} (actual time=0..50 rows=1 loops={loops})
      ->  A (actual time=0..10 rows=1 loops=3)
            ->  B (actual time=0..1 rows=1 loops=9)
    """
  expect scaled_totals(plan) == [none, none, none]
}

test "below two Gathers, a total is scaled by both" {
  plan = """
    Gather (actual time=0..50 rows=1 loops=1)
      ->  Gather (actual time=0..40 rows=1 loops=2)
            ->  A (actual time=0..30 rows=1 loops=6)
    """
  expect scaled_totals(plan) == [none, 40_000, 30_000]
}

test "the longest total can be scaled, though it's rounded up" {
  plan = """
    Gather (actual time=0..0 rows=1 loops=9223372036854775806)
      ->  A (actual time=0..0.000001 rows=1 loops=9223372036854775807)
    """
  expect scaled_totals(plan) == [none, 9_223_372_036_854_776]
}

test "our own format is never scaled" {
  expect scaled_totals("Gather loops=1 time=10\n  Scan loops=3 time=9") == [none, none]
}

test "a scaled CTE is shared like any other, and parallel is the last note" {
  plan = parse("""
    Gather (actual time=0..9 rows=1 loops=1)
      ->  Append (actual time=0..8 rows=1 loops=2)
            CTE c
              ->  Result (actual time=0..12 rows=1 loops=1)
            ->  CTE Scan on c (actual time=0..2 rows=1 loops=2)
            ->  CTE Scan on c (actual time=0..1 rows=1 loops=2)
    """)
  expect plan.own == [1_000_000, 5_000_000, -2_000_000, -1_000_000, 6_000_000]
  expect report.compare(plan, plan).count("  alike, estimated, negative, parallel\n") == 2
}
