import ../problem { Problem }

const timing = "(actual time=0.250..1.500 rows=7 loops=3)"

fn problem_in(line: [u8]) -> Problem? {
  _ = read_line(line, 1) catch problem { return problem }
  none
}

fn name_and_table(title: Str) -> (Text, Text?) {
  operator = read_top("{title} {timing}", 1).operator
  (operator.name, operator.table)
}

test "an operator has columns, a name, a table, loops and the second of its times" {
  costs = each("", " (cost=0.00..9.50 rows=1 width=8) ")
  end = each("", " \r", "\u{a0}\u{200b}")
  scan = Operator { line: 7, name: "Seq Scan", table: "orders", loops: 3, per_loop: 1_500_000 }
  expect read_line("   ->  Seq Scan on orders o {costs}{timing}{end}", 7)
    == :arrow(3, Named { operator: Operator { ..scan, alias: "o" }, column: 7 })
  expect read_top(" Seq Scan on orders {costs}{timing}{end}", 7)
    == Named { operator: Operator { ..scan, alias: "orders" }, column: 1 }
}

test "an operator that was never executed has no loops" {
  expect read_top("Sort  (cost=1.00..2.00 rows=1 width=8) (never executed)", 1).operator
    == Operator { line: 1, name: "Sort", table: none, loops: 0, per_loop: 0 }
}

test "the name has its index, and the table its schema and quotes but no alias" {
  expect name_and_table("Index Scan using pkey on shop.orders o")
    == ("Index Scan using pkey", "shop.orders")
  expect name_and_table(`Index Scan using "a on b" on "My shop"."x "" y" "an alias"`)
    == (`Index Scan using "a on b"`, `"My shop"."x "" y"`)
  expect name_and_table(`Seq Scan on "a (cost=1)"`) == ("Seq Scan", `"a (cost=1)"`)
  expect name_and_table(`Seq Scan on "a (never executed)"`) == ("Seq Scan", `"a (never executed)"`)
  expect name_and_table("Custom Scan (Columnar) on t") == ("Custom Scan (Columnar)", "t")
  expect name_and_table("Custom Scan (Columnar)") == ("Custom Scan (Columnar)", none)
}

test "an alias has no quotes or number at its end, and is the table's name if it's left out" {
  (written, alias) = each(
    ("shop.t_1", "t_1"),
    (`"a.b"."c.d"`, "c.d"),
    ("t_1 t_1_20", "t_1"),
    (`t "An alias_1"`, "An alias"),
    ("t e_", "e_"),
    ("t e_1x", "e_1x"),
    ("t _1", "_1"),
  )

  expect read_top("Scan on {written} {timing}", 1).operator.alias == alias
}

test "an operator with no timing is refused" {
  end = each("", "(cost=0.00..1.00 rows=1 width=8)", "(actual rows=1 loops=1)", "{timing} x")
  expect problem_in("  ->  Sort {end}") == :no_timing
  expect problem_in("  ->  Sort {timing[..each(0..41)]}") == :no_timing
}

test "a malformed operator is refused, by the same limits as in our own format" {
  expect problem_in(each("->", "->  {timing}", "->  on t {timing}")) == :no_name
  expect problem_in("->  Scan on {timing}") == :no_table
  expect problem_in("->  A (actual time=0..{each("", "-1", "0.0000001")} rows=1 loops=1)")
    == :bad_time
  expect problem_in("->  A (actual time=0..0 rows=1 loops={each("1.5", "9223372036854775808")})")
    == :bad_loops
  expect problem_in("->  A (actual time=0..0.000001 rows=1 loops=9223372036854775807)") is none
  expect problem_in("->  A (actual time=0..0.000002 rows=1 loops=9223372036854775807)")
    == :total_too_long
}

test "other lines are details, even if they look a little like operators" {
  detail = each(
    "",
    "(36 rows)",
    "-----",
    "Update on orders_1",
    "Worker 0:  actual time=0.012..30.900 rows=190000 loops=1",
    "Filter: (note = '-> x (never executed)'::text)",
    "Filter: (note = '{timing}'::text)",
    "Filter: (note = '(actual time=1..2 rows=1 loops=1'::text)",
  )

  expect read_line("{each("", "  ", "\t")}{detail}", 1) == :detail(detail)
}

test "a line that has a timing but no arrow is bad indentation" {
  start = each("", "  ", "  |  ->  ", "  →  ", "# ")
  expect problem_in("{start}Sort {each(timing, "(never executed)")}{each("", "\u{a0}")}")
    == :no_arrow
}

test "an operator's line has no second timing, outside double quotes" {
  (first, second) = (each(timing, "(never executed)"), each(timing, "(never executed)"))
  between = each("", "  ->  B ", ` Filter: (a = '"')  ->  B `)
  line = `Scan on "it's" ` + first + between + second
  expect problem_in("  ->  {line}") == :joined_lines
  expect read_top(line, 1) fails :joined_lines
  expect name_and_table(`Scan on "a "" ` + first + `"`) == ("Scan", `"a "" ` + first + `"`)
}

test "an operator in the middle of a detail or a label is refused, unless it's in quotes" {
  operator = "->  Sort {each(timing, "(never executed)")}"
  expect problem_in("  {each("Filter: (a = 'x')", "SubPlan 1")}  {operator}  Sort Key: a")
    == :joined_lines
  quote = each("'", `"`)
  expect problem_in("  Filter: (a -> {quote}{operator}{quote} = 1)") is none
}

test "nothing but spaces can come before an arrow or a name" {
  hidden = each("\t", "\r", "\u{a0}", "\u{200b}", "\u{1b}[1m", "\u{2800}")
  expect problem_in("  {hidden}->  Sort {timing}{each("", "\u{1b}[0m")}") == :not_spaces
  expect problem_in("  ->{hidden}  Sort {timing}") == :not_spaces
  expect read_top("{hidden}Sort {timing}", 1) fails :not_spaces
}

test "a line is UTF-8, and only blanks may follow a CR" {
  expect problem_in([0xff]) == :not_utf8
  expect problem_in("  Filter: x\r  ->  Sort {timing}") == :text_after_cr
  expect problem_in("  ->  Sort {timing}\r  Filter: x") == :text_after_cr
}
