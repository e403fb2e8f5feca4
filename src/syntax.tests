import unicode
import ./operator { Operator }
import ./problem { Problem }

fn problem_in(line: [u8]) -> Problem? {
  _ = read_line(line, 1) catch problem { return problem }
  none
}

test "a line has a depth, a name, a table, loops and a time" {
  scan = Operator { line: 7, name: "Seq Scan", table: "orders o", loops: 3, per_loop: 1_500_000 }
  expect read_line("    Seq  Scan on orders o loops=3 time=1.5 ", 7)
    == Line { depth: 2, item: :operator(scan) }
  expect scan.total() == 4_500_000 and scan.title() == "Seq Scan on orders o"
}

test "the table is optional, and the fields come in either order" {
  sort = Operator { line: 1, name: "Sort", table: none, loops: 0, per_loop: 0 }
  expect read_line("Sort time=0 loops=0", 1) == Line { depth: 0, item: :operator(sort) }
}

expect read_line(each("", " \t ", "# a comment", "   # at any depth"), 1) is none

test "indentation is pairs of spaces" {
  expect problem_in(each(" ", "   ") + "Sort loops=1 time=1") == :odd_indent
  expect problem_in(each("\t", "  \t\t", "\u{a0}", "  \u{2003} ") + "Sort loops=1 time=1")
    == :not_spaces
}

test "an invisible character can't hide some of the indentation" {
  expect problem_in("  {each("\u{200b}", "\u{feff}", "\u{200e}", "\u{2060}")}  Sort loops=1 time=1")
    == :not_spaces
}

test "nor can a control character, a color code or a blank Braille cell" {
  expect problem_in("  {each("\u{0}", "\u{7f}", "\u{1b}[1m", "\u{2800}")}  Sort loops=1 time=1")
    == :not_spaces
}

test "no character that a terminal doesn't draw is taken for the start of a name" {
  for code in 0..=0x10ffff {
    char = Char.of(u32(code)) else continue
    if unicode.char_width(char) > 0 and not char.is_unsafe_to_print() { continue }
    expect (code, problem_in("  {char}  Sort loops=1 time=1")) == (code, :not_spaces)
  }
}

test "of the characters that are drawn, just those that draw branches can't begin a name" {
  for code in 0x21..=0x27ff {
    char = Char.of(u32(code)) else panic("surrogates come later")
    is_drawn = unicode.is_printable(char) and unicode.char_width(char) > 0
    if not is_drawn or indentation_size("{char}") > 0 or char is '@' | '=' { continue }
    draws_branch = "|`\\-+>".contains("{char}") or char is '←'..='⇿' | '─'..='╿'
    problem = problem_in("  {char}Sort loops=1 time=1")
    expect (code, problem?.message.contains("indent with spaces alone"))
      == (code, if draws_branch { some(true) } else { none })
    expect problem_in("  A{char} {char} on {char} loops=1 time=1") is none
  }
}

test "a name may begin with a letter of any script, a digit or a symbol" {
  name = each("Sort", "Étape", "排序", "2-way Merge", "$group", "*SELECT*", "⋈")
  sort = Operator { line: 1, name, table: none, loops: 0, per_loop: 0 }
  expect read_line("  {name} loops=0 time=0", 1) == Line { depth: 1, item: :operator(sort) }
}

test "only blanks may follow a CR, on any kind of line" {
  line = each("# saved", "Sort loops=1 time=1", "@s:", "  @s")
  expect read_line("{line}\r \t\r", 1) == read_line(line, 1)
  expect problem_in("{line}\r{each("x", " #", "\r é\r", "\u{0}")}") == :text_after_cr
}

expect problem_in(each("\r# saved", "Sort\rloops=1 time=1")) == :text_after_cr
expect read_line(each("\r\u{a0}", "# saved\r\u{a0}"), 1) is none

test "a malformed operator is refused" {
  expect problem_in([0xff]) == :not_utf8
  expect problem_in("loops=1 time=1") == :no_name
  expect problem_in("on orders loops=1 time=1") == :no_name
  expect problem_in("Scan on loops=1 time=1") == :no_table
  expect problem_in("Sort time=1") == :no_loops
  expect problem_in("Sort loops=1") == :no_time
  expect problem_in("Sort loops=1 time=1 rows=5") == :unknown_field
  expect problem_in("Sort loops=1 time=1 ms") == :unknown_field
  expect problem_in("Sort loops=1 time=1 loops=1") == :repeated_field
  expect problem_in("Sort loops=1 time=1 time=1") == :repeated_field
  expect problem_in("Sort loops=-1 time=1") == :bad_loops
  expect problem_in("Sort loops=1.5 time=1") == :bad_loops
  expect problem_in("Sort loops=9223372036854775808 time=0") == :bad_loops
  expect problem_in("Sort loops=1 time=-1") == :bad_time
  expect problem_in("Sort loops=9223372036854775807 time=0.000001") is none
  expect problem_in("Sort loops=9223372036854775807 time=0.000002") == :total_too_long
}

test "a line that begins with @ is a subplan's heading, or a reference to one" {
  expect read_line("@recent:", 1) == Line { depth: 0, item: :heading("recent") }
  expect read_line("  @recent", 1) == Line { depth: 1, item: :reference("recent", none) }
  expect read_line("  @recent loops=3", 1) == Line { depth: 1, item: :reference("recent", 3) }
  expect problem_in(each("@", "@:", "@a b", "@a: loops=1", "@a time=1", "@a loops=1 time=1"))
    == :bad_subplan_line
  expect problem_in("@a loops=x") == :bad_loops
}
