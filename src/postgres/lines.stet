// Reads one line of PostgreSQL's EXPLAIN ANALYZE output, without looking at the lines around it.
import ../blanks { check_line_end, indentation_size, starts_visibly, trim_blanks }
import ../nanos
import ../operator { Operator, cut_title }
import ../problem { Problem }
import ./mentions { mentions }
import ./quotes { any_quote, name_quote, outside, split_names, without_quotes }

const arrow = "->"

// An operator, and the column where its name starts. Columns are counted from 0.
pub data Named { operator: Operator, column: Size }

pub type Kind =
  | subplan
  | cte(name: Text)
  | init_plan(names: List<Text>)  // Details may call it by its own name, or by a result's.

pub data Label { line: Int, column: Size, kind: Kind }

pub type Line = arrow(column: Size, Named) | label(Label) | detail(Text)

// Whether a line may come before the plan: psql's heading or its dashes, a comment or a blank line.
pub fn is_preamble(line: Str) -> Bool {
  content = trim_blanks(line)
  content == "QUERY PLAN" or content.starts_with("#") or content.bytes.all(byte => byte == '-')
}

pub fn check_preamble(bytes: [u8]) { check_line_end(bytes.utf8() else fail Problem.not_utf8) }

pub fn read_top(bytes: [u8], number: Int) -> Named {
  text = bytes.utf8() else fail Problem.not_utf8
  if text[skip_spaces(text, 0)..].starts_with(arrow) { fail Problem.misplaced }
  read_named(text, 0, number)
}

// Reads any line after the top one.
pub fn read_line(bytes: [u8], number: Int) -> Line {
  text = bytes.utf8() else fail Problem.not_utf8
  content = trim_blanks(text)
  if content.starts_with(arrow) {
    column = skip_spaces(text, 0)
    return :arrow(column, read_named(text, column + arrow.size, number))
  }

  label =
    read_label(content).map(kind => Label { line: number, column: skip_spaces(text, 0), kind })
  check_line_end(text)

  // Any of these may be an operator, which would be lost if it were taken for a detail.
  if not content.is_empty() and not starts_visibly(content) { fail Problem.not_spaces }
  if cut_timing(content) is not none { fail Problem.no_arrow }
  if outside(any_quote, content).cut_text(arrow).1 is some(rest) and has_timing(rest) {
    fail Problem.joined_lines
  }

  if label is some(found) { :label(found) } else { :detail(content) }
}

fn read_label(content: Str) -> Kind? {
  match content.cut(' ') {
    ("SubPlan", some(_)) => :subplan
    ("CTE", some(name)) => :cte(trim_blanks(name))
    ("InitPlan", some(_)) => :init_plan(mentions(content).map(name => Text(name)))
    else => none
  }
}

// Returns the column of the first character from here on that isn't a space. It has to be drawn.
fn skip_spaces(text: Str, from: Size) -> Size {
  column = text.bytes.skip(from, " ")
  rest = text[column..]
  if indentation_size(rest) == rest.size { fail Problem.no_name }
  if indentation_size(rest) > 0 or not starts_visibly(rest) { fail Problem.not_spaces }
  column
}

// Reads `NAME [on TABLE [ALIAS]] [(cost=…)] TIMING`, after any spaces.
fn read_named(text: Str, from: Size, line: Int) -> Named {
  column = skip_spaces(text, from)
  check_line_end(text)
  (title, timing) = cut_timing(trim_blanks(text[column..])) else fail Problem.no_timing
  if has_timing(outside(name_quote, title)) { fail Problem.joined_lines }
  words = split_names(without_costs(title), ' ')
  (name, after_on) = cut_title(words)
  table: Text? = after_on.first().map(word => Text(word))
  alias = table.map(written => alias_of(written, after_on.get(1)))

  loops = timing.loops.parse_digits(10) else fail Problem.bad_loops
  per_loop = nanos.read(timing.per_loop) else fail Problem.bad_time
  Named { operator: Operator(line, name, table, loops, per_loop, alias), column }
}

// PostgreSQL leaves out an alias that's the table's name, and numbers one that's used again. It
// adds quotes only where they're needed, so `"order"` is followed by `order_1`.
fn alias_of(table: Str, written: Str?) -> Text {
  alias = written else return without_quotes(split_names(table, '.').last() else table)
  name = without_quotes(alias)
  (stem, some(ending)) = name.cut_last('_') else return name
  is_numbered = not stem.is_empty() and ending.parse_digits(10) is not none
  if is_numbered { stem } else { name }
}

type Timing { per_loop: Str, loops: Str }

// Returns what precedes the timing that a line ends in, and the timing's numbers as written.
fn cut_timing(content: Str) -> (Str, Timing)? {
  (before, inside) = try cut_parentheses(content)
  if inside == "never executed" { return (before, Timing { per_loop: "0", loops: "0" }) }

  ["actual", time, rows, loops] = inside.words().list() else return none
  if not rows.starts_with("rows=") { return none }
  (_, per_loop) = (try time.strip_prefix("time=")).cut_text("..")
  (before, Timing { per_loop: try per_loop, loops: try loops.strip_prefix("loops=") })
}

fn has_timing(text: Str) -> Bool {
  text.contains("(actual time=") or text.contains("(never executed)")
}

fn without_costs(title: Str) -> Str {
  (before, inside) = cut_parentheses(title.trim_end()) else return title
  if inside.starts_with("cost=") { before } else { title }
}

const closers = ascii_set(")'\"")

// Cuts off the parentheses that end a text, unless they hold others or may have begun in a quote.
fn cut_parentheses(text: Str) -> (Str, Str)? {
  (before, some(inside)) = (try text.strip_suffix(")")).cut_last('(') else return none
  if inside.bytes.find_in(closers) is not none { return none }
  (before, inside)
}
