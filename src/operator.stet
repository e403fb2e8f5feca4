// One step of a query plan, as its line describes it.
import ./nanos { Elapsed, Nanos, Total }
import ./problem { Problem }

pub type Loops = Int where it >= 0

pub data Operator {
  line: Int,
  name: Text,
  table: Text?,
  alias: Text? = none,    // What a PostgreSQL query calls the table. It's only used for matching.
  loops: Loops,           // These cover the whole run, and not one loop of the parent.
  per_loop: Elapsed,      // This includes the operator's children.
  scaled: Total? = none,  // The time that was waited for it, if several processes ran it at once.
}

pub spec fn total_of(operator: Operator) -> Int {
  if operator.scaled is some(total) { total } else { operator.per_loop * operator.loops }
}

pub fn Operator.total(self) -> Nanos {
  claim result == total_of(self)

  @scaled else (i128(@per_loop) * @loops)
}

pub fn Operator.title(self) -> Text {
  if @table is some(table) { "{@name} on {table}" } else { @name }
}

// Cuts the words of a title at the first `on`, in either format. Returns the name, and the words
// after `on`, which begin with the table. There are none of those if there's no `on`.
pub fn cut_title(words: [Str]) -> (Text, [Str]) {
  name = words[..words.find("on") else words.size]
  if name.is_empty() { fail Problem.no_name }
  if words.size == name.size + 1 { fail Problem.no_table }
  (name.join(" "), words[min(name.size + 1, words.size)..])
}

// Makes the operator that a line gives, in either format, unless its total is too long.
pub fn Operator.new(
  line: Int,
  take name: Text,
  take table: Text?,
  loops: Loops,
  per_loop: Elapsed,
  take alias: Text? = none,
) -> Operator {
  if per_loop.checked_mul(loops) is none { fail Problem.total_too_long }
  Operator { line, name, table, alias, loops, per_loop }
}
