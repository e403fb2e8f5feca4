// One step of a query plan, as its line describes it.
import ./nanos { Elapsed, Nanos, Total }

pub type Loops = Int where it >= 0

pub data Operator {
  line: Int,
  name: Text,
  table: Text?,
  alias: Text? = none,    // What a PostgreSQL query calls the table. It's only used for matching.
  loops: Loops,           // These cover the whole run, and not one loop of the parent.
  per_loop: Elapsed,      // This includes the operator's children.
  scaled: Total? = none,  // The time that was waited for it, if several processes ran it at once.
}

pub spec fn total_of(operator: Operator) -> Int {
  if operator.scaled is some(total) { total } else { operator.per_loop * operator.loops }
}

pub fn Operator.total(self) -> Nanos {
  claim result == total_of(self)

  @scaled else (i128(@per_loop) * @loops)
}

pub fn Operator.title(self) -> Text {
  if @table is some(table) { "{@name} on {table}" } else { @name }
}
