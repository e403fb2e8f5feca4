// One step of a query plan, as its line describes it.
import ./nanos { Elapsed, Nanos }

pub type Loops = Int where it >= 0

pub data Operator {
  line: Int,
  name: Text,
  table: Text?,
  loops: Loops,       // These cover the whole run, and not one loop of the parent.
  per_loop: Elapsed,  // This includes the operator's children.
}

pub fn Operator.total(self) -> Nanos {
  claim result == @per_loop * @loops

  i128(@per_loop) * @loops
}

pub fn Operator.title(self) -> Text {
  if @table is some(table) { "{@name} on {table}" } else { @name }
}
