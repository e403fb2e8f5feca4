// Reads the indentation of a PostgreSQL plan, which says what each operator is listed under.
import ../operator { Operator }
import ../problem { Problem, Refusal }
import ./lines { Label, Line, Named, check_preamble, read_line, read_top }

const indent = 2

pub data Entry {
  operator: Operator,
  name_column: Size,
  parent: Size? = none,  // This is a position in the listing. Only the top operator has none.
  label: Label? = none,
  details: Text = "",
}

pub type Listing {
  pub readonly entries: List<Entry>,  // These are in the file's order.
  waiting: (Label, Size)? = none,     // A label whose operator hasn't come yet, and its parent.
}

pub fn read_listing(lines: [[u8]], top: Size) -> Listing {
  for index in 0..top { on_line(index, _ => check_preamble(lines[index])) }
  var listing = Listing(on_line(top, number => read_top(lines[top], number)))
  for index in top + 1..lines.size {
    on_line(index, number => listing.add(read_line(lines[index], number)))
  }

  listing.check_no_label_waits()
  listing
}

// Gives `action` a line's number, and refuses that line if it finds a problem.
fn on_line<T>(index: Size, action: fn(Int) -> T fails Problem | Refusal) -> T {
  number = index + 1
  action(number) catch Problem(problem) { fail Refusal { line: number, problem } }
}

fn Listing.new(top: Named) -> Listing {
  Listing { entries: [Entry { operator: top.operator, name_column: top.column }] }
}

fn Listing.add(edit self, line: Line) {
  match line {
    :arrow(column, named) => {
      entry = Entry { operator: named.operator, name_column: named.column }
      if @waiting is some((label, parent)) and column == label.column + indent {
        @entries.push(Entry { ..entry, parent, label })
        @waiting = none
      } else {
        parent = @parent_at(column)
        @check_no_label_waits()
        @entries.push(Entry { ..entry, parent })
      }
    }
    :label(label) => {
      parent = @parent_at(label.column)
      @check_no_label_waits()
      @waiting = (label, parent)
    }
    :detail(text) => @entries[@entries.size - 1].details.add("{text}\n")
  }
}

// Finds the parent of what starts in this column. It's the latest operator, or one above that. A
// label ends the branch before it, so after one the search begins at its parent.
fn Listing.parent_at(self, column: Size) -> Size {
  var at = @waiting?.1 else Size(@entries.size - 1)
  while @entries[at].name_column + indent != column {
    at = @entries[at].parent else fail Problem.misplaced
  }

  at
}

fn Listing.check_no_label_waits(self) {
  if @waiting is some((label, _)) { fail Refusal { line: label.line, problem: :empty_label } }
}

// Returns this position, and then that of each operator above it. Each level is indented further,
// so this takes no longer than reading the operator's line did.
pub fn Listing.path_to_top(self, from: Size) -> List<Size> {
  var path: List<Size> = [from], at = from
  while @entries[at].parent is some(parent) {
    path.push(parent)
    at = parent
  }

  path
}

// For each operator, the position after the last that's listed below it.
pub fn Listing.branch_ends(self) -> List<Size> {
  var ends = List.filled_by(@entries.size, at => Size(at + 1))
  for at, entry in reverse @entries {
    if entry.parent is some(parent) { ends[parent] = max(ends[parent], ends[at]) }
  }

  ends
}

// For each Gather that has this operator in its input, returns its position and its input's. The
// nearest comes first.
pub fn Listing.gathers_above(self, from: Size) -> List<(Size, Size)> {
  @path_to_top(from).filter_map(input => {
    parent = try @entries[input].parent
    is_gather = @entries[parent].operator.name is "Gather" | "Gather Merge"
    if is_gather and @entries[input].label is none { some((parent, input)) } else { none }
  })
}
