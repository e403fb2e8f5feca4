// Reads the indentation of a PostgreSQL plan, which says what each operator is listed under.
import ../operator { Operator }
import ../problem { Problem, Refusal }
import ./lines { Label, Line, Named, check_preamble, read_line, read_top }

const indent = 2

pub data Entry {
  operator: Operator,
  name_column: Size,
  parent: Size? = none,  // This is a position in the listing. Only the top operator has none.
  label: Label? = none,
  details: Text = "",
}

pub type Listing {
  pub readonly entries: List<Entry>,  // These are in the file's order.
  waiting: (Label, Size)? = none,     // A label whose operator hasn't come yet, and its parent.
}
  claim @entries.size > 0 and @entries[0].parent is none

  // Each other operator is in its parent's branch, which nothing between the two has ended.
  claim every at in 1..@entries.size {
    @entries[at].parent is some(parent) and is_open(@entries, parent, at + 1) and parent < at
  }

  claim if @waiting is some((label, parent)) {
    is_open(@entries, parent, @entries.size) and @entries[parent].name_column + 2 == label.column
  }

// Whether all the names after this operator's, up to `end`, are further right than it is.
spec fn is_open(entries: [Entry], top: Int, end: Int) -> Bool {
  0 <= top < end <= entries.size
    and every at in top + 1..end { entries[at].name_column > entries[top].name_column }
}

pub fn read_listing(lines: [[u8]], top: Size) -> Listing {
  for index in 0..top { on_line(index, _ => check_preamble(lines[index])) }
  var listing = Listing(on_line(top, number => read_top(lines[top], number)))
  for index in top + 1..lines.size {
    on_line(index, number => listing.add(read_line(lines[index], number)))
  }

  listing.check_no_label_waits()
  listing
}

// Gives `action` a line's number, and refuses that line if it finds a problem.
fn on_line<T>(index: Size, action: fn(Int) -> T fails Problem | Refusal) -> T {
  number = index + 1
  action(number) catch Problem(problem) { fail Refusal { line: number, problem } }
}

fn Listing.new(top: Named) -> Listing {
  Listing { entries: [Entry { operator: top.operator, name_column: top.column }] }
}

fn Listing.add(edit self, line: Line) {
  require if line is :arrow(column, named) { column < named.column }

  // Each arrow adds one operator, and no line changes an earlier one or its parent.
  claim if succeeds {
    @entries.size == (old @entries).size + Int(line is :arrow(_, _))
  }

  claim if succeeds {
    every at, entry in old @entries {
      @entries[at].operator == entry.operator and @entries[at].parent == entry.parent
    }
  }

  // The arrow is two columns right of its parent's name, or of a label that is.
  claim if succeeds and line is :arrow(column, named) {
    @entries.last() is some(entry)
      and entry.operator == named.operator
      and entry.name_column == named.column
      and entry.label == (old @waiting)?.0
      and entry.parent is some(parent)
      and column == @entries[parent].name_column + if entry.label is none { 2 } else { 4 }
  }

  // A label is accepted only if the last one has its operator, and it takes just the next arrow.
  claim if succeeds {
    match line {
      :label(label) => old @waiting is none and @waiting?.0 == label
      :arrow(_, _) => @waiting is none
      :detail(_) => @waiting == old @waiting
    }
  }

  match line {
    :arrow(column, named) => {
      entry = Entry { operator: named.operator, name_column: named.column }
      if @waiting is some((label, parent)) and column == label.column + indent {
        @entries.push(Entry { ..entry, parent, label })
        @waiting = none
      } else {
        parent = @parent_at(column)
        @check_no_label_waits()
        @entries.push(Entry { ..entry, parent })
      }
    }
    :label(label) => {
      parent = @parent_at(label.column)
      @check_no_label_waits()
      @waiting = (label, parent)
    }
    :detail(text) => @entries[@entries.size - 1].details.add("{text}\n")
  }
}

// Finds the parent of what starts in this column. It's the latest operator, or one above that. A
// label ends the branch before it, so after one the search begins at its parent.
fn Listing.parent_at(self, column: Size) -> Size {
  claim if succeeds {
    is_open(@entries, result, @entries.size) and @entries[result].name_column + 2 == column
  }

  var at = @waiting?.1 else Size(@entries.size - 1)
  while @entries[at].name_column + indent != column {
    at = @entries[at].parent else fail Problem.misplaced
  }

  at
}

fn Listing.check_no_label_waits(self) {
  if @waiting is some((label, _)) { fail Refusal { line: label.line, problem: :empty_label } }
}

// Returns this position, and then that of each operator above it. Each level is indented further,
// so this takes no longer than reading the operator's line did.
pub fn Listing.path_to_top(self, from: Size) -> List<Size> {
  var path: List<Size> = [from], at = from
  while @entries[at].parent is some(parent) {
    path.push(parent)
    at = parent
  }

  path
}

// For each operator, the position after the last that's listed below it.
pub fn Listing.branch_ends(self) -> List<Size> {
  var ends = List.filled_by(@entries.size, at => Size(at + 1))
  for at, entry in reverse @entries {
    if entry.parent is some(parent) { ends[parent] = max(ends[parent], ends[at]) }
  }

  ends
}

// For each Gather that has this operator in its input, returns its position and its input's. The
// nearest comes first.
pub fn Listing.gathers_above(self, from: Size) -> List<(Size, Size)> {
  @path_to_top(from).filter_map(input => {
    parent = try @entries[input].parent
    is_gather = @entries[parent].operator.name is "Gather" | "Gather Merge"
    if is_gather and @entries[input].label is none { some((parent, input)) } else { none }
  })
}
