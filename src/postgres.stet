// Reads PostgreSQL's EXPLAIN ANALYZE output, as the trees that our own format would have for it.
import ./charges { Call, Node }
import ./outline { Tree }
import ./postgres/lines { is_preamble }
import ./postgres/listing { read_listing }
import ./syntax

// Returns the position of the plan's top line, or none if the file isn't PostgreSQL's.
pub fn find_top(lines: [[u8]]) -> Size? {
  top = try lines.find_where(line => not is_preamble(line.utf8_lossy()))
  is_marked = ["(cost=", "(actual time=", "(actual rows="].any(mark => lines[top].contains(mark))
  if is_marked and not is_own_format(lines[top]) { top } else { none }
}

// A line of ours can have a mark, as in `Sort (actual time=5 loops=1`, but can't end in a timing.
fn is_own_format(line: [u8]) -> Bool {
  _ = syntax.read_line(line, 1) catch _ { return false }
  true
}

pub fn read_trees(lines: [[u8]], top: Size) -> List<Tree> {
  nodes = read_listing(lines, top).entries.map(entry => Node {
    operator: entry.operator,
    calls: if entry.parent is some(caller) { [Call { caller }] } else { [] },
  })

  [Tree { line: top + 1, name: none, nodes }]
}
