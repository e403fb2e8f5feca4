// Reads PostgreSQL's EXPLAIN ANALYZE output, as the trees that our own format would have for it.
import ./charges { Call, Node }
import ./outline { Reference, Tree }
import ./postgres/lines { is_preamble }
import ./postgres/listing { read_listing }
import ./postgres/references { find_references }
import ./postgres/workers { scaled_operator }
import ./syntax

// Returns the position of the plan's top line, or none if the file isn't PostgreSQL's.
pub fn find_top(lines: [[u8]]) -> Size? {
  top = try lines.find_where(line => not is_preamble(line.utf8_lossy()))
  is_marked = ["(cost=", "(actual time=", "(actual rows="].any(mark => lines[top].contains(mark))
  if is_marked and not is_own_format(lines[top]) { top } else { none }
}

// A line of ours can have a mark, as in `Sort (actual time=5 loops=1`, but can't end in a timing.
fn is_own_format(line: [u8]) -> Bool {
  _ = syntax.read_line(line, 1) catch _ { return false }
  true
}

// Where an operator is, among the trees and among its tree's nodes.
type Place { tree: Size, node: Size }

// A subplan is named by its position, since several may have the same label.
pub fn read_trees(lines: [[u8]], top: Size) -> List<Tree> {
  listing = read_listing(lines, top)
  references = find_references(listing)
  referred_to = Set.of(references.map(((_, subplan)) => subplan))
  var trees: List<Tree> = [Tree { line: top + 1, name: none }], places = List<Place>()
  for at, entry in listing.entries {
    var tree: Size = 0, calls = List<Call>()
    if referred_to.has(at) and entry.label is some(label) {
      tree = trees.size
      trees.push(Tree { line: label.line, name: "{at}" })
    } else if entry.parent is some(parent) {
      tree = places[parent].tree
      calls.push(Call { caller: places[parent].node })
    }

    places.push(Place { tree, node: trees[tree].nodes.size })
    trees[tree].nodes.push(Node { operator: scaled_operator(listing, at), calls })
  }

  for (caller, subplan) in references {
    (line, place) = (listing.entries[caller].operator.line, places[caller])
    call = Call { caller: place.node }
    trees[place.tree].references.push(Reference { line, name: "{subplan}", call })
  }

  trees
}
