// Works out who ran each CTE, since PostgreSQL often lists one under an operator that didn't.
import ../problem { Refusal }
import ./lines { trim_blanks }
import ./listing { Listing }

// Returns the positions of each operator that refers to a subplan, and of that subplan's top.
pub fn find_references(listing: Listing) -> List<(Size, Size)> {
  subplans = Subplans(listing)
  var references = List<(Size, Size)>()
  for at, entry in listing.entries {
    if entry.operator.name == "CTE Scan" and entry.operator.table is some(table) {
      cte = subplans.nearest_cte(unquoted(table), at, listing)
        else fail Refusal { line: entry.operator.line, problem: :unknown_cte }
      references.push((at, cte))
    }
  }

  references
}

// A subplan is known by its top operator's position.
type Subplans {
  ends: List<Size>,  // For each operator, the position after the last that's listed below it.
  ctes: Map<Text, Map<Size, List<Size>>> = Map(),  // These are by name, and then by parent.
}

fn Subplans.new(listing: Listing) -> Subplans {
  var subplans = Subplans { ends: listing.branch_ends() }
  for at, entry in listing.entries {
    parent = entry.parent else continue
    if entry.label?.kind is some(:cte(name)) {
      subplans.ctes.get_or_insert(name, Map()).get_or_insert(parent, []).push(at)
    }
  }

  subplans
}

fn Subplans.nearest_cte(self, name: Str, scan: Size, listing: Listing) -> Size? {
  by_parent = try @ctes.get(name)
  for parent in listing.path_to_top(scan) {
    listed = by_parent.get(parent) else continue

    // Nested WITHs can leave one operator with two of a name, and the inner one comes later.
    earlier = listed[..listed.partition_point(cte => @ends[cte] <= scan)]
    if (earlier.last() else listed.last_where(cte => cte > scan)) is some(cte) { return cte }
  }

  none
}

// Returns a name as a label gives it, with no quotes, and no blanks at either end.
fn unquoted(name: Str) -> Text {
  inside = name.strip_prefix(`"`)?.strip_suffix(`"`) else name
  trim_blanks(inside).replace(`""`, `"`)
}
