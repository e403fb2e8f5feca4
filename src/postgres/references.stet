// Works out who ran each CTE and InitPlan. PostgreSQL often lists one under another operator.
import ../problem { Refusal }
import ./listing { Listing }
import ./mentions { mentions }
import ./quotes { as_in_label }

// Returns the positions of each operator that refers to a subplan, and of that subplan's top.
// They're in the file's order, and none is repeated.
pub fn find_references(listing: Listing) -> List<(Size, Size)> {
  subplans = Subplans(listing)
  var references = Set<(Size, Size)>()
  for at, entry in listing.entries {
    if entry.operator.name == "CTE Scan" and entry.operator.table is some(table) {
      cte = subplans.nearest_cte(as_in_label(table), at, listing)
        else fail Refusal { line: entry.operator.line, problem: :unknown_cte }
      references.add((at, cte))
    }

    named = subplans.init_plans_named(entry.details).filter(top => not subplans.contains(top, at))
    if named.is_empty() { continue }

    // A Gather runs an InitPlan from outside its input, and hands the result to its workers.
    gathers = listing.gathers_above(at)
    for top in named {
      outermost = gathers.last_where(((_, input)) => not subplans.contains(input, top))
      references.add((outermost?.0 else at, top))
    }
  }

  references.keys().sorted()
}

// A subplan is known by its top operator's position.
type Subplans {
  ends: List<Size>,  // For each operator, the position after the last that's listed below it.
  ctes: Map<Text, Map<Size, List<Size>>> = Map(),  // These are by name, and then by parent.
  init_plans: Map<Text, List<Size>> = Map(),
}

fn Subplans.new(listing: Listing) -> Subplans {
  var subplans = Subplans { ends: listing.branch_ends() }
  for at, entry in listing.entries {
    parent = entry.parent else continue
    label = entry.label else continue
    match label.kind {
      :subplan => {}
      :cte(name) => subplans.ctes.get_or_insert(name, Map()).get_or_insert(parent, []).push(at)
      :init_plan(names) => for name in names {
        subplans.init_plans.get_or_insert(name, []).push(at)
      }
    }
  }

  subplans
}

fn Subplans.contains(self, top: Size, at: Size) -> Bool { top <= at < @ends[top] }

fn Subplans.init_plans_named(self, details: Str) -> List<Size> {
  var named = List<Size>()
  for name in mentions(details) {
    if @init_plans.get(name) is some(tops) { named.extend(tops) }
  }

  named
}

fn Subplans.nearest_cte(self, name: Str, scan: Size, listing: Listing) -> Size? {
  by_parent = try @ctes.get(name)
  for parent in listing.path_to_top(scan) {
    listed = by_parent.get(parent) else continue

    // Nested WITHs can leave one operator with two of a name, and the inner one comes later.
    earlier = listed[..listed.partition_point(cte => @ends[cte] <= scan)]
    if (earlier.last() else listed.last_where(cte => cte > scan)) is some(cte) { return cte }
  }

  none
}
