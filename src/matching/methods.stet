// Finds the pairs that a change in the joins' methods may have crossed.
import splitmix
import ../pairing { Pairing, Side }
import ./steps { Fingerprint, Step, all_marks_below, marks_above }

// `pairs` has the pairs that have no table of their own, and that are certain or alike. `sources`
// stands for the paired tables below each step, so a join keeps it whatever its method.
pub fn crossed_by_methods(
  pairing: Pairing,
  steps: [Step],
  pairs: [(Size, Size)],
  sources: [Fingerprint],
) -> List<(Size, Size)> {
  sound = pairs.filter(((before, after)) => {
    pairing.doubt(:before, before) is none or sources[before] == sources[after]
  })

  changed = with_changed_methods(steps, sound, sources)
  joins = pairs.filter(((before, after)) => {
    pairing.doubt(:before, before) == :alike
      and sources[before] != sources[after]
      and [before, after].all(at => steps[at].is_join() and changed.has(sources[at]))
  })

  joins + left_their_joins(steps, pairs, changed, sources)
}

// Returns the sources that each plan has a join of, apart from these pairs.
fn with_changed_methods(
  steps: [Step],
  pairs: [(Size, Size)],
  sources: [Fingerprint],
) -> Set<Fingerprint> {
  var is_left = steps.map(step => step.is_join()), by_side = [Set<Fingerprint>(), Set()]
  for (before, after) in pairs { (is_left[before], is_left[after]) = (false, false) }
  for at, step in steps {
    if is_left[at] { by_side[Int(step.side)].add(sources[at]) }
  }

  by_side[0].intersection(by_side[1])
}

// A Hash or a Sort comes and goes with its join's method. So this returns the pairs with one input
// that are below a changed join in just one plan, unless a scan below them says which they are.
fn left_their_joins(
  steps: [Step],
  pairs: [(Size, Size)],
  changed: Set<Fingerprint>,
  sources: [Fingerprint],
) -> List<(Size, Size)> {
  marks = List.filled_by(steps.size, at => {
    if steps[at].is_join() and changed.has(sources[at]) { splitmix.mix(sources[at]) } else { 0 }
  })

  fed = marks_above(steps, marks, List.filled(steps.size, false))
  strays = pairs.filter(((before, after)) => {
    fed[before] != fed[after]
      and [before, after].all(at => steps[at].input_count == 1 and sources[at] != 0)
  })

  if strays.is_empty() { return [] }
  lone_scans = lone_scans_below(steps)
  strays.filter(((before, after)) => lone_scans[before] == 0 or lone_scans[after] == 0)
}

// For each step, counts the scans below it that look like no other in their plan.
fn lone_scans_below(steps: [Step]) -> List<u64> {
  keys = steps.map(step => (step.side, step.label()))
  var counts = Map<(Side, Size), Int>()
  for key in keys { counts.increment(key) }
  all_marks_below(steps, List.filled_by(steps.size, at => {
    u64(Int(steps[at].operator.table is not none and counts.get(keys[at]) == 1))
  }))
}
