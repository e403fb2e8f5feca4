// The operators of both plans in one list, which is how the matcher sees them.
import splitmix
import ./nanos { Nanos }
import ./operator { Operator }
import ./pairing { Side }
import ./plan { Plan }

pub data Step {
  side: Side,
  position: Size,  // This is in its own plan.
  operator: Operator,
  own: Nanos,
  callers: List<Size>,  // These are in the list of steps, and come before this one.
  input_count: Size = 0,
  alias: Text? = none,       // It has its operator's, if that picks it out from like scans.
  is_suspect: Bool = false,  // An earlier try at pairing found that it had moved or been replaced.
}

// Steps that differ in this can be told apart without looking at any others.
pub fn Step.label(self) -> (Text, Text?) { (@operator.title(), @alias) }

pub fn Step.is_join(self) -> Bool { @input_count > 1 and @operator.table is none }

// The earlier plan's steps come first.
pub fn steps_of(before: Plan, after: Plan) -> List<Step> {
  var steps = List<Step>()
  add_steps(edit steps, before, :before)
  add_steps(edit steps, after, :after)
  keep_telling_aliases(edit steps)
  steps
}

// Among scans with one name and table, an alias picks out two if they alone have it, one in each
// plan. If there are no others, they're a pair without it.
fn keep_telling_aliases(edit steps: [Step]) {
  var by_title = Map<Text, List<Size>>()
  for at, step in steps {
    if step.operator.table is not none {
      by_title.get_or_insert(step.operator.title(), []).push(at)
    }
  }

  for _, scans in by_title {
    if scans.size <= 2 { continue }
    for alias, holders in scans.group_by(at => copy steps[at].operator.alias) {
      if holders is [first, second] and steps[first].side != steps[second].side {
        for at in holders { steps[at].alias = alias }
      }
    }
  }
}

fn add_steps(edit steps: List<Step>, plan: Plan, side: Side) {
  top = steps.size
  for position, node in plan.nodes {
    callers = node.calls.map(call => Size(top + call.caller))
    for caller in callers { steps[caller].input_count += 1 }
    steps.push(Step { side, position, operator: node.operator, own: plan.own[position], callers })
  }
}

// Stands for a collection of numbers. Fingerprints are combined by adding them, so the order of a
// join's inputs makes no difference, and the empty collection is 0.
pub type Fingerprint = u64

pub fn fingerprint_of(number: Size) -> Fingerprint { splitmix.mix(u64(number) + 1) }

// For each step, combines the marks of all that it runs, directly or not. Here and in
// `marks_above`, a detached step is treated as having no callers.
pub fn marks_below(steps: [Step], marks: [Fingerprint], is_detached: [Bool]) -> List<Fingerprint> {
  var below = List.filled(steps.size, u64(0))
  for at, step in reverse steps {
    if is_detached[at] { continue }
    for caller in step.callers { below[caller] = below[caller] +% below[at] +% marks[at] }
  }

  below
}

// The same, following every reference.
pub fn all_marks_below(steps: [Step], marks: [Fingerprint]) -> List<Fingerprint> {
  marks_below(steps, marks, List.filled(steps.size, false))
}

// For each step, combines the marks of all that run it, directly or not.
pub fn marks_above(steps: [Step], marks: [Fingerprint], is_detached: [Bool]) -> List<Fingerprint> {
  var above = List.filled(steps.size, u64(0))
  for at, step in steps {
    if is_detached[at] { continue }
    for caller in step.callers { above[at] = above[at] +% above[caller] +% marks[caller] }
  }

  above
}
