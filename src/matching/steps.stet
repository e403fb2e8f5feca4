// The operators of both plans in one list, which is how the matcher sees them.
import splitmix
import ../nanos { Nanos }
import ../operator { Operator }
import ../pairing { Side }
import ../plan { Plan }

// Texts are slow to look up again and again, so `title`, `table` and `alias` are numbers for them.
// No number is used for two of those.
pub data Step {
  side: Side,
  position: Size,  // This is in its own plan.
  operator: Operator,
  title: Size,
  table: Size?,
  // This goes with the title, and only if it picks the step out from like scans.
  alias: Size? = none,
  own: Nanos,
  callers: List<Size>,  // These are in the list of steps, and come before this one.
  input_count: Size = 0,
  is_suspect: Bool = false,  // An earlier try at pairing found that it had moved or been replaced.
}

// Steps that differ in this can be told apart without looking at any others.
pub fn Step.label(self) -> Size { @alias else @title }

pub fn Step.is_join(self) -> Bool { @input_count > 1 and @table is none }

type Name = title(Text) | table(Text) | alias(title: Size, Text)

// The earlier plan's steps come first.
pub fn steps_of(before: Plan, after: Plan) -> List<Step> {
  var steps = List<Step>(), numbers = Map<Name, Size>()
  add_steps(edit steps, before, :before, edit numbers)
  add_steps(edit steps, after, :after, edit numbers)
  add_aliases(edit steps, edit numbers)
  steps
}

fn add_steps(edit steps: List<Step>, plan: Plan, side: Side, edit numbers: Map<Name, Size>) {
  top = steps.size
  for position, node in plan.nodes {
    operator = node.operator
    title = number_of(:title(operator.title()), edit numbers)
    table = operator.table.map(name => number_of(:table(name), edit numbers))
    callers = node.calls.map(call => Size(top + call.caller))
    for caller in callers { steps[caller].input_count += 1 }
    steps.push(Step { side, position, operator, title, table, own: plan.own[position], callers })
  }
}

fn number_of(take name: Name, edit numbers: Map<Name, Size>) -> Size {
  numbers.get_or_insert(name, numbers.size)
}

// Among scans with one name and table, an alias picks out two if they alone have it, one in each
// plan. If there are no others, they're a pair without it.
fn add_aliases(edit steps: [Step], edit numbers: Map<Name, Size>) {
  var counts = List.filled(numbers.size, 0), holders = Map<Size, List<Size>>()
  for step in steps { counts[step.title] += 1 }
  for at, step in steps {
    if counts[step.title] > 2 and step.operator.alias is some(alias) {
      holders.get_or_insert(number_of(:alias(step.title, alias), edit numbers), []).push(at)
    }
  }

  for alias, group in holders {
    if group is [first, second] and steps[first].side != steps[second].side {
      for at in group { steps[at].alias = alias }
    }
  }
}

// Stands for a collection of numbers. Fingerprints are combined by adding them, so the order of a
// join's inputs makes no difference, and the empty collection is 0.
pub type Fingerprint = u64

pub fn fingerprint_of(number: Size) -> Fingerprint { splitmix.mix(u64(number) + 1) }

// For each step, combines the marks of all that it runs, directly or not. Here and in
// `marks_above`, a detached step is treated as having no callers.
pub fn marks_below(steps: [Step], marks: [Fingerprint], is_detached: [Bool]) -> List<Fingerprint> {
  var below = List.filled(steps.size, u64(0))
  for at, step in reverse steps {
    if is_detached[at] { continue }
    for caller in step.callers { below[caller] = below[caller] +% below[at] +% marks[at] }
  }

  below
}

// The same, following every reference.
pub fn all_marks_below(steps: [Step], marks: [Fingerprint]) -> List<Fingerprint> {
  marks_below(steps, marks, List.filled(steps.size, false))
}

// For each step, combines the marks of all that run it, directly or not.
pub fn marks_above(steps: [Step], marks: [Fingerprint], is_detached: [Bool]) -> List<Fingerprint> {
  var above = List.filled(steps.size, u64(0))
  for at, step in steps {
    if is_detached[at] { continue }
    for caller in step.callers { above[at] = above[at] +% above[caller] +% marks[caller] }
  }

  above
}
