// The operators of both plans in one list, which is how the matcher sees them.
import bitset { BitSet }
import ../nanos { Nanos }
import ../operator { Loops }
import ../pairing { Side }
import ../plan { Plan }

// The earlier plan's steps come first, and each step comes after its callers.
pub data Steps { all: List<Step> = [] }

// The matcher knows a step by this alone, whichever plan it's in.
pub type StepId = index of Steps.all

// A step of the earlier plan, and its partner in the later one.
pub type Pair = (StepId, StepId)

// Texts are slow to look up again and again, so `title`, `table` and `alias` are numbers for them.
// No number is used for two of those.
pub data Step {
  side: Side,
  position: Size,  // This is in its own plan, and is only for going from or to that plan.
  title: Size,
  table: Size?,
  names_index_or_subquery: Bool = false,  // Its `table` is one of those, and not a real table.
  // This goes with the title, and only if it picks the step out from like scans.
  alias: Size? = none,
  loops: Loops,
  own: Nanos,
  callers: List<StepId>,
  input_count: Size = 0,
  is_set_aside: Bool = false,  // An earlier try found that it had moved or been replaced.
}

// Steps that differ in this can be told apart without looking at any others.
pub fn Step.label(self) -> Size { @alias else @title }

pub fn Step.has_table(self) -> Bool { @table is not none }

pub fn Step.is_join(self) -> Bool { @input_count > 1 and not @has_table() }

type Name = title(Text) | table(Text) | alias(title: Size, Text)

pub fn Steps.new(before: Plan, after: Plan) -> Steps {
  var steps = Steps {}, numbers = Map<Name, Size>()
  steps.add_plan(before, :before, edit numbers)
  steps.add_plan(after, :after, edit numbers)
  steps.add_aliases(before, after, edit numbers)
  steps
}

fn Steps.add_plan(edit self, plan: Plan, side: Side, edit numbers: Map<Name, Size>) {
  top = @all.size
  for position, node in plan.nodes {
    operator = node.operator
    callers = node.calls.map(call => StepId(top + call.caller))
    for caller in callers { @all[caller].input_count += 1 }
    @all.push(Step {
      side,
      position,
      title: number_of(:title(operator.title()), edit numbers),
      table: operator.table.map(name => number_of(:table(name), edit numbers)),
      names_index_or_subquery: operator.name is "Bitmap Index Scan" | "Subquery Scan",
      loops: operator.loops,
      own: plan.own[position],
      callers,
    })
  }
}

fn number_of(take name: Name, edit numbers: Map<Name, Size>) -> Size {
  numbers.get_or_insert(name, numbers.size)
}

// Among scans with one name and table, an alias picks out two if they alone have it, one in each
// plan. If there are no others, they're a pair without it.
fn Steps.add_aliases(edit self, before: Plan, after: Plan, edit numbers: Map<Name, Size>) {
  var counts = List.filled(numbers.size, 0), holders = Map<Size, List<StepId>>()
  for step in @all { counts[step.title] += 1 }
  for id: StepId, step in @all {
    plan = if step.side == :before { before } else { after }
    if counts[step.title] > 2 and plan.nodes[step.position].operator.alias is some(alias) {
      holders.get_or_insert(number_of(:alias(step.title, alias), edit numbers), []).push(id)
    }
  }

  for alias, group in holders {
    if group is [first, second] and @all[first].side != @all[second].side {
      for id in group { @all[id].alias = alias }
    }
  }
}

// A value for each step.
pub type PerStep<T> = SideTable<StepId, T>

pub fn Steps.filled<T: Copy + Owned>(self, value: T) -> PerStep<T> { SideTable.filled(@all, value) }

pub fn Steps.filled_by<T>(self, value: fn(StepId) -> T) -> PerStep<T> {
  SideTable { items: List.filled_by(@all.size, at => value(StepId(at))) }
}

// Each step's partner in these pairs, if it has one.
pub fn Steps.partners_in(self, pairs: [Pair]) -> PerStep<StepId?> {
  var partners = @filled<StepId?>(none)
  for (before, after) in pairs { (partners[before], partners[after]) = (after, before) }
  partners
}

pub data StepSet { bits: BitSet = BitSet() }

pub const no_steps = StepSet {}

pub fn StepSet.has(self, id: StepId) -> Bool { @bits.has(Int(id)) }

pub fn StepSet.is_empty(self) -> Bool { @bits.is_empty() }

pub fn StepSet.add(edit self, id: StepId) { @bits.add(Size(id)) }

pub fn Steps.set_where(self, is_member: fn(StepId) -> Bool) -> StepSet {
  var members = StepSet {}
  for id: StepId, _ in @all {
    if is_member(id) { members.add(id) }
  }

  members
}
