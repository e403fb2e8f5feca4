// Finds which of some groups of steps are below each step, such as the readers of each table.
//
// A set of groups for each step could take memory in the square of a plan's size. So the groups are
// passed up a batch at a time, as the bits of a word.
import graph { Graph }
import ./steps { PerStep, StepId, Steps }

pub const batch_size = 64

pub type Reach {
  pub readonly bits: PerStep<u64>,           // The batch's groups that are at or below each step.
  pub readonly top_down: List<StepId> = [],  // The steps that have any.
  callers: Graph,
  is_visited: PerStep<Bool>,
}

pub fn Reach.new(steps: Steps) -> Reach {
  callers = Graph.of(steps.all, (edit edges, step) => {
    for caller in step.callers { edges.add(Int(caller)) }
  })

  Reach { callers, bits: steps.filled(u64(0)), is_visited: steps.filled(false) }
}

// For each step, whether a member of any of these groups is at or below it.
pub fn Reach.has_any(self, groups: [List<StepId>]) -> PerStep<Bool> {
  // allow(slow-guard): It checks each member once.
  SideTable { items: @callers.reached(nodes_of(groups)) }
}

// Takes this batch in place of the last. It only visits the steps that are above the batch, and
// asks `should_follow` before it goes from a step to a caller.
pub fn Reach.pass_up(edit self, batch: [List<StepId>], should_follow: fn(StepId, StepId) -> Bool) {
  for id in @top_down { (@bits[id], @is_visited[id]) = (0, false) }

  // allow(slow-guard): It checks each member once.
  var reached = @callers.mark_reached(edit @is_visited.items, nodes_of(batch), (node, caller) => {
    should_follow(StepId(node), StepId(caller))
  })

  reached.sort()
  @top_down = reached.map(node => StepId(node))
  for bit, group in batch {
    for id in group { @bits[id] = u64(1) << bit }
  }

  for id in reverse @top_down {
    for caller in @callers.successors(Size(id)) {
      if should_follow(id, StepId(caller)) { @bits[StepId(caller)] |= @bits[id] }
    }
  }
}

fn nodes_of(groups: [List<StepId>]) -> List<Int> { groups.join([]).map(id => Int(id)) }
