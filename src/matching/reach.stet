// Finds which of some groups of steps are below each step, such as the readers of each table.
//
// A set of groups for each step could take memory in the square of a plan's size. So the groups are
// passed up a batch at a time, as the bits of a word.
import graph { Graph }
import ./steps { Step }

pub const batch_size = 64

pub type Reach {
  pub readonly callers: Graph,
  pub readonly bits: List<u64>,           // The batch's groups that are at or below each step.
  pub readonly top_down: List<u32> = [],  // The steps that have any.
  is_visited: List<Bool>,
}

pub fn Reach.new(steps: [Step]) -> Reach {
  callers = Graph.of(steps, (edit edges, step) => {
    for caller in step.callers { edges.add(caller) }
  })

  size = steps.size
  Reach { callers, bits: List.filled(size, u64(0)), is_visited: List.filled(size, false) }
}

// Takes this batch in place of the last. It only visits the steps that are above the batch, and
// asks `should_follow` before it goes from a step to a caller.
pub fn Reach.pass_up(edit self, batch: [List<Int>], should_follow: fn(Int, Int) -> Bool) {
  for at in @top_down { (@bits[at], @is_visited[at]) = (0, false) }

  // allow(slow-guard): It checks each member once.
  @top_down = @callers.mark_reached(edit @is_visited, batch.join([]), should_follow).sorted()
  for bit, group in batch {
    for at in group { @bits[at] = u64(1) << bit }
  }

  for at in reverse @top_down {
    for caller in @callers.successors(at) {
      if should_follow(at, caller) { @bits[caller] |= @bits[at] }
    }
  }
}
