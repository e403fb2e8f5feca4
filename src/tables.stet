// Finds the pairs of steps that have no table below them in common, following every reference.
//
// A set of tables for each step could take memory in the square of a plan's size. So the tables are
// passed up from the steps that read them a batch at a time, as the bits of a word.
import graph { Graph }
import ./steps { Step }

const batch_size = 64

// Returns the pairs that have tables below both of their steps, but no table below both. The pairs'
// steps have no tables of their own, and each is in just one pair.
pub fn over_other_tables(steps: [Step], pairs: [(Size, Size)]) -> List<(Size, Size)> {
  callers = Graph.of(steps, (edit edges, step) => {
    for caller in step.callers { edges.add(caller) }
  })

  readers = readers_by_table(steps)

  // allow(slow-guard): It checks each reader once.
  has_tables = callers.reached(readers.join([]))
  suspects = pairs.filter(((before, after)) => has_tables[before] and has_tables[after])

  var search = Search(callers, suspects)
  in_both = readers.filter(group => group.any(at => steps[at].side != steps[group[0]].side))
  for batch in in_both.chunks(batch_size) { search.clear_pairs_over(batch) }
  suspects.filter(((before, _)) => search.partner[before] is not none)
}

// For each table, the steps that read it.
fn readers_by_table(steps: [Step]) -> List<List<Int>> {
  var readers = Map<Text, List<Int>>()
  for at, step in steps {
    if step.operator.table is some(table) { readers.get_or_insert(table, []).push(at) }
  }

  readers.values()
}

// Each list has an item for each step.
type Search {
  callers: Graph,
  partner: List<Size?>,  // A step has one until the two are found to share a table.
  is_done: List<Bool>,   // No step from this one up has a partner, so later batches stop here.
  bits: List<u64>,       // The latest batch's tables that are at or below this step.
}

fn Search.new(take callers: Graph, pairs: [(Size, Size)]) -> Search {
  size = callers.node_count
  var partner = List<Size?>.filled(size, none)
  for (before, after) in pairs { (partner[before], partner[after]) = (after, before) }
  Search { callers, partner, is_done: List.filled(size, false), bits: List.filled(size, u64(0)) }
}

// Clears the pairs that share one of these tables. It only visits the steps that are above them.
fn Search.clear_pairs_over(edit self, batch: [List<Int>]) {
  // allow(slow-guard): It checks each reader once.
  top_down = @callers.mark_reached(edit @is_done, batch.join([]), (_, _) => true).sorted()
  for bit, readers in batch {
    for at in readers { @bits[at] = u64(1) << bit }
  }

  for at in reverse top_down {
    for caller in @callers.successors(at) { @bits[caller] |= @bits[at] }
  }

  for at in top_down {
    if @partner[at] is some(other) and (@bits[at] & @bits[other]) != 0 { @partner[at] = none }
    @is_done[at] = @partner[at] is none and @callers.successors(at).all(caller => @is_done[caller])
  }

  for at in top_down { @bits[at] = 0 }
}
