// Compares the tables that are below steps, following every reference.
import ./reach { Reach, batch_size }
import ./steps { Step }

// Returns the pairs that have tables below both of their steps, but no table below both. The pairs'
// steps have no tables of their own, and each is in just one pair.
pub fn over_other_tables(steps: [Step], pairs: [(Size, Size)]) -> List<(Size, Size)> {
  var reach = Reach(steps)
  readers = readers_by_table(steps)

  // allow(slow-guard): It checks each reader once.
  has_tables = reach.callers.reached(readers.join([]))
  suspects = pairs.filter(((before, after)) => has_tables[before] and has_tables[after])

  // A step has a partner until the two are found to share a table. It's done once no step from it
  // up has one, and later batches stop there.
  var partner = List<Size?>.filled(steps.size, none), is_done = List.filled(steps.size, false)
  for (before, after) in suspects { (partner[before], partner[after]) = (after, before) }

  in_both = readers.filter(group => group.any(at => steps[at].side != steps[group[0]].side))
  for batch in in_both.chunks(batch_size) {
    reach.pass_up(batch, (_, caller) => not is_done[caller])
    for at in reach.top_down {
      if partner[at] is some(other) and (reach.bits[at] & reach.bits[other]) != 0 {
        partner[at] = none
      }

      is_done[at] = partner[at] is none and steps[at].callers.all(caller => is_done[caller])
    }
  }

  suspects.filter(((before, _)) => partner[before] is not none)
}

// For each table, the steps that read it.
fn readers_by_table(steps: [Step]) -> List<List<Int>> {
  var readers = Map<Text, List<Int>>()
  for at, step in steps {
    if step.operator.table is some(table) { readers.get_or_insert(table, []).push(at) }
  }

  readers.values()
}
