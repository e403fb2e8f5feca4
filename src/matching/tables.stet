// Compares the tables that are below steps, following every reference.
import splitmix
import ../pairing { Side }
import ./marks { Marks, fingerprint_of, marks_below }
import ./reach { Reach, batch_size }
import ./steps { Pair, PerStep, Step, StepId, Steps }

// For each step, stands for the set of tables that are read at or below it. What a scan of an index
// or of a subquery names isn't a table, and may come and go with a join's method.
pub fn table_sets(steps: Steps) -> Marks {
  var has_one_route = PerStep<Bool>()
  for step in steps.all {
    has_one_route.push(step.callers.size <= 1 and step.callers.all(caller => has_one_route[caller]))
  }

  // Adding up marks is quicker, and will do for a table that no step can reach twice.
  var marks = steps.filled(u64(0)), repeated = List<List<StepId>>()
  readers = readers_by_table(steps, step => not step.names_index_or_subquery)
  for number, group in readers {
    is_read_once = Side.all.all(side => group.count(id => steps.all[id].side == side) <= 1)
    if is_read_once and group.all(id => has_one_route[id]) {
      for id in group { marks[id] = fingerprint_of(number) }
    } else {
      repeated.push(group)
    }
  }

  var reach = Reach(steps), sets = marks_below(steps, marks)
  for id: StepId, _ in steps.all { sets[id] = sets[id] +% marks[id] }
  for number, batch in repeated.chunks(batch_size) {
    reach.pass_up(batch, (_, _) => true)
    salt = fingerprint_of(number)
    for id in reach.top_down { sets[id] = sets[id] +% splitmix.mix(reach.bits[id] ^ salt) }
  }

  sets
}

// The disjoint-tables rule. Returns the pairs that have tables below both of their steps, but no
// table below both. The pairs' steps have no tables of their own, and each is in just one pair.
pub fn with_disjoint_tables(steps: Steps, pairs: [Pair]) -> List<Pair> {
  var reach = Reach(steps)
  readers = readers_by_table(steps, _ => true)
  has_tables = reach.has_any(readers)
  over_tables = pairs.filter(((before, after)) => has_tables[before] and has_tables[after])

  // A step has a partner until the two are found to share a table. It's done once no step from it
  // up has one, and later batches stop there.
  var partner = steps.partners_in(over_tables), is_done = steps.filled(false)

  in_both = readers.filter(group => group.any(id => steps.all[id].side != steps.all[group[0]].side))
  for batch in in_both.chunks(batch_size) {
    reach.pass_up(batch, (_, caller) => not is_done[caller])
    for id in reach.top_down {
      if partner[id] is some(other) and (reach.bits[id] & reach.bits[other]) != 0 {
        partner[id] = none
      }

      is_done[id] = partner[id] is none and steps.all[id].callers.all(caller => is_done[caller])
    }
  }

  over_tables.filter(((before, _)) => partner[before] is not none)
}

// For each table, the steps that read it, leaving out those that `counts` rejects.
fn readers_by_table(steps: Steps, counts: fn(Step) -> Bool) -> List<List<StepId>> {
  var readers = Map<Size, List<StepId>>()
  for id: StepId, step in steps.all {
    table = step.table else continue
    if counts(step) { readers.get_or_insert(table, []).push(id) }
  }

  readers.values()
}
