// Compares the tables that are below steps, following every reference.
import splitmix
import ../pairing { Side }
import ./reach { Reach, batch_size }
import ./steps { Fingerprint, Step, all_marks_below, fingerprint_of }

// For each step, stands for the set of tables that are read at or below it. What a scan of an index
// or of a subquery names isn't a table, and may come and go with a join's method.
pub fn table_sets(steps: [Step]) -> List<Fingerprint> {
  var has_one_route = List<Bool>()
  for step in steps {
    has_one_route.push(step.callers.size <= 1 and step.callers.all(caller => has_one_route[caller]))
  }

  // Adding up marks is quicker, and will do for a table that no step can reach twice.
  var marks = List.filled(steps.size, u64(0)), repeated = List<List<Int>>()
  readers = readers_by_table(steps, name => name is not "Bitmap Index Scan" | "Subquery Scan")
  for number, group in readers {
    is_read_once = Side.all.all(side => group.count(at => steps[at].side == side) <= 1)
    if is_read_once and group.all(at => has_one_route[at]) {
      for at in group { marks[at] = fingerprint_of(number) }
    } else {
      repeated.push(group)
    }
  }

  var reach = Reach(steps), sets = all_marks_below(steps, marks)
  for at, mark in marks { sets[at] = sets[at] +% mark }
  for number, batch in repeated.chunks(batch_size) {
    reach.pass_up(batch, (_, _) => true)
    salt = fingerprint_of(number)
    for at in reach.top_down { sets[at] = sets[at] +% splitmix.mix(reach.bits[at] ^ salt) }
  }

  sets
}

// Returns the pairs that have tables below both of their steps, but no table below both. The pairs'
// steps have no tables of their own, and each is in just one pair.
pub fn over_other_tables(steps: [Step], pairs: [(Size, Size)]) -> List<(Size, Size)> {
  var reach = Reach(steps)
  readers = readers_by_table(steps, _ => true)

  // allow(slow-guard): It checks each reader once.
  has_tables = reach.callers.reached(readers.join([]))
  suspects = pairs.filter(((before, after)) => has_tables[before] and has_tables[after])

  // A step has a partner until the two are found to share a table. It's done once no step from it
  // up has one, and later batches stop there.
  var partner = List<Size?>.filled(steps.size, none), is_done = List.filled(steps.size, false)
  for (before, after) in suspects { (partner[before], partner[after]) = (after, before) }

  in_both = readers.filter(group => group.any(at => steps[at].side != steps[group[0]].side))
  for batch in in_both.chunks(batch_size) {
    reach.pass_up(batch, (_, caller) => not is_done[caller])
    for at in reach.top_down {
      if partner[at] is some(other) and (reach.bits[at] & reach.bits[other]) != 0 {
        partner[at] = none
      }

      is_done[at] = partner[at] is none and steps[at].callers.all(caller => is_done[caller])
    }
  }

  suspects.filter(((before, _)) => partner[before] is not none)
}

// For each table, the steps that read it and have a name that counts.
fn readers_by_table(steps: [Step], counts: fn(Str) -> Bool) -> List<List<Int>> {
  var readers = Map<Size, List<Int>>()
  for at, step in steps {
    table = step.table else continue
    if counts(step.operator.name) { readers.get_or_insert(table, []).push(at) }
  }

  readers.values()
}
