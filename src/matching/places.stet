// Finds the certain pairs that disagree on which is above which, in plans with shared subplans.
//
// A step can get another number of routes in two ways. A branch above it may have gained or lost a
// reference, which is allowed to change what it's below. Or it may have moved, which isn't.
import splitmix
import ../pairing { Side }
import ./draft { Draft }
import ./marks { Marks, fingerprint_of }
import ./reach { Reach, batch_size }
import ./steps { Pair, PerStep, Step, StepId, StepSet, Steps, no_steps }

// The steps that are above a certain pair when their partners aren't, and those that are below one.
// That has every upper step of a disagreement, and the lower ones where it begins.
pub data Misplaced { upper: StepSet = no_steps, lower: StepSet = no_steps }

pub fn Misplaced.has(self, id: StepId) -> Bool { @upper.has(id) or @lower.has(id) }

pub fn misplaced(steps: Steps, draft: Draft) -> Misplaced {
  certain = draft.certain_pairs()
  partners = steps.partners_in(certain)
  places = nearest_above(steps, partners)
  displaced = certain.filter(((before, after)) => places[before] != places[after])
  if displaced.is_empty() { return Misplaced {} }

  by_any_route = search(steps, partners, displaced)
  excused = with_other_references(steps, draft.partners, id => {
    partners[id] is not none and not by_any_route.has(id)
  })

  search(steps, partners, displaced, excused)
}

// For each step, stands for the nearest pair on each route above it. If both sides of a pair have
// the same ones, then it only disagrees with a pair that one of those disagrees with.
fn nearest_above(steps: Steps, partners: PerStep<StepId?>) -> Marks {
  var places = steps.filled(u64(0))
  for id: StepId, step in steps.all {
    for caller in step.callers {
      mark = partners[caller].map(other => fingerprint_of(min(Size(caller), Size(other))))
      places[id] = places[id] +% (mark else places[caller])
    }

    // A sum would come to nothing after it had been doubled at 64 levels.
    if step.callers.size > 1 { places[id] = splitmix.mix(places[id]) }
  }

  places
}

// Returns the top of each branch that has gained or lost a reference.
//
// Another count than its partner's isn't enough, since it may have traded places with the top of a
// subplan that kept its own. So the plan as a whole has to have more references, or else the side
// with fewer has to have nothing above or below it that the other side lacks.
fn with_other_references(
  steps: Steps,
  partners: PerStep<StepId?>,
  lacks_nothing_in_partner: fn(StepId) -> Bool,
) -> StepSet {
  fuller = side_with_more_references(steps)
  var changed = StepSet {}
  for id: StepId, step in steps.all {
    count = references(step)
    other_count = partners[id].map(other => references(steps.all[other])) else 1
    if count > 1 and count != other_count and step.side == fuller { changed.add(id) }

    other = partners[id] else continue
    if count > other_count and (step.side == fuller or lacks_nothing_in_partner(other)) {
      changed.add(id)
      changed.add(other)
    }
  }

  changed
}

// A plan's top has one, as a branch that's written in place does.
fn references(step: Step) -> Size { max(step.callers.size, 1) }

fn side_with_more_references(steps: Steps) -> Side? {
  gained = steps.all.sum(step => (references(step) - 1) * if step.side == :after { 1 } else { -1 })
  if gained > 0 { :after } else if gained < 0 { :before } else { none }
}

// Finds the pairs that are above one of the `displaced` pairs in just one plan, by a route that
// enters no excused branch.
fn search(
  steps: Steps,
  partners: PerStep<StepId?>,
  displaced: [Pair],
  excused: StepSet = no_steps,
) -> Misplaced {
  var found = Misplaced {}, by_any = Reach(steps), by_unexcused = Reach(steps)
  for batch in displaced.chunks(batch_size) {
    groups: List<List<StepId>> = batch.map(((before, after)) => [before, after])
    by_any.pass_up(groups, (_, _) => true)
    by_unexcused.pass_up(groups, (id, _) => not excused.has(id))

    var lost_by_side = [u64(0); 2]
    for id in by_unexcused.top_down {
      other = partners[id] else continue
      lost = by_unexcused.bits[id] & ~by_any.bits[other]
      if lost != 0 { found.upper.add(id) }
      lost_by_side[Int(steps.all[id].side)] |= lost
    }

    for bit, group in groups {
      for side, id in group {
        if (lost_by_side[side] >> bit) & 1 == 1 { found.lower.add(id) }
      }
    }
  }

  found
}
