// Finds the certain pairs that disagree on which is above which, in plans with shared subplans.
//
// A step can get another number of routes in two ways. A branch above it may have gained or lost a
// reference, which is allowed to change what it's below. Or it may have moved, which isn't.
import splitmix
import ../pairing { Side }
import ./reach { Reach, batch_size }
import ./steps { Fingerprint, Step, fingerprint_of }

// The steps that are above a certain pair when their partners aren't, and those that are below one.
// That has every upper step of a disagreement, and the lower ones where it begins.
pub data Misplaced { upper: Set<Size> = Set(), lower: Set<Size> = Set() }

pub fn Misplaced.has(self, at: Size) -> Bool { @upper.has(at) or @lower.has(at) }

// `pairs` has all the pairs of steps, and `certain` has some of them.
pub fn misplaced(steps: [Step], pairs: [(Size, Size)], certain: [(Size, Size)]) -> Misplaced {
  partners = partners_of(steps, certain)
  places = nearest_above(steps, partners)
  suspects = certain.filter(((before, after)) => places[before] != places[after])
  if suspects.is_empty() { return Misplaced {} }

  by_any_route = search(steps, partners, suspects, List.filled(steps.size, false))
  is_excused = with_other_references(steps, pairs, at => {
    partners[at] is not none and not by_any_route.has(at)
  })

  search(steps, partners, suspects, is_excused)
}

fn partners_of(steps: [Step], pairs: [(Size, Size)]) -> List<Size?> {
  var partners = List<Size?>.filled(steps.size, none)
  for (before, after) in pairs { (partners[before], partners[after]) = (after, before) }
  partners
}

// For each step, stands for the nearest pair on each route above it. If both sides of a pair have
// the same ones, then it only disagrees with a pair that one of those disagrees with.
fn nearest_above(steps: [Step], partners: [Size?]) -> List<Fingerprint> {
  var places = List.filled(steps.size, u64(0))
  for at, step in steps {
    for caller in step.callers {
      mark = partners[caller].map(other => fingerprint_of(min(caller, other))) else places[caller]
      places[at] = places[at] +% mark
    }

    // A sum would come to nothing after it had been doubled at 64 levels.
    if step.callers.size > 1 { places[at] = splitmix.mix(places[at]) }
  }

  places
}

// For each step, whether it's the top of a branch that has gained or lost a reference.
//
// Another count than its partner's isn't enough, since it may have traded places with the top of a
// subplan that kept its own. So the plan as a whole has to have more references, or else the side
// with fewer has to have nothing above or below it that the other side lacks.
fn with_other_references(
  steps: [Step],
  pairs: [(Size, Size)],
  lacks_nothing_in_partner: fn(Size) -> Bool,
) -> List<Bool> {
  partners = partners_of(steps, pairs)
  fuller = side_with_more_references(steps)
  var has_changed = List.filled(steps.size, false)
  for at, step in steps {
    count = references(step)
    other_count = partners[at].map(other => references(steps[other])) else 1
    if count > 1 and count != other_count and step.side == fuller { has_changed[at] = true }

    other = partners[at] else continue
    if count > other_count and (step.side == fuller or lacks_nothing_in_partner(other)) {
      (has_changed[at], has_changed[other]) = (true, true)
    }
  }

  has_changed
}

// A plan's top has one, as a branch that's written in place does.
fn references(step: Step) -> Size { max(step.callers.size, 1) }

fn side_with_more_references(steps: [Step]) -> Side? {
  gained = steps.sum(step => (references(step) - 1) * if step.side == :after { 1 } else { -1 })
  if gained > 0 { :after } else if gained < 0 { :before } else { none }
}

// Finds the pairs that are above a suspect in just one plan, by a route that enters no excused
// branch.
fn search(
  steps: [Step],
  partners: [Size?],
  suspects: [(Size, Size)],
  is_excused: [Bool],
) -> Misplaced {
  var found = Misplaced {}, by_any = Reach(steps), by_unexcused = Reach(steps)
  for batch in suspects.chunks(batch_size) {
    groups: List<List<Int>> = batch.map(((before, after)) => [before, after])
    by_any.pass_up(groups, (_, _) => true)
    by_unexcused.pass_up(groups, (at, _) => not is_excused[at])

    var lost_by_side = [u64(0); 2]
    for at in by_unexcused.top_down {
      other = partners[at] else continue
      lost = by_unexcused.bits[at] & ~by_any.bits[other]
      if lost != 0 { found.upper.add(at) }
      lost_by_side[Int(steps[at].side)] |= lost
    }

    for bit, group in groups {
      for side, at in group {
        if (lost_by_side[side] >> bit) & 1 == 1 { found.lower.add(at) }
      }
    }
  }

  found
}
