// Estimates what each caller spent in the subplans whose references don't say.
//
// Callers pay in proportion to the room that they have, over all of their subplans together. Where
// that can't be arranged, some subplans take more of their callers' room than the rest do. Those
// are set apart with their callers, and each part is shared out by itself. So an own time only goes
// below zero if no split could avoid that, and the order of the references doesn't choose who pays.
import graph
import ./nanos { Nanos, per_microsecond }
import ./transport { Link, Transport, transport }

// The time in a subplan that isn't accounted for, and the operators that may have spent it.
pub data Debt { time: Nanos, callers: List<Size> }

// Returns a share for each caller of each debt. `room` is what's left of each operator's total.
pub fn estimate(debts: [Debt], room: [Nanos]) -> List<List<Nanos>> {
  var shares = debts.map(debt => List.filled(debt.callers.size, i128(0))), all = List<Share>()
  for debt, owed in debts {
    for at, caller in owed.callers { all.push(Share { debt, at, caller }) }
  }

  var unsettled = connected_groups(all)
  while unsettled.pop() is some(group) {
    times = group.debts.map(debt => debts[debt].time)
    due = in_proportion(times, group.callers.map(caller => max(room[caller], 0)))
    paid = group.pay(times, due)
    if paid.can_unload.has(true) {
      unsettled.append(connected_groups(group.parted(paid.can_unload)))
    } else {
      for at, share in group.shares { shares[share.debt][share.at] = paid.carried[at] }
    }
  }

  shares
}

// One caller's part in one debt. `at` is its position among the debt's callers.
type Share { debt: Size, at: Size, caller: Size }

// `ends` has each share's debt and caller, as positions in `debts + callers`.
type Group { shares: List<Share>, debts: List<Size>, callers: List<Size>, ends: List<(Size, Size)> }

fn Group.of(take shares: List<Share>) -> Group {
  var debts = Map<Size, Size>(), callers = Map<Size, Size>()
  for share in shares {
    _ = debts.get_or_insert(share.debt, debts.size)
    _ = callers.get_or_insert(share.caller, callers.size)
  }

  ends = shares.map(share => (debts[share.debt], Size(debts.size + callers[share.caller])))
  Group { shares, debts: debts.keys(), callers: callers.keys(), ends }
}

// Tries to have each caller pay just what's due from it.
fn Group.pay(self, times: [Nanos], due: [Nanos]) -> Transport {
  links = @ends.map(((from, to)) => Link { from, to, capacity: due[to - times.size] })
  transport(times + due.map(time => -time), links)
}

// Leaves out the shares that would add to callers who are overloaded by their other debts.
fn Group.parted(self, can_unload: [Bool]) -> List<Share> {
  var kept = List<Share>()
  for at, (debt, caller) in @ends {
    if can_unload[debt] == can_unload[caller] { kept.push(@shares[at]) }
  }

  kept
}

fn connected_groups(take shares: List<Share>) -> List<Group> {
  whole = Group.of(shares)
  var sets = graph.UnionFind(), groups = Map<Size, List<Share>>()
  for (debt, caller) in whole.ends { _ = sets.union(debt, caller) }
  for at, (debt, _) in whole.ends {
    groups.get_or_insert(sets.find(debt), []).push(whole.shares[at])
  }

  groups.map((_, members) => Group.of(members))
}

// Splits the total of some times in proportion to the rooms, or evenly if there's no room at all.
// It's in whole microseconds if they all are, so that an estimate doesn't lengthen the report.
fn in_proportion(times: [Nanos], rooms: [Nanos]) -> List<Nanos> {
  unit = if nanos.precision_for(times + rooms) == :microseconds { per_microsecond } else { 1 }
  weights = if rooms.sum() > 0 { copy rooms } else { List.filled(rooms.size, i128(1)) }
  apportion(times.sum() / unit, weights).map(units => units * unit)
}

// Each part is its exact value rounded down or up, so it's within any whole room that that's in.
fn apportion(total: i128, weights: [i128]) -> List<i128> {
  whole = weights.sum()
  var parts = List<i128>(), inexact = List<(i128, Size)>()
  for at, weight in weights {
    part = total.mul_div(weight, whole, :floor) else panic("a weight is at most the whole")
    parts.push(part)
    if total.mul_div(weight, whole, :ceiling) != part { inexact.push((-weight, at)) }
  }

  // Going by weight keeps the rounding from depending on the order of a join's inputs.
  inexact.sort()
  for (_, at) in inexact[..Int(total - parts.sum())] { parts[at] += 1 }
  parts
}
