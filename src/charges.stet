// Says whose own time an operator's total comes out of. Most operators have one caller, which pays
// for all of it. The top of a subplan may have several, which pay for it once between them.
import ./estimates { Debt }
import ./nanos { Nanos }
import ./operator { Loops, Operator, total_of }

// A place that runs an operator. `caller` is a position in the plan. `loops` is how many of the
// operator's loops ran from here, if the plan says.
pub data Call { caller: Size, loops: Loops? = none }

// An operator, and what runs it. A subplan's name isn't kept, so that nothing can depend on it.
pub data Node { operator: Operator, calls: List<Call> }

// A part of an operator's total that's included in its caller's.
pub data Charge { caller: Size, time: Nanos }

pub spec fn charged_to(charges: [Charge], caller: Int) -> Int {
  charges.sum(charge => if charge.caller == caller { charge.time } else { 0 })
}

// Whether `caller` runs this node, and some other place does too.
pub spec fn is_shared_by(node: Node, caller: Int) -> Bool {
  node.calls.size > 1 and any call in node.calls { call.caller == caller }
}

// The node's total if it's a child of `parent` alone, and otherwise 0.
pub spec fn total_as_child(node: Node, parent: Int) -> Int {
  is_child = node.calls.size == 1 and node.calls[0].caller == parent
  if is_child { total_of(node.operator) } else { 0 }
}

spec fn loops_given_by(node: Node, caller: Int) -> Int {
  node.calls.sum(call => if call.caller == caller { call.loops else 0 } else { 0 })
}

// The time of the node's loops that no call says it ran.
spec fn unclaimed_time(node: Node) -> Int {
  total_of(node.operator) - node.calls.sum(call => call.loops else 0) * node.operator.per_loop
}

spec fn is_silent(node: Node, caller: Int) -> Bool {
  any call in node.calls { call.caller == caller and call.loops is none }
}

spec fn is_another_silent(node: Node, caller: Int) -> Bool {
  any call in node.calls { call.caller != caller and call.loops is none }
}

// What the plan says that `caller` spent in the node: the loops that it gives, and the rest of them
// if it's the only operator that leaves them out.
pub spec fn known_time(node: Node, caller: Int) -> Int {
  takes_rest = is_silent(node, caller) and not is_another_silent(node, caller)
  loops_given_by(node, caller) * node.operator.per_loop
    + if takes_rest { unclaimed_time(node) } else { 0 }
}

// The time in the node that either `caller` or some other operator may have spent.
pub spec fn open_time(node: Node, caller: Int) -> Int {
  if is_silent(node, caller) and is_another_silent(node, caller) { unclaimed_time(node) } else { 0 }
}

// Returns a subplan's calls, with 0 for the loops that an operator which never ran leaves out. If
// none of those that leave them out ran, they stay as they are, since one of them has to pay.
pub fn spare_idle_callers(calls: [Call], nodes: [Node]) -> List<Call> {
  require every call in calls { call.caller < nodes.size }
  claim result.size == calls.size
  claim every at, call in calls {
    is_spared = call.loops is none
      and nodes[call.caller].operator.loops == 0
      and any other in calls {
        other.loops is none and nodes[other.caller].operator.loops > 0
      }

    result[at] == if is_spared { Call { ..call, loops: 0 } } else { call }
  }

  // The rest of the loops aren't left with nobody to pay for them.
  claim result.any(call => call.loops is none) == calls.any(call => call.loops is none)

  has_payer = calls.any(call => call.loops is none and nodes[call.caller].operator.loops > 0)
  calls.map(call => {
    is_idle = nodes[call.caller].operator.loops == 0
    if is_idle and has_payer { Call { ..call, loops: call.loops else 0 } } else { call }
  })
}

// Returns whether each of the operator's loops can be put down to exactly one call. A scaled
// total isn't a multiple of the time per loop, so all of it has to be left to the silent calls.
pub fn Node.loops_add_up(self) -> Bool {
  has_silent_call = @calls.any(call => call.loops is none)
  if @operator.scaled is not none { return has_silent_call and @loops_left() == @operator.loops }
  if has_silent_call { @loops_left() >= 0 } else { @loops_left() == 0 }
}

fn Node.loops_left(self) -> i128 {
  claim result == @operator.loops - @calls.sum(call => call.loops else 0)

  i128(@operator.loops) - @calls.sum(call => i128(call.loops else 0))
}

// The callers whose shares the plan leaves open, which can only be estimated.
pub fn Node.estimated_callers(self) -> List<Size> {
  claim every caller: Size { result.has(caller) == (open_time(self, caller) > 0) }

  callers = @silent_callers()
  if callers.size > 1 and @time_left() > 0 { callers } else { [] }
}

fn Node.silent_callers(self) -> List<Size> {
  claim result.size <= @calls.size
  claim result.is_empty() == every call in @calls { call.loops is not none }
  claim every caller in result {
    any call in @calls { call.caller == caller }
  }

  claim every caller: Size { result.has(caller) == is_silent(self, caller) }
  claim every caller in result { (result.size > 1) == is_another_silent(self, caller) }

  Set.of(@calls.filter(call => call.loops is none).map(call => call.caller)).keys()
}

fn Node.time_left(self) -> Nanos {
  claim result == unclaimed_time(self)

  @operator.total() - (@operator.loops - @loops_left()) * @operator.per_loop
}

pub fn Node.estimated_time(self) -> Nanos {
  if @estimated_callers().is_empty() { 0 } else { @time_left() }
}

// The charges that follow from the plan alone.
pub fn Node.known_charges(self) -> List<Charge> {
  require @loops_add_up()
  claim result.sum(charge => charge.time) == @operator.total() - @estimated_time()
  claim every caller: Size {
    if not is_shared_by(self, caller) { charged_to(result, caller) == total_as_child(self, caller) }
  }

  claim every caller: Size { charged_to(result, caller) == known_time(self, caller) }

  var charges = List<Charge>()
  for at, call in @calls {
    invariant every caller: Size {
      charged_to(charges, caller)
        == @calls[..at].sum(done => if done.caller == caller { done.loops else 0 } else { 0 })
          * @operator.per_loop
    }

    invariant charges.sum(charge => charge.time)
      == @calls[..at].sum(done => i128(done.loops else 0)) * @operator.per_loop

    charges.push(Charge { caller: call.caller, time: i128(call.loops else 0) * @operator.per_loop })
  }

  if @silent_callers() is [caller] { charges.push(Charge { caller, time: @time_left() }) }
  charges
}

pub fn Node.debt(self) -> Debt {
  claim every caller: Size { result.callers.has(caller) == (open_time(self, caller) > 0) }

  Debt { time: @estimated_time(), callers: @estimated_callers() }
}

// The rest of the charges. `shares` is the estimate for this node's debt.
pub fn Node.estimated_charges(self, shares: [Nanos]) -> List<Charge> {
  claim result.sum(charge => charge.time) == @estimated_time()
  claim every caller: Size {
    if not is_shared_by(self, caller) { charged_to(result, caller) == 0 }
  }

  claim every caller: Size {
    0 <= charged_to(result, caller) <= max(open_time(self, caller), 0)
  }

  split(@time_left(), @estimated_callers(), shares)
}

// Nobody gets more than is left, and the last caller takes the rest. So the claims hold whatever
// the estimate was, and its method needs no proof.
fn split(time: Nanos, callers: [Size], shares: [Nanos]) -> List<Charge> {
  require callers.is_empty() or time >= 0
  claim result.sum(charge => charge.time) == if callers.is_empty() { 0 } else { time }
  claim every charge in result { callers.has(charge.caller) }
  claim every caller: Size {
    0 <= charged_to(result, caller) <= if callers.has(caller) { time } else { 0 }
  }

  var charges = List<Charge>(), time_left = time
  for at, caller in callers {
    invariant charges.sum(charge => charge.time) == time - time_left
    invariant callers.is_empty() or (time_left >= 0 and (at < callers.size or time_left == 0))
    invariant every payer: Size { 0 <= charged_to(charges, payer) <= time - time_left }

    share = if at == callers.size - 1 { time_left } else { shares[at].clamp(0, time_left) }
    charges.push(Charge { caller, time: share })
    time_left -= share
  }

  charges
}
