// A plan, and the own time of each of its operators.
import ./charges { Charge, Node, charged_to, is_shared_by, known_time, open_time, total_as_child }
import ./estimates { Debt, estimate }
import ./nanos { Nanos }
import ./operator { total_of }

pub type Plan {
  pub readonly nodes: List<Node>,
  pub readonly own: List<Nanos>,      // There's one for each node.
  pub readonly estimated: Set<Size>,  // The nodes whose own time rests on an estimate.
}
  claim @own.size == @nodes.size > 0

  // No work is counted twice, and none is lost.
  claim @own.sum() == @nodes[0].operator.total()

// The top operator comes first, and every other comes after all that run it.
fn is_top_down(nodes: [Node]) -> Bool {
  nodes.size > 0 and nodes[0].calls.is_empty() and every at in 1..nodes.size {
    not nodes[at].calls.is_empty() and nodes[at].calls.all(call => call.caller < at)
  }
}

pub fn Plan.new(take nodes: List<Node>) -> Plan {
  require is_top_down(nodes)
  require every at in 1..nodes.size { nodes[at].loops_add_up() }
  claim result.nodes == old nodes

  // Own time is the total less the children's totals. A caller of a shared subplan is left out.
  claim every at in 0..result.nodes.size {
    if shares_nothing(result.nodes, at) {
      result.own[at]
        == result.nodes[at].operator.total() - result.nodes.sum(node => total_as_child(node, at))
    }
  }

  // An own time is marked as an estimate just when the plan leaves one of its shares open.
  claim every at in 0..result.nodes.size {
    result.estimated.has(at) == any node in result.nodes { open_time(node, at) > 0 }
  }

  // Any other operator pays for just the loops that it ran, of shared subplans too.
  claim every at in 0..result.nodes.size {
    if not result.estimated.has(at) { result.own[at] == room_of(result.nodes, at) }
  }

  // An estimate never gives time back, or charges for loops that the plan puts down to others.
  claim every at in 0..result.nodes.size {
    0
      <= room_of(result.nodes, at) - result.own[at]
      <= result.nodes.sum(node => max(open_time(node, at), 0))
  }

  room = room_for_estimates(nodes)
  debts = nodes.map(node => node.debt())
  shares = estimate(debts, room)
  var own = copy room
  for next in 1..nodes.size {
    invariant own.sum() == room.sum() - nodes[1..next].sum(node => node.estimated_time())
    invariant every at in 0..nodes.size {
      if shares_nothing(nodes, at) { own[at] == room[at] }
    }

    invariant every at in 0..nodes.size {
      0 <= room[at] - own[at] <= nodes[..next].sum(node => max(open_time(node, at), 0))
    }

    deduct(edit own, nodes[next].estimated_charges(shares[next]))
  }

  estimated = all_callers(debts)
  prove every at, node in nodes {
    every caller: Size {
      debts[at].callers.has(caller) == (open_time(node, caller) > 0)
    }
  }

  Plan { nodes, own, estimated }
}

fn all_callers(debts: [Debt]) -> Set<Size> {
  claim every caller: Size {
    result.has(caller) == any debt in debts { debt.callers.has(caller) }
  }

  var callers = Set<Size>()
  for debt in debts { callers.extend(debt.callers) }
  callers
}

spec fn shares_nothing(nodes: [Node], caller: Int) -> Bool {
  every node in nodes { not is_shared_by(node, caller) }
}

// The total of the operator at this position, less what the plan says that it spent in others.
spec fn room_of(nodes: [Node], at: Int) -> Int {
  total = if nodes.get(at) is some(node) { total_of(node.operator) } else { 0 }
  total - nodes.sum(node => known_time(node, at))
}

// Returns each operator's total, less all that it's known to have spent in others.
fn room_for_estimates(nodes: [Node]) -> List<Nanos> {
  require nodes.size > 0 and nodes[0].calls.is_empty()
  claim result.size == nodes.size
  claim result.sum() == nodes[0].operator.total() + nodes[1..].sum(node => node.estimated_time())
  claim every at in 0..nodes.size {
    if shares_nothing(nodes, at) {
      result[at] == nodes[at].operator.total() - nodes.sum(node => total_as_child(node, at))
    }
  }

  claim every at in 0..nodes.size { result[at] == room_of(nodes, at) }

  var room = nodes.map(node => node.operator.total())
  for next in 1..nodes.size {
    invariant room.sum()
      == nodes[0].operator.total()
        + nodes[1..next].sum(node => node.estimated_time())
        + nodes[next..].sum(node => node.operator.total())

    invariant every at in 0..nodes.size {
      room[at] == nodes[at].operator.total() - nodes[..next].sum(node => known_time(node, at))
    }

    // The prover can find this one by itself, but only after a long search.
    invariant every at in 0..nodes.size {
      if shares_nothing(nodes, at) {
        room[at] == nodes[at].operator.total() - nodes[..next].sum(node => total_as_child(node, at))
      }
    }

    deduct(edit room, nodes[next].known_charges())
  }

  room
}

fn deduct(edit times: List<Nanos>, charges: [Charge]) {
  claim times.size == (old times).size
  claim times.sum() == (old times).sum() - charges.sum(charge => charge.time)
  claim every at in 0..times.size { times[at] == (old times)[at] - charged_to(charges, at) }

  for charge in charges { times[charge.caller] -= charge.time }
}

pub fn Plan.size(self) -> Size { @nodes.size }

// The time of the whole query.
pub fn Plan.total(self) -> Nanos { @nodes[0].operator.total() }
