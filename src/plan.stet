// A plan, and the own time of each of its operators.
import ./charges { Charge, Node, charged_to, is_shared_by, total_as_child }
import ./estimates { estimate }
import ./nanos { Nanos }

pub type Plan {
  pub readonly nodes: List<Node>,
  pub readonly own: List<Nanos>,      // There's one for each node.
  pub readonly estimated: Set<Size>,  // The nodes whose own time rests on an estimate.
}
  claim @own.size == @nodes.size > 0

  // No work is counted twice, and none is lost.
  claim @own.sum() == @nodes[0].operator.total()

// The top operator comes first, and every other comes after all that run it.
fn is_top_down(nodes: [Node]) -> Bool {
  nodes.size > 0 and nodes[0].calls.is_empty() and every at in 1..nodes.size {
    not nodes[at].calls.is_empty() and nodes[at].calls.all(call => call.caller < at)
  }
}

pub fn Plan.new(take nodes: List<Node>) -> Plan {
  require is_top_down(nodes)
  require every at in 1..nodes.size { nodes[at].loops_add_up() }
  claim result.nodes == old nodes

  // Own time is the total less the children's totals. A caller of a shared subplan is left out.
  claim every at in 0..result.nodes.size {
    if shares_nothing(result.nodes, at) {
      result.own[at]
        == result.nodes[at].operator.total() - result.nodes.sum(node => total_as_child(node, at))
    }
  }

  room = room_for_estimates(nodes)
  debts = nodes.map(node => node.debt())
  shares = estimate(debts, room)
  var own = copy room
  for next in 1..nodes.size {
    invariant own.sum() == room.sum() - nodes[1..next].sum(node => node.estimated_time())
    invariant every at in 0..nodes.size {
      if shares_nothing(nodes, at) { own[at] == room[at] }
    }

    deduct(edit own, nodes[next].estimated_charges(shares[next]))
  }

  estimated = Set.of(debts.flat_map(debt => debt.callers))
  Plan { nodes, own, estimated }
}

spec fn shares_nothing(nodes: [Node], caller: Int) -> Bool {
  every node in nodes { not is_shared_by(node, caller) }
}

// Returns each operator's total, less all that it's known to have spent in others.
fn room_for_estimates(nodes: [Node]) -> List<Nanos> {
  require nodes.size > 0 and nodes[0].calls.is_empty()
  claim result.size == nodes.size
  claim result.sum() == nodes[0].operator.total() + nodes[1..].sum(node => node.estimated_time())
  claim every at in 0..nodes.size {
    if shares_nothing(nodes, at) {
      result[at] == nodes[at].operator.total() - nodes.sum(node => total_as_child(node, at))
    }
  }

  var room = nodes.map(node => node.operator.total())
  for next in 1..nodes.size {
    invariant room.size == nodes.size
    invariant room.sum()
      == nodes[0].operator.total()
        + nodes[1..next].sum(node => node.estimated_time())
        + nodes[next..].sum(node => node.operator.total())

    deduct(edit room, nodes[next].known_charges())
  }

  room
}

fn deduct(edit times: List<Nanos>, charges: [Charge]) {
  claim times.size == (old times).size
  claim times.sum() == (old times).sum() - charges.sum(charge => charge.time)
  claim every at in 0..times.size { times[at] == (old times)[at] - charged_to(charges, at) }

  for charge in charges { times[charge.caller] -= charge.time }
}

pub fn Plan.size(self) -> Size { @nodes.size }

// The time of the whole query.
pub fn Plan.total(self) -> Nanos { @nodes[0].operator.total() }
