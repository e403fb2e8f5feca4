// A plan, and the own time of each of its operators.
import ./charges { Charge, Node }
import ./nanos { Nanos }

pub type Plan {
  pub readonly nodes: List<Node>,
  pub readonly own: List<Nanos>,      // There's one for each node.
  pub readonly estimated: Set<Size>,  // The nodes whose own time rests on an estimate.
}
  claim @own.size == @nodes.size > 0

  // No work is counted twice, and none is lost.
  claim @own.sum() == @nodes[0].operator.total()

// The top operator comes first, and every other comes after all that run it.
fn is_top_down(nodes: [Node]) -> Bool {
  nodes.size > 0 and nodes[0].calls.is_empty() and every at in 1..nodes.size {
    not nodes[at].calls.is_empty() and nodes[at].calls.all(call => call.caller < at)
  }
}

pub fn Plan.new(take nodes: List<Node>) -> Plan {
  require is_top_down(nodes)
  require every at in 1..nodes.size { nodes[at].loops_add_up() }

  var room = nodes.map(node => node.operator.total())
  for node in nodes[1..] { deduct(edit room, node.known_charges()) }

  var own = copy room
  for node in nodes[1..] { deduct(edit own, node.estimated_charges(room)) }

  estimated = Set.of(nodes.flat_map(node => node.estimated_callers()))
  Plan { nodes, own, estimated }
}

fn deduct(edit times: List<Nanos>, charges: [Charge]) {
  for charge in charges { times[charge.caller] -= charge.time }
}

pub fn Plan.size(self) -> Size { @nodes.size }

// The time of the whole query.
pub fn Plan.total(self) -> Nanos { @nodes[0].operator.total() }
