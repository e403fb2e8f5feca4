// A plan, and the own time of each of its operators.
import ./nanos { Nanos }
import ./operator { Operator }

// An operator that runs another. `caller` is its position in the plan.
pub data Call { caller: Size }

// An operator, and what runs it.
pub data Node { operator: Operator, calls: List<Call> }

// `own` has an item for each node.
pub type Plan { pub readonly nodes: List<Node>, pub readonly own: List<Nanos> }
  claim @own.size == @nodes.size > 0

  // No work is counted twice, and none is lost.
  claim @own.sum() == @nodes[0].operator.total()

// The top operator comes first, and every other comes after all that run it.
fn is_top_down(nodes: [Node]) -> Bool {
  nodes.size > 0 and every at, node in nodes {
    node.calls.is_empty() == (at == 0) and node.calls.all(call => call.caller < at)
  }
}

pub fn Plan.new(take nodes: List<Node>) -> Plan {
  require is_top_down(nodes)

  var own = nodes.map(node => node.operator.total())
  for node in nodes {
    for call in node.calls { own[call.caller] -= node.operator.total() }
  }

  Plan { nodes, own }
}

pub fn Plan.size(self) -> Size { @nodes.size }

// The time of the whole query.
pub fn Plan.total(self) -> Nanos { @nodes[0].operator.total() }
