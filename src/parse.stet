// Reads a file as a plan, by joining each subplan to the operators that refer to it.
import graph
import ./charges { Call, Node, spare_idle_callers }
import ./outline { Tree }
import ./plan { Plan }
import ./postgres
import ./problem { Refusal }

const byte_order_mark = "\u{feff}"

pub fn parse(file: [u8]) -> Plan {
  trees = read_trees(file)
  if trees.all(tree => tree.name is not none) { fail Refusal { line: 1, problem: :no_top } }

  var nodes = List<Node>(), calls_to = Map<Text, List<Call>>()
  for position in callers_first(trees) {
    tree = trees[position]
    top = nodes.size
    for node in tree.nodes {
      nodes.push(Node { ..node, calls: node.calls.map(call => moved(call, top)) })
    }

    for reference in tree.references {
      calls_to.get_or_insert(reference.name, []).push(moved(reference.call, top))
    }

    name = tree.name else continue
    calls = calls_to.get(name) else fail Refusal { line: tree.line, problem: :unused_subplan }
    nodes[top].calls = spare_idle_callers(calls, nodes)
    if not nodes[top].loops_add_up() { fail Refusal { line: tree.line, problem: :loops_mismatch } }
  }

  Plan(nodes)
}

fn read_trees(file: [u8]) -> List<Tree> {
  lines = (file.strip_prefix(byte_order_mark) else file).split('\n').list()
  top = postgres.find_top(lines) else return outline.read_trees(lines)
  postgres.read_trees(lines, top)
}

fn moved(call: Call, offset: Size) -> Call { Call { ..call, caller: call.caller + offset } }

// Returns the trees' positions, with each after all of those that refer to it.
fn callers_first(trees: [Tree]) -> List<u32> {
  var positions = Map<Text, Int>()
  for position, tree in trees {
    name = tree.name else continue
    if positions.has(name) { fail Refusal { line: tree.line, problem: :repeated_subplan } }
    positions[name] = position
  }

  var referred_to = List<List<Int>>()
  for tree in trees {
    referred_to.push(tree.references.map(reference => {
      positions.get(reference.name)
        else fail Refusal { line: reference.line, problem: :unknown_subplan }
    }))
  }

  callees_first = graph.Graph.of_lists(referred_to).reverse_toposort() catch cycle {
    fail Refusal { line: trees[cycle.nodes[0]].line, problem: :circular_subplan }
  }

  callees_first.reversed()
}
