// Puts the lines of a file together into a plan.
import ./charges { Call, Node }
import ./plan { Plan }
import ./problem { Refusal }
import ./syntax

const byte_order_mark = "\u{feff}"

pub fn parse(file: [u8]) -> Plan {
  var nodes = List<Node>()
  var open = List<Size>()  // The latest operator at each depth, down to that of the last line.
  unmarked = file.strip_prefix(byte_order_mark) else file
  for index, bytes in unmarked.split('\n').list() {
    number = index + 1
    found = syntax.read_line(bytes, number) catch problem { fail Refusal { line: number, problem } }
    line = found else continue
    if line.depth > open.size {
      fail Refusal {
        line: number,
        problem: if open.is_empty() { :indented_top } else { :too_deep },
      }
    }

    if line.depth == 0 and not open.is_empty() {
      fail Refusal { line: number, problem: :second_top }
    }

    open.truncate(line.depth)
    calls: List<Call> = if open.last() is some(caller) { [Call { caller }] } else { [] }
    open.push(nodes.size)
    nodes.push(Node { operator: line.operator, calls })
  }

  if nodes.is_empty() { fail Refusal { line: 1, problem: :no_top } }
  Plan(nodes)
}
