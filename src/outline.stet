// Reads a file's indentation, which divides it into trees: the main plan and the subplans.
import ./charges { Call, Node }
import ./operator { Loops, Operator }
import ./problem { Problem, Refusal }
import ./syntax { Line }

// The main plan has no name. Callers are positions in `nodes`, and the top node has none yet.
pub data Tree { line: Int, name: Text?, nodes: List<Node> = [], references: List<Reference> = [] }

pub data Reference { line: Int, name: Text, call: Call }

// What a line is to any lines that are indented below it.
type Parent = heading | operator(Size) | reference

// `open` has the latest line at each depth, down to that of the last line.
type Outline { trees: List<Tree> = [], open: List<Parent> = [] }

pub fn read_trees(lines: [[u8]]) -> List<Tree> {
  var outline = Outline {}
  for index, bytes in lines {
    number = index + 1
    {
      if syntax.read_line(bytes, number) is some(line) { outline.add(line, number) }
    } catch Problem(problem) {
      fail Refusal { line: number, problem }
    }
  }

  outline.check_last_tree()
  outline.trees
}

fn Outline.add(edit self, line: Line, number: Int) {
  // A line is refused if it's more than one level below the line above. Otherwise it closes those
  // at its depth and below, and no others.
  claim if line.depth > (old @open).size { fails Problem }
  claim if succeeds {
    @open.size == line.depth + 1 and @open[..line.depth] == (old @open)[..line.depth]
  }

  // An operator is added to the last tree, as a child of the operator that's open one level up.
  claim if succeeds and line.item is :operator(operator) {
    @trees.last() is some(tree)
      and tree.nodes.last() is some(node)
      and node.operator == operator
      and @open[line.depth] == :operator(tree.nodes.size - 1)
      and node.calls == calls_from(@open[..line.depth].last())
  }

  // So is a reference, which is refused if there's no such operator.
  claim if succeeds and line.item is :reference(name, loops) {
    @open[..line.depth].last() is some(:operator(caller))
      and @trees.last() is some(tree)
      and tree.references.last() == Reference { line: number, name, call: Call { caller, loops } }
  }

  if line.depth > @open.size {
    fail if @open.is_empty() { Problem.indented_top } else { Problem.too_deep }
  }

  @open.truncate(line.depth)
  match (@open.last(), line.item) {
    (some(:reference), _) => fail Problem.below_reference
    (some(_), :heading(_)) => fail Problem.indented_heading
    (none | some(:heading), :reference(_, _)) => fail Problem.loose_reference
    (none, :heading(name)) => {
      @check_last_tree()
      @trees.push(Tree { line: number, name })
      @open.push(:heading)
    }
    (none, :operator(operator)) => {
      @check_last_tree()
      if @trees.any(tree => tree.name is none) { fail Problem.second_top }
      @trees.push(Tree { line: number, name: none })
      @add_operator(operator, [])
    }
    (some(:heading), :operator(operator)) => {
      if not @last_tree().nodes.is_empty() { fail Problem.second_top }
      @add_operator(operator, [])
    }
    (some(:operator(caller)), :operator(operator)) => @add_operator(operator, [Call { caller }])
    (some(:operator(caller)), :reference(name, loops)) => {
      @last_tree().references.push(Reference { line: number, name, call: Call { caller, loops } })
      @open.push(:reference)
    }
  }
}

spec fn calls_from(parent: Parent?) -> List<Call> {
  if parent is some(:operator(caller)) { [Call { caller }] } else { [] }
}

fn Outline.last_tree(self) -> edit Tree { @trees[@trees.size - 1] }

fn Outline.add_operator(edit self, operator: Operator, take calls: List<Call>) {
  @open.push(:operator(@last_tree().nodes.size))
  @last_tree().nodes.push(Node { operator, calls })
}

fn Outline.check_last_tree(self) {
  if @trees.last() is some(tree) and tree.nodes.is_empty() {
    fail Refusal { line: tree.line, problem: :empty_subplan }
  }
}
