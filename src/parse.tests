import ./problem { Refusal }

fn callers(text: Str) -> List<List<Int>> {
  parse(text).nodes.map(node => node.calls.map(call => Int(call.caller)))
}

fn refusal(text: Str) -> Refusal? {
  _ = parse(text) catch e { return e }
  none
}

// Gives each line some loops and a time.
fn timed(lines: [Str]) -> Text { lines.map(line => "{line} loops=1 time=1\n").join("") }

test "indentation says which operator is the parent" {
  expect callers(timed(["A", "  B", "    C", "      D", "  E", "    F"]))
    == [[], [0], [1], [2], [0], [4]]
}

test "comments and blank lines are counted, and Windows files are read" {
  plan = parse("\u{feff}# saved today\r\nA loops=1 time=2\r\n\r\n  B loops=1 time=1")
  expect plan.nodes.map(node => node.operator.line) == [2, 4]
}

test "bad indentation is refused with its line number" {
  expect refusal(timed(["  A"])) == Refusal { line: 1, problem: :indented_top }
  expect refusal(timed(["A", "    B"])) == Refusal { line: 2, problem: :too_deep }
  expect refusal(timed(["A", "  B", "    C", "  D", "      E"]))
    == Refusal { line: 5, problem: :too_deep }
  expect refusal(timed(["A", "  B", "C"])) == Refusal { line: 3, problem: :second_top }
  expect refusal(timed(["A", "#", "  B", " C"])) == Refusal { line: 4, problem: :odd_indent }
  expect refusal(timed(["A", "\tB"])) == Refusal { line: 2, problem: :not_spaces }
}

expect refusal(each("", "# nothing\n")) == Refusal { line: 1, problem: :no_top }

type Indent = Int where 0 <= it <= 7

test "any indentation is read as it's drawn, or refused where it first goes wrong" (
  below_top: List<Indent>,
) {
  indents: List<Int> = [0] + below_top.map(indent => Int(indent))
  text = indents.map(indent => "{" ".repeat(indent)}A loops=1 time=1\n").join("")
  var expected: List<List<Int>> = [[]]
  for at in 1..indents.size {
    if indents[at] == 0 or indents[at] % 2 == 1 or indents[at] > indents[at - 1] + 2 {
      expect refusal(text)?.line == at + 1
      return
    }

    parent = indents[..at].find_last_where(indent => indent < indents[at]) else panic("0 is less")
    expected.push([parent])
  }

  expect callers(text) == expected
}
