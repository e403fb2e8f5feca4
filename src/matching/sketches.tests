// Lets an example of matching give just its plans' shapes, and the answer in one line.
import ../matching { match_plans }
import ../pairing { Doubt }
import ../parse { parse }

// An operator that gives no time gets one loop that takes none.
pub fn filled_in(sketch: Str) -> Text {
  sketch.lines()
    .map(line => if line.has('=') or line.has('@') { "{line}" } else { "{line} loops=1 time=0" })
    .join("\n")
}

fn with_doubt(text: Str, doubt: Doubt?) -> Text {
  if doubt is some(reason) { "{text} {reason.name}" } else { text }
}

// Says which earlier line each later operator was paired with, and then which were removed.
pub fn origins(before_sketch: Str, after_sketch: Str) -> Text {
  before = parse(filled_in(before_sketch))
  pairing = match_plans(before, parse(filled_in(after_sketch)))
  var found = List<Text>()
  for at, partner in pairing.backward {
    origin = if partner is some(earlier) { "{before.nodes[earlier].operator.line}" } else { "new" }
    found.push(with_doubt(origin, pairing.doubt(:after, at)))
  }

  for at, node in before.nodes {
    if pairing.forward[at] is not none { continue }
    found.push(with_doubt("removed {node.operator.line}", pairing.doubt(:before, at)))
  }

  found.join(", ")
}

// The titles of the later operators that are in doubt, in alphabetical order.
pub fn doubted(before_sketch: Str, after_sketch: Str) -> List<Text> {
  after = parse(filled_in(after_sketch))
  pairing = match_plans(parse(filled_in(before_sketch)), after)
  List
    .filled_by(after.size(), at => at)
    .filter(at => pairing.doubt(:after, at) is not none)
    .map(at => after.nodes[at].operator.title())
    .sorted()
}
