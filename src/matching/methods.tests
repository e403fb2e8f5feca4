// Makes up queries whose joins all read one table, and plans each of them twice.
import random { Rng }
import ../matching { match_plans }
import ../parse { parse }

// A join's method brings these steps with it, above its first input and its second.
table Method | title: Str    | first: Str | second: Str {
  hash       | "Hash Join"   | ""         | "Hash"
  merge      | "Merge Join"  | "Sort"     | "Sort"
  sorted     | "Merge Join"  | ""         | "Materialize"
  nested     | "Nested Loop" | ""         | ""
  cached     | "Nested Loop" | ""         | "Materialize"
}

// Each join reads the orders and a table of its own. It's below an earlier join, or else the top.
type Join { parent: Int?, references: Int }

fn random_query(edit rng: Rng) -> List<Join> {
  List.filled_by(2 + rng.below(3), at => Join {
    parent: if at > 0 and rng.below(3) == 0 { some(rng.below(at)) } else { none },
    references: max(rng.below(4), 1),
  })
}

fn line(title: Str, time: Int = 0) -> Text { "{title} loops=1 time={time}" }

fn indented(lines: [Text]) -> List<Text> { lines.map(text => "  {text}") }

fn below(step: Str, input: Text) -> List<Text> {
  if step.is_empty() { [input] } else { [line(step), "  {input}"] }
}

fn write_join(query: [Join], id: Int, edit rng: Rng) -> List<Text> {
  method = Method.all[rng.below(Method.all.size)]
  var scans = [line("Scan on orders", 100 * (id + 1)), line("Scan on t{id}")]
  rng.shuffle(edit scans)
  inputs = below(method.first, scans[0]) + below(method.second, scans[1])
  [line(method.title)] + indented(inputs + write_inputs(query, id, edit rng))
}

fn write_inputs(query: [Join], parent: Int?, edit rng: Rng) -> List<Text> {
  var lines = List<Text>()
  for id, join in query {
    if join.parent != parent { continue }
    if join.references == 1 {
      lines.append(write_join(query, id, edit rng))
    } else {
      lines.grow_by(join.references, "@s{id}")
    }
  }

  lines
}

fn random_plan(query: [Join], edit rng: Rng) -> Text {
  var lines = [line("Append")] + indented(write_inputs(query, none, edit rng))
  for id, join in query {
    if join.references > 1 {
      lines.append(["@s{id}:"] + indented(write_join(query, id, edit rng)))
    }
  }

  lines.join("\n")
}

test "whichever methods the joins get, each unchanged scan keeps its partner" (seed: u64) {
  var rng = random.new(seed)
  for _ in 0..10 {
    query = random_query(edit rng)
    (before, after) = (parse(random_plan(query, edit rng)), parse(random_plan(query, edit rng)))
    for at, partner in match_plans(before, after).forward {
      if before.nodes[at].operator.table is none { continue }
      expect partner.map(later => after.own[later]) == before.own[at]
    }
  }
}
