// Checks that like scans keep their partners when the joins above them change methods.
import random { Rng }
import server/scenarios
import ../helpers { expect_report }
import ../matching { match_plans }
import ../parse { parse }
import ./sketches { origins }

// The orders take 500 ms beside the customers, and 10 ms beside the items.
fn two_joins(first: Str, second: Str) -> Text {
  "Append\n  {first}\n    Scan on orders loops=1 time=500\n    Scan on customers\n"
    + "  {second}\n    Scan on orders loops=1 time=10\n    Scan on items"
}

test "a join that's in doubt doesn't tell the scans below it apart" {
  expect origins(two_joins("Hash Join", "Merge Join"), two_joins("Merge Join", "Nested Loop"))
    == "1, 5 moved, 3 alike, 4, new, 6 alike, 7, removed 2"
}

test "nor does a Hash that has gone along with the join's method" {
  plan = two_joins("Hash Join", "Nested Loop")
  traded = two_joins("Nested Loop", "Hash Join")
  hashed = "    Hash\n      Scan on orders loops=1 time="
  expect origins(
    plan.replace("    Scan on orders loops=1 time=500", hashed + "500"),
    traded.replace("    Scan on orders loops=1 time=10", hashed + "10"),
  ) == "1, 6 moved, 4 alike, 5, 2 moved, 3 moved, 7 alike, 8"
}

test "scans go by their times when their joins trade methods and a Hash goes along" with scenarios {
  before = """
    Append loops=1 time=700
      Hash Join loops=1 time=560
        Seq Scan on customers loops=1 time=20
        Hash loops=1 time=530
          Seq Scan on orders loops=1 time=500
      Nested Loop loops=1 time=65
        Seq Scan on orders loops=1 time=10
        Seq Scan on items loops=1 time=40
    """
  after = """
    Append loops=1 time=722
      Nested Loop loops=1 time=570
        Seq Scan on customers loops=1 time=21
        Seq Scan on orders loops=1 time=502
      Hash Join loops=1 time=73
        Seq Scan on items loops=1 time=43
        Hash loops=1 time=15
          Seq Scan on orders loops=1 time=10
    """
  report = """
    Total: 700.000 -> 722.000 (+22.000). All times are in milliseconds.

     change  own before  own after  loops  lines  match      operator               notes
    +32.000      15.000     47.000  1      6/2    uncertain  Nested Loop            moved
    -25.000      30.000      5.000  1      4/7    uncertain  Hash                   moved
     +5.000      10.000     15.000  1      2/5    uncertain  Hash Join              moved
     +4.000      75.000     79.000  1      1/1    matched    Append
     +3.000      40.000     43.000  1      8/6    matched    Seq Scan on items
     +2.000     500.000    502.000  1      5/4    uncertain  Seq Scan on orders     alike
     +1.000      20.000     21.000  1      3/3    matched    Seq Scan on customers
      0.000      10.000     10.000  1      7/8    uncertain  Seq Scan on orders     alike

    alike: the plans' shapes don't tell it from others like it, so loops and times chose
    moved: it has the same name and table, but its inputs or its place changed
    """
  expect_report(before, after, report)
}

test "a step still tells scans apart if it stays with its join, whose method has changed" {
  inputs = "\n  Aggregate\n    Scan on a\n  Scan on a"
  expect origins("Hash Join" + inputs, "Nested Loop" + inputs) == "1 replaced, 2, 3, 4"
}

test "unchanged scans show no change when their joins trade methods" with scenarios {
  before = """
    Append loops=1 time=600
      Hash Join loops=1 time=530
        Seq Scan on orders loops=1 time=500
        Seq Scan on customers loops=1 time=20
      Merge Join loops=1 time=60
        Seq Scan on orders loops=1 time=10
        Seq Scan on items loops=1 time=40
    """
  after = """
    Append loops=1 time=600
      Merge Join loops=1 time=530
        Seq Scan on orders loops=1 time=500
        Seq Scan on customers loops=1 time=20
      Hash Join loops=1 time=60
        Seq Scan on orders loops=1 time=10
        Seq Scan on items loops=1 time=40
    """
  report = """
    Total: 600.000 -> 600.000 (0.000). All times are in milliseconds.

    change  own before  own after  loops  lines  match      operator         notes
     0.000     600.000    600.000  -      -      uncertain  7 small changes  guessed

    guessed: some of these are uncertain, and a wrong guess can hide large changes
    """
  expect_report(before, after, report, "--min-change 1")
}

test "nor do they if one of the joins is in a shared subplan" with scenarios {
  before = """
    Hash Join loops=1 time=545
      Seq Scan on orders loops=1 time=500
      @s
      @s
    @s:
      Merge Join loops=1 time=30
        Seq Scan on orders loops=1 time=10
        Seq Scan on items loops=1 time=5
    """
  after = """
    Merge Join loops=1 time=545
      Seq Scan on orders loops=1 time=500
      @s
      @s
    @s:
      Hash Join loops=1 time=30
        Seq Scan on orders loops=1 time=10
        Seq Scan on items loops=1 time=5
    """
  report = """
    Total: 545.000 -> 545.000 (0.000). All times are in milliseconds.

    change  own before  own after  loops  lines  match      operator         notes
     0.000     545.000    545.000  -      -      uncertain  5 small changes  guessed

    guessed: some of these are uncertain, and a wrong guess can hide large changes
    """
  expect_report(before, after, report, "--min-change 1")
}

// The rest of this file makes up queries whose joins all read one table, and plans each twice.

// A join's method brings these steps with it, above its first input and its second.
table Method | title: Str    | first: Str | second: Str {
  hash       | "Hash Join"   | ""         | "Hash"
  merge      | "Merge Join"  | "Sort"     | "Sort"
  sorted     | "Merge Join"  | ""         | "Materialize"
  nested     | "Nested Loop" | ""         | ""
  cached     | "Nested Loop" | ""         | "Materialize"
}

// Each join reads the orders and a table of its own. It's below an earlier join, or else the top.
type Join { parent: Int?, references: Int }

fn random_query(edit rng: Rng) -> List<Join> {
  List.filled_by(2 + rng.below(3), at => Join {
    parent: if at > 0 and rng.below(3) == 0 { some(rng.below(at)) } else { none },
    references: max(rng.below(4), 1),
  })
}

fn line(title: Str, time: Int = 0) -> Text { "{title} loops=1 time={time}" }

fn indented(lines: [Text]) -> List<Text> { lines.map(text => "  {text}") }

fn below(step: Str, input: Text) -> List<Text> {
  if step.is_empty() { [input] } else { [line(step), "  {input}"] }
}

fn write_join(query: [Join], id: Int, edit rng: Rng) -> List<Text> {
  method = Method.all[rng.below(Method.all.size)]
  var scans = [line("Scan on orders", 100 * (id + 1)), line("Scan on t{id}")]
  rng.shuffle(edit scans)
  inputs = below(method.first, scans[0]) + below(method.second, scans[1])
  [line(method.title)] + indented(inputs + write_inputs(query, id, edit rng))
}

fn write_inputs(query: [Join], parent: Int?, edit rng: Rng) -> List<Text> {
  var lines = List<Text>()
  for id, join in query {
    if join.parent != parent { continue }
    if join.references == 1 {
      lines.append(write_join(query, id, edit rng))
    } else {
      lines.grow_by(join.references, "@s{id}")
    }
  }

  lines
}

fn random_plan(query: [Join], edit rng: Rng) -> Text {
  var lines = [line("Append")] + indented(write_inputs(query, none, edit rng))
  for id, join in query {
    if join.references > 1 {
      lines.append(["@s{id}:"] + indented(write_join(query, id, edit rng)))
    }
  }

  lines.join("\n")
}

test "whichever methods the joins get, each unchanged scan keeps its partner" (seed: u64) {
  var rng = random.new(seed)
  for _ in 0..10 {
    query = random_query(edit rng)
    (before, after) = (parse(random_plan(query, edit rng)), parse(random_plan(query, edit rng)))
    for at, partner in match_plans(before, after).forward {
      if before.nodes[at].operator.table is none { continue }
      expect partner.map(later => after.own[later]) == before.own[at]
    }
  }
}
