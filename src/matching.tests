import ./pairing { Doubt }
import ./parse { parse }

// An operator that gives no time gets one loop that takes none.
fn filled_in(sketch: Str) -> Text {
  sketch.lines()
    .map(line => if line.has('=') or line.has('@') { "{line}" } else { "{line} loops=1 time=0" })
    .join("\n")
}

fn with_doubt(text: Str, doubt: Doubt?) -> Text {
  if doubt is some(reason) { "{text} {reason.name}" } else { text }
}

// Says which earlier line each later operator was paired with, and then which were removed.
fn origins(before_sketch: Str, after_sketch: Str) -> Text {
  before = parse(filled_in(before_sketch))
  pairing = match_plans(before, parse(filled_in(after_sketch)))
  var found = List<Text>()
  for at, partner in pairing.backward {
    origin = if partner is some(earlier) { "{before.nodes[earlier].operator.line}" } else { "new" }
    found.push(with_doubt(origin, pairing.doubt(:after, at)))
  }

  for at, node in before.nodes {
    if pairing.is_paired(:before, at) { continue }
    found.push(with_doubt("removed {node.operator.line}", pairing.doubt(:before, at)))
  }

  found.join(", ")
}

test "an inserted step is the only new one, and swapped inputs keep their partners" {
  before = "Join\n  Scan on a\n  Scan on b"
  after = "Join\n  Sort\n    Scan on b\n  Scan on a"
  expect origins(before, after) == "1, new, 3, 2"
  expect origins(after, before) == "1, 4, 3, removed 2"
}

test "twins are paired by their loops, or else their times, and that's uncertain" {
  expect origins(
    "Join\n  Scan on a loops=1 time=5\n  Scan on a loops=9 time=1",
    "Join\n  Scan on a loops=9 time=0.5\n  Scan on a loops=1 time=9",
  ) == "1, 3 alike, 2 alike"
  expect origins(
    "Join\n  Scan on a loops=1 time=5\n  Scan on a loops=1 time=50",
    "Join\n  Scan on a loops=2 time=26\n  Scan on a loops=2 time=3",
  ) == "1, 3 alike, 2 alike"
}

test "it's uncertain which of two like steps is the new one" {
  expect origins(
    "Filter loops=1 time=6\n  Scan on a loops=1 time=1",
    "Filter loops=1 time=96\n  Filter loops=1 time=91\n    Scan on a loops=1 time=1",
  ) == "1 alike, new alike, 2"
}

test "like operators are told apart by the tables below them" {
  before = "Join\n  Sort\n    Scan on a\n  Sort\n    Scan on b"
  after = "Join\n  Sort\n    Scan on b\n  Sort\n    Filter\n      Scan on a"
  expect origins(before, after) == "1, 4, 5, 2, new, 3"
}

test "the two sides of a self-join are told apart by what's above them" {
  before = "Join\n  Scan on a\n  Hash\n    Scan on a"
  after = "Join\n  Hash\n    Scan on a\n  Sort\n    Scan on a"
  expect origins(before, after) == "1, 3, 4, new, 2"
}

test "an inserted step doesn't take the place of another with its name" {
  before = "Sort\n  Group\n    Scan on a"
  expect origins(before, "Sort\n  Group\n    Sort\n      Scan on a") == "1, 2, new, 3"
  expect origins("Sort\n  Sort\n    Scan on a", "Sort\n  Limit\n    Sort\n      Scan on a")
    == "1, new, 2, 3"
}

test "an inserted join brings only its own branch" {
  before = "Join\n  Scan on a\n  Hash\n    Scan on b"
  after = "Join\n  Join\n    Scan on a\n    Hash\n      Scan on c\n  Hash\n    Scan on b"
  expect origins(before, after) == "1, new, 2, new, new, 3, 4"
}

test "a subplan may be renamed, or written in place" {
  before = "Sort\n  Read\n    @s\n@s:\n  Sort\n    Scan on a"
  expect origins(before, before.replace("@s", "@t")) == "1, 2, 5, 6"
  expect origins(before, "Sort\n  Read\n    Sort\n      Scan on a") == "1, 2, 5, 6"
}

test "when joins are reordered, the one whose inputs changed is uncertain" {
  before = "Join\n  Join\n    Scan on a\n    Scan on b\n  Scan on c"
  after = "Join\n  Join\n    Scan on a\n    Scan on c\n  Scan on b"
  expect origins(before, after) == "1, 2 moved, 3, 5, 4"
}
