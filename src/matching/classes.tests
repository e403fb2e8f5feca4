// Examples of operators that the plans' shapes tell apart.
import server/scenarios
import ../helpers { expect_report }
import ../matching { match_plans }
import ../parse { parse }
import ./sketches { filled_in, origins }

test "an inserted step is the only new one, and swapped inputs keep their partners" {
  before = "Join\n  Scan on a\n  Scan on b"
  after = "Join\n  Sort\n    Scan on b\n  Scan on a"
  expect origins(before, after) == "1, new, 3, 2"
  expect origins(after, before) == "1, 4, 3, removed 2"
}

test "like operators are told apart by the tables below them" {
  before = "Join\n  Sort\n    Scan on a\n  Sort\n    Scan on b"
  after = "Join\n  Sort\n    Scan on b\n  Sort\n    Filter\n      Scan on a"
  expect origins(before, after) == "1, 4, 5, 2, new, 3"
}

test "the two sides of a self-join are told apart by what's above them" {
  before = "Join\n  Scan on a\n  Hash\n    Scan on a"
  after = "Join\n  Hash\n    Scan on a\n  Sort\n    Scan on a"
  expect origins(before, after) == "1, 3, 4, new, 2"
}

test "an inserted step doesn't take the place of another with its name" {
  before = "Sort\n  Group\n    Scan on a"
  expect origins(before, "Sort\n  Group\n    Sort\n      Scan on a") == "1, 2, new, 3"
  expect origins("Sort\n  Sort\n    Scan on a", "Sort\n  Limit\n    Sort\n      Scan on a")
    == "1, new, 2, 3"
}

test "an inserted join brings only its own branch" {
  before = "Join\n  Scan on a\n  Hash\n    Scan on b"
  after = "Join\n  Join\n    Scan on a\n    Hash\n      Scan on c\n  Hash\n    Scan on b"
  expect origins(before, after) == "1, new, 2, new, new, 3, 4"
}

test "a subplan may be renamed, or written in place" {
  before = "Sort\n  Read\n    @s\n@s:\n  Sort\n    Scan on a"
  expect origins(before, before.replace("@s", "@t")) == "1, 2, 5, 6"
  expect origins(before, "Sort\n  Read\n    Sort\n      Scan on a") == "1, 2, 5, 6"
}

test "a subplan that's renamed and listed first is matched, through a swap and an insertion"
    with scenarios {
  before = """
    Merge Join loops=1 time=110
      Filter loops=1 time=75
        @recent
      Limit loops=1 time=25
        @recent
    @recent:
      Seq Scan on orders loops=4 time=10
    """
  after = """
    # The subplan has another name, and comes first.
    @latest:
      Seq Scan on orders loops=4 time=30

    Merge Join loops=1 time=210
      Limit loops=1 time=50
        @latest loops=1
      Sort loops=1 time=148
        Filter loops=1 time=140
          @latest
    """
  report = """
    Total: 110.000 -> 210.000 (+100.000). All times are in milliseconds.

     change  own before  own after  loops  lines  match    operator            notes
    +80.000      40.000    120.000  4      7/3    matched  Seq Scan on orders
     +8.000           -      8.000  1      -/8    new      Sort
     +5.000      15.000     20.000  1      4/6    matched  Limit               estimated
     +5.000      45.000     50.000  1      2/9    matched  Filter              estimated
     +2.000      10.000     12.000  1      1/5    matched  Merge Join

    estimated: a plan doesn't say how much of a shared subplan it ran
    """
  expect_report(before, after, report)
}

test "a new reference to a subplan doesn't confuse the operators above it" {
  subplan = "\n@s:\n  Scan on b"
  before = "Join\n  Join\n    Scan on a\n    Result\n  @s"
  after = "Join\n  Join\n    Merge\n      Scan on a\n      @s\n    Result\n  @s"
  renamed = (after + subplan).replace("@s", each("@s", "@t"))
  expect origins(before + subplan, renamed) == "1, 2, new, 3, 4, 7"

  // It's the same if the subplan was written in place until it got its second reference.
  expect origins(before.replace("@s", "Scan on b"), renamed) == "1, 2, new, 3, 4, 5"
}

// A plan whose subplan is `branch`, and the same with a new reference to a subplan `later_branch`.
fn origins_in_subplan(branch: Str, later_branch: Str) -> Text {
  origins("Append\n  @s\n@s:\n{branch}", "Append\n  @t\n  Limit\n    @t\n@t:\n{later_branch}")
}

test "the operators in a subplan that has a new reference are still told apart" {
  expect origins_in_subplan(
    "  Join\n    Sort\n      Scan on a\n    Sort\n      Scan on b",
    "  Join\n    Sort\n      Scan on b\n    Sort\n      Scan on a",
  ) == "1, new, 4, 7, 8, 5, 6"
  expect origins_in_subplan(
    "  Hash Join\n    Scan on a\n    Scan on b",
    "  Nested Loop\n    Scan on a\n    Scan on b",
  ) == "1, new, 4 replaced, 5, 6"
}

test "a new reference is noticed below more routes than can be counted" {
  doublings = List.filled_by(70, at => "@s{at}:\n  Fork\n    @s{at + 1}\n    @s{at + 1}\n").join("")
  start = "Append\n  @s0\n{doublings}@s70:\n  Sort\n    Sort\n"
  finish = "\n    @last\n@last:\n  Scan on b"
  before = start + "      Scan on a" + finish
  after = start + "      Fork\n        Sort\n          Scan on a\n        @last" + finish
  pairing = match_plans(parse(filled_in(before)), parse(filled_in(after)))
  for at in [71, 72] {
    expect pairing.forward[at] == at or pairing.doubt(:before, at) == :alike
  }
}
