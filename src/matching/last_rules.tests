// Examples of the neighbor rule and the disjoint-tables rule.
import server/scenarios
import ../helpers { expect_report }
import ./sketches { origins }

test "a Sort of groups isn't taken for certain to be a Sort of every row" with scenarios {
  before = """
    Sort loops=1 time=52
      HashAggregate loops=1 time=50
        Seq Scan on orders loops=1 time=20
    """
  after = """
    GroupAggregate loops=1 time=230
      Sort loops=1 time=220
        Seq Scan on orders loops=1 time=20
    """
  expect_report(before, after, """
    Total: 52.000 -> 230.000 (+178.000). All times are in milliseconds.

      change  own before  own after  loops  lines  match      operator            notes
    +198.000       2.000    200.000  1      1/2    uncertain  Sort                moved
     -30.000      30.000          -  1      2/-    removed    HashAggregate
     +10.000           -     10.000  1      -/1    new        GroupAggregate
       0.000      20.000     20.000  1      3/3    matched    Seq Scan on orders

    moved: it has the same name and table, but its inputs or its place changed
    """)
}

test "a Sort that has passed a changed aggregate leaves the steps around them certain"
    with scenarios {
  before = """
    Limit loops=1 time=236
      GroupAggregate loops=1 time=235
        Sort loops=1 time=225
          Filter loops=1 time=25
            Seq Scan on orders loops=1 time=20
    """
  after = """
    Limit loops=1 time=61
      Sort loops=1 time=60
        HashAggregate loops=1 time=58
          Filter loops=1 time=28
            Seq Scan on orders loops=1 time=21
    """
  expect_report(before, after, """
    Total: 236.000 -> 61.000 (-175.000). All times are in milliseconds.

      change  own before  own after  loops  lines  match      operator            notes
    -198.000     200.000      2.000  1      3/2    uncertain  Sort                moved
     +30.000           -     30.000  1      -/3    new        HashAggregate
     -10.000      10.000          -  1      2/-    removed    GroupAggregate
      +2.000       5.000      7.000  1      4/4    matched    Filter
      +1.000      20.000     21.000  1      5/5    matched    Seq Scan on orders
       0.000       1.000      1.000  1      1/1    matched    Limit

    moved: it has the same name and table, but its inputs or its place changed
    """)
}

test "a Sort that the neighbor rule doubts is set aside if that changes a partner" with scenarios {
  before = """
    Append loops=1 time=600
      Sort loops=1 time=560
        HashAggregate loops=1 time=550
          Seq Scan on orders loops=1 time=500
      Seq Scan on orders loops=1 time=10
    """
  after = """
    Append loops=1 time=575
      GroupAggregate loops=1 time=40
        Sort loops=1 time=25
          Seq Scan on orders loops=1 time=11
      Seq Scan on orders loops=1 time=503
    """
  report = """
    Total: 600.000 -> 575.000 (-25.000). All times are in milliseconds.

     change  own before  own after  loops  lines  match      operator            notes
    -50.000      50.000          -  1      3/-    removed    HashAggregate
    +15.000           -     15.000  1      -/2    new        GroupAggregate
     +4.000      10.000     14.000  1      2/3    uncertain  Sort                moved
     +3.000     500.000    503.000  1      4/5    uncertain  Seq Scan on orders  alike
     +2.000      30.000     32.000  1      1/1    matched    Append
     +1.000      10.000     11.000  1      5/4    uncertain  Seq Scan on orders  alike

    alike: the plans' shapes don't tell it from others like it, so loops and times chose
    moved: it has the same name and table, but its inputs or its place changed
    """
  expect_report(before, after, report)
}

test "a step between a removed one and a new one is uncertain, even if they are too" {
  expect origins(
    "Sort\n  Hash\n    Hash loops=1 time=1\n      Scan on a",
    "Group\n  Sort\n    Hash loops=1 time=1\n      Scan on a",
  ) == "new, 1 moved, 3 alike, 4, removed 2 alike"
}

test "a subplan's top is directly below each of its callers" {
  before = "Append\n  @s\n  Limit\n    @s\n@s:\n  Sort\n    Scan on a"
  after = "Append\n  @s\n@s:\n  Sort\n    Filter\n      Scan on a"
  expect origins(before, after) == "1, 6 moved, new, 7, removed 3"
  expect origins(after, before) == "1, new, 4 moved, 6, removed 5"
}

test "a step stays certain if it has a table, or isn't between a removed step and a new one" {
  expect origins("Read on t\n  Hash", "Group\n  Read on t") == "new, 1, removed 2"
  expect origins("Sort\n  Hash", "Sort\n  Group") == "1, new, removed 2"
  expect origins("Hash\n  Sort", "Group\n  Sort") == "new, 2, removed 1"
  expect origins("Sort", "Hash\n  Sort\n    Group") == "new, 1, new"
}

test "a Sort that may have passed an aggregate doesn't cross the scans" {
  (slow, fast) = ("Scan on a loops=1 time=500", "Scan on a loops=1 time=10")
  before = "Append\n  Sort\n    Hashed\n      {slow}\n  {fast}"
  expect origins(before, "Append\n  Grouped\n    Sort\n      {fast}\n  {slow}")
    == "1, new, 2 moved, 5 alike, 4 alike, removed 3"

  // It casts no doubt on them if their times agree with it.
  expect origins(before, "Append\n  Grouped\n    Sort\n      {slow}\n  {fast}")
    == "1, new, 2 moved, 4, 5, removed 3"
}

test "a step that has left a shared subplan for another table is uncertain" with scenarios {
  before = """
    Append loops=1 time=30
      Limit loops=1 time=12
        @s loops=1
      Filter loops=1 time=13
        @s loops=1
    @s:
      Seq Scan on orders loops=2 time=10
    """
  after = """
    Append loops=1 time=91
      Limit loops=1 time=72
        Seq Scan on payments loops=1 time=50
      Filter loops=1 time=14
        @s loops=1
    @s:
      Seq Scan on orders loops=1 time=10
    """
  expect_report(before, after, """
    Total: 30.000 -> 91.000 (+61.000). All times are in milliseconds.

     change  own before  own after  loops   lines  match      operator              notes
    +50.000           -     50.000  1       -/3    new        Seq Scan on payments
    +20.000       2.000     22.000  1       2/2    uncertain  Limit                 moved
    -10.000      20.000     10.000  2 -> 1  7/7    matched    Seq Scan on orders
     +1.000       3.000      4.000  1       4/4    matched    Filter
      0.000       5.000      5.000  1       1/1    matched    Append

    moved: it has the same name and table, but its inputs or its place changed
    """)
}

test "a step that has left a subplan stays certain if it keeps a table, or has none now" {
  subplan = "\n  @s\n@s:\n  Join\n    Scan on a\n    @t\n@t:\n  Scan on b"
  before = "Append\n  Limit\n    @s" + subplan
  expect origins(before, "Append\n  Limit\n    {each("Index Scan on b", "Result")}" + subplan)
    == "1, 2, new, 6, 7, 10"
  expect origins(before, "Append\n  Limit\n    Scan on c" + subplan) == "1, 2 moved, new, 6, 7, 10"
}
