// Examples of pairs that are in doubt because their inputs or their places have changed.
import server/scenarios
import ../helpers { expect_report }
import ./sketches { doubted, origins }

test "when joins are reordered, the one whose inputs changed is uncertain" {
  before = "Join\n  Join\n    Scan on a\n    Scan on b\n  Scan on c"
  after = "Join\n  Join\n    Scan on a\n    Scan on c\n  Scan on b"
  expect origins(before, after) == "1, 2 moved, 3, 5, 4"
}

test "reordered joins leave the branches below them certain" {
  expect origins(
    "Join\n  Join\n    Scan on a\n    Hash\n      Scan on b\n  Scan on c",
    "Join\n  Join\n    Scan on a\n    Scan on c\n  Hash\n    Scan on b",
  ) == "1, 2 moved, 3, 6, 4, 5"
}

test "the only operator with its name is uncertain if it's over other data now" {
  expect origins(
    "Join\n  Sort\n    Scan on a\n  Scan on b",
    "Join\n  Scan on a\n  Sort\n    Scan on b",
  ) == "1, 3, 2 moved, 4"
  expect origins("Sort\n  Scan on a", "Sort\n  Scan on b") == "1 moved, new, removed 2"
}

test "a step that has passed another is uncertain, though it's over the same data" {
  expect origins("Sort\n  Aggregate\n    Scan on a", "Aggregate\n  Sort\n    Scan on a")
    == "2 moved, 1 moved, 3"
}

test "a Result that was dropped here and one that was added there are an uncertain pair" {
  expect origins(
    "Append\n  Limit\n    Result\n  Unique\n    Scan on a",
    "Append\n  Limit\n    Scan on b\n  Unique\n    Scan on a\n    Result",
  ) == "1, 2 moved, new, 4 moved, 5, 3 moved"
}

test "two reads of a table that have traded methods are uncertain" {
  expect origins(
    "Append\n  Limit\n    Seq Scan on a\n  Unique\n    Index Scan on a",
    "Append\n  Limit\n    Index Scan on a\n  Unique\n    Seq Scan on a",
  ) == "1, 2 moved, 5 moved, 4 moved, 3 moved"
}

test "steps that have passed each other in a shared subplan are uncertain" {
  start = "Append\n  @s\n  Limit\n    @s\n@s:\n  Unique\n"
  expect origins(
    start + "    Sort\n      Aggregate\n        Scan on a",
    start + "    Aggregate\n      Sort\n        Scan on a",
  ) == "1, 3, 6, 8 moved, 7 moved, 9"
}

test "scans that trade subplans put just their join in doubt, whatever else gains a reference" {
  (extra, gained) = (each("", "  @y\n"), each("", "  @z\n"))
  start = "Append\n  @x\n  @x\n  @y\n  @y\n  @z\n"
  subplans = "@x:\n  Sort\n    Scan on a\n@y:\n  Join\n    Scan on b\n    Scan on c\n@z:\n  Result"
  traded = "@x:\n  Hash\n    Scan on b\n@y:\n  Join\n    Scan on a\n    Scan on c\n@z:\n  Result"
  expect doubted(start + extra + subplans, start + extra + gained + traded) == ["Join"]
}

test "a subplan that keeps its references may have another top, and its callers are uncertain" {
  before = "Append\n  Loop\n    Scan on a\n    Scan on c\n  Join\n    @s\n    Scan on d\n  @s\n"
  after = before.replace("on a", "on b")
  expect doubted(before + "@s:\n  Scan on b", after + "@s:\n  Scan on a") == ["Join", "Loop"]
}

test "joins that have passed each other across a reference are uncertain" {
  plan = "Append\n  Upper\n    @s\n    @t\n  @s\n@s:\n  Lower\n    @t\n@t:\n  Scan on a"
  before = plan.replace("Upper", "Hash Join").replace("Lower", "Merge Join")
  after = plan.replace("Upper", "Merge Join").replace("Lower", "Hash Join")
  expect doubted(before, after) == ["Hash Join", "Merge Join"]
}

test "joins that trade names across a reference leave the steps around them certain"
    with scenarios {
  before = """
    Append loops=1 time=100
      Hash Join loops=1 time=90
        @pairs
        @base loops=0
      @pairs loops=0
    @pairs:
      Merge Join loops=1 time=30
        @base
    @base:
      Seq Scan on orders loops=1 time=10
    """
  after = """
    Append loops=1 time=100
      Merge Join loops=1 time=90
        @pairs
        @base loops=0
      @pairs loops=0
    @pairs:
      Hash Join loops=1 time=30
        @base
    @base:
      Seq Scan on orders loops=1 time=10
    """
  report = """
    Total: 100.000 -> 100.000 (0.000). All times are in milliseconds.

     change  own before  own after  loops  lines  match      operator            notes
    +40.000      20.000     60.000  1      7/2    uncertain  Merge Join          moved
    -40.000      60.000     20.000  1      2/7    uncertain  Hash Join           moved
      0.000      10.000     10.000  1      1/1    matched    Append
      0.000      10.000     10.000  1      10/10  matched    Seq Scan on orders

    moved: it has the same name and table, but its inputs or its place changed
    """
  expect_report(before, after, report)
}

test "a join stays certain if one branch has lost its reference and another has gained it" {
  plan = "Append\n  Limit\n    @s\n  Sort\n    @t\n  Join\n    Scan on c\n    @"
  subplans = "\n@s:\n  Scan on a\n@t:\n  Scan on b"
  expect doubted(plan + "s" + subplans, plan + "t" + subplans).is_empty()
}

test "a reference that passes from one subplan to another leaves its join matched" with scenarios {
  before = """
    Append loops=1 time=100
      Limit loops=1 time=12
        @s loops=1
      Sort loops=1 time=25
        @t loops=1
      Nested Loop loops=1 time=45
        Seq Scan on customers loops=1 time=5
        @s loops=1
    @s:
      Seq Scan on orders loops=2 time=10
    @t:
      Seq Scan on items loops=1 time=20
    """
  after = """
    Append loops=1 time=124
      Limit loops=1 time=13
        @s loops=1
      Sort loops=1 time=27
        @t loops=1
      Nested Loop loops=1 time=62
        Seq Scan on customers loops=1 time=5
        @t loops=1
    @s:
      Seq Scan on orders loops=1 time=10
    @t:
      Seq Scan on items loops=2 time=20
    """
  report = """
    Total: 100.000 -> 124.000 (+24.000). All times are in milliseconds.

     change  own before  own after  loops   lines  match    operator               notes
    +20.000      20.000     40.000  1 -> 2  12/12  matched  Seq Scan on items
    -10.000      20.000     10.000  2 -> 1  10/10  matched  Seq Scan on orders
     +7.000      30.000     37.000  1       6/6    matched  Nested Loop
     +4.000      18.000     22.000  1       1/1    matched  Append
     +2.000       5.000      7.000  1       4/4    matched  Sort
     +1.000       2.000      3.000  1       2/2    matched  Limit
      0.000       5.000      5.000  1       7/7    matched  Seq Scan on customers
    """
  expect_report(before, after, report)
}

test "a join is uncertain if its scan has traded places with one in another subplan"
    with scenarios {
  before = """
    Append loops=1 time=99
      @x loops=1
      @x loops=0
      @y loops=1
      @y loops=0
    @x:
      Sort loops=1 time=9
        Seq Scan on a loops=1 time=1
    @y:
      Nested Loop loops=1 time=9
        Seq Scan on b loops=1 time=2
        Seq Scan on c loops=1 time=3
    """
  after = """
    Append loops=1 time=99
      @x loops=1
      @x loops=0
      @y loops=1
      @y loops=0
    @x:
      Hash loops=1 time=9
        Seq Scan on b loops=1 time=1
    @y:
      Nested Loop loops=1 time=9
        Seq Scan on a loops=1 time=2
        Seq Scan on c loops=1 time=3
    """
  report = """
    Total: 99.000 -> 99.000 (0.000). All times are in milliseconds.

    change  own before  own after  loops  lines  match      operator       notes
    +8.000           -      8.000  1      -/7    new        Hash
    -8.000       8.000          -  1      7/-    removed    Sort
    +1.000       1.000      2.000  1      8/11   matched    Seq Scan on a
    -1.000       2.000      1.000  1      11/8   matched    Seq Scan on b
     0.000      81.000     81.000  1      1/1    matched    Append
     0.000       4.000      4.000  1      10/10  uncertain  Nested Loop    moved
     0.000       3.000      3.000  1      12/12  matched    Seq Scan on c

    moved: it has the same name and table, but its inputs or its place changed
    """
  expect_report(before, after, report)
}
