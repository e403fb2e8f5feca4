// Examples of pairs that are guessed at: among like operators, and across a change of name.
import server/scenarios
import ../helpers { expect_report }
import ./sketches { origins }

test "twins are paired by their loops, or else their times, and that's uncertain" {
  expect origins(
    "Join\n  Scan on a loops=1 time=5\n  Scan on a loops=9 time=1",
    "Join\n  Scan on a loops=9 time=0.5\n  Scan on a loops=1 time=9",
  ) == "1, 3 alike, 2 alike"
  expect origins(
    "Join\n  Scan on a loops=1 time=5\n  Scan on a loops=1 time=50",
    "Join\n  Scan on a loops=2 time=26\n  Scan on a loops=2 time=3",
  ) == "1, 3 alike, 2 alike"
}

test "it's uncertain which of two like steps is the new one" {
  expect origins(
    "Filter loops=1 time=6\n  Scan on a loops=1 time=1",
    "Filter loops=1 time=96\n  Filter loops=1 time=91\n    Scan on a loops=1 time=1",
  ) == "1 alike, new alike, 2"
}

test "of two like steps, the one whose time is further from the old one's is new" {
  expect origins(
    "Filter loops=1 time=10\n  Scan on a",
    "Filter loops=1 time=17\n  Filter loops=1 time=3\n    Scan on a",
  ) == "1 alike, new alike, 2"
}

test "equal loops and then near times choose the partners, and the scan that's left is new"
    with scenarios {
  before = """
    Append loops=1 time=130
      Index Scan on orders loops=10 time=2
      Index Scan on orders loops=1 time=100
    """
  after = """
    Append loops=1 time=183
      Index Scan on orders loops=1 time=45
      Index Scan on orders loops=1 time=104
      Index Scan on orders loops=10 time=2.3
    """
  report = """
    Total: 130.000 -> 183.000 (+53.000). All times are in milliseconds.

     change  own before  own after  loops  lines  match            operator              notes
    +45.000           -     45.000  1      -/2    new (uncertain)  Index Scan on orders  alike
     +4.000     100.000    104.000  1      3/3    uncertain        Index Scan on orders  alike
     +3.000      20.000     23.000  10     2/4    uncertain        Index Scan on orders  alike
     +1.000      10.000     11.000  1      1/1    matched          Append

    alike: the plans' shapes don't tell it from others like it, so loops and times chose
    """
  expect_report(before, after, report)
}

test "another way to read a table or to join the same inputs is an uncertain match" {
  expect origins(
    "Hash Join\n  Seq Scan on a\n  Hash\n    Seq Scan on b",
    "Nested Loop\n  Seq Scan on b\n  Sort\n    Index Scan on a",
  ) == "1 replaced, 4, new, 2 replaced, removed 3"
}

test "scans of different tables aren't paired, even if they run the same subplans" {
  subplans = "\n  @s\n  @t\n@s:\n  Scan on a\n@t:\n  Scan on b"
  expect origins("Seq Scan on orders" + subplans, each("Seq Scan on archive", "Join") + subplans)
    == "new, 7, 5, removed 1"
}

test "an index or a subquery's name isn't one of a join's tables" {
  name = each("Bitmap Index Scan", "Subquery Scan")
  expect origins(
    "Hash Join\n  Scan on a\n    {name} on x\n  Scan on b",
    "Nested Loop\n  Scan on a\n    {name} on y\n  Scan on b",
  ) == "1 replaced, 2, new, 4, removed 3"
}

test "a join is replaced however often each plan reads its tables" {
  expect origins(
    "Hash Join\n  Scan on a\n  Scan on b",
    "Nested Loop\n  Scan on a\n  Scan on b\n    Read on a\n    Read on b",
  ) == "1 replaced, 2, 3, new, new"
}

test "operators with nothing in common aren't paired" {
  expect origins("Join\n  Scan on a\n  Scan on b", "Append\n  Scan on c\n  Scan on d")
    == "new, new, new, removed 1, removed 2, removed 3"
}

test "a join is replaced by one of the same tables, however near another's time is" with scenarios {
  before = """
    Hash Join loops=1 time=535
      Hash Join loops=1 time=25
        Seq Scan on orders loops=1 time=10
        Seq Scan on customers loops=1 time=10
      Seq Scan on payments loops=1 time=10
    """
  after = """
    Nested Loop loops=1 time=520
      Seq Scan on orders loops=1 time=10
      Seq Scan on customers loops=1 time=10
    """
  report = """
    Total: 535.000 -> 520.000 (-15.000). All times are in milliseconds.

      change  own before  own after  loops  lines  match      operator                  notes
    -500.000     500.000          -  1      1/-    removed    Hash Join
    +495.000       5.000    500.000  1      2/1    uncertain  Hash Join -> Nested Loop  replaced
     -10.000      10.000          -  1      5/-    removed    Seq Scan on payments
       0.000      10.000     10.000  1      3/2    matched    Seq Scan on orders
       0.000      10.000     10.000  1      4/3    matched    Seq Scan on customers

    replaced: it has a different name, but reads the same tables
    """
  expect_report(before, after, report)
}

test "joins that share only some of their tables are removed and new" with scenarios {
  before = """
    Merge Join loops=1 time=50
      Seq Scan on orders loops=1 time=10
      Seq Scan on customers loops=1 time=10
    """
  after = """
    Hash Join loops=1 time=60
      Seq Scan on orders loops=1 time=10
      Seq Scan on payments loops=1 time=15
    """
  report = """
    Total: 50.000 -> 60.000 (+10.000). All times are in milliseconds.

     change  own before  own after  loops  lines  match    operator               notes
    +35.000           -     35.000  1      -/1    new      Hash Join
    -30.000      30.000          -  1      1/-    removed  Merge Join
    +15.000           -     15.000  1      -/3    new      Seq Scan on payments
    -10.000      10.000          -  1      3/-    removed  Seq Scan on customers
      0.000      10.000     10.000  1      2/2    matched  Seq Scan on orders
    """
  expect_report(before, after, report)
}
