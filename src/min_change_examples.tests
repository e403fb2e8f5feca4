// What the command prints with --min-change.
import server/scenarios { CommandResult }
import ./helpers { expect_report, expect_result }

test "small changes are gathered into one row" with scenarios {
  before = """
    Append loops=1 time=21
      Seq Scan on sales_1 loops=1 time=5
      Seq Scan on sales_2 loops=1 time=5
      Seq Scan on sales_3 loops=1 time=5
      Seq Scan on sales_4 loops=1 time=5
    """
  after = """
    Append loops=1 time=61.3
      Seq Scan on sales_1 loops=1 time=5.2
      Seq Scan on sales_2 loops=1 time=45
      Seq Scan on sales_3 loops=1 time=4.9
      Seq Scan on sales_4 loops=1 time=5.2
    """
  report = """
    Total: 21.000 -> 61.300 (+40.300). All times are in milliseconds.

     change  own before  own after  loops  lines  match    operator             notes
    +40.000       5.000     45.000  1      3/3    matched  Seq Scan on sales_2
     +0.300      16.000     16.300  -      -      -        4 small changes
    """
  expect_report(before, after, report, "--min-change 1")
}

test "a change of exactly the minimum isn't small, and the option may come last" with scenarios {
  before = """
    Append loops=1 time=41
      Seq Scan on sales_1 loops=1 time=10
      Seq Scan on sales_2 loops=1 time=10
      Seq Scan on sales_3 loops=1 time=10
      Seq Scan on sales_4 loops=1 time=10
    """
  after = """
    Append loops=1 time=41.001
      Seq Scan on sales_1 loops=1 time=9.5
      Seq Scan on sales_2 loops=1 time=10.499
      Seq Scan on sales_3 loops=1 time=10.5
      Seq Scan on sales_4 loops=1 time=9.502
    """
  report = """
    Total: 41.000 -> 41.001 (+0.001). All times are in milliseconds.

    change  own before  own after  loops  lines  match    operator             notes
    +0.500      10.000     10.500  1      4/4    matched  Seq Scan on sales_3
    -0.500      10.000      9.500  1      2/2    matched  Seq Scan on sales_1
    +0.001      21.000     21.001  -      -      -        3 small changes
    """
  arguments = "before.plan after.plan --min-change 0.5"
  expect_result(before, after, arguments, CommandResult { stdout: "{report}\n" })
}

test "a single small row is shown as it is" with scenarios {
  before = """
    Append loops=1 time=11
      Seq Scan on sales_1 loops=1 time=5
      Seq Scan on sales_2 loops=1 time=5
    """
  after = """
    Append loops=1 time=18.25
      Seq Scan on sales_1 loops=1 time=9
      Seq Scan on sales_2 loops=1 time=5.25
    """
  report = """
    Total: 11.000 -> 18.250 (+7.250). All times are in milliseconds.

    change  own before  own after  loops  lines  match    operator             notes
    +4.000       5.000      9.000  1      2/2    matched  Seq Scan on sales_1
    +3.000       1.000      4.000  1      1/1    matched  Append
    +0.250       5.000      5.250  1      3/3    matched  Seq Scan on sales_2
    """
  expect_report(before, after, report, "--min-change 1")
}

test "a sum of new rows has no own time before" with scenarios {
  before = """
    Aggregate loops=1 time=12
      Seq Scan on orders loops=1 time=10
    """
  after = """
    Limit loops=1 time=1225.5
      Sort loops=1 time=1225.25
        Aggregate loops=1 time=1225
          Seq Scan on orders loops=1 time=1220
    """
  report = """
    Total: 12.000 -> 1,225.500 (+1,213.500). All times are in milliseconds.

        change  own before  own after  loops  lines  match    operator            notes
    +1,210.000      10.000  1,220.000  1      2/4    matched  Seq Scan on orders
        +3.000       2.000      5.000  1      1/3    matched  Aggregate
        +0.500           -      0.500  -      -      -        2 small changes
    """
  expect_report(before, after, report, "--min-change 2")
}

test "times keep the decimal places that the gathered rows needed" with scenarios {
  before = """
    Append loops=1 time=3
      Seq Scan on sales_1 loops=1 time=1.000001
      Seq Scan on sales_2 loops=1 time=0.999999
    """
  after = """
    Append loops=1 time=2.9
      Seq Scan on sales_1 loops=1 time=0.950001
      Seq Scan on sales_2 loops=1 time=0.949999
    """
  report = """
    Total: 3.000000 -> 2.900000 (-0.100000). All times are in milliseconds.

       change  own before  own after  loops  lines  match  operator         notes
    -0.100000    3.000000   2.900000  -      -      -      3 small changes
    """
  expect_report(before, after, report, "--min-change 100")
}

test "a minimum of 0 changes nothing" with scenarios {
  before = """
    Append loops=1 time=11
      Seq Scan on sales_1 loops=1 time=5
      Seq Scan on sales_2 loops=1 time=5
    """
  after = """
    Append loops=1 time=11
      Seq Scan on sales_1 loops=1 time=5
      Seq Scan on sales_2 loops=1 time=5
    """
  report = """
    Total: 11.000 -> 11.000 (0.000). All times are in milliseconds.

    change  own before  own after  loops  lines  match    operator             notes
     0.000       1.000      1.000  1      1/1    matched  Append
     0.000       5.000      5.000  1      2/2    matched  Seq Scan on sales_1
     0.000       5.000      5.000  1      3/3    matched  Seq Scan on sales_2
    """
  expect_report(before, after, report, "--min-change 0")
}

test "the minimum may be written in any way that time= may" with scenarios {
  minimum = each("1.5", "1.500000000", "+1.5", "15e-1", ".15e1")
  before = "A loops=1 time=3\n  B loops=1 time=2\n    C loops=1 time=1"
  after = "A loops=1 time=5.999999\n  B loops=1 time=4.999999\n    C loops=1 time=2.5"
  report = """
    Total: 3.000000 -> 5.999999 (+2.999999). All times are in milliseconds.

       change  own before  own after  loops  lines  match    operator         notes
    +1.500000    1.000000   2.500000  1      3/3    matched  C
    +1.499999    2.000000   3.499999  -      -      -        2 small changes
    """
  expect_report(before, after, report, "--min-change {minimum}")
}

test "any other minimum is a wrong command line" with scenarios {
  option = each(" 1ms", " -1", " 1,5", " nan", " 0.0000001", " 1e30", "=")
  rule = "must be milliseconds, from 0 to 292 years, with up to 6 decimal places"
  stderr = "plandiff: --min-change {rule} (see --help)\n"
  plan = "A loops=1 time=1"
  arguments = "--min-change{option} before.plan after.plan"
  expect_result(plan, plan, arguments, CommandResult { exit_code: 2, stderr })
}
