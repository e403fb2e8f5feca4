// These tests run the real main on a simulated machine.
import tasks
import server/scenarios { CommandResult, run_command, start_command }
import ./helpers { expect_refusal, expect_report, expect_result }
import ./parse { parse }
import ./report

const before_example: [u8] = embed "../examples/before.plan"
const after_example: [u8] = embed "../examples/after.plan"
const readme: [u8] = embed "../README.md"

fn with_tool(scene: fn()) {
  files = [
    ("fast", "Sort loops=1 time=3\n  Scan on a loops=2 time=1\n"),
    ("slow", "Sort loops=1 time=9\n  Scan on a loops=2 time=4\n"),
    ("bad", "Sort loops=1 time=3\n\n   Scan on a loops=2 time=1\n"),
  ]
  scenarios.run(main, autostart: false, files: files.map(x => (x.0, x.1.bytes)), scene)
}

test "two plans are compared" with scenarios {
  stdout = """
    Total: 3.000 -> 9.000 (+6.000). All times are in milliseconds.

    change  own before  own after  loops  lines  match    operator   notes
    +6.000       2.000      8.000  2      2/2    matched  Scan on a
     0.000       1.000      1.000  1      1/1    matched  Sort

    """
  with_tool(() => { expect run_command("fast slow") == CommandResult { stdout } })
}

test "bad indentation in either plan is refused with the file and the line" with scenarios {
  stderr = "plandiff: bad: line 3: bad indentation: each level is two spaces\n"
  with_tool(() => {
    expect run_command("bad slow") == CommandResult { exit_code: 1, stderr }
    expect run_command("fast bad") == CommandResult { exit_code: 1, stderr }
  })
}

test "comments and blank lines count toward a refused line's number" with scenarios {
  before = """
    Sort loops=1 time=50
      Filter loops=1 time=45
        Seq Scan on orders loops=1 time=40
    """
  after = """
    # saved today

    Sort loops=1 time=50
      Filter loops=1 time=45
          Seq Scan on orders loops=1 time=40
    """
  problem = "bad indentation: the line is more than one level below the line above"
  expect_refusal(before, after, "after.plan: line 5: {problem}")
}

test "a tree whose branches are drawn is refused" with scenarios {
  plain = """
    Hash Join loops=1 time=100
      Hash loops=1 time=40
        Seq Scan on customers loops=1 time=30
      Seq Scan on orders loops=1 time=20
    """
  with_bars = """
    Hash Join loops=1 time=100
      |- Hash loops=1 time=40
      |  `- Seq Scan on customers loops=1 time=30
      `- Seq Scan on orders loops=1 time=20
    """
  with_corner = plain.replace("    Seq Scan", "  └─ Seq Scan")
  problem = "bad indentation: indent with spaces alone, and don't draw the branches"
  expect_refusal(with_bars, plain, "before.plan: line 2: {problem}")
  expect_refusal(plain, with_corner, "after.plan: line 3: {problem}")
}

test "an operator after a comment that ends in a CR alone is refused" with scenarios {
  expect_refusal(
    "Sort loops=1 time=50\n# saved today\r  Seq Scan on orders loops=1 time=40\n",
    "Sort loops=1 time=50\r\n  Seq Scan on orders loops=1 time=40\r\n",
    "before.plan: line 2: there's text after a CR: end each line with LF or CR LF",
  )
}

test "it takes two files that can be read, and its help gives the format" with scenarios {
  with_tool(() => {
    expect run_command("fast x")
      == CommandResult { exit_code: 2, stderr: "plandiff: x: no such file or folder\n" }
    expect run_command("fast").exit_code == 2
    expect run_command("--help").stdout.contains("NAME [on TABLE] loops=COUNT time=MILLISECONDS")
  })
}

test "the help gives the option" with scenarios {
  with_tool(() => {
    expect run_command("--help").stdout.contains("--min-change MS  gather")
  })
}

test "the minimum may be written in any way that time= may" with scenarios {
  minimum = each("1.5", "1.500000000", "+1.5", "15e-1", ".15e1")
  before = "A loops=1 time=3\n  B loops=1 time=2\n    C loops=1 time=1"
  after = "A loops=1 time=5.999999\n  B loops=1 time=4.999999\n    C loops=1 time=2.5"
  report = """
    Total: 3.000000 -> 5.999999 (+2.999999). All times are in milliseconds.

       change  own before  own after  loops  lines  match    operator         notes
    +1.500000    1.000000   2.500000  1      3/3    matched  C
    +1.499999    2.000000   3.499999  -      -      -        2 small changes
    """
  expect_report(before, after, report, "--min-change {minimum}")
}

test "any other minimum is a wrong command line" with scenarios {
  option = each(" 1ms", " -1", " 1,5", " nan", " 0.0000001", " 1e30", "=")
  rule = "must be milliseconds, from 0 to 292 years, with up to 6 decimal places"
  stderr = "plandiff: --min-change {rule} (see --help)\n"
  plan = "A loops=1 time=1"
  arguments = "--min-change{option} before.plan after.plan"
  expect_result(plan, plan, arguments, CommandResult { exit_code: 2, stderr })
}

test "a reader that goes away ends the tool with 141" with scenarios {
  with_tool(() => {
    process = start_command("fast slow")
    process.close_output()
    expect process.wait_for_exit(1m) == 141
  })
}

test "a damaged plan is compared or refused, with no panic or hang" (position: u16, byte: u8?) {
  var damaged = copy after_example
  at = Int(position) % damaged.size
  if byte is some(value) { damaged[at] = value } else { damaged.truncate(at) }
  _ = tasks.isolated(limits: tasks.Limits { cpu: :total(1s), memory: 1 << 28 }, () => {
    after = parse(damaged) catch _ { return 0 }
    report.compare(parse(before_example), after).size
  })
}

test "the README shows what its examples print" {
  expect readme.contains(report.compare(parse(before_example), parse(after_example)))
  expect readme.contains(report.compare(parse(before_example), parse(after_example), 2_000_000))
}
