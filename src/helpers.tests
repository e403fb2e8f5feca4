// Helpers that the tests of several modules share.
import server/scenarios { CommandResult, run_command }
import ./main
import ./parse { parse }
import ./problem { Refusal }

// Runs the real main on a simulated machine that has before.plan and after.plan. A test that calls
// this, or either of the next two, says `with scenarios`.
pub fn expect_result(before: Str, after: Str, arguments: Str, expected: CommandResult) {
  files = [("before.plan", "{before}\n"), ("after.plan", "{after}\n")]
  scenarios.run(main.main, autostart: false, files: files.map(x => (x.0, x.1.bytes)), () => {
    expect run_command(arguments) == expected
  })
}

pub fn expect_report(before: Str, after: Str, report: Str, options: Str = "") {
  arguments = "{options} before.plan after.plan"
  expect_result(before, after, arguments, CommandResult { stdout: "{report}\n" })
}

pub fn expect_refusal(before: Str, after: Str, message: Str) {
  refused = CommandResult { exit_code: 1, stderr: "plandiff: {message}\n" }
  expect_result(before, after, "before.plan after.plan", refused)
}

// Returns none if the plan is accepted.
pub fn refusal(plan: Str) -> Refusal? {
  _ = parse(plan) catch e { return e }
  none
}

pub fn indent_of(line: Str) -> Int { line.size - line.trim_start().size }

// The nearest line above that's indented less.
pub fn parent_of(lines: [Text], at: Size) -> Size? {
  lines[..at].find_last_where(line => indent_of(line) < indent_of(lines[at]))
}
