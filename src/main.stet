// plandiff [--min-change MS] BEFORE AFTER
//
// Only this module reads files or prints.
import cli
import io
import system
import ./nanos { Elapsed }
import ./parse { parse }
import ./plan { Plan }
import ./report

// Compares two query plans, and ranks their operators by the change in their own time.
//
// A plan is the text that PostgreSQL prints for EXPLAIN ANALYZE, or is in our own format. That has
// a line for each operator, with its children indented by two spaces:
//   NAME [on TABLE] loops=COUNT time=MILLISECONDS
// The loops cover the whole run. The time is an average for one loop, and includes the children.
// "@NAME:" at the margin begins a shared subplan, and a child "@NAME [loops=COUNT]" refers to it.
data Options {
  before: cli.File,        // the plan from before the change
  after: cli.File,         // the plan from after it
  min_change: MinChange?,  // gather changes of less than MS milliseconds into one row
}

Options is cli.Cli {
  before as "BEFORE", after as "AFTER", min_change as "--min-change MS"
}

// It's written as `time=` is in a plan.
type MinChange { time: Elapsed }

MinChange is Shown {
  fn text(self) -> Text { nanos.show(@time, :nanoseconds).replace(",", "") }
}

MinChange is FromText {
  misfit = "must be milliseconds, from 0 to 292 years, with up to 6 decimal places"

  fn read(text: Str) -> MinChange? { MinChange { time: try nanos.read(text) } }
}

type Failure { exit_code: u8, message: Text }

const bad_plan = 1
const unreadable = 2
const output_lost = 3

fn read_plan(file: cli.File) -> Plan {
  bytes = io.reader(file.path()).read_all() catch e {
    fail Failure { exit_code: unreadable, message: e.unquoted() }
  }

  parse(bytes) catch refusal {
    message = "{file.text()}: line {refusal.line}: {refusal.problem.message}"
    fail Failure { exit_code: bad_plan, message }
  }
}

fn run(options: Options) {
  // It prints the report on the two files, the right way around, and nothing else.
  claim if succeeds {
    any read_plan(first) returned earlier {
      any read_plan(second) returned later {
        identical(first, options.before)
          and identical(second, options.after)
          and io.printed() == report.compare(earlier, later, options.min_change?.time else 0)
      }
    }
  }

  min_change = options.min_change?.time else 0
  output = report.compare(read_plan(options.before), read_plan(options.after), min_change)
  io.with_stdout(print => print(output)) catch e {
    fail Failure { exit_code: output_lost, message: "the report is incomplete: {e.text()}" }
  }
}

fn main() -> u8 {
  options = cli.read<Options>("plandiff") catch e { return cli.report(e) }
  run(options) catch failure {
    return io.report(failure.exit_code, "plandiff: {system.unquoted_line(failure.message)}")
  }

  0
}
