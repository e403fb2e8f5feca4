// The reasons to refuse a plan.

pub table Problem | message: Str {
  not_utf8        | "the line isn't UTF-8"
  not_spaces      | "bad indentation: indent with spaces, and not tabs or other blanks"
  odd_indent      | "bad indentation: each level is two spaces"
  too_deep        | "bad indentation: the line is more than one level below the line above"
  indented_top    | "bad indentation: the first line can't be indented"
  second_top      | "bad indentation: the plan already has a top operator"
  no_top          | "the plan has no top operator"
  no_name         | "expected an operator's name"
  no_table        | "expected a table after 'on'"
  unknown_field   | "expected only loops=COUNT and time=MILLISECONDS after the name"
  repeated_field  | "loops= or time= is given twice"
  no_loops        | "the operator has no loops=COUNT"
  no_time         | "the operator has no time=MILLISECONDS"
  bad_loops       | "loops must be a whole number, from 0 to 2^63 - 1"
  bad_time        | "time must be milliseconds, from 0 to 292 years, with up to 6 decimal places"
  total_too_long  | "time multiplied by loops is more than 292 years"
}

// Lines are counted from 1.
pub data Refusal { line: Int, problem: Problem }
