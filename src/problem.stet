// The reasons to refuse a plan.

pub table Problem  | message: Str {
  not_utf8         | "the line isn't UTF-8"
  text_after_cr    | "there's text after a CR: end each line with LF or CR LF"
  not_spaces       | "bad indentation: indent with spaces, and not tabs or other blanks"
  drawn_branch     | "bad indentation: indent with spaces alone, and don't draw the branches"
  odd_indent       | "bad indentation: each level is two spaces"
  too_deep         | "bad indentation: the line is more than one level below the line above"
  indented_top     | "bad indentation: the first line can't be indented"
  second_top       | "bad indentation: a plan or a subplan has only one top operator"
  indented_heading | "bad indentation: a subplan's heading can't be indented"
  loose_reference  | "bad indentation: a reference goes one level below the operator that runs it"
  below_reference  | "bad indentation: nothing can go below a reference"
  empty_subplan    | "bad indentation: expected the subplan's top operator, one level below this"
  misplaced        | "bad indentation: arrows and labels go two columns right of a parent's name"
  empty_label      | "bad indentation: expected this label's operator, two columns right of it"
  no_arrow         | "bad indentation: the line has a timing but no arrow, and a file holds one plan"
  joined_lines     | "an operator needs a line of its own, and a line break may have been lost"
  no_timing        | "the operator has no timing: use EXPLAIN ANALYZE with timing on"
  no_top           | "the plan has no top operator"
  no_name          | "expected an operator's name"
  no_table         | "expected a table after 'on'"
  unknown_field    | "expected only loops=COUNT and time=MILLISECONDS after the name"
  repeated_field   | "loops= or time= is given twice"
  no_loops         | "the operator has no loops=COUNT"
  no_time          | "the operator has no time=MILLISECONDS"
  bad_loops        | "loops must be a whole number, from 0 to 2^63 - 1"
  bad_time         | "time must be milliseconds, from 0 to 292 years, with up to 6 decimal places"
  total_too_long   | "time multiplied by loops is more than 292 years"
  bad_subplan_line | "expected @NAME: to begin a subplan, or @NAME [loops=COUNT] to refer to one"
  repeated_subplan | "there's already a subplan with this name"
  unknown_subplan  | "there's no subplan with this name"
  unknown_cte      | "no CTE with this name is listed under this scan or an operator above it"
  unused_subplan   | "nothing refers to this subplan"
  circular_subplan | "this subplan refers to itself, directly or through others"
  loops_mismatch   | "the loops of this subplan's references don't add up to its top operator's"
}

// Lines are counted from 1.
pub data Refusal { line: Int, problem: Problem }
