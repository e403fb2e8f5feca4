// What the report has to say, in the terms of its claims. None of this shares code with the report.
part of report

spec fn totals(before: Plan, after: Plan, precision: Precision) -> [u8] {
  (was, now) = (before.own.sum(), after.own.sum())
  "Total: "
    + written(was, precision)
    + " -> "
    + written(now, precision)
    + " ("
    + change_text(now - was, precision)
    + "). All times are in milliseconds.\n\n"
}

// Whether a table has the headings, and then a line for each row, in order.
spec fn lists(
  table: [List<Text>],
  rows: [ShownRow],
  before: Plan,
  after: Plan,
  precision: Precision,
) -> Bool {
  table.size == rows.size + 1
    and table[0] == headings
    and every at, shown in rows { shows(table[at + 1], shown, before, after, precision) }
}

spec fn shows(
  line: [Text],
  shown: ShownRow,
  before: Plan,
  after: Plan,
  precision: Precision,
) -> Bool {
  match shown {
    :single(row) => {
      shows_times(line, row, before, after, precision)
        and shows_operators(line, row, before, after)
        and shows_marks(line, row, before, after)
    }
    :gathered(sum) => shows_sum(line, sum, precision)
  }
}

spec fn shows_sum(line: [Text], sum: Sum, precision: Precision) -> Bool {
  line.size == 8
    and line[0] == change_text(sum.change, precision)
    and line[1] == (if sum.before is some(was) { written(was, precision) } else { "-" })
    and line[2] == (if sum.after is some(now) { written(now, precision) } else { "-" })
    and line[3] == "-"
    and line[4] == "-"
    and line[5] == (if sum.is_guessed { "uncertain" } else { "-" })
    and line[6] == decimal_with_commas(sum.count) + " small changes"
    and line[7] == sum_notes_text(sum)
}

spec fn sum_notes_text(sum: Sum) -> [u8] {
  with_note(with_note("", sum.is_guessed, "guessed"), sum.is_estimated, "estimated")
}

spec fn shows_times(
  line: [Text],
  row: Row,
  before: Plan,
  after: Plan,
  precision: Precision,
) -> Bool {
  (was, now) = (own_time(before, row.before), own_time(after, row.after))
  line.size == 8
    and line[0] == change_text(now - was, precision)
    and line[1] == (if row.before is none { "-" } else { written(was, precision) })
    and line[2] == (if row.after is none { "-" } else { written(now, precision) })
}

spec fn change_text(change: Int, precision: Precision) -> [u8] {
  if change > 0 { "+" + written(change, precision) } else { written(change, precision) }
}

spec fn shows_operators(line: [Text], row: Row, before: Plan, after: Plan) -> Bool {
  (was, now) = (operator_at(before, row.before), operator_at(after, row.after))
  line.size == 8
    and line[3] == either_or_both(loops_text(was), loops_text(now))
    and line[4] == line_text(was) + "/" + line_text(now)
    and line[6] == either_or_both(title_text(was), title_text(now))
}

spec fn operator_at(plan: Plan, position: Size?) -> Operator? {
  if position is some(at) and at < plan.nodes.size { plan.nodes[at].operator } else { none }
}

spec fn loops_text(operator: Operator?) -> List<u8>? { decimal_with_commas((try operator).loops) }

spec fn line_text(operator: Operator?) -> [u8] {
  if operator is some(found) { signed_decimal(found.line) } else { "-" }
}

spec fn title_text(operator: Operator?) -> List<u8>? {
  found = try operator
  if found.table is some(table) {
    found.name.bytes + " on " + table.bytes
  } else {
    found.name.bytes
  }
}

spec fn either_or_both(was: List<u8>?, now: List<u8>?) -> [u8] {
  if was is some(first) and now is some(second) and first != second {
    return first + " -> " + second
  }

  was else now else []
}

spec fn shows_marks(line: [Text], row: Row, before: Plan, after: Plan) -> Bool {
  is_estimated = (row.before is some(was) and before.estimated.has(was))
    or (row.after is some(now) and after.estimated.has(now))
  is_negative = own_time(before, row.before) < 0 or own_time(after, row.after) < 0
  is_scaled = (operator_at(before, row.before) is some(earlier) and earlier.scaled is not none)
    or (operator_at(after, row.after) is some(later) and later.scaled is not none)
  line.size == 8
    and line[5] == match_text(row)
    and line[7] == notes_text(row.doubt, is_estimated, is_negative, is_scaled)
}

spec fn notes_text(doubt: Doubt?, is_estimated: Bool, is_negative: Bool, is_scaled: Bool) -> [u8] {
  notes = with_note(doubt_text(doubt), is_estimated, "estimated")
  with_note(with_note(notes, is_negative, "negative"), is_scaled, "parallel")
}

spec fn match_text(row: Row) -> [u8] {
  if row.before is not none and row.after is not none {
    return if row.doubt is none { "matched" } else { "uncertain" }
  }

  word: [u8] = if row.before is none { "new" } else { "removed" }
  if row.doubt is none { word } else { word + " (uncertain)" }
}

spec fn doubt_text(doubt: Doubt?) -> [u8] {
  match doubt {
    none => ""
    some(:alike) => "alike"
    some(:moved) => "moved"
    some(:replaced) => "replaced"
  }
}

spec fn with_note(notes: [u8], applies: Bool, note: [u8]) -> [u8] {
  if not applies { notes } else if notes.size == 0 { note } else { notes + ", " + note }
}

// Whether a precision shows all of a plan's times without rounding.
spec fn suits(precision: Precision, plan: Plan) -> Bool {
  is_exact(plan.own.sum(), precision) and every own in plan.own { is_exact(own, precision) }
}
