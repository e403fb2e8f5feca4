// Lays out the comparison of two plans.
part report_rules

import unicode
import ./matching { match_plans }
import ./nanos { Elapsed, Nanos, Precision, is_exact, written }
import ./operator { Operator }
import ./pairing { Doubt }
import ./plan { Plan }
import ./ranking { Row, own_time, rank }
import ./small_changes { ShownRow, Sum, change_of, gather }

// What a row may have to warn of. Each one that's used is explained below the table.
table Note  | meaning: Str {
  alike     | "the plans' shapes don't tell it from others like it, so loops and times chose"
  moved     | "it has the same name and table, but its inputs or its place changed"
  replaced  | "it has a different name, but reads the same tables"
  guessed   | "some of these are uncertain, and a wrong guess can hide large changes"
  estimated | "a plan doesn't say how much of a shared subplan it ran"
  negative  | "its children total more than it does, as after rounding or parallel work"
  parallel  | "several processes ran it at once, so its time is their average"
}

table note_for(doubt: Doubt) -> Note {
  :alike    => :alike
  :moved    => :moved
  :replaced => :replaced
}

const headings: List<Text> = [
  "change", "own before", "own after", "loops", "lines", "match", "operator", "notes",
]

const alignments: List<unicode.Align> = [:right, :right, :right]

// Rows that changed by less than `min_change` are shown as one.
pub fn compare(before: Plan, after: Plan, min_change: Elapsed = 0) -> Text {
  // No time is rounded.
  claim before table_of(_, _, _, precision, _) {
    suits(precision, before) and suits(precision, after)
  }

  // The changes that are shown add up to the change in the total.
  claim before table_of(shown, _, _, _, _) {
    shown.sum(row => change_of(row)) == after.total() - before.total()
  }

  // The report is the totals, then a table of just the ranked rows, with the small ones gathered,
  // and then the notes' meanings.
  claim any table_of(_, _, _, precision, _) returned table {
    any legend(_) returned meanings {
      ranked = rank(before, after, match_plans(before, after))
      result
          == totals(before, after, precision) + unicode.format_table(table, alignments) + meanings
        and lists(table, gather(ranked, before, after, min_change), before, after, precision)
    }
  }

  rows = gather(rank(before, after, match_plans(before, after)), before, after, min_change)
  precision = nanos.precision_for(before.own + after.own + [before.total(), after.total()])
  var notes_used = Set<Note>()
  table = table_of(rows, before, after, precision, edit notes_used)
  summary(before, after, precision) + unicode.format_table(table, alignments) + legend(notes_used)
}

fn table_of(
  rows: [ShownRow],
  before: Plan,
  after: Plan,
  precision: Precision,
  edit notes_used: Set<Note>,
) -> List<List<Text>> {
  proved require every shown in rows {
    if shown is :single(row) {
      row.change == own_time(after, row.after) - own_time(before, row.before)
    }
  }

  claim lists(result, rows, before, after, precision)

  var table: List<List<Text>> = [headings]
  for at, shown in rows {
    invariant lists(table, rows[..at], before, after, precision)

    match shown {
      :single(row) => {
        (earlier, later) = (entry(before, row.before), entry(after, row.after))
        notes = notes_on(row, earlier, later)
        notes_used.extend(notes)
        line = cells(row, earlier, later, notes, precision)
        prove shows_times(line, row, before, after, precision)
        prove shows_operators(line, row, before, after)
        prove shows_marks(line, row, before, after)
        table.push(line)
      }
      :gathered(sum) => {
        notes = notes_on_sum(sum)
        notes_used.extend(notes)
        table.push(sum_cells(sum, notes, precision))
      }
    }
  }

  table
}

// What one plan says of a row's operator.
type Entry { title: Text, line: Int, loops: Int, own: Nanos, is_estimated: Bool, is_scaled: Bool }

fn entry(plan: Plan, position: Size?) -> Entry? {
  at = try position
  operator = plan.nodes[at].operator
  Entry {
    title: operator.title(),
    line: operator.line,
    loops: operator.loops,
    own: plan.own[at],
    is_estimated: plan.estimated.has(at),
    is_scaled: operator.scaled is not none,
  }
}

fn notes_on(row: Row, before: Entry?, after: Entry?) -> List<Note> {
  claim names_of(result) == notes_text(
    row.doubt,
    before?.is_estimated == true or after?.is_estimated == true,
    (before?.own else 0) < 0 or (after?.own else 0) < 0,
    before?.is_scaled == true or after?.is_scaled == true,
  )

  entries = [before, after].filter_map(found => found)
  var notes = List<Note>()
  if row.doubt is some(doubt) { notes.push(note_for(doubt)) }
  if entries.any(found => found.is_estimated) { notes.push(:estimated) }
  if entries.any(found => found.own < 0) { notes.push(:negative) }
  if entries.any(found => found.is_scaled) { notes.push(:parallel) }
  notes
}

fn notes_on_sum(sum: Sum) -> List<Note> {
  claim names_of(result) == sum_notes_text(sum)

  var notes = List<Note>()
  if sum.is_guessed { notes.push(:guessed) }
  if sum.is_estimated { notes.push(:estimated) }
  notes
}

fn cells(
  row: Row,
  before: Entry?,
  after: Entry?,
  notes: [Note],
  precision: Precision,
) -> List<Text> {
  [
    signed(row.change, precision),
    before.map(found => nanos.show(found.own, precision)) else "-",
    after.map(found => nanos.show(found.own, precision)) else "-",
    from_to(before?.loops.with_commas(), after?.loops.with_commas()),
    "{before.map(found => "{found.line}") else "-"}/{after.map(found => "{found.line}") else "-"}",
    verdict(row.before is not none, row.after is not none, row.doubt is not none),
    from_to(before?.title, after?.title),
    names_of(notes),
  ]
}

fn sum_cells(sum: Sum, notes: [Note], precision: Precision) -> List<Text> {
  [
    signed(sum.change, precision),
    sum.before.map(own => nanos.show(own, precision)) else "-",
    sum.after.map(own => nanos.show(own, precision)) else "-",
    "-",
    "-",
    if sum.is_guessed { "uncertain" } else { "-" },
    "{sum.count.with_commas()} small changes",
    names_of(notes),
  ]
}

fn names_of(notes: [Note]) -> Text { notes.map(note => note.name).join(", ") }

table verdict(in_before: Bool, in_after: Bool, in_doubt: Bool) -> Text {
  true  | true  | false => "matched"
  true  | true  | true  => "uncertain"
  false | _     | false => "new"
  false | _     | true  => "new (uncertain)"
  true  | false | false => "removed"
  true  | false | true  => "removed (uncertain)"
}

// Shows both values only if they differ.
fn from_to(before: Text?, after: Text?) -> Text {
  var values = [before, after].filter_map(value => value)
  values.dedup()
  values.join(" -> ")
}

fn signed(change: Nanos, precision: Precision) -> Text {
  "{if change > 0 { "+" } else { "" }}{nanos.show(change, precision)}"
}

fn summary(before: Plan, after: Plan, precision: Precision) -> Text {
  claim result == totals(before, after, precision)

  (was, now) = (nanos.show(before.total(), precision), nanos.show(after.total(), precision))
  change = signed(after.total() - before.total(), precision)
  "Total: {was} -> {now} ({change}). All times are in milliseconds.\n\n"
}

fn legend(used: Set<Note>) -> Text {
  lines = Note.all.filter(note => used.has(note)).map(note => "{note.name}: {note.meaning}\n")
  if lines.is_empty() { "" } else { "\n{lines.join("")}" }
}
