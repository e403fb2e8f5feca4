// Reads a report back from its text, for tests of what's really printed.
import ./model { Model }
import ./nanos { Elapsed }
import ./parse { parse }
import ./report { compare }

// A row as a person would read it off the screen. Each side has a line number and an own time.
// The row of small changes is given line 0.
pub data Printed {
  change: Int,
  before: (Int, Int)?,
  after: (Int, Int)?,
  verdict: Text,
  titles: List<Text>,
  notes: List<Text>,
}

fn read_time(cell: Str) -> Int? {
  (whole, some(fraction)) = cell.trim().replace(",", "").cut('.') else return none
  "{whole}{fraction.pad_end(6, '0')}".to_int()
}

fn read_side(line: Str, own: Str) -> (Int, Int)? { (try line.to_int(), try read_time(own)) }

// Cuts a row into cells at the columns' headings, so a cell that's out of line is misread.
fn read_row(heading_line: Str, line: Str) -> Printed {
  var edges: List<Int> = [0]
  for at, heading in ["change", "own before", "own after", "lines", "match", "operator", "notes"] {
    start = heading_line.find_bytes(heading) else panic("every heading is printed")
    edges.push(if at < 3 { start + heading.size } else { start })
  }

  padded = line.pad_end(heading_line.size)
  edges.push(padded.size)
  cells = List.filled_by(8, at => Text(padded[edges[at]..edges[at + 1]].trim()))
  is_sum = cells[6].ends_with(" small changes")
  lines = if is_sum { "0/0" } else { cells[4][..] }
  (earlier, some(later)) = lines.cut('/') else panic("a row has two lines")
  Printed {
    change: read_time(cells[0]) else panic("a row has a change"),
    before: read_side(earlier, cells[1]),
    after: read_side(later, cells[2]),
    verdict: cells[5],
    titles: cells[6].split_text(" -> ").map(title => "{title}"),
    notes: cells[7].split_text(", ").filter(note => not note.is_empty()).map(note => "{note}"),
  }
}

// Reads the report on two models, and checks that the notes that it uses are those it explains.
pub fn printed_rows(before: Model, after: Model, min_change: Elapsed = 0) -> List<Printed> {
  report = compare(parse(before.write().text()), parse(after.write().text()), min_change)
  parts = report.split_text("\n\n").list()
  lines = parts[1].lines()
  rows = lines[1..].map(line => read_row(lines[0], line))
  explained = (parts.get(2) else "").lines().map(line => "{line.cut(':').0}")
  expect Set.of(explained) == Set.of(rows.flat_map(row => row.notes))
  expect read_time(parts[0].cut('(').1?.cut(')').0 else "") == rows.sum(row => row.change)
  rows
}
