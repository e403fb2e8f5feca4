// Reads one line of a plan in our own format, without looking at the lines around it.
import ./blanks { check_line_end, indentation_size, starts_visibly }
import ./nanos { Elapsed }
import ./operator { Loops, Operator, cut_title }
import ./problem { Problem }

const spaces_per_level = 2

pub data Line { depth: Size, item: Item }

pub type Item =
  | operator(Operator)
  | heading(name: Text)                   // `@name:` begins a subplan
  | reference(name: Text, loops: Loops?)  // `@name` or `@name loops=COUNT` runs one

// Returns none for a blank line or a comment.
pub fn read_line(bytes: [u8], number: Int) -> Line? {
  // A line that's read begins with two spaces for each level.
  claim if succeeds and result is some(line) {
    2 * line.depth < bytes.size and every byte in bytes[..2 * line.depth] { byte == ' ' }
  }

  // It has no more than that, so it isn't read as shallower than it's drawn.
  claim if succeeds and result is some(line) { bytes[2 * line.depth] > ' ' }

  text = bytes.utf8() else fail Problem.not_utf8
  content = text[indentation_size(text)..]
  if content.is_empty() or content.starts_with("#") {
    check_line_end(text)
    return none
  }

  if draws_branch(bytes) { fail Problem.drawn_branch }
  depth = depth_of(bytes[..text.size - content.size])
  if not starts_visibly(bytes[2 * depth..]) { fail Problem.not_spaces }

  // This comes after the indentation's checks, so that a CR there is called bad indentation.
  check_line_end(text)
  words = content.words().list()
  item: Item = if content.starts_with("@") {
    read_subplan_item(words[0][1..], words[1..])
  } else {
    :operator(read_operator(words, number))
  }

  Line { depth, item }
}

// Marks such as `|- ` stand for levels, which would be lost if they were read as part of a name.
fn draws_branch(line: [u8]) -> Bool {
  (first, _) = line.decode_char(line.skip(0, " ")) else panic("the line is UTF-8, and isn't blank")
  is_arrow = first is '\u{2190}'..='\u{21ff}'
  is_box_drawing = first is '\u{2500}'..='\u{257f}'
  first is '|' | '`' | '\\' | '-' | '+' | '>' or is_arrow or is_box_drawing
}

fn depth_of(indentation: [u8]) -> Size {
  claim succeeds == (indentation.size % 2 == 0 and every byte in indentation { byte == ' ' })
  claim if succeeds { 2 * result == indentation.size }

  if indentation.any(byte => byte != ' ') { fail Problem.not_spaces }
  if indentation.size % spaces_per_level != 0 { fail Problem.odd_indent }
  indentation.size / spaces_per_level
}

// Reads `NAME [on TABLE] loops=COUNT time=MILLISECONDS`. A name or a table may be several words.
fn read_operator(words: [Str], line: Int) -> Operator {
  title = words[..words.find_where(word => word.has('=')) else words.size]
  (name, after_on) = cut_title(title)
  table: Text? = if after_on.is_empty() { none } else { after_on.join(" ") }

  fields = read_fields(words[title.size..])
  loops = fields.loops else fail Problem.no_loops
  per_loop = fields.time else fail Problem.no_time
  Operator(line, name, table, loops, per_loop)
}

fn read_subplan_item(word: Str, rest: [Str]) -> Item {
  name = word.trim_suffix(":")
  if name.is_empty() { fail Problem.bad_subplan_line }
  match rest {
    [] => if word.ends_with(":") { :heading(name) } else { :reference(name, none) }
    [field] if field.starts_with("loops=") and not word.ends_with(":") => {
      :reference(name, read_fields(rest).loops)
    }
    else => fail Problem.bad_subplan_line
  }
}

type Fields { loops: Loops? = none, time: Elapsed? = none }

fn read_fields(words: [Str]) -> Fields {
  var fields = Fields {}
  for word in words {
    match word.cut('=') {
      ("loops", some(value)) => {
        if fields.loops is not none { fail Problem.repeated_field }
        fields.loops = value.parse_digits(10) else fail Problem.bad_loops
      }
      ("time", some(value)) => {
        if fields.time is not none { fail Problem.repeated_field }
        fields.time = nanos.read(value) else fail Problem.bad_time
      }
      else => fail Problem.unknown_field
    }
  }

  fields
}
