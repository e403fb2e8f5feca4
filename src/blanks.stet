// The checks on blanks and line ends that both formats make.
import unicode
import ./problem { Problem }

// Counts every kind of blank, so that a pasted no-break or zero-width space can't pass for part of
// a name, and hide the spaces after it.
pub fn indentation_size(text: Str) -> Size {
  var size = 0
  for char in text.chars {
    if not is_blank(char) { break }
    size += char.utf8_size()
  }

  size
}

pub fn trim_blanks(text: Str) -> Str {
  var content = text[indentation_size(text)..]
  loop {
    var shorter = content
    if not (shorter.next_back() is some(last) and is_blank(last)) { return content }
    content = shorter
  }
}

fn is_blank(char: Char) -> Bool { char.is_space() or unicode.is_default_ignorable(char) }

// An editor may show what follows a CR as a line of its own, which a comment would swallow.
pub fn check_line_end(line: Str) {
  (_, some(rest)) = line.cut('\r') else return
  if indentation_size(rest) < rest.size { fail Problem.text_after_cr }
}

const blank_braille = '\u{2800}'

// A character that isn't drawn would hide any spaces after it, as a color code does.
pub fn starts_visibly(content: [u8]) -> Bool {
  claim if result { content.size > 0 and content[0] > ' ' }

  (first, _) = content.decode_char(0) else panic("the line is UTF-8, and isn't blank")
  content[0] > ' '
    and unicode.is_printable(first)
    and unicode.char_width(first) > 0
    and first != blank_braille
}
