// PostgreSQL's quotations. Double quotes hold a name, and single quotes hold a string.
import ../blanks { trim_blanks }

// An operator's own line has only names, so an apostrophe there opens nothing.
pub const name_quote = ascii_set(`"`)

// Its details have strings too.
pub const any_quote = ascii_set("'\"")

// Returns the position after the quotation that opens at `start`. A doubled quote reads as two
// quotations, one straight after the other.
//
// A string may have line breaks in it, but a stray quote mustn't hide the lines that follow. So a
// quotation runs to its closing quote on any line, or else ends with the line that it began on.
pub fn quotation_end(text: Str, start: Size) -> Size {
  rest = text.bytes[start + 1..]
  start + 1 + (rest.find(text[start]).map(size => size + 1) else rest.find_or_end('\n'))
}

// Cuts each quotation down to its opening quote, which keeps the text on either side apart.
pub fn outside(quotes: AsciiSet, text: Str) -> Text {
  var kept = "", rest = text
  while rest.bytes.find_in(quotes) is some(at) {
    kept.add(rest[..at + 1])
    rest = rest[quotation_end(rest, at)..]
  }

  kept + rest
}

// Splits a text at the separators that aren't in a quoted name, and drops the empty parts.
pub fn split_names(text: Str, separator: u8) -> List<Str> {
  var parts = List<Str>(), start: Size = 0, at: Size = 0
  while at < text.size {
    if text[at] == separator {
      if at > start { parts.push(text[start..at]) }
      start = at + 1
    }

    at = if text[at] == '"' { quotation_end(text, at) } else { at + 1 }
  }

  if start < text.size { parts.push(text[start..]) }
  parts
}

// Takes off just the outer quotes. That's enough to compare two aliases, since both are written in
// the same way, and any blanks in them still tell them apart.
pub fn without_quotes(name: Str) -> Str { name.strip_prefix(`"`)?.strip_suffix(`"`) else name }

// Returns a CTE's name as its label gives it. A label has no quotes around the name, so it doubles
// none within it, and the blanks at its ends can't be told from the line's own.
pub fn as_in_label(name: Str) -> Text { trim_blanks(without_quotes(name)).replace(`""`, `"`) }
