// A regulation as a list of lines. Blank lines and the space around a line are layout, not text.
import unicode

const byte_order_mark = "\u{feff}"

// Returns the lines of a text, without its layout.
pub fn of(text: Str) -> List<Text> {
  var found = List<Text>()
  for line in text.trim_prefix(byte_order_mark).lines() {
    trimmed = unicode.trim(line)
    if not trimmed.is_empty() { found.push(trimmed) }
  }

  found
}

expect of("\u{feff}Title\r\n\r\n  1. One  two \n \t\n") == ["Title", "1. One  two"]
expect of("").is_empty()
