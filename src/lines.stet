// A regulation as a list of lines. Blank lines and the space around a line are layout, not text.
import unicode

// Returns the lines of a text, without its layout.
pub fn of(text: Str) -> List<Text> {
  var found = List<Text>()
  for line in text.split('\n') {
    trimmed = unicode.trim(line)
    if not trimmed.is_empty() { found.push(trimmed) }
  }

  found
}

// A file may begin with a byte-order mark, which isn't text either.
pub fn of_file(contents: Str) -> List<Text> { of(contents.trim_prefix("\u{feff}")) }

expect of_file("\u{feff}Title\r\n\r\n  1. One  two \n \t\n") == ["Title", "1. One  two"]
expect of("").is_empty()
