// What it means for quoted words to occur in a line.
import unicode
import ./label

// The words that an instruction quotes are all in one line, after its numbers, and whole.
pub fn occurs_at(line: Str, quoted: Str, at: Int) -> Bool {
  is_spelled_at(line, quoted, at)
    and is_whole_at(line, quoted, at)
    and label.of(line).words_start <= at
}

fn is_spelled_at(line: Str, quoted: Str, at: Int) -> Bool {
  0 <= at <= line.size - quoted.size and line.bytes[at..at + quoted.size] == quoted.bytes
}

fn is_whole_at(line: Str, quoted: Str, at: Int) -> Bool {
  is_between_words(line, at) and is_between_words(line, at + quoted.size)
}

// A reader who looks for a comma or a stop sees every one, even in a figure. She passes over a
// paragraph's own number, but reads all of a schedule's heading.
spec fn is_seen_at(line: Str, quoted: Str, at: Int) -> Bool {
  quoted.size > 0
    and 0 <= at <= line.size - quoted.size
    and line.bytes[at..at + quoted.size] == quoted.bytes
    and (quoted == ","
      or quoted == "."
      or is_between_words(line, at) and is_between_words(line, at + quoted.size))
    and (label.of(line).is_schedule or label.of(line).words_start <= at)
}

// A reader would see the quoted words somewhere that isn't an occurrence.
pub spec fn has_overlooked(line: Str, quoted: Str) -> Bool {
  any at in 0..line.size {
    is_seen_at(line, quoted, at) and not occurs_at(line, quoted, at)
  }
}

pub fn overlooks(line: Str, quoted: Str) -> Bool {
  claim result == has_overlooked(line, quoted)

  if quoted.is_empty() { return false }
  (found, is_mark) = (label.of(line), quoted == "," or quoted == ".")
  start = if found.is_schedule { 0 } else { found.words_start }
  for at in start..(if is_mark { line.size } else { found.words_start }) {
    if is_spelled_at(line, quoted, at)
        and (is_mark or is_whole_at(line, quoted, at))
        and not occurs_at(line, quoted, at) {
      return true
    }
  }

  false
}

// Returns where each occurrence starts, in order, including those that overlap.
pub fn occurrences(line: Str, quoted: Str) -> List<Size> {
  claim every at: Size {
    result.has(at) == (quoted.size > 0 and occurs_at(line, quoted, at))
  }

  claim every i in 1..result.size { result[i - 1] < result[i] }

  var found = List<Size>()
  first = quoted.get(0) else return found
  for at, byte in line.bytes {
    invariant every start: Size {
      found.has(start) == (start < at and occurs_at(line, quoted, start))
    }

    if byte == first and occurs_at(line, quoted, at) { found.push(at) }
  }

  found
}

// Returns true if a reader can tell exactly what's between the marks when this is put in “ and ”.
pub fn is_quotable(words: Str) -> Bool {
  not words.is_empty() and unicode.trim(words) == words and has_paired_marks(words)
}

pub fn has_paired_marks(words: Str) -> Bool {
  var open = 0
  for char in words.chars {
    if char == '“' { open += 1 }
    if char == '”' { open -= 1 }
    if open < 0 { return false }
  }

  open == 0
}

// Returns the term in quotation marks that a definition begins with, if it can be quoted in turn.
pub fn term(line: Str) -> Str? {
  var rest = line
  opening = try rest.next_char()
  closing: Char = match opening {
    '“' => '”'
    '‘' => '’'
    '"' | '\'' => opening
    else => return none
  }

  for (at, char) in unicode.char_indices(rest) {
    if char != closing { continue }
    words = unicode.trim(rest[..at])
    is_apostrophe = char is '’' | '\'' and has_word(rest[at + char.utf8_size()..].first_chars(1))
    if not is_apostrophe and has_paired_marks(words) {
      return if words.is_empty() { none } else { words }
    }
  }

  none
}

pub fn is_word_char(char: Char) -> Bool {
  char is 'a'..='z' | 'A'..='Z' | '0'..='9'
    or Int(char) > 0x7f and unicode.category(char).label[0] is 'L' | 'M' | 'N'
}

pub fn has_word(text: Str) -> Bool { text.chars.any(is_word_char) }

// A figure such as "1,500" or "2.5" is one word.
fn is_between_words(line: Str, at: Int) -> Bool {
  var before = line.slice(0, at) else return false
  var after = line.slice(at, line.size) else return false
  last = before.next_back() else return true
  next = after.next_char() else return true
  not (is_word_char(last) and is_word_char(next))
    and not is_figure_separator(line, at)
    and not is_figure_separator(line, at - 1)
}

fn is_figure_separator(line: Str, at: Int) -> Bool {
  line.get(at) is some('.' | ',')
    and line.get(at - 1) is some('0'..='9')
    and line.get(at + 1) is some('0'..='9')
}
