// The numbers at the start of a line, such as "4.", "4A.—(1)", "4.2", "(a)", the "4" of "4 Fees" or
// "SCHEDULE 2".
import unicode

const digits = ascii_set_where(c => c is '0'..='9')
const capitals = ascii_set_where(c => c is 'A'..='Z')
const small_letters = ascii_set_where(c => c is 'a'..='z')
const brackets = ascii_set("()")
const roman_digits = ascii_set("ivx")
const roman_capitals = ascii_set("IVX")

const months: List<Text> = [
  "january", "february", "march", "april", "may", "june", "july", "august", "september", "october",
  "november", "december",
]

// Where one number is in its line. It takes in brackets, as in "(a)", but not the stop in "4.".
pub data Mark { start: Size, end: Size }

// `words_start` is where the line's own words begin, after its numbers. A schedule has one mark,
// which is empty if it has no number.
pub data Label { marks: List<Mark> = [], words_start: Size = 0, is_schedule: Bool = false }

pub fn Mark.text(self, line: Str) -> Str { line[@start..@end] }

pub fn of(line: Str) -> Label {
  if schedule_number(line) is some(mark) {
    return Label { marks: [mark], words_start: skip_spaces(line, mark.end), is_schedule: true }
  }

  var marks = List<Mark>(), end: Size = 0
  if main_number(line) is some((mark, after)) {
    marks.push(mark)
    end = after
  }

  while bracketed_number(line, skip_joiner(line, end)) is some(mark) {
    marks.push(mark)
    end = mark.end
  }

  words_start = skip_spaces(line, end)
  last = marks.last() else return Label {}
  is_set_off = words_start > end
    or end == line.size
    or last.text(line).starts_with("(") and begins_word(line[end..])
    or line[..end].ends_with(".") and begins_with_capital(line[end..])
  if is_set_off { Label { marks, words_start } } else { Label {} }
}

// Returns a line's numbers, with the punctuation and spaces that go with them.
pub fn text(line: Str) -> Str { line[..of(line).words_start] }

// Returns one line's numbers with another's words.
pub fn reworded(line: Str, other: Str) -> Text { "{text(line)}{other[of(other).words_start..]}" }

// If two labels differ in just one number, returns that number's position and its new text.
pub fn renumbering(before: Str, after: Str) -> (Size, Text)? {
  (olds, news) = (of(before).marks, of(after).marks)
  if olds.size != news.size { return none }

  // The words are amended first, and "4 fees" would have no number left to change to "4.2".
  if text(reworded(before, after)) != text(before) { return none }
  for position, mark in olds {
    number = news[position].text(after)
    if number != mark.text(before) and renumbered(text(before), mark, number) == text(after) {
      return (position, number)
    }
  }

  none
}

// A schedule's number may come or go, and the space before it does so too.
pub fn renumbered(line: Str, mark: Mark, number: Str) -> Text {
  (head, tail) = (line[..mark.start], line[mark.end..])
  if number.is_empty() { return "{unicode.trim(head)}{tail}" }
  "{head}{if mark.start == mark.end { " " } else { "" }}{number}{tail}"
}

pub fn is_roman(letters: Str) -> Bool { letters.bytes.all(c => roman_digits.has(c)) }

// Returns the item that an inserted one comes after, such as the "ii" of "iia", or else all of it.
pub fn stem(letters: Str) -> Str {
  if letters.size < 2 or is_roman(letters) { letters } else { letters[..letters.size - 1] }
}

// Returns true if two numbers are of one kind, and a list could have them in this order. This only
// has to notice a list that starts again, so any usual order will do, where `is_between` has to
// settle on one.
pub fn could_lead_to(earlier: Str, later: Str) -> Bool {
  if earlier == later or style(earlier) != style(later) { return false }
  (a, b) = (bare(earlier), bare(later))

  // 4ZA and 4A are inserted at 4, so neither starts a list again, whichever comes first.
  if a[0].is_digit() { return figures(a) <= figures(b) }

  // Letters may go on after (z), as (aa) to (zz). But a longer numeral needn't be a later one.
  letter_order(a) < letter_order(b)
    or alphabetical_order(a) < alphabetical_order(b)
    or a.size < b.size and not is_roman(stem(b))
}

// Returns true if someone who counts from `first` to `last` would pass this number on the way.
pub fn is_between(first: Str, number: Str, last: Str) -> Bool {
  if style(number) != style(first) { return false }
  (a, b, c) = (bare(first), bare(number), bare(last))
  if a[0].is_digit() { return main_order(a) < main_order(b) < main_order(c) }

  // (aa) is between (a) and (b), unless the run's ends show that its letters go on after (z).
  if letter_order(a) < letter_order(c) and not (is_doubled(a) and is_doubled(c)) {
    letter_order(a) < letter_order(b) < letter_order(c)
  } else {
    (a.size, a) < (b.size, b) and (b.size, b) < (c.size, c)
  }
}

fn bare(number: Str) -> Text { number.trim_chars(brackets).lower_ascii() }

fn is_doubled(letters: Str) -> Bool {
  letters.size == 2 and letters[0] == letters[1] and not is_roman(letters)
}

// Sorts 4 before 4.1, 4ZA, 4A and 10.
fn main_order(number: Str) -> List<(List<(Size, Text)>, Text)> {
  number.split('.').map(part => (figures(part), letter_order(part[part.bytes.skip(0, digits)..])))
}

// Sorts a list with inserted items, in which (za) is before (a), and (aa) is before (b).
fn letter_order(letters: Str) -> Text {
  if letters.size > 1 and letters[0] == 'z' { " {letters}" } else { alphabetical_order(letters) }
}

// Numerals are in alphabetical order too, once (ix) is written as (viiii).
fn alphabetical_order(letters: Str) -> Text { letters.replace("ix", "viiii") }

// Says whether a number has brackets, is a figure and begins with a capital.
fn style(number: Str) -> (Bool, Bool, Bool) {
  first = number.trim_prefix("(")[0]
  (number.starts_with("("), first.is_digit(), capitals.has(first))
}

// Returns the figures of a number such as 4.10A, in a form that sorts by value however long they
// are.
fn figures(number: Str) -> List<(Size, Text)> {
  number.split('.').map(part => {
    figure = part[..part.bytes.skip(0, digits)].trim_start_chars("0")
    (figure.size, Text(figure))
  })
}

// Returns none unless the line begins a schedule.
fn schedule_number(line: Str) -> Mark? {
  rest = try (line.strip_prefix("SCHEDULE") else line.strip_prefix("Schedule"))
  word_end = line.size - rest.size
  if not ends_word(line, word_end) { return none }
  start = skip_spaces(line, word_end)
  number_end = decimal_end(line, start) else capitals_end(line, start)
  mark = if number_end is some(end) and ends_word(line, end) {
    Mark { start, end }
  } else {
    Mark { start: word_end, end: word_end }
  }

  if line.starts_with("SCHEDULE") or mark.end == line.size { mark } else { none }
}

// Reads the "B" of "SCHEDULE B", or the "II" of "SCHEDULE II".
fn capitals_end(line: Str, start: Size) -> Size? {
  if line.get(start) is not some('A'..='Z') { return none }
  max(line.bytes.skip(start, roman_capitals), start + 1)
}

fn ends_word(line: Str, at: Size) -> Bool {
  not line[at..].first_chars(1).chars.any(next => unicode.is_letter(next) or next.is_digit())
}

// Reads "4.", "4A)", "4.2" or the "4" of "4 Fees" or "4 (1)", and returns where that ends too.
fn main_number(line: Str) -> (Mark, Size)? {
  end = try decimal_end(line, 0)
  mark = Mark { start: 0, end }
  if line.get(end) is some('.' | ')') { return (mark, end + 1) }
  is_number = mark.text(line).has('.')
    or begins_title(line[skip_spaces(line, end)..])
    or bracketed_number(line, skip_spaces(line, end)) is not none
  if is_number { (mark, end) } else { none }
}

// A bare figure before any other words, as in "30 days later" or "1 April 2027", is one of them.
fn begins_title(words: Str) -> Bool {
  word = unicode.split_prefix_where(words, unicode.is_letter).0
  begins_with_capital(word) and not months.has(word.lower_ascii())
}

fn begins_with_capital(words: Str) -> Bool { words.first_chars(1).chars.any(unicode.is_upper) }

fn begins_word(words: Str) -> Bool {
  words.first_chars(1).chars.any(first => {
    unicode.is_letter(first)
      or first is '0'..='9' | '“' | '‘' | '"' | '\''
      or unicode.category(first) is :currency_symbol
  })
}

// Reads "(1)", "(1A)", "(a)", "(aa)", "(viii)", "(iia)" or "(A)", but not a word in brackets.
fn bracketed_number(line: Str, start: Size) -> Mark? {
  if line.get(start) != '(' { return none }
  first = start + 1
  end = figure_end(line, first) else letters_end(line, first)
  if end > first and line.get(end) == ')' { Mark { start, end: end + 1 } } else { none }
}

fn decimal_end(line: Str, start: Size) -> Size? {
  var end = try figure_end(line, start)
  while line.get(end) == '.' and figure_end(line, end + 1) is some(next) { end = next }
  end
}

fn figure_end(line: Str, start: Size) -> Size? {
  end = line.bytes.skip(start, digits)
  if end > start { line.bytes.skip(end, capitals) } else { none }
}

fn letters_end(line: Str, start: Size) -> Size {
  if line.get(start) is some('A'..='Z') { return start + 1 }
  end = line.bytes.skip(start, small_letters)
  if end - start <= 2 or is_roman(stem(line[start..end])) { end } else { start }
}

// Skips the dash and the spaces that may come between two numbers.
fn skip_joiner(line: Str, at: Size) -> Size {
  if at == 0 { return 0 }
  for dash in ["—", "–", "-"] {
    if line[at..].starts_with(dash) { return skip_spaces(line, at + dash.size) }
  }

  skip_spaces(line, at)
}

// Word processors and web pages often put a no-break space or a wide one after a number.
fn skip_spaces(line: Str, at: Size) -> Size {
  at + unicode.split_prefix_where(line[at..], char => char.is_space()).0.size
}
