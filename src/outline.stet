// Works out from their numbers how a regulation's lines nest into paragraphs and sub-paragraphs.
import unicode
import ./label { Mark }

// A paragraph is the lines `start..end`, which take in its sub-paragraphs. Every line starts one,
// and a line such as "4.—(1) …" starts two.
pub data Paragraph { number: Number?, start: Size, end: Size, depth: Size }

// `full` is how it's cited, such as "4(1)(a)", and `mark` is where the "(a)" is in its line.
pub data Number { full: Text, mark: Mark }

type Series = main | figures | letters | roman | capitals

// How a line ends says whether what follows is part of it.
type Ending = introduces | closes | runs_on

// All that the outline needs to know of a line. `label` is its numbers, which `marks` pick out.
pub type Shape { label: Text, marks: List<Mark>, is_heading: Bool, ending: Ending }

pub fn Shape.of(line: Str) -> Shape {
  found = label.of(line)
  Shape {
    label: line[..found.words_start],
    marks: found.marks,
    is_heading: is_heading(line),
    ending: ending(line),
  }
}

// A numbered paragraph that later lines may still belong to, and its position in the outline.
type Level { series: Series, index: Size }

fn Level.full(self, paragraphs: [Paragraph]) -> Str {
  some(number) = paragraphs[@index].number else panic("a level is a numbered paragraph")
  number.full
}

// Returns the paragraphs in order, each before its sub-paragraphs.
pub fn of(lines: [Text]) -> List<Paragraph> { of_shapes(lines.map(line => Shape.of(line))) }

pub fn of_shapes(lines: [Shape]) -> List<Paragraph> {
  var paragraphs = List<Paragraph>(), open = List<Level>()
  paragraphs.reserve(lines.size)
  for at, line in lines {
    if line.marks.is_empty() {
      open.truncate(depth_of_unnumbered(lines, at, open, paragraphs))
      paragraphs.push(Paragraph { number: none, start: at, end: at + 1, depth: open.size })
    }

    for position, mark in line.marks {
      own = mark.text(line.label)
      series = series_of(own, position, lines, at, open)

      // A line's second number is always inside its first.
      if position == 0 {
        open.truncate(depth_of_numbered(own, series, open, paragraphs))
      }

      parent = if series is not :main and open.last() is some(level) {
        level.full(paragraphs)
      } else {
        ""
      }

      number = Number { full: "{parent}{own}", mark }
      paragraphs.push(Paragraph { number, start: at, end: at + 1, depth: open.size })
      open.push(Level { series, index: paragraphs.size - 1 })
    }

    for level in open { paragraphs[level.index].end = at + 1 }
  }

  paragraphs
}

// No two paragraphs have the same full number.
pub spec fn has_distinct_numbers(paragraphs: [Paragraph]) -> Bool {
  every j in 0..paragraphs.size {
    every i in 0..j {
      if paragraphs[i].number is some(a) and paragraphs[j].number is some(b) { a.full != b.full }
    }
  }
}

pub fn doubles_number(paragraphs: [Paragraph]) -> Bool {
  claim result == not has_distinct_numbers(paragraphs)

  var seen = Set<Str>()
  seen.reserve(paragraphs.size)
  for paragraph in paragraphs {
    if paragraph.number is some(number) and not seen.add(number.full) { return true }
  }

  false
}

// Returns how many paragraphs each line is inside, apart from those that it starts.
pub fn depths(paragraphs: [Paragraph]) -> List<Size> {
  paragraphs.chunks_by(paragraph => paragraph.start).map(started => started[0].depth)
}

fn depth_of_numbered(own: Str, series: Series, open: [Level], paragraphs: [Paragraph]) -> Size {
  if series is :main {
    open.count(level => level.series is :main and own.starts_with("{level.full(paragraphs)}."))
  } else {
    open.find_where(level => level.series == series) else open.size
  }
}

// A heading stands alone. A definition, or the words after a list, belong to the paragraph above.
fn depth_of_unnumbered(lines: [Shape], at: Size, open: [Level], paragraphs: [Paragraph]) -> Size {
  if lines[at].is_heading { return 0 }
  follows_item = open.size > 1
    and paragraphs[open[open.size - 1].index].start == at - 1
    and lines[at - 1].ending is :closes
  if follows_item { open.size - 1 } else { open.size }
}

fn series_of(own: Str, position: Size, lines: [Shape], at: Size, open: [Level]) -> Series {
  inside = own.strip_prefix("(") else return :main
  if inside[0].is_digit() { return :figures }
  if inside[0] is 'A'..='Z' { return :capitals }
  letters = inside.trim_suffix(")")
  if not label.is_roman(letters) { return :letters }
  if letters.size > 1 { return :roman }

  // "(i)", "(v)" and "(x)" are both letters and numerals.
  is_numeral = if letters == "i" {
    position > 0
      or not open.any(level => level.series is :letters)
      or lines[at - 1].ending is :introduces
      or lines.get(at + 1) is some(next) and next.label.starts_with("(ii)")
  } else {
    open.any(level => level.series is :roman)
  }

  if is_numeral { :roman } else { :letters }
}

fn is_heading(line: Str) -> Bool {
  var rest = line
  rest.next_char() is some(first) and unicode.is_upper(first)
}

fn ending(line: Str) -> Ending {
  var rest = line
  match rest.next_back() {
    some('—' | '–' | '-' | ':') => :introduces
    some('.' | ',' | ';') => :closes
    else => :runs_on
  }
}
