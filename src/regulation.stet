// A regulation's text at one moment, and how its paragraphs are cited.
import ./outline { Number, Paragraph, Shape }
import ./quotation

// Unnumbered paragraphs are known by their first words, which may be none.
pub type Name = number(Text) | beginning(Text)

// `ordinal` counts from 1, and chooses among the paragraphs that share a name.
pub data Citation { name: Name, ordinal: Size? = none }

pub type CitationError = no_such_paragraph | ambiguous_paragraph

// Puts `lines` in place of the lines `start..end`.
pub data Splice { start: Size, end: Size, lines: List<Text> }

pub type Regulation {
  pub readonly lines: List<Text>,
  pub readonly paragraphs: List<Paragraph>,
  pub readonly doubles_number: Bool,
  shapes: List<Shape>,
}
  // What's kept beside the lines is never out of date.
  claim @shapes == @lines.map(line => Shape.of(line))
  claim @paragraphs == outline.of_shapes(@shapes)
  claim @doubles_number == not outline.has_distinct_numbers(@paragraphs)

// A citation quotes at least the first of these counts of words, and gives up at the second.
const beginning_words = (2, 8)

pub fn Regulation.new(lines: [Text]) -> Regulation {
  claim result.lines == lines

  shapes = lines.map(line => Shape.of(line))
  paragraphs = outline.of_shapes(shapes)
  Regulation { lines, paragraphs, doubles_number: outline.doubles_number(paragraphs), shapes }
}

pub fn Regulation.splice(edit self, splice: Splice) {
  claim @lines == (old @lines)[..splice.start] + splice.lines + (old @lines)[splice.end..]

  shapes = splice.lines.map(line => Shape.of(line))
  @lines.replace_range(splice.start, splice.end, splice.lines)
  if shapes == @shapes[splice.start..splice.end] { return }
  @shapes.replace_range(splice.start, splice.end, shapes)
  @paragraphs = outline.of_shapes(@shapes)
  @doubles_number = outline.doubles_number(@paragraphs)
}

// Returns the splice that would undo this one.
pub fn Regulation.inverse(self, splice: Splice) -> Splice {
  Splice {
    ..splice,
    end: splice.start + splice.lines.size,
    lines: @lines[splice.start..splice.end],
  }
}

// Returns true if the numbers could be rising through both texts: neither uses one twice, and the
// main numbers that both have come in the same order. The order of bracketed numbers isn't held
// against a text, since the drafter may not nest them as the outline does.
pub fn numbers_rise(original: Regulation, edited: Regulation) -> Bool {
  claim result == outline.numbers_rise(original.paragraphs, edited.paragraphs)

  not original.doubles_number
    and not edited.doubles_number
    and not outline.swaps_main_numbers(original.paragraphs, edited.paragraphs)
}

// Returns the text for a file: sub-paragraphs are indented, and other lines follow a blank one.
pub fn Regulation.laid_out(self) -> Text {
  // At the very start of a file, this character would be taken for a byte-order mark.
  var text = if @lines.first() is some(first) and first.starts_with("\u{feff}") { "\n" } else { "" }
  for at, depth in outline.depths(@paragraphs) {
    if at > 0 and depth == 0 { text.add("\n") }
    text.add("{"    ".repeat(depth)}{@lines[at]}\n")
  }

  text
}

// A citation without an ordinal means a paragraph only if no other has the same name.
pub spec fn Regulation.meaning(self, citation: Citation) -> Paragraph? {
  namesakes = @paragraphs.filter(paragraph => @has_name(paragraph, citation.name))
  match citation.ordinal {
    none => if namesakes.size == 1 { namesakes[0] } else { none }
    some(n) => if 1 <= n <= namesakes.size { namesakes[n - 1] } else { none }
  }
}

// Returns the paragraph that a citation means, and refuses to guess between two.
pub fn Regulation.find(self, citation: Citation) -> Paragraph {
  claim if @meaning(citation) is some(meant) { succeeds and result == meant } else { fails }

  named = @all_named(citation.name)
  if citation.ordinal is none and named.size > 1 { fail CitationError.ambiguous_paragraph }
  index = named.get((citation.ordinal else 1) - 1) else fail CitationError.no_such_paragraph
  @paragraphs[index]
}

// Returns a short citation of the paragraph at this position in the outline.
pub fn Regulation.cite(self, index: Size) -> Citation {
  paragraph = @paragraphs[index]
  name: Name = if paragraph.number is some(number) {
    :number(number.full)
  } else {
    :beginning(@telling_beginning(@lines[paragraph.start]))
  }

  named = @all_named(name)
  position = named.find(index) else panic("a paragraph has its own name")
  Citation { name, ordinal: if named.size > 1 { position + 1 } else { none } }
}

// Returns the positions in the outline of the paragraphs that a line starts, outermost first.
pub fn Regulation.started_by(self, line: Size) -> List<Size> {
  first = @paragraphs.partition_point(paragraph => paragraph.start < line)
  end = @paragraphs.partition_point(paragraph => paragraph.start <= line)
  List.filled_by(end - first, offset => first + offset)
}

// Returns how many paragraphs a line is inside, apart from those that it starts.
pub fn Regulation.depth_at(self, line: Size) -> Size { @paragraphs[@started_by(line)[0]].depth }

// Returns the depth and the number of each paragraph that starts in the lines `start..end`.
pub fn Regulation.standings(self, start: Size, end: Size) -> List<(Size, Number?)> {
  @paragraphs.filter_map(paragraph => {
    if start <= paragraph.start < end { (paragraph.depth, paragraph.number) } else { none }
  })
}

// Returns the position in the outline of the smallest paragraph that has this line in it.
pub fn Regulation.smallest_at(self, line: Size) -> Size {
  @started_by(line).last() else panic("every line starts a paragraph")
}

pub fn Regulation.cite_line(self, line: Size) -> Citation { @cite(@smallest_at(line)) }

// A number such as "(a)", with no paragraph's before it, could as well mean 2(a) or 3(1)(a).
fn Regulation.has_name(self, paragraph: Paragraph, name: Name) -> Bool {
  match name {
    :number(full) => paragraph.number is some(number)
      and (number.full == full or full.starts_with("(") and number.full.ends_with(full))
    :beginning(words) =>
      paragraph.number is none and quotation.occurs_at(@lines[paragraph.start], words, 0)
  }
}

// Returns the positions in the outline of the paragraphs with this name.
pub fn Regulation.all_named(self, name: Name) -> List<Size> {
  claim every index in result { index < @paragraphs.size }
  claim result.map(index => @paragraphs[index])
    == @paragraphs.filter(paragraph => @has_name(paragraph, name))

  var named = List<Size>()
  for index, paragraph in @paragraphs {
    if @has_name(paragraph, name) { named.push(index) }
  }

  named
}

// Returns the first few words of an unnumbered line: as few as tell it from the others, if any do.
fn Regulation.telling_beginning(self, line: Str) -> Text {
  var ends = List<Size>()
  for at, byte in line.bytes {
    if byte == ' ' and ends.size < beginning_words.1 { ends.push(at) }
  }

  if ends.size < beginning_words.1 { ends.push(line.size) }
  beginnings = ends[min(beginning_words.0, ends.size) - 1..]
    .map(end => Text(line[..end]))
    .filter(words => quotation.is_quotable(words))
  telling = beginnings.first_where(words => @all_named(:beginning(words)).size == 1)
  telling else beginnings.first() else ""
}
