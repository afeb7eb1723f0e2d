// A regulation's text at one moment, and how its paragraphs are cited.
import ./outline { Home, Paragraph, Shape }
import ./quotation

// A schedule's number may be empty, and so may the first words of an unnumbered paragraph.
pub type Name = number(Text) | schedule(Text) | definition(Text) | heading(Text) | beginning(Text)

// `ordinal` counts from 1, and chooses among the paragraphs that share a name. Those are looked for
// in what it's `within`, or else in the body.
pub data Citation { name: Name, ordinal: Size? = none, within: Box<Citation>? = none }

// Neighbours in one list, as in "paragraphs 4(1)(b) to (d) of Schedule 1". `first` is a full
// number, and `last` is just its own. Neither is ever chosen by count.
pub data Run { first: Text, link: Link, last: Text, among: Among }

// A `pair` is joined by "and". A `range` is joined by "to", and takes in everything between.
pub type Link = pair | range

pub type Among = schedules | paragraphs(within: Box<Citation>?)

// The lines `start..end`, in which a name is looked for, and the home of the numbers that are
// meant.
data Area { start: Size, end: Size, home: Home? }

pub type CitationError = no_such_paragraph | ambiguous_paragraph | not_a_run | numbers_disagree

// Puts `lines` in place of the lines `start..end`.
pub data Splice { start: Size, end: Size, lines: List<Text> }

pub type Regulation {
  pub readonly lines: List<Text>,
  pub readonly paragraphs: List<Paragraph>,
  pub readonly doubled: Set<Home>,  // where a number is used twice
  shapes: List<Shape>,
}
  // What's kept beside the lines is never out of date.
  claim @shapes == @lines.map(line => Shape.of(line))
  claim @paragraphs == outline.of_shapes(@shapes)
  claim every paragraph in @paragraphs { outline.is_in_one_division(paragraph, @shapes) }
  claim every home: Home {
    @doubled.has(home) == not outline.has_distinct_numbers(@paragraphs, home)
  }

// A citation quotes at least the first of these counts of words, and gives up at the second.
const beginning_words = (2, 8)

pub fn Regulation.new(lines: [Text]) -> Regulation {
  claim result.lines == lines

  shapes = lines.map(line => Shape.of(line))
  paragraphs = outline.of_shapes(shapes)
  Regulation { lines, paragraphs, doubled: outline.doubled(paragraphs), shapes }
}

pub fn Regulation.splice(edit self, splice: Splice) {
  claim @lines == (old @lines)[..splice.start] + splice.lines + (old @lines)[splice.end..]

  shapes = splice.lines.map(line => Shape.of(line))
  @lines.replace_range(splice.start, splice.end, splice.lines)
  if shapes == @shapes[splice.start..splice.end] { return }
  @shapes.replace_range(splice.start, splice.end, shapes)
  @paragraphs = outline.of_shapes(@shapes)
  @doubled = outline.doubled(@paragraphs)
}

// Returns the splice that would undo this one.
pub fn Regulation.inverse(self, splice: Splice) -> Splice {
  Splice {
    ..splice,
    end: splice.start + splice.lines.size,
    lines: @lines[splice.start..splice.end],
  }
}

// Returns true if a home's numbers could be rising through both texts: neither uses one twice, and
// the main numbers that both have come in the same order. The order of bracketed numbers isn't held
// against a text, since the drafter may not nest them as the outline does.
pub fn numbers_rise(original: Regulation, was: Home, edited: Regulation, now: Home) -> Bool {
  claim if was == now {
    result == outline.numbers_rise(original.paragraphs, edited.paragraphs, was)
  }

  not original.doubled.has(was)
    and not edited.doubled.has(now)
    and not outline.swaps_main_numbers(original.paragraphs, was, edited.paragraphs, now)
}

// Returns true if this text, on its way from the original to the edited one, doubles no number in a
// home where they rise.
pub fn Regulation.keeps_numbers_apart(self, original: Regulation, edited: Regulation) -> Bool {
  claim result == outline.keeps_numbers_apart(@paragraphs, original.paragraphs, edited.paragraphs)

  @doubled.all(home => not numbers_rise(original, home, edited, home))
}

// Returns the text for a file: sub-paragraphs are indented, and other lines follow a blank one.
pub fn Regulation.laid_out(self) -> Text {
  // At the very start of a file, this character would be taken for a byte-order mark.
  var text = if @lines.first() is some(first) and first.starts_with("\u{feff}") { "\n" } else { "" }
  for at, indent in outline.indents(@paragraphs) {
    if at > 0 and indent == 0 { text.add("\n") }
    text.add("{"    ".repeat(indent)}{@lines[at]}\n")
  }

  text
}

// A citation without an ordinal means a paragraph only if no other has the same name.
pub spec fn Regulation.meaning(self, citation: Citation) -> Paragraph? {
  area = if citation.within is some(outer) { inside(try @meaning(outer.value)) } else { @body() }
  namesakes = @namesakes(citation.name, area)
  match citation.ordinal {
    none => if namesakes.size == 1 { namesakes[0] } else { none }
    some(n) => if 1 <= n <= namesakes.size { namesakes[n - 1] } else { none }
  }
}

spec fn Regulation.namesakes(self, name: Name, area: Area) -> [Paragraph] {
  claim every named in result {
    outline.is_in_one_division(named, @shapes) and area.admits(named, name)
  }

  @paragraphs
    .filter(paragraph => area.admits(paragraph, name))
    .filter(paragraph => @has_name(paragraph, name, area.home))
}

// The citation, or one that it's within, means the schedule that begins at this line.
pub spec fn Regulation.names_schedule(self, citation: Citation, first_line: Int) -> Bool {
  citation.name is :schedule(_) and @meaning(citation)?.start == first_line
    or citation.within is some(outer) and @names_schedule(outer.value, first_line)
}

// Looking up the page from `line`, the first schedule that a reader comes to begins at
// `first_line`.
pub spec fn Regulation.is_in_schedule(self, line: Int, first_line: Int) -> Bool {
  0 <= first_line <= line < @shapes.size
    and @shapes[first_line].begins_schedule()
    and every at in first_line + 1..=line { not @shapes[at].begins_schedule() }
}

// What's cited has no line of a schedule that the citation doesn't name.
pub proof fn cited_lines_are_named(
  text: Regulation,
  citation: Citation,
  line: Int,
  first_line: Int,
) {
  require text.is_in_schedule(line, first_line)
  claim if text.meaning(citation) is some(cited) { cited.start < cited.end }
  claim if text.meaning(citation) is some(cited) and cited.start <= line < cited.end {
    text.names_schedule(citation, first_line)
  }

  if citation.within is some(outer) { cited_lines_are_named(text, outer.value, line, first_line) }
}

// Returns the paragraph that a citation means, and refuses to guess between two.
pub fn Regulation.find(self, citation: Citation) -> Paragraph fails CitationError {
  claim if @meaning(citation) is some(meant) { succeeds and result == meant } else { fails }

  area = if citation.within is some(outer) { inside(@find(outer.value)) } else { @body() }
  named = @all_named(citation.name, area)
  if citation.ordinal is none and named.size > 1 { fail CitationError.ambiguous_paragraph }
  index = named.get((citation.ordinal else 1) - 1) else fail CitationError.no_such_paragraph
  @paragraphs[index]
}

// Returns true if this, listed just after the other, could be read as going on from an "of" or an
// "in" there, as in "paragraph 1 of Schedule 1 and Schedule 2".
pub fn Citation.could_go_on_from(self, earlier: Citation) -> Bool {
  outer = earlier.within else return false
  if @is_item_of_definition() and earlier.is_item_of_definition() { return false }
  could_be_around = match @name {
    :schedule(_) => true
    :number(_) => earlier.name is not :number(_)
    :definition(_) => outer.name is :definition(_)
    :heading(_) | :beginning(_) => false
  }

  could_be_around or @could_go_on_from(outer.value)
}

fn Citation.is_item_of_definition(self) -> Bool {
  @name is :number(_) and @within is some(outer) and outer.name is :definition(_)
}

// Returns what the first and the last would be called by themselves.
pub fn Run.ends(self) -> (Citation, Citation) {
  match @among {
    :schedules => (Citation { name: :schedule(@first) }, Citation { name: :schedule(@last) })
    :paragraphs(within) => {
      parent = if @last.starts_with("(") { @first.cut_last('(').0 } else { "" }
      (
        Citation { name: :number(@first), within },
        Citation { name: :number("{parent}{@last}"), within },
      )
    }
  }
}

// Each end of a run means one paragraph. They're in order, a pair has nothing between them, and a
// range has just what its numbers say.
pub spec fn Regulation.lines_meant(self, run: Run) -> (Size, Size)? {
  ends = run.ends()
  (first, last) = (try @meaning(ends.0), try @meaning(ends.1))
  is_run = match run.link {
    :pair => first.end == last.start
    :range => first.end <= last.start and @numbers_match_page(first, last)
  }

  if is_run { (first.start, last.end) } else { none }
}

// The run is within the schedule that begins at this line, or is a run of schedules that has it.
pub spec fn Regulation.run_names_schedule(self, run: Run, first_line: Int) -> Bool {
  match run.among {
    :schedules => @lines_meant(run) is some((start, end)) and start <= first_line < end
    :paragraphs(within) => within is some(outer) and @names_schedule(outer.value, first_line)
  }
}

// A run has no line of a schedule that it doesn't name.
pub proof fn run_lines_are_named(text: Regulation, run: Run, line: Int, first_line: Int) {
  require text.is_in_schedule(line, first_line)
  claim if text.find_run(run) returns (start, end) and start <= line < end {
    text.run_names_schedule(run, first_line)
  }

  if run.among is :paragraphs(_) and run.ends() returns (first, last) {
    lines_between_are_named(text, first, last, line, first_line)
  }
}

// A line between two paragraphs is inside what they're both cited within, or else in the body.
proof fn lines_between_are_named(
  text: Regulation,
  first: Citation,
  last: Citation,
  line: Int,
  first_line: Int,
) {
  require text.is_in_schedule(line, first_line)
  require first.name is :number(_), last.name is :number(_), identical(first.within, last.within)
  claim if text.meaning(first) is some(a)
      and text.meaning(last) is some(b)
      and a.start <= line < b.end {
    first.within is some(outer) and text.names_schedule(outer.value, first_line)
  }

  if first.within is some(outer) { cited_lines_are_named(text, outer.value, line, first_line) }
}

// Returns where a run's lines start and end.
pub fn Regulation.find_run(self, run: Run) -> (Size, Size) fails CitationError {
  claim if @lines_meant(run) is some(meant) { succeeds and result == meant } else { fails }

  // Apart from its ends, a range has the same paragraphs of its list by the numbers as on the page.
  claim if succeeds
      and run.link is :range
      and @meaning(run.ends().0) is some(first)
      and @meaning(run.ends().1) is some(last) {
    every other in @paragraphs {
      if other.shares_list(first)
          and not (first.start <= other.start < first.end)
          and not (last.start <= other.start < last.end) {
        other.is_numbered_between(first, last) == (result.0 <= other.start < result.1)
      }
    }
  }

  ends = run.ends()
  (first, last) = (@find(ends.0), @find(ends.1))
  if last.start < first.end or run.link is :pair and last.start > first.end {
    fail CitationError.not_a_run
  }

  if run.link is :range and not @numbers_match_page(first, last) {
    fail CitationError.numbers_disagree
  }

  (first.start, last.end)
}

// Returns true if the paragraphs of a list whose numbers are between two others' are just those
// that are between them on the page.
fn Regulation.numbers_match_page(self, first: Paragraph, last: Paragraph) -> Bool {
  @paragraphs.all(other => {
    not other.shares_list(first)
      or first.start <= other.start < first.end
      or last.start <= other.start < last.end
      or other.is_numbered_between(first, last) == (first.end <= other.start < last.start)
  })
}

// Returns the paragraphs that are between two others by their numbers, but are elsewhere on the
// page.
pub fn Regulation.outsiders(self, first: Paragraph, last: Paragraph) -> List<Paragraph> {
  // That's one of the two ways for numbers not to match the page. The other is a paragraph that's
  // between them on the page alone.
  claim if first.start <= first.end <= last.start <= last.end and not result.is_empty() {
    not @numbers_match_page(first, last)
  }

  @paragraphs.filter(other => {
    (other.start < first.start or other.start >= last.end)
      and other.is_numbered_between(first, last)
  })
}

// Returns a short citation of the paragraph at this position in the outline.
pub fn Regulation.cite(self, index: Size) -> Citation {
  paragraph = @paragraphs[index]

  // A definition is cited in its paragraph, and an item in whatever has the numbers that it's
  // among.
  outer = match (paragraph.kind, paragraph.number) {
    (:definition(_, _), _) => paragraph.parent
    (_, some(_)) => @smallest_around(index, around => around.own_home() is not none)
    else => @schedule_around(index)
  }

  area = if outer is some(around) { inside(@paragraphs[around]) } else { @body() }
  line = @lines[paragraph.start]
  name: Name = match (paragraph.kind, paragraph.number) {
    (:schedule(title), _) => :schedule(title.words)
    (:definition(_, title), _) => :definition(title.words)
    (_, some(number)) => :number(number.full)
    (:heading, _) if quotation.is_quotable(line) => :heading(line)
    else => :beginning(@telling_beginning(line, area))
  }

  named = @all_named(name, area)
  position = named.find(index) else panic("a paragraph has its own name")
  Citation {
    name,
    ordinal: if named.size > 1 { position + 1 } else { none },
    within: outer.map(around => Box.of(@cite(around))),
  }
}

// These take and return positions in the outline.
pub fn Regulation.schedule_around(self, index: Size) -> Size? {
  @smallest_around(index, outer => outer.is_schedule())
}

fn Regulation.smallest_around(self, index: Size, is_wanted: fn(Paragraph) -> Bool) -> Size? {
  var at = try @paragraphs[index].parent
  while not is_wanted(@paragraphs[at]) { at = try @paragraphs[at].parent }
  at
}

pub fn Regulation.schedules(self) -> List<Paragraph> {
  @paragraphs.filter(one => one.is_schedule())
}

// Returns how many lines come before the first schedule.
pub fn Regulation.body_size(self) -> Size { outline.division_end(@shapes, 0) }

fn Regulation.body(self) -> Area { Area { start: 0, end: @body_size(), home: :division(none) } }

fn inside(outer: Paragraph) -> Area {
  Area { start: outer.start + 1, end: outer.end, home: outer.own_home() }
}

// Returns the first line of each paragraph that has this number, or that could be cited by it.
pub fn Regulation.lines_numbered(self, number: outline.Number) -> List<Size> {
  area = Area { start: 0, end: @lines.size, home: number.home }
  @all_named(:number(number.full), area).map(index => @paragraphs[index].start)
}

// Returns the positions in the outline of the paragraphs that a line starts, outermost first.
pub fn Regulation.started_by(self, line: Size) -> List<Size> {
  first = @paragraphs.partition_point(paragraph => paragraph.start < line)
  end = @paragraphs.partition_point(paragraph => paragraph.start <= line)
  List.filled_by(end - first, offset => first + offset)
}

// Returns how many paragraphs a line is inside, apart from those that it starts.
pub fn Regulation.depth_at(self, line: Size) -> Size { @paragraphs[@started_by(line)[0]].depth }

// Returns the position in the outline of the smallest paragraph that has this line in it.
pub fn Regulation.smallest_at(self, line: Size) -> Size {
  @started_by(line).last() else panic("every line starts a paragraph")
}

// Returns the position in the outline of what's cited for a change to a line's words. For a proviso
// or the like, that's the paragraph or the definition that it's in.
pub fn Regulation.scope_at(self, line: Size) -> Size {
  own = @smallest_at(line)
  paragraph = @paragraphs[own]
  if paragraph.number is not none or paragraph.kind is not :other { return own }
  if paragraph.parent is some(parent) and not @paragraphs[parent].is_schedule() {
    parent
  } else {
    own
  }
}

pub fn Regulation.cite_line(self, line: Size) -> Citation { @cite(@smallest_at(line)) }

// A schedule is looked for everywhere, since it's in nothing else.
fn Area.admits(self, paragraph: Paragraph, name: Name) -> Bool {
  if name is :schedule(_) {
    paragraph.is_schedule()
  } else {
    @start <= paragraph.start and paragraph.end <= @end
  }
}

// A number such as "(a)", with no paragraph's before it, could as well mean 2(a) or 3(1)(a).
fn Regulation.has_name(self, paragraph: Paragraph, name: Name, home: Home?) -> Bool {
  match name {
    :schedule(number) => paragraph.kind is :schedule(title) and title.words == number
    :number(full) => paragraph.number is some(number)
      and (number.full == full or full.starts_with("(") and number.full.ends_with(full))
      and number.home == home
    :definition(term) => paragraph.kind is :definition(_, title) and title.words == term
    :heading(words) => paragraph.number is none and @lines[paragraph.start] == words
    :beginning(words) =>
      paragraph.number is none and quotation.occurs_at(@lines[paragraph.start], words, 0)
  }
}

// Returns the positions in the outline of the paragraphs with this name.
fn Regulation.all_named(self, name: Name, area: Area) -> List<Size> {
  claim every index in result { index < @paragraphs.size }
  claim result.map(index => @paragraphs[index]) == @namesakes(name, area)

  var named = List<Size>()
  for index, paragraph in @paragraphs {
    if area.admits(paragraph, name) and @has_name(paragraph, name, area.home) { named.push(index) }
  }

  named
}

// Returns the first few words of an unnumbered line: as few as tell it from the others, if any do.
fn Regulation.telling_beginning(self, line: Str, area: Area) -> Text {
  var ends = List<Size>()
  for at, byte in line.bytes {
    if byte == ' ' and ends.size < beginning_words.1 { ends.push(at) }
  }

  if ends.size < beginning_words.1 { ends.push(line.size) }
  beginnings = ends[min(beginning_words.0, ends.size) - 1..]
    .map(end => Text(line[..end]))
    .filter(words => quotation.is_quotable(words))
  telling = beginnings.first_where(words => @all_named(:beginning(words), area).size == 1)
  telling else beginnings.first() else ""
}
