// Works out from their numbers how a regulation's lines nest into paragraphs and sub-paragraphs.
import unicode
import ./label { Mark }
import ./quotation

// A paragraph is the lines `start..end`, which take in its sub-paragraphs. Every line starts one,
// and a line such as "4.—(1) …" starts two. So does a schedule or a definition, with its own inside
// it. `parent` is the position in the outline of the one that it's directly inside.
pub data Paragraph {
  number: Number?,
  start: Size,
  end: Size,
  depth: Size,
  parent: Size?,
  kind: Kind = :other,
}

// A definition has the title of the schedule that it's in, if any, and then its own.
pub type Kind = schedule(Title) | definition(Title?, Title) | heading | other

// `full` is how it's cited, such as "4(1)(a)", and `mark` is where the "(a)" is in its line.
pub data Number { full: Text, mark: Mark, home: Home }

// What has its own numbers: a division, which is the body or a schedule, a definition, or the list
// of schedules. It's known by name, so that it can be compared with the same one in another text.
pub type Home = division(Title?) | definition(Title?, Title) | schedules

// A schedule's number, which may be empty, or a definition's term, and how many earlier ones have
// that too.
pub data Namesake { words: Text, twins: Size }

// It's Frozen because every number in the schedule or the definition has a copy.
pub type Title = Frozen<Namesake>

// `doubled` letters, such as "(aa)", are the level below the numerals.
type Series = main | figures | letters | roman | capitals | doubled

// The letters that are numerals too, and their neighbours in each series.
table Twofold | letter_before: Str | letter_after: Str | numeral_before: Str {
  i           | "h"                | "j"               | ""
  v           | "u"                | "w"               | "iv"
  x           | "w"                | "y"               | "ix"
}

const roman_units: List<Text> = ["", "i", "ii", "iii", "iv", "v", "vi", "vii", "viii", "ix"]

// What's around one of those: the last items of the open lists, and the next item.
type Neighbours { letter: Str?, numeral: Str?, next: Str?, begins_list: Bool, begins_line: Bool }

// A heading begins with a capital, and a definition with a term. A `quotation` has no term in it.
type Beginning = schedule | capital | term(Text) | quotation | other

// How a line ends says whether what follows is part of it. One that `closes` ends in a comma, a
// semicolon, "; and" or "; or".
type Ending = introduces | stops | closes | runs_on

// All that the outline needs to know of a line. `label` is its numbers, which `marks` pick out.
pub type Shape { label: Text, marks: List<Mark>, beginning: Beginning, ending: Ending }

pub fn Shape.of(line: Str) -> Shape {
  found = label.of(line)
  Shape {
    label: line[..found.words_start],
    marks: found.marks,
    beginning: if found.is_schedule { :schedule } else { beginning(line) },
    ending: ending(line),
  }
}

fn Shape.number(self, position: Size) -> Str { @marks[position].text(@label) }

pub fn Shape.begins_schedule(self) -> Bool { @beginning is :schedule }

fn Shape.looks_like_heading(self) -> Bool { @beginning is :capital and @ending is :runs_on }

fn Shape.is_finished(self) -> Bool { @ending is :stops | :closes }

// A proviso or a formula begins with a capital too, but ends in punctuation or is introduced.
fn may_stand_alone(lines: [Shape], at: Size) -> Bool {
  lines[at].looks_like_heading() and lines.get(at - 1)?.ending != :introduces
}

// A paragraph that later lines may still belong to, and its position in the outline. It's numbered,
// unless it has no series and is a definition.
type Level { series: Series?, index: Size, has_definitions: Bool = false }

fn Level.is_definition(self) -> Bool { @series is none }

fn Level.full(self, paragraphs: [Paragraph]) -> Str {
  some(number) = paragraphs[@index].number else panic("a level with a series is numbered")
  number.full
}

// Returns the paragraphs in order, each before its sub-paragraphs.
pub fn of(lines: [Text]) -> List<Paragraph> { of_shapes(lines.map(line => Shape.of(line))) }

pub fn of_shapes(lines: [Shape]) -> List<Paragraph> {
  claim every paragraph in result { is_in_one_division(paragraph, lines) }

  var paragraphs = List<Paragraph>(), titles = Map<Text, Size>(), end = division_end(lines, 0)
  paragraphs.reserve(lines.size)
  add_division(edit paragraphs, lines[..end], 0, none)
  while end < lines.size {
    invariant end == lines.size or lines[end].begins_schedule()

    start = end
    end = division_end(lines, start + 1)
    title = next_title(edit titles, lines[start].number(0))
    number: Number? = if title.words.is_empty() {
      none
    } else {
      Number { full: title.words, mark: lines[start].marks[0], home: :schedules }
    }

    paragraphs.push(Paragraph {
      number,
      start,
      end,
      depth: 0,
      parent: none,
      kind: :schedule(title),
    })

    add_division(edit paragraphs, lines[..end], start + 1, title)
  }

  paragraphs
}

// A paragraph never runs on into a schedule, and only a schedule starts at such a line.
pub spec fn is_in_one_division(paragraph: Paragraph, lines: [Shape]) -> Bool {
  paragraph.start < paragraph.end <= lines.size
    and paragraph.is_schedule() == lines[paragraph.start].begins_schedule()
    and every at in paragraph.start + 1..paragraph.end { not lines[at].begins_schedule() }
}

// Returns where the next schedule begins, or else the end of the text.
pub fn division_end(lines: [Shape], start: Size) -> Size {
  claim start <= result <= lines.size and (result == lines.size or lines[result].begins_schedule())
  claim every at in start..result { not lines[at].begins_schedule() }

  start + (lines[start..].find_where(line => line.begins_schedule()) else return lines.size)
}

fn next_title(edit counts: Map<Text, Size>, words: Str) -> Title {
  edit count = counts.get_or_insert(words, 0)
  count += 1
  Frozen.of(Namesake { words, twins: count - 1 })
}

// Adds the paragraphs of the body or a schedule, which is the lines from `start` on.
fn add_division(edit paragraphs: List<Paragraph>, lines: [Shape], start: Size, schedule: Title?) {
  spec earlier = (old paragraphs).size
  claim paragraphs.size >= earlier
    and every i in 0..earlier { paragraphs[i] == (old paragraphs)[i] }
  claim every i in earlier..paragraphs.size { is_between(paragraphs[i], start, lines.size) }

  var open = List<Level>(), resumed: Size = 0, terms = Map<Text, Size>()
  top: Size? = if schedule is none { none } else { paragraphs.size - 1 }
  for at in start..lines.size {
    invariant every i in earlier..paragraphs.size { is_between(paragraphs[i], start, at) }
    invariant every level in open { level.index >= earlier }

    line = lines[at]
    if line.marks.is_empty() {
      if at == start or not lines[at - 1].marks.is_empty() {
        resumed = depth_resumed(lines, at, open, paragraphs)
      }

      // A sub-heading stands between two items, whose lists stay open.
      if resumed > 0 and line.looks_like_heading() and lines[at - 1].is_finished() {
        paragraphs.push(Paragraph { ..begun(at, open.first_items(resumed), top), kind: :heading })
        continue
      }

      stands_alone = may_stand_alone(lines, at) and resumed == 0
      open.truncate(if stands_alone { 0 } else { depth_of_unnumbered(lines, at, open, paragraphs) })
      if line.beginning is :term(_) | :quotation and edit open.last() is some(level) {
        level.has_definitions = true
      }

      var paragraph = begun(at, open, top)
      if may_stand_alone(lines, at) { paragraph.kind = :heading }
      if line.beginning is :term(term) {
        paragraph.kind = :definition(schedule, next_title(edit terms, term))
        if not line.is_finished() { open.push(Level { series: none, index: paragraphs.size }) }
      }

      paragraphs.push(paragraph)
    }

    for position, mark in line.marks {
      own = mark.text(line.label)
      series = series_of(lines, at, position, open, paragraphs)

      // A line's second number is always inside its first.
      if position == 0 {
        open.truncate(depth_of_numbered(lines, at, series, open, paragraphs))
      }

      number = Number {
        full: full_number(own, series, open, paragraphs),
        mark,
        home: definition_home(open, paragraphs) else :division(schedule),
      }

      paragraphs.push(Paragraph { ..begun(at, open, top), number })
      open.push(Level { series, index: paragraphs.size - 1 })
    }

    for level in open { paragraphs[level.index].end = at + 1 }
  }
}

spec fn is_between(paragraph: Paragraph, start: Int, end: Int) -> Bool {
  start <= paragraph.start < paragraph.end <= end and not paragraph.is_schedule()
}

// Returns a paragraph of one line, inside these levels and any schedule that's `top`.
fn begun(line: Size, levels: [Level], top: Size?) -> Paragraph {
  Paragraph {
    number: none,
    start: line,
    end: line + 1,
    depth: levels.size + if top is none { 0 } else { 1 },
    parent: levels.last()?.index else top,
  }
}

fn definition_home(open: [Level], paragraphs: [Paragraph]) -> Home? {
  paragraphs[try open.last_where(level => level.is_definition())?.index].own_home()
}

// Returns what this home is called in a text where its schedule has this title.
pub fn Home.under(self, schedule: Title) -> Home {
  match self {
    :division(_) => :division(schedule)
    :definition(_, title) => :definition(schedule, title)
    :schedules => :schedules
  }
}

pub fn Paragraph.is_schedule(self) -> Bool { @kind is :schedule(_) }

pub fn Paragraph.is_definition(self) -> Bool { @kind is :definition(_, _) }

// Returns true if its number has no brackets, as with 4, 4.1 or a schedule's.
pub fn Paragraph.has_main_number(self) -> Bool {
  @number is some(number) and not number.full.ends_with(")")
}

// Returns what comes before a number's last brackets, and the rest: "4(1)" and "(a)", or "" and
// "4".
fn Number.parts(self) -> (Str, Str) {
  at = @full.find_last('(') else 0
  (@full[..at], @full[at..])
}

// Returns true if their numbers put both in one list, wherever they are on the page.
pub fn Paragraph.shares_list(self, other: Paragraph) -> Bool {
  @number is some(a) and other.number is some(b) and a.home == b.home and a.parts().0 == b.parts().0
}

pub fn Paragraph.is_numbered_between(self, first: Paragraph, last: Paragraph) -> Bool {
  (some(a), some(b), some(c)) = (first.number, @number, last.number) else return false
  @shares_list(first) and label.is_between(a.parts().1, b.parts().1, c.parts().1)
}

// Returns the home of the numbers inside this, if it has its own.
pub fn Paragraph.own_home(self) -> Home? {
  match @kind {
    :schedule(title) => :division(title)
    :definition(schedule, title) => :definition(schedule, title)
    :heading | :other => none
  }
}

// Returns a paragraph's full number, if that's one of this home's.
spec fn number_in(paragraph: Paragraph, home: Home) -> Text? {
  if paragraph.number is some(number) and number.home == home { number.full } else { none }
}

// No two paragraphs have the same full number in this home.
pub spec fn has_distinct_numbers(paragraphs: [Paragraph], home: Home) -> Bool {
  every j in 0..paragraphs.size {
    every i in 0..j {
      if number_in(paragraphs[i], home) is some(full) { number_in(paragraphs[j], home) != full }
    }
  }
}

// Returns the homes in which a number is used twice.
pub fn doubled(paragraphs: [Paragraph]) -> Set<Home> {
  claim every home: Home {
    result.has(home) == not has_distinct_numbers(paragraphs, home)
  }

  // This runs after most instructions, and the body's numbers are quicker to look up by themselves.
  var in_body = Set<Str>(), elsewhere = Set<(Home, Str)>(), found = Set<Home>()
  in_body.reserve(paragraphs.size)
  for at, paragraph in paragraphs {
    invariant every full: Text {
      in_body.has(full) == any i in 0..at { number_in(paragraphs[i], :division(none)) == full }
    }

    invariant every home: Home {
      every full: Text {
        if home is not :division(none) {
          elsewhere.has((home, full)) == any i in 0..at { number_in(paragraphs[i], home) == full }
        }
      }
    }

    invariant every home: Home {
      found.has(home) == not has_distinct_numbers(paragraphs[..at], home)
    }

    number = paragraph.number else continue
    is_new = if number.home is :division(none) {
      in_body.add(number.full)
    } else {
      elsewhere.add((number.home, number.full))
    }

    if not is_new { found.add(number.home) }
  }

  found
}

// Neither text uses a number twice in this home, and no two of its main numbers come in opposite
// orders in them.
pub spec fn numbers_rise(olds: [Paragraph], news: [Paragraph], home: Home) -> Bool {
  has_distinct_numbers(olds, home)
    and has_distinct_numbers(news, home)
    and have_same_order(olds, home, news, home)
}

pub spec fn keeps_numbers_apart(midway: [Paragraph], olds: [Paragraph], news: [Paragraph]) -> Bool {
  every home: Home {
    if numbers_rise(olds, news, home) { has_distinct_numbers(midway, home) }
  }
}

// A schedule's home is `was` in one text and `now` in the other, which differ if it's renumbered.
pub spec fn have_same_order(olds: [Paragraph], was: Home, news: [Paragraph], now: Home) -> Bool {
  every j in 0..olds.size {
    every i in 0..j {
      every k in 0..news.size {
        every l in 0..news.size {
          if share_main_number(olds[i], was, news[k], now)
              and share_main_number(olds[j], was, news[l], now) {
            k <= l
          }
        }
      }
    }
  }
}

spec fn share_main_number(a: Paragraph, was: Home, b: Paragraph, now: Home) -> Bool {
  number_in(a, was) is some(full) and number_in(b, now) == full and not full.has('(')
}

pub fn swaps_main_numbers(olds: [Paragraph], was: Home, news: [Paragraph], now: Home) -> Bool {
  proved require has_distinct_numbers(news, now)
  claim result == not have_same_order(olds, was, news, now)

  positions = main_positions(news, now)
  var reached: Size = 0
  for at, paragraph in olds {
    invariant every i in 0..at {
      every k in 0..news.size {
        if share_main_number(olds[i], was, news[k], now) { k <= reached }
      }
    }

    invariant reached == 0
      or reached < news.size
        and any i in 0..at { share_main_number(olds[i], was, news[reached], now) }

    number = paragraph.number else continue
    if number.home != was { continue }
    position = positions.get(number.full) else continue
    if position < reached { return true }
    reached = position
  }

  false
}

// Returns where each of a home's unbracketed numbers is.
fn main_positions(paragraphs: [Paragraph], home: Home) -> Map<Text, Size> {
  proved require has_distinct_numbers(paragraphs, home)
  claim every full, at in result {
    at < paragraphs.size and number_in(paragraphs[at], home) == full and not full.has('(')
  }

  claim every at, paragraph in paragraphs {
    if number_in(paragraph, home) is some(full) and not full.has('(') { result.get(full) == at }
  }

  var positions = Map<Text, Size>()
  for at, paragraph in paragraphs {
    if paragraph.number is some(number) and number.home == home and not number.full.has('(') {
      positions[number.full] = at
    }
  }

  positions
}

// Whatever order a home's numbers are counted in, they're taken to rise if both texts keep to it,
// and it doesn't matter what the numbers do elsewhere.
pub proof fn ranked_numbers_rise(
  olds: [Paragraph],
  news: [Paragraph],
  home: Home,
  ranks: Map<Text, Int>,
) {
  require is_ranked(olds, home, ranks), is_ranked(news, home, ranks)
  claim numbers_rise(olds, news, home)
}

spec fn is_ranked(paragraphs: [Paragraph], home: Home, ranks: Map<Text, Int>) -> Bool {
  every j in 0..paragraphs.size {
    every i in 0..j {
      if number_in(paragraphs[i], home) is some(a) and number_in(paragraphs[j], home) is some(b) {
        (ranks.get(a) else 0) < (ranks.get(b) else 0)
      }
    }
  }
}

// Returns how many paragraphs each line is inside, apart from those that it starts.
pub fn depths(paragraphs: [Paragraph]) -> List<Size> {
  paragraphs.chunks_by(paragraph => paragraph.start).map(started => started[0].depth)
}

// Returns how far in each line is set. Schedules and definitions don't set their lines in.
pub fn indents(paragraphs: [Paragraph]) -> List<Size> {
  var found = List<Size>(), inside = List<Size>()
  for paragraph in paragraphs {
    indent = if paragraph.parent is some(parent) { inside[parent] } else { 0 }
    if paragraph.start == found.size { found.push(indent) }
    inside.push(if paragraph.own_home() is none { indent + 1 } else { indent })
  }

  found
}

fn full_number(own: Str, series: Series, parents: [Level], paragraphs: [Paragraph]) -> Text {
  if series is not :main and parents.last() is some(parent) and not parent.is_definition() {
    "{parent.full(paragraphs)}{own}"
  } else {
    Text(own)
  }
}

fn depth_of_numbered(
  lines: [Shape],
  at: Size,
  series: Series,
  open: [Level],
  paragraphs: [Paragraph],
) -> Size {
  if series is :main {
    return open.count(level => {
      level.series == :main
        and lines[at].number(0).strip_prefix(level.full(paragraphs)) is some(rest)
        and rest.starts_with(".")
    })
  }

  definition = open.find_last_where(level => level.is_definition())
    else return open.find_where(level => level.series == series) else open.size
  inside = open[definition..]
      .find_where(level => level.series == series)
      .map(offset => definition + offset)
    else open.size
  outside = depth_of_numbered(lines, at, series, open[..definition], paragraphs)
  if outside == definition { return inside }

  // The item could be the definition's, or carry on a list that the definition is in.
  if inside == open.size and lines[at - 1].is_finished() { return outside }
  own = item_name(lines[at].number(0))
  last_inside = open.get(inside).map(level => item_name(level.full(paragraphs)))
  inner = steps(series, last_inside, own)
  outer = steps(series, item_name(open[outside].full(paragraphs)), own) else return inside
  is_inside = inner is some(count)
    and (count < outer or count == outer and lines[at - 1].ending is not :stops)
  if is_inside { inside } else { outside }
}

// Returns how many steps a list takes from its last item, if it has one, to a later one.
fn steps(series: Series, last: Str?, next: Str) -> Int? {
  reached = try rank(series, next)
  before = last else return reached
  count = reached - try rank(series, before)
  if count > 0 { count } else if count == 0 and before < next { 1 } else { none }
}

// Counts from 1 along a series. An inserted item, such as (1A) or (iia), has the rank of the one
// before.
fn rank(series: Series, item: Str) -> Int? {
  match series {
    :main | :figures => unicode.split_prefix_where(item, char => char.is_digit()).0.to_int()
    :letters | :capitals | :doubled => Int(item[0].lower_ascii() - 'a') + 1
    :roman => {
      units = label.stem(item).trim_start_chars("x")
      10 * (label.stem(item).size - units.size) + try roman_units.find(units)
    }
  }
}

// Looks past the unnumbered lines from `start`, if one may stand alone. Returns the depth of
// the next numbered line if that carries on an open paragraph, and otherwise 0.
fn depth_resumed(lines: [Shape], start: Size, open: [Level], paragraphs: [Paragraph]) -> Size {
  end = start + (lines[start..].find_where(line => not line.marks.is_empty()) else return 0)
  var heading = start
  while heading < end and not may_stand_alone(lines, heading) { heading += 1 }
  if heading == end { return 0 }
  (own, series) = (lines[end].number(0), series_of(lines, end, 0, open, paragraphs))
  depth = depth_of_numbered(lines, end, series, open, paragraphs)
  if depth == 0 { return 0 }

  // An annex's list starts afresh after a finished paragraph, or uses its numbers again.
  if series is not :main and depth == open.size and lines[heading - 1].is_finished() { return 0 }

  full = full_number(own, series, open[..depth], paragraphs)
  is_used = paragraphs[open[depth - 1].index..].any(earlier => earlier.number?.full == full)
  if is_used { 0 } else { depth }
}

// A definition, a proviso, a formula, or the words after a list, belong to the paragraph above.
fn depth_of_unnumbered(lines: [Shape], at: Size, open: [Level], paragraphs: [Paragraph]) -> Size {
  if lines[at].beginning is :term(_) | :quotation {
    definition = open.find_last_where(level => level.is_definition())
    if definition is some(depth) and ends_definition(lines, at, depth, open, paragraphs) {
      return depth_of_unnumbered(lines, at, open[..depth], paragraphs)
    }

    // A definition goes with those before it, however deep a list the last one had.
    if open.find_last_where(level => level.has_definitions or level.is_definition()) is some(depth)
        and lines[at - 1].ending is not :introduces {
      return depth + 1
    }
  }

  follows_item = open.size > 1
    and paragraphs[open[open.size - 1].index].start == at - 1
    and lines[at - 1].is_finished()
  if follows_item { open.size - 1 } else { open.size }
}

// A definition ends the one that's open at `depth`, unless a later line of that introduces it, or
// that one's list goes on after it.
fn ends_definition(
  lines: [Shape],
  at: Size,
  depth: Size,
  open: [Level],
  paragraphs: [Paragraph],
) -> Bool {
  if lines[at - 1].ending is :introduces { return paragraphs[open[depth].index].start == at - 1 }
  next = at + (lines[at..].find_where(line => not line.marks.is_empty()) else return true)
  if not lines[next - 1].is_finished() { return true }
  series = series_of(lines, next, 0, open, paragraphs)
  resumed = depth_of_numbered(lines, next, series, open, paragraphs)
  if not (depth < resumed < open.size) { return true }
  steps(series, item_name(open[resumed].full(paragraphs)), item_name(lines[next].number(0))) is none
}

// Says which series the number at this position in a line belongs to.
fn series_of(
  lines: [Shape],
  at: Size,
  position: Size,
  open: [Level],
  paragraphs: [Paragraph],
) -> Series {
  inside = lines[at].number(position).strip_prefix("(") else return :main
  if inside[0].is_digit() { return :figures }
  if inside[0] is 'A'..='Z' { return :capitals }
  letters = inside.trim_suffix(")")
  begins_list = position > 0 or lines.get(at - 1)?.ending == :introduces
  stem = label.stem(letters)
  if not label.is_roman(stem) {
    is_doubled = letters.size == 2
      and letters[0] == letters[1]
      and (begins_list and open.last()?.series == :roman
        or latest(:doubled, open, paragraphs) is not none)
    return if is_doubled { :doubled } else { :letters }
  }

  if stem.size > 1 { return :roman }

  // "(i)", "(v)" and "(x)" are both letters and numerals, and so is an item such as "(ia)".
  (letter, numeral) = (latest(:letters, open, paragraphs), latest(:roman, open, paragraphs))
  is_numeral = if Twofold.from_name(letters) is some(twofold) {
    next = next_item(lines, at, position)
    twofold.is_numeral(Neighbours {
      letter,
      numeral,
      next,
      begins_list,
      begins_line: position == 0,
    })
  } else if numeral is some(last) {
    last == stem or letter != stem
  } else {
    begins_list and letter is not none
  }

  if is_numeral { :roman } else { :letters }
}

// What comes next is the best guide, since the items before this one may have been omitted.
fn Twofold.is_numeral(self, near: Neighbours) -> Bool {
  if near.next is some(next) {
    if next == @letter_after and near.begins_line and (near.letter else "") < @name { return false }
    if next.size > 1 and (self is :i or next.starts_with(@name)) { return true }

    // The letters go on from where they were. The one just before may only have been swapped.
    if near.letter is some(last) and next.size == 1 and last < next < @letter_before { return true }
  }

  if self is :i { return near.letter is none or near.begins_list }
  if near.numeral is some(last) {
    return last == @numeral_before or near.letter != @letter_before
  }

  near.begins_list and near.letter is some(last) and last != @letter_before
}

// Returns the stem of the last item so far in an open list of this series.
fn latest(series: Series, open: [Level], paragraphs: [Paragraph]) -> Str? {
  level = try open.last_where(level => level.series == series)
  label.stem(item_name(level.full(paragraphs)))
}

// Returns what's in a number's last brackets.
fn item_name(number: Str) -> Str {
  (number.cut_last('(').1 else panic("an item has brackets")).trim_suffix(")")
}

// Returns the next single letter or numeral, unless a figure comes first and so ends their lists.
fn next_item(lines: [Shape], at: Size, position: Size) -> Str? {
  for offset, line in lines[at..] {
    for later in (if offset == 0 { position + 1 } else { 0 })..line.marks.size {
      inside = (try line.number(later).strip_prefix("(")).trim_suffix(")")
      if inside[0].is_digit() { return none }
      if label.is_roman(inside) or inside.size == 1 and inside[0] is 'a'..='z' { return inside }
    }
  }

  none
}

fn beginning(line: Str) -> Beginning {
  if quotation.term(line) is some(term) { return :term(term) }
  var rest = line
  match rest.next_char() {
    some('“' | '‘' | '"') => :quotation
    some(first) if unicode.is_upper(first) => :capital
    else => :other
  }
}

pub fn introduces(line: Str) -> Bool { ending(line) is :introduces }

fn ending(line: Str) -> Ending {
  if line.ends_with("; and") or line.ends_with("; or") { return :closes }
  if unicode.split_suffix_where(line, is_closing_mark).0.ends_with(".") { return :stops }
  var rest = line
  match rest.next_back() {
    some('—' | '–' | '-' | ':') => :introduces
    some(',' | ';') => :closes
    else => :runs_on
  }
}

fn is_closing_mark(char: Char) -> Bool { char is '”' | '’' | '"' | '\'' | ')' | ']' }
