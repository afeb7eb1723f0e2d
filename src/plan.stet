// Divides the two texts into matching passages, and decides how each is to be amended.
import ./align { Unit }
import ./choices { Choices, Offer, Part }
import ./edits { Edit, Gist }
import ./instruction
import ./label
import ./outline { Paragraph, Title }
import ./quotation
import ./regulation { Regulation }
import ./wording

// The lines `start..end`.
pub data Span { start: Size, end: Size } where start <= end

// A passage that's amended piecemeal is one line, which may be renumbered too.
pub type Method = keep | whole | piecemeal(List<Edit>)

// Lines of the original, and the lines of the edited text that take their place. `offers` are the
// other methods that the drafter could choose for it. If it's in a schedule, `titles` are that
// schedule's in the two texts. `deleted` are its lines of the original that became no edited line.
pub data Passage {
  before: Span,
  after: Span,
  method: Method,
  offers: List<Offer> = [],
  titles: (Title, Title)? = none,
  deleted: List<Span> = [],
}

// The passages that make up the paragraph at this position in the original's outline.
data Group { paragraph: Size, passages: [Passage] }

// How much of a passage piecemeal instructions would disturb.
data Upheaval { changes: Size, words_lost: Size, words: Size }

// How often each edit is made, and in how many lines.
data Frequency { times: Size = 0, lines: Size = 0 }

// `found` covers both texts as far as they've been matched.
type Matcher { original: read Regulation, edited: read Regulation, found: List<Passage> = [] }

type Planner {
  original: read Regulation,
  edited: read Regulation,
  choices: read Choices,
  frequencies: Map<Gist, Frequency>,
}

// Three or more changes are hard to follow if they come closer together than this, in words.
const min_words_per_change = 8

pub fn Span.size(self) -> Size { @end - @start }

pub fn Span.shifted(self, lines: Size) -> Span { Span { start: @start + lines, end: @end + lines } }

pub fn Passage.is_pair(self) -> Bool { @before.size() == 1 and @after.size() == 1 }

// Returns passages that cover both texts, in order.
pub fn passages(original: Regulation, edited: Regulation, choices: Choices) -> List<Passage> {
  lines = line_by_line(original, edited)
  planner = Planner { original, edited, choices, frequencies: count_edits(lines) }
  finest = lines.map(passage => planner.with_joined_edits(passage))

  // A paragraph is judged by its lines' usual methods, so that one choice doesn't set off another.
  usual = finest.map(passage => Passage { ..passage, method: planner.usual_method(passage) })
  var found = List<Passage>(), offers = List.filled(finest.size, List<Offer>()), next: Size = 0
  while next < finest.size {
    var passage = planner.decide_line(finest[next], usual[next].method), size: Size = 1
    for group in planner.enclosing(usual[next..]) {
      part: Part = :paragraph(group.paragraph)
      if choices.wholes.get(part) else planner.is_rewritten(group) {
        (passage, size) = (merged(group.passages), group.passages.size)
        passage.offers.push(offer_piecemeal(part))
        break
      }

      offer = offer_whole(part, wording.paragraph(original.cite(group.paragraph)))
      for edit inside in offers[next..next + group.passages.size] { inside.insert(0, copy offer) }
    }

    passage.offers.extend(offers[next])
    found.push(passage)
    next += size
  }

  found
}

fn Planner.with_joined_edits(self, passage: Passage) -> Passage {
  :piecemeal(raw) = passage.method else return passage
  line = @original.lines[passage.before.start]
  joined = edits.joined(line, raw, one => frequency(@frequencies, one).times > 1)
  method: Method = if joined.all(one => one.is_quotable()) { :piecemeal(joined) } else { :whole }
  Passage { ..passage, method }
}

fn Planner.usual_method(self, passage: Passage) -> Method {
  is_hard = passage.method is :piecemeal(_) and @upheaval([passage]).is_hard_to_read()
  if is_hard { :whole } else { passage.method }
}

// Settles the method of a line that could be amended either way.
fn Planner.decide_line(self, finest: Passage, usual: Method) -> Passage {
  if finest.method is not :piecemeal(_) { return finest }
  line = finest.before.start
  if @choices.wholes.get(:line(line)) else (usual is :whole) {
    return Passage { ..finest, method: :whole, offers: [offer_piecemeal(:line(line))] }
  }

  (extent, _) = instruction.largest_extent(@original, line, 1)
  Passage { ..finest, offers: [offer_whole(:line(line), wording.extent(extent))] }
}

fn offer_whole(part: Part, name: Str) -> Offer {
  Offer { label: "Replace {name} as a whole", choice: :replace_whole(part, true) }
}

fn offer_piecemeal(part: Part) -> Offer {
  Offer { label: "Make its changes one at a time", choice: :replace_whole(part, false) }
}

// Returns the groups at the start of `rest` that are one paragraph in both texts, with more than
// one of its lines changed, or any of a schedule's. The outermost paragraph comes first.
fn Planner.enclosing(self, rest: [Passage]) -> List<Group> {
  var groups = List<Group>()
  head = rest[0]
  for index in @original.started_by(head.before.start) {
    paragraph = @original.paragraphs[index]
    successor = @edited.started_by(head.after.start)
        .map(started => @edited.paragraphs[started])
        .first_where(other => {
          other.depth == paragraph.depth
            and other.is_schedule() == paragraph.is_schedule()
            and (head.is_pair() or other.number?.full == paragraph.number?.full)
        })
      else continue
    last = rest.find_where(passage => {
      passage.before.end >= paragraph.end and passage.after.end >= successor.end
    }) else panic("the passages cover both texts")

    inside = rest[..last + 1]
    is_exact = inside[last].before.end == paragraph.end and inside[last].after.end == successor.end
    changed = inside.count(passage => passage.method is not :keep)
    if is_exact and (changed > 1 or paragraph.is_schedule() and changed == 1 and inside.size > 1) {
      groups.push(Group { paragraph: index, passages: inside })
    }
  }

  groups
}

fn Planner.is_rewritten(self, group: Group) -> Bool {
  (paragraph, head) = (@original.paragraphs[group.paragraph], group.passages[0])
  if paragraph.is_schedule() {
    // What's deleted outright counts neither way.
    return @loses_most_words(group.passages.filter(passage => passage.after.size() > 0))
  }

  // Otherwise a definition that's given a new meaning would lose its list an item at a time.
  if paragraph.is_definition() and head.method is not :keep and @loses_most_words(group.passages) {
    return true
  }

  // If the line with a paragraph's number comes or goes, its other lines would be adrift meanwhile.
  not head.is_pair() or @upheaval(group.passages).is_hard_to_read()
}

fn Planner.loses_most_words(self, group: [Passage]) -> Bool {
  2 * group.sum(passage => @words_gone(passage)) > group.sum(passage => @words_in(passage))
}

fn Planner.words_in(self, passage: Passage) -> Size {
  @original.lines[passage.before.start..passage.before.end].sum(
    line => word_count(line[label.of(line).words_start..])
  )
}

// Counts the words that the drafter took out, however the passage is amended.
fn Planner.words_gone(self, passage: Passage) -> Size {
  if passage.method is :keep { return 0 }
  if not passage.is_pair() { return @words_in(passage) }
  edits.between(@original.lines[passage.before.start], @edited.lines[passage.after.start])
    .sum(one => word_count(one.removed))
}

// Returns one passage that replaces these neighbours whole.
pub fn merged(group: [Passage]) -> Passage {
  (first, last) = (group[0], group[group.size - 1])
  Passage {
    before: Span { start: first.before.start, end: last.before.end },
    after: Span { start: first.after.start, end: last.after.end },
    method: :whole,
    titles: if group.all(passage => passage.titles == first.titles) { first.titles } else { none },
    deleted: group.flat_map(passage => copy passage.deleted),
  }
}

fn Upheaval.is_hard_to_read(self) -> Bool {
  2 * @words_lost > @words or @changes >= 3 and @changes * min_words_per_change > @words
}

fn Planner.upheaval(self, group: [Passage]) -> Upheaval {
  var total = Upheaval { changes: 0, words_lost: 0, words: 0 }
  for passage in group {
    words = @words_in(passage)
    total.words += words
    match passage.method {
      :keep => {}
      :whole => {
        total.changes += 1

        // An omission is easy to read, however long the paragraph was.
        if passage.after.size() > 0 { total.words_lost += words }
      }
      :piecemeal(made) => {
        // Repeats are combined, so they count once, or not at all if other lines share them.
        own = made.filter(one => frequency(@frequencies, one).lines <= 1)
        gists = Set.of(own.map(one => one.gist())).keys()
        total.changes += gists.size
        total.words_lost += gists.sum(gist => word_count(gist.removed))
      }
    }
  }

  total
}

fn word_count(text: Str) -> Size { text.words().filter(quotation.has_word).size }

fn count_edits(all: [Passage]) -> Map<Gist, Frequency> {
  var frequencies = Map<Gist, Frequency>()
  for passage in all {
    :piecemeal(made) = passage.method else continue
    for gist, repeats in made.group_by(one => one.gist()) {
      edit counted = frequencies.get_or_insert(gist, Frequency {})
      counted.times += repeats.size
      counted.lines += 1
    }
  }

  frequencies
}

// An edit that was joined from others wasn't counted, and is taken to be made only once.
fn frequency(frequencies: Map<Gist, Frequency>, one: Edit) -> Frequency {
  frequencies.get(one.gist()) else Frequency { times: 1, lines: 1 }
}

// Makes a passage of each pair of lines, and of each stretch of lines between the pairs. The
// schedules are paired first, so that no line is taken for its twin in another, and none changes
// schedules.
fn line_by_line(original: Regulation, edited: Regulation) -> List<Passage> {
  var matcher = Matcher { original, edited }
  matcher.add_division(
    Span { start: 0, end: original.body_size() },
    Span { start: 0, end: edited.body_size() },
  )
  (olds, news) = (original.schedules(), edited.schedules())
  for (i, j) in matcher.pairs(olds.map(lines_of), news.map(lines_of), :schedule) {
    (was, now) = (olds[i], news[j])
    matcher.add_pair(was.start, now.start)
    first = matcher.found.size - 1
    matcher.add_division(
      Span { start: was.start + 1, end: was.end },
      Span { start: now.start + 1, end: now.end },
    )

    if was.kind is :schedule(before) and now.kind is :schedule(after) {
      for edit passage in matcher.found[first..] { passage.titles = (before, after) }
    }
  }

  matcher.add_unpaired(original.lines.size, edited.lines.size)
  matcher.found
}

fn lines_of(paragraph: Paragraph) -> Span { Span { start: paragraph.start, end: paragraph.end } }

// A definition is paired as a whole too, before its lines are.
fn Matcher.add_division(edit self, before: Span, after: Span) {
  (olds, news) = (blocks(@original, before), blocks(@edited, after))
  for (i, j) in @pairs(olds, news, :line) {
    (was, now) = (olds[i], news[j])
    if was.size() == 1 and now.size() == 1 {
      @add_pair(was.start, now.start)
      continue
    }

    @add_unpaired(was.start, now.start)
    for (k, l) in @pairs(each_line(was), each_line(now), :line) {
      @add_pair(was.start + k, now.start + l)
    }

    @add_unpaired(was.end, now.end)
  }

  @add_unpaired(before.end, after.end)
}

// Divides a span into its definitions and its other lines.
fn blocks(text: Regulation, span: Span) -> List<Span> {
  var found = List<Span>(), start = span.start
  while start < span.end {
    paragraph = text.paragraphs[text.smallest_at(start)]
    end = if paragraph.is_definition() { paragraph.end } else { start + 1 }
    found.push(Span { start, end })
    start = end
  }

  found
}

fn each_line(span: Span) -> List<Span> {
  List.filled_by(span.size(), at => Span { start: span.start + at, end: span.start + at + 1 })
}

// Returns the positions of the spans that go together.
fn Matcher.pairs(self, olds: [Span], news: [Span], unit: Unit) -> List<(Size, Size)> {
  before = olds.map(span => @original.lines[span.start..span.end].join("\n"))
  after = news.map(span => @edited.lines[span.start..span.end].join("\n"))
  align.rows(before, after, unit).filter_map(row => (try row.before, try row.after))
}

fn Matcher.add_pair(edit self, was: Size, now: Size) {
  @add_unpaired(was, now)
  @found.push(Passage {
    before: Span { start: was, end: was + 1 },
    after: Span { start: now, end: now + 1 },
    method: finest_method(@original.lines[was], @edited.lines[now]),
  })
}

// Makes a passage of whatever is left before these lines.
fn Matcher.add_unpaired(edit self, was: Size, now: Size) {
  before = Span { start: @found.last()?.before.end else 0, end: was }
  after = Span { start: @found.last()?.after.end else 0, end: now }
  if before.size() + after.size() > 0 {
    @found.push(Passage { before, after, method: :whole, deleted: [before] })
  }
}

fn finest_method(before: Str, after: Str) -> Method {
  if before == after { return :keep }
  if label.text(before) != label.text(after) and label.renumbering(before, after) is none {
    return :whole
  }

  :piecemeal(edits.between(before, after))
}
