// A line keeps its parent. The outline is read afresh after each instruction, so it can put a line
// that wasn't touched under another. A reader who goes by the numbers would leave it where it was.
//
// - A `Parentage` judges bracketed numbers, one instruction at a time. The final check uses it too.
// - A decimal such as 4.1 isn't read as part of its paragraph while just one of them is renumbered.
//   So it's judged when it gets its number, and by where it ends up.
// - `would_shift` asks more than the rule does, and only decides what's best to do first.
import ./instruction { Instruction }
import ./outline { Number, Paragraph }
import ./plan { Passage, Span }
import ./regulation { Regulation, Splice }

// Where the paragraphs of a text stand just before an instruction, as positions in its outline.
pub type Parentage {
  parents: List<(Size, Size?)>,  // of those that have to stay under them
  size: Size,
  set_out: Stretch?,
}

// The paragraphs from `first` on that start in the lines which an instruction omits or replaces.
// If it replaces a paragraph's opening words, that's the last of them.
data Stretch { first: Size, gone: List<Paragraph>, is_opening: Bool }

// Returns none if the instruction has no clear place.
pub fn Parentage.before(given: Instruction, text: Regulation) -> Parentage? {
  var found = Parentage { parents: [], size: text.paragraphs.size, set_out: none }
  var first: Size = 0, end: Size = 0
  if given is :replace(_, _) | :omit_run(_) | :insert(_, _, _) | :fill(_) {
    splice = (given.effect(text) catch _ { return none })[0]
    first = text.paragraphs.partition_point(paragraph => paragraph.start < splice.start)
    end = text.paragraphs.partition_point(paragraph => paragraph.start < splice.end)
    is_opening = given is :replace(:opening(_), _)
    found.set_out = Stretch { first, gone: text.paragraphs[first..end], is_opening }
  }

  for index, paragraph in text.paragraphs {
    if not (first <= index < end) and has_number(text.paragraphs[index..]) {
      found.parents.push((index, parent_of(paragraph)))
    }
  }

  found
}

// Returns true if every numbered line that the instruction didn't set out is under the same
// paragraph in the text that it left.
pub fn Parentage.is_kept(self, text: Regulation) -> Bool {
  after = text.paragraphs
  stretch = @set_out else return after.size == @size
    and @parents.all(((index, was)) => parent_of(after[index]) == was)

  (end, shift) = (stretch.first + stretch.gone.size, after.size - @size)
  @parents.all(((index, parent)) => {
    found = parent_of(after[if index < end { index } else { index + shift }])
    (some(was), some(now)) = (parent, found) else return parent == found
    if was < stretch.first { return now == was }
    if was >= end { return now == was + shift }
    stretch.first <= now < end + shift
      and stretch.is_heir(
        was - stretch.first,
        after[stretch.first..end + shift],
        now - stretch.first,
      )
  })
}

// Omitting the end of a text can turn a letter (i) above it into a numeral, or the reverse. The
// final check lets that pass, since items that are in no paragraph may have no other order in which
// to go.
pub fn Parentage.is_kept_or_end_omitted(self, text: Regulation) -> Bool {
  @set_out?.first == text.paragraphs.size or @is_kept(text)
}

// Returns true if `added[now]` may take over what was under `gone[was]`. It needs the same number
// unless the opening words were replaced, so "4.—(1)" can't become "5.—(1)" above a (2).
fn Stretch.is_heir(self, was: Size, added: [Paragraph], now: Size) -> Bool {
  (former, heir) = (@gone[was], added[now])
  @outer_parent(@gone, was) == @outer_parent(added, now)
    and if @is_opening and was == @gone.size - 1 {
      not added.any(other => other.end <= heir.start and has_same_name(other, former))
    } else {
      has_same_name(heir, former)
    }
}

// Returns the nearest paragraph around one of these that starts before them all.
fn Stretch.outer_parent(self, paragraphs: [Paragraph], at: Size) -> Size? {
  var outer = try parent_of(paragraphs[at])
  while outer >= @first { outer = try parent_of(paragraphs[outer - @first]) }
  outer
}

fn has_same_name(a: Paragraph, b: Paragraph) -> Bool {
  a.kind == b.kind and a.number?.full == b.number?.full
}

// Returns true if the first of these is numbered, or is a definition with a numbered item.
fn has_number(paragraphs: [Paragraph]) -> Bool {
  first = paragraphs[0]
  paragraphs.first_where(paragraph => paragraph.number is not none or paragraph.start >= first.end)
      is some(next)
    and next.start < first.end
}

// A number such as 4.1 is written in full, so it can't be changed from afar.
fn parent_of(paragraph: Paragraph) -> Size? {
  if paragraph.has_main_number() { none } else { paragraph.parent }
}

// Returns true if a line has just been given a decimal such as 2.2, and the paragraph 2 that there
// is isn't yet its own. It's to be `edited_line` in the end.
pub fn is_decimal_early(
  text: Regulation,
  line: Size,
  edited: Regulation,
  edited_line: Size,
) -> Bool {
  number = text.paragraphs[text.started_by(line)[0]].number else return false
  (outer, some(_)) = number.full.cut_last('.') else return false
  decimal_parent(text, line) is none
    and decimal_parent(edited, edited_line) is not none
    and not text.lines_numbered(Number { ..number, full: outer }).is_empty()
}

// Finds each decimal that ends up under another parent, and returns the passage with the later of
// those parents. A line that's set out may gain or lose one.
pub fn with_moved_decimals(
  original: Regulation,
  edited: Regulation,
  passages: [Passage],
) -> Set<Size> {
  var found = Set<Size>()
  for passage in passages {
    if passage.before.size() == 0 or passage.after.size() == 0 { continue }
    was = decimal_parent(original, passage.before.start)
      .map(line => passages.partition_point(other => other.before.end <= line))
    now = decimal_parent(edited, passage.after.start)
      .map(line => passages.partition_point(other => other.after.end <= line))
    if was == now or passage.method is :whole and (was is none or now is none) { continue }
    found.add(max(was else 0, now else 0))
  }

  found
}

// If a line's number is like 4.1, returns the first line of the paragraph 4 that it's in.
fn decimal_parent(text: Regulation, line: Size) -> Size? {
  paragraph = text.paragraphs[text.started_by(line)[0]]
  parent = text.paragraphs[try paragraph.parent]
  if paragraph.has_main_number() and not parent.is_schedule() { parent.start } else { none }
}

// Returns true if the splice would give any other line in the span another depth or number, even an
// unnumbered line or one whose paragraph is renumbered. It leaves the text as it was.
pub fn would_shift(edit text: Regulation, splice: Splice, span: Span) -> Bool {
  inverse = text.inverse(splice)
  before = standings(text, span.start, splice.start) + standings(text, splice.end, span.end)
  text.splice(splice)
  end = span.end - splice.end + inverse.end
  after = standings(text, span.start, splice.start) + standings(text, inverse.end, end)
  text.splice(inverse)
  after != before
}

// Returns the depth and the number of each paragraph that starts in the lines `start..end`.
fn standings(text: Regulation, start: Size, end: Size) -> List<(Size, Text?)> {
  text.paragraphs.filter_map(paragraph => {
    if start <= paragraph.start < end { (paragraph.depth, paragraph.number?.full) } else { none }
  })
}
