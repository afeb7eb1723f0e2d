// Divides the two texts into matching passages, and decides how each is to be amended.
import ./align
import ./edits { Edit, Gist }
import ./label
import ./quotation
import ./regulation { Regulation }

// The lines `start..end`.
pub data Span { start: Size, end: Size } where start <= end

// A passage that's amended piecemeal is one line, which may be renumbered too.
pub type Method = keep | whole | piecemeal(List<Edit>)

// Lines of the original, and the lines of the edited text that take their place.
pub data Passage { before: Span, after: Span, method: Method }

// How much of a passage piecemeal instructions would disturb.
data Upheaval { changes: Size, words_lost: Size, words: Size }

// How often each edit is made, and in how many lines.
data Frequency { times: Size = 0, lines: Size = 0 }

// Three or more changes are hard to follow if they come closer together than this, in words.
const min_words_per_change = 8

pub fn Span.size(self) -> Size { @end - @start }

// Returns passages that cover both texts, in order.
pub fn passages(original: Regulation, edited: Regulation) -> List<Passage> {
  var found = line_by_line(original.lines, edited.lines)
  frequencies = count_edits(found)
  for edit passage in found {
    :piecemeal(raw) = passage.method else continue
    line = original.lines[passage.before.start]
    joined = edits.joined(line, raw, one => frequency(frequencies, one).times > 1)
    is_clear = joined.all(one => one.is_quotable())
      and not upheaval(line, joined, frequencies).is_hard_to_read()
    passage.method = if is_clear { :piecemeal(joined) } else { :whole }
  }

  found
}

fn Upheaval.is_hard_to_read(self) -> Bool {
  2 * @words_lost > @words or @changes >= 3 and @changes * min_words_per_change > @words
}

// Repeats are combined, so they count once, or not at all if other lines share their instruction.
fn upheaval(line: Str, made: [Edit], frequencies: Map<Gist, Frequency>) -> Upheaval {
  own = made.filter(one => frequency(frequencies, one).lines <= 1)
  gists = Set.of(own.map(one => one.gist())).keys()
  Upheaval {
    changes: gists.size,
    words_lost: gists.sum(gist => word_count(gist.removed)),
    words: word_count(line[label.of(line).words_start..]),
  }
}

fn word_count(text: Str) -> Size { text.words().filter(quotation.has_word).size }

fn count_edits(all: [Passage]) -> Map<Gist, Frequency> {
  var frequencies = Map<Gist, Frequency>()
  for passage in all {
    :piecemeal(made) = passage.method else continue
    for gist, repeats in made.group_by(one => one.gist()) {
      edit counted = frequencies.get_or_insert(gist, Frequency {})
      counted.times += repeats.size
      counted.lines += 1
    }
  }

  frequencies
}

// An edit that was joined from others wasn't counted, and is taken to be made only once.
fn frequency(frequencies: Map<Gist, Frequency>, one: Edit) -> Frequency {
  frequencies.get(one.gist()) else Frequency { times: 1, lines: 1 }
}

// Makes a passage of each pair of lines, and of each run of lines between the pairs.
fn line_by_line(original: [Text], edited: [Text]) -> List<Passage> {
  var found = List<Passage>(), was: Size = 0, now: Size = 0
  for row in align.rows(original, edited) {
    (i, j) = (row.before else continue, row.after else continue)
    add_unpaired(edit found, Span { start: was, end: i }, Span { start: now, end: j })
    (was, now) = (i + 1, j + 1)
    (before, after) = (Span { start: i, end: was }, Span { start: j, end: now })
    found.push(Passage { before, after, method: finest_method(original[i], edited[j]) })
  }

  (before, after) = (Span { start: was, end: original.size }, Span { start: now, end: edited.size })
  add_unpaired(edit found, before, after)
  found
}

fn add_unpaired(edit found: List<Passage>, before: Span, after: Span) {
  if before.size() + after.size() > 0 { found.push(Passage { before, after, method: :whole }) }
}

fn finest_method(before: Str, after: Str) -> Method {
  if before == after { return :keep }
  if label.text(before) != label.text(after) and label.renumbering(before, after) is none {
    return :whole
  }

  :piecemeal(edits.between(before, after))
}
