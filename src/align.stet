// Decides which line of the original became which line of the edited text. A poor guess here makes
// the instructions longer, but not wrong.
import unicode
import ./label
import ./pairing
import ./quotation

// A line's position in the original and in the edited text. It's in at least one of them.
pub data Row { before: Size?, after: Size? }

// What's being paired. A whole schedule or definition is given as one line, with breaks in it.
pub type Unit = line | schedule

// The lines that are still to be paired.
data Gap { before_start: Size, before_end: Size, after_start: Size, after_end: Size }

// What two lines must share to be paired, from the best evidence to the worst.
type Evidence = whole_line | words | likeness | numbers

// Comparing each line of a gap with each other is too slow for typing beyond this many pairs.
const max_compared_pairs = 40_000

// Likeness is a percentage. Lines with different numbers need this much to be paired. The same
// number adds only a little, since numbers shift when a paragraph is inserted.
const min_likeness = 40
const same_number_bonus = 15

// Returns a row for every line of both texts, in order.
pub fn rows(before: [Text], after: [Text], unit: Unit = :line) -> List<Row> {
  var found = List<Row>()
  everything = Gap {
    before_start: 0,
    before_end: before.size,
    after_start: 0,
    after_end: after.size,
  }

  add_rows(edit found, before, after, everything, unit, :whole_line)
  found
}

fn add_rows(
  edit found: List<Row>,
  before: [Text],
  after: [Text],
  gap: Gap,
  unit: Unit,
  evidence: Evidence?,
) {
  (olds, news) = (before[gap.before_start..gap.before_end], after[gap.after_start..gap.after_end])
  if olds.is_empty() or news.is_empty() or evidence is none {
    for at in gap.before_start..gap.before_end { found.push(Row { before: at, after: none }) }
    for at in gap.after_start..gap.after_end { found.push(Row { before: none, after: at }) }
    return
  }

  (pairs, next): (List<(Size, Size)>, Evidence?) = match evidence {
    some(:whole_line) => (pairing.equal(olds, news), :words)
    some(:words) => (pairing.equal(olds.map(words_of), news.map(words_of)), :likeness)
    some(:likeness) if olds.size * news.size <= max_compared_pairs =>
      (alike_pairs(olds, news, unit), none)
    some(:likeness) => ([], :numbers)
    else => (pairing.equal(olds.map(numbers_of), news.map(numbers_of)), none)
  }

  var rest = gap
  for (i, j) in pairs {
    (was, now) = (gap.before_start + i, gap.after_start + j)
    add_rows(edit found, before, after, Gap { ..rest, before_end: was, after_end: now }, unit, next)
    found.push(Row { before: was, after: now })
    rest = Gap { ..rest, before_start: was + 1, after_start: now + 1 }
  }

  add_rows(edit found, before, after, rest, unit, next)
}

fn alike_pairs(before: [Text], after: [Text], unit: Unit) -> List<(Size, Size)> {
  (olds, news) = (before.map(line => profile(line, unit)), after.map(line => profile(line, unit)))
  pairing.best(olds.size, news.size, (i, j) => likeness(olds[i], news[j], unit))
}

type Profile { numbers: Text, words: Set<Text> }

fn profile(line: Text, unit: Unit) -> Profile {
  words = unicode
    .split_where(words_of(line), char => not quotation.is_word_char(char))
    .filter_map(word => if word.is_empty() { none } else { unicode.lower(word) })
  Profile {
    numbers: numbers_of(line),
    words: match unit {
      :line => Set.of(words)

      // Two long schedules may well have the same words, but not in the same order.
      :schedule => Set.of(List.filled_by(words.size, at => words[at..].first_items(2).join(" ")))
    },
  }
}

// Returns 0 for lines that shouldn't be paired.
fn likeness(a: Profile, b: Profile, unit: Unit) -> Int {
  shared = a.words.count(word => b.words.has(word))
  percent = if shared == 0 { 0 } else { 200 * shared / (a.words.size + b.words.size) }
  has_same_number = not a.numbers.is_empty() and a.numbers == b.numbers
  match unit {
    :line if has_same_number => percent + same_number_bonus
    :line => if percent >= min_likeness { percent } else { 0 }

    // A poor pair does no harm, since it's replaced whole. Squares keep two from beating a good
    // one.
    :schedule => percent.pow(2) + if has_same_number { min_likeness.pow(2) } else { 0 }
  }
}

fn words_of(line: Text) -> Text { line[label.of(line.cut('\n').0).words_start..] }

// A definition's term does the work of a number.
fn numbers_of(line: Text) -> Text { quotation.term(line) else label.text(line.cut('\n').0) }
