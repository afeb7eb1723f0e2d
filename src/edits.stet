// The changes within one line, word by word.
import unicode
import ./label
import ./pairing
import ./quotation

// Puts `added` in place of `removed`, which is at `start` in the line.
pub data Edit { start: Size, removed: Text, added: Text }

// What an edit does, wherever it is. Edits with the same gist are repeats of one another.
pub data Gist { removed: Text, added: Text }

// A word or a punctuation mark, as a range of bytes in its line.
pub data Token { start: Size, end: Size }

// Unchanged text with at most this many letters isn't worth keeping between two changes.
const max_bridged_letters = 3

// Comparing each token of a line with each other is too slow for typing beyond this many pairs.
const max_compared_pairs = 250_000

pub fn Edit.end(self) -> Size { @start + @removed.size }

pub fn Edit.gist(self) -> Gist {
  Gist { removed: unicode.trim(@removed), added: unicode.trim(@added) }
}

pub fn Edit.is_quotable(self) -> Bool {
  quotation.has_paired_marks(@removed) and quotation.has_paired_marks(@added)
}

// Returns the edits, in order, that turn one line's words into another's. It ignores their numbers.
pub fn between(before: Str, after: Str) -> List<Edit> {
  (olds, news) = (tokens(before), tokens(after))
  var found = List<Edit>(), was = label.of(before).words_start, now = label.of(after).words_start
  for (i, j) in unchanged(texts(before, olds), texts(after, news)) {
    add_difference(edit found, was, before[was..olds[i].start], after[now..news[j].start])
    (was, now) = (olds[i].end, news[j].end)
  }

  add_difference(edit found, was, before[was..], after[now..])
  found
}

// Joins edits that read better as one, and those that open and close a quotation. It keeps apart
// the edits that are repeated elsewhere, so that they can still be combined with their repeats.
pub fn joined(line: Str, edits: [Edit], is_repeated: fn(Edit) -> Bool) -> List<Edit> {
  var found = List<Edit>()
  for next in edits {
    if edit found.last() is some(last) {
      kept = line[last.end()..next.start]
      is_close = kept.chars.filter(quotation.is_word_char).size <= max_bridged_letters
      if not last.is_quotable() or is_close and not is_repeated(last) and not is_repeated(next) {
        last.removed.add("{kept}{next.removed}")
        last.added.add("{kept}{next.added}")
        continue
      }
    }

    found.push(next)
  }

  found
}

// Returns the line with these edits made.
pub fn made(line: Str, edits: [Edit]) -> Text {
  var text = "", done: Size = 0
  for one in edits {
    text.add("{line[done..one.start]}{one.added}")
    done = one.end()
  }

  text + line[done..]
}

// Returns the edits that are still to be made after some of them, at their new positions.
pub fn remaining(edits: [Edit], done: [Edit]) -> List<Edit> {
  var left = List<Edit>(), shift = 0
  for one in edits {
    if done.has(one) {
      shift += one.added.size - one.removed.size
    } else {
      left.push(Edit { ..one, start: one.start + shift })
    }
  }

  left
}

// Splits a line's words at spaces, and takes the punctuation off their ends. So "licence-holder",
// "£1,500" and "4(2)" are each quoted whole.
pub fn tokens(line: Str) -> List<Token> {
  var found = List<Token>(), start = label.of(line).words_start
  words_start = start
  for (offset, char) in unicode.char_indices(line[words_start..]) {
    if not (char.is_space() or char == '—') { continue }
    at = words_start + offset
    add_word(edit found, line, start, at)
    start = at + char.utf8_size()
    if char == '—' { found.push(Token { start: at, end: start }) }
  }

  add_word(edit found, line, start, line.size)
  found
}

fn add_word(edit found: List<Token>, line: Str, start: Size, end: Size) {
  var word = Token { start, end }, trailing = List<Token>()
  while trailing_mark(line[word.start..word.end]) is some(size) {
    trailing.push(Token { start: word.end - size, end: word.end })
    word.end -= size
  }

  while leading_mark(line[word.start..word.end]) is some(size) {
    found.push(Token { start: word.start, end: word.start + size })
    word.start += size
  }

  if word.start < word.end { found.push(word) }
  found.append(trailing.reversed())
}

fn leading_mark(word: Str) -> Size? {
  if word.starts_with("(") and not word.has(')') { return 1 }
  for mark in ["“", "‘", "\"", "["] {
    if word.starts_with(mark) { return mark.size }
  }

  none
}

fn trailing_mark(word: Str) -> Size? {
  if word.ends_with(")") and not word.has('(') { return 1 }
  for mark in [".", ",", ";", ":", "?", "!", "”", "’", "\"", "]", "’s", "'s"] {
    if word.ends_with(mark) { return mark.size }
  }

  none
}

// An ordinary diff may read "cat cat" to "dog cat" as an insertion and an omission. Some credit
// for a word that takes another's place makes it one substitution.
fn unchanged(before: [Text], after: [Text]) -> List<(Size, Size)> {
  if before.size * after.size > max_compared_pairs { return pairing.equal(before, after) }
  pairing
    .best(before.size, after.size, (i, j) => if before[i] == after[j] { 5 } else { 2 })
    .filter(((i, j)) => before[i] == after[j])
}

fn texts(line: Str, found: [Token]) -> List<Text> {
  found.map(token => Text(line[token.start..token.end]))
}

// Adds the edit for what lies between two unchanged tokens, less the spaces that it keeps.
fn add_difference(edit found: List<Edit>, start: Size, before: Str, after: Str) {
  if before == after { return }
  kept_start = if before.starts_with(" ") and after.starts_with(" ") { 1 } else { 0 }
  (removed, added) = (before[kept_start..], after[kept_start..])
  kept_end = if removed.ends_with(" ") and added.ends_with(" ") { 1 } else { 0 }
  found.push(Edit {
    start: start + kept_start,
    removed: removed[..removed.size - kept_end],
    added: added[..added.size - kept_end],
  })
}
