// Decides whose turn it is among the passages. Some have to wait for others.
import ./instruction
import ./label
import ./outline
import ./plan { Span }
import ./progress { Progress }
import ./writer { Writer }

// Goes through the text in order, except that a paragraph waits for its new number to be free. So
// to make room for a new paragraph 4, 5 becomes 6, and only then 4 becomes 5. Returns the passages
// whose turn never came.
pub fn amend_all(edit writer: Writer) -> List<Size> {
  var waiting = List<Size>()
  for index in 0..writer.progress.passages.size {
    if writer.progress.passages[index].method is :keep { continue }
    waiting.push(index)
    if waits_for_next(edit writer.progress, index) { continue }
    writer.amend_words(index)
    while waiting.last() is some(last)
        and not is_first_number_taken(writer.progress, last)
        and writer.try_finish(last) {
      waiting.pop()
    }
  }

  var near = waiting.size
  loop {
    written = writer.steps.size
    if finish_nearest(edit writer, waiting, near) is some(done) {
      _ = waiting.remove(done)
      near = done
    } else if writer.steps.size == written {
      return waiting
    }
  }
}

// A line's words can decide how those below are read, as a dash makes an (i) a numeral. So the next
// passage goes first if the new words drop such a dash, or would shift the next line.
fn waits_for_next(edit progress: Progress, index: Size) -> Bool {
  (passage, at) = (progress.passages[index], progress.span(index).start)
  next = progress.passages.get(index + 1) else return false
  if not passage.is_pair() or next.method is :keep { return false }
  (line, wanted) = (copy progress.text.lines[at], copy progress.edited.lines[passage.after.start])
  reworded = label.reworded(line, wanted)
  outline.introduces(line) and not outline.introduces(wanted)
    or progress.would_shift(instruction.one_line(at, reworded), Span { start: at, end: at + 2 })
}

// Finishes one waiting passage, if any can be, and returns its position in the list. A passage
// usually frees its neighbours, on either side, so the search spreads out from the last one.
fn finish_nearest(edit writer: Writer, waiting: [Size], near: Size) -> Size? {
  for distance in 0..waiting.size {
    for at in [near - 1 - distance, near + distance] {
      index = waiting.get(at) else continue
      is_held = waiting.get(at + 1) == index + 1 and waits_for_next(edit writer.progress, index)
      if not is_held and writer.try_finish(index) { return at }
    }
  }

  none
}

// Returns true if a number that the passage begins with in the edited text is already used
// elsewhere, as often as the edited text uses it.
fn is_first_number_taken(progress: Progress, index: Size) -> Bool {
  (text, edited) = (progress.text, progress.edited)
  (span, after) = (progress.span(index), progress.passages[index].after)
  if after.size() == 0 { return false }
  if span.size() == 1
      and label.text(text.lines[span.start]) == label.text(edited.lines[after.start]) {
    return false
  }

  edited.started_by(after.start).any(started => {
    number = edited.paragraphs[started].number else return false
    elsewhere = text.lines_numbered(number).count(line => not (span.start <= line < span.end))
    elsewhere >= edited.lines_numbered(number).size
  })
}
