// The text on its way from the original to the edited one, and where each passage is in it.
import ./edits { Edit }
import ./parentage
import ./plan { Passage, Span }
import ./regulation { Regulation, Splice }

pub type Progress {
  pub readonly original: read Regulation,
  pub readonly edited: read Regulation,
  pub readonly text: Regulation,  // as the instructions so far leave it
  pub readonly passages: List<Passage>,  // whose methods have the edits that are still to be made
  sizes: List<Size>,  // how many lines each passage has in `text`
  remains: List<List<Size>>,  // each passage's lines of the original that haven't been omitted
}

pub fn Progress.new(original: Regulation, edited: Regulation, passages: [Passage]) -> Progress {
  sizes = passages.map(passage => passage.before.size())
  remains = passages.map(
    passage => List.filled_by(passage.before.size(), at => Size(passage.before.start + at))
  )
  Progress { original, edited, text: original, passages, sizes, remains }
}

// Returns where a passage now is in the text.
pub fn Progress.span(self, index: Size) -> Span {
  start = @sizes[..index].sum()
  Span { start, end: start + @sizes[index] }
}

// Returns which line of the original each of a passage's is, until new lines are set out for it.
pub fn Progress.left(self, index: Size) -> [Size] { @remains[index] }

// Makes an instruction's splices, and returns those that would undo them. If it's kept, and lines
// come or go, `mark_omitted` or `mark_set_out` has to follow.
pub fn Progress.apply(edit self, splices: [Splice]) -> List<Splice> {
  inverses = splices.map(splice => @text.inverse(splice))
  for _, splice in reverse splices { @text.splice(splice) }
  inverses
}

pub fn Progress.take_back(edit self, inverses: [Splice]) {
  for inverse in inverses { @text.splice(inverse) }
}

pub fn Progress.would_shift(edit self, splice: Splice, span: Span) -> Bool {
  parentage.would_shift(edit @text, splice, span)
}

pub fn Progress.mark_done(edit self, index: Size, made: [Edit]) {
  :piecemeal(pending) = @passages[index].method else panic("edits come from a piecemeal passage")
  @passages[index].method = :piecemeal(edits.remaining(pending, made))
}

// Notes that this part of a passage has gone, and returns which lines of the original it was.
pub fn Progress.mark_omitted(edit self, index: Size, part: Span) -> List<Size> {
  first = part.start - @span(index).start
  lines = copy @remains[index][first..first + part.size()]
  @remains[index].remove_range(first, first + part.size())
  @sizes[index] -= part.size()
  lines
}

pub fn Progress.mark_set_out(edit self, index: Size) {
  @sizes[index] = @passages[index].after.size()
}

pub fn Progress.give_up_piecemeal(edit self, index: Size) { @passages[index].method = :whole }
