// Divides the two texts into matching passages, and decides how each is to be amended.
import ./align
import ./regulation { Regulation }

// The lines `start..end`.
pub data Span { start: Size, end: Size } where start <= end

pub fn Span.size(self) -> Size { @end - @start }

pub type Method = keep | whole

// Lines of the original, and the lines of the edited text that take their place.
pub data Passage { before: Span, after: Span, method: Method }

// Returns passages that cover both texts, in order.
pub fn passages(original: Regulation, edited: Regulation) -> List<Passage> {
  var found = List<Passage>(), was: Size = 0, now: Size = 0
  for row in align.rows(original.lines, edited.lines) {
    (i, j) = (row.before else continue, row.after else continue)
    add_unpaired(edit found, Span { start: was, end: i }, Span { start: now, end: j })
    (was, now) = (i + 1, j + 1)
    method: Method = if original.lines[i] == edited.lines[j] { :keep } else { :whole }
    found.push(Passage {
      before: Span { start: i, end: was },
      after: Span { start: j, end: now },
      method,
    })
  }

  add_unpaired(
    edit found,
    Span { start: was, end: original.lines.size },
    Span { start: now, end: edited.lines.size },
  )
  found
}

fn add_unpaired(edit found: List<Passage>, before: Span, after: Span) {
  if before.size() + after.size() > 0 { found.push(Passage { before, after, method: :whole }) }
}
