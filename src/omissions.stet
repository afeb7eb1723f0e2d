// Omits a passage's lines a paragraph at a time, in the order that disturbs the rest least.
import ./instruction { Extent, Instruction }
import ./plan { Span }
import ./progress { Progress }
import ./regulation { Splice }
import ./trials

// An instruction that has omitted these lines of the original.
pub data Omission { instruction: Instruction, lines: List<Size>, misleads: Bool }

// What an omission may disturb, from the least to the most. A `stray` is a numbered line that's
// left under another parent.
type Leeway = nothing | other_lines | strays

// Omits all of a passage, apart from one paragraph if there are new lines to substitute for that.
// Returns what it has omitted, and whether the rest has to wait.
pub fn make(edit progress: Progress, index: Size) -> (List<Omission>, Bool) {
  var made = List<Omission>()
  while has_more_to_omit(progress, index) {
    made.push(try_omit_one(edit progress, index) else return (made, true))
  }

  (made, false)
}

fn has_more_to_omit(progress: Progress, index: Size) -> Bool {
  span = progress.span(index)
  span.size() > 0
    and (progress.passages[index].after.size() == 0
      or instruction.largest_extent(progress.text, span.start, span.size()).1 < span.size())
}

// Omits the first of a passage's paragraphs that can go, and if possible one that leaves the rest
// to be cited as they were. So opening words outlast their sub-paragraphs, which would otherwise
// join the paragraph above.
fn try_omit_one(edit progress: Progress, index: Size) -> Omission? {
  span = progress.span(index)
  for leeway in Leeway.all {
    var start = span.start
    while start < span.end {
      (extent, size) = instruction.largest_extent(progress.text, start, span.end - start)
      part = Span { start, end: start + size }
      if try_omit(edit progress, index, extent, part, leeway) is some(made) { return made }
      start = part.end
    }
  }

  none
}

// Omits the extent, which is this part of the passage, unless that needs more leeway or has to
// wait.
fn try_omit(
  edit progress: Progress,
  index: Size,
  extent: Extent,
  part: Span,
  leeway: Leeway,
) -> Omission? {
  span = progress.span(index)
  is_last = part.end == span.end
  is_worth_trying = match leeway {
    :nothing => is_last
      or progress.text.depth_at(part.end) == 0
      or not progress.would_shift(Splice { start: part.start, end: part.end, lines: [] }, span)
    :other_lines => true

    // The last one can only alter how an (i) above it is read, so the whole text can always go.
    :strays => is_last
  }

  if not is_worth_trying { return none }
  given: Instruction = :replace(extent, [])
  verdict = try trials.try_apply(edit progress, index, given, may_leave_strays: leeway is :strays)
  lines = progress.mark_omitted(index, part)
  Omission { instruction: given, lines, misleads: verdict is :misleads }
}
