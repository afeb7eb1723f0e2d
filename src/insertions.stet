// Places new lines after or before a paragraph that's there.
import ./instruction { Instruction, Side }
import ./progress { Progress }

// Returns the ways to insert a passage's new lines. The best follows one of their own kind and
// depth.
pub fn phrasings(progress: Progress, index: Size) -> List<Instruction> {
  (text, edited) = (progress.text, progress.edited)
  (at, after) = (progress.span(index).start, progress.passages[index].after)
  lines = edited.lines[after.start..after.end]
  if text.lines.is_empty() { return [:fill(lines)] }
  first = edited.paragraphs[edited.started_by(after.start)[0]]

  // Lines that go at the end of a schedule have to name that one, and not the next.
  joins_schedule = at > text.body_size() and not first.is_schedule()
  var anchors = List<(Side, Size)>()
  for position, paragraph in text.paragraphs {
    if paragraph.end == at { anchors.push((:after, position)) }
    if paragraph.start != at or joins_schedule and paragraph.is_schedule() { continue }

    // An item for the end of paragraph 3 would seem to be 4's, if it went before the (1) of
    // "4.—(1)".
    depth = text.depth_at(at)
    if first.number is none or min(first.depth, paragraph.depth) <= depth {
      anchors.push((:before, position))
    }
  }

  anchors.sort_by(((side, position)) => {
    anchor = text.paragraphs[position]
    (
      anchor.depth != first.depth,
      anchor.is_schedule() != first.is_schedule(),
      first.is_definition() and not anchor.is_definition(),
      anchor.number is none,
      side is :before,
    )
  })

  anchors.map(((side, position)) => Instruction.insert(side, text.cite(position), lines))
}
