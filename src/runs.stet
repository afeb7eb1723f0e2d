// Finds the omissions that can be said as one, as in "Omit paragraphs 3 to 9." They've already been
// written and made one by one, so the drafter can always have that instead.
import ./choices { RunLines }
import ./label
import ./omissions { Omission }
import ./outline { Paragraph }
import ./plan { Passage, Span }
import ./progress { Progress }
import ./regulation { Link, Regulation, Run, Splice }

// The omissions `first..end` do just what the run does.
pub data Gathering { first: Size, end: Size, run: Run, lines: RunLines }

// The first and the last of a run, as positions in the outline.
data Ends { first: Size, link: Link, last: Size }

// Returns the runs among the omissions that have just been made from a passage.
pub fn among(omissions: [Omission], progress: Progress, index: Size) -> List<Gathering> {
  if omissions.size < 2 { return [] }
  (passage, left, start) =
    (progress.passages[index], progress.left(index), progress.span(index).start)
  var found = List<Gathering>(), next: Size = 0
  may_join = omissions.map(omission => may_be_in_run(omission, passage))
  while next < omissions.size {
    (first, end) = (next, next + (may_join[next..].find(false) else omissions.size - next))
    next += 1
    if omissions[first..end].count(omission => is_numbered(omission)) < 2 { continue }

    // A run is worded for the text as it stood before the first of its omissions.
    standing = (left + omissions[first..].flat_map(omission => copy omission.lines)).sorted()
    var earlier = copy progress.text
    earlier.splice(Splice {
      start,
      end: start + left.size,
      lines: standing.map(line => copy progress.original.lines[line]),
    })

    // Any stretch that's longer than a blocked range has its outsider too, so it needn't be tried.
    stretches = unbroken(omissions[first..end], standing)
    hopeful = stretches.partition_point(
      ((_, span)) => not is_blocked_range(earlier, span.shifted(start), progress)
    )
    for _, (count, span) in reverse stretches[..hopeful] {
      run = cited(earlier, span.shifted(start), progress) else continue
      next = first + count
      lines = Frozen.of(copy standing[span.start..span.end])
      found.push(Gathering { first, end: next, run, lines })
      break
    }
  }

  found
}

fn is_numbered(omission: Omission) -> Bool {
  omission.instruction is :replace(:whole(citation), _)
    and citation.name is :number(_) | :schedule(_)
}

// A paragraph that shares its number would make a run unclear, even from the middle.
fn may_be_in_run(omission: Omission, passage: Passage) -> Bool {
  :replace(:whole(citation), _) = omission.instruction else return false
  is_fit = match citation.name {
    :number(_) | :schedule(_) => citation.ordinal is none
    :heading(_) | :beginning(_) => true
    :definition(_) => false
  }

  is_fit and omission.lines.all(line => passage.deleted.any(span => span.start <= line < span.end))
}

// Omissions may be out of order. Returns each count of the first two or more that together take out
// one stretch of the standing lines, and where that is among them.
fn unbroken(omissions: [Omission], standing: [Size]) -> List<(Size, Span)> {
  var found = List<(Size, Span)>(), start = standing.size, end: Size = 0, size: Size = 0
  for at, omission in omissions {
    position = standing.partition_point(line => line < omission.lines[0])
    (start, end) = (min(start, position), max(end, position + omission.lines.size))
    size += omission.lines.size
    if at > 0 and size == end - start { found.push((at + 1, Span { start, end })) }
  }

  found
}

// Returns the run that means just these lines, if there is one.
fn cited(text: Regulation, span: Span, progress: Progress) -> Run? {
  ends = try Ends.of(text, span)
  (first, last) = (text.paragraphs[ends.first], text.paragraphs[ends.last])
  run = Run {
    first: try first.number?.full,
    link: ends.link,
    last: own_number(text, last),
    among: if first.is_schedule() { :schedules } else { :paragraphs(text.cite(ends.first).within) },
  }

  meant = text.find_run(run) catch _ { return none }
  if meant != (span.start, span.end) or ends.is_blocked(text, progress) { none } else { run }
}

// Returns true if the lines would be a range, but an outsider blocks it. `find_run` refuses that
// too, but this is quicker to ask.
fn is_blocked_range(text: Regulation, span: Span, progress: Progress) -> Bool {
  Ends.of(text, span) is some(ends) and ends.link is :range and ends.is_blocked(text, progress)
}

// Returns none unless the lines are two or more items of one list.
fn Ends.of(text: Regulation, span: Span) -> Ends? {
  items = try one_list(text, span.start, span.end)
  if items.size < 2 { return none }
  Ends {
    first: items[0],
    link: if items.size == 2 { :pair } else { :range },
    last: items[items.size - 1],
  }
}

// "To" would take in any outsider. "And" takes in nothing more, so `find_run` accepts it, but it
// too mustn't reach across a number that's to stay.
fn Ends.is_blocked(self, text: Regulation, progress: Progress) -> Bool {
  text.outsiders(text.paragraphs[@first], text.paragraphs[@last])
    .any(other => @link is :range or not is_deleted(progress, text.lines[other.start]))
}

// A line that has only moved is in the edited text too.
fn is_deleted(progress: Progress, line: Text) -> Bool {
  not progress.edited.lines.has(line) and progress.passages.any(passage => {
    passage.deleted.any(span => progress.original.lines[span.start..span.end].has(line))
  })
}

// Returns the positions in the outline of a list's items, if the lines have only those, and
// headings or other words between them.
fn one_list(text: Regulation, start: Size, end: Size) -> List<Size>? {
  var items = List<Size>(), at = start
  while at < end {
    index = try text.started_by(at).first_where(started => text.paragraphs[started].end <= end)
    paragraph = text.paragraphs[index]
    at = paragraph.end
    if paragraph.number is not none {
      if items.last() is some(last) and not follows(text, text.paragraphs[last], paragraph) {
        return none
      }

      items.push(index)
    } else if items.is_empty() or paragraph.is_schedule() or paragraph.is_definition() {
      return none
    }
  }

  items
}

fn follows(text: Regulation, earlier: Paragraph, later: Paragraph) -> Bool {
  earlier.parent == later.parent
    and earlier.is_schedule() == later.is_schedule()
    and label.could_lead_to(own_number(text, earlier), own_number(text, later))
}

fn own_number(text: Regulation, paragraph: Paragraph) -> Text {
  number = paragraph.number else panic("a list's items are numbered")
  number.mark.text(text.lines[paragraph.start])
}
