// Judges an instruction by the rules. A paragraph's full number depends on the lines above it, so
// an instruction can double one in a line that it doesn't touch, or give that line another parent.
// The sure way to know is to try it.
import ./instruction { Instruction }
import ./label
import ./outline { Home, Paragraph }
import ./parentage { Parentage }
import ./plan { Passage, Span }
import ./progress { Progress }
import ./regulation { Splice }

// An instruction that `misleads` has left a numbered line under another parent, or taken a
// paragraph apart. It stands for now, and its passage is then merged with others.
pub type Verdict = sound | misleads

// Applies one of a passage's instructions. Returns none, and leaves the text as it was, if it
// would:
// - begin a schedule by a change of words,
// - leave a numbered line under another parent, unless it `may_leave_strays`,
// - double a number where the numbers rise, or
// - give a line a decimal while another paragraph has its parent's number.
pub fn try_apply(
  edit progress: Progress,
  index: Size,
  given: Instruction,
  may_leave_strays: Bool,
) -> Verdict? {
  splices = given.effect(progress.text) catch _ {
    panic("only instructions that apply are written")
  }

  if given is :amend_words(_) and splices.any(splice => begins_schedule(progress, splice)) {
    return none
  }

  doubled = copy progress.text.doubled
  parents = Parentage.before(given, progress.text) else panic("the instruction applies")
  takes_apart = given is :replace(_, _) and takes_paragraph_apart(progress, index, splices[0])
  inverses = progress.apply(splices)
  has_strays = not parents.is_kept(progress.text)
  if has_strays and not may_leave_strays
      or doubles_number(progress, index, doubled)
      or has_early_decimal(progress, index, given) {
    progress.take_back(inverses)
    return none
  }

  if has_strays or takes_apart { :misleads } else { :sound }
}

// "The Schedule" mustn't be just "Schedule" on its way to "Schedule of fees".
fn begins_schedule(progress: Progress, change: Splice) -> Bool {
  label.of(change.lines[0]).is_schedule
    and not label.of(progress.text.lines[change.start]).is_schedule
}

// `doubled_before` is where a number was already used twice.
fn doubles_number(progress: Progress, index: Size, doubled_before: Set<Home>) -> Bool {
  not progress.text.keeps_numbers_apart(progress.original, progress.edited)
    or progress.text.doubled.any(
      home => not doubled_before.has(home) and rise_in_schedule(progress, index, home)
    )
}

// The final check knows a schedule only by its number. But one that's renumbered has no share in
// the excuse of another that had its number, or will have.
fn rise_in_schedule(progress: Progress, index: Size, home: Home) -> Bool {
  (was, now) = progress.passages[index].titles else return false
  regulation.numbers_rise(progress.original, home.under(was), progress.edited, home.under(now))
}

fn has_early_decimal(progress: Progress, index: Size, given: Instruction) -> Bool {
  size = match given {
    :renumber(_, _) => 1
    :insert(_, _, lines) | :replace(_, lines) => lines.size
    else => return false
  }

  (start, after) = (progress.span(index).start, progress.passages[index].after)
  for at in 0..size {
    if parentage.is_decimal_early(progress.text, start + at, progress.edited, after.start + at) {
      return true
    }
  }

  false
}

// Returns true if the splice would substitute a paragraph that has lost some of its lines, or omit
// one that has new lines for a part. A reader would take those to go with it.
fn takes_paragraph_apart(progress: Progress, index: Size, splice: Splice) -> Bool {
  if splice.lines.is_empty() {
    as_it_was(progress, index, Span { start: splice.start, end: splice.end }) is some(was)
      and has_substituted_part(was, progress.passages[index + 1..])
  } else {
    as_it_was(progress, index, progress.span(index)) is some(was)
      and progress.left(index).count(line => line < was.end) < was.end - was.start
  }
}

// If this part of a passage is now a whole paragraph, returns that paragraph as it was in the
// original.
fn as_it_was(progress: Progress, index: Size, part: Span) -> Paragraph? {
  (text, original) = (progress.text, progress.original)
  position = try text.started_by(part.start).find_where(one => text.paragraphs[one].end == part.end)
  line = progress.left(index)[part.start - progress.span(index).start]
  original.paragraphs[try original.started_by(line).get(position)]
}

// Returns true if a later passage puts new lines in place of some of this paragraph of the
// original.
fn has_substituted_part(was: Paragraph, later: [Passage]) -> Bool {
  later[..later.partition_point(passage => passage.before.start < was.end)].any(
    passage => passage.before.size() > 0 and passage.after.size() > 0
  )
}
