// Writes a passage's instructions when its turn comes. Each is applied as it's written, so that the
// next one is worded for the text as it will then stand.
import ./choices { Choices }
import ./edits { Edit, Gist }
import ./insertions
import ./instruction { Instruction }
import ./label
import ./omissions
import ./phrasing
import ./progress { Progress }
import ./repeats { Repeat }
import ./runs
import ./steps { Step, Subject }
import ./trials

pub type Writer {
  pub progress: Progress,
  pub readonly steps: List<Step> = [],
  choices: read Choices,
}

pub fn Writer.new(take progress: Progress, choices: Choices) -> Writer {
  Writer { progress, choices }
}

// Writes the instructions that span several lines. They come first, so that they can't catch words
// that other instructions bring in, and every line is still where the original has it.
pub fn Writer.combine_repeats(edit self) {
  var passages_with = Map<Gist, List<Size>>()
  for index, passage in @progress.passages {
    :piecemeal(pending) = passage.method else continue
    for gist, _ in pending.group_by(one => one.gist()) {
      passages_with.get_or_insert(gist, []).push(index)
    }
  }

  for gist, indexes in passages_with {
    if indexes.size < 2 or @choices.is_separate(gist) { continue }
    passage_at = Map.of(indexes, index => (@progress.passages[index].before.start, index))
    while repeats.combine(@progress.text, @pending_repeats(gist, indexes)) is some(combination) {
      first = passage_at[combination.done[0].line]
      if not @try_write(first, combination.phrasings, :repeats_in_several_lines(gist)) { break }
      for repeat in combination.done { @progress.mark_done(passage_at[repeat.line], repeat.edits) }
    }
  }
}

fn Writer.pending_repeats(self, gist: Gist, indexes: [Size]) -> List<Repeat> {
  indexes.filter_map(index => {
    :piecemeal(pending) = @progress.passages[index].method else return none
    Repeat {
      line: @progress.passages[index].before.start,
      edits: pending.filter(one => one.gist() == gist),
    }
  })
}

// Does what's left of a passage. Returns false if it has to wait.
pub fn Writer.try_finish(edit self, index: Size) -> Bool {
  @amend_words(index)
  if @progress.passages[index].method is :whole { return @try_replace(index) }
  line = @progress.span(index).start
  wanted = @progress.edited.lines[@progress.passages[index].after.start]
  if @progress.text.lines[line] == wanted { return true }

  (position, number) = label.renumbering(@progress.text.lines[line], wanted)
    else panic("only its number is left to change")
  @try_renumber(index, @progress.text.started_by(line)[position], number)
}

fn Writer.try_renumber(edit self, index: Size, paragraph: Size, number: Text) -> Bool {
  @try_write(index, [:renumber(@progress.text.cite(paragraph), number)], :passage)
}

// Writes a line's edits from left to right, each together with its repeats if that can be said.
pub fn Writer.amend_words(edit self, index: Size) {
  while @progress.passages[index].method is :piecemeal(pending) and not pending.is_empty() {
    first = copy pending[0]
    alike = pending.filter(other => other.gist() == first.gist())
    if alike.size > 1 and not @choices.is_separate(first.gist()) and @try_edits(index, alike) {
      continue
    }

    if not @try_edits(index, [first]) { @progress.give_up_piecemeal(index) }
  }
}

// Writes one instruction for these edits, and returns false if none can be written.
fn Writer.try_edits(edit self, index: Size, made: [Edit]) -> Bool {
  phrasings = phrasing.phrasings(@progress.text, @progress.span(index).start, made)
  if phrasings.is_empty() or not @try_write(index, phrasings, :edits(made)) { return false }
  @progress.mark_done(index, made)
  true
}

// Returns false, and writes nothing, if `trials.try_apply` refuses the instruction. It isn't
// refused for leaving strays, since only an omission has other orders to try.
fn Writer.try_write(edit self, index: Size, phrasings: [Instruction], subject: Subject) -> Bool {
  verdict =
    trials.try_apply(edit @progress, index, phrasings[0], may_leave_strays: true) else return false
  @steps.push(Step {
    passage: index,
    work: :one(phrasings, subject),
    misleads: verdict is :misleads,
  })

  true
}

// Omits a passage's lines a paragraph at a time, and substitutes any new lines for the last one
// left. Returns false if some of that has to wait.
fn Writer.try_replace(edit self, index: Size) -> Bool {
  (made, is_held) = omissions.make(edit @progress, index)
  if not made.is_empty() {
    (found, misleads) =
      (runs.among(made, @progress, index), made.any(omission => omission.misleads))
    @steps.push(Step { passage: index, work: :omissions(made, found), misleads })
  }

  if is_held { return false }
  if @progress.passages[index].after.size() == 0 { return true }
  is_written = if @progress.span(index).size() == 0 {
    @try_write(index, insertions.phrasings(@progress, index), :passage)
  } else {
    @try_substitute(index)
  }

  if is_written { @progress.mark_set_out(index) }
  is_written
}

// Substitutes a passage's new lines for all that's left of it.
fn Writer.try_substitute(edit self, index: Size) -> Bool {
  if renumbering_needed(@progress, index) is some((paragraph, number))
      and not @try_renumber(index, paragraph, number) {
    return false
  }

  (span, after) = (@progress.span(index), @progress.passages[index].after)
  (extent, _) = instruction.largest_extent(@progress.text, span.start, span.size())
  given: Instruction = :replace(extent, @progress.edited.lines[after.start..after.end])
  @try_write(index, [given], :passage)
}

// Substituting "5.—(1)" for paragraph 4(1) wouldn't say that 4(2) becomes 5(2). In such a case,
// this returns paragraph 4's position in the outline, and its new number.
fn renumbering_needed(progress: Progress, index: Size) -> (Size, Text)? {
  (text, edited) = (progress.text, progress.edited)
  (span, after) = (progress.span(index), progress.passages[index].after)
  (position, number) = try label.renumbering(text.lines[span.start], edited.lines[after.start])
  started = text.started_by(span.start)
  has_later_parts = position + 1 < started.size
    and edited.paragraphs[edited.started_by(after.start)[position]].end > after.end
    and text.paragraphs[started[position + 1]..].any(later => {
      later.parent == started[position] and later.start >= span.end and later.number is not none
    })

  if has_later_parts { (started[position], number) } else { none }
}
