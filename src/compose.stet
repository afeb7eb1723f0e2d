// Composes the instructions that turn the original into the edited text. Each is applied as it's
// written, so that the next one is worded for the text as it will then stand.
import ./checked_list { CheckedList }
import ./choices { Choices }
import ./edits { Edit, Gist }
import ./insertions
import ./instruction { Instruction }
import ./label
import ./offers
import ./omissions
import ./outline
import ./phrasing
import ./plan { Passage, Span }
import ./progress { Progress }
import ./regulation { Regulation }
import ./repeats { Repeat }
import ./runs
import ./steps { Step, Subject, Work }
import ./tangles
import ./trials

type Composer { progress: Progress, choices: read Choices, steps: List<Step> = [] }

// Returns none only if the composer has a bug, which the final check has caught.
pub fn compose(original: [Text], edited: [Text], choices: Choices) -> CheckedList? {
  claim if result is some(made) { made.original == original and made.edited == edited }

  (before, after) = (Regulation.new(original), Regulation.new(edited))
  var passages = plan.passages(before, after, choices)
  loop {
    var composer = Composer { progress: Progress.new(before, after, passages), choices }
    composer.combine_repeats()
    stuck = composer.amend_all()
    tangle = tangles.find(composer.progress, composer.steps, stuck) else return CheckedList.of(
      original,
      edited,
      offers.entries(composer.steps, passages, choices),
    )

    passages = try tangles.untangled(before, after, passages, tangle)
  }
}

// Writes the instructions that span several lines. They come first, so that they can't catch words
// that other instructions bring in, and every line is still where the original has it.
fn Composer.combine_repeats(edit self) {
  var passages_with = Map<Gist, List<Size>>()
  for index, passage in @progress.passages {
    :piecemeal(pending) = passage.method else continue
    for gist, _ in pending.group_by(one => one.gist()) {
      passages_with.get_or_insert(gist, []).push(index)
    }
  }

  for gist, indexes in passages_with {
    if indexes.size < 2 or @choices.is_separate(gist) { continue }
    passage_at = Map.of(indexes, index => (@progress.passages[index].before.start, index))
    while repeats.combine(@progress.text, @pending_repeats(gist, indexes)) is some(combination) {
      first = passage_at[combination.done[0].line]
      if not @try_write(first, combination.phrasings, :repeats_in_several_lines(gist)) { break }
      for repeat in combination.done { @progress.mark_done(passage_at[repeat.line], repeat.edits) }
    }
  }
}

fn Composer.pending_repeats(self, gist: Gist, indexes: [Size]) -> List<Repeat> {
  indexes.filter_map(index => {
    :piecemeal(pending) = @progress.passages[index].method else return none
    Repeat {
      line: @progress.passages[index].before.start,
      edits: pending.filter(one => one.gist() == gist),
    }
  })
}

// Goes through the text in order, except that a paragraph waits for its new number to be free. So
// to make room for a new paragraph 4, 5 becomes 6, and only then 4 becomes 5. Returns the passages
// whose turn never came.
fn Composer.amend_all(edit self) -> List<Size> {
  var waiting = List<Size>()
  for index in 0..@progress.passages.size {
    if @progress.passages[index].method is :keep { continue }
    waiting.push(index)
    if @waits_for_next(index) { continue }
    @amend_words(index)
    while waiting.last() is some(last) and not @is_first_number_taken(last) and @try_finish(last) {
      waiting.pop()
    }
  }

  var near = waiting.size
  loop {
    written = @steps.size
    if @finish_nearest(waiting, near) is some(done) {
      _ = waiting.remove(done)
      near = done
    } else if @steps.size == written {
      return waiting
    }
  }
}

// A line's words can decide how those below are read, as a dash makes an (i) a numeral. So the next
// passage goes first if the new words drop such a dash, or would move the next line.
fn Composer.waits_for_next(edit self, index: Size) -> Bool {
  (passage, at) = (@progress.passages[index], @progress.span(index).start)
  next = @progress.passages.get(index + 1) else return false
  if not passage.is_pair() or next.method is :keep { return false }
  (line, wanted) = (copy @progress.text.lines[at], copy @progress.edited.lines[passage.after.start])
  reworded = label.reworded(line, wanted)
  outline.introduces(line) and not outline.introduces(wanted)
    or @progress.would_shift(instruction.one_line(at, reworded), Span { start: at, end: at + 2 })
}

// Finishes one waiting passage, if any can be, and returns its position in the list. A passage
// usually frees its neighbours, on either side, so the search spreads out from the last one.
fn Composer.finish_nearest(edit self, waiting: [Size], near: Size) -> Size? {
  for distance in 0..waiting.size {
    for at in [near - 1 - distance, near + distance] {
      index = waiting.get(at) else continue
      is_held = waiting.get(at + 1) == index + 1 and @waits_for_next(index)
      if not is_held and @try_finish(index) { return at }
    }
  }

  none
}

// Returns true if a number that the passage begins with in the edited text is already used
// elsewhere, as often as the edited text uses it.
fn Composer.is_first_number_taken(self, index: Size) -> Bool {
  (start, after) = (@progress.span(index).start, @progress.passages[index].after)
  if after.size() == 0
      or @progress.span(index).size() == 1 and @has_same_label(start, after.start) {
    return false
  }

  @progress.edited.started_by(after.start).any(started => {
    number = @progress.edited.paragraphs[started].number else return false
    elsewhere = @progress.text.lines_numbered(number)
      .count(line => not (start <= line < start + @progress.span(index).size()))
    elsewhere >= @progress.edited.lines_numbered(number).size
  })
}

fn Composer.has_same_label(self, line: Size, edited_line: Size) -> Bool {
  label.text(@progress.text.lines[line]) == label.text(@progress.edited.lines[edited_line])
}

// Does what's left of a passage. Returns false if it has to wait.
fn Composer.try_finish(edit self, index: Size) -> Bool {
  @amend_words(index)
  if @progress.passages[index].method is :whole { return @try_replace(index) }
  line = @progress.span(index).start
  wanted = @progress.edited.lines[@progress.passages[index].after.start]
  if @progress.text.lines[line] == wanted { return true }

  (position, number) = label.renumbering(@progress.text.lines[line], wanted)
    else panic("only its number is left to change")
  @try_renumber(index, @progress.text.started_by(line)[position], number)
}

fn Composer.try_renumber(edit self, index: Size, paragraph: Size, number: Text) -> Bool {
  @try_write(index, [:renumber(@progress.text.cite(paragraph), number)], :passage)
}

// Writes a line's edits from left to right, each together with its repeats if that can be said.
fn Composer.amend_words(edit self, index: Size) {
  while @progress.passages[index].method is :piecemeal(pending) and not pending.is_empty() {
    first = copy pending[0]
    alike = pending.filter(other => other.gist() == first.gist())
    if alike.size > 1 and not @choices.is_separate(first.gist()) and @try_edits(index, alike) {
      continue
    }

    if not @try_edits(index, [first]) { @progress.give_up_piecemeal(index) }
  }
}

// Writes one instruction for these edits, and returns false if none can be written.
fn Composer.try_edits(edit self, index: Size, made: [Edit]) -> Bool {
  phrasings = phrasing.phrasings(@progress.text, @progress.span(index).start, made)
  if phrasings.is_empty() or not @try_write(index, phrasings, :edits(made)) { return false }
  @progress.mark_done(index, made)
  true
}

// Returns false, and writes nothing, if `trials.try_apply` refuses the instruction.
fn Composer.try_write(edit self, index: Size, phrasings: [Instruction], subject: Subject) -> Bool {
  trial = trials.try_apply(edit @progress, index, phrasings[0]) else return false
  @steps.push(Step { passage: index, work: :one(phrasings, subject), misleads: trial.misleads() })
  true
}

// Omits a passage's lines a paragraph at a time, and substitutes any new lines for the last one
// left. Returns false if some of that has to wait.
fn Composer.try_replace(edit self, index: Size) -> Bool {
  (made, is_held) = omissions.make(edit @progress, index)
  if not made.is_empty() {
    work: Work = :omissions(made, runs.among(made, @progress, index))
    @steps.push(Step { passage: index, work, misleads: made.any(omission => omission.misleads) })
  }

  if is_held { return false }
  if @progress.passages[index].after.size() == 0 { return true }
  if @progress.span(index).size() > 0 { return @try_substitute(index) }
  @try_write(index, insertions.phrasings(@progress, index), :passage)
}

// Substitutes a passage's new lines for all that's left of it.
fn Composer.try_substitute(edit self, index: Size) -> Bool {
  if renumbering_needed(@progress, index) is some((paragraph, number))
      and not @try_renumber(index, paragraph, number) {
    return false
  }

  (span, after) = (@progress.span(index), @progress.passages[index].after)
  (extent, _) = instruction.largest_extent(@progress.text, span.start, span.size())
  given: Instruction = :replace(extent, @progress.edited.lines[after.start..after.end])
  @try_write(index, [given], :passage)
}

// Substituting "5.—(1)" for paragraph 4(1) wouldn't say that 4(2) becomes 5(2). In such a case,
// this returns paragraph 4's position in the outline, and its new number.
fn renumbering_needed(progress: Progress, index: Size) -> (Size, Text)? {
  (text, edited) = (progress.text, progress.edited)
  (span, after) = (progress.span(index), progress.passages[index].after)
  (position, number) = try label.renumbering(text.lines[span.start], edited.lines[after.start])
  started = text.started_by(span.start)
  has_later_parts = position + 1 < started.size
    and edited.paragraphs[edited.started_by(after.start)[position]].end > after.end
    and text.paragraphs[started[position + 1]..].any(later => {
      later.parent == started[position] and later.start >= span.end and later.number is not none
    })

  if has_later_parts { (started[position], number) } else { none }
}
