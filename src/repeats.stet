// Combines an edit that's repeated in several lines into one "wherever it occurs" instruction.
import ./edits { Edit }
import ./instruction { Amendment, Instruction, Scope }
import ./phrasing { Form }
import ./places
import ./quotation
import ./regulation { Regulation }

// The times that the edit is made in one line.
pub data Repeat { line: Size, edits: List<Edit> }

// Instructions that each make exactly the edits in `done`, the most readable first.
pub data Combination { phrasings: List<Instruction>, done: List<Repeat> }

// A scope for a form, as positions in the outline, and the edits that it would make there.
data Proposal { form: Form, paragraphs: List<Size>, is_exception: Bool, done: List<Repeat> }

// "local authority" may have changed everywhere though "authority" hasn't, so some context is
// tried.
const max_context = 2

// These bound the search, and the list of phrasings that the drafter is offered.
const max_forms = 8
const max_phrasings = 4

// Returns the combination that takes in most of the edits, if any spans two lines. The repeats must
// be in order.
pub fn combine(text: Regulation, repeats: [Repeat]) -> Combination? {
  // Schedules' headings only affect the search if the best instruction would otherwise be refused.
  usual = try shortlist(text, proposals(text, repeats, minds_headings: false))
  if usual.accepted(text) is some(found) and found.phrasings[0] == usual.phrasings[0] {
    return found
  }

  best_accepted(text, proposals(text, repeats)) else combine_one_sort(text, repeats)
}

fn proposals(text: Regulation, repeats: [Repeat], minds_headings: Bool = true) -> List<Proposal> {
  shared_forms(text, repeats)
    .flat_map(((form, able)) => proposals_for(text, form, able, minds_headings))
    .filter(proposal => proposal.done.size > 1)
    .sorted_by(
      proposal => (-proposal.done.sum(repeat => repeat.edits.size), proposal.rough_length())
    )
}

// Words the first few proposals that make the same edits as the very first.
fn shortlist(text: Regulation, ranked: [Proposal]) -> Combination? {
  done = try ranked.first()?.done
  gist = done[0].edits[0].gist()
  phrasings = ranked
    .filter(proposal => proposal.done == done)
    .first_items(max_phrasings)
    .map(proposal => proposal.instruction(text))
    .sorted_by(candidate => phrasing.effort(candidate, gist))
  Combination { phrasings, done }
}

fn best_accepted(text: Regulation, ranked: [Proposal]) -> Combination? {
  (try shortlist(text, ranked)).accepted(text)
}

// Keeps the phrasings that are clear and make just the edits, if there are any.
fn Combination.accepted(self, text: Regulation) -> Combination? {
  expected = @done.map(repeat => {
    instruction.one_line(repeat.line, edits.made(text.lines[repeat.line], repeat.edits))
  })

  phrasings = @phrasings.filter(candidate => candidate.has_effect(text, expected))
  if phrasings.is_empty() { none } else { Combination { phrasings, done: @done } }
}

// Some places have no clear order in one list, such as a schedule's definition and a paragraph of
// the body. So those of the commonest sort are listed by themselves, and the rest are left.
fn combine_one_sort(text: Regulation, repeats: [Repeat]) -> Combination? {
  for group in places.divided(text, repeats, repeat => repeat.line) {
    lists = proposals(text, group).filter(proposal => not proposal.is_exception)
    if best_accepted(text, lists) is some(combination) { return combination }
  }

  none
}

// Returns the forms that most lines share, each with the edits that it can express.
fn shared_forms(text: Regulation, repeats: [Repeat]) -> List<(Form, List<Repeat>)> {
  var able = Map<Form, List<Repeat>>()
  for repeat in repeats {
    line = text.lines[repeat.line]
    tokens = edits.tokens(line)
    for one in repeat.edits {
      for placed in phrasing.forms(line, tokens, one, max_context) {
        edit found = able.get_or_insert(placed.form, [])
        if found.last()?.line != repeat.line { found.push(Repeat { line: repeat.line, edits: [] }) }
        found[found.size - 1].edits.push_unique(one)
      }
    }
  }

  var shared = able.filter_map((form, found) => {
    if found.size > 1 and quotation.has_word(form.quoted) { (form, found) } else { none }
  })

  shared.sort_by(((form, found)) => (-found.size, form.quoted.size))
  shared.truncate(max_forms)
  shared
}

// Proposes scopes that keep clear of every line in which the quoted words have to stay.
fn proposals_for(
  text: Regulation,
  form: Form,
  able: [Repeat],
  minds_headings: Bool,
) -> List<Proposal> {
  fitting =
    able.filter(repeat => changes_every_occurrence(text.lines[repeat.line], form, repeat.edits))
  if fitting.size < 2 { return [] }
  var is_barred = text.lines.map(line => {
    not quotation.occurrences(line, form.quoted).is_empty()
      or minds_headings and quotation.overlooks(line, form.quoted)
  })

  for repeat in fitting { is_barred[repeat.line] = false }

  // A schedule is named as a whole if it changes in several lines and has no occurrence that stays,
  // or if it doesn't change at all.
  var listed = List<Size>(), excepted = List<Size>()
  for repeat in fitting {
    own = text.scope_at(repeat.line)
    if text.schedule_around(own) is some(whole)
        and count_in(text, whole, fitting) > 1
        and is_clear(text, whole, is_barred) {
      add_unless_covered(edit listed, text, whole)
    } else if is_clear(text, own, is_barred) {
      add_unless_covered(edit listed, text, own)
    }
  }

  for line, barred in is_barred {
    if not barred { continue }
    own = text.scope_at(line)
    if text.schedule_around(own) is some(whole) and count_in(text, whole, fitting) == 0 {
      add_unless_covered(edit excepted, text, whole)
    } else {
      add_unless_covered(edit excepted, text, own)
    }
  }

  var scopes: List<(List<Size>, Bool)> = [(listed, false), (excepted, true)]
  (first, last) = (fitting[0].line, fitting[fitting.size - 1].line)
  around_all =
    text.paragraphs.find_last_where(around => around.start <= first and last < around.end)
  if around_all is some(index) and is_clear(text, index, is_barred) {
    scopes.push_unique(([index], false))
  }

  scopes.map(((paragraphs, is_exception)) => {
    done = fitting.filter(repeat => covers(text, paragraphs, repeat.line) != is_exception)
    Proposal { form, paragraphs, is_exception, done }
  })
}

fn changes_every_occurrence(line: Text, form: Form, made: [Edit]) -> Bool {
  expected = instruction.one_line(0, edits.made(line, made))
  wherever(:all_except([]), form).has_effect(Regulation.new([line]), [expected])
}

fn is_clear(text: Regulation, index: Size, is_barred: [Bool]) -> Bool {
  paragraph = text.paragraphs[index]
  not is_barred[paragraph.start..paragraph.end].has(true)
}

fn count_in(text: Regulation, index: Size, repeats: [Repeat]) -> Int {
  paragraph = text.paragraphs[index]
  repeats.partition_point(repeat => repeat.line < paragraph.end)
    - repeats.partition_point(repeat => repeat.line < paragraph.start)
}

// Closing words bring in their whole paragraph, which takes the place of any of its items.
fn add_unless_covered(edit paragraphs: List<Size>, text: Regulation, index: Size) {
  while paragraphs.last() is some(last) and last > index { _ = paragraphs.pop() }
  if not covers(text, paragraphs, text.paragraphs[index].start) { paragraphs.push(index) }
}

// The paragraphs are in order, and don't overlap.
fn covers(text: Regulation, paragraphs: [Size], line: Size) -> Bool {
  started = paragraphs.partition_point(index => text.paragraphs[index].start <= line)
  started > 0 and line < text.paragraphs[paragraphs[started - 1]].end
}

// Citing is slow, so proposals are shortlisted by a guess at the length of their wording.
fn Proposal.rough_length(self) -> Int {
  2 * @form.quoted.size + 4 * @paragraphs.size + if @is_exception { 12 } else { 0 }
}

fn Proposal.instruction(self, text: Regulation) -> Instruction {
  cited = places.cited(text, @paragraphs)
  wherever(if @is_exception { :all_except(cited) } else { :paragraphs(cited) }, @form)
}

fn wherever(scope: Scope, form: Form) -> Instruction {
  :amend_words(Amendment { scope, quoted: form.quoted, which: :wherever, change: form.change })
}
