// Combines an edit that's repeated in several lines into one "wherever it occurs" instruction.
import ./edits { Edit }
import ./instruction { Amendment, Instruction, Scope }
import ./phrasing { Form }
import ./places
import ./quotation
import ./regulation { Regulation }

// The times that the edit is made in one line.
pub data Repeat { line: Size, edits: List<Edit> }

// Instructions that each make exactly the edits in `done`, the most readable first.
pub data Combination { phrasings: List<Instruction>, done: List<Repeat> }

// A form, and the repeats in whose lines it changes just the right words. Its scope has to keep
// clear of each line that `is_barred`.
data Candidate { form: Form, fitting: List<Repeat>, is_barred: List<Bool> }

// A scope for a form, as positions in the outline, and the edits that it would make there.
data Proposal { form: Form, paragraphs: List<Size>, is_exception: Bool, done: List<Repeat> }

// "local authority" may have changed everywhere though "authority" hasn't, so some context is
// tried.
const max_context = 2

// These bound the search, and the list of phrasings that the drafter is offered.
const max_forms = 8
const max_phrasings = 4

// Returns the combination that takes in most of the edits, if any spans two lines. The repeats must
// be in order. There are three searches, and each is only made if the one before is refused.
pub fn combine(text: Regulation, repeats: [Repeat]) -> Combination? {
  found = candidates(text, repeats)
  usual = try shortlist(text, ranked_proposals(text, found))
  usual.accepted_with_its_best(text)
    else combine_clear_of_headings(text, found)
    else combine_one_sort(text, repeats)
}

// Keeps every scope clear of the schedules' headings that a reader would match. That can displace
// an instruction which had no fault, so it isn't the first search.
fn combine_clear_of_headings(text: Regulation, found: [Candidate]) -> Combination? {
  (try shortlist(text, proposals_clear_of_headings(text, found))).accepted(text)
}

// Some places have no clear order in one list, such as a schedule's definition and a paragraph of
// the body. So those of the commonest sort are listed by themselves, and the rest are left.
fn combine_one_sort(text: Regulation, repeats: [Repeat]) -> Combination? {
  for group in places.divided(text, repeats, repeat => repeat.line) {
    lists = proposals_clear_of_headings(text, candidates(text, group))
      .filter(proposal => not proposal.is_exception)
    shortlisted = shortlist(text, lists) else continue
    if shortlisted.accepted(text) is some(combination) { return combination }
  }

  none
}

fn proposals_clear_of_headings(text: Regulation, found: [Candidate]) -> List<Proposal> {
  ranked_proposals(text, found.map(candidate => candidate.with_headings_barred(text)))
}

// Those that make the most edits come first, and then the shortest.
fn ranked_proposals(text: Regulation, found: [Candidate]) -> List<Proposal> {
  found
    .flat_map(candidate => candidate.proposals(text))
    .filter(proposal => proposal.done.size > 1)
    .sorted_by(
      proposal => (-proposal.done.sum(repeat => repeat.edits.size), proposal.rough_length())
    )
}

// Words the first few proposals that make the same edits as the very first.
fn shortlist(text: Regulation, ranked: [Proposal]) -> Combination? {
  done = try ranked.first()?.done
  gist = done[0].edits[0].gist()
  phrasings = ranked
    .filter(proposal => proposal.done == done)
    .first_items(max_phrasings)
    .map(proposal => proposal.instruction(text))
    .sorted_by(candidate => phrasing.effort(candidate, gist))
  Combination { phrasings, done }
}

// Keeps the phrasings that are clear and make just the edits, if there are any.
fn Combination.accepted(self, text: Regulation) -> Combination? {
  expected = @done.map(repeat => {
    instruction.one_line(repeat.line, edits.made(text.lines[repeat.line], repeat.edits))
  })

  phrasings = @phrasings.filter(candidate => candidate.has_effect(text, expected))
  if phrasings.is_empty() { none } else { Combination { phrasings, done: @done } }
}

// Returns what's accepted, but only if that includes the most readable phrasing.
fn Combination.accepted_with_its_best(self, text: Regulation) -> Combination? {
  found = try @accepted(text)
  if found.phrasings[0] == @phrasings[0] { found } else { none }
}

// Returns the forms that fit two lines or more. Each is barred from the other lines that have its
// quoted words.
fn candidates(text: Regulation, repeats: [Repeat]) -> List<Candidate> {
  shared_forms(text, repeats).filter_map(((form, able)) => {
    fitting =
      able.filter(repeat => changes_every_occurrence(text.lines[repeat.line], form, repeat.edits))
    if fitting.size < 2 { return none }
    var is_barred = text.lines.map(line => not quotation.occurrences(line, form.quoted).is_empty())
    for repeat in fitting { is_barred[repeat.line] = false }
    Candidate { form, fitting, is_barred }
  })
}

// A heading that's among the repeats isn't barred, though its instruction may then be refused.
fn Candidate.with_headings_barred(self, text: Regulation) -> Candidate {
  var is_barred = List.filled_by(text.lines.size, line => {
    @is_barred[line] or quotation.overlooks(text.lines[line], @form.quoted)
  })

  for repeat in @fitting { is_barred[repeat.line] = false }
  Candidate { ..self, is_barred }
}

// Returns the forms that most lines share, each with the edits that it can express.
fn shared_forms(text: Regulation, repeats: [Repeat]) -> List<(Form, List<Repeat>)> {
  var able = Map<Form, List<Repeat>>()
  for repeat in repeats {
    line = text.lines[repeat.line]
    tokens = edits.tokens(line)
    for one in repeat.edits {
      for placed in phrasing.forms(line, tokens, one, max_context) {
        edit found = able.get_or_insert(placed.form, [])
        if found.last()?.line != repeat.line { found.push(Repeat { line: repeat.line, edits: [] }) }
        found[found.size - 1].edits.push_unique(one)
      }
    }
  }

  var shared = able.filter_map((form, found) => {
    if found.size > 1 and quotation.has_word(form.quoted) { (form, found) } else { none }
  })

  shared.sort_by(((form, found)) => (-found.size, form.quoted.size))
  shared.truncate(max_forms)
  shared
}

fn changes_every_occurrence(line: Text, form: Form, made: [Edit]) -> Bool {
  expected = instruction.one_line(0, edits.made(line, made))
  wherever(:all_except([]), form).has_effect(Regulation.new([line]), [expected])
}

// Proposes a list of places, a list of exceptions, and one paragraph around all the repeats.
fn Candidate.proposals(self, text: Regulation) -> List<Proposal> {
  var scopes: List<(List<Size>, Bool)> = [(@listed(text), false), (@excepted(text), true)]
  if @around_all(text) is some(index) { scopes.push_unique(([index], false)) }
  scopes.map(((paragraphs, is_exception)) => {
    done = @fitting.filter(repeat => covers(text, paragraphs, repeat.line) != is_exception)
    Proposal { form: @form, paragraphs, is_exception, done }
  })
}

// A schedule is listed as a whole if it changes in several lines, and has no barred one.
fn Candidate.listed(self, text: Regulation) -> List<Size> {
  var found = List<Size>()
  for repeat in @fitting {
    own = text.scope_at(repeat.line)
    if text.schedule_around(own) is some(whole)
        and @repeats_in(text, whole) > 1
        and @is_clear(text, whole) {
      add_unless_covered(edit found, text, whole)
    } else if @is_clear(text, own) {
      add_unless_covered(edit found, text, own)
    }
  }

  found
}

// A schedule is excepted as a whole if it doesn't change at all.
fn Candidate.excepted(self, text: Regulation) -> List<Size> {
  var found = List<Size>()
  for line, is_barred in @is_barred {
    if not is_barred { continue }
    own = text.scope_at(line)
    if text.schedule_around(own) is some(whole) and @repeats_in(text, whole) == 0 {
      add_unless_covered(edit found, text, whole)
    } else {
      add_unless_covered(edit found, text, own)
    }
  }

  found
}

// Returns the smallest paragraph that has all the repeats, unless it has a barred line too.
fn Candidate.around_all(self, text: Regulation) -> Size? {
  (first, last) = (@fitting[0].line, @fitting[@fitting.size - 1].line)
  index = try text.paragraphs.find_last_where(around => around.start <= first and last < around.end)
  if @is_clear(text, index) { index } else { none }
}

fn Candidate.is_clear(self, text: Regulation, index: Size) -> Bool {
  paragraph = text.paragraphs[index]
  not @is_barred[paragraph.start..paragraph.end].has(true)
}

fn Candidate.repeats_in(self, text: Regulation, index: Size) -> Int {
  paragraph = text.paragraphs[index]
  @fitting.partition_point(repeat => repeat.line < paragraph.end)
    - @fitting.partition_point(repeat => repeat.line < paragraph.start)
}

// Closing words bring in their whole paragraph, which takes the place of any of its items.
fn add_unless_covered(edit paragraphs: List<Size>, text: Regulation, index: Size) {
  while paragraphs.last() is some(last) and last > index { _ = paragraphs.pop() }
  if not covers(text, paragraphs, text.paragraphs[index].start) { paragraphs.push(index) }
}

// The paragraphs are in order, and don't overlap.
fn covers(text: Regulation, paragraphs: [Size], line: Size) -> Bool {
  started = paragraphs.partition_point(index => text.paragraphs[index].start <= line)
  started > 0 and line < text.paragraphs[paragraphs[started - 1]].end
}

// Citing is slow, so proposals are shortlisted by a guess at the length of their wording.
fn Proposal.rough_length(self) -> Int {
  2 * @form.quoted.size + 4 * @paragraphs.size + if @is_exception { 12 } else { 0 }
}

fn Proposal.instruction(self, text: Regulation) -> Instruction {
  cited = places.cited(text, @paragraphs)
  wherever(if @is_exception { :all_except(cited) } else { :paragraphs(cited) }, @form)
}

fn wherever(scope: Scope, form: Form) -> Instruction {
  :amend_words(Amendment { scope, quoted: form.quoted, which: :wherever, change: form.change })
}
