// Amending instructions, and exactly what each one does to a regulation.
import ./label
import ./quotation
import ./regulation { Citation, Regulation, Run, Splice }

pub type Instruction =
  | amend_words(Amendment)
  | add_words(Citation, Side, Text)  // at the beginning or the end of a paragraph
  | renumber(Citation, Text)
  | replace(Extent, List<Text>)  // With no lines, this omits it.
  | omit_run(Run)
  | insert(Side, Citation, List<Text>)
  | fill(List<Text>)  // for a regulation with no paragraph to cite

pub data Amendment { scope: Scope, quoted: Text, which: Which, change: Change }

pub type Scope = paragraphs(List<Citation>) | all_except(List<Citation>)

// Which occurrences are meant. `counted` has ordinals, from 1 and in order.
pub type Which = only | counted(List<Size>) | wherever

pub type Change = substitute(Text) | omit | insert(Side, Text)
pub type Side = before | after

// A paragraph with its sub-paragraphs, or just its first line.
pub type Extent = whole(Citation) | opening(Citation)

pub type Refusal =
  | words_not_found
  | ambiguous_words
  | ambiguous_places
  | unquotable
  | not_numbered
  | not_empty

// Where an occurrence starts.
pub data Place { line: Size, at: Size }

const closing_marks = ",;:.?!)]”’—"
const opening_marks = "([“‘"

pub fn Instruction.apply(self, edit text: Regulation) {
  claim if succeeds { @has_clear_place(old text) }
  claim if @effect(old text) returns [splice]
      and splice.start <= splice.end <= (old text).lines.size {
    succeeds
      and text.lines
        == (old text).lines[..splice.start] + splice.lines + (old text).lines[splice.end..]
  }

  splices = @effect(text)
  for _, splice in reverse splices { text.splice(splice) }
}

// Returns the text as the instruction leaves it, or none if its place isn't clear.
pub fn Instruction.applied(self, take text: Regulation) -> Regulation? {
  claim if result is not none { @has_clear_place(old text) }

  @apply(edit text) catch _ { return none }
  text
}

// Returns what the instruction would change, in order. It fails if its place isn't clear.
pub fn Instruction.effect(self, text: Regulation) -> List<Splice> {
  claim if succeeds { @has_clear_place(text) }

  // Whole lines go just where the citation says, and no others are touched.
  claim if self is :replace(:whole(citation), lines) and text.meaning(citation) is some(cited) {
    succeeds and result == [Splice { start: cited.start, end: cited.end, lines }]
  }

  claim if self is :replace(:opening(citation), lines) and text.meaning(citation) is some(cited) {
    succeeds
      and result is [splice]
      and splice.start == cited.start
      and splice.end == cited.start + 1
      and splice.lines == lines
  }

  claim if self is :omit_run(run) and text.lines_meant(run) is some((start, end)) {
    succeeds and result == [Splice { start, end, lines: [] }]
  }

  claim if self is :insert(side, citation, lines) and text.meaning(citation) is some(cited) {
    spec at = if side is :before { cited.start } else { cited.end }
    succeeds and result == [Splice { start: at, end: at, lines }]
  }

  claim if succeeds and self is :renumber(citation, _) | :add_words(citation, :before, _) {
    text.meaning(citation) is some(cited) and result is [splice] and is_of_line(splice, cited.start)
  }

  claim if succeeds and self is :add_words(citation, :after, _) {
    text.meaning(citation) is some(cited)
      and result is [splice]
      and is_of_line(splice, cited.end - 1)
  }

  // Unless it counts occurrences, an amendment of words reaches every line that has one.
  claim if succeeds and self is :amend_words(amendment) and amendment.which is not :counted(_) {
    every place: Place {
      if amendment.scope.has_occurrence(text, amendment.quoted, place) {
        any splice in result { is_of_line(splice, place.line) }
      }
    }
  }

  // An amendment of words never adds or drops a line, or touches one outside its scope.
  claim if succeeds and self is :amend_words(amendment) {
    every splice in result {
      is_of_line(splice, splice.start) and amendment.scope.has_line(text, splice.start)
    }
  }

  match self {
    :amend_words(amendment) => amendment.places(text).chunks_by(place => place.line).map(same => {
      line = same[0].line
      one_line(line, amendment.made(text.lines[line], same.map(place => place.at)))
    })
    :add_words(citation, side, words) => [words_added(text, citation, side, words)]
    :renumber(citation, number) => [renumbered(text, citation, number)]
    :replace(:whole(citation), lines) => {
      paragraph = text.find(citation)
      [Splice { start: paragraph.start, end: paragraph.end, lines }]
    }
    :replace(:opening(citation), lines) => {
      start = text.find(citation).start
      [Splice { start, end: start + 1, lines }]
    }
    :omit_run(run) => {
      (start, end) = text.find_run(run)
      [Splice { start, end, lines: [] }]
    }
    :insert(side, citation, lines) => {
      paragraph = text.find(citation)
      at = if side is :before { paragraph.start } else { paragraph.end }
      [Splice { start: at, end: at, lines }]
    }
    :fill(lines) => {
      if not text.lines.is_empty() { fail Refusal.not_empty }
      [Splice { start: 0, end: 0, lines }]
    }
  }
}

// Each paragraph that it cites is the only one that fits, or is counted among those that do. Words
// that it just quotes occur in one place only, and it counts all that a reader would.
pub spec fn Instruction.has_clear_place(self, text: Regulation) -> Bool {
  match self {
    :amend_words(amendment) => amendment.scope.is_clear(text)
      and amendment.scope.has_one_reading()
      and amendment.scope.overlooks_nothing(text, amendment.quoted)
      and (amendment.which is not :only or amendment.has_one_place(text))
    :add_words(citation, _, _)
      | :renumber(citation, _)
      | :replace(:whole(citation) | :opening(citation), _)
      | :insert(_, citation, _) => text.meaning(citation) is not none
    :omit_run(run) => text.lines_meant(run) is not none
    :fill(_) => text.lines.is_empty()
  }
}

spec fn Scope.is_clear(self, text: Regulation) -> Bool {
  every citation in @citations() { text.meaning(citation) is not none }
}

spec fn Scope.overlooks_nothing(self, text: Regulation, quoted: Str) -> Bool {
  every line in 0..text.lines.size {
    if @has_line(text, line) { not quotation.has_overlooked(text.lines[line], quoted) }
  }
}

spec fn Amendment.has_one_place(self, text: Regulation) -> Bool {
  every a: Place {
    every b: Place {
      if @scope.has_occurrence(text, @quoted, a) and @scope.has_occurrence(text, @quoted, b) {
        a == b
      }
    }
  }
}

// The instruction alters this line, or counts the occurrences in it.
spec fn Instruction.reaches(self, text: Regulation, splices: [Splice], line: Int) -> Bool {
  self is :amend_words(amendment) and amendment.scope.has_line(text, line)
    or any splice in splices { splice.start <= line < splice.end }
}

spec fn Instruction.names_schedule(self, text: Regulation, first_line: Int) -> Bool {
  match self {
    :amend_words(amendment) => any citation in amendment.scope.citations() {
      text.names_schedule(citation, first_line)
    }
    :add_words(citation, _, _)
      | :renumber(citation, _)
      | :replace(:whole(citation) | :opening(citation), _)
      | :insert(_, citation, _) => text.names_schedule(citation, first_line)
    :omit_run(run) => text.run_names_schedule(run, first_line)
    :fill(_) => false
  }
}

// An instruction never alters or counts a line of a schedule that it doesn't name, unless it says
// "Throughout the regulation".
pub proof fn unnamed_schedules_are_left_alone(
  given: Instruction,
  text: Regulation,
  line: Int,
  first_line: Int,
) {
  require text.is_in_schedule(line, first_line)
  require not (given is :amend_words(amendment) and amendment.scope is :all_except(_))
  claim if given.effect(text) returns splices and given.reaches(text, splices, line) {
    given.names_schedule(text, first_line)
  }

  if given is :omit_run(run) { regulation.run_lines_are_named(text, run, line, first_line) }
  prove every citation: Citation {
    if text.meaning(citation) is some(cited) {
      cited.start < cited.end
        and if cited.start <= line < cited.end {
          text.names_schedule(citation, first_line)
        } else {
          true
        }
    }
  } by {
    regulation.cited_lines_are_named(text, citation, line, first_line)
  }
}

// The splice puts one line in place of this one.
spec fn is_of_line(splice: Splice, line: Int) -> Bool {
  splice.start == line and splice.end == line + 1 and splice.lines.size == 1
}

pub fn Instruction.has_effect(self, text: Regulation, expected: [Splice]) -> Bool {
  splices = @effect(text) catch _ { return false }
  splices == expected
}

pub fn one_line(at: Size, take line: Text) -> Splice {
  Splice { start: at, end: at + 1, lines: [line] }
}

// Returns the most that one citation can cover of the `size` lines from `start`, and its size.
pub fn largest_extent(text: Regulation, start: Size, size: Size) -> (Extent, Size) {
  for index in text.started_by(start) {
    covered = text.paragraphs[index].end - start
    if covered <= size { return (:whole(text.cite(index)), covered) }
  }

  (:opening(text.cite_line(start)), 1)
}

// Returns every occurrence of the quoted words in the scope, in order. It fails if a reader would
// count others too.
pub fn Scope.occurrences(self, text: Regulation, quoted: Str) -> List<Place> {
  claim if succeeds and quoted.size > 0 {
    every place: Place { result.has(place) == @has_occurrence(text, quoted, place) }
  }

  claim if succeeds { is_in_reading_order(result) }
  claim succeeds == (@is_clear(text) and @overlooks_nothing(text, quoted))

  cited = @citations().map(citation => text.find(citation))
  var found = List<Place>()
  for line, words in text.lines {
    invariant quoted.size == 0 or every place: Place {
      found.has(place) == (place.line < line and @has_occurrence(text, quoted, place))
    }

    if cited.any(paragraph => paragraph.start <= line < paragraph.end) == (self is :paragraphs(_)) {
      if quotation.overlooks(words, quoted) { fail Refusal.ambiguous_words }
      found.append(quotation.occurrences(words, quoted).map(at => Place { line, at }))
    }
  }

  found
}

spec fn is_in_reading_order(places: [Place]) -> Bool {
  every i in 1..places.size {
    places[i - 1].line < places[i].line
      or places[i - 1].line == places[i].line and places[i - 1].at < places[i].at
  }
}

spec fn Scope.has_line(self, text: Regulation, line: Int) -> Bool {
  is_cited = any citation in @citations() {
    text.meaning(citation) is some(paragraph) and paragraph.start <= line < paragraph.end
  }

  0 <= line < text.lines.size and is_cited == (self is :paragraphs(_))
}

spec fn Scope.has_occurrence(self, text: Regulation, quoted: Str, place: Place) -> Bool {
  @has_line(text, place.line) and quotation.occurs_at(text.lines[place.line], quoted, place.at)
}

pub fn Scope.citations(self) -> [Citation] {
  match self {
    :paragraphs(citations) | :all_except(citations) => citations
  }
}

// Returns true if no place in the list reads as going on from the one before.
pub fn Scope.has_one_reading(self) -> Bool {
  listed = @citations()
  for i in 1..listed.size {
    if listed[i].could_go_on_from(listed[i - 1]) { return false }
  }

  true
}

// Returns the occurrences that the amendment changes.
fn Amendment.places(self, text: Regulation) -> List<Place> {
  // Only occurrences of the quoted words, within the scope, are changed.
  claim if succeeds {
    every place in result { @scope.has_occurrence(text, @quoted, place) }
  }

  // Each ordinal picks the occurrence with that number.
  claim if succeeds and @which is :counted(ordinals) {
    result == ordinals.map(n => @scope.occurrences(text, @quoted)[n - 1])
  }

  // Unless the instruction counts occurrences, it leaves none of them out.
  claim if succeeds and @which is not :counted(_) {
    every place: Place {
      if @scope.has_occurrence(text, @quoted, place) { result.has(place) }
    }
  }

  claim if succeeds and @which is :only { result.size == 1 }
  claim if succeeds {
    @scope.is_clear(text) and @scope.has_one_reading() and @scope.overlooks_nothing(text, @quoted)
  }

  if not quotation.is_quotable(@quoted) { fail Refusal.unquotable }
  if @change is :substitute(words) | :insert(_, words) and not quotation.is_quotable(words) {
    fail Refusal.unquotable
  }

  if not @scope.has_one_reading() { fail Refusal.ambiguous_places }
  found = @scope.occurrences(text, @quoted)
  if found.is_empty() { fail Refusal.words_not_found }

  // Readers would disagree about how often "had had" occurs in "had had had".
  if overlap(found, @quoted.size) { fail Refusal.ambiguous_words }
  match @which {
    :only => if found.size == 1 { found } else { fail Refusal.ambiguous_words }
    :counted(ordinals) => {
      if ordinals.is_empty() or not is_rising(ordinals) { fail Refusal.ambiguous_words }
      ordinals.map(ordinal => found.get(ordinal - 1) else fail Refusal.words_not_found)
    }
    :wherever => found
  }
}

fn overlap(places: [Place], size: Size) -> Bool {
  for i in 1..places.size {
    if places[i].line == places[i - 1].line and places[i].at - places[i - 1].at < size {
      return true
    }
  }

  false
}

fn is_rising(ordinals: [Size]) -> Bool {
  for i in 1..ordinals.size {
    if ordinals[i] <= ordinals[i - 1] { return false }
  }

  true
}

// Returns the line with the change made at each of `starts`. An instruction quotes no spaces at its
// ends, so words come and go with the one space that a reader would expect.
fn Amendment.made(self, line: Str, starts: [Size]) -> Text {
  var made = "", done: Size = 0
  for start in starts {
    made.add(line[done..start])
    done = start + @quoted.size
    match @change {
      :substitute(words) => made.add(words)
      :insert(:before, words) => made.add(spaced_before(words, @quoted))
      :insert(:after, words) => made.add(spaced_after(@quoted, words))
      :omit => if made.ends_with(" ") {
        _ = made.pop()
      } else if (made.is_empty() or ends_open(made)) and line.get(done) == ' ' {
        done += 1
      }
    }
  }

  made + line[done..]
}

fn words_added(text: Regulation, citation: Citation, side: Side, words: Str) -> Splice {
  if not quotation.is_quotable(words) { fail Refusal.unquotable }
  paragraph = text.find(citation)
  match side {
    :before => {
      line = text.lines[paragraph.start]
      start = label.of(line).words_start
      one_line(paragraph.start, "{line[..start]}{spaced_before(words, line[start..])}")
    }
    :after => one_line(paragraph.end - 1, spaced_after(text.lines[paragraph.end - 1], words))
  }
}

fn renumbered(text: Regulation, citation: Citation, new_number: Str) -> Splice {
  paragraph = text.find(citation)
  line = text.lines[paragraph.start]

  // A schedule that has no number can be given one.
  mark = paragraph.number?.mark else label.of(line).marks.first() else fail Refusal.not_numbered
  one_line(paragraph.start, label.renumbered(line, mark, new_number))
}

fn spaced_before(inserted: Str, existing: Str) -> Text {
  if ends_open(inserted) { "{inserted}{existing}" } else { "{inserted} {existing}" }
}

fn spaced_after(existing: Str, inserted: Str) -> Text {
  is_closing = closing_marks.contains(inserted.first_chars(1))
  if is_closing { "{existing}{inserted}" } else { "{existing} {inserted}" }
}

fn ends_open(words: Str) -> Bool {
  var rest = words
  rest.next_back() is some(last) and opening_marks.chars.has(last)
}
