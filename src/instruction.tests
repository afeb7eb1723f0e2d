import ./reader
import ./regulation { CitationError }

const sample: List<Text> = [
  "3. A notice (a short one) lapses.",
  "4. Give notice, then a second notice—",
  "(a) by notice;",
  "(b) had had had.",
]

fn number(full: Str) -> Citation { Citation { name: :number(full) } }

fn applied(instruction: Instruction) -> List<Text> {
  var text = Regulation.new(sample)
  instruction.apply(edit text)
  text.lines
}

fn amended(full: Str, quoted: Str, which: Which, change: Change) -> List<Text> {
  applied(:amend_words(Amendment { scope: :paragraphs([number(full)]), quoted, which, change }))
}

test "words are inserted with the space that a reader expects" {
  expect amended("4", "notice", :counted([2]), :insert(:after, "in writing"))[1]
    == "4. Give notice, then a second notice in writing—"
  expect amended("4(a)", "notice", :only, :insert(:after, ", if any"))[2]
    == "(a) by notice, if any;"
  expect amended("4(a)", "notice", :only, :insert(:before, "due"))[2] == "(a) by due notice;"
  expect applied(:add_words(number("4(a)"), :before, "only"))[2] == "(a) only by notice;"
  expect applied(:add_words(number("4(a)"), :after, "or"))[2] == "(a) by notice; or"
}

test "omitted words take one space with them, and punctuation takes none" {
  expect amended("3", "short", :only, :omit)[0] == "3. A notice (a one) lapses."
  expect amended("3", "a", :only, :omit)[0] == "3. A notice (short one) lapses."
  expect amended("3", "A", :only, :omit)[0] == "3. notice (a short one) lapses."
  expect amended("4", ",", :only, :omit)[1] == "4. Give notice then a second notice—"
}

test "a paragraph takes in its sub-paragraphs" {
  expect amended("4", "notice", :wherever, :substitute("word"))
    == [sample[0], "4. Give word, then a second word—", "(a) by word;", sample[3]]
  expect amended("4", "notice", :counted([3]), :substitute("word"))[2] == "(a) by word;"
  expect applied(:replace(:whole(number("4")), [])) == [sample[0]]
  expect applied(:replace(:opening(number("4")), ["4. So—"]))[1..3] == ["4. So—", sample[2]]
  expect applied(:insert(:after, number("4"), ["5. New."])) == sample + ["5. New."]
  expect applied(:insert(:before, number("4(a)"), ["(za) new;"]))[2] == "(za) new;"
}

test "an exception is left alone" {
  scope: Scope = :all_except([number("4")])
  expect applied(:amend_words(Amendment {
    scope,
    quoted: "notice",
    which: :wherever,
    change: :omit,
  })) == ["3. A (a short one) lapses.", sample[1], sample[2], sample[3]]
}

test "renumbering changes only the number" {
  expect applied(:renumber(number("3"), "3A"))[0] == "3A. A notice (a short one) lapses."
  expect applied(:renumber(number("4(b)"), "(c)"))[3] == "(c) had had had."
}

test "an unnumbered paragraph can't be renumbered" {
  var text = Regulation.new(["Fees"])
  given: Instruction = :renumber(Citation { name: :beginning("Fees") }, "1")
  expect given.apply(edit text) fails Refusal.not_numbered
}

test "an instruction whose place isn't clear is refused" {
  expect amended("4", "notice", :only, :omit) fails Refusal.ambiguous_words
  expect amended(
    "4",
    "had had",
    each<Which>(:only, :counted([1]), :wherever),
    :omit,
  ) fails Refusal.ambiguous_words
  expect amended("4", "notice", :counted([2, 2]), :omit) fails Refusal.ambiguous_words
  expect amended("4", "notice", :counted([each(0, 4)]), :omit) fails Refusal.words_not_found
  expect amended("4", "lapses", :wherever, :omit) fails Refusal.words_not_found
  expect amended("3", "lapses", :only, :substitute("ends”")) fails Refusal.unquotable
  expect amended("3", "lapses ", :only, :omit) fails Refusal.unquotable
  expect applied(:fill(["1. New."])) fails Refusal.not_empty
}

// Returns the lines that are left after an instruction, with a space between them.
fn left_after(english: Str) -> Text {
  var text = Regulation.new([
    "1.", "2.—(1)", "(2)", "(a)", "(3)", "Fees", "3.", "4.", "4.",
    "SCHEDULE A", "1.", "2.", "SCHEDULE B", "5.", "SCHEDULE C",
  ])
  reader.read(english).apply(edit text)
  text.lines.join(" ").replace("SCHEDULE ", "")
}

test "a run is its first, its last and everything between them" {
  expect left_after("Omit paragraphs 1 to 3.") == "4. 4. A 1. 2. B 5. C"
  expect left_after("Omit paragraphs 1 and 2.") == "Fees 3. 4. 4. A 1. 2. B 5. C"
  expect left_after("Omit paragraphs 2(2) and (3).") == "1. 2.—(1) Fees 3. 4. 4. A 1. 2. B 5. C"
  body = "1. 2.—(1) (2) (a) (3) Fees 3. 4. 4."
  expect left_after("Omit paragraphs 1 and 2 of Schedule A.") == "{body} A B 5. C"
  expect left_after("Omit Schedules A and B.") == "{body} C"
  expect left_after("Omit Schedules A to C.") == body
}

test "a range is refused if its numbers and the page have different paragraphs" {
  (lines, run) = each(
    ("3A. 3. 4. 5.", "paragraphs 3 to 5"),
    ("3. 6. 5.", "paragraphs 3 to 5"),
    ("1. (c) (a) (b) (d)", "paragraphs 1(a) to (d)"),
  )
  var text = Regulation.new(lines.words().map(line => Text(line)))
  expect reader.read("Omit {run}.").apply(edit text) fails CitationError.numbers_disagree
}

test "a run is refused unless it's clear which lines it has" {
  for run in ["paragraphs 3 to 1", "paragraphs 1 to 1", "paragraphs 2 and 3", "Schedules A and C"] {
    expect left_after("Omit {run}.") fails CitationError.not_a_run
  }

  expect left_after("Omit paragraphs 1 to 4.") fails CitationError.ambiguous_paragraph
  for run in ["3 to 5", "2(1) to (a)", "1 to 5 of Schedule A"] {
    expect left_after("Omit paragraphs {run}.") fails CitationError.no_such_paragraph
  }
}
