import ./lines
import ./reader
import ./samples { Sample }

fn composed(original: [Text], edited: [Text]) -> Schedule {
  compose(original, edited) else panic("the instructions failed their check")
}

// Returns the instructions for two texts, one to a line, with what's set out after a slash.
fn said(original: Str, edited: Str) -> List<Text> {
  composed(lines.of(original), lines.of(edited)).entries
    .map(entry => { entry.text().replace("\n    ", " / ") })
}

// Follows the English of the instructions, and not the values that it was made from.
fn expect_exact(made: Schedule, original: [Text], edited: [Text]) {
  var text = Regulation.new(original)
  for entry in made.entries { reader.read(entry.text()).apply(edit text) }
  expect text.lines == edited
}

const list = "1. Sit.\n2. Bring—\n(a) a lead;\n(b) a bowl.\n3. Stay."

test "a change of layout needs no instruction" {
  expect said(list, "\n" + list.replace("\n", " \n\n  ")).is_empty()
}

test "a paragraph is omitted with its sub-paragraphs" {
  expect said(list, "1. Sit.\n3. Stay.") == ["Omit paragraph 2."]
  expect said(list, "1. Sit.") == ["Omit paragraph 2.", "Omit paragraph 3."]
  expect said(list, list.replace("2. Bring—\n", ""))
    == ["Omit the number and opening words of paragraph 2."]
}

test "a paragraph is inserted beside one of its own depth" {
  expect said(list, list.replace("3.", "2A. Heel.\n3."))
    == ["After paragraph 2, insert— / 2A. Heel."]
  expect said(list, list.replace("3.", "(c) food.\n3."))
    == ["After paragraph 2(b), insert— / (c) food."]
  expect said(list, list.replace("(a)", "(za) food;\n(a)"))
    == ["Before paragraph 2(a), insert— / (za) food;"]
  expect said("", "1. Sit.\n2. Stay.") == ["Insert— / 1. Sit. / 2. Stay."]
}

test "a rewritten paragraph is replaced" {
  expect said(list, list.replace("Stay.", "Roll over."))
    == ["For paragraph 3, substitute— / 3. Roll over."]
}

const notices = "4. The keeper must give notice to the council, and the council must give notice to the owner of the dog."

test "a few changes are made piecemeal, each worded for the text that the last one left" {
  edited = notices.replace("keeper", "owner").replace("the owner of", "the finder of")
  expect said(notices, edited) == [
    "In paragraph 4, for “keeper”, substitute “owner”.",
    "In paragraph 4, for “the owner”, substitute “the finder”.",
  ]
}

test "many changes close together replace the paragraph" {
  edited =
    notices.replace("keeper", "finder").replace("and the", "and then the").replace("dog", "cat")
  expect said(notices, edited) == ["For paragraph 4, substitute— / {edited}"]
}

test "a quotation must be clear in the sub-paragraphs too" {
  expect said(
    "1. A dog may enter if—\n(a) the dog is small.",
    "1. A cat may enter if—\n(a) the dog is small.",
  ) == ["In paragraph 1, for “A dog”, substitute “A cat”."]
}

test "repeats within a paragraph are one instruction" {
  expect said(notices, notices.replace("council", "warden"))
    == ["In paragraph 4, for “council”, wherever it occurs, substitute “warden”."]
}

test "a quotation mark without its partner isn't quoted" {
  edited = notices.replace("keeper", "“keeper")
  expect said(notices, edited) == ["For paragraph 4, substitute— / {edited}"]
}

test "paragraphs move up to make room, and no number is ever used twice" {
  expect said(
    "1. Sit.\n2. Stay by me.\n3. Fetch.",
    "1. Sit.\n2. Heel.\n3. Stay with me.\n4. Fetch.",
  )
    == [
      "In paragraph 2, for “by”, substitute “with”.",
      "Renumber paragraph 3 as 4.",
      "Renumber paragraph 2 as 3.",
      "After paragraph 1, insert— / 2. Heel.",
    ]
}

test "paragraphs move down into a gap, and take their sub-paragraphs with them" {
  expect said(list, "1. Bring—\n(a) a lead;\n(b) a bowl.\n2. Stay.")
    == ["Omit paragraph 1.", "Renumber paragraph 2 as 1.", "Renumber paragraph 3 as 2."]
}

test "a paragraph whose sub-paragraphs are mostly rewritten is replaced with them" {
  expect said(list, "1. Sit.\n2. Bring—\n(a) some food;\n(b) fresh water.\n3. Stay.")
    == ["For paragraph 2, substitute— / 2. Bring— / (a) some food; / (b) fresh water."]
}

test "adding an item to a list doesn't replace the list" {
  expect said(list, list.replace("bowl.", "bowl; and\n(c) food.")) == [
    "In paragraph 2(b), for “.”, substitute “; and”.",
    "After paragraph 2(b), insert— / (c) food.",
  ]
}

test "a paragraph is replaced if the line with its number comes or goes" {
  (one, two) = ("3. Sit.\n4. Stay by me.", "3. Sit.\n4.—(1) Heel.\n(2) Stay by me.")
  expect said(one, two) == ["For paragraph 4, substitute— / 4.—(1) Heel. / (2) Stay by me."]
  expect said(two, one) == ["For paragraph 4, substitute— / 4. Stay by me."]
}

test "the instructions give the edited text" (sample: Sample) {
  (original, edited) = (sample.original(), sample.edited())
  expect_exact(composed(original, edited), original, edited)
}

test "the instructions give the edited text, in longer regulations" (seed: u64) {
  for offset in 0..10 {
    sample = samples.seeded(seed +% u64(offset))
    (original, edited) = (sample.original(), sample.edited())
    expect_exact(composed(original, edited), original, edited)
  }
}

test "the instructions give the edited text, whatever its characters" (a: Text, b: Text, c: Text) {
  (original, edited) =
    (lines.of("1. Keep these {a} words {b}"), lines.of("1. Keep these {c} words {b}"))
  expect_exact(composed(original, edited), original, edited)
}
