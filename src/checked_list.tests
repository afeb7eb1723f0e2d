import ./regulation { Citation }

const original: List<Text> = ["1. Sit.", "2. Stay."]
const two = Citation { name: :number("2") }

fn entries(instructions: [Instruction]) -> List<Entry> {
  instructions.map(given => Entry { instruction: given, line: 0 })
}

test "instructions that give the edited text are exported as a numbered list" {
  listed = entries([:replace(:whole(two), []), :renumber(Citation { name: :number("1") }, "2")])
  expect CheckedList.of(original, ["2. Sit."], listed)?.text()
    == "1. Omit paragraph 2.\n\n2. Renumber paragraph 1 as 2.\n"
  expect CheckedList.of(original, original, [])?.text() == "No amendments.\n"
}

test "the check refuses instructions that give another text" {
  expect CheckedList.of(original, ["1. Sit."], []) is none
  expect CheckedList.of(original, ["2. Stay."], entries([:replace(:whole(two), [])])) is none
}

test "the check refuses an instruction that leaves an item under another paragraph" {
  (before, after) = (original + ["(a) here."], original[..1] + ["(a) here."])
  expect CheckedList.of(before, after, entries([:replace(:opening(two), [])])) is none
  expect CheckedList.of(before, after, entries([:replace(:whole(two), after[1..])])) is not none

  // New opening words take it along, unless they leave its own paragraph behind.
  for (number, is_allowed) in [("2A", true), ("2", false)] {
    opening: List<Text> = ["{number}. Heel.", "3. Wait—"]
    listed = entries([:replace(:opening(two), opening)])
    expect (CheckedList.of(before, before[..1] + opening + before[2..], listed) is not none)
      == is_allowed
  }
}

test "the check refuses an instruction that an earlier one has made ambiguous" {
  listed = entries([:insert(:after, two, ["2. Stay."]), :replace(:whole(two), [])])
  expect CheckedList.of(original, original, listed) is none

  expect CheckedList.of(original.reversed(), original.reversed(), listed) is none

  // These numbers don't rise, so only the ambiguity is against it.
  doubled = original + ["1. Beg."]
  expect CheckedList.of(doubled, doubled, listed) is none
  counted = listed[..1] + entries([:replace(:whole(Citation { ..two, ordinal: 2 }), [])])
  expect CheckedList.of(doubled, doubled, counted) is not none
}

test "the check refuses a list that doubles a number on the way, if the numbers rise" {
  edited: List<Text> = ["1. Sit.", "2. Heel.", "3. Stay."]
  insertion: Instruction = :insert(:after, Citation { name: :number("1") }, ["2. Heel."])
  expect CheckedList.of(original, edited, entries([:renumber(two, "3"), insertion])) is not none

  hasty = entries([insertion, :renumber(Citation { ..two, ordinal: 2 }, "3")])
  expect CheckedList.of(original, edited, hasty) is none
  annex: List<Text> = ["9. Beg.", "9. Fetch."]
  expect CheckedList.of(original + annex, edited + annex, hasty) is not none

  // A schedule's numbers are no excuse for the body's.
  schedule = ["SCHEDULE", "1. Lie down."] + annex
  expect CheckedList.of(original + schedule, edited + schedule, hasty) is none
}
