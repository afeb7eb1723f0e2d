import ./regulation { Citation }

const original: List<Text> = ["1. Sit.", "2. Stay."]
const two = Citation { name: :number("2") }

fn entries(instructions: [Instruction]) -> List<Entry> {
  instructions.map(given => Entry { instruction: given, line: 0 })
}

test "instructions that give the edited text are exported as a numbered list" {
  listed = entries([:replace(:whole(two), []), :renumber(Citation { name: :number("1") }, "2")])
  expect Schedule.checked(original, ["2. Sit."], listed)?.text()
    == "1. Omit paragraph 2.\n\n2. Renumber paragraph 1 as 2.\n"
  expect Schedule.checked(original, original, [])?.text() == "No amendments.\n"
}

test "the check refuses instructions that give another text" {
  expect Schedule.checked(original, ["1. Sit."], []) is none
  expect Schedule.checked(original, ["2. Stay."], entries([:replace(:whole(two), [])])) is none
}

test "the check refuses an instruction that an earlier one has made ambiguous" {
  listed = entries([:insert(:after, two, ["2. Stay."]), :replace(:whole(two), [])])
  expect Schedule.checked(original, original, listed) is none
}
