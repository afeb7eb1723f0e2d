import ./composing { said }
import ./fixtures { notices, strays, without }

test "a few changes are made piecemeal, each worded for the text that the last one left" {
  edited = notices.replace("keeper", "owner").replace("the owner of", "the finder of")
  expect said(notices, edited) == [
    "In paragraph 4, for “keeper”, substitute “owner”.",
    "In paragraph 4, for “the owner”, substitute “the finder”.",
  ]
}

test "repeats within a paragraph are one instruction" {
  expect said(notices, notices.replace("council", "warden"))
    == ["In paragraph 4, for “council”, wherever it occurs, substitute “warden”."]
}

test "new lines are substituted for the last of the paragraphs that they replace" {
  expect said(strays, without(strays, 11, 13) + "\n4A. Sit.")
    == ["Omit paragraphs 5 and 6.", "For paragraph 7, substitute— / 4A. Sit."]
}

test "substituting a first sub-paragraph doesn't renumber the others" {
  (first, second) = ("2.—(1) Any order is given.", "\n(2) It is kept by the council for a year.")
  expect said("1.—(1) A notice must be given.{second}", first + second)
    == ["Renumber paragraph 1 as 2.", "For paragraph 2(1), substitute— / {first}"]
}

test "a paragraph that keeps its number isn't renumbered for a new one that's set out above it" {
  (opening, rest) = (
    "1.—(1) Any order is given.\n2. Rules\n(1) Sit.",
    "\n(2) It is kept by the council for a year.",
  )
  expect said("2.—(1) Fetch the ball.{rest}", opening + rest)
    == ["For paragraph 2(1), substitute— / {opening.replace("\n", " / ")}"]
}
