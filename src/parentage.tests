import ./composing { said }

test "a paragraph's parts go with its number and opening words" {
  original = "1. A keeper must—\n(a) pay the fee to the council;\n(b) keep the dog on a lead."
  opening = each("2. Every owner shall—", "1.—(1) A keeper must—")
  expect said(original, original.replace("1. A keeper must—", opening))
    == ["For the number and opening words of paragraph 1, substitute— / {opening}"]
}

test "a decimal is renumbered with its own paragraph, and set out if it goes to another" {
  original = "1. Rules\n1.1 Sit here.\n1.2 Stay there."
  expect said(original, "2. Rules\n2.1 Sit here.\n2.2 Stay there.") == [
    "Renumber paragraph 1 as 2.",
    "Renumber paragraph 1.1 as 2.1.",
    "Renumber paragraph 1.2 as 2.2.",
  ]
  expect said(original, original.replace("1.2", "2. Fees\n2.1"))
    == ["For paragraph 1, substitute— / 1. Rules / 1.1 Sit here. / 2. Fees / 2.1 Stay there."]
}

test "a decimal never takes a number that would put it in another paragraph" {
  (rules, other) = ("1. Rules\n1.1 Sit here.\n1.2 Stay there.", "\n2. Fees\n2.1 Pay now.")
  expect said(rules + other, "2. Rules\n2.1 Sit here.\n2.2 Stay there.") == [
    "Omit paragraph 2.",
    "Renumber paragraph 1.2 as 2.2.",
    "Renumber paragraph 1.1 as 2.1.",
    "Renumber paragraph 1 as 2.",
  ]

  // Nor is one set out with such a number.
  added = "(b) a bowl.\n2.1 Sit here."
  expect said("1. Bring—\n(a) a lead;\nFees\n2. Pay now.", "2. Bring—\n(a) a lead;\n{added}\nFees")
    == [
      "Omit paragraph 2.",
      "After paragraph 1(a), insert— / (b) a bowl. / 2.1 Sit here.",
      "Renumber paragraph 1 as 2.",
    ]
}
