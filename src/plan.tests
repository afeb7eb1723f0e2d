import ./composing { choose, said }
import ./fixtures {
  council, definitions, forms, licences, list, notices, trading, trading_body, trading_conditions,
  trading_fees, without,
}

test "a definition is inserted or omitted whole, though another ends as it does" {
  market = "“market” means—\n(a) a weekly market; or\n(b) a London borough council;\n"
  longer = definitions.replace("“pitch”", "{market}“pitch”").replace("these", "the")
  expect said(definitions, longer)[1..] == [
    "After the definition of “council” in paragraph 2(1), insert— / {market.trim().replace("\n", " / ")}",
  ]
  expect said(longer, definitions)[1..] == ["Omit the definition of “market” in paragraph 2(1)."]
}

test "a definition is replaced whole, or just its opening words are" {
  expect said(
    definitions,
    definitions.replace(council, "“council” means—\n(a) the mayor;\n(b) her deputy;\n"),
  )
    == [
      "For the definition of “council” in paragraph 2(1), substitute— / “council” means— / (a) the mayor; / (b) her deputy;",
    ]
  expect said(definitions, definitions.replace("means a person who", "includes anyone that")) == [
    "For the opening words of the definition of “trader” in paragraph 2(1), substitute— / “trader” includes anyone that—",
  ]
  expect said(
    "“a” means one thing;\n“b” means two things;",
    "“a” is what it is;\n“b” has no sense at all;",
  )
    == [
      "For the definition of “a”, substitute— / “a” is what it is;",
      "For the definition of “b”, substitute— / “b” has no sense at all;",
    ]
}

test "a definition that loses its list for a new meaning is one instruction" {
  expect said(definitions, definitions.replace(council, "“council” means the mayor;\n")) == [
    "For the definition of “council” in paragraph 2(1), substitute— / “council” means the mayor;",
  ]
}

test "a rewritten paragraph is replaced" {
  expect said(list, list.replace("Stay.", "Roll over."))
    == ["For paragraph 3, substitute— / 3. Roll over."]
}

test "many changes close together replace the paragraph" {
  edited =
    notices.replace("keeper", "finder").replace("and the", "and then the").replace("dog", "cat")
  expect said(notices, edited) == ["For paragraph 4, substitute— / {edited}"]
}

test "a quotation mark without its partner isn't quoted" {
  edited = notices.replace("keeper", "“keeper")
  expect said(notices, edited) == ["For paragraph 4, substitute— / {edited}"]
}

test "a whole schedule is omitted, inserted or renumbered" {
  expect said(trading, trading_body + trading_conditions) == ["Omit Schedule 1."]
  expect said(trading, "{trading}SCHEDULE 3\nForms\n{forms}")
    == ["After Schedule 2, insert— / SCHEDULE 3 / Forms / {forms}"]
  expect said(trading, trading.replace("SCHEDULE 2", "SCHEDULE 2 Forms\n{forms}\nSCHEDULE 3")) == [
    "Renumber Schedule 2 as Schedule 3.",
    "After Schedule 1, insert— / SCHEDULE 2 Forms / {forms}",
  ]
}

test "a schedule is replaced only when more than half of its words go" {
  original = "SCHEDULE 2\n1. Keep it clean.\n2. Go at dusk."
  expect said(original, "SCHEDULE 2\n1. Keep it clean.") == ["Omit paragraph 2 of Schedule 2."]
  expect said(original, "SCHEDULE 2\n1. Leave it tidy.")
    == ["For Schedule 2, substitute— / SCHEDULE 2 / 1. Leave it tidy."]
  expect said("SCHEDULE\n1. Go at dusk.", "SCHEDULE\n1. Stay till dawn.")
    == ["For the Schedule, substitute— / SCHEDULE / 1. Stay till dawn."]

  // This many changes would replace a paragraph of the same length.
  edited = trading.replace("£40", "£41").replace("£25", "£26").replace("£5", "£6")
  expect said(trading, edited).size == 3
  var chosen = Choices {}
  choose(edit chosen, trading, edited, "Replace Schedule 1 as a whole")
  expect said(trading, edited, chosen) is [only] and only.starts_with("For Schedule 1, substitute—")
}

test "paragraphs that are deleted outright are left out when a schedule's words are counted" {
  original = "SCHEDULE 2\n1. Keep it very clean.\n2. Go home at dusk or at six."
  omission = "Omit paragraph 2 of Schedule 2."
  expect said(original, "SCHEDULE 2\n1. Keep it very clean.") == [omission]
  expect said(original, "SCHEDULE 2\n1. Keep it quite tidy.")
    == ["In paragraph 1 of Schedule 2, for “very clean”, substitute “quite tidy”.", omission]
  expect said(original, "SCHEDULE 2\n1. Leave it quite tidy.")
    == ["For Schedule 2, substitute— / SCHEDULE 2 / 1. Leave it quite tidy."]

  // This one has something in its place.
  expect said(original, "SCHEDULE 2\n1. Keep it very clean.\n3. Sweep.")
    == ["For Schedule 2, substitute— / SCHEDULE 2 / 1. Keep it very clean. / 3. Sweep."]

  rewritten = "1. No charge is made for anything that the council issues."
  expect said(licences, without(licences, 4, 6).replace("1. A licence costs £40.", rewritten))
    == ["For Schedule 1, substitute— / SCHEDULE 1 Fees / {rewritten}"]
}

test "a schedule is known by what's in it, though another takes its number and its heading" {
  moved = trading_fees.replace("SCHEDULE 1", "SCHEDULE 2").replace("£5", "£6")
  added = "SCHEDULE 1\nFees\n1. The fee for a pitch is £9.\n"
  expect said(trading_fees, added + moved) == [
    "Renumber Schedule 1 as Schedule 2.",
    "Before Schedule 2, insert— / SCHEDULE 1 / Fees / 1. The fee for a pitch is £9.",
    "In paragraph 3 of Schedule 2, for “£5”, substitute “£6”.",
  ]
  expect said(added + moved, trading_fees) == [
    "Omit Schedule 1.",
    "Renumber Schedule 2 as Schedule 1.",
    "In paragraph 3 of Schedule 1, for “£6”, substitute “£5”.",
  ]
}

test "the only schedule takes a number when another comes, and loses it when that goes" {
  (one, two) = (trading_fees.replace(" 1\n", "\n"), "{trading_fees}SCHEDULE 2\n{forms}")
  expect said(one, two)
    == ["Renumber the Schedule as Schedule 1.", "After Schedule 1, insert— / SCHEDULE 2 / {forms}"]
  expect said(two, one) == ["Renumber Schedule 1 as the Schedule.", "Omit Schedule 2."]
}

test "a paragraph whose sub-paragraphs are mostly rewritten is replaced with them" {
  expect said(list, "1. Sit.\n2. Bring—\n(a) some food;\n(b) fresh water.\n3. Stay.")
    == ["For paragraph 2, substitute— / 2. Bring— / (a) some food; / (b) fresh water."]
}

test "adding an item to a list doesn't replace the list" {
  expect said(list, list.replace("bowl.", "bowl; and\n(c) food.")) == [
    "In paragraph 2(b), for “.”, substitute “; and”.",
    "After paragraph 2(b), insert— / (c) food.",
  ]
}

test "a paragraph is replaced if the line with its number comes or goes" {
  (one, two) = ("3. Sit.\n4. Stay by me.", "3. Sit.\n4.—(1) Heel.\n(2) Stay by me.")
  expect said(one, two) == ["For paragraph 4, substitute— / 4.—(1) Heel. / (2) Stay by me."]
  expect said(two, one) == ["For paragraph 4, substitute— / 4. Stay by me."]
}
