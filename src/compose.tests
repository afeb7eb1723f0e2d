import random
import ./composing { choose, choose_any, composed, expect_exact, said }
import ./fixtures {
  council, definitions, dogs, fees, forms, licences, licences_numbered, list, notices, stalls,
  strays, trading, trading_body, trading_conditions, trading_fees, without,
}
import ./lines
import ./samples { Sample }

test "a change of layout needs no instruction" {
  expect said(list, "\n" + list.replace("\n", " \n\n  ")).is_empty()
}

test "a paragraph has its own number, whatever space comes after that" {
  expect said("3. Sit.\n4.\u{a0}Stay.\n5. Fetch.", "5. Fetch.") == ["Omit paragraphs 3 and 4."]
  expect said("3. Sit.\n4.— (1) Stay.\n(2) Fetch.", "3. Sit.\n4.— (1) Stay.")
    == ["Omit paragraph 4(2)."]
}

test "a bracketed number is read though no space follows it" {
  (opening, closing) = ("3. Applications are made as follows.\n", "4. The council keeps the fee.")
  original = """
    {opening}(1) An application must give—
    (a)the name of the keeper;
    (b)the age of the dog.
    (2)The fee is £15.
    {closing}
    """
  expect said(original, original.replace("age", "breed"))
    == ["In paragraph 3(1)(b), for “age”, substitute “breed”."]
  expect said(original, opening + closing) == ["Omit paragraphs 3(1) and (2)."]
  expect said(original, original.replace("(b)", "(b)the breed of the dog;\n(c)")) == [
    "Renumber paragraph 3(1)(b) as (c).",
    "After paragraph 3(1)(a), insert— / (b)the breed of the dog;",
  ]
}

test "a number with no stop is read before a capital, unless it's a date" {
  original = """
    3 Licences
    (1) A keeper must hold a licence.
    (2) A licence lasts for one year.
    4 Fees
    (1) The fee is £15.
    (2) The fee is payable in advance.
    1 April 2027
    """
  expect said(original, original.replace("£15", "£20"))
    == ["In paragraph 4(1), for “£15”, substitute “£20”."]
  expect said(original, original.replace("(2) A licence lasts for one year.\n", ""))
    == ["Omit paragraph 3(2)."]
  expect said(original, original.replace("April", "May"))
    == ["In paragraph 4, for “April”, substitute “May”."]
  expect said(original, original.replace("4 Fees", "4A Fees")) == ["Renumber paragraph 4 as 4A."]
}

test "numbers are read before figures and sums, and provisos may be linked or quoted" {
  last = "5.The council keeps the fee."
  original = """
    4 (1) The fee is—
    (a)£15 for a dog;
    (b)28 pence for a tag.
    Provided that a guide dog is exempt; and
    Provided that its tag says “Guide dog.”
    {last}
    """
  edited = original.replace("£15", "£20").replace("28", "30").replace("keeps", "holds")
  expect said(original, edited) == [
    "In paragraph 4(1)(a), for “£15”, substitute “£20”.",
    "In paragraph 4(1)(b), for “28”, substitute “30”.",
    "In paragraph 5, for “keeps”, substitute “holds”.",
  ]
  expect said(original, last) == ["Omit paragraph 4."]
}

test "a definition isn't part of the list in the definition before it" {
  kept = "2. Here—\n“keeper” means—\n(a) the owner;\n"
  last_item = each("(b) the walker; and", "(b) the walker—\n(i) by day;")
  expect said("{kept}{last_item}\n“warden” means an officer.", kept) == [
    "Omit paragraph (b) of the definition of “keeper” in paragraph 2.",
    "Omit the definition of “warden” in paragraph 2.",
  ]
}

test "a definition is cited by its term, and its items by the definition" {
  expect said(definitions, definitions.replace("marked", "set"))
    == ["In the definition of “pitch” in paragraph 2(1), for “marked”, substitute “set”."]
  expect said(definitions, definitions.replace("offers", "exposes")) == [
    "In paragraph (b) of the definition of “trader” in paragraph 2(1), for “offers”, substitute “exposes”.",
  ]
  expect said(definitions, definitions.replace("pedlar", "charity"))
    == ["In the definition of “trader” in paragraph 2(1), for “pedlar”, substitute “charity”."]
  expect said(definitions, definitions.replace(council, ""))
    == ["Omit the definition of “council” in paragraph 2(1)."]
  expect said(
    definitions,
    definitions.replace("“pitch”", "“market” means a weekly market;\n“pitch”"),
  )
    == [
      "After the definition of “council” in paragraph 2(1), insert— / “market” means a weekly market;",
    ]
}

test "a definition is inserted or omitted whole, though another ends as it does" {
  market = "“market” means—\n(a) a weekly market; or\n(b) a London borough council;\n"
  longer = definitions.replace("“pitch”", "{market}“pitch”").replace("these", "the")
  expect said(definitions, longer)[1..] == [
    "After the definition of “council” in paragraph 2(1), insert— / {market.trim().replace("\n", " / ")}",
  ]
  expect said(longer, definitions)[1..] == ["Omit the definition of “market” in paragraph 2(1)."]
}

test "a definition is replaced whole, or just its opening words are" {
  expect said(
    definitions,
    definitions.replace(council, "“council” means—\n(a) the mayor;\n(b) her deputy;\n"),
  )
    == [
      "For the definition of “council” in paragraph 2(1), substitute— / “council” means— / (a) the mayor; / (b) her deputy;",
    ]
  expect said(definitions, definitions.replace("means a person who", "includes anyone that")) == [
    "For the opening words of the definition of “trader” in paragraph 2(1), substitute— / “trader” includes anyone that—",
  ]
  expect said(
    "“a” means one thing;\n“b” means two things;",
    "“a” is what it is;\n“b” has no sense at all;",
  )
    == [
      "For the definition of “a”, substitute— / “a” is what it is;",
      "For the definition of “b”, substitute— / “b” has no sense at all;",
    ]
}

test "a definition that loses its list for a new meaning is one instruction" {
  expect said(definitions, definitions.replace(council, "“council” means the mayor;\n")) == [
    "For the definition of “council” in paragraph 2(1), substitute— / “council” means the mayor;",
  ]
}

test "a definition is cited with no paragraph, with a schedule, or by count" {
  (dog, cat) = ("“dog” means a tame hound;\n", "“dog” means a tame cat;\n")
  change = "for “hound”, substitute “cat”."
  expect said(dog, cat) == ["In the definition of “dog”, {change}"]
  expect said("{dog}SCHEDULE\n{dog}", "{dog}SCHEDULE\n{cat}")
    == ["In the definition of “dog” in the Schedule, {change}"]
  head = "SCHEDULE 1\n1. Here—\n{dog}"
  expect said(head + dog, head + cat)
    == ["In the second definition of “dog” in paragraph 1 of Schedule 1, {change}"]
}

test "a change to closing words cites their paragraph, and counts through all of it" {
  expect said(stalls, stalls.replace("show", "produce"))
    == ["In paragraph 3, for “show”, substitute “produce”."]
  edited = stalls.replace("the licence", "the permit")
  expect said(stalls, edited) == ["In paragraph 3, for “the licence”, substitute “the permit”."]
  var chosen = Choices {}
  choose(edit chosen, stalls, edited, "second")
  expect said(stalls, edited, chosen)
    == ["In paragraph 3, for the second occurrence of “licence”, substitute “permit”."]
}

test "a line is cited by its first words if it goes whole, or is in no paragraph" {
  expect said(stalls, stalls.replace("must show the licence to a warden.\n", ""))
    == ["Omit the unnumbered paragraph beginning “must show”."]
  original = "SCHEDULE 1\nThese fees are due in May."
  expect said(original, original.replace("May", "June")) == [
    "In the unnumbered paragraph beginning “These fees” in Schedule 1, for “May”, substitute “June”.",
  ]
}

test "a heading is quoted whole, with its schedule" {
  expect said(stalls, stalls.replace("Fees\n3.", "3.")) == ["Omit the heading “Fees”."]
  expect said(stalls, stalls.replace("Fees\n1.", "1."))
    == ["Omit the heading “Fees” in the Schedule."]
  expect said(stalls, stalls.replace("£40", "£45"))
    == ["In paragraph 1 of the Schedule, for “£40”, substitute “£45”."]
  expect said(dogs(), dogs().replace("of Dogs", "of Hounds"))
    == ["In the heading “The Control of Dogs Regulations”, for “Dogs”, substitute “Hounds”."]
  parts = "PART 1\nFees\n1.—(1) Pay.\nFees\n(2) Wait."
  expect said(parts, parts.replace("Fees\n(2)", "(2)")) == ["Omit the second heading “Fees”."]
  expect said(parts, parts.replace("PART 1\n", "")) == ["Omit the heading “PART 1”."]
}

test "a paragraph goes on past a sub-heading or a formula" {
  three = "3.—(1) Sit.\n(2) Stay.\n"
  four = "4.—(1) Pay the fee.\nAppeals\n(2) Appeal to the court.\n(3) Wait."
  expect said(three + four, three) == ["Omit paragraph 4."]
  expect said(three + four, three + four.replace("court", "council"))
    == ["In paragraph 4(2), for “court”, substitute “council”."]

  sum = "1. Bring—\n(a) a lead.\n2. The fee is—\nA × B\nwhere—\n(a) A is the number of dogs."
  expect said(sum, sum.replace("dogs", "cats"))
    == ["In paragraph 2(a), for “dogs”, substitute “cats”."]
}

test "a closing proviso is part of its paragraph, and the heading after it isn't" {
  rule = "2. A keeper must give notice to the council.\n"
  proviso = "Provided that no notice is needed for a guide dog.\n"
  original = "1. These Regulations apply to dogs.\n{rule}{proviso}Fees\n3. The fee is £15."
  expect said(original, original.replace(rule + proviso, "")) == ["Omit paragraph 2."]
  expect said(original, original.replace(rule, ""))
    == ["Omit the number and opening words of paragraph 2."]
  expect said(original, original.replace("give notice", "give warning"))
    == ["In paragraph 2, for “give notice”, substitute “give warning”."]
}

test "a closing formula is part of its paragraph" {
  formula = "1. The fee is—\nA × B\nwhere A is the rate and B is the number of dogs.\n"
  kept = "2. The council keeps the fee."
  expect said(formula + kept, kept) == ["Omit paragraph 1."]
}

test "a paragraph is inserted beside one of its own depth" {
  expect said(list, list.replace("3.", "2A. Heel.\n3."))
    == ["After paragraph 2, insert— / 2A. Heel."]
  expect said(list, list.replace("3.", "(c) food.\n3."))
    == ["After paragraph 2(b), insert— / (c) food."]
  expect said(list, list.replace("(a)", "(za) food;\n(a)"))
    == ["Before paragraph 2(a), insert— / (za) food;"]
  expect said("", "1. Sit.\n2. Stay.") == ["Insert— / 1. Sit. / 2. Stay."]
}

test "a rewritten paragraph is replaced" {
  expect said(list, list.replace("Stay.", "Roll over."))
    == ["For paragraph 3, substitute— / 3. Roll over."]
}

test "a few changes are made piecemeal, each worded for the text that the last one left" {
  edited = notices.replace("keeper", "owner").replace("the owner of", "the finder of")
  expect said(notices, edited) == [
    "In paragraph 4, for “keeper”, substitute “owner”.",
    "In paragraph 4, for “the owner”, substitute “the finder”.",
  ]
}

test "many changes close together replace the paragraph" {
  edited =
    notices.replace("keeper", "finder").replace("and the", "and then the").replace("dog", "cat")
  expect said(notices, edited) == ["For paragraph 4, substitute— / {edited}"]
}

test "a quotation must be clear in the sub-paragraphs too" {
  expect said(
    "1. A dog may enter if—\n(a) the dog is small.",
    "1. A cat may enter if—\n(a) the dog is small.",
  ) == ["In paragraph 1, for “A dog”, substitute “A cat”."]
}

test "repeats within a paragraph are one instruction" {
  expect said(notices, notices.replace("council", "warden"))
    == ["In paragraph 4, for “council”, wherever it occurs, substitute “warden”."]
}

test "a comma or a stop isn't quoted alone if a figure has one too" {
  fine = "1. A fine of £1,000 is payable by the keeper, or the owner, of a dog."
  expect said(fine, fine.replace("owner,", "owner"))
    == ["In paragraph 1, for “owner,”, substitute “owner”."]
  expect said("1. A dog, or a cat, costs £1,000.", "1. A dog or a cat costs £1,000.") == [
    "In paragraph 1, for “dog,”, substitute “dog”.",
    "In paragraph 1, for “cat,”, substitute “cat”.",
  ]
  expect said("1. The fee is—\n(a) £2.50.", "1. The fee is—\n(a) £2.50;\n(b) £4 for a copy.") == [
    "In paragraph 1(a), for “£2.50.”, substitute “£2.50;”.",
    "After paragraph 1(a), insert— / (b) £4 for a copy.",
  ]

  // The figure may be in a sub-paragraph.
  original = "1. A keeper, in a park, must pay—\n(a) £1,000."
  expect said(original, original.replace("park,", "park"))
    == ["In paragraph 1, for “park,”, substitute “park”."]
}

test "it's still quoted alone if no figure that's covered has that mark" {
  original = each("1. A fine", "1. A fine of £2.50", "2. Pay £1,000.\n1. A fine")
    + " is payable by the keeper, or the owner, of a dog."
  expect said(original, original.replace("owner,", "owner"))
    == ["In paragraph 1, omit the second occurrence of “,”."]
}

test "a comma is quoted with a word in a paragraph with a figure, and alone in the next" {
  original = """
    1. A fine of £1,000 is due from the keeper, or the owner.
    2. A dog, or a cat, must wear a tag.
    """
  expect said(original, original.replace("keeper,", "keeper").replace("cat,", "cat")) == [
    "In paragraph 1, for “keeper,”, substitute “keeper”.",
    "In paragraph 2, omit the second occurrence of “,”.",
  ]
}

test "a quotation mark without its partner isn't quoted" {
  edited = notices.replace("keeper", "“keeper")
  expect said(notices, edited) == ["For paragraph 4, substitute— / {edited}"]
}

test "the example in README.md gives its two instructions, and offers to count the notices" {
  edited = dogs()
    .replace("local authority", "council")
    .replace("notice to the police", "notice in writing to the police")
  throughout =
    "Throughout the regulation, for “local authority”, wherever it occurs, substitute “council”."
  expect said(dogs(), edited)
    == [throughout, "In paragraph 4, after “and must give notice”, insert “in writing”."]

  var chosen = Choices {}
  chosen.make(composed(lines.of(dogs()), lines.of(edited)).entries[1].offers[1].choice)
  expect said(dogs(), edited, chosen)
    == [throughout, "In paragraph 4, after the second occurrence of “notice”, insert “in writing”."]
}

test "a part that starts again at 1 is cited by count" {
  original = "{fees}\nPART 2\n1. A copy of a licence costs £5 in all cases."
  expect said(original, original.replace("£5", "£6"))
    == ["In the second paragraph numbered 1, for “£5”, substitute “£6”."]
}

test "an item that's in no paragraph is counted among all that have its letter" {
  original = "{list}\nANNEX\n(a) the name of the keeper."
  expect said(original, original.replace("keeper", "owner"))
    == ["In the second paragraph numbered (a), for “keeper”, substitute “owner”."]
}

test "a paragraph is cited with its schedule, and without one is in the body" {
  edited = trading.replace("pay", "send").replace("£40", "£45").replace("dark", "dusk")
  expect said(trading, edited) == [
    "In paragraph 1, for “pay”, substitute “send”.",
    "In paragraph 1 of Schedule 1, for “£40”, substitute “£45”.",
    "In paragraph 2 of Schedule 2, for “dark”, substitute “dusk”.",
  ]
}

test "a whole schedule is omitted, inserted or renumbered" {
  expect said(trading, trading_body + trading_conditions) == ["Omit Schedule 1."]
  expect said(trading, "{trading}SCHEDULE 3\nForms\n{forms}")
    == ["After Schedule 2, insert— / SCHEDULE 3 / Forms / {forms}"]
  expect said(trading, trading.replace("SCHEDULE 2", "SCHEDULE 2 Forms\n{forms}\nSCHEDULE 3")) == [
    "Renumber Schedule 2 as Schedule 3.",
    "After Schedule 1, insert— / SCHEDULE 2 Forms / {forms}",
  ]
}

test "a schedule is cited by its capital or its Roman numeral" {
  (a, b, c) = each(("A", "B", "C"), ("I", "II", "III"))
  original = licences_numbered(a, b, c)
  expect said(original, original.replace("clean", "tidy"))
    == ["In paragraph 1 of Schedule {b}, for “clean”, substitute “tidy”."]
  expect said(original, without(licences_numbered(a, b, b), 7, 8))
    == ["Omit Schedule {b}.", "Renumber Schedule {c} as Schedule {b}."]
}

test "any way of heading a schedule can be changed to any other" {
  numbers = ["", " 1", " A", " II"]
  titles = ["", " Fees", " A list of fees", " I and A", " Class A fees", " A1"]
  texts = numbers.flat_map(number => titles.map(title => {
    lines.of("SCHEDULE{number}{title}\n1. The fee is due to the council in May of each year.")
  }))

  original = texts[each(0..texts.size)]
  for edited in texts { expect_exact(composed(original, edited), original, edited) }
}

test "a schedule is replaced only when more than half of its words go" {
  original = "SCHEDULE 2\n1. Keep it clean.\n2. Go at dusk."
  expect said(original, "SCHEDULE 2\n1. Keep it clean.") == ["Omit paragraph 2 of Schedule 2."]
  expect said(original, "SCHEDULE 2\n1. Leave it tidy.")
    == ["For Schedule 2, substitute— / SCHEDULE 2 / 1. Leave it tidy."]
  expect said("SCHEDULE\n1. Go at dusk.", "SCHEDULE\n1. Stay till dawn.")
    == ["For the Schedule, substitute— / SCHEDULE / 1. Stay till dawn."]

  // This many changes would replace a paragraph of the same length.
  edited = trading.replace("£40", "£41").replace("£25", "£26").replace("£5", "£6")
  expect said(trading, edited).size == 3
  var chosen = Choices {}
  choose(edit chosen, trading, edited, "Replace Schedule 1 as a whole")
  expect said(trading, edited, chosen) is [only] and only.starts_with("For Schedule 1, substitute—")
}

test "paragraphs that are deleted outright are left out when a schedule's words are counted" {
  original = "SCHEDULE 2\n1. Keep it very clean.\n2. Go home at dusk or at six."
  omission = "Omit paragraph 2 of Schedule 2."
  expect said(original, "SCHEDULE 2\n1. Keep it very clean.") == [omission]
  expect said(original, "SCHEDULE 2\n1. Keep it quite tidy.")
    == ["In paragraph 1 of Schedule 2, for “very clean”, substitute “quite tidy”.", omission]
  expect said(original, "SCHEDULE 2\n1. Leave it quite tidy.")
    == ["For Schedule 2, substitute— / SCHEDULE 2 / 1. Leave it quite tidy."]

  // This one has something in its place.
  expect said(original, "SCHEDULE 2\n1. Keep it very clean.\n3. Sweep.")
    == ["For Schedule 2, substitute— / SCHEDULE 2 / 1. Keep it very clean. / 3. Sweep."]

  rewritten = "1. No charge is made for anything that the council issues."
  expect said(licences, without(licences, 4, 6).replace("1. A licence costs £40.", rewritten))
    == ["For Schedule 1, substitute— / SCHEDULE 1 Fees / {rewritten}"]
}

test "new lines are still substituted for the last of the paragraphs that they replace" {
  expect said(strays, without(strays, 11, 13) + "\n4A. Sit.")
    == ["Omit paragraphs 5 and 6.", "For paragraph 7, substitute— / 4A. Sit."]
}

test "a schedule is known by what's in it, though another takes its number and its heading" {
  moved = trading_fees.replace("SCHEDULE 1", "SCHEDULE 2").replace("£5", "£6")
  added = "SCHEDULE 1\nFees\n1. The fee for a pitch is £9.\n"
  expect said(trading_fees, added + moved) == [
    "Renumber Schedule 1 as Schedule 2.",
    "Before Schedule 2, insert— / SCHEDULE 1 / Fees / 1. The fee for a pitch is £9.",
    "In paragraph 3 of Schedule 2, for “£5”, substitute “£6”.",
  ]
  expect said(added + moved, trading_fees) == [
    "Omit Schedule 1.",
    "Renumber Schedule 2 as Schedule 1.",
    "In paragraph 3 of Schedule 1, for “£6”, substitute “£5”.",
  ]
}

test "the only schedule takes a number when another comes, and loses it when that goes" {
  (one, two) = (trading_fees.replace(" 1\n", "\n"), "{trading_fees}SCHEDULE 2\n{forms}")
  expect said(one, two)
    == ["Renumber the Schedule as Schedule 1.", "After Schedule 1, insert— / SCHEDULE 2 / {forms}"]
  expect said(two, one) == ["Renumber Schedule 1 as the Schedule.", "Omit Schedule 2."]
}

test "a new schedule isn't inserted together with the last one's new paragraph" {
  expect said(trading, "{trading}3. A trader must wear a badge.\nSCHEDULE 3\n{forms}") == [
    "After paragraph 2 of Schedule 2, insert— / 3. A trader must wear a badge.",
    "After Schedule 2, insert— / SCHEDULE 3 / {forms}",
  ]
}

test "a line at the end of a schedule is never placed by the next schedule" {
  edited = trading.replace("SCHEDULE 2", "4. A badge is free.\nSCHEDULE 2")
  offers = composed(lines.of(trading), lines.of(edited)).entries.flat_map(entry => entry.offers)
  expect offers.all(offer => offer.label.contains("Schedule 1"))
}

test "a quotation in a schedule never matches its number too" {
  original = "SCHEDULE 2 Fees for class 2 dogs"
  expect said(original, original.replace("class 2", "class 3"))
    == ["In Schedule 2, for “class 2”, substitute “class 3”."]
}

test "a paragraph whose sub-paragraphs are mostly rewritten is replaced with them" {
  expect said(list, "1. Sit.\n2. Bring—\n(a) some food;\n(b) fresh water.\n3. Stay.")
    == ["For paragraph 2, substitute— / 2. Bring— / (a) some food; / (b) fresh water."]
}

test "adding an item to a list doesn't replace the list" {
  expect said(list, list.replace("bowl.", "bowl; and\n(c) food.")) == [
    "In paragraph 2(b), for “.”, substitute “; and”.",
    "After paragraph 2(b), insert— / (c) food.",
  ]
}

test "a paragraph is replaced if the line with its number comes or goes" {
  (one, two) = ("3. Sit.\n4. Stay by me.", "3. Sit.\n4.—(1) Heel.\n(2) Stay by me.")
  expect said(one, two) == ["For paragraph 4, substitute— / 4.—(1) Heel. / (2) Stay by me."]
  expect said(two, one) == ["For paragraph 4, substitute— / 4. Stay by me."]
}

test "substituting a first sub-paragraph doesn't renumber the others" {
  (first, second) = ("2.—(1) Any order is given.", "\n(2) It is kept by the council for a year.")
  expect said("1.—(1) A notice must be given.{second}", first + second)
    == ["Renumber paragraph 1 as 2.", "For paragraph 2(1), substitute— / {first}"]
}

test "a paragraph that keeps its number isn't renumbered for a new one that's set out above it" {
  (opening, rest) = (
    "1.—(1) Any order is given.\n2. Rules\n(1) Sit.",
    "\n(2) It is kept by the council for a year.",
  )
  expect said("2.—(1) Fetch the ball.{rest}", opening + rest)
    == ["For paragraph 2(1), substitute— / {opening.replace("\n", " / ")}"]
}

test "an item for one paragraph is never placed by the next one's first sub-paragraph" {
  original = "1. Pay the fee to the council—\n2.—(1) Sit.\n(2) Stay."
  made = composed(lines.of(original), lines.of(original.replace("2.—", "(a) by post.\n2.—")))
  expect made.entries.map(entry => entry.text()) == ["After paragraph 1, insert—\n    (a) by post."]
  expect made.entries[0].offers.all(offer => not offer.label.contains("2(1)"))
}

test "the instructions give the edited text" (sample: Sample) {
  set_time_limit(5m)  // The largest sample is 6,000 lines, each with an instruction of its own.
  (original, edited) = (sample.original(), sample.edited())
  expect_exact(composed(original, edited), original, edited)
}

test "the instructions give the edited text, in longer regulations" (seed: u64) {
  for offset in 0..10 {
    sample = samples.seeded(seed +% u64(offset))
    (original, edited) = (sample.original(), sample.edited())
    expect_exact(composed(original, edited), original, edited)
  }
}

test "the instructions give the edited text, whatever its characters" (a: Text, b: Text, c: Text) {
  (original, edited) =
    (lines.of("1. Keep these {a} words {b}"), lines.of("1. Keep these {c} words {b}"))
  expect_exact(composed(original, edited), original, edited)
}

// Whether a number is read can depend on the words after it, which may be amended first.
test "any way of beginning a line can be changed to any other" {
  numbers = [
    "4 ", "5 ", "4. ", "4.2 ", "(a)", "(b)", "(b) ", "4.—(1)", "4.—(2)", "4.", "4 (1) ", "",
  ]
  words = ["Fees", "fees", "May", "“fees”", "15", "(c) fees"]
  texts = numbers.flat_map(number => words.map(word => {
    lines.of("3. Sit.\n{number}{word} are due to the council each year.\n6. Stay.")
  }))

  original = texts[each(0..texts.size)]
  for edited in texts { expect_exact(composed(original, edited), original, edited) }
}

test "a chosen phrasing lasts through other edits" {
  var chosen = Choices {}
  edited = notices.replace("notice to the owner", "notice in writing to the owner")
  choose(edit chosen, notices, edited, "after the second")
  choose(edit chosen, notices, edited, "add “in writing”")
  expect said(notices, edited.replace("keeper", "finder"), chosen) == [
    "In paragraph 4, for “keeper”, substitute “finder”.",
    "In paragraph 4, add “in writing” after the second occurrence of “notice”.",
  ]
}

test "a chosen phrasing lasts when another edit changes the usual one" {
  var chosen = Choices {}
  edited = notices.replace("notice to the owner", "notice in writing to the owner")
  choose(edit chosen, notices, edited, "after the second")
  expect said(notices, edited.replace("council must", "council may"), chosen) == [
    "In paragraph 4, for “council must”, substitute “council may”.",
    "In paragraph 4, after the second occurrence of “notice”, insert “in writing”.",
  ]
}

// Returns each instruction that could be put in these words, as it's now put.
fn that_could_say(words: Str, made: CheckedList) -> List<Text> {
  made.entries.filter_map(entry => {
    if entry.offers.any(offer => offer.label == words) { entry.text() } else { none }
  })
}

test "whatever she edits next, her last choice is used for as long as it's on offer" (seed: u64) {
  var rng = random.new(seed)
  var chosen = Choices {}
  var words = notices.split(' ').map(word => Text(word))
  (original, first) = (lines.of(notices), 1 + rng.below(words.size - 1))
  words.insert(first, "also")
  var wanted = ""
  for _ in 0..=rng.below(3) {
    entries = composed(original, [words.join(" ")], chosen).entries
    wanted = choose_any(edit chosen, entries[..1], :wording, edit rng)?.label else return
  }

  for at in 1..words.size {
    later = (words[..at] + ["other"] + words[at + 1..]).join(" ")
    expect that_could_say(wanted, composed(original, [later], chosen)).all(now => now == wanted)
  }
}

test "a line or a paragraph can be replaced, and then amended piecemeal again" {
  var chosen = Choices {}
  edited = list.replace("bowl.", "bowl; and\n(c) food.")
  choose(edit chosen, list, edited, "Replace paragraph 2(b) as")
  expect said(list, edited, chosen)[0] == "For paragraph 2(b), substitute— / (b) a bowl; and"
  choose(edit chosen, list, edited, "Replace paragraph 2 as")
  expect said(list, edited, chosen).size == 1
  for _ in 0..2 { choose(edit chosen, list, edited, "one at a time") }
  expect said(list, edited, chosen) == said(list, edited)
}

test "repeats can be separated, and combined again" {
  var chosen = Choices {}
  edited = list.replace(" a ", " one ")
  choose(edit chosen, list, edited, "its own instruction")
  expect said(list, edited, chosen) == [
    "In paragraph 2(a), for “a”, substitute “one”.",
    "In paragraph 2(b), for “a”, substitute “one”.",
  ]
  choose(edit chosen, list, edited, "Combine")
  expect said(list, edited, chosen) == said(list, edited)
}

test "every instruction has another phrasing, and any choices give the edited text" (seed: u64) {
  sample = samples.seeded(seed)
  (original, edited) = (sample.original(), sample.edited())
  var rng = random.new(seed), chosen = Choices {}, made = composed(original, edited)
  for _ in 0..12 {
    expect made.entries.all(entry => entry.offers.any(offer => offer.label != entry.text()))
    at = rng.below(max(made.entries.size, 1))
    offer =
      choose_any(edit chosen, made.entries[at..].first_items(1), :either, edit rng) else return
    made = composed(original, edited, chosen)
    expect_exact(made, original, edited)
    if offer.choice is :wording(_, _) { expect made.entries[at].text() == offer.label }
  }
}
