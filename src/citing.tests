// Whole edits that show how each kind of line is read and cited. That takes label, outline,
// regulation and wording together.
import ./choices { Choices }
import ./composing { choose, said }
import ./fixtures {
  council, definitions, dogs, fees, licences_numbered, list, stalls, trading, without,
}

test "a paragraph has its own number, whatever space comes after that" {
  expect said("3. Sit.\n4.\u{a0}Stay.\n5. Fetch.", "5. Fetch.") == ["Omit paragraphs 3 and 4."]
  expect said("3. Sit.\n4.— (1) Stay.\n(2) Fetch.", "3. Sit.\n4.— (1) Stay.")
    == ["Omit paragraph 4(2)."]
}

test "a bracketed number is read though no space follows it" {
  (opening, closing) = ("3. Applications are made as follows.\n", "4. The council keeps the fee.")
  original = """
    {opening}(1) An application must give—
    (a)the name of the keeper;
    (b)the age of the dog.
    (2)The fee is £15.
    {closing}
    """
  expect said(original, original.replace("age", "breed"))
    == ["In paragraph 3(1)(b), for “age”, substitute “breed”."]
  expect said(original, opening + closing) == ["Omit paragraphs 3(1) and (2)."]
  expect said(original, original.replace("(b)", "(b)the breed of the dog;\n(c)")) == [
    "Renumber paragraph 3(1)(b) as (c).",
    "After paragraph 3(1)(a), insert— / (b)the breed of the dog;",
  ]
}

test "a number with no stop is read before a capital, unless it's a date" {
  original = """
    3 Licences
    (1) A keeper must hold a licence.
    (2) A licence lasts for one year.
    4 Fees
    (1) The fee is £15.
    (2) The fee is payable in advance.
    1 April 2027
    """
  expect said(original, original.replace("£15", "£20"))
    == ["In paragraph 4(1), for “£15”, substitute “£20”."]
  expect said(original, original.replace("(2) A licence lasts for one year.\n", ""))
    == ["Omit paragraph 3(2)."]
  expect said(original, original.replace("April", "May"))
    == ["In paragraph 4, for “April”, substitute “May”."]
  expect said(original, original.replace("4 Fees", "4A Fees")) == ["Renumber paragraph 4 as 4A."]
}

test "numbers are read before figures and sums, and provisos may be linked or quoted" {
  last = "5.The council keeps the fee."
  original = """
    4 (1) The fee is—
    (a)£15 for a dog;
    (b)28 pence for a tag.
    Provided that a guide dog is exempt; and
    Provided that its tag says “Guide dog.”
    {last}
    """
  edited = original.replace("£15", "£20").replace("28", "30").replace("keeps", "holds")
  expect said(original, edited) == [
    "In paragraph 4(1)(a), for “£15”, substitute “£20”.",
    "In paragraph 4(1)(b), for “28”, substitute “30”.",
    "In paragraph 5, for “keeps”, substitute “holds”.",
  ]
  expect said(original, last) == ["Omit paragraph 4."]
}

test "a definition isn't part of the list in the definition before it" {
  kept = "2. Here—\n“keeper” means—\n(a) the owner;\n"
  last_item = each("(b) the walker; and", "(b) the walker—\n(i) by day;")
  expect said("{kept}{last_item}\n“warden” means an officer.", kept) == [
    "Omit paragraph (b) of the definition of “keeper” in paragraph 2.",
    "Omit the definition of “warden” in paragraph 2.",
  ]
}

test "a definition is cited by its term, and its items by the definition" {
  expect said(definitions, definitions.replace("marked", "set"))
    == ["In the definition of “pitch” in paragraph 2(1), for “marked”, substitute “set”."]
  expect said(definitions, definitions.replace("offers", "exposes")) == [
    "In paragraph (b) of the definition of “trader” in paragraph 2(1), for “offers”, substitute “exposes”.",
  ]
  expect said(definitions, definitions.replace("pedlar", "charity"))
    == ["In the definition of “trader” in paragraph 2(1), for “pedlar”, substitute “charity”."]
  expect said(definitions, definitions.replace(council, ""))
    == ["Omit the definition of “council” in paragraph 2(1)."]
  expect said(
    definitions,
    definitions.replace("“pitch”", "“market” means a weekly market;\n“pitch”"),
  )
    == [
      "After the definition of “council” in paragraph 2(1), insert— / “market” means a weekly market;",
    ]
}

test "a definition is cited with no paragraph, with a schedule, or by count" {
  (dog, cat) = ("“dog” means a tame hound;\n", "“dog” means a tame cat;\n")
  change = "for “hound”, substitute “cat”."
  expect said(dog, cat) == ["In the definition of “dog”, {change}"]
  expect said("{dog}SCHEDULE\n{dog}", "{dog}SCHEDULE\n{cat}")
    == ["In the definition of “dog” in the Schedule, {change}"]
  head = "SCHEDULE 1\n1. Here—\n{dog}"
  expect said(head + dog, head + cat)
    == ["In the second definition of “dog” in paragraph 1 of Schedule 1, {change}"]
}

test "a change to closing words cites their paragraph, and counts through all of it" {
  expect said(stalls, stalls.replace("show", "produce"))
    == ["In paragraph 3, for “show”, substitute “produce”."]
  edited = stalls.replace("the licence", "the permit")
  expect said(stalls, edited) == ["In paragraph 3, for “the licence”, substitute “the permit”."]
  var chosen = Choices {}
  choose(edit chosen, stalls, edited, "second")
  expect said(stalls, edited, chosen)
    == ["In paragraph 3, for the second occurrence of “licence”, substitute “permit”."]
}

test "a line is cited by its first words if it goes whole, or is in no paragraph" {
  expect said(stalls, stalls.replace("must show the licence to a warden.\n", ""))
    == ["Omit the unnumbered paragraph beginning “must show”."]
  original = "SCHEDULE 1\nThese fees are due in May."
  expect said(original, original.replace("May", "June")) == [
    "In the unnumbered paragraph beginning “These fees” in Schedule 1, for “May”, substitute “June”.",
  ]
}

test "a heading is quoted whole, with its schedule" {
  expect said(stalls, stalls.replace("Fees\n3.", "3.")) == ["Omit the heading “Fees”."]
  expect said(stalls, stalls.replace("Fees\n1.", "1."))
    == ["Omit the heading “Fees” in the Schedule."]
  expect said(stalls, stalls.replace("£40", "£45"))
    == ["In paragraph 1 of the Schedule, for “£40”, substitute “£45”."]
  expect said(dogs(), dogs().replace("of Dogs", "of Hounds"))
    == ["In the heading “The Control of Dogs Regulations”, for “Dogs”, substitute “Hounds”."]
  parts = "PART 1\nFees\n1.—(1) Pay.\nFees\n(2) Wait."
  expect said(parts, parts.replace("Fees\n(2)", "(2)")) == ["Omit the second heading “Fees”."]
  expect said(parts, parts.replace("PART 1\n", "")) == ["Omit the heading “PART 1”."]
}

test "a paragraph goes on past a sub-heading or a formula" {
  three = "3.—(1) Sit.\n(2) Stay.\n"
  four = "4.—(1) Pay the fee.\nAppeals\n(2) Appeal to the court.\n(3) Wait."
  expect said(three + four, three) == ["Omit paragraph 4."]
  expect said(three + four, three + four.replace("court", "council"))
    == ["In paragraph 4(2), for “court”, substitute “council”."]

  sum = "1. Bring—\n(a) a lead.\n2. The fee is—\nA × B\nwhere—\n(a) A is the number of dogs."
  expect said(sum, sum.replace("dogs", "cats"))
    == ["In paragraph 2(a), for “dogs”, substitute “cats”."]
}

test "a closing proviso is part of its paragraph, and the heading after it isn't" {
  rule = "2. A keeper must give notice to the council.\n"
  proviso = "Provided that no notice is needed for a guide dog.\n"
  original = "1. These Regulations apply to dogs.\n{rule}{proviso}Fees\n3. The fee is £15."
  expect said(original, original.replace(rule + proviso, "")) == ["Omit paragraph 2."]
  expect said(original, original.replace(rule, ""))
    == ["Omit the number and opening words of paragraph 2."]
  expect said(original, original.replace("give notice", "give warning"))
    == ["In paragraph 2, for “give notice”, substitute “give warning”."]
}

test "a closing formula is part of its paragraph" {
  formula = "1. The fee is—\nA × B\nwhere A is the rate and B is the number of dogs.\n"
  kept = "2. The council keeps the fee."
  expect said(formula + kept, kept) == ["Omit paragraph 1."]
}

test "a part that starts again at 1 is cited by count" {
  original = "{fees}\nPART 2\n1. A copy of a licence costs £5 in all cases."
  expect said(original, original.replace("£5", "£6"))
    == ["In the second paragraph numbered 1, for “£5”, substitute “£6”."]
}

test "an item that's in no paragraph is counted among all that have its letter" {
  original = "{list}\nANNEX\n(a) the name of the keeper."
  expect said(original, original.replace("keeper", "owner"))
    == ["In the second paragraph numbered (a), for “keeper”, substitute “owner”."]
}

test "a paragraph is cited with its schedule, and without one is in the body" {
  edited = trading.replace("pay", "send").replace("£40", "£45").replace("dark", "dusk")
  expect said(trading, edited) == [
    "In paragraph 1, for “pay”, substitute “send”.",
    "In paragraph 1 of Schedule 1, for “£40”, substitute “£45”.",
    "In paragraph 2 of Schedule 2, for “dark”, substitute “dusk”.",
  ]
}

test "a schedule is cited by its capital or its Roman numeral" {
  (a, b, c) = each(("A", "B", "C"), ("I", "II", "III"))
  original = licences_numbered(a, b, c)
  expect said(original, original.replace("clean", "tidy"))
    == ["In paragraph 1 of Schedule {b}, for “clean”, substitute “tidy”."]
  expect said(original, without(licences_numbered(a, b, b), 7, 8))
    == ["Omit Schedule {b}.", "Renumber Schedule {c} as Schedule {b}."]
}
