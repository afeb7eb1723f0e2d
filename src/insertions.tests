import ./composing { composed, said }
import ./fixtures { forms, list, trading }
import ./lines

test "a paragraph is inserted beside one of its own depth" {
  expect said(list, list.replace("3.", "2A. Heel.\n3."))
    == ["After paragraph 2, insert— / 2A. Heel."]
  expect said(list, list.replace("3.", "(c) food.\n3."))
    == ["After paragraph 2(b), insert— / (c) food."]
  expect said(list, list.replace("(a)", "(za) food;\n(a)"))
    == ["Before paragraph 2(a), insert— / (za) food;"]
  expect said("", "1. Sit.\n2. Stay.") == ["Insert— / 1. Sit. / 2. Stay."]
}

test "a new schedule isn't inserted together with the last one's new paragraph" {
  expect said(trading, "{trading}3. A trader must wear a badge.\nSCHEDULE 3\n{forms}") == [
    "After paragraph 2 of Schedule 2, insert— / 3. A trader must wear a badge.",
    "After Schedule 2, insert— / SCHEDULE 3 / {forms}",
  ]
}

test "a line at the end of a schedule is never placed by the next schedule" {
  edited = trading.replace("SCHEDULE 2", "4. A badge is free.\nSCHEDULE 2")
  offers = composed(lines.of(trading), lines.of(edited)).entries.flat_map(entry => entry.offers)
  expect offers.all(offer => offer.label.contains("Schedule 1"))
}

test "an item for one paragraph is never placed by the next one's first sub-paragraph" {
  original = "1. Pay the fee to the council—\n2.—(1) Sit.\n(2) Stay."
  made = composed(lines.of(original), lines.of(original.replace("2.—", "(a) by post.\n2.—")))
  expect made.entries.map(entry => entry.text()) == ["After paragraph 1, insert—\n    (a) by post."]
  expect made.entries[0].offers.all(offer => not offer.label.contains("2(1)"))
}
