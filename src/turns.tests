import random
import ./composing { composed, said }
import ./drafted
import ./fixtures { definitions, dogs, fees, list, trading }
import ./instruction { Instruction }
import ./regulation { Citation }

test "a list's only numeral is omitted before the dash that makes it one" {
  original = "1. Bring—\n(a) a lead;\n(b) a bowl for the dog to drink from—\n(i) of steel.\n2. Sit."
  expect said(original, original.replace("—\n(i) of steel", ""))
    == ["Omit paragraph 1(b)(i).", "In paragraph 1(b), for “—”, substitute “.”."]
}

test "a list goes in before the dash that would make the letter (i) a numeral" {
  original = "1. Bring—\n(h) a bowl for the dog to drink from;\n(i) a bed."
  expect said(original, original.replace("from;", "from—\n(i) of steel;\n(ii) of tin;")) == [
    "After paragraph 1(h), insert— / (i) of steel; / (ii) of tin;",
    "In paragraph 1(h), for “from;”, substitute “from—”.",
  ]
}

test "a definition makes room for new items, though another doubles a letter" {
  original = definitions.replace("a pedlar.", "any of these—\n(a) a pedlar.")
  edited = original.replace("(b) a London", "(b) a town;\n(c) a parish;\n(d) a London")
  expect said(original, edited) == [
    "Renumber paragraph (b) of the definition of “council” in paragraph 2(1) as (d).",
    "After paragraph (a) of the definition of “council” in paragraph 2(1), insert— / (b) a town; / (c) a parish;",
  ]
}

test "paragraphs move up to make room, and no number is ever used twice" {
  expect said(
    "1. Sit.\n2. Stay by me.\n3. Fetch.",
    "1. Sit.\n2. Heel.\n3. Stay with me.\n4. Fetch.",
  )
    == [
      "In paragraph 2, for “by”, substitute “with”.",
      "Renumber paragraph 3 as 4.",
      "Renumber paragraph 2 as 3.",
      "After paragraph 1, insert— / 2. Heel.",
    ]
}

test "several new paragraphs wait until all their numbers are free" {
  added = "5. A keeper may appeal against a seizure.\n6. The court decides."
  edited = dogs().replace("\n6.", "\n8.").replace("\n5.", "\n7.")
  expect said(dogs(), edited.replace("Offences", "{added}\nOffences")) == [
    "Renumber paragraph 5 as 7.",
    "Renumber paragraph 6 as 8.",
    "After paragraph 4, insert— / 5. A keeper may appeal against a seizure. / 6. The court decides.",
  ]
}

test "a new heading waits for the number of the paragraph under it" {
  added = "Seizure\n4. A warden may seize a stray."
  edited = dogs().replace("\n6.", "\n7.").replace("\n5.", "\n6.").replace("\n4.", "\n{added}\n5.")
  expect said(dogs(), edited) == [
    "Renumber paragraph 6 as 7.",
    "Renumber paragraph 5 as 6.",
    "Renumber paragraph 4 as 5.",
    "After paragraph 3, insert— / Seizure / 4. A warden may seize a stray.",
  ]
}

test "a paragraph that makes room for several lines isn't cited by count" {
  first = each("Appeals", "1A. Cats need no lead.")
  edited = fees.replace("2.", "{first}\n2. A keeper may appeal.\n3.").replace("£15", "£20")
  expect said(fees, edited) == [
    "In paragraph 2, for “£15”, substitute “£20”.",
    "Renumber paragraph 2 as 3.",
    "After paragraph 1, insert— / {first} / 2. A keeper may appeal.",
  ]
}

test "several new items wait until all their letters are free" {
  original = """
    1. An application to the council for a licence to keep a dog must give—
    (a) the name and address of the keeper;
    (b) the breed and age of the dog;
    (c) the date on which the keeper took charge of it.
    """
  edited = original.replace("(c)", "(e)").replace("(b)", "(b) a photograph;\n(c) a receipt;\n(d)")
  expect said(original, edited) == [
    "Renumber paragraph 1(b) as (d).",
    "Renumber paragraph 1(c) as (e).",
    "After paragraph 1(a), insert— / (b) a photograph; / (c) a receipt;",
  ]
}

test "a substitution waits for the numbers that it brings in" {
  expect said("1. Sit.\n2. Stay by me.", "1A. Roll over.\n2. Heel.\n3. Stay by me.")
    == ["Renumber paragraph 2 as 3.", "For paragraph 1, substitute— / 1A. Roll over. / 2. Heel."]
}

test "a schedule makes room for new paragraphs, whatever the body's numbers do" {
  original = trading.replace("SCHEDULE 1\n", each("", "2. So does this.\n") + "SCHEDULE 1\n")
  edited = original
    .replace("3. The fee", "5. The fee")
    .replace("2. The fee", "2. A transfer costs £30.\n3. A badge is free.\n4. The fee")
  expect said(original, edited) == [
    "Renumber paragraph 2 of Schedule 1 as 4.",
    "Renumber paragraph 3 of Schedule 1 as 5.",
    "After paragraph 1 of Schedule 1, insert— / 2. A transfer costs £30. / 3. A badge is free.",
  ]
}

test "two numbers can be swapped" {
  expect said(fees, "2. Dogs must be kept on a lead.\n1. The fee is £15 for each dog.")
    == ["Renumber paragraph 2 as 1.", "Renumber the first paragraph numbered 1 as 2."]
}

test "paragraphs move down into a gap, and take their sub-paragraphs with them" {
  expect said(list, "1. Bring—\n(a) a lead;\n(b) a bowl.\n2. Stay.")
    == ["Omit paragraph 1.", "Renumber paragraph 2 as 1.", "Renumber paragraph 3 as 2."]
}

fn citations(given: Instruction) -> List<Citation> {
  match given {
    :amend_words(amendment) => copy amendment.scope.citations()
    :add_words(cited, _, _)
      | :renumber(cited, _)
      | :replace(:whole(cited) | :opening(cited), _)
      | :insert(_, cited, _) => [cited]
    :omit_run(run) => [run.ends().0, run.ends().1]
    :fill(_) => []
  }
}

test "if a list comes or goes with its dash, only numbers that the drafter wrote are cited" (
  seed: u64,
) {
  var rng = random.new(seed)
  text = drafted.regulation(edit rng)

  // A heading in the list could be paired with its twin outside, and then the list wouldn't go
  // whole.
  longer = List.filled_by(text.lines.size, at => {
    text.lines[at]
      .replace("a rule", "rule {at}")
      .replace("a list", "the things in list {at}")
      .replace("heading", "heading {at}")
  })

  for _ in 0..10 {
    parent = rng.choice(text.meant.filter(one => longer[one.start].ends_with("—"))) else return
    opening = longer[parent.start].replace("list", "rule").trim_suffix("—") + ";"
    shorter = longer[..parent.start] + [opening] + longer[parent.end..]
    for entry in composed(longer, shorter).entries + composed(shorter, longer).entries {
      for citation in citations(entry.instruction) {
        if citation.name is :number(full) { expect text.meant.any(one => one.full == full) }
      }
    }
  }
}
