import ./composing { said }

fn ways(before: Text, after: Text) -> List<Text> {
  phrasings(Regulation.new([before]), 0, edits.between(before, after))
    .map(found => Text(wording.of(found).trim_prefix("In paragraph 4, ")))
}

test "an insertion can be placed in several ways" {
  expect ways(
    "4. Give notice, and a further notice later.",
    "4. Give notice, and a further notice in writing later.",
  )
    == [
      "after “further notice”, insert “in writing”.",
      "before “later”, insert “in writing”.",
      "after the second occurrence of “notice”, insert “in writing”.",
      "for “later”, substitute “in writing later”.",
      "for the second occurrence of “notice”, substitute “notice in writing”.",
    ]
}

test "a quotation grows only until it identifies its place" {
  expect ways("4. The fee is a small fee.", "4. The fee is a small sum.") == [
    "for “small fee”, substitute “small sum”.",
    "for the second occurrence of “fee”, substitute “sum”.",
  ]
  expect ways("4. Pay the fee now.", "4. Pay the fee.")[0] == "omit “now”."
}

test "an insertion is placed by a word that stands out" {
  before = "4. Give notice to its keeper and give notice to the police."
  expect ways(before, before.replace("to the", "in writing to the"))[0]
    == "after “give notice”, insert “in writing”."
  expect ways("4. A big dog is to be led.", "4. A big dog is not to be led.")[0]
    == "after “is”, insert “not”."
}

test "occurrences are counted when no short quotation would do" {
  phrase = "one two three four five six seven notice one two three four five six seven"
  expect ways("4. {phrase} {phrase}", "4. {phrase} {phrase.replace("notice", "order")}")
    == ["for the second occurrence of “notice”, substitute “order”."]
}

test "words can be added at either end" {
  expect ways("4. A dog;", "4. A dog; or")[0] == "At the end of paragraph 4, insert “or”."
  expect ways("4. dogs bark", "4. some dogs bark")[0]
    == "At the beginning of paragraph 4, insert “some”."
}

test "spacing that an instruction wouldn't imply is quoted" {
  expect ways("4. A guide dog.", "4. A guide  dog.")
    == ["for “guide dog”, substitute “guide  dog”."]
}

test "repeats are said once, and wherever only if no occurrence is left" {
  expect ways("4. A cat bites a cat.", "4. A dog bites a dog.")
    == ["for “cat”, wherever it occurs, substitute “dog”."]
  expect ways("4. One cat sees that cat and my cat.", "4. One dog sees that cat and my dog.")
    == ["for the first and third occurrences of “cat”, substitute “dog”."]
}

test "every way to change a mark that a figure has too quotes a word" {
  expect ways("4. Pay £2.50 (or less).", "4. Pay £2.50 (or less);")
    == ["for “less).”, substitute “less);”."]
}

test "a quotation must be clear in the sub-paragraphs too" {
  expect said(
    "1. A dog may enter if—\n(a) the dog is small.",
    "1. A cat may enter if—\n(a) the dog is small.",
  ) == ["In paragraph 1, for “A dog”, substitute “A cat”."]
}

test "a comma or a stop isn't quoted alone if a figure has one too" {
  fine = "1. A fine of £1,000 is payable by the keeper, or the owner, of a dog."
  expect said(fine, fine.replace("owner,", "owner"))
    == ["In paragraph 1, for “owner,”, substitute “owner”."]
  expect said("1. A dog, or a cat, costs £1,000.", "1. A dog or a cat costs £1,000.") == [
    "In paragraph 1, for “dog,”, substitute “dog”.",
    "In paragraph 1, for “cat,”, substitute “cat”.",
  ]
  expect said("1. The fee is—\n(a) £2.50.", "1. The fee is—\n(a) £2.50;\n(b) £4 for a copy.") == [
    "In paragraph 1(a), for “£2.50.”, substitute “£2.50;”.",
    "After paragraph 1(a), insert— / (b) £4 for a copy.",
  ]

  // The figure may be in a sub-paragraph.
  original = "1. A keeper, in a park, must pay—\n(a) £1,000."
  expect said(original, original.replace("park,", "park"))
    == ["In paragraph 1, for “park,”, substitute “park”."]
}

test "a comma is quoted alone if no figure that's covered has one" {
  original = each("1. A fine", "1. A fine of £2.50", "2. Pay £1,000.\n1. A fine")
    + " is payable by the keeper, or the owner, of a dog."
  expect said(original, original.replace("owner,", "owner"))
    == ["In paragraph 1, omit the second occurrence of “,”."]
}

test "a comma is quoted with a word in a paragraph with a figure, and alone in the next" {
  original = """
    1. A fine of £1,000 is due from the keeper, or the owner.
    2. A dog, or a cat, must wear a tag.
    """
  expect said(original, original.replace("keeper,", "keeper").replace("cat,", "cat")) == [
    "In paragraph 1, for “keeper,”, substitute “keeper”.",
    "In paragraph 2, omit the second occurrence of “,”.",
  ]
}

test "a quotation in a schedule never matches its number too" {
  original = "SCHEDULE 2 Fees for class 2 dogs"
  expect said(original, original.replace("class 2", "class 3"))
    == ["In Schedule 2, for “class 2”, substitute “class 3”."]
}
