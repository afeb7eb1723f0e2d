import random
import ./composing { composed, said }
import ./fixtures { about, trading_fees }
import ./reader

test "a list of paragraphs says which schedule each is in" {
  change = "for “fee”, wherever it occurs, substitute “sum”."
  edited = trading_fees.replace("1. The fee", "1. The sum").replace("3. The fee", "3. The sum")
  expect said(trading_fees, edited) == ["In paragraphs 1 and 3 of Schedule 1, {change}"]

  (before, after) = (
    "1. Pay the fee today.\n2. No fee is repaid.\n",
    "1. Pay the sum today.\n2. No fee is repaid.\n",
  )
  expect said(before + trading_fees, after + trading_fees.replace("2. The fee", "2. The sum"))
    == ["In paragraph 2 of Schedule 1 and paragraph 1, {change}"]
}

const to_warden = "for “clerk”, wherever it occurs, substitute “warden”."

// Makes every clerk a warden, except for those that keep something.
fn said_of_clerks(original: Str) -> List<Text> {
  said(original, original.replace("clerk", "warden").replace("warden keeps", "clerk keeps"))
}

test "a place is never listed where it could go on from the one before" {
  expect said_of_clerks("""
    1. A fee is payable.
    SCHEDULE 1
    1. Pay the clerk.
    2. The clerk keeps a list.
    SCHEDULE 2
    1. Write to the clerk.
    2. The clerk replies.
    """)
    == ["In Schedule 2 and paragraph 1 of Schedule 1, {to_warden}"]

  original = """
    1. A fee is payable.
    2. In these Regulations—
    “pitch” means a place that the clerk marks;
    “stall” means a table that the clerk approves.
    3. The clerk keeps a list.
    """
  expect said(original, original.replace("clerk", "warden").replace("warden marks", "clerk marks"))
    == ["In paragraph 3 and the definition of “stall” in paragraph 2, {to_warden}"]
}

test "an exception is never listed where it could go on from the one before" {
  body = about(List.filled(30, "clerk"))
  expect said_of_clerks("""
    {body}
    SCHEDULE 1
    1. Pay the clerk.
    2. Then the clerk keeps a list.
    SCHEDULE 2
    1. Then the clerk keeps a diary.
    """)
    == [
      "Throughout the regulation, except in Schedule 2 and paragraph 2 of Schedule 1, {to_warden}",
    ]
}

test "the body's places follow a schedule's, where the exceptions have no clear order" {
  expect said_of_clerks("""
    1. Pay the clerk.
    2. A clerk replies.
    3. The clerk keeps a list.
    SCHEDULE 1
    1. In this Schedule—
    “roll” means a list that the clerk keeps.
    2. Each clerk signs.
    """)
    == ["In paragraph 2 of Schedule 1, paragraph 1 and paragraph 2, {to_warden}"]
}

test "places that have no clear order are listed in separate instructions" {
  expect said_of_clerks("""
    1. Pay the clerk.
    2. Write to the clerk.
    3. Then the clerk keeps a list.
    SCHEDULE 1
    1. In this Schedule—
    “pitch” means a place that the clerk marks;
    “stall” means a table that the clerk approves;
    “till” means a box that the clerk keeps.
    """)
    == [
      "In paragraphs 1 and 2, {to_warden}",
      "In the definition of “pitch” in paragraph 1 of Schedule 1 and the definition of “stall” in paragraph 1 of Schedule 1, {to_warden}",
    ]
}

test "places that have a clear order are listed together, though their exceptions have none" {
  expect said_of_clerks("""
    1. In this rule—
    “pitch” means a place that the clerk marks;
    “stall” means a table that the clerk approves;
    “till” means a box that the clerk keeps;
    “van” means a car—
    (a) that the clerk keeps;
    “yard” means a place—
    (a) that the clerk locks.
    """)
    == [
      "In the definition of “pitch” in paragraph 1 and the definition of “stall” in paragraph 1, {to_warden}",
      "In paragraph (a) of the definition of “yard” in paragraph 1, for “clerk”, substitute “warden”.",
    ]
}

// The body and the schedules use the same numbers, terms and headings, so a citation that's misread
// usually still finds something.
fn drawn(edit rng: random.Rng) -> (List<Text>, List<Text>) {
  var lines = List<Text>()
  for division in 0..=rng.below(4) {
    if division > 0 { lines.push("SCHEDULE {division}") }
    if rng.below(2) == 0 { lines.push("Duties of the # here") }
    for number in 1..=1 + rng.below(3) {
      lines.push("{number}. In this rule for the # and others—")
      for term in ["pitch", "stall"][..rng.below(3)] {
        has_item = rng.below(2) == 0
        lines.push("“{term}” means what the # marks{if has_item { "—" } else { ";" }}")
        if has_item { lines.push("(a) where the # says so;") }
      }
    }
  }

  // In each line, the word is changed, kept or not there.
  var original = List<Text>(), edited = List<Text>()
  odds_of_keeping = [2, 5, 20][rng.below(3)]
  for line in lines {
    word = if rng.below(2) == 0 { "clerk" } else { "mayor" }
    is_changed = word == "clerk" and rng.below(odds_of_keeping) > 0
    original.push(line.replace("#", word))
    edited.push(line.replace("#", if is_changed { "warden" } else { word }))
  }

  (original, edited)
}

// Returns what a citation would also mean if the next one went on from each "of" or "in" of it.
fn continued(cited: Citation, next: Citation) -> List<Citation> {
  outer = cited.within else return []
  ([next] + continued(outer.value, next)).map(other => Citation { ..cited, within: Box.of(other) })
}

// Returns how many lists were offered whose places have an "of" or an "in" before the last.
fn expect_one_reading(edit rng: random.Rng) -> Size {
  (original, edited) = drawn(edit rng)
  made = composed(original, edited)
  var text = Regulation.new(original), count: Size = 0
  for entry in made.entries {
    for offer in entry.offers.filter(one => one.choice is :wording(_, _)) {
      :amend_words(amendment) = reader.read(offer.label) else continue
      places = amendment.scope.citations()
      misread = List.filled_by(max(places.size - 1, 0), at => continued(places[at], places[at + 1]))
      if misread.any(found => not found.is_empty()) { count += 1 }
      for cited in misread.join([]) { expect text.find(cited) fails _ }
    }

    entry.instruction.apply(edit text)
  }

  count
}

test "no place that's offered could be followed as going on from the one before" (seed: u64) {
  var rng = random.new(seed)
  for _ in 0..5 { _ = expect_one_reading(edit rng) }
}

test "the drawn texts often have a list with an of or an in before its last place" {
  var rng = random.new(1), count = 0
  for _ in 0..50 { count += expect_one_reading(edit rng) }
  expect count >= 25
}
