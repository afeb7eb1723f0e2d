import random
import ./composing { composed }
import ./reader
import ./regulation { Citation }

// The body and the schedules use the same numbers, terms and headings, so a citation that's misread
// usually still finds something.
fn drawn(edit rng: random.Rng) -> (List<Text>, List<Text>) {
  var lines = List<Text>()
  for division in 0..=rng.below(4) {
    if division > 0 { lines.push("SCHEDULE {division}") }
    if rng.below(2) == 0 { lines.push("Duties of the # here") }
    for number in 1..=1 + rng.below(3) {
      lines.push("{number}. In this rule for the # and others—")
      for term in ["pitch", "stall"][..rng.below(3)] {
        has_item = rng.below(2) == 0
        lines.push("“{term}” means what the # marks{if has_item { "—" } else { ";" }}")
        if has_item { lines.push("(a) where the # says so;") }
      }
    }
  }

  // In each line, the word is changed, kept or not there.
  var original = List<Text>(), edited = List<Text>()
  odds_of_keeping = [2, 5, 20][rng.below(3)]
  for line in lines {
    word = if rng.below(2) == 0 { "clerk" } else { "mayor" }
    is_changed = word == "clerk" and rng.below(odds_of_keeping) > 0
    original.push(line.replace("#", word))
    edited.push(line.replace("#", if is_changed { "warden" } else { word }))
  }

  (original, edited)
}

// Returns what a citation would also mean if the next one went on from each "of" or "in" of it.
fn continued(cited: Citation, next: Citation) -> List<Citation> {
  outer = cited.within else return []
  ([next] + continued(outer.value, next)).map(other => Citation { ..cited, within: Box.of(other) })
}

// Returns how many lists were offered whose places have an "of" or an "in" before the last.
fn expect_one_reading(edit rng: random.Rng) -> Size {
  (original, edited) = drawn(edit rng)
  made = composed(original, edited)
  var text = Regulation.new(original), count: Size = 0
  for entry in made.entries {
    for offer in entry.offers.filter(one => one.choice is :wording(_, _)) {
      :amend_words(amendment) = reader.read(offer.label) else continue
      places = amendment.scope.citations()
      misread = List.filled_by(max(places.size - 1, 0), at => continued(places[at], places[at + 1]))
      if misread.any(found => not found.is_empty()) { count += 1 }
      for cited in misread.join([]) { expect text.find(cited) fails _ }
    }

    entry.instruction.apply(edit text)
  }

  count
}

test "no place that's offered could be followed as going on from the one before" (seed: u64) {
  var rng = random.new(seed)
  for _ in 0..5 { _ = expect_one_reading(edit rng) }
}

test "those drawn texts often have such lists" {
  var rng = random.new(1), count = 0
  for _ in 0..50 { count += expect_one_reading(edit rng) }
  expect count >= 25
}
