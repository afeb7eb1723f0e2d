import ./composing { composed, expect_exact, said }
import ./fixtures { dogs, list }
import ./lines
import ./samples { Sample }

test "a change of layout needs no instruction" {
  expect said(list, "\n" + list.replace("\n", " \n\n  ")).is_empty()
}

test "a change throughout comes before an insertion, whose second phrasing counts occurrences" {
  edited = dogs()
    .replace("local authority", "council")
    .replace("notice to the police", "notice in writing to the police")
  throughout =
    "Throughout the regulation, for “local authority”, wherever it occurs, substitute “council”."
  expect said(dogs(), edited)
    == [throughout, "In paragraph 4, after “and must give notice”, insert “in writing”."]

  var chosen = Choices {}
  chosen.make(composed(lines.of(dogs()), lines.of(edited)).entries[1].offers[1].choice)
  expect said(dogs(), edited, chosen)
    == [throughout, "In paragraph 4, after the second occurrence of “notice”, insert “in writing”."]
}

test "any way of heading a schedule can be changed to any other" {
  numbers = ["", " 1", " A", " II"]
  titles = ["", " Fees", " A list of fees", " I and A", " Class A fees", " A1"]
  texts = numbers.flat_map(number => titles.map(title => {
    lines.of("SCHEDULE{number}{title}\n1. The fee is due to the council in May of each year.")
  }))

  original = texts[each(0..texts.size)]
  for edited in texts { expect_exact(composed(original, edited), original, edited) }
}

test "the instructions give the edited text" (sample: Sample) {
  set_time_limit(5m)  // The largest sample is 6,000 lines, each with an instruction of its own.
  (original, edited) = (sample.original(), sample.edited())
  expect_exact(composed(original, edited), original, edited)
}

test "the instructions give the edited text, in longer regulations" (seed: u64) {
  for offset in 0..10 {
    sample = samples.seeded(seed +% u64(offset))
    (original, edited) = (sample.original(), sample.edited())
    expect_exact(composed(original, edited), original, edited)
  }
}

test "the instructions give the edited text, whatever its characters" (a: Text, b: Text, c: Text) {
  (original, edited) =
    (lines.of("1. Keep these {a} words {b}"), lines.of("1. Keep these {c} words {b}"))
  expect_exact(composed(original, edited), original, edited)
}

// Whether a number is read can depend on the words after it, which may be amended first.
test "any way of beginning a line can be changed to any other" {
  numbers = [
    "4 ", "5 ", "4. ", "4.2 ", "(a)", "(b)", "(b) ", "4.—(1)", "4.—(2)", "4.", "4 (1) ", "",
  ]
  words = ["Fees", "fees", "May", "“fees”", "15", "(c) fees"]
  texts = numbers.flat_map(number => words.map(word => {
    lines.of("3. Sit.\n{number}{word} are due to the council each year.\n6. Stay.")
  }))

  original = texts[each(0..texts.size)]
  for edited in texts { expect_exact(composed(original, edited), original, edited) }
}
