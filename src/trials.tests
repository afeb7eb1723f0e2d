import random
import ./checked_list { CheckedList }
import ./choices { Choices }
import ./composing { choose_any, composed, mostly_methods, said }
import ./fixtures { trading, trading_fees }
import ./lines
import ./reader
import ./regulation { Regulation }
import ./rising
import ./wording

test "numbers are kept apart though a numeral (i) is taken for a letter out of order" {
  original = "1. Bring—\n(a) a lead with\n(i) a tag;\n(b) a bowl.\n2. Stay."
  edited = "1. Bring—\n(b) a lead with\n(i) a tag;\n(c) a bowl.\nFees\n2. Pay.\n3. Stay."
  expect_numbers_apart(composed(lines.of(original), lines.of(edited)))

  // The next letter shows that that one is a numeral, but doesn't if it's (h).
  (was, now) = (original.replace("(b)", "(h)"), edited.replace("(c)", "(h)"))
  expect_numbers_apart(composed(lines.of(was), lines.of(now)))
}

test "schedules are joined and split with no number doubled" (seed: u64) {
  var rng = random.new(seed)
  joined = trading.replace("SCHEDULE 2 Conditions\n1.", "4.").replace("2. A trader", "5. A trader")
  expect_numbers_apart_with_choices(lines.of(trading), lines.of(joined), edit rng)
  expect_numbers_apart_with_choices(lines.of(joined), lines.of(trading), edit rng)
}

test "a schedule doesn't take over another's excuse along with its number" {
  original = "SCHEDULE 1\n1. Sit.\n1. Stay.\n" + trading_fees.replace("SCHEDULE 1", "SCHEDULE 2")
  edited = trading_fees
    .replace("3. The fee", "5. The fee")
    .replace("2. The fee", "2. A transfer costs £30.\n3. A badge is free.\n4. The fee")
  expect said(original, edited) == [
    "Omit Schedule 1.",
    "Renumber Schedule 2 as Schedule 1.",
    "Renumber paragraph 2 of Schedule 1 as 4.",
    "Renumber paragraph 3 of Schedule 1 as 5.",
    "After paragraph 1 of Schedule 1, insert— / 2. A transfer costs £30. / 3. A badge is free.",
  ]
}

test "a change of words doesn't begin a schedule on its way" {
  expect said("The Schedule\n1. Sit.", "Schedule of fees\n1. Sit.")
    == ["For the heading “The Schedule”, substitute— / Schedule of fees"]
}

fn numbers_used_twice(text: [Text]) -> List<(outline.Home, Text)> {
  numbers = Regulation.new(text).paragraphs
    .filter_map(paragraph => { paragraph.number.map(number => (number.home, number.full)) })

  numbers.filter(number => numbers.count(other => other == number) > 1)
}

// Follows the English of the instructions, and reads the numbers afresh after each. Lists that skip
// a level, or that have (i) as a letter and a numeral, may repeat a number, which excuses that
// home.
fn expect_numbers_apart(made: CheckedList) {
  excused =
    (numbers_used_twice(made.original) + numbers_used_twice(made.edited)).map(used => used.0)
  var text = Regulation.new(made.original)
  for entry in made.entries {
    given = reader.read(entry.text())
    expect_only_named_schedules(given, text)
    given.apply(edit text)
    expect numbers_used_twice(text.lines).filter(used => not excused.has(used.0)) == []
  }

  expect text.lines == made.edited
}

// Finds the schedule of each line that's altered, or that's added to, by looking up the page.
fn expect_only_named_schedules(given: Instruction, text: Regulation) {
  english = wording.of(given).cut('\n').0
  if english.starts_with("Throughout the regulation") { return }
  for splice in given.effect(text) {
    is_added = splice.start == splice.end
    if is_added and label.of(splice.lines[0]).is_schedule { continue }
    for end in (if is_added { splice.start } else { splice.start + 1 })..=splice.end {
      heading = text.lines[..end].last_where(line => label.of(line).is_schedule) else continue
      number = label.of(heading).marks[0].text(heading)
      expect english.contains("Schedule {number}") or is_in_run_of_schedules(english, number)
    }
  }
}

fn is_in_run_of_schedules(english: Str, number: Str) -> Bool {
  [_, "Schedules", first, link, last] = english.trim_suffix(".").words().list() else return false
  (some(low), some(n), some(high)) =
    (first.to_int(), number.to_int(), last.to_int()) else return false
  n == low or n == high or link == "to" and low < n < high
}

fn expect_numbers_apart_with_choices(original: [Text], edited: [Text], edit rng: random.Rng) {
  var chosen = Choices {}
  for _ in 0..8 {
    made = composed(original, edited, chosen)
    expect_numbers_apart(made)
    kind = mostly_methods(edit rng)
    _ = choose_any(edit chosen, made.entries, kind, edit rng)
  }
}

test "no instruction doubles a rising number or alters a schedule unnamed, whatever is chosen" (
  seed: u64,
) {
  var rng = random.new(seed)
  for _ in 0..3 {
    (original, edited) = rising.texts(edit rng)
    expect_numbers_apart_with_choices(original, edited, edit rng)

    // The lines of unrelated texts are paired by chance, which tangles them more often.
    expect_numbers_apart_with_choices(original, rising.texts(edit rng).1, edit rng)
  }
}
