import random
import ./checked_list { CheckedList }
import ./choices { Choices }
import ./composing { choose, choose_any, composed, expect_exact, mostly_methods, said }
import ./fixtures {
  about, list, stalls, trading, trading_body, trading_conditions, trading_fees, without,
}
import ./reader
import ./renamings { Renaming }

test "a repeat in closing words cites their paragraph, and not its item as well" {
  (rule, kept) = ("2. Bring a licence.\n", "\n2. Keep the licence.")
  expect said(rule + stalls + kept, (rule + stalls).replace("licence", "permit") + kept)
    == ["In paragraphs 2 and 3, for “licence”, wherever it occurs, substitute “permit”."]
}

fn said_about(before: Str, after: Str) -> List<Text> {
  said(
    about(before.split(',').map(part => Text(part))),
    about(after.split(',').map(part => Text(part))),
  )
}

test "a substitution that's made everywhere is one instruction" {
  expect said_about("cat,cat,owl,cat", "dog,dog,owl,dog")
    == ["Throughout the regulation, for “cat”, wherever it occurs, substitute “dog”."]
}

test "the paragraphs in which an occurrence stays are left out" {
  expect said_about("cat,cat,cat,cat", "dog,cat,cat,dog")
    == ["In paragraphs 1 and 4, for “cat”, wherever it occurs, substitute “dog”."]
  expect said_about("cat,".repeat(15) + "cat", "dog,".repeat(15) + "cat") == [
    "Throughout the regulation, except in paragraph 16, for “cat”, wherever it occurs, substitute “dog”.",
  ]
}

test "a change throughout covers the schedules, and one in just a schedule names it" {
  change = "for “trader”, wherever it occurs, substitute “seller”."
  expect said(trading, trading.replace("trader", "seller"))
    == ["Throughout the regulation, {change}"]
  conditions = trading_conditions.replace("trader", "seller")
  expect said(trading, trading_body + trading_fees + conditions) == ["In Schedule 2, {change}"]
  expect said(trading_conditions, conditions) == ["In Schedule 2, {change}"]

  edited = trading_body.replace("trader", "seller") + trading_fees + trading_conditions
  expect said(trading, edited) == ["In paragraphs 1 and 2, {change}"]
  var chosen = Choices {}
  choose(edit chosen, trading, edited, "Throughout")
  expect said(trading, edited, chosen)
    == ["Throughout the regulation, except in Schedule 2, {change}"]
}

test "a schedule's heading doesn't alter an instruction that doesn't match it" {
  body = "1. See Schedule 2 now.\n2. Sit.\n"
  original =
    "{body}SCHEDULE 2 Fees\n1. See Schedule 2 now.\n2. See Schedule 2 now.\n3. Pay in 2 days."
  expect said(original, original.replace("2 now", "4 now"))
    == ["In Schedule 2 and paragraph 1, for “2 now”, wherever it occurs, substitute “4 now”."]
}

test "words that are in a schedule's heading too aren't changed throughout" {
  body = "1. See Schedule 3.\n2. Fees are in Schedule 3.\n3. Forms are in Schedule 3.\n"
  (edited, rule) = (body.replace("Schedule", "Annex"), "\n1. Forms are in writing.")
  change = "for “Schedule”, wherever it occurs, substitute “Annex”."
  expect said("{body}Schedule 3{rule}", "{edited}Schedule 3{rule}")
    == ["In paragraphs 1, 2 and 3, {change}"]
  expect said("{body}SCHEDULE 3{rule}", "{edited}SCHEDULE 3{rule}")
    == ["Throughout the regulation, {change}"]
}

test "a change to references doesn't renumber the schedule that they refer to" {
  original = """
    1. See Schedule 3 within 3 days.
    2. Fees are in Schedule 3.
    3. Forms are in Schedule 3.
    4. Areas are in Schedule 3.
    5. Tags are in Schedule 3, for 3 years.
    Schedule 2
    1. Old rules.
    Schedule 3
    1. Forms are in writing.
    """
  expect said(original, without(original, 6, 7).replace("Schedule 3", "Schedule 2")) == [
    "In paragraphs 1, 2, 3, 4 and 5, for “Schedule 3”, wherever it occurs, substitute “Schedule 2”.",
    "Omit Schedule 2.",
    "Renumber Schedule 3 as Schedule 2.",
  ]
}

test "a longer quotation is used if it has changed everywhere" {
  expect said_about("big cat,big cat and wild cat,big cat", "big dog,big dog and wild cat,big dog")
    == ["Throughout the regulation, for “big cat”, wherever it occurs, substitute “big dog”."]
}

test "words that are swapped aren't swapped back" {
  expect said_about("cat,cat,dog,dog", "dog,dog,cat,cat") == [
    "In paragraphs 1 and 2, for “cat”, wherever it occurs, substitute “dog”.",
    "In paragraphs 3 and 4, for “dog”, wherever it occurs, substitute “cat”.",
  ]
}

test "repeats in sub-paragraphs cite their paragraph" {
  expect said(list, list.replace(" a ", " one "))
    == ["In paragraph 2, for “a”, wherever it occurs, substitute “one”."]
}

test "a repeat is combined in a line that begins with a letter and a numeral" {
  original = "1. Bring—\n(a)(i) one lead for the cat;\n(ii) one bowl for the cat."
  expect said(original, original.replace("cat", "dog"))
    == ["In paragraph 1(a), for “cat”, wherever it occurs, substitute “dog”."]
}

// Each "cat" that the drafter changed becomes "dog", which the original doesn't have.
test "wherever is never said of a paragraph in which an occurrence stays" (seed: u64) {
  var rng = random.new(seed), original = List<Text>(), edited = List<Text>()
  for n in 0..1 + rng.below(9) {
    start = if n == 0 or rng.below(2) == 0 {
      "{n + 1}. Rule {n}"
    } else {
      "({Char(u8(97 + n))}) rule {n}"
    }

    var before = start, after = start
    for _ in 0..rng.below(9) {
      word = ["cat", "cat", "the", "big", "cats", "shall"][rng.below(6)]
      before.add(" {word}")
      after.add(" {if word == "cat" and rng.below(5) > 0 { "dog" } else { word }}")
    }

    original.push(before)
    edited.push(after)
  }

  made = composed(original, edited)
  expect_exact(made, original, edited)
  for entry in made.entries {
    if entry.instruction is :amend_words(amendment) and amendment.which is :wherever {
      expect amendment.scope.occurrences(Regulation.new(edited), amendment.quoted).is_empty()
    }
  }
}

// Follows the English of the instructions. Returns how many said "wherever it occurs".
fn expect_only_her_changes(made: CheckedList, drawn: Renaming) -> Size {
  var text = Regulation.new(drawn.original), count: Size = 0
  for entry in made.entries {
    given = reader.read(entry.text())
    if given is :amend_words(amendment) and amendment.which is :wherever {
      count += 1

      // Each occurrence that it covers is at a spot that she changed, or reaches into one.
      for place in amendment.scope.occurrences(text, amendment.quoted) {
        expect drawn.spots.any(spot => {
          spot.before != spot.after
            and spot.span_in(text.lines[place.line]) is some((start, end))
            and start < place.at + amendment.quoted.size
            and place.at < end
        })
      }
    }

    // Nothing that she left is touched even for a moment, and nothing is changed twice.
    given.apply(edit text)
    for spot in drawn.spots {
      if spot.words_in(text.lines) is some(words) {
        expect words == spot.before or words == spot.after
      }
    }
  }

  expect text.lines == drawn.edited
  count
}

test "wherever covers only what she changed, whatever the change and whatever is chosen" (
  seed: u64,
) {
  var rng = random.new(seed), chosen = Choices {}
  drawn = renamings.drawn(edit rng)
  for _ in 0..5 {
    made = composed(drawn.original, drawn.edited, chosen)
    _ = expect_only_her_changes(made, drawn)
    kind = mostly_methods(edit rng)
    _ = choose_any(edit chosen, made.entries, kind, edit rng)
  }
}

test "the drawn renamings are often amended with wherever" {
  var rng = random.new(1), count = 0
  for _ in 0..40 {
    drawn = renamings.drawn(edit rng)
    count += expect_only_her_changes(composed(drawn.original, drawn.edited), drawn)
  }

  expect count >= 40
}
