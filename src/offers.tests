import random
import ./checked_list { CheckedList }
import ./composing { choose, choose_any, composed, expect_exact, said }
import ./fixtures { list, notices }
import ./lines
import ./samples

test "a chosen phrasing lasts through other edits" {
  var chosen = Choices {}
  edited = notices.replace("notice to the owner", "notice in writing to the owner")
  choose(edit chosen, notices, edited, "after the second")
  choose(edit chosen, notices, edited, "add “in writing”")
  expect said(notices, edited.replace("keeper", "finder"), chosen) == [
    "In paragraph 4, for “keeper”, substitute “finder”.",
    "In paragraph 4, add “in writing” after the second occurrence of “notice”.",
  ]
}

test "a chosen phrasing lasts when another edit changes the usual one" {
  var chosen = Choices {}
  edited = notices.replace("notice to the owner", "notice in writing to the owner")
  choose(edit chosen, notices, edited, "after the second")
  expect said(notices, edited.replace("council must", "council may"), chosen) == [
    "In paragraph 4, for “council must”, substitute “council may”.",
    "In paragraph 4, after the second occurrence of “notice”, insert “in writing”.",
  ]
}

// Returns each instruction that could be put in these words, as it's now put.
fn that_could_say(words: Str, made: CheckedList) -> List<Text> {
  made.entries.filter_map(entry => {
    if entry.offers.any(offer => offer.label == words) { entry.text() } else { none }
  })
}

test "whatever she edits next, her last choice is used for as long as it's on offer" (seed: u64) {
  var rng = random.new(seed)
  var chosen = Choices {}
  var words = notices.split(' ').map(word => Text(word))
  (original, first) = (lines.of(notices), 1 + rng.below(words.size - 1))
  words.insert(first, "also")
  var wanted = ""
  for _ in 0..=rng.below(3) {
    entries = composed(original, [words.join(" ")], chosen).entries
    wanted = choose_any(edit chosen, entries[..1], :wording, edit rng)?.label else return
  }

  for at in 1..words.size {
    later = (words[..at] + ["other"] + words[at + 1..]).join(" ")
    expect that_could_say(wanted, composed(original, [later], chosen)).all(now => now == wanted)
  }
}

test "a line or a paragraph can be replaced, and then amended piecemeal again" {
  var chosen = Choices {}
  edited = list.replace("bowl.", "bowl; and\n(c) food.")
  choose(edit chosen, list, edited, "Replace paragraph 2(b) as")
  expect said(list, edited, chosen)[0] == "For paragraph 2(b), substitute— / (b) a bowl; and"
  choose(edit chosen, list, edited, "Replace paragraph 2 as")
  expect said(list, edited, chosen).size == 1
  for _ in 0..2 { choose(edit chosen, list, edited, "one at a time") }
  expect said(list, edited, chosen) == said(list, edited)
}

test "repeats can be separated, and combined again" {
  var chosen = Choices {}
  edited = list.replace(" a ", " one ")
  choose(edit chosen, list, edited, "its own instruction")
  expect said(list, edited, chosen) == [
    "In paragraph 2(a), for “a”, substitute “one”.",
    "In paragraph 2(b), for “a”, substitute “one”.",
  ]
  choose(edit chosen, list, edited, "Combine")
  expect said(list, edited, chosen) == said(list, edited)
}

test "every instruction has another phrasing, and any choices give the edited text" (seed: u64) {
  sample = samples.seeded(seed)
  (original, edited) = (sample.original(), sample.edited())
  var rng = random.new(seed), chosen = Choices {}, made = composed(original, edited)
  for _ in 0..12 {
    expect made.entries.all(entry => entry.offers.any(offer => offer.label != entry.text()))
    at = rng.below(max(made.entries.size, 1))
    offer =
      choose_any(edit chosen, made.entries[at..].first_items(1), :either, edit rng) else return
    made = composed(original, edited, chosen)
    expect_exact(made, original, edited)
    if offer.choice is :wording(_, _) { expect made.entries[at].text() == offer.label }
  }
}
