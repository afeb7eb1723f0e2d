import random
import ./checked_list { Entry }
import ./choices { Choice, Choices }
import ./composing { choose, choose_any, composed, said }
import ./fixtures { licences, licences_numbered, strays, without }
import ./lines
import ./reader
import ./rising
import ./samples

test "a run can be said plainly, or as separate instructions and then as a run again" {
  var chosen = Choices {}
  edited = without(strays, 3, 11)
  expect said(strays, edited) == ["Omit paragraphs 3 to 5."]
  choose(edit chosen, strays, edited, "separate")
  expect said(strays, edited, chosen)
    == ["Omit paragraph 3.", "Omit paragraph 4.", "Omit paragraph 5."]
  choose(edit chosen, strays, edited, "Omit paragraphs 3 to 5.")
  expect said(strays, edited, chosen) == ["Omit paragraphs 3 to 5."]
  choose(edit chosen, strays, edited, "Delete")
  expect said(strays, edited, chosen) == ["Delete paragraphs 3 to 5."]
}

test "a choice of separate instructions follows its own run as that grows or shrinks" {
  var chosen = Choices {}
  choose(edit chosen, strays, without(strays, 11, 12), "separate")
  expect said(strays, without(without(strays, 12, 13), 1, 2), chosen)
    == ["Omit paragraphs 1 and 2.", "Omit paragraph 6.", "Omit paragraph 7."]
}

test "two neighbours are joined by and, and paragraphs that aren't neighbours stay apart" {
  expect said(strays, without(strays, 11, 12)) == ["Omit paragraphs 5 and 6."]
  expect said(strays, without(without(strays, 11, 13), 2, 2))
    == ["Omit paragraph 2.", "Omit paragraphs 5 to 7."]
  expect said(strays, without(without(strays, 11, 11), 2, 2))
    == ["Omit paragraph 2.", "Omit paragraph 5."]
}

test "the last of a run is given by its own number" {
  expect said(strays, without(strays, 6, 8)) == ["Omit paragraphs 4(1)(b) to (d)."]
  expect said(strays, without(strays, 7, 8).replace("(e)", "(c)"))
    == ["Omit paragraphs 4(1)(c) and (d).", "Renumber paragraph 4(1)(e) as (c)."]
  expect said("4. Rules\n4.9 Sit.\n4.10 Stay.", "4. Rules") == ["Omit paragraphs 4.9 and 4.10."]
}

test "paragraphs move down into the gap that a run leaves, one by one" {
  expect said(strays, without(strays, 2, 11).replace("6.", "2.").replace("7.", "3."))
    == ["Omit paragraphs 2 to 5.", "Renumber paragraph 6 as 2.", "Renumber paragraph 7 as 3."]
}

test "a definition's items make a run, but definitions don't" {
  original = """
    2. In these Regulations—
    “pitch” means a place for trading;
    “stall” means a table;
    “trader” means a person who—
    (a) sells goods;
    (b) offers goods;
    (c) hires out goods; or
    (d) supplies services.
    """
  expect said(original, without(original, 5, 6))
    == ["Omit paragraphs (a) and (b) of the definition of “trader” in paragraph 2."]
  expect said(original, without(original, 2, 3)) == [
    "Omit the definition of “pitch” in paragraph 2.",
    "Omit the definition of “stall” in paragraph 2.",
  ]
}

test "a run's schedule is named once, and whole schedules make a run too" {
  (edited, run) = (without(licences, 4, 6), "Omit paragraphs 2 to 4 of Schedule 1.")
  expect said(licences, edited) == [run]
  expect said(licences, edited.replace("£40", "£45"))
    == ["In paragraph 1 of Schedule 1, for “£40”, substitute “£45”.", run]
  expect said(licences, without(licences, 7, 10)) == ["Omit Schedules 2 and 3."]
  expect said(licences, without(licences, 2, 10)) == ["Omit Schedules 1 to 3."]
  expect said(licences_numbered("I", "II", "III"), without(licences, 2, 10))
    == ["Omit Schedules I to III."]
}

test "a run keeps to one list" {
  expect said(strays, without(strays, 8, 12))
    == ["Omit paragraphs 4(1)(d) and (e).", "Omit paragraph 4(2).", "Omit paragraphs 5 and 6."]
  expect said("1. Sit.\n2. Stay.\nSCHEDULE 3\nSCHEDULE 4", "1. Sit.")
    == ["Omit paragraph 2.", "Omit Schedules 3 and 4."]
  expect said("1. Sit—\n(a) here;\n1.1 Stay.\n1.2 Heel.", "1. Sit—")
    == ["Omit paragraph 1(a).", "Omit paragraphs 1.1 and 1.2."]
}

test "a range takes in the deleted headings between its ends, and no others" {
  original = "1. Sit.\nFees\n2. Pay.\nLeads\n3. Heel.\n4. Stay.\nToys\n5. Fetch."
  expect said(original, without(original, 2, 7))
    == ["Omit the heading “Fees”.", "Omit paragraphs 2 to 4.", "Omit the heading “Toys”."]
  expect said(original, without(original, 3, 5))
    == ["Omit paragraph 2.", "Omit the heading “Leads”.", "Omit paragraph 3."]
  expect said(original, without(without(original, 5, 6), 3, 3))
    == ["Omit paragraph 2.", "Omit paragraphs 3 and 4."]
}

test "a range never takes in a definition, or a schedule that its numbers wouldn't name" {
  original = "1. Rules\n(1) Sit.\n“dog” means a hound.\n(2) Stay.\n(3) Heel."
  expect said(original, "1. Rules") == [
    "Omit paragraph 1(1).",
    "Omit the definition of “dog” in paragraph 1.",
    "Omit paragraphs 1(2) and (3).",
  ]
  expect said(licences_numbered("1", "", "3"), without(licences, 2, 10))
    == ["Omit Schedule 1.", "Omit the Schedule.", "Omit Schedule 3."]
  expect said(licences_numbered("1", "7", "3"), without(licences, 2, 10))
    == ["Omit Schedules 1 and 7.", "Omit Schedule 3."]
}

test "a run has no doubled number, and doesn't go on into a part that starts again" {
  original = "1. Sit.\n2. Stay.\n3. Heel.\n4. Fetch.\nPART 2\n1. Pay.\n2. Wait."
  expect said(original, "") == [
    "Omit the first paragraph numbered 1.",
    "Omit the first paragraph numbered 2.",
    "Omit paragraphs 3 and 4.",
    "Omit the heading “PART 2”.",
    "Omit paragraphs 1 and 2.",
  ]

  // Once the first 2 has gone, the second has its number to itself.
  expect said("1. Sit.\n2. Stay.\n2. Heel.\n3. Fetch.", "")
    == ["Omit paragraph 1.", "Omit the first paragraph numbered 2.", "Omit paragraphs 2 and 3."]
}

test "a run is split around a paragraph that has been renumbered into it" {
  original = """
    1. A dog.
    2. The fee is £15.
    3. A dog must wear a tag.
    5. A warden may seize a stray.
    6. The council keeps a register.
    """
  added = "2. Dogs are counted yearly.\n3. Each count is published."
  expect said(original, "1. A dog.\n{added}\n4. The fee is £15.") == [
    "Renumber paragraph 2 as 4.",
    "Omit paragraph 3.",
    "Omit paragraphs 5 and 6.",
    "After paragraph 1, insert— / {added.replace("\n", " / ")}",
  ]
  expect said(original, without(original, 3, 5)) == ["Omit paragraphs 3 to 6."]
}

test "a run of schedules or of items is split around one that has been renumbered into it" {
  original = "1. A dog.\nSCHEDULE 1 Fees\nSCHEDULE 2 Tags\nSCHEDULE 4 Forms\nSCHEDULE 5 Areas"
  expect said(original, "1. A dog.\nSCHEDULE 3 Fees")
    == ["Renumber Schedule 1 as Schedule 3.", "Omit Schedule 2.", "Omit Schedules 4 and 5."]
  head = "1. A keeper who walks a dog in a park must bring with her—\n"
  expect said("{head}(a) a lead;\n(b) food;\n(c) water;\n(e) soap;", "{head}(d) a lead;")
    == ["Renumber paragraph 1(a) as (d).", "Omit paragraphs 1(b) and (c).", "Omit paragraph 1(e)."]
}

test "a run is split around a number that stays, wherever that is on the page" {
  original = """
    1. A dog.
    2. The fee is £15.
    3. A dog must wear a tag.
    4. A warden may seize a stray.
    2A. The council keeps a register.
    """
  expect said(original, without(original, 2, 4))
    == ["Omit paragraph 2.", "Omit paragraphs 3 and 4."]

  // Nor does it take in a line whose number is outside it.
  expect said("3. Sit.\n5A. Stay.\n5. Heel.", "")
    == ["Omit paragraphs 3 and 5A.", "Omit paragraph 5."]
}

test "one half of a split run can be separated, and the other stays" {
  original = """
    1. A dog.
    2. The fee is £15.
    3. A dog must wear a tag.
    4. A warden may seize a stray.
    5. The council keeps a register.
    6. An appeal lies to the court.
    """
  edited = "1. A dog.\n4A. The fee is £15."
  first: List<Text> = ["Renumber paragraph 2 as 4A.", "Omit paragraphs 3 and 4."]
  expect said(original, edited) == first + ["Omit paragraphs 5 and 6."]

  var chosen = Choices {}
  offers = composed(lines.of(original), lines.of(edited)).entries[2].offers
  chosen.make(
    offers.first_where(offer => offer.label.contains("separate"))?.choice else panic("no offer")
  )
  expect said(original, edited, chosen) == first + ["Omit paragraph 5.", "Omit paragraph 6."]
}

fn english(entries: [Entry]) -> List<Text> { entries.map(entry => entry.text()) }

// A regulation that's drafted from the top down, with the list that a drafter would write for the
// paragraphs that she deletes from it.
data Deletions { original: List<Text> = [], edited: List<Text> = [], wanted: List<Text> = [] }

const levels: List<List<Text>> = [
  ["A", "B", "C", "D"],
  ["8", "9", "9A", "10", "11"],
  ["(1)", "(2)", "(3)", "(4)"],
  ["(za)", "(a)", "(b)", "(c)", "(d)"],
]

// Each line has words of its own, and enough of them that no paragraph is replaced whole.
fn Deletions.add_line(edit self, label: Str, is_deleted: Bool) {
  line = "{label} {"rule{@original.size} ".repeat(10)}applies—"
  if not is_deleted { @edited.push(line) }
  @original.push(line)
}

// Level 0 is the schedules. `parent` is the full number above, and `home` is its schedule's name.
fn Deletions.add_list(
  edit self,
  level: Size,
  parent: Str,
  home: Str,
  is_deleted: Bool,
  edit rng: random.Rng,
) {
  var gone = List<Text>()
  noun = if level == 0 { "Schedule" } else { "paragraph" }
  for own in levels[level].first_items(rng.below(6)) {
    goes = is_deleted or rng.below(2) == 0
    if not goes { @omit(noun, parent, replace(edit gone, []), home) }
    if goes and not is_deleted { gone.push(own) }
    @add_line(["SCHEDULE {own}", "{own}.", own, own][level], goes)
    if level == 0 {
      @add_list(1, "", " of Schedule {own}", goes, edit rng)
    } else if level + 1 < levels.size and rng.below(2) == 0 {
      @add_list(level + 1, "{parent}{own}", home, goes, edit rng)
    }
  }

  @omit(noun, parent, gone, home)
}

fn Deletions.omit(edit self, noun: Str, parent: Str, gone: [Text], home: Str) {
  @wanted.push(match gone {
    [] => return
    [only] => "Omit {noun} {parent}{only}{home}."
    [first, second] => "Omit {noun}s {parent}{first} and {second}{home}."
    else => "Omit {noun}s {parent}{gone[0]} to {gone[gone.size - 1]}{home}."
  })
}

test "the deleted neighbours of each list are omitted together, and no others are" (seed: u64) {
  var rng = random.new(seed), drawn = Deletions {}
  for level in [1, 0] { drawn.add_list(level, "", "", false, edit rng) }
  expect english(composed(drawn.original, drawn.edited).entries) == drawn.wanted
}

test "of the paragraphs that are replaced together, only deleted ones make a run" {
  original = "2. Bring—\n(a) a lead;\n(b) a bowl;\n3. Sit.\n3A. Stay.\n4. Wash—\n(a) a bed."
  edited = "3. Bring—\n(a) a lead;\n4. Clean—\n(a) a bowl;\n(b) a bed."
  expect said(original, edited) == [
    "Omit paragraph 2.",
    "Omit paragraphs 3 and 3A.",
    "For paragraph 4, substitute— / {edited.replace("\n", " / ")}",
  ]
}

test "a run isn't separated along with another that lay inside it" {
  kept = lines.of("1. Rules\n(3) Sit—\n(i) here;")
  original =
    kept + lines.of("(5) Stay;\nand then.\n(a) eat;\n(c) drink;\nand so.\n(6) Heel;\n(7) Fetch.")
  together = composed(original, kept).entries
  expect english(together) == ["Omit paragraphs 1(a) and (c).", "Omit paragraphs 1(5) to (7)."]
  var chosen = Choices {}
  chosen.make(other_way(together[0]))
  expect english(composed(original, kept, chosen).entries)
    == ["Omit paragraph 1(a).", "Omit paragraph 1(c).", "Omit paragraphs 1(5) to (7)."]
}

// Returns two texts of any shape, the second of which lacks a few stretches of lines.
fn with_deletions(edit rng: random.Rng) -> (List<Text>, List<Text>) {
  sample = samples.seeded(u64(rng.below(1_000_000)))
  (original, altered) = if rng.below(4) == 0 {
    (sample.original(), sample.edited())
  } else {
    rising.texts(edit rng)
  }

  var edited = if rng.below(2) == 0 { copy original } else { altered }
  for _ in 0..=rng.below(2) {
    start = rng.below(edited.size + 1)
    edited.remove_range(start, min(start + 2 + rng.below(20), edited.size))
  }

  (original, edited)
}

fn text_after(original: [Text], all: [Entry]) -> List<Text> {
  var text = Regulation.new(original)
  for entry in all { reader.read(entry.text()).apply(edit text) }
  text.lines
}

// Returns the choice that an entry offers between a run and separate instructions.
fn other_way(entry: Entry) -> Choice {
  entry.offers.first_where(offer => offer.choice is :omit_separately(_, _))?.choice
    else panic("{entry.text()} offers no other way")
}

// Separates each run in turn, and chooses it again. Returns how many there were.
fn expect_runs_come_back(edit rng: random.Rng) -> Size {
  (original, edited) = with_deletions(edit rng)
  var chosen = Choices {}, count: Size = 0
  for _ in 0..rng.below(4) {
    _ = choose_any(edit chosen, composed(original, edited, chosen).entries, :either, edit rng)
  }

  together = composed(original, edited, chosen).entries
  expect text_after(original, together) == edited
  for at, entry in together {
    if entry.instruction is not :omit_run(_) { continue }
    count += 1
    chosen.make(other_way(entry))
    apart = composed(original, edited, chosen).entries
    end = at + 1 + apart.size - together.size
    expect end >= at + 2
    expect apart[at..end].all(one => one.instruction is :replace(:whole(_), []))
    expect english(apart[..at] + [entry] + apart[end..]) == english(together)
    expect text_after(original, apart[..end]) == text_after(original, together[..at + 1])
    chosen.make(other_way(apart[at + rng.below(end - at)]))
    expect english(composed(original, edited, chosen).entries) == english(together)
  }

  count
}

test "any run can be separated and chosen again, and the rest of the list stays" (seed: u64) {
  var rng = random.new(seed)
  for _ in 0..5 { _ = expect_runs_come_back(edit rng) }
}

test "the texts that are drawn with deletions often have runs" {
  var rng = random.new(1), count = 0
  for _ in 0..100 { count += expect_runs_come_back(edit rng) }
  expect count >= 25
}
