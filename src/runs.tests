import random
import ./checked_list { Entry }
import ./choices { Choice, Choices }
import ./composing { choose_any, composed, said }
import ./lines
import ./reader
import ./rising
import ./samples

fn english(entries: [Entry]) -> List<Text> { entries.map(entry => entry.text()) }

// A regulation that's drafted from the top down, with the list that a drafter would write for the
// paragraphs that she deletes from it.
data Deletions { original: List<Text> = [], edited: List<Text> = [], wanted: List<Text> = [] }

const levels: List<List<Text>> = [
  ["A", "B", "C", "D"],
  ["8", "9", "9A", "10", "11"],
  ["(1)", "(2)", "(3)", "(4)"],
  ["(za)", "(a)", "(b)", "(c)", "(d)"],
]

// Each line has words of its own, and enough of them that no paragraph is replaced whole.
fn Deletions.add_line(edit self, label: Str, is_deleted: Bool) {
  line = "{label} {"rule{@original.size} ".repeat(10)}applies—"
  if not is_deleted { @edited.push(line) }
  @original.push(line)
}

// Level 0 is the schedules. `parent` is the full number above, and `home` is its schedule's name.
fn Deletions.add_list(
  edit self,
  level: Size,
  parent: Str,
  home: Str,
  is_deleted: Bool,
  edit rng: random.Rng,
) {
  var gone = List<Text>()
  noun = if level == 0 { "Schedule" } else { "paragraph" }
  for own in levels[level].first_items(rng.below(6)) {
    goes = is_deleted or rng.below(2) == 0
    if not goes { @omit(noun, parent, replace(edit gone, []), home) }
    if goes and not is_deleted { gone.push(own) }
    @add_line(["SCHEDULE {own}", "{own}.", own, own][level], goes)
    if level == 0 {
      @add_list(1, "", " of Schedule {own}", goes, edit rng)
    } else if level + 1 < levels.size and rng.below(2) == 0 {
      @add_list(level + 1, "{parent}{own}", home, goes, edit rng)
    }
  }

  @omit(noun, parent, gone, home)
}

fn Deletions.omit(edit self, noun: Str, parent: Str, gone: [Text], home: Str) {
  @wanted.push(match gone {
    [] => return
    [only] => "Omit {noun} {parent}{only}{home}."
    [first, second] => "Omit {noun}s {parent}{first} and {second}{home}."
    else => "Omit {noun}s {parent}{gone[0]} to {gone[gone.size - 1]}{home}."
  })
}

test "the deleted neighbours of each list are omitted together, and no others are" (seed: u64) {
  var rng = random.new(seed), drawn = Deletions {}
  for level in [1, 0] { drawn.add_list(level, "", "", false, edit rng) }
  expect english(composed(drawn.original, drawn.edited).entries) == drawn.wanted
}

test "of the paragraphs that are replaced together, only deleted ones make a run" {
  original = "2. Bring—\n(a) a lead;\n(b) a bowl;\n3. Sit.\n3A. Stay.\n4. Wash—\n(a) a bed."
  edited = "3. Bring—\n(a) a lead;\n4. Clean—\n(a) a bowl;\n(b) a bed."
  expect said(original, edited) == [
    "Omit paragraph 2.",
    "Omit paragraphs 3 and 3A.",
    "For paragraph 4, substitute— / {edited.replace("\n", " / ")}",
  ]
}

test "a run isn't separated along with another that lay inside it" {
  kept = lines.of("1. Rules\n(3) Sit—\n(i) here;")
  original =
    kept + lines.of("(5) Stay;\nand then.\n(a) eat;\n(c) drink;\nand so.\n(6) Heel;\n(7) Fetch.")
  together = composed(original, kept).entries
  expect english(together) == ["Omit paragraphs 1(a) and (c).", "Omit paragraphs 1(5) to (7)."]
  var chosen = Choices {}
  chosen.make(other_way(together[0]))
  expect english(composed(original, kept, chosen).entries)
    == ["Omit paragraph 1(a).", "Omit paragraph 1(c).", "Omit paragraphs 1(5) to (7)."]
}

// Returns two texts of any shape, the second of which lacks a few stretches of lines.
fn with_deletions(edit rng: random.Rng) -> (List<Text>, List<Text>) {
  sample = samples.seeded(u64(rng.below(1_000_000)))
  (original, altered) = if rng.below(4) == 0 {
    (sample.original(), sample.edited())
  } else {
    rising.texts(edit rng)
  }

  var edited = if rng.below(2) == 0 { copy original } else { altered }
  for _ in 0..=rng.below(2) {
    start = rng.below(edited.size + 1)
    edited.remove_range(start, min(start + 2 + rng.below(20), edited.size))
  }

  (original, edited)
}

fn text_after(original: [Text], all: [Entry]) -> List<Text> {
  var text = Regulation.new(original)
  for entry in all { reader.read(entry.text()).apply(edit text) }
  text.lines
}

// Returns the choice that an entry offers between a run and separate instructions.
fn other_way(entry: Entry) -> Choice {
  entry.offers.first_where(offer => offer.choice is :omit_separately(_, _))?.choice
    else panic("{entry.text()} offers no other way")
}

// Separates each run in turn, and chooses it again. Returns how many there were.
fn expect_runs_come_back(edit rng: random.Rng) -> Size {
  (original, edited) = with_deletions(edit rng)
  var chosen = Choices {}, count: Size = 0
  for _ in 0..rng.below(4) {
    _ = choose_any(edit chosen, composed(original, edited, chosen).entries, :either, edit rng)
  }

  together = composed(original, edited, chosen).entries
  expect text_after(original, together) == edited
  for at, entry in together {
    if entry.instruction is not :omit_run(_) { continue }
    count += 1
    chosen.make(other_way(entry))
    apart = composed(original, edited, chosen).entries
    end = at + 1 + apart.size - together.size
    expect end >= at + 2
    expect apart[at..end].all(one => one.instruction is :replace(:whole(_), []))
    expect english(apart[..at] + [entry] + apart[end..]) == english(together)
    expect text_after(original, apart[..end]) == text_after(original, together[..at + 1])
    chosen.make(other_way(apart[at + rng.below(end - at)]))
    expect english(composed(original, edited, chosen).entries) == english(together)
  }

  count
}

test "any run can be separated and chosen again, and the rest of the list stays" (seed: u64) {
  var rng = random.new(seed)
  for _ in 0..5 { _ = expect_runs_come_back(edit rng) }
}

test "those drawn texts often have runs" {
  var rng = random.new(1), count = 0
  for _ in 0..100 { count += expect_runs_come_back(edit rng) }
  expect count >= 25
}
