import random
import ./choices { Choices }
import ./composing { choose_any, composed, said }
import ./instruction { Instruction }
import ./lines
import ./reader
import ./rising

// A reader who remembers where each line came from, as its line in the original, or else as a
// number beyond those.
type Memory {
  original: Regulation,
  text: Regulation,
  origins: List<Size>,
  next: Size,
  substituted: Set<Size> = Set(),
}

// Where a numbered paragraph is: its full number, and the origins of the lines that it's under.
data Standing { full: Text, under: List<Size> }

// Returns the standing of each numbered paragraph, by its line's origin and how many paragraphs
// come before it in that line.
fn Memory.standings(self) -> Map<(Size, Size), Standing> {
  var found = Map<(Size, Size), Standing>()
  for line, origin in @origins {
    for position, index in @text.started_by(line) {
      number = @text.paragraphs[index].number else continue
      var under = List<Size>(), at = index
      while not is_main(@text.paragraphs[at]) and @text.paragraphs[at].parent is some(parent) {
        under.push(@origins[@text.paragraphs[parent].start])
        at = parent
      }

      found[(origin, position)] = Standing { full: number.full, under }
    }
  }

  found
}

fn is_main(paragraph: outline.Paragraph) -> Bool {
  paragraph.number is some(number) and not number.full.has('(')
}

fn Memory.follow(edit self, given: Instruction, edited: Regulation) {
  (before, earlier) = (@standings(), copy @origins)
  if given is :replace(:whole(citation), lines) {
    @expect_intact(@text.find(citation), is_omitted: lines.is_empty())
  }

  if given is :replace(_, [_, ..]) { @substituted.add(@origins[given.effect(@text)[0].start]) }

  // These are the lines that the instruction says are to have another number.
  renumbered: List<Size> = match given {
    :renumber(citation, _) | :replace(:opening(citation), [_, ..]) => {
      cited = @text.find(citation)
      @origins[cited.start..cited.end]
    }
    else => []
  }

  if given is not :amend_words(_) | :add_words(_, _, _) | :renumber(_, _) {
    for splice in given.effect(@text) {
      fresh = List.filled_by(splice.lines.size, at => Size(@next + at))
      @origins.replace_range(splice.start, splice.end, fresh)
      @next += fresh.size
    }
  }

  given.apply(edit @text)
  for key, now in @standings() {
    if before.get(key)?.full != now.full { @expect_no_stranger(key.0, edited) }
    was = before.get(key) else continue
    expect now.full == was.full or renumbered.has(key.0)
    expect now.under.filter(line => earlier.has(line))
      == was.under.filter(line => @origins.has(line))
    expect now.under.all(line => earlier.has(line)) == was.under.all(line => @origins.has(line))
  }
}

// No numbered line or definition that the paragraph had in the original has been substituted, or
// taken out at all unless the rest is to be omitted too.
fn Memory.expect_intact(self, cited: outline.Paragraph, is_omitted: Bool) {
  for was in @original.paragraphs {
    if was.start != @origins[cited.start] or was.number?.mark != cited.number?.mark { continue }
    for inner in @original.paragraphs {
      if was.start < inner.start < was.end and (inner.number is not none or inner.is_definition()) {
        expect @origins.has(inner.start) or is_omitted and not @substituted.has(inner.start)
      }
    }
  }
}

// A line that has just been numbered 4.1 isn't away from the paragraph 4 that there is, unless the
// drafter left it so.
fn Memory.expect_no_stranger(self, origin: Size, edited: Regulation) {
  line = @origins.find(origin) else panic("the line is there")
  paragraph = @text.paragraphs[@text.started_by(line)[0]]
  number = paragraph.number else return
  (outer, some(_)) = number.full.cut_last('.') else return
  if is_main(paragraph)
      and is_loose(@text, paragraph)
      and not edited.paragraphs.any(
        one => one.number?.full == number.full and is_loose(edited, one)
      ) {
    expect @text.lines_numbered(outline.Number { ..number, full: outer }).is_empty()
  }
}

fn is_loose(text: Regulation, paragraph: outline.Paragraph) -> Bool {
  text.paragraphs[paragraph.parent else return true].is_schedule()
}

// A decimal such as 4.1 isn't read as part of its paragraph while just one of them is renumbered.
// So if it's never set out, it's judged by where it ends up.
fn Memory.expect_decimals_in_place(self) {
  for line, origin in @origins {
    now = @text.paragraphs[@text.started_by(line)[0]]
    if origin >= @original.lines.size or not is_main(now) { continue }
    was = @original.paragraphs[@original.started_by(origin)[0]]
    expect (was.parent is none) == (now.parent is none)
    (some(old_parent), some(new_parent)) = (was.parent, now.parent) else continue
    (first, last) =
      (@original.paragraphs[old_parent].start, @origins[@text.paragraphs[new_parent].start])
    expect first == last or not @origins.has(first) and last >= @original.lines.size
  }
}

fn expect_parts_stay(original: [Text], edited: [Text], edit rng: random.Rng) {
  var chosen = Choices {}
  for _ in 0..4 {
    made = composed(original, edited, chosen)
    var memory = Memory {
      original: Regulation.new(original),
      text: Regulation.new(original),
      origins: List.filled_by(original.size, at => at),
      next: original.size,
    }

    for entry in made.entries {
      memory.follow(reader.read(entry.text()), Regulation.new(edited))
    }

    memory.expect_decimals_in_place()
    _ = choose_any(edit chosen, made.entries, :method, edit rng) else return
  }
}

test "a numbered line stays under its parent until it's set out, whatever is chosen" (seed: u64) {
  var rng = random.new(seed)
  for _ in 0..5 {
    (original, edited) = rising.texts(edit rng)
    expect_parts_stay(original, edited, edit rng)
    expect_parts_stay(original, rising.texts(edit rng).1, edit rng)
  }
}

// Once the last (i) has been substituted, (d)(i) seems to go on past its own passage.
test "a paragraph isn't taken apart while a substitution has made it seem longer" (seed: u64) {
  original = "(d) must warden pay—\n(i) court;\n(2) warden;\n(i) must;"
  edited = "(h)the must warden;\n(1) pay;\n(i)cat warden;\nProvided licence—"
  var rng = random.new(seed)
  expect_parts_stay(lines.of(original), lines.of(edited), edit rng)
  expect said(original, edited)
    == ["Omit paragraph (d).", "For paragraph (i), substitute— / {edited.replace("\n", " / ")}"]
}
