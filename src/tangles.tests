import random
import ./choices { Choices }
import ./composing { choose, choose_any, composed, said }
import ./fixtures { list }
import ./instruction { Instruction }
import ./lines
import ./reader
import ./rising

const one_list = "1. Bring—\n(a) a lead;\n(b) a bowl.\n2. Stay."

const two_lists = "1. Bring—\n(a) a lead;\n2. Wash—\n(a) a bowl.\n3. Stay."

test "a list that's split is set out, with the paragraph that takes its second half" {
  expect said(one_list, two_lists) == [
    "Renumber paragraph 2 as 3.",
    "For paragraph 1, substitute— / 1. Bring— / (a) a lead; / 2. Wash— / (a) a bowl.",
  ]
}

test "two lists that are joined are set out, whether or not a letter changes" {
  original = each(two_lists, two_lists.replace("(a) a bowl", "(a) the dog;\n(b) a bowl"))
  expect said(original, one_list) == [
    "Omit paragraph 1.",
    "For paragraph 2, substitute— / 1. Bring— / (a) a lead; / (b) a bowl.",
    "Renumber paragraph 3 as 2.",
  ]
}

test "a numeral that becomes a letter is set out, and is never a second letter (i)" {
  original = "1. Bring—\n(a) a lead of your own—\n(i) a collar;\n(h) a bowl;\n(i) a bed."
  expect said(original, original.replace("own—\n(i)", "own;\n(b)"))
    == ["For paragraph 1(a), substitute— / (a) a lead of your own; / (b) a collar;"]
}

test "paragraphs are replaced together if every order would double a number" {
  original = "1. Bring—\n(a) a lead;\n(b) a bowl;\n2. Wash—\n(a) a bed.\n3. Stay—\n(a) here."
  edited =
    "1. Bring—\n(a) a lead;\n2. Sit.\n3. Clean—\n(a) a bowl;\n(b) a bed.\n4. Stay—\n(a) here."
  expect said(original, edited) == [
    "Omit paragraph 1.",
    "Renumber paragraph 3 as 4.",
    "For paragraph 2, substitute— / 1. Bring— / (a) a lead; / 2. Sit. / 3. Clean— / (a) a bowl; / (b) a bed.",
  ]
}

test "a paragraph that only waits for tangled ones is just renumbered" {
  original =
    "1. Stay—\n(a) here.\n2. Bring—\n(a) a lead;\n(b) a bowl;\n3. Sit.\n4. Wash—\n(a) a bed."
  edited = "2. Stay—\n(a) here.\n3. Bring—\n(a) a lead;\n4. Clean—\n(a) a bowl;\n(b) a bed."
  expect said(original, edited) == [
    "Omit paragraph 2.",
    "Omit paragraph 3.",
    "For paragraph 4, substitute— / 3. Bring— / (a) a lead; / 4. Clean— / (a) a bowl; / (b) a bed.",
    "Renumber paragraph 1 as 2.",
  ]
}

test "sub-paragraphs are replaced together without the rest of their paragraph" {
  original = "1.—(1) Sit.\n(2) Bring—\n(a) a lead;\n(b) a bowl;\n(3) Wash—\n(a) a bed.\n(4) Stay."
  edited = original.replace("(b) a bowl;\n(3) Wash—\n(a)", "(3) Clean—\n(a) a bowl;\n(b)")
  expect said(original, edited) == [
    "Omit paragraph 1(2).",
    "For paragraph 1(3), substitute— / (2) Bring— / (a) a lead; / (3) Clean— / (a) a bowl; / (b) a bed.",
  ]

  var chosen = Choices {}
  choose(edit chosen, original, edited, "Replace paragraph 1 as")
  expect said(original, edited, chosen).size == 1
}

test "a paragraph is replaced if two of its letters are swapped" {
  expect said(list, "1. Sit.\n2. Bring—\n(b) a lead;\n(a) a bowl.\n3. Stay.")
    == ["For paragraph 2, substitute— / 2. Bring— / (b) a lead; / (a) a bowl."]
}

test "the whole text is replaced if swapped letters are in no paragraph" {
  expect said("(a) a lead;\n(b) a bowl.", "(b) a lead;\n(a) a bowl.")
    == ["Omit paragraph (a).", "For paragraph (b), substitute— / (b) a lead; / (a) a bowl."]
}

test "only the body or the schedule is replaced if it has swapped letters in no paragraph" {
  (before, after) = ("(a) a lead;\n(b) a bowl.", "(b) a lead;\n(a) a bowl.")
  original = "{before}\nSCHEDULE\n{before}"
  expect said(original, "{after}\nSCHEDULE\n{before}") == said(before, after)
  expect said(original, "{before}\nSCHEDULE\n{after}")
    == ["For the Schedule, substitute— / SCHEDULE / (b) a lead; / (a) a bowl."]
}

const register = "1. A keeper must register a dog.\n"

const tags =
  "{register}2. The fee is £15.\n3.—(1) A dog must wear a tag.\n(2) A warden may seize a stray."

test "a sub-paragraph never loses the line that has its parent's number" {
  expect said(tags, "{register}2. A warden may seize a stray.")
    == ["Omit paragraph 2.", "For paragraph 3, substitute— / 2. A warden may seize a stray."]
  expect said(tags, "{register}2.—(1) The fee is £15.\n(2) A warden may seize a stray.") == [
    "Omit paragraph 2.",
    "For paragraph 3, substitute— / 2.—(1) The fee is £15. / (2) A warden may seize a stray.",
  ]
  expect said(tags, tags.replace("2. The fee is £15.\n3.", "2."))
    == ["Omit paragraph 2.", "Renumber paragraph 3 as 2."]
}

test "a line isn't set down before its parent is there" {
  rest = "2. Dogs are counted yearly.\n3.—(1) Each tag has a number.\n(2) The fee is £15."
  expect said("{register}2. The fee is £15.", register + rest)
    == ["For paragraph 2, substitute— / {rest.replace("\n", " / ")}"]

  notice = """
    give the council, within 28 days—
    (i) the name of the dog;
    (ii) the address at which it is kept;
    """
  last = """
    (b) pay the fee;
    (c) control it, and so—
    (i) keep the dog on a lead in a park;
    (ii) muzzle it in a street.
    """
  expect said(
    "1. A keeper must—\n(a) pay the fee;\n(b) {notice}\n(c) keep the dog on a lead in a park.",
    "1. A keeper must—\n(a) {notice}\n{last}",
  )
    == [
      "Omit paragraph 1(a).",
      "Renumber paragraph 1(b) as (a).",
      "For paragraph 1(c), substitute— / {last.replace("\n", " / ")}",
    ]
}

test "a paragraph that's substituted whole isn't taken apart first" {
  (clean, duty) = ("1. A pitch must be kept clean.\n", "remove all waste from the pitch each day")
  original = """
    {clean}2. A stall must be safe.
    3. A trader must—
    (a) display the licence;
    (b) {duty};
    (c) keep a record of sales.
    """
  expect said(original, "{clean}2. A trader must {duty}.")
    == ["Omit paragraph 2.", "For paragraph 3, substitute— / 2. A trader must {duty}."]

  inside = each(
    "(a) the name;\n(b) the address; and\n(c) the date.",
    "“name” means a full name;\n“address” means a home address;\n“date” means the day of posting.",
  )
  form = "2. Schedule 3 sets out the form."
  expect said("{register}2. A notice must give—\n{inside}", register + form)
    == ["For paragraph 2, substitute— / {form}"]
}

test "a paragraph isn't omitted after one of its parts has been substituted" {
  (kept, moved) = ("1.—(1) Sit.\n(2) Stay.\n", "2.—(1) Keep it on a lead.")
  expect said("{kept}3.—(1) Heel.\n(2) Keep it on a lead.", kept + moved)
    == ["For paragraph 3, substitute— / {moved}"]
}

const particulars = "2. A notice must give—\n(a) the name;\n(b) the address; and\n(c) the date."

test "the paragraphs that are deleted after one that's substituted are still omitted by themselves" {
  expect said("{particulars}\n3. Sit.\n4. Stay.", "2. Schedule 3 sets out the form.") == [
    "For paragraph 2, substitute— / 2. Schedule 3 sets out the form.",
    "Omit paragraphs 3 and 4.",
  ]
}

test "a choice that has a paragraph replaced with its items can be taken back" {
  var chosen = Choices {}
  edited = "2. A notice must give details."
  choose(edit chosen, particulars, edited, "Replace the number and opening words")
  expect said(particulars, edited, chosen) == ["For paragraph 2, substitute— / {edited}"]
  choose(edit chosen, particulars, edited, "one at a time")
  expect said(particulars, edited, chosen) == said(particulars, edited)
  expect said(particulars, edited).size == 2
}

test "passages are merged if renumbering one before it's substituted would move an item out of it" {
  original = "(c) sit.\n(a)(v) stay.\n(3) heel—\n(x)(x) fetch.\n(h) beg.\n(y)(y) roll;\n(1) wait—"
  expect said(original, "(c) sit.\n(u)(v) lie down—\n(x)(x) fetch.\n(1) wait—") == [
    "Omit paragraph (a).",
    "Omit paragraph (h).",
    "For the first paragraph numbered (y), substitute— / (u)(v) lie down— / (x)(x) fetch. / (1) wait—",
  ]
}

// A reader who remembers where each line came from, as its line in the original, or else as a
// number beyond those.
type Memory {
  original: Regulation,
  text: Regulation,
  origins: List<Size>,
  next: Size,
  substituted: Set<Size> = Set(),
}

// Where a numbered paragraph is: its full number, and the origins of the lines that it's under.
data Standing { full: Text, under: List<Size> }

// Returns the standing of each numbered paragraph, by its line's origin and how many paragraphs
// come before it in that line.
fn Memory.standings(self) -> Map<(Size, Size), Standing> {
  var found = Map<(Size, Size), Standing>()
  for line, origin in @origins {
    for position, index in @text.started_by(line) {
      number = @text.paragraphs[index].number else continue
      var under = List<Size>(), at = index
      while not is_main(@text.paragraphs[at]) and @text.paragraphs[at].parent is some(parent) {
        under.push(@origins[@text.paragraphs[parent].start])
        at = parent
      }

      found[(origin, position)] = Standing { full: number.full, under }
    }
  }

  found
}

fn is_main(paragraph: outline.Paragraph) -> Bool {
  paragraph.number is some(number) and not number.full.has('(')
}

fn Memory.follow(edit self, given: Instruction, edited: Regulation) {
  (before, earlier) = (@standings(), copy @origins)
  if given is :replace(:whole(citation), lines) {
    @expect_intact(@text.find(citation), is_omitted: lines.is_empty())
  }

  if given is :replace(_, [_, ..]) { @substituted.add(@origins[given.effect(@text)[0].start]) }

  // These are the lines that the instruction says are to have another number.
  renumbered: List<Size> = match given {
    :renumber(citation, _) | :replace(:opening(citation), [_, ..]) => {
      cited = @text.find(citation)
      @origins[cited.start..cited.end]
    }
    else => []
  }

  if given is not :amend_words(_) | :add_words(_, _, _) | :renumber(_, _) {
    for splice in given.effect(@text) {
      fresh = List.filled_by(splice.lines.size, at => Size(@next + at))
      @origins.replace_range(splice.start, splice.end, fresh)
      @next += fresh.size
    }
  }

  given.apply(edit @text)
  for key, now in @standings() {
    if before.get(key)?.full != now.full { @expect_no_stranger(key.0, edited) }
    was = before.get(key) else continue
    expect now.full == was.full or renumbered.has(key.0)
    expect now.under.filter(line => earlier.has(line))
      == was.under.filter(line => @origins.has(line))
    expect now.under.all(line => earlier.has(line)) == was.under.all(line => @origins.has(line))
  }
}

// No numbered line or definition that the paragraph had in the original has been substituted, or
// taken out at all unless the rest is to be omitted too.
fn Memory.expect_intact(self, cited: outline.Paragraph, is_omitted: Bool) {
  for was in @original.paragraphs {
    if was.start != @origins[cited.start] or was.number?.mark != cited.number?.mark { continue }
    for inner in @original.paragraphs {
      if was.start < inner.start < was.end and (inner.number is not none or inner.is_definition()) {
        expect @origins.has(inner.start) or is_omitted and not @substituted.has(inner.start)
      }
    }
  }
}

// A line that has just been numbered 4.1 isn't away from the paragraph 4 that there is, unless the
// drafter left it so.
fn Memory.expect_no_stranger(self, origin: Size, edited: Regulation) {
  line = @origins.find(origin) else panic("the line is there")
  paragraph = @text.paragraphs[@text.started_by(line)[0]]
  number = paragraph.number else return
  (outer, some(_)) = number.full.cut_last('.') else return
  if is_main(paragraph)
      and is_loose(@text, paragraph)
      and not edited.paragraphs.any(
        one => one.number?.full == number.full and is_loose(edited, one)
      ) {
    expect @text.lines_numbered(outline.Number { ..number, full: outer }).is_empty()
  }
}

fn is_loose(text: Regulation, paragraph: outline.Paragraph) -> Bool {
  text.paragraphs[paragraph.parent else return true].is_schedule()
}

// A decimal such as 4.1 isn't read as part of its paragraph while just one of them is renumbered.
// So if it's never set out, it's judged by where it ends up.
fn Memory.expect_decimals_in_place(self) {
  for line, origin in @origins {
    now = @text.paragraphs[@text.started_by(line)[0]]
    if origin >= @original.lines.size or not is_main(now) { continue }
    was = @original.paragraphs[@original.started_by(origin)[0]]
    expect (was.parent is none) == (now.parent is none)
    (some(old_parent), some(new_parent)) = (was.parent, now.parent) else continue
    (first, last) =
      (@original.paragraphs[old_parent].start, @origins[@text.paragraphs[new_parent].start])
    expect first == last or not @origins.has(first) and last >= @original.lines.size
  }
}

fn expect_parts_stay(original: [Text], edited: [Text], edit rng: random.Rng) {
  var chosen = Choices {}
  for _ in 0..4 {
    made = composed(original, edited, chosen)
    var memory = Memory {
      original: Regulation.new(original),
      text: Regulation.new(original),
      origins: List.filled_by(original.size, at => at),
      next: original.size,
    }

    for entry in made.entries {
      memory.follow(reader.read(entry.text()), Regulation.new(edited))
    }

    memory.expect_decimals_in_place()
    _ = choose_any(edit chosen, made.entries, :method, edit rng) else return
  }
}

test "a numbered line stays under its parent until it's set out, whatever is chosen" (seed: u64) {
  var rng = random.new(seed)
  for _ in 0..5 {
    (original, edited) = rising.texts(edit rng)
    expect_parts_stay(original, edited, edit rng)
    expect_parts_stay(original, rising.texts(edit rng).1, edit rng)
  }
}

// Once the last (i) has been substituted, (d)(i) seems to go on past its own passage.
test "a paragraph isn't taken apart while a substitution has made it seem longer" (seed: u64) {
  original = "(d) must warden pay—\n(i) court;\n(2) warden;\n(i) must;"
  edited = "(h)the must warden;\n(1) pay;\n(i)cat warden;\nProvided licence—"
  var rng = random.new(seed)
  expect_parts_stay(lines.of(original), lines.of(edited), edit rng)
  expect said(original, edited)
    == ["Omit paragraph (d).", "For paragraph (i), substitute— / {edited.replace("\n", " / ")}"]
}
