// A Session runs the view with no terminal.
import random
import ./app { Dialog }
import ./checked_list
import ./lines

const sample: List<Text> = [
  "3. Keep dogs in.",
  "4. The keeper must give notice to the council, and then notice to the owner—",
  "(a) by post.",
]

const up = "\x1b[A"
const down = "\x1b[B"
const left = "\x1b[D"
const right = "\x1b[C"
const end = "\x1b[F"
const escape = "\x1b"
const ctrl_f = "\x06"
const ctrl_p = "\x10"
const ctrl_z = "\x1a"
const page_up = "\x1b[5~"
const page_down = "\x1b[6~"

type Desk { state: App, session: ui.Session }

fn desk(text: [Text] = sample, size: (Int, Int) = (100, 20)) -> Desk {
  var opened = Desk { state: App.new(text, text), session: ui.Session.new(size) }
  _ = opened.frame()
  opened
}

fn Desk.frame(edit self) -> tui.Frame {
  edit state = @state
  @session.render((edit provider) => with ui.View = edit provider { _ = show(edit state) })
}

// Returns the screen after these keys and a pause.
fn Desk.press(edit self, keys: Str) -> Text {
  @session.send_keys(keys)
  _ = @frame()
  @session.advance(1s)
  @frame().text()
}

fn Desk.instructions(self) -> List<Text> { (@state.entries() else []).map(entry => entry.text()) }

fn Desk.lines(self) -> List<Text> { @state.draft.edited.value }

test "the regulation is laid out, and changed lines are marked" {
  var at = desk()
  expect at.press("").contains("│     (a) by post.")
  screen = at.press("{end}!\r3A. New.")
  expect screen.contains("│~ 3. Keep dogs in.!") and screen.contains("│+ 3A. New.")
}

test "Up and Down go by rows, skip the gaps between paragraphs and keep their column" {
  var at = desk(size: (70, 20))
  _ = at.press("{right.repeat(3)}{down}A{down.repeat(9)}{end}B{up.repeat(9)}C")
  expect at.lines()[1].starts_with("4. AThe") and at.lines()[2] == "(a) by post.B"
  expect at.lines()[0].contains("C")
}

test "a click puts the cursor on a word" {
  var at = desk()
  _ = at.press("\x1b[<0;12;2Mall ")
  expect at.lines()[0] == "3. Keep all dogs in."
}

test "the text scrolls to keep the cursor in view" {
  var at = desk(List.filled_by(200, n => "{n + 1}. Rule."))
  screen = at.press("{page_down.repeat(5)}{end}!")
  expect screen.contains("Rule.!") and not screen.contains(" 1. Rule.")
  expect screen.cut_text("Rule.!").1?.contains("Rule.") == true
}

test "Find goes from one match to the next, and round again" {
  var at = desk()
  _ = at.press("{ctrl_f}KEEP\r1{ctrl_f}\r2")
  expect at.lines()[0] == "3. 1Keep dogs in." and at.lines()[1].starts_with("4. The 2keeper")
  _ = at.press("{ctrl_f}\r3")
  expect at.lines()[0] == "3. 13Keep dogs in."
  expect at.press("{ctrl_f}s\r").contains("“KEEPs” isn't in the text.")
}

// Types "in writing" after the second "notice" of paragraph 4.
fn in_writing() -> Text { "{down}{end}{left.repeat(14)} in writing" }

test "instructions appear as she types, and go when she undoes it" {
  var at = desk(size: (180, 20))
  expect at.press(in_writing())
    .contains("1. In paragraph 4, after “then notice”, insert “in writing”.")
  expect at.press(ctrl_z.repeat(3)).contains("its instructions will appear here")
}

test "she chooses another phrasing for the instruction at the cursor" {
  var at = desk()
  screen = at.press("{end}!{in_writing()}{ctrl_p}")
  expect screen.contains("Phrasings of instruction 2") and screen.contains("Replace the number")
  offers = at.state.selected_entry()?.offers else []
  wanted = offers.find_where(offer => offer.label.contains("after the second")) else 0
  _ = at.press("{down.repeat(wanted)}\r")
  expect at.instructions()[1]
    == "In paragraph 4, after the second occurrence of “notice”, insert “in writing”."
}

test "leaving the phrasings changes nothing" {
  var at = desk()
  _ = at.press(in_writing())
  before = at.instructions()
  _ = at.press("{ctrl_p}{down}")
  expect not at.press(escape).contains("Phrasings") and at.instructions() == before
}

test "selecting an instruction goes to its paragraph" {
  var at = desk()
  _ = at.press("{end}!{in_writing()}")
  _ = at.press("\t{up}")
  expect at.state.draft.cursor().0 == 0
  expect at.press("\r").contains("Phrasings of instruction 1")
}

// Opens a draft, with the focus on its instructions.
fn desk_with_draft(original: [Text], edited: [Text], size: (Int, Int)) -> Desk {
  var opened = Desk { state: App.new(original, edited), session: ui.Session.new(size) }
  _ = opened.frame()
  _ = opened.press("\t")
  opened
}

// Returns what the instructions' pane shows after these keys, or the phrasings if they're open.
fn Desk.read_after(edit self, keys: Str) -> Text {
  screen = @press(keys)
  if @state.dialog is not none { return screen }
  screen.lines().map(row => Text(row.cut_text("││").1 else "")).join("\n")
}

test "she changes a run to separate instructions, and back from any of them" {
  original = lines.of("1. Sit.\nFees\n2. Pay.\n3. Wait.\n4. Heel.\n5. Stay.")
  var at = desk_with_draft(original, [original[0], original[5]], (100, 20))
  before = at.instructions()
  expect before == ["Omit the heading “Fees”.", "Omit paragraphs 2 to 4."]
  var screen = at.press("{down}{ctrl_p}")
  expect screen.contains("• Delete paragraphs 2 to 4.")
  expect screen.contains("→ Use a separate instruction for each")
  screen = at.press("{down}{down}\r")
  expect screen.contains("2. Omit paragraph 2.") and screen.contains("4. Omit paragraph 4.")
  screen = at.press("{down.repeat(each(0..3))}{ctrl_p}")
  expect screen.contains("→ Combine it with its neighbours: Omit paragraphs 2 to 4.")
  _ = at.press("{down}{down}\r")
  expect at.instructions() == before and at.state.selected == 1
}

test "Page Down and Page Up go through an instruction that's taller than its pane" {
  items = List.filled_by(40, n => "({n + 1}) a dog;")
  var at = desk_with_draft(sample, sample + ["5. Bring—"] + items, (80, 24))
  before = at.instructions()
  expect before.size == 1 and not at.read_after(each("", ctrl_p)).contains("(40) a dog")
  expect at.read_after(page_down.repeat(2)).contains("(40) a dog")
  expect at.read_after(page_up.repeat(2)).contains("After paragraph 4, insert—")
  _ = at.press(page_down.repeat(4))
  expect not at.press(escape).contains("Phrasings") and at.instructions() == before
}

// Returns a regulation and a draft whose instructions are of many heights. Each word that they add
// has a tag of its own, such as "#7#".
fn tagged_texts(edit rng: random.Rng) -> (List<Text>, List<Text>) {
  gaps = [" ", " ", " ", " ", "\t", "   ", " 犬犬 ", " \u{1}\u{1} ", "\u{2028}"]
  var original = List<Text>(), edited = List<Text>(), tags = 0
  for n in 1..=1 + rng.below(8) {
    rule = "{n}. Rule {n} binds the keeper"
    original.push(rule)

    // An instruction is tall for having many lines, or for one long one.
    (items, words) = [(0, 1), (0, 1), (0, 1), (0, 60), (3, 5), (25, 1)][rng.below(6)]
    for item in 0..=items {
      var line = if item == 0 { rule } else { "({item})" }
      for _ in 0..words {
        line.add("{if line.ends_with("#") { gaps[rng.below(gaps.size)] } else { " " }}#{tags}#")
        tags += 1
      }

      edited.push(line)
    }
  }

  (original, edited)
}

fn tags_in(text: Str) -> Set<Text> {
  Set.of(text.split('#').filter_map(part => part.to_int().map(n => "#{n}#")))
}

// Presses a key until it does nothing more, and returns each screen with the dialog that was open.
fn Desk.read_through(edit self, key: Str) -> List<(Text, Dialog?)> {
  var screens = List<(Text, Dialog?)>(), selected = @state.selected
  loop {
    screen = (@read_after(""), @state.dialog)
    if screens.last() == screen and @state.selected == selected { return screens }
    screens.push(screen)
    selected = @state.selected
    _ = @press(key)
  }
}

test "paging shows every word of every instruction, down and then up" (seed: u64) {
  var rng = random.new(seed)
  (original, edited) = tagged_texts(edit rng)
  var at = desk_with_draft(original, edited, (60 + rng.below(60), 6 + rng.below(20)))
  for key in [page_down, page_up] {
    expect tags_in(at.read_through(key).map(screen => screen.0).join("\n"))
      == tags_in(edited.join(" "))
  }
}

test "paging shows every word of every phrasing while it's selected" (seed: u64) {
  var rng = random.new(seed)
  (original, edited) = tagged_texts(edit rng)
  var at = desk_with_draft(original, edited, (60 + rng.below(60), 8 + rng.below(20)))
  _ = at.press("{down.repeat(rng.below(8))}{ctrl_p}")
  (before, offers) = (at.instructions(), copy at.state.selected_entry()?.offers else [])
  for key in [page_down, page_up] {
    for dialog, screens in at.read_through(key).group_by(screen => screen.1) {
      some(:phrasings(selected)) = dialog else panic("the phrasings are still open")
      shown = screens.map(screen => screen.0).join("\n")
      expect tags_in(shown).has_all(tags_in(offers[selected].label))
    }
  }

  _ = at.press(escape)
  expect at.instructions() == before
}

test "Ctrl-Z undoes an edit from the instructions' pane too" {
  var at = desk()
  _ = at.press("{end}!")
  _ = at.press("\t{ctrl_z}")
  expect at.lines() == sample
}

test "each key on the help line does the same from either pane" {
  key = "{Char(u8(key_help.split('^').list()[each(1..=key_help.count("^"))][0] - 64))}"
  var desks = [desk(), desk()]
  for pane, edit at in desks {
    _ = at.press("{end}!{down}?{ctrl_z}")
    _ = at.press("{"\t".repeat(pane)}{key}")
  }

  expect desks[0].lines() == desks[1].lines() and desks[0].state.dialog == desks[1].state.dialog
}

test "whatever she does, the instructions shown after a pause are for her text" (steps: List<u8>) {
  keys: List<Text> = [
    up,
    down,
    right,
    end,
    escape,
    ctrl_p,
    ctrl_z,
    "\t",
    "\r",
    "\x7f",
    "\x0b",
    "a",
    " the ",
    "5. ",
  ]
  var at = desk()
  for step in steps.first_items(60) {
    at.session.send_keys(keys[step % keys.size], uses_alt: false)
    _ = at.frame()
    if step > 128 { _ = at.press("") }
  }

  _ = at.press("")
  expect checked_list.outcome(sample, at.lines(), at.state.entries() else []) == at.lines()
}

test "the cursor is on the screen after any keys" (text: Text, events: List<Event>, width: u8) {
  var at = desk(sample + lines.of(text), (30 + width % 60, 8))
  for event in events.first_items(40) {
    at.session.send_event(event)
    frame = at.frame()
    if at.session.focused_name() == "text" { expect frame.cursor is not none }
  }
}
