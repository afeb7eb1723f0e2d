// A Session runs the view with no terminal.
import ./lines

const sample: List<Text> = [
  "3. Keep dogs in.",
  "4. The keeper must give notice to the council, and then notice to the owner—",
  "(a) by post.",
]

const up = "\x1b[A"
const down = "\x1b[B"
const right = "\x1b[C"
const end = "\x1b[F"
const page_down = "\x1b[6~"

type Desk { state: App, session: ui.Session }

fn desk(text: [Text] = sample, size: (Int, Int) = (100, 20)) -> Desk {
  var opened = Desk { state: App.new(text, text), session: ui.Session.new(size) }
  _ = opened.frame()
  opened
}

fn Desk.frame(edit self) -> tui.Frame {
  edit state = @state
  @session.render((edit provider) => with ui.View = edit provider { show(edit state) })
}

// Returns the screen after these keys.
fn Desk.press(edit self, keys: Str) -> Text {
  @session.send_keys(keys)
  @frame().text()
}

fn Desk.lines(self) -> List<Text> { @state.draft.edited.value }

test "the regulation is laid out, and changed lines are marked" {
  var at = desk()
  expect at.press("").contains("│     (a) by post.")
  screen = at.press("{end}!\r3A. New.")
  expect screen.contains("│~ 3. Keep dogs in.!") and screen.contains("│+ 3A. New.")
}

test "Up and Down go by rows, skip the gaps between paragraphs and keep their column" {
  var at = desk(size: (40, 20))
  _ = at.press("{right.repeat(3)}{down}A{down.repeat(9)}{end}B{up.repeat(9)}C")
  expect at.lines()[1].starts_with("4. AThe") and at.lines()[2] == "(a) by post.B"
  expect at.lines()[0].contains("C")
}

test "a click puts the cursor on a word" {
  var at = desk()
  _ = at.press("\x1b[<0;12;2Mall ")
  expect at.lines()[0] == "3. Keep all dogs in."
}

test "the text scrolls to keep the cursor in view" {
  var at = desk(List.filled_by(200, n => "{n + 1}. Rule."))
  screen = at.press("{page_down.repeat(5)}{end}!")
  expect screen.contains("Rule.!") and not screen.contains(" 1. Rule.")
}

test "the cursor is on the screen after any keys" (text: Text, events: List<Event>, width: u8) {
  var at = desk(sample + lines.of(text), (30 + width % 60, 8))
  for event in events.first_items(40) {
    at.session.send_event(event)
    frame = at.frame()
    if at.session.focused_name() == "text" { expect frame.cursor is not none }
  }
}
