// What the screen shows, and what each key does. This runs again after every key or timer.
import extra/term_ui as ui
import extra/tui { Event, Run, Style }
import ./app { App, Request }
import ./pager { Item, Line }

const rows_per_wheel_turn = 3
const typing_pause = 80ms

const key_help = "^P phrasing  ^E export  ^S save  ^F find  ^Z undo  ^R redo  Tab pane  ^Q quit"

const quoted_style = Style { color: :cyan }
const faint = Style { dim: true }

pub const theme = ui.Theme { inactive_selection: Style { bold: true } }

// Returns what the drafter has asked to have done with her files.
pub fn show(edit state: App) -> Request? {
  claim state.saved == (old state).saved

  ui.intercept_keys(event => {
    state.notice = none  // It stays until the next key.

    // Undo and redo work from either pane. A Ctrl-Z that nothing took would suspend the program.
    if event is not :key(:char('z' | 'r'), :ctrl) { return false }
    if state.dialog is none { _ = handle_text_event(edit state, event) }
    true
  })

  if state.is_stale() and ui.after("compose {state.draft.revision}", typing_pause) {
    state.catch_up()
  }

  ui.row(height: :fill, () => {
    title = if state.has_unsaved_edits() { "Regulation (not saved)" } else { "Regulation" }
    ui.panel(title, width: :weighted(5), height: :fill, () => text_pane(edit state))
    ui.panel("Instructions", width: :weighted(4), height: :fill, padding: (1, 0), () => {
      instruction_pane(edit state)
    })
  })

  request = shortcuts(edit state)
  match state.notice {
    none => ui.text(key_help, style: faint)
    some(:news(text)) => ui.text(text, style: Style { color: :green })
    some(:warning(text)) => ui.text(text, style: Style { color: :red, bold: true })
  }

  match state.dialog {
    none => {}
    some(:phrasings(selected)) => phrasings_dialog(edit state, selected)
    some(:find) => find_dialog(edit state)
    some(:quit) => return quit_dialog(edit state) else request
  }

  request
}

fn shortcuts(edit state: App) -> Request? {
  claim before ui.quit() { (old state).draft.edited == (old state).saved }
  claim before ui.quit() { not (old state).has_unexported_choices }

  var request: Request? = none
  if ui.is_pressed(:char('p'), mods: :ctrl) { state.open_phrasings() }
  if ui.is_pressed(:char('f'), mods: :ctrl) { state.dialog = :find }
  if ui.is_pressed(:char('s'), mods: :ctrl) { request = Request {} }
  if ui.is_pressed(:char('e'), mods: :ctrl) { request = Request { exports: true } }
  if ui.is_pressed(:char('q'), mods: :ctrl) or ui.is_pressed(:char('c'), mods: :ctrl) {
    if state.has_unsaved_edits() or state.has_unexported_choices {
      state.dialog = :quit
    } else {
      ui.quit()
    }
  }

  request
}

fn find_dialog(edit state: App) {
  ui.dialog("find", "Find", () => {
    if ui.text_input("sought", edit state.sought) { state.find_next() }
    if ui.is_pressed(:escape) { state.dialog = none }
  })
}

fn quit_dialog(edit state: App) -> Request? {
  claim before ui.quit() {
    last ui.is_pressed(key, _, _) returned true and key == :char('d')
  }

  var request: Request? = none
  ui.dialog("quit", "Quit", width: :fixed(64), gap: 1, () => {
    if state.has_unsaved_edits() { ui.text("Your edits haven't been saved.") }
    if state.has_unexported_choices {
      ui.text("The phrasings that you chose are kept only if you export them.")
    }

    if ui.is_pressed(:char('e'), help: "export") {
      request = Request { exports: true, quits: true }
    }

    if ui.is_pressed(:char('s'), help: "save") { request = Request { quits: true } }
    if ui.is_pressed(:char('d'), help: "discard") { ui.quit() }
    if ui.is_pressed(:escape, help: "go back") or request is not none { state.dialog = none }
    ui.key_help()
  })

  request
}

fn text_pane(edit state: App) {
  ui.control("text", width: :fill, height: :fill, has_focus => {
    ui.on_event(event => handle_text_event(edit state, event))
    ui.with_size((columns, rows) => {
      state.page.fit(state.draft, columns, rows)
      ui.canvas((edit frame) => state.page.draw(state.draft, edit frame, has_focus))
    })
  })
}

fn handle_text_event(edit state: App, event: Event) -> Bool {
  if rows_moved(event, max(state.page.height - 1, 1)) is some(rows) {
    state.page.move_cursor(edit state.draft, rows)
  } else if event is :mouse(mouse) and mouse.act is :press(:left) {
    state.page.click(edit state.draft, mouse.column, mouse.row)
    ui.focus("text")
  } else if not state.draft.handle(event) {
    return false
  }

  state.follow_cursor()
  true
}

fn rows_moved(event: Event, page: Int) -> Int? {
  match event {
    :key(:up, :plain) => -1
    :key(:down, :plain) => 1
    :key(:page_up, :plain) => -page
    :key(:page_down, :plain) => page
    :mouse(mouse) if mouse.act is :scroll_up => -rows_per_wheel_turn
    :mouse(mouse) if mouse.act is :scroll_down => rows_per_wheel_turn
    else => none
  }
}

fn instruction_pane(edit state: App) {
  entries = state.entries() else return ui.text(app.failed_check, style: ui.theme().error)
  if entries.is_empty() {
    return ui.text("Edit the regulation, and its instructions will appear here.", style: faint)
  }

  number_width = "{entries.size}.".size
  var scroll = state.instructions_scroll
  selected = pager.list("instructions", entries.size, state.selected, edit scroll, index => {
    Item {
      marker: Run { text: "{index + 1}.", style: faint },
      marker_width: number_width,
      lines: styled(entries[index].text()),
    }
  })

  state.instructions_scroll = scroll
  if selected != state.selected { state.select(selected) }
  if ui.is_pressed(:enter) { state.open_phrasings() }
  if ui.is_pressed(:escape) { ui.focus("text") }
}

fn phrasings_dialog(edit state: App, selected: Size) {
  offers = copy state.selected_entry()?.offers else return
  ui.dialog(
    "phrasings",
    "Phrasings of instruction {state.selected + 1}",
    width: :percent(94),
    height: :percent(84),
    () => {
      now = pager.list("offers", offers.size, selected, edit state.phrasings_scroll, index => {
        marker = Run { text: if offers[index].choice is :wording(_, _) { "•" } else { "→" } }
        Item { marker, lines: styled(offers[index].label) }
      })

      if now != selected { state.dialog = :phrasings(now) }
      if ui.is_pressed(:enter, help: "use this") { state.take_offer(now) }
      if ui.is_pressed(:escape, help: "leave it") { state.dialog = none }
      ui.key_help()
    },
  )
}

// Returns an instruction's lines, with the regulation's words in color.
fn styled(english: Str) -> List<Line> {
  lines = english.split('\n').list()
  [Line { runs: with_quotations_picked_out(lines[0]) }] + lines[1..].map(line => Line {
    padding: 2,
    runs: [Run { text: line.trim_start(), style: quoted_style }],
  })
}

fn with_quotations_picked_out(sentence: Str) -> List<Run> {
  var runs = List<Run>(), open = 0
  for char in sentence.chars {
    if char == '“' { open += 1 }
    style = if open > 0 { quoted_style } else { Style {} }
    if runs.last()?.style != style { runs.push(Run { text: "", style }) }
    runs[runs.size - 1].text.push_char(char)
    if char == '”' { open -= 1 }
  }

  runs
}
