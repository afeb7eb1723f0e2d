// What the screen shows, and what each key does. This runs again after every key or timer.
import extra/term_ui as ui
import extra/tui { Event }
import ./app { App }

const rows_per_wheel_turn = 3

pub fn show(edit state: App) {
  ui.panel("Regulation", width: :fill, height: :fill, () => text_pane(edit state))
  if ui.is_pressed(:char('q'), mods: :ctrl, help: "quit") { ui.quit() }
  ui.key_help()
}

fn text_pane(edit state: App) {
  ui.control("text", width: :fill, height: :fill, has_focus => {
    ui.on_event(event => handle_text_event(edit state, event))
    ui.with_size((columns, rows) => {
      state.page.fit(state.draft, columns, rows)
      ui.canvas((edit frame) => state.page.draw(state.draft, edit frame, has_focus))
    })
  })
}

fn handle_text_event(edit state: App, event: Event) -> Bool {
  if rows_moved(event, max(state.page.height - 1, 1)) is some(rows) {
    state.page.move_cursor(edit state.draft, rows)
  } else if event is :mouse(mouse) and mouse.act is :press(:left) {
    state.page.click(edit state.draft, mouse.column, mouse.row)
    ui.focus("text")
  } else {
    return state.draft.handle(event)
  }

  true
}

fn rows_moved(event: Event, page: Int) -> Int? {
  match event {
    :key(:up, :plain) => -1
    :key(:down, :plain) => 1
    :key(:page_up, :plain) => -page
    :key(:page_down, :plain) => page
    :mouse(mouse) if mouse.act is :scroll_up => -rows_per_wheel_turn
    :mouse(mouse) if mouse.act is :scroll_down => rows_per_wheel_turn
    else => none
  }
}
