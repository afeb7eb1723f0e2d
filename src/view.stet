// What the screen shows, and what each key does.
import extra/term_ui as ui

pub fn show(lines: [Text]) {
  ui.panel("Regulation", () => ui.scroll_list("text", lines.size, at => ui.text(lines[at])))
  if ui.is_pressed(:char('q'), mods: :ctrl, help: "quit") { ui.quit() }
  ui.key_help()
}
