// amend REGULATION [--draft FILE] [--out FILE] [--keep-draft]
//
// Edits a copy of a regulation on the terminal, and exports the changes as amending instructions.
import cli
import io
import printf
import screen_io { ScreenIo }
import system
import terminal
import extra/term_ui as ui
import ./app { App, Request }
import ./draft { Draft }
import ./store { Paths }
import ./view

// Turns your edits to a regulation into amending instructions. The regulation itself isn't changed.
data Options {
  regulation: cli.File,
  draft: cli.File?,  // where the edited text is kept (default: ./NAME.draft.txt)
  out: cli.File?,    // where the instructions are exported (default: ./NAME.amendments.txt)
  keep_draft: Bool,  // open the draft even if it began from a different text
}

Options is cli.Cli { regulation as "REGULATION" }

// `stored` is what the draft's file last held. Once she's been told that something else changed the
// file, the next save `overwrites` it.
type State { app: App, stored: Text?, overwrites: Bool = false }

// How long the program has to finish after a signal such as SIGTERM. If this runs out, her edits
// aren't saved, so it has to outlast composing, which can't be interrupted.
const time_to_stop = 10m

// These functions are the only ways to write a file, and all keep clear of the regulation.
claim never uses files except [files.read, store.save_draft, store.save_spare, store.export]
claim never uses store.export except [export]

// Her edits aren't lost unless she discards them. Only these can quit, or count the edits as saved.
claim never uses ui.quit except [carry_out, view.shortcuts, view.quit_dialog]
claim never uses App.mark_saved except [save]

fn main() -> u8 {
  // If the screen ends in any other way than by quitting, the edits are rescued.
  claim after run_on_screen(_, _) returned :interrupted { rescue called }
  claim after run_on_screen(_, _) failed _ { rescue called }

  // The screen starts with the texts that were let through, and only she can ask to keep a draft.
  claim before run_on_screen(_, shown) {
    last store.open(_, _) returned texts
      and shown.app.draft == Draft.new(texts.original, texts.edited)
  }

  claim before store.open(_, keeps_draft) {
    last cli.read<Options> returned given and keeps_draft == given.keep_draft
  }

  options = cli.read<Options>("amend") catch e { return cli.report(e) }
  name = stem(options.regulation.text())
  places = Paths {
    name,
    regulation: options.regulation.path(),
    draft: options.draft?.path() else "./{name}.draft.txt",
    instructions: options.out?.path() else "./{name}.amendments.txt",
  }

  opened = store.open(places, options.keep_draft) catch e {
    return match e {
      io.Error(reason) => io.report(1, "amend: {reason}")
      store.Problem(problem) => io.report(1, "amend: {system.unquoted_line(problem.message)}")
    }
  }

  var state = State { app: App.new(opened.original, opened.edited), stored: opened.stored }
  if state.stored is not none {
    state.app.notice = :news("Carrying on from {places.draft.display()}")
  }

  ending = run_on_screen(places, edit state) catch e {
    _ = rescue(places, edit state)
    return io.report(1, "amend: can't use the terminal: {e}")
  }

  if ending is :quit { 0 } else { rescue(places, edit state) }
}

// Returns a file's name, without its folder or ".txt".
fn stem(path: Str) -> Str { (path.cut_last('/').1 else path).trim_suffix(".txt") }

// Takes over the terminal, runs the view until it ends, and then puts the terminal back.
fn run_on_screen(places: Paths, edit state: State) -> ui.Ending {
  (ending, received) = terminal.full_screen(time_to_stop, screen => with ScreenIo = screen.io() {
    options = ui.Options { theme: view.theme }
    ui.run(edit state, options, (edit next, edit provider) => with ui.View = edit provider {
      if view.show(edit next.app) is some(request) { carry_out(request, places, edit next) }
    })
  })

  // If a signal stopped the program, it exits by that signal once main has returned.
  if received is some(signal) { Signals.exit_with_signal(signal) }
  ending
}

// An export saves the draft too, so that the two files match.
fn carry_out(request: Request, places: Paths, edit state: State) {
  claim before ui.quit() { last save returned true }
  claim before ui.quit() {
    if request.exports { last export returned true }
  }

  if not save(places, edit state) { return }
  if request.exports and not export(places, edit state.app) { return }
  if request.quits { ui.quit() }
}

fn save(places: Paths, edit state: State) -> Bool {
  // The text counts as saved only once it's the very one that was written.
  claim before store.save_draft(_, _, written, _, _) {
    written == (old state).app.draft.edited.value
  }

  claim before store.save_draft(_, tied, _, _, _) { tied == (old state).app.draft.original.value }
  claim before App.mark_saved(_) { store.save_draft returned _ }
  claim result == store.save_draft returned _
  claim state.app.draft == (old state).app.draft
  claim state.app.saved == if result { state.app.draft.edited } else { (old state).app.saved }

  store.save_draft(
    places,
    state.app.draft.original.value,
    state.app.draft.edited.value,
    edit state.stored,
    state.overwrites,
  ) catch e {
    state.overwrites = e is store.Problem(:draft_changed)
    state.app.notice = :warning(match e {
      io.Error(reason) => "Not saved: {reason}"
      store.Problem(:draft_changed) =>
        "Not saved: its file has changed. Save again to overwrite it."
      store.Problem(problem) => "Not saved: {problem.message}"
    })

    return false
  }

  state.overwrites = false
  state.app.mark_saved()
  state.app.notice = :news("Saved the draft in {places.draft.display()}")
  true
}

fn export(places: Paths, edit state: App) -> Bool {
  // What's exported is for the text as it is now, even if the screen hasn't caught up.
  claim before store.export(_, exported) {
    exported.original == (old state).draft.original.value
      and exported.edited == (old state).draft.edited.value
  }

  // It has the phrasings that she chose, and she's only told that it's exported if it is.
  claim before store.export(_, exported) { (old state).current_list() == exported }
  claim result == store.export returned _

  instructions = state.current_list() else {
    state.notice = :warning("Not exported. {app.failed_check}")
    return false
  }

  store.export(places, instructions) catch e {
    state.notice = :warning(match e {
      io.Error(reason) => "Not exported: {reason}"
      store.Problem(problem) => "Not exported: {problem.message}"
    })

    return false
  }

  state.mark_exported()
  count = instructions.entries.size.with_noun("instruction", "instructions")
  state.notice = :news("Exported {count} to {places.instructions.display()}")
  true
}

// Keeps her edits when the program ends without asking her, and returns the exit code.
fn rescue(places: Paths, edit state: State) -> u8 {
  claim if (old state).app.draft.edited != (old state).app.saved {
    save returned true or Console.print.calls.size == (old state).app.draft.edited.value.size
  }

  // The terminal may be gone, so another file is always tried before they're printed.
  claim before Console.print(_) { store.save_spare called }
  claim before store.save_spare(_, _, written) { written == (old state).app.draft.edited.value }
  claim before store.save_spare(_, tied, _) { tied == (old state).app.draft.original.value }
  claim before Console.print(line) {
    (old state).app.draft.edited.value.get(Console.print.calls.size) is some(own)
      and line == printable(own)
  }

  state.overwrites = false
  if not state.app.has_unsaved_edits() or save(places, edit state) { return 130 }
  spare: Path? = store.save_spare(
    places, state.app.draft.original.value, state.app.draft.edited.value,
  ) catch _ {
    none
  }

  for line in state.app.draft.edited.value { Console.print(printable(line)) }
  if spare is some(path) {
    Log.line("amend: there's a copy of this in {path.display()}")
  }

  io.report(1, "amend: the draft couldn't be saved, so it's printed above")
}

// A tab is part of her text, and harmless. Other control characters could command the terminal.
fn printable(line: Str) -> Text {
  line.split('\t').map(part => printf.replace_control_chars(part)).join("\t")
}
