// These tests run the real main on a fake terminal. Time is simulated, so waiting takes no time.
import sim
import sockets { FakeSignals }
import system { FakeDisk, FakeEnv, FakeLog, FakeStdin, FakeStdout }
import tasks
import unix { FakeTerminal }
import extra/tui
import ./choices
import ./compose
import ./fixtures
import ./lines
import ./tie

const original = "1. Give notice.\n\n2. Pay the fee.\n"

fn disk_with_regulation() -> FakeDisk {
  var disk = FakeDisk.new()
  disk.files["dogs.txt"] = copy original.bytes
  disk
}

with Env = FakeEnv { vars: Map(), arguments: ["dogs.txt"] },
  Fs, Disk, FileInfo, FileControl = disk_with_regulation(),
  Log = FakeLog.new(),
  Signals = FakeSignals.new(),
  Stdin = FakeStdin { input: [], stays_open: true },
  Stdout, Console = FakeStdout.new(),
  Terminal = FakeTerminal.new()

const ctrl_e = "\x05"
const ctrl_p = "\x10"
const ctrl_q = "\x11"
const ctrl_s = "\x13"

// Types " now" before the stop in paragraph 1.
const an_edit = "\x1b[F\x1b[D now"
const edited = "1. Give notice now.\n\n2. Pay the fee.\n"

fn file(name: Str) -> Text? { Fs.files.get(name)?.utf8_lossy() }

// Returns a draft's file as the program saves it: the tie, a blank line and this text.
fn tied(text: Str, regulation: Str = original) -> Text {
  tie.written(lines.of(regulation), []) + text
}

// Runs the program, and types each group of keys a second after the last.
fn run_with(groups: [Str]) -> u8 {
  run_as_written()  // If a key were lost, the program would rightly keep running.
  for n, keys in groups { Stdin.after(1s * (n + 1), keys) }
  main()
}

test "quitting with no edits writes nothing, and the terminal is put back" {
  expect run_with([ctrl_q]) == 0 and Terminal.mode is :normal
  expect Fs.files.keys() == ["dogs.txt"]
}

test "an export is for the text as it is, even with no pause after the last key" {
  expect run_with(["{an_edit}{ctrl_e}{ctrl_q}"]) == 0
  expect file("dogs.amendments.txt") == "1. In paragraph 1, after “notice”, insert “now”.\n"
  expect file("dogs.draft.txt") == tied(edited) and file("dogs.txt") == original
}

test "a chosen phrasing is exported, and quitting asks until it has been" {
  expect run_with([an_edit, ctrl_s, ctrl_p, "\x1b[B\r", ctrl_q, "e"]) == 0
  expect file("dogs.amendments.txt")
    == "1. In paragraph 1, for “notice”, substitute “notice now”.\n"
}

test "a saved draft is carried on with" {
  Fs.files["dogs.draft.txt"] = copy "1. Give notice.".bytes
  expect run_with([ctrl_e, ctrl_q]) == 0
  expect file("dogs.amendments.txt") == "1. Omit paragraph 2.\n"
}

test "unsaved edits are dropped only if she says so" {
  (quit, answer) = (each(ctrl_q, "\x03"), each("s", "d"))
  expect run_with([an_edit, quit, "x", answer]) == 0
  expect file("dogs.draft.txt") == if answer == "s" { tied(edited) } else { none }
}

test "wherever she is, Ctrl-Z doesn't give the terminal back to the shell" {
  Signals.after(5s, :term)
  _ = run_with([an_edit, each("", "\t", ctrl_p, "\x06", ctrl_q), "\x1a"])
  expect Terminal.set_input_mode.calls.all(call => call.args.mode is not :stopped)
}

test "edits are saved after a signal, and the terminal is put back" {
  Signals.after(2s, :term)
  _ = run_with([an_edit])
  expect Terminal.mode is :normal and Signals.exit_signal == :term
  expect file("dogs.draft.txt") == tied(edited)
}

test "a failed save doesn't quit, and edits that can't be saved at the end are printed" {
  Fs.free_bytes = 0
  Signals.after(5s, :term)
  expect run_with([an_edit, ctrl_q, "s"]) == 1
  expect Stdout.out.contains("Not saved") and Stdout.out.contains("1. Give notice now.\n")
}

test "edits outlast a closed terminal, though the draft has been changed from another" {
  Fs.files["dogs.unsaved-1.draft.txt"] = copy "1. From last time.".bytes
  Signals.after(3s, :hup)
  _ = tasks.all(
    () => {
      _ = tasks.sleep(2s)
      Fs.files["dogs.draft.txt"] = copy elsewhere.bytes
    },
    () => run_with([an_edit]),
  )

  expect file("dogs.draft.txt") == elsewhere and file("dogs.unsaved-2.draft.txt") == tied(edited)
  expect file("dogs.unsaved-1.draft.txt") == "1. From last time."
}

test "edits that are printed keep their tabs, but can't command the terminal" {
  Fs.files["dogs.txt"] = copy "1.\tGive\x1b[5m notice.".bytes
  Fs.free_bytes = 0
  Signals.after(2s, :term)
  expect run_with([an_edit]) == 1 and Stdout.out.ends_with("1.\tGive\u{fffd}[5m notice now.\n")
}

// Returns true if the regulation, with this typed at its start, is in the draft's file.
fn is_saved(typed: Str) -> Bool { file("dogs.draft.txt") == tied("{typed}{original}") }

fn is_saved_or_printed(typed: Str) -> Bool {
  is_saved(typed) or Stdout.out.ends_with("{typed}{original}".replace("\n\n", "\n"))
}

test "whatever fails as she saves, her edits are saved or printed, and outlast a power cut" {
  for n, keys in ["@", ctrl_s, "@", each(ctrl_s, ctrl_e), ctrl_q] {
    Stdin.after(1s * (n + 1), keys)
  }

  Signals.after(10s, :term)  // in case the save fails, and so it doesn't quit

  // The faults begin after her last edit, since a key that's lost never becomes one.
  _ = tasks.all(
    () => {
      _ = tasks.sleep(3500ms)
      _ = simulate(() => tasks.sleep(10s))
    },
    () => main(),
  )

  Disk.restart(Sim.below(9))
  expect file("dogs.txt") == original and is_saved_or_printed("@@")
}

// With no screen to draw, there's time to try a fault at every step of the save.
test "a save that fails leaves the old draft or the new one, and the edits are still rescued" {
  places = Paths {
    name: "dogs",
    regulation: "dogs.txt",
    draft: "dogs.draft.txt",
    instructions: "out.txt",
  }

  io.save(places.draft, tied("@{original}"))
  var state = State {
    app: App.new(lines.of(original), lines.of("@{original}")),
    stored: tied("@{original}"),
  }

  _ = state.app.draft.handle(:paste("@"))
  simulate(() => {
    _ = save(places, edit state)
    _ = rescue(places, edit state)
  })

  Disk.restart(Sim.below(9))
  expect (is_saved("@") or is_saved("@@")) and is_saved_or_printed("@@")
}

type Answer = save | export | discard | go_back
type Step = type_key | save | export | quit(Answer) | fill_disk | clear_disk | save_elsewhere
type Steps = List<Step> where it.size <= 12

const elsewhere = "1. From another terminal.\n"

fn keys_of(step: Step) -> Text {
  match step {
    :type_key => "@"
    :save => ctrl_s
    :export => ctrl_e
    :quit(answer) => ctrl_q + ["s", "e", "d", "\x1b"][Int(answer)]
    :fill_disk | :clear_disk | :save_elsewhere => ""
  }
}

fn has_ended() -> Bool { Terminal.mode is :normal }

// Looks at the files between the keys, which come a second apart, and then after a signal.
fn expect_nothing_lost(steps: [Step]) {
  var typed = "", saved = "", is_warned = false
  _ = tasks.sleep(500ms)
  for step in steps {
    was_from_elsewhere = file("dogs.draft.txt") == elsewhere
    match step {
      :type_key => typed.add("@")
      :fill_disk => Fs.free_bytes = 0
      :clear_disk => Fs.free_bytes = 1_000_000
      :save_elsewhere => Fs.files["dogs.draft.txt"] = copy elsewhere.bytes
      :save | :export | :quit(_) => {}
    }

    _ = tasks.sleep(1s)
    if is_saved(typed) { saved = typed }
    if step is :export and is_saved(typed) and Fs.free_bytes > 0 {
      now = compose.compose(lines.of(original), lines.of(typed + original), choices.Choices {})
      expect file("dogs.amendments.txt") == now?.text()
    }

    // What she saved from another terminal is overwritten only at the second time of asking.
    if was_from_elsewhere {
      if file("dogs.draft.txt") != elsewhere { expect is_warned }
      asks = step is :save | :export | :quit(:save | :export)
      is_warned = not is_saved(typed) and (is_warned or asks)
    }

    if has_ended() {
      expect step is :quit(answer) and (saved == typed or answer is :discard)
      return
    }
  }

  was_from_elsewhere = file("dogs.draft.txt") == elsewhere
  _ = tasks.sleep(1m)
  expect has_ended() and (saved == typed or is_saved_or_printed(typed))
  expect was_from_elsewhere == (file("dogs.draft.txt") == elsewhere)

  // Nobody may be there to read what's printed, so that alone will do only if the disk is full.
  is_in_a_file = Fs.files.keys().any(name => file(name) == tied("{typed}{original}"))
  expect saved == typed or is_in_a_file or Fs.free_bytes == 0
}

test "whatever she does, her edits are lost only if she discards them" (steps: Steps) {
  run_as_written()
  for n, step in steps { Stdin.after(1s * (n + 1), keys_of(step)) }
  Signals.after(1m, :term)
  _ = tasks.all(() => expect_nothing_lost(steps), () => main())
  expect file("dogs.txt") == original
}

test "no output may be the regulation" {
  Env.arguments = ["dogs.txt", each("--draft", "--out"), "./dogs.txt"]
  expect run_with([]) == 1 and file("dogs.txt") == original
}

test "the instructions don't overwrite the draft" {
  Env.arguments = ["dogs.txt", "--draft", "both", "--out", "both"]
  expect run_with([an_edit, ctrl_e, ctrl_q]) == 0 and file("both") == tied(edited)
}

test "of two drafters who save one draft at once, the second is warned before she overwrites it" {
  run_as_written()
  places = Paths {
    name: "dogs",
    regulation: "dogs.txt",
    draft: "draft.txt",
    instructions: "out.txt",
  }

  texts: List<Text> = ["1. One.", "1. Two."]
  var outcomes = tasks.map(texts, text => {
    var state = State { app: App.new([], [text]), stored: none }
    (save(places, edit state), state)
  })

  expect outcomes.count(outcome => outcome.0) == 1
  second = if outcomes[0].0 { 1 } else { 0 }
  expect file("draft.txt") == tied("{texts[1 - second]}\n", "")
  expect save(places, edit outcomes[second].1)
    and file("draft.txt") == tied("{texts[second]}\n", "")
}

test "the program says so if the regulation can't be read" {
  run_as_written()
  Fs.files["dogs.txt"] = [0xff]
  expect main() == 1 and Log.lines.any(line => line.contains("dogs.txt"))
}

test "the program says so if there's no terminal" {
  Terminal.attached = false
  expect main() == 1 and Log.lines.any(line => line.contains("can't use the terminal"))
}

const licence = "1. A keeper must give notice.\n2. The fee is £15.\n"
const insert_written = "1. In paragraph 1, after “give”, insert “written”.\n"

fn write(name: Str, contents: Str) { Fs.files[name] = copy contents.bytes }

// Inserts "written" before "notice", saves and quits.
fn save_first_draft() {
  write("dogs.txt", licence)
  expect run_with(["\x1b[F{"\x1b[D".repeat(7)}written ", ctrl_s, ctrl_q]) == 0
}

// Starts the program, and returns what it exports, or none if it refuses to start.
fn exported(arguments: [Str] = ["dogs.txt"]) -> Text? {
  run_as_written()
  Env.arguments = arguments.map(argument => Text(argument))
  files = copy Fs.files
  Stdin.after(1s, ctrl_e + ctrl_q)
  code = main()
  if code == 0 {
    return file("dogs.amendments.txt") else panic("nothing was exported")
  }

  expect code == 1 and Fs.files == files
  expect Log.lines.last() is some(why) and why.contains("--keep-draft") and why.contains("--draft")
  _ = io.read_stdin_chunk()  // The keys aren't left for the next start.
  none
}

test "a draft is refused once the regulation has been updated, unless she asks to keep it" {
  save_first_draft()
  write("dogs.txt", licence.replace("£15", "£20"))
  expect exported() is none
  expect exported(["dogs.txt", "--draft", "new.txt"]) == "No amendments.\n"

  both = "{insert_written}\n2. In paragraph 2, for “£20”, substitute “£15”.\n"
  expect exported(["dogs.txt", "--keep-draft"]) == both
  expect exported() == both
}

test "a draft opens if only the regulation's layout has changed" {
  save_first_draft()
  write("dogs.txt", "\r\n  " + licence.replace("\n", "\r\n\r\n\t"))
  expect exported() == insert_written
}

test "a draft opens once its amendments have been made" {
  save_first_draft()
  write(
    "dogs.txt",
    each(licence.replace("notice", "written notice"), file("dogs.draft.txt") else ""),
  )
  expect exported() == "No amendments.\n"
}

test "a draft goes with the regulation's text, and not its name or its folder" {
  save_first_draft()
  io.make_folders("other")
  write("other/dogs.txt", "1. A dog must wear a collar.\n")
  expect exported(["other/dogs.txt"]) is none
  write("other/dogs.txt", licence)
  expect exported(["other/dogs.txt"]) == insert_written
}

test "a draft from another editor is tied once it's saved, until she deletes it" {
  write("dogs.txt", licence)
  write("dogs.draft.txt", licence.replace("notice", "written notice"))
  expect exported() == insert_written
  write("dogs.txt", licence + "3. The council keeps the fee.\n")
  expect exported() is none
  io.remove("dogs.draft.txt")
  expect exported() == "No amendments.\n"
}

// These differ in as little as a text can: a figure, a capital, a space or where a line ends.
const versions: List<Text> = [
  "1. Pay £15.\n2. Sit.\n",
  "1. Pay £20.\n2. Sit.\n",
  "1. pay £15.\n2. Sit.\n",
  "1. Pay  £15.\n2. Sit.\n",
  "1. Pay £15.2. Sit.\n",
  "2. Sit.\n1. Pay £15.\n",
  "",
]

type Happening =
  | update(version: u8)
  | lay_out
  | enact
  | write_afresh(version: u8)
  | add_elsewhere(at_top: Bool)
  | replace_elsewhere
  | delete
  | start(keeps_draft: Bool, saves: Bool)

type Happenings = List<Happening> where it.size <= 12

// What she knows of her draft: its text, and the regulation's when the program last saved it.
data Known { text: List<Text>, began_from: List<Text>? = none }

fn with_figures_doubled(text: Str) -> Text {
  text.chars.map(char => "{char}".repeat(if char.is_digit() { 2 } else { 1 })).join("")
}

fn expect_start(regulation: [Text], edit known: Known?, keeps_draft: Bool, saves: Bool) {
  arguments: List<Str> = if keeps_draft { ["dogs.txt", "--keep-draft"] } else { ["dogs.txt"] }
  text = copy known?.text else copy regulation
  if known?.began_from is some(then)
      and then != regulation
      and text != regulation
      and not keeps_draft {
    expect exported() is none
  } else if saves {
    expect exported(arguments) == compose.compose(regulation, text, choices.Choices {})?.text()
    known = Known { text, began_from: copy regulation }
  } else {
    Env.arguments = arguments.map(argument => Text(argument))
    files = copy Fs.files
    expect run_with([ctrl_q]) == 0 and Fs.files == files
  }
}

test "whatever happens to the files, she's only shown a list for another text if she asks" (
  happenings: Happenings,
) {
  var regulation = lines.of(original), known: Known? = none
  expect_start(regulation, edit known, keeps_draft: false, saves: true)
  for happening in happenings + [:start(false, true)] {
    draft = file("dogs.draft.txt") else ""
    match happening {
      :update(version) => {
        write("dogs.txt", versions[version % versions.size])
        regulation = lines.of(versions[version % versions.size])
      }
      :lay_out => write("dogs.txt", "\u{feff}\r\n {regulation.join(" \r\n\r\n\t")}")
      :enact => if known is some(hers) {
        write("dogs.txt", hers.text.join("\n"))
        regulation = hers.text
      }
      :write_afresh(version) => {
        write("dogs.draft.txt", versions[version % versions.size])
        known = Known { text: lines.of(versions[version % versions.size]) }
      }
      :add_elsewhere(at_top) => if edit known is some(hers) {
        write("dogs.draft.txt", if at_top { "Dogs\r\n  {draft}" } else { "{draft}\nDogs" })
        hers.text.insert(if at_top { 0 } else { hers.text.size }, "Dogs")
      }
      :replace_elsewhere => if edit known is some(hers) {
        write("dogs.draft.txt", with_figures_doubled(draft))
        hers.text = hers.text.map(line => with_figures_doubled(line))
      }
      :delete => {
        io.remove("dogs.draft.txt")
        known = none
      }
      :start(keeps_draft, saves) => expect_start(regulation, edit known, keeps_draft, saves)
    }
  }
}

test "edits that are rescued in a new file are tied to their text too" {
  Signals.after(3s, :hup)
  _ = tasks.all(
    () => {
      _ = tasks.sleep(2s)
      write("dogs.draft.txt", elsewhere)
    },
    () => run_with([an_edit]),
  )

  write("dogs.txt", licence)
  expect exported(["dogs.txt", "--draft", "dogs.unsaved-1.draft.txt"]) is none
}

test "a draft is tied to the text that she was shown, though that's updated before she saves" {
  _ = tasks.all(
    () => {
      _ = tasks.sleep(1500ms)
      write("dogs.txt", licence)
    },
    () => run_with([an_edit, ctrl_s, ctrl_q]),
  )

  expect exported() is none
}

// What the drafter can see between two groups of keys.
data Sight { screen: Text, export: Text?, has_ended: Bool }

fn Sight.bottom_row(self) -> Str { @screen.lines()[Terminal.rows - 1].trim() }

// Runs the program as `run_with` does. Also returns what could be seen just before each group.
fn run_watching(groups: [Str]) -> (u8, List<Sight>) {
  tasks.all(
    () => run_with(groups),
    () => List.filled_by(groups.size, n => {
      _ = tasks.sleep(if n == 0 { 500ms } else { 1s })
      var pane = tui.Pane.new(Terminal.columns, Terminal.rows, 0)
      _ = pane.push(Stdout.out)
      Sight {
        screen: pane.frame(0).text(),
        export: file("dogs.amendments.txt"),
        has_ended: has_ended(),
      }
    }),
  )
}

test "if only a chosen phrasing would be lost, quitting says nothing of unsaved edits" {
  write("dogs.txt", "1. A fee is payable.\nSCHEDULE Fees\n1. A licence costs £40.\n")
  write("dogs.draft.txt", "1. A fee is payable.\nSCHEDULE 1 Fees\n1. A licence costs £40.\n")
  (code, seen) = run_watching([ctrl_p, "\x1b[B\r", ctrl_q, "e"])
  expect seen[0].bottom_row() == "Carrying on from ./dogs.draft.txt"
  expect seen[3].screen.contains("The phrasings that you chose are kept only if you export")
  expect not seen[3].screen.contains("saved") and code == 0
  expect file("dogs.amendments.txt") == "1. Change the number of the Schedule to Schedule 1.\n"
}

const fee = "1. The fee is £15.\n"
const add_a_year = "\x1b[F\x1b[D a year"

test "each export replaces the last, and says how many instructions it has" {
  write("dogs.txt", fee)
  (_, seen) = run_watching([ctrl_e, add_a_year, ctrl_e, ctrl_q])
  expect seen[1].bottom_row() == "Exported 0 instructions to ./dogs.amendments.txt"
  expect seen[1].export == "No amendments.\n"
  expect seen[3].bottom_row() == "Exported 1 instruction to ./dogs.amendments.txt"
  expect seen[3].export == "1. In paragraph 1, after “£15”, insert “a year”.\n"
}

test "a failed export doesn't quit, and the draft is saved all the same" {
  write("dogs.txt", fee)
  Env.arguments = ["dogs.txt", "--out", "no/such.txt"]
  (_, seen) = run_watching([add_a_year, ctrl_q, "e", ctrl_q])
  expect not seen[3].has_ended and seen[3].bottom_row().starts_with("Not exported:")
  expect file("dogs.draft.txt") == tied("1. The fee is £15 a year.\n", fee)
}

test "the keys in README.md's first amendment give its export" {
  write("dogs.txt", fixtures.dogs())
  (ctrl_f, ctrl_u, to_council) = ("\x06", "\x15", "\x1b[3~".repeat(15) + "council")
  expect run_with([
    "{ctrl_f}local authority\r{to_council}",
    "{ctrl_f}\r{to_council}".repeat(3),
    "{ctrl_f}{ctrl_u}to the police\rin writing ",
    "{ctrl_p}\x1b[B\r",
    ctrl_e + ctrl_q,
  ]) == 0
  expect file("dogs.amendments.txt") == """
    1. Throughout the regulation, for “local authority”, wherever it occurs, substitute “council”.

    2. In paragraph 4, after the second occurrence of “notice”, insert “in writing”.

    """
}
