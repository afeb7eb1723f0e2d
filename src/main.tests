// These tests run the real main on a fake terminal. Time is simulated, so waiting takes no time.
import sockets { FakeSignals }
import system { FakeDisk, FakeEnv, FakeLog, FakeStdin, FakeStdout }
import tasks
import unix { FakeTerminal }

const original = "1. Give notice.\n\n2. Pay the fee.\n"

fn disk_with_regulation() -> FakeDisk {
  var disk = FakeDisk.new()
  disk.files["dogs.txt"] = copy original.bytes
  disk
}

with Env = FakeEnv { vars: Map(), arguments: ["dogs.txt"] },
  Fs, Disk, FileInfo, FileControl = disk_with_regulation(),
  Log = FakeLog.new(),
  Signals = FakeSignals.new(),
  Stdin = FakeStdin { input: [], stays_open: true },
  Stdout, Console = FakeStdout.new(),
  Terminal = FakeTerminal.new()

const ctrl_e = "\x05"
const ctrl_p = "\x10"
const ctrl_q = "\x11"
const ctrl_s = "\x13"

// Types " now" before the stop in paragraph 1.
const an_edit = "\x1b[F\x1b[D now"
const edited = "1. Give notice now.\n\n2. Pay the fee.\n"

fn file(name: Str) -> Text? { Fs.files.get(name)?.utf8_lossy() }

// Runs the program, and types each group of keys a second after the last.
fn run_with(groups: [Str]) -> u8 {
  run_as_written()  // If a key were lost, the program would rightly keep running.
  for n, keys in groups { Stdin.after(1s * (n + 1), keys) }
  main()
}

test "quitting with no edits writes nothing, and the terminal is put back" {
  expect run_with([ctrl_q]) == 0 and Terminal.mode is :normal
  expect Fs.files.keys() == ["dogs.txt"]
}

test "an export is for the text as it is, even with no pause after the last key" {
  expect run_with(["{an_edit}{ctrl_e}{ctrl_q}"]) == 0
  expect file("dogs.amendments.txt") == "1. In paragraph 1, after “notice”, insert “now”.\n"
  expect file("dogs.draft.txt") == edited and file("dogs.txt") == original
}

test "a chosen phrasing is exported, and quitting asks until it has been" {
  expect run_with([an_edit, ctrl_s, ctrl_p, "\x1b[B\r", ctrl_q, "e"]) == 0
  expect file("dogs.amendments.txt")
    == "1. In paragraph 1, for “notice”, substitute “notice now”.\n"
}

test "a saved draft is carried on with" {
  Fs.files["dogs.draft.txt"] = copy "1. Give notice.".bytes
  expect run_with([ctrl_e, ctrl_q]) == 0
  expect file("dogs.amendments.txt") == "1. Omit paragraph 2.\n"
}

test "unsaved edits are dropped only if she says so" {
  (quit, answer) = (each(ctrl_q, "\x03"), each("s", "d"))
  expect run_with([an_edit, quit, "x", answer]) == 0
  expect file("dogs.draft.txt") == if answer == "s" { edited } else { none }
}

test "edits are saved after a signal, and the terminal is put back" {
  Signals.after(2s, :term)
  _ = run_with([an_edit])
  expect Terminal.mode is :normal and Signals.exit_signal == :term
  expect file("dogs.draft.txt") == edited
}

test "a failed save doesn't quit, and edits that can't be saved at the end are printed" {
  Fs.free_bytes = 0
  Signals.after(5s, :term)
  expect run_with([an_edit, ctrl_q, "s"]) == 1
  expect Stdout.out.contains("Not saved") and Stdout.out.contains("1. Give notice now.\n")
}

test "no output may be the regulation" {
  Env.arguments = ["dogs.txt", each("--draft", "--out"), "./dogs.txt"]
  expect run_with([]) == 1 and file("dogs.txt") == original
}

test "the instructions don't overwrite the draft" {
  Env.arguments = ["dogs.txt", "--draft", "both", "--out", "both"]
  expect run_with([an_edit, ctrl_e, ctrl_q]) == 0 and file("both") == edited
}

test "of two drafters who save one draft at once, the second is warned before she overwrites it" {
  run_as_written()
  places = Paths { regulation: "dogs.txt", draft: "draft.txt", instructions: "out.txt" }
  texts: List<Text> = ["1. One.", "1. Two."]
  var outcomes = tasks.map(texts, text => {
    var state = State { app: App.new([], [text]), stored: none }
    (save(places, edit state), state)
  })

  expect outcomes.count(outcome => outcome.0) == 1
  second = if outcomes[0].0 { 1 } else { 0 }
  expect file("draft.txt") == "{texts[1 - second]}\n"
  expect save(places, edit outcomes[second].1) and file("draft.txt") == "{texts[second]}\n"
}

test "it says so if the regulation can't be read" {
  run_as_written()
  Fs.files["dogs.txt"] = [0xff]
  expect main() == 1 and Log.lines.any(line => line.contains("dogs.txt"))
}

test "it says so if there's no terminal" {
  Terminal.attached = false
  expect main() == 1 and Log.lines.any(line => line.contains("can't use the terminal"))
}
