// Reads the regulation, and saves the draft and the instructions.
import io
import ./checked_list { CheckedList }
import ./tie

// `name` is the regulation's, with no folder or ".txt".
pub data Paths { name: Text, regulation: Path, draft: Path, instructions: Path }

pub table Problem | message: Str {
  same_file       | "the regulation, the draft and the instructions must be three different files"
  draft_changed   | "something else has changed the draft's file"
  outdated_draft  | "the draft began from a different text, so its instructions could undo changes to the regulation. To start afresh, give --draft a new name. To open it anyway, use --keep-draft"
}

// `stored` is what the draft's file held, if there was one.
pub data Opened { original: List<Text>, edited: List<Text>, stored: Text? }

// Unless it's to keep the draft, it refuses one that began from another text.
pub fn open(paths: Paths, keeps_draft: Bool) -> Opened {
  claim never uses files except [files.read]
  claim if succeeds {
    if result.stored is some(stored) {
      result.edited == tie.read(stored).text
        and (keeps_draft or not tie.read(stored).is_outdated(result.original))
    } else {
      result.edited == result.original
    }
  }

  // An updated regulation may be a copy of a draft, whose tie is no part of its text.
  original = tie.read(io.read_text(paths.regulation)).text
  keep_apart(paths)
  stored = io.read_text(paths.draft) catch io.Error { reason: :missing, .. } {
    return Opened { original, edited: original, stored: none }
  }

  draft = tie.read(stored)
  if not keeps_draft and draft.is_outdated(original) { fail Problem.outdated_draft }
  Opened { original, edited: draft.text, stored }
}

// Saves the edited text, and updates `stored`. Unless it's to overwrite, it fails if the file no
// longer holds `stored`, as when the same draft is open in two terminals.
pub fn save_draft(
  paths: Paths,
  original: [Text],
  edited: [Text],
  edit stored: Text?,
  overwrites: Bool,
) {
  claim never uses files except [files.read, io.update]
  claim before io.update(path, _, _, _) {
    last io.is_same_file(path, paths.regulation) returned false
  }

  claim before io.update(path, _, _, _) { identical(path, paths.draft) }
  claim before replacement(_, _, _, text) { text == tie.written(original, edited) }
  claim if succeeds { io.update returned _ }

  keep_apart(paths)
  text = tie.written(original, edited)
  io.update(paths.draft, found => replacement(found, stored, overwrites, text))
  stored = text
}

// Returns what to put in the draft's file, which now holds `found`.
fn replacement(found: [u8]?, stored: Text?, overwrites: Bool, text: Str) -> List<u8> {
  claim if succeeds { result == text.bytes }
  claim succeeds == (overwrites or found is none or stored is some(known) and found == known.bytes)

  if not overwrites
      and found is some(bytes)
      and not (stored is some(known) and known.bytes == bytes) {
    fail Problem.draft_changed
  }

  copy text.bytes
}

// Saves the edited text in a new file in the current folder, and returns where. It replaces
// nothing.
pub fn save_spare(paths: Paths, original: [Text], edited: [Text]) -> Path {
  claim never uses files except [files.read, io.save_new]
  claim before io.save_new(_, contents, _) { contents == tie.written(original, edited).bytes }
  claim if succeeds { io.save_new returned _ }

  text = tie.written(original, edited)
  var number = 0
  loop {
    number += 1
    path: Path = "./{paths.name}.unsaved-{number}.draft.txt"
    io.save_new(path, text) catch io.Error { reason: :exists, .. } { continue }
    return path
  }
}

pub fn export(paths: Paths, instructions: CheckedList) {
  claim never uses files except [files.read, io.save]
  claim before io.save(path, _, _) { last io.is_same_file(path, paths.regulation) returned false }
  claim before io.save(path, _, _) { last io.is_same_file(path, paths.draft) returned false }

  // What's written is the checked list, and nothing else.
  claim before io.save(path, contents, is_durable) {
    identical(path, paths.instructions) and contents == instructions.text().bytes and is_durable
  }

  claim if succeeds { io.save returned _ }

  keep_apart(paths)
  io.save(paths.instructions, instructions.text())
}

// Two names can come to mean one file at any time, so this is asked before every write.
fn keep_apart(paths: Paths) {
  if io.is_same_file(paths.draft, paths.regulation)
      or io.is_same_file(paths.instructions, paths.regulation)
      or io.is_same_file(paths.instructions, paths.draft) {
    fail Problem.same_file
  }
}
