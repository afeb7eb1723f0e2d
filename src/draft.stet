// The text that the drafter is editing, with its cursor and its undo history.
import unicode
import extra/tui { Editor, Event }
import ./align
import ./lines
import ./outline

// A line as she typed it, which may be blank or have space around it.
pub data TypedLine {
  offset: Size,  // where it starts in the whole text
  text: Text,
  number: Size,  // its position among the lines that aren't blank, or the next one's
  depth: Size = 0,
  source: Source = :blank,
  follows_omission: Bool = false,
}

// Which line of the original it came from.
pub type Source = blank | inserted | unchanged | changed(Size)

// The lists are Frozen because the screen copies its state for every key.
pub type Draft {
  pub readonly original: Frozen<List<Text>>,
  pub readonly edited: Frozen<List<Text>>,
  pub readonly typed: Frozen<List<TypedLine>>,
  pub readonly revision: Size = 0,  // counts the changes to the text
  editor: Editor,
}
  // What's saved and exported is what's in the editor.
  claim @edited.value == lines.of(@editor.text())
  claim every method { @original == old @original }

pub fn Draft.new(original: [Text], start: [Text]) -> Draft {
  var editor = Editor.with_text(start.join("\n"), [])
  editor.set_cursor(0)
  edited = lines.of(editor.text())
  typed = typed_lines(editor.text(), original, edited)
  Draft {
    original: Frozen.of(copy original),
    edited: Frozen.of(edited),
    typed: Frozen.of(typed),
    editor,
  }
}

// Returns the cursor's typed line, and its byte offset in that line.
pub fn Draft.cursor(self) -> (Size, Size) {
  offset = @editor.before_cursor.size
  line = @typed.value.partition_point(typed => typed.offset <= offset) - 1
  (line, offset - @typed.value[line].offset)
}

pub fn Draft.move_to(edit self, line: Size, at: Size) {
  @editor.set_cursor(@typed.value[line].offset + at)
}

// Moves the cursor to the next match after it, going round at the end. Returns false if there's
// none.
pub fn Draft.find(edit self, wanted: Str) -> Bool {
  (text, lower) = (@editor.text().lower_ascii(), wanted.lower_ascii())
  from = min(@editor.before_cursor.size + 1, text.size)
  found =
    text.bytes[from..].find_bytes(lower).map(at => from + at) else text.bytes.find_bytes(lower)
  @editor.set_cursor(found else return false)
  true
}

// Returns false for a key that doesn't edit the text or move the cursor along it.
pub fn Draft.handle(edit self, event: Event) -> Bool {
  before = @editor.text()
  match event {
    :key(:enter, :plain) => _ = @editor.handle_event(:paste("\n"))
    :key(:home, :ctrl) => @editor.set_cursor(0)
    :key(:end, :ctrl) => @editor.set_cursor(before.size)
    :key(:char('z'), :ctrl) => _ = @editor.undo()
    :key(:char('r'), :ctrl) => _ = @editor.redo()

    // The editor knows more of readline's keys, but those are this program's shortcuts.
    :key(:char(letter), :ctrl) if letter is not 'h' | 'k' | 'u' | 'w' | 'y' => return false
    else => if not @editor.handle_event(event) { return false }
  }

  after = @editor.text()
  if after != before {
    @edited = Frozen.of(lines.of(after))
    @typed = Frozen.of(typed_lines(after, @original.value, @edited.value))
    @revision += 1
  }

  true
}

fn typed_lines(text: Str, original: [Text], edited: [Text]) -> List<TypedLine> {
  depths = outline.indents(outline.of(edited))
  var sources = List<(Source, Bool)>(), follows_omission = false
  for row in align.rows(original, edited) {
    if row.after is some(now) {
      source: Source = match row.before {
        none => :inserted
        some(was) => if original[was] == edited[now] { :unchanged } else { :changed(was) }
      }

      sources.push((source, follows_omission))
    }

    follows_omission = row.after is none
  }

  var typed = List<TypedLine>(), offset: Size = 0, number: Size = 0
  for line in text.split('\n') {
    var next = TypedLine { offset, text: line, number, depth: typed.last()?.depth else 0 }
    if not unicode.trim(line).is_empty() {
      (next.source, next.follows_omission) = sources[number]
      next.depth = depths[number]
      number += 1
    }

    typed.push(next)
    offset += line.size + 1
  }

  typed
}
