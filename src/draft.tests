import ./regulation { Regulation }

const sample: List<Text> = ["1. Sit—", "(a) here.", "2. Stay."]

fn after_keys(events: [Event]) -> Draft {
  var edited = Draft.new(sample, sample)
  for event in events { _ = edited.handle(event) }
  edited
}

const end: Event = :key(:end, :plain)
const enter: Event = :key(:enter, :plain)

test "a blank line can be typed in, but isn't part of the edited text" {
  edited = after_keys([end, enter, :paste("  ")])
  expect edited.edited.value == sample and edited.typed.value.size == 4
  expect edited.cursor() == (1, 2)
}

test "each line knows its depth and where it came from" {
  edited = after_keys([end, :paste(" now\r\n(za) there;")])
  expect edited.typed.value.map(line => line.depth) == [0, 1, 1, 0]
  expect edited.typed.value.map(line => line.source)
    == [:changed(0), :inserted, :unchanged, :unchanged]
  expect after_keys([:key(:char('k'), :ctrl)]).typed.value[1].follows_omission
}

test "a byte-order mark that's typed is a character like any other" {
  edited = after_keys([:key(:char('\u{feff}'), :plain), enter])
  expect edited.edited.value == ["\u{feff}"] + sample
  expect lines.of_file(Regulation.new(edited.edited.value).laid_out()) == edited.edited.value
}

test "opening a text changes nothing in it" (text: Text) {
  given = sample + lines.of(text)
  opened = Draft.new(given, given)
  expect opened.original.value == given and opened.edited.value == given
}

test "an edit can be undone and redone" {
  (undo, redo): (Event, Event) = (:key(:char('z'), :ctrl), :key(:char('r'), :ctrl))
  expect after_keys([:paste("x"), undo]).edited.value == sample
  expect after_keys([:paste("x"), undo, redo]).edited.value[0] == "x1. Sit—"
}

test "the typed lines keep up with any keys" (events: List<Event>) {
  edited = after_keys(events)
  text = edited.editor.text()
  expect edited.typed.value.map(line => line.text).join("\n") == text
  expect edited.edited.value == lines.of(text)
  (line, at) = edited.cursor()
  expect edited.typed.value[line].text.is_boundary(at)
}
