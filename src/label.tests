fn parts(line: Str) -> Text {
  found = of(line)
  numbers: List<Text> = found.marks.map(mark => Text(mark.text(line)))
  "{numbers.join(" ")}|{line[found.words_start..]}"
}

test "reads the usual ways of numbering a paragraph" {
  expect parts("4. A dog") == "4|A dog"
  expect parts("12A)\tA dog") == "12A|A dog"
  expect parts("4.2.1 A dog") == "4.2.1|A dog"
  expect parts("4.—(1) A dog") == "4 (1)|A dog"
  expect parts("4. (1)(a) a dog") == "4 (1) (a)|a dog"
  expect parts("(viii) a dog") == "(viii)|a dog"
  expect parts("(viiia) a dog") == "(viiia)|a dog"
  expect parts("(B) a dog") == "(B)|a dog"
  expect parts("4.") == "4|"
}

test "leaves alone what only looks like a number" {
  for line in ["30 days later", "(see below) a dog", "4.A dog", "(a)n odd dog", "()", "(", ""] {
    expect parts(line) == "|{line}"
  }
}

test "any line can be read" (line: Text) { expect of(line).words_start <= line.size }

test "a renumbering changes one number and nothing else" {
  expect renumbering("4.—(1) A", "4.—(2) B") == (1, "(2)")
  expect renumbering("4.—(1) A", each("5.—(2) A", "4.—(1) B", "5. (1) A", "5. A", "A")) is none
}
