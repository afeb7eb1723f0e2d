import random
import ./drafted
import ./rising

// Writes each paragraph as its number and how many lines it has.
fn summary(lines: [Text]) -> Text {
  of(lines)
    .map(paragraph => "{paragraph.number?.full else "-"}:{paragraph.end - paragraph.start}")
    .join(" ")
}

test "sub-paragraphs nest, and are numbered in full" {
  expect summary(["Title", "1.—(1) If—", "(a) x—", "(i) y;", "(b) z.", "(2) Then.", "2. End."])
    == "-:1 1:5 1(1):4 1(1)(a):2 1(1)(a)(i):1 1(1)(b):1 1(2):1 2:1"
  expect summary(["4. Fees", "4.1 One:", "(a) x", "4.2 Two", "41. Other"])
    == "4:4 4.1:2 4.1(a):1 4.2:1 41:1"
  expect summary(["(a) x", "(1) y", "(A) z", "(b) w"]) == "(a):3 (a)(1):2 (a)(1)(A):1 (b):1"
}

test "(i) is a letter after (h), unless it begins a list" {
  expect summary(["(h) x;", "(i) y;", "(j) z"]) == "(h):1 (i):1 (j):1"
  expect summary(["(h) x—", "(i) y;"]) == "(h):2 (h)(i):1"
  expect summary(["(h) x", "(i) y;", "(ii) z", "(v) w"]) == "(h):4 (h)(i):1 (h)(ii):1 (h)(v):1"
  expect summary(["(u) x;", "(v) y;"]) == "(u):1 (v):1"
}

test "(i) is a numeral after another number in its line" {
  expect summary(["(a)(i) x"]) == "(a):1 (a)(i):1"
  expect summary(["(g) x;", "(h) (i) y—", "(A) z;", "(ii) w"])
    == "(g):1 (h):3 (h)(i):2 (h)(i)(A):1 (h)(ii):1"
}

test "(i) is a numeral if its list goes on, though nothing introduces it" {
  expect summary(["(a) x", "(i) y—", "(A) z;", "(ii) w"]) == "(a):4 (a)(i):2 (a)(i)(A):1 (a)(ii):1"
  expect summary(["(a) x", "(i) y;", "(iii) z"]) == "(a):3 (a)(i):1 (a)(iii):1"
}

test "(i) is a numeral if the letters go on after it from where they were" {
  expect summary(["(a) x;", "(i) y;", "(b) z"]) == "(a):2 (a)(i):1 (b):1"
  expect summary(["(g) x;", "(i) y;", "(h) z"]) == "(g):1 (i):1 (h):1"
}

test "(v) and (x) are letters after (u) and (w), unless they're the next numeral" {
  expect summary(["(u) x—", "(i) y;", "(v) z"]) == "(u):2 (u)(i):1 (v):1"
  expect summary(["(w) x—", "(ii) y;", "(x) z"]) == "(w):2 (w)(ii):1 (x):1"
  expect summary(["(u) x—", "(iv) y;", "(v) z"]) == "(u):3 (u)(iv):1 (u)(v):1"
}

test "a list is read the same once its first items have been omitted" {
  expect summary(["(a) x—", "(v) y;", "(vi) z;", "(b) w"]) == "(a):3 (a)(v):1 (a)(vi):1 (b):1"
  expect summary(["(a) x—", "(x) y;", "(b) z"]) == "(a):2 (a)(x):1 (b):1"
  expect summary(["(a) x—", "(ia) y;", "(b) z"]) == "(a):2 (a)(ia):1 (b):1"
  expect summary(["1. x—", "(x) y;", "(xi) z"]) == "1:3 1(x):1 1(xi):1"
  expect summary(["1. x—", "(i) y;", "(j) z"]) == "1:3 1(i):1 1(j):1"
  expect summary(["1. x—", "(v) y;", "(w) z"]) == "1:3 1(v):1 1(w):1"
}

test "an item that's inserted after a numeral is one of the numerals" {
  expect summary(["(a) x—", "(i) y;", "(ia) z;", "(ii) w;", "(iia) v"])
    == "(a):5 (a)(i):1 (a)(ia):1 (a)(ii):1 (a)(iia):1"
  expect summary(["(h) x;", "(i) y;", "(ia) z"]) == "(h):1 (i):1 (ia):1"
  expect summary(["(h) x;", "(i)(i) y;", "(ii) z;", "(ia) w"])
    == "(h):1 (i):2 (i)(i):1 (i)(ii):1 (ia):1"
}

test "(aa) is under a numeral that introduces it, and otherwise follows (a)" {
  expect summary(["(a) x—", "(i) y—", "(aa) z;", "(bb) w;", "(ii) v;", "(aa) u"])
    == "(a):5 (a)(i):3 (a)(i)(aa):1 (a)(i)(bb):1 (a)(ii):1 (aa):1"
}

test "every paragraph has the number and the lines that its drafter meant" (seed: u64) {
  var rng = random.new(seed)
  for _ in 0..5 {
    text = drafted.regulation(edit rng)
    found = of(text.lines).filter_map(paragraph => {
      drafted.Meant { full: try paragraph.number?.full, start: paragraph.start, end: paragraph.end }
    })

    expect found == text.meant
  }
}

test "definitions and closing words belong to the paragraph above, and headings don't" {
  expect summary(["1. Here—", "“dog” means x;", "“cat” means y.", "Fees", "2. Pay."])
    == "1:3 -:1 -:1 -:1 2:1"
  expect summary(["1. One who—", "(a) x,", "is guilty."]) == "1:3 1(a):1 -:1"
}

test "a definition has its list and the words after that, and its items are its own" {
  expect summary([
    "2.—(1) Here—", "“a” means—", "(a) x—", "(i) y;", "“b” means—", "(a) z,", "but not w.",
    "(2) v.",
  ]) == "2:8 2(1):7 -:3 (a):2 (a)(i):1 -:3 (a):1 -:1 2(2):1"
  expect summary(["“a” means—", "A × B", "where A is x;", "“b” means y;", "Provided z.", "(a) w"])
    == "-:3 -:1 -:1 -:1 -:1 (a):1"
  expect summary(["1. Here—", "“a” means—", "“b” means x;", "(a) y"]) == "1:4 -:1 -:1 1(a):1"
}

test "a definition's list may be numbered like the one that it's in" {
  expect summary(["1.—(1) Here—", "“a” means—", "(1) x;", "(2) y.", "(2) z."])
    == "1:5 1(1):4 -:3 (1):1 (2):1 1(2):1"
  expect summary(["1.—(1) Here—", "“a” means—", "(1) x.", "(2) z."])
    == "1:4 1(1):3 -:2 (1):1 1(2):1"
  expect summary(["1.—(1) Here—", "“a” means—", "(2) z."]) == "1:3 1(1):2 -:1 1(2):1"
  expect summary(["(d) here—", "“a” means—", "(a) x;", "(aa) y;", "(b) z;", "(e) w"])
    == "(d):5 -:4 (a):1 (aa):1 (b):1 (e):1"
  expect summary(["(ix) here—", "“a” means—", "(i) x;", "(ii) y;", "(x) w"])
    == "(ix):4 -:3 (i):1 (ii):1 (x):1"
}

test "a definition is inside another that introduces it or goes on after it" {
  expect summary(["“a” means—", "(a) x;", "“b” means these.", "(a) y"]) == "-:2 (a):1 -:1 (a):1"
  expect summary([
    "“a” means—", "(a) x, where—", "“b” means y;", "“c” means z;", "(b) w;", "“d” means v.",
  ]) == "-:5 (a):3 -:1 -:1 (b):1 -:1"
  expect summary(["“a” means—", "(a) x, where—", "“b” means—", "(i) y;", "“c” means z."])
    == "-:4 (a):3 -:2 (i):1 -:1"
}

test "a line with a capital is a proviso or a formula by how it ends, or how the last one does" {
  (mark, is_part) = each(
    (each(".", ",", ";", ":", "—", "–", "-", "; and", "; or"), true),
    (each(".”", ".’”", `."`, ".'", ".)", ".”]"), true),
    (each("", "?", "”", ")", " and"), false),
  )
  expect summary(["1. x.", "Provided{mark}"]) == if is_part { "1:2 -:1" } else { "1:1 -:1" }
  is_led_in = mark is ":" | "—" | "–" | "-"
  expect summary(["1. x{mark}", "A × B"]) == if is_led_in { "1:2 -:1" } else { "1:1 -:1" }
}

test "a proviso or a formula belongs just where it would with no capital" (seed: u64) {
  var rng = random.new(seed), text = rising.texts(edit rng).0
  for _ in 0..6 {
    line = ["Provided x.", "Provided x;", "Provided that—", "A × B", "Fees"][rng.below(5)]
    text.insert(rng.below(text.size + 1), line)
  }

  lowered = List.filled_by(text.size, at => {
    is_part = text[at].starts_with("Provided") or text.get(at - 1)?.ends_with("—") == true
    if is_part and text[at][0].is_letter() and not label.of(text[at]).is_schedule {
      text[at].lower_ascii()
    } else {
      copy text[at]
    }
  })

  expect of(text) == of(lowered)
}

test "a line with a capital is inside a paragraph whose numbering goes on after it" {
  expect summary(["1.—(1) A sum—", "A × B", "(2) y."]) == "1:3 1(1):2 -:1 1(2):1"
  expect summary(["1. Tell the", "Minister, if—", "(a) x."]) == "1:3 -:1 1(a):1"
  expect summary(["1. Fees.", "General", "1.1 x.", "Refunds", "1.2 y."])
    == "1:5 -:1 1.1:1 -:1 1.2:1"
}

test "an annex's own list isn't part of the last paragraph" {
  expect summary(["1. x.", "ANNEX", "(a) y."]) == "1:1 -:1 (a):1"
  expect summary(["1. x—", "(a) y", "ANNEX", "(a) z."]) == "1:2 1(a):1 -:1 (a):1"
}

test "a schedule runs to the next one, and no list goes on into it" {
  expect summary(["1. x.", "SCHEDULE", "(a) y."]) == "1:1 -:2 (a):1"
  expect summary(["1. x—", "(a) y", "SCHEDULE", "(b) z."]) == "1:2 1(a):1 -:2 (b):1"
  expect summary(["(h) x;", "(i) y", "SCHEDULE 2", "(ii) z", "PART 2", "1. w", "Schedule 3"])
    == "(h):1 (i):1 2:4 (ii):1 -:1 1:1 3:1"
}

test "a schedule isn't indented" {
  expect indents(of(["1.—(1) x—", "(a) y", "SCHEDULE", "1. x—", "(a) y"])) == [0, 2, 0, 0, 1]
}

test "the words after an item that ends in and or or aren't part of it" {
  expect summary(["1. One who—", "(a) x; {each("and", "or")}", "in any case y."])
    == "1:3 1(a):1 -:1"
}

test "each line has a depth" {
  expect depths(of(["Title", "1.—(1) If—", "(a) x", "(2) y"])) == [0, 0, 2, 1]
}

test "a line can go on with an item that's above a sub-heading" {
  text: List<Text> = ["1.—(1) If—", "(a) x—", "(i) y;", "Fees", "and z;", "(2) w"]
  expect depths(of(text)) == [0, 2, 3, 1, 4, 1] and indents(of(text)) == depths(of(text))
}

test "a line of the same shape leaves the outline as it was" {
  samples: List<Text> = [
    "1. a", "1. b", "(h) a;", "(h) b—", "(i) a", "(ii) a", "(ii)a", "Head", "tail", "more,",
  ]
  (a, b) = (samples[each(0..10)], samples[each(0..10)])
  if Shape.of(a) != Shape.of(b) { return }
  for before in samples {
    for after in samples {
      expect of(["(g) x", before, a, after]) == of(["(g) x", before, b, after])
      expect of(["(g) x", before, after, a]) == of(["(g) x", before, after, b])
    }
  }
}
