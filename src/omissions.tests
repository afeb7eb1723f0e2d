import ./composing { said, said_separately }
import ./fixtures { list }

test "a paragraph is omitted with its sub-paragraphs" {
  expect said(list, "1. Sit.\n3. Stay.") == ["Omit paragraph 2."]
  expect said(list, "1. Sit.") == ["Omit paragraphs 2 and 3."]
  expect said_separately(list, "1. Sit.") == ["Omit paragraph 2.", "Omit paragraph 3."]
  expect said(list, list.replace("2. Bring—\n", ""))
    == ["Omit paragraph 1.", "For paragraph 2, substitute— / 1. Sit. / (a) a lead; / (b) a bowl."]
}

test "the numerals that are left are still cited in their own list" {
  items = ["i", "ii", "iii", "iv", "v", "vi", "vii"].map(numeral => "({numeral}) for {numeral};")
  head = "1. Bring—\n(a) a lead—\n"
  expect said(head + items.join("\n"), head + items[6]) == ["Omit paragraphs 1(a)(i) to (vi)."]
  expect said_separately(head + items.join("\n"), head + items[6])[4..]
    == ["Omit paragraph 1(a)(v).", "Omit paragraph 1(a)(vi)."]
}

test "an item outlasts the letter (x), which would otherwise be taken for a numeral" {
  kept = "1. Bring—\n(a) a bowl—\n"
  original = "{kept}(i) of steel;\n(w) a lead;\n(x) a bed."
  expect said(original, kept) == ["Omit paragraph 1(a)(i).", "Omit paragraphs 1(w) and (x)."]
  expect said_separately(original, kept)
    == ["Omit paragraph 1(a)(i).", "Omit paragraph 1(x).", "Omit paragraph 1(w)."]
}

test "a lone numeral (i) under (h) keeps its place while the lines around it go" {
  head = "1. Bring—\n(h) a bowl:\n(i) of the kind of steel that is sold—\n"
  tail = "(i) a bed—\n(i) of wool;\n(j) a lead."
  original = "{head}(aa) here;\n{tail}"
  expect said(original, head.replace("sold—", "sold;") + tail)
    == ["For paragraph 1(h)(i), substitute— / (i) of the kind of steel that is sold;"]
  expect said(original, "1. Bring—") == ["Omit paragraphs 1(h) to (j)."]
  expect said_separately(original, "1. Bring—")
    == ["Omit paragraph 1(j).", "Omit paragraph 1(i).", "Omit paragraph 1(h)."]
}

test "items that are in no paragraph can go, though every order turns a letter into a numeral" {
  original = "(a) sit.\n(x) stay\n(i) bring—\n(i) a lead;\n(1) a bowl;"
  expect said(original, "")
    == ["Omit the first paragraph numbered (i).", "Omit paragraphs (a) and (x)."]
}
