const sample: List<Text> = ["1. Sit—", "(a) here."]

test "a draft's file is its tie and then its text" {
  expect written(["1. Sit.", "2. Stay."], sample) == """
    #tied-to GNRSKDPHKDRQRSQDPMSFTSFLMDSJFJCQ (not part of the text; leave it in)

    1. Sit—
        (a) here.

    """
}

test "a draft reads back the same, even if a line of it looks like a tie" (
  before: Text,
  after: Text,
) {
  (original, typed) = (lines.of(before), lines.of(after))
  edited = each(typed, lines.of(written(sample, typed)))
  found = read(written(original, edited))
  expect found.text == edited and not found.is_outdated(original)
  expect found.is_outdated(original + ["More"]) == (edited != original + ["More"])
}
