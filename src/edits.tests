import ./samples

fn shown(found: [Edit]) -> List<Text> { found.map(one => "{one.removed}>{one.added}") }

test "punctuation comes off the ends of a word, and not out of its middle" {
  line = "4. The “holder’s” fee (under 4(2), if any) is—£1,500."
  expect texts(line, tokens(line)).join(" ")
    == "The “ holder ’s ” fee ( under 4(2) , if any ) is — £1,500 ."
}

test "an edit is of whole words" {
  expect shown(between("1. Pay the fee now.", "2. Pay the fees, in cash."))
    == ["fee now>fees, in cash"]
  expect shown(between("Give notice now.", "Give due notice.")) == [">due ", " now>"]
  expect shown(between("Give notice", "Give  notice")) == ["> "]
}

test "a word that takes another's place is one edit, even beside its twin" {
  expect shown(between("cat cat shall", "dog cat shall")) == ["cat>dog"]
}

test "edits are joined across a short word, unless they're repeats" {
  line = "a cat or a dog barks loudly"
  found = between(line, "a cow or the dog barks softly")
  expect shown(joined(line, found, _ => false)) == ["cat or a>cow or the", "loudly>softly"]
  expect joined(line, found, one => one.removed == "cat") == found
}

test "the marks around a quotation are one edit" {
  line = "a guide animal is"
  expect shown(joined(line, between(line, "a “guide animal” is"), _ => true))
    == ["guide animal>“guide animal”"]
}

test "making the edits, one at a time or together, gives the new words" (seed: u64, first: u8) {
  sample = samples.seeded(seed)
  (before, after) = ("x {sample.original().join(" ")}", "y {sample.edited().join(" ")}")
  found = between(before, after)
  expect made(before, joined(before, found, _ => false)) == after
  done = [found[first % found.size]]
  expect made(made(before, done), remaining(found, done)) == after
}
