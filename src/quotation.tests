test "a quotation matches whole words, with the same capitals" {
  expect occurrences("Notice, notices, a notice's notice-board", "notice") == [19, 28]
  expect occurrences("café caf e\u{301} e", "caf") == [6]
  expect occurrences("e\u{301} e", "e") == [4]
  expect occurrences("one, two, three", ",") == [3, 8]
}

test "a figure is one word" {
  expect occurrences("£5, 2.5, 5,000 or 15", "5") == [2]
  expect occurrences("Pay 2.5.", ".") == [7]
}

test "a paragraph's number isn't one of its words" {
  expect occurrences("(a) a dog", "a") == [4]
  expect occurrences("4. See 4.", "4") == [7]
}

test "occurrences that overlap are all counted" {
  expect occurrences("had had had", "had had") == [0, 4]
}

test "words can be quoted only if it's clear where they end" {
  expect is_quotable("“dog” means") and is_quotable(`a "dog`)
  for words in ["", " a", "a\u{a0}", "“dog", "dog” or “cat"] { expect not is_quotable(words) }
}

test "a term is in any kind of quotation marks" {
  expect term(each("“a dog” means", "‘a dog’—", `"a dog" or "cat"`, "'a dog'", "“ a dog ”"))
    == "a dog"
  expect term("‘keeper’s dog’ means the keeper’s") == "keeper’s dog"
  expect term("“the “old” fee” means") == "the “old” fee"
  expect term(each("“dog means", "“” means", "a “dog”", "‘“dog’ means", "'tis so", "")) is none
}

test "a mark in a figure is overlooked, and so is a match in a schedule's own name" {
  expect overlooks("1. Pay £1,000.", ",") and overlooks("SCHEDULE 2.1 Fees", ".")
  expect overlooks("SCHEDULE 3 Fees", each("SCHEDULE", "3", "SCHEDULE 3", "3 Fees"))
  expect not overlooks("SCHEDULE 3A Fees", each("Schedule", "3", "A", "Fees"))
  expect not overlooks("3.1 Pay £1,000.", each("3.1", ".", "1", "000"))
}
