fn parts(line: Str) -> Text {
  found = of(line)
  numbers: List<Text> = found.marks.map(mark => Text(mark.text(line)))
  "{numbers.join(" ")}|{line[found.words_start..]}"
}

test "reads the usual ways of numbering a paragraph" {
  expect parts("4. A dog") == "4|A dog"
  expect parts("12A)\tA dog") == "12A|A dog"
  expect parts("4.2.1 A dog") == "4.2.1|A dog"
  expect parts("4.—(1) A dog") == "4 (1)|A dog"
  expect parts("4. (1)(a) a dog") == "4 (1) (a)|a dog"
  expect parts("(viii) a dog") == "(viii)|a dog"
  expect parts("(viiia) a dog") == "(viiia)|a dog"
  expect parts("(B) a dog") == "(B)|a dog"
  expect parts("4.") == "4|"
}

test "a bracketed number needs no space before a letter, a figure, a sum or a quotation" {
  words =
    each("the", "The", "été", "“dog”", "‘dog’", `"dog"`, "'dog'", "28 days", "£15", "€5", "$5")
  expect parts("(a){words}") == "(a)|{words}"
  expect parts("4.—(1){words}") == "4 (1)|{words}"
}

test "a main number needs no stop before a capital" {
  (gap, words) = (each(" ", "  ", "\t", "\u{a0}"), each("Fees", "A dog", "Mayors", "Été", "FEES"))
  expect parts("4{gap}{words}") == "4|{words}"
  expect parts("4A{gap}{words}") == "4A|{words}"
}

test "a number and a stop need no space before a capital" {
  words = each("The fee", "A dog", "Été", "May be")
  expect parts("4.{words}") == "4|{words}"
  expect parts("4.2.{words}") == "4.2|{words}"
}

test "a main number needs no stop before a bracketed one" {
  gap = each("", " ", "\t", "\u{a0}")
  expect parts("4{gap}(1) The fee") == "4 (1)|The fee"
  expect parts("4A{gap}(a)28 days") == "4A (a)|28 days"
}

test "a date isn't a paragraph" {
  year = "January February March April May June July August September October November December"
  rest = each("", " 2027", ", 2027")
  for month in "{year} {year.upper_ascii()}".words() {
    line = "1 {month}{rest}"
    expect parts(line) == "|{line}"
  }
}

test "leaves alone what only looks like a number" {
  for line in ["30 days later", "(see below) a dog", "4.a dog", "()", "(", ""] {
    expect parts(line) == "|{line}"
  }

  for line in [
    "4", "4Fees", "4Été", "4 “Fees”", "4 (1), or", "4 (or more)", "4.2a", "4)A", "(a), or", "(a)%",
    "(a)”",
  ] {
    expect parts(line) == "|{line}"
  }

  for line in ["a) dog", "(zza) dog", "(zza)dog", "Article 4"] { expect parts(line) == "|{line}" }
}

test "a schedule begins with the word in capitals, or has only that and a number" {
  for (line, expected) in [
    ("SCHEDULE 2", "2|"),
    ("SCHEDULE\u{a0}2A Fees", "2A|Fees"),
    ("SCHEDULE 2: Fees", "2|: Fees"),
    ("SCHEDULE OF FEES", "|OF FEES"),
    ("SCHEDULE 2nd part", "|2nd part"),
    ("Schedule 2A", "2A|"),
    ("Schedule", "|"),
  ] {
    expect of(line).is_schedule and parts(line) == expected
  }

  for line in [
    "SCHEDULES",
    "Schedule 2 applies.",
    "Schedule 2.",
    "Schedule of fees",
    "schedule 2",
    "1. SCHEDULE",
  ] {
    expect not of(line).is_schedule
  }
}

test "a schedule's number may be one capital or a Roman numeral" {
  number = each("A", "B", "I", "Z", "II", "IV", "XXXIX")
  for (line, words) in [("SCHEDULE {number} Fees", "Fees"), ("Schedule {number}", "")] {
    expect of(line).is_schedule and parts(line) == "{number}|{words}"
  }

  expect not of("Schedule {number} applies.").is_schedule
}

test "anything but a figure, one capital or a numeral begins a schedule's words" {
  words = each("AB", "A1", "IIA", "XL", "INDEX", "VISITS", "Index", "Aé", "b", "ii")
  expect parts("SCHEDULE {words}") == "|{words}"
  expect not of("Schedule {words}").is_schedule
}

test "a schedule's number can change, come or go" {
  expect renumbering("SCHEDULE C Fees", "SCHEDULE II Fees") == (0, "II")
  expect renumbering("SCHEDULE 2 Fees", "SCHEDULE 3 Fees") == (0, "3")
  expect renumbering("SCHEDULE Fees", "SCHEDULE 1 Fees") == (0, "1")
  expect renumbering("Schedule 1", "Schedule") == (0, "")
  expect renumbering("SCHEDULE 2", each("Schedule 3", "3.", "SCHEDULE 2")) is none
}

test "any line can be read" (line: Text) { expect of(line).words_start <= line.size }

test "a renumbering changes one number and nothing else" {
  expect renumbering("4.—(1) A", "4.—(2) B") == (1, "(2)")
  expect renumbering("4.—(1) A", each("5.—(2) A", "4.—(1) B", "5. (1) A", "5. A", "A")) is none
  expect renumbering("4 Fees", "4.2 Fees") == (0, "4.2")
    and renumbering("4 Fees", "4.2 fees") is none
}

test "a list's numbers lead to its later ones, and not to those of another kind" {
  list = each(
    "1 2 2ZA 2A 9 010 11 99999999999999999999",
    "4.1 4.2 4.9 4.10 5.1",
    "(1) (1A) (2) (10)",
    "(za) (zb) (a) (aa) (b) (h) (i) (j) (v) (x) (z)",
    "(y) (z) (aa) (bb) (yy) (zz)",
    "(i) (ia) (ii) (iia) (iii) (iv) (v) (viii) (viiia) (ix) (x) (xiv) (xviii) (xix) (xx)",
    "A B H I J V X Z",
    "I II IV V VIII IX X",
  )
  numbers = list.words().list()
  for at, earlier in numbers {
    for later in numbers[at + 1..] { expect could_lead_to(earlier, later) }
  }

  kinds = ["1", "(2)", "(c)", "(D)", "E"]
  for a in kinds { expect kinds.all(b => not could_lead_to(a, b)) }
}

test "a list that starts again is another list" {
  for (last, first) in [
    ("10", "9"),
    ("4.10", "4.9"),
    ("(2)", "(1)"),
    ("(z)", "(a)"),
    ("(v)", "(ii)"),
    ("(ix)", "(v)"),
    ("C", "A"),
    ("X", "IX"),
  ] {
    expect not could_lead_to(last, first)
  }
}

test "a number is between two of its list just if it's counted between them" {
  list = each(
    "1 2 2ZA 2A 2B 3 3.1 3.2 3.10 3A 9 010 11 99999999999999999999",
    "(1) (1ZA) (1A) (2) (10)",
    "(za) (zb) (a) (aa) (b) (ba) (h) (i) (j) (v) (x) (z)",
    "(y) (z) (aa) (bb) (cc) (dd)",
    "(i) (ia) (ii) (iia) (iii) (iv) (v) (viii) (viiia) (ix) (x) (xiv) (xviii) (xix) (xx)",
    "A B H I J V X Z",
    "I II IV V VIII IX X",
  )
  numbers = list.words().list()
  for last in 0..numbers.size {
    for first in 0..last {
      for at, number in numbers {
        expect is_between(numbers[first], number, numbers[last]) == (first < at < last)
      }
    }
  }
}

test "a number of another kind is never between" {
  expect not is_between("1", each("(2)", "B"), "3") and not is_between("(a)", "(B)", "(c)")
}
