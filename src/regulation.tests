import ./lines
import ./samples

const sample: List<Text> = [
  "The Dog Regulations",
  "1.—(1) Here—",
  "“guide dog” means a trained dog;",
  "“guide dog trainer” means its trainer.",
  "(2) Dogs bark.",
  "Schedule",
  "1. Fees.",
  "Schedule",
  "“Unclosed and unclear",
]

test "a paragraph is cited by its number, its term or its heading, or else by its first words" {
  text = Regulation.new(sample)
  expect text.cite_line(0) == Citation { name: :heading("The Dog Regulations") }
  expect text.cite_line(1) == Citation { name: :number("1(1)") }
  expect text.cite_line(3)
    == Citation { name: :definition("guide dog trainer"), within: Box.of(text.cite_line(1)) }
  expect Regulation.new(["but a dog may", "but a cat may"]).cite_line(1)
    == Citation { name: :beginning("but a cat") }
}

fn in_first_schedule(cited: Citation) -> Citation {
  Citation { ..cited, within: Box.of(Citation { name: :schedule(""), ordinal: 1 }) }
}

test "paragraphs that share a name are counted, in their own schedule or the body" {
  text = Regulation.new(sample[..7] + ["1. More.", "“Unclosed", "“Unclosed"] + sample[7..])
  expect text.cite(1) == Citation { name: :number("1") }
  expect text.cite_line(7) == in_first_schedule(Citation { name: :number("1"), ordinal: 2 })
  expect text.cite_line(9) == in_first_schedule(Citation { name: :beginning(""), ordinal: 2 })
  expect text.cite_line(10) == Citation { name: :schedule(""), ordinal: 2 }
}

test "a citation that fits two paragraphs, or none, is refused" {
  text = Regulation.new(["1. Sit."] + sample)
  expect text.find(Citation { name: :number("1") }) fails :ambiguous_paragraph
  expect text.find(Citation { name: :schedule("") }) fails :ambiguous_paragraph
  expect text.find(Citation { name: :number("2") }) fails :no_such_paragraph
  expect text.find(Citation { name: :number("1"), ordinal: each(0, 3) }) fails :no_such_paragraph
  expect text.find(in_first_schedule(Citation { name: :number("1(1)") })) fails :no_such_paragraph
}

// Citing every paragraph takes cubic time when they're nearly all alike.
type Picks = List<u8> where it.size <= 40

test "every paragraph is found by its own citation" (picks: Picks, odd_line: Text) {
  text = Regulation.new(picks.map(pick => sample[pick % sample.size]) + [odd_line])
  for index, paragraph in text.paragraphs { expect text.find(text.cite(index)) == paragraph }
}

test "a reader who's given just one number finds it by looking down the margin" (seed: u64) {
  text = Regulation.new(samples.seeded(seed).original())
  for index, paragraph in text.paragraphs {
    number = paragraph.number else continue
    own = number.mark.text(text.lines[paragraph.start])
    citation = text.cite(index)
    if citation.name != :number(own) { continue }
    seen = text.paragraphs.filter(other => {
      other.number is some(theirs)
        and theirs.home == number.home
        and theirs.mark.text(text.lines[other.start]) == own
    })

    expect if citation.ordinal is some(n) { seen[n - 1] == paragraph } else { seen == [paragraph] }
  }
}

test "a splice keeps the outline up to date" {
  var text = Regulation.new(sample)
  at = each(0..sample.size)
  text.splice(Splice { start: at, end: at + each(0, 1), lines: [sample[each(0..sample.size)]] })
  expect text.paragraphs == outline.of(text.lines)
}

test "a regulation that's laid out reads back the same" (text: Text) {
  expect Regulation.new(sample[..3]).laid_out()
    == "The Dog Regulations\n\n1.—(1) Here—\n        “guide dog” means a trained dog;\n"
  given = sample + lines.of(text)
  expect lines.of_file(Regulation.new(given).laid_out()) == given
}

test "no line is lost in laying out, however oddly the lines are numbered" (seed: u64) {
  given = samples.seeded(seed).original()
  expect lines.of_file(Regulation.new(given).laid_out()) == given
}

fn rise_in(home: Home, original: Regulation, edited: Regulation) -> Bool {
  numbers_rise(original, home, edited, home)
}

test "numbers rise unless one is used twice, or two main ones change places" {
  (text, body) = (Regulation.new(["1. x", "(a) x", "2. x", "(a) x"]), Home.division(none))
  expect rise_in(body, text, Regulation.new(["Fees", "1. x", "(za) x", "(a) x", "1A. x", "10. x"]))
  expect rise_in(body, text, Regulation.new([]))
  for other in [["1. x", "1. y", "Fees"], ["3. x", "(a) x", "(a) y"], ["2. x", "1. x", "Fees"]] {
    odd = Regulation.new(other.map(line => Text(line)))
    expect not rise_in(body, text, odd) and not rise_in(body, odd, text)
  }
}

test "the body, each schedule and the list of schedules have their own numbers" {
  plain = "1. x\n2. x\nSCHEDULE 1\n1. y\n2. y\nSCHEDULE 2\n1. z\nSCHEDULE 3\nSCHEDULE\nSCHEDULE"
  text = Regulation.new(lines.of(plain))
  expect text.doubled.is_empty()
  first: Home = :division(Frozen.of(outline.Namesake { words: "1", twins: 0 }))
  homes: List<Home> = [:division(none), first, :schedules]
  at = each(0..3)
  (was, now) = [("2. x", "1. x"), ("2. y", "1. y"), ("SCHEDULE 3", "SCHEDULE 2")][at]
  odd = Regulation.new(lines.of(plain.replace(was, now)))
  expect homes.filter(home => not rise_in(home, text, odd)) == [homes[at]]
}
