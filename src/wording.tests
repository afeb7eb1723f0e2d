import ./instruction { Change }
import ./reader
import ./regulation { Among, Link }

const four = Citation { name: :number("4") }

const second_schedule = Citation { name: :schedule("2A") }
const scheduled = Citation { ..four, within: Box.of(second_schedule) }

const defined = Citation { name: :definition("“a” in b"), within: Box.of(scheduled) }

const citations: List<Citation> = [
  four,
  Citation { name: :number("4.2(a)"), ordinal: 23 },
  Citation { name: :beginning("“dog”, and") },
  Citation { name: :beginning(""), ordinal: 2 },
  scheduled,
  second_schedule,
  Citation { name: :heading("Fees, in part"), ordinal: 2, within: Box.of(second_schedule) },
  Citation { ..defined, ordinal: 2 },
  Citation { name: :number("(b)"), within: Box.of(defined) },
  Citation { name: :schedule("") },
  Citation { name: :schedule(""), ordinal: 2 },
  Citation { name: :beginning("but"), within: Box.of(Citation { ..second_schedule, ordinal: 3 }) },
]

fn in_four(which: Which, change: Change) -> Instruction {
  :amend_words(Amendment { scope: :paragraphs([four]), quoted: "notice", which, change })
}

test "the example in the specification is worded as it's given there" {
  example = in_four(:counted([2]), :insert(:after, "in writing"))
  expect of(example)
    == "In paragraph 4, after the second occurrence of “notice”, insert “in writing”."
  expect of(example, :plain)
    == "In paragraph 4, add “in writing” after the second occurrence of “notice”."
}

test "several occurrences are said by wherever, or by their ordinals" {
  expect of(in_four(:wherever, :substitute("order")))
    == "In paragraph 4, for “notice”, wherever it occurs, substitute “order”."
  expect of(in_four(:counted([1, 13, 22]), :omit))
    == "In paragraph 4, omit the first, 13th and 22nd occurrences of “notice”."
}

test "whole lines are set out" {
  expect of(:insert(:after, four, ["5. If—", "(a) so."]))
    == "After paragraph 4, insert—\n    5. If—\n    (a) so."
}

test "an amendment of words reads back as itself" {
  cited = each(
    citations[..1],
    citations[2..3],
    citations[..],
    [four, four, four],
    [scheduled, scheduled],
    [scheduled, four],
  )
  amendment = Amendment {
    scope: each<Scope>(:paragraphs(cited), :all_except(cited), :all_except([])),
    quoted: "“a”, substitute “b”",
    which: each<Which>(:only, :counted([2]), :counted([1, 3, 40]), :wherever),
    change: each<Change>(:omit, :substitute("x."), :insert(:before, ","), :insert(:after, "“y”")),
  }

  for voice in Voice.all {
    expect reader.read(of(:amend_words(amendment), voice)) == :amend_words(amendment)
  }
}

test "an addition, a renumbering or a change of whole lines reads back as itself" {
  cited = citations[each(0..citations.size)]
  side = each(Side.all)
  lines: List<Text> = ["5. “If—", "Omit paragraph 4."]
  instructions: List<Instruction> = [
    :add_words(cited, side, "or"),
    :renumber(cited, "4.3"),
    :replace(:whole(cited), lines),
    :replace(:opening(cited), []),
    :insert(side, cited, lines),
    :fill(lines),
  ]

  for given in instructions {
    for voice in Voice.all { expect reader.read(of(given, voice)) == given }
  }
}

test "a run reads back as itself" {
  among = each<Among>(:schedules, :paragraphs(none), :paragraphs(Box.of(defined)))
  (first, last) = each(("3", "9"), ("4(1)(b)", "(d)"), ("4.2", "4.10"), ("II", "IV"))
  given: Instruction = :omit_run(Run { first, link: each(Link.all), last, among })
  for voice in Voice.all { expect reader.read(of(given, voice)) == given }
}
