// Puts instructions into English.
import ./instruction { Amendment, Extent, Instruction, Scope, Side, Which }
import ./regulation { Citation, Run }

// The traditional words are omit, insert and substitute. The plain ones are delete, add and
// replace.
pub type Voice = traditional | plain

const ordinal_words: List<Text> = [
  "first", "second", "third", "fourth", "fifth", "sixth", "seventh", "eighth", "ninth", "tenth",
  "eleventh", "twelfth",
]

// Whole lines are set out below their instruction, so that they need no quotation marks.
const set_out_indent = "    "

pub fn of(instruction: Instruction, voice: Voice = :traditional) -> Text {
  is_plain = voice is :plain
  match instruction {
    :amend_words(amendment) => "{scope(amendment.scope)}, {action(amendment, voice)}."
    :add_words(citation, side, words) => {
      place = "the {if side is :before { "beginning" } else { "end" }} of {paragraph(citation)}"
      if is_plain { "Add “{words}” at {place}." } else { "At {place}, insert “{words}”." }
    }
    :renumber(citation, number) => {
      before = paragraph(citation)
      after = if citation.name is :schedule(_) {
        paragraph(Citation { name: :schedule(number) })
      } else {
        number
      }

      if is_plain {
        "Change the number of {before} to {after}."
      } else {
        "Renumber {before} as {after}."
      }
    }
    :replace(part, []) => "{if is_plain { "Delete" } else { "Omit" }} {extent(part)}."
    :omit_run(run) => "{if is_plain { "Delete" } else { "Omit" }} {neighbours(run)}."
    :replace(part, lines) if is_plain => set_out("Replace {extent(part)} with", lines)
    :replace(part, lines) => set_out("For {extent(part)}, substitute", lines)
    :insert(side, citation, lines) => {
      place = "{if side is :before { "Before" } else { "After" }} {paragraph(citation)}"
      set_out("{place}, {if is_plain { "add" } else { "insert" }}", lines)
    }
    :fill(lines) => set_out(if is_plain { "Add" } else { "Insert" }, lines)
  }
}

pub fn paragraph(citation: Citation) -> Text {
  the = if citation.ordinal is some(n) { "the {ordinal(n)}" } else { "the" }
  name = match citation.name {
    :number(full) if citation.ordinal is none => "paragraph {full}"
    :number(full) => "{the} paragraph numbered {full}"
    :schedule("") => if citation.ordinal is none {
      "the Schedule"
    } else {
      "{the} unnumbered Schedule"
    }
    :schedule(number) if citation.ordinal is none => "Schedule {number}"
    :schedule(number) => "{the} Schedule numbered {number}"
    :definition(term) => "{the} definition of “{term}”"
    :heading(words) => "{the} heading “{words}”"
    :beginning("") => "{the} unnumbered paragraph"
    :beginning(words) => "{the} unnumbered paragraph beginning “{words}”"
  }

  name + surroundings(citation)
}

fn surroundings(citation: Citation) -> Text {
  outer = citation.within else return ""
  " {if citation.name is :number(_) { "of" } else { "in" }} {paragraph(outer.value)}"
}

fn neighbours(run: Run) -> Text {
  noun = if run.among is :schedules { "Schedules" } else { "paragraphs" }
  link = if run.link is :pair { "and" } else { "to" }
  "{noun} {run.first} {link} {run.last}{surroundings(run.ends().0)}"
}

pub fn extent(part: Extent) -> Text {
  match part {
    :whole(citation) => paragraph(citation)
    :opening(citation) if citation.name is :definition(_) =>
      "the opening words of {paragraph(citation)}"
    :opening(citation) => "the number and opening words of {paragraph(citation)}"
  }
}

fn scope(covered: Scope) -> Text {
  match covered {
    :paragraphs(citations) => "In {paragraphs(citations)}"
    :all_except([]) => "Throughout the regulation"
    :all_except(citations) => "Throughout the regulation, except in {paragraphs(citations)}"
  }
}

fn paragraphs(citations: [Citation]) -> Text {
  numbers = citations.filter_map(citation => {
    is_alike = citation.ordinal is none and citation.within == citations[0].within
    if citation.name is :number(full) and is_alike { Text(full) } else { none }
  })

  if citations.size > 1 and numbers.size == citations.size {
    return "paragraphs {listed(numbers)}{surroundings(citations[0])}"
  }

  listed(citations.map(paragraph))
}

fn action(amendment: Amendment, voice: Voice) -> Text {
  target = occurrences(amendment.quoted, amendment.which)
  comma = if amendment.which is :wherever { "," } else { "" }
  match (amendment.change, voice) {
    (:substitute(words), :traditional) => "for {target}, substitute “{words}”"
    (:substitute(words), :plain) => "replace {target}{comma} with “{words}”"
    (:omit, :traditional) => "omit {target}"
    (:omit, :plain) => "delete {target}"
    (:insert(side, words), :traditional) => "{side.name} {target}, insert “{words}”"
    (:insert(side, words), :plain) => "add “{words}” {side.name} {target}"
  }
}

fn occurrences(quoted: Str, which: Which) -> Text {
  match which {
    :only => "“{quoted}”"
    :counted([n]) => "the {ordinal(n)} occurrence of “{quoted}”"
    :counted(ordinals) => "the {listed(ordinals.map(ordinal))} occurrences of “{quoted}”"
    :wherever => "“{quoted}”, wherever it occurs"
  }
}

fn set_out(lead: Str, lines: [Text]) -> Text {
  "{lead}—{lines.map(line => "\n{set_out_indent}{line}").join("")}"
}

fn listed(items: [Text]) -> Text {
  if items.size < 2 { return items.join("") }
  "{items[..items.size - 1].join(", ")} and {items[items.size - 1]}"
}

fn ordinal(n: Size) -> Text {
  if ordinal_words.get(n - 1) is some(word) { return word }
  suffix = match n % 10 {
    _ if n % 100 is 11..=13 => "th"
    1 => "st"
    2 => "nd"
    3 => "rd"
    else => "th"
  }

  "{n}{suffix}"
}
