// Drafts a regulation from the top down, so that each paragraph's full number and extent are known
// without reading them from its text.
import random

// A numbered paragraph, which is the lines `start..end`.
pub data Meant { full: Text, start: Size, end: Size }

pub data Drafted { lines: List<Text> = [], meant: List<Meant> = [] }

type Style = main | decimal | figure | letter | numeral | capital | doubled

// The styles that a house uses, from the outermost in.
const houses: List<List<Style>> = [
  [:main, :figure, :letter, :numeral, :doubled],
  [:main, :letter, :numeral, :capital],
  [:main, :decimal, :letter, :numeral],
  [:main, :letter, :figure, :capital],
  [:main, :numeral, :letter],
]

const numerals: List<Text> = [
  "i", "ii", "iii", "iv", "v", "vi", "vii", "viii", "ix", "x", "xi", "xii",
]

// What word processors and web pages put after a number.
const gaps: List<Text> = [" ", " ", "  ", "\t", "\u{a0}", " \u{a0}", "\u{2003}", "\u{202f}"]

const first_words: List<Text> = [
  "",
  "On ",
  "“dog” in ",
  "‘dog’ in ",
  `"dog" in `,
  "étant ",
  "28 days of ",
  "£15 for ",
]

const provisos: List<List<Text>> = [
  ["Provided that it sits."],
  ["Provided that it sits;", "Except on Sundays,", "and holidays."],
  ["Provided that it sits; and", "Provided that it says “Woof.”"],
  ["The fee is:", "A × B"],
  ["It's due on—", "1 April 2027, or", "30 days later."],
  ["The fee is—", "A × B", "where A is the rate."],
]

pub fn regulation(edit rng: random.Rng) -> Drafted {
  var text = Drafted {}
  text.add_list(houses[rng.below(houses.size)], "", "", edit rng)
  text
}

// `joined` is the numbers of the paragraphs above that share a line with the list's first item.
fn Drafted.add_list(edit self, styles: [Style], parent: Str, joined: Str, edit rng: random.Rng) {
  style = styles[0]
  for n in 0..list_size(styles, parent, edit rng) {
    name = name_of(style, parent, n)
    if (style is :main or n > 0) and rng.below(4) == 0 { @lines.push("A heading") }
    index = @meant.size
    @add_item(styles, parent, name, if n == 0 { joined } else { "" }, edit rng)

    // An earlier amendment inserted an item. After a sub-list, an (aa) or an (ia) could be in
    // either.
    is_single = @meant.size == index + 1
    if style is :main | :figure | :letter | :numeral and is_single and rng.below(6) == 0 {
      @add_item(
        styles,
        parent,
        name + if style is :main | :figure { "A" } else { "a" },
        "",
        edit rng,
      )
    }
  }
}

fn Drafted.add_item(
  edit self,
  styles: [Style],
  parent: Str,
  name: Str,
  joined: Str,
  edit rng: random.Rng,
) {
  (style, inner) = (styles[0], styles[1..])
  full = if style is :main | :decimal { Text(name) } else { "{parent}({name})" }
  label = match style {
    :main => "{name}."
    :decimal => Text(name)
    else => "{joined}({name})"
  }

  gap = gaps[rng.below(gaps.size)]

  // A bracketed number needs no space after it, and a main one no stop if a capital follows.
  lead = match style {
    _ if rng.below(3) > 0 => "{label}{gap}"
    :main => "{name}{if rng.below(3) == 0 { "." } else { gap }}{["On", "Mayors in", "Étant"][rng.below(3)]} "
    :decimal => "{label}{gap}"
    else => "{label}{first_words[rng.below(first_words.size)]}"
  }

  index = @meant.size
  @meant.push(Meant { full, start: @lines.size, end: 0 })
  if inner.is_empty() or rng.below(2) == 0 {
    @lines.push("{lead}a rule{[";", "; and", "."][rng.below(3)]}")

    // After a sub-paragraph, these would be its parent's.
    if style is :main and rng.below(2) == 0 { @lines.extend(provisos[rng.below(provisos.size)]) }
  } else if rng.below(8) == 0 {
    @lines.extend(["{lead}a sum{["—", "–", "-", ":"][rng.below(4)]}", "A × B"])

    // A sub-heading may come next, and is only known for one after a finished line.
    if style is not :main or rng.below(2) == 0 { @lines.push("Where A is the rate.") }
  } else if inner.size == 3 and inner[0] is not :decimal and rng.below(3) == 0 {
    // Definitions are all at one level, since no reader could place those inside others.
    @lines.push("{lead}in this paragraph—")
    @add_definitions(inner, edit rng)
  } else if inner[0] is not :decimal | :doubled and rng.below(4) == 0 {
    first = if style is not :main {
      label
    } else if rng.below(3) == 0 {
      Text(name)
    } else {
      "{label}—"
    }

    @add_list(inner, full, "{first}{if rng.below(2) == 0 { gap } else { "" }}", edit rng)
  } else {
    @lines.push("{lead}a list{["—", ":"][rng.below(2)]}")
    if rng.below(6) == 0 { @lines.extend(["A × B", "where—"]) }
    @add_list(inner, full, "", edit rng)
  }

  @meant[index].end = @lines.size
}

// Some of them have lists, whose numbers are their own.
fn Drafted.add_definitions(edit self, styles: [Style], edit rng: random.Rng) {
  term = ["“dog”", "‘dog’", `"dog"`][rng.below(3)]
  for _ in 0..rng.below(2) { @lines.push("{term} means a dog;") }
  for _ in 0..=rng.below(2) {
    @lines.push("{term} includes—")
    @add_list(styles, "", "", edit rng)
    for _ in 0..rng.below(3) { @lines.push("{term} excludes a fox;") }
  }
}

// Some lists are long enough to reach (i), (v) and (x), which are both letters and numerals. No
// reader could place a (v) that follows both (u) and (iv), so the lists that could give one are
// short.
fn list_size(styles: [Style], parent: Str, edit rng: random.Rng) -> Size {
  is_long = rng.below(3) == 0
  if is_long and styles is [:letter, _, ..] { return 26 }
  if is_long and styles[0] is :numeral and not parent.contains("(u") and not parent.contains("(w") {
    return 1 + rng.below(numerals.size)
  }

  1 + rng.below(3)
}

fn name_of(style: Style, parent: Str, n: Size) -> Text {
  match style {
    :main | :figure => "{n + 1}"
    :decimal => "{parent}.{n + 1}"
    :letter => "{Char(u8('a' + n))}"
    :numeral => numerals[n]
    :capital => "{Char(u8('A' + n))}"
    :doubled => "{Char(u8('a' + n))}".repeat(2)
  }
}
