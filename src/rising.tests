// Generates a regulation and an edited copy of it, whose numbers both rise. Lines come, go, move
// and change their depth, so paragraphs are split and joined, and sub-paragraphs change their
// parents. Schedules and definitions are split and joined too.
import random

const words: List<Text> = [
  "dog", "cat", "fee", "notice", "keeper", "warden", "court", "lead", "must", "may", "give", "pay",
  "seize", "appeal", "licence", "order", "days", "the", "a", "of",
]

const numerals: List<Text> = ["", "i", "ii", "iii", "iv", "v", "vi", "vii", "viii", "ix"]

// A `joined` line begins like "4.—(1)", and a `decimal` one like "4.1".
type Kind =
  | main
  | joined
  | decimal
  | figure
  | letter
  | roman
  | heading
  | closing
  | proviso
  | schedule
  | definition

const kinds: List<Kind> = [
  :main,
  :main,
  :main,
  :joined,
  :decimal,
  :figure,
  :figure,
  :letter,
  :letter,
  :letter,
  :letter,
  :letter,
  :roman,
  :roman,
  :heading,
  :closing,
  :proviso,
  :schedule,
  :definition,
  :definition,
]

// `skipped` is how many numbers are left out before this line's.
data Line { kind: Kind, words: List<Text>, skipped: Size }

// Returns the original and the edited text.
pub fn texts(edit rng: random.Rng) -> (List<Text>, List<Text>) {
  var lines = List.filled_by(rng.below(25), _ => some_line(edit rng))
  original = numbered(lines)
  for _ in 0..=rng.below(8) { alter(edit lines, edit rng) }
  (original, numbered(lines))
}

fn alter(edit lines: List<Line>, edit rng: random.Rng) {
  at = rng.below(lines.size + 1)
  other = some_line(edit rng)
  match if at == lines.size { 0 } else { rng.below(8) } {
    0 | 1 => for _ in 0..=rng.below(3) { lines.insert(at, some_line(edit rng)) }
    2 => lines.remove_range(at, min(at + 1 + rng.below(3), lines.size))
    3 => {
      moved = lines.remove(at)
      lines.insert(rng.below(lines.size + 1), moved)
    }
    4 => lines[at].kind = other.kind
    5 => lines[at].skipped = other.skipped
    6 => lines[at].words = other.words
    else => lines[at].words[0] = other.words[0]
  }
}

// Skipping seven letters reaches (h), and so the (i) that could be a letter or a numeral.
fn some_line(edit rng: random.Rng) -> Line {
  Line {
    kind: kinds[rng.below(kinds.size)],
    words: List.filled_by(2 + rng.below(12), _ => copy words[rng.below(words.size)]),
    skipped: [0, 0, 0, 0, 0, 0, 1, 7][rng.below(8)],
  }
}

fn numbered(lines: [Line]) -> List<Text> {
  var text = List<Text>(), counts = [0; 5], schedules = 0
  for at, line in lines {
    next = lines.get(at + 1)?.kind else :main
    said = line.words.join(" ")
    if line.kind is :schedule {
      (counts, schedules) = ([0; 5], schedules + 1 + line.skipped)
      text.push(
        if line.words.size > 7 { "Schedule {schedules}" } else { "SCHEDULE {schedules} {said}" }
      )
      continue
    }

    if line.kind is :definition {
      has_list = next is :letter | :roman
      if has_list { (counts[3], counts[4]) = (0, 0) }
      text.push("“{line.words[0]}” means {said}{if has_list { "—" } else { ";" }}")
      continue
    }

    depth = depth_of(line.kind) else {
      text.push(match line.kind {
        :heading if depth_of(next) == 0 => "About {said}"
        :proviso => "Provided {said}{if line.words.size % 2 == 0 { "." } else { "—" }}"
        else => "{said}."
      })

      continue
    }

    counts[depth] += 1 + line.skipped
    for deeper in depth + 1..counts.size { counts[deeper] = 0 }
    if line.kind is :joined { counts[2] = 1 }
    n = counts[depth]
    label = match line.kind {
      :joined => "{n}.—(1)"
      :decimal => "{counts[0]}.{n}"
      :figure => "({n})"
      :letter => "({"{Char(u8(97 + (n - 1) % 26))}".repeat(n.ceil_div(26))})"
      :roman => "({"x".repeat(n / 10)}{numerals[n % 10]})"
      else => "{n}."
    }

    // Some lines have no stop or no space after their number, which comes and goes with their
    // words.
    lead = match line.kind {
      _ if line.words[0].size != 3 => "{label} "
      :main => "{n} On "
      :decimal => "{label} "
      else => label
    }

    text.push(
      "{lead}{said}{if depth_of(next) is some(inner) and inner > depth { "—" } else { ";" }}"
    )
  }

  text
}

table depth_of(kind: Kind) -> Size? {
  :main or :joined => 0
  :decimal         => 1
  :figure          => 2
  :letter          => 3
  :roman           => 4
  :heading or :closing or :proviso or :schedule or :definition => none
}
