// Generates a regulation in which the drafter makes the same few changes in most of the places that
// they fit, and leaves the rest. Each place is followed by a tag of its own, such as "#7", so that
// it can be found again whatever has happened around it.
import random

// Substitutions of one word and of several, a swap, insertions and omissions.
const changes: List<(Text, Text)> = [
  ("cat", "dog"),
  ("dog", "cat"),
  ("local authority", "council"),
  ("authority", "harbour authority"),
  ("notice", "notice in writing"),
  ("notice", "notice, if any,"),
  ("due notice", "notice"),
  ("“cat”", "“cat or dog”"),
  ("5 days", "1,500 days"),
]

const lead_ins: List<Text> = ["", "", "the ", "the ", "big ", "cats ", "2.5 "]

// `before` and `after` are the words that lead up to the tag, and are the same if she left them.
pub data Spot { tag: Text, before: Text, after: Text }

pub data Renaming { original: List<Text> = [], edited: List<Text> = [], spots: List<Spot> = [] }

pub fn drawn(edit rng: random.Rng) -> Renaming {
  var made = Renaming {}, number = 0, letter = 0
  chosen = List.filled_by(1 + rng.below(3), _ => copy changes[rng.below(changes.size)])
  odds_of_leaving = [3, 10, 1000][rng.below(3)]
  shift = rng.below(2)
  for at in 0..1 + rng.below(12) {
    if rng.below(8) == 0 {
      made.original.push("SCHEDULE {at + 1}")
      made.edited.push("SCHEDULE {at + 1}")
      (number, letter) = (0, 0)
    }

    var before = "", after = ""
    match if at == 0 { 0 } else { rng.below(5) } {
      0 | 1 => {
        (number, letter) = (number + 1, 0)
        (before, after) = ("{number}. ", "{number + shift}. ")
      }
      2 | 3 => {
        (before, after) = ("({Char(u8('a' + letter))}) ", "({Char(u8('a' + letter))}) ")
        letter += 1
      }
      else => {}
    }

    for _ in 0..1 + rng.below(4) {
      ((was, now), lead_in) = (chosen[rng.below(chosen.size)], lead_ins[rng.below(lead_ins.size)])
      spot = Spot {
        tag: " #{made.spots.size};",
        before: "in that case {lead_in}{was}",
        after: "in that case {lead_in}{if rng.below(odds_of_leaving) == 0 { was } else { now }}",
      }

      before.add("{spot.before}{spot.tag} ")
      after.add("{spot.after}{spot.tag} ")
      made.spots.push(spot)
    }

    made.original.push("{before}as rule {at} says;")
    made.edited.push("{after}as rule {at} says;")
  }

  made
}

// Returns where the spot now is in a line, with its tag.
pub fn Spot.span_in(self, line: Str) -> (Size, Size)? {
  at = try line.find_bytes(@tag)
  (at - (try @words_in([Text(line)])).size, at + @tag.size)
}

// Returns the words that now lead up to the tag, or none if its line has been omitted for now.
pub fn Spot.words_in(self, lines: [Text]) -> Text? {
  line = try lines.first_where(line => line.contains(@tag))
  "in that case{line.cut_text(@tag).0.split_text("in that case").last() else ""}"
}
