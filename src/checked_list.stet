// A list of instructions that is known to turn one text into another. The composer is clever and
// unproved, so nothing that it makes is shown or exported until it has passed the check here.
import ./choices { Offer }
import ./instruction { Instruction }
import ./outline
import ./parentage { Parentage }
import ./regulation { Regulation }
import ./wording { Voice }

pub data Entry {
  instruction: Instruction,
  voice: Voice = :traditional,
  line: Size,                // the first line of the edited text that it's about
  offers: List<Offer> = [],  // the ways to phrase it, including the one that it has
}

pub type CheckedList {
  pub readonly original: List<Text>,
  pub readonly edited: List<Text>,
  pub readonly entries: List<Entry>,
}
  // Applied in order to the original, the instructions give exactly the edited text.
  claim text_after(@original, @entries)?.lines == @edited

  // Each has a clear place in the text as it stands when its turn comes.
  claim has_clear_places(@original, @entries)

  // Wherever the numbers rise, no two paragraphs or schedules share one after any instruction.
  claim keeps_numbers_apart(@original, @edited, @entries)

  // None leaves a numbered line under another parent without setting it out.
  claim keeps_parents(@original, @entries)

pub fn CheckedList.of(original: [Text], edited: [Text], take entries: List<Entry>) -> CheckedList? {
  claim (result is not none)
    == (text_after(original, entries)?.lines == edited
      and keeps_numbers_apart(original, edited, entries)
      and keeps_parents(original, entries))
  claim if result is some(made) {
    made.original == original and made.edited == edited and made.entries == old entries
  }

  if outcome(original, edited, entries) != edited { return none }
  CheckedList { original, edited, entries }
}

// The text once these instructions have been followed, if they can be.
spec fn text_after(original: [Text], entries: [Entry]) -> Regulation? {
  last = entries.last() else return parsed(original)
  last.instruction.applied(try text_after(original, entries[..entries.size - 1]))
}

spec fn has_clear_places(original: [Text], entries: [Entry]) -> Bool {
  every n in 0..entries.size {
    text_after(original, entries[..n]) is some(text)
      and entries[n].instruction.has_clear_place(text)
  }
}

spec fn keeps_numbers_apart(original: [Text], edited: [Text], entries: [Entry]) -> Bool {
  if parsed(original) is some(before) and parsed(edited) is some(after) {
    every n in 0..=entries.size {
      text_after(original, entries[..n]) is some(text)
        and outline.keeps_numbers_apart(text.paragraphs, before.paragraphs, after.paragraphs)
    }
  } else {
    true
  }
}

spec fn keeps_parents(original: [Text], entries: [Entry]) -> Bool {
  every n in 0..entries.size {
    text_after(original, entries[..n]) is some(before)
      and text_after(original, entries[..n + 1]) is some(after)
      and Parentage.before(entries[n].instruction, before) is some(parentage)
      and parentage.is_kept_or_end_omitted(after)
  }
}

// This is optional for the proofs' sake, which then needn't show that reading never panics.
fn parsed(lines: [Text]) -> Regulation? { Regulation.new(lines) }

// Applies the instructions in order. Returns none if one of them has no clear place by its turn,
// doubles a number where the numbers rise through both texts, or gives a line another parent.
pub fn outcome(original: [Text], edited: [Text], entries: [Entry]) -> List<Text>? {
  claim result
    == if keeps_numbers_apart(original, edited, entries) and keeps_parents(original, entries) {
      text_after(original, entries)?.lines
    } else {
      none
    }

  claim if result is not none { has_clear_places(original, entries) }

  (before, after) = (try parsed(original), try parsed(edited))
  var text = copy before
  for at, entry in entries {
    invariant text_after(original, entries[..at]) is some(so_far) and identical(so_far, text)
    invariant every n in 0..=at {
      text_after(original, entries[..n]) is some(then)
        and outline.keeps_numbers_apart(then.paragraphs, before.paragraphs, after.paragraphs)
    }

    invariant every n in 0..at {
      text_after(original, entries[..n]) is some(earlier)
        and text_after(original, entries[..n + 1]) is some(later)
        and Parentage.before(entries[n].instruction, earlier) is some(noted)
        and noted.is_kept_or_end_omitted(later)
    }

    parentage = try Parentage.before(entry.instruction, text)
    text = try entry.instruction.applied(text)
    if not text.keeps_numbers_apart(before, after) or not parentage.is_kept_or_end_omitted(text) {
      return none
    }
  }

  text.lines
}

pub fn Entry.text(self) -> Text { wording.of(@instruction, @voice) }

// Returns the numbered list, as it's exported.
pub fn CheckedList.text(self) -> Text {
  // Every instruction is there once, in its turn and in the voice that was chosen for it.
  claim result.bytes
    == if @entries.is_empty() {
      "No amendments.\n".bytes
    } else {
      range_list(0, @entries.size)
        .map(n => item(n + 1, @entries[n].instruction, @entries[n].voice))
        .join("\n")
    }

  if @entries.is_empty() { return "No amendments.\n" }
  List.filled_by(@entries.size, at => "{at + 1}. {@entries[at].text()}\n").join("\n")
}

// Only the claim above uses this, so that a slip in the code can't change both.
fn item(number: Int, given: Instruction, voice: Voice) -> Text {
  "{number}. {wording.of(given, voice)}\n"
}
