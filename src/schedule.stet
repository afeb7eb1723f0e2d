// A list of instructions that is known to turn one text into another. The composer is clever and
// unproved, so nothing that it makes is shown or exported until it has passed the check here.
import ./choices { Offer }
import ./instruction { Instruction }
import ./outline
import ./regulation { Regulation }
import ./wording { Voice }

pub data Entry {
  instruction: Instruction,
  voice: Voice = :traditional,
  line: Size,                // the first line of the edited text that it's about
  offers: List<Offer> = [],  // the ways to phrase it, including the one that it has
}

pub type Schedule {
  pub readonly original: List<Text>,
  pub readonly edited: List<Text>,
  pub readonly entries: List<Entry>,
}
  claim outcome(@original, @edited, @entries) == @edited

pub fn Schedule.checked(original: [Text], edited: [Text], take entries: List<Entry>) -> Schedule? {
  claim (result is not none) == (outcome(original, edited, entries) == edited)
  claim if result is some(made) { made.original == original and made.edited == edited }

  if outcome(original, edited, entries) != edited { return none }
  Schedule { original, edited, entries }
}

// Applies the instructions in order. Returns none if one of them has no clear place by its turn, or
// doubles a number though the numbers rise through both texts.
pub fn outcome(original: [Text], edited: [Text], entries: [Entry]) -> List<Text>? {
  var text = Regulation.new(original)
  keeps_numbers_apart = regulation.numbers_rise(text, Regulation.new(edited))
  for entry in entries {
    if not try_follow(entry.instruction, edit text, keeps_numbers_apart) { return none }
  }

  text.lines
}

fn try_follow(given: Instruction, edit text: Regulation, keeps_numbers_apart: Bool) -> Bool {
  claim if result and keeps_numbers_apart { outline.has_distinct_numbers(text.paragraphs) }

  given.apply(edit text) catch _ { return false }
  not (keeps_numbers_apart and text.doubles_number)
}

pub fn Entry.text(self) -> Text { wording.of(@instruction, @voice) }

// Returns the numbered list, as it's exported.
pub fn Schedule.text(self) -> Text {
  if @entries.is_empty() { return "No amendments.\n" }
  List.filled_by(@entries.size, at => "{at + 1}. {@entries[at].text()}\n").join("\n")
}
