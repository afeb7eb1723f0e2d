// The phrasings that the drafter has chosen. They're tied to places in the original, so they last
// while she goes on editing, and one that no longer fits the edited text is just not used.
import ./edits { Gist }

// One instruction: its line in the original, how it would usually be worded, and how many earlier
// instructions have both of those too.
pub data Topic { line: Size, usual: Text, twins: Size }

// A line of the original, or a paragraph by its position in the original's outline.
pub type Part = line(Size) | paragraph(Size)

pub type Choice = wording(Topic, Text) | replace_whole(Part, Bool) | keep_separate(Gist, Bool)

// A choice that's on offer for an instruction.
pub data Offer { label: Text, choice: Choice }

pub data Choices {
  wordings: Map<Topic, Text> = Map(),
  wholes: Map<Part, Bool> = Map(),
  separate: Map<Gist, Bool> = Map(),
}

pub fn Choices.make(edit self, choice: Choice) {
  match choice {
    :wording(topic, chosen) => @wordings[topic] = chosen
    :replace_whole(part, is_whole) => @wholes[part] = is_whole
    :keep_separate(gist, is_separate) => @separate[gist] = is_separate
  }
}

pub fn Choices.is_separate(self, gist: Gist) -> Bool { @separate.get(gist) else false }
