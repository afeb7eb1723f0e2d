// The phrasings that the drafter has chosen. They're tied to places in the original, so they last
// while she goes on editing, and one that no longer fits the edited text is just not used.
import ./edits { Gist }
import ./wording { Voice }

// One way to put an instruction: its line in the original, its words in the traditional voice, and
// how many earlier instructions could have both of those too.
pub data Topic { line: Size, words: Text, twins: Size }

// A line of the original, or a paragraph by its position in the original's outline.
pub type Part = line(Size) | paragraph(Size)

// A run's lines in the original. It's Frozen because each of its separate instructions has a copy.
pub type RunLines = Frozen<List<Size>>

pub type Choice =
  | wording(Topic, Voice)
  | replace_whole(Part, Bool)
  | keep_separate(Gist, Bool)
  | omit_separately(RunLines, Bool)

// A choice that's on offer for an instruction.
pub data Offer { label: Text, choice: Choice }

pub data Choices {
  wordings: List<(Topic, Voice)> = [],  // the latest last
  wholes: Map<Part, Bool> = Map(),
  separate: Map<Gist, Bool> = Map(),
  omitted_separately: Map<Size, Bool> = Map(),  // by line of the original
}

pub fn Choices.make(edit self, choice: Choice) {
  match choice {
    :wording(topic, voice) => @wordings.push((topic, voice))
    :replace_whole(part, is_whole) => @wholes[part] = is_whole
    :keep_separate(gist, is_separate) => @separate[gist] = is_separate
    :omit_separately(lines, is_separate) => for line in lines.value {
      @omitted_separately[line] = is_separate
    }
  }
}

// Returns which of an instruction's phrasings she chose last, if any, and in which voice.
pub fn Choices.among(self, topics: [Topic]) -> (Size, Voice)? {
  for _, (topic, voice) in reverse @wordings {
    if topics.find(topic) is some(position) { return (position, voice) }
  }

  none
}

pub fn Choices.is_separate(self, gist: Gist) -> Bool { @separate.get(gist) else false }

pub fn Choices.omits_separately(self, lines: RunLines) -> Bool {
  lines.value.any(line => @omitted_separately.get(line) else false)
}
