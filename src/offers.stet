// Makes the list's entries from the composer's steps. Each has the phrasing that the drafter chose,
// or else the first, and offers her the others.
import ./checked_list { Entry }
import ./choices { Choices, Offer, RunLines, Topic }
import ./edits { Gist }
import ./instruction { Instruction }
import ./omissions { Omission }
import ./plan { Passage }
import ./runs { Gathering }
import ./steps { Step, Subject }
import ./wording { Voice }

// `topics` are those of the entries so far.
type Lister { choices: read Choices, topics: Set<Topic> = Set() }

pub fn entries(written: [Step], passages: [Passage], choices: Choices) -> List<Entry> {
  var lister = Lister { choices }, found = List<Entry>()
  for step in written {
    passage = passages[step.passage]
    match step.work {
      :one(phrasings, subject) =>
        found.push(lister.entry(passage, phrasings, methods_for(subject, passage, choices)))
      :omissions(made, gatherings) => found.append(lister.omissions(passage, made, gatherings))
    }
  }

  found
}

// `methods` are the offers that would change other instructions too.
fn Lister.entry(edit self, passage: Passage, phrasings: [Instruction], methods: [Offer]) -> Entry {
  topics = phrasings.map(given => @new_topic(passage.before.start, given))
  (position, voice) = @choices.among(topics) else (0, Voice.traditional)
  plain = Offer {
    label: wording.of(phrasings[position], :plain),
    choice: :wording(topics[position], :plain),
  }

  offers = topics.map(topic => Offer { label: topic.words, choice: :wording(topic, :traditional) })
    + [plain]
    + methods
  Entry { instruction: phrasings[position], voice, line: passage.after.start, offers }
}

fn Lister.new_topic(edit self, line: Size, given: Instruction) -> Topic {
  var topic = Topic { line, words: wording.of(given), twins: 0 }
  while not @topics.add(topic) { topic.twins += 1 }
  topic
}

// Puts a run in place of each group of omissions that makes one, unless the drafter has chosen
// otherwise. Later instructions meet the same text either way.
fn Lister.omissions(
  edit self,
  passage: Passage,
  made: [Omission],
  gatherings: [Gathering],
) -> List<Entry> {
  var found = made.map(omission => @entry(passage, [omission.instruction], passage.offers))
  for _, gathering in reverse gatherings {
    methods = [offer_separate_omissions(gathering.lines)] + copy passage.offers
    run = @entry(passage, [:omit_run(gathering.run)], methods)
    if @choices.omits_separately(gathering.lines) {
      for edit separate in found[gathering.first..gathering.end] {
        separate.offers.insert(
          separate.offers.size - passage.offers.size,
          offer_run(gathering.lines, run),
        )
      }
    } else {
      found.replace_range(gathering.first, gathering.end, [run])
    }
  }

  found
}

fn methods_for(subject: Subject, passage: Passage, choices: Choices) -> List<Offer> {
  match subject {
    :repeats_in_several_lines(gist) => [offer_separate(gist)]
    :edits(made) if made.size > 1 => [offer_separate(made[0].gist())] + copy passage.offers
    :edits(made) if choices.is_separate(made[0].gist()) =>
      [offer_combined(made[0].gist())] + copy passage.offers
    :edits(_) | :passage => passage.offers
  }
}

fn offer_separate(gist: Gist) -> Offer {
  Offer { label: "Give each place its own instruction", choice: :keep_separate(gist, true) }
}

fn offer_combined(gist: Gist) -> Offer {
  Offer { label: "Combine it with its repeats", choice: :keep_separate(gist, false) }
}

fn offer_separate_omissions(lines: RunLines) -> Offer {
  Offer { label: "Use a separate instruction for each", choice: :omit_separately(lines, true) }
}

fn offer_run(lines: RunLines, run: Entry) -> Offer {
  Offer {
    label: "Combine it with its neighbours: {run.text()}",
    choice: :omit_separately(lines, false),
  }
}
