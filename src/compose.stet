// Composes the instructions that turn the original into the edited text.
import ./checked_list { CheckedList }
import ./choices { Choices }
import ./offers
import ./plan
import ./progress { Progress }
import ./regulation { Regulation }
import ./tangles
import ./turns
import ./writer { Writer }

// Returns none only if the composer has a bug, which the final check has caught.
pub fn compose(original: [Text], edited: [Text], choices: Choices) -> CheckedList? {
  claim if result is some(made) { made.original == original and made.edited == edited }

  (before, after) = (Regulation.new(original), Regulation.new(edited))
  var passages = plan.passages(before, after, choices)

  // If some passages turn out to be tangled, they're merged, and everything is written again.
  loop {
    var writer = Writer.new(Progress.new(before, after, passages), choices)
    writer.combine_repeats()
    stuck = turns.amend_all(edit writer)
    if tangles.find(writer.progress, writer.steps, stuck) is some(tangle) {
      passages = try tangles.untangled(before, after, passages, tangle)
    } else {
      return CheckedList.of(original, edited, offers.entries(writer.steps, passages, choices))
    }
  }
}
