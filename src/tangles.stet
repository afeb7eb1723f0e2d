// Passages are tangled if each has to wait for another, so that any order would double a number.
// That can happen when sub-paragraphs change their parent. The way out is to replace them all
// together.
import ./outline
import ./plan { Passage, Span }
import ./regulation { Regulation }

// Returns fewer passages, by merging those in the smallest paragraphs around the stuck ones, or
// in their schedule or the body, or else all of them. Returns none if there's only one.
pub fn merged(
  original: Regulation,
  edited: Regulation,
  passages: [Passage],
  stuck: Set<Size>,
) -> List<Passage>? {
  if passages.size <= 1 { return none }

  // A passage may start at the end of a text, which is outside every paragraph.
  (olds, news) =
    (outline.depths(original.paragraphs) + [0], outline.depths(edited.paragraphs) + [0])
  (old_body, new_body) = (original.body_size(), edited.body_size())

  // The body counts as a level, as a schedule does.
  depths: List<Size> = passages.map(passage => {
    is_in_body = passage.before.start < old_body or passage.after.start < new_body
    max(olds[passage.before.start], news[passage.after.start]) + if is_in_body { 1 } else { 0 }
  })

  for depth in reverse 0..=(try depths.max()) {
    var found = List<Passage>()
    for run in runs(depths, depth) {
      inside = passages[run.start..run.end]

      // A paragraph whose first line alone is stuck is just waiting for a number from elsewhere.
      first = if inside[0].is_pair() { run.start + 1 } else { run.start }
      if inside.size > 1 and stuck.any(index => first <= index < run.end) {
        found.push(as_one(inside))
      } else {
        found.extend(inside)
      }
    }

    if found.size < passages.size { return found }
  }

  [as_one(passages)]
}

// Divides the passages before each that starts no deeper than this.
fn runs(depths: [Size], depth: Size) -> List<Span> {
  var found = List<Span>(), start: Size = 0
  for end in 1..=depths.size {
    if end < depths.size and depths[end] > depth { continue }
    found.push(Span { start, end })
    start = end
  }

  found
}

// The offers that all the passages share are about the paragraphs around them, and still stand.
fn as_one(run: [Passage]) -> Passage {
  offers = run[0].offers.filter(offer => run.all(passage => passage.offers.has(offer)))
  Passage { ..plan.merged(run), offers }
}
