// Passages are tangled if they can't be amended one by one, as when sub-paragraphs change their
// parent. The way out is to replace them all together.
import ./outline
import ./parentage
import ./plan { Passage, Span }
import ./progress { Progress }
import ./regulation { Regulation }
import ./steps { Step }

// Either each waits for another, since any order would double a number, or their instructions would
// move a numbered line or take apart a paragraph that's then substituted.
type Cause = doubling | misleading

pub type Tangle { cause: Cause, passages: Set<Size> }

// Returns why the steps won't do, if they won't. `stuck` is the passages whose turn never came.
pub fn find(progress: Progress, written: [Step], stuck: [Size]) -> Tangle? {
  if not stuck.is_empty() { return Tangle { cause: :doubling, passages: Set.of(stuck) } }

  // A single passage has nothing to be merged with, so it's left to the final check.
  if progress.passages.size == 1 { return none }
  var passages =
    parentage.with_moved_decimals(progress.original, progress.edited, progress.passages)
  for step in written {
    if step.misleads { passages.add(step.passage) }
  }

  if passages.is_empty() { none } else { Tangle { cause: :misleading, passages } }
}

// Merges the passages in the smallest paragraphs around the tangled ones, or in their schedule or
// the body, or else all of them. Returns none if there's only one.
pub fn untangled(
  original: Regulation,
  edited: Regulation,
  passages: [Passage],
  tangle: Tangle,
) -> List<Passage>? {
  if passages.size <= 1 { return none }

  // A passage may start at the end of a text, which is outside every paragraph.
  (olds, news) =
    (outline.depths(original.paragraphs) + [0], outline.depths(edited.paragraphs) + [0])
  (old_body, new_body) = (original.body_size(), edited.body_size())

  // The body counts as a level, as a schedule does.
  body_levels: List<Size> = passages.map(passage => {
    if passage.before.start < old_body or passage.after.start < new_body { 1 } else { 0 }
  })

  depths: List<Size> = List.filled_by(passages.size, at => {
    max(olds[passages[at].before.start], news[passages[at].after.start]) + body_levels[at]
  })

  for depth in reverse 0..=(try depths.max()) {
    var found = List<Passage>(), has_merged = false
    for group in groups(depths, depth) {
      inside = passages[group.start..group.end]

      // A paragraph whose first line alone is stuck is just waiting for a number from elsewhere.
      first = if tangle.cause is :doubling and inside[0].is_pair() {
        group.start + 1
      } else {
        group.start
      }

      if inside.size > 1 and tangle.passages.any(index => first <= index < group.end) {
        has_merged = true
        match tangle.cause {
          :doubling => found.push(as_one(inside))
          :misleading =>
            found.append(trimmed(inside, olds, news, depth - body_levels[group.end - 1]))
        }
      } else {
        found.extend(inside)
      }
    }

    if has_merged { return found }
  }

  [as_one(passages)]
}

// Divides the passages before each that starts no deeper than this.
fn groups(depths: [Size], depth: Size) -> List<Span> {
  var found = List<Span>(), start: Size = 0
  for end in 1..=depths.size {
    if end < depths.size and depths[end] > depth { continue }
    found.push(Span { start, end })
    start = end
  }

  found
}

// The offers that all the passages share are about the paragraphs around them, and still stand.
fn as_one(group: [Passage]) -> Passage {
  offers = group[0].offers.filter(offer => group.all(passage => passage.offers.has(offer)))
  Passage { ..plan.merged(group), offers }
}

// Merges a group, apart from any paragraphs at this depth that are just deleted or added at its
// end.
fn trimmed(group: [Passage], olds: [Size], news: [Size], depth: Int) -> List<Passage> {
  var one = as_one(group)

  // If a choice led to this, it can still be taken back.
  offers = group.flat_map(passage => copy passage.offers)
  if offers.first_where(offer => offer.choice is :replace_whole(_, false)) is some(offer) {
    one.offers.push_unique(offer)
  }

  last = group[group.size - 1]
  (before, after) = (from_depth(last.before, olds, depth), from_depth(last.after, news, depth))
  if last.is_pair() or before.size() + after.size() == 0 { return [one] }
  (one.before.end, one.after.end) = (before.start, after.start)
  [one, Passage { ..last, before, after }]
}

// Returns the end of a span, from its first line that's no deeper than this.
fn from_depth(span: Span, depths: [Size], depth: Int) -> Span {
  offset = depths[span.start..span.end].find_where(own => own <= depth) else span.size()
  Span { ..span, start: span.start + offset }
}
