// Orders the places that one instruction lists, so that none reads as going on from the one before.
import ./instruction { Scope }
import ./regulation { Citation, Regulation }

// The sorts of place, in an order in which they seldom read as going on from one another.
type Sort = schedule | numbered | unnumbered | item_of_definition

// Cites the paragraphs at these positions in the outline: in the order of the text if that has one
// reading, and otherwise by sort. If that hasn't either, they need to be `divided`.
pub fn cited(text: Regulation, paragraphs: [Size]) -> List<Citation> {
  // The body comes last, or "paragraph 1 and paragraph 2 of Schedule 2" could be read in two ways.
  body_size = text.body_size()
  usual = paragraphs
    .sorted_by(index => text.paragraphs[index].start < body_size)
    .map(index => text.cite(index))
  if Scope.paragraphs(usual).has_one_reading() { return usual }
  paragraphs
    .sorted_by(index => (text.paragraphs[index].start < body_size, Int(sort_of(text, index))))
    .map(index => text.cite(index))
}

// Divides changes by the sort of place that's cited for their lines, with the commonest first.
pub fn divided<T: Copy>(text: Regulation, changes: [T], line_of: fn(T) -> Size) -> List<List<T>> {
  changes
    .group_by(change => sort_of(text, text.scope_at(line_of(change))))
    .values()
    .sorted_by(group => -group.size)
}

fn sort_of(text: Regulation, index: Size) -> Sort {
  paragraph = text.paragraphs[index]
  if paragraph.is_schedule() { return :schedule }
  number = paragraph.number else return :unnumbered
  if number.home is :definition(_, _) { :item_of_definition } else { :numbered }
}
