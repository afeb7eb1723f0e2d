// A list whose Page Down and Page Up go through every row. ui.list only moves from one item to
// another, and shows just the top of one that's taller than itself.
import extra/term_ui as ui
import extra/tui { Run }

// An item's lines are beside its marker, such as "1." or "•".
pub data Item { marker: Run, marker_width: Size = 1, lines: List<Line> }
pub data Line { padding: Size = 0, runs: List<Run> }

// The item that was last selected, and how many of its rows have been scrolled off the top.
pub data Scroll { item: Size = 0, skipped: Size = 0 }

const marker_gap = 1
const scrollbar_width = 1

// Returns the item that's now selected.
pub fn list(
  name: Str,
  count: Size,
  selected: Size,
  edit at: Scroll,
  item: fn(Size) -> Item,
) -> Size {
  if at.item != selected { at = Scroll { item: selected } }
  var now = selected
  has_focus = ui.has_focus(name)
  ui.with_size((columns, height) => {
    ui.intercept_keys(event => {
      if not has_focus or event is not :key(:page_down | :page_up, :plain) { return false }
      step = if event is :key(:page_down, _) { 1 } else { -1 }
      at = at.paged(step, count, height, index => item(index).rows(columns).size)
      true
    })

    now = ui.list(name, count, at.item, index => {
      shown = item(index)
      if index == at.item and at.skipped > 0 {
        shown.scrolled(at.skipped, columns, height).draw()
      } else {
        shown.draw()
      }
    })
  })

  now
}

// Goes a page down if `step` is 1, or up if it's -1, and passes over no row.
fn Scroll.paged(self, step: Int, count: Size, height: Size, rows_of: fn(Size) -> Size) -> Scroll {
  hidden = overflow(rows_of(@item), height)
  skipped = min(@skipped, hidden)
  scrolled = (skipped + step * max(height - 1, 1)).clamp(0, hidden)
  if scrolled != skipped or not (0 <= @item + step < count) {
    return Scroll { item: @item, skipped: scrolled }
  }

  // It takes in as many items as will fit, and enters a tall one at its nearer end.
  var next = @item + step, rows = rows_of(next)
  while 0 <= next + step < count and rows + rows_of(next + step) < height {
    next += step
    rows += rows_of(next)
  }

  Scroll { item: next, skipped: if step < 0 { overflow(rows, height) } else { 0 } }
}

fn overflow(rows: Size, height: Size) -> Size { max(rows - height, 0) }

// Returns what's left of the item without its first rows. It may have shrunk since it was scrolled.
fn Item.scrolled(self, skipped: Size, columns: Size, height: Size) -> Item {
  rows = @rows(columns)
  first = min(skipped, overflow(rows.size, height))
  if first == 0 { return self }
  Item { ..self, marker: Run { ..@marker, text: "↑" }, lines: rows[first..] }
}

// Returns the lines, wrapped so that each takes one row.
fn Item.rows(self, columns: Size) -> List<Line> {
  width = columns - @marker_width - marker_gap - scrollbar_width
  @lines.flat_map(line => {
    tui.wrap(line.runs, max(width - 2 * line.padding, 1)).map(runs => Line { ..line, runs })
  })
}

fn Item.draw(self) {
  ui.row(gap: marker_gap, () => {
    ui.styled_text([@marker], align: :right, width: :fixed(@marker_width))
    ui.column(
      width: :fill,
      () => for line in @lines {
        ui.column(padding: (line.padding, 0), () => ui.styled_text(line.runs))
      },
    )
  })
}
