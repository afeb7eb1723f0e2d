// Lays the draft out in rows, scrolls it and draws it. Only the lines in view are ever wrapped.
import unicode
import extra/tui { Frame, Run, Style, StyledRange }
import ./draft { Draft, TypedLine }
import ./edits
import ./label

// A row of a typed line. A paragraph at the top level has a blank row above it, which is its row 0.
data Spot { line: Size = 0, row: Size = 0 }

Spot is Ordered

// The bytes of a line that are on one row, and the column at which they start.
data Row { start: Size, end: Size, column: Size, is_spacer: Bool = false }

pub type Page { top: Spot = Spot {}, width: Size = 80, pub readonly height: Size = 24 }

const gutter = 2
const indent_per_depth = 3
const added_style = Style { color: :green, underline: true }

pub fn Page.new() -> Page { Page {} }

// Takes on a size, and scrolls as little as will keep the cursor and a few rows below it in view.
pub fn Page.fit(edit self, text: Draft, width: Size, height: Size) {
  (@width, @height) = (width, height)
  (cursor, _) = @cursor(text)
  if cursor <= @top {
    @top = cursor
  } else {
    @top.row = min(@top.row, @rows(text, @top.line).size - 1)
    bottom = @step(text, cursor, height / 6)
    @top = max(@top, @step(text, bottom, 1 - max(height, 1)))
  }
}

// Moves the cursor down this many rows, or up if it's negative, and keeps its column if it can.
pub fn Page.move_cursor(self, edit text: Draft, rows: Int) {
  (from, column) = @cursor(text)
  var spot = @step(text, from, rows)
  if @rows(text, spot.line)[spot.row].is_spacer { spot = @step(text, spot, rows.sign()) }
  @place_cursor(edit text, spot, column)
}

pub fn Page.click(self, edit text: Draft, column: Int, row: Int) {
  @place_cursor(edit text, @step(text, @top, row), column)
}

pub fn Page.draw(self, text: Draft, edit frame: Frame, shows_cursor: Bool) {
  (cursor, cursor_column) = @cursor(text)
  var y = 0
  for line in @top.line..text.typed.value.size {
    if y >= frame.rows { break }
    typed = text.typed.value[line]
    (shown, ranges) = (printable(typed.text), highlights(typed, text.original.value))
    var is_first_row = true
    for number, row in @rows(text, line) {
      spot = Spot { line, row: number }
      if spot >= @top and y < frame.rows {
        if not row.is_spacer {
          draw_gutter(edit frame, y, typed, is_first_row)
          frame.put_row(
            row.column,
            y,
            tui.styled_runs(shown[row.start..row.end], ranges, row.start),
          )
        }

        if shows_cursor and spot == cursor {
          frame.cursor = (min(cursor_column, frame.columns - 1), y)
        }

        y += 1
      }

      is_first_row = is_first_row and row.is_spacer
    }
  }
}

fn Page.rows(self, text: Draft, line: Size) -> List<Row> {
  typed = text.typed.value[line]
  column = gutter + min(indent_per_depth * typed.depth, @width / 3)
  var rows = List<Row>(), start: Size = 0
  if line > 0 and typed.depth == 0 and typed.source is not :blank {
    rows.push(Row { start, end: 0, column, is_spacer: true })
  }

  // The last column is kept free for the cursor.
  for runs in tui.wrap([Run { text: printable(typed.text) }], max(@width - column - 1, 1)) {
    end = start + runs.sum(run => run.text.size)
    if end > start { rows.push(Row { start, end, column }) }
    start = end
  }

  if start == 0 { rows.push(Row { start, end: 0, column }) }
  rows
}

// Returns the cursor's row and column.
fn Page.cursor(self, text: Draft) -> (Spot, Int) {
  (line, at) = text.cursor()
  rows = @rows(text, line)
  number = rows.partition_point(row => row.start <= at) - 1
  before = printable(text.typed.value[line].text[rows[number].start..at])
  (Spot { line, row: number }, rows[number].column + tui.display_width(before))
}

fn Page.place_cursor(self, edit text: Draft, spot: Spot, column: Int) {
  rows = @rows(text, spot.line)
  number = if rows[spot.row].is_spacer { spot.row + 1 } else { spot.row }
  row = rows[number]
  shown = printable(text.typed.value[spot.line].text[row.start..row.end])
  var at = row.start, x: Int = row.column
  for grapheme in unicode.graphemes(shown) {
    x += tui.display_width(grapheme)

    // The end of a row that wraps is the start of the next.
    if x > column or at + grapheme.size == row.end and number < rows.size - 1 { break }
    at += grapheme.size
  }

  text.move_to(spot.line, at)
}

// Returns the spot that's this many rows further down, or as far as the text goes.
fn Page.step(self, text: Draft, from: Spot, rows: Int) -> Spot {
  var line = from.line, row = from.row + rows
  while row < 0 {
    if line == 0 { return Spot {} }
    line -= 1
    row += @rows(text, line).size
  }

  loop {
    size = @rows(text, line).size
    if row < size or line == text.typed.value.size - 1 {
      return Spot { line, row: min(row, size - 1) }
    }

    (line, row) = (line + 1, row - size)
  }
}

// A tab is shown as one space, so that wrapping needn't know about tab stops.
fn printable(text: Str) -> Text { text.replace("\t", " ") }

// Picks out the line's numbers, and whatever the original doesn't have.
fn highlights(typed: TypedLine, original: [Text]) -> List<StyledRange> {
  words = unicode.trim(typed.text)
  margin = unicode.split_prefix_where(typed.text, char => char.is_space()).0.size
  numbers = StyledRange {
    start: margin,
    end: margin + label.text(words).trim_end().size,
    style: Style { bold: true },
  }

  match typed.source {
    :blank | :unchanged => [numbers]
    :inserted => [StyledRange { start: 0, end: typed.text.size, style: Style { color: :green } }]
    :changed(was) => {
      is_renumbered = label.text(words) != label.text(original[was])
      [if is_renumbered { StyledRange { ..numbers, style: added_style } } else { numbers }]
        + edits.between(words, original[was]).map(undoing => {
          StyledRange {
            start: margin + undoing.start,
            end: margin + undoing.end(),
            style: added_style,
          }
        })
    }
  }
}

fn draw_gutter(edit frame: Frame, y: Int, typed: TypedLine, is_first_row: Bool) {
  match typed.source {
    :blank | :unchanged => {}
    :inserted => frame.put(0, y, "+", Style { color: :green })
    :changed(_) => frame.put(0, y, "~", Style { color: :yellow })
  }

  if is_first_row and typed.follows_omission { frame.put(1, y, "^", Style { color: :red }) }
}
