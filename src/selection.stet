// Stretches of the history's text, and what they copy. Nothing here knows where rows wrap.

import ./history { History, Position }
import ./line { Cell, is_boundary, is_whole, start_of_character }

// The text from `start` up to `end`, which isn't included.
pub data Span { start: Position, end: Position }

pub spec fn is_between_characters(history: History, position: Position) -> Bool {
  history.has_line(position.line) and is_boundary(history.cells(position.line), position.column)
}

// Says that the span isn't empty, is all in the history, and splits no wide character.
pub spec fn is_kept(history: History, span: Span) -> Bool {
  span.start < span.end
    and is_between_characters(history, span.start)
    and is_between_characters(history, span.end)
}

// Returns the part of the span that's in the history, widened to whole characters, or none if
// that's empty.
pub fn kept_part(history: History, span: Span) -> Span? {
  proved require history.has_reached(span.start) and history.has_reached(span.end)
  claim if result is some(part) { is_kept(history, part) }

  if span.start >= span.end or span.end <= history.start() { return none }

  first = max(span.start, history.start())
  first_cells = history.cells(first.line)
  last_cells = history.cells(span.end.line)
  start = Position { ..first, column: boundary_before(first_cells, first.column) }
  end = Position { ..span.end, column: boundary_after(last_cells, span.end.column) }
  if start < end { Span { start, end } } else { none }
}

fn boundary_before(cells: [Cell], column: Int) -> Int {
  proved require is_whole(cells) and column >= 0

  start_of_character(cells, min(column, cells.size))
}

fn boundary_after(cells: [Cell], column: Int) -> Int {
  if column >= cells.size { return cells.size }
  if cells[column].width == 0 { column + 1 } else { column }
}

// Returns a span's text, with a line feed for each line that ends in it.
pub fn text_of(history: History, span: Span) -> Text {
  proved require is_kept(history, span)

  var text = "", column = span.start.column
  for line in span.start.line..span.end.line {
    add_cells(edit text, history.cells(line)[column..])
    text.push('\n')
    column = 0
  }

  add_cells(edit text, history.cells(span.end.line)[column..span.end.column])
  text
}

fn add_cells(edit text: Text, cells: [Cell]) {
  for cell in cells {
    if cell.width != 0 { text.push_char(cell.code) }
  }
}

// Returns which of a row's cells are in the span, as the first and the one after the last.
pub fn Span.cells_in_row(self, row_start: Position, row_size: Size) -> (Int, Int) {
  (cells_before(@start, row_start, row_size), cells_before(@end, row_start, row_size))
}

fn cells_before(position: Position, row_start: Position, row_size: Size) -> Int {
  if position <= row_start { return 0 }
  if position.line > row_start.line { return row_size }
  min(position.column - row_start.column, row_size)
}
