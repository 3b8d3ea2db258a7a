// Stretches of the history's text, and what they copy. Nothing here knows where rows wrap.

import ./history { History, Position }
import ./joined { count_is_total }
import ./line {
  Cell, Line, end_of_character, is_boundary, is_harmless, is_line_break, is_whole,
  start_of_character,
}

// The text from `start` up to `end`, which isn't included.
pub data Span { start: Position, end: Position }

pub spec fn is_between_characters(history: History, position: Position) -> Bool {
  history.has_line(position.line) and is_boundary(history.cells(position.line), position.column)
}

// Says that the span isn't empty, is all in the history, and splits no wide character.
pub spec fn is_kept(history: History, span: Span) -> Bool {
  span.start < span.end
    and is_between_characters(history, span.start)
    and is_between_characters(history, span.end)
}

// Says that `position` is at a cell of a line that's kept, or at that line's ending.
pub spec fn is_in_text(history: History, position: Position) -> Bool {
  history.has_line(position.line) and 0 <= position.column <= history.cells(position.line).size
}

pub spec fn covers(span: Span?, position: Position) -> Bool {
  span is some(whole) and whole.start <= position < whole.end
}

// Says that the text at `position` is a character with a cell in the span, or the ending of a line
// that the span goes on past.
pub spec fn touches(history: History, span: Span?, position: Position) -> Bool {
  if not is_in_text(history, position) { return false }

  cell = history.cells(position.line).get(position.column)
    else return span is some(whole) and whole.start.line <= position.line < whole.end.line

  covers(span, position)
    or (cell.width == 2 and covers(span, Position { ..position, column: position.column + 1 }))
    or (cell.width == 0 and covers(span, Position { ..position, column: position.column - 1 }))
}

// Says that `part` has all of the text that `span` touches and that's still kept, and no more.
pub spec fn is_what_is_left(history: History, part: Span?, span: Span?) -> Bool {
  (if part is some(kept) { is_kept(history, kept) }) and every position: Position {
    if is_in_text(history, position) { covers(part, position) == touches(history, span, position) }
  }
}

// Returns the part of the span that's in the history, widened to whole characters, or none if
// that's empty.
pub fn kept_part(history: History, span: Span) -> Span? {
  proved require history.has_reached(span.start) and history.has_reached(span.end)
  claim if is_kept(history, span) { result == span }
  claim is_what_is_left(history, result, span)

  if span.start >= span.end or span.end <= history.start() { return none }

  first = max(span.start, history.start())
  first_cells = history.cells(first.line)
  last_cells = history.cells(span.end.line)
  start = Position { ..first, column: boundary_before(first_cells, first.column) }
  end = Position { ..span.end, column: end_of_character(last_cells, span.end.column) }
  if start < end { Span { start, end } } else { none }
}

fn boundary_before(cells: [Cell], column: Int) -> Int {
  proved require is_whole(cells) and column >= 0

  start_of_character(cells, min(column, cells.size))
}

spec fn utf8_of(codes: [Char]) -> [u8] { codes.flat_map(code => "{code}".bytes) }

// The text from `start` to the beginning of `line`, with a line feed after each line.
spec fn text_up_to(history: History, start: Position, line: Int) -> [u8] {
  require is_between_characters(history, start) and line <= history.current_line
  decreases line - start.line

  if line <= start.line { return [] }
  last = history.line(line - 1)
  text_up_to(history, start, line - 1)
    + utf8_of(last.code_points(first_column(start, line - 1), last.cells.size))
    + ['\n']
}

spec fn first_column(start: Position, line: Int) -> Int {
  if line == start.line { start.column } else { 0 }
}

// The characters in a span and the line endings between them, and nothing else.
pub spec fn spanned_text(history: History, span: Span) -> [u8] {
  require is_kept(history, span)

  column = first_column(span.start, span.end.line)
  last = history.line(span.end.line).code_points(column, span.end.column)
  text_up_to(history, span.start, span.end.line) + utf8_of(last)
}

// The number of line breaks of any kind.
pub spec fn break_count(text: Str) -> Int { utf8_chars(text).count(code => is_line_break(code)) }

// Says that the text has no line break but line feed, and no other control but tab.
pub spec fn is_plain(text: Str) -> Bool {
  every code in utf8_chars(text) { code == '\n' or is_harmless(code) }
}

// Returns a span's text, with a line feed for each line that ends in it.
pub fn text_of(history: History, span: Span) -> Text {
  proved require is_kept(history, span)
  claim result.bytes == spanned_text(history, span)
  claim result.bytes.count_of('\n') == span.end.line - span.start.line
  claim is_plain(result) and break_count(result) == span.end.line - span.start.line

  var text = "", column = span.start.column
  for line in span.start.line..span.end.line {
    invariant column == first_column(span.start, line)
    invariant text.bytes == text_up_to(history, span.start, line)
    invariant is_plain(text) and break_count(text) == line - span.start.line

    add_cells(edit text, history.line(line), column, history.cells(line).size)
    text.push('\n')
    column = 0
  }

  add_cells(edit text, history.line(span.end.line), column, span.end.column)
  text
}

fn add_cells(edit text: Text, line: Line, start: Int, end: Int) {
  proved require 0 <= start <= end <= line.cells.size
  claim is_added(text, old text, line.code_points(start, end))

  proof count_is_total(line.joined, line.cells.size)

  // Most lines have no joined code points, and copy faster without a lookup for each cell.
  has_joined = line.joined.count() > 0
  for column in start..end {
    invariant is_added(text, old text, line.code_points(start, column))

    spec before = text
    cell = line.cells[column]
    if cell.width != 0 { add_code(edit text, cell.code) }
    spec middle = text
    if has_joined { add_codes(edit text, line.joined.after(column)) }
    proof added_twice(
      before,
      middle,
      text,
      if cell.width == 0 { [] } else { [cell.code] },
      line.joined.after(column),
    )
    proof added_twice(
      old text,
      before,
      text,
      line.code_points(start, column),
      line.code_points_at(column),
    )
  }
}

fn add_codes(edit text: Text, codes: [Char]) {
  proved require every code in codes { is_harmless(Int(code)) }
  claim is_added(text, old text, codes)

  for done, code in codes {
    invariant is_added(text, old text, codes[..done])

    add_code(edit text, code)
  }
}

inline fn add_code(edit text: Text, code: Char) {
  proved require is_harmless(Int(code))
  claim is_added(text, old text, [code])

  text.push_char(code)
}

proof fn added_twice(before: Str, middle: Str, after: Str, first: [Char], second: [Char]) {
  require is_added(middle, before, first) and is_added(after, middle, second)
  claim is_added(after, before, first + second)
}

// Says that `text` is `before` and then the code points, and that those brought no break or
// control.
spec fn is_added(text: Str, before: Str, codes: [Char]) -> Bool {
  text.bytes == before.bytes + utf8_of(codes)
    and text.bytes.count_of('\n') == before.bytes.count_of('\n')
    and (if is_plain(before) { is_plain(text) })
    and break_count(text) == break_count(before)
}

// Returns whether the span's text has the line feed that ends `line`.
pub fn Span.has_ending_of(self, line: Int) -> Bool { @start.line <= line < @end.line }

// Returns which of a row's cells are in the span, as the first and the one after the last.
pub fn Span.cells_in_row(self, row_start: Position, row_size: Size) -> (Int, Int) {
  proved require row_start.column >= 0

  (cells_before(@start, row_start, row_size), cells_before(@end, row_start, row_size))
}

fn cells_before(position: Position, row_start: Position, row_size: Size) -> Int {
  proved require row_start.column >= 0

  if position <= row_start { return 0 }
  if position.line > row_start.line { return row_size }
  min(position.column - row_start.column, row_size)
}
