// The terms that a buffer's claims use, and the laws that relate several of its calls.

part of scrollback

// ---- Terms ----

spec fn Buffer.current(self) -> Line { @history.line(@history.current_line) }

// Says that a call has to accept this position. Its line may have been dropped, or be shorter.
spec fn Buffer.is_good(self, position: Position) -> Bool {
  0 <= position.line <= @end().line and position.column >= 0
}

// The column after a row's last cell. Rows count from the top of the history here.
spec fn Buffer.row_end(self, row: Int) -> Int {
  require 0 <= row < @row_count()

  line = @layout.start(row).line
  if @layout.wraps(row) { @layout.start(row + 1).column } else { @history.cells(line).size }
}

// Says that the position is at one of the row's cells, or is past the end of a line that ends
// there.
spec fn Row.holds(self, position: Position) -> Bool {
  position.line == @start.line
    and @start.column <= position.column
    and (position.column < @start.column + @cells.size or not @wraps)
}

// Says that the position is in one of the window's rows.
spec fn Buffer.shows(self, position: Position) -> Bool {
  @place_of(position) is some(place) and 0 <= place.row < @height
}

// ---- Laws ----

// **Rows.** Each row starts where the one above it stopped, so no text is missed or shown twice. A
// line wraps only where its next character doesn't fit.
pub proof fn rows_join_up(buffer: Buffer, index: Int) {
  require 0 <= index < Int.max_value()
  claim if buffer.visible_row(index) is some(row) and buffer.visible_row(index + 1) is some(next) {
    end = row.start.column + row.cells.size
    if row.wraps {
      next.start.line == row.start.line
        and next.start.column == end
        and next.cells.size > 0
        and row.cells.size + next.cells[0].width > buffer.layout.width
    } else {
      end == buffer.history.cells(row.start.line).size
        and next.start.line == row.start.line + 1
        and next.start.column == 0
    }
  }
}

// **Cursor.** A position that's in a row of the window is placed in that row, and in no other.
pub proof fn places_match_rows(buffer: Buffer, index: Int, position: Position) {
  claim if buffer.visible_row(index) is some(row) and row.holds(position) {
    buffer.place_of(position) is some(place) and place.row == index
  }

  layouts.rows_are_in_order(buffer.layout)
}

// **Reading.** Whatever has happened since the user scrolled, what they were reading is on the
// screen for as long as its line is kept. It's in the top row unless the window is at the bottom.
pub proof fn reading_stays_in_view(buffer: Buffer) {
  claim if buffer.reading is some(position) and buffer.history.has_line(position.line) {
    buffer.shows(position) and (buffer.place_of(position)?.row == 0 or buffer.shows(buffer.end()))
  }
}

// **Selection.** Output never takes text out of the selection or adds text to it, in a line that
// had ended and is still kept. Every call but `select` and `clear_selection` meets this `require`,
// and so does any series of them.
pub proof fn output_leaves_selection_alone(earlier: Buffer, later: Buffer, position: Position) {
  require later.history.continues(earlier.history) and later.selected == earlier.selected
  require is_in_text(later.history, position) and position.line < earlier.history.current_line
  claim covers(later.selection(), position) == covers(earlier.selection(), position)
}

// **No hidden line feed.** If both ends of the selection are on the screen, its copy has a line
// feed exactly when a row shows one.
pub proof fn copied_line_feeds_are_shown(buffer: Buffer, span: Span) {
  require buffer.selection() == span and buffer.shows(span.start) and buffer.shows(span.end)
  claim (buffer.selected_text().bytes.count_of('\n') == 0)
    == every index in 0..buffer.height { buffer.visible_row(index)?.is_ending_selected != true }

  if span.start.line < span.end.line {
    // The first line's ending is between the selection's two ends, so it's on the screen too.
    ending = Position { ..span.start, column: buffer.history.cells(span.start.line).size }
    layouts.rows_are_in_order(buffer.layout)
    prove buffer.place_of(ending) is some(place)
      and buffer.visible_row(place.row)?.is_ending_selected == true
  }
}

// **Gone for good.** A line that's been cleared, or dropped in any other way, is never read, shown,
// selected or found again. Every call meets this `require`, and so does any series of them.
pub proof fn dropped_lines_stay_gone(earlier: Buffer, later: Buffer, line: Int) {
  require later.history.continues(earlier.history) and line < earlier.start().line
  claim later.line_cells(line) is none
  claim every column: Int { later.joined_at(Position { line, column }).is_empty() }
  claim every index: Int {
    if later.visible_row(index) is some(row) { row.start.line > line }
  }

  claim if later.selection() is some(span) { span.start.line > line }
  claim every span: Span, keys: [Char], matching: Matching {
    if is_match(later.history, span, keys, matching) { span.start.line > line }
  }
}
