// A bounded history of styled terminal lines that rewraps when the window changes width.
//
// This file has the calls, each with its own claims. The terms that those use, and the laws that
// relate several calls, are in src/specs/scrollback.stet.

pub module

part src/specs/scrollback, src/proofs/scrollback

// A panic would end the terminal, so each index and sum has to be proved safe.
must only panic explicitly

// An endless loop would freeze it.
must terminate

import ./src/bookmarks as marks { Bookmarks }
import ./src/history as histories { History }
import ./src/layout as layouts { Layout, Width }
import ./src/line as lines { Line, cells_of, is_whole }
import ./src/problem
import ./src/search { are_apart, is_found, is_match, keys_of_query }
import ./src/selection as spans {
  break_count, covers, is_in_text, is_kept, is_plain, is_what_is_left, kept_part, spanned_text,
  text_of,
}

pub type Bookmark = marks.Bookmark
pub type Cell = lines.Cell
pub type Character = lines.Character
pub type Limits = histories.Limits
pub type Matching = search.Matching
pub type Position = histories.Position
pub type Problem = problem.Problem
pub type Span = spans.Span

// One row of the window.
pub data Row {
  // Where its first cell is in the text.
  start: Position,
  // There are at most as many as the window has columns, and the rest of the row is empty. They
  // belong to the buffer, and last until it's next changed.
  cells: [Cell],
  // Whether its line goes on in the next row.
  wraps: Bool,
  // The cells from `selected_from` up to `selected_to` are selected. The two are equal if none are.
  selected_from: Int,
  selected_to: Int,
  // Whether this is its line's last row, and the copy has that line's line feed. That can be so
  // with no cell selected. Draw it, since pasting a line feed can run a command.
  is_ending_selected: Bool,
  // The id of the bookmark that's in this row.
  bookmark: Int?,
}

// A cell of the window, counted from 0 at its top left.
pub data Place { row: Int, column: Int }

type Height = Int where it >= 1

// The history of one terminal, and the window that shows it.
//
// The claims below that begin `every method` ARE proved, for each function that edits a buffer. The
// C header lists that form of claim as "not proved" whatever its verdict. A release fails unless
// they're proved, and `stet prove --list-claims` shows each one's verdict.
pub type Buffer {
  history: History,
  layout: Layout,
  height: Height,
  // What the user scrolled to, or none while the window follows the output. A resize doesn't move
  // it to the start of its new row, or a series of resizes would creep up the text.
  reading: Position? = none,
  // What the user selected. Some of it may have been dropped or erased since.
  selected: Span? = none,
  bookmarks: Bookmarks = Bookmarks.new(),
}
  // **Bounded.** The history is within its limits.
  claim @history.is_within_limits()
  // Proved of each function that edits a buffer: whole lines are dropped, oldest first, and never
  // come back, and no line that has ended ever changes.
  claim every method { @history.continues(old @history) }
  // Proved of each function that edits a buffer: only clearing drops more than the limits need.
  claim every method except [clear_scrollback] {
    @history.dropped_only_what_it_had_to(old @history)
  }
  // **Text.** Proved of each function that edits a buffer: only writing and clearing change the
  // text.
  claim every method except [append, overwrite, erase_from, end_line, clear_scrollback] {
    identical(@history, old @history)
  }
  // **Bookmarks.** Those that aren't gone are in lines that are kept.
  claim @bookmarks.are_within(@history.first_line, @history.current_line)
  // Proved of each function that edits a buffer: one stays put until its line is dropped, and is
  // gone from then on.
  claim every method except [add_bookmark] {
    every id: Int {
      was = (old self).bookmark(id)
      is_dropped = was is :at(position) and position.line < @history.first_line
      if is_dropped { @bookmark(id) is :gone } else { @bookmark(id) == was }
    }
  }
  // **Reading.** It's in a line that has been started.
  claim if @reading is some(position) { @history.has_reached(position) }
  // Proved of each function that edits a buffer: only scrolling changes what's being read.
  claim every method except [scroll_by, scroll_to] { @reading == old @reading }
  // **Rows.** They're never out of date.
  claim @layout.fits(@history)
  // **Selection.** It's in lines that have been started.
  claim if @selected is some(span) {
    @history.has_reached(span.start) and @history.has_reached(span.end)
  }
  // Proved of each function that edits a buffer: only selecting changes what was selected.
  claim every method except [select, clear_selection] { @selected == old @selected }
  // **Refusals.** Proved of each function that edits a buffer: a call that's refused changes
  // nothing.
  claim every method {
    if fails { identical(self, old self) }
  }

// Makes a buffer that has one empty line, for a window of `width` columns and `height` rows.
export fn Buffer.new(limits: Limits, width: Int, height: Int) -> Buffer fails Problem {
  claim succeeds == (limits.max_lines >= 1 and limits.max_cells >= 1 and width >= 2 and height >= 1)
  claim if fails :bad_limit { limits.max_lines < 1 or limits.max_cells < 1 }
  claim if fails :bad_size { width < 2 or height < 1 }
  claim succeeds or fails :bad_limit | :bad_size
  claim if succeeds {
    result.history.limits == limits and result.layout.width == width and result.height == height
  }

  claim if succeeds {
    result.end() == Position { line: 0, column: 0 }
      and result.selection() is none
      and result.selected is none
      and result.is_following()
      and every id: Int { result.bookmark(id) is :unknown }
  }

  history = History.new(limits)
  layout = Layout.new(history, Width.of(width) else fail :bad_size)
  Buffer { history, layout, height: Height.of(height) else fail :bad_size }
}

// Adds characters to the end of the current line. A code point of width 0 joins the character
// before it, which may be from an earlier write to this line.
export fn Buffer.append(edit self, characters: [Character]) fails Problem {
  claim succeeds == (old @history).accepts((old self).end().column, characters)
  claim if fails problem {
    @history.is_right_refusal(problem, (old self).end().column, characters)
  }

  // **As written.** The line gains these characters in their styles, and doesn't end.
  claim @end().line == (old self).end().line
  claim if succeeds {
    @current().cells == (old self).current().cells + cells_of(characters)
      and @current().is_written((old self).current(), (old self).end().column, characters)
  }

  _ = @overwrite(@end().column, characters)
}

// Writes over the current line from `column` on, and returns the column after what it wrote. The
// column counts cells from the start of the line, however it's wrapped. A gap before it is filled
// with spaces of style 0. If half of a wide character is replaced, its other half becomes a space.
// Writing no characters changes nothing, and fills no gap.
//
// A code point of width 0 replaces nothing, and joins the character before it. At the start of a
// write, that's the one that ends at `column`. A character that's replaced loses those that joined
// it.
export fn Buffer.overwrite(edit self, column: Int, characters: [Character]) -> Int fails Problem {
  claim succeeds == (old @history).accepts(column, characters)
  claim if fails problem { @history.is_right_refusal(problem, column, characters) }
  claim terminates

  // **As written.** The line holds these characters in their styles, and doesn't end.
  claim @end().line == (old self).end().line
  claim if succeeds {
    @current().is_written((old self).current(), column, characters)
      and result == column + cells_of(characters).size
  }

  end = @history.overwrite(column, characters)
  @layout.rewrap_edit(@history, column, end)
  @bookmarks.forget_lines_before(@history.first_line)
  end
}

// Removes every character of the current line that has a cell at or after `column`.
export fn Buffer.erase_from(edit self, column: Int) fails Problem {
  claim succeeds == (column >= 0)
  claim succeeds or fails :bad_position
  claim terminates
  claim @end().line == (old self).end().line
  claim if succeeds { @current().is_erased((old self).current(), column) }

  @history.erase_from(column)
  end = @history.end().column
  @layout.rewrap_edit(@history, end, end)
}

// Ends the current line, which can't be changed after this, and starts an empty one.
export fn Buffer.end_line(edit self) {
  spec line = old @history.current_line

  claim @end() == Position { line: line + 1, column: 0 }
  claim if @line_cells(line) is some(cells) { cells == (old self).current().cells }
  claim if @history.has_line(line) { @history.line(line).is_same_as((old self).current()) }

  @history.end_line()
  @layout.add_line(@history)
  @bookmarks.forget_lines_before(@history.first_line)
}

// Drops every line that's wholly above the window, wherever that's scrolled to, and returns how
// many rows they took. What the window shows doesn't change. A line is never cut, so if the
// window's top row is partway through one, all of that line stays, and `top_row` isn't 0
// afterwards.
export fn Buffer.clear_scrollback(edit self) -> Int {
  spec top = (old self).position_at(Place { row: 0, column: 0 })

  // **All that it can.** The history starts with the line that's in the window's top row.
  claim @start() == Position { line: top.line, column: 0 }
  claim (@top_row() == 0) == (top.column == 0)
  claim result == (old self).row_count() - @row_count()
    and result == (old self).top_row() - @top_row()
  claim if (old self).top_row() == 0 { result == 0 }
  claim if result == 0 { @start() == (old self).start() }

  // **Same window.** Each row keeps its cells, its highlight and its bookmark.
  claim every index: Int { @visible_row(index) == (old self).visible_row(index) }
  claim @is_following() == (old self).is_following()
  claim @layout.width == old @layout.width and @height == old @height

  // **Same text.** No line that's left changes, not even the current one.
  claim @end() == (old self).end()
  claim every line in @start().line..@end().line + 1 {
    identical(@history.line(line), (old @history).line(line))
  }

  proof layouts.rows_are_in_order(@layout)
  rows_before = @layout.row_count()
  @history.drop_lines_before(@layout.start(@top_row()).line)
  @layout.forget_dropped(@history)
  @bookmarks.forget_lines_before(@history.first_line)
  prove @top_row() == (old self).top_row() - (rows_before - @row_count())
  prove every index: Int { @visible_row(index) == (old self).visible_row(index) } by {
    row_is_unchanged(old self, self, index)
  }

  rows_before - @layout.row_count()
}

// Rewraps the history for a window of a new size. If the size is refused, nothing changes.
export fn Buffer.resize(edit self, width: Int, height: Int) fails Problem {
  claim succeeds == (width >= 2 and height >= 1)
  claim succeeds or fails :bad_size
  claim if succeeds { @layout.width == width and @height == height }

  // **Same text.** A resize changes only the rows, so the selection copies what it did before.
  claim identical(self, Buffer { ..old self, layout: @layout, height: @height })
  claim @selected_text() == (old self).selected_text()

  new_width = Width.of(width) else fail :bad_size
  @height = Height.of(height) else fail :bad_size
  if new_width != @layout.width { @layout.wrap_all(@history, new_width) }
}

// Returns the start of the oldest line that's kept.
export fn Buffer.start(self) -> Position { @history.start() }

// Returns the end of the current line.
export fn Buffer.end(self) -> Position { @history.end() }

// Returns the cells of a whole line, or none if it isn't in the history. They belong to the buffer,
// and last until it's next changed.
export fn Buffer.line_cells(self, line: Int) -> [Cell]? {
  claim (result is not none) == (@start().line <= line <= @end().line)
  claim if result is some(cells) { cells == @history.cells(line) }

  if @history.first_line <= line <= @history.current_line { @history.cells(line) } else { none }
}

// Returns the code points that have joined the character at `position`, in order. They follow the
// `code` of its cell, and both cells of a wide character give the same ones. It's empty if there
// are none, or if no character is there. They belong to the buffer, and last until it's next
// changed.
export fn Buffer.joined_at(self, position: Position) -> [Char] {
  claim if @line_cells(position.line) is some(cells) and cells.get(position.column) is some(cell) {
    last_column = if cell.width == 2 { position.column + 1 } else { position.column }
    result == @history.line(position.line).joined.after(last_column)
  } else {
    result.is_empty()
  }

  claim result.size <= 30

  if not @history.first_line <= position.line <= @history.current_line { return [] }
  @history.line(position.line).joined_at(position.column)
}

// Returns how many rows the whole history takes at the window's width.
export fn Buffer.row_count(self) -> Int { @layout.row_count() }

// Returns how many of the history's rows are above the window.
export fn Buffer.top_row(self) -> Int {
  spec bottom = max(@row_count() - @height, 0)

  claim 0 <= result <= bottom
  claim if @is_following() { result == bottom }
  claim if @reading is some(position) and position.line < @start().line { result == 0 }

  reading = @reading else return @last_top_row()
  min(@layout.row_of(reading), @last_top_row())
}

fn Buffer.last_top_row(self) -> Int { max(@layout.row_count() - @height, 0) }

// Returns the row that's `index` rows below the top of the window, or none if that's outside the
// window or below the current line.
export fn Buffer.visible_row(self, index: Int) -> Row? {
  claim (result is not none) == (0 <= index < @height and @top_row() + index < @row_count())

  // **No split.** A row is whole characters from one line, and fits in the window.
  claim if result is some(row) {
    is_whole(row.cells)
      and row.cells.size <= @layout.width
      and @history.has_line(row.start.line)
      and row.cells
        == @history.cells(row.start.line)[row.start.column..row.start.column + row.cells.size]
  }

  // **All of the text.** The rows run from the history's start to its end.
  claim if result is some(row) {
    end = Position { ..row.start, column: row.start.column + row.cells.size }
    row.wraps == (end.column < @history.cells(end.line).size)
      and (@top_row() + index == 0) == (row.start == @start())
      and (@top_row() + index == @row_count() - 1) == (end == @end())
  }

  // **Highlight.** It's on just the cells that `selected_text` copies.
  claim if result is some(row) {
    0 <= row.selected_from <= row.selected_to <= row.cells.size
      and is_whole(row.cells[row.selected_from..row.selected_to])
      and every i in 0..row.cells.size {
        position = Position { ..row.start, column: row.start.column + i }
        (row.selected_from <= i < row.selected_to) == covers(@selection(), position)
      }
  }

  // It's on just the line endings that are copied too, each in the row where its line ends.
  claim if result is some(row) {
    ending = Position { ..row.start, column: @history.cells(row.start.line).size }
    row.is_ending_selected == (row.holds(ending) and covers(@selection(), ending))
  }

  // **Bookmarks.** A row has a bookmark exactly when one is at a position in it.
  claim if result is some(row) {
    every id: Int {
      (row.bookmark == id) == (@bookmark(id) is :at(position) and row.holds(position))
    }
  }

  top = @top_row()
  if not 0 <= index < min(@height, @layout.row_count() - top) { return none }

  row = top + index
  start = @layout.start(row)
  cells = @layout.cells(@history, row)
  wraps = @layout.wraps(row)
  selection = @selection()
  (selected_from, selected_to) = selection?.cells_in_row(start, cells.size) else (0, 0)
  is_ending_selected = not wraps and selection is some(span) and span.has_ending_of(start.line)
  bookmark = @bookmark_in_row(row)
  Row { start, cells, wraps, selected_from, selected_to, is_ending_selected, bookmark }
}

fn Buffer.bookmark_in_row(self, row: Int) -> Int? {
  proved require 0 <= row < @row_count()

  proof layouts.rows_are_in_order(@layout)
  (id, position) = try @bookmarks.in_line(@layout.start(row).line)
  if @layout.row_of(position) == row { id } else { none }
}

// Returns whether the window follows the output, and so always shows the last row. If it doesn't,
// it holds a position on the screen for as long as that line is kept. Output may still move that
// position up the window, but no further than the top row.
export fn Buffer.is_following(self) -> Bool { @reading is none }

// Moves the window down, or up if `rows` is negative, as far as the history goes. At the bottom it
// follows the output, even if it was there already. Anywhere else it holds the text that's at its
// top. If a resize then leaves that lower in the window, output may move it up again, but no
// further than the top row. Scrolling by 0 rows changes nothing.
export fn Buffer.scroll_by(edit self, rows: Int) {
  spec bottom = old max(@row_count() - @height, 0)

  claim @top_row() == ((old self).top_row() + rows).clamp(0, bottom)
  claim if rows != 0 and @top_row() < bottom { @reading == @layout.start(@top_row()) }
  claim if rows == 0 {
    identical(self, old self)
  } else {
    @is_following() == (@top_row() == bottom)
  }

  if rows == 0 { return }

  top = @top_row()
  target = top + rows.clamp(-top, @last_top_row() - top)
  prove @layout.row_of(@layout.start(target)) == target by { layouts.rows_are_in_order(@layout) }
  @reading = if target < @last_top_row() { @layout.start(target) } else { none }
}

// Moves the window so that `position` is in its top row, or as near as the history allows. The
// window follows the output only if that's at or past the end of the current line. Any other
// position is held, even if the window is then at the bottom, or doesn't move. Output may move it
// up the window, but no further than the top row.
export fn Buffer.scroll_to(edit self, position: Position) fails Problem {
  claim succeeds == @is_good(position)
  claim succeeds or fails :bad_position
  claim if succeeds and @history.has_line(position.line) { @shows(position) }
  claim if succeeds { @is_following() == (position >= @end()) }
  claim if succeeds and @place_of(position) is some(place) {
    place.row == 0 or @top_row() == max(@row_count() - @height, 0)
  }

  // **Held.** Wherever the window ends up, `reading_stays_in_view` applies to this position until
  // the next scroll.
  claim if succeeds and position < @end() { @reading == position }

  if not @history.has_reached(position) { fail :bad_position }
  @reading = if position < @end() { position } else { none }
}

// Returns the position that's nearest to a place, such as the mouse's. The place may be outside the
// window, as it is when a drag leaves it.
export fn Buffer.position_at(self, place: Place) -> Position {
  claim is_in_text(@history, result)
  claim if @visible_row(place.row) is some(row) {
    result
      == Position { ..row.start, column: row.start.column + place.column.clamp(0, row.cells.size) }
  }

  // In the window or out of it, it's in the place's row, and as near its column as that row goes.
  claim if 0 <= @top_row() + place.row < @row_count() {
    row = @top_row() + place.row
    start = @layout.start(row)
    size = @row_end(row) - start.column
    result == Position { ..start, column: start.column + place.column.clamp(0, size) }
  }

  claim if @top_row() + place.row < 0 { result == @start() }
  claim if @top_row() + place.row >= @row_count() { result == @end() }

  top = @top_row()
  if place.row < -top { return @start() }
  if place.row >= @layout.row_count() - top { return @end() }

  row = top + place.row
  start = @layout.start(row)
  size = @layout.cells(@history, row).size
  Position { line: start.line, column: start.column + place.column.clamp(0, size) }
}

// Returns where to draw a position, such as the cursor's, or none if it isn't in the history. The
// row may be above or below the window. A position at or past the end of a line is on that line's
// last row, so its column may be beyond the window's edge.
export fn Buffer.place_of(self, position: Position) -> Place? {
  claim (result is not none) == (@history.has_line(position.line) and position.column >= 0)
  claim if result is some(place) and 0 <= place.row < @height {
    @visible_row(place.row) is some(row)
      and row.holds(position)
      and place.column == position.column - row.start.column
  }

  // In the window or out of it, it's the row of the history that has the position.
  claim if result is some(place) {
    row = @top_row() + place.row
    0 <= row < @row_count()
      and @layout.start(row) == Position { ..position, column: position.column - place.column }
      and place.column >= 0
      and (position.column < @row_end(row) or not @layout.wraps(row))
  }

  if not @history.has_reached(position) or position.line < @history.first_line { return none }

  row = @layout.row_of(position)
  Place { row: row - @top_row(), column: position.column - @layout.start(row).column }
}

// Selects the text between two positions, which may be in either order. A wide character is
// selected if either half is. Whatever has been dropped, or is past the end of its line, is left
// out.
export fn Buffer.select(edit self, anchor: Position, pointer: Position) fails Problem {
  spec span = Span { start: min(anchor, pointer), end: max(anchor, pointer) }

  claim if is_kept(@history, span) { succeeds and @selection() == span }
  claim succeeds == (@is_good(anchor) and @is_good(pointer))
  claim succeeds or fails :bad_position
  claim if succeeds { is_what_is_left(@history, @selection(), span) }

  // It's cut to the text that's there now, so later output can't join it.
  claim if succeeds { @selected == @selection() }

  if not (@history.has_reached(anchor) and @history.has_reached(pointer)) { fail :bad_position }
  @selected = kept_part(@history, Span { start: min(anchor, pointer), end: max(anchor, pointer) })
}

export fn Buffer.clear_selection(edit self) {
  // It's forgotten even if its text had been erased, so later output can't bring it back.
  claim @selection() is none and @selected is none

  @selected = none
}

// Returns what's left of the selection, or none if nothing is.
export fn Buffer.selection(self) -> Span? {
  // **What's left.** It's all that was selected and is still there, however much has been dropped,
  // overwritten or erased. It isn't empty, and splits no wide character.
  claim is_what_is_left(@history, result, @selected)

  kept_part(@history, try @selected)
}

// Returns the selected text in UTF-8, with all of each character's code points, and a line feed
// wherever a line ended. It's empty if nothing is selected.
export fn Buffer.selected_text(self) -> Text {
  // **No added breaks.**
  claim if @selection() is some(span) {
    result.bytes == spanned_text(@history, span)
      and result.bytes.count_of('\n') == span.end.line - span.start.line
      and break_count(result) == span.end.line - span.start.line
  } else {
    result.is_empty()
  }

  // **Plain.** It has no line break but line feed, and no other control code but tab.
  claim is_plain(result)

  text_of(@history, @selection() else return "")
}

// Bookmarks a column of the current line, and returns the bookmark's id. Ids count up from 0. A
// line has one bookmark at most, so if a shell redraws its prompt, this moves it and returns the
// same id.
export fn Buffer.add_bookmark(edit self, column: Int) -> Int fails Problem {
  spec line = old @history.current_line

  claim succeeds == (column >= 0)
  claim succeeds or fails :bad_position
  claim if succeeds { @bookmark(result) == :at(Position { line, column }) }

  // No other line's bookmark changes, and one that's gone never comes back.
  claim every id: Int {
    was = (old self).bookmark(id)
    @bookmark(id) == was
      or (succeeds
        and id == result
        and (was is :unknown or (was is :at(position) and position.line == line)))
  }

  if column < 0 { fail :bad_position }
  @bookmarks.mark(Position { line: @history.current_line, column })
}

// Returns where a bookmark is, or that it's gone.
export fn Buffer.bookmark(self, id: Int) -> Bookmark {
  claim if result is :at(position) { @history.has_line(position.line) }

  @bookmarks.get(id)
}

// Returns the id of the nearest bookmark that's kept in a line before this one.
export fn Buffer.bookmark_before(self, line: Int) -> Int? {
  claim if result is some(id) { @bookmark(id) is :at(found) and found.line < line }
  claim every other: Int {
    if @bookmark(other) is :at(position) and position.line < line {
      result is some(id) and @bookmark(id) is :at(found) and position.line <= found.line
    }
  }

  @bookmarks.before(line)
}

// Returns the id of the nearest bookmark that's kept in a line after this one.
export fn Buffer.bookmark_after(self, line: Int) -> Int? {
  claim if result is some(id) { @bookmark(id) is :at(found) and found.line > line }
  claim every other: Int {
    if @bookmark(other) is :at(position) and position.line > line {
      result is some(id) and @bookmark(id) is :at(found) and found.line <= position.line
    }
  }

  @bookmarks.after(line)
}

// Returns where a UTF-8 query is found in the lines from `first_line` to `last_line`, in order.
// Pass 0 and the largest integer to search everything. A hit may span rows but not lines, and hits
// don't overlap. An empty query has none. A hit is whole characters whose code points, joined ones
// included, are exactly the query's. Nothing is composed or decomposed.
export fn Buffer.search(
  self,
  query: [u8],
  matching: Matching,
  first_line: Int,
  last_line: Int,
) -> List<Span> fails Problem {
  claim succeeds == (query.utf8() is not none)
  claim succeeds or fails :bad_query
  claim terminates

  // **True hits.** Each is the query's text, in whole characters from one of those lines.
  claim if succeeds and query.utf8() is some(text) {
    are_apart(result) and every hit in result {
      is_match(@history, hit, keys_of_query(text, matching), matching)
        and first_line <= hit.start.line <= last_line
    }
  }

  // **None missed.** Any other match in those lines starts inside a hit.
  claim if succeeds and query.utf8() is some(text) {
    every span: Span {
      if is_match(@history, span, keys_of_query(text, matching), matching)
          and first_line <= span.start.line <= last_line {
        is_found(result, span.start)
      }
    }
  }

  text = query.utf8() else fail :bad_query
  first = max(first_line, @history.first_line)
  last = min(last_line, @history.current_line)
  search.find_all(@history, text, matching, first, last)
}
