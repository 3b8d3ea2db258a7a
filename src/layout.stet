// Where each row of the history starts, in a window of one width.

import ./history { History, Position, count_up_to, is_in_order }
import ./line { Cell, is_boundary, is_whole, start_of_character }

// A narrower row couldn't hold a wide character.
pub type Width = Int where it >= 2

// Rows are numbered from 0, at the oldest line that's kept. Every line has at least one.
pub type Layout { pub readonly width: Width, starts: Deque<Position> }
  claim @starts.size > 0 and @starts[0].column == 0
  claim every row in 1..@starts.size { may_follow(@starts[row - 1], @starts[row]) }

// Says that `next` is further along the same line, or is the start of the line after it.
spec fn may_follow(start: Position, next: Position) -> Bool {
  if next.line == start.line {
    next.column > start.column
  } else {
    next.line == start.line + 1 and next.column == 0
  }
}

// Says that the cells from `start` up to `end` are as many whole characters as fit in one row.
pub spec fn is_row(cells: [Cell], start: Int, end: Int, width: Int) -> Bool {
  is_boundary(cells, start)
    and is_boundary(cells, end)
    and start <= end <= start + width
    and (end == cells.size or end + cells[end].width > start + width)
}

// Says that a row ends where it should, and that its line wraps only if there's more of it.
spec fn is_right(starts: Deque<Position>, row: Int, history: History, width: Int) -> Bool {
  if not (0 <= row < starts.size and history.has_line(starts[row].line)) { return false }

  start = starts[row]
  cells = history.cells(start.line)
  if row + 1 < starts.size and starts[row + 1].line == start.line {
    is_row(cells, start.column, starts[row + 1].column, width)
      and starts[row + 1].column < cells.size
  } else {
    is_row(cells, start.column, cells.size, width)
  }
}

// Says that the rows run from the history's first line, or one that's been dropped, to `last_line`.
spec fn Layout.covers(self, history: History, last_line: Int) -> Bool {
  @starts[0].line <= history.first_line and @starts[@starts.size - 1].line == last_line
}

spec fn Layout.are_kept_rows_right(self, history: History) -> Bool {
  every row in 0..@starts.size {
    @starts[row].line < history.first_line or is_right(@starts, row, history, @width)
  }
}

// Says that the rows are just those that the history wraps into.
pub spec fn Layout.fits(self, history: History) -> Bool {
  @covers(history, history.current_line)
    and @starts[0].line == history.first_line
    and every row in 0..@starts.size { is_right(@starts, row, history, @width) }
}

// The same, apart from the rows of dropped lines, and those near an edit of the current line.
pub spec fn Layout.fits_but_for_edit(self, history: History, first: Int, last: Int) -> Bool {
  line = history.current_line
  @covers(history, line) and every row in 0..@starts.size {
    is_before =
      @starts[row].line < line or (row + 1 < @starts.size and @starts[row + 1].column <= first - 2)
    is_after = last < history.cells(line).size and last < @starts[row].column
    if @starts[row].line >= history.first_line and (is_before or is_after) {
      is_right(@starts, row, history, @width)
    }
  }
}

// Says that these are the last rows of `earlier`, and that they start where they did.
pub spec fn Layout.is_end_of(self, earlier: Layout) -> Bool {
  dropped = earlier.starts.size - @starts.size
  dropped >= 0 and every row in 0..@starts.size { @starts[row] == earlier.starts[dropped + row] }
}

pub proof fn rows_are_in_order(layout: Layout) { claim is_in_order(layout.starts) }

// Returns the column after the row that begins at `start`. A wide character that would hang over
// the edge is left for the next row.
fn row_end(cells: [Cell], start: Int, width: Width) -> Int {
  proved require is_whole(cells) and is_boundary(cells, start)
  claim is_row(cells, start, result, width)

  if cells.size - start <= width { cells.size } else { start_of_character(cells, start + width) }
}

pub fn Layout.new(history: History, width: Width) -> Layout {
  claim result.fits(history) and result.width == width

  var layout = Layout { width, starts: Deque.of([history.start()]) }
  layout.wrap_all(history, width)
  layout
}

pub fn Layout.row_count(self) -> Int { @starts.size }

pub fn Layout.start(self, row: Int) -> Position {
  proved require 0 <= row < @row_count()

  @starts[row]
}

// Returns whether the row's line goes on in the next row.
pub fn Layout.wraps(self, row: Int) -> Bool {
  proved require 0 <= row < @row_count()

  row + 1 < @starts.size and @starts[row + 1].line == @starts[row].line
}

pub fn Layout.cells(self, history: History, row: Int) -> [Cell] {
  from history
  proved require @fits(history) and 0 <= row < @row_count()
  claim result.size <= @width and is_whole(result)

  start = @starts[row]
  cells = history.cells(start.line)
  cells[start.column..if @wraps(row) { @starts[row + 1].column } else { cells.size }]
}

// Returns the last row that starts at or before `position`, or 0 if its line has been dropped.
pub fn Layout.row_of(self, position: Position) -> Int {
  claim 0 <= result < @row_count()
  claim result == 0 or @start(result) <= position
  claim result + 1 == @row_count() or position < @start(result + 1)

  max(count_up_to(@starts, position) - 1, 0)
}

pub fn Layout.wrap_all(edit self, history: History, width: Width) {
  claim @fits(history) and @width == width

  @width = width
  @starts.clear()
  for line in history.first_line..history.current_line {
    // Each line so far has all of its rows.
    invariant are_rows_up_to(@starts, history, width, line - 1)

    add_rows(edit @starts, history, width, line)
  }

  add_rows(edit @starts, history, width, history.current_line)
}

spec fn are_rows_up_to(
  starts: Deque<Position>,
  history: History,
  width: Int,
  last_line: Int,
) -> Bool {
  if starts.size == 0 { return last_line == history.first_line - 1 }

  starts[0] == history.start()
    and starts[starts.size - 1].line == last_line
    and (every row in 1..starts.size { may_follow(starts[row - 1], starts[row]) })
    and every row in 0..starts.size { is_right(starts, row, history, width) }
}

inline fn add_rows(edit starts: Deque<Position>, history: History, width: Width, line: Int) {
  proved require history.has_line(line) and are_rows_up_to(starts, history, width, line - 1)
  claim are_rows_up_to(starts, history, width, line)

  cells = history.cells(line)
  var column = 0
  starts.push_back(Position { line, column })
  loop {
    invariant starts.size > 0 and starts[0] == history.start()
    invariant starts[starts.size - 1] == Position { line, column } and is_boundary(cells, column)
    invariant every row in 1..starts.size { may_follow(starts[row - 1], starts[row]) }
    invariant every row in 0..starts.size - 1 { is_right(starts, row, history, width) }

    column = row_end(cells, column, width)
    if column == cells.size { break }
    starts.push_back(Position { line, column })
  }
}

// Catches up after the current line has ended.
pub fn Layout.add_line(edit self, history: History) {
  proved require @covers(history, history.current_line - 1) and @are_kept_rows_right(history)
  proved require history.cells(history.current_line).is_empty()
  claim @fits(history) and @width == old @width

  @starts.push_back(Position { line: history.current_line, column: 0 })
  @forget_dropped(history)
}

// Catches up after the current line was overwritten from column `first` to `last`, or was cut short
// where both of those are. Only the rows that move are visited. That's usually one or two, but an
// edit in an unbroken run of wide characters can move every later row of the run.
pub fn Layout.rewrap_edit(edit self, history: History, first: Int, last: Int) {
  proved require 0 <= first <= last and @fits_but_for_edit(history, first, last)
  claim @fits(history) and @width == old @width

  @move_rows(history, first, last)
  @forget_dropped(history)
}

fn Layout.move_rows(edit self, history: History, first: Int, last: Int) {
  proved require 0 <= first <= last and @fits_but_for_edit(history, first, last)
  claim @covers(history, history.current_line) and @are_kept_rows_right(history)
  claim @width == old @width

  proof rows_are_in_order(self)
  spec before = @starts
  line = history.current_line
  cells = history.cells(line)

  // Where a row ends depends on up to two cells after it, so the row before the edit may change.
  var row = @row_of(Position { line, column: max(first - 2, 0) })
  prove every r in row..@starts.size { @starts[r].line == line }
  spec first_row = row
  loop {
    // The rows above `row` are right, and those below it still start where they did.
    invariant first_row <= row < @starts.size and @starts.size == max(before.size, row + 1)
    invariant @starts[0] == before[0] and @width == old @width
    invariant @starts[row].line == line and is_boundary(cells, @starts[row].column)
    invariant every r in 1..row + 1 { may_follow(@starts[r - 1], @starts[r]) }
    invariant every r in 0..row {
      @starts[r].line < history.first_line or is_right(@starts, r, history, @width)
    }

    invariant every r in row + 1..@starts.size { @starts[r] == before[r] }

    decreases cells.size - @starts[row].column

    next = Position { line, column: row_end(cells, @starts[row].column, @width) }
    row += 1
    if next.column == cells.size { break }

    if row == @starts.size {
      @starts.push_back(next)
    } else if next.column > last and @starts[row] == next {
      // This row starts where it did, and the edit is behind it, so no later row moves either.
      prove every r in row..@starts.size { is_right(@starts, r, history, @width) }
      return
    } else {
      @starts[row] = next
    }
  }

  spec moved = @starts
  while @starts.size > row {
    invariant every r in 0..@starts.size { @starts[r] == moved[r] }

    @starts.pop_back()
  }
}

// Catches up after lines were dropped.
pub fn Layout.forget_dropped(edit self, history: History) {
  proved require @covers(history, history.current_line) and @are_kept_rows_right(history)
  claim @fits(history) and @width == old @width
  claim @is_end_of(old self)

  while @starts[0].line < history.first_line {
    invariant @is_end_of(old self)
    invariant @starts.size > 0 and @starts[@starts.size - 1].line == history.current_line
    invariant @starts[0].line < history.first_line or @starts[0] == history.start()
    invariant every row in 1..@starts.size { may_follow(@starts[row - 1], @starts[row]) }
    invariant every row in 0..@starts.size {
      @starts[row].line < history.first_line or is_right(@starts, row, history, @width)
    }

    @starts.pop_front()
  }

  proof rows_are_in_order(self)
}
