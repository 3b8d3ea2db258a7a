// Where each row of the history starts, in a window of one width.

import ./history { History, Position, count_up_to }
import ./line { Cell, start_of_character }

// A narrower row couldn't hold a wide character.
pub type Width = Int where it >= 2

// Rows are numbered from 0, at the oldest line that's kept. Every line has at least one.
pub type Layout { pub readonly width: Width, starts: Deque<Position> }

// Returns the column after the row that begins at `start`. A wide character that would hang over
// the edge is left for the next row.
fn row_end(cells: [Cell], start: Int, width: Width) -> Int {
  if cells.size - start <= width { cells.size } else { start_of_character(cells, start + width) }
}

pub fn Layout.new(history: History, width: Width) -> Layout {
  var layout = Layout { width, starts: Deque() }
  layout.wrap_all(history, width)
  layout
}

pub fn Layout.row_count(self) -> Int { @starts.size }

pub fn Layout.start(self, row: Int) -> Position { @starts[row] }

// Returns whether the row's line goes on in the next row.
pub fn Layout.wraps(self, row: Int) -> Bool {
  row + 1 < @starts.size and @starts[row + 1].line == @starts[row].line
}

pub fn Layout.cells(self, history: History, row: Int) -> [Cell] {
  from history

  start = @starts[row]
  cells = history.cells(start.line)
  cells[start.column..if @wraps(row) { @starts[row + 1].column } else { cells.size }]
}

// Returns the last row that starts at or before `position`, or 0 if its line has been dropped.
pub fn Layout.row_of(self, position: Position) -> Int { max(count_up_to(@starts, position) - 1, 0) }

pub fn Layout.wrap_all(edit self, history: History, width: Width) {
  @width = width
  @starts.clear()
  for line in history.first_line..=history.current_line {
    cells = history.cells(line)
    var column = 0
    loop {
      @starts.push_back(Position { line, column })
      column = row_end(cells, column, width)
      if column == cells.size { break }
    }
  }
}

// Catches up after the current line has ended.
pub fn Layout.add_line(edit self, history: History) {
  @starts.push_back(Position { line: history.current_line, column: 0 })
  @forget_dropped(history)
}

// Catches up after the current line was overwritten from column `first` to `last`, or was cut short
// where both of those are. Only the rows that move are visited, so a long line stays cheap to edit.
pub fn Layout.rewrap_edit(edit self, history: History, first: Int, last: Int) {
  @forget_dropped(history)

  line = history.current_line
  cells = history.cells(line)

  // Where a row ends depends on up to two cells after it, so the row before the edit may change.
  var row = @row_of(Position { line, column: max(first - 2, 0) })
  loop {
    next = Position { line, column: row_end(cells, @starts[row].column, @width) }
    row += 1
    if next.column == cells.size { break }

    if row == @starts.size {
      @starts.push_back(next)
    } else if next.column > last and @starts[row] == next {
      return
    } else {
      @starts[row] = next
    }
  }

  while @starts.size > row { @starts.pop_back() }
}

fn Layout.forget_dropped(edit self, history: History) {
  while @starts[0].line < history.first_line { @starts.pop_front() }
}
