// The lines that are kept. Nothing here knows the window's width, so a resize can't change the text
// or drop any of it.

import ./line { Cell, Character, Line, total_width }
import ./problem { Problem }

// A place in the text, just before a cell. Lines are numbered from 0 and never renumbered, and
// `column` counts cells from the start of the unwrapped line, so a position outlasts any resize.
pub data Position { line: Int, column: Int }

Position is Ordered

// Returns how many of the positions, which are in order, are at or before `limit`.
pub fn count_up_to(positions: Deque<Position>, limit: Position) -> Int {
  var low = 0, high = positions.size
  if high > 0 and positions[high - 1] <= limit { return high }  // New output is near the end.

  while low < high {
    middle = (low + high) / 2
    if positions[middle] <= limit { low = middle + 1 } else { high = middle }
  }

  low
}

// How much history to keep. Both counts include the current line, and a wide character is two
// cells.
pub data Limits { max_lines: Int, max_cells: Int }

pub type History {
  pub readonly limits: Limits,
  pub readonly first_line: Int = 0,
  pub readonly current_line: Int = 0,
  ended: Deque<Line> = Deque(),
  ended_cells: Int = 0,
  current: Line = Line.new(),
}

pub fn History.new(limits: Limits) -> History fails Problem {
  if limits.max_lines < 1 or limits.max_cells < 1 { fail :bad_limit }
  History { limits }
}

pub fn History.cells(self, line: Int) -> [Cell] {
  require @first_line <= line <= @current_line

  if line == @current_line { @current.cells } else { @ended[line - @first_line].cells }
}

pub fn History.start(self) -> Position { Position { line: @first_line, column: 0 } }

pub fn History.end(self) -> Position {
  Position { line: @current_line, column: @current.cells.size }
}

// Returns whether the position is in a line that has been started, even one that was since dropped.
pub fn History.has_reached(self, position: Position) -> Bool {
  0 <= position.line <= @current_line and position.column >= 0
}

// Writes over the current line from `column` on, and returns the column after what it wrote.
pub fn History.overwrite(edit self, column: Int, characters: [Character]) -> Int fails Problem {
  if column < 0 { fail :bad_position }
  if not characters.all(character => character.is_valid()) { fail :bad_character }
  width = total_width(characters)
  if width > @limits.max_cells - column { fail :line_too_long }

  @current.overwrite(column, characters)
  while @ended_cells > @limits.max_cells - @current.cells.size { @drop_oldest() }
  column + width
}

pub fn History.erase_from(edit self, column: Int) fails Problem {
  if column < 0 { fail :bad_position }
  @current.erase_from(min(column, @current.cells.size))
}

pub fn History.end_line(edit self) {
  // The copy has no spare room, and the current line keeps its memory for the next one.
  @ended.push_back(copy @current)
  @ended_cells += @current.cells.size
  @current.erase_from(0)
  @current_line += 1
  if @ended.size >= @limits.max_lines { @drop_oldest() }
}

fn History.drop_oldest(edit self) {
  oldest = @ended.pop_front() else panic("the current line alone is within the limits")
  @ended_cells -= oldest.cells.size
  @first_line += 1
}
