// Prompt bookmarks. A line has at most one, so the history's limits bound them too.

import ./history { Position, count_up_to }

// What has become of a bookmark.
pub type Bookmark =
  // Its line is still in the history.
  | at(Position)
  // Its line has been dropped.
  | gone
  // No bookmark has had this id.
  | unknown

// Ids count up from 0. They're given out in the order of the lines, so the ids of the bookmarks
// that are gone are just those below `first_id`.
pub type Bookmarks { first_id: Int = 0, positions: Deque<Position> = Deque() }

pub fn Bookmarks.new() -> Bookmarks { Bookmarks {} }

// Marks a position in the current line, and returns the id of that line's bookmark.
pub fn Bookmarks.mark(edit self, position: Position) -> Int {
  if @positions.last() is some(last) and last.line == position.line { @positions.pop_back() }
  @positions.push_back(position)
  @first_id + @positions.size - 1
}

pub fn Bookmarks.get(self, id: Int) -> Bookmark {
  if id < 0 { return :unknown }
  if id < @first_id { return :gone }
  :at(@positions.get(id - @first_id) else return :unknown)
}

pub fn Bookmarks.forget_lines_before(edit self, line: Int) {
  while @positions.first() is some(first) and first.line < line {
    @positions.pop_front()
    @first_id += 1
  }
}

// Returns the id of the last bookmark in a line before this one.
pub fn Bookmarks.before(self, line: Int) -> Int? {
  count = count_up_to(@positions, Position { line, column: -1 })
  if count > 0 { @first_id + count - 1 } else { none }
}

// Returns the id of the first bookmark in a line after this one.
pub fn Bookmarks.after(self, line: Int) -> Int? {
  count = count_up_to(@positions, Position { line, column: Int.max_value() })
  if count < @positions.size { @first_id + count } else { none }
}

// Returns the id and the position of the bookmark in this line.
pub fn Bookmarks.in_line(self, line: Int) -> (Int, Position)? {
  index = count_up_to(@positions, Position { line, column: -1 })
  position = try @positions.get(index)
  if position.line == line { (@first_id + index, position) } else { none }
}
