// Prompt bookmarks. A line has at most one, so the history's limits bound them too.

import ./history { Position, count_up_to }

// What has become of a bookmark.
pub type Bookmark =
  // Its line is still in the history.
  | at(Position)
  // Its line has been dropped.
  | gone
  // No bookmark has had this id.
  | unknown

// Ids count up from 0. They're given out in the order of the lines, so the ids of the bookmarks
// that are gone are just those below `first_id`.
pub type Bookmarks { first_id: Int = 0, positions: Deque<Position> = Deque() }
  claim @first_id >= 0
  claim every j in 0..@positions.size {
    every i in 0..j { @positions[i].line < @positions[j].line }
  }

  claim every position in @positions.items() { position.column >= 0 }

  // This is why an id can't overflow.
  claim every i, position in @positions.items() { @first_id + i <= position.line }

// Says that every bookmark that isn't gone is in these lines, and there has been room for its id.
pub spec fn Bookmarks.are_within(self, first_line: Int, last_line: Int) -> Bool {
  @first_id <= first_line
    and every position in @positions.items() { first_line <= position.line <= last_line }
}

// Says that the bookmarks before `first_line` are now gone, and that no other has changed.
pub spec fn Bookmarks.are_what_is_left_of(self, earlier: Bookmarks, first_line: Int) -> Bool {
  every id: Int {
    if earlier.get(id) is :at(position) and position.line < first_line {
      @get(id) is :gone
    } else {
      @get(id) == earlier.get(id)
    }
  }
}

pub fn Bookmarks.new() -> Bookmarks { Bookmarks {} }

// Marks a position in the current line, and returns the id of that line's bookmark.
pub fn Bookmarks.mark(edit self, position: Position) -> Int {
  proved require position.column >= 0
  proved require @first_id <= position.line
    and every earlier in @positions.items() { earlier.line <= position.line }
  claim @get(result) == :at(position)
  claim (old self).get(result) is :unknown
    or ((old self).get(result) is :at(was) and was.line == position.line)
  claim every id: Int { id == result or @get(id) == (old self).get(id) }

  if @positions.last() is some(last) and last.line == position.line { @positions.pop_back() }
  @positions.push_back(position)
  @first_id + (@positions.size - 1)
}

pub fn Bookmarks.get(self, id: Int) -> Bookmark {
  if id < 0 { return :unknown }
  if id < @first_id { return :gone }
  :at(@positions.get(id - @first_id) else return :unknown)
}

pub fn Bookmarks.forget_lines_before(edit self, line: Int) {
  claim @are_what_is_left_of(old self, line)
  claim @first_id <= max(old @first_id, line)
  claim every position in @positions.items() { line <= position.line }

  while @positions.first() is some(first) and first.line < line {
    spec dropped = @first_id - old @first_id

    invariant 0 <= dropped
      and dropped + @positions.size == old @positions.size
      and @first_id <= max(old @first_id, line)
    invariant every i in 0..@positions.size { @positions[i] == (old @positions)[dropped + i] }
    invariant every i in 0..dropped { (old @positions)[i].line < line }

    @positions.pop_front()
    @first_id += 1
  }
}

// Returns the id of the last bookmark in a line before this one.
pub fn Bookmarks.before(self, line: Int) -> Int? {
  count = count_up_to(@positions, Position { line, column: -1 })
  if count > 0 { @first_id + (count - 1) } else { none }
}

// Returns the id of the first bookmark in a line after this one.
pub fn Bookmarks.after(self, line: Int) -> Int? {
  count = count_up_to(@positions, Position { line, column: Int.max_value() })
  if count < @positions.size { @first_id + count } else { none }
}

// Returns the id and the position of the bookmark in this line.
pub fn Bookmarks.in_line(self, line: Int) -> (Int, Position)? {
  claim if result is some((id, position)) { @get(id) == :at(position) and position.line == line }
  claim every id: Int {
    if @get(id) is :at(position) and position.line == line { result == (id, position) }
  }

  index = count_up_to(@positions, Position { line, column: -1 })
  position = try @positions.get(index)
  if position.line == line { (@first_id + index, position) } else { none }
}
