// The lines that are kept. Nothing here knows the window's width, so a resize can't change the text
// or drop any of it.

import ./line { Cell, Character, Line, cells_of, is_harmless, is_whole }
import ./problem { Problem }

// A place in the text, just before a cell. Lines are numbered from 0 and never renumbered, and
// `column` counts cells from the start of the unwrapped line, so a position outlasts any resize.
pub data Position { line: Int, column: Int }

Position is Ordered

pub spec fn is_in_order(positions: Deque<Position>) -> Bool {
  every j in 0..positions.size {
    every i in 0..j { positions[i] < positions[j] }
  }
}

// Returns how many of the positions, which are in order, are at or before `limit`.
pub fn count_up_to(positions: Deque<Position>, limit: Position) -> Int {
  claim 0 <= result <= positions.size
  claim result == 0 or positions[result - 1] <= limit
  claim result == positions.size or limit < positions[result]

  var low = 0, high = positions.size
  if high > 0 and positions[high - 1] <= limit { return high }  // New output is near the end.

  while low < high {
    // The answer is always from `low` to `high`.
    invariant low == 0 or positions[low - 1] <= limit
    invariant high == positions.size or limit < positions[high]

    middle = (low + high) / 2
    if positions[middle] <= limit { low = middle + 1 } else { high = middle }
  }

  low
}

// How much history to keep. Both counts include the current line. A wide character is two cells,
// and each joined code point counts as one more.
pub data Limits { max_lines: Int, max_cells: Int }

pub type History {
  pub readonly limits: Limits,
  pub readonly first_line: Int = 0,
  pub readonly current_line: Int = 0,
  ended: Deque<Line> = Deque(),
  ended_cost: Int = 0,
  current: Line = Line.new(),
}
  claim 0 <= @first_line and @current_line - @first_line == @ended.size
  claim @ended_cost == @ended.items().sum(line => line.cost())
  claim @limits.max_lines >= 1 and @limits.max_cells >= 1

pub spec fn History.has_line(self, line: Int) -> Bool { @first_line <= line <= @current_line }

pub spec fn History.cost(self) -> Int { @ended.items().sum(line => line.cost()) + @current.cost() }

pub spec fn History.is_within_limits(self) -> Bool {
  @current_line - @first_line + 1 <= @limits.max_lines and @cost() <= @limits.max_cells
}

// Says that lines have only gone from the old end, and that those which had ended are still whole.
pub spec fn History.continues(self, earlier: History) -> Bool {
  @limits == earlier.limits
    and earlier.first_line <= @first_line
    and earlier.current_line <= @current_line
    and every line in @first_line..earlier.current_line {
      identical(@line(line), earlier.line(line))
    }
}

// Says that if lines were dropped, keeping the last of them would have broken a limit.
pub spec fn History.dropped_only_what_it_had_to(self, earlier: History) -> Bool {
  last = @first_line - 1
  not earlier.has_line(last)
    or @current_line - last + 1 > @limits.max_lines
    or @cost() + earlier.line(last).cost() > @limits.max_cells
}

// Says that the current line has only changed from column `first` to `last`, or by ending at
// `last`.
pub spec fn History.is_edit_of(self, earlier: History, first: Int, last: Int) -> Bool {
  before = earlier.current.cells
  after = @current.cells
  @continues(earlier)
    and @current_line == earlier.current_line
    and (after.size == before.size or after.size == last)
    and every i in 0..min(before.size, after.size) {
      if i < first - 1 or i > last { after[i] == before[i] }
    }
}

pub fn History.new(limits: Limits) -> History fails Problem {
  claim fails == (limits.max_lines < 1 or limits.max_cells < 1)
  claim succeeds or fails :bad_limit
  claim if succeeds { result.current_line == 0 and result.cells(0).is_empty() }
  claim if succeeds { result.limits == limits and result.is_within_limits() }

  if limits.max_lines < 1 or limits.max_cells < 1 { fail :bad_limit }
  History { limits }
}

pub fn History.line(self, line: Int) -> read Line {
  proved require @has_line(line)

  if line == @current_line { @current } else { @ended[line - @first_line] }
}

pub fn History.cells(self, line: Int) -> [Cell] {
  proved require @has_line(line)
  claim is_whole(result) and every cell in result { is_harmless(Int(cell.code)) }

  @line(line).cells
}

pub fn History.start(self) -> Position { Position { line: @first_line, column: 0 } }

pub fn History.end(self) -> Position {
  Position { line: @current_line, column: @current.cells.size }
}

// Returns whether the position is in a line that has been started, even one that was since dropped.
pub fn History.has_reached(self, position: Position) -> Bool {
  0 <= position.line <= @current_line and position.column >= 0
}

// Says that a write is good, and that the line it leaves is within the limit. However full the
// history is, older lines will make room for it.
pub spec fn History.accepts(self, column: Int, characters: [Character]) -> Bool {
  column >= 0
    and @current.are_good(column, characters)
    and @current.written_cost(column, characters) <= @limits.max_cells
}

// Says that the problem is true of a write that was refused. A terminal may end a line that's too
// long, so that's never the answer to a write with anything else wrong.
pub spec fn History.is_right_refusal(
  self,
  problem: Problem,
  column: Int,
  characters: [Character],
) -> Bool {
  are_good = @current.are_good(column, characters)
  match problem {
    :bad_position => column < 0
    :bad_character => not are_good
    :line_too_long => column >= 0 and are_good
    else => false
  }
}

// Writes over the current line from `column` on, and returns the column after what it wrote.
pub fn History.overwrite(edit self, column: Int, characters: [Character]) -> Int fails Problem {
  proved require @is_within_limits()
  claim succeeds == (old self).accepts(column, characters)
  claim if fails problem { @is_right_refusal(problem, column, characters) }
  claim if fails { identical(self, old self) }
  claim @is_within_limits() and @continues(old self) and @current_line == old @current_line
  claim @dropped_only_what_it_had_to(old self)
  claim if succeeds {
    0 <= column <= result and @is_edit_of(old self, column, result)
  }

  claim if succeeds {
    result == column + cells_of(characters).size
      and @current.is_written(old @current, column, characters)
  }

  if column < 0 { fail :bad_position }
  if not @current.can_write(column, characters) { fail :bad_character }
  if not @current.has_room(column, characters, @limits.max_cells) { fail :line_too_long }

  end = @current.overwrite(column, characters)
  while @ended_cost > @limits.max_cells - @current.cost() {
    decreases @ended.size

    @drop_oldest()
  }

  end
}

pub fn History.erase_from(edit self, column: Int) fails Problem {
  claim succeeds or fails :bad_position
  claim if fails { identical(self, old self) }
  claim @continues(old self) and @cost() <= (old self).cost()
  claim @first_line == old @first_line and @current_line == old @current_line
  claim @is_edit_of(old self, @end().column, @end().column)
  claim if column >= 0 { succeeds and @current.is_erased(old @current, column) }

  if column < 0 { fail :bad_position }
  @current.erase_from(min(column, @current.cells.size))
}

pub fn History.end_line(edit self) {
  proved require @is_within_limits()
  claim @is_within_limits() and @continues(old self) and @current_line == old @current_line + 1
  claim @dropped_only_what_it_had_to(old self)
  claim @cells(@current_line).is_empty()
  claim if @has_line(old @current_line) { @line(old @current_line).is_same_as(old @current) }

  @ended_cost += @current.cost()
  @ended.push_back(@current.finish())
  @current_line += 1
  if @ended.size >= @limits.max_lines { @drop_oldest() }
}

pub fn History.drop_lines_before(edit self, line: Int) {
  proved require @has_line(line)
  claim @first_line == line and @current_line == old @current_line and @continues(old self)
  claim identical(@current, old @current) and @cost() <= (old self).cost()

  while @first_line < line {
    decreases @ended.size

    @drop_oldest()
  }
}

fn History.drop_oldest(edit self) {
  proved require @ended.size > 0  // So the panic below is never reached.

  oldest = @ended.pop_front() else panic("only a line that has ended is dropped")
  @ended_cost -= oldest.cost()
  @first_line += 1
}
