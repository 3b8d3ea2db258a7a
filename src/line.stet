// One line of text, as a row of cells with no limit on its width.

part proofs/line

import ./joined { Joined, count_is_total }

// The most code points that may join one character.
const max_joined = 30

// A code point as the terminal gives it. With a `width` of 1 or 2 it starts a character, and with 0
// it joins the character before it, and its `style` is ignored. The library keeps a character's
// `style` and gives it back, and the terminal decides what its bits mean.
pub data Character { style: u64, code: u32, width: u8 }

// One column of a line. A wide character takes two cells with the same `code` and `style`: the
// left one has a `width` of 2, and the right one has a `width` of 0. `code` is the character's
// first code point, and `joined_at` returns any others.
pub data Cell { style: u64, code: Char, width: u8 }

// Unicode's line breaks: line feed, vertical tab, form feed, carriage return, next line, and the
// line and paragraph separators.
pub spec fn is_line_break(code: Int) -> Bool {
  0x0a <= code <= 0x0d or code is 0x85 | 0x2028 | 0x2029
}

// Says that pasting this code point can't break a line or send a control code other than tab.
pub spec fn is_harmless(code: Int) -> Bool {
  is_control = code < 0x20 or 0x7f <= code <= 0x9f
  not is_line_break(code) and (code == 9 or not is_control)
}

// A control character or a line separator is refused, since it would reach the clipboard as a line
// break or an escape code. A tab is harmless, and lets a terminal keep tabs in copied text.
pub fn Character.is_valid(self) -> Bool {
  spec is_good_width = @width is 1 | 2 or (@width == 0 and @code != 9)

  claim result == (is_good_width and Char.of(@code) is not none and is_harmless(@code))

  if @width > 2 { return false }
  if @code is 0x20..=0x7e { return true }  // Most output is ASCII.
  if @code == 9 { return @width != 0 }
  @code is 0xa0..=0x2027 | 0x202a..=0xd7ff | 0xe000..=0x10ffff
}

// The cells that valid characters take, in order.
pub spec fn cells_of(characters: [Character]) -> [Cell] {
  characters.flat_map(character => {
    code = Char.of(character.code) else '?'
    left = Cell { style: character.style, code, width: character.width }
    match left.width {
      0 => []
      2 => [left, Cell { ..left, width: 0 }]
      else => [left]
    }
  })
}

// The code points of width 0 that come after exactly `offset` cells of the characters, in order.
pub spec fn joining(characters: [Character], offset: Int) -> [Char] {
  claim if not 0 <= offset <= cells_of(characters).size { result.is_empty() }
  claim if offset == 0 and characters.first()?.width != 0 { result.is_empty() }

  last = characters.last() else return []
  earlier = characters[..characters.size - 1]
  is_there = last.width == 0 and cells_of(earlier).size == offset
  joining(earlier, offset) + if is_there { [Char.of(last.code) else '?'] } else { [] }
}

// Returns how many cells the characters take.
fn total_width(characters: [Character]) -> Int {
  claim result >= 0
  claim if characters.all(character => character.is_valid()) { result == cells_of(characters).size }

  characters.sum(character => Int(character.width))
}

// Says whether the cells can be cut before `column` without splitting a wide character.
pub spec fn is_boundary(cells: [Cell], column: Int) -> Bool {
  column == cells.size or (0 <= column < cells.size and cells[column].width != 0)
}

// Says whether the cell at `i` is a narrow character, or half of a wide one beside its other half.
spec fn is_whole_at(cells: [Cell], i: Int) -> Bool {
  0 <= i < cells.size and match cells[i].width {
    0 => i > 0 and cells[i - 1] == Cell { ..cells[i], width: 2 }
    1 => true
    2 => i + 1 < cells.size and cells[i + 1] == Cell { ..cells[i], width: 0 }
    else => false
  }
}

pub spec fn is_whole(cells: [Cell]) -> Bool {
  every i in 0..cells.size { is_whole_at(cells, i) }
}

// Says whether a character ends just before `column`, so that a code point written there can join
// it.
pub spec fn ends_character(cells: [Cell], column: Int) -> Bool {
  column > 0 and is_boundary(cells, column)
}

// A character's joined code points are kept after its last cell.
pub type Line { pub readonly cells: List<Cell> = [], pub readonly joined: Joined = Joined.new() }
  claim is_whole(@cells)
  claim every cell in @cells { is_harmless(Int(cell.code)) }
  claim @joined.column_count() <= @cells.size
  claim every i in 0..@cells.size { may_follow(@cells[i], @joined.after(i)) }

spec fn may_follow(cell: Cell, codes: [Char]) -> Bool {
  codes.size <= (if cell.width == 2 { 0 } else { max_joined })
    and every code in codes { is_harmless(Int(code)) }
}

pub fn Line.new() -> Line {
  claim result.cells.is_empty() and result.cost() == 0

  Line {}
}

// Returns how much of the limit on cells the line uses: one for each cell, and one for each joined
// code point.
pub fn Line.cost(self) -> Int {
  claim result == @cells.size + range_list(0, @cells.size).sum(i => @joined.after(i).size)
  claim @cells.size <= result <= (1 + max_joined) * @cells.size

  proof count_is_total(@joined, @cells.size)

  @cells.size + @joined.count()
}

// Returns the joined code points of the character that has a cell at `column`, if there is one.
pub fn Line.joined_at(self, column: Int) -> [Char] {
  @joined.after(if @cells.get(column)?.width == 2 { column + 1 } else { column })
}

// The code points in the cells from `start` up to `end`, in order, with a wide character's just
// once.
pub spec fn Line.code_points(self, start: Int, end: Int) -> [Char] {
  decreases end - start

  if end <= start { return [] }
  @code_points(start, end - 1) + @code_points_at(end - 1)
}

pub spec fn Line.code_points_at(self, column: Int) -> [Char] {
  cell = @cells.get(column) else return []
  (if cell.width == 0 { [] } else { [cell.code] }) + @joined.after(column)
}

pub spec fn Line.is_same_as(self, other: Line) -> Bool {
  @cells == other.cells
    and @cost() == other.cost()
    and every i: Int { @joined.after(i) == other.joined.after(i) }
}

// Returns `column`, or the column before it if it's in the middle of a wide character.
pub fn start_of_character(cells: [Cell], column: Size) -> Size {
  proved require is_whole(cells)
  claim column - 1 <= result <= column
  claim if column <= cells.size { is_boundary(cells, result) }

  if column < cells.size and cells[column].width == 0 { column - 1 } else { column }
}

// Returns `column`, or the column after it if it's in the middle of a wide character, or the end of
// the cells if it's beyond that.
pub fn end_of_character(cells: [Cell], column: Int) -> Int {
  proved require column >= 0

  if column >= cells.size { return cells.size }
  if cells[column].width == 0 { column + 1 } else { column }
}

// How many cells a write leaves in the line.
spec fn overwritten_size(before: [Cell], column: Int, written: [Cell]) -> Int {
  if written.is_empty() { before.size } else { max(before.size, column + written.size) }
}

// Says that `after` is `before` with `written` in it from `column` on, and nothing else changed
// but a gap that's filled and the half that's left of a wide character.
pub spec fn is_overwritten(after: [Cell], before: [Cell], column: Int, written: [Cell]) -> Bool {
  if written.is_empty() { return after == before }

  end = column + written.size
  after.size == overwritten_size(before, column, written) and every i in 0..after.size {
    after[i] == if column <= i < end { written[i - column] } else { beside(before, column, end, i) }
  }
}

// The cell that a write from `column` up to `end` leaves at `i`, which is outside it.
spec fn beside(before: [Cell], column: Int, end: Int, i: Int) -> Cell {
  cell = before.get(i) else return Cell { style: 0, code: ' ', width: 1 }
  is_left_over = (i == column - 1 and cell.width == 2) or (i == end and cell.width == 0)
  if is_left_over { Cell { style: cell.style, code: ' ', width: 1 } } else { cell }
}

// The code points after the cell at `i` that a write keeps. A character loses them if either of its
// cells is replaced.
spec fn Line.kept_by(self, column: Int, characters: [Character], i: Int) -> [Char] {
  if not 0 <= i < @cells.size { return [] }

  end = column + cells_of(characters).size
  is_replaced = column < end and (column <= i < end or (i == end and @cells[i].width == 0))
  if is_replaced { [] } else { @joined.after(i) }
}

// The code points that a write leaves after the cell at `i`. Each of width 0 joins the character
// that ends where it's written.
pub spec fn Line.joined_by(self, column: Int, characters: [Character], i: Int) -> [Char] {
  @kept_by(column, characters, i) + joining(characters, i + 1 - column)
}

// Says that this is the line that writing the characters at `column` of `before` leaves.
pub spec fn Line.is_written(self, before: Line, column: Int, characters: [Character]) -> Bool {
  is_overwritten(@cells, before.cells, column, cells_of(characters))
    and every i in 0..@cells.size { @joined.after(i) == before.joined_by(column, characters, i) }
}

// Says that each code point is valid, that those of width 0 have a character to join, and that no
// character would get too many of them.
pub spec fn Line.are_good(self, column: Int, characters: [Character]) -> Bool {
  characters.all(character => character.is_valid())
    and (characters.first()?.width != 0 or ends_character(@cells, column))
    and every i in column - 1..column + cells_of(characters).size {
      @joined_by(column, characters, i).size <= max_joined
    }
}

pub fn Line.can_write(self, column: Int, characters: [Character]) -> Bool {
  proved require column >= 0
  claim result == @are_good(column, characters)

  var count = 0  // How many have joined the latest character.
  if characters.first()?.width == 0 {
    if not 0 < column <= @cells.size or @cells[column - 1].width == 2 { return false }
    count = @joined.after(column - 1).size
  }

  for done, character in characters {
    invariant characters[..done].all(each => each.is_valid()) and 0 <= count <= max_joined
    invariant if done > 0 or characters.first()?.width == 0 {
      count == @count_after(column, characters[..done], cells_of(characters[..done]).size)
    }

    invariant every offset in 0..cells_of(characters[..done]).size + 1 {
      @count_after(column, characters[..done], offset) <= max_joined
    }

    proof joining_grows(characters, done + 1, cells_of(characters[..done + 1]).size)
    count = if character.width == 0 { count + 1 } else { 0 }
    if count > max_joined or not character.is_valid() { return false }
  }

  true
}

// The cost of the line that a write leaves: its cells, the joined code points that it keeps, and
// those that it gains.
pub spec fn Line.written_cost(self, column: Int, characters: [Character]) -> Int {
  kept = range_list(0, @cells.size).sum(i => @kept_by(column, characters, i).size)
  overwritten_size(@cells, column, cells_of(characters))
    + kept
    + characters.count(character => character.width == 0)
}

// Returns whether the line that a write leaves would be within the limit.
pub fn Line.has_room(self, column: Int, characters: [Character], limit: Int) -> Bool {
  proved require column >= 0 and @are_good(column, characters) and @cost() <= limit
  claim result == (@written_cost(column, characters) <= limit)

  proof kept_total(self, column, characters)
  proof at_most_two_each(characters)

  // No code point adds more than 2, so most writes needn't be measured.
  if column <= @cells.size and 2 * characters.size <= limit - @cost() { return true }

  width = total_width(characters)
  if width > 0 and width > limit - column { return false }

  var kept = @joined.count(), cell_count = @cells.size
  if width > 0 {
    kept -= @joined.count_in(min(column, @cells.size), end_of_character(@cells, column + width))
    cell_count = max(cell_count, column + width)
  }

  characters.count(character => character.width == 0) <= limit - cell_count - kept
}

// Says that this is just the characters of `before` that are wholly to the left of `column`.
pub spec fn Line.is_erased(self, before: Line, column: Int) -> Bool {
  is_inside_character = 0 <= column < before.cells.size and before.cells[column].width == 0
  @cells.is_prefix_of(before.cells)
    and @cells.size
      == (if is_inside_character { column - 1 } else { min(column, before.cells.size) })
    and every i in 0..@cells.size { @joined.after(i) == before.joined.after(i) }
}

fn space(style: u64) -> Cell { Cell { style, code: ' ', width: 1 } }

// Replaces the cells from `column` on with the characters. A gap before `column` is filled with
// spaces, and if only half of a wide character is replaced, its other half becomes a space. Returns
// the column after them.
pub fn Line.overwrite(edit self, column: Int, characters: [Character]) -> ignorable Int {
  proved require 0 <= column <= Int.max_value() - total_width(characters)
  proved require @are_good(column, characters)
  spec stop = column + total_width(characters)

  claim result == stop and @is_written(old self, column, characters)
  claim @cost() == (old self).written_cost(column, characters)
  claim @cells.size == if stop == column { old @cells.size } else { max(old @cells.size, stop) }
  claim every i in 0..old @cells.size {
    if stop == column or i < column - 1 or i > stop { @cells[i] == (old @cells)[i] }
  }

  proof kept_total(self, column, characters)
  proof count_is_total(@joined, @cells.size)
  end = column + total_width(characters)
  if column < end {
    if @joined.count() > 0 {
      @joined.clear(min(column, @cells.size), end_of_character(@cells, end))
    }

    @cells.grow_to(end, space(0))
    if @cells[column].width == 0 { @cells[column - 1] = space(@cells[column].style) }
    if @cells[end - 1].width == 2 { @cells[end] = space(@cells[end].style) }
  }

  spec kept = @joined
  prove every i: Int { kept.after(i) == (old self).kept_by(column, characters, i) }
  var at = column
  for done, character in characters {
    // The characters so far fill the cells from `column` up to `at`.
    invariant at == column + total_width(characters[..done]) and column <= at <= end
    invariant every i in 0..@cells.size {
      if i < at or i >= end { is_whole_at(@cells, i) }
    }

    invariant if column < end {
      @cells[column..at] == cells_of(characters[..done])
    } else {
      @cells == old @cells
    }

    invariant every i in 0..@cells.size {
      if column < end and (i < column or i >= end) {
        @cells[i] == beside(old @cells, column, end, i)
      }
    }

    invariant at == 0 or characters.is_empty() or @cells[at - 1].width != 2
    invariant done == 0 or at > 0

    // Those of width 0 have joined them, or the character before them.
    invariant every i: Int {
      @joined.after(i) == kept.after(i) + joining(characters[..done], i + 1 - column)
    }

    invariant @joined.count() == kept.count() + characters[..done].count(each => each.width == 0)
    invariant @joined.column_count() <= @cells.size
    invariant every i in 0..@cells.size {
      if @cells[i].width == 2 { @joined.after(i).is_empty() }
    }

    invariant every i in 0..@cells.size {
      every code in @joined.after(i) { is_harmless(Int(code)) }
    }

    proof one_more(characters, done)
    if character.width == 0 {
      @joined.add(at - 1, Char(character.code))
      continue
    }

    cell = Cell { style: character.style, code: Char(character.code), width: character.width }
    @cells[at] = cell
    if cell.width == 2 { @cells[at + 1] = Cell { ..cell, width: 0 } }
    at += cell.width
  }

  end
}

// **Pieces.** Text leaves the same line whether it's written at once or in two pieces, wherever
// it's cut. The two also make one write, so the same goes for any number of pieces.
pub proof fn pieces_leave_the_same_line(
  before: Line,
  middle: Line,
  after: Line,
  column: Int,
  characters: [Character],
  cut: Int,
) {
  require column >= 0 and 0 <= cut <= characters.size
  require before.are_good(column, characters[..cut])
  require middle.is_written(before, column, characters[..cut])
  require after.is_written(middle, column + cells_of(characters[..cut]).size, characters[cut..])
  claim after.is_written(before, column, characters)
  claim every at_once: Line {
    if at_once.is_written(before, column, characters) { after.is_same_as(at_once) }
  } by {
    write_leaves_one_line(before, after, at_once, column, characters)
  }

  joining_in_pieces(characters, cut, 0)
  prove every i in 0..after.cells.size {
    after.joined.after(i) == before.joined_by(column, characters, i)
  } by {
    joining_in_pieces(characters, cut, i + 1 - column)
  }
}

// Removes every character that has a cell at or after `column`.
pub fn Line.erase_from(edit self, column: Size) {
  claim @is_erased(old self, column) and @cost() <= (old self).cost()
  claim min(column - 1, old @cells.size) <= @cells.size <= min(column, old @cells.size)
  claim @cells == (old @cells)[..@cells.size]

  size = start_of_character(@cells, column)
  @cells.truncate(size)
  @joined.truncate(size)
}

// Returns the line with no spare room, and starts again with an empty one that keeps its memory.
pub fn Line.finish(edit self) -> Line {
  claim result.is_same_as(old self) and @cost() == 0

  @joined.shrink()
  finished = copy self
  @erase_from(0)
  finished
}
