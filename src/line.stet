// One line of text, as a row of cells with no limit on its width.
//
// This file has the code. What its claims mean, such as `is_written`, is in specs/line.stet.

part specs/line, proofs/line

import ./joined { Joined, count_is_total }

// The most code points that may join one character.
const max_joined = 30

// A code point as the terminal gives it. With a `width` of 1 or 2 it starts a character, and with 0
// it joins the character before it, and its `style` is ignored. The library keeps a character's
// `style` and gives it back, and the terminal decides what its bits mean.
pub data Character { style: u64, code: u32, width: u8 }

// One column of a line. A wide character takes two cells with the same `code` and `style`: the
// left one has a `width` of 2, and the right one has a `width` of 0. `code` is the character's
// first code point, and `joined_at` returns any others.
pub data Cell { style: u64, code: Char, width: u8 }

// A control character or a line separator is refused, since it would reach the clipboard as a line
// break or an escape code. A tab is harmless, and lets a terminal keep tabs in copied text.
pub fn Character.is_valid(self) -> Bool {
  spec is_good_width = @width is 1 | 2 or (@width == 0 and @code != 9)

  claim result == (is_good_width and Char.of(@code) is not none and is_harmless(@code))

  if @width > 2 { return false }
  if @code is 0x20..=0x7e { return true }  // Most output is ASCII.
  if @code == 9 { return @width != 0 }
  @code is 0xa0..=0x2027 | 0x202a..=0xd7ff | 0xe000..=0x10ffff
}

// Returns how many cells the characters take.
fn total_width(characters: [Character]) -> Int {
  claim result >= 0
  claim if characters.all(character => character.is_valid()) { result == cells_of(characters).size }

  characters.sum(character => Int(character.width))
}

// A character's joined code points are kept after its last cell.
pub type Line { pub readonly cells: List<Cell> = [], pub readonly joined: Joined = Joined.new() }
  claim is_whole(@cells)
  claim every cell in @cells { is_harmless(Int(cell.code)) }
  claim @joined.column_count() <= @cells.size
  claim every i in 0..@cells.size { may_follow(@cells[i], @joined.after(i)) }

pub fn Line.new() -> Line {
  claim result.cells.is_empty() and result.cost() == 0

  Line {}
}

// Returns how much of the limit on cells the line uses: one for each cell, and one for each joined
// code point.
pub fn Line.cost(self) -> Int {
  claim result == @cells.size + range_list(0, @cells.size).sum(i => @joined.after(i).size)
  claim @cells.size <= result <= (1 + max_joined) * @cells.size

  proof count_is_total(@joined, @cells.size)

  @cells.size + @joined.count()
}

// Returns the joined code points of the character that has a cell at `column`, if there is one.
pub fn Line.joined_at(self, column: Int) -> [Char] {
  @joined.after(if @cells.get(column)?.width == 2 { column + 1 } else { column })
}

// Returns `column`, or the column before it if it's in the middle of a wide character.
pub fn start_of_character(cells: [Cell], column: Size) -> Size {
  proved require is_whole(cells)
  claim column - 1 <= result <= column
  claim if column <= cells.size { is_boundary(cells, result) }

  if column < cells.size and cells[column].width == 0 { column - 1 } else { column }
}

// Returns `column`, or the column after it if it's in the middle of a wide character, or the end of
// the cells if it's beyond that.
pub fn end_of_character(cells: [Cell], column: Int) -> Int {
  proved require column >= 0

  if column >= cells.size { return cells.size }
  if cells[column].width == 0 { column + 1 } else { column }
}

pub fn Line.can_write(self, column: Int, characters: [Character]) -> Bool {
  proved require column >= 0
  claim result == @are_good(column, characters)

  var count = 0  // How many have joined the latest character.
  if characters.first()?.width == 0 {
    if not 0 < column <= @cells.size or @cells[column - 1].width == 2 { return false }
    count = @joined.after(column - 1).size
  }

  for done, character in characters {
    invariant characters[..done].all(each => each.is_valid()) and 0 <= count <= max_joined
    invariant if done > 0 or characters.first()?.width == 0 {
      count == @count_after(column, characters[..done], cells_of(characters[..done]).size)
    }

    invariant every offset in 0..cells_of(characters[..done]).size + 1 {
      @count_after(column, characters[..done], offset) <= max_joined
    }

    proof joining_grows(characters, done + 1, cells_of(characters[..done + 1]).size)
    count = if character.width == 0 { count + 1 } else { 0 }
    if count > max_joined or not character.is_valid() { return false }
  }

  true
}

// Returns whether the line that a write leaves would be within the limit.
pub fn Line.has_room(self, column: Int, characters: [Character], limit: Int) -> Bool {
  proved require column >= 0 and @are_good(column, characters) and @cost() <= limit
  claim result == (@written_cost(column, characters) <= limit)

  proof kept_total(self, column, characters)
  proof at_most_two_each(characters)

  // No code point adds more than 2, so most writes needn't be measured.
  if column <= @cells.size and 2 * characters.size <= limit - @cost() { return true }

  width = total_width(characters)
  if width > 0 and width > limit - column { return false }

  var kept = @joined.count(), cell_count = @cells.size
  if width > 0 {
    kept -= @joined.count_in(min(column, @cells.size), end_of_character(@cells, column + width))
    cell_count = max(cell_count, column + width)
  }

  characters.count(character => character.width == 0) <= limit - cell_count - kept
}

// Replaces the cells from `column` on with the characters. A gap before `column` is filled with
// spaces, and if only half of a wide character is replaced, its other half becomes a space. Returns
// the column after them.
pub fn Line.overwrite(edit self, column: Int, characters: [Character]) -> ignorable Int {
  proved require 0 <= column <= Int.max_value() - total_width(characters)
  proved require @are_good(column, characters)
  spec stop = column + total_width(characters)

  claim result == stop and @is_written(old self, column, characters)
  claim @cost() == (old self).written_cost(column, characters)
  claim @cells.size == if stop == column { old @cells.size } else { max(old @cells.size, stop) }
  claim every i in 0..old @cells.size {
    if stop == column or i < column - 1 or i > stop { @cells[i] == (old @cells)[i] }
  }

  proof kept_total(self, column, characters)
  proof count_is_total(@joined, @cells.size)
  end = column + total_width(characters)
  if column < end {
    if @joined.count() > 0 {
      @joined.clear(min(column, @cells.size), end_of_character(@cells, end))
    }

    mend_edges(edit @cells, column, end)
  }

  fill(edit @cells, edit @joined, column, characters)
  proof write_leaves_a_good_line(old self, @cells, @joined, column, characters)
  end
}

// Gives the cells outside a write from `column` up to `end` what it leaves in them, and makes sure
// that those inside it exist. Until they're filled, they may have half of a wide character.
inline fn mend_edges(edit cells: List<Cell>, column: Int, end: Int) {
  proved require is_whole(cells) and 0 <= column < end
  claim cells.size == max(old cells.size, end)
  claim every i in 0..cells.size {
    if i < column or i >= end { cells[i] == beside(old cells, column, end, i) }
  }

  cells.grow_to(end, space(0))
  if cells[column].width == 0 { cells[column - 1] = space(cells[column].style) }
  if cells[end - 1].width == 2 { cells[end] = space(cells[end].style) }
}

fn space(style: u64) -> Cell { Cell { style, code: ' ', width: 1 } }

// Puts the characters in the cells from `column` on, and joins each code point of width 0 to the
// cell before it.
inline fn fill(edit cells: [Cell], edit joined: Joined, column: Int, characters: [Character]) {
  proved require characters.all(character => character.is_valid()) and column >= 0
  proved require characters.is_empty() or 0 < column + total_width(characters) <= cells.size
  proved require column > 0 or characters.first()?.width != 0
  claim is_filled(cells, old cells, column, cells_of(characters))
  claim has_gained(joined, old joined, column, characters)

  var at = column
  for done, character in characters {
    invariant at == column + cells_of(characters[..done]).size and (done == 0 or at > 0)

    // Those so far are in their cells, or have joined the character before them.
    invariant is_filled(cells, old cells, column, cells_of(characters[..done]))
    invariant has_gained(joined, old joined, column, characters[..done])

    if character.width == 0 {
      joined.add(at - 1, Char(character.code))
      continue
    }

    cell = Cell { style: character.style, code: Char(character.code), width: character.width }
    cells[at] = cell
    if cell.width == 2 { cells[at + 1] = Cell { ..cell, width: 0 } }
    at += cell.width
  }
}

// Removes every character that has a cell at or after `column`.
pub fn Line.erase_from(edit self, column: Size) {
  claim @is_erased(old self, column) and @cost() <= (old self).cost()
  claim min(column - 1, old @cells.size) <= @cells.size <= min(column, old @cells.size)
  claim @cells == (old @cells)[..@cells.size]

  size = start_of_character(@cells, column)
  @cells.truncate(size)
  @joined.truncate(size)
}

// Returns the line with no spare room, and starts again with an empty one that keeps its memory.
pub fn Line.finish(edit self) -> Line {
  claim result.is_same_as(old self) and @cost() == 0

  @joined.shrink()
  finished = copy self
  @erase_from(0)
  finished
}
