// One line of text, as a row of cells with no limit on its width.

// A character as the terminal gives it. `code` is its Unicode code point, and `width` is 1 or 2.
// The library keeps `style` and gives it back, and the terminal decides what its bits mean.
pub data Character { style: u64, code: u32, width: u8 }

// One column of a line. A wide character takes two cells with the same `code` and `style`: the
// left one has a `width` of 2, and the right one has a `width` of 0.
pub data Cell { style: u64, code: Char, width: u8 }

// Unicode's line breaks: line feed, vertical tab, form feed, carriage return, next line, and the
// line and paragraph separators.
pub spec fn is_line_break(code: Int) -> Bool {
  0x0a <= code <= 0x0d or code is 0x85 | 0x2028 | 0x2029
}

// Says that pasting this code point can't break a line or send a control code other than tab.
pub spec fn is_harmless(code: Int) -> Bool {
  is_control = code < 0x20 or 0x7f <= code <= 0x9f
  not is_line_break(code) and (code == 9 or not is_control)
}

// A control character or a line separator is refused, since it would reach the clipboard as a line
// break or an escape code. A tab is harmless, and lets a terminal keep tabs in copied text.
pub fn Character.is_valid(self) -> Bool {
  claim result == (@width is 1 | 2 and Char.of(@code) is not none and is_harmless(@code))

  if not 1 <= @width <= 2 { return false }
  if @code is 0x20..=0x7e { return true }  // Most output is ASCII.
  @code is 9 | 0xa0..=0x2027 | 0x202a..=0xd7ff | 0xe000..=0x10ffff
}

// The cells that valid characters take, in order.
pub spec fn cells_of(characters: [Character]) -> [Cell] {
  characters.flat_map(character => {
    code = Char.of(character.code) else '?'
    left = Cell { style: character.style, code, width: character.width }
    if left.width == 2 { [left, Cell { ..left, width: 0 }] } else { [left] }
  })
}

// Returns how many cells the characters take.
pub fn total_width(characters: [Character]) -> Int {
  claim result >= 0
  claim if characters.all(character => character.is_valid()) { result == cells_of(characters).size }

  characters.sum(character => Int(character.width))
}

// Says whether the cells can be cut before `column` without splitting a wide character.
pub spec fn is_boundary(cells: [Cell], column: Int) -> Bool {
  column == cells.size or (0 <= column < cells.size and cells[column].width != 0)
}

// Says whether the cell at `i` is a narrow character, or half of a wide one beside its other half.
spec fn is_whole_at(cells: [Cell], i: Int) -> Bool {
  0 <= i < cells.size and match cells[i].width {
    0 => i > 0 and cells[i - 1] == Cell { ..cells[i], width: 2 }
    1 => true
    2 => i + 1 < cells.size and cells[i + 1] == Cell { ..cells[i], width: 0 }
    else => false
  }
}

pub spec fn is_whole(cells: [Cell]) -> Bool {
  every i in 0..cells.size { is_whole_at(cells, i) }
}

pub type Line { pub readonly cells: List<Cell> = [] }
  claim is_whole(@cells)
  claim every cell in @cells { is_harmless(Int(cell.code)) }

pub fn Line.new() -> Line {
  claim result.cells.is_empty()

  Line {}
}

// Returns `column`, or the column before it if it's in the middle of a wide character.
pub fn start_of_character(cells: [Cell], column: Size) -> Size {
  proved require is_whole(cells)
  claim column - 1 <= result <= column
  claim if column <= cells.size { is_boundary(cells, result) }

  if column < cells.size and cells[column].width == 0 { column - 1 } else { column }
}

// The size of the line that a write leaves.
pub spec fn overwritten_size(before: [Cell], column: Int, written: [Cell]) -> Int {
  if written.is_empty() { before.size } else { max(before.size, column + written.size) }
}

// Says that `after` is `before` with `written` in it from `column` on, and nothing else changed
// but a gap that's filled and the half that's left of a wide character.
pub spec fn is_overwritten(after: [Cell], before: [Cell], column: Int, written: [Cell]) -> Bool {
  if written.is_empty() { return after == before }

  end = column + written.size
  after.size == overwritten_size(before, column, written) and every i in 0..after.size {
    after[i] == if column <= i < end { written[i - column] } else { beside(before, column, end, i) }
  }
}

// The cell that a write from `column` up to `end` leaves at `i`, which is outside it.
spec fn beside(before: [Cell], column: Int, end: Int, i: Int) -> Cell {
  cell = before.get(i) else return Cell { style: 0, code: ' ', width: 1 }
  is_left_over = (i == column - 1 and cell.width == 2) or (i == end and cell.width == 0)
  if is_left_over { Cell { style: cell.style, code: ' ', width: 1 } } else { cell }
}

// Says that `after` is just the characters of `before` that are wholly to the left of `column`.
pub spec fn is_erased(after: [Cell], before: [Cell], column: Int) -> Bool {
  is_inside_character = 0 <= column < before.size and before[column].width == 0
  after.is_prefix_of(before)
    and after.size == if is_inside_character { column - 1 } else { min(column, before.size) }
}

fn space(style: u64) -> Cell { Cell { style, code: ' ', width: 1 } }

// Replaces the cells from `column` on with the characters. A gap before `column` is filled with
// spaces, and if only half of a wide character is replaced, its other half becomes a space.
pub fn Line.overwrite(edit self, column: Int, characters: [Character]) {
  proved require 0 <= column <= Int.max_value() - total_width(characters)
  proved require characters.all(character => character.is_valid())
  spec stop = column + total_width(characters)

  claim is_overwritten(@cells, old @cells, column, cells_of(characters))
  claim @cells.size
    == if characters.is_empty() { old @cells.size } else { max(old @cells.size, stop) }
  claim every i in 0..old @cells.size {
    if characters.is_empty() or i < column - 1 or i > stop { @cells[i] == (old @cells)[i] }
  }

  if characters.is_empty() { return }

  end = column + total_width(characters)
  @cells.grow_to(end, space(0))
  if @cells[column].width == 0 { @cells[column - 1] = space(@cells[column].style) }
  if @cells[end - 1].width == 2 { @cells[end] = space(@cells[end].style) }

  var at = column
  for done, character in characters {
    // The characters so far fill the cells from `column` up to `at`.
    invariant at == column + total_width(characters[..done]) and column <= at <= end
    invariant every i in 0..@cells.size {
      if i < at or i >= end { is_whole_at(@cells, i) }
    }

    invariant @cells[column..at] == cells_of(characters[..done])
    invariant every i in 0..@cells.size {
      if i < column or i >= end { @cells[i] == beside(old @cells, column, end, i) }
    }

    invariant at == 0 or @cells[at - 1].width != 2

    cell = Cell { style: character.style, code: Char(character.code), width: character.width }
    @cells[at] = cell
    if cell.width == 2 { @cells[at + 1] = Cell { ..cell, width: 0 } }
    at += cell.width
  }
}

// Removes every character that has a cell at or after `column`.
pub fn Line.erase_from(edit self, column: Size) {
  claim is_erased(@cells, old @cells, column)
  claim min(column - 1, old @cells.size) <= @cells.size <= min(column, old @cells.size)
  claim @cells == (old @cells)[..@cells.size]

  @cells.truncate(start_of_character(@cells, column))
}
