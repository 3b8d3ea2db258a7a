// One line of text, as a row of cells with no limit on its width.

// A character as the terminal gives it. `code` is its Unicode code point, and `width` is 1 or 2.
// The library keeps `style` and gives it back, and the terminal decides what its bits mean.
pub data Character { style: u64, code: u32, width: u8 }

// One column of a line. A wide character takes two cells with the same `code` and `style`: the
// left one has a `width` of 2, and the right one has a `width` of 0.
pub data Cell { style: u64, code: Char, width: u8 }

// A control character is refused, since it would reach the clipboard as a line break or an escape
// code. A tab is harmless, and lets a terminal keep tabs in copied text.
pub fn Character.is_valid(self) -> Bool {
  1 <= @width <= 2 and @code is 9 | 0x20..=0x7e | 0xa0..=0xd7ff | 0xe000..=0x10ffff
}

// Returns how many cells the characters take.
pub fn total_width(characters: [Character]) -> Int {
  characters.sum(character => Int(character.width))
}

pub type Line { pub readonly cells: List<Cell> = [] }

pub fn Line.new() -> Line { Line {} }

// Returns `column`, or the column before it if it's in the middle of a wide character.
pub fn start_of_character(cells: [Cell], column: Size) -> Size {
  if column < cells.size and cells[column].width == 0 { column - 1 } else { column }
}

fn space(style: u64) -> Cell { Cell { style, code: ' ', width: 1 } }

// Replaces the cells from `column` on with the characters. A gap before `column` is filled with
// spaces, and if only half of a wide character is replaced, its other half becomes a space.
pub fn Line.overwrite(edit self, column: Size, characters: [Character]) {
  if characters.is_empty() { return }

  end = column + total_width(characters)
  @cells.grow_to(end, space(0))
  if @cells[column].width == 0 { @cells[column - 1] = space(@cells[column].style) }
  if @cells[end - 1].width == 2 { @cells[end] = space(@cells[end].style) }

  var at = column
  for character in characters {
    cell = Cell { style: character.style, code: Char(character.code), width: character.width }
    @cells[at] = cell
    if cell.width == 2 { @cells[at + 1] = Cell { ..cell, width: 0 } }
    at += cell.width
  }
}

// Removes every character that has a cell at or after `column`.
pub fn Line.erase_from(edit self, column: Size) {
  @cells.truncate(start_of_character(@cells, column))
}
