import ./history { History, Limits }
import ./line { Cell, Character, Line }

// In the tests, accents, Thai's upper vowels, the joiner and the laptop have width 0, and
// everything else from U+1100 on is wide.
fn width_of(code: u32) -> u8 {
  match code {
    0x300..=0x36f | 0xe31 | 0xe35 | 0x200d | 0x1f4bb => 0
    0..=0x10ff => 1
    else => 2
  }
}

pub fn characters(text: Str, style: u64 = 0) -> List<Character> {
  text.char_list().map(char => {
    Character { style, code: u32(char), width: width_of(u32(char)) }
  })
}

// Shows one character for each cell, with > for the right half of a wide character.
pub fn picture(cells: [Cell]) -> Text {
  var text = ""
  for cell in cells {
    text.push_char(if cell.width == 0 { '>' } else { cell.code })
  }

  text
}

// The same, with each character's joined code points after its last cell.
pub fn full_picture(line: Line) -> Text {
  var text = ""
  for column in 0..line.cells.size {
    text.add(picture(line.cells[column..column + 1]))
    for code in line.joined.after(column) { text.push_char(code) }
  }

  text
}

pub fn history_of(text: Str, max_lines: Int = 100, max_cells: Int = 1000) -> History {
  var history = History.new(Limits { max_lines, max_cells })
  for index, line in text.split('\n').list() {
    if index > 0 { history.end_line() }
    _ = history.overwrite(0, characters(line))
  }

  history
}
