import ./history { History, Limits }
import ./line { Cell, Character }

// In the tests, every character from U+1100 on is wide.
pub fn characters(text: Str, style: u64 = 0) -> List<Character> {
  text.char_list().map(char => {
    Character { style, code: u32(char), width: if u32(char) >= 0x1100 { 2 } else { 1 } }
  })
}

// Shows one character for each cell, with > for the right half of a wide character.
pub fn picture(cells: [Cell]) -> Text {
  var text = ""
  for cell in cells {
    text.push_char(if cell.width == 0 { '>' } else { cell.code })
  }

  text
}

pub fn history_of(text: Str, max_lines: Int = 100, max_cells: Int = 1000) -> History {
  var history = History.new(Limits { max_lines, max_cells })
  for index, line in text.split('\n').list() {
    if index > 0 { history.end_line() }
    _ = history.overwrite(0, characters(line))
  }

  history
}
