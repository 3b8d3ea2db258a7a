// Runs whole sessions through a buffer and the model, and compares all that a terminal can see.

import random
import scrollback { Buffer, Cell, Character, Limits, Place, Position, Row }

import ./model { Model, cells_in }

type Small = Int where 0 <= it <= 12

type Step =
  | append(List<Small>)
  | overwrite(Small, List<Small>)
  | erase_from(Small)
  | end_line
  | resize(Small, Small)
  | scroll_by(Small)
  | scroll_to(Small, Small)
  | select(Small, Small, Small, Small)
  | add_bookmark(Small)

// Odd numbers give wide characters, and each number has its own code and style.
fn characters_of(numbers: [Small]) -> List<Character> {
  numbers.map(n => Character { style: u64(n + 1), code: u32(97 + n * 700), width: u8(1 + n % 2) })
}

// Picks one of the last few lines, which may have been dropped.
fn position_of(model: Model, back: Small, column: Small) -> Position {
  Position { line: max(model.current() - back / 2, 0), column }
}

fn write(edit buffer: Buffer, edit model: Model, column: Int, numbers: [Small]) {
  characters = characters_of(numbers)
  if model.overwrite(column, characters) {
    expect buffer.overwrite(column, characters) == column + cells_in(characters)
  } else {
    expect buffer.overwrite(column, characters) fails :line_too_long
  }
}

fn take_step(edit buffer: Buffer, edit model: Model, step: Step) {
  match step {
    :append(numbers) => write(edit buffer, edit model, buffer.end().column, numbers)
    :overwrite(column, numbers) => write(edit buffer, edit model, column, numbers)
    :erase_from(column) => {
      buffer.erase_from(column)
      model.erase_from(column)
    }
    :end_line => {
      buffer.end_line()
      model.end_line()
    }
    :resize(width, height) => {
      buffer.resize(2 + width / 2, 1 + height / 2)
      (model.width, model.height) = (2 + width / 2, 1 + height / 2)
    }
    :scroll_by(count) => {
      buffer.scroll_by(count - 8)
      model.scroll_by(count - 8)
    }
    :scroll_to(back, column) => {
      buffer.scroll_to(position_of(model, back, column))
      model.scroll_to(position_of(model, back, column))
    }
    :select(back, column, other_back, other_column) => {
      (a, b) = (position_of(model, back, column), position_of(model, other_back, other_column))
      buffer.select(a, b)
      model.select(a, b)
    }
    :add_bookmark(column) => expect buffer.add_bookmark(column) == model.add_bookmark(column)
  }
}

fn cells_of(characters: [Character]) -> List<Cell> {
  characters.flat_map(character => {
    left = Cell { style: character.style, code: Char(character.code), width: character.width }
    List.filled_by(character.width, half => if half == 0 {
      left
    } else {
      Cell { ..left, width: 0 }
    })
  })
}

fn compare_marks(row: Row, number: Int, model: Model) {
  pieces = model.selected_pieces()
  for index in 0..row.cells.size {
    cell = Position { ..row.start, column: row.start.column + index }
    is_selected = pieces.any(piece => piece.start <= cell < piece.end)
    expect (row.selected_from <= index < row.selected_to) == is_selected
  }

  expect row.bookmark == model.bookmarks.find_where(mark => {
    mark.line == row.start.line and model.row_of(mark) == number
  })
}

fn compare_window(buffer: Buffer, model: Model) {
  (rows, top) = (model.rows(), model.top())
  expect buffer.row_count() == rows.size and buffer.top_row() == top
  expect buffer.is_following() == (model.reading is none)

  shown = rows[top..].first_items(model.height)
  expect buffer.visible_row(shown.size) is none
  for index, plain in shown {
    row = buffer.visible_row(index) else panic("a row is missing")
    expect row.start == plain.start and row.cells == cells_of(plain.characters)
    expect row.wraps == (rows.get(top + index + 1)?.start.line == row.start.line)
    compare_marks(row, top + index, model)
    for column in 0..row.cells.size {
      place = Place { row: index, column }
      expect buffer.place_of(buffer.position_at(place)) == place
    }
  }
}

fn compare_history(buffer: Buffer, model: Model) {
  expect buffer.start().line == model.oldest and buffer.end().line == model.current()
  for line in model.oldest..=model.current() {
    expect (buffer.line_cells(line) else panic("a line is missing")) == cells_of(model.lines[line])
  }

  for id, position in model.bookmarks {
    expect buffer.bookmark(id) == if position.line < model.oldest { :gone } else { :at(position) }
  }

  var text = ""
  for piece in model.selected_pieces() { text.push_char(piece.char) }
  expect buffer.selected_text() == text
}

fn run_session(limits: Limits, steps: [Step]) {
  var buffer = Buffer.new(limits, 4, 3), model = Model { limits, width: 4, height: 3 }
  for step in steps {
    take_step(edit buffer, edit model, step)
    compare_history(buffer, model)
    compare_window(buffer, model)

    // What the user was reading is still on the screen.
    if model.reading is some(position) and buffer.place_of(position) is some(place) {
      expect 0 <= place.row < model.height
    }
  }
}

test "a buffer agrees with the model" (lines: Small, cells: Small, steps: List<Step>) {
  run_session(Limits { max_lines: 1 + lines, max_cells: 1 + 4 * cells }, steps)
}

fn random_step(edit rng: random.Rng) -> Step {
  numbers = List.filled_by(rng.below(6), _ => Small(rng.below(13)))
  match rng.below(13) {
    0..=2 => :append(numbers)
    3..=4 => :overwrite(rng.below(13), numbers)
    5 => :erase_from(rng.below(13))
    6..=7 => :end_line
    8 => :resize(rng.below(13), rng.below(13))
    9 => :scroll_by(rng.below(13))
    10 => :scroll_to(rng.below(13), rng.below(13))
    11 => :select(rng.below(13), rng.below(13), rng.below(13), rng.below(13))
    else => :add_bookmark(rng.below(13))
  }
}

// Generated lists are mostly too short to fill the history many times over.
test "a buffer agrees with the model through long sessions" {
  set_time_limit(120s)
  seed = each(0..20)
  var rng = random.new(u64(seed))
  steps = List.filled_by(500, _ => random_step(edit rng))
  run_session(Limits { max_lines: 2 + seed % 7, max_cells: 15 + 4 * seed }, steps)
}
