// Runs whole sessions through a buffer and the model, and compares all that a terminal can see.

import random
import scrollback { Buffer, Cell, Character, Limits, Place, Position, Row }

import ./model { Glyph, Model, Piece, cells_in }

type Small = Int where 0 <= it <= 12

type Step =
  | append(List<Small>)
  | overwrite(Small, List<Small>)
  | join(Small, Small)
  | erase_from(Small)
  | end_line
  | resize(Small, Small)
  | scroll_by(Small)
  | scroll_to(Small, Small)
  | select(Small, Small, Small, Small)
  | add_bookmark(Small)
  | clear_scrollback

// The numbers from 10 on have width 0, and the other odd ones are wide. Each number has its own
// code, and a style that uses the high bits too.
fn characters_of(numbers: [Small], scale: Int) -> List<Character> {
  List.filled_by(numbers.size * scale, i => {
    n = numbers[i % numbers.size]
    Character {
      style: u64(n + 1) * 0x1111_1111_1111_1111,
      code: u32(97 + n * 700),
      width: if n >= 10 { 0 } else { u8(1 + n % 2) },
    }
  })
}

// Picks one of the last few lines, which may have been dropped.
fn position_of(model: Model, back: Small, column: Small, scale: Int) -> Position {
  Position { line: max(model.current() - back * scale / 2, 0), column: column * scale }
}

fn write(edit buffer: Buffer, edit model: Model, column: Int, characters: [Character]) {
  if model.overwrite(column, characters) is some(problem) {
    expect buffer.overwrite(column, characters) fails problem
  } else {
    expect buffer.overwrite(column, characters) == column + characters.sum(each => Int(each.width))
  }
}

fn append(edit buffer: Buffer, edit model: Model, characters: [Character]) {
  if model.overwrite(cells_in(model.lines[model.current()]), characters) is some(problem) {
    expect buffer.append(characters) fails problem
  } else {
    buffer.append(characters)
  }
}

// All that each of the window's rows says, with its cells copied out of the buffer.
fn window_of(buffer: Buffer) -> List<Text> {
  var rows = List<Text>()
  while buffer.visible_row(rows.size) is some(row) { rows.push("{row}") }
  rows
}

// `scale` multiplies each of the step's sizes and distances.
fn take_step(edit buffer: Buffer, edit model: Model, step: Step, scale: Int) {
  match step {
    :append(numbers) => append(edit buffer, edit model, characters_of(numbers, scale))
    :overwrite(column, numbers) => {
      write(edit buffer, edit model, column * scale, characters_of(numbers, scale))
    }
    :join(column, count) => {
      write(edit buffer, edit model, column * scale, characters_of([10, 11, 12], count))
    }
    :erase_from(column) => {
      buffer.erase_from(column * scale)
      model.erase_from(column * scale)
    }
    :end_line => {
      buffer.end_line()
      model.end_line()
    }
    :resize(width, height) => {
      (model.width, model.height) = (2 + width * scale / 2, 1 + height * scale / 2)
      buffer.resize(model.width, model.height)
    }
    :scroll_by(count) => {
      buffer.scroll_by((count - 8) * scale)
      model.scroll_by((count - 8) * scale)
    }
    :scroll_to(back, column) => {
      buffer.scroll_to(position_of(model, back, column, scale))
      model.scroll_to(position_of(model, back, column, scale))
    }
    :select(back, column, other_back, other_column) => {
      a = position_of(model, back, column, scale)
      b = position_of(model, other_back, other_column, scale)
      buffer.select(a, b)
      model.select(a, b)
    }
    :add_bookmark(column) => {
      expect buffer.add_bookmark(column * scale) == model.add_bookmark(column * scale)
    }
    :clear_scrollback => {
      shown = window_of(buffer)
      expect buffer.clear_scrollback() == model.clear_scrollback()
      expect window_of(buffer) == shown
    }
  }
}

fn cells_of(characters: [Glyph]) -> List<Cell> {
  characters.flat_map(character => {
    left = Cell { style: character.style, code: character.codes[0], width: character.width }
    List.filled_by(character.width, half => if half == 0 {
      left
    } else {
      Cell { ..left, width: 0 }
    })
  })
}

fn compare_marks(row: Row, number: Int, model: Model, selected: [Piece]) {
  pieces = selected.filter(piece => piece.start.line == row.start.line)
  for index in 0..row.cells.size {
    cell = Position { ..row.start, column: row.start.column + index }
    is_selected = pieces.any(piece => piece.start <= cell < piece.end)
    expect (row.selected_from <= index < row.selected_to) == is_selected
  }

  expect row.is_ending_selected == (not row.wraps and pieces.any(piece => piece.codes == ['\n']))
  expect row.bookmark == model.bookmarks.find_where(mark => {
    mark.line == row.start.line and model.row_of(mark) == number
  })
}

fn compare_window(buffer: Buffer, model: Model) {
  (rows, top, selected) = (model.rows(), model.top(), model.selected_pieces())
  expect buffer.row_count() == rows.size and buffer.top_row() == top
  expect buffer.is_following() == (model.reading is none)

  shown = rows[top..].first_items(model.height)
  expect buffer.visible_row(shown.size) is none
  for index, plain in shown {
    row = buffer.visible_row(index) else panic("a row is missing")
    expect row.start == plain.start and row.cells == cells_of(plain.characters)
    expect row.wraps == (rows.get(top + index + 1)?.start.line == row.start.line)
    compare_marks(row, top + index, model, selected)
    for column in 0..row.cells.size {
      place = Place { row: index, column }
      expect buffer.place_of(buffer.position_at(place)) == place
    }
  }
}

fn compare_history(buffer: Buffer, model: Model) {
  expect buffer.start().line == model.oldest and buffer.end().line == model.current()
  for line in model.oldest..=model.current() {
    expect (buffer.line_cells(line) else panic("a line is missing")) == cells_of(model.lines[line])

    var column = 0
    for character in model.lines[line] {
      for _ in 0..character.width {
        expect buffer.joined_at(Position { line, column }) == character.codes[1..]
        column += 1
      }
    }
  }

  for id, position in model.bookmarks {
    expect buffer.bookmark(id) == if position.line < model.oldest { :gone } else { :at(position) }
  }

  var text = ""
  for piece in model.selected_pieces() {
    for code in piece.codes { text.push_char(code) }
  }

  expect buffer.selected_text() == text
}

fn run_session(limits: Limits, steps: [Step], scale: Int = 1) {
  var model = Model { limits, width: 4 * scale, height: 3 * scale }
  var buffer = Buffer.new(limits, model.width, model.height)
  for step in steps {
    take_step(edit buffer, edit model, step, scale)
    compare_history(buffer, model)
    compare_window(buffer, model)

    // What the user was reading is still on the screen.
    if model.reading is some(position) and buffer.place_of(position) is some(place) {
      expect 0 <= place.row < model.height
    }
  }
}

fn random_step(edit rng: random.Rng, may_clear: Bool) -> Step {
  numbers = List.filled_by(rng.below(6), _ => Small(rng.below(13)))
  match rng.below(if may_clear { 15 } else { 14 }) {
    0..=2 => :append(numbers)
    3..=4 => :overwrite(rng.below(13), numbers)
    5 => :erase_from(rng.below(13))
    6..=7 => :end_line
    8 => :resize(rng.below(13), rng.below(13))
    9 => :scroll_by(rng.below(13))
    10 => :scroll_to(rng.below(13), rng.below(13))
    11 => :select(rng.below(13), rng.below(13), rng.below(13), rng.below(13))
    12 => :join(rng.below(13), rng.below(13))
    13 => :add_bookmark(rng.below(13))
    else => :clear_scrollback
  }
}

fn random_steps(seed: Size, count: Size, may_clear: Bool) -> List<Step> {
  var rng = random.new(u64(seed))
  List.filled_by(count, _ => random_step(edit rng, may_clear))
}

test "a buffer agrees with the model" (lines: Small, cells: Small, steps: List<Step>) {
  run_session(Limits { max_lines: 1 + lines, max_cells: 1 + 4 * cells }, steps)
}

test "text leaves the same line whether it's written at once or in pieces" (
  before: List<Small>,
  column: Small,
  pieces: List<List<Small>>,
) {
  limits = Limits { max_lines: 1, max_cells: Int.max_value() }
  var at_once = Model { limits, width: 4, height: 3 }, buffer = Buffer.new(limits, 4, 3)
  append(edit buffer, edit at_once, characters_of([1] + before, 1))

  var at: Int = column, accepted = List<Character>()
  for piece in pieces {
    at = buffer.overwrite(at, characters_of(piece, 1)) catch :bad_character { continue }
    accepted.extend(characters_of(piece, 1))
  }

  expect at_once.overwrite(column, accepted) is none
  compare_history(buffer, at_once)
}

// Generated lists are mostly too short to fill the history many times over. These sessions never
// clear, so that their histories stay full.
test "a buffer agrees with the model through long sessions" {
  set_time_limit(120s)
  seed = each(0..20)
  limits = Limits { max_lines: 2 + seed % 7, max_cells: 15 + 4 * seed }
  run_session(limits, random_steps(seed, 500, may_clear: false))
}

// The window starts 80 columns wide, lines have hundreds of cells, and a selection may start over a
// hundred lines back.
test "a buffer agrees with the model at the size of a real terminal" {
  set_time_limit(120s)
  seed = each(0..4)
  limits = Limits { max_lines: 25 + 10 * seed, max_cells: 6000 }
  run_session(limits, random_steps(seed, 500, may_clear: false), scale: 20)
}

test "a buffer agrees with the model through long sessions that clear the scrollback" {
  set_time_limit(120s)
  seed = each(0..20)
  scale = 1 + seed % 3
  limits = Limits { max_lines: 4 + seed, max_cells: (30 + 4 * seed) * scale }
  run_session(limits, random_steps(seed, 400, may_clear: true), scale)
}
