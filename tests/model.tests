// A slow, plain scrollback, written from SPEC.md, README.md and NOTES.md. It keeps characters and
// not cells, never forgets a line, and wraps everything afresh whenever it's asked.

import scrollback { Character, Limits, Position, Problem }

// A whole character, with all of its code points.
pub data Glyph { style: u64, codes: List<Char>, width: u8 }

pub data PlainRow { start: Position, characters: List<Glyph> }

pub data Model {
  limits: Limits,
  width: Int,
  height: Int,
  lines: List<List<Glyph>> = [[]],
  oldest: Int = 0,
  bookmarks: List<Position> = [],
  selection: (Position, Position)? = none,
  reading: Position? = none,
}

pub fn cells_in(characters: [Glyph]) -> Int { characters.sum(each => Int(each.width)) }

// What a line counts toward the limit on cells.
fn cost_of(line: [Glyph]) -> Int { cells_in(line) + line.sum(each => each.codes.size - 1) }

fn space(style: u64) -> Glyph { Glyph { style, codes: [' '], width: 1 } }

// Returns what's left of a line if only the columns from `low` up to `high` are kept.
fn cut_out(line: [Glyph], low: Int, high: Int) -> List<Glyph> {
  var kept = List<Glyph>(), column = 0
  for character in line {
    inside = min(column + character.width, high) - max(column, low)
    if inside == character.width {
      kept.push(character)
    } else if inside == 1 {
      kept.push(space(character.style))
    }

    column += character.width
  }

  kept
}

pub fn Model.current(self) -> Int { @lines.size - 1 }

fn Model.drop_until_within_limits(edit self) {
  while @lines.size - @oldest > @limits.max_lines
      or @lines[@oldest..].sum(line => cost_of(line)) > @limits.max_cells {
    @oldest += 1
  }
}

// Returns the index of the character that ends at `column`.
fn ending_at(line: [Glyph], column: Int) -> Int? {
  var end = 0
  for index, character in line {
    end += character.width
    if end == column { return index }
  }

  none
}

// Writes one code point at a time, and returns the problem if the write is refused.
pub fn Model.overwrite(edit self, column: Int, characters: [Character]) -> Problem? {
  var line = copy @lines[@current()], at = column
  for character in characters {
    code = Char(character.code)
    if character.width == 0 {
      index = ending_at(line, at) else return :bad_character
      line[index].codes.push(code)
      if line[index].codes.size > 1 + 30 { return :bad_character }
    } else {
      end = at + character.width
      glyph = Glyph { style: character.style, codes: [code], width: character.width }
      while cells_in(line) < at { line.push(space(0)) }
      if cells_in(line) == at {
        line.push(glyph)
      } else {
        line = cut_out(line, 0, at) + [glyph] + cut_out(line, end, cells_in(line))
      }

      at = end
    }
  }

  if cost_of(line) > @limits.max_cells { return :line_too_long }

  @lines[@current()] = line
  @drop_until_within_limits()
  none
}

pub fn Model.erase_from(edit self, column: Int) {
  while cells_in(@lines[@current()]) > column { _ = @lines[@current()].pop() }
}

pub fn Model.end_line(edit self) {
  @lines.push([])
  @drop_until_within_limits()
}

pub fn Model.rows(self) -> List<PlainRow> {
  var rows = List<PlainRow>()
  for line in @oldest..@lines.size {
    var row = PlainRow { start: Position { line, column: 0 }, characters: [] }, column = 0
    for character in @lines[line] {
      if cells_in(row.characters) + character.width > @width {
        rows.push(row)
        row = PlainRow { start: Position { line, column }, characters: [] }
      }

      row.characters.push(character)
      column += character.width
    }

    rows.push(row)
  }

  rows
}

pub fn Model.row_of(self, position: Position) -> Int {
  @rows().find_last_where(row => row.start <= position) else 0
}

fn Model.bottom(self) -> Int { max(@rows().size - @height, 0) }

pub fn Model.top(self) -> Int {
  if @reading is some(position) { min(@row_of(position), @bottom()) } else { @bottom() }
}

pub fn Model.scroll_to(edit self, position: Position) {
  is_at_end = position.line == @current() and position.column >= cells_in(@lines[@current()])
  @reading = if is_at_end { none } else { position }
}

pub fn Model.scroll_by(edit self, count: Int) {
  if count == 0 { return }
  top = max(@top() + count, 0)
  @reading = if top >= @bottom() { none } else { @rows()[top].start }
}

// Drops lines for as long as all of their rows are above the window, and counts those rows.
pub fn Model.clear_scrollback(edit self) -> Int {
  (rows, top) = (@rows(), @top())
  while rows[top..].all(row => row.start.line != @oldest) { @oldest += 1 }
  rows.count(row => row.start.line < @oldest)
}

pub fn Model.add_bookmark(edit self, column: Int) -> Int {
  line = @current()
  @bookmarks.retain(bookmark => bookmark.line != line)
  @bookmarks.push(Position { line, column })
  @bookmarks.size - 1
}

// A character or a line's ending, and the positions on each side of it.
pub data Piece { start: Position, end: Position, codes: List<Char> }

// Returns the pieces of the history that the selection touches.
pub fn Model.selected_pieces(self) -> List<Piece> {
  (low, high) = @selection else return []
  var pieces = List<Piece>()
  for line in @oldest..@lines.size {
    var start = Position { line, column: 0 }
    for character in @lines[line] {
      end = Position { line, column: start.column + character.width }
      if low < end and start < high { pieces.push(Piece { start, end, codes: character.codes }) }

      start = end
    }

    end = Position { line: line + 1, column: 0 }
    if low.line <= line < high.line { pieces.push(Piece { start, end, codes: ['\n'] }) }
  }

  pieces
}

pub fn Model.select(edit self, a: Position, b: Position) {
  @selection = if a == b { none } else { (min(a, b), max(a, b)) }
  pieces = @selected_pieces()
  @selection = if pieces.is_empty() { none } else { (pieces[0].start, pieces[pieces.size - 1].end) }
}
