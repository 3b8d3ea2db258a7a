// What a line holds, and what it means to write or erase in one. None of this runs.

part of line

// ---- Characters and cells ----

// Unicode's line breaks: line feed, vertical tab, form feed, carriage return, next line, and the
// line and paragraph separators.
pub spec fn is_line_break(code: Int) -> Bool {
  0x0a <= code <= 0x0d or code is 0x85 | 0x2028 | 0x2029
}

// Says that pasting this code point can't break a line or send a control code other than tab.
pub spec fn is_harmless(code: Int) -> Bool {
  is_control = code < 0x20 or 0x7f <= code <= 0x9f
  not is_line_break(code) and (code == 9 or not is_control)
}

// The cells that valid characters take, in order.
pub spec fn cells_of(characters: [Character]) -> [Cell] {
  characters.flat_map(character => {
    code = Char.of(character.code) else '?'
    left = Cell { style: character.style, code, width: character.width }
    match left.width {
      0 => []
      2 => [left, Cell { ..left, width: 0 }]
      else => [left]
    }
  })
}

// The code points of width 0 that come after exactly `offset` cells of the characters, in order.
pub spec fn joining(characters: [Character], offset: Int) -> [Char] {
  claim if not 0 <= offset <= cells_of(characters).size { result.is_empty() }
  claim if offset == 0 and characters.first()?.width != 0 { result.is_empty() }

  last = characters.last() else return []
  earlier = characters[..characters.size - 1]
  is_there = last.width == 0 and cells_of(earlier).size == offset
  joining(earlier, offset) + if is_there { [Char.of(last.code) else '?'] } else { [] }
}

// Says whether the cells can be cut before `column` without splitting a wide character.
pub spec fn is_boundary(cells: [Cell], column: Int) -> Bool {
  column == cells.size or (0 <= column < cells.size and cells[column].width != 0)
}

// Says whether the cell at `i` is a narrow character, or half of a wide one beside its other half.
spec fn is_whole_at(cells: [Cell], i: Int) -> Bool {
  0 <= i < cells.size and match cells[i].width {
    0 => i > 0 and cells[i - 1] == Cell { ..cells[i], width: 2 }
    1 => true
    2 => i + 1 < cells.size and cells[i + 1] == Cell { ..cells[i], width: 0 }
    else => false
  }
}

pub spec fn is_whole(cells: [Cell]) -> Bool {
  every i in 0..cells.size { is_whole_at(cells, i) }
}

// Says whether a character ends just before `column`, so that a code point written there can join
// it.
pub spec fn ends_character(cells: [Cell], column: Int) -> Bool {
  column > 0 and is_boundary(cells, column)
}

// ---- What a line holds ----

spec fn may_follow(cell: Cell, codes: [Char]) -> Bool {
  codes.size <= (if cell.width == 2 { 0 } else { max_joined })
    and every code in codes { is_harmless(Int(code)) }
}

// The code points in the cells from `start` up to `end`, in order, with a wide character's just
// once.
pub spec fn Line.code_points(self, start: Int, end: Int) -> [Char] {
  decreases end - start

  if end <= start { return [] }
  @code_points(start, end - 1) + @code_points_at(end - 1)
}

pub spec fn Line.code_points_at(self, column: Int) -> [Char] {
  cell = @cells.get(column) else return []
  (if cell.width == 0 { [] } else { [cell.code] }) + @joined.after(column)
}

pub spec fn Line.is_same_as(self, other: Line) -> Bool {
  @cells == other.cells
    and @cost() == other.cost()
    and every i: Int { @joined.after(i) == other.joined.after(i) }
}

// ---- Writing and erasing ----

// Says that each code point is valid, that those of width 0 have a character to join, and that no
// character would get too many of them.
pub spec fn Line.are_good(self, column: Int, characters: [Character]) -> Bool {
  characters.all(character => character.is_valid())
    and (characters.first()?.width != 0 or ends_character(@cells, column))
    and every i in column - 1..column + cells_of(characters).size {
      @joined_by(column, characters, i).size <= max_joined
    }
}

// Says that this is the line that writing the characters at `column` of `before` leaves.
pub spec fn Line.is_written(self, before: Line, column: Int, characters: [Character]) -> Bool {
  is_overwritten(@cells, before.cells, column, cells_of(characters))
    and every i in 0..@cells.size { @joined.after(i) == before.joined_by(column, characters, i) }
}

// Says that `after` is `before` with `written` in it from `column` on, and nothing else changed
// but a gap that's filled and the half that's left of a wide character.
pub spec fn is_overwritten(after: [Cell], before: [Cell], column: Int, written: [Cell]) -> Bool {
  if written.is_empty() { return after == before }

  end = column + written.size
  after.size == overwritten_size(before, column, written) and every i in 0..after.size {
    after[i] == if column <= i < end { written[i - column] } else { beside(before, column, end, i) }
  }
}

// How many cells a write leaves in the line.
spec fn overwritten_size(before: [Cell], column: Int, written: [Cell]) -> Int {
  if written.is_empty() { before.size } else { max(before.size, column + written.size) }
}

// The cell that a write from `column` up to `end` leaves at `i`, which is outside it.
spec fn beside(before: [Cell], column: Int, end: Int, i: Int) -> Cell {
  cell = before.get(i) else return Cell { style: 0, code: ' ', width: 1 }
  is_left_over = (i == column - 1 and cell.width == 2) or (i == end and cell.width == 0)
  if is_left_over { Cell { style: cell.style, code: ' ', width: 1 } } else { cell }
}

// The code points that a write leaves after the cell at `i`. Each of width 0 joins the character
// that ends where it's written.
pub spec fn Line.joined_by(self, column: Int, characters: [Character], i: Int) -> [Char] {
  @kept_by(column, characters, i) + joining(characters, i + 1 - column)
}

// The code points after the cell at `i` that a write keeps. A character loses them if either of its
// cells is replaced.
spec fn Line.kept_by(self, column: Int, characters: [Character], i: Int) -> [Char] {
  if not 0 <= i < @cells.size { return [] }

  end = column + cells_of(characters).size
  is_replaced = column < end and (column <= i < end or (i == end and @cells[i].width == 0))
  if is_replaced { [] } else { @joined.after(i) }
}

// The cost of the line that a write leaves: its cells, the joined code points that it keeps, and
// those that it gains.
pub spec fn Line.written_cost(self, column: Int, characters: [Character]) -> Int {
  kept = range_list(0, @cells.size).sum(i => @kept_by(column, characters, i).size)
  overwritten_size(@cells, column, cells_of(characters))
    + kept
    + characters.count(character => character.width == 0)
}

// Says that this is just the characters of `before` that are wholly to the left of `column`.
pub spec fn Line.is_erased(self, before: Line, column: Int) -> Bool {
  is_inside_character = 0 <= column < before.cells.size and before.cells[column].width == 0
  @cells.is_prefix_of(before.cells)
    and @cells.size
      == (if is_inside_character { column - 1 } else { min(column, before.cells.size) })
    and every i in 0..@cells.size { @joined.after(i) == before.joined.after(i) }
}

// **Pieces.** Text leaves the same line whether it's written at once or in two pieces, wherever
// it's cut. The two also make one write, so the same goes for any number of pieces.
pub proof fn pieces_leave_the_same_line(
  before: Line,
  middle: Line,
  after: Line,
  column: Int,
  characters: [Character],
  cut: Int,
) {
  require column >= 0 and 0 <= cut <= characters.size
  require before.are_good(column, characters[..cut])
  require middle.is_written(before, column, characters[..cut])
  require after.is_written(middle, column + cells_of(characters[..cut]).size, characters[cut..])
  claim after.is_written(before, column, characters)
  claim every at_once: Line {
    if at_once.is_written(before, column, characters) { after.is_same_as(at_once) }
  } by {
    write_leaves_one_line(before, after, at_once, column, characters)
  }

  joining_in_pieces(characters, cut, 0)
  prove every i in 0..after.cells.size {
    after.joined.after(i) == before.joined_by(column, characters, i)
  } by {
    joining_in_pieces(characters, cut, i + 1 - column)
  }
}
