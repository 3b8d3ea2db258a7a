// The lemmas behind a line's claims.

part of line

proof fn joining_grows(characters: [Character], done: Int, offset: Int) {
  require 0 <= done <= characters.size
  claim joining(characters[..done], offset).size <= joining(characters, offset).size
  decreases characters.size

  if done < characters.size {
    joining_grows(characters[..characters.size - 1], done, offset)
  }
}

proof fn at_most_two_each(characters: [Character]) {
  claim cells_of(characters).size + characters.count(character => character.width == 0)
    <= 2 * characters.size
}

// How many code points have joined the character that ends `offset` cells into a write.
spec fn Line.count_after(self, column: Int, characters: [Character], offset: Int) -> Int {
  require 0 <= column <= Int.max_value()

  joining(characters, offset).size + if offset == 0 { @joined.after(column - 1).size } else { 0 }
}

spec fn joined_between(line: Line, low: Size, high: Size) -> Int {
  range_list(low, high).sum(i => line.joined.after(i).size)
}

// A write keeps all of the joined code points but those in one range of columns.
proof fn kept_total(line: Line, column: Int, characters: [Character]) {
  require 0 <= column <= Int.max_value()

  spec end = min(column + cells_of(characters).size, line.cells.size)
  spec low = min(column, line.cells.size)
  spec high = if cells_of(characters).is_empty() { low } else { end_of_character(line.cells, end) }

  claim range_list(0, line.cells.size).sum(i => line.kept_by(column, characters, i).size)
    == line.joined.count() - joined_between(line, low, high)

  count_is_total(line.joined, line.cells.size)
  sum_same(
    range_list(0, low),
    i => line.kept_by(column, characters, i).size,
    i => line.joined.after(i).size,
  )
  sum_same(range_list(low, high), i => line.kept_by(column, characters, i).size, _ => 0)
  sum_same(
    range_list(high, line.cells.size),
    i => line.kept_by(column, characters, i).size,
    i => line.joined.after(i).size,
  )
}

// Says that `after` has `written` in it from `column` on, and is otherwise `before`.
spec fn is_filled(after: [Cell], before: [Cell], column: Int, written: [Cell]) -> Bool {
  after.size == before.size and every i in 0..after.size {
    after[i] == if column <= i < column + written.size { written[i - column] } else { before[i] }
  }
}

// Says that `after` is `before` and the code points of width 0 in a write at `column`.
spec fn has_gained(after: Joined, before: Joined, column: Int, characters: [Character]) -> Bool {
  end = if characters.is_empty() { 0 } else { column + cells_of(characters).size }
  after.count() == before.count() + characters.count(character => character.width == 0)
    and after.column_count() <= max(before.column_count(), end)
    and every i: Int {
      after.after(i) == before.after(i) + joining(characters, i + 1 - column)
    }
}

// Valid characters are whole and harmless, and nothing joins the middle of one.
proof fn valid_characters_are_good(characters: [Character]) {
  require characters.all(character => character.is_valid())

  spec cells = cells_of(characters)

  claim is_whole(cells) and every cell in cells { is_harmless(Int(cell.code)) }
  claim every i in 0..cells.size {
    if cells[i].width == 2 { joining(characters, i + 1).is_empty() }
  }

  claim every offset: Int {
    every code in joining(characters, offset) { is_harmless(Int(code)) }
  }

  decreases characters.size

  if characters.size > 0 { valid_characters_are_good(characters[..characters.size - 1]) }
}

// What a good write leaves meets the claims of `Line`.
proof fn write_leaves_a_good_line(
  before: Line,
  cells: [Cell],
  joined: Joined,
  column: Int,
  characters: [Character],
) {
  require column >= 0 and before.are_good(column, characters)
  require is_overwritten(cells, before.cells, column, cells_of(characters))
  require every i in 0..cells.size { joined.after(i) == before.joined_by(column, characters, i) }
  claim is_whole(cells)
  claim every cell in cells { is_harmless(Int(cell.code)) }
  claim every i in 0..cells.size { may_follow(cells[i], joined.after(i)) }

  valid_characters_are_good(characters)
}

proof fn joining_in_pieces(characters: [Character], cut: Int, offset: Int) {
  require 0 <= cut <= characters.size
  claim cells_of(characters) == cells_of(characters[..cut]) + cells_of(characters[cut..])
  claim joining(characters, offset)
    == joining(characters[..cut], offset)
      + joining(characters[cut..], offset - cells_of(characters[..cut]).size)
  decreases characters.size

  if cut < characters.size {
    joining_in_pieces(characters[..characters.size - 1], cut, offset)
  }
}

proof fn write_leaves_one_line(
  before: Line,
  one: Line,
  other: Line,
  column: Int,
  characters: [Character],
) {
  require one.is_written(before, column, characters)
    and other.is_written(before, column, characters)
  claim one.is_same_as(other)

  sum_same(
    range_list(0, one.cells.size),
    i => one.joined.after(i).size,
    i => other.joined.after(i).size,
  )
}
