// The lemmas behind a line's claims.

part of line

proof fn one_more(characters: [Character], done: Int) {
  require 0 <= done < characters.size

  spec before = cells_of(characters[..done]).size
  spec next = characters[done]

  claim cells_of(characters[..done + 1]).size
    == before + if next.width is 0 | 2 { Int(next.width) } else { 1 }
  claim cells_of(characters[..done + 1]).size <= cells_of(characters).size
  claim every offset: Int {
    joining(characters[..done + 1], offset)
      == joining(characters[..done], offset)
        + if next.width == 0 and offset == before { [Char.of(next.code) else '?'] } else { [] }
  }
}

proof fn joining_grows(characters: [Character], done: Int, offset: Int) {
  require 0 <= done <= characters.size
  claim joining(characters[..done], offset).size <= joining(characters, offset).size
  decreases characters.size

  if done < characters.size {
    joining_grows(characters[..characters.size - 1], done, offset)
  }
}

proof fn at_most_two_each(characters: [Character]) {
  claim cells_of(characters).size + characters.count(character => character.width == 0)
    <= 2 * characters.size
}

// How many code points have joined the character that ends `offset` cells into a write.
spec fn Line.count_after(self, column: Int, characters: [Character], offset: Int) -> Int {
  require 0 <= column <= Int.max_value()

  joining(characters, offset).size + if offset == 0 { @joined.after(column - 1).size } else { 0 }
}

spec fn joined_between(line: Line, low: Size, high: Size) -> Int {
  range_list(low, high).sum(i => line.joined.after(i).size)
}

// A write keeps all of the joined code points but those in one range of columns.
proof fn kept_total(line: Line, column: Int, characters: [Character]) {
  require 0 <= column <= Int.max_value()

  spec end = min(column + cells_of(characters).size, line.cells.size)
  spec low = min(column, line.cells.size)
  spec high = if cells_of(characters).is_empty() { low } else { end_of_character(line.cells, end) }

  claim range_list(0, line.cells.size).sum(i => line.kept_by(column, characters, i).size)
    == line.joined.count() - joined_between(line, low, high)

  count_is_total(line.joined, line.cells.size)
  sum_same(
    range_list(0, low),
    i => line.kept_by(column, characters, i).size,
    i => line.joined.after(i).size,
  )
  sum_same(range_list(low, high), i => line.kept_by(column, characters, i).size, _ => 0)
  sum_same(
    range_list(high, line.cells.size),
    i => line.kept_by(column, characters, i).size,
    i => line.joined.after(i).size,
  )
}

proof fn joining_in_pieces(characters: [Character], cut: Int, offset: Int) {
  require 0 <= cut <= characters.size
  claim cells_of(characters) == cells_of(characters[..cut]) + cells_of(characters[cut..])
  claim joining(characters, offset)
    == joining(characters[..cut], offset)
      + joining(characters[cut..], offset - cells_of(characters[..cut]).size)
  decreases characters.size

  if cut < characters.size {
    joining_in_pieces(characters[..characters.size - 1], cut, offset)
  }
}

proof fn write_leaves_one_line(
  before: Line,
  one: Line,
  other: Line,
  column: Int,
  characters: [Character],
) {
  require one.is_written(before, column, characters)
    and other.is_written(before, column, characters)
  claim one.is_same_as(other)

  sum_same(
    range_list(0, one.cells.size),
    i => one.joined.after(i).size,
    i => other.joined.after(i).size,
  )
}
