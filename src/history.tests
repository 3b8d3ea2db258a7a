import ./helpers { characters, history_of, picture }

fn History.pictures(self) -> List<Text> {
  List.filled_by(@current_line - @first_line + 1, i => picture(@cells(@first_line + i)))
}

test "a limit below 1 is refused" {
  expect History.new(Limits { max_lines: each(0, -1), max_cells: 1 }) fails :bad_limit
  expect History.new(Limits { max_lines: 1, max_cells: each(0, -1) }) fails :bad_limit
}

test "the oldest line goes when there are too many, and the rest keep their numbers" {
  history = history_of("a\nb\nc\nd", max_lines: 3)
  expect history.pictures() == ["b", "c", "d"]
  expect history.start() == Position { line: 1, column: 0 }
  expect history.end() == Position { line: 3, column: 1 }
}

test "a history of one line keeps just the current one" {
  expect history_of("a\nb", max_lines: 1).pictures() == ["b"]
}

test "whole lines go when there are too many cells, and no more than must" {
  var history = history_of("abc\n\n日\nx", max_cells: 6)
  expect history.pictures() == ["abc", "", "日>", "x"]
  expect history.overwrite(1, characters("y")) == 2
  expect history.pictures() == ["", "日>", "xy"]
  expect history.overwrite(2, characters("1234")) == 6
  expect history.pictures() == ["xy1234"]
}

test "erased cells make room" {
  var history = history_of("abc\nxyz", max_cells: 6)
  history.erase_from(1)
  _ = history.overwrite(1, characters("12"))
  expect history.pictures() == ["abc", "x12"]
}

test "a refused write changes nothing" {
  var history = history_of("ab\ncd", max_cells: 5)
  expect history.overwrite(2, characters("ef日")) fails :line_too_long
  expect history.overwrite(each(5, Int.max_value()), characters("e")) fails :line_too_long
  expect history.overwrite(0, characters("e\n")) fails :bad_character
  expect history.overwrite(-1, characters("e")) fails :bad_position
  expect history.erase_from(-1) fails :bad_position
  expect history.pictures() == ["ab", "cd"]
}

test "joined code points count in lines that have ended, and erasing them makes room" {
  var history = history_of("a\u{301}\nb\u{301}\nc\u{301}", max_cells: 6)
  history.erase_from(0)
  _ = history.overwrite(0, characters("xy"))
  expect history.pictures() == ["a", "b", "xy"]
  _ = history.overwrite(2, characters("z"))
  _ = history.overwrite(3, characters("w"))
  expect history.pictures() == ["b", "xyzw"]
}

test "a write is too long by the line that the whole of it would leave" {
  var history = history_of("a日\u{301}\u{301}", max_cells: 5)
  expect history.overwrite(1, characters("\u{301}")) fails :line_too_long
  expect history.overwrite(1, characters("\u{301}\u{301}x\u{301}")) fails :line_too_long
  expect history.overwrite(1, characters("\u{301}\u{301}x")) == 2
}

test "a bad character comes before being too long" {
  var history = history_of("ab", max_cells: 2)
  expect history.overwrite(2, characters("\u{301}".repeat(31))) fails :bad_character
  expect history.overwrite(9, characters("\u{301}x")) fails :bad_character
}
