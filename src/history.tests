import ./helpers { characters, history_of, picture }

fn History.pictures(self) -> List<Text> {
  List.filled_by(@current_line - @first_line + 1, i => picture(@cells(@first_line + i)))
}

test "a limit below 1 is refused" {
  expect History.new(Limits { max_lines: each(0, -1), max_cells: 1 }) fails :bad_limit
  expect History.new(Limits { max_lines: 1, max_cells: each(0, -1) }) fails :bad_limit
}

test "the oldest line goes when there are too many, and the rest keep their numbers" {
  history = history_of("a\nb\nc\nd", max_lines: 3)
  expect history.pictures() == ["b", "c", "d"]
  expect history.start() == Position { line: 1, column: 0 }
  expect history.end() == Position { line: 3, column: 1 }
}

test "a history of one line keeps just the current one" {
  expect history_of("a\nb", max_lines: 1).pictures() == ["b"]
}

test "whole lines go when there are too many cells, and no more than must" {
  var history = history_of("abc\n\n日\nx", max_cells: 6)
  expect history.pictures() == ["abc", "", "日>", "x"]
  expect history.overwrite(1, characters("y")) == 2
  expect history.pictures() == ["", "日>", "xy"]
  expect history.overwrite(2, characters("1234")) == 6
  expect history.pictures() == ["xy1234"]
}

test "erased cells make room" {
  var history = history_of("abc\nxyz", max_cells: 6)
  history.erase_from(1)
  _ = history.overwrite(1, characters("12"))
  expect history.pictures() == ["abc", "x12"]
}

test "a refused write changes nothing" {
  var history = history_of("ab\ncd", max_cells: 5)
  expect history.overwrite(2, characters("ef日")) fails :line_too_long
  expect history.overwrite(each(5, Int.max_value()), characters("e")) fails :line_too_long
  expect history.overwrite(0, characters("e\n")) fails :bad_character
  expect history.overwrite(-1, characters("e")) fails :bad_position
  expect history.erase_from(-1) fails :bad_position
  expect history.pictures() == ["ab", "cd"]
}
