import ./helpers { characters, history_of, picture }

fn wrapped(text: Str, width: Width) -> List<Text> {
  history = history_of(text)
  layout = Layout.new(history, width)
  List.filled_by(layout.row_count(), row => picture(layout.cells(history, row)))
}

test "a line wraps at the window's edge" {
  expect wrapped("abcdefg\n\nhi", 3) == ["abc", "def", "g", "", "hi"]
  expect wrapped("", 3) == [""]
  expect wrapped("abcdefg", Int.max_value()) == ["abcdefg"]
}

test "a line that exactly fills its rows has no empty row after them" {
  expect wrapped("abcdef\ng", 3) == ["abc", "def", "g"]
}

test "a wide character that doesn't fit moves to the next row" {
  expect wrapped("ab日本c", 3) == ["ab", "日>", "本>c"]
  expect wrapped("a日b", 2) == ["a", "日>", "b"]
}

test "a position is on the row that has its cell" {
  history = history_of("gone\nabcdefg\nhi", max_lines: 2)
  layout = Layout.new(history, 3)
  places = [(0, 2), (1, 0), (1, 2), (1, 3), (1, 6), (1, 99), (2, 0), (2, 99)]
  rows = places.map(((line, column)) => layout.row_of(Position { line, column }))
  expect rows == [0, 0, 0, 1, 2, 2, 3, 3]
}

type Column = Int where 0 <= it <= 20
type Narrow = Int where 2 <= it <= 5
type Edit = overwrite(Column, List<Bool>) | erase(Column) | end_line

test "catching up with each edit gives the rows that wrapping afresh would" (
  width: Narrow,
  edits: List<Edit>,
) {
  var history = history_of("", max_lines: 3, max_cells: 40)
  var layout = Layout.new(history, width)
  for step in edits {
    match step {
      :overwrite(column, are_wide) => {
        text = are_wide.first_items(10).map(is_wide => if is_wide { "日" } else { "a" }).join("")
        last = history.overwrite(column, characters(text))
        layout.rewrap_edit(history, column, last)
      }
      :erase(column) => {
        history.erase_from(column)
        layout.rewrap_edit(history, history.end().column, history.end().column)
      }
      :end_line => {
        history.end_line()
        layout.add_line(history)
      }
    }

    expect layout.starts == Layout.new(history, width).starts
  }
}
