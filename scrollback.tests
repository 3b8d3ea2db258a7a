import ./src/helpers { characters, full_picture, picture }

const six_lines = "one\ntwo\nthree\nfour\nfive\nsix"
const acute = "\u{301}"
const technologist = "\u{1f469}\u{200d}\u{1f4bb}"

fn at(line: Int, column: Int) -> Position { Position { line, column } }

fn Buffer.print(edit self, text: Str) {
  for index, line in text.split('\n').list() {
    if index > 0 { @end_line() }
    @append(characters(line))
  }
}

fn buffer_of(text: Str, width: Int, height: Int, max_lines: Int = 100) -> Buffer {
  var buffer = Buffer.new(Limits { max_lines, max_cells: 1000 }, width, height)
  buffer.print(text)
  buffer
}

// Returns what `describe` says of each row of the window, from the top.
fn Buffer.map_rows<T: Owned>(self, describe: fn(Row) -> T) -> List<T> {
  var rows = List<T>()
  while @visible_row(rows.size) is some(row) { rows.push(describe(row)) }
  rows
}

fn Buffer.screen(self) -> List<Text> { @map_rows(row => picture(row.cells)) }

fn Buffer.highlights(self) -> List<Text> {
  @map_rows(row => picture(row.cells[row.selected_from..row.selected_to]))
}

fn Buffer.selected_endings(self) -> List<Bool> { @map_rows(row => row.is_ending_selected) }

// The window's rows, as a terminal would draw them.
fn Buffer.drawn(self) -> List<Text> {
  @map_rows(row => {
    var text = ""
    for index, cell in row.cells {
      if cell.width == 0 { continue }
      text.push_char(cell.code)
      for code in @joined_at(at(row.start.line, row.start.column + index)) { text.push_char(code) }
    }

    text
  })
}

fn Buffer.last_line(self) -> Text { full_picture(@history.line(@end().line)) }

// ---- Writing and wrapping ----

test "the window shows the newest rows" {
  buffer = buffer_of("one\ntwo three\n$ ", 5, 3)
  expect buffer.screen() == ["two t", "hree", "$ "]
  expect buffer.top_row() == 1 and buffer.row_count() == 4
  expect buffer.visible_row(each(-1, 3, Int.max_value())) is none

  first = try buffer.visible_row(0)
  second = try buffer.visible_row(1)
  expect first.start == at(1, 0) and first.wraps
  expect second.start == at(1, 5) and not second.wraps
}

test "a resize rewraps every line" {
  var buffer = buffer_of("ab日本\ncdefg", 80, 9)
  expect buffer.screen() == ["ab日>本>", "cdefg"]
  buffer.resize(3, 9)
  expect buffer.screen() == ["ab", "日>", "本>", "cde", "fg"]
  buffer.resize(3, 2)
  expect buffer.screen() == ["cde", "fg"]
  buffer.resize(Int.max_value(), Int.max_value())
  expect buffer.screen() == ["ab日>本>", "cdefg"]
}

test "a window too small for a wide character is refused" {
  (width, height) = each((1, 1), (-5, 1), (9, 0))
  expect Buffer.new(Limits { max_lines: 1, max_cells: 1 }, width, height) fails :bad_size

  var buffer = buffer_of("abcdefg", 3, 2)
  expect buffer.resize(width, height) fails :bad_size
  expect buffer.screen() == ["def", "g"]
}

test "a progress bar is redrawn in place, across rows" {
  var buffer = buffer_of("copying\n[#   ] 25% left", 8, 9)
  expect buffer.overwrite(0, characters("[####] ok")) == 9
  expect buffer.screen() == ["copying", "[####] o", "k% left"]
  buffer.erase_from(6)
  expect buffer.screen() == ["copying", "[####]"]
}

test "writing nothing is never too long, wherever the cursor is" {
  var buffer = buffer_of("one\ntwo", 8, 9)
  column = each(1000, 1001, Int.max_value())
  expect buffer.overwrite(column, []) == column
  expect buffer.screen() == ["one", "two"]
}

test "a long line doesn't end by itself" {
  var buffer = Buffer.new(Limits { max_lines: 9, max_cells: 100_000 }, 80, 24)
  for _ in 0..70_000 { buffer.print("x") }
  buffer.select(buffer.start(), buffer.end())
  expect buffer.end() == at(0, 70_000) and buffer.selected_text() == "x".repeat(70_000)
}

test "a dropped line takes all of its rows with it" {
  buffer = buffer_of("abcdefg\nhijk\nl", 3, 9, max_lines: 2)
  expect buffer.screen() == ["hij", "k", "l"]
  expect buffer.start() == at(1, 0) and buffer.end() == at(2, 1)
  expect picture(try buffer.line_cells(1)) == "hijk"
  expect buffer.line_cells(each(0, 3)) is none
}

test "one far overwrite can drop the whole history, and erasing doesn't bring it back" {
  var buffer = buffer_of("one", 10, 3)
  id = buffer.add_bookmark(0)
  buffer.print("\ntwo\n")
  expect buffer.overwrite(999, characters("x")) == 1000
  expect buffer.start() == at(2, 0) and buffer.bookmark(id) == :gone
  buffer.erase_from(0)
  expect buffer.start() == at(2, 0) and buffer.row_count() == 1
}

// ---- Scrolling, and places in the window ----

test "scrolling stops at both ends, and follows the output only at the bottom" {
  var buffer = buffer_of("a\nb\nc\nd", 5, 2)
  buffer.scroll_by(-1)
  buffer.print("\ne")
  expect buffer.screen() == ["b", "c"] and not buffer.is_following()
  buffer.scroll_by(Int.min_value())
  expect buffer.screen() == ["a", "b"]
  buffer.scroll_by(Int.max_value())
  buffer.print("\nf")
  expect buffer.screen() == ["e", "f"] and buffer.is_following()
}

test "the reading position survives resizes without creeping" {
  var buffer = buffer_of("0123456789abcdefghij\nx\ny", 5, 2)
  buffer.scroll_by(-2)
  expect buffer.screen() == ["abcde", "fghij"]
  buffer.resize(4, 2)
  expect buffer.screen() == ["89ab", "cdef"]
  buffer.resize(80, 9)
  expect buffer.screen() == ["0123456789abcdefghij", "x", "y"]
  buffer.scroll_by(0)
  buffer.resize(5, 2)
  expect buffer.screen() == ["abcde", "fghij"]
}

test "when what's being read is dropped, the window shows the oldest line" {
  var buffer = buffer_of("a\nb\nc\nd", 5, 2, max_lines: 4)
  buffer.scroll_to(at(1, 0))
  buffer.print("\ne")
  expect buffer.screen() == ["b", "c"]
  buffer.print("\nf")
  expect buffer.screen() == ["c", "d"]
}

test "scrolling to the end follows the output, and scrolling past it is refused" {
  var buffer = buffer_of("a\nb\nc", 5, 1)
  buffer.scroll_to(buffer.start())
  expect buffer.scroll_to(each(at(3, 0), at(-1, 0), at(1, -1))) fails :bad_position
  expect buffer.screen() == ["a"]
  buffer.scroll_to(buffer.end())
  expect buffer.screen() == ["c"] and buffer.is_following()
}

test "a hit in the last screenful stays on the screen through output and a resize" {
  var buffer = buffer_of(six_lines, 10, 3)
  buffer.scroll_to(at(0, 0))
  buffer.scroll_to(at(3, 0))
  expect buffer.screen() == ["four", "five", "six"] and not buffer.is_following()
  buffer.print("\nseven")
  expect buffer.screen() == ["four", "five", "six"]
  buffer.resize(3, 3)
  expect buffer.screen() == ["fou", "r", "fiv"]
}

test "output moves a held position up the window, but no further than the top row" {
  var buffer = buffer_of(six_lines, 10, 3)
  buffer.scroll_to(at(4, 0))
  expect buffer.screen() == ["four", "five", "six"] and not buffer.is_following()
  buffer.print("\nseven")
  expect buffer.screen() == ["five", "six", "seven"]
  buffer.print("\neight")
  expect buffer.screen() == ["five", "six", "seven"]
  buffer.scroll_by(1)
  expect buffer.screen() == ["six", "seven", "eight"] and buffer.is_following()
}

test "scrolling to the current line follows the output only at or past its end" {
  var buffer = buffer_of(six_lines, 10, 3)
  buffer.scroll_to(at(5, each(3, 9)))
  expect buffer.is_following()
  buffer.scroll_to(at(5, 2))
  expect not buffer.is_following()
  buffer.scroll_by(1)
  expect buffer.screen() == ["four", "five", "six"] and buffer.is_following()
}

test "a position is still held after its text is erased" {
  var buffer = buffer_of(six_lines, 10, 3)
  buffer.scroll_to(at(5, 2))
  buffer.erase_from(0)
  buffer.print("\na\nb\nc")
  expect buffer.screen() == ["", "a", "b"] and not buffer.is_following()
}

test "the mouse finds the nearest position" {
  buffer = buffer_of("top\nab日c\nxy", 3, 3)
  expect buffer.screen() == ["ab", "日>c", "xy"]
  expect buffer.position_at(Place { row: 1, column: 2 }) == at(1, 4)
  expect buffer.position_at(Place { row: 0, column: Int.max_value() }) == at(1, 2)
  expect buffer.position_at(Place { row: 1, column: Int.min_value() }) == at(1, 2)
  expect buffer.position_at(Place { row: -1, column: 1 }) == at(0, 1)
  expect buffer.position_at(Place { row: each(-2, Int.min_value()), column: 1 }) == at(0, 0)
  expect buffer.position_at(Place { row: each(3, Int.max_value()), column: 0 }) == at(2, 2)
}

test "a position's place may be outside the window" {
  buffer = buffer_of("gone\ntop\nabcdef", 3, 2, max_lines: 2)
  expect buffer.place_of(at(2, 4)) == Place { row: 1, column: 1 }
  expect buffer.place_of(at(1, 1)) == Place { row: -1, column: 1 }
  expect buffer.place_of(buffer.end()) == Place { row: 1, column: 3 }
  expect buffer.place_of(each(at(0, 0), at(3, 0), at(2, -1))) is none
}

// ---- Selecting and copying ----

test "a selection copies the same text at every width, with no breaks where it wraps" {
  var buffer = buffer_of("make 日本語 docs\n\ndone  \n$ ", 7, 3)
  buffer.select(at(3, 1), at(0, 2))
  buffer.resize(each(2..20), 3)
  expect buffer.selected_text() == "ke 日本語 docs\n\ndone  \n$"
}

test "a wide tab wraps whole, and is copied as one tab" {
  var buffer = buffer_of("a", 10, 3)
  buffer.append([Character { style: 0, code: 9, width: 2 }])
  buffer.print("b")
  buffer.select(at(0, 0), at(0, 4))
  buffer.resize(2, 3)
  expect buffer.row_count() == 3 and buffer.selected_text() == "a\tb"
}

test "each row says which of its cells are selected" {
  var buffer = buffer_of("a\nbcdefghij\nklmn\no", 3, 9)
  buffer.select(at(1, 4), at(2, 2))
  expect buffer.highlights() == ["", "", "fg", "hij", "kl", "", ""]
  buffer.clear_selection()
  expect buffer.highlights().all(row => row.is_empty()) and buffer.selected_text() == ""
}

test "a row shows whether its line feed would be copied" {
  var buffer = buffer_of("rm x\n$", 10, 3)
  buffer.select(at(0, 0), at(0, 4))
  expect buffer.selected_endings() == [false, false]
  buffer.select(at(0, 0), at(1, 0))
  expect buffer.selected_endings() == [true, false] and buffer.selected_text() == "rm x\n"
  buffer.select(at(0, 4), at(1, 0))
  expect buffer.selected_endings() == [true, false] and buffer.selected_text() == "\n"
  expect buffer.highlights() == ["", ""]
}

test "a selected ending is on its line's last row, even if that's full or empty" {
  var buffer = buffer_of("abcdefghijkl\n\n$", 10, 5)
  buffer.select(at(0, 0), at(2, 1))
  expect buffer.selected_endings() == [false, true, true, false]
  buffer.resize(12, 5)
  expect buffer.selected_endings() == [true, true, false]
  buffer.print("\nx")
  expect buffer.selected_endings() == [true, true, false, false]
  buffer.clear_selection()
  expect buffer.selected_endings() == [false, false, false, false]
}

test "the highlight is the copied text, in a window of a real size" {
  text = "0123456789 日本語 ".repeat(45)
  var buffer = buffer_of("{text}\nnext", each(80, 133, 300), 24)
  buffer.select(at(0, 54), at(0, 756))
  expect buffer.selected_text() == "0123456789 日本語 ".repeat(39)
  expect buffer.highlights().join("").replace(">", "") == buffer.selected_text()

  buffer.select(at(0, 54), at(1, 2))
  expect buffer.selected_text() == "0123456789 日本語 ".repeat(42) + "\nne"
  expect buffer.highlights().join("").replace(">", "") == buffer.selected_text().replace("\n", "")
}

test "selecting half of a wide character selects all of it" {
  var buffer = buffer_of("a日本b", 9, 1)
  buffer.select(at(0, 2), at(0, 4))
  expect buffer.selection() == Span { start: at(0, 1), end: at(0, 5) }
  expect buffer.selected_text() == "日本"
}

test "a click without a drag selects nothing" {
  var buffer = buffer_of("a日", 9, 1)
  clicked = at(0, each(0..5))
  buffer.select(clicked, clicked)
  expect buffer.selection() is none
}

test "later output doesn't join a selection that reached past the end" {
  var buffer = buffer_of("abc", 9, 1)
  buffer.select(at(0, 1), at(0, Int.max_value()))
  buffer.print("def\ng")
  expect buffer.selected_text() == "bc"
}

test "a selection loses the lines that are dropped, and then is gone" {
  var buffer = buffer_of("ab\ncd\nef", 9, 1, max_lines: 3)
  buffer.select(at(0, 1), at(1, 1))
  buffer.end_line()
  expect buffer.selected_text() == "c"
  buffer.end_line()
  expect buffer.selection() is none

  // A drag can go on after its anchor has been dropped.
  buffer.select(at(0, 1), at(2, 1))
  expect buffer.selected_text() == "e"
}

test "selecting everything keeps what's left of it while output goes on" {
  var buffer = buffer_of("a\n".repeat(99) + "b", 80, 24, max_lines: 100)
  buffer.select(buffer.start(), buffer.end())
  for dropped in 1..100 {
    buffer.print("\nc")
    expect buffer.selected_text() == "a\n".repeat(99 - dropped) + "b"
  }

  buffer.end_line()
  expect buffer.selection() is none
}

test "a selection stays on its cells when they're overwritten or erased" {
  var buffer = buffer_of("abcdef", 9, 1)
  buffer.select(at(0, 1), at(0, 4))
  _ = buffer.overwrite(0, characters("日x本"))
  expect buffer.selected_text() == "日x本"
  buffer.erase_from(3)
  expect buffer.selected_text() == "日x"
  buffer.erase_from(0)
  expect buffer.selection() is none
}

test "an erased selection comes back with new text in its cells, unless it was cleared" {
  var buffer = buffer_of("ls -l", 9, 1)
  buffer.select(buffer.start(), buffer.end())
  buffer.erase_from(0)
  is_cleared = each(false, true)
  if is_cleared { buffer.clear_selection() }
  buffer.print("cd src")
  expect buffer.selected_text() == if is_cleared { "" } else { "cd sr" }
}

test "a refused selection leaves the old one" {
  var buffer = buffer_of("abc", 9, 1)
  buffer.select(at(0, 0), at(0, 2))
  bad = each(at(1, 0), at(-1, 0), at(0, -1))
  expect buffer.select(at(0, 1), bad) fails :bad_position
  expect buffer.select(bad, at(0, 1)) fails :bad_position
  expect buffer.selected_text() == "ab"
}

// ---- Bookmarks ----

test "a bookmark is gone once its line is dropped, by either limit" {
  var buffer = buffer_of("", 9, 1, max_lines: 3)
  first = buffer.add_bookmark(0)
  buffer.print("$ ls\nout")
  second = buffer.add_bookmark(3)
  buffer.print("$ \n")
  expect buffer.bookmark(first) == :at(at(0, 0))

  buffer.end_line()
  expect buffer.bookmark(first) == :gone and buffer.bookmark(second) == :at(at(1, 3))
  buffer.print("x".repeat(996))
  expect buffer.bookmark(second) == :gone

  // Ids aren't used again.
  expect buffer.add_bookmark(0) == 2 and buffer.bookmark(first) == :gone
  expect buffer.bookmark(each(-1, 3, Int.min_value(), Int.max_value())) == :unknown
}

test "marking a line again moves its bookmark" {
  var buffer = buffer_of("abc", 9, 1)
  id = buffer.add_bookmark(3)
  expect buffer.add_bookmark(1) == id
  expect buffer.add_bookmark(-1) fails :bad_position
  expect buffer.bookmark(id) == :at(at(0, 1))
}

test "a bookmark is shown on the row that has its cell" {
  var buffer = buffer_of("abcde$ ", 9, 9)
  id = buffer.add_bookmark(5)
  expect buffer.visible_row(0)?.bookmark == id
  buffer.resize(2, 9)
  expect buffer.visible_row(2)?.bookmark == id
  expect buffer.visible_row(each(0, 1, 3))?.bookmark is none
}

test "a bookmark stays put when its cell is erased, and is shown on its line's last row" {
  var buffer = buffer_of("abcdefghijkl", 10, 3)
  id = buffer.add_bookmark(11)
  expect buffer.map_rows(row => row.bookmark) == [none, id]
  buffer.erase_from(0)
  expect buffer.bookmark(id) == :at(at(0, 11))
  expect buffer.map_rows(row => row.bookmark) == [id]
}

test "the previous and next prompts are found among those that are kept" {
  var buffer = buffer_of("", 9, 1, max_lines: 6)
  for _ in 0..3 {
    _ = buffer.add_bookmark(0)
    buffer.print("$ ls\nout\n")
  }

  lines = [Int.min_value(), 0, 2, 3, 4, 5, Int.max_value()]
  expect lines.map(line => buffer.bookmark_before(line)) == [none, none, none, 1, 1, 2, 2]
  expect lines.map(line => buffer.bookmark_after(line)) == [1, 1, 2, 2, none, none, none]
}

// ---- Searching ----

test "a hit that spans rows can be selected, even after a resize" {
  var buffer = buffer_of("ok\nan Error here", 4, 1)
  [hit] = buffer.search("error", :ignore_case, 0, 1) else panic("there's one hit")
  buffer.resize(5, 2)
  buffer.select(hit.start, hit.end)
  buffer.scroll_to(hit.start)
  expect buffer.selected_text() == "Error" and buffer.highlights() == ["Er", "ror"]
}

test "a search covers the lines that were asked for and are kept" {
  buffer = buffer_of("a\na\na\na", 4, 1, max_lines: 3)
  everywhere = buffer.search("a", :exact, Int.min_value(), Int.max_value())
  expect everywhere.map(hit => hit.start.line) == [1, 2, 3]
  expect buffer.search("a", :exact, 2, 2) == [Span { start: at(2, 0), end: at(2, 1) }]
  expect buffer.search("a", :exact, 3, 2) == []
  expect buffer.search([0xff], :exact, 0, 3) fails :bad_query
}

test "ignoring case never turns one code point into two" {
  buffer = buffer_of("Straße", 10, 3)
  expect buffer.search("STRAßE", :ignore_case, 0, 0) == [Span { start: at(0, 0), end: at(0, 6) }]
  expect buffer.search("STRASSE", :ignore_case, 0, 0) == []
}

// ---- Joined code points ----

test "a code point that joins later takes no column, and its style is ignored" {
  var buffer = buffer_of("", 4, 5)
  buffer.append(characters("cafe", 1))
  buffer.select(at(0, 3), at(0, 4))
  buffer.append(characters(acute, 2))
  expect buffer.row_count() == 1
  expect (try buffer.visible_row(0)).cells[3] == Cell { style: 1, code: 'e', width: 1 }
  expect buffer.joined_at(at(0, 3)) == ['\u{301}']
  expect buffer.selected_text() == "e{acute}"

  expect buffer.overwrite(2, characters("\u{307}")) == 2
  expect buffer.last_line() == "ca\u{307}fe{acute}"
  _ = buffer.overwrite(3, characters("e"))
  expect buffer.selected_text() == "e"
}

test "joined code points can be read at either cell of any character that's kept" {
  buffer = buffer_of("a{acute}\nb日{acute}\u{302}\n\n", 2, 1, max_lines: 3)
  expect buffer.joined_at(at(1, each(1, 2))) == ['\u{301}', '\u{302}']
  expect buffer.joined_at(at(1, each(Int.min_value(), -1, 0, 3, Int.max_value()))).is_empty()
  expect buffer.joined_at(at(each(Int.min_value(), 0, 2, 4, Int.max_value()), 0)).is_empty()
}

test "a code point with nothing to join, or no room, is refused" {
  var buffer = buffer_of("a日", 10, 5)
  column = each(0, 2, 4, Int.max_value())
  expect buffer.overwrite(column, characters("{acute}x")) fails :bad_character
  expect buffer.overwrite(-1, characters(acute)) fails :bad_position
  expect buffer.append([Character { style: 0, code: 9, width: 0 }]) fails :bad_character
  expect buffer.last_line() == "a日>"

  buffer.print(acute.repeat(30))
  expect buffer.append(characters(acute)) fails :bad_character
  expect buffer.last_line() == "a日>" + acute.repeat(30)
  buffer.end_line()
  expect buffer.append(characters(acute)) fails :bad_character
}

test "erased code points don't come back with the next character" {
  var buffer = buffer_of("e{acute}o{acute}", 10, 5)
  buffer.erase_from(1)
  buffer.print("o")
  expect buffer.last_line() == "e{acute}o" and buffer.joined_at(at(0, 1)).is_empty()
  buffer.print("\ne")
  expect buffer.last_line() == "e"
}

test "each joined code point counts as a cell for as long as it's kept" {
  var buffer = Buffer.new(Limits { max_lines: 100, max_cells: 6 }, 10, 5)
  buffer.print("ab")
  id = buffer.add_bookmark(0)
  buffer.print("\ne{acute}e{acute}")
  expect buffer.start().line == 0
  buffer.print(acute)
  expect buffer.start().line == 1 and buffer.bookmark(id) == :gone

  expect buffer.append(characters(acute.repeat(2))) fails :line_too_long
  _ = buffer.overwrite(0, characters("x"))
  buffer.print(acute.repeat(2))
  expect buffer.last_line() == "xe" + acute.repeat(4)
}

test "Thai wraps by its columns, and is copied with all of its code points" {
  var buffer = buffer_of("สวัสดีครับ", 10, 5)
  expect buffer.end() == at(0, 7)
  buffer.select(at(0, 0), at(0, 7))
  buffer.resize(2, 5)
  expect buffer.drawn() == ["สวั", "สดี", "ครั", "บ"]
  expect buffer.selected_text() == "สวัสดีครับ"
  buffer.select(at(0, 1), at(0, 2))
  expect buffer.selected_text() == "\u{e27}\u{e31}"
}

test "a joined emoji is wrapped, selected and overwritten as one character" {
  var buffer = buffer_of("ab{technologist}c", 10, 5)
  buffer.resize(3, 5)
  expect buffer.drawn() == ["ab", "{technologist}c"]
  column = each(2, 3)
  buffer.select(at(0, column), at(0, column + 1))
  expect buffer.selected_text() == technologist

  _ = buffer.overwrite(3, characters("x"))
  expect buffer.last_line() == "ab xc"
}

// ---- Clearing the scrollback ----

test "clearing removes the rows above the window for good" {
  var buffer = buffer_of(six_lines, 10, 3)
  expect buffer.clear_scrollback() == 3
  expect buffer.screen() == ["four", "five", "six"] and buffer.is_following()
  expect buffer.start() == at(3, 0) and buffer.row_count() == 3 and buffer.line_cells(2) is none
  expect buffer.search("o", :exact, 0, Int.max_value()).map(hit => hit.start) == [at(3, 1)]
  expect buffer.clear_scrollback() == 0
  buffer.resize(10, 6)
  expect buffer.screen() == ["four", "five", "six"]
}

test "clearing counts rows, and not lines" {
  var buffer = buffer_of("abcdefghijklmnopqrstuvwxy\n日本語\nok\n$", 10, 3)
  expect buffer.clear_scrollback() == 3 and buffer.start() == at(1, 0)
}

test "cleared bookmarks are gone, and their ids aren't used again" {
  var buffer = buffer_of("", 10, 3)
  for text in ["one\ntwo\n", "three\nfour\n", "five\nsix"] {
    _ = buffer.add_bookmark(0)
    buffer.print(text)
  }

  expect buffer.clear_scrollback() == 3
  expect buffer.bookmark(0) == :gone and buffer.bookmark(1) == :gone
  expect buffer.bookmark(2) == :at(at(4, 0)) and buffer.bookmark_before(4) is none
  expect buffer.add_bookmark(0) == 3 and buffer.bookmark(3) == :at(at(5, 0))
}

test "a selection keeps just the part that wasn't cleared" {
  var buffer = buffer_of(six_lines, 10, 3)
  buffer.select(at(1, 1), at(4, 2))
  expect buffer.clear_scrollback() == 3
  expect buffer.selected_text() == "four\nfi"
}

test "a selected line feed that wasn't cleared is still copied and shown" {
  var buffer = buffer_of(six_lines, 10, 3)
  buffer.select(at(1, 0), at(4, 0))
  expect buffer.clear_scrollback() == 3
  expect buffer.selected_text() == "four\n" and buffer.selected_endings() == [true, false, false]
}

test "a selection that was all cleared is gone" {
  var buffer = buffer_of(six_lines, 10, 3)
  buffer.select(at(0, 0), at(2, 3))
  expect buffer.clear_scrollback() == 3
  expect buffer.selection() is none and buffer.selected_text() == ""
}

test "clearing a window that's scrolled back keeps the rows below it, and doesn't move it" {
  var buffer = buffer_of(six_lines, 10, 3)
  buffer.scroll_by(-2)
  expect buffer.clear_scrollback() == 1 and buffer.row_count() == 5
  buffer.print("\nseven")
  expect buffer.screen() == ["two", "three", "four"] and not buffer.is_following()
}

test "clearing with nothing above the window changes nothing" {
  var buffer = buffer_of("", 10, 3)
  expect buffer.clear_scrollback() == 0
  buffer.print("one\ntwo")
  expect buffer.clear_scrollback() == 0 and buffer.screen() == ["one", "two"]
}

test "what was cleared no longer counts toward the limit on cells" {
  var buffer = Buffer.new(Limits { max_lines: 100, max_cells: 10 }, 10, 3)
  buffer.print("e{acute}e{acute}\nab\ncd\nef")
  expect buffer.clear_scrollback() == 1
  buffer.print("ghij")
  expect buffer.start().line == 1
  buffer.print("k")
  expect buffer.start().line == 2
}

test "clearing keeps all of a line that's partly in the window" {
  var buffer = buffer_of("one\nabcdefghijklmnopqrstuvwxy\nok\n$", 10, 3)
  expect buffer.clear_scrollback() == 1 and buffer.screen() == ["uvwxy", "ok", "$"]
  expect buffer.start() == at(1, 0) and buffer.top_row() == 2
  expect picture(try buffer.line_cells(1)) == "abcdefghijklmnopqrstuvwxy"
  expect buffer.clear_scrollback() == 0

  // It can be cleared once it has left the window.
  buffer.end_line()
  expect buffer.clear_scrollback() == 3 and buffer.start() == at(2, 0)
}

test "a current line that's taller than the window can still be overwritten after clearing" {
  var buffer = buffer_of("one\nabcdefg", 2, 2)
  expect buffer.clear_scrollback() == 2 and buffer.screen() == ["ef", "g"]
  expect buffer.overwrite(0, characters("日")) == 2
  buffer.resize(10, 2)
  expect buffer.screen() == ["日>cdefg"]
}

test "clearing keeps the whole window when a resize has left the reading position inside it" {
  var buffer = buffer_of(six_lines, 10, 1)
  buffer.scroll_to(at(4, 0))
  buffer.resize(10, 4)
  expect buffer.clear_scrollback() == 2
  expect buffer.screen() == ["three", "four", "five", "six"] and not buffer.is_following()
}
