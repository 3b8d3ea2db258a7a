import ./helpers { characters, full_picture, picture }

fn line_of(text: Str, style: u64 = 0) -> Line {
  require Line.new().can_write(0, characters(text))

  var line = Line.new()
  line.overwrite(0, characters(text, style))
  line
}

fn overwritten(text: Str, column: Size, replacement: Str) -> Text {
  require Line.new().can_write(0, characters(text))
  require line_of(text).can_write(column, characters(replacement))

  var line = line_of(text)
  line.overwrite(column, characters(replacement))
  full_picture(line)
}

fn erased(text: Str, column: Size) -> Text {
  var line = line_of(text)
  line.erase_from(column)
  full_picture(line)
}

test "a wide character takes two cells" {
  expect line_of("a日", 7).cells == [
    Cell { style: 7, code: 'a', width: 1 },
    Cell { style: 7, code: '日', width: 2 },
    Cell { style: 7, code: '日', width: 0 },
  ]
}

test "an overwrite replaces cells, and moves none" {
  expect overwritten("abcd", 1, "XY") == "aXYd"
  expect overwritten("abcd", 1, "日") == "a日>d"
  expect overwritten("a日d", 1, "XY") == "aXYd"
  expect overwritten("abcd", 3, "XY") == "abcXY"
}

test "overwriting half of a wide character leaves a space for the other half" {
  expect overwritten("a日b", 1, "X") == "aX b"
  expect overwritten("a日b", 2, "X") == "a Xb"
  expect overwritten("日本", 1, "語") == " 語> "
}

test "a leftover half keeps its style, and a gap has style 0" {
  var line = line_of("日", 7)
  line.overwrite(1, characters("x", 8))
  line.overwrite(3, characters("y", 9))
  expect picture(line.cells) == " x y"
  expect line.cells.map(cell => cell.style) == [7, 8, 0, 9]
}

test "all 64 bits of a style are kept, even in a leftover half" (style: u64) {
  var line = line_of("日本", style)
  line.overwrite(1, characters("語", ~style))
  expect line.cells.map(cell => cell.style) == [style, ~style, ~style, style]
}

test "writing nothing changes nothing" { expect overwritten("日", each(0, 1, 5), "") == "日>" }

test "erasing never leaves half of a wide character" {
  expect erased("a日b", 3) == "a日>"
  expect erased("a日b", each(1, 2)) == "a"
  expect erased("a日b", 0) == ""
  expect erased("a日b", each(4, 99)) == "a日>b"
}

test "only printable code points and tabs are valid" {
  good: u32 = each(9, 0x20, 0x7e, 0xa0, 0x2027, 0x202a, 0xd7ff, 0xe000, 0x10ffff)
  expect Character { style: 0, code: good, width: each(1, 2) }.is_valid()
  expect Character { style: 0, code: good, width: 0 }.is_valid() == (good != 9)
  expect not Character { style: 0, code: good, width: 3 }.is_valid()
}

test "controls, surrogates and numbers past Unicode are invalid" {
  code: u32 = each(0, 10, 13, 0x1b, 0x7f, 0x85, 0x9f, 0xd800, 0xdfff, 0x110000)
  expect not Character { style: 0, code, width: each(0, 1) }.is_valid()
}

test "every kind of line break is invalid" {
  code: u32 = each(0x0a, 0x0b, 0x0c, 0x0d, 0x85, 0x2028, 0x2029)
  expect not Character { style: 0, code, width: each(0, 1) }.is_valid()
}

test "a code point of width 0 joins the character that ends at its column, and replaces nothing" {
  expect overwritten("a日b", 1, "\u{301}") == "a\u{301}日>b"
  expect overwritten("a日\u{301}b", 3, "\u{302}") == "a日>\u{301}\u{302}b"
  expect overwritten("ab\u{301}c", 1, "\u{302}x\u{303}") == "a\u{302}x\u{303}c"
  expect overwritten("", 1, "x\u{301}") == " x\u{301}"
}

test "a character that's overwritten loses its joined code points, even if only half of it is" {
  text = "a\u{301}日\u{302}b\u{303}"
  expect overwritten(text, 0, "a") == "a日>\u{302}b\u{303}"
  expect overwritten(text, 1, "x") == "a\u{301}x b\u{303}"
  expect overwritten(text, 2, "x") == "a\u{301} xb\u{303}"
  expect overwritten(text, 0, "本") == "本> b\u{303}"
  expect erased(text, each(1, 2)) == "a\u{301}"
}

test "no character gets more than 30, in one write or in several" {
  line = line_of("a" + "\u{301}".repeat(20) + "b")
  (column, start, room) = each((1, "", 10), (2, "", 30), (0, "x", 30), (1, "\u{301}x", 30))
  expect line.can_write(column, characters(start + "\u{301}".repeat(room)))
  expect not line.can_write(column, characters(start + "\u{301}".repeat(room + 1)))
}
