// The lemmas behind the search's claims.

part of search

proof fn longer_overlap(text: [Char], chars: [Char], count: Int, next: Char) {
  require 0 <= count < chars.size
  claim overlaps(text + [next], chars, count + 1)
    == (overlaps(text, chars, count) and chars[count] == next)
}

// The longest overlap stands for all of the text so far, whatever character comes next.
proof fn overlap_goes_on(text: [Char], chars: [Char], count: Int, next: Char, new_count: Int) {
  require is_longest_overlap(text, chars, count)
  require is_longest_overlap(chars[..count] + [next], chars, new_count)
  claim is_longest_overlap(text + [next], chars, new_count)

  prove every size in 1..chars.size + 1 {
    overlaps(text + [next], chars, size) == overlaps(chars[..count] + [next], chars, size)
  } by {
    longer_overlap(text, chars, size - 1, next)
  }
}

proof fn codes_join(line: Line, start: Int, middle: Int, end: Int) {
  require start <= middle <= end
  claim line.code_points(start, end)
    == line.code_points(start, middle) + line.code_points(middle, end)
  decreases end - middle

  if middle < end { codes_join(line, start, middle, end - 1) }
}

proof fn count_is_bounded(line: Line, start: Int, end: Int) {
  require start <= end
  claim line.code_points(start, end).size <= 31 * (end - start)
  decreases end - start

  if start < end { count_is_bounded(line, start, end - 1) }
}

proof fn keys_join(line: Line, start: Int, middle: Int, end: Int, matching: Matching) {
  require start <= middle <= end
  claim keys_of_cells(line, start, end, matching)
    == keys_of_cells(line, start, middle, matching) + keys_of_cells(line, middle, end, matching)

  codes_join(line, start, middle, end)
}

proof fn keys_of_one_more(line: Line, start: Int, end: Int, matching: Matching) {
  require 0 <= start <= end < line.cells.size

  spec keys = keys_of_cells(line, start, end, matching)
  spec cell = line.cells[end]

  claim keys_of_cells(line, start, end + 1, matching)
    == (if cell.width == 0 { keys } else { keys + [compared(cell.code, matching)] })
      + line.joined.after(end).map(code => compared(code, matching))
}
