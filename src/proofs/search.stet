// The lemmas behind the search's claims.

part of search

// The longest overlap stands for all of the text so far, whatever comes next.
proof fn overlap_stands_for_text(text: [Char], chars: [Char], count: Int, more: [Char], size: Int) {
  require is_longest_overlap(text, chars, count)
  claim overlaps(text + more, chars, size) == overlaps(chars[..count] + more, chars, size)
  decreases more.size

  if more.last() is some(last) and 1 <= size <= chars.size {
    rest = more[..more.size - 1]
    overlap_stands_for_text(text, chars, count, rest, size - 1)
  }
}

proof fn overlap_goes_on(text: [Char], chars: [Char], count: Int, more: [Char], new_count: Int) {
  require is_longest_overlap(text, chars, count)
  require is_longest_overlap(chars[..count] + more, chars, new_count)
  claim is_longest_overlap(text + more, chars, new_count)

  prove every size in 0..chars.size + 1 {
    overlaps(text + more, chars, size) == overlaps(chars[..count] + more, chars, size)
  } by {
    overlap_stands_for_text(text, chars, count, more, size)
  }
}

proof fn codes_join(line: Line, start: Int, middle: Int, end: Int) {
  require start <= middle <= end
  claim line.code_points(start, end)
    == line.code_points(start, middle) + line.code_points(middle, end)
  decreases end - middle

  if middle < end { codes_join(line, start, middle, end - 1) }
}

proof fn count_is_bounded(line: Line, start: Int, end: Int) {
  require start <= end
  claim line.code_points(start, end).size <= 31 * (end - start)
  decreases end - start

  if start < end { count_is_bounded(line, start, end - 1) }
}

proof fn keys_join(line: Line, start: Int, middle: Int, end: Int, matching: Matching) {
  require start <= middle <= end
  claim keys_of_cells(line, start, end, matching)
    == keys_of_cells(line, start, middle, matching) + keys_of_cells(line, middle, end, matching)

  codes_join(line, start, middle, end)
}

proof fn one_more_code(pattern: Pattern, first: Int, codes: [Char], middle: Int, code: Char) {
  require pattern.goes_on_to(first, codes, middle)
  claim every last: Int {
    if pattern.goes_on_to(middle, [code], last) { pattern.goes_on_to(first, codes + [code], last) }
  } by {
    overlap_goes_on(
      pattern.chars[..first] + codes.map(each => compared(each, pattern.matching)),
      pattern.chars,
      middle,
      [compared(code, pattern.matching)],
      last,
    )
  }
}

// After one more cell, a match can end there only if all of the pattern has matched.
proof fn cell_is_read(
  pattern: Pattern,
  line: Line,
  from: Int,
  tail: Tail,
  column: Int,
  matched: Int,
) {
  require 0 <= from <= tail.start <= column < line.cells.size
  require pattern.has_matched(line, from, column, matched)

  spec end = column + 1

  claim line.code_points(tail.start, end).size <= 31 * (end - tail.start)
  claim every now_matched: Int {
    if pattern.goes_on_to(matched, line.code_points_at(column), now_matched) {
      pattern.has_matched(line, from, end, now_matched)
    }
  } by {
    overlap_goes_on(
      keys_of_cells(line, from, column, pattern.matching),
      pattern.chars,
      matched,
      line.code_points_at(column).map(code => compared(code, pattern.matching)),
      now_matched,
    )
  }

  claim every start: Int {
    if from <= start and pattern.matches(line, start, end) {
      overlaps(keys_of_cells(line, from, end, pattern.matching), pattern.chars, pattern.chars.size)
    }
  } by {
    keys_join(line, from, start, end, pattern.matching)
  }

  count_is_bounded(line, tail.start, end)
}

// Once all of the pattern has matched, trimming the tail passes no match's start. What's left is a
// match if it has enough code points, and otherwise none ends there.
proof fn trimming_finds_the_start(pattern: Pattern, line: Line, from: Int, tail: Tail, end: Int) {
  require from <= tail.start and tail.ends_at(line, end) and is_boundary(line.cells, end)
  require pattern.has_matched(line, from, end, pattern.chars.size)

  spec wanted = pattern.chars.size

  claim every trimmed: Tail, start: Int, match_end: Int {
    if trimmed.is_trimmed(tail, line, end, wanted)
        and pattern.matches(line, start, match_end)
        and tail.start <= start
        and end <= match_end {
      trimmed.start <= start and (end < match_end or trimmed.code_count == wanted)
    }
  } by {
    if start < trimmed.start {
      codes_join(line, start, end, match_end)
    } else if start <= end {
      codes_join(line, trimmed.start, start, end)
    }
  }

  claim every trimmed: Tail {
    if trimmed.is_trimmed(tail, line, end, wanted) and trimmed.code_count == wanted {
      pattern.matches(line, trimmed.start, end)
    }
  } by {
    keys_join(line, from, trimmed.start, end, pattern.matching)
  }
}
