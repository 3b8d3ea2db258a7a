// The lemmas behind the search's claims.

part of search

proof fn longer_overlap(text: [Char], chars: [Char], count: Int, next: Char) {
  require 0 <= count < chars.size
  claim overlaps(text + [next], chars, count + 1)
    == (overlaps(text, chars, count) and chars[count] == next)
}

// The longest overlap stands for all of the text so far, whatever character comes next.
proof fn overlap_goes_on(text: [Char], chars: [Char], count: Int, next: Char, new_count: Int) {
  require is_longest_overlap(text, chars, count)
  require is_longest_overlap(chars[..count] + [next], chars, new_count)
  claim is_longest_overlap(text + [next], chars, new_count)

  prove every size in 1..chars.size + 1 {
    overlaps(text + [next], chars, size) == overlaps(chars[..count] + [next], chars, size)
  } by {
    longer_overlap(text, chars, size - 1, next)
  }
}

proof fn keys_join(cells: [Cell], start: Int, middle: Int, end: Int, matching: Matching) {
  require 0 <= start <= middle <= end <= cells.size
  claim keys_of_cells(cells[start..end], matching)
    == keys_of_cells(cells[start..middle], matching) + keys_of_cells(cells[middle..end], matching)
}

proof fn keys_of_one_more(cells: [Cell], start: Int, end: Int, matching: Matching) {
  require 0 <= start <= end < cells.size

  spec keys = keys_of_cells(cells[start..end], matching)

  claim keys_of_cells(cells[start..end + 1], matching)
    == if cells[end].width == 0 { keys } else { keys + [compared(cells[end].code, matching)] }
}

// If the text up to the character at `last` ends with the whole query, stepping back finds a match.
proof fn overlap_is_match(
  cells: [Cell],
  from: Int,
  start: Int,
  last: Int,
  keys: [Char],
  matching: Matching,
) {
  require is_whole(cells) and 0 <= from <= last < cells.size and cells[last].width != 0
  require overlaps(keys_of_cells(cells[from..last + 1], matching), keys, keys.size)
  require start <= last
    and is_boundary(cells, start)
    and character_count(cells[start..last]) == keys.size - 1
  claim from <= start and keys_of_cells(cells[start..last + cells[last].width], matching) == keys

  prove keys_of_cells(cells[start..last + 1], matching).size == keys.size
}

// A stretch that has the character at `last`, and starts before `start`, has more characters.
proof fn no_earlier_start(
  cells: [Cell],
  low: Int,
  high: Int,
  start: Int,
  last: Int,
  matching: Matching,
) {
  require is_boundary(cells, low)
    and 0 <= start <= last < high <= cells.size
    and cells[last].width != 0
  claim if low < start {
    keys_of_cells(cells[low..high], matching).size > character_count(cells[start..last]) + 1
  }

  if low < start {
    keys_join(cells, low, start, high, matching)
    keys_join(cells, start, last, high, matching)
    prove keys_of_cells(cells[low..start], matching).size > 0
    prove keys_of_cells(cells[last..high], matching).size > 0
  }
}
