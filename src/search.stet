// Finds text in the history's lines, by the Knuth-Morris-Pratt method. It takes time in proportion
// to the text, even where a program has printed one character a million times.

part proofs/search

import unicode

import ./history { History, Position }
import ./line { Cell, is_whole, start_of_character }
import ./selection { Span }

// Whether a search tells capital letters from small ones.
pub type Matching = exact | ignore_case

type Pattern { matching: Matching, chars: List<Char>, fallbacks: List<Size> }
  claim @fallbacks.size == @chars.size > 0 and always_fall_back(@fallbacks)
  claim are_fallbacks(@fallbacks, @chars)

// Says that `text` ends with the first `count` of `chars`.
spec fn overlaps(text: [Char], chars: [Char], count: Int) -> Bool {
  0 <= count <= min(text.size, chars.size) and text[text.size - count..] == chars[..count]
}

spec fn is_longest_overlap(text: [Char], chars: [Char], count: Int) -> Bool {
  overlaps(text, chars, count)
    and every more in count + 1..chars.size + 1 { not overlaps(text, chars, more) }
}

// Says that `fallbacks[i]` is the size of the longest start of `chars` that also ends
// `chars[1..=i]`.
spec fn are_fallbacks(fallbacks: [Size], chars: [Char]) -> Bool {
  fallbacks.size <= chars.size
    and every i, size in fallbacks { is_longest_overlap(chars[1..i + 1], chars, size) }
}

spec fn always_fall_back(fallbacks: [Size]) -> Bool {
  every i, size in fallbacks { size <= i }
}

spec fn character_count(cells: [Cell]) -> Int { cells.count(cell => cell.width != 0) }

// Returns the hits in the lines from `first_line` to `last_line`.
pub fn find_all(
  history: History,
  query: Str,
  matching: Matching,
  first_line: Int,
  last_line: Int,
) -> List<Span> {
  proved require history.first_line <= first_line and last_line <= history.current_line

  var hits = List<Span>()
  if query.is_empty() { return hits }

  pattern = Pattern.new(query, matching)
  for line in first_line..=last_line { pattern.find_in(line, history.cells(line), edit hits) }
  hits
}

fn key_of(char: Char, matching: Matching) -> Char {
  if matching is :exact { return char }
  if u32(char) < 0x80 { char.lower_ascii() } else { unicode.fold_char(char) }
}

fn Pattern.new(query: Str, matching: Matching) -> Pattern {
  proved require not query.is_empty()

  chars = query.char_list().map(char => key_of(char, matching))
  var fallbacks: List<Size> = [0]
  for i in 1..chars.size {
    invariant fallbacks.size == i
      and always_fall_back(fallbacks)
      and are_fallbacks(fallbacks, chars)

    size = advance(chars, fallbacks, fallbacks[i - 1], chars[i])
    proof overlap_goes_on(chars[1..i], chars, fallbacks[i - 1], chars[i], size)
    prove chars[1..i] + [chars[i]] == chars[1..i + 1]
    fallbacks.push(size)
  }

  Pattern { matching, chars, fallbacks }
}

// Returns how many of `chars` match after one more character, given how many did before it.
inline fn advance(chars: [Char], fallbacks: [Size], matched: Size, next: Char) -> Size {
  proved require matched < chars.size and matched <= fallbacks.size and always_fall_back(fallbacks)
  proved require are_fallbacks(fallbacks, chars)
  claim result <= matched + 1
  claim is_longest_overlap(chars[..matched] + [next], chars, result)

  spec text = chars[..matched]
  var count = matched
  while count > 0 and chars[count] != next {
    // No overlap that's longer than `count` goes on with `next`.
    invariant count <= matched and overlaps(text, chars, count)
    invariant every more in count + 1..matched + 1 {
      not (overlaps(text, chars, more) and chars[more] == next)
    }

    decreases count

    prove every less in 0..count {
      overlaps(text, chars, less) == overlaps(chars[1..count], chars, less)
    } by {
      shorter_overlap(text, chars, count, less)
    }

    count = fallbacks[count - 1]
  }

  prove every size in 0..chars.size {
    overlaps(text + [next], chars, size + 1)
      == (overlaps(text, chars, size) and chars[size] == next)
  } by {
    longer_overlap(text, chars, size, next)
  }

  if chars[count] == next { count + 1 } else { 0 }
}

fn Pattern.find_in(self, line: Int, cells: [Cell], edit hits: List<Span>) {
  proved require is_whole(cells)

  var matched: Size = 0
  for column, cell in cells {
    invariant matched < @chars.size and matched <= character_count(cells[..column])

    if cell.width == 0 { continue }
    matched = advance(@chars, @fallbacks, matched, key_of(cell.code, @matching))
    if matched < @chars.size { continue }

    start = Position { line, column: step_back(cells, column, matched - 1) }
    hits.push(Span { start, end: Position { line, column: column + cell.width } })
    matched = 0
  }
}

// Returns the column that's `count` characters before `column`.
fn step_back(cells: [Cell], column: Size, count: Int) -> Size {
  proved require is_whole(cells)
    and column <= cells.size
    and count <= character_count(cells[..column])

  var at = column
  for done in 0..count {
    invariant at <= column and count - done <= character_count(cells[..at])

    at = start_of_character(cells, at - 1)
  }

  at
}
