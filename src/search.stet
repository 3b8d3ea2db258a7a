// Finds text in the history's lines, by the Knuth-Morris-Pratt method. It takes time in proportion
// to the text, even where a program has printed one character a million times.

part proofs/search

import unicode

import ./history { History, Position }
import ./line { Cell, is_boundary, is_whole, start_of_character }
import ./selection { Span, is_kept }

// Whether a search tells capital letters from small ones.
pub type Matching = exact | ignore_case

// What's compared in place of a character. Case is ignored by Unicode's simple case folding.
spec fn compared(char: Char, matching: Matching) -> Char {
  if matching is :exact { char } else { unicode.fold_char(char) }
}

pub spec fn keys_of_query(query: Str, matching: Matching) -> [Char] {
  query.char_list().map(char => compared(char, matching))
}

spec fn keys_of_cells(cells: [Cell], matching: Matching) -> [Char] {
  cells.filter(cell => cell.width != 0).map(cell => compared(cell.code, matching))
}

// Says that the span is whole characters from one line, and that they're the query's `keys`.
pub spec fn is_match(history: History, span: Span, keys: [Char], matching: Matching) -> Bool {
  is_kept(history, span)
    and span.start.line == span.end.line
    and keys_of_cells(history.cells(span.start.line)[span.start.column..span.end.column], matching)
      == keys
}

// Says that the spans are in order, and that none overlaps the next.
pub spec fn are_apart(hits: [Span]) -> Bool {
  every i in 1..hits.size { hits[i - 1].end <= hits[i].start }
}

// Says that the match that starts at `position` is a hit, or was passed over since it overlaps one.
pub spec fn is_found(hits: [Span], position: Position) -> Bool {
  any hit in hits { hit.start <= position < hit.end }
}

type Pattern { matching: Matching, chars: List<Char>, fallbacks: List<Size> }
  claim @fallbacks.size == @chars.size > 0 and always_fall_back(@fallbacks)
  claim are_fallbacks(@fallbacks, @chars)

// Says that `text` ends with the first `count` of `chars`.
spec fn overlaps(text: [Char], chars: [Char], count: Int) -> Bool {
  0 <= count <= min(text.size, chars.size) and text[text.size - count..] == chars[..count]
}

spec fn is_longest_overlap(text: [Char], chars: [Char], count: Int) -> Bool {
  overlaps(text, chars, count)
    and every more in count + 1..chars.size + 1 { not overlaps(text, chars, more) }
}

// Says that `fallbacks[i]` is the size of the longest start of `chars` that also ends
// `chars[1..=i]`.
spec fn are_fallbacks(fallbacks: [Size], chars: [Char]) -> Bool {
  fallbacks.size <= chars.size
    and every i, size in fallbacks { is_longest_overlap(chars[1..i + 1], chars, size) }
}

spec fn always_fall_back(fallbacks: [Size]) -> Bool {
  every i, size in fallbacks { size <= i }
}

spec fn character_count(cells: [Cell]) -> Int { cells.count(cell => cell.width != 0) }

// Returns the hits in the lines from `first_line` to `last_line`.
pub fn find_all(
  history: History,
  query: Str,
  matching: Matching,
  first_line: Int,
  last_line: Int,
) -> List<Span> {
  proved require history.first_line <= first_line and last_line <= history.current_line
  spec keys = keys_of_query(query, matching)

  claim are_apart(result)
  claim every hit in result {
    is_match(history, hit, keys, matching) and first_line <= hit.start.line <= last_line
  }

  claim every span: Span {
    if is_match(history, span, keys, matching) and first_line <= span.start.line <= last_line {
      is_found(result, span.start)
    }
  }

  var hits = List<Span>()
  if query.is_empty() { return hits }

  pattern = Pattern.new(query, matching)
  for line in first_line..=last_line { pattern.find_in(history, line, edit hits) }
  hits
}

fn key_of(char: Char, matching: Matching) -> Char {
  claim result == compared(char, matching)

  if matching is :exact { return char }
  if u32(char) < 0x80 { char.lower_ascii() } else { unicode.fold_char(char) }
}

fn Pattern.new(query: Str, matching: Matching) -> Pattern {
  proved require not query.is_empty()
  claim result.matching == matching and result.chars == keys_of_query(query, matching)

  chars = query.char_list().map(char => key_of(char, matching))
  var fallbacks: List<Size> = [0]
  for i in 1..chars.size {
    invariant fallbacks.size == i
      and always_fall_back(fallbacks)
      and are_fallbacks(fallbacks, chars)

    size = advance(chars, fallbacks, fallbacks[i - 1], chars[i])
    proof overlap_goes_on(chars[1..i], chars, fallbacks[i - 1], chars[i], size)
    fallbacks.push(size)
  }

  Pattern { matching, chars, fallbacks }
}

// Returns how many of `chars` match after one more character, given how many did before it.
inline fn advance(chars: [Char], fallbacks: [Size], matched: Size, next: Char) -> Size {
  proved require matched < chars.size and matched <= fallbacks.size and always_fall_back(fallbacks)
  proved require are_fallbacks(fallbacks, chars)
  claim result <= matched + 1
  claim is_longest_overlap(chars[..matched] + [next], chars, result)

  spec text = chars[..matched]
  var count = matched
  while count > 0 and chars[count] != next {
    // No overlap that's longer than `count` goes on with `next`.
    invariant count <= matched and overlaps(text, chars, count)
    invariant every more in count + 1..matched + 1 {
      not (overlaps(text, chars, more) and chars[more] == next)
    }

    decreases count

    // A shorter overlap lies inside this one, so the pattern alone says which there are.
    prove every less in 0..count {
      overlaps(text, chars, less) == overlaps(chars[1..count], chars, less)
    }

    count = fallbacks[count - 1]
  }

  if chars[count] == next { count + 1 } else { 0 }
}

fn Pattern.find_in(self, history: History, line: Int, edit hits: List<Span>) {
  proved require history.has_line(line) and are_apart(hits)
  proved require every hit in hits { hit.end.line < line }
  claim (old hits).is_prefix_of(hits) and are_apart(hits)
  claim every i in old hits.size..hits.size {
    is_match(history, hits[i], @chars, @matching) and hits[i].start.line == line
  }

  claim every span: Span {
    if is_match(history, span, @chars, @matching) and span.start.line == line {
      is_found(hits, span.start)
    }
  }

  cells = history.cells(line)
  var matched: Size = 0
  spec var from = 0  // The search starts again here, after the last hit's last character starts.
  for column, cell in cells {
    invariant matched < @chars.size and matched <= character_count(cells[..column])
    invariant is_longest_overlap(keys_of_cells(cells[from..column], @matching), @chars, matched)
    invariant every i in old hits.size..hits.size {
      is_match(history, hits[i], @chars, @matching) and hits[i].start.line == line
    }

    // The last hit ends at `from`, or just after it if its last character is wide.
    invariant if hits.size > old hits.size {
      hits[hits.size - 1].end.column == from
        or (hits[hits.size - 1].end.column == from + 1
          and from < cells.size
          and cells[from].width == 0)
    }

    // Any match that isn't found yet is still to come.
    invariant every span: Span {
      if is_match(history, span, @chars, @matching) and span.start.line == line {
        is_found(hits, span.start) or (from <= span.start.column and column < span.end.column)
      }
    }

    proof keys_of_one_more(cells, from, column, @matching)
    prove every span: Span {
      if is_match(history, span, @chars, @matching)
          and span.start.line == line
          and from <= span.start.column
          and span.end.column == column + 1 {
        overlaps(keys_of_cells(cells[from..column + 1], @matching), @chars, @chars.size)
      }
    } by {
      keys_join(cells, from, span.start.column, column + 1, @matching)
    }

    if cell.width == 0 { continue }

    spec text = keys_of_cells(cells[from..column], @matching)
    spec before = matched
    matched = advance(@chars, @fallbacks, matched, key_of(cell.code, @matching))
    proof overlap_goes_on(text, @chars, before, compared(cell.code, @matching), matched)
    if matched < @chars.size { continue }

    start = Position { line, column: step_back(cells, column, matched - 1) }
    proof overlap_is_match(cells, from, start.column, column, @chars, @matching)
    prove every span: Span {
      if is_match(history, span, @chars, @matching)
          and span.start.line == line
          and column < span.end.column {
        start.column <= span.start.column
      }
    } by {
      no_earlier_start(cells, span.start.column, span.end.column, start.column, column, @matching)
    }

    hits.push(Span { start, end: Position { line, column: column + cell.width } })
    matched = 0
    spec from = column + 1
  }
}

// Returns the column that's `count` characters before `column`.
fn step_back(cells: [Cell], column: Size, count: Int) -> Size {
  proved require is_whole(cells)
    and column <= cells.size
    and count <= character_count(cells[..column])
  proved require count >= 0 and is_boundary(cells, column)
  claim result <= column
    and is_boundary(cells, result)
    and character_count(cells[result..column]) == count

  var at = column
  for done in 0..count {
    invariant is_boundary(cells, at) and character_count(cells[at..column]) == done

    at = start_of_character(cells, at - 1)
  }

  at
}
