// Finds text in the history's lines, by the Knuth-Morris-Pratt method. It takes time in proportion
// to the text, even where a program has printed one character a million times.

part proofs/search

import unicode

import ./history { History, Position }
import ./line { Line, is_boundary }
import ./selection { Span, is_kept }

// Whether a search tells capital letters from small ones.
pub type Matching = exact | ignore_case

// What's compared in place of a code point. Case is ignored by Unicode's simple case folding.
spec fn compared(char: Char, matching: Matching) -> Char {
  if matching is :exact { char } else { unicode.fold_char(char) }
}

pub spec fn keys_of_query(query: Str, matching: Matching) -> [Char] {
  query.char_list().map(char => compared(char, matching))
}

spec fn keys_of_cells(line: Line, start: Int, end: Int, matching: Matching) -> [Char] {
  line.code_points(start, end).map(code => compared(code, matching))
}

// Says that the span is whole characters from one line, and that their code points are the query's
// `keys`.
pub spec fn is_match(history: History, span: Span, keys: [Char], matching: Matching) -> Bool {
  is_kept(history, span)
    and span.start.line == span.end.line
    and keys_of_cells(history.line(span.start.line), span.start.column, span.end.column, matching)
      == keys
}

// Says that the spans are in order, and that none overlaps the next.
pub spec fn are_apart(hits: [Span]) -> Bool {
  every i in 1..hits.size { hits[i - 1].end <= hits[i].start }
}

// Says that the match that starts at `position` is a hit, or was passed over since it overlaps one.
pub spec fn is_found(hits: [Span], position: Position) -> Bool {
  any hit in hits { hit.start <= position < hit.end }
}

type Pattern { matching: Matching, chars: List<Char>, fallbacks: List<Size> }
  claim @fallbacks.size == @chars.size > 0 and always_fall_back(@fallbacks)
  claim are_fallbacks(@fallbacks, @chars)

// Says that `text` ends with the first `count` of `chars`.
spec fn overlaps(text: [Char], chars: [Char], count: Int) -> Bool {
  0 <= count <= min(text.size, chars.size) and text[text.size - count..] == chars[..count]
}

spec fn is_longest_overlap(text: [Char], chars: [Char], count: Int) -> Bool {
  overlaps(text, chars, count)
    and every more in count + 1..chars.size + 1 { not overlaps(text, chars, more) }
}

// Says that `fallbacks[i]` is the size of the longest start of `chars` that also ends
// `chars[1..=i]`.
spec fn are_fallbacks(fallbacks: [Size], chars: [Char]) -> Bool {
  fallbacks.size <= chars.size
    and every i, size in fallbacks { is_longest_overlap(chars[1..i + 1], chars, size) }
}

spec fn always_fall_back(fallbacks: [Size]) -> Bool {
  every i, size in fallbacks { size <= i }
}

// Returns the hits in the lines from `first_line` to `last_line`.
pub fn find_all(
  history: History,
  query: Str,
  matching: Matching,
  first_line: Int,
  last_line: Int,
) -> List<Span> {
  proved require history.first_line <= first_line and last_line <= history.current_line
  spec keys = keys_of_query(query, matching)

  claim are_apart(result)
  claim every hit in result {
    is_match(history, hit, keys, matching) and first_line <= hit.start.line <= last_line
  }

  claim every span: Span {
    if is_match(history, span, keys, matching) and first_line <= span.start.line <= last_line {
      is_found(result, span.start)
    }
  }

  var hits = List<Span>()
  if query.is_empty() { return hits }

  pattern = Pattern.new(query, matching)
  for line in first_line..=last_line { pattern.find_in(history, line, edit hits) }
  hits
}

fn key_of(char: Char, matching: Matching) -> Char {
  claim result == compared(char, matching)

  if matching is :exact { return char }
  if u32(char) < 0x80 { char.lower_ascii() } else { unicode.fold_char(char) }
}

fn Pattern.new(query: Str, matching: Matching) -> Pattern {
  proved require not query.is_empty()
  claim result.matching == matching and result.chars == keys_of_query(query, matching)

  chars = query.char_list().map(char => key_of(char, matching))
  var fallbacks: List<Size> = [0]
  for i in 1..chars.size {
    invariant fallbacks.size == i
      and always_fall_back(fallbacks)
      and are_fallbacks(fallbacks, chars)

    size = advance(chars, fallbacks, fallbacks[i - 1], chars[i])
    proof overlap_goes_on(chars[1..i], chars, fallbacks[i - 1], chars[i], size)
    fallbacks.push(size)
  }

  Pattern { matching, chars, fallbacks }
}

// Returns how many of `chars` match after one more code point, given how many did before it.
inline fn advance(chars: [Char], fallbacks: [Size], matched: Size, next: Char) -> Size {
  proved require chars.size > 0 and matched <= fallbacks.size and always_fall_back(fallbacks)
  proved require are_fallbacks(fallbacks, chars)
  claim result <= matched + 1
  claim is_longest_overlap(chars[..matched] + [next], chars, result)

  spec text = chars[..matched]
  var count = matched
  while count > 0 and (count == chars.size or chars[count] != next) {
    // No overlap that's longer than `count` goes on with `next`.
    invariant count <= matched and overlaps(text, chars, count)
    invariant every more in count + 1..min(matched + 1, chars.size) {
      not (overlaps(text, chars, more) and chars[more] == next)
    }

    decreases count

    // A shorter overlap lies inside this one, so the pattern alone says which there are.
    prove every less in 0..count {
      overlaps(text, chars, less) == overlaps(chars[1..count], chars, less)
    }

    count = fallbacks[count - 1]
  }

  if chars[count] == next { count + 1 } else { 0 }
}

fn Pattern.find_in(self, history: History, line: Int, edit hits: List<Span>) {
  proved require history.has_line(line) and are_apart(hits)
  proved require every hit in hits { hit.end.line < line }
  claim (old hits).is_prefix_of(hits) and are_apart(hits)
  claim every i in old hits.size..hits.size {
    is_match(history, hits[i], @chars, @matching) and hits[i].start.line == line
  }

  claim every span: Span {
    if is_match(history, span, @chars, @matching) and span.start.line == line {
      is_found(hits, span.start)
    }
  }

  text = history.line(line)
  var matched: Size = 0

  // No match that's still to come starts before `start`, and `count` code points have been read
  // since there. It only moves forward, so near matches can't make the search slow.
  var start = 0, count = 0
  spec var from = 0  // The search starts again here, after the last hit.
  for column, cell in text.cells {
    invariant 0 <= from <= start <= column and is_boundary(text.cells, start)
    invariant count == text.code_points(start, column).size

    // `matched` is the most of the query that the text so far ends with.
    invariant is_longest_overlap(keys_of_cells(text, from, column, @matching), @chars, matched)
    invariant every i in old hits.size..hits.size {
      is_match(history, hits[i], @chars, @matching) and hits[i].start.line == line
    }

    invariant if hits.size > old hits.size {
      hits[hits.size - 1].end == Position { line, column: from }
    }

    // Any match that isn't found yet is still to come.
    invariant every span: Span {
      if is_match(history, span, @chars, @matching) and span.start.line == line {
        is_found(hits, span.start) or (start <= span.start.column and column < span.end.column)
      }
    }

    proof count_is_bounded(text, start, column + 1)
    spec var keys = keys_of_cells(text, from, column, @matching)
    if cell.width != 0 {
      matched = advance(@chars, @fallbacks, matched, key_of(cell.code, @matching))
      spec keys = keys + [compared(cell.code, @matching)]
      count += 1
    }

    spec counted = count
    joined = text.joined.after(column)
    for done, code in joined {
      invariant count == counted + done
      invariant is_longest_overlap(
        keys + joined[..done].map(each => compared(each, @matching)),
        @chars,
        matched,
      )

      spec before = matched
      matched = advance(@chars, @fallbacks, matched, key_of(code, @matching))
      proof overlap_goes_on(
        keys + joined[..done].map(each => compared(each, @matching)),
        @chars,
        before,
        compared(code, @matching),
        matched,
      )
      count += 1
    }

    end = column + 1
    proof keys_of_one_more(text, from, column, @matching)
    prove is_longest_overlap(keys_of_cells(text, from, end, @matching), @chars, matched)
    prove count == text.code_points(start, end).size
    prove every span: Span {
      if is_match(history, span, @chars, @matching)
          and span.start.line == line
          and from <= span.start.column
          and span.end.column == end {
        overlaps(keys_of_cells(text, from, end, @matching), @chars, @chars.size)
      }
    } by {
      keys_join(text, from, span.start.column, end, @matching)
    }

    // A hit has to end where a character does, and start where one does.
    if matched < @chars.size or cell.width == 2 { continue }

    spec old_start = start
    (start, count) = skip_characters(text, start, end, count, @chars.size)
    prove every span: Span {
      if is_match(history, span, @chars, @matching)
          and span.start.line == line
          and old_start <= span.start.column
          and end <= span.end.column {
        start <= span.start.column and (end < span.end.column or count == @chars.size)
      }
    } by {
      if span.start.column < start {
        codes_join(text, span.start.column, end, span.end.column)
      } else if span.start.column <= end {
        codes_join(text, start, span.start.column, end)
      }
    }

    if count < @chars.size { continue }

    proof keys_join(text, from, start, end, @matching)
    prove keys_of_cells(text, start, end, @matching) == @chars
    hits.push(Span { start: Position { line, column: start }, end: Position { line, column: end } })
    (matched, start, count) = (0, end, 0)
    spec from = end
  }
}

// There are `count` code points from `start` up to `end`. This skips characters until at most
// `wanted` are left, and returns the new start and count.
fn skip_characters(line: Line, start: Int, end: Int, count: Int, wanted: Size) -> (Int, Int) {
  proved require 0 <= start <= end and is_boundary(line.cells, end)
  proved require count == line.code_points(start, end).size
  claim start <= result.0 <= end and is_boundary(line.cells, result.0)
  claim result.1 == line.code_points(result.0, end).size and result.1 <= wanted
  claim every skipped in start..result.0 {
    if is_boundary(line.cells, skipped) { line.code_points(skipped, end).size > wanted }
  }

  var left = count
  for column in start..end {
    // `left` counts the code points that haven't been skipped.
    invariant left == line.code_points(column, end).size

    proof codes_join(line, column, column + 1, end)
    is_start = line.cells[column].width != 0
    if is_start and left <= wanted { return (column, left) }
    left -= Int(is_start) + line.joined.after(column).size
  }

  (end, 0)
}
