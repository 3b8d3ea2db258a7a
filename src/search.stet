// Finds text in the history's lines, by the Knuth-Morris-Pratt method. It takes time in proportion
// to the text, even where a program has printed one character a million times.
//
// This file has the code. What its claims mean, such as `is_match`, is in specs/search.stet.

part specs/search, proofs/search

import unicode

import ./history { History, Position }
import ./line { Line, is_boundary }
import ./selection { Span, is_kept }

// Whether a search tells capital letters from small ones.
pub type Matching = exact | ignore_case

type Pattern { matching: Matching, chars: List<Char>, fallbacks: List<Size> }
  claim @fallbacks.size == @chars.size > 0 and always_fall_back(@fallbacks)
  claim are_fallbacks(@fallbacks, @chars)

// A search partway through a line. `matched` is how many of the pattern's code points the text that
// it has read ends with.
type Scan { matched: Size, tail: Tail }

// The last cells that a scan has read, from column `start` on, and how many code points they have.
// A match's size is in code points, so this is how its first column is found. The start only moves
// forward, so near matches can't make the search slow.
type Tail { start: Int, code_count: Int }

// Returns the hits in the lines from `first_line` to `last_line`.
pub fn find_all(
  history: History,
  query: Str,
  matching: Matching,
  first_line: Int,
  last_line: Int,
) -> List<Span> {
  proved require history.first_line <= first_line and last_line <= history.current_line
  spec keys = keys_of_query(query, matching)

  claim are_apart(result)
  claim every hit in result {
    is_match(history, hit, keys, matching) and first_line <= hit.start.line <= last_line
  }

  claim every span: Span {
    if is_match(history, span, keys, matching) and first_line <= span.start.line <= last_line {
      is_found(result, span.start)
    }
  }

  var hits = List<Span>()
  if query.is_empty() { return hits }

  pattern = Pattern.new(query, matching)
  for line in first_line..=last_line { pattern.find_in(history, line, edit hits) }
  hits
}

fn key_of(char: Char, matching: Matching) -> Char {
  claim result == compared(char, matching)

  if matching is :exact { return char }
  if u32(char) < 0x80 { char.lower_ascii() } else { unicode.fold_char(char) }
}

fn Pattern.new(query: Str, matching: Matching) -> Pattern {
  proved require not query.is_empty()
  claim result.matching == matching and result.chars == keys_of_query(query, matching)

  chars = query.char_list().map(char => key_of(char, matching))
  var fallbacks: List<Size> = [0]
  for i in 1..chars.size {
    invariant fallbacks.size == i
      and always_fall_back(fallbacks)
      and are_fallbacks(fallbacks, chars)

    size = advance(chars, fallbacks, fallbacks[i - 1], chars[i])
    proof overlap_goes_on(chars[1..i], chars, fallbacks[i - 1], [chars[i]], size)
    fallbacks.push(size)
  }

  Pattern { matching, chars, fallbacks }
}

// Returns how many of `chars` match after one more code point, given how many did before it.
inline fn advance(chars: [Char], fallbacks: [Size], matched: Size, next: Char) -> Size {
  proved require chars.size > 0 and matched <= fallbacks.size and always_fall_back(fallbacks)
  proved require are_fallbacks(fallbacks, chars)
  claim result <= matched + 1
  claim is_longest_overlap(chars[..matched] + [next], chars, result)

  spec text = chars[..matched]
  var count = matched
  while count > 0 and (count == chars.size or chars[count] != next) {
    // No overlap that's longer than `count` goes on with `next`.
    invariant count <= matched and overlaps(text, chars, count)
    invariant every more in count + 1..min(matched + 1, chars.size) {
      not (overlaps(text, chars, more) and chars[more] == next)
    }

    decreases count

    // A shorter overlap lies inside this one, so the pattern alone says which there are.
    prove every less in 0..count {
      overlaps(text, chars, less) == overlaps(chars[1..count], chars, less)
    }

    count = fallbacks[count - 1]
  }

  if chars[count] == next { count + 1 } else { 0 }
}

// Adds the hits that are in one line.
fn Pattern.find_in(self, history: History, line: Int, edit hits: List<Span>) {
  proved require history.has_line(line) and are_apart(hits)
  proved require every hit in hits { hit.end.line < line }
  claim (old hits).is_prefix_of(hits) and are_apart(hits)
  claim every i in old hits.size..hits.size {
    is_match(history, hits[i], @chars, @matching) and hits[i].start.line == line
  }

  claim every span: Span {
    if is_match(history, span, @chars, @matching) and span.start.line == line {
      is_found(hits, span.start)
    }
  }

  text = history.line(line)
  var from = 0  // The search starts again after each hit.
  while from < text.cells.size {
    invariant is_boundary(text.cells, from) and (old hits).is_prefix_of(hits) and are_apart(hits)
    invariant every hit in hits { hit.end <= Position { line, column: from } }
    invariant every i in old hits.size..hits.size {
      is_match(history, hits[i], @chars, @matching) and hits[i].start.line == line
    }

    // Any match that isn't found yet is still to come.
    invariant every span: Span {
      if is_match(history, span, @chars, @matching) and span.start.line == line {
        is_found(hits, span.start) or from <= span.start.column
      }
    }

    decreases text.cells.size - from

    (start, end) = @first_match(text, from) else return
    hits.push(Span { start: Position { line, column: start }, end: Position { line, column: end } })
    from = end
  }
}

// Returns the start and end of the line's first match that starts at or after `from`.
inline fn Pattern.first_match(self, line: Line, from: Int) -> (Int, Int)? {
  proved require is_boundary(line.cells, from)
  claim if result is some((start, end)) { from <= start and @matches(line, start, end) }
  claim every start: Int, end: Int {
    if from <= start and @matches(line, start, end) { result is some(first) and first.0 <= start }
  }

  var scan = Scan { matched: 0, tail: Tail { start: from, code_count: 0 } }
  for column in from..line.cells.size {
    // The scan is right about the cells that it has read, and no match has ended in them.
    invariant @has_matched(line, from, column, scan.matched)
    invariant from <= scan.tail.start and scan.tail.ends_at(line, column)
    invariant @has_missed_nothing(line, from, scan.tail, column)

    proof cell_is_read(self, line, from, scan.tail, column, scan.matched)
    scan.read_cell(self, line, column)

    // A match has to end where a character does, and start where one does.
    if scan.matched < @chars.size or line.cells[column].width == 2 { continue }

    end = column + 1
    proof trimming_finds_the_start(self, line, from, scan.tail, end)
    scan.tail = scan.tail.trimmed(line, end, @chars.size)
    if scan.tail.code_count == @chars.size { return (scan.tail.start, end) }
  }

  none
}

// Reads the cell's own code point, unless it's the right half of a wide character, and then those
// that are joined after it.
inline fn Scan.read_cell(edit self, pattern: Pattern, line: Line, column: Int) {
  proved require 0 <= column < line.cells.size and @matched <= pattern.chars.size
  proved require @tail.code_count + line.code_points_at(column).size <= Int.max_value()
  claim @has_read(old self, pattern, line.code_points_at(column))

  cell = line.cells[column]
  if cell.width != 0 { @read(pattern, cell.code) }

  spec own = if cell.width == 0 { [] } else { [cell.code] }
  joined = line.joined.after(column)
  for done, code in joined {
    invariant @has_read(old self, pattern, own + joined[..done])

    proof one_more_code(pattern, old @matched, own + joined[..done], @matched, code)
    @read(pattern, code)
  }
}

inline fn Scan.read(edit self, pattern: Pattern, code: Char) {
  proved require @matched <= pattern.chars.size and @tail.code_count < Int.max_value()
  claim @has_read(old self, pattern, [code])

  @matched = advance(pattern.chars, pattern.fallbacks, @matched, key_of(code, pattern.matching))
  @tail.code_count += 1
}

// Skips characters at the start of a tail that runs up to `end`, until at most `wanted` code points
// are left.
fn Tail.trimmed(self, line: Line, end: Int, wanted: Size) -> Tail {
  proved require @ends_at(line, end) and is_boundary(line.cells, end)
  claim result.is_trimmed(self, line, end, wanted)

  var code_count = @code_count
  for start in @start..end {
    invariant code_count == line.code_points(start, end).size

    proof codes_join(line, start, start + 1, end)
    starts_character = line.cells[start].width != 0
    if starts_character and code_count <= wanted { return Tail { start, code_count } }
    code_count -= Int(starts_character) + line.joined.after(start).size
  }

  Tail { start: end, code_count: 0 }
}
