// The terms that a search's claims use. None of this runs.

part of search

// ---- What a search finds ----

// What's compared in place of a code point. Case is ignored by Unicode's simple case folding.
spec fn compared(char: Char, matching: Matching) -> Char {
  if matching is :exact { char } else { unicode.fold_char(char) }
}

pub spec fn keys_of_query(query: Str, matching: Matching) -> [Char] {
  query.char_list().map(char => compared(char, matching))
}

spec fn keys_of_cells(line: Line, start: Int, end: Int, matching: Matching) -> [Char] {
  line.code_points(start, end).map(code => compared(code, matching))
}

// Says that the span is whole characters from one line, and that their code points are the query's
// `keys`.
pub spec fn is_match(history: History, span: Span, keys: [Char], matching: Matching) -> Bool {
  is_kept(history, span)
    and span.start.line == span.end.line
    and keys_of_cells(history.line(span.start.line), span.start.column, span.end.column, matching)
      == keys
}

// Says that the spans are in order, and that none overlaps the next.
pub spec fn are_apart(hits: [Span]) -> Bool {
  every i in 1..hits.size { hits[i - 1].end <= hits[i].start }
}

// Says that the match that starts at `position` is a hit, or was passed over since it overlaps one.
pub spec fn is_found(hits: [Span], position: Position) -> Bool {
  any hit in hits { hit.start <= position < hit.end }
}

// ---- A pattern's fallbacks ----

// Says that `text` ends with the first `count` of `chars`.
spec fn overlaps(text: [Char], chars: [Char], count: Int) -> Bool {
  0 <= count <= min(text.size, chars.size) and text[text.size - count..] == chars[..count]
}

spec fn is_longest_overlap(text: [Char], chars: [Char], count: Int) -> Bool {
  overlaps(text, chars, count)
    and every more in count + 1..chars.size + 1 { not overlaps(text, chars, more) }
}

// Says that `fallbacks[i]` is the size of the longest start of `chars` that also ends
// `chars[1..=i]`.
spec fn are_fallbacks(fallbacks: [Size], chars: [Char]) -> Bool {
  fallbacks.size <= chars.size
    and every i, size in fallbacks { is_longest_overlap(chars[1..i + 1], chars, size) }
}

spec fn always_fall_back(fallbacks: [Size]) -> Bool {
  every i, size in fallbacks { size <= i }
}

// ---- Scanning a line ----

// Says that the cells from `start` up to `end` are whole characters with the pattern's code points.
spec fn Pattern.matches(self, line: Line, start: Int, end: Int) -> Bool {
  start < end
    and is_boundary(line.cells, start)
    and is_boundary(line.cells, end)
    and keys_of_cells(line, start, end, @matching) == @chars
}

// Says that `matched` is the most of the pattern that the cells from `from` up to `end` end with.
spec fn Pattern.has_matched(self, line: Line, from: Int, end: Int, matched: Int) -> Bool {
  is_longest_overlap(keys_of_cells(line, from, end, @matching), @chars, matched)
}

// Says that if `before` of the pattern's code points had matched, `after` do once `codes` are read.
spec fn Pattern.goes_on_to(self, before: Int, codes: [Char], after: Int) -> Bool {
  0 <= before <= @chars.size
    and is_longest_overlap(
      @chars[..before] + codes.map(code => compared(code, @matching)),
      @chars,
      after,
    )
}

// Says that each match from `from` on starts in the tail or later, and ends after `column`.
spec fn Pattern.has_missed_nothing(self, line: Line, from: Int, tail: Tail, column: Int) -> Bool {
  every start: Int, end: Int {
    if from <= start and @matches(line, start, end) { tail.start <= start and column < end }
  }
}

// Says that this is what `earlier` becomes by reading the code points.
spec fn Scan.has_read(self, earlier: Scan, pattern: Pattern, codes: [Char]) -> Bool {
  pattern.goes_on_to(earlier.matched, codes, @matched)
    and @tail.start == earlier.tail.start
    and @tail.code_count == earlier.tail.code_count + codes.size
}

spec fn Tail.ends_at(self, line: Line, end: Int) -> Bool {
  @start <= end
    and is_boundary(line.cells, @start)
    and @code_count == line.code_points(@start, end).size
}

// Says that this is the longest end of `whole` that has at most `wanted` code points.
spec fn Tail.is_trimmed(self, whole: Tail, line: Line, end: Int, wanted: Int) -> Bool {
  whole.start <= @start
    and @ends_at(line, end)
    and @code_count <= wanted
    and every skipped in whole.start..@start {
      if is_boundary(line.cells, skipped) { line.code_points(skipped, end).size > wanted }
    }
}
