// The lemmas behind the search's claims.

part of search

proof fn longer_overlap(text: [Char], chars: [Char], count: Int, next: Char) {
  require 0 <= count < chars.size
  claim overlaps(text + [next], chars, count + 1)
    == (overlaps(text, chars, count) and chars[count] == next)
}

// The longest overlap stands for all of the text so far, whatever character comes next.
proof fn overlap_goes_on(text: [Char], chars: [Char], count: Int, next: Char, new_count: Int) {
  require is_longest_overlap(text, chars, count)
  require is_longest_overlap(chars[..count] + [next], chars, new_count)
  claim is_longest_overlap(text + [next], chars, new_count)

  prove every size in 1..chars.size + 1 {
    overlaps(text + [next], chars, size) == overlaps(chars[..count] + [next], chars, size)
  } by {
    longer_overlap(text, chars, size - 1, next)
  }
}
