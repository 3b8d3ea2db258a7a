// The lemmas behind the search's claims.

part of search

// A shorter overlap lies inside a longer one, so the pattern alone says which there are.
proof fn shorter_overlap(text: [Char], chars: [Char], count: Int, less: Int) {
  require overlaps(text, chars, count) and 0 <= less < count
  claim overlaps(text, chars, less) == overlaps(chars[1..count], chars, less)

  prove text[text.size - less..] == chars[1..count][count - 1 - less..]
}

proof fn longer_overlap(text: [Char], chars: [Char], count: Int, next: Char) {
  require 0 <= count < chars.size
  claim overlaps(text + [next], chars, count + 1)
    == (overlaps(text, chars, count) and chars[count] == next)
}

// The longest overlap stands for all of the text so far, whatever character comes next.
proof fn overlap_goes_on(text: [Char], chars: [Char], count: Int, next: Char, new_count: Int) {
  require is_longest_overlap(text, chars, count)
  require is_longest_overlap(chars[..count] + [next], chars, new_count)
  claim is_longest_overlap(text + [next], chars, new_count)

  prove every size in 1..chars.size + 1 {
    overlaps(text + [next], chars, size) == overlaps(chars[..count] + [next], chars, size)
  } by {
    longer_overlap(text, chars, size - 1, next)
    longer_overlap(chars[..count], chars, size - 1, next)
    prove overlaps(text, chars, size - 1) == overlaps(chars[..count], chars, size - 1)
  }
}
