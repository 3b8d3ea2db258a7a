import ./helpers { history_of }
import ./line { Character }

// Returns each hit's line, start and end.
fn found(text: Str, query: Str, matching: Matching = :exact) -> List<(Int, Int, Int)> {
  history = history_of(text)
  hits = find_all(history, query, matching, history.first_line, history.current_line)
  hits.map(hit => (hit.start.line, hit.start.column, hit.end.column))
}

test "hits are in order, and their columns count cells" {
  expect found("日本 x\n\nx本 x", "本 x") == [(0, 2, 6), (2, 1, 5)]
  expect found("a日", "日") == [(0, 1, 3)]
}

test "hits don't overlap, and a false start doesn't hide one" {
  expect found("aaaaa", "aa") == [(0, 0, 2), (0, 2, 4)]
  expect found("aabaabaaab", "aabaaab") == [(0, 3, 10)]
}

test "nothing is found across the end of a line, or for an empty query" {
  expect found("ab\ncd", each("bc", "b\nc", "")) == []
}

test "nothing is found in a line that was dropped" {
  expect found("x" + "\n".repeat(100) + "x", "x") == [(100, 0, 1)]
}

test "case can be ignored, in any alphabet" {
  expect found("Error ÉTÉ", each("eRROR", "été")) == []
  expect found("Error ÉTÉ", "eRROR", :ignore_case) == [(0, 0, 5)]
  expect found("Error ÉTÉ", "été", :ignore_case) == [(0, 6, 9)]
}

// The plain version tries every column, and starts again after each hit.
fn found_plainly(text: [Char], query: [Char]) -> List<(Int, Int, Int)> {
  var hits = List<(Int, Int, Int)>(), at = 0
  while at + query.size <= text.size {
    if text[at..at + query.size] == query {
      hits.push((0, cells_in(text[..at]), cells_in(text[..at + query.size])))
      at += query.size
    } else {
      at += 1
    }
  }

  hits
}

fn cells_in(text: [Char]) -> Int { text.size + text.count(char => char == '日') }

// Returns the text of this size whose wide characters are where `bits` has a 1.
fn word(size: Int, bits: Int) -> Text {
  List.filled_by(size, i => if (bits >> i) % 2 == 1 { "日" } else { "a" }).join("")
}

test "every short query finds what a plain search does, in every short line" {
  size = each(1..=5)
  for query_bits in 0..1 << size {
    query = word(size, query_bits)
    for text_bits in 0..1 << 8 {
      text = word(8, text_bits)
      expect found(text, query) == found_plainly(text.char_list(), query.char_list())
    }
  }
}

test "a hit is whole characters, and nothing is composed or decomposed" {
  text = "e\u{301}e\u{301}e"
  expect found(text, "e") == [(0, 2, 3)]
  expect found(text, "e\u{301}") == [(0, 0, 1), (0, 1, 2)]
  expect found(text, "E\u{301}", :ignore_case) == [(0, 0, 1), (0, 1, 2)]
  expect found(text, "e\u{301}e") == [(0, 1, 3)]
  expect found(text, each("\u{301}", "\u{e9}")) == []
}

test "a joined emoji is found whole, and not by its parts" {
  text = "ab\u{1f469}\u{200d}\u{1f4bb}c"
  expect found(text, "\u{1f469}\u{200d}\u{1f4bb}") == [(0, 2, 4)]
  expect found(text, each("\u{1f469}", "\u{1f4bb}")) == []
}

test "ignoring case folds joined code points too" {
  expect found("α\u{345}", "ΑΙ", :ignore_case) == [(0, 0, 1)]
  expect found("α\u{345}", "αι") == []
}

// Each digit in base 6 is `a` or `b`, at a width of 0, 1 or 2. So the same code point can start one
// character and join another.
fn mixed(size: Int, digits: Int) -> List<Character> {
  List.filled_by(size, i => {
    digit = digits / 6.pow(i) % 6
    Character { style: 0, code: u32(97 + digit % 2), width: u8(digit / 2) }
  })
}

// The plain version tries each run of code points that has no part of a character outside it.
fn found_plainly_in(text: [Character], query: [u8]) -> List<(Int, Int)> {
  var hits = List<(Int, Int)>(), at = 0
  while at + query.size <= text.size {
    end = at + query.size
    is_whole = text[at].width != 0 and text.get(end)?.width != 0
    if is_whole and text[at..end].map(each => u8(each.code)) == query {
      hits.push((text[..at].sum(each => Int(each.width)), text[..end].sum(each => Int(each.width))))
      at = end
    } else {
      at += 1
    }
  }

  hits
}

test "a near match hides no hit, in any short line" {
  set_time_limit(120s)
  query = each("a", "aa", "ab", "aaa", "aab", "aba", "abab")
  for digits in 0..6.pow(6) {
    text = mixed(6, digits)
    if text[0].width == 0 { continue }

    var history = history_of("")
    _ = history.overwrite(0, text)
    hits = find_all(history, query, :exact, 0, 0)
    expect hits.map(hit => (hit.start.column, hit.end.column)) == found_plainly_in(text, query)
  }
}
