# Notes

## Open questions about the spec
- **Should the demo take back a character whose joined code point is too long?** The ticket only has
  cases where the first code point is. With a limit of 4 cells, `abcd` and U+0301 leave `abcd`. For
  now what was written stays, and only the rest of that character is discarded.

## Rules that must always hold
1. Resizing never changes the text that my selection copies.
2. A wide character is never split: not between rows, not by an overwrite, and not by a selection.
3. Copied text has a line break only where a line ended, and never where it wrapped.
4. History is dropped only in whole lines, oldest first. It stays within its limits, and loses no more
   than it must unless I clear it. Each joined code point counts as one cell, for as long as it's kept.
5. A bookmark stays with its line, and says that it's gone exactly when that line has been dropped.
6. The rows show all of the text, once and in order, and none is wider than the window.
7. What I was reading stays on the screen when the window is resized or more output arrives. So does
   any position that I scroll to, other than the end, until I scroll again or its line is dropped.
8. A line holds the characters and styles that were written to it, and ends only when it's told to.
9. The rows show as selected just what's copied from them, line feeds included, and that's all of
   what I selected that's still there.
10. A search finds the query's text and nothing else, and skips a match only if it overlaps a hit.
11. A character's code points stay together: no wrap, resize, selection, search hit or overwrite
    parts them, or moves one to another character.
12. Text leaves the same line whether it's written at once or in pieces cut anywhere, if none of
    those writes is refused.
13. Clearing the scrollback never changes what the window shows.
14. Text that was removed can never be shown, copied or found again, whatever is resized or scrolled.
15. Clearing never cuts a line. One that wraps into the window stays whole, even if it's private.
16. A character that the demo discards as too long leaves none of its code points behind.

## Other rules that a user would notice
- Scrolling to a position follows the output only if that's at or past the end of the current line.
  Any other is held, even if the window is then at the bottom, or doesn't move. Output may move a held
  position up the window, but no further than the top row.
- Scrolling by rows follows the output if it ends at the bottom, even if the window was there already.
- When the line being read is dropped, the window shows the oldest line, and doesn't follow output.
- A resize never starts or stops following the output, even if it brings the last row into view.
- Clearing the scrollback drops each line that's wholly above the window, wherever that's scrolled to,
  and returns how many rows they took. It never starts or stops following the output.
- The demo's command for clearing says how many rows stayed above the window, whenever any did.
- Cleared lines are like any that were dropped. Line numbers, bookmark ids and the limits carry on.
- A selection stays on its cells. If they're overwritten, or erased and written again, it copies the
  new text. If some of its lines are dropped, it copies the rest.
- Copied text keeps a line's trailing spaces, if the terminal wrote them.
- A line has one bookmark at most. Marking it again moves that bookmark, and erasing doesn't.
- A selected character is copied with all of its code points, even those that joined it later.
- A search hit is whole characters whose code points, in order, are exactly the query's. A near match
  that starts or ends inside a character is no hit, and hides no other.
- A search composes and decomposes nothing, so U+00E9 matches neither `e` nor `e` with U+0301 joined.
  Ignoring case folds each code point, joined ones too, so `ß` doesn't match `ss`.
- A tab is the only control character that can be written. It takes the 1 or 2 cells that it's given,
  and never 0. Spaces that fill the rest of a tab stop are copied too.
- U+2028 and U+2029 are refused at any width, since they'd be pasted as line breaks.
- A code point of width 0 joins the character before it, after any that have joined already. It takes
  no column, and its style is ignored. The terminal alone decides what has width 0.
- A write that begins with one joins it to the character that ends at the write's column, and it
  replaces nothing. It never joins across a line's ending.
- A write is refused as a bad character if there's nothing to join (at column 0, in the middle of a
  wide character or beyond the line's end), or if a character would get more than 30 joined code
  points. That comes before being too long, and after a negative column, which is a bad position.
- A character that's overwritten or erased loses its joined code points. The space that's left from
  half of a wide character has none.
- A write is refused as too long if the line that the whole of it would leave is over the limit on
  cells. The terminal chooses whether to end the line or discard the output. If it discards a
  character, it should discard all that would have joined it.
- A window of one column is refused. The terminal should ask for two, and clip.
- In a huge line of wide characters, one overwrite can cost as much as rewrapping that line. That's
  a documented limit, and README.md gives the way round.
- In the demo, a sequence that begins `ESC[` runs to its first character from `@` to `~`, even if it
  arrives in pieces. None of it becomes text, and one that the demo doesn't know does nothing.
- The demo's style is one number, which `ESC[nm` sets. In a list such as `01;34`, the last text color
  or reset counts. It doesn't know a list with a color from a larger palette, such as `38;5;31`.
- In the demo, `ESC[K` erases from the cursor, and `ESC[2K` from where a carriage return would go.
  `ESC[1K` turns the characters from there through the cursor's into spaces of style 0, and never
  lengthens the line. None moves the cursor. What would have joined an erased character is discarded.
