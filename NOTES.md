# Notes

## Rules that must always hold
1. Resizing never changes the text that my selection copies.
2. A character stays whole. No wrap, resize, selection, search hit or overwrite splits a wide one,
   parts its code points, or moves one of them to another character. Nor does the demo, when it
   discards output as too long.
3. Copied text has a line break only where a line ended, and never where it wrapped.
4. History is dropped only in whole lines, oldest first. So even clearing keeps all of a line that
   wraps into the window, however private it is.
5. History stays within its limits, and loses no more than it must unless I clear it. Each joined code
   point counts as one cell, for as long as it's kept.
6. Text that was removed can never be shown, copied or found again, whatever is resized or scrolled.
7. A bookmark stays with its line, and says that it's gone exactly when that line has been dropped.
8. The rows show all of the text, once and in order, and none is wider than the window.
9. What I was reading stays on the screen when the window is resized or more output arrives. So does
   any position that I scroll to, other than the end, until I scroll again or its line is dropped.
10. Clearing the scrollback never changes what the window shows.
11. A line holds the characters and styles that were written to it, and ends only when it's told to.
    It's the same whether they came at once or in pieces cut anywhere, if no write was refused.
12. The rows show as selected just what's copied from them, line feeds included, and that's all of
    what I selected that's still there.
13. A search finds the query's text and nothing else, and skips a match only if it overlaps a hit.

## Other rules that a user would notice

### The library
- When the line being read is dropped, the window shows the oldest line, and doesn't follow output.
- A resize never starts or stops following the output, even if it brings the last row into view.
- Copied text keeps the spaces that the terminal wrote, even at a line's end or after a tab. It also
  has the code points that joined a character after it was selected.
- A line has one bookmark at most, and erasing doesn't move it.
- A search composes and decomposes nothing, so U+00E9 matches neither `e` nor `e` with U+0301 joined.
  Ignoring case folds each code point, joined ones too, so `ß` doesn't match `ss`.
- A tab is the only control character that can be written. It takes the 1 or 2 cells that it's given.
- A code point of width 0 replaces nothing. It has nothing to join at column 0, in the middle of a
  wide character or beyond the line's end, so it never joins across a line's ending.
- If several things are wrong with a write, a negative column is reported first, then a bad character,
  and then a line that's too long.

### The demo
- If a character's first code point is too long, all of that character is discarded. If only a joined
  one is, what was written stays, and the rest of that character is discarded.
- A sequence that begins `ESC[` runs to its first character from `@` to `~`, even if it arrives in
  pieces. None of it becomes text.
- A style is one number, which `ESC[nm` sets. In a list such as `01;34`, the last text color or reset
  counts. A list with a color from a larger palette, such as `38;5;31`, does nothing.
- `ESC[K` erases from the cursor, and `ESC[2K` from where a carriage return would go. `ESC[1K` turns
  the characters from there through the cursor's into spaces of style 0, and never lengthens the line.
  None moves the cursor. What would have joined an erased character is discarded.
