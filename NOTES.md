# Notes

## Open questions about the spec
- **What about one line that is longer than the whole history may be?** It can't be dropped in part,
  and breaking it would add a line break to copied text. So the write is refused, and the terminal
  chooses whether to end the line or discard the output.
- **What about a window that is one column wide?** A wide character would have to be split, so it's
  refused. The terminal should ask for two columns, and clip.
- **Are combining marks wanted?** The spec's characters are one or two cells wide, so a character
  here is one code point, and a width of 0 is refused. The terminal has to compose what it can.
- **Are U+2028 and U+2029 text?** They aren't controls, but Unicode makes them line breaks, and many
  editors paste them as such. So they're refused, to keep rule 3. The terminal can write a space.
- **Should a selection end when its text is replaced?** It stays on its cells. So if `ls -l` is
  selected, erased and followed by `rm -r x`, it copies `rm -r`. The other way is to clear it when
  one of its cells changes, which would lose a selection each time a prompt is redrawn.
- **Should a tab be wider than 2 cells?** It's 1 or 2 like any character. A terminal that fills the
  rest of a tab stop with spaces gets those spaces in copied text too.
- **Must every overwrite be fast?** In a huge line of wide characters, one can cost as much as
  rewrapping that line (see README.md). Putting that off until rows are read would cure it, but the
  calls that draw could then no longer take a `const` buffer.

## Rules that must always hold
1. Resizing never changes the text that my selection copies.
2. A wide character is never split: not between rows, not by an overwrite, and not by a selection.
3. Copied text has a line break only where a line ended, and never where it wrapped.
4. History stays within its limits by dropping whole lines, oldest first, and no more than it must.
5. A bookmark stays with its line, and says that it's gone exactly when that line has been dropped.
6. The rows show all of the text, once and in order, and none is wider than the window.
7. What I was reading stays on the screen when the window is resized or more output arrives.
8. A line holds the characters and styles that were written to it, and ends only when it's told to.
9. What's highlighted is what's copied, and that's all of what I selected that's still there.
10. A search finds the query's text and nothing else, and skips a match only if it overlaps a hit.

## Other rules that a user would notice
- When the line being read is dropped, the window shows the oldest line, and doesn't follow output.
- A resize never starts or stops following the output, even if it brings the last row into view.
- A selection stays on its cells. If they're overwritten, or erased and written again, it copies the
  new text. If some of its lines are dropped, it copies the rest.
- Copied text keeps a line's trailing spaces, if the terminal wrote them.
- A line has one bookmark at most. Marking it again moves that bookmark, and erasing doesn't.
- A search compares code points, so `é` doesn't match `e` or, ignoring case, `ß` match `ss`.
- A tab is the only control character that can be written. It takes the 1 or 2 cells that it's given.
