# Reviews

## 2027-01-06, at f06aaed

**No bug found.**

### What was tried
All of it was from C or C++, against the library that `stet release` builds.
- 100,000 random sessions of 250 calls, compared after every call with a new model. They mixed
  narrow, wide, joined and bad characters, tiny limits, the smallest and largest integers, resizing,
  scrolling, selecting, bookmarks, searching and clearing. 400 of them also ran clean under valgrind.
- Ignoring case, both ways round, for each of the 1,426 code points that Python folds to one other.
  Queries that are empty, hold a line feed or aren't UTF-8.
- 200,000 lines, plain and accented, resized, searched, copied and cleared. A million clears. A line of
  4 million cells with near matches of a million, and marks added and removed at both of its ends.
- Four threads that share a buffer under a lock, the README's program, and the demo with odd output.

### Known gaps, for the owner to decide
README.md or NOTES.md names each of these. They're listed, worst first, since each could hurt a user.

1. **Clearing keeps private text that's above the window, if its line wraps into the window.** At 10
   columns by 3 rows, write `pw=hunter2 and more`, `ok` and `$`. The window starts at ` and more`.
   Clearing returns 0, a search still finds `hunter2`, and widening to 20 columns shows it again. At
   80 by 24, after one line of 100,000 cells (a minified file, say), all 1,228 rows above the window
   stay. The ticket asks for every row above the window to go, and SPEC.md for whole lines only, so
   this is NOTES.md's open question. The demo, which terminals will copy, doesn't warn the user.
2. **Cleared text stays in the process's memory.** Print `the password is hunter2` in the demo's
   terminal, push it above the window, and clear. A scan of the heap found `hunter2` twice.
3. **A selection can come back with other text.** Select `ls -l` and erase it: nothing is selected.
   Append `rm -r x`, and the copy is `rm -r`. The owner has already accepted this rule.
4. **The slow overwrite doesn't need a line of wide characters,** though README.md and NOTES.md say
   that's where it happens. Write a million of `a`, and overwrite them from column 0 with `本`, one at
   a time. That took 1.6 s at 81 columns and 14 s at 21 (the documented case took 6 s there), and was
   stopped after 100 s at 3. In runs of 4,000 it took under 0.3 s.
5. **Memory can pass the README's worst figure.** With a limit of 600,000 cells and 2 columns, write
   two lines that each fill the limit and end in a mark. That took 113 bytes a cell, and README.md
   gives 96. With `INT64_MAX` as the limit on cells, one overwrite at column 2^62 aborts.
6. **Discarding a refused character can move its mark to another.** In the demo's terminal with a
   limit of 4 cells, write `abc`, U+1F44D and U+1F3FD. The emoji is refused as too long, and its skin
   tone joins the `c`. NOTES.md offers discarding, and doesn't say to discard what would have joined.
7. **Invisible characters reach the clipboard.** Write `a`, U+202E at width 0, and `b`. The copy has
   the U+202E, which can reverse how pasted text reads.

### What's called proved
These two slips were made in a scratch copy. Each left all 284 claims proved, and failed the tests, so
README.md now lists both rules as only tested.
- `end_line` resets the window to 80 columns, or to 24 rows.
- A character may have only 3 joined code points, in place of 30.
