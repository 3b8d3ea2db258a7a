# Reviews

## 2027-01-06, at f06aaed

**No bug found.**

### What was tried
All of it was from C or C++, against the library that `stet release` builds.
- 100,000 random sessions of 250 calls, compared after every call with a new model. They mixed
  narrow, wide, joined and bad characters, tiny limits, the smallest and largest integers, resizing,
  scrolling, selecting, bookmarks, searching and clearing. 400 of them also ran clean under valgrind.
- Ignoring case, both ways round, for each of the 1,426 code points that Python folds to one other.
  Queries that are empty, hold a line feed or aren't UTF-8.
- 200,000 lines, plain and accented, resized, searched, copied and cleared. A million clears. A line of
  4 million cells with near matches of a million, and marks added and removed at both of its ends.
- Four threads that share a buffer under a lock, the README's program, and the demo with odd output.

### Known gaps, for the owner to decide
README.md or NOTES.md names each of these. They're listed, worst first, since each could hurt a user.

1. **Clearing keeps private text that's above the window, if its line wraps into the window.** At 10
   columns by 3 rows, write `pw=hunter2 and more`, `ok` and `$`. The window starts at ` and more`.
   Clearing returns 0, a search still finds `hunter2`, and widening to 20 columns shows it again. At
   80 by 24, after one line of 100,000 cells (a minified file, say), all 1,228 rows above the window
   stay. The ticket asks for every row above the window to go, and SPEC.md for whole lines only, so
   this is NOTES.md's open question. The demo, which terminals will copy, doesn't warn the user.
2. **Cleared text stays in the process's memory.** Print `the password is hunter2` in the demo's
   terminal, push it above the window, and clear. A scan of the heap found `hunter2` twice.
3. **A selection can come back with other text.** Select `ls -l` and erase it: nothing is selected.
   Append `rm -r x`, and the copy is `rm -r`. The owner has already accepted this rule.
4. **The slow overwrite doesn't need a line of wide characters,** though README.md and NOTES.md say
   that's where it happens. Write a million of `a`, and overwrite them from column 0 with `本`, one at
   a time. That took 1.6 s at 81 columns and 14 s at 21 (the documented case took 6 s there), and was
   stopped after 100 s at 3. In runs of 4,000 it took under 0.3 s.
5. **Memory can pass the README's worst figure.** With a limit of 600,000 cells and 2 columns, write
   two lines that each fill the limit and end in a mark. That took 113 bytes a cell, and README.md
   gives 96. With `INT64_MAX` as the limit on cells, one overwrite at column 2^62 aborts.
6. **Discarding a refused character can move its mark to another.** In the demo's terminal with a
   limit of 4 cells, write `abc`, U+1F44D and U+1F3FD. The emoji is refused as too long, and its skin
   tone joins the `c`. NOTES.md offers discarding, and doesn't say to discard what would have joined.
7. **Invisible characters reach the clipboard.** Write `a`, U+202E at width 0, and `b`. The copy has
   the U+202E, which can reverse how pasted text reads.

### What's called proved
These two slips were made in a scratch copy. Each left all 284 claims proved, and failed the tests, so
README.md now lists both rules as only tested.
- `end_line` resets the window to 80 columns, or to 24 rows.
- A character may have only 3 joined code points, in place of 30.

## 2027-01-06, second review, at 7272d23

**No bug found.** This one looked where the first didn't, and didn't go over what's called proved.

### What was tried
All of it was from C, against the library that `stet release` builds.
- Linking: the demo and hosts/c/test.c at -O0, with LTO, static, hardened, and with the address and
  undefined-behavior sanitizers. The demo in a shared object, and with the header in two files.
- Hosts: eight threads with a buffer each, eight reading one buffer, a buffer handed through 2,000
  threads, `fork`, a coroutine, buffers moved by `memcpy`, null slices and junk in a struct's padding.
- All 1,111,998 code points that can be written, copied and found. 4,180 cased letters, each searched
  for among them all and compared with Go's folding. No match was missed, and the only extras were
  seven case pairs that Go's Unicode 15.0 tables don't have, such as U+FB05 and U+FB06.
- Time at limits around each power of two up to a million lines, redrawing the end of a huge line,
  and overwriting a million cells of mixed widths at 40 to 120 columns (3 s at worst).
- Memory over 8 million mixed lines with resizes and clears, and in lines that were long and then
  erased. It didn't creep or leak.
- More than 2^32 lines and bookmarks, and a copy of more than 2^31 bytes.
- The demo's carriage return around wraps and resizes, and escape codes that real programs print.

### More gaps, for the owner to decide
Each follows from a rule that's written down, but could hurt a user. The worst is first. The buffer
has 100 lines and 1,000 cells, 10 columns by 3 rows, and "the six lines" are the ticket's.

1. **A search hit in the last screenful doesn't stay on the screen.** Write the six lines, scroll to
   the top, and `scroll_to` line 3. The window now follows the output, so one more line takes `four`
   off the screen, and so does narrowing to 3 columns. README.md says that such a scroll follows, but
   a user would expect rule 7, and no call holds the window there.
2. **A window that isn't following can still move with the output.** Write the six lines, scroll up 1,
   and resize to 6 rows, which shows all six. Write two more lines: `one` and `two` scroll off, while
   `is_following` is false throughout. Only `three`, the old top row, is held. The header says that
   `is_following` is "whether the window moves down to show new output".
3. **One write can drop the whole history.** Write `one` and `two` and end both, then overwrite
   column 999 with `x`. Both lines are dropped to make room for the gap, and erasing doesn't bring
   them back. That's rule 4, but a terminal has to bound the columns that output can ask for.
4. **A copied line feed isn't highlighted.** Write `rm x` and `$` as two lines. Selecting to line 0,
   column 4 or to line 1, column 0 highlights the same cells, but the second copies a line feed, which
   can run the command when it's pasted. A `Row` doesn't show that, though `selection` does.
5. **A search misses text that looks the same.** After U+26A0 with U+FE0F joined (the warning emoji),
   a search for U+26A0 finds nothing. Nor does `cafe` with U+0301 find `café`. NOTES.md has both rules.
6. **The demo garbles common escape codes** that are beyond the few it names. `downloading 99%`,
   `ESC[2K`, a carriage return and `done` leave `doneloading 99%`. `ESC[1K` erases to the right of the
   cursor, in place of the left. `ESC[01;34msrc`, as `ls` prints it, leaves `34msrc`.
7. **Clearing doesn't give back the room of one huge line.** With limits of 10,000 lines and 5 million
   cells, write a line of 4 million cells that ends in a mark, then a million short lines, and clear.
   162 MB is still held for one screenful. README.md says it's kept until the buffer is freed.
