# scrollback

This library keeps a terminal's history, and rewraps it when the window changes width. The selection,
the bookmarks on prompts and the place that you were reading all stay with their text. It's written in
Stet, for a terminal that's written in C.

Your terminal parses escape codes and draws. It gives the library styled characters, line endings and
overwrites of the current line, and gets back visible rows, search hits and copied text. When the
history is full, the library drops its oldest lines.

## Try it

This program writes a line, selects it, and narrows the window. Save it as example.c in this folder.

```c
#include <stdio.h>
#include "scrollback.h"

static void show(const scrollback_Buffer *buffer) {
  scrollback_RowOrNone row;
  for (int y = 0; (row = scrollback_Buffer_visible_row(buffer, y)).is_some; y++) {
    // This text is all ASCII. The demo shows how to draw the rest of Unicode.
    for (size_t x = 0; x < row.value.cells.size; x++) putchar(row.value.cells.data[x].code);
    putchar('\n');
  }

  scrollback_Text copied = scrollback_Buffer_selected_text(buffer);
  printf("The selection copies \"%.*s\".\n", (int)copied.size, copied.data);
  scrollback_drop_Text(&copied);
}

int main(void) {
  scrollback_Limits limits = {.max_lines = 10000, .max_cells = 1000000};
  scrollback_BufferOrProblem made = scrollback_Buffer_new(&limits, 80, 24);
  if (made.kind != scrollback_BufferOrProblem_ok) return 1;
  scrollback_Buffer *buffer = &made.ok;

  for (const char *text = "hello, world"; *text; text++) {
    scrollback_Character character = {.code = *text, .width = 1};
    scrollback_CharacterSlice run = {&character, 1};
    if (scrollback_Buffer_append(buffer, run).kind != scrollback_NothingOrProblem_ok) return 1;
  }

  scrollback_Position start = scrollback_Buffer_start(buffer), end = scrollback_Buffer_end(buffer);
  scrollback_Buffer_select(buffer, &start, &end);
  show(buffer);
  scrollback_Buffer_resize(buffer, 5, 24);
  show(buffer);
  scrollback_drop_Buffer(buffer);
}
```

Build the library, and then build and run the program:

    stet release scrollback.stet --lib c -o dist/c
    cc -O2 -iquote dist/c example.c dist/c/libscrollback.a -o dist/example && dist/example

It shows that the rows change, and the copied text doesn't:

```text
hello, world
The selection copies "hello, world".
hello
, wor
ld
The selection copies "hello, world".
```

[hosts/c/demo.c](hosts/c/demo.c) is a toy terminal to start your own from, and it builds the same way:

    cc -O2 -iquote dist/c hosts/c/demo.c dist/c/libscrollback.a -o dist/demo && dist/demo

Of the sequences that begin `ESC[`, the demo knows simple colors and erasing in a row, and skips the
rest. **It knows no other kind of escape code,** so one that sets the window's title is left as text.

## The calls

Each name begins with `scrollback_Buffer_`, and dist/c/scrollback.h documents each function.

| To | Call |
|-|-|
| Write | `append`, `overwrite`, `erase_from`, `end_line` |
| Draw | `visible_row`, `joined_at`, `place_of` for the cursor, `top_row` and `row_count` for a scroll bar |
| Resize and scroll | `resize`, `scroll_by`, `scroll_to`, `is_following` |
| Clear the scrollback | `clear_scrollback` |
| Select and copy | `position_at` for the mouse, `select`, `clear_selection`, `selection`, `selected_text` |
| Mark prompts | `add_bookmark`, `bookmark`, `bookmark_before`, `bookmark_after` |
| Find and read | `search`, `line_cells`, `joined_at`, `start`, `end` |

- **A position is a line's number and a column of the unwrapped line,** so any that you keep, such as
  your cursor or a search hit, is still right after a resize.
- **A style is 64 bits of your own,** which come back in each cell. Gaps have style 0.
- **A code point of width 0 joins the character before it,** even one from an earlier write to the
  same line. That's how you write a combining mark or a joined emoji, and you decide what has width 0.
  It takes no column, its style is ignored, and it's wrapped, copied, found and overwritten with its
  character. The write is refused as a `bad_character` if it's a tab, if no character ends where it's
  written, or if it would be the 31st to join one character.
- **The limits count lines and cells, and not rows,** so narrowing the window drops nothing. Each
  joined code point counts as one cell.
- **The window either follows the output or holds a position.** It follows after `scroll_to` at or
  past the end of the current line, or a `scroll_by` that ends at the bottom, even if it was there
  already. Any other scroll holds its position on the screen. Output may move that up the window, but
  no further than the top row.
- **Clearing the scrollback removes the lines above the window,** and returns how many rows they took.
  It can't fail. What's removed is like any history that was dropped. Its bookmarks are gone, a
  selection keeps the part that's left, a search doesn't find it, and it no longer counts toward the
  limits. Line numbers and bookmark ids carry on, so those that you've kept still mean what they did.
- **A bad argument gives a `Problem`.** Examples are a control character, U+2028 or U+2029, a window
  under 2 columns wide, and a write that would leave one line over the limit on cells. The exception
  is a `matching` that isn't one of its two constants, which aborts.

## Advice for your terminal

### Writing

- **Bound the columns that output can ask for,** since one far overwrite can drop the whole history.
  The gap before it is filled with spaces, which count toward the limit. With a limit of 1,000 cells,
  an `x` at column 999 drops every earlier line that has text, and erasing it doesn't bring them back.
- **Choose limits that fit in memory,** since running out aborts. The next section has the figures.
- **Overwrite in long runs,** since a character at a time can be slow in a very long line.
- **If a write is too long, either end the line or discard the output.** If you discard a character,
  discard all that would have joined it, as the demo's `put` does. The library can't tell whose those
  code points are, so it would join them to the character before.

### Drawing

- **Draw a character as its cell's `code`, followed by what `joined_at` returns,** as the demo's `draw`
  does. Skip a cell of width 0, which is the right half of a wide character. A terminal that never
  writes width 0 needn't call `joined_at`.
- **Draw a selected line feed,** since pasting one can run a command. It has no cell, so a line's last
  row says `is_ending_selected` when the copy has its line feed, even if the line is empty.
- **If your window has one column,** ask for two, and clip.

### Clearing the scrollback

- **To keep only the last screenful, call `scroll_by` with `INT64_MAX` first,** since the rows in the
  window and below it stay.
- **Tell your user if `top_row` isn't 0 afterwards.** It counts the rows that stayed above the window,
  and the demo prints that number whenever there are any. They belong to a line that wraps into the
  window, and may be private, since they can still be scrolled to, copied and found. To remove that
  line, clear again once all of it is above the window.
- **Don't promise that cleared text has been wiped.** Its memory is only freed, so it may still be in a
  core dump.

### Calling from C

- **Free the buffer, copied text and search hits** with the functions that begin `scrollback_drop_`.
- **Use copied text's size,** since it has no zero byte after it.
- **Don't keep cells or joined code points past the buffer's next change,** since they're borrowed.
- **If threads share a buffer,** put a lock around it.

## Time and memory

These figures were measured, and none of them is a bound.

[hosts/c/scale.c](hosts/c/scale.c) prints times for your own machine. These are for 200,000 lines:

| To | With 60 cells in each line | With 30 accented letters in each line |
|-|-|-|
| Write them | 80 ms, a line at a time | 850 ms, a code point at a time |
| Resize | 5 ms | 30 ms, to 10 columns |
| Search them | 60 ms | 160 ms |
| Copy them | 45 ms | 120 ms |
| Clear them | 40 ms | 160 ms |

**One overwrite can move every later row of its line,** where narrow and wide characters replace each
other. The line needn't have had any wide characters before. These times are for a million cells:

| To replace them one character at a time | At 81 columns | At 21 columns |
|-|-|-|
| Narrow characters with wide ones | 1.6 s | 12 s |
| Wide characters with narrow ones | 0.6 s | 6 s |

At 3 columns, each took over 100 s. In runs of 4,000 characters, each took under 0.4 s even there.

**Ordinary output takes about 17 bytes for each cell of the limit,** and text with many joined code
points takes about 40. Every line has 16 bytes for joined code points. One that has any takes 24 more
bytes for each column up to the furthest that was joined, about 64 for the line, and 32 to 144 for each
character that has some.

**Unusual output takes much more,** and the room that one very long line or a very narrow window needed
is kept until the buffer is freed. Without joined code points, as much as 72 bytes a cell and 160 a line
has been measured. A line of one accented letter took 272 bytes. With a limit of 600,000 cells and 2
columns, two full lines that each end in a mark took 101 bytes a cell in one measurement, and 113 in
another. Other output may take more still.

## What's proved

These hold for every input, at any size.

**Writing**
- A write leaves exactly the given characters and styles in the current line. Nothing else in it
  changes, except that a gap, or the half that's left of a wide character, becomes spaces. An erase
  removes just the characters from its column on.
- A code point of width 0 joins the character that ends where it's written, after any that joined it
  before. No character has more than 30.
- A character keeps its joined code points until it's overwritten or erased, and `joined_at` returns
  exactly those. The space that's left from half of a wide character has none.
- Text leaves the same line whether it's written at once or in pieces cut anywhere, if none of those
  writes is refused.
- The text changes only when you write, erase, end a line or clear the scrollback. Only `end_line`
  ends a line, and a line that has ended never changes.
- A write is refused only for a bad character, a negative column, or leaving a line that alone would
  be over the limit on cells. It's called too long only if nothing else is wrong with it.
- Any call that's refused changes nothing, and its `Problem` names something that was really wrong.
- History stays within its limits, with joined code points counted. It's dropped in whole lines,
  oldest first, and only to stay within a limit or because you cleared the scrollback.

**Clearing the scrollback**
- It removes exactly the lines that are wholly above the window, and returns how many rows they took.
  **A line that wraps into the window stays whole,** so its rows above the window can still be read.
- The limits, the lines that are left and their numbers don't change.
- Each row of the window keeps its text, highlight and bookmark. Clearing never starts or stops
  following the output.
- A line that was removed is never read, shown, selected or found again, whatever calls come after.

**Selecting and copying**
- A resize never changes the text that the selection copies.
- The selection is all of the selected cells that are still there, widened to whole characters, and
  no more. If those cells are written again, it has their new text.
- After `clear_selection`, nothing is selected until you select again.
- Copied text is exactly the selection's characters, each with all of its code points, and one line
  feed for each line that ends in it. It has no other line break of any kind that Unicode knows, and
  no other control code but tab. Invisible characters that aren't control codes, such as U+202E, are
  copied as they were written.
- A row's highlight is on just the cells that are copied. Its ending is selected exactly when it's its
  line's last row, and the copy has that line's line feed. So if both ends of the selection are on the
  screen, it copies a line feed only if a row shows one.

**Rows**
- No row, selection, highlight, search hit or overwrite leaves half of a wide character.
- Each visible row fits the window, and starts where the one above it stopped. The rows run from the
  history's start to its end, and a line wraps only where its next character doesn't fit.
- `position_at` gives the cell under the mouse, or the end of its row if there's none. `place_of`
  gives a position's row and column. Both hold for rows above and below the window too.
- A window that follows the output shows the last row. Scrolling to a position follows only if that's
  at or past the end of the current line, and scrolling by rows only if it ends at the bottom.
  Scrolling by 0 rows changes nothing.
- After any other scroll, the place that you scrolled to stays on the screen through resizes and new
  output, until you scroll again or its line is dropped. It's in the top row unless the window is at
  the bottom, where output may move it up, but no further than the top row.

**Bookmarks and search**
- A bookmark stays put unless its line is marked again, and is gone exactly when that line is dropped.
  It's shown on the row that it's in, and the previous and next prompts are the nearest that are kept.
- Each search hit is whole characters, in one of the lines that you asked for. Their code points are
  exactly the query's, apart from case if you ignore that. A hit may cross a wrap, but not a line's end.
- Hits are in order and don't overlap. A match is left out only if it starts inside a hit.

No argument can put an index or a sum out of range, or make a call loop forever. The exception is
counting lines, bookmarks and code points: that those counts fit in 63 bits is checked at run time.

### Why the header says "not proved"

scrollback.h lists the claims of `Buffer` that begin `every method` under "Claims stated in the Stet
source, and not proved". **They are proved,** for each function that edits a buffer. Stet puts that
form of claim under that heading whatever its verdict. `stet release` fails unless they're proved,
`stet prove --list-claims` prints their verdicts, and test/header.sh checks that nothing else is
under that heading. A header from `stet build`, which proves nothing, lists every claim there.

### Where the proofs stop

- They're about the Stet source. They trust Stet's compiler and runtime, and that your C follows the
  rules at the top of the header.
- A code point's width is whatever the terminal says it is.
- Ignoring case means Unicode's simple case folding, as Stet's `unicode` package gives it.
- They say nothing about time or memory, and running out of memory aborts.

## What's only tested

- The C interface is tested by the programs in hosts/c, which also run a large history and very long
  lines, and by this page's example.
- The demo is only tested. That includes where its carriage returns go, its escape codes, what it
  gives a width of 0, what it discards as too long, and how it shows a selected line feed and warns
  after clearing.
- It's only tested that the window keeps its size until you resize it. The rules for rows are proved
  for whatever size the buffer holds.
- It's only tested that a character can take as many as 30 joined code points. It's proved that none
  gets more.

Whole sessions are also compared with a plain model, in tiny windows and at a real terminal's size.

## Working on the library

[scrollback.stet](scrollback.stet) has the calls, and src/ has the code behind them. The terms and laws
that claims use are in src/specs/ for the buffer, a line and the search, and their lemmas are in
src/proofs/. A module's tests are beside it, and tests/ has the plain model. [NOTES.md](NOTES.md) lists
the rules that must always hold. These commands check all of it, including the programs in C:

    stet prove --thorough
    stet test --thorough --scripts
