# scrollback

A bounded history of styled terminal lines that rewraps when the window changes width, and carries
the selection, bookmarks and reading position along. It's a library written in Stet, for a terminal
written in C. The terminal parses escape codes and draws. The library keeps the text, and returns
visible rows, search hits and copied text.

## Build it, and run the demo

    stet release scrollback.stet --lib c -o dist/c
    cc -O2 -iquote dist/c hosts/c/demo.c dist/c/libscrollback.a -o dist/demo && dist/demo

[hosts/c/demo.c](hosts/c/demo.c) is a toy terminal to start from. Of the sequences that begin `ESC[`,
it knows simple colors and erasing in a row, and skips the rest. **It knows no other kind of escape
code,** so one that sets the window's title, say, is left as text.

dist/c/scrollback.h documents each function. This smaller program builds the same way:

```c
#include <stdio.h>
#include "scrollback.h"

int main(void) {
  scrollback_Limits limits = {.max_lines = 10000, .max_cells = 1000000};
  scrollback_BufferOrProblem made = scrollback_Buffer_new(&limits, 80, 24);
  if (made.kind != scrollback_BufferOrProblem_ok) return 1;
  scrollback_Buffer *buffer = &made.ok;

  scrollback_Character text[] = {{.code = 'a', .width = 1}, {.code = U'日', .width = 2}};
  scrollback_NothingOrProblem added = scrollback_Buffer_append(buffer, (scrollback_CharacterSlice){text, 2});
  if (added.kind != scrollback_NothingOrProblem_ok) return 1;

  scrollback_Position start = scrollback_Buffer_start(buffer), end = scrollback_Buffer_end(buffer);
  scrollback_Buffer_select(buffer, &start, &end);
  scrollback_Buffer_resize(buffer, 2, 24);

  scrollback_Text copied = scrollback_Buffer_selected_text(buffer);
  int rows = (int)scrollback_Buffer_row_count(buffer);
  printf("%d rows copy as %.*s\n", rows, (int)copied.size, copied.data);  // 2 rows copy as a日
  scrollback_drop_Text(&copied);
  scrollback_drop_Buffer(buffer);
}
```

## The calls

Each name begins with `scrollback_Buffer_`.

| To | Call |
|-|-|
| Write | `append`, `overwrite`, `erase_from`, `end_line` |
| Draw | `visible_row`, `joined_at`, `place_of` for the cursor, `top_row` and `row_count` for a scroll bar |
| Resize and scroll | `resize`, `scroll_by`, `scroll_to`, `is_following` |
| Clear the scrollback | `clear_scrollback` |
| Select and copy | `position_at` for the mouse, `select`, `clear_selection`, `selection`, `selected_text` |
| Mark prompts | `add_bookmark`, `bookmark`, `bookmark_before`, `bookmark_after` |
| Find and read | `search`, `line_cells`, `joined_at`, `start`, `end` |

- **A position is a line's number and a column of the unwrapped line,** so any that you keep, such as
  your cursor or a search hit, is still right after a resize.
- **The window either follows the output or holds a position.** It follows after `scroll_to` at or
  past the end of the current line, or a `scroll_by` that ends at the bottom, even if it was there
  already. Any other scroll holds its position on the screen. Output may move that up the window, but
  no further than the top row.
- **Draw a selected line feed,** since pasting one can run a command. It has no cell, so a line's last
  row says `is_ending_selected` when the copy has its line feed, even if the line is empty.
- **A style is 64 bits of your own,** which come back in each cell. Gaps have style 0.
- **The limits count lines and cells, and not rows,** so narrowing the window drops nothing. Choose
  both to fit in memory, since running out aborts. Ordinary output takes about 17 bytes a cell. The
  worst that was measured without joined code points is 72 a cell and 160 a line, and the room that
  one very long line or a very narrow window needed is kept until the buffer is freed.
- **A bad argument gives a `Problem`,** such as a control character, U+2028 or U+2029, a window
  under 2 columns wide, or a line that alone would be over the limit on cells. The exception is a
  `matching` that isn't one of its two constants, which aborts.
- **If your window has one column,** ask for two, and clip. If a write is too long, you choose
  whether to end the line or discard the output.
- **Free** the buffer, copied text and search hits with `scrollback_drop_…`. Copied text has a size,
  and no zero byte after it. A row's cells are borrowed, until the buffer next changes. If threads
  share a buffer, put a lock around it.

With 200,000 lines of 60 cells, a resize took about 4 ms and a search about 40 ms on the machine
that this was written on, and it took in over 2 million such lines a second.

**Overwrite in long runs, and not a character at a time.** In a line that's all wide characters, one
overwrite can move every row below it. Replacing a million such cells one at a time took 0.3 s at 81
columns, 3 s at 21, and over 100 s at 3. In runs of 4,000 it took 0.2 s even there.

## Clearing the scrollback

`clear_scrollback` removes the history above the window, and returns how many rows it removed. It
can't fail, and never changes what the window shows or whether it follows the output. Rows in the
window and below it stay, so to keep only the last screenful, scroll to the bottom first:

```c
scrollback_Buffer_scroll_by(buffer, INT64_MAX);
int64_t removed = scrollback_Buffer_clear_scrollback(buffer);
```

What's removed is like any history that was dropped. Its bookmarks are gone, a selection keeps the
part that's left, a search doesn't find it, and it no longer counts toward the limits. Line numbers and
bookmark ids carry on, so those that you've kept still mean what they did. Clearing 200,000 lines of 60
cells took about 30 ms.

- **A line is never cut.** If the window's top row is partway through a wrapped line, all of that line
  stays, and its rows above the window can still be scrolled to, copied and found. They aren't in the
  count, and `top_row` then says how many there are. It's 0 otherwise. **Tell your user if it isn't,**
  as the demo does, since they may be private. To remove such a line, clear again once all of it is
  above the window.
- **Memory is freed, and not wiped,** so removed text may still be in a core dump.

## Combining marks and joined emoji

Write a code point with a `width` of 0, and it *joins* the character before it, even one from an
earlier write to the same line. You decide what has width 0. It takes no column, its style is ignored,
and it's wrapped, copied, found and overwritten with its character. The write is refused as a
`bad_character` if it's a tab, if no character ends where it's written, or if it would be the 31st to
join one character.

**If you discard a character as too long, discard all that would have joined it,** as the demo does.
The library can't tell whose they are, so it would join them to the character before.

**To draw a character,** shape its cell's `code` followed by what `joined_at` returns. That's borrowed,
as a row's cells are. It works for any line that's kept, and a terminal that never writes width 0
needn't call it.

```c
for (size_t x = 0; x < row.cells.size; x++) {
  scrollback_Cell cell = row.cells.data[x];
  if (cell.width == 0) continue;  // It's the right half of a wide character.
  scrollback_Position position = {.line = row.start.line, .column = row.start.column + x};
  scrollback_CharSlice joined = scrollback_Buffer_joined_at(buffer, &position);
  draw_character(x, cell.style, cell.code, joined.data, joined.size);
}
```

**Memory.** Each joined code point counts as one cell toward `max_cells`. Every line has 16 bytes for
them, and one that has none needs no more. One that has any takes 24 more bytes for each column up to
the furthest that was joined, about 64 for the line, and 32 to 144 for each character that has some.
So for such text, allow about 40 bytes for each cell of the limit, in place of 17. The worst that was
measured is 96 a cell, for one huge line with a mark at its end, and 272 for a line of one accented
letter.

**Time.** With 200,000 lines of 30 accented letters, a search took about 250 ms and a copy about
200 ms, on a machine where plain text took 90 and 70. It took in about 10 million code points a second,
written one at a time. A resize never looks at them.

## What's proved

These hold for every input, at any size.

**Writing**
- A write leaves exactly the given characters and styles in the current line. Nothing else in it
  changes, except that a gap, or the half that's left of a wide character, becomes spaces. An erase
  removes just the characters from its column on.
- A code point of width 0 joins the character that ends where it's written, after any that joined it
  before. No character has more than 30.
- A character keeps its joined code points until it's overwritten or erased, and `joined_at` returns
  exactly those. The space that's left from half of a wide character has none.
- Text leaves the same line whether it's written at once or in pieces cut anywhere, if none of those
  writes is refused.
- The text changes only when you write, erase, end a line or clear the scrollback. Only `end_line`
  ends a line, and a line that has ended never changes.
- A write is refused only for a bad character, a negative column, or leaving a line that alone would
  be over the limit on cells. It's called too long only if nothing else is wrong with it.
- Any call that's refused changes nothing, and its `Problem` names something that was really wrong.
- History stays within its limits, with joined code points counted. It's dropped in whole lines,
  oldest first, and only to stay within a limit or because you cleared the scrollback.

**Clearing the scrollback**
- It removes exactly the lines that are wholly above the window, and returns how many rows they took.
  **A line that wraps into the window stays whole,** so its rows above the window can still be read.
- The limits, the lines that are left and their numbers don't change.
- Each row of the window keeps its text, highlight and bookmark. Clearing never starts or stops
  following the output.
- A line that was removed is never read, shown, selected or found again, whatever calls come after.

**Selecting and copying**
- A resize never changes the text that the selection copies.
- The selection is all of the selected cells that are still there, widened to whole characters, and
  no more. If those cells are written again, it has their new text.
- After `clear_selection`, nothing is selected until you select again.
- Copied text is exactly the selection's characters, each with all of its code points, and one line
  feed for each line that ends in it. It has no other line break of any kind that Unicode knows, and
  no other control code but tab. Invisible characters that aren't control codes, such as U+202E, are
  copied as they were written.
- A row's highlight is on just the cells that are copied. Its ending is selected exactly when it's its
  line's last row, and the copy has that line's line feed. So if both ends of the selection are on the
  screen, it copies a line feed only if a row shows one.

**Rows**
- No row, selection, highlight, search hit or overwrite leaves half of a wide character.
- Each visible row fits the window, and starts where the one above it stopped. The rows run from the
  history's start to its end, and a line wraps only where its next character doesn't fit.
- `position_at` gives the cell under the mouse, or the end of its row if there's none. `place_of`
  gives a position's row and column. Both hold for rows above and below the window too.
- A window that follows the output shows the last row. Scrolling to a position follows only if that's
  at or past the end of the current line, and scrolling by rows only if it ends at the bottom.
  Scrolling by 0 rows changes nothing.
- After any other scroll, the place that you scrolled to stays on the screen through resizes and new
  output, until you scroll again or its line is dropped. It's in the top row unless the window is at
  the bottom, where output may move it up, but no further than the top row.

**Bookmarks and search**
- A bookmark stays put unless its line is marked again, and is gone exactly when that line is dropped.
  It's shown on the row that it's in, and the previous and next prompts are the nearest that are kept.
- Each search hit is whole characters, in one of the lines that you asked for. Their code points are
  exactly the query's, apart from case if you ignore that. A hit may cross a wrap, but not a line's end.
- Hits are in order and don't overlap. A match is left out only if it starts inside a hit.

No argument can put an index or a sum out of range, or make a call loop forever. The exception is
counting lines, bookmarks and code points: that those counts fit in 63 bits is checked at run time.

### Why the header says "not proved"

scrollback.h lists the claims of `Buffer` that begin `every method` under "Claims stated in the Stet
source, and not proved". **They are proved,** for each function that edits a buffer. Stet puts that
form of claim under that heading whatever its verdict. `stet release` fails unless they're proved,
`stet prove --list-claims` prints their verdicts, and test/header.sh checks that nothing else is
under that heading. A header from `stet build`, which proves nothing, lists every claim there.

### Where the proofs stop

- They're about the Stet source. They trust Stet's compiler and runtime, and that your C follows the
  rules at the top of the header.
- A code point's width is whatever the terminal says it is.
- Ignoring case means Unicode's simple case folding, as Stet's `unicode` package gives it.
- They say nothing about time or memory, and running out of memory aborts.

## What's only tested

- The C interface, by the programs in hosts/c, which also run a large history and very long lines.
- The demo, including where its carriage returns go, its escape codes, what it gives a width of 0, what
  it discards as too long, and how it shows a selected line feed and warns after clearing.
- That the window keeps its size until you resize it. The rules for rows are proved for whatever size
  the buffer holds.
- That a character can take as many as 30 joined code points. It's proved that none gets more.

Whole sessions are also compared with a plain model, in tiny windows and at a real terminal's size.
