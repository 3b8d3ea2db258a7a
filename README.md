# scrollback

A bounded history of styled terminal lines that rewraps when the window changes width, and carries
the selection, bookmarks and reading position along. It's a library written in Stet, for a terminal
written in C. The terminal parses escape codes and draws. The library keeps the text, and returns
visible rows, search hits and copied text.

## Build it, and run the demo

    stet release scrollback.stet --lib c -o dist/c
    cc -O2 -iquote dist/c hosts/c/demo.c dist/c/libscrollback.a -o dist/demo && dist/demo

[hosts/c/demo.c](hosts/c/demo.c) is a toy terminal to start from, and dist/c/scrollback.h documents
each function. This smaller program builds the same way:

```c
#include <stdio.h>
#include "scrollback.h"

int main(void) {
  scrollback_Limits limits = {.max_lines = 10000, .max_cells = 1000000};
  scrollback_BufferOrProblem made = scrollback_Buffer_new(&limits, 80, 24);
  if (made.kind != scrollback_BufferOrProblem_ok) return 1;
  scrollback_Buffer *buffer = &made.ok;

  scrollback_Character text[] = {{.code = 'a', .width = 1}, {.code = U'日', .width = 2}};
  scrollback_NothingOrProblem added = scrollback_Buffer_append(buffer, (scrollback_CharacterSlice){text, 2});
  if (added.kind != scrollback_NothingOrProblem_ok) return 1;

  scrollback_Position start = scrollback_Buffer_start(buffer), end = scrollback_Buffer_end(buffer);
  scrollback_Buffer_select(buffer, &start, &end);
  scrollback_Buffer_resize(buffer, 2, 24);

  scrollback_Text copied = scrollback_Buffer_selected_text(buffer);
  int rows = (int)scrollback_Buffer_row_count(buffer);
  printf("%d rows copy as %.*s\n", rows, (int)copied.size, copied.data);  // 2 rows copy as a日
  scrollback_drop_Text(&copied);
  scrollback_drop_Buffer(buffer);
}
```

## The calls

Each name begins with `scrollback_Buffer_`.

| To | Call |
|-|-|
| Write | `append`, `overwrite`, `erase_from`, `end_line` |
| Draw | `visible_row`, `place_of` for the cursor, `top_row` and `row_count` for a scroll bar |
| Resize and scroll | `resize`, `scroll_by`, `scroll_to`, `is_following` |
| Select and copy | `position_at` for the mouse, `select`, `clear_selection`, `selection`, `selected_text` |
| Mark prompts | `add_bookmark`, `bookmark`, `bookmark_before`, `bookmark_after` |
| Find and read | `search`, `line_cells`, `start`, `end` |

- **A position is a line's number and a column of the unwrapped line,** so any that you keep, such as
  your cursor or a search hit, is still right after a resize.
- **A style is 64 bits of your own,** which come back in each cell. Gaps have style 0.
- **The limits count lines and cells, and not rows,** so narrowing the window drops nothing. A cell
  takes 16 bytes and so does a row. Choose limits that fit in memory, since running out aborts.
- **A bad argument gives a `Problem`,** such as a control character, a window under 2 columns wide,
  or a line that alone would be over the limit on cells.
- **Free** the buffer, copied text and search hits with `scrollback_drop_…`. A row's cells are
  borrowed, until the buffer next changes. If threads share a buffer, put a lock around it.

With 200,000 lines of 60 cells, a resize took about 4 ms and a search about 40 ms on the machine
that this was written on, and it took in over 2 million such lines a second.

## What's proved

- A resize never changes the text that the selection copies.
- Copied text is exactly the selection's characters, with one line feed for each line that ends in
  it, and no others.
- No row, selection or overwrite leaves half of a wide character.
- Each visible row fits the window, and starts where the one above it stopped. A line wraps only
  where its next character doesn't fit.
- History stays within its limits. It's dropped in whole lines, oldest first and only when it has to
  be, and a line that has ended never changes.
- A bookmark stays put unless its line is marked again, and is gone exactly when that line is dropped.
- After you scroll back, the place that you scrolled to stays on the screen through resizes and new
  output, for as long as its line is kept.
- A call that's refused changes nothing, and a write isn't refused because older lines fill the
  history.
- No argument can put an index or a sum out of range.

## What's only tested

These are tested by examples, and most of them against a plain model too: which cells a write or an
erase leaves in the current line, what's left of a selection whose text was dropped or overwritten,
search, a row's highlight and bookmark, finding the next prompt, and turning places into positions
and back. The programs in hosts/c test the C interface, and a large history.

Two things are checked at run time: that there's a line to drop when the history is over its limits,
and that the counts of lines and bookmarks fit in 63 bits.
