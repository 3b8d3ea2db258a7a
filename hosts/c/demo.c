// A toy terminal. It plays a short session into the library, and draws its window as that's resized.
#include <stdio.h>
#include <stdlib.h>
#include <string.h>
#include <uchar.h>
#include <unistd.h>
#include "scrollback.h"

// Output may stop anywhere, even inside a sequence, so the terminal keeps its place between pieces.
typedef enum { IN_TEXT, AFTER_ESCAPE, IN_SEQUENCE } ParserState;

// What has been read of a sequence that begins ESC [.
typedef struct {
  bool is_unknown;  // Whether it has had anything that this terminal doesn't understand.
  bool is_list;     // Whether it has had a semicolon.
  uint64_t number;  // Its latest number.
  uint64_t style;   // The style after the numbers before that, if it turns out to be a color.
} Sequence;

// The character that the next code point may belong to. It's all zeros if the cursor has moved away.
typedef struct {
  char32_t last_code;
  bool is_lost;  // Whether it was too long or has been erased, so that the rest of it is discarded.
} OpenCharacter;

typedef struct {
  scrollback_Buffer buffer;
  int width, height;
  int64_t cursor;  // A column of the unwrapped current line, so a resize leaves it right.
  // The column that a carriage return goes to. It's kept here, since the library's rows can move
  // when narrow and wide characters replace each other, and a redraw has to start where the last did.
  int64_t row_start;
  uint64_t style;  // Here that's just an ANSI color's number.
  OpenCharacter open;
  ParserState state;
  Sequence sequence;  // This means something only while the state is IN_SEQUENCE.
} Terminal;

static void require(bool is_ok, const char *what) {
  if (is_ok) return;
  fprintf(stderr, "The library refused to %s.\n", what);
  exit(1);
}

// ---- Writing and erasing ----

static void carriage_return(Terminal *terminal) {
  terminal->cursor = terminal->row_start;
  terminal->open = (OpenCharacter){0};
}

static void new_line(Terminal *terminal) {
  scrollback_Buffer_end_line(&terminal->buffer);
  terminal->row_start = 0;
  carriage_return(terminal);
}

// A real terminal would ask wcwidth, and follow Unicode's rules for graphemes. This one knows accents,
// Thai's marks, variation selectors, skin tones, and emoji that follow a zero width joiner.
static uint8_t width_of(char32_t code, char32_t previous) {
  static const char32_t joining[][2] = {{0x300, 0x36f},   {0xe31, 0xe31},   {0xe34, 0xe3a},    {0xe47, 0xe4e},
                                        {0x200c, 0x200d}, {0xfe00, 0xfe0f}, {0x1f3fb, 0x1f3ff}};
  for (size_t i = 0; i < sizeof joining / sizeof *joining; i++) {
    if (joining[i][0] <= code && code <= joining[i][1]) return 0;
  }
  bool is_emoji = (0x2600 <= code && code <= 0x27bf) || (0x1f300 <= code && code <= 0x1faff);
  if (is_emoji && previous == 0x200d) return 0;
  return code >= 0x2e80 ? 2 : 1;
}

// What becomes of a code point. Output is untrusted, so a refusal mustn't end the terminal.
typedef enum {
  WRITTEN,
  DISCARDED,  // The rest of its character has to go too, or it would join another.
  IGNORED,    // It was bad, and output goes on as if it had never come.
} Outcome;

// Writes a code point, and moves the cursor past it. A real terminal would pass a whole run at once.
static Outcome write_at_cursor(Terminal *terminal, scrollback_Character character) {
  scrollback_IntOrProblem end =
      scrollback_Buffer_overwrite(&terminal->buffer, terminal->cursor, (scrollback_CharacterSlice){&character, 1});
  if (end.kind != scrollback_IntOrProblem_ok) return end.failed == scrollback_Problem_line_too_long ? DISCARDED : IGNORED;

  if (end.ok - terminal->row_start > terminal->width) terminal->row_start = terminal->cursor;
  terminal->cursor = end.ok;
  return WRITTEN;
}

static void put(Terminal *terminal, char32_t code) {
  uint8_t width = width_of(code, terminal->open.last_code);
  scrollback_Character character = {.style = terminal->style, .code = code, .width = width};
  Outcome outcome = width == 0 && terminal->open.is_lost ? DISCARDED : write_at_cursor(terminal, character);
  if (outcome != IGNORED) terminal->open = (OpenCharacter){.last_code = code, .is_lost = outcome == DISCARDED};
}

// Turns the characters from the row's start through the cursor's into spaces. It never lengthens the
// line, so no write is refused.
static void blank_through_cursor(Terminal *terminal) {
  scrollback_Buffer *buffer = &terminal->buffer;
  scrollback_CellSlice cells = scrollback_Buffer_line_cells(buffer, scrollback_Buffer_end(buffer).line).value;
  int64_t end = (int64_t)cells.size;
  if (terminal->cursor < end) end = terminal->cursor + (cells.data[terminal->cursor].width == 2 ? 2 : 1);

  scrollback_Character space = {.code = ' ', .width = 1};
  for (int64_t column = terminal->row_start; column < end; column++) {
    scrollback_Buffer_overwrite(buffer, column, (scrollback_CharacterSlice){&space, 1});
  }
}

// The n of ESC [ n K.
typedef enum { ERASE_FROM_CURSOR = 0, ERASE_THROUGH_CURSOR = 1, ERASE_BOTH_SIDES = 2 } EraseMode;

// Erasing never moves the cursor.
static void erase(Terminal *terminal, EraseMode mode) {
  switch (mode) {
    case ERASE_FROM_CURSOR: scrollback_Buffer_erase_from(&terminal->buffer, terminal->cursor); break;
    case ERASE_THROUGH_CURSOR: blank_through_cursor(terminal); break;
    case ERASE_BOTH_SIDES: scrollback_Buffer_erase_from(&terminal->buffer, terminal->row_start); break;
  }

  // If the character before the cursor has gone, there's nothing for the rest of it to join.
  if (mode != ERASE_FROM_CURSOR && terminal->cursor > terminal->row_start) terminal->open.is_lost = true;
}

// ---- Parsing output ----

// A style holds just one number, so in a list such as 01;34, only a text color or a reset counts.
static uint64_t style_after(uint64_t style, uint64_t number) {
  bool counts = number == 0 || number == 39 || (30 <= number && number <= 37) || (90 <= number && number <= 97);
  return counts ? number : style;
}

// Takes in a character of a sequence, other than its last.
static void extend_sequence(Sequence *sequence, char32_t code) {
  uint64_t number = sequence->number;
  if ('0' <= code && code <= '9') {
    if (number >= UINT64_MAX / 10) sequence->is_unknown = true;
    sequence->number = number * 10 + (code - '0');
  } else if (code == ';') {
    // The numbers after these pick from a larger palette, so 38;5;31 isn't red.
    if (number == 38 || number == 48 || number == 58) sequence->is_unknown = true;
    sequence->style = style_after(sequence->style, number);
    sequence->number = 0;
    sequence->is_list = true;
  } else {
    sequence->is_unknown = true;
  }
}

// Obeys ESC [ … m (color) and ESC [ n K (erase), and skips any other sequence.
static void obey_sequence(Terminal *terminal, char32_t last) {
  const Sequence *sequence = &terminal->sequence;
  if (sequence->is_unknown) return;

  uint64_t number = sequence->number;
  if (last == 'm') terminal->style = sequence->is_list ? style_after(sequence->style, number) : number;
  if (last == 'K' && !sequence->is_list && number <= ERASE_BOTH_SIDES) erase(terminal, (EraseMode)number);
}

// Takes in one code point of output, and returns the parser's next state.
static ParserState parse(Terminal *terminal, char32_t code) {
  if (terminal->state == IN_SEQUENCE) {
    // A sequence runs to its first character from @ to ~, whether or not it's one that's known here.
    if ('@' <= code && code <= '~') {
      obey_sequence(terminal, code);
      return IN_TEXT;
    }
    extend_sequence(&terminal->sequence, code);
    return IN_SEQUENCE;
  }

  if (terminal->state == AFTER_ESCAPE && code == '[') {
    terminal->sequence = (Sequence){.style = terminal->style};
    return IN_SEQUENCE;
  }

  switch (code) {
    case '\033': return AFTER_ESCAPE;
    case '\n': new_line(terminal); break;
    case '\r': carriage_return(terminal); break;
    default: put(terminal, code);
  }
  return IN_TEXT;
}

// Takes in a piece of a program's output.
static void feed(Terminal *terminal, const char32_t *text) {
  for (; *text; text++) terminal->state = parse(terminal, *text);
}

// ---- Drawing ----

static void print_utf8(uint32_t code) {
  int extra = (code >= 0x80) + (code >= 0x800) + (code >= 0x10000);
  putchar((int[]){0, 0xc0, 0xe0, 0xf0}[extra] | code >> 6 * extra);
  while (extra--) putchar(0x80 | (code >> 6 * extra & 0x3f));
}

// A * marks a prompt's row, a \ a row that wraps, and a ↵ a line feed that's selected. That goes in the
// margin, since the row may be full. Colors and selected cells need a real terminal.
static void draw(const Terminal *terminal, const char *title) {
  bool has_color = isatty(STDOUT_FILENO);
  printf("\n%s\n", title);
  for (int y = 0; y < terminal->height; y++) {
    scrollback_RowOrNone found = scrollback_Buffer_visible_row(&terminal->buffer, y);
    if (!found.is_some) break;

    scrollback_Row row = found.value;
    printf("%c |", row.bookmark.is_some ? '*' : ' ');
    for (int x = 0; x < (int)row.cells.size; x++) {
      scrollback_Cell cell = row.cells.data[x];
      if (cell.width == 0) continue;  // It's the right half of the character before it.
      if (has_color) printf("\033[%d%sm", (int)cell.style, row.selected_from <= x && x < row.selected_to ? ";7" : "");
      print_utf8(cell.code);
      scrollback_Position position = {.line = row.start.line, .column = row.start.column + x};
      scrollback_CharSlice joined = scrollback_Buffer_joined_at(&terminal->buffer, &position);
      for (size_t i = 0; i < joined.size; i++) print_utf8(joined.data[i]);
      if (has_color) printf("\033[0m");
    }
    const char *edge = row.wraps ? "\\" : row.is_ending_selected ? "|↵" : "|";
    printf("%*s%s\n", terminal->width - (int)row.cells.size, "", edge);
  }

  scrollback_Text text = scrollback_Buffer_selected_text(&terminal->buffer);
  printf("The selection copies \"%.*s\".\n", (int)text.size, text.size ? text.data : "");
  scrollback_drop_Text(&text);
}

// ---- The user's commands ----

static void resize(Terminal *terminal, int width) {
  scrollback_NothingOrProblem resized = scrollback_Buffer_resize(&terminal->buffer, width, terminal->height);
  require(resized.kind == scrollback_NothingOrProblem_ok, "resize");
  if (width == terminal->width) return;

  scrollback_Position cursor = {scrollback_Buffer_end(&terminal->buffer).line, terminal->cursor};
  terminal->row_start = terminal->cursor - scrollback_Buffer_place_of(&terminal->buffer, &cursor).value.column;
  // An erase can leave the cursor past the line's end, in a row that has no text yet.
  while (terminal->cursor - terminal->row_start > width) terminal->row_start += width;
  terminal->width = width;
}

// Selects the first hit, and scrolls to the prompt above it. So a hit that's far below its prompt ends
// up off the screen. To be sure of showing it, scroll to `hit.start` instead.
static void find(Terminal *terminal, const char *query) {
  scrollback_Buffer *buffer = &terminal->buffer;
  scrollback_Bytes bytes = {(const uint8_t *)query, strlen(query)};
  scrollback_SpanListOrProblem hits = scrollback_Buffer_search(buffer, bytes, scrollback_Matching_ignore_case, 0, INT64_MAX);
  require(hits.kind == scrollback_SpanListOrProblem_ok, "search");

  if (hits.ok.size > 0) {
    scrollback_Span hit = hits.ok.data[0];
    scrollback_Buffer_select(buffer, &hit.start, &hit.end);
    scrollback_IntOrNone id = scrollback_Buffer_bookmark_before(buffer, hit.start.line);
    scrollback_Position top = id.is_some ? scrollback_Buffer_bookmark(buffer, id.value).at : hit.start;
    scrollback_Buffer_scroll_to(buffer, &top);
  }
  scrollback_drop_SpanList(&hits.ok);
}

// The "Clear scrollback" command. It keeps the last screenful, wherever the user had scrolled to, and
// returns how many rows it removed. The cursor's line is never removed, so the cursor is still right.
static int64_t clear_scrollback(Terminal *terminal) {
  scrollback_Buffer_scroll_by(&terminal->buffer, INT64_MAX);
  int64_t removed = scrollback_Buffer_clear_scrollback(&terminal->buffer);

  // A line that wraps into the window stays whole, and the user can't see that its start is still there.
  int64_t stayed = scrollback_Buffer_top_row(&terminal->buffer);
  if (stayed > 0) {
    printf("Warning: %lld %s stayed above the window, since clearing never cuts a line.\n", (long long)stayed,
           stayed == 1 ? "row" : "rows");
  }
  return removed;
}

// ---- The session, which a real terminal would replace ----

// Prints a prompt, and returns its bookmark's id.
static int64_t prompt(Terminal *terminal) {
  int64_t id = scrollback_Buffer_add_bookmark(&terminal->buffer, terminal->cursor).ok;
  feed(terminal, U"\033[32m$\033[0m ");
  return id;
}

static void report(const Terminal *terminal, const char *name, int64_t id) {
  scrollback_Bookmark bookmark = scrollback_Buffer_bookmark(&terminal->buffer, id);
  if (bookmark.kind == scrollback_Bookmark_at) printf("The %s prompt is in line %d.\n", name, (int)bookmark.at.line);
  if (bookmark.kind == scrollback_Bookmark_gone) printf("The %s prompt is gone.\n", name);
}

static void show_resizing(Terminal *terminal) {
  int64_t first = prompt(terminal);
  feed(terminal, U"git pull\nfetching 10% of 3 objects\rfetching 90%\rfetched\033[K\n");
  int64_t second = prompt(terminal);
  feed(terminal, U"make docs\n\033[31merror\033[0m: can't open 日本語の説明書.txt\nmake: stopped\n");
  prompt(terminal);
  feed(terminal, U"ls\nMakefile  README.md  src\n");
  prompt(terminal);

  find(terminal, "open 日本語の説明書");
  draw(terminal, "After a search, at 44 columns:");
  resize(terminal, 21);
  draw(terminal, "At 21 columns:");
  feed(terminal, U"seq 3\n1\n2\n3");
  resize(terminal, 30);
  draw(terminal, "At 30 columns, after more output has filled the history:");
  report(terminal, "first", first);
  report(terminal, "second", second);
}

static void show_joined_characters(Terminal *terminal) {
  feed(terminal, U"\n");
  prompt(terminal);
  feed(terminal, U"cat hello.txt\nสวัสดีครับ from the cafe\u0301, \U0001f469\u200d\U0001f4bb!\n");
  prompt(terminal);
  resize(terminal, 12);
  find(terminal, "ครับ from the CAFE\u0301, \U0001f469\u200d\U0001f4bb");
  draw(terminal, "At 12 columns, after a search for marks and a joined emoji:");
}

static void show_clearing(Terminal *terminal) {
  resize(terminal, 30);
  feed(terminal, U"cat password.txt\nhunter2\n");
  int64_t kept = prompt(terminal);
  feed(terminal, U"seq 3\n1\n2\n3\n");
  prompt(terminal);
  find(terminal, "hunter2");
  draw(terminal, "After printing something private, and searching for it:");
  printf("Clearing the scrollback removes %d rows.\n", (int)clear_scrollback(terminal));
  find(terminal, "hunter2");
  draw(terminal, "After clearing, and searching again:");
  report(terminal, "top", kept);
}

static void show_selected_line_feed(Terminal *terminal) {
  int64_t line = scrollback_Buffer_position_at(&terminal->buffer, &(scrollback_Place){.row = 0}).line;
  scrollback_Buffer_select(&terminal->buffer, &(scrollback_Position){line, 2}, &(scrollback_Position){line + 1, 0});
  draw(terminal, "After dragging from a command to the start of the next line:");
}

int main(void) {
  scrollback_Limits limits = {.max_lines = 10, .max_cells = 10000};
  scrollback_BufferOrProblem made = scrollback_Buffer_new(&limits, 44, 5);
  require(made.kind == scrollback_BufferOrProblem_ok, "make a buffer");
  Terminal terminal = {.buffer = made.ok, .width = 44, .height = 5};

  show_resizing(&terminal);
  show_joined_characters(&terminal);
  show_clearing(&terminal);
  show_selected_line_feed(&terminal);
  scrollback_drop_Buffer(&terminal.buffer);
  return 0;
}
