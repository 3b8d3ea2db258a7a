// Plays output into the demo's terminal, since real terminals will start as copies of it.
#define main demo_main
#include "demo.c"
#undef main
#include "check.h"

static Terminal terminal_with_cell_limit(int64_t max_cells, int width, int height) {
  return (Terminal){.buffer = new_buffer(100, max_cells, width, height), .width = width, .height = height};
}

// No test prints enough to reach this one's limits.
static Terminal roomy_terminal(int width, int height) { return terminal_with_cell_limit(1000, width, height); }

// Plays the output, checks all of the text that the terminal then has, and frees its buffer.
static void check_output(Terminal terminal, const char32_t *output, const char *expected) {
  feed(&terminal, output);
  select_all(&terminal.buffer);
  CHECK(copies(&terminal.buffer, expected));
  scrollback_drop_Buffer(&terminal.buffer);
}

// Plays a word that has a character for each bit of `bits` below its highest 1. A 1 is wide.
static void feed_word(Terminal *terminal, unsigned bits, char32_t narrow, char32_t wide) {
  for (; bits > 1; bits >>= 1) feed(terminal, (char32_t[]){bits & 1 ? wide : narrow, 0});
}

// ---- Carriage returns ----

static void test_carriage_return(void) {
  check_output(roomy_terminal(4, 5), U"abcd\rX", "Xbcd");
  check_output(roomy_terminal(4, 5), U"abcdef\rX", "abcdXf");
  check_output(roomy_terminal(4, 5), U"abcdef\nghi\rX", "abcdef\nXhi");
  check_output(roomy_terminal(4, 5), U"abc日\r10%\r20%", "abc20%");

  // After a resize, it goes to the start of the row that the cursor is in now.
  Terminal terminal = roomy_terminal(4, 5);
  feed(&terminal, U"abcdefgh");
  resize(&terminal, 3);
  feed(&terminal, U"\r");
  CHECK(terminal.cursor == 6);
  resize(&terminal, 9);
  feed(&terminal, U"\r");
  CHECK(terminal.cursor == 0);
  scrollback_drop_Buffer(&terminal.buffer);
}

static int word_width(unsigned bits) { return bits > 1 ? 1 + (bits & 1) + word_width(bits >> 1) : 0; }

// Plays some text, a resize, and then a status message that's replaced by a last one.
static scrollback_Text redrawn(int old_width, unsigned text, int width, unsigned message) {
  Terminal terminal = roomy_terminal(old_width, 5);
  feed_word(&terminal, text, 'a', U'日');
  feed(&terminal, U"\r");
  resize(&terminal, width);
  feed(&terminal, U"\r");
  feed_word(&terminal, message, 'b', U'本');
  feed(&terminal, U"\rok\033[K");
  scrollback_Text copied = copy_all(&terminal.buffer);
  scrollback_drop_Buffer(&terminal.buffer);
  return copied;
}

// A message that fits in a row leaves no trace once it's replaced, whatever came before it.
static void test_replaced_messages(int old_width, int width) {
  for (unsigned text = 1; text < 1u << 8; text++) {
    scrollback_Text expected = redrawn(old_width, text, width, 1);
    for (unsigned message = 2; message < 2u << width; message++) {
      if (word_width(message) > width) continue;
      scrollback_Text found = redrawn(old_width, text, width, message);
      CHECK(is_same_text(found, expected));
      scrollback_drop_Text(&found);
    }
    scrollback_drop_Text(&expected);
  }
}

// ---- Joined code points, and characters that are too long ----

static void test_joined(void) {
  // A mark doesn't wrap a full row, and goes when its character is replaced.
  check_output(roomy_terminal(4, 5), U"cafe\u0301\rC", "Cafe\u0301");
  check_output(roomy_terminal(4, 5), U"e\u0301x\ro", "ox");

  // One with nothing to join is discarded, and takes nothing else with it.
  check_output(roomy_terminal(4, 5), U"a\n\u0301b", "a\nb");
  check_output(roomy_terminal(4, 5), U"\u200d\U0001f4bb", "\U0001f4bb");
  check_output(roomy_terminal(4, 5), U"a\u200d\n\U0001f4bb", "a\u200d\n\U0001f4bb");
  check_output(roomy_terminal(4, 5), U"a\u200d\r\U0001f4bb", "\U0001f4bb");

  // A joined emoji is one wide character.
  check_output(roomy_terminal(4, 5), U"\U0001f469\u200d\U0001f4bbc\rx", "x c");
}

static void test_too_long(void) {
  check_output(terminal_with_cell_limit(4, 10, 3), U"abc\U0001f44d\U0001f3fd", "abc");
  check_output(terminal_with_cell_limit(4, 10, 3), U"abc\U0001f469\u200d\U0001f4bb", "abc");
  check_output(terminal_with_cell_limit(4, 10, 3), U"abc\U0001f44d\U0001f3fdd", "abcd");
  check_output(terminal_with_cell_limit(4, 10, 3), U"abc\U0001f44d\rx\u0301", "x\u0301bc");

  // If only a joined code point is too long, what was written of its character stays.
  check_output(terminal_with_cell_limit(4, 10, 3), U"abcd\u0301", "abcd");
  check_output(terminal_with_cell_limit(4, 10, 3), U"abe\u0301\u0302", "abe\u0301");
}

static void check_same_text(Terminal *terminal, Terminal *model) {
  scrollback_Text found = copy_all(&terminal->buffer), expected = copy_all(&model->buffer);
  CHECK(is_same_text(found, expected));
  scrollback_drop_Text(&found);
  scrollback_drop_Text(&expected);
}

// Whole characters, and the two ways to move the cursor.
static const struct {
  const char32_t *codes;
  uint8_t width;
} wholes[] = {
    {U"a", 1}, {U"e\u0301\u0302", 1}, {U"\u26f9\u200d\u2640", 1},
    {U"日", 2}, {U"\U0001f44d\U0001f3fd", 2}, {U"\U0001f469\u200d\U0001f4bb\ufe0f", 2},
    {U"\r", 0}, {U"\n", 0},
};
enum { WHOLES = sizeof wholes / sizeof *wholes };

// Unlike the demo, this sees all of a character at once. It writes it up to the first refusal.
static void write_whole(Terminal *model, int whole) {
  const char32_t *codes = wholes[whole].codes;
  if (wholes[whole].width == 0) {
    feed(model, codes);
    return;
  }

  for (int i = 0; codes[i]; i++) {
    scrollback_Character character = {.code = codes[i], .width = i == 0 ? wholes[whole].width : 0};
    scrollback_IntOrProblem written =
        scrollback_Buffer_overwrite(&model->buffer, model->cursor, (scrollback_CharacterSlice){&character, 1});
    if (written.kind != scrollback_IntOrProblem_ok) return;
    model->cursor = written.ok;
  }
}

// Plays every five of those, a code point at a time, with `noise` after each. No code point ends up
// without its own character, and none is lost that had its character and room.
static void test_code_points_stay_with_their_character(int64_t max_cells, const char32_t *noise) {
  for (int choices = 0; choices < WHOLES * WHOLES * WHOLES * WHOLES * WHOLES; choices++) {
    Terminal terminal = terminal_with_cell_limit(max_cells, 20, 3);
    Terminal model = terminal_with_cell_limit(max_cells, 20, 3);
    for (int i = 0, rest = choices; i < 5; i++, rest /= WHOLES) {
      write_whole(&model, rest % WHOLES);
      for (const char32_t *code = wholes[rest % WHOLES].codes; *code; code++) {
        feed(&terminal, (char32_t[]){*code, 0});
        feed(&terminal, noise);
      }
    }
    check_same_text(&terminal, &model);
    scrollback_drop_Buffer(&terminal.buffer);
    scrollback_drop_Buffer(&model.buffer);
  }
}

// ---- Clearing the scrollback ----

typedef struct {
  int64_t removed;
  char message[200];
} Clearing;

// Runs the command that clears the scrollback, and catches what it tells its user.
static Clearing run_clearing(Terminal *terminal) {
  FILE *caught = tmpfile();
  int screen = dup(STDOUT_FILENO);
  CHECK(caught && screen >= 0 && fflush(stdout) == 0 && dup2(fileno(caught), STDOUT_FILENO) >= 0);
  Clearing clearing = {.removed = clear_scrollback(terminal)};
  CHECK(fflush(stdout) == 0 && dup2(screen, STDOUT_FILENO) >= 0 && close(screen) == 0);
  CHECK(pread(fileno(caught), clearing.message, sizeof clearing.message - 1, 0) >= 0 && fclose(caught) == 0);
  return clearing;
}

static void test_clearing_warns(void) {
  Terminal terminal = roomy_terminal(10, 3);
  feed(&terminal, U"pw=hunter2 and more\nok\n$");
  Clearing clearing = run_clearing(&terminal);
  CHECK(clearing.removed == 0 && strstr(clearing.message, " 1 row stayed above the window"));
  scrollback_drop_Buffer(&terminal.buffer);

  terminal = roomy_terminal(10, 3);
  feed(&terminal, U"one\ntwo\nthree\nfour\nfive\nsix");
  clearing = run_clearing(&terminal);
  CHECK(clearing.removed == 3 && clearing.message[0] == 0);
  scrollback_drop_Buffer(&terminal.buffer);
}

// The command keeps the last screenful even if the user had scrolled back, and output goes on from
// where the cursor was.
static void test_clearing(void) {
  Terminal terminal = roomy_terminal(4, 5);
  feed(&terminal, U"1\n2\n3\n4\n5\nabcdef\r");
  scrollback_Buffer_scroll_by(&terminal.buffer, -2);
  CHECK(clear_scrollback(&terminal) == 2 && scrollback_Buffer_is_following(&terminal.buffer));
  check_output(terminal, U"X", "3\n4\n5\nabcdXf");
}

// Whatever was printed, and wherever the user had scrolled to, the command counts each row that's left
// above the window, and is silent only if there are none.
static void test_nothing_stays_unannounced(int width, int height) {
  for (unsigned text = 1; text < 1u << 7; text++) {
    for (int lines_after = 0; lines_after <= height; lines_after++) {
      Terminal terminal = roomy_terminal(width, height);
      feed(&terminal, U"old\n");
      feed_word(&terminal, text, 'a', U'日');
      for (int i = 0; i < lines_after; i++) feed(&terminal, U"\n$");
      scrollback_Buffer_scroll_by(&terminal.buffer, -(int)(text % 3));

      Clearing clearing = run_clearing(&terminal);
      int hidden = (int)scrollback_Buffer_row_count(&terminal.buffer) - height;
      char warning[60];
      snprintf(warning, sizeof warning, " %d %s stayed above the window", hidden, hidden == 1 ? "row" : "rows");
      CHECK(hidden > 0 ? strstr(clearing.message, warning) != NULL : clearing.message[0] == 0);
      scrollback_drop_Buffer(&terminal.buffer);
    }
  }
}

// ---- Escape sequences ----

static void check_color(const char32_t *output, uint64_t expected) {
  Terminal terminal = roomy_terminal(20, 5);
  feed(&terminal, output);
  scrollback_CellSlice cells = scrollback_Buffer_line_cells(&terminal.buffer, 0).value;
  CHECK(cells.size > 0);
  for (size_t i = 0; i < cells.size; i++) CHECK(cells.data[i].style == expected);
  scrollback_drop_Buffer(&terminal.buffer);
}

static void test_sequences(void) {
  check_output(roomy_terminal(20, 5), U"\033[01;34msrc", "src");
  check_output(roomy_terminal(20, 5), U"\033[?25lok\033[?25h", "ok");

  // Only a [ that comes straight after an ESC opens a sequence.
  check_output(roomy_terminal(20, 5), U"\033a[b\033\n[c\033\033[md\033[\033m[e", "a[b\n[cd[e");

  check_color(U"\033[01;34msrc", 34);
  check_color(U"\033[34;1msrc", 34);
  check_color(U"\033[0;94msrc", 94);
  check_color(U"\033[34;0msrc", 0);
  check_color(U"\033[34m\033[msrc", 0);
  check_color(U"\033[41msrc", 41);
  check_color(U"\033[34m\033[1;4msrc", 34);

  // These numbers aren't red, a reset or a red that has overflowed.
  check_color(U"\033[34m\033[38;5;31msrc", 34);
  check_color(U"\033[34m\033[48;2;0;0;0msrc", 34);
  check_color(U"\033[34m\033[18446744073709551647msrc", 34);
}

// Plays a sequence into the middle of a blue line, in two pieces, and then an X.
static void check_sequence(const char32_t *sequence, int cut, bool may_be_color) {
  Terminal terminal = roomy_terminal(20, 5);
  feed(&terminal, U"\033[34mabcd\rab");
  char32_t first[8] = {0};
  memcpy(first, sequence, cut * sizeof *first);
  feed(&terminal, first);
  feed(&terminal, sequence + cut);
  CHECK(may_be_color || terminal.style == 34);
  check_output(terminal, U"X", "abXd");
}

// Tries every sequence with `count` of these inside it, and every last character, cut anywhere. None
// becomes text, and one that isn't a color or an erase does nothing.
static void test_no_sequence_becomes_text(int count) {
  static const char32_t inside[] = U"0123;:? \n\033\177日";
  enum { KINDS = sizeof inside / sizeof *inside - 1 };
  int total = 1;
  for (int i = 0; i < count; i++) total *= KINDS;

  for (int choices = 0; choices < total; choices++) {
    char32_t sequence[8] = U"\033[";
    bool is_number = true, is_list = true;
    int number = 0;
    for (int i = 0, rest = choices; i < count; i++, rest /= KINDS) {
      char32_t code = sequence[2 + i] = inside[rest % KINDS];
      bool is_digit = '0' <= code && code <= '9';
      if (is_digit) number = number * 10 + (code - '0');
      is_number &= is_digit;
      is_list &= is_digit || code == ';';
    }

    for (char32_t last = '@'; last <= '~'; last++) {
      if (last == 'K' && is_number && number <= 2) continue;
      sequence[2 + count] = last;
      for (int cut = 0; cut < 3 + count; cut++) check_sequence(sequence, cut, last == 'm' && is_list);
    }
  }
}

// ---- Erasing ----

static void test_erasing(void) {
  check_output(roomy_terminal(20, 5), U"downloading 99%\033[2K\rdone", "done");
  check_output(roomy_terminal(20, 5), U"abcdef\rxy\033[1K", "   def");
  check_output(roomy_terminal(20, 5), U"abcdef\rxy\033[1Kz", "  zdef");
  check_output(roomy_terminal(10, 3), U"abcdefghijkl\033[2Kx", "abcdefghij  x");

  // What would have joined an erased character doesn't join a space.
  check_output(roomy_terminal(20, 5), U"\U0001f469\u200d\033[1K\U0001f4bbx", "  x");
  check_output(terminal_with_cell_limit(4, 10, 3), U"abc\U0001f44d\033[1K\U0001f3fd", "   ");
}

// Plays some text, writes a word from the start of its last row, and erases. Then checks every cell.
static void check_erase(int width, unsigned text, unsigned word, char32_t mode) {
  Terminal terminal = roomy_terminal(width, 5);
  feed(&terminal, U"\033[31m");
  feed_word(&terminal, text, 'a', U'日');
  feed(&terminal, U"\r");
  feed_word(&terminal, word, 'b', U'本');
  int64_t cursor = terminal.cursor, start = terminal.row_start;

  scrollback_CellSlice cells = scrollback_Buffer_line_cells(&terminal.buffer, 0).value;
  scrollback_Cell expected[32];
  size_t size = 0;
  for (int64_t x = 0; x < (int64_t)cells.size; x++) {
    int64_t character = cells.data[x].width == 0 ? x - 1 : x;
    if ((mode == '0' && character >= cursor) || (mode == '2' && character >= start)) break;
    bool is_blank = mode == '1' && start <= character && character <= cursor;
    expected[size++] = is_blank ? (scrollback_Cell){.code = ' ', .width = 1} : cells.data[x];
  }

  feed(&terminal, (char32_t[]){'\033', '[', mode, 'K', 0});
  cells = scrollback_Buffer_line_cells(&terminal.buffer, 0).value;
  CHECK(cells.size == size && terminal.cursor == cursor);
  for (size_t x = 0; x < size; x++) {
    scrollback_Cell cell = cells.data[x];
    CHECK(cell.code == expected[x].code && cell.width == expected[x].width && cell.style == expected[x].style);
  }
  feed(&terminal, U"\r");
  CHECK(terminal.cursor == start);
  scrollback_drop_Buffer(&terminal.buffer);
}

static int64_t row_start_after(int old_width, unsigned text, const char32_t *erase, int width) {
  Terminal terminal = roomy_terminal(old_width, 5);
  feed_word(&terminal, text, 'a', U'日');
  feed(&terminal, erase);
  resize(&terminal, width);
  feed(&terminal, U"\r");
  scrollback_drop_Buffer(&terminal.buffer);
  return terminal.cursor;
}

static void test_every_erase(int width) {
  for (unsigned text = 1; text < 1u << 8; text++) {
    for (unsigned word = 1; word < 1u << 5; word++) {
      for (char32_t mode = '0'; mode <= '2'; mode++) check_erase(width, text, word, mode);
    }

    // ESC[2K leaves the cursor past the line's end. A resize puts it in the row that spaces would have.
    for (int new_width = 2; new_width <= 6; new_width++) {
      CHECK(row_start_after(width, text, U"\033[2K", new_width) == row_start_after(width, text, U"\033[1K", new_width));
    }
  }
}

int main(void) {
  test_carriage_return();
  for (int old_width = 2; old_width <= 6; old_width++) {
    for (int width = 2; width <= 6; width++) test_replaced_messages(old_width, width);
  }

  test_joined();
  test_too_long();
  for (int max_cells = 1; max_cells <= 8; max_cells++) {
    test_code_points_stay_with_their_character(max_cells, U"");
    test_code_points_stay_with_their_character(max_cells, U"\a\033[31m");
  }

  test_clearing_warns();
  test_clearing();
  for (int width = 2; width <= 5; width++) {
    for (int height = 1; height <= 3; height++) test_nothing_stays_unannounced(width, height);
  }

  test_sequences();
  for (int count = 0; count <= 3; count++) test_no_sequence_becomes_text(count);

  test_erasing();
  for (int width = 2; width <= 6; width++) test_every_erase(width);
}
