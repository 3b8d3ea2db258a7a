// Runs a large history through each call, checks the answers, and prints how long each part took.
#include <string.h>
#include <time.h>
#include "check.h"

enum { LINES = 200000, LINE_CELLS = 60, LONG_LINE_CELLS = 4000000, HEIGHT = 50 };

static void lap(const char *what) {
  static struct timespec last;
  struct timespec now;
  clock_gettime(CLOCK_MONOTONIC, &now);
  if (what) printf("%8.1f ms  %s\n", (now.tv_sec - last.tv_sec) * 1e3 + (now.tv_nsec - last.tv_nsec) / 1e6, what);
  last = now;
}

static size_t count_hits(const scrollback_Buffer *buffer, const char *query) {
  scrollback_Bytes bytes = {(const uint8_t *)query, strlen(query)};
  scrollback_SpanListOrProblem hits = scrollback_Buffer_search(buffer, bytes, scrollback_Matching_ignore_case, 0, INT64_MAX);
  CHECK(hits.kind == scrollback_SpanListOrProblem_ok);
  size_t count = hits.ok.size;
  scrollback_drop_SpanList(&hits.ok);
  return count;
}

static void many_lines(void) {
  // 58 letters and then one wide character.
  scrollback_Character line[LINE_CELLS - 1];
  for (int i = 0; i < LINE_CELLS - 2; i++) line[i] = (scrollback_Character){.code = 'a' + i % 26, .width = 1};
  line[LINE_CELLS - 2] = (scrollback_Character){.code = 0x65e5, .width = 2};

  scrollback_Buffer buffer = new_buffer(LINES + 1, INT64_MAX, 80, HEIGHT);
  for (int i = 0; i < 10 * LINES; i++) {
    if (i % 10 == 0) scrollback_Buffer_add_bookmark(&buffer, 0);
    CHECK_OK(scrollback_Buffer_append(&buffer, (scrollback_CharacterSlice){line, LINE_CELLS - 1}));
    scrollback_Buffer_end_line(&buffer);
  }
  CHECK(scrollback_Buffer_start(&buffer).line == 9 * LINES);
  CHECK(scrollback_Buffer_bookmark_after(&buffer, 0).value == 9 * LINES / 10);
  lap("write 2,000,000 lines, keeping 200,000");

  scrollback_Text before = copy_all(&buffer);
  CHECK(before.size == LINES * (58 + 3 + 1));
  lap("copy them");

  for (int width = 119; width >= 20; width--) CHECK_OK(scrollback_Buffer_resize(&buffer, width, HEIGHT));
  CHECK(scrollback_Buffer_row_count(&buffer) == 3 * LINES + 1);
  lap("resize 100 times");

  for (int page = 0; page < 10000; page++) {
    scrollback_Buffer_scroll_by(&buffer, -HEIGHT);
    for (int i = 0; i < HEIGHT; i++) CHECK(scrollback_Buffer_visible_row(&buffer, i).value.selected_to == 20);
  }
  lap("read 10,000 screens");

  // Each line has three rows and is selected, and the last 16 are in the bottom screenful.
  for (int64_t line = 9 * LINES; line < 10 * LINES; line++) {
    scrollback_Position hit = {.line = line, .column = LINE_CELLS - 2};
    CHECK_OK(scrollback_Buffer_scroll_to(&buffer, &hit));
    scrollback_RowOrNone row = scrollback_Buffer_visible_row(&buffer, scrollback_Buffer_place_of(&buffer, &hit).value.row);
    CHECK(row.is_some && row.value.is_ending_selected && !scrollback_Buffer_is_following(&buffer));
  }
  lap("scroll to the end of each line");

  CHECK(count_hits(&buffer, "EF日") == LINES);
  lap("search them");

  CHECK_OK(scrollback_Buffer_resize(&buffer, 2, HEIGHT));
  scrollback_Text after = scrollback_Buffer_selected_text(&buffer);
  CHECK(is_same_text(after, before));
  lap("resize to 2 columns, and copy again");

  // Each line has 30 rows, so the last screenful is the empty current line and parts of two more.
  scrollback_Buffer_scroll_by(&buffer, INT64_MAX);
  CHECK(scrollback_Buffer_clear_scrollback(&buffer) == (LINES - 2) * 30);
  CHECK(count_hits(&buffer, "EF日") == 2 && !scrollback_Buffer_bookmark_after(&buffer, 0).is_some);
  lap("clear them");

  scrollback_drop_Text(&before);
  scrollback_drop_Text(&after);
  scrollback_drop_Buffer(&buffer);
}

// Each part here would take hours if a call's time grew with the size of the line.
static void one_long_line(void) {
  scrollback_Buffer buffer = new_buffer(LINES, LONG_LINE_CELLS, 80, HEIGHT);
  scrollback_Character character = {.code = 'x', .width = 1};
  scrollback_CharacterSlice one = {&character, 1};
  lap(NULL);

  for (int i = 0; i < LONG_LINE_CELLS; i++) CHECK_OK(scrollback_Buffer_append(&buffer, one));
  CHECK(scrollback_Buffer_append(&buffer, one).failed == scrollback_Problem_line_too_long);
  lap("write a line of 4,000,000 cells, one at a time");

  character.code = 'a';
  for (int i = 0; i < LONG_LINE_CELLS; i++) CHECK(scrollback_Buffer_overwrite(&buffer, i, one).ok == i + 1);
  CHECK(scrollback_Buffer_row_count(&buffer) == LONG_LINE_CELLS / 80);
  lap("overwrite it, one at a time");

  static char query[1000001];
  memset(query, 'a', sizeof query - 1);
  CHECK(count_hits(&buffer, query) == 4);
  query[sizeof query - 2] = 'b';
  CHECK(count_hits(&buffer, query) == 0);
  lap("search it twice for 1,000,000 characters");

  for (int i = 0; i < 1000000; i++) CHECK(scrollback_Buffer_clear_scrollback(&buffer) == 0);
  lap("clear the scrollback 1,000,000 times, which keeps it");

  for (int i = LONG_LINE_CELLS - 1; i >= 0; i--) CHECK_OK(scrollback_Buffer_erase_from(&buffer, i));
  CHECK(scrollback_Buffer_row_count(&buffer) == 1);
  lap("erase it, one at a time");
  scrollback_drop_Buffer(&buffer);
}

// At an odd width, each of these writes moves all of the rows below it. So the time grows with the
// number of calls times the size of the line, and README.md asks for long runs.
static void one_wide_line(void) {
  enum { CELLS = 1000000, RUN = 4000, WIDTH = 3 };
  static scrollback_Character run[RUN];
  scrollback_CharacterSlice whole = {run, RUN};
  scrollback_Buffer buffer = new_buffer(LINES, CELLS, WIDTH, HEIGHT);
  for (int i = 0; i < RUN; i++) run[i] = (scrollback_Character){.code = 0x65e5, .width = 2};
  for (int i = 0; i < CELLS; i += 2 * RUN) CHECK_OK(scrollback_Buffer_append(&buffer, whole));
  CHECK(scrollback_Buffer_row_count(&buffer) == CELLS / 2);
  lap(NULL);

  for (int i = 0; i < RUN; i++) run[i] = (scrollback_Character){.code = 'a', .width = 1};
  for (int i = 0; i < CELLS; i += RUN) CHECK(scrollback_Buffer_overwrite(&buffer, i, whole).ok == i + RUN);
  CHECK(scrollback_Buffer_row_count(&buffer) == (CELLS + WIDTH - 1) / WIDTH);
  lap("overwrite 1,000,000 cells of wide characters, 4,000 at a time");
  scrollback_drop_Buffer(&buffer);
}

static void many_joined_lines(void) {
  scrollback_Character letter = {.code = 'e', .width = 1}, mark = {.code = 0x301};
  scrollback_Buffer buffer = new_buffer(INT64_MAX, LINES * LINE_CELLS, 80, HEIGHT);
  lap(NULL);

  for (int i = 0; i < 2 * LINES; i++) {
    for (int j = 0; j < LINE_CELLS; j++) {
      CHECK_OK(scrollback_Buffer_append(&buffer, (scrollback_CharacterSlice){j % 2 ? &mark : &letter, 1}));
    }
    scrollback_Buffer_end_line(&buffer);
  }
  CHECK(scrollback_Buffer_start(&buffer).line == LINES);
  lap("write 400,000 lines of 30 accented letters, a code point at a time, keeping 200,000");

  CHECK_OK(scrollback_Buffer_resize(&buffer, 10, HEIGHT));
  CHECK(scrollback_Buffer_row_count(&buffer) == 3 * LINES + 1);
  lap("resize them");

  CHECK(count_hits(&buffer, "E\u0301e\u0301") == LINES * 15 && count_hits(&buffer, "e") == 0);
  lap("search them twice");

  scrollback_Text text = copy_all(&buffer);
  CHECK(text.size == LINES * (30 * 3 + 1));
  lap("copy them");

  CHECK(scrollback_Buffer_clear_scrollback(&buffer) == 3 * (LINES - 17));
  lap("clear them");
  scrollback_drop_Text(&text);
  scrollback_drop_Buffer(&buffer);
}

// Each part here would take hours if an edit moved the line's other joined code points, or if a
// search looked back over each near match.
static void one_long_joined_line(void) {
  enum { COLUMNS = LONG_LINE_CELLS / 2 };
  scrollback_CharacterSlice letter = {&(scrollback_Character){.code = 'a', .width = 1}, 1};
  scrollback_CharacterSlice joining = {&(scrollback_Character){.code = 'a'}, 1};
  scrollback_Buffer buffer = new_buffer(LINES, LONG_LINE_CELLS, 80, HEIGHT);
  for (int i = 0; i < COLUMNS; i++) CHECK_OK(scrollback_Buffer_append(&buffer, letter));
  lap(NULL);

  for (int i = 0; i < COLUMNS; i++) {
    CHECK_OK(scrollback_Buffer_append(&buffer, joining));
    CHECK(scrollback_Buffer_overwrite(&buffer, COLUMNS - 1, letter).ok == COLUMNS);
  }
  lap("join the last of 2,000,000 characters and replace it, 2,000,000 times");

  for (int i = COLUMNS; i > 0; i--) CHECK(scrollback_Buffer_overwrite(&buffer, i, joining).ok == i);
  CHECK(scrollback_Buffer_append(&buffer, joining).failed == scrollback_Problem_line_too_long);
  for (int i = 0; i < COLUMNS; i++) {
    CHECK(scrollback_Buffer_overwrite(&buffer, i, letter).ok == i + 1);
    CHECK(scrollback_Buffer_overwrite(&buffer, i + 1, joining).ok == i + 1);
  }
  lap("join each of them from the right, and write them again from the left");

  // Each character is "aa", so an odd query nearly matches at every one.
  static char query[1000001];
  memset(query, 'a', sizeof query - 1);
  CHECK(count_hits(&buffer, query) == 4 && count_hits(&buffer, query + 1) == 0);
  lap("search them twice for 1,000,000 code points");

  for (int i = COLUMNS - 1; i >= 0; i--) CHECK_OK(scrollback_Buffer_erase_from(&buffer, i));
  CHECK(scrollback_Buffer_row_count(&buffer) == 1);
  lap("erase them, one at a time");
  scrollback_drop_Buffer(&buffer);
}

int main(void) {
  lap(NULL);
  many_lines();
  one_long_line();
  one_wide_line();
  many_joined_lines();
  one_long_joined_line();
}
