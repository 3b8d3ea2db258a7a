// Calls each of the library's functions from C, with good arguments and with bad ones.
#include <string.h>
#include <uchar.h>
#include "check.h"

// Each kind of result has `ok` and then `failed`.
#define CHECK_FAILS(call, problem)                                                                   \
  do {                                                                                               \
    __auto_type result = (call);                                                                     \
    CHECK(result.kind == scrollback_NothingOrProblem_failed && result.failed == scrollback_Problem_##problem); \
  } while (0)

static scrollback_CharacterSlice one(const scrollback_Character *character) {
  return (scrollback_CharacterSlice){character, 1};
}

static void print(scrollback_Buffer *buffer, const char32_t *text) {
  for (; *text; text++) {
    scrollback_Character character = {.style = UINT64_MAX, .code = *text, .width = *text >= 0x1100 ? 2 : 1};
    if (*text == '\n') scrollback_Buffer_end_line(buffer);
    else CHECK_OK(scrollback_Buffer_append(buffer, one(&character)));
  }
}

// `picture` has a character for each cell, with > for the right half of a wide character.
static bool shows(const scrollback_Buffer *buffer, int64_t index, const char32_t *picture) {
  scrollback_RowOrNone row = scrollback_Buffer_visible_row(buffer, index);
  if (!row.is_some) return false;
  for (size_t i = 0; i < row.value.cells.size; i++) {
    scrollback_Cell cell = row.value.cells.data[i];
    if (picture[i] != (cell.width == 0 ? '>' : cell.code)) return false;
  }
  return picture[row.value.cells.size] == 0;
}

static void test_rewrapping(void) {
  scrollback_Buffer buffer = new_buffer(2, 100, 80, 5);
  print(&buffer, U"dropped\nab日本\n10%");
  CHECK(shows(&buffer, 0, U"ab日>本>") && shows(&buffer, 1, U"10%"));
  CHECK(scrollback_Buffer_start(&buffer).line == 1 && !scrollback_Buffer_line_cells(&buffer, 0).is_some);
  CHECK(scrollback_Buffer_line_cells(&buffer, 1).value.data[3].style == UINT64_MAX);

  CHECK_OK(scrollback_Buffer_resize(&buffer, 3, 3));
  CHECK(scrollback_Buffer_row_count(&buffer) == 4 && scrollback_Buffer_top_row(&buffer) == 1);
  CHECK(shows(&buffer, 0, U"日>") && shows(&buffer, 1, U"本>"));

  CHECK(scrollback_Buffer_overwrite(&buffer, 0, one(&(scrollback_Character){.code = '9', .width = 1})).ok == 1);
  CHECK_OK(scrollback_Buffer_erase_from(&buffer, 2));
  CHECK(shows(&buffer, 2, U"90") && scrollback_Buffer_end(&buffer).column == 2);
  scrollback_drop_Buffer(&buffer);
}

// None of these may end the terminal's process.
static void test_bad_writes(void) {
  CHECK_FAILS(scrollback_Buffer_new(&(scrollback_Limits){0}, 80, 24), bad_limit);

  scrollback_Buffer buffer = new_buffer(10, 100, 80, 24);
  scrollback_Character good = {.code = 'a', .width = 1};
  scrollback_Character bad[] = {{.code = 'a'}, {.code = 0xd800, .width = 1}, {.code = UINT32_MAX, .width = 2}};
  for (int i = 0; i < 3; i++) CHECK_FAILS(scrollback_Buffer_append(&buffer, one(&bad[i])), bad_character);
  CHECK_FAILS(scrollback_Buffer_overwrite(&buffer, INT64_MAX, one(&good)), line_too_long);
  CHECK_FAILS(scrollback_Buffer_overwrite(&buffer, INT64_MIN, one(&good)), bad_position);
  CHECK_FAILS(scrollback_Buffer_resize(&buffer, 1, 24), bad_size);
  CHECK_OK(scrollback_Buffer_append(&buffer, (scrollback_CharacterSlice){NULL, 0}));
  CHECK_OK(scrollback_Buffer_erase_from(&buffer, INT64_MAX));
  CHECK(shows(&buffer, 0, U"") && !scrollback_Buffer_visible_row(&buffer, INT64_MIN).is_some);
  scrollback_drop_Buffer(&buffer);
}

static void test_scrolling(void) {
  scrollback_Buffer buffer = new_buffer(10, 100, 4, 2);
  print(&buffer, U"abcdefgh\nx\ny");
  scrollback_Buffer_scroll_by(&buffer, -1);
  scrollback_Position clicked = scrollback_Buffer_position_at(&buffer, &(scrollback_Place){.row = 0, .column = 3});
  CHECK(clicked.line == 0 && clicked.column == 7);

  CHECK_OK(scrollback_Buffer_resize(&buffer, 2, 2));
  CHECK(shows(&buffer, 0, U"ef") && !scrollback_Buffer_is_following(&buffer));
  scrollback_PlaceOrNone place = scrollback_Buffer_place_of(&buffer, &clicked);
  CHECK(place.is_some && place.value.row == 1 && place.value.column == 1);

  CHECK_FAILS(scrollback_Buffer_scroll_to(&buffer, &(scrollback_Position){.line = INT64_MAX}), bad_position);
  scrollback_Position end = scrollback_Buffer_end(&buffer);
  CHECK_OK(scrollback_Buffer_scroll_to(&buffer, &end));
  CHECK(shows(&buffer, 1, U"y") && scrollback_Buffer_is_following(&buffer));
  scrollback_drop_Buffer(&buffer);
}

static void test_selecting(void) {
  scrollback_Buffer buffer = new_buffer(10, 100, 80, 9);
  print(&buffer, U"aé日😀\nxyz");
  scrollback_Position anchor = {.line = 1, .column = 2}, pointer = {.line = 0, .column = 1};
  CHECK_OK(scrollback_Buffer_select(&buffer, &anchor, &pointer));
  CHECK_OK(scrollback_Buffer_resize(&buffer, 3, 9));
  CHECK(copies(&buffer, "é日😀\nxy"));
  scrollback_Row top = scrollback_Buffer_visible_row(&buffer, 0).value;
  CHECK(top.selected_from == 1 && top.selected_to == 2 && top.wraps && !top.is_ending_selected);
  CHECK(shows(&buffer, 2, U"😀>") && scrollback_Buffer_visible_row(&buffer, 2).value.is_ending_selected);

  scrollback_Buffer_clear_selection(&buffer);
  CHECK(copies(&buffer, "") && !scrollback_Buffer_selection(&buffer).is_some);
  scrollback_drop_Buffer(&buffer);
}

static void test_bookmarks(void) {
  scrollback_Buffer buffer = new_buffer(3, 100, 80, 9);
  print(&buffer, U"hello\n");
  int64_t id = scrollback_Buffer_add_bookmark(&buffer, 0).ok;
  print(&buffer, U"$ ls\nfile\n");
  scrollback_Bookmark bookmark = scrollback_Buffer_bookmark(&buffer, id);
  CHECK(bookmark.kind == scrollback_Bookmark_at && bookmark.at.line == 1);
  CHECK(scrollback_Buffer_visible_row(&buffer, 0).value.bookmark.is_some);
  CHECK(scrollback_Buffer_bookmark_before(&buffer, 3).is_some && !scrollback_Buffer_bookmark_after(&buffer, 1).is_some);

  print(&buffer, U"\n");
  CHECK(scrollback_Buffer_bookmark(&buffer, id).kind == scrollback_Bookmark_gone);
  CHECK(scrollback_Buffer_bookmark(&buffer, id + 1).kind == scrollback_Bookmark_unknown);
  scrollback_drop_Buffer(&buffer);
}

static void test_searching(void) {
  scrollback_Buffer buffer = new_buffer(10, 100, 3, 9);
  print(&buffer, U"a 日本x\n日本X");
  scrollback_Bytes query = {(const uint8_t *)"本x", strlen("本x")};
  scrollback_SpanListOrProblem hits = scrollback_Buffer_search(&buffer, query, scrollback_Matching_ignore_case, 0, INT64_MAX);
  CHECK(hits.kind == scrollback_SpanListOrProblem_ok && hits.ok.size == 2);
  CHECK_OK(scrollback_Buffer_select(&buffer, &hits.ok.data[1].start, &hits.ok.data[1].end));
  CHECK(copies(&buffer, "本X"));
  scrollback_drop_SpanList(&hits.ok);

  query.size = 2;  // This cuts the first character short.
  CHECK_FAILS(scrollback_Buffer_search(&buffer, query, scrollback_Matching_exact, 0, INT64_MAX), bad_query);
  scrollback_drop_Buffer(&buffer);
}

static void test_joining(void) {
  scrollback_Buffer buffer = new_buffer(10, 100, 80, 9);
  scrollback_Character emoji[] = {{.code = 0x1f469, .width = 2}, {.code = 0x200d}, {.code = 0x1f4bb}};
  CHECK_OK(scrollback_Buffer_append(&buffer, (scrollback_CharacterSlice){emoji, 2}));
  scrollback_Position start = {.line = 0, .column = 0}, middle = {.line = 0, .column = 1};
  CHECK_OK(scrollback_Buffer_select(&buffer, &start, &middle));
  CHECK_OK(scrollback_Buffer_append(&buffer, one(&emoji[2])));
  CHECK_FAILS(scrollback_Buffer_overwrite(&buffer, 1, one(&emoji[1])), bad_character);
  CHECK_FAILS(scrollback_Buffer_overwrite(&buffer, INT64_MAX, one(&emoji[1])), bad_character);

  scrollback_CharSlice joined = scrollback_Buffer_joined_at(&buffer, &start);
  CHECK(joined.size == 2 && joined.data[0] == 0x200d && joined.data[1] == 0x1f4bb);
  CHECK(scrollback_Buffer_joined_at(&buffer, &(scrollback_Position){.column = INT64_MAX}).size == 0);
  CHECK(shows(&buffer, 0, U"\U0001f469>") && copies(&buffer, "\U0001f469\u200d\U0001f4bb"));
  scrollback_drop_Buffer(&buffer);
}

static void test_clearing(void) {
  scrollback_Buffer buffer = new_buffer(10, 100, 3, 2);
  CHECK(scrollback_Buffer_clear_scrollback(&buffer) == 0);
  print(&buffer, U"secret\nab日本\n$");
  select_all(&buffer);

  // The second line is partly in the window, so all of it stays.
  CHECK(scrollback_Buffer_clear_scrollback(&buffer) == 2 && scrollback_Buffer_top_row(&buffer) == 2);
  CHECK(shows(&buffer, 0, U"本>") && shows(&buffer, 1, U"$") && copies(&buffer, "ab日本\n$"));
  CHECK(!scrollback_Buffer_line_cells(&buffer, 0).is_some);
  scrollback_drop_Buffer(&buffer);
}

int main(void) {
  test_rewrapping();
  test_bad_writes();
  test_scrolling();
  test_selecting();
  test_bookmarks();
  test_searching();
  test_joining();
  test_clearing();
}
