// Plays output into the demo's terminal, since real terminals will start as copies of it.
#define main demo_main
#include "demo.c"
#undef main
#include "check.h"

static Terminal new_terminal(int width) {
  return (Terminal){.buffer = new_buffer(10, 1000, width, 5), .width = width, .height = 5};
}

// Returns all of the terminal's text, and frees its buffer.
static scrollback_Text finish(Terminal *terminal) {
  scrollback_Buffer *buffer = &terminal->buffer;
  scrollback_Position start = scrollback_Buffer_start(buffer), end = scrollback_Buffer_end(buffer);
  CHECK_OK(scrollback_Buffer_select(buffer, &start, &end));
  scrollback_Text text = scrollback_Buffer_selected_text(buffer);
  scrollback_drop_Buffer(buffer);
  return text;
}

static void check_text(int width, const char32_t *output, const char *expected) {
  Terminal terminal = new_terminal(width);
  feed(&terminal, output);
  scrollback_Text text = finish(&terminal);
  CHECK(text.size == strlen(expected) && memcmp(text.data, expected, text.size) == 0);
  scrollback_drop_Text(&text);
}

static void test_carriage_return(void) {
  check_text(4, U"abcd\rX", "Xbcd");
  check_text(4, U"abcdef\rX", "abcdXf");
  check_text(4, U"abcdef\nghi\rX", "abcdef\nXhi");
  check_text(4, U"abc日\r10%\r20%", "abc20%");
}

int main(void) {
  test_carriage_return();
}
