// What the C tests share.
#pragma once
#include <stdio.h>
#include <stdlib.h>
#include <string.h>
#include "scrollback.h"

#define CHECK(condition)                                                    \
  do {                                                                      \
    if (!(condition)) {                                                     \
      fprintf(stderr, "%s:%d: failed: %s\n", __FILE__, __LINE__, #condition); \
      exit(1);                                                              \
    }                                                                       \
  } while (0)

#define CHECK_OK(call) CHECK((call).kind == scrollback_NothingOrProblem_ok)

static inline scrollback_Buffer new_buffer(int64_t max_lines, int64_t max_cells, int64_t width, int64_t height) {
  scrollback_Limits limits = {.max_lines = max_lines, .max_cells = max_cells};
  scrollback_BufferOrProblem made = scrollback_Buffer_new(&limits, width, height);
  CHECK(made.kind == scrollback_BufferOrProblem_ok);
  return made.ok;
}

// Empty text may have a null `data`, which memcmp mustn't be given.
static inline bool is_same_text(scrollback_Text a, scrollback_Text b) {
  return a.size == b.size && (a.size == 0 || memcmp(a.data, b.data, a.size) == 0);
}

// Returns whether the selection copies exactly `expected`.
static inline bool copies(const scrollback_Buffer *buffer, const char *expected) {
  scrollback_Text text = scrollback_Buffer_selected_text(buffer);
  bool is_same = is_same_text(text, (scrollback_Text){.data = expected, .size = strlen(expected)});
  scrollback_drop_Text(&text);
  return is_same;
}

static inline void select_all(scrollback_Buffer *buffer) {
  scrollback_Position start = scrollback_Buffer_start(buffer), end = scrollback_Buffer_end(buffer);
  CHECK_OK(scrollback_Buffer_select(buffer, &start, &end));
}

static inline scrollback_Text copy_all(scrollback_Buffer *buffer) {
  select_all(buffer);
  return scrollback_Buffer_selected_text(buffer);
}
