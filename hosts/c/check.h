// What the C tests share.
#pragma once
#include <stdio.h>
#include <stdlib.h>
#include "scrollback.h"

#define CHECK(condition)                                                    \
  do {                                                                      \
    if (!(condition)) {                                                     \
      fprintf(stderr, "%s:%d: failed: %s\n", __FILE__, __LINE__, #condition); \
      exit(1);                                                              \
    }                                                                       \
  } while (0)

#define CHECK_OK(call) CHECK((call).kind == scrollback_NothingOrProblem_ok)

static inline scrollback_Buffer new_buffer(int64_t max_lines, int64_t max_cells, int64_t width, int64_t height) {
  scrollback_Limits limits = {.max_lines = max_lines, .max_cells = max_cells};
  scrollback_BufferOrProblem made = scrollback_Buffer_new(&limits, width, height);
  CHECK(made.kind == scrollback_BufferOrProblem_ok);
  return made.ok;
}
