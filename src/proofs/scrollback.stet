// The lemma behind a buffer's claims.

part of scrollback

// Dropping lines above the window changes nothing about a row that's in it.
proof fn row_is_unchanged(earlier: Buffer, later: Buffer, index: Int) {
  spec dropped = earlier.row_count() - later.row_count()

  require later.layout.is_end_of(earlier.layout) and later.top_row() == earlier.top_row() - dropped
  require later.height == earlier.height and later.selected == earlier.selected
  require later.history.continues(earlier.history) and later.end() == earlier.end()
  require identical(later.current(), earlier.current())
  require later.bookmarks.are_what_is_left_of(earlier.bookmarks, later.start().line)

  claim later.visible_row(index) == earlier.visible_row(index)

  if earlier.visible_row(index) is some(was) and later.visible_row(index) is some(row) {
    prove row.start == was.start and row.wraps == was.wraps
    prove row.cells == was.cells
    prove row.selected_from == was.selected_from and row.selected_to == was.selected_to
    prove row.bookmark == was.bookmark
  }
}
