// Why a call was refused. A call that's refused changes nothing.
pub type Problem =
  // A limit on the history is less than 1.
  | bad_limit
  // The window has fewer than 2 columns, or no rows.
  | bad_size
  // A character's width is over 2, or its code is a control other than tab, U+2028 or U+2029 (which
  // break lines), a surrogate, or above U+10FFFF. Or its width is 0, and it's a tab, or has no
  // character to join, or would be the 31st to join one.
  | bad_character
  // A line or a column is negative, or the line hasn't been started yet.
  | bad_position
  // A search's query isn't UTF-8.
  | bad_query
  // The current line alone would have more cells than the whole history may, with each joined
  // code point counted as one.
  | line_too_long
