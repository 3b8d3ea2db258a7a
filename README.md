# scrollback

A bounded history of styled terminal lines that rewraps when the window changes width. It's a
library written in Stet, for a terminal written in C.
