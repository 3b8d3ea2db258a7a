#!/bin/sh
# The released header lists each `every method` claim as "not proved", even when it is, and a comment
# on Buffer says so. This checks that the comment is true, and that nothing else is listed there.
set -eu

mkdir -p dist
stet release scrollback.stet --lib c -o dist/released
stet prove --list-claims >dist/claims.txt

awk '/^\/\/ Claims .*not proved:$/ { listing = 1; next } !/^\/\/ - / { listing = 0 } listing' \
  dist/released/scrollback.h >dist/listed.txt

if grep -v '^// - `every method .*Proved of each function that edits a buffer' dist/listed.txt; then
  echo "The header lists those claims as not proved, with nothing to say that they are." >&2
  exit 1
fi

listed=$(grep -c . dist/listed.txt || true)
proved=$(grep -c '^ *=> in `[^:]*: proved\.' dist/claims.txt || true)
if [ "$listed" != "$proved" ]; then
  echo "The header lists $listed \`every method\` claims as not proved, and $proved are proved." >&2
  echo "If it no longer lists them, take the note about that out of scrollback.stet and README.md." >&2
  exit 1
fi
