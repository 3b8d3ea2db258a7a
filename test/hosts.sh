#!/bin/sh
# Builds the library for C, and runs the programs in hosts/c. It runs in the package's folder.
set -eu

stet build --lib c scrollback.stet -o dist/c

compile() {
  cc -O2 -Wall -Wextra -Werror -iquote dist/c "hosts/c/$1.c" dist/c/libscrollback.a -o "dist/$1"
}

compile test
dist/test

compile demo
dist/demo >dist/demo.txt
diff -u hosts/c/demo.expected dist/demo.txt

compile demo_test
dist/demo_test

compile scale
dist/scale

# README.md's example has to print what that page says it does.
block() {
  sed -n "/^\`\`\`$1\$/,/^\`\`\`\$/p" README.md | sed '1d;$d'
}

block c >dist/example.c
cc -O2 -Wall -Wextra -Werror -iquote dist/c dist/example.c dist/c/libscrollback.a -o dist/example
dist/example >dist/example.txt
block text | diff -u - dist/example.txt
