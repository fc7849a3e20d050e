#!/bin/sh
# Whatever becomes of the list of pages, the whole set is saved.
set -eu

"$PROGRAM" whole --count 12 --seed 1 > listed

# Makes the same set, and checks its pages and its exit code.
expect_whole_set() {
  rm -rf set
  code=0
  "$PROGRAM" set --count 12 --seed 1 2> errors || code=$?
  diff -r whole set >&2
  test "$code" = "$1"
}

# The reader stops after any number of lines.
mkfifo pipe
for lines in 0 1 2 3 4 5 6; do
  head -n "$lines" < pipe > read &
  expect_whole_set 0 > pipe
  wait
  head -n "$lines" listed | diff - read
  test ! -s errors
done

# The list is sent to a full disk.
if [ -c /dev/full ]; then
  expect_whole_set 1 > /dev/full
  grep -q '^crates: ' errors
fi
