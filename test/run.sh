#!/bin/sh
# Runs the built program, $PROGRAM, in an empty folder.
set -eu

"$PROGRAM" --help | grep -q usage

# The largest size, and a long set.
"$PROGRAM" large --width 9 --depth 9 --height 9 --count 200 --seed 3 > listed
ls large | sort > saved
sort listed | diff - saved
test "$(grep -c sheet saved)" = 50
test "$(grep -c key saved)" = 50

"$PROGRAM" graded --width 9 --depth 9 --height 9 --count 200 --seed 3 --level mixed --working > listed
ls graded | sort > saved
sort listed | diff - saved
test "$(grep -c working saved)" = 50

# Each puzzle's two captions are next to each other, and name one corner.
"$PROGRAM" same --width 9 --depth 9 --height 9 --count 200 --seed 3 --level mixed --working \
  --same-corner > listed
cat same/*-key-* | grep -Eo '>from the (front|back) (left|right)' | paste - - > corners
test "$(awk -F '\t' '$1 == $2' corners | wc -l)" -eq 200
