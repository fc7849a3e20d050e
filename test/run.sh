#!/bin/sh
# Runs the built program, $PROGRAM, in an empty folder.
set -eu

"$PROGRAM" --help | grep -q usage

# The largest size, and a long set.
"$PROGRAM" large --width 9 --depth 9 --height 9 --count 200 --seed 3 > listed
ls large | sort > saved
sort listed | diff - saved
test "$(grep -c sheet saved)" = 50
test "$(grep -c key saved)" = 50

"$PROGRAM" graded --width 9 --depth 9 --height 9 --count 200 --seed 3 --level mixed --working > listed
ls graded | sort > saved
sort listed | diff - saved
test "$(grep -c working saved)" = 50
