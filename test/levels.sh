#!/bin/sh
# Every size from 3 each way up has twelve puzzles of each level, with --same-corner or without.
set -eu

sizes="3 4 5 6 7 8 9"

# Each level has a process and a folder of its own, so that they can run side by side.
makers=
for level in easy medium hard mixed; do
  for width in $sizes; do
    for depth in $sizes; do
      for height in $sizes; do
        for corners in "" --same-corner; do
          "$PROGRAM" "$level" --width "$width" --depth "$depth" --height "$height" \
            --level "$level" --count 12 --seed 1 $corners
          rm -r "$level"
        done
      done
    done
  done > "$level.listed" &
  makers="$makers $!"
done

for maker in $makers; do wait "$maker"; done
test "$(cat ./*.listed | grep -v same-corner | grep -c sheet-3)" = $((4 * 7 * 7 * 7))
test "$(cat ./*.listed | grep same-corner | grep -c sheet-3)" = $((4 * 7 * 7 * 7))
