#!/bin/sh
# At a height of 2, every floor from 4 each way up gives twelve puzzles of each level within ten
# seconds, with --same-corner or without. Any narrower floor soon says that it has no hard ones.
set -eu

# Takes a width, a depth, a level and a seed.
expect_twelve() {
  for corners in "" --same-corner; do
    echo "$* $corners"
    timeout 10 "$PROGRAM" set --width "$1" --depth "$2" --height 2 --level "$3" --seed "$4" \
      --count 12 $corners > listed
    grep -q sheet-3 listed
    rm -r set
  done
}

expect_no_hard_ones() {
  code=0
  timeout 10 "$PROGRAM" set --width "$1" --depth "$2" --height 2 --level hard --seed 1 || code=$?
  test "$code" = 2
}

for width in 2 3 4 5 6 7 8 9; do
  for depth in 2 3 4 5 6 7 8 9; do
    case "$width$depth" in
      *[23]*) expect_no_hard_ones "$width" "$depth" ;;
      *) for level in easy medium hard mixed; do expect_twelve "$width" "$depth" $level 1; done ;;
    esac
  done
done

# Hard puzzles are rarest on the smallest of those floors.
for seed in 2 3 4 5 6 7 8; do expect_twelve 4 4 hard "$seed"; done

# Past twelve it may give up, so a count that's too large doesn't make it search forever.
code=0
timeout 30 "$PROGRAM" set --width 4 --depth 4 --height 2 --level hard --seed 13 --count 1000 \
  2> errors || code=$?
test "$code" = 2
test "$(grep -Eo '[0-9]+' errors)" -ge 12
