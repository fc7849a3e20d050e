# Count the Stacked Crates

This command makes practice puzzles for spatial reasoning tests. Each puzzle shows a pile of crates
from the front, the side and the top, and asks for the fewest and the most crates that it could
have. To make four of them, run this in the project's folder:

    stet build -o tmp/crates
    tmp/crates tmp/practice --seed 7

The second command saves two A4 pages in tmp/practice, and prints their names:

    4x3x4-seed7-sheet-1.svg
    4x3x4-seed7-key-1.svg

The sheet is for the student. The key is for the tutor, and draws each puzzle's smallest and largest
piles in three dimensions, beside floor plans that give each column's height. Open the pages in a
browser to print them.

## Making a set

Name a folder, and add any of these options. `tmp/crates --help` gives their ranges and defaults.

- `--count` says how many puzzles to make, at four to a page. It has no limit, but a thousand
  puzzles take 40 to 240 MB at the default size and above.
- `--width`, `--depth` and `--height` set the size of the piles.
- `--seed` makes a set again from the number at the foot of its pages, given the same options.
  Without it, each run makes a new set.
- `--level` asks for `easy`, `medium` or `hard` puzzles. With `mixed`, each page goes easy, medium,
  medium, hard. On a hard one, a student who ignores the top view's gaps gets too few.
- `--working` adds a page after each key that shows how to reach its answers, and changes no other.
- `--same-corner` draws each puzzle's two piles from one corner. It passes over some puzzles to do
  so, and so **its key may not answer a plain set's sheets**, even with the same seed.

You can count on twelve puzzles of any level at every size from 3 each way up, and at a height of 2
on every floor from 4 each way up. Otherwise a size may run out, and the command then says so and
saves nothing.

A run replaces the pages that it lists, and leaves every other file alone. It exits with 2 for a
request that it can't meet, and with 1 if it can't save a page or print the list.
[NOTES.md](NOTES.md) has the exact rules.

## What is proved

The proofs cover what the command works out, for every pile and size. `stet prove` checks them.

- Both answer piles have exactly the puzzle's three views, and no pile with those views has fewer
  crates than the one or more than the other.
- No corner hides fewer of a pile's column tops than the one that's chosen for it. In a same-corner
  set, each puzzle's two piles are given the same one.
- A puzzle is picked for the words "Added crates hidden" exactly when its piles have one corner, and
  none of the crates that the larger pile adds can be seen from there.
- A set has as many puzzles as you asked for, each of the size and level that you asked for, and no
  two have the same views. On a floor of 8 squares or more, each has a gap in its top view.
- Where you can count on twelve puzzles, the search never gives up on a set of twelve or fewer.
- The working's sums come to the fewest and the most, and a puzzle is hard exactly when ignoring the
  gaps gives too few. The right squares are chosen for its rings and crosses.

Two more rules hold by construction. No crate floats, since a pile is nothing but its columns'
heights. The code that draws the sheet is given only the views, and the limits in package.stet keep
it from the code that finds answers.

## What is only tested

`stet test --scripts` runs the tests, which cover the rest.

- Everything that goes on a page is only tested, including the drawings, plans, captions and written
  sums. The tests read the pages back from the SVG, and compare nine sets byte for byte.
- Chromium checks that pages print on one sheet of A4, and that nothing overlaps in the working.
  Nothing checks whether long words overlap on the sheet or the key.
- Reading the options, saving the pages and the messages are only tested.
- It's only tested that the search for a set ends, and how soon, and that a seed gives the same set
  again. So are which corner wins a tie, and that a pile is one patch that covers enough of its
  floor.

In case a claim says the wrong thing, the tests also compare the answers with trying every pile on
small floors, the hidden tops with a separate ray tracer, and the levels and sums with trying every
way to share a column between two views.
