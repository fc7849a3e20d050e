# Count the Stacked Crates

Makes practice puzzles for spatial reasoning tests. Each shows a pile of crates from the front, the
side and the top, and asks for the fewest and the most crates that it could have. The answer key
draws both of those piles in three dimensions, beside floor plans that give each column's height.

## Running it

    stet build -o tmp/crates
    tmp/crates practice                                  # four new puzzles
    tmp/crates practice --count 12 --seed 7              # the same twelve every time
    tmp/crates practice --width 3 --depth 3 --height 3   # easier ones

It saves A4 pages as SVG in the folder that you name, four puzzles to a page, and lists them:
`4x3x4-seed7-sheet-1.svg` is for the student, and `4x3x4-seed7-key-1.svg` has its answers. Open
them in a browser to print them.

| Option | Meaning | Default |
|-|-|-|
| `-n`, `--count` | how many puzzles | 4 |
| `--width` | the floor's squares from left to right, 2 to 9 | 4 |
| `--depth` | the floor's squares from front to back, 2 to 9 | 3 |
| `--height` | the crates in the tallest column, 2 to 9 | 4 |
| `--seed` | makes a set again, given the same size. It's at the foot of each page | a new one |

It exits with 2 for a request that it can't meet, and with 1 if it can't save a page or print
the list.

## How far you can trust it

**Proved, for every pile and size**
- The views that it works out are the pile's, and a pile's count is the sum of its columns.
- The "fewest" and "most" piles both have exactly the puzzle's views, and no pile with those views
  has fewer crates than the one or more than the other.
- Solving a puzzle always ends with those two piles. The search for the fewest still checks its own
  answer as it runs, and it's proved to pass. This assumes that memory and the stack don't run out;
  the search is at most ten calls deep.
- No corner hides fewer column tops than the chosen one, and none that ties with it hides fewer in
  part. The count of hidden tops is right too. "Hidden" means that every ray from the top to a
  distant eye at that corner meets a crate (src/sight.stet). The rays start a thousandth of a crate
  apart, and are followed in steps of that size.
- A set that's made has as many puzzles as were asked for, and no two have the same views. Each has
  the floor and the height that were asked for, and answers that differ by at least one less than
  the floor's shorter side. That a set can be made at all is only tested, with a page at every size.

The proofs stop at those piles, counts and corners. Reading the options, and putting the answers on
the page, are only tested.

**True by construction**
- No crate floats, since a pile is nothing but its columns' heights.
- The code that draws the sheet is given the views, and never a pile. The limits in package.stet
  don't let it call the solvers.

**Only tested**

The tests read the pages back from the SVG. They know where words are anchored and their size, but
not their width, so they can't tell whether long ones overlap.
- The sheet shows each puzzle's three views under its number, with each label at the end that it
  names. It has no other words or marks that depend on the puzzle, apart from the size and seed at
  its foot.
- The key's count, floor plan and drawing show the pile that was solved, under the same number.
- The drawing, its caption and the plan's arrow all have the chosen corner. Each crate is drawn
  where an eye there would see it, the drawing covers just the tops that were counted, and each top
  in full view has its height on it.
- A pile is one patch, which reaches all four edges of the floor and covers three fifths of it or
  more.
- A seed gives the same set again, and a longer set begins with the same puzzles. A run with no seed
  makes a new set.
- Saving replaces pages of the same name, leaves other files alone, and stops at the first failure.
- Everything is a centimetre or more inside an A4 page, and Chromium prints that on one sheet.
- Every page is saved, even if the list can't be printed.

In case a claim says the wrong thing, tests also compare both counts with trying every pile on
several small floors, such as 3 by 3 and 3 high, and the hidden tops with a separate ray tracer.
