# Count the Stacked Crates

Makes practice puzzles for spatial reasoning tests. Each shows a pile of crates from the front, the
side and the top, and asks for the fewest and the most crates that it could have. The answer key
draws both of those piles in three dimensions, beside floor plans that give each column's height.

## Running it

    stet build -o tmp/crates
    tmp/crates practice                                  # four new puzzles
    tmp/crates practice --count 12 --seed 7              # the same twelve every time
    tmp/crates practice --width 3 --depth 3 --height 3   # easier ones

It saves A4 pages as SVG in the folder that you name, four puzzles to a page, and lists them:
`4x3x4-seed7-sheet-1.svg` is for the student, and `4x3x4-seed7-key-1.svg` has its answers. Open
them in a browser to print them.

| Option | Meaning | Default |
|-|-|-|
| `-n`, `--count` | how many puzzles | 4 |
| `--width` | the floor's squares from left to right, 2 to 9 | 4 |
| `--depth` | the floor's squares from front to back, 2 to 9 | 3 |
| `--height` | the crates in the tallest column, 2 to 9 | 4 |
| `--seed` | makes a set again, given the same size. It's at the foot of each page | a new one |

It exits with 2 for a request that it can't meet, and with 1 if it can't save a page.

## How far you can trust it

**Proved**
- The views that it works out are the pile's, and a pile's count is the sum of its columns.
- The "most" pile has exactly those views, and no pile with those views has more crates.
- Of the four corners, the chosen one has the lowest count of hidden tops. Counting those tops is
  only tested.

**Checked for every puzzle, before anything is saved**
- The "fewest" pile has exactly the puzzle's views, and no pile with those views has fewer crates.
  The search gives a reason along with its pile (src/bounds.stet), and it's proved that only a true
  minimum can pass the check. That the search always passes is only tested.

**True by construction**
- No crate floats, since a pile is nothing but its columns' heights.
- The code that draws the sheet is given the views, and never a pile.

**Only tested**
- Both counts agree with trying every pile on several small floors, such as 3 by 3 and 3 high.
- The hidden tops agree with tracing rays to the eye, and with what the drawing really covers.
- The pages show what was solved. The tests read the views, plans, drawings and counts back from
  the SVG.
- A set has no repeats, and a seed gives the same set again.
