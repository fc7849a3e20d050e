# Count the Stacked Crates

Makes practice puzzles for spatial reasoning tests. Each shows a pile of crates from the front, the
side and the top, and asks for the fewest and the most crates that it could have. The answer key
draws both of those piles in three dimensions, beside floor plans that give each column's height.

## Running it

    stet build -o tmp/crates
    tmp/crates practice                                  # four new puzzles
    tmp/crates practice --count 12 --seed 7              # the same twelve every time
    tmp/crates practice --width 3 --depth 3 --height 3   # smaller ones
    tmp/crates practice --level mixed --working          # easy to hard, with the sums shown
    tmp/crates practice --same-corner                    # both piles facing the same way

It saves A4 pages as SVG in the folder that you name, four puzzles to a page, and lists them:
`4x3x4-seed7-sheet-1.svg` is for the student, and `4x3x4-seed7-key-1.svg` has its answers. Open
them in a browser to print them.

| Option | Meaning | Default |
|-|-|-|
| `-n`, `--count` | how many puzzles | 4 |
| `--width` | the floor's squares from left to right, 2 to 9 | 4 |
| `--depth` | the floor's squares from front to back, 2 to 9 | 3 |
| `--height` | the crates in the tallest column, 2 to 9 | 4 |
| `--seed` | makes a set again, given the same size and options. It's at the foot of each page | a new one |
| `--level` | `easy`, `medium` or `hard`, or `mixed` for easy, medium, medium, hard on each page | any level |
| `--working` | adds a page after each key that shows how to reach its answers | off |
| `--same-corner` | draws each puzzle's two piles from one corner | off |

A run replaces the pages that it lists, and leaves every other file alone. So a shorter run of a set
replaces its first pages, even with fewer puzzles on them, and the longer run's other pages stay.

It exits with 2 for a request that it can't meet, and with 1 if it can't save a page or print
the list.

The count has no limit, so mind the disk: a thousand puzzles take about 40 MB at the default size
and 220 MB at the largest, or 45 and 240 with `--working`. Large sizes also have small digits. At 9
by 9 and 9 high, those on the key's drawings are under 4 points, so read the floor plan, whose digits
are about 7.

On a floor of 8 squares or more, such as the default, the top view always has a gap. Only the
2 by 2, 2 by 3 and 3 by 2 floors are ever covered whole.

## Levels and the working

Each number in the front and side views needs a column that tall in its line. A *crossing* is a
square whose two numbers are equal, and 2 or more. If the top view covers it, one *shared* column
there can serve both. A height's *shares* are the most shared columns that it can have with no two
in one line.

| Level | The gaps in the top view |
|-|-|
| easy | leave no crossing uncovered |
| medium | uncover a crossing, but cost no share |
| hard | leave some height with fewer shares than both its front numbers and its side numbers, so a student who ignores them gets too few |

The level that you ask for is in each page's name, as in `4x3x4-hard-seed7-sheet-1.svg`, and at its
foot. Sets of one seed at different levels may share puzzles.

You can count on a set of twelve, of any level or mixed, at every size from 3 each way up, and at a
height of 2 on every floor from 4 each way up. Hard puzzles 2 high are rare, so those sets take up
to ten seconds, though usually under one. Twelve is the limit of that promise. Beyond twelve, or at
any other size, the command gives up once 20,000 piles in a row have given no new puzzle, even if
some are left. It then says how many it found, and saves nothing.

A page of working, such as `4x3x4-seed7-working-1.svg`, gives each puzzle's level and the key's
"fewest" floor plan, with a ring for each share and a cross on each uncovered crossing. Beside it
are the sums:

    Bottom layer: 10
    Height 4: 1 front + 2 side − 1 shared = 2, adding 2 × 3 = 6
    Height 3: 1 front + 1 side − 0 shared = 2, adding 2 × 2 = 4
    Height 2: 1 front + 0 side − 0 shared = 1, adding 1 × 1 = 1
    Fewest: 10 + 6 + 4 + 1 = 21
    Most: 10 + 10 + 4 = 24
    Ignoring the gaps gives 19

"Most" adds that pile's rows from front to back, and only a hard puzzle has the last line.

## Both piles from the same corner

The key draws each pile from the corner that hides the fewest of its column tops, so a puzzle's two
drawings often face different ways. With `--same-corner` they face the same way, and you can
usually point to the crates that the "most" pile adds. Different puzzles may still use different
corners.

Now and then, with the option or without, both piles are drawn from one corner and every crate that
"most" adds is out of sight, so the two drawings look the same. That puzzle on the key then says
"Added crates hidden: compare the plans", as puzzle 3 of `--seed 11 --same-corner` does.

Neither pile is harder to see for it, because the set passes over puzzles that have no corner best
for both, even where the corners differ only in how many tops they half hide. That's about 3 in 10
at the default size, and over half at the largest. So it's a set of its own, and **its key doesn't
answer a plain set's sheets**, even with the same seed. Each page says "same corner" at its foot and
in its name, after any level, as in `4x3x4-hard-same-corner-seed8-sheet-1.svg`.

It works with every other option, and you can count on a set of twelve at the same sizes.

## How far you can trust it

**Proved, for every pile and size**

The proofs cover what the command works out. Reading your options, and all that goes on a page, are
only tested. That includes the drawings, captions, arrows and written sums.

The answers:
- A pile's three views and its count of crates are worked out correctly.
- The "fewest" and "most" piles both have exactly the puzzle's views. No pile with those views has
  fewer crates than the "fewest", or more than the "most".
- Every puzzle gets solved, as long as memory and the stack don't run out.

The corners:
- Each pile is given a *best* corner. No other hides fewer column tops, and none that hides as many
  leaves fewer partly hidden.
- The count of hidden tops is right. A top is hidden when every ray from it to a distant eye at that
  corner meets a crate. The rays are traced to a thousandth of a crate (src/sight.stet).
- In a same-corner set, each puzzle's two piles are given one corner, which is best for both.
- If two piles have such a corner, the search finds one. Which corner wins a tie is only tested.
- A puzzle is picked for the words "Added crates hidden" exactly when both piles have one corner,
  and every ray to the eye from inside a crate that "most" adds meets another column.

The sets:
- A set has as many puzzles as you asked for, and no two have the same views.
- Each puzzle has the floor and the height that you asked for. Its answers differ by at least the
  floor's shorter side minus one, which is 2 crates on a 4 by 3 floor.
- On a floor of 8 squares or more, each puzzle's top view has a gap.
- With `--level`, each puzzle has that level, and a mixed set goes easy, medium, medium, hard.
- These hold whenever a set is made. At the sizes where you can count on twelve, the command never
  gives up on a set of twelve or fewer. That its search ends, and how soon, is only tested.

The working:
- It has the right front and side counts for each height of 2 or more in either view, tallest
  first, and no height could have more shares than it's given.
- Its sums come to the key's fewest and most.
- A puzzle is hard exactly when ignoring the gaps gives too few, and just those puzzles have that
  count in their working.
- Each square chosen for a ring has a shared column in the key's "fewest" pile. No two are in one
  line, and each height has one for each share.
- The squares chosen for crosses are exactly the uncovered crossings.

**True by construction**
- No crate floats, since a pile is nothing but its columns' heights.
- The code that draws the sheet is given the views, and never a pile. The limits in package.stet
  don't let it call the solvers, or ask for a puzzle's level.

**Only tested**

The tests read the pages back from the SVG. They know where words are anchored and their size, but
not their width, so on the sheet and the key they can't tell whether long ones overlap.
- The sheet shows each puzzle's three views under its number, with each label at the end that it
  names. It has no other words or marks that depend on the puzzle, apart from the size, the seed
  and any level or "same corner" asked for, at its foot.
- The key's count, floor plan and drawing show the pile that was solved, under the same number.
- The drawing, its caption and the plan's arrow all have the chosen corner. Each crate is drawn
  where an eye there would see it, the drawing covers just the tops that were counted, and each top
  in full view has its height on it.
- The key says that the added crates are hidden just where they are, and at every size those words
  are above everything else in the puzzle's two answers.
- The working shows its puzzle's level, the key's plan and the sums, with each ring and cross on its
  square, in dark ink, where its heading says they go. Chromium finds nothing overlapping on a page
  of it at each size.
- Every size has a page of puzzles. Twelve of each level can be made at every size from 3 each way
  up, and within ten seconds at a height of 2 on every floor from 4 each way up. That's tried with
  one seed, with `--same-corner` and without, and with more where hard puzzles are rarest, at 4 by 4
  and 2 high.
- Corners that tie go in the order front right, front left, back right, back left.
- A same-corner set passes over no puzzle that has a corner that's best for both piles.
- `--working` changes no other page. Nine sample sets are byte for byte what earlier versions made,
  apart from the key's words about hidden crates and one line of the working's heading.
- A pile is one patch, which reaches all four edges of the floor and covers three fifths of it or
  more. On six small floors, 2 high, the command makes every puzzle that NOTES.md's rules allow.
- A seed gives the same set again, and a longer set begins with the same puzzles. A run with no seed
  makes a new set.
- Saving replaces pages of the same name, leaves other files alone, and stops at the first failure.
- Everything is a centimetre or more inside an A4 page, and Chromium prints that on one sheet.
- Every page is saved, even if the list can't be printed.

In case a claim says the wrong thing, tests also compare both counts with trying every pile on
several small floors, such as 3 by 3 and 3 high, and the hidden tops with a separate ray tracer.
They compare the levels, sums and rings with trying every way to share.
