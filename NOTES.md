# Notes

## Rules that must always hold
1. **The answers.** Both piles in the key look exactly like the puzzle from the front, the side and
   the top, and no crate floats. No pile with those views has fewer crates than the key's "fewest",
   or more than its "most".
2. **The pages.** What's printed is the puzzle that was solved. The sheet shows its views, and the
   key's drawing, floor plan and count all show the same pile.
3. **The sheet.** It gives away nothing but the three views, and the set's size, seed, `--level` and
   `--same-corner`. It never names a single puzzle's level.
4. **Corners.** Each pile is drawn from a best corner. No other hides fewer column tops, where a top
   is hidden if none of it shows, and none that hides as many half-hides fewer. Ties go to front
   right, front left, back right and back left, in that order. With `--same-corner`, a puzzle's two
   drawings, captions and arrows all have the first corner that's best for both piles, and the set
   passes over just the puzzles that have no such corner.
5. **Hidden crates.** A puzzle on the key says "Added crates hidden: compare the plans", once,
   exactly when both drawings have one corner and no part of any crate that "most" adds shows. The
   words overlap nothing.
6. **Levels.** Every puzzle has the level asked for. A *crossing* is a square whose front and side
   numbers are equal, and 2 or more. If the top view covers it, one *shared* column there can serve
   both. A height's *shares* are the most shared columns that it can have with no two in one line.
   An easy puzzle has no uncovered crossing, and a medium one has some that cost no share. In a hard
   one, some height has fewer shares than both its front numbers and its side numbers, which is
   exactly when ignoring the top view's gaps gives too few.
7. **The working.** Its sums are right, and end at the key's fewest and most. Each ring is on a
   shared column of the key's pile, with no two in one line, and there are as many as the sums say.
8. **Seeds.** The same seed, size and options make the same set again, and a longer one begins with
   the same puzzles.
9. **The floor.** On a floor of 8 squares or more, the top view always has a gap. A pile is one
   patch of squares joined by their edges, which may have holes. It reaches all four edges of the
   floor, and covers at least three fifths of it. It leaves at least an eighth bare, rounded down,
   unless it needs more squares to reach those edges.
10. **Running out.** A set of up to twelve is never refused, whatever its level and with or without
    `--same-corner`, at any size from 3 each way up, or at a height of 2 on a floor from 4 each way
    up. At a height of 2 it takes at most ten seconds. Past twelve, or at any other size, the
    command gives up once 20,000 piles in a row give no new puzzle of the level that's due, even if
    some are left. It then saves nothing, says how many such puzzles it found, and names any level
    and `--same-corner`. It advises another level or size if it found none of a level, and otherwise
    fewer puzzles or another size, or a larger one if no level was asked for.

## Other rules that a user would notice
- The side view is from the right, so the front is on its left. Top views and floor plans have the
  front at the bottom.
- A pile is exactly as tall as was asked for, and its two answers differ by at least one less than
  the floor's shorter side.
- A turned or mirrored puzzle isn't a repeat. Sets of one seed at different levels may have puzzles
  in common.
- The smallest size has five puzzles, with or without `--same-corner`: one easy and four medium. A
  2 by 2 floor has no hard puzzles, and none has been found at a height of 2 on a floor with a side
  under 4.
- Several piles may have the fewest crates, and the key shows one of them.
- A drawing's caption says how many tops it hides, and only tops in full view show their height.
  Those digits shrink with the crates, to under 4 points at the largest size, but the floor plan's
  stay at about 7 or more.
- A page of working gives each puzzle's level and its "fewest" floor plan, with a ring for each
  share and a cross on each uncovered crossing. The marks need no color, and nothing overlaps at any
  size.
- The sums have a line for each height of 2 or more in either view, tallest first. "Most" adds that
  pile's rows from front to back. Only a hard puzzle's sums say what ignoring the gaps gives, which
  is the fewest recounted as if each height shared the smaller of its two counts.
- Each page's name and foot have the size, any level that was asked for, "same corner" if that was,
  and the seed, in that order.
- Each page prints on one sheet of A4, with everything a centimetre or more inside it.
- A shorter run of a set replaces its first pages, even with fewer puzzles on them, and the longer
  run's other pages stay.
- A save that fails ends the run, and the pages before it stay.
- Every page is saved even if the list can't be printed. If its reader stops early, as `head` does,
  that's no error.
