# Notes

## Open questions about the spec
None.

## Rules that must always hold
1. Both piles in the key look exactly like the puzzle from the front, the side and the top.
2. No crate floats.
3. No pile with those views has fewer crates than the key's "fewest", or more than its "most".
4. What's printed is the puzzle that was solved: the sheet shows its views, and the key's drawing,
   floor plan and count all show the same pile.
5. No other corner would hide fewer column tops than the one that the key draws from.
6. The student's sheet gives away nothing but the three views, and the set's size, seed, `--level`
   and `--same-corner`. It never names a single puzzle's level.
7. Every puzzle has the level asked for, and a hard one is exactly one where ignoring the top view's
   gaps gives too few.
8. The working's sums are right, and end at the key's fewest and most.
9. Each ring is on a shared column of the key's pile, no two in one line, and as many as the sums say.
10. With `--same-corner`, a puzzle's two drawings, captions and arrows all have the same corner.
    Rule 5 still holds for each pile.
11. The same seed, size and options make the same set again, and a longer one begins with the same
    puzzles.
12. A set of up to twelve is never refused, whatever its level and with or without `--same-corner`,
    at any size from 3 each way up, or at a height of 2 on a floor from 4 each way up. At a height
    of 2 it takes at most ten seconds.
13. A puzzle on the key says "Added crates hidden: compare the plans", once, exactly when both
    drawings have one corner and no part of any crate that "most" adds shows. The words overlap
    nothing.
14. On a floor of 8 squares or more, the top view always has a gap.

## Other rules that a user would notice
- The side view is from the right, so the front is on its left. Top views and floor plans have the
  front at the bottom.
- A pile is one patch of squares joined by their edges, and may have holes. It reaches all four
  edges of the floor, covers at least three fifths of it, and is exactly as tall as was asked for.
- A pile leaves at least an eighth of the floor bare, rounded down, unless it needs more squares to
  reach all four edges.
- The two answers always differ, by at least one less than the floor's shorter side.
- No two puzzles in a set have the same views. A turned or mirrored puzzle isn't a repeat.
- Where rule 12 doesn't apply, if 20,000 piles in a row give no new puzzle of the level that's due,
  the command names any level and `--same-corner`, says how many such puzzles it found, and saves
  nothing. 2 by 2 and 2 high has five puzzles, with or without `--same-corner`: one easy and four
  medium.
- If it found none of a level, it advises another level or size. Otherwise it advises fewer, or
  another size.
- It has found no hard puzzles at a height of 2 on a floor with a side under 4, and a 2 by 2 floor
  has none at any height.
- The count has no limit.
- Each page's name and foot have the size, any level that was asked for, "same corner" if that was,
  and the seed, in that order.
- `--working` changes no other page. Its page comes after each key, and has a line for each height
  of 2 or more in either view, tallest first. "Most" adds that pile's rows from front to back.
- Only a hard puzzle's working says what ignoring the gaps gives, which is the fewest recounted as
  if each height shared the smaller of its two counts.
- The working fits its page without overlapping at every size, and its marks need no color.
- If a save fails, the pages before it stay.
- If the list's reader stops early, as `head` does, every page is still saved, and that's no error.
- Several piles may have the fewest crates, and the key shows one of them.
- Without `--same-corner`, each pile has its own best corner, so a puzzle's two drawings may face
  different ways. With it, a set has only puzzles where one corner is best, or ties for best, for
  both piles. So the same seed may give other puzzles with the option than without.
- A top counts as hidden when none of it shows. Of corners that hide as many, the best has the
  fewest half-hidden tops.
- If corners still tie, the key prefers front right, then front left, back right and back left.
  With `--same-corner`, it takes the first of those that's best for both piles.
- A drawing's caption says how many tops it hides, and only tops in full view show their height.
