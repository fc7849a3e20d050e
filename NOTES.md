# Notes

## Open questions about the spec
- **When is a column's top hidden?** The key's drawings are isometric, so a top shows whole, by
  half or not at all. We count it as hidden when none of it shows, and break ties by the fewest
  half-hidden tops.
- **One corner for the key, or one for each pile?** Each pile gets its own best corner, so a
  puzzle's two drawings may face different ways. Each says where it's seen from.
- **How small is "a small floor grid"?** We take up to 9 by 9, and up to 9 crates high. The least is
  2 each way, since below that the views leave just one pile. At the largest size the digits on a
  drawing are under 4 points, so the tutor has to rely on the floor plan, whose digits are about 7.
  The alternative is fewer puzzles to a page at large sizes.
- **Should the student's sheet show its seed?** It does, at its foot and in its file's name, so that
  the tutor can make a lost key again. But so could a student who has this program. The alternative
  is to put the seed on the key alone, and match the two by some other number.
- **Is a turned or mirrored puzzle a repeat?** We say no, though it has the same answers. It's rare
  at the default size, but at 3 by 3 and 3 high, about one set of twelve in ten has such a pair.
  Leaving them out would change the puzzles that some seeds give.
- **Should `--count` have a limit?** It has none, so a slip of the keyboard can fill the disk: a
  thousand puzzles of the default size take about 40 MB.

## Rules that must always hold
1. Both piles in the key look exactly like the puzzle from the front, the side and the top.
2. No crate floats.
3. No pile with those views has fewer crates than the key's "fewest", or more than its "most".
4. What's printed is the puzzle that was solved: the sheet shows its views, and the key's drawing,
   floor plan and count all show the same pile.
5. No other corner would hide fewer column tops than the one that the key draws from.
6. The student's sheet gives away nothing but the three views, and the set's size and seed.

## Other rules that a user would notice
- The side view is from the right, so the front is on its left. Top views and floor plans have the
  front at the bottom.
- A pile is one patch of squares joined by their edges, and may have holes. It reaches all four
  edges of the floor, covers at least three fifths of it, and is exactly as tall as was asked for.
- The two answers always differ, by at least one less than the floor's shorter side.
- No two puzzles in a set have the same views.
- If 20,000 piles in a row give no new puzzle, the command says how many it found, and saves
  nothing. Only the smallest sizes run out: 2 by 2 and 2 high has five puzzles.
- A larger count with the same seed and size begins with the same puzzles.
- Pages with the same name are replaced, and the folder's other files are left alone. If a save
  fails, the pages before it stay.
- If the list's reader stops early, as `head` does, every page is still saved, and that's no error.
- Several piles may have the fewest crates, and the key shows one of them.
- If corners tie, the key prefers front right, then front left, back right and back left.
- A drawing's caption says how many tops it hides, and only tops in full view show their height.
