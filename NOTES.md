# Notes

## Open questions about the spec
- **When is a column's top hidden?** The key's drawings are isometric, so a top shows whole, by
  half or not at all. We count it as hidden when none of it shows, and break ties by the fewest
  half-hidden tops.
- **One corner for the key, or one for each pile?** Each pile gets its own best corner, so a
  puzzle's two drawings may face different ways. Each says where it's seen from.
- **How small is "a small floor grid"?** We take up to 9 by 9, and up to 9 crates high, which still
  prints legibly. The least is 2 each way, since below that the views leave just one pile.

## Rules that must always hold
1. Both piles in the key look exactly like the puzzle from the front, the side and the top.
2. No crate floats.
3. No pile with those views has fewer crates than the key's "fewest", or more than its "most".
4. What's printed is the puzzle that was solved: the sheet shows its views, and the key's drawing,
   floor plan and count all show the same pile.
5. No other corner would hide fewer column tops than the one that the key draws from.
6. The student's sheet gives away nothing but the three views.
