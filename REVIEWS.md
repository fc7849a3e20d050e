# Reviews

## 2027-01-06, at a54c735

**No bug found.**

### What I tried
- I read 22,238 puzzles back from their SVG, with a separate solver and ray tracer. They covered all
  512 sizes, with `--same-corner` and without, and twelve same-corner puzzles of each level at every
  size from 3 up, on new seeds. The views, counts, plans, corners, ties, captions, arrows, digits on
  tops, levels, sums, rings, crosses, names and feet all agreed.
- Longer same-corner sets begin with the shorter ones' pages. Seed 7's keeps just the 276 of its
  first 400 puzzles that have a corner that's best for both piles, in order.
- Chromium found no overlapping labels or arrows on a same-corner sheet and key at each size. I also
  looked at pages of 4x3x4, 9x9x9, 2x9x9 and 9x2x2.
- Options that are out of range, empty or repeated, and the largest seed and count.
- Odd folder names, links, a file or folder in a page's way, four runs into one folder at once, a
  full or closed output, and a run that's killed and then repeated. The killed run left no page cut
  short, and one hidden temporary file.
- 1,000 easy same-corner puzzles at 9x9x9, with the working, took 3 s and 243 MB.

### For the owner to decide
All three are as NOTES.md describes them, but could trouble a tutor.
1. **Should a shorter run replace a longer set's page?** Run `out --seed 7 -n 8 --working`, and then
   `out --seed 7 -n 1`. The first sheet and key now have only puzzle 1, with no warning, while the
   working still has 1 to 4 and the second pages 5 to 8. The first command brings 2 to 4 back.
2. **Should hard puzzles at a height of 2 give up while some are left?**
   `out --width 4 --depth 4 --height 2 --level hard --seed 4` exits with 2 and "found only 3", though
   other seeds turn up at least 30 different ones. Of seeds 1 to 200, 29 can't make even one, such
   as 13. The message suggests fewer puzzles or another size, but not another seed.
3. **Should `--same-corner` leave puzzles out?** This is NOTES.md's open question, and its figures
   hold. Seed 7 loses 124 of its first 400, and 59 of those have a corner that would hide no more
   tops, only half-hide more. From puzzle 7 on, that set differs, so a tutor who has handed out the
   plain sheets can't get a same-corner key for them. Only the name and the foot tell them apart.
