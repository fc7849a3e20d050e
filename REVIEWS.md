# Reviews

## 2027-01-06, at a54c735

**No bug found.**

### What I tried
- I read 22,238 puzzles back from their SVG, with a separate solver and ray tracer. They covered all
  512 sizes, with `--same-corner` and without, and twelve same-corner puzzles of each level at every
  size from 3 up, on new seeds. The views, counts, plans, corners, ties, captions, arrows, digits on
  tops, levels, sums, rings, crosses, names and feet all agreed.
- Longer same-corner sets begin with the shorter ones' pages. Seed 7's keeps just the 276 of its
  first 400 puzzles that have a corner that's best for both piles, in order.
- Chromium found no overlapping labels or arrows on a same-corner sheet and key at each size. I also
  looked at pages of 4x3x4, 9x9x9, 2x9x9 and 9x2x2.
- Options that are out of range, empty or repeated, and the largest seed and count.
- Odd folder names, links, a file or folder in a page's way, four runs into one folder at once, a
  full or closed output, and a run that's killed and then repeated. The killed run left no page cut
  short, and one hidden temporary file.
- 1,000 easy same-corner puzzles at 9x9x9, with the working, took 3 s and 243 MB.

### For the owner to decide
All three are as NOTES.md describes them, but could trouble a tutor.
1. **Should a shorter run replace a longer set's page?** Run `out --seed 7 -n 8 --working`, and then
   `out --seed 7 -n 1`. The first sheet and key now have only puzzle 1, with no warning, while the
   working still has 1 to 4 and the second pages 5 to 8. The first command brings 2 to 4 back.
2. **Should hard puzzles at a height of 2 give up while some are left?**
   `out --width 4 --depth 4 --height 2 --level hard --seed 4` exits with 2 and "found only 3", though
   other seeds turn up at least 30 different ones. Of seeds 1 to 200, 29 can't make even one, such
   as 13. The message suggests fewer puzzles or another size, but not another seed.
3. **Should `--same-corner` leave puzzles out?** This is NOTES.md's open question, and its figures
   hold. Seed 7 loses 124 of its first 400, and 59 of those have a corner that would hide no more
   tops, only half-hide more. From puzzle 7 on, that set differs, so a tutor who has handed out the
   plain sheets can't get a same-corner key for them. Only the name and the foot tell them apart.

## 2027-01-07, at e7e7915

**No bug found.** This review looked where the one above didn't, and its three questions still stand.

### What I tried
- I listed every puzzle that NOTES.md allows at 17 small sizes, up to 3x3x4, by trying every pile.
  Then I ran each level until it gave out. No sheet had a repeat, or a puzzle that was off the list
  or of the wrong level, and each "found only N" was a count that the command could then make.
- Twelve of each level, on many seeds rather than one: 5,400 runs of hard, easy and mixed sets, with
  1,000 seeds at 3x3x3 and 100 at each of eight other sizes. None gave up. On 19 sizes with a 2 in
  them, one run of 3,040 did, as in question 2 above: hard, same-corner, at 5x4x2.
- I compared the visible faces of each puzzle's two drawings, in 10,000 puzzles. See question 4.
- Pages in Chromium: a sheet with no Helvetica or Arial, a key with a minimum font size, and the
  longest foot. Nothing was cut off or overlapped.
- Options before the folder, mistyped options, and folders such as `..`, `7`, `hard` and a name that
  isn't UTF-8. Seeds that differ only in their high bits make different sets, and one seed made the
  same bytes on one core in another locale.
- A write that fails partway leaves the old page whole. That, a folder that's moved during a run,
  and a page that links out of the folder each stop with a message and exit with 1.
- Asking for 100,000 hard puzzles at the default size took 160 s to end in "found only 96699". I
  didn't count that, since no tutor needs so many.

### For the owner to decide
4. **Should `--same-corner` keep a puzzle whose two drawings look the same?** In puzzle 3 of
   `out --seed 11 --same-corner`, "Fewest: 23 crates" and "Most: 25 crates" are over the same
   picture, since both added crates are behind a wall. So the tutor can't point to them there, which
   is what the ticket wanted and README.md offers. The corner follows the spec, both captions say
   "2 tops hidden", and the floor plans show the difference. Of the first pages of seeds 1 to 1,000,
   23 have such a puzzle, and 12 do without the option.
5. **Should a top view ever be a full rectangle?** It never was on the floors of 8 squares or more
   that I tried, such as in 20,000 easy puzzles at the default size. It is in about 1 easy puzzle in
   5 at 2x3x4. NOTES.md only asks for three fifths of the floor or more, and a student who practices
   on these sheets won't meet the plainest kind of puzzle. It also makes a size run out early:
   `out --width 3 --depth 3 --height 2 --level easy --seed 5 -n 208` finds 207 of the 223, and the
   other 16 all cover the floor.
