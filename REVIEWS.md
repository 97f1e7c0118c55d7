# Reviews

## 2027-01-07, at 4e7847c
One small bug. I found no wrong rate, time or order, no route through a wall, and no panic.

### What I tried
- The pupil and the proofreader on 9,000 more pages: cases 1001 to 3000 and 1,000 random ones, at
  each grade. The figures below are from cases 1001 to 3000.
- My own measures of those: how much of each spill's ring shows, where the shares' lines end, how far
  two legs of the route run together, and what one grade or the pupil's file gives away.
- Seven pages or maps by eye in Chromium, and one of them again without `textLength`.
- The lowest and highest seeds, wrong options, a full disk, a missing folder, saving through a link,
  and four runs saving to one file at once. The slowest page was case 1708 at grade 6, at 3 seconds.

### Bugs
1. **An easier page gives away a harder page's yes-or-no answer.**
   - Input: `--seed 2` at grades 4, 5 and 6, or likewise `--seed 13` or `--seed 1002`. Read the answer
     to "Father blames the …" or "Father states that he “inspected” …".
   - Right: the answer at one grade is no guide to another, so they agree about half the time.
     NOTES.md says that "an easier page doesn't give away a harder one".
   - Seen: case 2 says "Yes" at all three grades, case 13 "Yes", and case 1002 "No". Where two grades
     of a case ask the same kind of question and have the same number of blanks, the answers agreed in
     **2,492 of 2,492** pairs. Whatever the blanks, they agreed in 82% of 4,598. So a pupil with the
     grade 4 answers can copy that one at grade 5 or 6 without reading the map.

### For the owner to decide
- **Away from the steps, legs of the dotted route can merge.** In `--seed 2406 --grade 5`, the legs
  into and out of e are one line for 25 feet, and the leg from c to d joins them. Only the letters say
  which way to go. `--seed 1610 --grade 6` is similar. Two legs run together for over 10 feet on 21
  pages of 6,000. Rule 5 asks for separate tracks only on the steps. Should it ask that everywhere?
- **The tints are a partial short cut.** Guessing each empty spill's rate as the middle of its
  innermost tint, with no arithmetic, ranks all the spills rightly on about half the pages at grade 5,
  and a quarter at grade 6. It's no sure way to the minutes. Rule 10 names only two other short cuts.
- **The source of the pupil's copy hints at the ending.** It lists the optional objects in a telling
  order. A wading pool or wheelbarrow that comes first (not counting a hose that's visited twice) is
  where Father ends two times in three. One that comes later never is (0 of 1,580). The printed page
  doesn't show this. Does rule 11 cover hints?
- **A viewer that ignores `textLength` and has no font as narrow as Times** spoils the page, which is
  a gap that README.md names. I removed the attribute from `--seed 77001 --grade 6`. It looked right
  in Liberation Serif. In DejaVu Serif the key ran over the exercises, which ran off the sheet.

### Not bugs
- The frame and the labels hide about five sixths of the flamingo spill's own ring in `--seed 1717
  --grade 5`, the worst that I measured. Its heavy number and its object are still plain.
- test/pupil.py refuses `--seed 3354009020` with "the tint is wrong at (132.0, 168.0)". That point is
  under the contour's own stroke, and is 0.61 of a chirp off where the script allows 0.6. It was the
  only refusal in the 9,000, but a long run of the pupil may meet another.
