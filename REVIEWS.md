# Reviews

## 2027-01-07, at 4e7847c
One small bug. I found no wrong rate, time or order, no route through a wall, and no panic.

### What I tried
- The pupil and the proofreader on 9,000 more pages: cases 1001 to 3000 and 1,000 random ones, at
  each grade. The figures below are from cases 1001 to 3000.
- My own measures of those: how much of each spill's ring shows, where the shares' lines end, how far
  two legs of the route run together, and what one grade or the pupil's file gives away.
- Seven pages or maps by eye in Chromium, and one of them again without `textLength`.
- The lowest and highest seeds, wrong options, a full disk, a missing folder, saving through a link,
  and four runs saving to one file at once. The slowest page was case 1708 at grade 6, at 3 seconds.

### Bugs
1. **An easier page gives away a harder page's yes-or-no answer.**
   - Input: `--seed 2` at grades 4, 5 and 6, or likewise `--seed 13` or `--seed 1002`. Read the answer
     to "Father blames the …" or "Father states that he “inspected” …".
   - Right: the answer at one grade is no guide to another, so they agree about half the time.
     NOTES.md says that "an easier page doesn't give away a harder one".
   - Seen: case 2 says "Yes" at all three grades, case 13 "Yes", and case 1002 "No". Where two grades
     of a case ask the same kind of question and have the same number of blanks, the answers agreed in
     **2,492 of 2,492** pairs. Whatever the blanks, they agreed in 82% of 4,598. So a pupil with the
     grade 4 answers can copy that one at grade 5 or 6 without reading the map.

### For the owner to decide
- **Away from the steps, legs of the dotted route can merge.** In `--seed 2406 --grade 5`, the legs
  into and out of e are one line for 25 feet, and the leg from c to d joins them. Only the letters say
  which way to go. `--seed 1610 --grade 6` is similar. Two legs run together for over 10 feet on 21
  pages of 6,000. Rule 5 asks for separate tracks only on the steps. Should it ask that everywhere?
- **The tints are a partial short cut.** Guessing each empty spill's rate as the middle of its
  innermost tint, with no arithmetic, ranks all the spills rightly on about half the pages at grade 5,
  and a quarter at grade 6. It's no sure way to the minutes. Rule 10 names only two other short cuts.
- **The source of the pupil's copy hints at the ending.** It lists the optional objects in a telling
  order. A wading pool or wheelbarrow that comes first (not counting a hose that's visited twice) is
  where Father ends two times in three. One that comes later never is (0 of 1,580). The printed page
  doesn't show this. Does rule 11 cover hints?
- **A viewer that ignores `textLength` and has no font as narrow as Times** spoils the page, which is
  a gap that README.md names. I removed the attribute from `--seed 77001 --grade 6`. It looked right
  in Liberation Serif. In DejaVu Serif the key ran over the exercises, which ran off the sheet.

### Not bugs
- The frame and the labels hide about five sixths of the flamingo spill's own ring in `--seed 1717
  --grade 5`, the worst that I measured. Its heavy number and its object are still plain.
- test/pupil.py refuses `--seed 3354009020` with "the tint is wrong at (132.0, 168.0)". That point is
  under the contour's own stroke, and is 0.61 of a chirp off where the script allows 0.6. It was the
  only refusal in the 9,000, but a long run of the pupil may meet another.

## 2027-01-07, at adafed1
No new bug. The code hasn't changed since the review above, so its bug is still open.

### What I tried
- 30,000 new pages: cases 10001 to 20000, at each grade. None panicked, none repeated another's
  objects in the same places, and none took 2 seconds. The figures below are from these.
- Things that neither the scripts nor the last review measure. No wall or frame cuts off a piece of
  the outermost tint so that it looks like a false patch. Sorting the printed numbers never gives the
  right list of objects, even with the two visits to one thing swapped. On 3,000 of the pages, no leg
  doubles back over its own dots for much more than a foot.
- How the ages, endings and answers are spread, and what one part of a page gives away about another.
- The pupil and the proofreader on 2,000 of the pages that have side steps. All passed.
- The scale of Chromium's PDF, a pupil's copy in gray, and a page in DejaVu with `textLength` kept.
- Odd seeds (`+9`, `009`, `0x10`, empty), repeated options, `--out --no-answers`, a closed output, and
  saving to a pipe, a folder, a dangling link, a private file, and names that are 255 bytes or not UTF-8.

### For the owner to decide
- **The oldest spills nearly always have the same ages.** The first is 18 minutes old, the chart's
  last bar, on 81% of pages. Half the pages have eight blanks, and on 73% of those the first five
  spills are 18, 16, 14, 12 and 10 minutes old. In `--seed 4000000123 --grade 6`, two of those five
  are empty, so a pupil who knows the habit has both missing rates, and need only tell which is
  which. No rule forbids it, but it's the last ticket's complaint at the other end of the chart.
- **The printed page is very small for a child.** On Letter, at Chromium's default margins, a grade 6
  page has the chart's numbers at 4.7 points, the key's laws and the shares at 5.4, and blanks 11 mm
  long. By the same scaling, grade 4 has 5.5 points, 6.4 points and 13 mm. It does fit one sheet, and
  SPEC.md asks for small print only in the answers. Should rule 6 set a least size on paper?
- **One exercise can answer the next.** In `--seed 10041 --no-answers`, exercise 3 asks for the time
  "when Father reached the hydrangea", and exercise 4 is "Father blames the hydrangea. Do the crickets
  place a spill there?" That happens on 659 pages, or 2%. Does rule 11 cover it?
- **The only shrill cricket may not be in the latest spill.** When the latest is empty, the spill
  before it still gets shrill marks if it's 3 or 4 minutes old, as in `--seed 10003 --grade 5`. That's
  1,682 of the 20,000 harder pages. SPEC.md says "the latest is still shrilling", and the key doesn't
  explain the marks. The numbers are right, and it may be a fair trap.
- **The key's example can look like one of the page's own witnesses.** In `--seed 10023 --grade 6`,
  "a witness with a share of 1/3 reads 78", which gives 7 minutes. The milk bottles' witness also has
  1/3 and reads 78, but has a second line, and gives 8. That's 26 of the 10,000 pages at grade 6.

### Not bugs
- NOTES.md says that the example's age is "no guide" to the spills' ages, but it's a weak one. An age
  from 4 to 12 that's next to it has a spill 64% of the time, and any other 38%. That comes of using
  an age that no spill has.
