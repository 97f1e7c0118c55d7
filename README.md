# Figure Nine, The Porch

Something has happened on this porch, and science will establish what.

This program makes puzzle pages for pupils in grades 4 to 6, in the style of an old schoolbook. Each
page maps a new house front, which Father has just crossed with a pot of hot soup. The only witnesses
are crickets, who chirp more slowly as a spill cools, so you can rank the spills and pencil in his
route. The page has a key and exercises, and the answers are upside down at the foot. It's an SVG
file, in mustard, avocado and brown on cream paper.

## Making and printing a page
Run these commands in this folder. The first builds the program, as tmp/main.

    stet build
    tmp/main --seed 9 --grade 5 --out tmp/teacher.svg
    tmp/main --seed 9 --grade 5 --no-answers --out tmp/pupil.svg

That makes two copies of the page whose caption says "Case 9, grade 5". The teacher's has the answers,
and the pupil's has room for a name, a date and working in their place. To print one, open it in a
browser and print it at the default margins. It takes one sheet.

| Option | What it does |
|-|-|
| `-s N`, `--seed N` | Chooses the case number, from 0 to 4294967295. Without it, you get a new case. |
| `--grade N` | Chooses grade 4, 5 or 6. The default is 4. |
| `-o FILE`, `--out FILE` | Saves the page, replacing the file. Without it, the page goes to standard output. |
| `--no-answers` | Makes the pupil's copy. |

A case number and a grade give the same page until the program is changed. The exit code is 2 for a
wrong option, and 1 if the page can't be written.

## The puzzle
A fresh spill is 40° F. warmer than the night air, and loses a tenth of what's left each minute.
Its warmth fades to nothing 9 feet downwind and 6 feet upwind, and overlapping patches add up. A
cricket chirps 4 times a minute for each degree above 40. The key explains this model, and has a chart
with a bar for the rate in a spill of each age.

- At **grade 4,** every spill has a cricket in the middle, whose rate is printed as a heavy number.
- At **grade 5,** two or three spills are empty, and show only a splash. Each has a star witness
  nearby, and a line that says what share of its warmth reaches that cricket. The pupil works back to
  the rate in the middle, and takes the chart's nearest bar.
- At **grade 6,** three or four spills are empty. One or two star witnesses also get a share of a
  spill with a heavy number, and the pupil has to subtract that first.

## Limits
- The tints may hint at the order.
- The text of the pupil's file may hint at the ending, though it states no answer.
- Shrill marks go by rate, so an earlier spill may wear them.
- The key's example is about an age that no spill has, which is a slight hint. Its reading may happen
  to match a witness's.
- A viewer has to honor the widths given for text (SVG's `textLength`).
- The least sizes of type are for Letter alone, where the type above the foot is over 7 points. On
  other paper it may be smaller.
- A page usually takes about a tenth of a second, but a grade 6 page can take several seconds.

## What is proved
The proofs are about the puzzle, before it's drawn. These things are proved for every case and grade:

- The map has a screen door, swing, roller skate, dog, rake, hammock and hydrangea.
- There are six to eight spills, two to four minutes apart. The latest is one to three minutes old, and
  none is older than 18. None has the age that's chosen for the key's examples.
- Each spill has a cricket in it or a star witness, and every cricket's rate is the model's for its
  place. In the middle of a spill, the model follows the laws of cooling and chirping given above.
- If no spill warms the middle of another, a cricket in a spill tells its age, and makes at least 4
  more chirps a minute than one in any earlier spill.
- Father's route starts at the first spill, takes in the others in order, and ends at the last.

Other rules are checked on every run, since the program drafts puzzles until one passes. It's proved
that no puzzle skips those checks, and that passing them means this:

- Each heavy number is its spill's bar on the chart, and each spill has a higher bar than the last.
- Working back from a star witness gives its spill's bar, with no tie, whether a second share is
  rounded up, rounded down or left as a fraction. Each share is within half a chirp of the model, and
  no other spill warms the witness.
- The empty spills are as many as the grade calls for, and the first spill isn't one of them. Grade 6
  alone has second shares, and they come from spills with heavy numbers.
- At grades 5 and 6, just sorting the printed numbers gives a wrong order, and forgetting a second
  share gives a wrong bar.
- Each spill has a contour ring to itself, whose points are at least 15 inches from it, and every ring
  has a spill in it. The house, an object or the frame may still hide most of a ring.
- Each spill is more than twice as near to its own object, or its label, as to the steps or any other
  object.
- The route touches no wall or railing, and each leg keeps clear of all the spills but its own two.
- No two legs run together for more than five feet. That's measured at closely spaced points.

## What is only tested
- The proofs measure to points and boxes that stand for the drawings, the lettered discs and the dotted
  line. That they fit what's drawn is only tested. So are how warmth fades with distance and adds up,
  and that the contour rings lie where the model puts them.
- The drawing, the key, the exercises and their answers are only tested. A simulated pupil solves
  nearly 300 pages from the SVG alone, works the exercises and follows the dotted route.
- The same pages are measured to see that nothing hides anything else, and that the type is large
  enough. The height of letters is estimated.
- The two copies of 60 pages are compared, to see that they differ only at the foot, and that the
  pupil's holds no answer.
- Cases 1 to 300 are tallied at each grade, to see that guessing the ages doesn't pay, and nor does
  copying from another grade.
- One case is printed on Letter, A4 and A5 to see that it takes one sheet, and its type is measured on
  Letter. Chromium is the only browser that's tried.
- It's only tested that the houses, titles and openings vary, that the steps are the only way off the
  porch, and that a fair draft turns up at all.

`stet prove` checks the proofs, and `stet test --scripts` runs all the tests. NOTES.md has the full
rules, and AGENTS.md is a guide to the code.
