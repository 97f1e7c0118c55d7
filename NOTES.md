# Notes

## Open questions about the spec
None.

## Rules that must always hold
1. If I rank the spills by the rate in the middle, slowest first, I get the order in which Father
   spilled the soup. An empty spill goes by its worked-out rate. There are no ties.
2. I can tell the spills apart, and tell which object each belongs to. No patch is a false one.
   Patches may share their outer lines.
3. Every cricket's number, contour line and share follows from the cooling model in the key. A
   share is right to within half a chirp.
4. Father's route never passes through a wall or a railing.
5. The answers at the foot of the page agree with the map. If I follow the dots, I meet each letter
   once, in order. Each leg has an arrowhead, clear of the discs. Father takes the steps four times
   at most, each time on a visibly separate track. Legs may cross, but outside the discs no two
   stay within six inches of each other for more than five feet.
6. I can read the page: no cricket hides another or an object, or is lost against the house, and no
   text runs out of its place. A cricket includes its number and its "zz" or shrill marks.
   Splashes, lines and shares hide no number, label or object, and none is hidden. On the answer
   map, no letter's disc hides a wall or a railing, or is cut by the frame.
7. Every page has its steps, swing, roller skate and dog, and a new run gives a new house.
8. From the printed numbers and shares alone, I get every spill's true minute, with no tie between
   bars, whether I round a subtracted share up, down or not at all.
9. Grade 4 has no empty spill, grade 5 has two or three, and grade 6 three or four. The first spill
   is never empty. Each empty spill has its own star witness, with a share from 1/2 to 1/5, and no
   other spill warms it. But at grade 6, at least one is also warmed by exactly one other spill,
   which has a heavy number, with a share from 1/2 to 1/10.
10. There's no short cut. Ranking the star witnesses' own numbers among the heavy ones gives a wrong
    order, and forgetting to subtract a second share gives a wrong minute. The key's example gives
    away none of the page's spills.
11. The pupil's copy shows the same puzzle as the copy with answers, and has no answer anywhere in
    its file.
12. The latest spill is one, two or three minutes old, and no spill is older than the chart's last
    bar, which is 18 minutes.
13. Every rate and time in the answers agrees with the map and the chart. The caption gives the time
    of the count, and a spill's time is that less its age.
14. No exercise gives away the yes-or-no answer. The thing that Father blames is named in no other
    question on the page. He's sometimes right and sometimes wrong.
15. No answer at one grade is a guide to the same case at another. Their yes-or-no answers agree
    about half the time.
16. The page prints on one sheet of Letter. At a browser's default margins, all type above the foot is
    at least 6 points.

## Other rules
- The map settles the order and each spill's object, and not the way that Father walked between
  them. The route in SPEC.md is an example: only the screen door is on every route.
- A trip has six to eight spills, at least three of them on the porch. They're two to four minutes
  apart. About one trip in eight has six, three have seven, and four have eight.
- The oldest spills' ages vary. At each grade, among cases 1 to 300, no age is the first on more
  than 120 pages, and at most 40 begin with the same five. Longer gaps come early about as often as late.
- At every grade, each of the latest spill's three ages comes up about as often as the others. The
  case number and the grade settle which.
- The cricket in the latest spill, if it has one, wears shrill marks.
- The key's examples are about an age from 4 to 12 minutes that no spill on the page has. It's picked
  at random from those.
- Father visits exactly one thing twice, with another in between. It's the rake, the hammock or the
  garden hose, since only those are long enough for a patch at each end.
- He ends at the hydrangea, the hammock, the wading pool, the wheelbarrow or the swing.
- A spill is more than twice as near to its own object as to any other, or to the steps. That's
  measured to what's drawn, and a label counts as part of its object.
- Exercise 1 has a lettered blank for each spill, and the answer map letters them in the same order.
  Answer 1 gives each blank's letter, object and rate in the middle, before the story.
- Answer 2 names where Father had just been, as the map labels it.
- At grades 5 and 6, exercise 3 asks for the missing rates, and its answer shows each one's working.
- The label "screen door" is clear of the roof and the door.
- There are at least four titles and four openings.
- At least one object on each map is innocent.
- Walls and railings stop Father, but not warmth.
- A ring so small that its cricket or splash would cover it isn't drawn.
- The exercises, the key's text and the answers are each set in the largest size that fits, so the size
  can differ from page to page.
- On Letter, the answers are at least 5.5 points at grade 4 and 5 points at the others, and their map is
  over 2 inches wide. The pupil's copy has about 9 square inches for working.
- The colors are mustard, avocado and brown, with their tints, on cream paper.
- Each grade has its own porch, exercises, jokes, title and opening for a case number.
- A case number and a grade give the same page until the program is changed.
