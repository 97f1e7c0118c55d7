# Notes

## Open questions about the spec
None.

## Rules that must always hold
1. **Order.** If I rank the spills by the rate in the middle, slowest first, I get the order in which
   Father spilled the soup. An empty spill goes by its worked-out rate. There are no ties.
2. **Patches.** I can tell the spills apart, and no patch is a false one, though patches may share
   their outer lines. Each spill is more than twice as near to its own object as to any other, or to
   the steps. That's measured to what's drawn, and a label counts as part of its object.
3. **Model.** Every cricket's number, contour line and share follows from the cooling model in the
   key. A share is right to within half a chirp.
4. **Walls.** Father's route never passes through a wall or a railing.
5. **Dotted route.** If I follow the dots on the answer map, I meet each letter once, in order. Each
   leg has an arrowhead, clear of the discs. Father takes the steps four times at most, each time on
   a visibly separate track. Legs may cross, but outside the discs no two stay within six inches of
   each other for more than five feet.
6. **Legibility.** No cricket hides another or an object, or is lost against the house. A cricket
   includes its number and its "zz" or shrill marks. Splashes, lines and shares hide no number, label
   or object, and none is hidden. No text runs out of its place, and the label "screen door" is clear
   of the roof and the door. On the answer map, no disc hides a wall or a railing, or is cut by the
   frame.
7. **Porch.** Every page has its steps, swing, roller skate and dog, and a new run gives a new house.
8. **Star witnesses.** Grade 4 has no empty spill, grade 5 has two or three, and grade 6 three or
   four. The first spill is never empty. Each empty spill has its own star witness, with a share from
   1/2 to 1/5, and no other spill warms it. But at grade 6, at least one is also warmed by exactly one
   other spill, which has a heavy number, with a share from 1/2 to 1/10.
9. **Working back.** From the printed numbers and shares alone, I get every spill's true minute, with
   no tie between bars, whether I round a subtracted share up, down or not at all.
10. **No short cut.** Ranking the star witnesses' own numbers among the heavy ones gives a wrong order,
    and forgetting to subtract a second share gives a wrong minute. The key's examples are about an
    age from 4 to 12 minutes, picked at random from those that no spill on the page has.
11. **Pupil's copy.** It shows the same puzzle as the copy with answers, and has no answer anywhere in
    its file.
12. **Ages.** A trip has six to eight spills, two to four minutes apart. The latest is one, two or
    three minutes old, and none is older than the chart's last bar, which is 18 minutes. No age is a
    good guess, at any grade. The latest spill's three come up about equally often, and longer gaps
    come early about as often as late. Among cases 1 to 300, no age is the first on more than 120
    pages, and at most 40 begin with the same five.
13. **Answers.** The answers at the foot agree with the map and the chart, in every object, rate and
    time. The caption gives the time of the count, and a spill's time is that less its age.
14. **Yes or no.** No exercise gives away the yes-or-no answer. The thing that Father blames is named
    in no other question on the page. He's sometimes right and sometimes wrong.
15. **Grades.** No answer at one grade is a guide to the same case at another. Each grade has its own
    porch, exercises, jokes, title and opening, and their yes-or-no answers agree about half the time.
16. **Print.** The page prints on one sheet of Letter. At a browser's default margins, all type above
    the foot is at least 6 points. The answers are at least 5.5 points at grade 4 and 5 points at the
    others, and their map is over 2 inches wide.

## Other rules
- The map settles the order and each spill's object, and not the way that Father walked between
  them. The route in SPEC.md is an example: only the screen door is on every route.
- About one trip in eight has six spills, three have seven, and four have eight. At least three
  spills are on the porch, and at least one object on the map is innocent.
- Father visits exactly one thing twice, with another in between. It's the rake, the hammock or the
  garden hose, since only those are long enough for a patch at each end.
- He ends at the hydrangea, the hammock, the wading pool, the wheelbarrow or the swing.
- The cricket in the latest spill, if it has one, wears shrill marks.
- Walls and railings don't stop warmth.
- A ring so small that its cricket or splash would cover it isn't drawn.
- Exercise 1 has a lettered blank for each spill, and the answer map letters them in the same order.
  Answer 1 gives each blank's letter, object and rate in the middle, before the story.
- Answer 2 names where Father had just been, as the map labels it.
- At grades 5 and 6, exercise 3 asks for the missing rates, and its answer shows each one's working.
- There are at least four titles and four openings.
- The exercises, the key's text and the answers are each set in the largest size that fits, so the size
  can differ from page to page.
- On Letter, the pupil's copy has about 9 square inches for working.
