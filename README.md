# Figure Nine, The Porch

Something has happened on this porch, and science will establish what.

Each run writes an SVG page from an old schoolbook. It maps a new house front, which Father has
just crossed with a pot of hot soup. Crickets chirp more slowly as a spill cools, so you can rank
the spills and pencil in his route. The page has a key, exercises, and the answers upside down.
The crickets are counted one, two or three minutes after the latest spill, depending on the case.

    stet build                           # writes tmp/main
    tmp/main > porch.svg                 # a new page, to open in a browser or print
    tmp/main --seed 9 --out porch.svg    # the page whose caption says "Case 9, grade 4"
    tmp/main --seed 9 --grade 6          # a harder page, with a different house
    tmp/main --seed 9 --no-answers       # the pupil's copy, with room for a name, date and working

A browser prints the page on one sheet. On Letter, the type above the foot is over 7 points at every
grade. A seed is from 0 to 4294967295. The exit code is 2 for a wrong option, and 1 if the page can't
be written.

## Grades
- **4,** the default. Every spill has a heavy number in the middle.
- **5.** Two or three spills have only a splash. Each has a star witness, and a line that says what
  share of its warmth reaches that cricket. The pupil works back, and takes the chart's nearest bar.
- **6.** Three or four spills are empty, and one or two star witnesses also get a share of a spill
  with a heavy number, which has to be subtracted first.

## The model
A fresh spill is 40° F. warmer than the night air, and loses a tenth of what's left each minute.
Its warmth fades to nothing 9 feet downwind and 6 feet upwind, and overlapping patches add up. A
cricket chirps 4 times a minute for each degree above 40. All of it is in src/cooling.stet.

## Limits
- The tints may hint at the order.
- The text of the pupil's file may hint at the ending, though it states no answer.
- Shrill marks go by rate, so an earlier spill may wear them.
- The key's example is about an age that no spill has, which is a slight hint. Its reading may happen
  to match a witness's.
- A viewer has to honor the widths given for text (SVG's `textLength`).

## How sure it is
The program drafts puzzles until one passes its checks. The proofs are about the puzzle that
`invent` returns (src/puzzle.stet). Drawing it, and writing the key, the exercises and their answers,
are only tested. The numbers below are the rules in NOTES.md, and each line covers just the
part of its rule that it states.

**Proved**
- (1) If no spill warms the middle of another, and they're at least two minutes apart, a cricket in
  the middle of a spill tells its age. It makes at least 4 more chirps a minute than a cricket in any
  earlier spill.
- (3) Each spill has a cricket in it or a star witness, and every cricket's rate is the one that
  src/cooling.stet gives for its place. In the middle of a spill, that follows the rules for cooling
  and chirping under "The model". How warmth fades with distance, and adds up, is only tested.
- (5) The route starts at the first spill, takes in the others in order, and ends at the last.
- (7) Every puzzle has a screen door, swing, roller skate, dog, rake, hammock and hydrangea.
- (10) No spill has the age that's chosen for the key's examples.
- (12) The latest spill is one, two or three minutes old, each spill comes two to four minutes after
  the one before, and none is older than 18 minutes.

**Checked on every run.** Nothing that fails is printed. It's proved that no puzzle skips these
checks, and that passing them means this:
- (1) There are six to eight spills, and each has a higher bar on the key's chart than the one before.
  Each heavy number is its spill's bar.
- (8) Working back from a star witness gives its spill's bar, with no tie, whether a second share is
  rounded up, rounded down or left as a fraction.
- (3, 9) Each share is within half a chirp of the model, and a star witness is warmed only by spills
  that it has a share of. The empty spills and second shares are as many as the grade calls for, the
  first spill isn't empty, and a second share comes from a spill with a heavy number.
- (10) At grades 5 and 6, just sorting the heavy numbers and the star witnesses' numbers gives a wrong
  order. Forgetting a second share gives a wrong bar.
- (2) Each spill has a contour ring to itself, whose points are all at least 15 inches from it, and
  every ring has a spill in it. The house, an object or the frame may hide most of a ring. That the
  rings lie where the model puts them is only tested.
- (2) Each spill is more than twice as near to its own object, or that object's label, as to the steps
  or any other object. This is measured to points and boxes that stand for the drawings, and their
  fit is only tested.
- (4) The route touches no wall or railing anywhere along its length.
- (5) From one spill to the next, the route keeps out of a box around each of the other spills. That
  the boxes hold the answer map's lettered discs is only tested.
- (5) No two legs run together for more than five feet. That's measured at points a twentieth of a foot
  apart at most: of any 100 in a row on one leg, one is over seven inches from all of another leg's. That
  those points follow the dotted line is only tested.

**Only tested.** Two scripts read 276 pages, at all three grades, and see nothing but the SVG.
- (1 to 5, 7 to 10, 12 to 14) test/pupil.py works the model out from the key's words and scale bar, and
  compares the crickets, contours, shares and chart with it. It solves the map from the printed
  numbers and shares, and measures each spill to the drawings. The key's examples have to be about
  none of them, and a cricket in the latest has to be the fastest, with shrill marks.
  Then it checks the heavy numbers, the blanks, and the answer map, whose dots have to meet each
  letter once, in order, with an arrowhead on each leg and at most four separate tracks on the steps.
  Outside the discs, no two legs may stay within six inches for more than five feet.
  It works every exercise but the one for discussion, and compares the facts in each answer. The thing
  that Father blames has to be named in no other question.
- (6, 16) test/proofreader.py works out where the ink falls. No cricket, with its number and marks,
  meets another, an object, the house or the frame, and nor does a splash, a line or a share. On the
  answer map, no disc or arrowhead meets another, the house or the frame, and no dot meets the frame.
  No text leaves its place or runs into other text, and the label "screen door" has room around it.
  The height of letters is estimated, and their width is the one that the page gives.
  It works out the size of all type on Letter, which has to be 7 points or more above the foot, and
  holds the answers and their map to a least size.
- (16) test/small_print.py prints one case at each grade on Letter, and measures the type in the PDF.
  It tries Chromium alone.
- (11) test/copies.py compares the two copies of 20 pages at each grade. They differ only at the foot,
  and the pupil's foot is the same for every case, with room for working.
- (15) test/guesser.py tallies cases 1 to 300. Two grades of a case agree on the yes-or-no answer about
  half the time, and on the ages, Father's first excuse and the answer for discussion about as often as
  two different cases do. The compiler lets only src/dice.stet seed a generator, and that mixes in the
  grade.
- It also tallies the ages at each grade. Each of the latest spill's three comes up at least 70 times.
  No age is the first more than 120 times, no five begin more than 40 trips, and long gaps come early
  about as often as late. Trips have six, seven and eight spills in about the shares in NOTES.md.
- The page prints on one sheet of Letter, A4 or A5. test/print.sh tries that in Chromium alone.
- The steps are the only way off the porch, and a new run gives a new house.
- At least four titles and four openings come up.
- A fair draft turns up. It usually takes about a tenth of a second or less. At grade 6 it can take
  several seconds.
