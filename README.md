# Figure Nine, The Porch

Something has happened on this porch, and science will establish what.

Each run writes an SVG page from an old schoolbook. It maps a new house front, which Father has
just crossed with a pot of hot soup. Crickets chirp more slowly as a spill cools, so you can rank
the spills and pencil in his route. The page has a key, exercises, and the answers upside down.
The crickets are counted one, two or three minutes after the latest spill, depending on the case.

    stet build                           # writes tmp/main
    tmp/main > porch.svg                 # a new page, to open in a browser or print
    tmp/main --seed 9 --out porch.svg    # the page whose caption says "Case 9, grade 4"
    tmp/main --seed 9 --grade 6          # a harder page, with a different house
    tmp/main --seed 9 --no-answers       # the pupil's copy, with room for a name, date and working

A browser prints the page on one sheet. A seed is from 0 to 4294967295. The exit code is 2 for a
wrong option, and 1 if the page can't be written.

## Grades
- **4,** the default. Every spill has a heavy number in the middle.
- **5.** Two or three spills have only a splash. Each has a star witness, and a line that says what
  share of its warmth reaches that cricket. The pupil works back, and takes the chart's nearest bar.
- **6.** Three or four spills are empty, and one or two star witnesses also get a share of a spill
  with a heavy number, which has to be subtracted first.

The harder pages have a longer key, so they print about a tenth and a seventh smaller.

## The model
A fresh spill is 40° F. warmer than the night air, and loses a tenth of what's left each minute.
Its warmth fades to nothing 9 feet downwind and 6 feet upwind, and overlapping patches add up. A
cricket chirps 4 times a minute for each degree above 40. All of it is in src/cooling.stet.

## How sure it is
The program drafts puzzles until one passes its checks. The proofs are about the puzzle that
`invent` returns (src/puzzle.stet), and stop before it's drawn. The numbers are the rules in NOTES.md.

**Proved**
- (1) If spills are apart in place and time, the cricket in each one tells that spill's age, and
  chirps at least 4 times a minute faster than the cricket in any earlier spill.
- (3) Each spill has a cricket in it or a star witness, and every cricket's rate is the one that
  src/cooling.stet gives for its place. In the middle of a spill, that follows Newton's and Dolbear's
  laws as given above. How warmth fades with distance, and adds up, is only tested.
- (5) The route starts at the first spill, takes in the others in order, and ends at the last.
- (7) Every puzzle has a screen door, swing, roller skate, dog, rake, hammock and hydrangea.
- (10) The age that's chosen for the key's examples is no spill's. That the printed examples are
  about that age is only tested.
- (12) The latest spill is one, two or three minutes old, the spills are two to four minutes apart,
  and none is older than 18 minutes. That the chart is drawn from 1 to 18 is only tested.

**Checked on every run.** Nothing that fails is printed. It's proved that no puzzle skips these
checks, and that passing them means this:
- (1) There are six to eight spills, and the chart's bars for their ages rank in the order of events.
  Each heavy number is its spill's bar.
- (8) Each star witness works back to its spill's bar, with no tie, whether a second share is rounded
  up, rounded down or left as a fraction.
- (3, 9) Each share is within half a chirp of src/cooling.stet, and no spill without a share warms a
  star witness. The empty spills and second shares are as many as the grade calls for, the first
  spill isn't empty, and a second share comes from a spill with a heavy number.
- (10) At grades 5 and 6, some spill's heavy number or star witness is faster than the next spill's.
  Forgetting a second share gives another bar.
- (2) Each spill has a contour ring to itself, whose points are all at least 15 inches from it. No
  ring is without a spill. The house, an object or the frame may hide part of a ring.
- (2) Each spill is more than twice as near to a point of its own object, or its label, as to the
  steps or any other object's box. That those points and boxes fit the drawings is only tested.
- (4) The route touches no wall or railing, even between its points.
- (5) From one spill to the next, the route keeps out of a box around each other spill. That the
  boxes hold the lettered discs is only tested.

**Only tested.** Two scripts read 273 pages, at all three grades, and see nothing but the SVG.
- (1 to 5, 7 to 10, 12, 13) test/pupil.py works the model out from the key's words and scale bar, and
  compares the crickets, contours, shares and chart with it. It solves the map from the printed
  numbers and shares, and measures each spill to the drawings. The key's examples have to be about
  none of them, and a cricket in the latest has to be the fastest, with shrill marks.
  Then it checks the heavy numbers, the blanks, and the answer map, whose dots have to meet each
  letter once, in order, with an arrowhead on each leg and at most four separate tracks on the steps.
  It works every exercise but the one for discussion, and compares the facts in each answer.
- (6) test/proofreader.py works out where the ink falls. No cricket, with its number and marks,
  meets another, an object, the house or the frame, and nor does a splash, a line or a share. On the
  answer map, no disc or arrowhead meets another, the house or the frame, and no dot meets the frame.
  No text leaves its place or runs into other text, and the label "screen door" has room around it.
  The height of letters is estimated. Their width is set by SVG's `textLength`, so a viewer that
  ignores that isn't covered.
- (11) test/copies.py compares the two copies of 20 pages at each grade. They differ only at the foot,
  and the pupil's foot is the same for every case.
- At each grade, each of the latest spill's three ages comes up in at least 70 of cases 1 to 300.
  test/late_count.py tallies them.
- The page prints on one sheet of Letter, A4 or A5. test/print.sh tries that in Chromium alone.
- The steps are the only way off the porch, and a new run gives a new house.
- At least four titles and four openings come up.
- A fair draft turns up. It usually takes under a tenth of a second. At grade 6 it can take a second
  or two.
