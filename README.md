# Figure Nine, The Porch

Something has happened on this porch, and science will establish what.

Each run writes an SVG page from an old schoolbook. It maps a new house front, which Father has
just crossed with a pot of hot soup. Crickets chirp more slowly as a spill cools, so you can rank
the warm patches and pencil in his route. The page has a key, exercises, and the answers upside down.

    stet build                           # writes tmp/main
    tmp/main > porch.svg                 # a new page, to open in a browser or print
    tmp/main --seed 9 --out porch.svg    # the page whose caption says "Case 9"

A browser prints the page on one sheet. A seed is from 0 to 4294967295. The exit code is 2 for a
wrong option, and 1 if the page can't be written.

## The model
A fresh spill is 40° F. warmer than the night air, and loses a tenth of what's left each minute.
Its warmth fades to nothing 9 feet downwind and 6 feet upwind, and overlapping patches add up. A
cricket chirps 4 times a minute for each degree above 40. All of it is in src/cooling.stet.

## How sure it is
The program drafts puzzles until one passes its checks. The proofs are about the puzzle that
`invent` returns (src/puzzle.stet), and stop before it's drawn. The numbers are the rules in NOTES.md.

**Proved**
- (1) If spills are apart in place and time, the cricket in each one tells that spill's age, and
  chirps at least 4 times a minute faster than the cricket in any earlier spill.
- (3) Each spill has a cricket in it, and every cricket's rate is the one that src/cooling.stet gives
  for its place. In the middle of a spill, that follows Newton's and Dolbear's laws as given above.
  How warmth fades with distance, and adds up, is only tested.
- (5) The route starts at the first spill, takes in the others in order, and ends at the last.
- (7) Every puzzle has a screen door, swing, roller skate, dog, rake, hammock and hydrangea.

**Checked on every run.** Nothing that fails is printed. It's proved that no puzzle skips these
checks, and that passing them means this:
- (1) There are six to eight spills, and their crickets rank in the order of events.
- (2) Each spill has a contour ring to itself, whose points are all at least 15 inches from it. No
  ring is without a spill. The house, an object or the frame may hide part of a ring.
- (2) Each spill is more than twice as near to a point of its own object, or its label, as to the
  steps or any other object's box. That those points and boxes fit the drawings is only tested.
- (4) The route touches no wall or railing, even between its points.
- (5) From one spill to the next, the route keeps out of a box around each other spill. That the
  boxes hold the lettered discs is only tested.

**Only tested.** Two scripts read 151 pages, and see nothing but the SVG.
- (1 to 5, 7) test/pupil.py works the model out from the key's words and scale bar, and compares the
  crickets, contours and chart with it. It solves the map, and measures each spill to the drawings.
  Then it checks the heavy numbers, the blanks, and the answer map, whose dots have to meet each
  letter once, in order. It works every exercise but the one for discussion, and compares the facts
  in each answer.
- (6) test/proofreader.py works out where the ink falls. No cricket, with its number and marks,
  meets another, an object, the house or the frame. On the answer map, no disc meets the house or
  the frame, and no dot meets the frame. No text leaves its place or runs into other text. The
  height of letters is estimated. Their width is set by SVG's `textLength`, so a viewer that ignores
  that isn't covered.
- The page prints on one sheet of Letter, A4 or A5. test/print.sh tries that in Chromium alone.
- The steps are the only way off the porch, and a new run gives a new house.
- A fair draft turns up. It usually takes under a tenth of a second.
