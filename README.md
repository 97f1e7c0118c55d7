# Figure Nine, The Porch

Something has happened on this porch, and science will establish what.

Each run writes an SVG page from an old schoolbook. It maps a new house front, which Father has
just crossed with a pot of hot soup. Crickets chirp more slowly as a spill cools, so you can rank
the warm patches and pencil in his route. The page has a key, exercises, and the answers upside down.

    stet build                           # writes tmp/main
    tmp/main > porch.svg                 # a new page, to open in a browser or print
    tmp/main --seed 9 --out porch.svg    # the page whose caption says "Case 9"

A seed is from 0 to 4294967295. The exit code is 2 for a wrong option, and 1 if the page can't be
written.

## The model
A fresh spill is 40° F. warmer than the night air, and loses a tenth of what's left each minute.
Its warmth fades to nothing 9 feet downwind and 6 feet upwind, and overlapping patches add up. A
cricket chirps 4 times a minute for each degree above 40. All of it is in src/cooling.stet.

## How sure it is
The program drafts puzzles until one passes its checks (src/puzzle.stet). These proofs are about
that puzzle, before it's drawn.

**Proved**
- Each spill has a cricket in it, and every cricket's rate is the one that src/cooling.stet gives
  for its place.
- If spills are apart in place and time, the cricket in each one tells that spill's age, and chirps
  at least 4 times a minute faster than the cricket in any earlier spill.
- A route that passes the check for walls and railings touches none of them, even between its points.

**Checked on every run**
- The spills are apart in place and time, and the route passes that check. It's proved that no
  puzzle skips these two.
- Each spill has a contour ring to itself, and no ring is empty.
- Each spill is at least twice as near to its own object as to any other.

**Only tested**
- The drawing. test/pupil.py reads nothing but the SVG, works the model out from the key's words,
  solves the map, and compares every cricket and contour, the answers' order and times, and the
  dotted route.
- The other answers are right, the route takes in every spill, and the steps are the only way off
  the porch.
- Crickets and objects don't overlap, and the exercises and answers fit.
- A fair draft turns up. It usually takes under a tenth of a second.
