# Notes

## Open questions about the spec
- "The map alone must settle the order of events." Does that cover the way he walked between two
  spills? We took it to mean the order, and gave each porch one flight of steps, so that the way
  follows too, give or take which side of an object he passed.
- The spec's route runs "from screen door to rake to hammock to hydrangea". We took that as an
  example. All four are on every map, but only the screen door is on every route. About one
  route in six has all four.
- Is a "warm patch" allowed to share its outer lines? On nearly every page two or more spills lie in
  one pale area, and are told apart by their inner rings and heavy numbers. Keeping them wholly
  apart would take fewer spills, or a shorter reach of warmth.

## Rules that must always hold
1. If I rank the warm patches from the slowest cricket to the fastest, I get the order in which
   Father spilled the soup. There are no ties.
2. I can tell the patches apart, and tell which object each belongs to. No patch is a false one.
3. Every cricket's number, and every contour line, follows from the cooling model in the key.
4. Father's route never passes through a wall or a railing.
5. The answers at the foot of the page agree with the map. If I follow the dots, I meet each letter
   once, in order.
6. I can read the page: no cricket hides another or an object, or is lost against the house, and no
   text runs out of its place. A cricket includes its number and its "zz" or shrill marks. On the
   answer map, no letter's disc hides a wall or a railing, or is cut by the frame.
7. Every page has its steps, swing, roller skate and dog, and a new run gives a new house.

## Other rules
- A trip has six to eight spills, at least three of them on the porch. They're two to four minutes
  apart, and the latest is one minute old.
- Father visits exactly one thing twice, with another in between. It's the rake, the hammock or the
  garden hose, since only those are long enough for a patch at each end.
- He ends at the hydrangea, the hammock, the wading pool, the wheelbarrow or the swing.
- A spill is more than twice as near to its own object as to any other, or to the steps. That's
  measured to what's drawn, and a label counts as part of its object.
- Exercise 1 has a lettered blank for each spill, and the answer map letters them in the same order.
- At least one object on each map is innocent.
- Walls and railings stop Father, but not warmth.
- A ring so small that its cricket would cover it isn't drawn.
- The colors are mustard, avocado and brown, with their tints, on cream paper.
- A case number gives the same page until the program is changed.
