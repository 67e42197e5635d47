# Notes

## Open questions
- The brief doesn't say how a route is traced or how rope is measured. Here the posts stand in a
  row, the anchor moves by compass steps along either side of them, and a step takes one fathom.
- The brief doesn't say whether a rope can knot on itself. Here it can't: only the posts hold it.

## Rules that must always hold
1. The ship comes free exactly when my recorded windings cancel to nothing. Only neighbors cancel,
   so their order matters.
2. Pulling a post takes away that post's windings and no others, and pulling more posts never
   catches a ship that was free.
3. The windings that are recorded are the ones that my route made, in the order that it made them.
4. I win exactly when my route is back at the ship, fits the rope and meets every one of the
   farmer's terms.
5. Every field can be won with the rope that I'm given.
6. A line that's refused leaves my rope as it was.

## Other rules
- In every field, the ship must stay while all of the posts stand. That's listed as the first term.
- The rope is half as long again as the known answer, rounded up to an even number of fathoms.
- Every step takes rope, even one that doubles back or whose winding cancels. Only `undo` and
  `reset` give rope back, and `undo` can take back a `reset`.
- A line of moves is laid whole or not at all. It may leave too little rope to get home, and then
  `moor` says how much is lacking.
- `pull` and `moor` leave the rope and the posts as they were, so the player can go on. `pull` with
  no posts shows the windings canceling as they are.
- Any field can be played at any time. Sailing to another drops the rope that was laid, but choosing
  the same one keeps it. `next` goes round to the next field that hasn't been won, or shows the
  logbook if there's none.
- The logbook keeps the shortest win in each field, even after a hint or the answer. Nothing is
  saved between runs.
- Capitals and commas make no difference, so `a` is `A` and not `A'`. An empty line is `look`.
- The game exits with 0 at `quit` or the end of its input, and with 2 for an unknown argument or
  input that can't be read.
