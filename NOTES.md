# Notes

## Open questions
- The brief doesn't say how a route is traced or how rope is measured. Here the posts stand in a
  row, the anchor moves by compass steps along either side of them, and a step takes one fathom.
- The brief doesn't say whether a rope can knot on itself. Here it can't: only the posts hold it.
- The brief doesn't say whether the known answer should be the shortest. Here it is in every field
  but 9, where it takes 32 fathoms and 30 will do. Using that would cut the rope from 48 to 46, and
  nobody could then beat the bosun.
- The brief gives no terminal width. Here nothing is wrapped: a very tangled picture can pass 80
  columns, and so does a term with many windings left, even for the answer to field 12. Should
  everything fit in 80?

## Rules that must always hold
1. The ship comes free exactly when my recorded windings cancel to nothing. Only neighbors cancel,
   so their order matters.
2. Pulling a post takes away that post's windings and no others, and pulling more posts never
   catches a ship that was free.
3. The windings that are recorded are the ones that my route made, in the order that it made them.
4. I win exactly when my route is back at the ship, fits the rope and meets every one of the
   farmer's terms.
5. Every field can be won with the rope that I'm given.
6. A line that's refused leaves my rope as it was.

## Other rules
- In every field, the ship must stay while all of the posts stand. That's listed as the first term.
- The rope is half as long again as the known answer, rounded up to an even number of fathoms.
- Every step takes rope, even one that doubles back or whose winding cancels. Only `undo` and
  `reset` give rope back, and `undo` can take back a `reset`.
- A line of moves is laid whole or not at all. It may leave too little rope to get home, and then
  `moor` says how much is lacking.
- `pull` and `moor` leave the rope and the posts as they were, so the player can go on. `pull` with
  no posts shows the windings canceling as they are.
- The picture after a pull that holds is the shortest loop with the windings that are left. So it
  may pass south of a hole that the rope went north of.
- Any field can be played at any time. Sailing to another drops the rope that was laid, but choosing
  the same one keeps it. `next` goes round to the next field that hasn't been won, or shows the
  logbook if there's none.
- The logbook keeps the shortest win in each field, even after a hint or the answer. Nothing is
  saved between runs.
- Capitals and commas make no difference, so `a` is `A` and not `A'`. An empty line is `look`.
- Any word that's spelled with just the letters of moves is read as moves, such as `new`, or the
  `and` in `A and B`. Only `pull` skips `and`.
- The game exits with 0 at `quit` or the end of its input, and with 2 for an unknown argument or
  input that can't be read.
