# Notes

## Open questions
- The brief doesn't say how a route is traced or how rope is measured. Here the posts stand in a
  row, the anchor moves by compass steps along either side of them, and a step takes one fathom.
- The brief doesn't say whether a rope can knot on itself. Here it can't: only the posts hold it.

## Rules that must always hold
1. The ship comes free exactly when my recorded windings cancel to nothing. Only neighbors cancel,
   so their order matters.
2. Pulling a post takes away that post's windings and no others, and pulling more posts never
   catches a ship that was free.
3. The windings that are recorded are the ones that my route made, in the order that it made them.
4. I win exactly when my route is back at the ship, fits the rope and meets every one of the
   farmer's terms.
5. Every field can be won with the rope that I'm given.
6. A line that's refused leaves my rope as it was.
