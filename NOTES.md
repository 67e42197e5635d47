# Notes

## Rules that must always hold
1. The ship comes free exactly when my recorded windings cancel to nothing. Only neighbors cancel,
   so their order matters.
2. Pulling a post takes away that post's windings and no others, and pulling more posts never
   catches a ship that was free.
3. The windings that are recorded are the ones that my route made, in the order that it made them.
4. I win exactly when my route is back at the ship, fits the rope and meets every one of the
   farmer's terms.
5. The bosun's route wins every field, my own included, with the usual rope or any that I'm allowed
   to choose.
6. No shorter route wins a field than the bosun's. So he's right when he says that he can do no
   better, and a length that some route wins with is never refused as shorter than his route.
7. Well-formed terms are accepted exactly when some route can meet them.
8. A line that's refused changes nothing.
9. Neither setting terms nor choosing a length ever changes another field, or loses a win.
10. The length that I'm shown is the one that moves and `moor` go by, and what I've laid is never
    longer.
11. A line of moves does the same with `and` between its moves as without.

## Other rules
These are the ones that neither SPEC.md nor README.md gives.

- The posts stand in a row, and the rope can't knot on itself: only the posts hold it.
- Nothing is wrapped, so a picture or a line may pass 80 columns.
- In every field, the ship must stay while all of the posts stand. That's listed as the first term.
- Every step takes rope, even one that doubles back or whose winding cancels. Only `undo` and
  `reset` give rope back.
- A line of moves may leave too little rope to get home, and then `moor` says how much is lacking.
- `pull` with no posts shows the windings canceling as they are.
- The picture after a pull that holds is the shortest loop with the windings that are left. So it
  may pass south of a hole that the rope went north of.
- Any field can be played at any time. Sailing to another drops the rope that was laid, with no
  warning. Choosing the same one, by its number or its terms, keeps the rope and its length.
- `next` goes round to the start after field 12, and shows the logbook if all twelve have been won.
- A win is logged even after a hint or the answer. Nothing is saved between runs.
- Capitals make no difference, so `a` is `A` and not `A'`. An empty line is `look`.
- Moves, `pull` and `terms` all skip the whole word `and`, but a line of just `and` isn't
  understood. Any other word that's spelled with just the letters of moves is read as moves, such as
  `new` or `BandC`.
- The game exits with 0 at `quit` or the end of its input, and with 2 for an unknown argument or
  input that can't be read.

### Choosing a rope
- A length can be odd or even. The reply is the same as after a line of moves.
- A refused `rope` gets the first of these reasons that applies:
  1. What follows isn't just one whole number in digits. That includes `-5`, `+5` and `1,000`, but
     not `020`.
  2. The number is over 200, however many digits it has.
  3. It's less than the bosun's route takes. That length is named.
  4. It's less than what's laid, not counting the way home. That length is named.
- An `undo` that would bring back more than the rope names the length that it needs, and works once
  the rope is that long.

### In a player's own fields
- Each group is read as `pull` reads posts, and names at least one. Pulls that aren't listed aren't
  judged.
- Refused terms get the first of these reasons that applies:
  1. The line has the wrong form. That includes a letter after D, and a number such as `2.5`.
  2. A comma stands between two posts of a free or stay group, and `or` comes straight after that
     group. Spaces, `and` and `nothing` beside the comma make no difference, and it may be the same
     post twice, as in `free A, A or B`.
  3. The number is outside 1 to 4, even if it's negative or has any number of digits.
  4. A post is beyond that number. The westernmost is named.
  5. A stay group has all of the field's posts.
  6. A stay group includes all of a free group. The first such free group as typed is shown, with
     its first such stay group.
- Accepted terms sail the ship to their field, which lists "Pull nothing", the free groups and then
  the stay groups, as typed, each once.
- The same number and groups as an earlier field of the player's, in any order, just sail to it, as
  `field` would. Terms that match one of the twelve do make a new field.
- The bosun's route is ready within a second. Of the shortest routes, it has the fewest windings,
  and then comes first in the order A, A', B, B' and so on. `hint` gives its count of windings, and
  the first.
- `fields` lists these fields after the twelve, named by their terms, as in `3 free A or BC stay B`.
  A wrong number after `field` is told the highest that exists.
- The reply to a win ends at the MOORED line.
