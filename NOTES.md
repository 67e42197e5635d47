# Notes

## Open questions
1. Should a comma between a post and itself, as in `free A, A or B`, be refused? It is, like any
   other list before `or`, though both readings give the same terms.

## Rules that must always hold
1. The ship comes free exactly when my recorded windings cancel to nothing. Only neighbors cancel,
   so their order matters.
2. Pulling a post takes away that post's windings and no others, and pulling more posts never
   catches a ship that was free.
3. The windings that are recorded are the ones that my route made, in the order that it made them.
4. I win exactly when my route is back at the ship, fits the rope and meets every one of the
   farmer's terms.
5. Every field can be won with the rope that I'm given, or any that I'm allowed to choose.
6. A line that's refused leaves my rope as it was.
7. Well-formed terms are accepted exactly when some route can meet them, and then the bosun's route
   wins with the rope that I'm given.
8. Setting terms never changes another field, or loses a win.
9. What I've laid is never longer than my rope.
10. The length that I'm shown is the one that moves and `moor` go by.
11. Choosing a length never changes another field, or loses a win.
12. When I'm told that the bosun can do no better, no shorter route wins that field.
13. A length that some route wins a field with is never refused there as shorter than the bosun's
    route.
14. A line of moves does the same with `and` between its moves as without.

## Other rules
- The posts stand in a row, and the rope can't knot on itself: only the posts hold it.
- The bosun's route is a shortest one in every field.
- Nothing is wrapped, so a picture or a line may pass 80 columns.
- In every field, the ship must stay while all of the posts stand. That's listed as the first term.
- The usual rope is half as long again as the known answer, rounded up to an even number of fathoms.
- Every step takes rope, even one that doubles back or whose winding cancels. Only `undo` and
  `reset` give rope back, and `undo` can take back a `reset`.
- A line of moves is laid whole or not at all. It may leave too little rope to get home, and then
  `moor` says how much is lacking.
- `pull` and `moor` leave the rope and the posts as they were, so the player can go on. `pull` with
  no posts shows the windings canceling as they are.
- The picture after a pull that holds is the shortest loop with the windings that are left. So it
  may pass south of a hole that the rope went north of.
- Any field can be played at any time. Sailing to another drops the rope that was laid, with no
  warning, but choosing the same one keeps it. `next` goes round to the next of the twelve that
  hasn't been won, or from a player's own field to the lowest. It shows the logbook if there's none.
- The logbook keeps the shortest win in each field, even after a hint or the answer. Nothing is
  saved between runs.
- Capitals make no difference, so `a` is `A` and not `A'`. A comma is read as a space, except where
  `terms` refuses it. An empty line is `look`.
- A line of moves skips the whole word `and`, as `pull` and `terms` do, and isn't understood if it
  has nothing else. Any other word that's spelled with just the letters of moves is read as moves,
  such as `new` or `BandC`.
- The game exits with 0 at `quit` or the end of its input, and with 2 for an unknown argument or
  input that can't be read.

### Choosing a rope
- `rope 20` sets the length in this field, odd or even, and leaves what's laid where it is. The
  reply is the same as after a line of moves.
- The length lasts until the next `rope`, or until the ship sails to another field. `undo`, `reset`
  and choosing the same field, by its number or its terms, keep it. `undo` passes over `rope`.
- A win counts like any other, even if it took more than the usual rope.
- A refused `rope` changes nothing, and gets the first of these reasons that applies:
  1. What follows isn't just one whole number in digits. That includes `-5`, `+5` and `1,000`, but
     not `020`.
  2. The number is over 200, however many digits it has.
  3. It's less than the bosun's route takes. That length is named.
  4. It's less than what's laid, not counting the way home. That length is named.
- An `undo` that would bring back more than the rope changes nothing, and names the length that it
  needs. It works again once the rope is that long.

### In a player's own fields
- `terms` takes a number of posts, `free` and its groups, and then optionally `stay` and its groups.
  `or` separates groups. Each is read as `pull` reads posts, and names at least one. Pulls that
  aren't listed aren't judged.
- Refused terms change nothing, and get the first of these reasons that applies:
  1. The line has any other form. That includes a letter after D, and a number such as `2.5`.
  2. A comma stands between two posts of a free or stay group, and `or` comes straight after that
     group. Spaces, `and` and `nothing` beside the comma make no difference.
  3. The number is outside 1 to 4, even if it's negative or has any number of digits.
  4. A post is beyond that number. The westernmost is named.
  5. A stay group has all of the field's posts.
  6. A stay group includes all of a free group. The first such free group as typed is shown, with
     its first such stay group.
- Accepted terms become field 13, then 14 and so on, and the ship sails there. The terms are "Pull
  nothing", the free groups and then the stay groups, as typed, each once.
- The same number and groups as an earlier field of the player's, in any order, just sail to it, as
  `field` would. Terms that match one of the twelve do make a new field.
- The bosun's route is a shortest one that meets the terms, and is ready within a second. Of those,
  it has the fewest windings, and then comes first in the order A, A', B, B' and so on. `hint` gives
  its count of windings, and the first.
- `fields` lists these fields after the twelve, named by their terms, as in `3 free A or BC stay B`.
  A wrong number after `field` is told the highest that exists.
- They're no part of the voyage. The twelve still say "of 12" and alone complete it, and the reply
  to a win in a player's own field ends at the MOORED line.
