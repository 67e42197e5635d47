# Reviews

## 2027-01-08, after "Let me choose how much rope I have"
No bug was found.

### What was tried
All of it was run through the built game.
- 80,000 random commands, against a model written for this review: moves, `rope`, `undo`, `reset`,
  `pull`, `moor`, `field`, `fields` and `terms`. Lengths were often at or just beside a limit. The
  rope was also followed through the pictures, to compare its windings with the model's.
- Terms for each of the 189 ways that a rope can behave on one to four posts. Each answer wins when
  it's typed in, with no rope to spare. slow/shortest.stet passes.
- The whole voyage on more than the usual rope, and the routes that the hints of fields 5, 6, 8, 9,
  11 and 12 suggest, which all win with the usual rope.
- Odd input: signs, leading zeros, commas, huge numbers, tabs, CRLF, bytes that aren't UTF-8, no
  last newline, a folder as input, and the game piped into itself.
- Size: a 10 MB line of moves, a million groups in one `terms`, 5,000 fields of the player's own,
  200,000 lines, and pulls on 199 fathoms of rope. Each took under a second.

### For the owner to decide
These are deliberate, and NOTES.md gives each. The first three are refusals that the ticket doesn't
list, and come from its two open questions.
1. **A length that has just won can be refused.** In field 9, `A B C B' D' C' B' A' B D` and `moor`
   give "MOORED, with 30 fathoms. That beats the bosun's 32!" After `reset`, `rope 30` gives "The
   bosun's route takes 32 fathoms, so the rope can't be shorter than that." The ticket wants a
   winner to try again with less to spare, but SPEC.md wants rope enough for a known answer. By the
   same rule, the help's own example, `rope 20`, is refused in fields 7 to 12.
2. **`undo` doesn't always take back the `reset` before a `rope` line,** as the ticket says it does.
   In field 3, `rope 30`, `A B A B A B A B`, `reset`, `rope 14` and `undo` give "The rope is too
   short to bring back those 21 fathoms. Try rope 21 first." Nothing is lost, but nothing earlier
   can be undone until the rope is longer.
3. **A rope that's shorter than what's laid is refused.** In field 3, `A B A B A B` and `rope 14`
   give "You've already laid 15 fathoms. Try undo or reset first."
4. **`and` between moves is read as `A n D`.** In field 4, `B and C` gives "That goes off the north
   edge of the field. No rope was laid." That may puzzle a beginner, since the terms are written
   with "and", and `pull B and C` works.

## 2027-01-08, a second look, where the review above didn't go
No bug was found.

### What was tried
All of it was run through the built game.
- A real terminal, in the C locale: each reply comes at once, and Ctrl-C, Ctrl-D and Ctrl-D after
  half a line all end the game cleanly. Also input a byte at a time, closed input, and arguments.
- The given sessions. ticket.jsonl and turns.jsonl match exactly, and examples.jsonl lacks only the
  help's newer line for `rope`.
- Every route of up to 10 fathoms on one to four posts, and 2,400 longer ones of up to 200, each
  with a random `pull` and a `moor`. The pictures were followed cell by cell, with their arrows,
  holes and anchor, and each canceling step that `pull` shows was checked.
- A search of all tight routes of up to 44 fathoms, by another method than slow/shortest.stet's. It
  agrees with the first 155 of the bosun's 166 hitches, ties included, and finds a shorter answer
  for none of the twelve but field 9. The 11 longer hitches, and field 12 beyond 44 fathoms, were
  out of its reach.
- 40,000 random `terms` lines with repeated and shuffled groups, against a model: which refusal
  comes first, which clash is shown, which field is sailed to, and its name, rope, hint and answer.
- About 60 near misses in typing, such as `A''`, other apostrophes, `rope20` and `undo 2`, and an
  undo history of 100,000 lines, which took 7 seconds and 36 MB to lay and take back.

### For the owner to decide
These follow from rules that NOTES.md gives, and add to the four above.
1. **One `next` or `field` loses a route for good.** In field 3, `A B A' B'`, `next` and `undo` give
   "There's nothing to undo.", and the rope is gone on sailing back. There's no warning, even when
   the route would have won but hasn't been moored. A `reset` can be taken back.
2. **A list with commas makes other terms than it seems to.** `terms 3 free A, B, or C` reads in
   English as any one of the three, but makes a field that "A and B", or C, must free. The terms
   that are then shown do say so.
3. **In field 9, the bosun says that he can do no better, and then does.** `A B D' A' C D B' C'` and
   `moor` give "MOORED, with 32 fathoms. The bosun can do no better." For the same terms, as
   `terms 4 free AC or BD stay AB or AD or BC or CD`, his `answer` takes 30. The 32 is settled, but
   those words may stop a player from looking for the shorter route.
