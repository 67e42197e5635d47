# Reviews

## 2027-01-08, after "Let me choose how much rope I have"
No bug was found.

### What was tried
All of it was run through the built game.
- 80,000 random commands, against a model written for this review: moves, `rope`, `undo`, `reset`,
  `pull`, `moor`, `field`, `fields` and `terms`. Lengths were often at or just beside a limit. The
  rope was also followed through the pictures, to compare its windings with the model's.
- Terms for each of the 189 ways that a rope can behave on one to four posts. Each answer wins when
  it's typed in, with no rope to spare. slow/shortest.stet passes.
- The whole voyage on more than the usual rope, and the routes that the hints of fields 5, 6, 8, 9,
  11 and 12 suggest, which all win with the usual rope.
- Odd input: signs, leading zeros, commas, huge numbers, tabs, CRLF, bytes that aren't UTF-8, no
  last newline, a folder as input, and the game piped into itself.
- Size: a 10 MB line of moves, a million groups in one `terms`, 5,000 fields of the player's own,
  200,000 lines, and pulls on 199 fathoms of rope. Each took under a second.

### For the owner to decide
These are deliberate, and NOTES.md gives each. The first three are refusals that the ticket doesn't
list, and come from its two open questions.
1. **A length that has just won can be refused.** In field 9, `A B C B' D' C' B' A' B D` and `moor`
   give "MOORED, with 30 fathoms. That beats the bosun's 32!" After `reset`, `rope 30` gives "The
   bosun's route takes 32 fathoms, so the rope can't be shorter than that." The ticket wants a
   winner to try again with less to spare, but SPEC.md wants rope enough for a known answer. By the
   same rule, the help's own example, `rope 20`, is refused in fields 7 to 12.
2. **`undo` doesn't always take back the `reset` before a `rope` line,** as the ticket says it does.
   In field 3, `rope 30`, `A B A B A B A B`, `reset`, `rope 14` and `undo` give "The rope is too
   short to bring back those 21 fathoms. Try rope 21 first." Nothing is lost, but nothing earlier
   can be undone until the rope is longer.
3. **A rope that's shorter than what's laid is refused.** In field 3, `A B A B A B` and `rope 14`
   give "You've already laid 15 fathoms. Try undo or reset first."
4. **`and` between moves is read as `A n D`.** In field 4, `B and C` gives "That goes off the north
   edge of the field. No rope was laid." That may puzzle a beginner, since the terms are written
   with "and", and `pull B and C` works.
