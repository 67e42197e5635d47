> terms 3 free C
Field 13: Your Own Terms
"Your field, your terms. Now meet them."
  Pull nothing: the ship must stay.
  Pull C: the ship must come free.

 \|/ \|/ \|/ \|/ \|/ \|/ \|/
      [A]   [B]   [C]
  ╘═@════╛ ship
Rope used:    0 of 12 fathoms
Windings:     nothing
Drawn tight:  nothing

> hint
The bosun's route has 1 winding, and starts with C.

> answer
 \|/ \|/ \|/ \|/ \|/ \|/ \|/ \|/
                  ╭──>──╮
        [A]   [B] │ [C] │
    ╭────>─────>──╯     │
    │ ╭──<─────<─────<──╯
  ╘═╧═╧══╛ ship
The bosun's route takes 8 fathoms. From the ship, wind:
C

> terms 3 free A or B C stay B
Field 14: Your Own Terms
"Your field, your terms. Now meet them."
  Pull nothing: the ship must stay.
  Pull A: the ship must come free.
  Pull B and C: the ship must come free.
  Pull B: the ship must stay.

 \|/ \|/ \|/ \|/ \|/ \|/ \|/
      [A]   [B]   [C]
  ╘═@════╛ ship
Rope used:    0 of 28 fathoms
Windings:     nothing
Drawn tight:  nothing

> hint
The bosun's route has 6 windings, and starts with A.

> answer
 \|/ \|/ \|/ \|/ \|/ \|/ \|/ \|/ \|/
    ╭──────>───────>─────>──╮
    │   ╭──<──╮ ╭──<─────<──│─╮
    │   │ [A] │ │ [B]   [C] │ │
    │ ╭─│──<──│─╯           │ │
    │ │ │     ╰────<─────<──╯ │
    │ │ ╰──>───────>─────>────╯
  ╘═╧═╧══╛ ship
The bosun's route takes 18 fathoms. From the ship, wind:
A B C A' C' B'

> terms 3 free A, A or B
A comma there could mean "and" or "or". Type the word that you mean.

> next
Field 1 of 12: The Lone Post
"Tie up if you must. When I pull that post, I want you gone."
  Pull nothing: the ship must stay.
  Pull A: the ship must come free.

 \|/ \|/ \|/ \|/
      [A]
  ╘═@════╛ ship
Rope used:    0 of 6 fathoms
Windings:     nothing
Drawn tight:  nothing
