> field 3
Field 3 of 12: Either Will Do
"I'll pull whichever post is nearer, and I'm only pulling one."
  Pull nothing: the ship must stay.
  Pull A: the ship must come free.
  Pull B: the ship must come free.

 \|/ \|/ \|/ \|/ \|/ \|/
      [A]   [B]
  ╘═@════╛ ship
Rope used:    0 of 22 fathoms
Windings:     nothing
Drawn tight:  nothing

> rope 30
 \|/ \|/ \|/ \|/ \|/ \|/
      [A]   [B]
  ╘═@════╛ ship
Rope used:    0 of 30 fathoms
Windings:     nothing
Drawn tight:  nothing

> A B A B A B A B
 \|/ \|/ \|/ \|/ \|/ \|/ \|/ \|/ \|/
          ╭──>─────>────────@
        ╭─│──>─────>──────╮
      ╭─│─│──>─────>────╮ │
    ╭─│─│─│──>─────>──╮ │ │
    │ │ │ │ [A]   [B] │ │ │
    │ ╰─│─│──<─────<──╯ │ │
    │   ╰─│──<─────<────╯ │
    │     ╰──<─────<──────╯
  ╘═╧════╛ ship
Rope used:    21 of 30 fathoms, with 3 more to get home
Windings:     A B A B A B A B
Drawn tight:  A B A B A B A B

> rope 14
You've already laid 21 fathoms. Try undo or reset first.

> rope 13
The bosun's route takes 14 fathoms, so the rope can't be shorter than that.

> reset
 \|/ \|/ \|/ \|/ \|/ \|/
      [A]   [B]
  ╘═@════╛ ship
Rope used:    0 of 30 fathoms
Windings:     nothing
Drawn tight:  nothing

> rope 14
 \|/ \|/ \|/ \|/ \|/ \|/
      [A]   [B]
  ╘═@════╛ ship
Rope used:    0 of 14 fathoms
Windings:     nothing
Drawn tight:  nothing

> undo
The rope is too short to bring back those 21 fathoms. Try rope 21 first.

> rope 21
 \|/ \|/ \|/ \|/ \|/ \|/
      [A]   [B]
  ╘═@════╛ ship
Rope used:    0 of 21 fathoms
Windings:     nothing
Drawn tight:  nothing

> undo
 \|/ \|/ \|/ \|/ \|/ \|/ \|/ \|/ \|/
          ╭──>─────>────────@
        ╭─│──>─────>──────╮
      ╭─│─│──>─────>────╮ │
    ╭─│─│─│──>─────>──╮ │ │
    │ │ │ │ [A]   [B] │ │ │
    │ ╰─│─│──<─────<──╯ │ │
    │   ╰─│──<─────<────╯ │
    │     ╰──<─────<──────╯
  ╘═╧════╛ ship
Rope used:    21 of 21 fathoms, with 3 more to get home
Windings:     A B A B A B A B
Drawn tight:  A B A B A B A B

> moor
The rope is 3 fathoms too short to reach the ship. Try undo or reset.
