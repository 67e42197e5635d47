> field 3
Field 3 of 12: Either Will Do
"I'll pull whichever post is nearer, and I'm only pulling one."
  Pull nothing: the ship must stay.
  Pull A: the ship must come free.
  Pull B: the ship must come free.

 \|/ \|/ \|/ \|/ \|/ \|/
      [A]   [B]
  ╘═@════╛ ship
Rope used:    0 of 22 fathoms
Windings:     nothing
Drawn tight:  nothing

> rope 16
 \|/ \|/ \|/ \|/ \|/ \|/
      [A]   [B]
  ╘═@════╛ ship
Rope used:    0 of 16 fathoms
Windings:     nothing
Drawn tight:  nothing

> A B A B A B
 \|/ \|/ \|/ \|/ \|/ \|/ \|/ \|/
        ╭──>─────>──────@
      ╭─│──>─────>────╮
    ╭─│─│──>─────>──╮ │
    │ │ │ [A]   [B] │ │
    │ ╰─│──<─────<──╯ │
    │   ╰──<─────<────╯
  ╘═╧════╛ ship
Rope used:    15 of 16 fathoms, with 3 more to get home
Windings:     A B A B A B
Drawn tight:  A B A B A B

> A
The rope is too short for that, so none was laid. Try undo or reset.

> moor
The rope is 2 fathoms too short to reach the ship. Try undo or reset.

> undo
 \|/ \|/ \|/ \|/ \|/ \|/
      [A]   [B]
  ╘═@════╛ ship
Rope used:    0 of 16 fathoms
Windings:     nothing
Drawn tight:  nothing

> A B A' B'
 \|/ \|/ \|/ \|/ \|/ \|/ \|/
    ╭────>───────>──╮
    │ ╭──<──╮ @──<──│─╮
    │ │ [A] │   [B] │ │
    │ │     ╰────<──╯ │
    │ ╰──>───────>────╯
  ╘═╧════╛ ship
Rope used:    12 of 16 fathoms, with 2 more to get home
Windings:     A B A' B'
Drawn tight:  A B A' B'

> moor
 \|/ \|/ \|/ \|/ \|/ \|/ \|/ \|/
    ╭──────>───────>──╮
    │   ╭──<──╮ ╭──<──│─╮
    │   │ [A] │ │ [B] │ │
    │   │     ╰─│──<──╯ │
    │ ╭─│──<────╯       │
    │ │ ╰──>───────>────╯
  ╘═╧═╧══╛ ship
The farmer tries each term.
  met    Pull nothing: the ship must stay.  Leaves A B A' B'
  met    Pull A: the ship must come free.   Leaves nothing
  met    Pull B: the ship must come free.   Leaves nothing
MOORED, with 14 fathoms. The bosun can do no better.
Type next to sail on.

> next
Field 4 of 12: The Goat's Post
"Either end post lets you go. The goat pulls up B daily, so that mustn't."
  Pull nothing: the ship must stay.
  Pull A: the ship must come free.
  Pull C: the ship must come free.
  Pull B: the ship must stay.

 \|/ \|/ \|/ \|/ \|/ \|/ \|/
      [A]   [B]   [C]
  ╘═@════╛ ship
Rope used:    0 of 30 fathoms
Windings:     nothing
Drawn tight:  nothing
