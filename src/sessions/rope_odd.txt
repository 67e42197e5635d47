> field 2
Field 2 of 12: Belt and Braces
"My posts are rotten. Don't you drift off unless both come out."
  Pull nothing: the ship must stay.
  Pull A and B: the ship must come free.
  Pull A: the ship must stay.
  Pull B: the ship must stay.

 \|/ \|/ \|/ \|/ \|/ \|/
      [A]   [B]
  ╘═@════╛ ship
Rope used:    0 of 10 fathoms
Windings:     nothing
Drawn tight:  nothing

> rope 11
 \|/ \|/ \|/ \|/ \|/ \|/
      [A]   [B]
  ╘═@════╛ ship
Rope used:    0 of 11 fathoms
Windings:     nothing
Drawn tight:  nothing

> n e e s w w n e e
 \|/ \|/ \|/ \|/ \|/ \|/ \|/
      ╭──>─────>────@
    ╭─│──>─────>──╮
    │ │ [A]   [B] │
    │ ╰──<─────<──╯
  ╘═╧════╛ ship
Rope used:    9 of 11 fathoms, with 3 more to get home
Windings:     A B A B
Drawn tight:  A B A B

> moor
The rope is 1 fathom too short to reach the ship. Try undo or reset.

> Rope 12
 \|/ \|/ \|/ \|/ \|/ \|/ \|/
      ╭──>─────>────@
    ╭─│──>─────>──╮
    │ │ [A]   [B] │
    │ ╰──<─────<──╯
  ╘═╧════╛ ship
Rope used:    9 of 12 fathoms, with 3 more to get home
Windings:     A B A B
Drawn tight:  A B A B

> moor
 \|/ \|/ \|/ \|/ \|/ \|/ \|/
    ╭──────>─────>──╮
    │   ╭──>─────>──│─╮
    │   │ [A]   [B] │ │
    │   ╰──<─────<──╯ │
    │ ╭────<─────<────╯
  ╘═╧═╧══╛ ship
The farmer tries each term.
  met    Pull nothing: the ship must stay.       Leaves A B A B
  met    Pull A and B: the ship must come free.  Leaves nothing
  met    Pull A: the ship must stay.             Leaves B B
  met    Pull B: the ship must stay.             Leaves A A
MOORED, with 12 fathoms. The bosun can do it in 6.
Type next to sail on.
