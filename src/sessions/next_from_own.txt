> Terms 2 free b and a
Field 13: Your Own Terms
"Your field, your terms. Now meet them."
  Pull nothing: the ship must stay.
  Pull A and B: the ship must come free.

 \|/ \|/ \|/ \|/ \|/ \|/
      [A]   [B]
  ╘═@════╛ ship
Rope used:    0 of 6 fathoms
Windings:     nothing
Drawn tight:  nothing

> A
 \|/ \|/ \|/ \|/ \|/ \|/
    ╭──>──@
    │ [A]   [B]
  ╘═╧════╛ ship
Rope used:    2 of 6 fathoms, with 2 more to get home
Windings:     A
Drawn tight:  A

> moor
 \|/ \|/ \|/ \|/ \|/ \|/
    ╭────>──╮
    │   [A] │ [B]
    │ ╭──<──╯
  ╘═╧═╧══╛ ship
The farmer tries each term.
  met    Pull nothing: the ship must stay.       Leaves A
  met    Pull A and B: the ship must come free.  Leaves nothing
MOORED, with 4 fathoms. The bosun can do no better.

> field 14
The fields are numbered from 1 to 13.

> next
Field 1 of 12: The Lone Post
"Tie up if you must. When I pull that post, I want you gone."
  Pull nothing: the ship must stay.
  Pull A: the ship must come free.

 \|/ \|/ \|/ \|/
      [A]
  ╘═@════╛ ship
Rope used:    0 of 6 fathoms
Windings:     nothing
Drawn tight:  nothing
