> s
That goes off the south edge of the field. No rope was laid.

> w
That goes off the west edge of the field. No rope was laid.

> e e
That goes off the east edge of the field. No rope was laid.

> n n
That goes off the north edge of the field. No rope was laid.

> B
This field has no post B.

> n e s w
 \|/ \|/ \|/ \|/ \|/
    ╭────>──╮
    │   [A] │
    │ ╭──<──╯
  ╘═╧═╧══╛ ship
Rope used:    4 of 6 fathoms
Windings:     A
Drawn tight:  A

> 
Field 1 of 12: The Lone Post
"Tie up if you must. When I pull that post, I want you gone."
  Pull nothing: the ship must stay.
  Pull A: the ship must come free.

 \|/ \|/ \|/ \|/ \|/
    ╭────>──╮
    │   [A] │
    │ ╭──<──╯
  ╘═╧═╧══╛ ship
Rope used:    4 of 6 fathoms
Windings:     A
Drawn tight:  A

> moor
 \|/ \|/ \|/ \|/ \|/
    ╭────>──╮
    │   [A] │
    │ ╭──<──╯
  ╘═╧═╧══╛ ship
The farmer tries each term.
  met    Pull nothing: the ship must stay.  Leaves A
  met    Pull A: the ship must come free.   Leaves nothing
MOORED, with 4 fathoms. The bosun can do no better.
Type next to sail on.
