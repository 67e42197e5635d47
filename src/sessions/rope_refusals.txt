> A
 \|/ \|/ \|/ \|/
    ╭──>──@
    │ [A]
  ╘═╧════╛ ship
Rope used:    2 of 6 fathoms, with 2 more to get home
Windings:     A
Drawn tight:  A

> rope
Choose a rope like this: rope 20

> rope long
Choose a rope like this: rope 20

> rope 20 30
Choose a rope like this: rope 20

> rope 12.5
Choose a rope like this: rope 20

> rope 201
The ship carries only 200 fathoms of rope.

> rope 99999999999999999999999999
The ship carries only 200 fathoms of rope.

> look
Field 1 of 12: The Lone Post
"Tie up if you must. When I pull that post, I want you gone."
  Pull nothing: the ship must stay.
  Pull A: the ship must come free.

 \|/ \|/ \|/ \|/
    ╭──>──@
    │ [A]
  ╘═╧════╛ ship
Rope used:    2 of 6 fathoms, with 2 more to get home
Windings:     A
Drawn tight:  A

> rope 200
 \|/ \|/ \|/ \|/
    ╭──>──@
    │ [A]
  ╘═╧════╛ ship
Rope used:    2 of 200 fathoms, with 2 more to get home
Windings:     A
Drawn tight:  A

> moor
 \|/ \|/ \|/ \|/ \|/
    ╭────>──╮
    │   [A] │
    │ ╭──<──╯
  ╘═╧═╧══╛ ship
The farmer tries each term.
  met    Pull nothing: the ship must stay.  Leaves A
  met    Pull A: the ship must come free.   Leaves nothing
MOORED, with 4 fathoms. The bosun can do no better.
Type next to sail on.
