> terms 2 free AB stay A or B
Field 13: Your Own Terms
"Your field, your terms. Now meet them."
  Pull nothing: the ship must stay.
  Pull A and B: the ship must come free.
  Pull A: the ship must stay.
  Pull B: the ship must stay.

 \|/ \|/ \|/ \|/ \|/ \|/
      [A]   [B]
  ╘═@════╛ ship
Rope used:    0 of 10 fathoms
Windings:     nothing
Drawn tight:  nothing

> n s A B
 \|/ \|/ \|/ \|/ \|/ \|/ \|/
    ╭─╮ ╭──>─────>──@
    │ │ │ [A]   [B]
    │ ╰─╯
  ╘═╧════╛ ship
Rope used:    5 of 10 fathoms, with 3 more to get home
Windings:     A B
Drawn tight:  A B

> moor
 \|/ \|/ \|/ \|/ \|/ \|/ \|/
    ╭─╮ ╭────>─────>──╮
    │ │ │   [A]   [B] │
    │ ╰─╯ ╭──<─────<──╯
  ╘═╧═════╧═╛ ship
The farmer tries each term.
  met    Pull nothing: the ship must stay.       Leaves A B
  met    Pull A and B: the ship must come free.  Leaves nothing
  met    Pull A: the ship must stay.             Leaves B
  met    Pull B: the ship must stay.             Leaves A
MOORED, with 8 fathoms. The bosun can do it in 6.

> reset
 \|/ \|/ \|/ \|/ \|/ \|/
      [A]   [B]
  ╘═@════╛ ship
Rope used:    0 of 10 fathoms
Windings:     nothing
Drawn tight:  nothing

> A B
 \|/ \|/ \|/ \|/ \|/ \|/
    ╭──>─────>──@
    │ [A]   [B]
  ╘═╧════╛ ship
Rope used:    3 of 10 fathoms, with 3 more to get home
Windings:     A B
Drawn tight:  A B

> moor
 \|/ \|/ \|/ \|/ \|/ \|/
    ╭────>─────>──╮
    │   [A]   [B] │
    │ ╭──<─────<──╯
  ╘═╧═╧══╛ ship
The farmer tries each term.
  met    Pull nothing: the ship must stay.       Leaves A B
  met    Pull A and B: the ship must come free.  Leaves nothing
  met    Pull A: the ship must stay.             Leaves B
  met    Pull B: the ship must stay.             Leaves A
MOORED, with 6 fathoms. The bosun can do no better.

> reset
 \|/ \|/ \|/ \|/ \|/ \|/
      [A]   [B]
  ╘═@════╛ ship
Rope used:    0 of 10 fathoms
Windings:     nothing
Drawn tight:  nothing

> n s A B
 \|/ \|/ \|/ \|/ \|/ \|/ \|/
    ╭─╮ ╭──>─────>──@
    │ │ │ [A]   [B]
    │ ╰─╯
  ╘═╧════╛ ship
Rope used:    5 of 10 fathoms, with 3 more to get home
Windings:     A B
Drawn tight:  A B

> moor
 \|/ \|/ \|/ \|/ \|/ \|/ \|/
    ╭─╮ ╭────>─────>──╮
    │ │ │   [A]   [B] │
    │ ╰─╯ ╭──<─────<──╯
  ╘═╧═════╧═╛ ship
The farmer tries each term.
  met    Pull nothing: the ship must stay.       Leaves A B
  met    Pull A and B: the ship must come free.  Leaves nothing
  met    Pull A: the ship must stay.             Leaves B
  met    Pull B: the ship must stay.             Leaves A
MOORED, with 8 fathoms. The bosun can do it in 6.

> fields
  1  The Lone Post
  2  Belt and Braces
  3  Either Will Do
  4  The Goat's Post
  5  The Gatepost
  6  The Twins
  7  A Show of Hands
  8  Two Households
  9  Crossed Teams
 10  The Last Post Standing
 11  Hair Trigger
 12  Harvest Home
 13  2 free AB stay A or B   moored with 6 fathoms (the bosun: 6)
