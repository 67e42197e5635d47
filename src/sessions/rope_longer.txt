> field 2
Field 2 of 12: Belt and Braces
"My posts are rotten. Don't you drift off unless both come out."
  Pull nothing: the ship must stay.
  Pull A and B: the ship must come free.
  Pull A: the ship must stay.
  Pull B: the ship must stay.

 \|/ \|/ \|/ \|/ \|/ \|/
      [A]   [B]
  ╘═@════╛ ship
Rope used:    0 of 10 fathoms
Windings:     nothing
Drawn tight:  nothing

> A B
 \|/ \|/ \|/ \|/ \|/ \|/
    ╭──>─────>──@
    │ [A]   [B]
  ╘═╧════╛ ship
Rope used:    3 of 10 fathoms, with 3 more to get home
Windings:     A B
Drawn tight:  A B

> A B A B
The rope is too short for that, so none was laid. Try undo or reset.

> rope 20
 \|/ \|/ \|/ \|/ \|/ \|/
    ╭──>─────>──@
    │ [A]   [B]
  ╘═╧════╛ ship
Rope used:    3 of 20 fathoms, with 3 more to get home
Windings:     A B
Drawn tight:  A B

> A B A B
 \|/ \|/ \|/ \|/ \|/ \|/ \|/ \|/
        ╭──>─────>──────@
      ╭─│──>─────>────╮
    ╭─│─│──>─────>──╮ │
    │ │ │ [A]   [B] │ │
    │ ╰─│──<─────<──╯ │
    │   ╰──<─────<────╯
  ╘═╧════╛ ship
Rope used:    15 of 20 fathoms, with 3 more to get home
Windings:     A B A B A B
Drawn tight:  A B A B A B

> moor
 \|/ \|/ \|/ \|/ \|/ \|/ \|/ \|/
    ╭────────>─────>──╮
    │     ╭──>─────>──│───╮
    │   ╭─│──>─────>──│─╮ │
    │   │ │ [A]   [B] │ │ │
    │   ╰─│──<─────<──╯ │ │
    │     ╰──<─────<────╯ │
    │ ╭──────<─────<──────╯
  ╘═╧═╧══╛ ship
The farmer tries each term.
  met    Pull nothing: the ship must stay.       Leaves A B A B A B
  met    Pull A and B: the ship must come free.  Leaves nothing
  met    Pull A: the ship must stay.             Leaves B B B
  met    Pull B: the ship must stay.             Leaves A A A
MOORED, with 18 fathoms. The bosun can do it in 6.
Type next to sail on.

> fields
  1  The Lone Post
  2  Belt and Braces         moored with 18 fathoms (the bosun: 6)
  3  Either Will Do
  4  The Goat's Post
  5  The Gatepost
  6  The Twins
  7  A Show of Hands
  8  Two Households
  9  Crossed Teams
 10  The Last Post Standing
 11  Hair Trigger
 12  Harvest Home

> field 1
Field 1 of 12: The Lone Post
"Tie up if you must. When I pull that post, I want you gone."
  Pull nothing: the ship must stay.
  Pull A: the ship must come free.

 \|/ \|/ \|/ \|/
      [A]
  ╘═@════╛ ship
Rope used:    0 of 6 fathoms
Windings:     nothing
Drawn tight:  nothing

> field 2
Field 2 of 12: Belt and Braces
"My posts are rotten. Don't you drift off unless both come out."
  Pull nothing: the ship must stay.
  Pull A and B: the ship must come free.
  Pull A: the ship must stay.
  Pull B: the ship must stay.

 \|/ \|/ \|/ \|/ \|/ \|/
      [A]   [B]
  ╘═@════╛ ship
Rope used:    0 of 10 fathoms
Windings:     nothing
Drawn tight:  nothing

> A B
 \|/ \|/ \|/ \|/ \|/ \|/
    ╭──>─────>──@
    │ [A]   [B]
  ╘═╧════╛ ship
Rope used:    3 of 10 fathoms, with 3 more to get home
Windings:     A B
Drawn tight:  A B

> moor
 \|/ \|/ \|/ \|/ \|/ \|/
    ╭────>─────>──╮
    │   [A]   [B] │
    │ ╭──<─────<──╯
  ╘═╧═╧══╛ ship
The farmer tries each term.
  met    Pull nothing: the ship must stay.       Leaves A B
  met    Pull A and B: the ship must come free.  Leaves nothing
  met    Pull A: the ship must stay.             Leaves B
  met    Pull B: the ship must stay.             Leaves A
MOORED, with 6 fathoms. The bosun can do no better.
Type next to sail on.

> fields
  1  The Lone Post
  2  Belt and Braces         moored with 6 fathoms (the bosun: 6)
  3  Either Will Do
  4  The Goat's Post
  5  The Gatepost
  6  The Twins
  7  A Show of Hands
  8  Two Households
  9  Crossed Teams
 10  The Last Post Standing
 11  Hair Trigger
 12  Harvest Home
