> field 3
Field 3 of 12: Either Will Do
"I'll pull whichever post is nearer, and I'm only pulling one."
  Pull nothing: the ship must stay.
  Pull A: the ship must come free.
  Pull B: the ship must come free.

 \|/ \|/ \|/ \|/ \|/ \|/
      [A]   [B]
  ╘═@════╛ ship
Rope used:    0 of 22 fathoms
Windings:     nothing
Drawn tight:  nothing

> a b a’ b’
 \|/ \|/ \|/ \|/ \|/ \|/ \|/
    ╭────>───────>──╮
    │ ╭──<──╮ @──<──│─╮
    │ │ [A] │   [B] │ │
    │ │     ╰────<──╯ │
    │ ╰──>───────>────╯
  ╘═╧════╛ ship
Rope used:    12 of 22 fathoms, with 2 more to get home
Windings:     A B A' B'
Drawn tight:  A B A' B'

> moor
 \|/ \|/ \|/ \|/ \|/ \|/ \|/ \|/
    ╭──────>───────>──╮
    │   ╭──<──╮ ╭──<──│─╮
    │   │ [A] │ │ [B] │ │
    │   │     ╰─│──<──╯ │
    │ ╭─│──<────╯       │
    │ │ ╰──>───────>────╯
  ╘═╧═╧══╛ ship
The farmer tries each term.
  met    Pull nothing: the ship must stay.  Leaves A B A' B'
  met    Pull A: the ship must come free.   Leaves nothing
  met    Pull B: the ship must come free.   Leaves nothing
MOORED, with 14 fathoms. The bosun can do no better.
Type next to sail on.

> ?
n s e w    carry the anchor (@) a fathom, along either side of the posts
A  A'      go the shortest way to wind post A clockwise, or counterclockwise
pull A C   see what would happen if those posts were pulled
moor       carry the anchor home, tie off, and let the farmer judge
undo       take back a line, or use reset to take back the whole rope
rope       choose how many fathoms you have in this field, as in rope 20
look       show the terms and the field again
hint       ask the bosun for advice, or use answer to see a winning route
fields     list the fields. To sail, use next, or a number as in field 3
terms      set a field of your own, as in terms 3 free A or B C stay B
help       show this list, or use quit to leave

A line can hold many moves, such as "n e s" or "A B'". Passing north of a post
records a winding: A going east, A' going west. A and A' cancel, but only when
they're next to each other. If nothing is left, the ship comes free.

> field
  1  The Lone Post
  2  Belt and Braces
  3  Either Will Do          moored with 14 fathoms (the bosun: 14)
  4  The Goat's Post
  5  The Gatepost
  6  The Twins
  7  A Show of Hands
  8  Two Households
  9  Crossed Teams
 10  The Last Post Standing
 11  Hair Trigger
 12  Harvest Home

> undo it
That isn't a move or a command. Type help for a list.

> q
Fair winds.
> look
