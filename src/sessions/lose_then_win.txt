> terms 3 free A or C stay B
Field 13: Your Own Terms
"Your field, your terms. Now meet them."
  Pull nothing: the ship must stay.
  Pull A: the ship must come free.
  Pull C: the ship must come free.
  Pull B: the ship must stay.

 \|/ \|/ \|/ \|/ \|/ \|/ \|/
      [A]   [B]   [C]
  ╘═@════╛ ship
Rope used:    0 of 30 fathoms
Windings:     nothing
Drawn tight:  nothing

> A B A' B'
 \|/ \|/ \|/ \|/ \|/ \|/ \|/ \|/ \|/
    ╭────>───────>──╮
    │ ╭──<──╮ @──<──│─╮
    │ │ [A] │   [B] │ │ [C]
    │ │     ╰────<──╯ │
    │ ╰──>───────>────╯
  ╘═╧════╛ ship
Rope used:    12 of 30 fathoms, with 2 more to get home
Windings:     A B A' B'
Drawn tight:  A B A' B'

> moor
 \|/ \|/ \|/ \|/ \|/ \|/ \|/ \|/ \|/
    ╭──────>───────>──╮
    │   ╭──<──╮ ╭──<──│─╮
    │   │ [A] │ │ [B] │ │ [C]
    │   │     ╰─│──<──╯ │
    │ ╭─│──<────╯       │
    │ │ ╰──>───────>────╯
  ╘═╧═╧══╛ ship
The farmer tries each term.
  met    Pull nothing: the ship must stay.  Leaves A B A' B'
  met    Pull A: the ship must come free.   Leaves nothing
  BROKEN Pull C: the ship must come free.   Leaves A B A' B'
  BROKEN Pull B: the ship must stay.        Leaves nothing
The farmer says no. The rope is as you left it: go on, undo or reset.

> reset
 \|/ \|/ \|/ \|/ \|/ \|/ \|/
      [A]   [B]   [C]
  ╘═@════╛ ship
Rope used:    0 of 30 fathoms
Windings:     nothing
Drawn tight:  nothing

> A C A' C'
 \|/ \|/ \|/ \|/ \|/ \|/ \|/ \|/ \|/
    ╭────>────╮       @──<────╮
    │ ╭──<──╮ │     ╭────>──╮ │
    │ │ [A] │ │ [B] │   [C] │ │
    │ │     │ ╰──>──╯       │ │
    │ │     ╰────<───────<──╯ │
    │ ╰──>───────>───────>────╯
  ╘═╧════╛ ship
Rope used:    17 of 30 fathoms, with 3 more to get home
Windings:     A C A' C'
Drawn tight:  A C A' C'

> moor
 \|/ \|/ \|/ \|/ \|/ \|/ \|/ \|/ \|/ \|/
    ╭──────>────╮       ╭──<────╮
    │   ╭──<──╮ │     ╭─│──>──╮ │
    │   │ [A] │ │ [B] │ │ [C] │ │
    │   │     │ ╰──>──╯ │     │ │
    │   │     ╰────<────│──<──╯ │
    │ ╭─│──<───────<────╯       │
    │ │ ╰──>───────>───────>────╯
  ╘═╧═╧══╛ ship
The farmer tries each term.
  met    Pull nothing: the ship must stay.  Leaves A C A' C'
  met    Pull A: the ship must come free.   Leaves nothing
  met    Pull C: the ship must come free.   Leaves nothing
  met    Pull B: the ship must stay.        Leaves A C A' C'
MOORED, with 20 fathoms. The bosun can do no better.

> fields
  1  The Lone Post
  2  Belt and Braces
  3  Either Will Do
  4  The Goat's Post
  5  The Gatepost
  6  The Twins
  7  A Show of Hands
  8  Two Households
  9  Crossed Teams
 10  The Last Post Standing
 11  Hair Trigger
 12  Harvest Home
 13  3 free A or C stay B    moored with 20 fathoms (the bosun: 20)
